// Who may do what. Queries and mutations get their rows from these functions, and don't test the
// user themselves. The page is sent the same answers, so it offers only what the server allows.
import calls
import server/backend { User }
import server/backend_uploads { SavedFile }
import server/store
import ./history { Event }
import ./roles
import ./roles { Role }
import ./state { State }
import ./thread { Reply, Thread }
import ./unchecked { Amendments }

pub type Action =
  | read
  | remark
  | rule_out
  | correct
  | add_candidate
  | remove_candidate
  | add_photo
  | remove_photo
  | close
  | reopen
  | delete

// Who may take an action, and what anyone else is told.
table Circle      | refusal: Str {
  everyone        | ""
  banders         | "Only a bander can rule a candidate out."
  asker           | "Only whoever posted this thread can do that."
  asker_or_bander | "Only whoever posted this thread or a bander can do that."
  asker_or_head   | "Only whoever posted this thread or the head bander can do that."
}

table circle_for(action: Action) -> Circle {
  :read or :remark                            => :everyone
  :rule_out                                   => :banders
  :correct or :remove_candidate or :add_photo => :asker
  :add_candidate or :reopen                   => :asker_or_bander
  :close or :delete or :remove_photo          => :asker_or_head
}

fn Circle.includes(self, role: Role, is_asker: Bool) -> Bool {
  match self {
    :everyone => true
    :banders => role is not :trainee
    :asker => is_asker
    :asker_or_bander => is_asker or role is not :trainee
    :asker_or_head => is_asker or role is :head_bander
  }
}

const closed = "This thread is closed. It has to be reopened first."

// The first row that matches wins.
table refusal_by_stage(action: Action, is_open: Bool, has_replies: Bool) -> Str? {
  :read or :remark  | _     | _    => none
  :reopen           | true  | _    => "This thread is already open."
  :reopen           | false | _    => none
  :close            | false | _    => "This thread is already closed."
  _                 | false | _    => closed
  :remove_candidate | _     | true => "Someone has replied, so a candidate can only be ruled out."
  :delete           | _     | true => "Someone has replied, so this thread can only be closed."
  _                 | _     | _    => none
}

// The table in NOTES.md, restated without the tables above. `State.rules` would hold if every call
// were refused, so this also says what has to be allowed.
pub spec fn may(user: User, post: Thread, action: Action) -> Bool {
  (is_asker, is_open) = (user.id == post.asker_id, post.status is :open)
  is_bander = user.role >= Role.bander.rank()
  is_head_bander = user.role >= Role.head_bander.rank()
  match action {
    :read | :remark => true
    :rule_out => is_open and is_bander
    :correct | :add_photo => is_open and is_asker
    :add_candidate => is_open and (is_asker or is_bander)
    :remove_candidate => is_open and is_asker and post.replies.is_empty()
    :close | :remove_photo => is_open and (is_asker or is_head_bander)
    :reopen => not is_open and (is_asker or is_bander)
    :delete => is_open and (is_asker or is_head_bander) and post.replies.is_empty()
  }
}

// To close *on an answer* is to close as identified or as species only. That also takes one
// candidate or one species to be left, which closing.stet sees to.
pub spec fn may_close_on_answer(user: User, post: Thread, amended: Amendments) -> Bool {
  may(user, post, :close)
    and (user.role >= Role.bander.rank() or not (amended.has_corrected or amended.has_added))
}

pub spec fn may_withdraw(user: User, post: Thread, reply: Reply) -> Bool {
  post.status is :open
    and reply.withdrawal is none
    and (user.id == reply.author_id or user.role >= Role.head_bander.rank())
}

// Returns why `user` may not do `action` to this thread, or none if they may.
fn refusal(user: User, post: Thread, action: Action) -> Str? {
  claim (result is none) == may(user, post, action)

  circle = circle_for(action)
  is_included = circle.includes(roles.with_rank(user.role), is_asker: post.asker_id == user.id)
  if not is_included { return circle.refusal }
  refusal_by_stage(action, is_open: post.status is :open, has_replies: not post.replies.is_empty())
}

pub fn allowed(user: User, post: Thread) -> List<Action> {
  claim every action: Action { result.has(action) == may(user, post, action) }

  Action.all.filter(action => refusal(user, post, action) is none)
}

// Everyone who is signed in may read every thread. The oldest comes first.
pub fn all_threads(db: State, _user: User) -> store.Iter<Text, Thread> {
  from db
  claim not result.has_started

  db.threads.all()
}

// Returns the thread if `user` may do `action` to it. Otherwise the page shows why they may not.
pub fn thread_for(db: State, user: User, id: Str, action: Action) -> Thread {
  post = db.threads.get(id) else fail calls.not_found("There's no such thread.")
  if refusal(user, post, action) is some(reason) { fail calls.forbidden(reason) }
  post
}

// Returns why `user` may not close this thread on an answer, or none if they may.
pub fn refusal_to_close_on_answer(user: User, post: Thread, amended: Amendments) -> Str? {
  claim (result is none) == may_close_on_answer(user, post, amended)

  if refusal(user, post, :close) is some(reason) { return reason }
  if amended.is_any() and roles.with_rank(user.role) is :trainee {
    return "You've changed this thread since its last standing reply, so it needs a further reply or a head bander."
  }

  none
}

fn is_own_or_head_bander(user: User, author_id: Str) -> Bool {
  claim result == (user.id == author_id or user.role >= Role.head_bander.rank())

  user.id == author_id or roles.with_rank(user.role) is :head_bander
}

// Returns why `user` may not withdraw this reply, or none if they may.
pub fn withdrawal_refusal(user: User, post: Thread, reply: Reply) -> Str? {
  claim (result is none) == may_withdraw(user, post, reply)

  if not is_own_or_head_bander(user, reply.author_id) {
    return "Only its author or the head bander can withdraw a reply."
  }

  if reply.withdrawal is not none { return "That reply has already been withdrawn." }
  if post.status is not :open { return closed }
  none
}

// Returns the thread if `user` may withdraw its reply at `position`.
pub fn thread_to_withdraw_from(db: State, user: User, id: Str, position: Int) -> Thread {
  post = thread_for(db, user, id, :read)
  reply = post.replies.get(position) else fail calls.not_found("There's no such reply.")
  if withdrawal_refusal(user, post, reply) is some(reason) { fail calls.forbidden(reason) }
  post
}

pub fn may_remove_remark(user: User, event: Event) -> Bool {
  event.what is :remarked(_) and is_own_or_head_bander(user, event.actor_id)
}

pub fn remark_to_remove(db: State, user: User, id: Str, number: Int) -> Event {
  _ = thread_for(db, user, id, :read)
  event = db.events.get((id, number)) else fail calls.not_found("There's no such remark.")
  if event.what is not :remarked(_) { fail calls.not_found("There's no such remark.") }
  if not may_remove_remark(user, event) {
    fail calls.forbidden("Only its author or the head bander can remove a remark.")
  }

  event
}

pub fn photo(db: State, user: User, id: Str, photo_id: Str, action: Action) -> SavedFile {
  _ = thread_for(db, user, id, action)
  db.photos.get((id, photo_id)) else fail calls.not_found("That photo has been removed.")
}
