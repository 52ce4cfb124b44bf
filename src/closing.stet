// Closing a thread, and opening it again.
import calls { Seen }
import server/backend { Tx, User }
import ../share/bird { Bird }
import ../share/candidate { Candidate }
import ../share/evidence { Reason }
import ./access
import ./elimination
import ./history
import ./history { Happening }
import ./state { State }
import ./thread { Status, Thread }
import ./unchecked

// Where a thread stood when someone chose to close or reopen it. With `times_reopened`, a call that
// arrives late can't undo what has been decided since.
pub data Outlook { id: Text, bird: Bird, remaining: List<Candidate>, times_reopened: Int }

pub fn outlook_of(id: Str, post: Thread) -> Outlook {
  Outlook {
    id,
    bird: post.bird,
    remaining: elimination.remaining(post),
    times_reopened: post.times_reopened,
  }
}

const changed = "The thread has just changed. Check where it stands, and press again."

// ## Closing on an answer
// That's closing as identified, or as species only. The caller doesn't name the answer. It's
// whatever is left in this transaction.

// The user may close the thread on an answer, and it stands as it was shown to them.
spec fn may_close_as_shown(db: State, user: User, post: Thread, shown: Outlook) -> Bool {
  amended = unchecked.amendments(post, history.events_of(db, shown.id))
  access.may_close_on_answer(user, post, amended) and shown == outlook_of(shown.id, post)
}

// The thread has the record that its closer saw, and hasn't been reopened since they looked. Only
// its status changes, and no other thread does.
spec fn is_closed_as_shown(before: State, after: State, shown: Outlook) -> Bool {
  after.threads.differs_only_at(before.threads, shown.id)
    and before.threads.row(shown.id) is some(was)
    and after.threads.row(shown.id) is some(now)
    and shown.bird == now.bird
    and shown.times_reopened == was.times_reopened
    and now == Thread { ..was, status: now.status }
}

export mutation identify(user: User, edit db: State, edit tx: Tx, seen: Seen<Outlook>) {
  spec shown = seen.value
  claim succeeds
    == ((old db).threads.row(shown.id) is some(was)
      and may_close_as_shown(old db, user, was, shown)
      and any one in was.candidates { elimination.is_only_one_left(was, one) })

  // Nobody closes a thread as a bird that they didn't see as the only one left.
  claim if succeeds {
    is_closed_as_shown(old db, db, shown)
      and db.threads.row(shown.id)?.status is some(:identified(saved))
      and shown.remaining == [saved]
  }

  post = access.thread_for(db, user, seen.value.id, :close)
  left = elimination.remaining(post)
  answer =
    elimination.sole_survivor(post, left) else fail calls.invalid(why_not_identified(left.size))
  close_on_answer(user, edit db, tx, seen, post, :identified(answer), entry: :identified(answer))
}

fn why_not_identified(count: Int) -> Text {
  left = if count == 0 { "Nothing is left" } else { "{count} candidates remain" }
  "{left}, so this can't be closed as identified. That takes exactly one."
}

// Closes a thread as species only.
export mutation settle_species(user: User, edit db: State, edit tx: Tx, seen: Seen<Outlook>) {
  spec shown = seen.value
  claim succeeds
    == ((old db).threads.row(shown.id) is some(was)
      and may_close_as_shown(old db, user, was, shown)
      and elimination.is_one_species_left(was))

  // The species and the ages are those that the closer saw.
  claim if succeeds {
    is_closed_as_shown(old db, db, shown)
      and db.threads.row(shown.id)?.status is some(:species_only(saved))
      and elimination.is_answer_for(saved, shown.remaining)
  }

  post = access.thread_for(db, user, seen.value.id, :close)
  left = elimination.remaining(post)
  answer = elimination.sole_species(post, left) else fail calls.invalid(not_one_species)
  close_on_answer(
    user,
    edit db,
    tx,
    seen,
    post,
    :species_only(answer),
    entry: :settled_species(answer),
  )
}

const not_one_species = "This can't be closed as species only. That takes a standing reply, and two or more candidates left, all of one species."

fn close_on_answer(
  user: User,
  edit db: State,
  tx: Tx,
  seen: Seen<Outlook>,
  take post: Thread,
  take status: Status,
  take entry: Happening,
) {
  id = seen.value.id
  amended = unchecked.amendments(post, history.events_of(db, id))
  if access.refusal_to_close_on_answer(user, post, amended) is some(reason) {
    fail calls.forbidden(reason)
  }

  seen.check_unchanged(outlook_of(id, post), changed)
  post.status = status
  db.threads.put(id, post)
  history.record(edit db, tx, id, entry)
}

// ## Closing as unresolved, and reopening

export mutation give_up(
  user: User,
  edit db: State,
  edit tx: Tx,
  seen: Seen<Outlook>,
  reason: Reason,
) {
  id = seen.value.id
  var post = access.thread_for(db, user, id, :close)
  seen.check_unchanged(outlook_of(id, post), changed)
  post.status = :unresolved
  db.threads.put(id, post)
  history.record(edit db, tx, id, :gave_up(reason))
}

export mutation reopen(
  user: User,
  edit db: State,
  edit tx: Tx,
  seen: Seen<Outlook>,
  reason: Reason,
) {
  id = seen.value.id
  var post = access.thread_for(db, user, id, :reopen)
  seen.check_unchanged(outlook_of(id, post), changed)
  post.status = :open
  post.times_reopened += 1
  post.spared.clear()
  db.threads.put(id, post)
  history.record(edit db, tx, id, :reopened(reason))
}
