// One thread, as its screen shows it.
import server/backend { User }
import ../share/bird { Bird }
import ../share/candidate { Candidate }
import ../share/evidence { Evidence }
import ../share/ruling { Ruling }
import ./access
import ./access { Action }
import ./account { name_of }
import ./amending
import ./amending { Contents }
import ./closing
import ./closing { Outlook }
import ./elimination
import ./elimination { Exclusions, is_blocker, remains, stands_against, would_restore }
import ./history
import ./history { Event, Happening }
import ./replies
import ./replies { Effect }
import ./stage { Stage, is_stage_of, stage_of }
import ./state { State }
import ./thread { Reply, Status, Thread }
import ./unchecked
import ./unchecked { Amendments }

pub data ShownWithdrawal { by: Text, is_by_author: Bool, at: Moment, note: Text }

pub data ShownReply {
  key position: Int,
  author: Text,
  posted_at: Moment,
  rulings: List<Ruling>,
  excludes: List<Candidate>,  // as the thread now is, so none once it's withdrawn
  evidence: Evidence,
  reason: Text,
  withdrawal: ShownWithdrawal?,
  effect: Effect,
  predates_correction: Bool,
  is_mine: Bool,
  may_withdraw: Bool,
}

// `excluded_by` has the positions of the standing replies that exclude it.
pub data RuledOut { candidate: Candidate, excluded_by: List<Int> }

pub data ShownEvent {
  key number: Int,
  actor: Text,
  at: Moment,
  what: Happening,
  is_mine: Bool,
  may_remove: Bool,
}

pub data ShownThread {
  id: Text,
  asker: Text,
  asked_at: Moment,
  bird: Bird,
  photo_ids: List<Text>,
  candidates: List<Candidate>,
  remaining: List<Candidate>,
  ruled_out: List<RuledOut>,
  replies: List<ShownReply>,
  blockers: List<Int>,  // the positions of the replies to name if nothing is left
  events: List<ShownEvent>,
  status: Status,
  stage: Stage,
  outlook: Outlook,
  contents: Contents,
  allowed: List<Action>,
  amended: Amendments,
  // This is `access.may_close_on_answer`, so it covers species only too. Open pages know it by this
  // name.
  may_identify: Bool,
}

// Each candidate is shown as remaining, or else with the standing replies that exclude it.
spec fn shows_what_remains(shown: ShownThread, post: Thread) -> Bool {
  shown.candidates == post.candidates
    and shown.remaining == post.candidates.filter(it => remains(post, it))
    and lists_the_rest(shown.ruled_out, post)
}

spec fn lists_the_rest(rest: [RuledOut], post: Thread) -> Bool {
  rest.map(it => it.candidate) == post.candidates.filter(it => not remains(post, it))
    and every entry in rest {
      every i: Int {
        entry.excluded_by.has(i) == stands_against(post, i, entry.candidate)
      }
    }
}

// The page looks a reply up by its position, and sends its `effect` back to withdraw it.
spec fn shows_reply(
  shown: ShownReply,
  db: State,
  user: User,
  id: Str,
  post: Thread,
  position: Int,
) -> Bool {
  reply = post.replies[position]
  shown.position == position
    and is_name_of(shown.author, db, reply.author_id)
    and shown.rulings == reply.rulings + reply.ticked.map(it => Ruling.candidate(it))
    and shown.excludes == post.candidates.filter(it => stands_against(post, position, it))
    and (shown.evidence, shown.reason) == (reply.evidence, reply.reason)
    and shows_who_withdrew(shown.withdrawal, db, reply)
    and shown.may_withdraw == access.may_withdraw(user, post, reply)
    and shown.effect
      == replies.effect_of_withdrawing(id, post, elimination.exclusions(post), position)
    and (shown.effect.id, shown.effect.position) == (id, position)
    and every it: Candidate {
      shown.effect.restores.has(it) == would_restore(post, position, it)
    }
}

spec fn shows_who_withdrew(shown: ShownWithdrawal?, db: State, reply: Reply) -> Bool {
  withdrawal = reply.withdrawal else return shown is none
  shown is some(it)
    and is_name_of(it.by, db, withdrawal.by_id)
    and it.is_by_author == (withdrawal.by_id == reply.author_id)
    and it.note == withdrawal.note
}

spec fn is_name_of(name: Str, db: State, user_id: Str) -> Bool {
  name == (db.names.row(user_id) else "")
}

export query one(user: User, db: State, id: Text) -> ShownThread {
  claim succeeds == (db.threads.row(id) is not none)
  claim if succeeds and db.threads.row(id) is some(saved) {
    (result.id, result.bird, result.status) == (id, saved.bird, saved.status)
      and result.outlook == closing.outlook_of(id, saved)
      and is_stage_of(result.stage, saved)
      and shows_what_remains(result, saved)
      and (every i: Int { result.blockers.has(i) == is_blocker(saved, i) })
      and (every action: Action {
        result.allowed.has(action) == access.may(user, saved, action)
      })
      and result.amended == unchecked.amendments(saved, history.events_of(db, id))
      and result.may_identify == access.may_close_on_answer(user, saved, result.amended)
      and result.replies.size == saved.replies.size
      and every i, shown in result.replies { shows_reply(shown, db, user, id, saved, i) }
  }

  post = access.thread_for(db, user, id, :read)
  events = history.events_of(db, id)
  amended = unchecked.amendments(post, events)
  excluded = elimination.exclusions(post)
  ShownThread {
    id,
    asker: name_of(db, post.asker_id),
    asked_at: post.asked_at,
    bird: post.bird,
    photo_ids: db.photos.all().under(id).map(row => row.key().1),
    candidates: post.candidates,
    remaining: elimination.left_by(post, excluded),
    ruled_out: ruled_out(post, excluded),
    replies: shown_replies(db, user, id, post, excluded, events),
    blockers: elimination.blockers(post),
    events: shown_events(db, user, events),
    status: post.status,
    stage: stage_of(post),
    outlook: closing.outlook_of(id, post),
    contents: amending.contents_of(db, id),
    allowed: access.allowed(user, post),
    amended,
    may_identify: access.refusal_to_close_on_answer(user, post, amended) is none,
  }
}

fn ruled_out(post: Thread, excluded: Exclusions) -> List<RuledOut> {
  proved require elimination.are_exclusions_of(excluded, post)
  claim lists_the_rest(result, post)

  var rest = List<RuledOut>()
  for done, candidate in post.candidates {
    invariant rest.map(it => it.candidate)
      == post.candidates[..done].filter(it => not remains(post, it))

    excluded_by = elimination.excluders(post, excluded, candidate)
    if not excluded_by.is_empty() { rest.push(RuledOut { candidate, excluded_by }) }
  }

  rest
}

fn shown_replies(
  db: State,
  user: User,
  id: Str,
  post: Thread,
  excluded: Exclusions,
  events: [Event],
) -> List<ShownReply> {
  proved require excluded == elimination.exclusions(post)
  claim result.size == post.replies.size
  claim every i, it in result { shows_reply(it, db, user, id, post, i) }

  outdated_count = history.replies_before_correction(events)
  var shown = List<ShownReply>()
  for position, reply in post.replies {
    shown.push(ShownReply {
      position,
      author: name_of(db, reply.author_id),
      posted_at: reply.posted_at,
      rulings: reply.rulings + reply.ticked.map(it => Ruling.candidate(it)),
      excludes: excluded[position],
      evidence: reply.evidence,
      reason: reply.reason,
      withdrawal: shown_withdrawal(db, reply),
      effect: replies.effect_of_withdrawing(id, post, excluded, position),
      predates_correction: position < outdated_count,
      is_mine: reply.author_id == user.id,
      may_withdraw: access.withdrawal_refusal(user, post, reply) is none,
    })
  }

  shown
}

fn shown_withdrawal(db: State, reply: Reply) -> ShownWithdrawal? {
  reply.withdrawal.map(it => ShownWithdrawal {
    by: name_of(db, it.by_id),
    is_by_author: it.by_id == reply.author_id,
    at: it.at,
    note: it.note,
  })
}

fn shown_events(db: State, user: User, events: [Event]) -> List<ShownEvent> {
  var shown = List<ShownEvent>()
  for number, event in events {
    shown.push(ShownEvent {
      number,
      actor: name_of(db, event.actor_id),
      at: event.at,
      what: event.what,
      is_mine: event.actor_id == user.id,
      may_remove: access.may_remove_remark(user, event),
    })
  }

  shown
}
