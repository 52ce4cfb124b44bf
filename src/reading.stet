// One thread, as its screen shows it.
import server/backend { User }
import ../share/bird { Bird }
import ../share/candidate { Candidate }
import ../share/evidence { Evidence }
import ./access
import ./access { Action }
import ./account { name_of }
import ./closing
import ./closing { Outlook }
import ./elimination
import ./history
import ./history { Event, Happening }
import ./replies
import ./replies { Effect }
import ./stage { Stage, stage_of }
import ./state { State }
import ./thread { Reply, Status, Thread }

pub data ShownWithdrawal { by: Text, is_by_author: Bool, at: Moment, note: Text }

pub data ShownReply {
  key position: Int,
  author: Text,
  posted_at: Moment,
  excludes: List<Candidate>,
  evidence: Evidence,
  reason: Text,
  withdrawal: ShownWithdrawal?,
  effect: Effect,
  predates_correction: Bool,
  is_mine: Bool,
  may_withdraw: Bool,
}

// `excluded_by` has the positions of the standing replies that exclude it.
pub data RuledOut { candidate: Candidate, excluded_by: List<Int> }

pub data ShownEvent { key number: Int, actor: Text, at: Moment, what: Happening, may_remove: Bool }

pub data ShownThread {
  id: Text,
  asker: Text,
  asked_at: Moment,
  bird: Bird,
  photo_ids: List<Text>,
  candidates: List<Candidate>,
  remaining: List<Candidate>,
  ruled_out: List<RuledOut>,
  replies: List<ShownReply>,
  blockers: List<Int>,  // the positions of the replies to name if nothing is left
  events: List<ShownEvent>,
  status: Status,
  stage: Stage,
  outlook: Outlook,
  allowed: List<Action>,
}

export query one(user: User, db: State, id: Text) -> ShownThread {
  post = access.thread_for(db, user, id, :read)
  events = history.events_of(db, id)
  ShownThread {
    id,
    asker: name_of(db, post.asker_id),
    asked_at: post.asked_at,
    bird: post.bird,
    photo_ids: db.photos.all().under(id).map(row => row.key().1),
    candidates: post.candidates,
    remaining: elimination.remaining(post),
    ruled_out: ruled_out(post),
    replies: shown_replies(db, user, id, post, events),
    blockers: elimination.blockers(post),
    events: shown_events(db, user, events),
    status: post.status,
    stage: stage_of(post),
    outlook: closing.outlook_of(id, post),
    allowed: access.allowed(user, post),
  }
}

fn ruled_out(post: Thread) -> List<RuledOut> {
  post.candidates
    .map(it => RuledOut { candidate: it, excluded_by: elimination.excluders(post, it) })
    .filter(it => not it.excluded_by.is_empty())
}

fn shown_replies(
  db: State,
  user: User,
  id: Str,
  post: Thread,
  events: [Event],
) -> List<ShownReply> {
  outdated_count = history.replies_before_correction(events)
  var shown = List<ShownReply>()
  for position, reply in post.replies {
    shown.push(ShownReply {
      position,
      author: name_of(db, reply.author_id),
      posted_at: reply.posted_at,
      excludes: reply.excludes,
      evidence: reply.evidence,
      reason: reply.reason,
      withdrawal: shown_withdrawal(db, reply),
      effect: replies.effect_of_withdrawing(id, post, position),
      predates_correction: position < outdated_count,
      is_mine: reply.author_id == user.id,
      may_withdraw: access.withdrawal_refusal(user, post, reply) is none,
    })
  }

  shown
}

fn shown_withdrawal(db: State, reply: Reply) -> ShownWithdrawal? {
  reply.withdrawal.map(it => ShownWithdrawal {
    by: name_of(db, it.by_id),
    is_by_author: it.by_id == reply.author_id,
    at: it.at,
    note: it.note,
  })
}

fn shown_events(db: State, user: User, events: [Event]) -> List<ShownEvent> {
  var shown = List<ShownEvent>()
  for number, event in events {
    shown.push(ShownEvent {
      number,
      actor: name_of(db, event.actor_id),
      at: event.at,
      what: event.what,
      may_remove: access.may_remove_remark(user, event),
    })
  }

  shown
}
