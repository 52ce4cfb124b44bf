// One thread, as its screen shows it.
import server/backend { User }
import ../share/bird { Bird }
import ../share/candidate { Candidate }
import ../share/evidence { Evidence }
import ./access
import ./access { Action }
import ./account { name_of }
import ./elimination
import ./state { State }
import ./thread { Thread }

pub data ShownReply {
  key position: Int,
  author: Text,
  posted_at: Moment,
  excludes: List<Candidate>,
  evidence: Evidence,
  reason: Text,
}

// `excluded_by` has the positions of the standing replies that exclude it.
pub data RuledOut { candidate: Candidate, excluded_by: List<Int> }

pub data ShownThread {
  id: Text,
  asker: Text,
  asked_at: Moment,
  bird: Bird,
  candidates: List<Candidate>,
  remaining: List<Candidate>,
  ruled_out: List<RuledOut>,
  replies: List<ShownReply>,
  allowed: List<Action>,
}

export query one(user: User, db: State, id: Text) -> ShownThread {
  post = access.thread_for(db, user, id, :read)
  ShownThread {
    id,
    asker: name_of(db, post.asker_id),
    asked_at: post.asked_at,
    bird: post.bird,
    candidates: post.candidates,
    remaining: elimination.remaining(post),
    ruled_out: ruled_out(post),
    replies: List.filled_by(post.replies.size, position => shown_reply(db, post, position)),
    allowed: access.allowed(user, post),
  }
}

fn ruled_out(post: Thread) -> List<RuledOut> {
  post.candidates
    .map(it => RuledOut { candidate: it, excluded_by: elimination.excluders(post, it) })
    .filter(it => not it.excluded_by.is_empty())
}

fn shown_reply(db: State, post: Thread, position: Int) -> ShownReply {
  reply = post.replies[position]
  ShownReply {
    position,
    author: name_of(db, reply.author_id),
    posted_at: reply.posted_at,
    excludes: reply.excludes,
    evidence: reply.evidence,
    reason: reply.reason,
  }
}
