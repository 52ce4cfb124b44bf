// A thread as it's saved. What remains isn't saved, so it can't disagree with the replies.
// elimination.stet works it out.
import server/store
import ../share/answer { Answer }
import ../share/bird { Bird }
import ../share/candidate { Candidate }
import ../share/evidence { Evidence, Reason }
import ../share/ruling { Ruling }
import ./before_spellings { ThreadV1 }

pub data Withdrawal { by_id: Text, at: Moment, note: Text }

// A reply stands until it has a withdrawal. One that was saved before there were rulings has
// `ticked` in their place, and excludes just those candidates.
pub data Reply {
  author_id: Text,
  posted_at: Moment,
  rulings: List<Ruling> = [],
  ticked: List<Candidate> = [],
  evidence: Evidence,
  reason: Reason,
  withdrawal: Withdrawal? = none,
}

pub Reply is store.Row { ticked as "excludes" }

pub type Status = open | identified(Candidate) | unresolved | species_only(Answer)

// Replies are only ever added, so each is known by its position.
pub data Thread {
  asker_id: Text,
  asked_at: Moment,
  bird: Bird,
  candidates: List<Candidate>,
  replies: List<Reply> = [],
  status: Status = :open,
  times_reopened: Int = 0,
  // No ruling excludes these until the thread is reopened. Only `upgrade` puts any here.
  spared: List<Candidate> = [],
}

pub Thread is store.Row {
  version = 2

  fn upgrade(take old: ThreadV1) -> Thread {
    Thread {
      spared: old.to_spare(),
      asker_id: old.asker_id,
      asked_at: old.asked_at,
      bird: old.bird,
      candidates: old.candidates,
      replies: old.replies,
      status: old.status,
      times_reopened: old.times_reopened,
    }
  }
}
