// A thread as it's saved. What remains isn't saved, so it can't disagree with the replies.
// elimination.stet works it out.
import ../share/bird { Bird }
import ../share/candidate { Candidate }
import ../share/evidence { Evidence, Reason }

pub data Withdrawal { by_id: Text, at: Moment, note: Text }

// A reply stands until it has a withdrawal.
pub data Reply {
  author_id: Text,
  posted_at: Moment,
  excludes: List<Candidate>,
  evidence: Evidence,
  reason: Reason,
  withdrawal: Withdrawal? = none,
}

pub type Status = open | identified(Candidate) | unresolved

// Replies are only ever added, so each is known by its position.
pub data Thread {
  asker_id: Text,
  asked_at: Moment,
  bird: Bird,
  candidates: List<Candidate>,
  replies: List<Reply> = [],
  status: Status = :open,
  times_reopened: Int = 0,
}
