// What has happened in each thread, in order. It's for reading, and no rule depends on it.
import server/backend { Tx }
import ../share/candidate { Candidate }
import ./state { State }

pub type Happening =
  | replied(position: Int)
  | withdrew(position: Int)
  | remarked(text: Text)
  | removed_remark
  | identified(answer: Candidate)
  | gave_up(reason: Text)
  | reopened(reason: Text)

pub data Event { actor_id: Text, at: Moment, what: Happening }

// Events aren't removed singly, so each thread's are numbered from 0 with no gaps.
pub fn record(edit db: State, tx: Tx, id: Str, take what: Happening) {
  number = db.events.count_under(id)
  db.events.insert((id, number), Event { actor_id: tx.user_id, at: tx.now, what })
}

pub fn events_of(db: State, id: Str) -> List<Event> { db.events.all().under(id).values() }
