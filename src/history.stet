// What has happened in each thread, in order. unchecked.stet goes by that order.
import server/backend { Tx }
import ../share/answer { Answer }
import ../share/bird { Bird }
import ../share/candidate { Candidate }
import ./state { State }

pub type Happening =
  | replied(position: Int)
  | withdrew(position: Int)
  | remarked(text: Text)
  | removed_remark
  | corrected(was: Bird, now: Bird)
  | added(candidate: Candidate)
  | took_off(candidate: Candidate)
  | added_photo
  | removed_photo
  | identified(answer: Candidate)
  | gave_up(reason: Text)
  | reopened(reason: Text)
  | settled_species(answer: Answer)

pub data Event { actor_id: Text, at: Moment, what: Happening }

// Events aren't removed singly, so each thread's are numbered from 0 with no gaps.
pub fn record(edit db: State, tx: Tx, id: Str, take what: Happening) {
  number = db.events.count_under(id)
  db.events.insert((id, number), Event { actor_id: tx.user_id, at: tx.now, what })
}

pub fn events_of(db: State, id: Str) -> List<Event> { db.events.all().under(id).values() }

pub fn last_active(db: State, id: Str) -> Moment? {
  db.events.get((id, db.events.count_under(id) - 1))?.at
}

// Whether anyone but this user has added a candidate or taken one off, from entry `since` on.
pub fn has_another_changed_list(db: State, id: Str, user_id: Str, since: Size) -> Bool {
  any number in since..db.events.count_under(id) {
    db.events.get((id, number)) is some(event)
      and event.actor_id != user_id
      and event.what is :added(_) | :took_off(_)
  }
}

// How many of the thread's replies were written before its record was last corrected.
pub fn replies_before_correction(events: [Event]) -> Int {
  last = events.find_last_where(event => event.what is :corrected(_, _)) else return 0
  events[..last].count(event => event.what is :replied(_))
}
