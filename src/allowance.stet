// How much one person may add. The rows are held in memory, and a thread's screen is sent its whole
// history. `State.rules` asks these about each new row, whichever call added it.
import server/saved_state { Tx }
import ./history { Event }
import ./roles
import ./state { State }

// These are for trainees, since the head bander has trusted everyone else with more.
const threads_a_day = 100
const entries_a_day = 600  // Enough for 6 photos on each of those threads.

// Those who have a part in a thread get more of it, so a stranger can't use up their room.
const entries_for_strangers = 500
const entries_for_participants = 1_000

fn is_trainee(tx: Tx) -> Bool { roles.with_rank(tx.role) is :trainee }

pub fn has_threads_left_today(db: State, tx: Tx) -> Bool {
  recent = db.threads.all_by(it => it.by_asker).under(tx.user_id).after((tx.user_id, tx.now - 24h))
  not is_trainee(tx) or recent.count() <= threads_a_day
}

pub fn has_entries_left_today(db: State, tx: Tx) -> Bool {
  recent = db.events.all_by(it => it.by_actor).under(tx.user_id).after((tx.user_id, tx.now - 24h))
  not is_trainee(tx) or recent.count() <= entries_a_day
}

pub fn has_room_in_thread(db: State, tx: Tx, id: Str) -> Bool {
  if roles.with_rank(tx.role) is :head_bander { return true }
  is_stranger = is_trainee(tx) and db.threads.get(id)?.asker_id != tx.user_id
  db.events.count_under(id)
    <= if is_stranger { entries_for_strangers } else { entries_for_participants }
}

// A full history mustn't stop a thread from being settled, so some new entries need no room. They
// have bounds of their own: there are 200 replies, and a second closing takes a reopening.
pub fn needs_room(was: Event?, now: Event?) -> Bool {
  (none, some(added)) = (was, now) else return false
  added.what is not (:replied(_)
    | :withdrew(_)
    | :identified(_)
    | :settled_species(_)
    | :gave_up(_))
}
