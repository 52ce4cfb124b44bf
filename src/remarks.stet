// Remarks are for questions and explanations. They exclude nothing.
import server/backend { Tx, User }
import ./access
import ./history
import ./state { State }

pub type Remark = Text
  where not it.is_blank() and it.char_count() <= 2_000, "Write a remark of up to 2,000 characters."

export mutation add(user: User, edit db: State, edit tx: Tx, id: Text, text: Remark) {
  _ = access.thread_for(db, user, id, :remark)
  history.record(edit db, tx, id, :remarked(text))
}

// A remark can't be edited, so its number is enough to say what the person saw.
export mutation remove(user: User, edit db: State, id: Text, number: Int) {
  var event = access.remark_to_remove(db, user, id, number)
  event.what = :removed_remark
  db.events.put((id, number), event)
}
