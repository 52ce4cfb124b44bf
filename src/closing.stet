// Closing a thread, and opening it again.
import calls { Seen }
import server/backend { Tx, User }
import ../share/bird { Bird }
import ../share/candidate { Candidate }
import ../share/evidence { Reason }
import ./access
import ./elimination
import ./history
import ./state { State }
import ./thread { Thread }
import ./unchecked

// Where a thread stood when someone chose to close or reopen it. With `times_reopened`, a call that
// arrives late can't undo what has been decided since.
pub data Outlook { id: Text, bird: Bird, remaining: List<Candidate>, times_reopened: Int }

pub fn outlook_of(id: Str, post: Thread) -> Outlook {
  Outlook {
    id,
    bird: post.bird,
    remaining: elimination.remaining(post),
    times_reopened: post.times_reopened,
  }
}

const changed = "The thread has just changed. Check where it stands, and press again."

// The caller doesn't name the answer. It's whatever is left in this transaction.
export mutation identify(user: User, edit db: State, edit tx: Tx, seen: Seen<Outlook>) {
  spec shown = seen.value
  claim succeeds
    == ((old db).threads.row(shown.id) is some(was)
      and access.may_identify(
        user,
        was,
        unchecked.amendments(was, history.events_of(old db, shown.id)),
      )
      and shown == outlook_of(shown.id, was)
      and any one in was.candidates { elimination.is_only_one_left(was, one) })

  // Nobody closes a thread as a bird that they didn't see as the only one left, or on a record that
  // they didn't see.
  claim if succeeds {
    db.threads.differs_only_at(old db.threads, shown.id)
      and db.threads.row(shown.id) is some(now)
      and now.status is :identified(saved)
      and shown.remaining == [saved]
      and shown.bird == now.bird
  }

  // It hasn't been reopened since they looked, and only its status changes.
  claim if succeeds {
    (old db).threads.row(shown.id) is some(was)
      and db.threads.row(shown.id) is some(now)
      and shown.times_reopened == was.times_reopened
      and now == Thread { ..was, status: now.status }
  }

  id = seen.value.id
  var post = access.thread_for(db, user, id, :close)
  left = elimination.remaining(post)
  answer =
    elimination.sole_survivor(post, left) else fail calls.invalid(why_not_identified(left.size))
  check_may_identify(db, user, id, post)
  seen.check_unchanged(outlook_of(id, post), changed)
  post.status = :identified(answer)
  db.threads.put(id, post)
  history.record(edit db, tx, id, :identified(answer))
}

fn why_not_identified(count: Int) -> Text {
  left = if count == 0 { "Nothing is left" } else { "{count} candidates remain" }
  "{left}, so this can't be closed as identified. That takes exactly one."
}

fn check_may_identify(db: State, user: User, id: Str, post: Thread) {
  amended = unchecked.amendments(post, history.events_of(db, id))
  if access.identification_refusal(user, post, amended) is some(reason) {
    fail calls.forbidden(reason)
  }
}

const not_one_species = "This can't be closed as species only. That takes a standing reply, and two or more candidates left, all of one species."

// Closes a thread as species only. As with `identify`, the answer is whatever is left.
export mutation settle_species(user: User, edit db: State, edit tx: Tx, seen: Seen<Outlook>) {
  spec shown = seen.value
  claim succeeds
    == ((old db).threads.row(shown.id) is some(was)
      and access.may_identify(
        user,
        was,
        unchecked.amendments(was, history.events_of(old db, shown.id)),
      )
      and shown == outlook_of(shown.id, was)
      and elimination.is_one_species_left(was))

  // The species and the ages are those that the closer saw, on the record that they saw.
  claim if succeeds {
    db.threads.differs_only_at(old db.threads, shown.id)
      and db.threads.row(shown.id) is some(now)
      and now.status is :species_only(saved)
      and elimination.is_answer_for(saved, shown.remaining)
      and shown.bird == now.bird
  }

  // It hasn't been reopened since they looked, and only its status changes.
  claim if succeeds {
    (old db).threads.row(shown.id) is some(was)
      and db.threads.row(shown.id) is some(now)
      and shown.times_reopened == was.times_reopened
      and now == Thread { ..was, status: now.status }
  }

  id = seen.value.id
  var post = access.thread_for(db, user, id, :close)
  left = elimination.remaining(post)
  answer = elimination.sole_species(post, left) else fail calls.invalid(not_one_species)
  check_may_identify(db, user, id, post)
  seen.check_unchanged(outlook_of(id, post), changed)
  post.status = :species_only(answer)
  db.threads.put(id, post)
  history.record(edit db, tx, id, :settled_species(answer))
}

export mutation give_up(
  user: User,
  edit db: State,
  edit tx: Tx,
  seen: Seen<Outlook>,
  reason: Reason,
) {
  id = seen.value.id
  var post = access.thread_for(db, user, id, :close)
  seen.check_unchanged(outlook_of(id, post), changed)
  post.status = :unresolved
  db.threads.put(id, post)
  history.record(edit db, tx, id, :gave_up(reason))
}

export mutation reopen(
  user: User,
  edit db: State,
  edit tx: Tx,
  seen: Seen<Outlook>,
  reason: Reason,
) {
  id = seen.value.id
  var post = access.thread_for(db, user, id, :reopen)
  seen.check_unchanged(outlook_of(id, post), changed)
  post.status = :open
  post.times_reopened += 1
  post.spared.clear()
  db.threads.put(id, post)
  history.record(edit db, tx, id, :reopened(reason))
}
