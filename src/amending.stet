// Changing a thread after it's posted: its record, its list of candidates, or deleting it.
import calls { Edit, Seen }
import server/backend { Tx, User }
import ../share/bird { Bird }
import ../share/candidate { Candidate }
import ./access
import ./asking
import ./history
import ./state { State }

// Replies may have relied on the old record, so the history keeps it.
export mutation correct(
  user: User,
  edit db: State,
  edit tx: Tx,
  id: Text,
  change: Edit<Bird>,
) -> Bird {
  var post = access.thread_for(db, user, id, :correct)
  corrected = change.over(post.bird)
  if corrected == post.bird { return corrected }
  asking.check_date(corrected, tx.now)
  history.record(edit db, tx, id, :corrected(post.bird, corrected))
  post.bird = corrected
  db.threads.put(id, post)
  corrected
}

// If a standing reply's rulings cover the new candidate, it arrives ruled out.
export mutation add_candidate(user: User, edit db: State, edit tx: Tx, id: Text, added: Candidate) {
  var post = access.thread_for(db, user, id, :add_candidate)
  post.candidates.push(added.tidied())
  asking.check_candidates(post.candidates, kept_count: post.candidates.size - 1)
  db.threads.put(id, post)
  history.record(edit db, tx, id, :added(added.tidied()))
}

export mutation remove_candidate(
  user: User,
  edit db: State,
  edit tx: Tx,
  id: Text,
  removed: Candidate,
) {
  var post = access.thread_for(db, user, id, :remove_candidate)
  if not post.candidates.has(removed) {
    fail calls.not_found("{removed.label()} isn't on this thread's list.")
  }

  post.candidates.retain(one => one != removed)
  asking.check_candidates(post.candidates, kept_count: post.candidates.size)
  db.threads.put(id, post)
  history.record(edit db, tx, id, :took_off(removed))
}

// What deleting a thread would take. Whatever is added to a thread is entered in its history.
pub data Contents { id: Text, event_count: Int }

pub fn contents_of(db: State, id: Str) -> Contents {
  Contents { id, event_count: db.events.count_under(id) }
}

export mutation delete(user: User, edit db: State, seen: Seen<Contents>) {
  id = seen.value.id
  _ = access.thread_for(db, user, id, :delete)
  seen.check_unchanged(
    contents_of(db, id),
    "The thread has just changed. Check it, and delete it again.",
  )
  db.threads.remove(id)
  _ = db.events.remove_range(:under(id))
  _ = db.photos.remove_range(:under(id))
}
