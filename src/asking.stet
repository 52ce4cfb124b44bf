// Posting a puzzling bird.
import calls
import time
import unicode
import server/backend { Tx, User }
import ../share/bird { Bird }
import ../share/candidate { Candidate, max_candidates, min_candidates }
import ./state { State }
import ./thread { Thread }

// Returns the new thread's id.
export mutation ask(
  user: User,
  edit db: State,
  edit tx: Tx,
  bird: Bird,
  candidates: List<Candidate>,
) -> Text {
  check_date(bird, tx.now)
  listed = candidates.map(one => one.tidied())
  check_candidates(listed)
  id = tx.new_id()
  db.threads.insert(id, Thread { asker_id: user.id, asked_at: tx.now, bird, candidates: listed })
  id
}

// The server doesn't know the station's time zone, and the earliest one is 14 hours ahead of UTC.
pub fn check_date(bird: Bird, now: Moment) {
  if bird.caught_on > time.date(now + 14h) {
    fail calls.invalid("That day hasn't come yet.", field: "caught_on")
  }
}

pub fn check_candidates(candidates: [Candidate]) {
  claim succeeds
    == (2 <= candidates.size <= 16 and every i in 0..candidates.size {
      every j in 0..i { not is_same(candidates[j], candidates[i]) }
    })

  claim if succeeds {
    every i in 0..candidates.size {
      every j in 0..i { candidates[i] != candidates[j] }
    }
  }

  if candidates.size < min_candidates {
    fail calls.invalid("List at least two candidates, so that there's something to rule out.")
  }

  if candidates.size > max_candidates {
    fail calls.invalid("A thread has room for {max_candidates} candidates.")
  }

  for i, one in candidates {
    if candidates[..i].any(earlier => is_same(earlier, one)) {
      fail calls.invalid("{one.label()} is already on the list.")
    }
  }
}

// This goes by what people would read, since an age can also be typed as part of a name.
fn is_same(a: Candidate, b: Candidate) -> Bool {
  unicode.name_key(a.label()) == unicode.name_key(b.label())
}
