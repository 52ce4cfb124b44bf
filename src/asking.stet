// Posting a puzzling bird.
import calls
import time
import server/backend { Tx, User }
import ../share/bird { Bird }
import ../share/candidate { Candidate, max_candidates, min_candidates, share_a_year }
import ../share/spelling
import ./state { State }
import ./thread { Thread }

// Returns the new thread's id.
export mutation ask(
  user: User,
  edit db: State,
  edit tx: Tx,
  bird: Bird,
  candidates: List<Candidate>,
) -> Text {
  check_date(bird, tx.now)
  listed = candidates.map(one => one.tidied())
  check_candidates(listed)
  id = tx.new_id()
  db.threads.insert(id, Thread { asker_id: user.id, asked_at: tx.now, bird, candidates: listed })
  id
}

pub fn check_date(bird: Bird, now: Moment) {
  // This can't be part of the type Bird, since earlier releases saved such dates.
  if bird.caught_on.year < 1900 {
    fail calls.invalid("Enter a date in 1900 or later.", field: "caught_on")
  }

  // The server doesn't know the station's time zone, and the earliest one is 14 hours ahead of UTC.
  if bird.caught_on > time.date(now + 14h) {
    fail calls.invalid("That day hasn't come yet.", field: "caught_on")
  }
}

// The first `kept_count` were on the list before. Those are let off if they overlap, only read the
// same or have no name, since a thread that an earlier release saved with them could otherwise
// never change its list.
pub fn check_candidates(candidates: [Candidate], kept_count: Int = 0) {
  claim succeeds
    == (2 <= candidates.size <= 16 and every i in 0..candidates.size {
      (i < kept_count or has_name(candidates[i])) and every j in 0..i {
        candidates[i] != candidates[j]
          and (i < kept_count or not is_same(candidates[j], candidates[i]))
          and (i < kept_count or not share_a_year(candidates[j], candidates[i]))
      }
    })

  if candidates.size < min_candidates {
    fail calls.invalid("List at least two candidates, so that there's something to rule out.")
  }

  if candidates.size > max_candidates {
    fail calls.invalid("A thread has room for {max_candidates} candidates.")
  }

  for i, one in candidates {
    invariant every done in 0..i {
      (done < kept_count or has_name(candidates[done])) and every j in 0..done {
        candidates[done] != candidates[j]
          and (done < kept_count or not is_same(candidates[j], candidates[done]))
          and (done < kept_count or not share_a_year(candidates[j], candidates[done]))
      }
    }

    is_new = i >= kept_count
    if is_new and not has_name(one) {
      fail calls.invalid("Enter a species of up to 60 characters.")
    }

    if candidates[..i].any(earlier => earlier == one or (is_new and is_same(earlier, one))) {
      fail calls.invalid("{one.label()} is already on the list.")
    }

    if is_new and candidates[..i].first_where(earlier => earlier.overlaps(one)) is some(other) {
      fail calls.invalid("{one.label()} overlaps {other.label()}, since one bird could be both.")
    }
  }
}

// This can't be part of the type Species, since earlier releases saved names such as "-".
fn has_name(one: Candidate) -> Bool { not spelling.species_letters(one.species).is_empty() }

// This goes by what people would read, since an age can also be typed as part of a name.
fn is_same(a: Candidate, b: Candidate) -> Bool {
  spelling.species_key(a.label()) == spelling.species_key(b.label())
}
