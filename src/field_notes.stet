// What the threads that were identified, or closed as species only, teach about each species. Other
// threads are left out, since their replies may yet turn out to be mistaken.
import calls
import fields
import time
import server/backend { User }
import ../share/answer { Answer }
import ../share/bird { Grams, Millimeters }
import ../share/candidate { labels }
import ../share/checklist
import ../share/evidence { Evidence }
import ../share/spelling
import ./access
import ./account { name_of }
import ./elimination
import ./history
import ./state { State }
import ./thread { Thread }

// Both counts are of threads, however many of the species' ages a thread listed.
pub data Tally { name: Text, identified: Int = 0, ruled_out: Int = 0 }

// A bird that turned out to be this species.
pub data Specimen {
  id: Text,
  title: Text,
  caught_on: time.Date,
  age: Text,
  wing: Millimeters?,
  tail: Millimeters?,
  bill: Millimeters?,
  mass: Grams?,
}

pub Specimen is fields.Fields

// A standing reply that ruled out this species, or some of its ages.
pub data Lesson {
  id: Text,
  position: Int,
  author: Text,
  excluded: List<Text>,
  evidence: Evidence,
  reason: Text,
  answer: Text,
  predates_correction: Bool,
}

pub data Notes { specimens: List<Specimen> = [], lessons: List<Lesson> = [] }

fn answer_of(post: Thread) -> Answer? {
  match post.status {
    :identified(one) => Answer {
      species: one.species,
      ages: if one.age is some(age) { [age] } else { [] },
    }
    :species_only(answer) => copy answer
    :open | :unresolved => none
  }
}

export query index(user: User, db: State) -> List<Tally> {
  // No two entries are of one species.
  claim succeeds and every i in 0..result.size {
    every j in 0..i {
      spelling.species_key(result[i].name) != spelling.species_key(result[j].name)
    }
  }

  var tallies = Map<Text, Tally>()
  for row in access.all_threads(db, user) {
    invariant every key, tally in tallies { spelling.species_key(tally.name) == key }

    post = row.value()
    answer = answer_of(post) else continue
    answer_key = spelling.species_key(answer.species)
    for key, name in Map.of(post.candidates, one => (one.species_key(), Text(one.species))) {
      edit tally = tallies.get_or_insert(key, Tally { name })
      if key == answer_key { tally.identified += 1 } else { tally.ruled_out += 1 }
    }
  }

  tallies.values().map(it => Tally { ..it, name: checklist.respelled(it.name) })
}

// The newest threads come first, and lessons are grouped by their evidence.
export query about(user: User, db: State, name: Text) -> Notes {
  key = spelling.species_key(name)
  var notes = Notes {}
  for row in access.all_threads(db, user).reversed() {
    (id, post) = (row.key(), row.value())
    answer = answer_of(post) else continue
    if spelling.species_key(answer.species) == key {
      notes.specimens.push(specimen(id, post, answer))
    }

    notes.lessons.append(lessons(db, id, post, answer, key))
  }

  if notes == Notes {} {
    fail calls.not_found("No identified thread lists that species.")
  }

  notes.lessons.sort_by(it => Int(it.evidence))
  notes
}

fn specimen(id: Str, post: Thread, answer: Answer) -> Specimen {
  Specimen {
    id,
    title: post.bird.title,
    caught_on: post.bird.caught_on,
    age: answer.age_label(),
    wing: post.bird.wing,
    tail: post.bird.tail,
    bill: post.bird.bill,
    mass: post.bird.mass,
  }
}

fn lessons(db: State, id: Str, post: Thread, answer: Answer, key: Str) -> List<Lesson> {
  var found = List<Lesson>()
  of_species = post.candidates.filter(one => one.species_key() == key)
  if of_species.is_empty() { return found }
  outdated_count = history.replies_before_correction(history.events_of(db, id))
  for position, reply in post.replies {
    excluded = elimination.excluded_by(reply, of_species, post.spared)
    if excluded.is_empty() { continue }
    found.push(Lesson {
      id,
      position,
      author: name_of(db, reply.author_id),
      excluded: labels(excluded),
      evidence: reply.evidence,
      reason: reply.reason,
      answer: answer.label(),
      predates_correction: position < outdated_count,
    })
  }

  found
}
