// What a thread's replies leave, and what withdrawing one would bring back.
import ../share/answer { Answer }
import ../share/candidate { Candidate }
import ../share/ruling { covered, covers }
import ../share/spelling
import ./thread { Reply, Thread, Withdrawal }

// The claims are stated with these spec functions, which share no code with what they judge.

pub spec fn excludes(reply: Reply, one: Candidate, spared: [Candidate]) -> Bool {
  opaque

  (covers(reply.rulings, one) and not spared.has(one)) or reply.ticked.has(one)
}

// The rule itself: a candidate remains exactly when no single standing reply excludes it.
pub spec fn remains(post: Thread, one: Candidate) -> Bool {
  post.candidates.has(one) and every reply in post.replies {
    reply.withdrawal is not none or not excludes(reply, one, post.spared)
  }
}

// Whether the candidate would remain if the reply at `position` were withdrawn, and no other.
spec fn remains_without(post: Thread, position: Int, one: Candidate) -> Bool {
  post.candidates.has(one) and every i, reply in post.replies {
    i == position or reply.withdrawal is not none or not excludes(reply, one, post.spared)
  }
}

pub spec fn stands_against(post: Thread, position: Int, one: Candidate) -> Bool {
  0 <= position < post.replies.size
    and post.replies[position].withdrawal is none
    and excludes(post.replies[position], one, post.spared)
}

pub spec fn would_restore(post: Thread, position: Int, one: Candidate) -> Bool {
  not remains(post, one) and remains_without(post, position, one)
}

pub spec fn is_nothing_left(post: Thread) -> Bool {
  every one in post.candidates { not remains(post, one) }
}

pub spec fn is_blocker(post: Thread, position: Int) -> Bool {
  is_nothing_left(post) and any one in post.candidates { remains_without(post, position, one) }
}

// A candidate that was listed twice would count as two, as it would on the screen.
pub spec fn is_only_one_left(post: Thread, one: Candidate) -> Bool {
  post.candidates.count(other => other == one) == 1
    and every other: Candidate { remains(post, other) == (other == one) }
}

pub spec fn is_one_species_left(post: Thread) -> Bool {
  left = post.candidates.filter(one => remains(post, one))
  post.replies.any(reply => reply.withdrawal is none) and left.size >= 2 and every one in left {
    spelling.species_key(one.species) == spelling.species_key(left[0].species)
  }
}

// It has the species that's left, and the ages in their order, unless a candidate has none.
pub spec fn is_answer_for(answer: Answer, left: [Candidate]) -> Bool {
  left.first()?.species == answer.species
    and if left.any(one => one.age is none) {
      answer.ages.is_empty()
    } else {
      answer.ages == left.filter_map(one => one.age)
    }
}

// For each reply, the listed candidates that it now excludes. That takes comparing species, so a
// caller that has many questions works it out once.
pub type Exclusions = List<List<Candidate>>

pub spec fn are_exclusions_of(excluded: Exclusions, post: Thread) -> Bool {
  excluded.size == post.replies.size and every i in 0..excluded.size {
    excluded[i] == post.candidates.filter(one => stands_against(post, i, one))
      and every one in post.candidates { excluded[i].has(one) == stands_against(post, i, one) }
  }
}

pub fn exclusions(post: Thread) -> Exclusions {
  claim are_exclusions_of(result, post)

  post.replies.map(reply => excluded_by(reply, post.candidates, post.spared))
}

pub fn excluded_by(reply: Reply, candidates: [Candidate], spared: [Candidate]) -> List<Candidate> {
  claim result
    == candidates.filter(one => reply.withdrawal is none and excludes(reply, one, spared))

  // A reply from before there were rulings excludes just what it ticked, whatever is listed.
  claim if reply.rulings.is_empty() and reply.withdrawal is none {
    every one in candidates { result.has(one) == reply.ticked.has(one) }
  }

  if reply.withdrawal is not none { return [] }
  by_rulings = covered(candidates, reply.rulings)
  if reply.ticked.is_empty() and spared.is_empty() { return by_rulings }
  candidates.filter(one => (by_rulings.has(one) and not spared.has(one)) or reply.ticked.has(one))
}

pub fn remaining(post: Thread) -> List<Candidate> {
  claim result == post.candidates.filter(one => remains(post, one))

  left_by(post, exclusions(post))
}

pub fn left_by(post: Thread, excluded: Exclusions) -> List<Candidate> {
  proved require are_exclusions_of(excluded, post)
  claim result == post.candidates.filter(one => remains(post, one))

  prove every one in post.candidates { remains(post, one) == not excluded.any(out => out.has(one)) }
  post.candidates.filter(one => not excluded.any(out => out.has(one)))
}

// Returns the candidate that's left, if there's exactly one.
pub fn sole_survivor(post: Thread, left: [Candidate]) -> Candidate? {
  proved require left == post.candidates.filter(one => remains(post, one))
  claim every one: Candidate { (result == one) == is_only_one_left(post, one) }

  prove every one in left {
    if is_only_one_left(post, one) { left.size == 1 }
  } by {
    filter_is(post.candidates, it => remains(post, it))
    count_same(post.candidates, it => remains(post, it), it => it == one)
  }

  [only] = left else return none
  copy only
}

// Returns the species that's left, if a reply stands and has left just that, at several ages.
pub fn sole_species(post: Thread, left: [Candidate]) -> Answer? {
  proved require left == post.candidates.filter(one => remains(post, one))
  claim (result is not none) == is_one_species_left(post)
  claim if result is some(answer) { is_answer_for(answer, left) }

  if post.replies.all(reply => reply.withdrawal is not none) { return none }
  [first, _, ..] = left else return none
  key = first.species_key()
  if left.any(one => one.species_key() != key) { return none }
  if left.any(one => one.age is none) { return Answer { species: first.species, ages: [] } }
  Answer { species: first.species, ages: left.filter_map(one => one.age) }
}

// The positions of the standing replies that exclude this candidate.
pub fn excluders(post: Thread, excluded: Exclusions, one: Candidate) -> List<Int> {
  proved require are_exclusions_of(excluded, post) and post.candidates.has(one)
  claim every i: Int { result.has(i) == stands_against(post, i, one) }

  var positions = List<Int>()
  for i in 0..post.replies.size {
    if excluded[i].has(one) { positions.push(i) }
  }

  positions
}

// The candidates that are out now, and would be back if just this reply were withdrawn.
pub fn restored_by(post: Thread, excluded: Exclusions, position: Int) -> List<Candidate> {
  proved require are_exclusions_of(excluded, post)
  claim every one: Candidate { result.has(one) == would_restore(post, position, one) }

  post.candidates.filter(one => {
    positions = excluders(post, excluded, one)
    positions.has(position) and positions.all(it => it == position)
  })
}

// If nothing is left, these are the replies whose withdrawal alone would restore a candidate.
pub fn blockers(post: Thread) -> List<Int> {
  claim every i: Int { result.has(i) == is_blocker(post, i) }

  // Nobody is asked to withdraw a reply that doesn't exist, or that has already been withdrawn.
  claim every i in result {
    post.replies.get(i) is some(reply) and reply.withdrawal is none
  }

  var positions = List<Int>()
  excluded = exclusions(post)
  if not left_by(post, excluded).is_empty() { return positions }
  for i in 0..post.replies.size {
    invariant every done: Int {
      positions.has(done)
        == (0 <= done < i and any one in post.candidates { remains_without(post, done, one) })
    }

    restored = restored_by(post, excluded, i)
    prove if restored.first() is some(one) { would_restore(post, i, one) }
    if not restored.is_empty() { positions.push(i) }
  }

  positions
}

pub fn withdraw(edit post: Thread, position: Int, withdrawal: Withdrawal) {
  require 0 <= position < post.replies.size

  // Withdrawing a reply does just what `restored_by` and `blockers` say that it would.
  claim every one: Candidate {
    remains(post, one) == remains_without(old post, position, one)
  }

  // It never costs the thread a candidate.
  claim every one in old post.candidates {
    if remains(old post, one) { remains(post, one) }
  }

  post.replies[position].withdrawal = withdrawal
}
