// Where a thread stands, in a word.
import ./elimination
import ./elimination { is_nothing_left, is_one_species_left, is_only_one_left }
import ./thread { Thread }

pub table Stage    | title: Str {
  nothing_left     | "Nothing left"
  one_left         | "One left"
  one_species_left | "One species left"
  narrowing        | "Open"
  identified       | "Identified"
  species_only     | "Species only"
  unresolved       | "Unresolved"
}

// The page chooses its banner by this. It offers to close as identified only at `one_left`, and as
// species only at `one_species_left`.
pub spec fn is_stage_of(stage: Stage, post: Thread) -> Bool {
  is_open = post.status is :open
  (stage is :nothing_left) == (is_open and is_nothing_left(post))
    and (stage is :one_left)
      == (is_open and any one in post.candidates { is_only_one_left(post, one) })
    and (stage is :one_species_left) == (is_open and is_one_species_left(post))
    and (stage is :species_only) == (post.status is :species_only(_))
    and (stage is :identified) == (post.status is :identified(_))
    and (stage is :unresolved) == (post.status is :unresolved)
}

pub fn stage_of(post: Thread) -> Stage {
  claim is_stage_of(result, post)

  match post.status {
    :identified(_) => :identified
    :species_only(_) => :species_only
    :unresolved => :unresolved
    :open => {
      left = elimination.remaining(post)
      if left.is_empty() { return :nothing_left }
      if elimination.sole_survivor(post, left) is not none { return :one_left }
      if elimination.sole_species(post, left) is not none { return :one_species_left }
      :narrowing
    }
  }
}
