// Where a thread stands, in a word.
import ./elimination
import ./thread { Thread }

pub table Stage | title: Str {
  nothing_left  | "Nothing left"
  one_left      | "One left"
  narrowing     | "Open"
  identified    | "Identified"
  unresolved    | "Unresolved"
}

pub fn stage_of(post: Thread) -> Stage {
  match post.status {
    :identified(_) => :identified
    :unresolved => :unresolved
    :open if elimination.remaining(post).is_empty() => :nothing_left
    :open if elimination.sole_survivor(post) is not none => :one_left
    :open => :narrowing
  }
}
