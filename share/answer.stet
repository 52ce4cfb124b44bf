// What a thread found a bird to be.
import ./candidate { Age, Species }

// The bird was one of `ages`, or of any age if there are none.
pub data Answer { species: Species, ages: List<Age> }

// A thread from an earlier release can have the same age twice, under two spellings.
pub fn Answer.age_label(self) -> Text {
  Set.of(@ages.map(age => Text(age.code))).into_list().join(" or ")
}

pub fn Answer.label(self) -> Text {
  if @ages.is_empty() { @species } else { "{@species} ({@age_label()})" }
}
