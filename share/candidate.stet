// What a bird might have been.
import unicode
import ./checklist
import ./spelling

pub const min_candidates = 2
pub const max_candidates = 16

pub type Species = Text
  where not it.is_blank() and it.char_count() <= 60, "Enter a species of up to 60 characters."

// The calendar-year age classes that North American banders use.
pub table Age | code: Str | meaning: Str {
  hy          | "HY"      | "hatch year"
  ahy         | "AHY"     | "after hatch year"
  sy          | "SY"      | "second year"
  asy         | "ASY"     | "after second year"
  ty          | "TY"      | "third year"
  aty         | "ATY"     | "after third year"
}

// Calendar years of life. No age tells the fourth from a later one, so that stands for them all.
pub const years = [1, 2, 3, 4]

pub table stands_for(age: Age?, year: Int) -> Bool {
  none       | _     => true
  some(:hy)  | 1     => true
  some(:sy)  | 2     => true
  some(:ty)  | 3     => true
  some(:ahy) | 2..=4 => true
  some(:asy) | 3..=4 => true
  some(:aty) | 4     => true
  _          | _     => false
}

pub data Candidate { species: Species, age: Age? = none }

pub fn Candidate.label(self) -> Text {
  if @age is some(age) { "{@species} ({age.code})" } else { @species }
}

pub fn Candidate.species_key(self) -> Text { spelling.key(@species) }

// Whether one bird could be both.
pub fn Candidate.overlaps(self, other: Candidate) -> Bool {
  years.any(year => stands_for(@age, year) and stands_for(other.age, year))
    and @species_key() == other.species_key()
}

// One spelling for each species keeps it from being listed twice, and makes it easy to search for.
pub fn Candidate.tidied(self) -> Candidate {
  name = checklist.name_for(@species) else Text(unicode.trim(@species))
  Candidate { species: Species.of(name) else panic("a tidied name is still a name"), age: @age }
}

pub fn labels(candidates: [Candidate]) -> List<Text> { candidates.map(one => one.label()) }
