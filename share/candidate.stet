// What a bird might have been.
import unicode
import ./checklist
import ./spelling

pub const min_candidates = 2
pub const max_candidates = 16

pub type Species = Text
  where not it.is_blank() and it.char_count() <= 60, "Enter a species of up to 60 characters."

// The calendar-year age classes that North American banders use.
pub table Age | code: Str | meaning: Str {
  hy          | "HY"      | "hatch year"
  ahy         | "AHY"     | "after hatch year"
  sy          | "SY"      | "second year"
  asy         | "ASY"     | "after second year"
  ty          | "TY"      | "third year"
  aty         | "ATY"     | "after third year"
}

// No age tells the fourth calendar year of life from a later one, so that stands for them all.
pub const last_year = 4

pub table stands_for(age: Age?, year: Int) -> Bool {
  none       | _     => true
  some(:hy)  | 1     => true
  some(:sy)  | 2     => true
  some(:ty)  | 3     => true
  some(:ahy) | 2..=4 => true
  some(:asy) | 3..=4 => true
  some(:aty) | 4     => true
  _          | _     => false
}

// The same for every year, which is what the claims go by.
pub spec fn is_year_of(age: Age?, year: Int) -> Bool {
  match age {
    some(:hy) => year == 1
    some(:sy) => year == 2
    some(:ty) => year == 3
    some(:ahy) => year >= 2
    some(:asy) => year >= 3
    some(:aty) => year >= 4
    none => year >= 1
  }
}

pub data Candidate { species: Species, age: Age? = none }

pub fn Candidate.label(self) -> Text {
  if @age is some(age) { "{@species} ({age.code})" } else { @species }
}

pub fn Candidate.species_key(self) -> Text { spelling.species_key(@species) }

// Whether one bird could be both.
pub fn Candidate.overlaps(self, other: Candidate) -> Bool {
  claim result == share_a_year(self, other)

  @species_key() == other.species_key()
    and any year in 1..=last_year { stands_for(@age, year) and stands_for(other.age, year) }
}

pub spec fn share_a_year(a: Candidate, b: Candidate) -> Bool {
  opaque

  claim if spelling.species_key(a.species) == spelling.species_key(b.species) {
    result == [1, 2, 3, 4].any(year => is_year_of(a.age, year) and is_year_of(b.age, year))
  }

  spelling.species_key(a.species) == spelling.species_key(b.species)
    and any year: Int { is_year_of(a.age, year) and is_year_of(b.age, year) }
}

// One spelling for each species keeps it from being listed twice, and makes it easy to search for.
pub fn Candidate.tidied(self) -> Candidate {
  name = checklist.name_for(@species) else Text(unicode.trim(@species))
  Candidate { species: Species.of(name) else panic("a tidied name is still a name"), age: @age }
}

pub fn labels(candidates: [Candidate]) -> List<Text> { candidates.map(one => one.label()) }
