// What one tick in a reply says that the bird can't have been.
import ./candidate { Age, Candidate, Species, stands_for, years }
import ./spelling

pub type Ruling = candidate(Candidate) | species(Species) | age(Age)

pub fn Ruling.label(self) -> Text {
  match self {
    :candidate(one) => one.label()
    :species(name) => "{name} at any age"
    :age(age) => "{age.code}, whatever the species"
  }
}

// These spec functions restate the rule for every year, and share no code with what they judge but
// how species are compared.

spec fn is_year_of(age: Age?, year: Int) -> Bool {
  match age {
    some(:hy) => year == 1
    some(:sy) => year == 2
    some(:ty) => year == 3
    some(:ahy) => year >= 2
    some(:asy) => year >= 3
    some(:aty) => year >= 4
    none => year >= 1
  }
}

spec fn rules_out(ruling: Ruling, species: Str, year: Int) -> Bool {
  match ruling {
    :candidate(one) =>
      spelling.key(one.species) == spelling.key(species) and is_year_of(one.age, year)
    :species(name) => spelling.key(name) == spelling.key(species)
    :age(age) => is_year_of(age, year)
  }
}

// Together, the rulings cover every year of the candidate, for its species.
pub spec fn covers(rulings: [Ruling], one: Candidate) -> Bool {
  every year: Int {
    if is_year_of(one.age, year) {
      any it in rulings { rules_out(it, one.species, year) }
    }
  }
}

// The birds that a ruling is about. A part that's none stands for any.
data Reach { species_key: Text?, age: Age? }

fn reach_of(ruling: Ruling) -> Reach {
  match ruling {
    :candidate(one) => Reach { species_key: one.species_key(), age: one.age }
    :species(name) => Reach { species_key: spelling.key(name), age: none }
    :age(age) => Reach { species_key: none, age }
  }
}

fn Reach.includes(self, species_key: Str, year: Int) -> Bool {
  stands_for(@age, year) and (@species_key is none or @species_key == species_key)
}

// The candidates that one reply with these rulings excludes. The form's preview uses this too.
pub fn covered(candidates: [Candidate], rulings: [Ruling]) -> List<Candidate> {
  claim result == candidates.filter(one => covers(rulings, one))

  reaches = rulings.map(it => reach_of(it))
  candidates.filter(one => is_within(one, reaches))
}

fn is_within(one: Candidate, reaches: [Reach]) -> Bool {
  key = one.species_key()
  years.all(year => not stands_for(one.age, year) or reaches.any(it => it.includes(key, year)))
}
