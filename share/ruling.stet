// What one tick in a reply says that the bird can't have been.
import ./candidate { Age, Candidate, Species, is_year_of, last_year, share_a_year, stands_for }
import ./spelling

pub type Ruling = candidate(Candidate) | species(Species) | age(Age)

pub fn Ruling.label(self) -> Text {
  match self {
    :candidate(one) => one.label()
    :species(name) => "{name} at any age"
    :age(age) => "{age.code}, whatever the species"
  }
}

// These spec functions restate the rule for every year, and share no code with what they judge but
// how species are compared.

pub spec fn rules_out(ruling: Ruling, species: Str, year: Int) -> Bool {
  match ruling {
    :candidate(one) => spelling.species_key(one.species) == spelling.species_key(species)
      and is_year_of(one.age, year)
    :species(name) => spelling.species_key(name) == spelling.species_key(species)
    :age(age) => is_year_of(age, year)
  }
}

// Together, the rulings cover every year of the candidate, for its species.
pub spec fn covers(rulings: [Ruling], one: Candidate) -> Bool {
  opaque

  claim if result { not rulings.is_empty() }

  prove [1, 2, 3, 4].any(year => is_year_of(one.age, year))

  every year: Int {
    if is_year_of(one.age, year) {
      any it in rulings { rules_out(it, one.species, year) }
    }
  }
}

// The birds that a ruling is about. A part that's none stands for any.
data Reach { species_key: Text?, age: Age? }

fn reach_of(ruling: Ruling) -> Reach {
  match ruling {
    :candidate(one) => Reach { species_key: one.species_key(), age: one.age }
    :species(name) => Reach { species_key: spelling.species_key(name), age: none }
    :age(age) => Reach { species_key: none, age }
  }
}

fn Reach.includes(self, species_key: Str, year: Int) -> Bool {
  stands_for(@age, year) and (@species_key is none or @species_key == species_key)
}

// The candidates that one reply with these rulings excludes. The form's preview uses this too.
pub fn covered(candidates: [Candidate], rulings: [Ruling]) -> List<Candidate> {
  claim result == candidates.filter(one => covers(rulings, one))

  reaches = rulings.map(it => reach_of(it))
  prove every i in 0..rulings.size { reaches[i] == reach_of(rulings[i]) }
  prove every one in candidates { is_in_reach(one, reaches) == covers(rulings, one) } by {
    prove every year: Int {
      every i in 0..rulings.size {
        if year >= 1 {
          reaches_to(reaches[i], one, year) == rules_out(rulings[i], one.species, year)
        }
      }
    }
  }

  candidates.filter(one => is_within(one, reaches))
}

spec fn reaches_to(reach: Reach, one: Candidate, year: Int) -> Bool {
  is_year_of(reach.age, year)
    and (reach.species_key is none or reach.species_key == spelling.species_key(one.species))
}

spec fn is_in_reach(one: Candidate, reaches: [Reach]) -> Bool {
  opaque

  every year: Int {
    if is_year_of(one.age, year) {
      any it in reaches { reaches_to(it, one, year) }
    }
  }
}

fn is_within(one: Candidate, reaches: [Reach]) -> Bool {
  claim result == is_in_reach(one, reaches)

  key = one.species_key()
  for year in 1..=last_year {
    invariant every done in 1..year {
      if is_year_of(one.age, done) {
        any it in reaches { reaches_to(it, one, done) }
      }
    }

    if stands_for(one.age, year) and not reaches.any(it => it.includes(key, year)) {
      prove is_year_of(one.age, year) and every it in reaches { not reaches_to(it, one, year) }
      return false
    }
  }

  true
}

// What must never happen, whatever the rule says.
pub proof fn does_no_harm(rulings: [Ruling], one: Candidate, other: Candidate, age: Age) {
  // A bird doesn't escape a tick on itself, on its species or on its age.
  claim if rulings.has(:candidate(one))
      or rulings.has(:candidate(Candidate { ..one, age: none }))
      or rulings.has(:species(one.species))
      or (one.age == age and rulings.has(:age(age))) {
    covers(rulings, one)
  }

  // One age never costs a whole species, and ticking a candidate costs none that it doesn't
  // overlap.
  claim if one.age is none { not covers([:age(age)], one) }
  claim if covers([:candidate(other)], one) { share_a_year(one, other) }

  prove [1, 2, 3, 4].any(year => is_year_of(one.age, year))
  prove [1, 2].any(year => is_year_of(none, year) and not is_year_of(age, year))
}
