// The ticks in the form for a reply, with each species' ages side by side.
import editing { Draft }
import ../../share/candidate { Age, Candidate, Species, labels }
import ../../share/ruling { Ruling }
import ../../share/spelling

// The candidates of one species, which is named as the first of them spells it.
data Group { key name: Species, candidates: List<Candidate> }

fn by_species(candidates: [Candidate]) -> List<Group> {
  var groups = Map<Text, Group>()
  for one in candidates {
    empty = Group { name: one.species, candidates: [] }
    groups.get_or_insert(one.species_key(), empty).candidates.push(one)
  }

  groups.values()
}

// Otherwise the candidate that has no age is that tick.
fn Group.needs_any_age(self) -> Bool { @candidates.all(one => one.age is not none) }

// A draft may have ticked the species under another of its spellings.
fn Group.tick_in(self, species: [Text]) -> Text? {
  copy try species.first_where(it => spelling.species_key(it) == spelling.species_key(@name))
}

// A draft may have ticked a candidate that has since been taken off, and listed again in another
// spelling. A thread from an earlier release can list both spellings, and each then has its own
// box.
fn tick_on(one: Candidate, candidates: [Candidate], ticked: [Text]) -> Text? {
  label = one.label()
  if ticked.has(label) { return label }
  copy try ticked.first_where(it => {
    spelling.species_key(it) == spelling.species_key(label) and not labels(candidates).has(it)
  })
}

// The rulings that are ticked, in the form's order. A draft may also have ticks that are no longer
// offered.
pub fn rulings_of(
  candidates: [Candidate],
  ticked: [Text],
  species: [Text],
  ages: [Age],
) -> List<Ruling> {
  var rulings = List<Ruling>()
  for group in by_species(candidates) {
    if group.needs_any_age() and group.tick_in(species) is not none {
      rulings.push(:species(group.name))
    }

    for one in group.candidates {
      if tick_on(one, candidates, ticked) is not none { rulings.push(:candidate(one)) }
    }
  }

  rulings + Age.all.filter(age => ages.has(age)).map(age => Ruling.age(age))
}

pub view RulingPicker(
  candidates: List<Candidate>,
  remaining: List<Candidate>,
  edit ticked: Draft<List<Text>>,
  edit species: Draft<List<Text>>,
  edit ages: Draft<List<Age>>,
) {
  <fieldset>
    <legend>"It can't have been"</legend>
    <div class="choices">
      for group in by_species(candidates) {
        has_ages = group.candidates.any(one => one.age is not none)
        <div class="choice-group" class.by-age={has_ages}>
          if has_ages { <strong>{group.name}</strong> }
          if group.needs_any_age() {
            <label>
              <input
                type="checkbox"
                aria-label={Ruling.species(group.name).label()}
                value={group.tick_in(@species.value() else []) else Text(group.name)}
                checked={edit @species}
              />
              "Any age"
            </label>
          }
          for one in group.candidates key one.label() {
            <label>
              <input
                type="checkbox"
                aria-label={one.label()}
                value={tick_on(one, candidates, @ticked.value() else []) else one.label()}
                checked={edit @ticked}
              />
              <span>
                if has_ages { {one.age?.code else "Any age"} } else { {one.label()} }
                if not remaining.has(one) { <small class="muted">" already out"</small> }
              </span>
            </label>
          }
        </div>
      }
      <div class="choice-group by-age">
        <strong>"Whatever the species"</strong>
        for age in Age.all key age {
          <label title={age.meaning}>
            <input
              type="checkbox"
              aria-label={Ruling.age(age).label()}
              value={age}
              checked={edit @ages}
            />
            {age.code}
          </label>
        }
      </div>
    </div>
  </fieldset>
}
