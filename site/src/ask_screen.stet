// Posting a bird.
import calls
import editing { Draft }
import locale
import router
import widgets/combobox { MultiSelect, Option }
import ../../share/bird { Bird }
import ../../share/candidate { Age, Candidate, Species, labels, max_candidates }
import ../../share/checklist
import ../../src/asking
import ./bird_fields { BirdFields }
import ./layout { Shell }

view AskScreen() at "/new" in Shell {
  var today = locale.local_date(Clock.now())
  var draft =
    Draft<Bird>.blank().preset((edit new) => if @today is some(day) { new.caught_on.set(day) })
  var species: List<Option> = []
  var ages: List<Age> = []
  live candidates = combine(@species, @ages)

  action post(record: Bird) {
    skip if running

    if @species.any(it => Species.of(it.value) is none) {
      fail calls.invalid("A species' name has up to 60 characters.")
    }

    id = await Server.asking.ask(record, @candidates)
    router.push("/threads/{id}")
  }

  <title>"Post a bird"</title>
  <main class="flow narrow">
    <hgroup>
      <h1>"Post a bird"</h1>
      <p>"Leave blank whatever you didn't measure. You can add photos once it's posted."</p>
    </hgroup>
    <form edits={edit @draft} key={1} on.submit={post(form)}>
      <BirdFields bird={edit @draft}/>
      <section class="card stack">
        <h2>"What might it have been?"</h2>
        <SpeciesPicker chosen={edit @species}/>
        <AgePicker chosen={edit @ages}/>
        <CandidatePreview candidates={@candidates}/>
      </section>
      <footer>
        <button type="button" on.click={router.push("/")}>"Cancel"</button>
        <button class="primary">"Post"</button>
      </footer>
    </form>
  </main>
}

// Gives each species at each of the ages, or by itself if no age is ticked.
fn combine(species: [Option], ages: [Age]) -> List<Candidate> {
  var candidates = List<Candidate>()
  for option in species {
    name = Species.of(option.value) else continue
    if ages.is_empty() { candidates.push(Candidate { species: name }.tidied()) }
    for age in Age.all.filter(it => ages.has(it)) {
      candidates.push(Candidate { species: name, age }.tidied())
    }
  }

  candidates
}

view SpeciesPicker(edit chosen: List<Option>) {
  var typed = ""
  live options = checklist.search(@typed).map(((_, name)) => Option { value: name, label: name })

  <div class="stack tight">
    <label for="species">"Species"</label>
    <MultiSelect
      id="species"
      placeholder="A name or a code, such as LEFL"
      allows_custom={true}
      chosen={@chosen}
      options={@options}
      on.search={@typed = value}
      on.change={@chosen = value.map(it => spelled_out(it))}
    />
  </div>
}

fn spelled_out(option: Option) -> Option {
  name = checklist.name_for(option.value) else option.value
  Option { value: name, label: name }
}

view AgePicker(edit chosen: List<Age>) {
  <fieldset>
    <legend>"Ages, if the age is in doubt"</legend>
    <div class="ages">
      for age in Age.all key age {
        <label>
          <input
            type="checkbox"
            checked={@chosen.has(age)}
            on.change={if checked { @chosen.push(age) } else { @chosen.retain(it => it != age) }}
          />
          "{age.code}, {age.meaning}"
        </label>
      }
    </div>
  </fieldset>
}

view CandidatePreview(candidates: List<Candidate>) {
  <p class="muted preview" role="status">
    if candidates.size < 2 {
      "List two or more species, or one species and two or more ages."
    } else if candidates.size > max_candidates {
      "That makes {candidates.size} candidates, and a thread has room for {max_candidates}."
    } else {
      "{candidates.size} candidates: {labels(candidates).join(", ")}"
    }
  </p>
}
