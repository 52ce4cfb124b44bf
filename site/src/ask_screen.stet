// Posting a bird.
import calls
import drafts
import editing { Draft }
import locale
import router
import widgets/combobox { MultiSelect, Option }
import ../../share/bird { Bird }
import ../../share/candidate { Age, Candidate, Species, labels, max_candidates }
import ../../share/checklist
import ../../share/spelling
import ../../src/asking
import ./bird_fields { BirdFields }
import ./layout { Shell }
import ./tab_drafts { OtherTabs, tab_draft }

// The pickers are in the draft too, so that they're kept with the rest.
data Entry { bird: Bird, species: List<Text> = [], ages: List<Age> = [] }

view AskScreen() at "/new" in Shell {
  var today = locale.local_date(Clock.now())
  var draft = Draft<Entry>.blank()
    .preset((edit new) => if @today is some(day) { new.bird.caught_on.set(day) })
  live kept = tab_draft("new bird")
  live species = @draft.species.value() else []
  live ages = @draft.ages.value() else []

  fn post(entry: Entry) -> Text {
    if entry.species.any(it => Species.of(it) is none) {
      fail calls.invalid("A species' name has up to 60 characters.")
    }

    await Server.asking.ask(entry.bird, combine(entry.species, entry.ages))
  }

  <title>"Post a bird"</title>
  <main class="flow narrow">
    <hgroup>
      <h1>"Post a bird"</h1>
      <p>"Leave blank whatever you didn't measure. You can add photos once it's posted."</p>
    </hgroup>
    <form
      edits={edit @draft}
      key={1}
      on.submit={
        id = await post(form)
        form.reset()
        router.push("/threads/{id}")
      }
    >
      <drafts.Autosave name={@kept.name} key={@kept.name}/>
      <OtherTabs kept={@kept}/>
      <BirdFields bird={edit @draft.bird}/>
      <section class="card stack">
        <h2>"What might it have been?"</h2>
        <SpeciesPicker chosen={@species} on.change={@draft.species.set(value)}/>
        <AgePicker chosen={edit @draft.ages}/>
        <CandidatePreview candidates={combine(@species, @ages)}/>
      </section>
      <footer>
        <button
          type="button"
          on.click={
            form.reset()
            router.push("/")
          }
        >
          "Cancel"
        </button>
        <button class="primary">"Post"</button>
      </footer>
    </form>
  </main>
}

// Gives each species at each of the ages, or by itself if no age is ticked.
fn combine(species: [Text], ages: [Age]) -> List<Candidate> {
  var candidates = List<Candidate>()
  for typed in species {
    name = Species.of(typed) else continue
    if ages.is_empty() { candidates.push(Candidate { species: name }.tidied()) }
    for age in Age.all.filter(it => ages.has(it)) {
      candidates.push(Candidate { species: name, age }.tidied())
    }
  }

  candidates
}

view SpeciesPicker(chosen: List<Text>, on.change: List<Text>) {
  var typed = ""

  // A comma empties the field and leaves its list open, where Enter would take the first species of
  // all. So an empty field lists the checklist only after a click or an arrow has asked for it.
  var is_browsing = false
  live found = if @typed.is_blank() and not @is_browsing { [] } else { checklist.search(@typed) }

  <div class="stack tight">
    <label for="species">"Species"</label>
    <MultiSelect
      id="species"
      placeholder="A name or a code, such as LEFL"
      allows_custom={true}
      chosen={chosen.map(name => Option { value: name, label: name })}
      options={@found.map(((_, name)) => Option { value: name, label: name })}
      on.search={(@typed, @is_browsing) = (value, false)}
      on.click={@is_browsing = true}
      on.keydown={if event.key is "ArrowDown" | "ArrowUp" { @is_browsing = true }}
      on.change={on.change(spelled_out(value))}
    />
  </div>
}

// The picker can't tell that a code and its name are one species.
fn spelled_out(picked: [Option]) -> List<Text> {
  var names = Map<Text, Text>()
  for option in picked {
    name = checklist.name_for(option.value) else option.value
    _ = names.get_or_insert(spelling.species_key(name), name)
  }

  names.values()
}

view AgePicker(edit chosen: Draft<List<Age>>) {
  <fieldset>
    <legend>"Ages, if the age is in doubt"</legend>
    <div class="ages">
      for age in Age.all key age {
        <label>
          <input type="checkbox" value={age} checked={edit @chosen}/>
          "{age.code}, {age.meaning}"
        </label>
      }
    </div>
  </fieldset>
}

view CandidatePreview(candidates: List<Candidate>) {
  <p class="muted preview" role="status">
    if candidates.size < 2 {
      "List two or more species, or one species and two or more ages."
    } else if candidates.size > max_candidates {
      "That makes {candidates.size} candidates, and a thread has room for {max_candidates}."
    } else {
      "{candidates.size} candidates: {labels(candidates).join(", ")}"
    }
  </p>
}
