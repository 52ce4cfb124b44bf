// The station's own field guide, which grows with each identified thread.
import fields
import locale
import extra/data_table { DataTable, Query }
import ../../share/checklist
import ../../share/species_search { SearchedName, is_in_a_name }
import ../../src/field_notes { Lesson, Specimen, Tally }
import ./layout { Shell }
import ./marks { CorrectionMark }

// The table looks for each word as it was typed. So a row also has, unseen, the search's words that
// are part of its name once apostrophes, hyphens and spaces are left out of both.
data Row { name: Text, identified: Int, ruled_out: Int, found_by: Text }

Row is fields.Fields

fn rows_for(tallies: [Tally], words: [Text]) -> List<Row> {
  tallies.map(it => {
    names = [SearchedName(it.name)]
    Row {
      name: it.name,
      identified: it.identified,
      ruled_out: it.ruled_out,
      found_by: words.filter(word => is_in_a_name(word, names)).join(" "),
    }
  })
}

view FieldNotesScreen() at "/notes" in Shell {
  var query = Query {}
  live tallies = await Server.field_notes.index()
  live rows = rows_for(@tallies, @query.search_words())
  live columns = [
    data_table.column("name", "Species", also_shows: ["found_by"]),
    data_table.column("identified", "Times identified"),
    data_table.column("ruled_out", "Times ruled out"),
  ]
  live table = data_table.table(
    @rows,
    it => it.name,
    @columns,
    @query,
    default_sort: "name",
    on.query: @query = value,
  )

  <title>"Field notes"</title>
  <main class="flow narrow">
    <hgroup>
      <h1>"Field notes"</h1>
      <p>
        "What each species measured, and how it was ruled out, in the threads that were identified or closed as species only."
      </p>
    </hgroup>
    <DataTable table={@table} label="Species" empty="No bird has been identified yet.">
      view cell(tally, field) {
        match field {
          "name" => <a class="row-link" href="/notes/species?name={tally.name}">{tally.name}</a>
          else => "{@table.cell_text(tally, field)}"
        }
      }
    </DataTable>
  </main>
}

view SpeciesScreen(name: Text = "") at "/notes/species" in Shell {
  live notes = await Server.field_notes.about(name)
  live heading = checklist.respelled(name)

  <title>{@heading}</title>
  <main class="flow">
    <hgroup>
      <h1>{@heading}</h1>
      <p>"From this station's threads that were identified or closed as species only"</p>
    </hgroup>
    <section class="stack">
      <h2>"When it was the answer"</h2>
      if @notes.specimens.is_empty() {
        <p class="muted">"It hasn't been yet."</p>
      } else {
        <Specimens specimens={@notes.specimens}/>
      }
    </section>
    <section class="stack">
      <h2>"How it was ruled out"</h2>
      if @notes.lessons.is_empty() { <p class="muted">"It hasn't been yet."</p> }
      <div class="lessons">
        for lesson in @notes.lessons key "{lesson.id} {lesson.position}" {
          <LessonCard lesson={lesson}/>
        }
      </div>
    </section>
  </main>
}

view Specimens(specimens: List<Specimen>) {
  live columns = [
    data_table.column("title", "Bird", cell_class: "wrap"),
    data_table.column("caught_on", "Caught on"),
    data_table.column("age", "Age"),
    data_table.column("wing", "Wing (mm)"),
    data_table.column("tail", "Tail (mm)"),
    data_table.column("bill", "Bill (mm)"),
    data_table.column("mass", "Mass (g)"),
  ]
  live table = data_table.table(specimens, it => it.id, @columns, default_sort: "-caught_on")

  <data_table.Table table={@table} label="Birds identified as this species">
    view cell(specimen, field) {
      match field {
        "title" => <a class="row-link" href="/threads/{specimen.id}">{specimen.title}</a>
        "caught_on" => "{locale.date(specimen.caught_on)}"
        else => "{@table.cell_text(specimen, field)}"
      }
    }
  </data_table.Table>
  if @table.page_count > 1 { <data_table.Footer table={@table}/> }
}

view LessonCard(lesson: Lesson) {
  <article class="message reply">
    <h3>{lesson.evidence.label}</h3>
    <div class="stack tight">
      <p class="typed">{lesson.reason}</p>
      if lesson.predates_correction { <CorrectionMark/> }
    </div>
    <p class="muted source">
      "{lesson.author} ruled out {locale.list(lesson.excluded)}. "
      <a href="/threads/{lesson.id}#reply-{lesson.position + 1}">"It was {lesson.answer}."</a>
    </p>
  </article>
}
