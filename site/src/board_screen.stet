// The first screen, which has the threads that are waiting for this person, and then all of them.
import icons { Icon }
import extra/data_table { DataTable, FilterOption, Query }
import widgets/relative_time { RelativeTime }
import ../../src/board { Overview, Summary, Waiting }
import ../../src/stage { Stage }
import ./layout { Shell }
import ./marks { Pips, StageBadge }

view BoardScreen(
  edit search: Text = "",
  edit filter: Text = "",
  edit sort: Text = "",
  edit page: Int = 1,
  edit page_size: Int = 25,
) at "/" in Shell {
  live overview = await Server.board.overview()
  live found = await Server.board.list(Query {
    search: @search,
    filter: @filter,
    sort: @sort,
    page: @page,
    page_size: @page_size,
  })

  live query = Query {
    search: @search,
    filter: @filter,
    sort: @sort,
    page: @page,
    page_size: @page_size,
  }

  live table = data_table.table(
    @found.rows,
    it => it.id,
    columns(),
    @query,
    default_sort: "-active_at",
    server_total: @found.total,
    is_loading: @found.query != @query,
    on.query: (@search, @filter, @sort, @page, @page_size) = value.parts(),
  )

  <main class="flow">
    <header>
      <hgroup>
        <h1>"Threads"</h1>
        <p>"Each reply rules something out, and the answer is whatever is left."</p>
      </hgroup>
      <a class="button primary" href="/new"><Icon name={icons.plus}/>"Post a bird"</a>
    </header>
    if @overview.waiting_count > 0 { <WaitingList overview={@overview}/> }
    <section class="stack">
      <h2>"All threads"</h2>
      <DataTable table={@table} label="Threads" empty="Nobody has posted a bird yet.">
        view cell(summary, field) { <Cell summary={summary} field={field}/> }
      </DataTable>
    </section>
  </main>
}

fn columns() -> List<data_table.Column> {
  stages = Stage.all.map(it => FilterOption { value: it.name, label: it.title })
  [
    data_table.column("title", "Bird", cell_class: "wrap"),
    data_table.column("stage", "Status", options: stages, cell_class: "card-top"),
    data_table.column("left", "What's left", cell_class: "wrap", has_data: false),
    data_table.column("asker", "Posted by"),
    data_table.column("active_at", "Last active"),
  ]
}

view Cell(summary: Summary, field: Str) {
  match field {
    "title" => <a class="row-link" href="/threads/{summary.id}">{summary.title}</a>
    "stage" => <StageBadge of={summary.stage}/>
    "left" => <WhatsLeft summary={summary}/>
    "asker" => "{summary.asker}"
    else => <RelativeTime at={summary.active_at} is_past={true}/>
  }
}

view WhatsLeft(summary: Summary) {
  <span class="whats-left">
    <Pips left={summary.remaining.size} total={summary.candidate_count}/>
    if summary.remaining.size == 1 {
      "{summary.remaining[0]}"
    } else {
      "{summary.remaining.size} of {summary.candidate_count}"
    }
  </span>
}

view WaitingList(overview: Overview) {
  <section aria-label="Waiting for you" class="waiting stack">
    <h2>
      "Waiting for you"
      if overview.waiting_count > overview.waiting.size {
        <small class="muted">
          " (the first {overview.waiting.size} of {overview.waiting_count})"
        </small>
      }
    </h2>
    <ul>
      for one in overview.waiting key one.summary.id { <WaitingCard waiting={one}/> }
    </ul>
  </section>
}

view WaitingCard(waiting: Waiting) {
  <li>
    <a class="card errand-{waiting.errand.name}" href="/threads/{waiting.summary.id}">
      <small>{waiting.errand.prompt}</small>
      <strong>{waiting.summary.title}</strong>
      <WhatsLeft summary={waiting.summary}/>
    </a>
  </li>
}
