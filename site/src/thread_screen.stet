// One thread: the bird, what it might still be, and how the rest were ruled out.
import locale
import widgets/relative_time { RelativeTime }
import ../../share/bird { Bird }
import ../../src/reading
import ./candidate_list { CandidateList }
import ./composer { Composer }
import ./layout { Shell }
import ./marks { StageBadge }
import ./photo_strip { PhotoStrip }
import ./thread_menu { ThreadMenu }
import ./timeline { Timeline }
import ./verdict { Verdict }

view ThreadScreen(id: Text) at "/threads/{id}" in Shell {
  live post = await Server.reading.one(id)

  <title>{@post.bird.title}</title>
  <main class="flow">
    <header>
      <hgroup>
        <h1>{@post.bird.title}</h1>
        <p>
          <StageBadge of={@post.stage}/>
          " Posted by {@post.asker} · "
          <RelativeTime at={@post.asked_at} is_past={true}/>
        </p>
      </hgroup>
      <ThreadMenu post={@post}/>
    </header>
    <Verdict post={@post}/>
    <div class="thread">
      <section class="record stack" aria-label="The bird">
        <Record record={@post.bird}/>
        <PhotoStrip post={@post}/>
      </section>
      <CandidateList post={@post}/>
      <section class="discussion stack">
        <h2>"Discussion"</h2>
        <Timeline post={@post}/>
        <Composer post={@post}/>
      </section>
    </div>
  </main>
}

view Record(record: Bird) {
  <p class="muted caught">
    "Caught and released {locale.date(record.caught_on)}"
    if not record.band_number.is_blank() { ", band {record.band_number}" }
  </p>
  <dl class="measured">
    for fact in record.measurements() {
      <div class.missing={fact.value is none}>
        <dt>{fact.label}</dt><dd>{fact.value else "–"}</dd>
      </div>
    }
  </dl>
  <p class="typed">{record.description}</p>
}
