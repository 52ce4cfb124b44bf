// The forms at the foot of a thread, for ruling candidates out and for remarks.
import calls { CallError, Seen }
import drafts
import editing { Draft }
import locale
import widgets/tabs
import ../../share/bird { Bird }
import ../../share/candidate { Age, labels }
import ../../share/evidence { Evidence, Reason }
import ../../share/ruling { Ruling, covered }
import ../../src/reading { ShownThread }
import ../../src/remarks { Remark }
import ../../src/replies
import ./ruling_picker { RulingPicker, rulings_of }
import ./tab_drafts { OtherTabs, tab_draft }

type Kind = reply | remark

pub view Composer(post: ShownThread) {
  var kind = Kind.reply

  <div class="card stack composer">
    if post.allowed.has(:rule_out) {
      <tabs.Tabs
        id="composer"
        aria-label="What to write"
        items={Kind.all}
        selected={@kind}
        on.select={@kind = value}
      >
        view label(tab) {
          if tab is :reply { "Rule something out" } else { "Make a remark" }
        }
      </tabs.Tabs>
      // Both forms stay drawn, so that a look at the other tab loses nothing.
      <tabs.Panel id="composer">
        <div hidden={@kind is not :reply}><ReplyForm post={post}/></div>
        <div hidden={@kind is not :remark}><RemarkForm id={post.id}/></div>
      </tabs.Panel>
    } else {
      <RemarkForm id={post.id}/>
    }
  </div>
}

// `ticked` has the candidates' labels, and `species` and `ages` the other rulings. `begun_at` is
// how long the history was when the reply was begun, or last held. A draft that an earlier release
// kept may have none, and counts as begun at 0.
data Entry {
  ticked: List<Text> = [],
  species: List<Text> = [],
  ages: List<Age> = [],
  evidence: Evidence,
  reason: Reason,
  begun_at: Int? = none,
}

const corrected_since = "That wasn't saved. The record was corrected and has changed since you began, so check it and press again."

fn is_corrected(post: ShownThread, since: Size) -> Bool {
  post.events.any(it => it.number >= since and it.what is :corrected(_, _))
}

fn has_another_changed_list(post: ShownThread, since: Size) -> Bool {
  post.events.any(
    it => it.number >= since and not it.is_mine and it.what is :added(_) | :took_off(_)
  )
}

view ReplyForm(post: ShownThread) {
  var draft = Draft<Entry>.blank()
  live kept = tab_draft("reply")
  live ticked = @draft.ticked.value() else []
  live species = @draft.species.value() else []
  live ages = @draft.ages.value() else []
  live rulings = rulings_of(post.candidates, @ticked, @species, @ages)
  live decision = calls.deciding_on(post.bird)
  var held_for: Bird? = none

  // This also runs on focus, before an edit could make an earlier release's draft look new.
  fn note_beginning(history_size: Int) {
    if @ticked.is_empty()
        and @species.is_empty()
        and @ages.is_empty()
        and @draft.evidence.text().is_empty()
        and @draft.reason.text().is_empty() {
      @draft.begun_at.set(none)
    } else if @draft.begun_at.value() is none {
      @draft.begun_at.set(history_size)
    }
  }

  // One hold covers all the changes so far, even any that the screen has yet to draw. `refusal` is
  // what to say if the candidates aren't among them.
  fn hold(begun_at: Size, refusal: CallError) {
    latest = await Server.reading.one(post.id)
    Server.refresh()
    @draft.begun_at.set(latest.events.size)
    @held_for = latest.bird
    if not has_another_changed_list(latest, begun_at) { fail refusal }
    also = if is_corrected(latest, begun_at) { " and the record was corrected" } else { "" }
    fail calls.invalid(
      "That wasn't saved. The candidates changed{also} since you began, so check your ticks and press again."
    )
  }

  fn send(entry: Entry) {
    begun_at = Size(entry.begun_at else 0)
    if is_corrected(post, begun_at) { await hold(begun_at, calls.invalid(corrected_since)) }

    // The decision catches a correction from just before the reply was begun.
    // allow(unchecked-edit): it would hold the reply a second time for this very record
    seen = if @held_for == post.bird { Seen.of(post.bird) } else { @decision.seen }
    await Server.replies.rule_out(
      post.id, seen, begun_at, @rulings, entry.evidence, entry.reason,
    ) catch error {
      if error.code == "changed_elsewhere" { await hold(begun_at, error) }
      fail error
    }
  }

  <form
    edits={edit @draft}
    key={post.id}
    on.focusin={note_beginning(0)}
    on.input={note_beginning(post.events.size)}
    on.submit={
      await send(form)
      form.reset()
    }
  >
    <drafts.Autosave name={@kept.name} key={@kept.name}/>
    <OtherTabs kept={@kept}/>
    <RulingPicker
      candidates={post.candidates}
      remaining={post.remaining}
      ticked={edit @draft.ticked}
      species={edit @draft.species}
      ages={edit @draft.ages}
    />
    <div>
      <label>
        "Going by"
        <select value={edit @draft.evidence} required>
          <option value="">"Choose…"</option>
          for kind in Evidence.all key kind { <option value={kind}>{kind.label}</option> }
        </select>
      </label>
    </div>
    <div>
      <label>
        "Your reason"
        <textarea
          value={edit @draft.reason}
          placeholder="Say it so that a trainee could use it next time."
          required
        ></textarea>
      </label>
    </div>
    <div class="row">
      <p class="muted preview" role="status">{preview(post, @rulings)}</p>
      <button class="primary end">"Rule out"</button>
    </div>
  </form>
}

fn preview(post: ShownThread, rulings: [Ruling]) -> Text {
  if rulings.is_empty() { return "" }
  excludes = covered(post.candidates, rulings)
  left = post.remaining.filter(one => not excludes.has(one))
  if excludes.is_empty() { return "This doesn't cover every year of any candidate." }
  if left.size == post.remaining.size { return "This backs up an earlier reply." }
  if left.is_empty() { return "This would leave nothing." }
  if left.size > 3 { return "This would leave {left.size} candidates." }
  "This would leave {locale.list(labels(left))}."
}

view RemarkForm(id: Text) {
  var draft = Draft<Remark>.blank()
  live kept = tab_draft("remark")

  <form
    edits={edit @draft}
    key={id}
    on.submit={
      await Server.remarks.add(id, form)
      form.reset()
    }
  >
    <drafts.Autosave name={@kept.name} key={@kept.name}/>
    <OtherTabs kept={@kept}/>
    <div>
      <label>
        "Your remark"
        <textarea
          value={edit @draft}
          placeholder="Ask or answer a question. A remark rules nothing out."
          required
        ></textarea>
      </label>
    </div>
    <footer><button>"Add remark"</button></footer>
  </form>
}
