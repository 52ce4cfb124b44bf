// Sending a reply, or *holding* it if the thread has changed under its author. That press saves
// nothing, and they're told what has changed and can press again.
//
// A reply is *begun* by its first tick or entry, and afresh if it's erased or held. The draft notes
// how long the thread's history was then, as `begun_at`, so that lasts through a reload.
//
// These hold it:
// - Someone else has added a candidate or taken one off since then. The server refuses the reply,
//   and its author is told `relisted_since`, which also mentions any correction.
// - The record has been corrected since then. If the screen shows that, they're told
//   `corrected_since`. If it doesn't yet, the server refuses the reply in its own words.
// - A correction was drawn just before then, so they may not have read it. `decision` stops the
//   press, in Stet's words.
import calls { CallError, Seen }
import drafts
import editing { Draft }
import ../../share/bird { Bird }
import ../../share/out_of_date
import ../../src/reading { ShownThread }
import ../../src/replies
import ./reply_fields { Entry, ReplyFields }
import ./ruling_picker { rulings_of }
import ./tab_drafts { OtherTabs, tab_draft }

// A draft that an earlier release kept may have no `begun_at`, and counts as begun with its thread.
const start_of_thread = 0

// `send` can't move to a helper. Stet then doesn't tie the save to the draft, and warns of it
// separately if its answer is lost and the page is reloaded.
pub view ReplyForm(post: ShownThread) {
  var draft = Draft<Entry>.blank()
  live kept = tab_draft("reply")
  live decision = calls.deciding_on(post.bird)
  var held_for: Bird? = none  // the record as it was at the last hold

  fn note_beginning(history_size: Int) {
    if is_blank(@draft) {
      @draft.begun_at.set(none)
    } else if @draft.begun_at.value() is none {
      @draft.begun_at.set(history_size)
    }
  }

  // This runs on focus, before an edit could make an earlier release's draft look newly begun.
  fn date_old_draft() { note_beginning(start_of_thread) }

  // Begins the reply from the thread as the server has it, and returns that. So one hold covers all
  // the changes so far, even any that the screen has yet to draw.
  fn begin_afresh() -> ShownThread {
    latest = await Server.reading.one(post.id)
    Server.refresh()
    @draft.begun_at.set(latest.events.size)
    @held_for = latest.bird
    latest
  }

  // Saves the reply, or else fails with what to tell its author.
  fn send(entry: Entry) {
    begun_at = Size(entry.begun_at else start_of_thread)
    if is_corrected(post, begun_at) {
      latest = await begin_afresh()
      fail relisted_since(latest, begun_at) else calls.invalid(corrected_since)
    }

    // allow(unchecked-edit): the decision would hold the reply a second time for this very record
    seen = if @held_for == post.bird { Seen.of(post.bird) } else { @decision.seen }
    rulings = rulings_of(post.candidates, entry.ticked, entry.species, entry.ages)
    await Server.replies.rule_out(
      post.id, seen, begun_at, rulings, entry.evidence, entry.reason,
    ) catch error {
      if error.code != out_of_date.code { fail error }
      latest = await begin_afresh()
      fail relisted_since(latest, begun_at) else error
    }
  }

  <form
    edits={edit @draft}
    key={post.id}
    on.focusin={date_old_draft()}
    on.input={note_beginning(post.events.size)}
    on.submit={
      await send(form)
      form.reset()
    }
  >
    <drafts.Autosave name={@kept.name} key={@kept.name}/>
    <OtherTabs kept={@kept}/>
    <ReplyFields post={post} draft={edit @draft}/>
  </form>
}

fn is_blank(draft: Draft<Entry>) -> Bool {
  (draft.ticked.value() else []).is_empty()
    and (draft.species.value() else []).is_empty()
    and (draft.ages.value() else []).is_empty()
    and draft.evidence.text().is_empty()
    and draft.reason.text().is_empty()
}

fn is_corrected(post: ShownThread, since: Size) -> Bool {
  post.events.any(it => it.number >= since and it.what is :corrected(_, _))
}

fn has_another_changed_list(post: ShownThread, since: Size) -> Bool {
  post.events.any(
    it => it.number >= since and not it.is_mine and it.what is :added(_) | :took_off(_)
  )
}

const corrected_since = "That wasn't saved. The record was corrected and has changed since you began, so check it and press again."

// Returns none if nobody else has changed the list.
fn relisted_since(post: ShownThread, begun_at: Size) -> CallError? {
  if not has_another_changed_list(post, begun_at) { return none }
  also = if is_corrected(post, begun_at) { " and the record was corrected" } else { "" }
  calls.invalid(
    "That wasn't saved. The candidates changed{also} since you began, so check your ticks and press again."
  )
}
