// Keeps each tab's drafts its own over plain http. Stet does that by a lock that browsers have only
// on https or localhost. Elsewhere a form takes any draft of its name, even from an open tab. So
// there an open form marks its name in storage, and in another tab it's "reply 2", and so on.
import browser
import drafts
import page
import router

var page_id = page.uuid()

fn mark_key(path: Str, name: Str) -> Text { "open form {path}#{name}" }

fn is_open_elsewhere(path: Str, name: Str) -> Bool {
  Storage.get(:local, mark_key(path, name)) is some(holder) and holder != @page_id
}

fn mark(path: Str, name: Str) { _ = Storage.set(:local, mark_key(path, name), @page_id) }

fn unmark(path: Str, name: Str) {
  if not is_open_elsewhere(path, name) { _ = Storage.set(:local, mark_key(path, name), none) }
}

// The drafts of this form, whichever tabs they were typed in, each with its name.
fn drafts_of(path: Str, form_name: Str) -> List<(Text, drafts.Summary)> {
  drafts.all.filter_map(draft => {
    name = try draft.place.strip_prefix("{path}#")
    if name.starts_with(form_name) { (Text(name), copy draft) } else { none }
  })
}

// That's the name of this tab's own draft, or else of one that no tab has open, or else a free one.
fn choose_name(path: Str, form_name: Str) -> Text {
  free = drafts_of(path, form_name).map(it => it.0).filter(it => not is_open_elsewhere(path, it))
  if Storage.get(:session, mark_key(path, form_name)) is some(own) and free.has(own) { return own }
  if free.first() is some(left) { return copy left }
  var name = Text(form_name), number = 1
  while is_open_elsewhere(path, name) {
    number += 1
    name = "{form_name} {number}"
  }

  name
}

// Give its `name` to the form's `drafts.Autosave` as both `name` and `key`, since that reads its
// name only once, and draw `OtherTabs` beside it.
pub helper tab_draft(form_name: Str) {
  var path = "/{router.segments().join("/")}"
  pub var name = choose_name(@path, form_name)
  pub live others = drafts_of(@path, form_name).filter(it => it.0 != @name)

  pub fn switch_to(other: Str) { @name = other }

  // Writing this tab's own mark again could overwrite another's that's still on its way here.
  fn keep_or_give_way() {
    if Storage.get(:local, mark_key(@path, @name)) is none { mark(@path, @name) }
    if is_open_elsewhere(@path, @name) { @name = choose_name(@path, form_name) }
  }

  task hold_name {
    restart on @name

    if window.is_secure_context { return }
    (screen, held) = (@path, @name)
    mark(screen, held)
    _ = Storage.set(:session, mark_key(screen, form_name), held)
    on_exit(() => unmark(screen, held))
    window.on_pagehide(_ => unmark(screen, held))
    window.on_pageshow(_ => keep_or_give_way())
    window.on_storage(_ => keep_or_give_way())
    await until false
  }
}

// A tab that has crashed leaves its mark, and can't be told from one that's asleep. So it's for the
// person to say that a marked draft should move here.
pub view OtherTabs(kept: tab_draft) {
  for (name, draft) in kept.others key draft.id {
    <p class="row muted other-tab">
      "Unsent in another tab: {draft.unshown.first()?.text.first_bytes(60) else ""}"
      <button
        type="button"
        class="small"
        disabled={drafts.exists(kept.name)}
        on.click={kept.switch_to(name)}
      >
        "Continue here"
      </button>
    </p>
  }
}
