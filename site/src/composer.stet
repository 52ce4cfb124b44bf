// The forms at the foot of a thread, for ruling candidates out and for remarks.
import drafts
import editing { Draft }
import widgets/tabs
import ../../src/reading { ShownThread }
import ../../src/remarks { Remark }
import ./holding { ReplyForm }
import ./tab_drafts { OtherTabs, tab_draft }

type Kind = reply | remark

pub view Composer(post: ShownThread) {
  var kind = Kind.reply

  <div class="card stack composer">
    if post.allowed.has(:rule_out) {
      <tabs.Tabs
        id="composer"
        aria-label="What to write"
        items={Kind.all}
        selected={@kind}
        on.select={@kind = value}
      >
        view label(tab) {
          if tab is :reply { "Rule something out" } else { "Make a remark" }
        }
      </tabs.Tabs>
      // Both forms stay drawn, so that a look at the other tab loses nothing.
      <tabs.Panel id="composer">
        <div hidden={@kind is not :reply}><ReplyForm post={post}/></div>
        <div hidden={@kind is not :remark}><RemarkForm id={post.id}/></div>
      </tabs.Panel>
    } else {
      <RemarkForm id={post.id}/>
    }
  </div>
}

view RemarkForm(id: Text) {
  var draft = Draft<Remark>.blank()
  live kept = tab_draft("remark")

  <form
    edits={edit @draft}
    key={id}
    on.submit={
      await Server.remarks.add(id, form)
      form.reset()
    }
  >
    <drafts.Autosave name={@kept.name} key={@kept.name}/>
    <OtherTabs kept={@kept}/>
    <div>
      <label>
        "Your remark"
        <textarea
          value={edit @draft}
          placeholder="Ask or answer a question. A remark rules nothing out."
          required
        ></textarea>
      </label>
    </div>
    <footer><button>"Add remark"</button></footer>
  </form>
}
