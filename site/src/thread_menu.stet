// The less common things to do to a thread, in its header.
import calls
import editing { Draft }
import icons { Icon }
import router
import widgets/dialog
import widgets/menus { Menu, MenuItem }
import ../../src/amending
import ../../src/closing
import ../../src/reading { ShownThread }
import ./bird_fields { BirdFields }
import ./form_dialog { DialogButtons, TextArea, TitledDialog }

type Opened = nothing | correction | giving_up

pub view ThreadMenu(post: ShownThread) {
  var opened = Opened.nothing
  live closure = calls.deciding_on(post.outlook)
  live deletion = calls.deciding_on(post.contents)

  fn delete() {
    if await dialog.confirm("Delete this thread?", accept: "Delete", is_destructive: true) {
      await Server.amending.delete(@deletion.seen)
      router.replace("/")
    }
  }

  <div class="row">
    if post.allowed.has(:correct) {
      <button on.click={@opened = :correction}>
        <Icon name={icons.pencil}/>"Correct the record"
      </button>
    }
    if post.allowed.has(:close) {
      <Menu aria-label="More" class="icon">
        view label() { <Icon name={icons.ellipsis}/> }
        <MenuItem on.click={@opened = :giving_up}>"Close as unresolved"</MenuItem>
        if post.allowed.has(:delete) {
          <MenuItem on.click={await delete()}>"Delete thread"</MenuItem>
        }
      </Menu>
    }
  </div>
  if @opened is :correction { <Correction post={post} on.close={@opened = :nothing}/> }
  if @opened is :giving_up {
    <TitledDialog title="Close as unresolved?" on.close={@opened = :nothing}>
      <form
        on.submit={
          await Server.closing.give_up(@closure.seen, form)
          @opened = :nothing
        }
      >
        <TextArea label="Why it can't be settled" name="reason" required autofocus/>
        <DialogButtons accept="Close thread" on.cancel={@opened = :nothing}/>
      </form>
    </TitledDialog>
  }
}

view Correction(post: ShownThread, on.close) {
  var draft = Draft.of(post.bird)

  <TitledDialog title="Correct the record" on.close={on.close()}>
    <p class="muted">"The thread will show what you changed. Its replies will still stand."</p>
    <form
      edits={edit @draft}
      key={post.id}
      on.submit={
        await Server.amending.correct(post.id, form)
        on.close()
      }
    >
      <BirdFields bird={edit @draft}/>
      <DialogButtons accept="Save" on.cancel={on.close()}/>
    </form>
  </TitledDialog>
}
