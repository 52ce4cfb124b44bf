// Withdrawing one's own reply, or setting someone else's aside.
import calls
import locale
import ../../share/bird { Bird }
import ../../share/candidate { labels }
import ../../src/reading { ShownReply }
import ../../src/replies { Effect }
import ./form_dialog { DialogButtons, TextArea, TitledDialog }

pub view WithdrawButton(reply: ShownReply, record: Bird, ...button) {
  live decision = calls.deciding_on(reply.effect)
  live basis = calls.deciding_on(record)
  live verb = if reply.is_mine { "Withdraw" } else { "Set aside" }
  live title = "{@verb} reply {reply.position + 1}"
  var is_asking = false

  <button aria-label={@title} on.click={@is_asking = true} ...>{@verb}</button>
  if @is_asking {
    <TitledDialog title="{@title}?" on.close={@is_asking = false}>
      <p class="effect">{describe(reply.effect)}</p>
      <form on.submit={await Server.replies.withdraw(@decision.seen, @basis.seen, form)}>
        <TextArea
          label={if reply.is_mine { "Why, if you like" } else { "Tell {reply.author} why" }}
          name="note"
          required={not reply.is_mine}
          autofocus
        />
        <p class="muted">"The reply stays in the thread, but it never counts again."</p>
        <DialogButtons accept={@verb} on.cancel={@is_asking = false}/>
      </form>
    </TitledDialog>
  }
}

fn describe(effect: Effect) -> Text {
  if effect.restores.is_empty() {
    return "Nothing would come back, since other replies exclude the same candidates."
  }

  "{locale.list(labels(effect.restores))} would come back."
}
