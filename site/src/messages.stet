// A reply and a remark, as the timeline shows them.
import avatar { Avatar }
import locale
import widgets/dialog
import widgets/relative_time { RelativeTime }
import ../../share/bird { Bird }
import ../../share/candidate { labels }
import ../../share/ruling { Ruling }
import ../../src/reading { ShownEvent, ShownReply }
import ../../src/remarks
import ./marks { CorrectionMark }
import ./withdrawing { WithdrawButton }

pub view ReplyCard(reply: ShownReply, record: Bird) {
  live number = reply.position + 1
  live is_just_as_ticked = reply.rulings.size == reply.excludes.size
    and reply.excludes.all(one => reply.rulings.has(Ruling.candidate(one)))

  <article
    id="reply-{@number}"
    class="message reply"
    class.withdrawn={reply.withdrawal is not none}
  >
    <Byline name={reply.author} at={reply.posted_at}>
      if reply.withdrawal is some(withdrawal) {
        <span class="badge">
          if withdrawal.is_by_author { "Withdrawn" } else { "Set aside by {withdrawal.by}" }
        </span>
      }
      <small class="muted">"Reply {@number}"</small>
      if reply.may_withdraw {
        <WithdrawButton reply={reply} record={record} class="ghost small"/>
      }
    </Byline>
    <p class="row excludes">
      <span class="muted">
        if reply.withdrawal is none { "Rules out" } else { "Had ruled out" }
      </span>
      for i, it in reply.rulings key i { <span class="excluded">{it.label()}</span> }
    </p>
    // If it excludes just the candidates that it ticked, that has already been said.
    if reply.withdrawal is none and not @is_just_as_ticked {
      <p class="muted now-excludes">"Now excludes {locale.list(labels(reply.excludes))}."</p>
    }
    <p class="typed"><strong>"{reply.evidence.label}. "</strong>{reply.reason}</p>
    if reply.predates_correction and reply.withdrawal is none { <CorrectionMark/> }
  </article>
}

pub view RemarkCard(id: Text, entry: ShownEvent, text: Str) {
  fn remove() {
    if await dialog.confirm("Remove this remark?", accept: "Remove it", is_destructive: true) {
      await Server.remarks.remove(id, entry.number)
    }
  }

  <article class="message remark">
    <Byline name={entry.actor} at={entry.at}>
      <small class="muted">"Remark"</small>
      if entry.may_remove {
        <button
          class="ghost small"
          aria-label="Remove {entry.actor}'s remark"
          on.click={await remove()}
        >
          "Remove"
        </button>
      }
    </Byline>
    <p class="typed">{text}</p>
  </article>
}

view Byline(name: Str, at: Moment, children: view()) {
  <div class="row byline">
    <Avatar name={name}/>
    <strong>{name}</strong>
    <RelativeTime at={at} is_past={true}/>
    <span class="row end">children()</span>
  </div>
}
