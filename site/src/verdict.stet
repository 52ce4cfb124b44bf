// The banner that says where a thread has ended up, and what to do about it.
import icons { Icon }
import locale
import ../../share/candidate { labels }
import ../../src/reading { ShownReply, ShownThread }
import ./withdrawing { WithdrawButton }

pub view Verdict(post: ShownThread) {
  if post.stage is :nothing_left { <NothingLeft post={post}/> }
}

view NothingLeft(post: ShownThread) {
  <div class="verdict nothing-left">
    <Icon name={icons.triangle_alert}/>
    <hgroup>
      <h2>"Nothing is left"</h2>
      <p>
        "Either a reply is mistaken, or the bird isn't on the list. "
        if post.blockers.is_empty() {
          "Every candidate is excluded at least twice, so no single withdrawal would restore one."
        } else {
          "Each reply below would restore a candidate if it alone were withdrawn, and the head bander can set one aside."
        }
      </p>
    </hgroup>
    <ul>
      for reply in post.replies if post.blockers.has(reply.position) { <Blocker reply={reply}/> }
    </ul>
  </div>
}

view Blocker(reply: ShownReply) {
  live number = reply.position + 1

  <li class="blocker">
    <div>
      <a href="#reply-{@number}">
        "Reply {@number}, {reply.author}: {reply.evidence.label.lower_ascii()}"
      </a>
      <p>"Would restore " <strong>{locale.list(labels(reply.effect.restores))}</strong></p>
      if reply.predates_correction {
        <p class="status warning">"Written before the record was corrected"</p>
      }
    </div>
    if reply.may_withdraw { <WithdrawButton reply={reply}/> }
  </li>
}
