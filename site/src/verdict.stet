// The banner that says where a thread has ended up, and what to do about it.
import calls
import icons { Icon }
import locale
import ../../share/bird { Bird }
import ../../share/candidate { labels }
import ../../src/closing
import ../../src/reading { ShownReply, ShownThread }
import ./form_dialog { DialogButtons, TextArea, TitledDialog }
import ./marks { CorrectionMark }
import ./withdrawing { WithdrawButton }

pub view Verdict(post: ShownThread) {
  match post.stage {
    :narrowing => {}
    :nothing_left => <NothingLeft post={post}/>
    :one_left | :one_species_left => <OneLeft post={post}/>
    :identified | :species_only | :unresolved => <Closed post={post}/>
  }
}

// One candidate is left, or several of one species.
view OneLeft(post: ShownThread) {
  live decision = calls.deciding_on(post.outlook)
  live is_age_settled = post.stage is :one_left
  live outcome = if @is_age_settled { "identified" } else { "species only" }

  <div class="verdict one-left">
    <Icon name={icons.search_check}/>
    <hgroup>
      if @is_age_settled {
        <h2>"Only {locale.list(labels(post.remaining))} is left"</h2>
      } else if post.remaining.first() is some(first) {
        <h2>"Only {first.species} is left, but its age isn't settled"</h2>
      }
      news = describe(post.amended.has_corrected, post.amended.has_added)
      if news is some(change) {
        <p class="unchecked">
          "{change} since the last reply that still stands. A trainee can't close this as {@outcome}, so it needs a further reply or a head bander."
        </p>
      }
      if post.may_identify {
        <p>"If the reasons convince you, close the thread with that as its answer."</p>
      } else if news is none {
        <p>"{post.asker} or the head bander can close the thread with that as its answer."</p>
      }
    </hgroup>
    if post.may_identify and @is_age_settled {
      <button class="primary" on.click={await Server.closing.identify(@decision.seen)}>
        "Close as identified"
      </button>
    } else if post.may_identify {
      <button class="primary" on.click={await Server.closing.settle_species(@decision.seen)}>
        "Close as species only"
      </button>
    }
  </div>
}

table describe(has_corrected: Bool, has_added: Bool) -> Str? {
  true  | true  => "The record was corrected and a candidate was added"
  true  | false => "The record was corrected"
  false | true  => "A candidate was added"
  false | false => none
}

view Closed(post: ShownThread) {
  <div class="verdict" class.identified={post.stage is :identified | :species_only}>
    if post.status is :identified(answer) {
      <Icon name={icons.badge_check}/>
      <hgroup>
        <h2>"Identified as {answer.label()}"</h2><p>"Everything else was ruled out."</p>
      </hgroup>
    } else if post.status is :species_only(answer) {
      <Icon name={icons.badge_check}/>
      <hgroup>
        <h2>"Species only: {answer.species}"</h2>
        if answer.ages.is_empty() {
          <p>"Its age wasn't settled."</p>
        } else {
          <p>"It was aged {answer.age_label()}."</p>
        }
      </hgroup>
    } else {
      <Icon name={icons.archive}/>
      <hgroup>
        <h2>"Closed as unresolved"</h2>
        <p>"The reason is in the discussion."</p>
        if not post.blockers.is_empty() {
          <p>
            "Nothing is left. Each reply below would restore a candidate if it alone were withdrawn, which takes reopening the thread."
          </p>
        }
      </hgroup>
    }
    if post.allowed.has(:reopen) { <ReopenButton post={post}/> }
    <Blockers post={post}/>
  </div>
}

view ReopenButton(post: ShownThread) {
  live decision = calls.deciding_on(post.outlook)
  var is_asking = false

  <button on.click={@is_asking = true}>"Reopen"</button>
  if @is_asking {
    <TitledDialog title="Reopen this thread?" on.close={@is_asking = false}>
      <form on.submit={await Server.closing.reopen(@decision.seen, form)}>
        <TextArea label="What needs another look" name="reason" required autofocus/>
        <DialogButtons accept="Reopen thread" on.cancel={@is_asking = false}/>
      </form>
    </TitledDialog>
  }
}

view NothingLeft(post: ShownThread) {
  <div class="verdict nothing-left">
    <Icon name={icons.triangle_alert}/>
    <hgroup>
      <h2>"Nothing is left"</h2>
      <p>
        "Either a reply is mistaken, or the bird isn't on the list. "
        if post.blockers.is_empty() {
          "Every candidate is excluded at least twice, so no single withdrawal would restore one."
        } else {
          "Each reply below would restore a candidate if it alone were withdrawn, and the head bander can set one aside."
        }
      </p>
    </hgroup>
    <Blockers post={post}/>
  </div>
}

view Blockers(post: ShownThread) {
  <ul>
    for reply in post.replies if post.blockers.has(reply.position) {
      <Blocker reply={reply} record={post.bird}/>
    }
  </ul>
}

view Blocker(reply: ShownReply, record: Bird) {
  live number = reply.position + 1

  <li class="blocker">
    <div>
      <a href="#reply-{@number}">
        "Reply {@number}, {reply.author}: {reply.evidence.label.lower_ascii()}"
      </a>
      <p class="muted gist">{reply.reason}</p>
      <p>"Would restore " <strong>{locale.list(labels(reply.effect.restores))}</strong></p>
      if reply.predates_correction { <CorrectionMark/> }
    </div>
    if reply.may_withdraw { <WithdrawButton reply={reply} record={record}/> }
  </li>
}
