// All that has happened in a thread, oldest first.
import icons { Icon }
import extra/diff_view
import extra/prose_diff
import widgets/relative_time { RelativeTime }
import ../../share/bird { Bird }
import ../../src/reading { ShownEvent, ShownReply, ShownThread }
import ./messages { RemarkCard, ReplyCard }

pub view Timeline(post: ShownThread) {
  if post.events.is_empty() { <p class="empty">"Nobody has replied yet."</p> }
  <ol class="timeline">
    for entry in post.events { <li><Entry post={post} entry={entry}/></li> }
  </ol>
}

view Entry(post: ShownThread, entry: ShownEvent) {
  match entry.what {
    :replied(position) => <ReplyCard reply={post.replies[position]} record={post.bird}/>
    :remarked(text) => <RemarkCard id={post.id} entry={entry} text={text}/>
    :withdrew(position) => <Withdrew entry={entry} reply={post.replies[position]}/>
    :removed_remark => <Line entry={entry} did="made a remark that has been removed"/>
    :added(one) => <Line entry={entry} did="added {one.label()} to the candidates"/>
    :took_off(one) => <Line entry={entry} did="took {one.label()} off the list"/>
    :added_photo => <Line entry={entry} did="added a photo"/>
    :removed_photo => <Line entry={entry} did="removed a photo"/>
    :identified(answer) => <Line entry={entry} did="closed this as {answer.label()}"/>
    :settled_species(answer) => <Line
      entry={entry}
      did="closed this as species only: {answer.label()}"
    />
    :gave_up(reason) => <Line entry={entry} did="closed this as unresolved" why={reason}/>
    :reopened(reason) => <Line entry={entry} did="reopened this" why={reason}/>
    :corrected(was, now) => {
      <Line entry={entry} did="corrected the record"/>
      <Changes was={was} now={now}/>
    }
  }
}

view Line(entry: ShownEvent, did: Str, why: Str = "") {
  <p class="happening">
    <Icon name={icons.corner_down_right}/>
    <span class="what"><strong>{entry.actor}</strong>" {did}"</span>
    <RelativeTime at={entry.at} is_past={true}/>
  </p>
  if not why.is_blank() { <p class="detail typed">{why}</p> }
}

view Withdrew(entry: ShownEvent, reply: ShownReply) {
  withdrawal = reply.withdrawal else return
  whose = if withdrawal.is_by_author { "withdrew their" } else { "set aside {reply.author}'s" }

  <Line entry={entry} did="{whose} reply {reply.position + 1}" why={withdrawal.note}/>
}

view Changes(was: Bird, now: Bird) {
  live earlier = was.facts()

  <div class="detail changes">
    for i, fact in now.facts() if fact != @earlier[i] {
      <p>"{fact.label}: {@earlier[i].value else "blank"} → {fact.value else "blank"}"</p>
    }
    if was.description != now.description {
      <diff_view.Prose
        before={prose_diff.from_text(was.description)}
        after={prose_diff.from_text(now.description)}
      />
    }
  </div>
}
