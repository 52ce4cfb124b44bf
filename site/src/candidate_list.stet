// What remains, and who excluded the rest.
import icons { Icon }
import ../../src/reading { RuledOut, ShownReply, ShownThread }
import ./marks { Pips }

pub view CandidateList(post: ShownThread) {
  <aside class="candidates card stack" aria-label="Candidates">
    <div class="row">
      <h2>"{post.remaining.size} of {post.candidates.size} left"</h2>
      <span class="end"><Pips left={post.remaining.size} total={post.candidates.size}/></span>
    </div>
    <ul>
      for one in post.remaining key one.label() {
        <li class="remains"><Icon name={icons.bird}/><strong>{one.label()}</strong></li>
      }
      for out in post.ruled_out key out.candidate.label() {
        <RuledOutRow out={out} all_replies={post.replies}/>
      }
    </ul>
  </aside>
}

view RuledOutRow(out: RuledOut, all_replies: List<ShownReply>) {
  <li class="out">
    <Icon name={icons.x}/>
    <div>
      <span class="sr-only">"Ruled out: "</span>
      <s>{out.candidate.label()}</s>
      for reply in all_replies if out.excluded_by.has(reply.position) {
        <a href="#reply-{reply.position + 1}">
          "{reply.author}: {reply.evidence.label.lower_ascii()}"
        </a>
      }
    </div>
  </li>
}
