// What remains, and who excluded the rest.
import calls
import icons { Icon }
import widgets/combobox { Combobox }
import ../../share/candidate { Age, Candidate, Species, max_candidates, min_candidates }
import ../../share/checklist
import ../../src/amending
import ../../src/reading { RuledOut, ShownReply, ShownThread }
import ./form_dialog { DialogButtons, TitledDialog }
import ./marks { Pips }

pub view CandidateList(post: ShownThread) {
  var is_adding = false
  live may_add = post.allowed.has(:add_candidate) and post.candidates.size < max_candidates
  live may_remove = post.allowed.has(:remove_candidate) and post.candidates.size > min_candidates

  <aside class="candidates card stack" aria-label="Candidates">
    <div class="row">
      <h2>"{post.remaining.size} of {post.candidates.size} left"</h2>
      <span class="end"><Pips left={post.remaining.size} total={post.candidates.size}/></span>
    </div>
    <ul>
      for one in post.remaining key one.label() {
        <li class="remains">
          <Icon name={icons.bird}/>
          <strong>{one.label()}</strong>
          if @may_remove {
            <button
              class="link"
              aria-label="Take off {one.label()}"
              on.click={await Server.amending.remove_candidate(post.id, one)}
            >
              "Take off"
            </button>
          }
        </li>
      }
      for out in post.ruled_out key out.candidate.label() {
        <RuledOutRow out={out} all_replies={post.replies}/>
      }
    </ul>
    if @may_add {
      <button class="ghost" on.click={@is_adding = true}>
        <Icon name={icons.plus}/>"Add a candidate"
      </button>
    }
  </aside>
  if @is_adding {
    <AddCandidate id={post.id} on.close={@is_adding = false}/>
  }
}

view RuledOutRow(out: RuledOut, all_replies: List<ShownReply>) {
  <li class="out">
    <Icon name={icons.x}/>
    <div>
      <span class="sr-only">"Ruled out: "</span>
      <s>{out.candidate.label()}</s>
      for reply in all_replies if out.excluded_by.has(reply.position) {
        <a href="#reply-{reply.position + 1}">
          "{reply.author}: {reply.evidence.label.lower_ascii()}"
        </a>
      }
    </div>
  </li>
}

view AddCandidate(id: Text, on.close) {
  var typed = ""

  fn add(age: Age?) {
    species = Species.of(@typed) else fail calls.invalid("Enter a species of up to 60 characters.")
    await Server.amending.add_candidate(id, Candidate { species, age })
    on.close()
  }

  <TitledDialog title="Add a candidate" on.close={on.close()}>
    // allow(unchecked-edit): This only adds a candidate, and its fields start blank.
    <form on.submit={await add(form)}>
      <div class="stack tight">
        <label for="species">"Species"</label>
        <Combobox
          id="species"
          placeholder="A name or a code, such as LEFL"
          text={@typed}
          options={checklist.search(@typed)}
          on.input={@typed = value}
          on.pick={@typed = value.1}
        >
          view row(entry) { {entry.1} <small class="muted end">{entry.0}</small> }
        </Combobox>
      </div>
      <label>
        "Age"
        <select name="age">
          <option value="">"Any age"</option>
          for age in Age.all key age { <option value={age}>"{age.code}, {age.meaning}"</option> }
        </select>
      </label>
      <DialogButtons accept="Add" on.cancel={on.close()}/>
    </form>
  </TitledDialog>
}
