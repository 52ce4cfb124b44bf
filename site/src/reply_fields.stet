// What the form for a reply shows. holding.stet has the form itself, and sends it.
import editing { Draft }
import locale
import ../../share/candidate { Age, labels }
import ../../share/evidence { Evidence, Reason }
import ../../share/ruling { Ruling, covered }
import ../../src/reading { ShownThread }
import ./ruling_picker { RulingPicker, rulings_of }

// `ticked` has the candidates' labels, and `species` and `ages` the other rulings. holding.stet
// decides `begun_at`.
pub data Entry {
  ticked: List<Text> = [],
  species: List<Text> = [],
  ages: List<Age> = [],
  evidence: Evidence,
  reason: Reason,
  begun_at: Int? = none,
}

pub view ReplyFields(post: ShownThread, edit draft: Draft<Entry>) {
  live ticked = @draft.ticked.value() else []
  live species = @draft.species.value() else []
  live ages = @draft.ages.value() else []
  live rulings = rulings_of(post.candidates, @ticked, @species, @ages)

  <RulingPicker
    candidates={post.candidates}
    remaining={post.remaining}
    ticked={edit @draft.ticked}
    species={edit @draft.species}
    ages={edit @draft.ages}
  />
  <div>
    <label>
      "Going by"
      <select value={edit @draft.evidence} required>
        <option value="">"Choose…"</option>
        for kind in Evidence.all key kind { <option value={kind}>{kind.label}</option> }
      </select>
    </label>
  </div>
  <div>
    <label>
      "Your reason"
      <textarea
        value={edit @draft.reason}
        placeholder="Say it so that a trainee could use it next time."
        required
      ></textarea>
    </label>
  </div>
  <div class="row">
    <p class="muted preview" role="status">{preview(post, @rulings)}</p>
    <button class="primary end">"Rule out"</button>
  </div>
}

fn preview(post: ShownThread, rulings: [Ruling]) -> Text {
  if rulings.is_empty() { return "" }
  excludes = covered(post.candidates, rulings)
  left = post.remaining.filter(one => not excludes.has(one))
  if excludes.is_empty() { return "This doesn't cover every year of any candidate." }
  if left.size == post.remaining.size { return "This backs up an earlier reply." }
  if left.is_empty() { return "This would leave nothing." }
  if left.size > 3 { return "This would leave {left.size} candidates." }
  "This would leave {locale.list(labels(left))}."
}
