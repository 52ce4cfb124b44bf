// The fields of a bird's record, for posting it and for correcting it.
import editing { Draft }
import ../../share/bird { Bird }
import ./layout { Field }

pub view BirdFields(edit bird: Draft<Bird>) {
  <Field label="Title" value={edit @bird.title} placeholder="Small gray Empid in net 7" required/>
  <div class="fields">
    <Field label="Caught on" type="date" value={edit @bird.caught_on} required/>
    <Field label="Band number" value={edit @bird.band_number} autocomplete="off"/>
  </div>
  <div class="fields measurements">
    <Field label="Wing chord (mm)" inputmode="decimal" value={edit @bird.wing}/>
    <Field label="Tail (mm)" inputmode="decimal" value={edit @bird.tail}/>
    <Field label="Bill (mm)" inputmode="decimal" value={edit @bird.bill}/>
    <Field label="Mass (g)" inputmode="decimal" value={edit @bird.mass}/>
    <Field label="Fat (0–7)" inputmode="numeric" value={edit @bird.fat}/>
    <Field label="Skull (0–6)" inputmode="numeric" value={edit @bird.skull}/>
  </div>
  <div>
    <label>
      "What you saw"
      <textarea
        value={edit @bird.description}
        placeholder="Plumage, molt, wear, soft parts, any call, and what didn't add up."
        required
      ></textarea>
    </label>
  </div>
}
