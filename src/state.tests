// These tests break each rule in `State.rules` on purpose. The mutations never do, so nothing else
// would notice if a rule were weakened or removed.
import ./samples { alder, empid, least, willow }

fn asked_by(asker_id: Str) -> Thread {
  Thread { asker_id, asked_at: Moment.epoch(), bird: empid(), candidates: [least, willow, alder] }
}

// Returns whether the rules let `user_id` make this edit to an empty State.
fn is_allowed(user_id: Str, role: Int = 0, make_edit: fn(edit State)) -> Bool {
  before = State {}
  var after = copy before, tx = saved_state.fake_tx(user_id, Moment.epoch(), role)
  make_edit(edit after)
  saved_state.run_rules(before, after, edit tx)
  tx.broken_rule is none
}

test "only a head bander can set someone else's name" {
  expect is_allowed("ann", current => current.names.put("ann", "Ann"))
  expect not is_allowed("bo", current => current.names.put("ann", "Ann"))
  expect is_allowed("bo", Role.head_bander.rank(), current => current.names.put("ann", "Ann"))
}

test "nobody posts a thread in someone else's name" {
  expect is_allowed("ann", current => current.threads.put("1", asked_by("ann")))
  expect not is_allowed("bo", current => current.threads.put("1", asked_by("ann")))
}
