// These tests break each rule in `State.rules` on purpose. The mutations never do, so nothing else
// would notice if a rule were weakened or removed.
import ../share/answer { Answer }
import ../share/bird { Bird }
import ../share/candidate { Age, Candidate }
import ../share/ruling { Ruling }
import ./history { Happening }
import ./samples {
  alder, any_willow, date_of, dusky, earlier_reply_by, empid, least, least_ahy, least_hy, reply_by,
  reply_ruling, thread_with, two_by_two, willow, withdrawn_by,
}
import ./thread { Status }

fn rank_of(user_id: Str) -> Int {
  match user_id {
    "hana" => Role.head_bander.rank()
    "bo" | "cy" => Role.bander.rank()
    else => Role.trainee.rank()
  }
}

fn is_allowed(user_id: Str, before: State, after: State) -> Bool {
  var tx = saved_state.fake_tx(user_id, Moment.epoch(), rank_of(user_id))
  saved_state.run_rules(before, after, edit tx)
  tx.broken_rule is none
}

fn state_with(post: Thread?) -> State {
  var current = State {}
  if post is some(saved) { current.threads.insert("1", saved) }
  current
}

fn may_replace(user_id: Str, was: Thread?, now: Thread?) -> Bool {
  is_allowed(user_id, state_with(was), state_with(now))
}

fn may_edit(user_id: Str, was: Thread, change: fn(edit Thread)) -> Bool {
  var now = copy was
  change(edit now)
  may_replace(user_id, was, now)
}

fn with_history(post: Thread, entries: [(Str, Happening)]) -> State {
  var current = state_with(post)
  for number, (actor_id, what) in entries {
    current.events.insert(("1", number), Event { actor_id, at: Moment.epoch(), what })
  }

  current
}

fn correction() -> Happening { :corrected(empid(), Bird { ..empid(), wing: 70.0 }) }

// Like `may_edit`, for a change that has to be entered in the history.
fn may_amend(user_id: Str, was: Thread, entry: Happening, change: fn(edit Thread)) -> Bool {
  var now = copy was
  change(edit now)
  is_allowed(user_id, state_with(was), with_history(now, [(user_id, entry)]))
}

fn may_take_off(user_id: Str, was: Thread, leaving: Int = 2) -> Bool {
  may_amend(user_id, was, :took_off(alder), post => post.candidates.truncate(leaving))
}

// Ann has asked, and Bo has ruled out Willow.
fn answered() -> Thread { thread_with([reply_by("bo", [willow])]) }

test "only a head bander can set someone else's name" {
  var named = State {}
  named.names.put("ann", "Ann")
  expect is_allowed(each("ann", "hana"), State {}, named)
  expect not is_allowed("bo", State {}, named)
}

fn with_names(ann: UserName, bo: UserName?) -> State {
  var current = State {}
  current.names.put("ann", ann)
  if bo is some(name) { current.names.put("bo", name) }
  current
}

test "nobody comes to have a name that reads the same as another account's" {
  was = each(with_names("Ann", "Bo"), with_names("Ann", none))
  expect is_allowed("hana", was, with_names("Ann", "Anna"))
  expect not is_allowed("hana", was, with_names("Ann", each("Ann", " ANN", "A\u{200b}nn")))
  expect not is_allowed("hana", was, with_names("Wren", "Wren"))

  // Those who already share one may keep it.
  expect is_allowed("bo", with_names("Cy", "Cy"), with_names("Cy", each("Cy", "CY", "Cy Two")))
}

test "nobody posts a thread in someone else's name" {
  expect may_replace("ann", none, thread_with([]))
  expect not may_replace(each("bo", "hana"), none, thread_with([]))
}

test "only a bander can reply, and only in their own name" {
  expect may_edit("cy", answered(), post => post.replies.push(reply_by("cy", [alder])))
  expect not may_edit("ann", answered(), post => post.replies.push(reply_by("ann", [alder])))
  expect not may_edit("hana", answered(), post => post.replies.push(reply_by("cy", [alder])))
  expect not may_replace("ann", none, answered())
}

test "nobody rewrites or removes a reply" {
  who = each("bo", "hana")
  expect not may_edit(who, answered(), post => { post.replies[0].rulings = [:candidate(least)] })
  expect not may_edit(who, answered(), post => { post.replies[0].reason = "Too wide." })
  expect not may_edit(who, answered(), post => post.replies.clear())
  expect not may_replace(who, answered(), none)
}

test "a withdrawn reply stays withdrawn" {
  var withdrawn = answered()
  withdrawn.replies[0].withdrawal = withdrawn_by("bo")
  expect not may_replace(each("bo", "hana"), withdrawn, answered())
  expect not may_edit("hana", withdrawn, post => {
    post.replies[0].withdrawal = withdrawn_by("hana")
  })
}

fn may_withdraw(user_id: Str, as_id: Str) -> Bool {
  may_edit(user_id, answered(), post => { post.replies[0].withdrawal = withdrawn_by(as_id) })
}

test "only a reply's author or a head bander can withdraw it, and in their own name" {
  expect may_withdraw("bo", "bo") and may_withdraw("hana", "hana")
  expect not may_withdraw("cy", "cy") and not may_withdraw("ann", "ann")
  expect not may_withdraw("hana", "bo") and not may_withdraw("cy", "bo")
}

test "a head bander who sets someone else's reply aside says why" {
  note = each("", " ")
  expect may_edit("bo", answered(), post => {
    post.replies[0].withdrawal = withdrawn_by("bo", note)
  })

  expect not may_edit("hana", answered(), post => {
    post.replies[0].withdrawal = withdrawn_by("hana", note)
  })
}

// Bo has ruled out all but Least.
fn narrowed() -> Thread { thread_with([reply_by("bo", [willow, alder])]) }
fn identified() -> Thread { Thread { ..narrowed(), status: :identified(least) } }
fn reopened() -> Thread { Thread { ..narrowed(), times_reopened: 1 } }

test "only whoever posted a thread or a head bander can close it" {
  closed = Thread { ..narrowed(), status: each(Status.identified(least), :unresolved) }
  expect may_replace("ann", narrowed(), closed) and may_replace("hana", narrowed(), closed)
  expect not may_replace("bo", narrowed(), closed) and not may_replace("tom", narrowed(), closed)
}

fn may_identify(user_id: Str, was: Thread, entries: [(Str, Happening)]) -> Bool {
  now = Thread { ..was, status: :identified(least) }
  is_allowed(user_id, with_history(was, entries), with_history(now, entries))
}

test "a trainee gives no answer to a thread that they've amended since its last standing reply" {
  amendment = each(correction(), Happening.added(least))
  expect may_identify("ann", narrowed(), [("ann", amendment), ("bo", :replied(0))])
  expect may_identify("ann", narrowed(), [("bo", :replied(0)), ("cy", :added(least))])
  expect not may_identify("ann", narrowed(), [("bo", :replied(0)), ("ann", amendment)])
  expect may_identify("hana", narrowed(), [("bo", :replied(0)), ("ann", amendment)])
  own = Thread { ..narrowed(), asker_id: "cy" }
  expect may_identify("cy", own, [("bo", :replied(0)), ("cy", amendment)])

  var backed_up = narrowed()
  backed_up.replies.push(reply_by("cy", [willow]))
  entries: List<(Str, Happening)> = [("bo", :replied(0)), ("ann", amendment), ("cy", :replied(1))]
  expect may_identify("ann", backed_up, entries)
  backed_up.replies[1].withdrawal = withdrawn_by("cy")
  expect not may_identify("ann", backed_up, entries)
}

test "a correction or a change of candidates is entered in the history before any closing" {
  expect not may_edit("ann", thread_with([]), post => post.candidates.truncate(2))
  expect not may_edit("ann", answered(), post => { post.bird.wing = 70.0 })
  expect not may_edit("ann", answered(), post => post.candidates.push(dusky))
  expect not may_amend("ann", answered(), :added_photo, post => { post.bird.wing = 70.0 })
  expect not may_amend("ann", narrowed(), correction(), post => {
    (post.bird.wing, post.status) = (70.0, :identified(least))
  })
}

test "only whoever posted a thread or a bander can reopen it" {
  closed = Thread { ..narrowed(), status: each(Status.identified(least), :unresolved) }
  expect may_replace(each("ann", "bo", "hana"), closed, reopened())
  expect not may_replace("tom", closed, reopened())
}

test "a reopening puts every earlier view of the thread out of date" {
  expect not may_replace("ann", identified(), narrowed())
  expect not may_replace("ann", reopened(), narrowed())
}

test "only whoever posted a thread or a head bander can delete it" {
  expect may_replace(each("ann", "hana"), thread_with([]), none)
  expect not may_replace(each("tom", "bo"), thread_with([]), none)
}

test "a closed thread isn't deleted, and nor is one that has a reply" {
  kept = each(Thread { ..thread_with([]), status: :unresolved }, answered())
  expect not may_replace(each("ann", "hana"), kept, none)
}

test "a closed thread doesn't change until it's reopened" {
  expect may_replace("bo", identified(), reopened())
  expect not may_edit("cy", identified(), post => post.replies.push(reply_by("cy", [alder])))
  expect not may_edit("hana", identified(), post => { post.status = :unresolved })
  expect not may_amend("ann", identified(), correction(), post => { post.bird.wing = 70.0 })
}

test "nothing else changes as a thread is reopened" {
  expect not may_amend("ann", identified(), correction(), post => {
    post = Thread { ..reopened(), bird: Bird { ..empid(), wing: 70.0 } }
  })

  var withdrawn = reopened()
  withdrawn.replies[0].withdrawal = withdrawn_by("bo")
  expect not may_replace("bo", identified(), withdrawn)
}

test "an identified thread has exactly one candidate left, which is its answer" {
  nothing_left = thread_with([reply_by("bo", [least, willow, alder])])
  var withdrawn = narrowed()
  withdrawn.replies[0].withdrawal = withdrawn_by("bo")
  for was in [answered(), nothing_left, withdrawn] {
    expect not may_edit("hana", was, post => { post.status = :identified(least) })
  }

  expect not may_edit("hana", narrowed(), post => { post.status = :identified(willow) })
  expect not may_edit("hana", nothing_left, post => { post.status = :identified(dusky) })
}

test "an answer that's listed twice isn't the only one left" {
  doubled = Thread { ..narrowed(), candidates: [least, willow, alder, least] }
  expect not may_edit("ann", doubled, post => { post.status = :identified(least) })
}

const any_least = Answer { species: least.species, ages: [:hy, :ahy] }

// Bo has left Least (HY) and Least (AHY).
fn one_species_left() -> Thread {
  Thread { ..thread_with([reply_ruling("bo", [any_willow])]), candidates: two_by_two }
}

fn may_settle(user_id: Str, was: Thread, answer: Answer, entries: [(Str, Happening)] = []) -> Bool {
  now = Thread { ..was, status: :species_only(answer) }
  is_allowed(user_id, with_history(was, entries), with_history(now, entries))
}

test "a thread closed as species only has a standing reply, and several ages of just that species" {
  was = one_species_left()
  expect may_settle("ann", was, any_least)
  for wrong in [
    Answer { ..any_least, species: willow.species },
    Answer { ..any_least, ages: [] },
    Answer { ..any_least, ages: [:ahy, :hy] },
  ] {
    expect not may_settle("hana", was, wrong)
  }

  unanswered = Thread { ..thread_with([]), candidates: [least_hy, least_ahy] }
  expect not may_settle("hana", unanswered, any_least)
  two_species = Thread { ..was, candidates: two_by_two + [Candidate { ..alder, age: :sy }] }
  expect not may_settle("hana", two_species, Answer { ..any_least, ages: [:hy, :ahy, :sy] })
  one_left = Thread { ..was, candidates: two_by_two[1..] }
  expect not may_settle("hana", one_left, Answer { ..any_least, ages: [:ahy] })
}

test "it's closed so by those who could identify it, and then doesn't change" {
  expect not may_settle(each("tom", "bo"), one_species_left(), any_least)
  entries: List<(Str, Happening)> = [("bo", :replied(0)), ("ann", correction())]
  expect not may_settle("ann", one_species_left(), any_least, entries)
  expect may_settle("hana", one_species_left(), any_least, entries)

  closed = Thread { ..one_species_left(), status: :species_only(any_least) }
  expect not may_edit("cy", closed, post => post.replies.push(reply_ruling("cy", [any_willow])))
}

fn may_post(candidates: List<Candidate>) -> Bool {
  may_replace("ann", none, Thread { ..thread_with([]), candidates })
}

test "a thread has from 2 to 16 candidates, and none is listed twice" {
  many = List.filled_by(17, i => Candidate { species: "Warbler {i}" })
  expect may_post(many[..each(2, 16)]) and may_post([least_hy, least_ahy])
  expect not may_post(many[..each(0, 1, 17)]) and not may_post([least, willow, least])
  expect not may_take_off("ann", thread_with([]), leaving: 1)
  expect not may_edit("bo", answered(), post => post.candidates.push(alder))
}

fn may_add(was: Thread, added: Candidate) -> Bool {
  may_amend("ann", was, :added(added), post => post.candidates.push(added))
}

test "no thread gains an overlap" {
  shouted = Candidate { species: "LEAST FLYCATCHER", age: each(Age.sy, :ty, :asy, :aty) }
  expect may_post([least_hy, shouted]) and may_post([willow, shouted])
  expect not may_post([least_ahy, shouted]) and not may_post([shouted, willow, least])
  expect not may_add(answered(), shouted)
  expect not may_add(answered(), Candidate { ..shouted, species: "Least Fly-catcher" })

  // One that it already has doesn't stop it from changing, or excuse another.
  overlapping = Thread { ..answered(), candidates: [least, willow, least_hy] }
  expect may_add(overlapping, alder) and not may_add(overlapping, shouted)
}

fn may_exclude(excludes: List<Candidate>) -> Bool {
  may_edit("cy", answered(), post => post.replies.push(reply_by("cy", excludes)))
}

test "a reply excludes at least one candidate, and only those that are listed" {
  expect may_exclude([willow]) and may_exclude([least, willow, alder])
  expect not may_exclude([]) and not may_exclude([dusky]) and not may_exclude([least, dusky])
}

fn may_rule(rulings: List<Ruling>) -> Bool {
  may_edit("cy", answered(), post => post.replies.push(reply_ruling("cy", rulings)))
}

test "a reply's rulings name only listed species, and together cover a listed candidate" {
  expect may_rule([:species(alder.species)]) and may_rule([:age(:hy), :age(:ahy)])
  expect not may_rule([:age(:hy), :age(:sy), :age(:ty)]) and not may_rule([:age(:ahy)])
  expect not may_rule([:species(alder.species), :species(dusky.species)])
}

test "only a reply from before there were rulings has plain ticks, and it keeps them" {
  earlier = earlier_reply_by("bo", [willow])
  expect not may_edit("bo", answered(), post => post.replies.push(earlier))
  expect may_add(thread_with([earlier]), dusky)
  expect not may_replace(each("bo", "hana"), thread_with([earlier]), answered())
}

test "an answer isn't one that a ruling covers" {
  was = Thread { ..thread_with([earlier_reply_by("bo", [least])]), candidates: [least, least_hy] }
  expect may_edit("ann", was, post => { post.status = :identified(least_hy) })
  expect not may_edit("ann", Thread { ..was, replies: [reply_by("bo", [least])] }, post => {
    post.status = :identified(least_hy)
  })
}

test "no change spares a candidate from the rulings, and reopening spares none any longer" {
  expect not may_replace("ann", none, Thread { ..thread_with([]), spared: [least] })
  expect not may_edit("hana", answered(), post => post.spared.push(willow))

  was = Thread { ..identified(), spared: [least] }
  expect may_replace("bo", was, reopened())
  expect not may_replace("bo", was, Thread { ..reopened(), spared: [least] })
  expect not may_replace("hana", was, identified())
}

test "only whoever posted a thread can correct its record" {
  expect may_amend("ann", answered(), correction(), post => { post.bird.wing = 70.0 })
  expect not may_amend(each("bo", "hana"), answered(), correction(), post => {
    post.bird.wing = 70.0
  })

  expect not may_edit("bo", answered(), post => { post.asker_id = "bo" })
}

fn caught_on(day: Str) -> Thread {
  Thread { ..thread_with([]), bird: Bird { ..empid(), caught_on: date_of(day) } }
}

test "no post or correction is dated before 1900" {
  early = caught_on(each("0026-09-01", "1899-12-31"))
  expect may_replace("ann", none, caught_on("1900-01-01")) and not may_replace("ann", none, early)
  expect not may_amend("ann", thread_with([]), correction(), post => { post.bird = early.bird })

  // A thread that already has such a date can change in other ways.
  expect may_edit("bo", early, post => post.replies.push(reply_by("bo", [alder])))
  expect not may_amend("ann", early, correction(), post => { post.bird.wing = 70.0 })
  expect may_amend("ann", early, correction(), post => { post.bird = empid() })
}

test "no candidate is taken off a thread that has a reply" {
  expect may_take_off("ann", thread_with([]))
  expect not may_take_off(each("ann", "hana"), answered())
}

test "only the asker takes a candidate off" {
  who = each("tom", "bo", "hana")
  expect not may_take_off(who, thread_with([]))
  expect not may_amend(who, thread_with([]), :added(dusky), post => { post.candidates[0] = dusky })
}

test "only the asker or a bander adds a candidate" {
  expect may_amend(
    each("ann", "bo", "hana"),
    answered(),
    :added(dusky),
    post => post.candidates.push(dusky),
  )
  expect not may_amend("tom", answered(), :added(dusky), post => post.candidates.push(dusky))
}

fn with_photos(post: Thread?, count: Int, contents: Str = "wing") -> State {
  var current = state_with(post)
  for number in 0..count {
    file = attachments.fake_file(contents)
    current.photos.insert(("1", "{number}"), SavedFile { file, name: "", media_type: "image/png" })
  }

  current
}

test "only the asker adds a photo, and only they or a head bander remove one" {
  (bare, pictured) = (with_photos(answered(), 0), with_photos(answered(), 1))
  expect is_allowed("ann", bare, pictured) and is_allowed(each("ann", "hana"), pictured, bare)
  expect not is_allowed(each("tom", "bo", "hana"), bare, pictured)
  expect not is_allowed("tom", pictured, bare) and not is_allowed("bo", pictured, bare)
  expect not is_allowed("hana", pictured, with_photos(answered(), 1, contents: "tail"))
}

test "a thread's photos change only while it's open" {
  closed = Thread { ..narrowed(), status: each(Status.identified(least), :unresolved) }
  pictured = with_photos(closed, 1)
  expect not is_allowed("ann", pictured, with_photos(closed, 2))
  expect not is_allowed("ann", pictured, with_photos(closed, 1, contents: "tail"))
  expect not is_allowed(each("ann", "hana"), pictured, with_photos(closed, 0))
}

test "a thread takes a sixth photo, but not a seventh" {
  expect is_allowed("ann", with_photos(answered(), 5), with_photos(answered(), 6))
  expect not is_allowed("ann", with_photos(answered(), 6), with_photos(answered(), 7))
}

test "a deleted thread leaves no photo or history behind" {
  var before = with_photos(thread_with([]), 1)
  before.events.insert(("1", 0), Event { actor_id: "ann", at: Moment.epoch(), what: :added_photo })
  expect is_allowed("hana", before, State {})
  expect not is_allowed("hana", before, with_photos(none, 1))
  expect not is_allowed("hana", before, State { events: copy before.events })
}

fn state_after(what: Happening) -> State {
  var current = state_with(answered())
  current.events.insert(("1", 0), Event { actor_id: "bo", at: Moment.epoch(), what })
  current
}

test "the history only grows, but a remark's author or a head bander can remove its text" {
  (quiet, remarked) = (state_with(answered()), state_after(:remarked("Odd.")))
  removed = state_after(:removed_remark)
  expect is_allowed("bo", quiet, remarked) and not is_allowed("hana", quiet, remarked)
  expect is_allowed(each("bo", "hana"), remarked, removed)
  expect not is_allowed("cy", remarked, removed)
  expect not is_allowed("bo", remarked, state_after(:remarked("Even.")))
  expect not is_allowed("hana", state_after(:replied(0)), removed)
  expect not is_allowed("hana", remarked, quiet)
}
