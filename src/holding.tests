// A reply is held once if the record is corrected, or someone else changes the candidates, after
// it's begun (site/src/holding.stet).
import test_tabs { BrowserTab, css }
import server/scenarios
import ../share/candidate { Age, Candidate }
import ./amending
import ./asking
import ./composer { Part, fill_in, fill_in_all_but, give_a_reason, write_reply }
import ./main { play }
import ./remarks
import ./samples { alder, dusky, empid, least, least_hy, two_by_two, willow, willow_ahy, willow_hy }
import ./station { Station, correct_the_wing, exclude, identify, open_station, seen_by }
import ./typing { Interruption, interrupt }

// Presses the button, and returns whether that saved nothing.
fn is_press_held(at: Station, tab: BrowserTab) -> Bool {
  count = seen_by(at.ann, at.id).replies.size
  tab.click("Rule out")
  saved_count = seen_by(at.ann, at.id).replies.size
  expect tab.count(css(".reply")) == saved_count
  saved_count == count
}

// Presses until the reply is saved, and returns how many presses were held.
fn times_held(at: Station, tab: BrowserTab, reloads: Bool = false) -> Int {
  for held in 0..3 {
    if not is_press_held(at, tab) { return held }
    if reloads { tab.reload() }
  }

  3
}

fn says(tab: BrowserTab, words: Str) -> Bool { tab.has_text(css(".composer"), words) }

// ## The record is corrected while a reply is being written

test "a reply is held once if the record is corrected while it's being written"
    with scenarios, test_tabs {
  play(() => {
    at = open_station()
    tab = at.bo.open_tab("/threads/{at.id}")
    write_reply(tab)
    correct_the_wing(at.ann, at.id)
    scenarios.wait(5s)
    expect is_press_held(at, tab) and says(tab, "has changed since")
    tab.click("Rule out")
    expect seen_by(at.ann, at.id).remaining == [least, willow]
  })
}

test "so is a draft that comes back after a reload, and it keeps what was entered"
    with scenarios, test_tabs {
  is_corrected = each(true, false)
  play(() => {
    at = open_station()
    tab = at.bo.open_tab("/threads/{at.id}")
    write_reply(tab)
    if is_corrected { correct_the_wing(at.ann, at.id) }

    tab.reload()
    expect is_press_held(at, tab) == is_corrected
    if is_corrected {
      expect says(tab, "The record was corrected")
      expect tab.is_checked("Alder Flycatcher") and tab.value("Going by") == "wing_length"
      expect tab.value("Your reason") == "Too short by 4 mm."
      tab.click("Rule out")
    }

    expect tab.texts(css(".reply .typed")) == ["Wing length. Too short by 4 mm."]
    expect seen_by(at.ann, at.id).remaining == [least, willow]
  })
}

test "a draft keeps a species or an age, and either one begins the reply"
    with scenarios, test_tabs {
  tick = each("Willow Flycatcher at any age", "HY, whatever the species")
  is_corrected_first = each(true, false)
  play(() => {
    var at = open_station()
    at.id = at.ann.send(Server.asking.ask(empid(), two_by_two))
    if is_corrected_first { correct_the_wing(at.ann, at.id) }
    tab = at.bo.open_tab("/threads/{at.id}")
    tab.click(tick)
    if not is_corrected_first { correct_the_wing(at.ann, at.id) }
    tab.reload()
    expect tab.is_checked(tick)

    give_a_reason(tab)
    expect times_held(at, tab) == if is_corrected_first { 0 } else { 1 }
    expect tab.texts(css(".excluded")) == [tick]
  })
}

test "a record that's saved with nothing changed holds no reply" with scenarios, test_tabs {
  play(() => {
    at = open_station()
    tab = at.bo.open_tab("/threads/{at.id}")
    write_reply(tab)
    asker = at.ann.open_tab("/threads/{at.id}")
    asker.click("Correct the record")
    asker.click("Save")
    scenarios.wait(5s)
    expect asker.count(css("dialog")) == 0 and seen_by(at.ann, at.id).events.is_empty()
    expect times_held(at, tab) == 0
  })
}

// ## A correction, at any point in a reply's life

// How the reply's page comes to have the correction.
type Route = live | interrupted(Interruption) | new_tab | during_a_remark

fn correct_during(at: Station, tab: BrowserTab, button: Str) {
  tab.set_network(:late_request(5s))
  tab.click(button)
  correct_the_wing(at.ann, at.id)
  tab.set_network(:ok)
  scenarios.wait(8s)
}

test "a reply is held just once if it was begun before a correction, and the next one isn't"
    with scenarios, test_tabs {
  set_time_limit(5m)
  route = each(
    [Route.live, :new_tab, :during_a_remark] + Interruption.all.map(it => Route.interrupted(it))
  )
  (first, reloads) = (each(Part.all), each(false, true))
  play(() => {
    at = open_station()
    var tab = at.bo.open_tab("/threads/{at.id}")
    fill_in(tab, first)
    if route is not :during_a_remark { correct_the_wing(at.ann, at.id) }
    match route {
      :live => scenarios.wait(5s)
      :interrupted(how) => interrupt(at, tab, how)
      :new_tab => {
        tab.close()
        tab = at.bo.open_tab("/threads/{at.id}")
      }
      :during_a_remark => {
        tab.click("Make a remark")
        tab.type("Your remark", "Odd.")
        correct_during(at, tab, "Add remark")
        tab.click("Rule something out")
      }
    }

    fill_in_all_but(tab, first)
    expect times_held(at, tab, reloads) == 1
    expect tab.texts(css(".reply .typed")).last() == "Wing length. Too short by 4 mm."
    expect tab.texts(css(".reply .excluded")).last() == "Alder Flycatcher"

    write_reply(tab, first: first)
    expect times_held(at, tab) == 0
  })
}

test "the server's refusal counts as that once, and a further correction holds it again"
    with scenarios, test_tabs {
  (reloads, is_corrected_again) = (each(false, true), each(false, true))
  play(() => {
    at = open_station()
    tab = at.bo.open_tab("/threads/{at.id}")
    write_reply(tab, first: :reason)
    correct_during(at, tab, "Rule out")
    expect says(tab, "just corrected")
    if is_corrected_again { correct_the_wing(at.ann, at.id) }
    interrupt(at, tab, if reloads { :reload } else { :others_reply })
    expect times_held(at, tab) == if is_corrected_again { 1 } else { 0 }
  })
}

test "a correction that's drawn just before a reply is begun holds it too"
    with scenarios, test_tabs {
  play(() => {
    at = open_station()
    tab = at.bo.open_tab("/threads/{at.id}")
    correct_the_wing(at.ann, at.id)
    scenarios.wait(5s)
    write_reply(tab, first: :reason)
    expect times_held(at, tab) == 1
  })
}

test "a reply that was begun on a page that only ever had the corrected record isn't held"
    with scenarios, test_tabs {
  how = each(Interruption.all)
  play(() => {
    at = open_station()
    correct_the_wing(at.ann, at.id)
    tab = at.bo.open_tab("/threads/{at.id}")
    fill_in(tab, :reason)
    interrupt(at, tab, how)
    fill_in_all_but(tab, :reason)
    expect times_held(at, tab) == 0
  })
}

test "nor is one that was erased and begun again" with scenarios, test_tabs {
  play(() => {
    at = open_station()
    tab = at.bo.open_tab("/threads/{at.id}")
    fill_in(tab, :reason)
    tab.type("Your reason", "")
    correct_the_wing(at.ann, at.id)
    tab.reload()
    write_reply(tab, first: :reason)
    expect times_held(at, tab) == 0
  })
}

// ## The list changes while a reply is being written

test "a further change to the list holds a reply again" with scenarios, test_tabs {
  play(() => {
    at = open_station()
    tab = at.bo.open_tab("/threads/{at.id}")
    write_reply(tab)
    at.ann.send(Server.amending.add_candidate(at.id, dusky))
    expect is_press_held(at, tab)

    dodo = Candidate { species: "Dodo" }
    at.cy.send(Server.amending.add_candidate(at.id, dodo))
    expect is_press_held(at, tab) and says(tab, "The candidates changed")
    expect times_held(at, tab) == 0
    expect seen_by(at.ann, at.id).remaining == [least, willow, dusky, dodo]
  })
}

test "a reply that was saved, though its answer was lost, isn't held for a later change"
    with scenarios, test_tabs {
  play(() => {
    at = open_station()
    tab = at.bo.open_tab("/threads/{at.id}")
    write_reply(tab)
    tab.set_network(:lost_reply(1))
    tab.click("Rule out")
    expect seen_by(at.ann, at.id).replies.size == 1 and tab.value("Your reason") != ""
    at.ann.send(Server.amending.add_candidate(at.id, dusky))
    scenarios.wait(20s)

    shown = seen_by(at.ann, at.id)
    expect shown.replies.size == 1 and shown.remaining == [least, willow, dusky]
    expect tab.count(css(".choices :checked")) == 0
    expect tab.value("Going by") == "" and tab.value("Your reason") == ""
    expect not says(tab, "The candidates changed")
  })
}

test "after a reload in the meantime, only the form asks whether it was saved"
    with scenarios, test_tabs {
  play(() => {
    at = open_station()
    tab = at.bo.open_tab("/threads/{at.id}")
    write_reply(tab)
    tab.set_network(:lost_reply(1))
    tab.click("Rule out")
    tab.reload()
    scenarios.wait(40s)
    expect tab.count(css(".reply")) == 1 and tab.value("Your reason") == ""
    expect says(tab, "This may already have been saved.")
    expect not tab.screen().contains("Your last change")
  })
}

test "a reply is held if a candidate is respelled, and the tick stays on it"
    with scenarios, test_tabs {
  (age, reloads) = (each(none, some(Age.hy)), each(false, true))
  play(() => {
    var at = open_station()
    (typo, mended) =
      (Candidate { species: "Bells Vireo", age }, Candidate { species: "Bell's Vireo", age })
    (warbling, last) =
      (Candidate { species: "Warbling Vireo" }, Candidate { species: "Philadelphia Vireo" })
    at.id = at.ann.send(Server.asking.ask(empid(), [typo, warbling, last]))
    tab = at.bo.open_tab("/threads/{at.id}")
    tab.click(typo.label())
    tab.click("Warbling Vireo")
    give_a_reason(tab)
    at.ann.send(Server.amending.remove_candidate(at.id, typo))
    scenarios.wait(5s)
    at.ann.send(Server.amending.add_candidate(at.id, mended))
    if reloads { tab.reload() } else { scenarios.wait(5s) }

    expect is_press_held(at, tab) and says(tab, "The candidates changed")
    expect tab.is_checked(mended.label()) and tab.is_checked("Warbling Vireo")
    expect tab.value("Your reason") == "Too short by 4 mm."
    tab.click("Rule out")
    expect seen_by(at.ann, at.id).remaining == [last]
  })
}

test "such a tick can be cleared under the new spelling" with scenarios, test_tabs {
  play(() => {
    at = open_station()
    at.ann.send(Server.amending.add_candidate(at.id, Candidate { species: "Bells Vireo" }))
    tab = at.bo.open_tab("/threads/{at.id}")
    tab.click("Bells Vireo")
    write_reply(tab)
    at.ann.send(Server.amending.remove_candidate(at.id, Candidate { species: "Bells Vireo" }))
    at.ann.send(Server.amending.add_candidate(at.id, Candidate { species: "Bell's Vireo" }))
    scenarios.wait(5s)
    expect is_press_held(at, tab) and says(tab, "The candidates changed")
    tab.click("Bell's Vireo")
    tab.click("Rule out")
    expect tab.texts(css(".excluded")) == ["Alder Flycatcher"]
  })
}

test "it doesn't stay on another age, and the reply then needs a new tick"
    with scenarios, test_tabs {
  play(() => {
    var at = open_station()
    young = Candidate { species: "Bells Vireo", age: :hy }
    others = [Candidate { species: "Warbling Vireo" }, Candidate { species: "Philadelphia Vireo" }]
    at.id = at.ann.send(Server.asking.ask(empid(), [young] + others))
    tab = at.bo.open_tab("/threads/{at.id}")
    tab.click("Bells Vireo (HY)")
    give_a_reason(tab)
    at.ann.send(Server.amending.remove_candidate(at.id, young))
    adult = Candidate { species: "Bell's Vireo", age: :ahy }
    at.ann.send(Server.amending.add_candidate(at.id, adult))

    expect is_press_held(at, tab) and says(tab, "The candidates changed")
    expect tab.count(css(".choices :checked")) == 0
    tab.click("Rule out")
    expect says(tab, "Tick at least one candidate, species or age to rule out.")
    expect seen_by(at.ann, at.id).replies.is_empty()
    expect tab.value("Your reason") == "Too short by 4 mm."
  })
}

test "one hold covers several changes and a correction, and a tick that isn't offered is dropped"
    with scenarios, test_tabs {
  play(() => {
    at = open_station()
    tab = at.bo.open_tab("/threads/{at.id}")
    tab.click("Willow Flycatcher")
    write_reply(tab)
    at.ann.send(Server.amending.remove_candidate(at.id, willow))
    at.ann.send(Server.amending.add_candidate(at.id, willow_hy))
    at.ann.send(Server.amending.add_candidate(at.id, willow_ahy))
    correct_the_wing(at.ann, at.id)
    tab.reload()

    expect is_press_held(at, tab) and says(tab, "The candidates changed")
    expect says(tab, "the record was corrected")
    expect tab.count(css(".choices :checked")) == 1 and tab.is_checked("Alder Flycatcher")
    tab.click("Willow Flycatcher at any age")
    tab.click("Rule out")
    expect seen_by(at.ann, at.id).remaining == [least]
  })
}

test "a reply doesn't count as checking a candidate that its author hasn't been told of"
    with scenarios, test_tabs {
  is_on_its_way = each(false, true)
  play(() => {
    Station { ann, bo, cy, .. } = open_station()
    (veery, hermit) = (Candidate { species: "Veery" }, Candidate { species: "Hermit Thrush" })
    dodo = Candidate { species: "Dodo" }
    id = ann.send(Server.asking.ask(empid(), [veery, hermit]))
    exclude(bo, id, [veery])
    tab = cy.open_tab("/threads/{id}")
    tab.click("Hermit Thrush")
    give_a_reason(tab)
    if is_on_its_way {
      tab.set_network(:late_request(5s))
      tab.click("Rule out")
    }

    ann.send(Server.amending.add_candidate(id, dodo))
    tab.set_network(:ok)
    scenarios.wait(8s)
    if not is_on_its_way { tab.click("Rule out") }
    expect seen_by(ann, id).remaining == [hermit, dodo]
    expect says(tab, "The candidates changed")

    tab.click("Rule out")
    identify(ann, id)
    expect seen_by(ann, id).status == :identified(dodo)
  })
}

test "its author's own candidate doesn't hold it, and nor does another's reply or remark"
    with scenarios, test_tabs {
  play(() => {
    Station { ann, bo, cy, id, .. } = open_station()
    tab = bo.open_tab("/threads/{id}")
    write_reply(tab)
    exclude(cy, id, [willow])
    ann.send(Server.remarks.add(id, "It didn't call."))
    scenarios.wait(5s)
    tab.click("Add a candidate")
    tab.type("Species", "Dusky Flycatcher")
    tab.press_in("Species", "enter")
    tab.click("Rule out")
    expect seen_by(ann, id).remaining == [least, dusky]
  })
}

// ## Anything that happens while a reply is being written

type Move =
  | asker_adds
  | asker_takes_off
  | asker_adds_and_takes_off
  | bander_adds
  | author_adds
  | correction
  | others_reply
  | remark

type Moves = List<Move> where it.size <= 3

// What the reply's page has of the moves when it's sent.
type Sight = all_live | all_by_reload | only_the_first | none_until_sent

// The thread lists these too, so that each move has one to take off.
fn spare(turn: Int) -> Candidate { Candidate { species: "Moa {turn}" } }

// Returns whether someone other than Bo has changed the list. Once there's a reply, Ann can't take
// anything off.
fn make(at: Station, move: Move, turn: Int) -> Bool {
  added = Candidate { species: "Dodo {turn}" }
  may_take_off = seen_by(at.ann, at.id).replies.is_empty()
  match move {
    :asker_adds => at.ann.send(Server.amending.add_candidate(at.id, added))
    :asker_takes_off | :asker_adds_and_takes_off if not may_take_off => return false
    :asker_takes_off => at.ann.send(Server.amending.remove_candidate(at.id, spare(turn)))
    :asker_adds_and_takes_off => {
      at.ann.send(Server.amending.add_candidate(at.id, added))
      at.ann.send(Server.amending.remove_candidate(at.id, added))
    }
    :bander_adds => at.cy.send(Server.amending.add_candidate(at.id, added))
    :author_adds => at.bo.send(Server.amending.add_candidate(at.id, added))
    :correction => correct_the_wing(at.ann, at.id)
    :others_reply => exclude(at.cy, at.id, [willow])
    :remark => at.ann.send(Server.remarks.add(at.id, "Odd."))
  }

  move is :asker_adds | :asker_takes_off | :asker_adds_and_takes_off | :bander_adds
}

fn expect_held_as_needed(moves: [Move], sight: Sight) {
  var at = open_station()
  at.id = at.ann.send(Server.asking.ask(empid(), [alder, willow, spare(0), spare(1), spare(2)]))
  tab = at.bo.open_tab("/threads/{at.id}")
  at.ann.send(Server.amending.add_candidate(at.id, least_hy))  // This is drawn before he begins.
  scenarios.wait(5s)
  write_reply(tab)
  if sight is :none_until_sent {
    tab.set_network(:late_request(5s))
    tab.click("Rule out")
  }

  // The page is already waiting for the next change, so this holds back only those after it.
  if sight is :only_the_first {
    tab.set_network(:late_reply(1m), only: "/_calls/live", optional: true)
  }

  var is_relisted = false
  for turn, move in moves {
    if make(at, move, turn) { is_relisted = true }
    scenarios.wait(200ms)
  }

  if sight is :all_by_reload { tab.reload() }
  if sight is :none_until_sent {
    tab.set_network(:ok)
    scenarios.wait(8s)
  } else {
    scenarios.wait(2s)
    tab.click("Rule out")
  }

  is_held = is_relisted or moves.has(:correction)
  expect seen_by(at.bo, at.id).replies.any(it => it.is_mine) == not is_held
  expect says(tab, "The candidates changed") == is_relisted
  expect says(tab, "corrected") == moves.has(:correction)
  expect tab.count(css(".candidates li")) == seen_by(at.bo, at.id).candidates.size
  if is_held { expect times_held(at, tab) == 0 }
  expect seen_by(at.bo, at.id).replies.filter(it => it.is_mine).map(it => it.excludes) == [[alder]]
}

test "a reply is held once, and told why, just if another changes its list or the record is corrected"
    with scenarios, test_tabs {
  set_time_limit(5m)
  moves = each(
    Move.all.map(it => List.filled(1, it))
      + [[:correction, :bander_adds], [:asker_takes_off, :correction], [:asker_adds, :bander_adds]]
  )
  sight = each(Sight.all)
  play(() => expect_held_as_needed(moves, sight))
}

test "that goes for any run of changes" (moves: Moves, sight: Sight) with scenarios, test_tabs {
  set_time_limit(5m)
  play(() => expect_held_as_needed(moves, sight))
}

// ## An earlier release's draft

// As the release at commit a5c88d1 stored it, with THREAD for the thread's id.
const draft_before_begun_at: [u8] = embed "draft_before_begun_at.json"

test "a draft that has no begun_at comes back, and is held if the record was ever corrected"
    with scenarios, test_tabs {
  (is_corrected, is_edited) = (each(false, true), each(false, true))
  play(() => {
    at = open_station()
    if is_corrected { correct_the_wing(at.ann, at.id) }
    tab = at.bo.open_tab("/")
    stored = draft_before_begun_at.utf8_lossy().replace("THREAD", at.id)
    tab.store(:unsent, "stet-draft/8784984e-74ad-40a6-891b-5b29bbe82635", stored)
    tab.visit("/threads/{at.id}")
    expect tab.is_checked("Willow Flycatcher") and tab.value("Your reason") == "Too short"
    if is_edited { tab.click("Alder Flycatcher") }
    expect times_held(at, tab) == if is_corrected { 1 } else { 0 }
    expect tab.texts(css(".reply .typed")) == ["Wing length. Too short"]
  })
}
