// What a person has entered and not yet sent is still there after an interruption.
import test_tabs { BrowserTab, css }
import server/scenarios
import ../share/candidate { Candidate }
import ./amending
import ./asking
import ./closing
import ./main { play }
import ./remarks
import ./samples { alder, empid, least_ahy, least_hy, willow }
import ./station { Station, contents, correct_the_wing, exclude, open_station, outlook, seen_by }

fn fill_in_a_bird(tab: BrowserTab) {
  tab.type("Title", "Dull thrush")
  tab.type("Wing chord (mm)", "96.5")
  tab.type("What you saw", "No eye ring to speak of.")
  for code in ["gcth", "bith"] {
    tab.type("Species", code)
    tab.press_in("Species", "enter")
  }

  tab.click("HY, hatch year")
}

fn expect_the_bird(tab: BrowserTab) {
  expect tab.value("Title") == "Dull thrush" and tab.value("Wing chord (mm)") == "96.5"
  expect tab.value("What you saw") == "No eye ring to speak of."
  expect tab.texts(css(".preview"))
    == ["2 candidates: Gray-cheeked Thrush (HY), Bicknell's Thrush (HY)"]
}

test "a trainee can look at the field notes while posting a bird" with scenarios, test_tabs {
  play(() => {
    tab = open_station().tom.open_tab("/new")
    fill_in_a_bird(tab)
    tab.click("Field notes")
    tab.back()
    expect_the_bird(tab)
  })
}

test "a bander's remark stays in its field when the thread closes" with scenarios, test_tabs {
  play(() => {
    Station { ann, bo, id, .. } = open_station()
    tab = bo.open_tab("/threads/{id}")
    tab.click("Make a remark")
    tab.type("Your remark", "Look at the primaries.")
    ann.send(Server.closing.give_up(outlook(ann, id), "Stuck."))
    scenarios.wait(5s)
    expect tab.value("Your remark") == "Look at the primaries."
  })
}

test "a reply whose thread is closed or deleted can still be read" with scenarios, test_tabs {
  play(() => {
    Station { ann, bo, id, .. } = open_station()
    tab = bo.open_tab("/threads/{id}")
    tab.type("Your reason", "Too short by 4 mm.")
    ann.send(
      each(
        Server.closing.give_up(outlook(ann, id), "Stuck."),
        Server.amending.delete(contents(ann, id)),
      )
    )
    scenarios.wait(5s)
    expect tab.has_text(css(".unsent"), "Too short by 4 mm.")
  })
}

// ## Every long form, against every interruption

type Interruption = reload | back | others_reply | closed_and_reopened

fn interrupt(at: Station, tab: BrowserTab, how: Interruption) {
  match how {
    :reload => tab.reload()
    :back => {
      tab.click("Field notes")
      tab.back()
    }
    :others_reply => exclude(at.cy, at.id, [willow])
    :closed_and_reopened => {
      at.ann.send(Server.closing.give_up(outlook(at.ann, at.id), "Stuck."))
      scenarios.wait(5s)
      at.ann.send(Server.closing.reopen(outlook(at.ann, at.id), "Again."))
    }
  }

  scenarios.wait(5s)
}

test "all of a new bird is kept until it's posted or canceled, and no longer"
    with scenarios, test_tabs {
  (how, ending) = (each(Interruption.all), each("Post", "Cancel"))
  play(() => {
    at = open_station()
    tab = at.tom.open_tab("/new")
    fill_in_a_bird(tab)
    interrupt(at, tab, how)
    expect_the_bird(tab)

    tab.click(ending)
    expect tab.count(css(".remains")) == if ending == "Post" { 2 } else { 0 }
    tab.visit("/new")
    expect tab.value("Title") == "" and not tab.is_checked("HY, hatch year")
    expect not tab.screen().contains("Thrush")
  })
}

test "so are a reply and a remark, whichever of them is showing" with scenarios, test_tabs {
  how = each(Interruption.all)
  play(() => {
    at = open_station()
    tab = at.bo.open_tab("/threads/{at.id}")
    tab.click("Alder Flycatcher")
    tab.type("Going by", "Wing length")
    tab.type("Your reason", "Too short by 4 mm.")
    tab.click("Make a remark")
    tab.type("Your remark", "Look at the primaries.")
    interrupt(at, tab, how)

    tab.click("Make a remark")
    tab.click("Add remark")
    expect tab.texts(css(".remark .typed")) == ["Look at the primaries."]
    tab.click("Rule something out")
    tab.click("Rule out")
    expect tab.texts(css(".reply .typed")).last() == "Wing length. Too short by 4 mm."
    expect tab.texts(css(".reply .excluded")).last() == "Alder Flycatcher"

    tab.reload()
    expect tab.value("Your reason") == "" and not tab.is_checked("Alder Flycatcher")
    tab.click("Make a remark")
    expect tab.value("Your remark") == ""
  })
}

// ## A correction, at any point in a reply's life

// How the reply's page comes to have the correction.
type Route = live | interrupted(Interruption) | new_tab | during_a_remark

fn begin_a_reply(tab: BrowserTab, first: Str) {
  match first {
    "tick" => tab.click("Alder Flycatcher")
    "evidence" => tab.type("Going by", "Wing length")
    else => tab.type("Your reason", "Too short.")
  }
}

fn finish_the_reply(tab: BrowserTab, first: Str) {
  for part in ["tick", "evidence", "reason"] {
    if part != first { begin_a_reply(tab, part) }
  }
}

// Returns how many presses saved nothing.
fn times_held(at: Station, tab: BrowserTab, reloads: Bool = false) -> Int {
  count = seen_by(at.ann, at.id).replies.size
  for held in 0..3 {
    tab.click("Rule out")
    if seen_by(at.ann, at.id).replies.size > count { return held }
    if reloads { tab.reload() }
  }

  3
}

fn correct_during(at: Station, tab: BrowserTab, button: Str) {
  tab.set_network(:late_request(5s))
  tab.click(button)
  correct_the_wing(at.ann, at.id)
  tab.set_network(:ok)
  scenarios.wait(8s)
}

test "a reply is held just once if it was begun before a correction, and the next one isn't"
    with scenarios, test_tabs {
  set_time_limit(5m)
  route = each(
    [Route.live, :new_tab, :during_a_remark] + Interruption.all.map(it => Route.interrupted(it))
  )
  (first, reloads) = (each("tick", "evidence", "reason"), each(false, true))
  play(() => {
    at = open_station()
    var tab = at.bo.open_tab("/threads/{at.id}")
    begin_a_reply(tab, first)
    if route is not :during_a_remark { correct_the_wing(at.ann, at.id) }
    match route {
      :live => scenarios.wait(5s)
      :interrupted(how) => interrupt(at, tab, how)
      :new_tab => {
        tab.close()
        tab = at.bo.open_tab("/threads/{at.id}")
      }
      :during_a_remark => {
        tab.click("Make a remark")
        tab.type("Your remark", "Odd.")
        correct_during(at, tab, "Add remark")
        tab.click("Rule something out")
      }
    }

    finish_the_reply(tab, first)
    expect times_held(at, tab, reloads) == 1
    expect tab.texts(css(".reply .typed")).last() == "Wing length. Too short."
    expect tab.texts(css(".reply .excluded")).last() == "Alder Flycatcher"

    begin_a_reply(tab, first)
    finish_the_reply(tab, first)
    expect times_held(at, tab) == 0
  })
}

test "the server's refusal counts as that once, and a further correction holds it again"
    with scenarios, test_tabs {
  (reloads, is_corrected_again) = (each(false, true), each(false, true))
  play(() => {
    at = open_station()
    tab = at.bo.open_tab("/threads/{at.id}")
    begin_a_reply(tab, "reason")
    finish_the_reply(tab, "reason")
    correct_during(at, tab, "Rule out")
    expect tab.has_text(css(".composer"), "just corrected")
    if is_corrected_again { correct_the_wing(at.ann, at.id) }
    interrupt(at, tab, if reloads { :reload } else { :others_reply })
    expect times_held(at, tab) == if is_corrected_again { 1 } else { 0 }
  })
}

test "a correction that's drawn just before a reply is begun holds it too"
    with scenarios, test_tabs {
  play(() => {
    at = open_station()
    tab = at.bo.open_tab("/threads/{at.id}")
    correct_the_wing(at.ann, at.id)
    scenarios.wait(5s)
    begin_a_reply(tab, "reason")
    finish_the_reply(tab, "reason")
    expect times_held(at, tab) == 1
  })
}

test "a reply that was begun on a page that only ever had the corrected record isn't held"
    with scenarios, test_tabs {
  how = each(Interruption.all)
  play(() => {
    at = open_station()
    correct_the_wing(at.ann, at.id)
    tab = at.bo.open_tab("/threads/{at.id}")
    begin_a_reply(tab, "reason")
    interrupt(at, tab, how)
    finish_the_reply(tab, "reason")
    expect times_held(at, tab) == 0
  })
}

test "nor is one that was erased and begun again" with scenarios, test_tabs {
  play(() => {
    at = open_station()
    tab = at.bo.open_tab("/threads/{at.id}")
    begin_a_reply(tab, "reason")
    tab.type("Your reason", "")
    correct_the_wing(at.ann, at.id)
    tab.reload()
    begin_a_reply(tab, "reason")
    finish_the_reply(tab, "reason")
    expect times_held(at, tab) == 0
  })
}

// ## Anything that happens while a reply is being written

type Move =
  | asker_adds
  | asker_takes_off
  | asker_adds_and_takes_off
  | bander_adds
  | author_adds
  | correction
  | others_reply
  | remark

type Moves = List<Move> where it.size <= 3

// What the reply's page has of the moves when it's sent.
type Sight = all_live | all_by_reload | only_the_first | none_until_sent

// The thread lists these too, so that each move has one to take off.
fn spare(turn: Int) -> Candidate { Candidate { species: "Moa {turn}" } }

// Returns whether someone other than Bo has changed the list. Once there's a reply, Ann can't take
// anything off.
fn make(at: Station, move: Move, turn: Int) -> Bool {
  added = Candidate { species: "Dodo {turn}" }
  may_take_off = seen_by(at.ann, at.id).replies.is_empty()
  match move {
    :asker_adds => at.ann.send(Server.amending.add_candidate(at.id, added))
    :asker_takes_off | :asker_adds_and_takes_off if not may_take_off => return false
    :asker_takes_off => at.ann.send(Server.amending.remove_candidate(at.id, spare(turn)))
    :asker_adds_and_takes_off => {
      at.ann.send(Server.amending.add_candidate(at.id, added))
      at.ann.send(Server.amending.remove_candidate(at.id, added))
    }
    :bander_adds => at.cy.send(Server.amending.add_candidate(at.id, added))
    :author_adds => at.bo.send(Server.amending.add_candidate(at.id, added))
    :correction => correct_the_wing(at.ann, at.id)
    :others_reply => exclude(at.cy, at.id, [willow])
    :remark => at.ann.send(Server.remarks.add(at.id, "Odd."))
  }

  move is :asker_adds | :asker_takes_off | :asker_adds_and_takes_off | :bander_adds
}

fn expect_held_as_needed(moves: [Move], sight: Sight) {
  var at = open_station()
  at.id = at.ann.send(Server.asking.ask(empid(), [alder, willow, spare(0), spare(1), spare(2)]))
  tab = at.bo.open_tab("/threads/{at.id}")
  at.ann.send(Server.amending.add_candidate(at.id, least_hy))  // This is drawn before he begins.
  scenarios.wait(5s)
  begin_a_reply(tab, "tick")
  finish_the_reply(tab, "tick")
  if sight is :none_until_sent {
    tab.set_network(:late_request(5s))
    tab.click("Rule out")
  }

  // The page is already waiting for the next change, so this holds back only those after it.
  if sight is :only_the_first {
    tab.set_network(:late_reply(1m), only: "/_calls/live", optional: true)
  }

  var is_relisted = false
  for turn, move in moves {
    if make(at, move, turn) { is_relisted = true }
    scenarios.wait(200ms)
  }

  if sight is :all_by_reload { tab.reload() }
  if sight is :none_until_sent {
    tab.set_network(:ok)
    scenarios.wait(8s)
  } else {
    scenarios.wait(2s)
    tab.click("Rule out")
  }

  is_held = is_relisted or moves.has(:correction)
  expect seen_by(at.bo, at.id).replies.any(it => it.is_mine) == not is_held
  expect tab.has_text(css(".composer"), "The candidates changed") == is_relisted
  expect tab.has_text(css(".composer"), "corrected") == moves.has(:correction)
  expect tab.count(css(".candidates li")) == seen_by(at.bo, at.id).candidates.size
  if is_held { expect times_held(at, tab) == 0 }
  expect seen_by(at.bo, at.id).replies.filter(it => it.is_mine).map(it => it.excludes) == [[alder]]
}

test "a reply is held once, and told why, just if another changes its list or the record is corrected"
    with scenarios, test_tabs {
  set_time_limit(5m)
  moves = each(
    Move.all.map(it => List.filled(1, it))
      + [[:correction, :bander_adds], [:asker_takes_off, :correction], [:asker_adds, :bander_adds]]
  )
  sight = each(Sight.all)
  play(() => expect_held_as_needed(moves, sight))
}

test "that goes for any run of changes" (moves: Moves, sight: Sight) with scenarios, test_tabs {
  set_time_limit(5m)
  play(() => expect_held_as_needed(moves, sight))
}

// ## Earlier releases' drafts

// As the release at commit a5c88d1 stored it, with THREAD for the thread's id.
const earlier_draft: [u8] = embed "earlier_draft.json"

test "a draft from an earlier release comes back, and is held if the record was ever corrected"
    with scenarios, test_tabs {
  (is_corrected, is_edited) = (each(false, true), each(false, true))
  play(() => {
    at = open_station()
    if is_corrected { correct_the_wing(at.ann, at.id) }
    tab = at.bo.open_tab("/")
    stored = earlier_draft.utf8_lossy().replace("THREAD", at.id)
    tab.store(:unsent, "stet-draft/8784984e-74ad-40a6-891b-5b29bbe82635", stored)
    tab.visit("/threads/{at.id}")
    expect tab.is_checked("Willow Flycatcher") and tab.value("Your reason") == "Too short"
    if is_edited { tab.click("Alder Flycatcher") }
    expect times_held(at, tab) == if is_corrected { 1 } else { 0 }
    expect tab.texts(css(".reply .typed")) == ["Wing length. Too short"]
  })
}

// As the release at commit 4bc0750 stored it.
const draft_before_rulings: [u8] = embed "draft_before_rulings.json"

test "a draft from before there were rulings comes back with its ticks" with scenarios, test_tabs {
  play(() => {
    Station { ann, bo, .. } = open_station()
    id = ann.send(Server.asking.ask(empid(), [least_hy, least_ahy, willow]))
    tab = bo.open_tab("/")
    stored = draft_before_rulings.utf8_lossy().replace("THREAD", id)
    tab.store(:unsent, "stet-draft/52c57baa-4e96-4337-bbae-861cb1934391", stored)
    tab.visit("/threads/{id}")
    expect tab.is_checked("Least Flycatcher (HY)") and tab.is_checked("Willow Flycatcher")
    expect tab.texts(css(".preview")) == ["This would leave Least Flycatcher (AHY)."]
    tab.click("Rule out")
    expect seen_by(ann, id).remaining == [least_ahy]
  })
}
