// A person decides from a screen, and the thread changes before their decision is saved.
import test_tabs { BrowserTab, css }
import server/scenarios
import ./amending
import ./asking
import ./main { play }
import ./photos { png }
import ./remarks
import ./samples { alder, dusky, empid, least_ahy, least_hy, willow }
import ./station { Station, correct_the_wing, exclude, open_station, seen_by }

test "a bird isn't identified on a record that was corrected after its closer read it"
    with scenarios, test_tabs {
  play(() => {
    at = open_station()
    exclude(at.bo, at.id, [willow, alder], evidence: :wing_length)
    tab = at.hana.open_tab("/threads/{at.id}")
    correct_the_wing(at.ann, at.id)
    scenarios.wait(5s)
    tab.click("Close as identified")
    expect seen_by(at.ann, at.id).status == :open
    tab.click("Close as identified")
    expect seen_by(at.ann, at.id).status is :identified(_)
  })
}

test "a thread isn't deleted with a photo and a remark that came after it was shown"
    with scenarios, test_tabs {
  play(() => {
    Station { ann, bo, hana, id, .. } = open_station()
    tab = hana.open_tab("/threads/{id}")
    tab.click("More")
    tab.click("Delete thread")
    ann.send(Server.photos.add(id, png()))
    bo.send(Server.remarks.add(id, "That photo settles it."))
    scenarios.wait(5s)
    tab.click("Delete")
    expect seen_by(ann, id) succeeds
    expect tab.has_text(css("body"), "has changed since")
  })
}

// ## Every decision, against every change

type Decision = identify | settle_species | give_up | set_aside | delete
type Change = nothing | correction | new_candidate | photo | remark

// A decision rests on the record and on what remains. A deletion takes everything, so it rests on
// everything.
table is_held(decision: Decision, change: Change) -> Bool {
  _       | :nothing                      => false
  _       | :correction or :new_candidate => true
  :delete | _                             => true
  _       | :photo or :remark             => false
}

fn station_for(decision: Decision) -> Station {
  var at = open_station()
  if decision is :settle_species {
    at.id = at.ann.send(Server.asking.ask(empid(), [least_hy, least_ahy, willow, alder]))
  }

  if decision is not :delete { exclude(at.bo, at.id, [willow, alder]) }
  at
}

// Goes up to the last press, and returns the button for that.
fn prepare(tab: BrowserTab, decision: Decision) -> Text {
  match decision {
    :identify => "Close as identified"
    :settle_species => "Close as species only"
    :give_up => {
      tab.click("More")
      tab.click("Close as unresolved")
      tab.type("Why it can't be settled", "Stuck.")
      "Close thread"
    }
    :set_aside => {
      tab.click("Set aside reply 1")
      tab.type("Tell bo why", "The wing fits.")
      "Set aside"
    }
    :delete => {
      tab.click("More")
      tab.click("Delete thread")
      "Delete"
    }
  }
}

fn make(at: Station, change: Change) {
  match change {
    :nothing => {}
    :correction => correct_the_wing(at.ann, at.id)
    :new_candidate => at.cy.send(Server.amending.add_candidate(at.id, dusky))
    :photo => at.ann.send(Server.photos.add(at.id, png()))
    :remark => at.tom.send(Server.remarks.add(at.id, "Odd."))
  }
}

fn was_saved(at: Station) -> Bool {
  shown = seen_by(at.ann, at.id) catch error { return error.kind is :not_found }
  shown.events.any(it => it.actor == "hana")
}

test "a decision that's on its way is refused just when what it rests on changes"
    with scenarios, test_tabs {
  set_time_limit(2m)
  (decision, change) = (each(Decision.all), each(Change.all))
  play(() => {
    at = station_for(decision)
    tab = at.hana.open_tab("/threads/{at.id}")
    button = prepare(tab, decision)
    tab.set_network(:late_request(5s))
    tab.click(button)
    make(at, change)
    tab.set_network(:ok)
    scenarios.wait(8s)
    expect was_saved(at) == not is_held(decision, change)
  })
}

test "one that's made after the change has been drawn is held once, and then goes through"
    with scenarios, test_tabs {
  decision = each(Decision.all)
  play(() => {
    at = station_for(decision)
    tab = at.hana.open_tab("/threads/{at.id}")
    button = prepare(tab, decision)
    make(at, :correction)
    scenarios.wait(5s)
    tab.click(button)
    expect not was_saved(at)

    // A confirmation closes when it's answered.
    tab.click(if decision is :delete { prepare(tab, decision) } else { button })
    expect was_saved(at)
  })
}
