// The asker changes a thread after its replies, so no bander has seen what it would close on.
import calls { Edit }
import test_tabs { BrowserTab, css }
import server/scenarios { TestClient }
import ../share/bird { Bird }
import ../share/candidate { Candidate }
import ./amending
import ./asking
import ./board
import ./closing
import ./main { play }
import ./people { id_of }
import ./photos { png }
import ./remarks
import ./samples { alder, empid, least, willow }
import ./station {
  Station, correct_the_wing, exclude, identify, open_station, outlook, seen_by, take_back,
}

fn post_two(who: TestClient) -> Text { who.send(Server.asking.ask(empid(), [least, willow])) }

fn is_waiting_for(who: TestClient, id: Str) -> Bool {
  who.send(Server.board.overview()).waiting.any(it => it.summary.id == id)
}

test "a trainee can't close a thread as a bird that they added after the last reply"
    with scenarios {
  play(() => {
    Station { ann, bo, hana, .. } = open_station()
    id = post_two(ann)
    exclude(bo, id, [least, willow])
    ann.send(Server.amending.add_candidate(id, alder))
    expect seen_by(ann, id).remaining == [alder]
    expect identify(ann, id) fails e and e.kind is :forbidden
    expect is_waiting_for(hana, id) and not is_waiting_for(ann, id)

    identify(hana, id)
    expect seen_by(ann, id).status == :identified(alder)
  })
}

test "they can if a bander added it" with scenarios {
  play(() => {
    Station { ann, bo, cy, .. } = open_station()
    id = post_two(ann)
    exclude(bo, id, [least, willow])
    cy.send(Server.amending.add_candidate(id, alder))
    identify(ann, id)
    expect seen_by(ann, id).status == :identified(alder)
  })
}

test "after a correction, a trainee's closing takes a newer reply that still stands"
    with scenarios {
  play(() => {
    Station { ann, bo, cy, hana, .. } = open_station()
    id = post_two(ann)
    exclude(bo, id, [willow])
    correct_the_wing(ann, id)
    expect identify(ann, id) fails e and e.kind is :forbidden
    exclude(cy, id, [willow])
    expect is_waiting_for(ann, id)
    take_back(cy, id, 1)
    expect identify(ann, id) fails e and e.kind is :forbidden

    hana.send(Server.people.set_role(id_of(hana, "ann"), :bander))
    identify(ann, id)
    expect seen_by(ann, id).status == :identified(least)
  })
}

test "a correction before the reply doesn't stop them, and nor does a later remark or photo"
    with scenarios {
  play(() => {
    Station { ann, bo, .. } = open_station()
    id = post_two(ann)
    correct_the_wing(ann, id)
    exclude(bo, id, [willow])
    ann.send(Server.remarks.add(id, "Thank you."))
    ann.send(Server.photos.add(id, png()))
    identify(ann, id)
    expect seen_by(ann, id).status == :identified(least)
  })
}

test "a trainee can still close an unchecked thread as unresolved" with scenarios {
  play(() => {
    Station { ann, bo, .. } = open_station()
    id = post_two(ann)
    exclude(bo, id, [willow])
    correct_the_wing(ann, id)
    ann.send(Server.closing.give_up(outlook(ann, id), "Stuck."))
    expect seen_by(ann, id).status == :unresolved
  })
}

// ## The screen

fn notice(tab: BrowserTab) -> Text { tab.texts(css(".unchecked")).join("") }

test "an unchecked thread tells everyone what changed, and only a head bander is offered its closing"
    with scenarios, test_tabs {
  play(() => {
    Station { ann, tom, bo, hana, .. } = open_station()
    id = post_two(ann)
    exclude(bo, id, [least, willow])
    ann.send(Server.amending.add_candidate(id, alder))
    for other in [copy ann, tom, bo] {
      tab = other.open_tab("/threads/{id}")
      expect tab.is_visible("Only Alder Flycatcher is left")
      expect notice(tab).starts_with("A candidate was added since the last reply")
      expect notice(tab).ends_with("it needs a further reply or a head bander.")
      expect not tab.screen().contains("Close as identified") and tab.count(css(".verdict p")) == 1
    }

    correct_the_wing(ann, id)
    office = hana.open_tab("/threads/{id}")
    expect notice(office).starts_with("The record was corrected and a candidate was added since")
    office.click("Close as identified")
    expect office.is_visible("Identified as Alder Flycatcher") and notice(office) == ""
  })
}

test "a trainee's open screen offers the closing only while they may make it"
    with scenarios, test_tabs {
  play(() => {
    Station { ann, bo, cy, hana, .. } = open_station()
    id = post_two(ann)
    exclude(bo, id, [willow])
    correct_the_wing(ann, id)
    tab = ann.open_tab("/threads/{id}")
    expect notice(tab).starts_with("The record was corrected since the last reply")
    expect not tab.is_visible("Close as identified")

    exclude(cy, id, [willow])
    scenarios.wait(5s)
    expect notice(tab) == "" and tab.is_visible("Close as identified")
    take_back(cy, id, 1)
    scenarios.wait(5s)
    expect notice(tab) != "" and not tab.is_visible("Close as identified")

    hana.send(Server.people.set_role(id_of(hana, "ann"), :bander))
    scenarios.wait(5s)
    tab.click("Close as identified")
    expect tab.is_visible("Identified as Least Flycatcher")
  })
}

// ## The field notes

const mark = "Written before the record was corrected"

test "the field notes mark a reply that was written before a correction, and not one after it"
    with scenarios, test_tabs {
  is_reply_first = each(true, false)
  play(() => {
    Station { ann, bo, hana, .. } = open_station()
    id = post_two(ann)
    if is_reply_first { exclude(bo, id, [willow]) }
    correct_the_wing(ann, id)
    if not is_reply_first { exclude(bo, id, [willow]) }
    identify(hana, id)
    tab = ann.open_tab("/notes")
    tab.click("Willow Flycatcher")
    expect tab.has_text(css(".lessons"), "bo ruled out Willow Flycatcher.")
    expect tab.is_visible(mark) == is_reply_first
  })
}

type Deed = reply | withdrawn_reply | correction | addition

test "whatever order they came in, a reply is marked in the field notes just as in its thread"
    with scenarios, test_tabs {
  set_time_limit(2m)
  deeds: List<Deed> = [:reply, each(Deed.all), each(Deed.all), each(Deed.all), :reply]
  play(() => {
    Station { ann, bo, hana, .. } = open_station()
    id = post_two(ann)
    var is_outdated = List<Bool>()  // for each standing reply
    for number, deed in deeds {
      shown = seen_by(bo, id)
      match deed {
        :reply | :withdrawn_reply => exclude(bo, id, shown.candidates[1..])
        :correction => {
          corrected = Bird { ..shown.bird, band_number: "{number}" }
          _ = ann.send(Server.amending.correct(id, Edit.of(shown.bird, corrected)))
          is_outdated.fill(true)
        }
        :addition =>
          ann.send(Server.amending.add_candidate(id, Candidate { species: "Warbler {number}" }))
      }

      if deed is :reply { is_outdated.push(false) }
      if deed is :withdrawn_reply { take_back(bo, id, shown.replies.size) }
    }

    identify(hana, id)
    for address in ["/threads/{id}", "/notes/species?name=Willow Flycatcher"] {
      cards = ann.open_tab(address).texts(css(".reply:not(.withdrawn)"))
      expect cards.map(it => it.contains(mark)) == is_outdated
    }
  })
}
