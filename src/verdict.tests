import test_tabs { css }
import server/scenarios
import ./main { play }
import ./samples { alder, least, willow }
import ./station { Station, exclude, open_station, seen_by, take_back }

test "the asker closes a thread with one left, and a bander reopens it" with scenarios, test_tabs {
  play(() => {
    Station { ann, bo, id, .. } = open_station()
    exclude(bo, id, [least, alder])
    (asker, bander) = (ann.open_tab("/threads/{id}"), bo.open_tab("/threads/{id}"))
    expect bander.is_visible("Only Willow Flycatcher is left")
    expect not bander.is_visible("Close as identified")

    asker.click("Close as identified")
    scenarios.wait(5s)
    expect bander.is_visible("Identified as Willow Flycatcher")
    expect not bander.is_visible("Rule out") and not bander.is_visible("Withdraw reply 1")

    bander.click("Reopen")
    bander.type("What needs another look", "I misread the wing.")
    bander.click("Reopen thread")
    expect bander.texts(css(".what"))
      == ["ann closed this as Willow Flycatcher", "bo reopened this"]
    expect bander.is_visible("Withdraw reply 1") and bander.count(css("dialog")) == 0
  })
}

test "a closing that's overtaken by a withdrawal is refused, with the reason"
    with scenarios, test_tabs {
  play(() => {
    Station { ann, bo, id, .. } = open_station()
    exclude(bo, id, [willow, alder])
    tab = ann.open_tab("/threads/{id}")
    tab.set_network(:late_request(5s))
    tab.click("Close as identified")
    take_back(bo, id, 0)
    tab.set_network(:ok)
    scenarios.wait(8s)
    expect tab.has_text(css("body"), "3 candidates remain, so this can't be closed as identified.")
    expect seen_by(ann, id).status == :open
  })
}

test "the head bander closes a thread as unresolved" with scenarios, test_tabs {
  play(() => {
    Station { hana, id, .. } = open_station()
    tab = hana.open_tab("/threads/{id}")
    expect not tab.is_visible("Correct the record")
    tab.click("More")
    tab.click("Close as unresolved")
    tab.type("Why it can't be settled", "It didn't call.")
    tab.click("Close thread")
    expect tab.is_visible("Closed as unresolved") and tab.is_visible("It didn't call.")
  })
}

test "the asker corrects the record, changes the list, and deletes the thread"
    with scenarios, test_tabs {
  play(() => {
    Station { ann, id, .. } = open_station()
    tab = ann.open_tab("/threads/{id}")
    tab.click("Correct the record")
    tab.type("Wing chord (mm)", "65.2")
    tab.click("Save")
    expect tab.texts(css(".changes > p")) == ["Wing: 62.5 mm → 65.2 mm"]

    tab.click("Take off Willow Flycatcher")
    tab.click("Add a candidate")
    tab.type("Species", "ybfl")
    tab.type("Age", "HY, hatch year")
    tab.click("Add")
    expect tab.texts(css(".remains strong"))
      == ["Least Flycatcher", "Alder Flycatcher", "Yellow-bellied Flycatcher (HY)"]

    tab.click("More")
    tab.click("Delete thread")
    tab.click("Delete")
    expect tab.address() == "/" and seen_by(ann, id) fails _
  })
}
