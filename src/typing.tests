// What a person has entered and not yet sent is still there after an interruption.
import test_tabs { BrowserTab, css }
import server/scenarios
import ./closing
import ./main { play }
import ./station { Station, open_station, outlook }

fn fill_in_a_bird(tab: BrowserTab) {
  tab.type("Title", "Dull thrush")
  tab.type("Wing chord (mm)", "96.5")
  tab.type("What you saw", "No eye ring to speak of.")
  for code in ["gcth", "bith"] {
    tab.type("Species", code)
    tab.press_in("Species", "enter")
  }

  tab.click("HY, hatch year")
}

fn expect_the_bird(tab: BrowserTab) {
  expect tab.value("Title") == "Dull thrush" and tab.value("Wing chord (mm)") == "96.5"
  expect tab.value("What you saw") == "No eye ring to speak of."
  expect tab.texts(css(".preview"))
    == ["2 candidates: Gray-cheeked Thrush (HY), Bicknell's Thrush (HY)"]
}

test "a trainee can look at the field notes while posting a bird" with scenarios, test_tabs {
  play(() => {
    tab = open_station().tom.open_tab("/new")
    fill_in_a_bird(tab)
    tab.click("Field notes")
    tab.back()
    expect_the_bird(tab)
  })
}

test "a bander's remark stays in its field when the thread closes" with scenarios, test_tabs {
  play(() => {
    Station { ann, bo, id, .. } = open_station()
    tab = bo.open_tab("/threads/{id}")
    tab.click("Make a remark")
    tab.type("Your remark", "Look at the primaries.")
    ann.send(Server.closing.give_up(outlook(ann, id), "Stuck."))
    scenarios.wait(5s)
    expect tab.value("Your remark") == "Look at the primaries."
  })
}
