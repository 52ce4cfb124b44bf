// What a person has entered and not yet sent is still there after an interruption.
import test_tabs { BrowserTab, css }
import server/scenarios
import ./amending
import ./asking
import ./closing
import ./composer { write_reply }
import ./main { play }
import ./samples { empid, least_ahy, least_hy, willow }
import ./station { Station, contents, exclude, open_station, outlook, seen_by }

fn fill_in_a_bird(tab: BrowserTab) {
  tab.type("Title", "Dull thrush")
  tab.type("Wing chord (mm)", "96.5")
  tab.type("What you saw", "No eye ring to speak of.")
  for code in ["gcth", "bith"] {
    tab.type("Species", code)
    tab.press_in("Species", "enter")
  }

  tab.click("HY, hatch year")
}

fn expect_the_bird(tab: BrowserTab) {
  expect tab.value("Title") == "Dull thrush" and tab.value("Wing chord (mm)") == "96.5"
  expect tab.value("What you saw") == "No eye ring to speak of."
  expect tab.texts(css(".preview"))
    == ["2 candidates: Gray-cheeked Thrush (HY), Bicknell's Thrush (HY)"]
}

test "a trainee can look at the field notes while posting a bird" with scenarios, test_tabs {
  play(() => {
    tab = open_station().tom.open_tab("/new")
    fill_in_a_bird(tab)
    tab.click("Field notes")
    tab.back()
    expect_the_bird(tab)
  })
}

test "a bander's remark stays in its field when the thread closes" with scenarios, test_tabs {
  play(() => {
    Station { ann, bo, id, .. } = open_station()
    tab = bo.open_tab("/threads/{id}")
    tab.click("Make a remark")
    tab.type("Your remark", "Look at the primaries.")
    ann.send(Server.closing.give_up(outlook(ann, id), "Stuck."))
    scenarios.wait(5s)
    expect tab.value("Your remark") == "Look at the primaries."
  })
}

test "a reply whose thread is closed or deleted can still be read" with scenarios, test_tabs {
  play(() => {
    Station { ann, bo, id, .. } = open_station()
    tab = bo.open_tab("/threads/{id}")
    tab.type("Your reason", "Too short by 4 mm.")
    ann.send(
      each(
        Server.closing.give_up(outlook(ann, id), "Stuck."),
        Server.amending.delete(contents(ann, id)),
      )
    )
    scenarios.wait(5s)
    expect tab.has_text(css(".unsent"), "Too short by 4 mm.")
  })
}

// ## Every long form, against every interruption

pub type Interruption = reload | back | others_reply | closed_and_reopened

pub fn interrupt(at: Station, tab: BrowserTab, how: Interruption) {
  match how {
    :reload => tab.reload()
    :back => {
      tab.click("Field notes")
      tab.back()
    }
    :others_reply => exclude(at.cy, at.id, [willow])
    :closed_and_reopened => {
      at.ann.send(Server.closing.give_up(outlook(at.ann, at.id), "Stuck."))
      scenarios.wait(5s)
      at.ann.send(Server.closing.reopen(outlook(at.ann, at.id), "Again."))
    }
  }

  scenarios.wait(5s)
}

test "all of a new bird is kept until it's posted or canceled, and no longer"
    with scenarios, test_tabs {
  (how, ending) = (each(Interruption.all), each("Post", "Cancel"))
  play(() => {
    at = open_station()
    tab = at.tom.open_tab("/new")
    fill_in_a_bird(tab)
    interrupt(at, tab, how)
    expect_the_bird(tab)

    tab.click(ending)
    expect tab.count(css(".remains")) == if ending == "Post" { 2 } else { 0 }
    tab.visit("/new")
    expect tab.value("Title") == "" and not tab.is_checked("HY, hatch year")
    expect not tab.screen().contains("Thrush")
  })
}

test "so are a reply and a remark, whichever of them is showing" with scenarios, test_tabs {
  how = each(Interruption.all)
  play(() => {
    at = open_station()
    tab = at.bo.open_tab("/threads/{at.id}")
    write_reply(tab)
    tab.click("Make a remark")
    tab.type("Your remark", "Look at the primaries.")
    interrupt(at, tab, how)

    tab.click("Make a remark")
    tab.click("Add remark")
    expect tab.texts(css(".remark .typed")) == ["Look at the primaries."]
    tab.click("Rule something out")
    tab.click("Rule out")
    expect tab.texts(css(".reply .typed")).last() == "Wing length. Too short by 4 mm."
    expect tab.texts(css(".reply .excluded")).last() == "Alder Flycatcher"

    tab.reload()
    expect tab.value("Your reason") == "" and not tab.is_checked("Alder Flycatcher")
    tab.click("Make a remark")
    expect tab.value("Your remark") == ""
  })
}

// ## An earlier release's draft

// As the release at commit 4bc0750 stored it, with THREAD for the thread's id.
const draft_before_rulings: [u8] = embed "draft_before_rulings.json"

test "a draft from before there were rulings comes back with its ticks" with scenarios, test_tabs {
  play(() => {
    Station { ann, bo, .. } = open_station()
    id = ann.send(Server.asking.ask(empid(), [least_hy, least_ahy, willow]))
    tab = bo.open_tab("/")
    stored = draft_before_rulings.utf8_lossy().replace("THREAD", id)
    tab.store(:unsent, "stet-draft/52c57baa-4e96-4337-bbae-861cb1934391", stored)
    tab.visit("/threads/{id}")
    expect tab.is_checked("Least Flycatcher (HY)") and tab.is_checked("Willow Flycatcher")
    expect tab.texts(css(".preview")) == ["This would leave Least Flycatcher (AHY)."]
    tab.click("Rule out")
    expect seen_by(ann, id).remaining == [least_ahy]
  })
}
