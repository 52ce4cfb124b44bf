import calls { Edit }
import test_tabs { BrowserTab, css }
import server/scenarios
import ../share/bird { Bird }
import ./amending
import ./main { play }
import ./samples { empid, least, willow }
import ./station { Station, exclude, open_station, seen_by }

fn write_reply(tab: BrowserTab) {
  tab.click("Alder Flycatcher")
  tab.type("Going by", "Wing length")
  tab.type("Your reason", "Too short by 4 mm.")
}

test "a bander sees what a reply would leave, and it's saved once" with scenarios, test_tabs {
  play(() => {
    Station { ann, bo, cy, id, .. } = open_station()
    exclude(cy, id, [willow])
    tab = bo.open_tab("/threads/{id}")
    tab.click("Willow Flycatcher")
    expect tab.texts(css(".preview")) == ["This backs up an earlier reply."]
    write_reply(tab)
    expect tab.texts(css(".preview")) == ["This would leave Least Flycatcher."]
    tab.click("Least Flycatcher")
    expect tab.texts(css(".preview")) == ["This would leave nothing."]
    tab.click("Least Flycatcher")

    tab.set_network(:lost_reply(1))
    tab.click("Rule out")
    scenarios.wait(20s)
    expect seen_by(ann, id).replies.size == 2 and seen_by(ann, id).remaining == [least]
    expect tab.texts(css("#reply-2 .excluded")) == ["Willow Flycatcher", "Alder Flycatcher"]
    expect tab.texts(css("#reply-2 .typed")) == ["Wing length. Too short by 4 mm."]
    expect not tab.is_checked("Alder Flycatcher") and tab.value("Your reason") == ""
  })
}

test "a reply is held once if the record is corrected while it's being written"
    with scenarios, test_tabs {
  play(() => {
    Station { ann, bo, id, .. } = open_station()
    tab = bo.open_tab("/threads/{id}")
    write_reply(tab)
    _ = ann.send(Server.amending.correct(id, Edit.of(empid(), Bird { ..empid(), wing: 72.5 })))
    scenarios.wait(5s)
    tab.click("Rule out")
    expect seen_by(ann, id).replies.is_empty() and tab.has_text(css("body"), "has changed since")
    tab.click("Rule out")
    expect seen_by(ann, id).remaining == [least, willow]
  })
}

test "so is a draft that comes back after a reload, and it keeps what was entered"
    with scenarios, test_tabs {
  is_corrected = each(true, false)
  play(() => {
    Station { ann, bo, id, .. } = open_station()
    tab = bo.open_tab("/threads/{id}")
    write_reply(tab)
    if is_corrected {
      _ = ann.send(Server.amending.correct(id, Edit.of(empid(), Bird { ..empid(), wing: 72.5 })))
    }

    tab.reload()
    tab.click("Rule out")
    if is_corrected {
      expect seen_by(ann, id).replies.is_empty()
      expect tab.has_text(css(".composer"), "The record was corrected")
      expect tab.is_checked("Alder Flycatcher") and tab.value("Going by") == "wing_length"
      expect tab.value("Your reason") == "Too short by 4 mm."
      tab.click("Rule out")
    }

    expect tab.texts(css(".reply .typed")) == ["Wing length. Too short by 4 mm."]
    expect seen_by(ann, id).remaining == [least, willow]
  })
}

test "a trainee can only make a remark, and remove it" with scenarios, test_tabs {
  play(() => {
    Station { tom, id, .. } = open_station()
    tab = tom.open_tab("/threads/{id}")
    expect not tab.is_visible("Rule out")
    tab.type("Your remark", "Was it calling?")
    tab.click("Add remark")
    expect tab.texts(css(".remark .typed")) == ["Was it calling?"]
    tab.click("Remove tom's remark")
    tab.click("Remove it")
    expect tab.texts(css(".what")) == ["tom made a remark that has been removed"]
  })
}
