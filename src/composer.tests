import test_tabs { BrowserTab, css }
import server/scenarios
import ../share/candidate { Age, Candidate }
import ./amending
import ./asking
import ./main { play }
import ./remarks
import ./samples {
  any_willow, dusky, empid, least, least_hy, two_by_two, willow, willow_ahy, willow_hy,
}
import ./station { Station, correct_the_wing, exclude, identify, open_station, rule, seen_by }

fn give_a_reason(tab: BrowserTab) {
  tab.type("Going by", "Wing length")
  tab.type("Your reason", "Too short by 4 mm.")
}

fn write_reply(tab: BrowserTab) {
  tab.click("Alder Flycatcher")
  give_a_reason(tab)
}

test "a bander sees what a reply would leave, and it's saved once" with scenarios, test_tabs {
  play(() => {
    Station { ann, bo, cy, id, .. } = open_station()
    exclude(cy, id, [willow])
    tab = bo.open_tab("/threads/{id}")
    tab.click("Willow Flycatcher")
    expect tab.texts(css(".preview")) == ["This backs up an earlier reply."]
    write_reply(tab)
    expect tab.texts(css(".preview")) == ["This would leave Least Flycatcher."]
    tab.click("Least Flycatcher")
    expect tab.texts(css(".preview")) == ["This would leave nothing."]
    tab.click("Least Flycatcher")

    tab.set_network(:lost_reply(1))
    tab.click("Rule out")
    scenarios.wait(20s)
    expect seen_by(ann, id).replies.size == 2 and seen_by(ann, id).remaining == [least]
    expect tab.texts(css("#reply-2 .excluded")) == ["Willow Flycatcher", "Alder Flycatcher"]
    expect tab.texts(css("#reply-2 .typed")) == ["Wing length. Too short by 4 mm."]
    expect not tab.is_checked("Alder Flycatcher") and tab.value("Your reason") == ""
  })
}

fn send_reply(tab: BrowserTab) {
  give_a_reason(tab)
  tab.click("Rule out")
}

test "one tick rules out a species at any age, or an age whatever the species"
    with scenarios, test_tabs {
  play(() => {
    Station { ann, bo, cy, .. } = open_station()
    id = ann.send(Server.asking.ask(empid(), two_by_two))
    first = bo.open_tab("/threads/{id}")
    first.click("Willow Flycatcher at any age")
    expect first.texts(css(".preview"))
      == ["This would leave Least Flycatcher (HY) and Least Flycatcher (AHY)."]
    send_reply(first)
    expect not first.is_checked("Willow Flycatcher at any age")

    second = cy.open_tab("/threads/{id}")
    second.click("HY, whatever the species")
    expect second.texts(css(".preview")) == ["This would leave Least Flycatcher (AHY)."]
    send_reply(second)
    expect seen_by(ann, id).replies.map(it => it.rulings) == [[any_willow], [:age(:hy)]]
    expect second.texts(css(".remains strong")) == ["Least Flycatcher (AHY)"]
    expect second.texts(css(".out a"))
      == ["cy: wing length", "bo: wing length", "cy: wing length", "bo: wing length"]
  })
}

test "the preview adds up this reply's ticks, and not an earlier reply's"
    with scenarios, test_tabs {
  play(() => {
    Station { ann, bo, cy, .. } = open_station()
    id = ann.send(Server.asking.ask(empid(), [
      least_hy,
      willow_ahy,
      Candidate { ..least, age: :sy },
    ]))
    rule(cy, id, [:age(:sy)])
    tab = bo.open_tab("/threads/{id}")
    tab.click("ASY, whatever the species")
    expect tab.texts(css(".preview")) == ["This doesn't cover every year of any candidate."]
    send_reply(tab)
    expect tab.has_text(css(".composer"), "That excludes nothing")

    tab.click("SY, whatever the species")
    expect tab.texts(css(".preview")) == ["This would leave Least Flycatcher (HY)."]
    tab.click("Rule out")
    expect seen_by(ann, id).remaining == [least_hy]
  })
}

test "each species has one tick for any age, however it's spelled or listed"
    with scenarios, test_tabs {
  play(() => {
    Station { ann, bo, .. } = open_station()
    dodos = [Candidate { species: "Dodo", age: :hy }, Candidate { species: "dodo", age: :ahy }]
    id = ann.send(Server.asking.ask(empid(), [copy dodos[0], willow, copy dodos[1]]))
    tab = bo.open_tab("/threads/{id}")
    expect tab.texts(css(".choices strong")) == ["Dodo", "Whatever the species"]
    expect tab.texts(css(".choices label")).join(", ")
      == "Any age, HY, AHY, Willow Flycatcher, HY, AHY, SY, ASY, TY, ATY"
    tab.click("Dodo at any age")
    send_reply(tab)
    expect seen_by(ann, id).remaining == [willow]
  })
}

test "a draft keeps a species or an age, and either one begins the reply"
    with scenarios, test_tabs {
  tick = each("Willow Flycatcher at any age", "HY, whatever the species")
  is_corrected_first = each(true, false)
  play(() => {
    Station { ann, bo, .. } = open_station()
    id = ann.send(Server.asking.ask(empid(), two_by_two))
    if is_corrected_first { correct_the_wing(ann, id) }
    tab = bo.open_tab("/threads/{id}")
    tab.click(tick)
    if not is_corrected_first { correct_the_wing(ann, id) }
    tab.reload()
    expect tab.is_checked(tick)

    send_reply(tab)
    if not is_corrected_first {
      expect seen_by(ann, id).replies.is_empty()
      tab.click("Rule out")
    }

    expect tab.texts(css(".excluded")) == [tick]
  })
}

test "a reply is held once if the record is corrected while it's being written"
    with scenarios, test_tabs {
  play(() => {
    Station { ann, bo, id, .. } = open_station()
    tab = bo.open_tab("/threads/{id}")
    write_reply(tab)
    correct_the_wing(ann, id)
    scenarios.wait(5s)
    tab.click("Rule out")
    expect seen_by(ann, id).replies.is_empty() and tab.has_text(css("body"), "has changed since")
    tab.click("Rule out")
    expect seen_by(ann, id).remaining == [least, willow]
  })
}

test "so is a draft that comes back after a reload, and it keeps what was entered"
    with scenarios, test_tabs {
  is_corrected = each(true, false)
  play(() => {
    Station { ann, bo, id, .. } = open_station()
    tab = bo.open_tab("/threads/{id}")
    write_reply(tab)
    if is_corrected { correct_the_wing(ann, id) }

    tab.reload()
    tab.click("Rule out")
    if is_corrected {
      expect seen_by(ann, id).replies.is_empty()
      expect tab.has_text(css(".composer"), "The record was corrected")
      expect tab.is_checked("Alder Flycatcher") and tab.value("Going by") == "wing_length"
      expect tab.value("Your reason") == "Too short by 4 mm."
      tab.click("Rule out")
    }

    expect tab.texts(css(".reply .typed")) == ["Wing length. Too short by 4 mm."]
    expect seen_by(ann, id).remaining == [least, willow]
  })
}

test "a trainee can only make a remark, and remove it" with scenarios, test_tabs {
  play(() => {
    Station { tom, id, .. } = open_station()
    tab = tom.open_tab("/threads/{id}")
    expect not tab.is_visible("Rule out")
    tab.type("Your remark", "Was it calling?")
    tab.click("Add remark")
    expect tab.texts(css(".remark .typed")) == ["Was it calling?"]
    tab.click("Remove tom's remark")
    tab.click("Remove it")
    expect tab.texts(css(".what")) == ["tom made a remark that has been removed"]
  })
}

// ## The list changes while a reply is being written

fn expect_held_for_the_list(tab: BrowserTab) {
  count = tab.count(css(".reply"))
  tab.click("Rule out")
  expect tab.count(css(".reply")) == count
  expect tab.has_text(css(".composer"), "The candidates changed")
}

test "a reply is held if a candidate is respelled, and the tick stays on it"
    with scenarios, test_tabs {
  (age, reloads) = (each(none, some(Age.hy)), each(false, true))
  play(() => {
    Station { ann, bo, .. } = open_station()
    (typo, mended) =
      (Candidate { species: "Bells Vireo", age }, Candidate { species: "Bell's Vireo", age })
    (warbling, last) =
      (Candidate { species: "Warbling Vireo" }, Candidate { species: "Philadelphia Vireo" })
    id = ann.send(Server.asking.ask(empid(), [typo, warbling, last]))
    tab = bo.open_tab("/threads/{id}")
    tab.click(typo.label())
    tab.click("Warbling Vireo")
    give_a_reason(tab)
    ann.send(Server.amending.remove_candidate(id, typo))
    scenarios.wait(5s)
    ann.send(Server.amending.add_candidate(id, mended))
    if reloads { tab.reload() } else { scenarios.wait(5s) }

    expect_held_for_the_list(tab)
    expect tab.is_checked(mended.label()) and tab.is_checked("Warbling Vireo")
    expect tab.value("Your reason") == "Too short by 4 mm."
    tab.click("Rule out")
    expect seen_by(ann, id).remaining == [last]
  })
}

test "such a tick can be cleared under the new spelling" with scenarios, test_tabs {
  play(() => {
    Station { ann, bo, id, .. } = open_station()
    ann.send(Server.amending.add_candidate(id, Candidate { species: "Bells Vireo" }))
    tab = bo.open_tab("/threads/{id}")
    tab.click("Bells Vireo")
    write_reply(tab)
    ann.send(Server.amending.remove_candidate(id, Candidate { species: "Bells Vireo" }))
    ann.send(Server.amending.add_candidate(id, Candidate { species: "Bell's Vireo" }))
    scenarios.wait(5s)
    expect_held_for_the_list(tab)
    tab.click("Bell's Vireo")
    tab.click("Rule out")
    expect tab.texts(css(".excluded")) == ["Alder Flycatcher"]
  })
}

test "one hold covers several changes and a correction, and a tick that isn't offered is dropped"
    with scenarios, test_tabs {
  play(() => {
    Station { ann, bo, id, .. } = open_station()
    tab = bo.open_tab("/threads/{id}")
    tab.click("Willow Flycatcher")
    write_reply(tab)
    ann.send(Server.amending.remove_candidate(id, willow))
    ann.send(Server.amending.add_candidate(id, willow_hy))
    ann.send(Server.amending.add_candidate(id, willow_ahy))
    correct_the_wing(ann, id)
    tab.reload()

    expect_held_for_the_list(tab)
    expect tab.has_text(css(".composer"), "the record was corrected")
    expect tab.count(css(".choices :checked")) == 1 and tab.is_checked("Alder Flycatcher")
    tab.click("Willow Flycatcher at any age")
    tab.click("Rule out")
    expect seen_by(ann, id).remaining == [least]
  })
}

test "a reply doesn't count as checking a candidate that its author hasn't been told of"
    with scenarios, test_tabs {
  is_on_its_way = each(false, true)
  play(() => {
    Station { ann, bo, cy, .. } = open_station()
    (veery, hermit) = (Candidate { species: "Veery" }, Candidate { species: "Hermit Thrush" })
    dodo = Candidate { species: "Dodo" }
    id = ann.send(Server.asking.ask(empid(), [veery, hermit]))
    exclude(bo, id, [veery])
    tab = cy.open_tab("/threads/{id}")
    tab.click("Hermit Thrush")
    give_a_reason(tab)
    if is_on_its_way {
      tab.set_network(:late_request(5s))
      tab.click("Rule out")
    }

    ann.send(Server.amending.add_candidate(id, dodo))
    tab.set_network(:ok)
    scenarios.wait(8s)
    if not is_on_its_way { tab.click("Rule out") }
    expect seen_by(ann, id).remaining == [hermit, dodo]
    expect tab.has_text(css(".composer"), "The candidates changed")

    tab.click("Rule out")
    identify(ann, id)
    expect seen_by(ann, id).status == :identified(dodo)
  })
}

test "its author's own candidate doesn't hold it, and nor does another's reply or remark"
    with scenarios, test_tabs {
  play(() => {
    Station { ann, bo, cy, id, .. } = open_station()
    tab = bo.open_tab("/threads/{id}")
    write_reply(tab)
    exclude(cy, id, [willow])
    ann.send(Server.remarks.add(id, "It didn't call."))
    scenarios.wait(5s)
    tab.click("Add a candidate")
    tab.type("Species", "Dusky Flycatcher")
    tab.press_in("Species", "enter")
    tab.click("Rule out")
    expect seen_by(ann, id).remaining == [least, dusky]
  })
}
