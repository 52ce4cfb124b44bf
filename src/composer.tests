// The forms for a reply and a remark. src/holding.tests has the replies that are held.
import test_tabs { BrowserTab, css }
import server/scenarios
import ../share/candidate { Candidate }
import ./asking
import ./main { play }
import ./samples {
  alder, any_willow, dusky, empid, least, least_hy, two_by_two, willow, willow_ahy,
}
import ./station { Station, exclude, open_station, rule, seen_by }

// The parts of the form for a reply, which other files' scenes fill in too.
pub type Part = tick | evidence | reason

pub fn fill_in(tab: BrowserTab, part: Part) {
  match part {
    :tick => tab.click("Alder Flycatcher")
    :evidence => tab.type("Going by", "Wing length")
    :reason => tab.type("Your reason", "Too short by 4 mm.")
  }
}

pub fn fill_in_all_but(tab: BrowserTab, done: Part) {
  for part in Part.all {
    if part != done { fill_in(tab, part) }
  }
}

pub fn write_reply(tab: BrowserTab, first: Part = :tick) {
  fill_in(tab, first)
  fill_in_all_but(tab, first)
}

// For a scene that has made its own ticks.
pub fn give_a_reason(tab: BrowserTab) { fill_in_all_but(tab, :tick) }

fn send_reply(tab: BrowserTab) {
  give_a_reason(tab)
  tab.click("Rule out")
}

test "a bander sees what a reply would leave, and it's saved once" with scenarios, test_tabs {
  play(() => {
    Station { ann, bo, cy, id, .. } = open_station()
    exclude(cy, id, [willow])
    tab = bo.open_tab("/threads/{id}")
    tab.click("Willow Flycatcher")
    expect tab.texts(css(".preview")) == ["This backs up an earlier reply."]
    write_reply(tab)
    expect tab.texts(css(".preview")) == ["This would leave Least Flycatcher."]
    tab.click("Least Flycatcher")
    expect tab.texts(css(".preview")) == ["This would leave nothing."]
    tab.click("Least Flycatcher")

    tab.set_network(:lost_reply(1))
    tab.click("Rule out")
    scenarios.wait(20s)
    expect seen_by(ann, id).replies.size == 2 and seen_by(ann, id).remaining == [least]
    expect tab.texts(css("#reply-2 .excluded")) == ["Willow Flycatcher", "Alder Flycatcher"]
    expect tab.texts(css("#reply-2 .typed")) == ["Wing length. Too short by 4 mm."]
    expect not tab.is_checked("Alder Flycatcher") and tab.value("Your reason") == ""
  })
}

test "the preview names up to three candidates, and counts any more" with scenarios, test_tabs {
  play(() => {
    Station { ann, bo, .. } = open_station()
    gray = Candidate { species: "Gray Flycatcher" }
    id = ann.send(Server.asking.ask(empid(), [least, willow, alder, dusky, gray]))
    tab = bo.open_tab("/threads/{id}")
    tab.click("Alder Flycatcher")
    expect tab.texts(css(".preview")) == ["This would leave 4 candidates."]
    tab.click("Willow Flycatcher")
    expect tab.texts(css(".preview"))
      == ["This would leave Least Flycatcher, Dusky Flycatcher, and Gray Flycatcher."]
  })
}

test "one tick rules out a species at any age, or an age whatever the species"
    with scenarios, test_tabs {
  play(() => {
    Station { ann, bo, cy, .. } = open_station()
    id = ann.send(Server.asking.ask(empid(), two_by_two))
    first = bo.open_tab("/threads/{id}")
    first.click("Willow Flycatcher at any age")
    expect first.texts(css(".preview"))
      == ["This would leave Least Flycatcher (HY) and Least Flycatcher (AHY)."]
    send_reply(first)
    expect not first.is_checked("Willow Flycatcher at any age")

    second = cy.open_tab("/threads/{id}")
    second.click("HY, whatever the species")
    expect second.texts(css(".preview")) == ["This would leave Least Flycatcher (AHY)."]
    send_reply(second)
    expect seen_by(ann, id).replies.map(it => it.rulings) == [[any_willow], [:age(:hy)]]
    expect second.texts(css(".remains strong")) == ["Least Flycatcher (AHY)"]
    expect second.texts(css(".out a"))
      == ["cy: wing length", "bo: wing length", "cy: wing length", "bo: wing length"]
  })
}

test "the preview adds up this reply's ticks, and not an earlier reply's"
    with scenarios, test_tabs {
  play(() => {
    Station { ann, bo, cy, .. } = open_station()
    id = ann.send(Server.asking.ask(empid(), [
      least_hy,
      willow_ahy,
      Candidate { ..least, age: :sy },
    ]))
    rule(cy, id, [:age(:sy)])
    tab = bo.open_tab("/threads/{id}")
    tab.click("ASY, whatever the species")
    expect tab.texts(css(".preview")) == ["This doesn't cover every year of any candidate."]
    send_reply(tab)
    expect tab.has_text(css(".composer"), "That excludes nothing")

    tab.click("SY, whatever the species")
    expect tab.texts(css(".preview")) == ["This would leave Least Flycatcher (HY)."]
    tab.click("Rule out")
    expect seen_by(ann, id).remaining == [least_hy]
  })
}

test "each species has one tick for any age, however it's spelled or listed"
    with scenarios, test_tabs {
  play(() => {
    Station { ann, bo, .. } = open_station()
    dodos = [Candidate { species: "Dodo", age: :hy }, Candidate { species: "dodo", age: :ahy }]
    id = ann.send(Server.asking.ask(empid(), [copy dodos[0], willow, copy dodos[1]]))
    tab = bo.open_tab("/threads/{id}")
    expect tab.texts(css(".choices strong")) == ["Dodo", "Whatever the species"]
    expect tab.texts(css(".choices label")).join(", ")
      == "Any age, HY, AHY, Willow Flycatcher, HY, AHY, SY, ASY, TY, ATY"
    tab.click("Dodo at any age")
    send_reply(tab)
    expect seen_by(ann, id).remaining == [willow]
  })
}

test "a trainee can only make a remark, and remove it" with scenarios, test_tabs {
  play(() => {
    Station { tom, id, .. } = open_station()
    tab = tom.open_tab("/threads/{id}")
    expect not tab.is_visible("Rule out")
    tab.type("Your remark", "Was it calling?")
    tab.click("Add remark")
    expect tab.texts(css(".remark .typed")) == ["Was it calling?"]
    tab.click("Remove tom's remark")
    tab.click("Remove it")
    expect tab.texts(css(".what")) == ["tom made a remark that has been removed"]
  })
}
