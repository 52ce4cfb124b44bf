import calls { Edit }
import test_tabs { css }
import server/scenarios
import ../share/bird { Bird }
import ./amending
import ./closing
import ./main { play }
import ./remarks
import ./samples { alder, empid, willow }
import ./station { Station, exclude, open_station, outlook, take_back }

test "a new thread shows its record, with every candidate left" with scenarios, test_tabs {
  play(() => {
    Station { tom, id, .. } = open_station()
    tab = tom.open_tab("/threads/{id}")
    expect tab.texts(css(".caught")) == ["Caught and released Feb 27, 2027"]
    expect tab.texts(css(".measured dd")) == ["62.5 mm", "–", "–", "–", "–", "–"]
    expect tab.is_visible("3 of 3 left") and tab.is_visible("Nobody has replied yet.")
    expect tab.texts(css(".stage")) == ["Open"]

    tab.visit("/threads/nowhere")
    expect tab.is_visible("There's no such thread.")
  })
}

test "a visitor's screen shows none of a thread, even as it changes" with scenarios, test_tabs {
  play(() => {
    Station { bo, id, .. } = open_station()
    tab = scenarios.anonymous().open_tab(each("/", "/threads/{id}"))
    exclude(bo, id, [willow])
    scenarios.wait(5s)
    expect tab.is_visible("Create an account")

    // The sign-in screen has a fixed example, which names the thread's other two flycatchers.
    expect not tab.screen().contains("Empid") and not tab.screen().contains("Alder")
  })
}

test "an open screen follows what remains, and who excluded the rest" with scenarios, test_tabs {
  play(() => {
    Station { ann, bo, cy, hana, id, .. } = open_station()
    tab = ann.open_tab("/threads/{id}")
    exclude(bo, id, [willow, alder], evidence: :wing_length)
    exclude(cy, id, [willow], evidence: :feather_wear)
    scenarios.wait(5s)
    expect tab.is_visible("1 of 3 left") and tab.texts(css(".stage")) == ["One left"]
    expect tab.count(css(".pips i")) == 3 and tab.count(css(".pips .left")) == 1
    expect tab.texts(css(".remains strong")) == ["Least Flycatcher"]
    expect tab.texts(css(".out s")) == ["Willow Flycatcher", "Alder Flycatcher"]
    expect tab.texts(css(".out a")) == ["bo: wing length", "cy: feather wear", "bo: wing length"]

    take_back(hana, id, 0)
    scenarios.wait(5s)
    expect tab.texts(css(".remains strong")) == ["Least Flycatcher", "Alder Flycatcher"]
    expect tab.texts(css(".out a")) == ["cy: feather wear"]
    expect tab.texts(css(".reply .badge")) == ["Set aside by hana"]
  })
}

test "the timeline says who did what, and what a correction changed" with scenarios, test_tabs {
  play(() => {
    Station { ann, tom, bo, hana, id, .. } = open_station()
    exclude(bo, id, [willow])
    exclude(bo, id, [alder])
    take_back(bo, id, 1, note: "")
    corrected = Bird { ..empid(), wing: 72.5, tail: 55.0, description: "Faint eye ring." }
    _ = ann.send(Server.amending.correct(id, Edit.of(empid(), corrected)))
    tom.send(Server.remarks.add(id, "Was it calling?"))
    hana.send(Server.closing.give_up(outlook(hana, id), "Too little to go on."))

    tab = tom.open_tab("/threads/{id}")
    expect tab.texts(css(".what"))
      == ["bo withdrew their reply 2", "ann corrected the record", "hana closed this as unresolved"]
    expect tab.texts(css(".changes > p")) == ["Wing: 62.5 mm → 72.5 mm", "Tail: blank → 55.0 mm"]
    expect tab.has_text(css(".changes"), "Faint") and tab.has_text(css(".changes"), "Bold")
    expect tab.texts(css(".measured dd"))[..2] == ["72.5 mm", "55.0 mm"]
    expect tab.has_text(css("#reply-1"), "Written before the record was corrected")
    expect tab.is_visible("Was it calling?") and tab.is_visible("Too little to go on.")
  })
}
