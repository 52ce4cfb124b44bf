import calls { Edit }
import test_tabs { css }
import server/scenarios { TestClient }
import ../share/bird { Bird, Title }
import ../share/candidate { Candidate }
import ./account { joined }
import ./asking
import ./main { play }
import ./people { invited }
import ./remarks
import ./samples { alder, any_willow, empid, least, two_by_two, willow }
import ./station { Station, exclude, identify, open_station, rule, settle_species }

fn post_titled(who: TestClient, title: Title) -> Text {
  scenarios.wait(1m)
  who.send(Server.asking.ask(Bird { ..empid(), title }, [least, willow, alder]))
}

// Ann's first thread has two left. The others' titles say where they stand.
fn busy_station() -> Station {
  at = open_station()
  exclude(at.bo, at.id, [alder])
  exclude(at.bo, post_titled(at.ann, "One"), [least, alder])
  exclude(at.cy, post_titled(at.tom, "None"), [least, willow, alder])
  done = post_titled(at.ann, "Done")
  exclude(at.cy, done, [least, willow])
  identify(at.ann, done)
  at
}

test "the list shows where each thread stands, most recently active first"
    with scenarios, test_tabs {
  play(() => {
    at = busy_station()
    scenarios.wait(1m)
    at.tom.send(Server.remarks.add(at.id, "Any news?"))
    tab = at.tom.open_tab("/")
    expect tab.texts(css(".row-link")) == ["Small gray Empid", "Done", "None", "One"]
    expect tab.texts(css("td .stage")) == ["Open", "Identified", "Nothing left", "One left"]
    expect tab.texts(css("td .whats-left"))
      == ["2 of 3", "Alder Flycatcher", "0 of 3", "Willow Flycatcher"]

    expect tab.count(css("td .pips i")) == 12 and tab.count(css("td .pips .left")) == 4
    expect tab.texts(css("td:nth-child(4)")) == ["ann", "ann", "tom", "ann"]

    tab.click("Bird")
    expect tab.texts(css(".row-link")) == ["Done", "None", "One", "Small gray Empid"]
    tab.type(css("input[type=search]"), "tom willow")
    scenarios.wait(2s)
    expect tab.texts(css(".row-link")) == ["None"]
  })
}

test "the list sorts by title whatever its case, either way, and by who posted"
    with scenarios, test_tabs {
  play(() => {
    (ann, (bo, _), (cy, _)) = (joined("ann"), invited("bo", :bander), invited("cy", :bander))
    _ = post_titled(bo, "dull thrush")
    _ = post_titled(ann, "Vireo in net 3")
    _ = post_titled(cy, "Empid")
    tab = ann.open_tab("/")
    tab.click("Bird")
    expect tab.texts(css(".row-link")) == ["dull thrush", "Empid", "Vireo in net 3"]
    tab.click("Bird")
    expect tab.texts(css(".row-link")) == ["Vireo in net 3", "Empid", "dull thrush"]
    tab.click("Posted by")
    expect tab.texts(css(".row-link")) == ["Vireo in net 3", "dull thrush", "Empid"]
  })
}

test "the list can be filtered by status, and comes in pages" with scenarios {
  play(() => {
    at = busy_station()
    query = Query {}.with_filter("stage", "identified", true).with_filter("stage", "one_left", true)
    expect at.tom.send(Server.board.list(query)).rows.map(it => it.title) == ["Done", "One"]
    second = at.tom.send(Server.board.list(Query { page: 2, page_size: 3 }))
    expect second.total == 4 and second.rows.map(it => it.title) == ["Small gray Empid"]
  })
}

fn titles_at(who: TestClient, stage: Stage) -> List<Title> {
  found = who.send(Server.board.list(Query {}.with_filter("stage", stage.name, true)))
  found.rows.map(it => it.title)
}

test "the list shows, and filters by, one species left and species only" with scenarios, test_tabs {
  play(() => {
    at = busy_station()
    titles: List<Title> = ["Ageless", "Settled"]
    for title in titles {
      scenarios.wait(1m)
      id = at.ann.send(Server.asking.ask(Bird { ..empid(), title }, two_by_two))
      rule(at.bo, id, [any_willow])
      if title == "Settled" { settle_species(at.ann, id) }
    }

    expect at.tom.open_tab("/").texts(css("td .stage"))[..2] == ["Species only", "One species left"]
    expect titles_at(at.tom, :species_only) == ["Settled"]
    expect titles_at(at.tom, :one_species_left) == ["Ageless"]
    expect titles_at(at.tom, :identified) == ["Done"]
    expect titles_at(at.tom, :narrowing) == ["Small gray Empid"]
  })
}

fn waiting_for(who: TestClient) -> List<Text> {
  tab = who.open_tab("/")
  (prompts, titles) = (tab.texts(css(".waiting a small")), tab.texts(css(".waiting strong")))
  List.filled_by(titles.size, i => "{titles[i]}: {prompts[i]}")
}

test "each person is shown the threads that they can move along" with scenarios, test_tabs {
  play(() => {
    at = busy_station()
    unanswered: Text = "Small gray Empid: Can you rule anything out?"
    expect waiting_for(at.ann) == ["One: Ready to close"]
    expect waiting_for(at.tom) == ["None: Nothing is left"]
    expect waiting_for(at.bo).is_empty()
    expect waiting_for(at.cy) == ["None: Nothing is left", unanswered]
    expect waiting_for(at.hana) == ["None: Nothing is left", "One: Ready to close", unanswered]

    for _ in 0..4 { _ = post_titled(at.tom, "More") }
    expect at.hana.open_tab("/").has_text(css(".waiting h2"), "(the first 6 of 7)")
  })
}

test "a thread doesn't wait for its own asker's reply, or for a bander who can't unblock it"
    with scenarios {
  play(() => {
    Station { bo, cy, id, .. } = open_station()
    _ = post_titled(cy, "Cy's own")
    exclude(bo, id, [least, willow, alder])
    exclude(cy, id, [willow])
    expect cy.send(Server.board.overview()).waiting_count == 0
    expect bo.send(Server.board.overview()).waiting.map(it => it.errand) == [:untangle, :answer]
  })
}

test "a new station says that it has no threads" with scenarios, test_tabs {
  play(() => {
    expect joined("ann").open_tab("/").is_visible("Nobody has posted a bird yet.")
  })
}

test "a search finds a name, whichever apostrophe either was typed with" with scenarios {
  play(() => {
    ann = joined("ann")
    _ = post_titled(ann, each("Baird's?", "Baird’s?"))
    expect ann.send(Server.board.list(Query { search: each("baird's", "baird’s") })).total == 1
  })
}

test "a word finds a listed species whatever the apostrophes, hyphens and spaces, but no other text"
    with scenarios {
  play(() => {
    ann = joined("ann")
    _ = ann.send(Server.account.rename(Edit.of("ann", "O'Neil")))
    bird = Bird { ..empid(), title: "Baird's?", band_number: "2891-04", description: "Eye-ring." }
    listed = [
      Candidate { species: "Rüppells Warbler", age: :hy },
      Candidate { species: "Gray-cheeked Thrush" },
    ]

    _ = ann.send(Server.asking.ask(bird, listed))
    finding: List<Text> = [
      "RUPPELL’S",
      "graycheeked",
      "cheeked–thrush",
      "baird's ruppell's o'neil",
      "warbler (hy)",
      "-",
    ]
    for search in finding {
      expect ann.send(Server.board.list(Query { search })).total == 1
    }

    missing: List<Text> = [
      "rupels", "warblergray", "warbler(hy)", "--", "'-", "ruppell's dodo", "bairds", "289104",
      "eyering", "oneil",
    ]
    for search in missing {
      expect ann.send(Server.board.list(Query { search })).total == 0
    }
  })
}

test "a search ignores case and accents, and can be a whole title" with scenarios {
  play(() => {
    ann = joined("ann")
    title: Title = "Rüppell's Warbler?{" Or an odd one.".repeat(6)} Net 7, dawn"
    _ = post_titled(ann, title)
    expect ann.send(Server.board.list(Query { search: each("RUPPELL", "rüpp", "{title}") })).total
      == 1
    expect ann.send(Server.board.list(Query { search: "{title} dusk" })).total == 0
  })
}

test "every status can be ticked at once" with scenarios {
  play(() => {
    at = busy_station()
    var query = Query {}
    for stage in Stage.all.reversed() { query = query.with_filter("stage", stage.name, true) }
    expect at.tom.send(Server.board.list(query)).total == 4
  })
}
