import random { Rng }
import test_tabs { BrowserTab, css }
import server/scenarios
import ../share/bird { Bird }
import ../share/candidate { Candidate, Species }
import ./asking
import ./closing
import ./main { play }
import ./samples { alder, any_willow, empid, least, two_by_two, willow }
import ./station {
  Station, exclude, identify, open_station, outlook, rule, settle_species, take_back,
}

test "the notes count identified threads, and quote their standing replies"
    with scenarios, test_tabs {
  play(() => {
    Station { ann, tom, bo, cy, id, .. } = open_station()
    tab = tom.open_tab("/notes")
    expect tab.is_visible("No bird has been identified yet.")

    exclude(bo, id, [least], reason: "A mistake.")
    take_back(bo, id, 0)
    exclude(bo, id, [least, alder], evidence: :wing_length, reason: "Too long.")
    identify(ann, id)

    (young, adult) = (Candidate { ..least, age: :hy }, Candidate { ..least, age: :ahy })
    measured = Bird { ..empid(), tail: 55.0, mass: 9.8 }
    aged = ann.send(Server.asking.ask(measured, [young, adult, alder]))
    exclude(cy, aged, [adult, alder], evidence: :skull, reason: "Not ossified.")
    identify(ann, aged)

    still_open = ann.send(Server.asking.ask(empid(), [least, willow]))
    exclude(cy, still_open, [least], reason: "Not settled.")

    tab.reload()
    expect tab.texts(css("tbody td")).join(" ")
      == "Alder Flycatcher 0 2 Least Flycatcher 1 1 Willow Flycatcher 1 0"

    tab.click("Least Flycatcher")
    expect tab.texts(css("tbody td"))
      == ["Small gray Empid", "Feb 27, 2027", "HY", "62.5", "55.0", "", "9.8"]
    expect tab.texts(css(".lessons .typed")) == ["Too long.", "Not ossified."]
    expect tab.texts(css(".source")) == [
      "bo ruled out Least Flycatcher. It was Willow Flycatcher.",
      "cy ruled out Least Flycatcher (AHY). It was Least Flycatcher (HY).",
    ]

    expect tom.send(Server.field_notes.about("Dodo")) fails e and e.kind is :not_found
  })
}

test "a species has one page of notes, however its apostrophe was typed" with scenarios {
  play(() => {
    Station { ann, bo, .. } = open_station()
    for answer in [
      Candidate { species: "Baird's Sparrow" },
      Candidate { species: "Baird’s Sparrow" },
    ] {
      id = ann.send(Server.asking.ask(empid(), [copy answer, willow]))
      exclude(bo, id, [willow])
      identify(ann, id)
    }

    expect ann.send(Server.field_notes.index()).map(it => (it.identified, it.ruled_out))
      == [(2, 0), (0, 2)]
    expect ann.send(Server.field_notes.about("Baird’s Sparrow")).specimens.size == 2
  })
}

test "all of a species' spellings have one entry, and a link to any of them opens it"
    with scenarios, test_tabs {
  play(() => {
    Station { ann, tom, bo, .. } = open_station()
    names: List<Species> = ["Bells Vireo", "Bell’s-Vireo", "Bell Vireo", "SW TH", "SWTH"]
    for species in names {
      scenarios.wait(1m)
      id = ann.send(Server.asking.ask(empid(), [Candidate { species }, willow]))
      exclude(bo, id, [willow])
      identify(ann, id)
    }

    expect tom.send(Server.field_notes.index()) == [
      Tally { name: "Bells Vireo", identified: 2 },
      Tally { name: "Willow Flycatcher", ruled_out: 5 },
      Tally { name: "Bell Vireo", identified: 1 },
      Tally { name: "SW TH", identified: 1 },
      Tally { name: "Swainson's Thrush", identified: 1 },
    ]

    tab = tom.open_tab("/notes/species?name=Bell's Vireo")
    expect tab.texts(css("h1")) == ["Bell's Vireo"] and tab.count(css("tbody tr")) == 2
    tab.visit("/notes/species?name=Swainsons Thrush")
    expect tab.texts(css("h1")) == ["Swainson's Thrush"] and tab.count(css("tbody tr")) == 1
  })
}

test "a thread closed as species only counts as identified, with its ages, until it's reopened"
    with scenarios, test_tabs {
  play(() => {
    Station { ann, tom, bo, cy, .. } = open_station()
    id = ann.send(Server.asking.ask(empid(), two_by_two))
    rule(bo, id, [any_willow, :age(:sy)])
    settle_species(ann, id)

    tab = tom.open_tab("/notes")
    expect tab.texts(css("tbody td")).join(" ") == "Least Flycatcher 1 0 Willow Flycatcher 0 1"
    tab.click("Least Flycatcher")
    expect tab.texts(css("tbody td"))[..3] == ["Small gray Empid", "Feb 27, 2027", "HY or AHY"]
    expect tab.count(css(".lessons .reply")) == 0  // SY is only part of AHY.
    tab.visit("/notes/species?name=Willow Flycatcher")
    expect tab.texts(css(".source")) == [
      "bo ruled out Willow Flycatcher (HY) and Willow Flycatcher (AHY). It was Least Flycatcher (HY or AHY).",
    ]

    cy.send(Server.closing.reopen(outlook(cy, id), "The skull settles it."))
    expect tom.send(Server.field_notes.index()).is_empty()
    expect tom.send(Server.field_notes.about(each(least, willow).species)) fails e
      and e.kind is :not_found
  })
}

// ## Searching the notes

fn found_by(tab: BrowserTab, typed: Str) -> List<Text> {
  tab.type(css("input[type=search]"), typed)
  scenarios.wait(1s)
  tab.texts(css("tbody .row-link"))
}

test "the search finds a species without its apostrophe or hyphen" with scenarios, test_tabs {
  play(() => {
    Station { ann, bo, .. } = open_station()
    (swainsons, gray) =
      (Candidate { species: "Swainson's Thrush" }, Candidate { species: "Gray-cheeked Thrush" })
    id = ann.send(Server.asking.ask(empid(), [swainsons, gray]))
    exclude(bo, id, [gray])
    identify(ann, id)

    tab = ann.open_tab("/notes")
    for typed in ["swainsons", "swainson's", "Swainsons Thrush"] {
      expect found_by(tab, typed) == ["Swainson's Thrush"]
    }

    expect found_by(tab, "graycheeked") == ["Gray-cheeked Thrush"]
    expect found_by(tab, "thrush") == ["Gray-cheeked Thrush", "Swainson's Thrush"]
    expect found_by(tab, "swainsens").is_empty()
  })
}

// Each is beside its letters.
const searched: List<(Species, Text)> = [
  ("Bells Vireo", "bellsvireo"),
  ("Black-and-white Warbler", "blackandwhitewarbler"),
  ("Ovenbird", "ovenbird"),
  ("Rüppell’s Warbler", "ruppellswarbler"),
  ("Swainson's Thrush", "swainsonsthrush"),
]

// Returns a run of some name's letters, and that as it might be typed.
fn draw_word(edit rng: Rng) -> (Text, Text) {
  name = searched[rng.below(searched.size)].1
  start = rng.below(name.size)
  letters = name[start..start + 1 + rng.below(name.size - start)]
  marks = "'‘’ʼ´`′-‐‑‒–—−".chars.map(c => "{c}")
  var typed = ""
  for c in letters.chars {
    typed.add(if rng.chance(0.2) { "{c}".upper_ascii() } else { "{c}" })
    if rng.chance(0.15) { typed.add(marks[rng.below(marks.size)]) }
  }

  (Text(letters), typed)
}

test "a search finds just the entries whose names have each word's letters, or else its text"
    with scenarios, test_tabs {
  set_time_limit(2m)
  play(() => {
    Station { ann, bo, .. } = open_station()
    listed = searched.map(((species, _)) => Candidate { species })
    id = ann.send(Server.asking.ask(empid(), listed))
    exclude(bo, id, listed[1..])
    identify(ann, id)

    tab = ann.open_tab("/notes")
    var rng = random.new(1)
    for round in 0..100 {
      words = List.filled_by(if round % 4 == 0 { 2 } else { 1 }, _ => draw_word(edit rng))
      expect found_by(tab, words.map(it => it.1).join(" "))
        == searched.filter(entry => words.all(it => entry.1.contains(it.0))).map(it => Text(it.0))
    }

    // A count is found too, and a word that's only a mark is looked for as typed.
    expect found_by(tab, "1 swainsons") == ["Swainson's Thrush"]
    expect found_by(tab, "2 swainsons").is_empty()
    expect found_by(tab, "-") == ["Black-and-white Warbler"]
    expect found_by(tab, "").size == searched.size
  })
}
