import test_tabs { BrowserTab, css }
import extra/data_table { Query }
import server/scenarios
import ./account { joined }
import ./board
import ./main { play }
import ./samples { date_of }
import ./station { Station, open_station, seen_by }
import ../share/bird { Bird }
import ../share/candidate { Age }
import ../share/checklist

fn describe_a_bird(tab: BrowserTab) {
  tab.click("Post a bird")
  tab.type("Title", "Dull thrush")
  tab.type("What you saw", "No eye ring to speak of.")
}

fn add_species(tab: BrowserTab, typed: Str) {
  tab.type("Species", typed)
  tab.press_in("Species", "enter")
}

test "a trainee posts a bird with its measurements, species and ages" with scenarios, test_tabs {
  play(() => {
    ann = joined("ann")
    tab = ann.open_tab("/")
    describe_a_bird(tab)
    tab.type("Band number", "2891-04417")
    tab.type("Wing chord (mm)", "96.5")
    tab.type("Tail (mm)", "68")
    tab.type("Bill (mm)", "9.1")
    tab.type("Mass (g)", "29.4")
    tab.type("Fat (0–7)", "3")
    tab.type("Skull (0–6)", "6")
    add_species(tab, "gcth")
    add_species(tab, "Redwing")
    tab.click("AHY, after hatch year")
    tab.click("HY, hatch year")
    listed = "Gray-cheeked Thrush (HY), Gray-cheeked Thrush (AHY), Redwing (HY), Redwing (AHY)"
    expect tab.texts(css(".preview")) == ["4 candidates: {listed}"]

    tab.set_network(:lost_reply(1))
    tab.click("Post")
    scenarios.wait(20s)
    [only] = ann.send(Server.board.list(Query {})).rows else panic("it should be posted once")
    shown = seen_by(ann, only.id)
    expect tab.address() == "/threads/{only.id}"
    expect shown.candidates.map(it => it.label()).join(", ") == listed
    expect tab.texts(css(".measured dd")) == ["96.5 mm", "68.0 mm", "9.1 mm", "29.4 g", "3", "6"]
    expect tab.texts(css(".caught")) == ["Caught and released Mar 1, 2027, band 2891-04417"]
    expect shown.bird == Bird {
      title: "Dull thrush",
      caught_on: date_of("2027-03-01"),
      description: "No eye ring to speak of.",
      band_number: "2891-04417",
      wing: 96.5,
      tail: 68.0,
      bill: 9.1,
      mass: 29.4,
      fat: 3,
      skull: 6,
    }
  })
}

test "each mistake in the form is explained, and what was typed stays" with scenarios, test_tabs {
  play(() => {
    tab = joined("ann").open_tab("/")
    describe_a_bird(tab)
    add_species(tab, "VEER")
    tab.type("Fat (0–7)", "9")
    tab.click("Post")
    expect tab.is_visible("Fat is scored from 0 to 7.")

    tab.type("Fat (0–7)", "")
    tab.type("Caught on", "2027-04-01")
    tab.click("Post")
    expect tab.is_visible("That day hasn't come yet.")

    tab.type("Caught on", "2027-02-01")
    tab.click("Post")
    expect tab.is_visible("List at least two candidates, so that there's something to rule out.")

    tab.click("AHY, after hatch year")
    tab.click("SY, second year")
    tab.click("Post")
    expect tab.is_visible("Veery (SY) overlaps Veery (AHY), since one bird could be both.")
    expect tab.value("Title") == "Dull thrush"
  })
}

test "too many candidates are counted, and then refused" with scenarios, test_tabs {
  play(() => {
    tab = joined("ann").open_tab("/")
    describe_a_bird(tab)
    for code in ["LEFL", "WIFL", "ALFL"] { add_species(tab, code) }
    for age in Age.all { tab.click("{age.code}, {age.meaning}") }
    expect tab.texts(css(".preview")) == ["That makes 18 candidates, and a thread has room for 16."]
    tab.click("Post")
    expect tab.is_visible("A thread has room for 16 candidates.")
    expect tab.value("Title") == "Dull thrush"
  })
}

// Returns the messages at the date's field.
fn send_with_date(tab: BrowserTab, day: Str, button: Str) -> List<Text> {
  tab.type("Caught on", day)
  tab.click(button)
  tab.texts(css("label:has([type=date]) + .field-error"))
}

test "a post or a correction that's dated before 1900 is refused, at that field"
    with scenarios, test_tabs {
  play(() => {
    tab = joined("ann").open_tab("/")
    describe_a_bird(tab)
    for typed in ["VEER", "HETH"] { add_species(tab, typed) }
    expect send_with_date(tab, "0026-09-01", "Post") == ["Enter the year in full."]  // Stet's own
    expect send_with_date(tab, "1899-12-31", "Post") == ["Enter a date in 1900 or later."]
    expect send_with_date(tab, "1900-01-01", "Post").is_empty()

    tab.click("Correct the record")
    expect send_with_date(tab, "1899-12-31", "Save") == ["Enter a date in 1900 or later."]
    tab.click("Cancel")
    expect tab.texts(css(".caught")) == ["Caught and released Jan 1, 1900"]
  })
}

test "a species that's entered twice is listed once" with scenarios, test_tabs {
  play(() => {
    tab = joined("ann").open_tab("/new")
    for typed in ["lefl", "Redwing", "lefl", "redwing", "Red-wing"] { add_species(tab, typed) }
    expect tab.texts(css(".preview")) == ["2 candidates: Least Flycatcher, Redwing"]
  })
}

test "a code that's entered for a species that's already chosen adds no other"
    with scenarios, test_tabs {
  (entries, listed) = each(
    ("Nashville Warbler/MOWA/NAWA", "Nashville Warbler, Mourning Warbler"),
    ("TEWA/OCWA/tewa", "Tennessee Warbler, Orange-crowned Warbler"),
    ("swains/VEER/SWTH", "Swainson's Thrush, Veery"),
  )
  play(() => {
    tab = joined("ann").open_tab("/")
    describe_a_bird(tab)
    for typed in entries.split('/') { add_species(tab, typed) }
    tab.click("Post")
    expect tab.texts(css(".remains strong")).join(", ") == listed
  })
}

test "nor does Enter after a comma has ended the code" with scenarios, test_tabs {
  play(() => {
    tab = joined("ann").open_tab("/new")
    add_species(tab, "TEWA, OCWA,")
    expect tab.texts(css(".preview")) == ["2 candidates: Tennessee Warbler, Orange-crowned Warbler"]
  })
}

test "every code and name on the checklist adds just its own species, however often it's entered"
    with scenarios, test_tabs {
  set_time_limit(5m)
  part = each(checklist.search("").chunks(25).map(it => it.list()))
  play(() => {
    tab = joined("ann").open_tab("/new")
    add_species(tab, "Dodo")
    for (code, name) in part {
      run_together = name.replace("'", "").replace("-", "").replace(" ", "")
      for typed in [copy code, " {code.lower_ascii()} ", "{code}, ", copy name, run_together] {
        add_species(tab, typed)
        expect tab.texts(css(".preview")) == ["2 candidates: Dodo, {name}"]
      }

      tab.click("Remove: {name}")
    }
  })
}

test "other text takes the first suggestion at Enter, and is kept as typed at a comma or Tab"
    with scenarios, test_tabs {
  play(() => {
    tab = joined("ann").open_tab("/new")
    add_species(tab, "WREN")
    tab.type("Species", "WREN")
    if each(true, false) { tab.press(",") } else { tab.press("tab") }
    expect tab.texts(css(".preview")) == ["2 candidates: Winter Wren, WREN"]
  })
}

test "a click or an arrow in the empty field lists the rest of the checklist"
    with scenarios, test_tabs {
  play(() => {
    tab = joined("ann").open_tab("/new")
    if each(true, false) { add_species(tab, "VEER") } else { tab.type("Species", "VEER,") }
    if each(true, false) { tab.click("Species") } else { tab.press(each("down", "up")) }
    expect tab.count(css("[role=option]")) == 90
  })
}

fn suggestions(tab: BrowserTab, typed: Str) -> List<Text> {
  tab.type("Species", typed)
  tab.texts(css("[role=option]"))
}

test "a name without its apostrophe or hyphen is suggested, and saved as the checklist spells it"
    with scenarios, test_tabs {
  play(() => {
    Station { ann, cy, .. } = open_station()
    form = ann.open_tab("/")
    describe_a_bird(form)
    expect suggestions(form, "swainsons") == ["Swainson's Thrush"]
    expect suggestions(form, "gray cheeked") == ["Gray-cheeked Thrush"]
    for typed in ["swainsons thrush", "Gray cheeked Thrush", "Oven bird"] {
      add_species(form, typed)
    }

    form.click("Post")
    listed: List<Text> = ["Swainson's Thrush", "Gray-cheeked Thrush", "Ovenbird"]
    expect form.texts(css(".remains strong")) == listed

    tab = cy.open_tab(form.address())
    tab.click("Add a candidate")
    expect suggestions(tab, "Bicknells-Thrush") == ["Bicknell's Thrush BITH"]
    tab.click("Add")
    expect tab.texts(css(".remains strong")) == listed + ["Bicknell's Thrush"]
  })
}
