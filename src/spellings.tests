// Apostrophes, hyphens and spaces don't tell one species from another.
import test_tabs { css }
import server/scenarios
import ../share/candidate { Candidate, Species }
import ./amending
import ./asking
import ./composer { give_a_reason }
import ./main { play }
import ./samples { empid }
import ./station { Station, open_station, seen_by }

const swth = Candidate { species: "SWTH" }

test "two spellings aren't both listed, but a missing letter makes another species" with scenarios {
  play(() => {
    ann = open_station().ann
    dropped = Candidate { species: "Swainsons Thrush" }
    expect ann.send(Server.asking.ask(empid(), [dropped, swth])) fails e
      and e.message == "Swainson's Thrush is already on the list."

    adult = Candidate { species: "Bells Vireo", age: :ahy }
    second_year = Candidate { species: "Bell’s Vireo", age: :sy }
    expect ann.send(Server.asking.ask(empid(), [adult, second_year])) fails e
      and e.message.starts_with("Bell’s Vireo (SY) overlaps Bells Vireo (AHY),")

    id = ann.send(Server.asking.ask(empid(), [Candidate { species: "Swainson Thrush" }, swth]))
    expect seen_by(ann, id).remaining.map(one => one.label())
      == ["Swainson Thrush", "Swainson's Thrush"]
  })
}

test "a name with nothing else in it is refused, as a blank one is" with scenarios, test_tabs {
  play(() => {
    Station { ann, id, .. } = open_station()
    blank = "Enter a species of up to 60 characters."
    names: List<Species> = ["- '", "’", "—\u{a0}`", "-\u{200b}"]
    for species in names {
      expect ann.send(Server.asking.ask(empid(), [Candidate { species }, swth])) fails e
        and e.message == blank
      expect ann.send(Server.amending.add_candidate(id, Candidate { species, age: :hy })) fails e
        and e.message == blank
    }

    tab = ann.open_tab("/threads/{id}")
    tab.click("Add a candidate")
    tab.type("Species", "- '")
    tab.press_in("Species", "enter")
    expect tab.is_visible(blank) and seen_by(ann, id).candidates.size == 3
  })
}

const vireos: List<Candidate> = [
  Candidate { species: "Bell's Vireo", age: :hy },
  Candidate { species: "Bells Vireo", age: :ahy },
  Candidate { species: "Warbling Vireo" },
]

test "two spellings share a tick, and their thread closes as species only"
    with scenarios, test_tabs {
  play(() => {
    Station { ann, bo, .. } = open_station()
    id = ann.send(Server.asking.ask(empid(), vireos))
    form = bo.open_tab("/threads/{id}")
    expect form.count(css("input[aria-label$='at any age']")) == 1
    form.click("Bell's Vireo at any age")
    expect form.texts(css(".preview")) == ["This would leave Warbling Vireo."]
    form.click("Bell's Vireo at any age")
    form.click("Warbling Vireo")
    give_a_reason(form)
    form.click("Rule out")

    tab = ann.open_tab("/threads/{id}")
    expect tab.texts(css(".stage")) == ["One species left"]
    tab.click("Close as species only")
    expect tab.is_visible("Species only: Bell's Vireo") and tab.is_visible("It was aged HY or AHY.")
    expect seen_by(ann, id).candidates == vireos
  })
}

// So does a tick that an earlier release kept, when each spelling had its own.
test "an unsent tick stays when the form comes to spell its species another way"
    with scenarios, test_tabs {
  play(() => {
    Station { ann, bo, .. } = open_station()
    id = ann.send(Server.asking.ask(empid(), vireos))
    form = bo.open_tab("/threads/{id}")
    form.click("Bell's Vireo at any age")
    ann.send(Server.amending.remove_candidate(id, vireos[0]))
    form.reload()
    for _ in 0..2 {
      expect form.is_checked("Bells Vireo at any age")
      expect form.texts(css(".preview")) == ["This would leave Warbling Vireo."]
      form.click("Bells Vireo at any age")
      expect not form.is_checked("Bells Vireo at any age")
      expect not form.screen().contains("This would leave")
      form.click("Bells Vireo at any age")
    }
  })
}
