// A bird whose species is settled, but not its age.
import calls { Seen }
import tasks
import test_tabs { css }
import server/scenarios { TestClient, kill, start }
import ../share/answer { Answer }
import ../share/candidate { Candidate }
import ./amending
import ./asking
import ./board { Errand }
import ./closing
import ./main { play }
import ./replies
import ./samples { any_willow, empid, least, least_ahy, least_hy, two_by_two, willow, willow_hy }
import ./station {
  Station, correct_the_wing, exclude, identify, open_station, outlook, rule, seen_by,
  settle_species, take_back,
}

// In Ann's thread, Bo has ruled out Willow at any age, which leaves Least (HY) and Least (AHY).
fn one_species_left() -> Station {
  var at = open_station()
  at.id = at.ann.send(Server.asking.ask(empid(), two_by_two))
  rule(at.bo, at.id, [any_willow])
  at
}

fn errand_of(who: TestClient, id: Str) -> Errand? {
  who.send(Server.board.overview()).waiting.first_where(it => it.summary.id == id)?.errand
}

test "one species left waits for those who can close it, and for banders who haven't replied"
    with scenarios {
  play(() => {
    Station { ann, tom, bo, cy, hana, id } = one_species_left()
    expect [ann, tom, bo, cy, hana].map(who => errand_of(who, id))
      == [some(Errand.close), none, none, some(:answer), some(:close)]
  })
}

test "the asker closes it as species only, and it's frozen until it's reopened"
    with scenarios, test_tabs {
  play(() => {
    Station { ann, bo, cy, id, .. } = one_species_left()
    expect identify(ann, id) fails e and e.kind is :invalid
    expect settle_species(bo, id) fails e and e.kind is :forbidden
    expect not bo.open_tab("/threads/{id}").screen().contains("Close as")

    tab = ann.open_tab("/threads/{id}")
    expect tab.texts(css(".stage")) == ["One species left"]
    expect tab.is_visible("Only Least Flycatcher is left, but its age isn't settled")
    expect not tab.is_visible("Close as identified")
    tab.click("Close as species only")
    kill()
    start([])
    tab.reload()
    expect tab.texts(css(".stage")) == ["Species only"]
    expect tab.is_visible("Species only: Least Flycatcher")
    expect tab.is_visible("It was aged HY or AHY.")
    expect rule(cy, id, [:age(:hy)]) fails e and e.message.contains("is closed")
    expect take_back(bo, id, 0) fails e and e.message.contains("is closed")

    cy.send(Server.closing.reopen(outlook(cy, id), "The skull settles it."))
    rule(cy, id, [:age(:hy)])
    tab.reload()
    expect not tab.is_visible("Close as species only")
    tab.click("Close as identified")
    expect tab.texts(css(".what")) == [
      "ann closed this as species only: Least Flycatcher (HY or AHY)",
      "cy reopened this",
      "ann closed this as Least Flycatcher (AHY)",
    ]
  })
}

test "a thread that lists one species can't be closed as that until a reply stands"
    with scenarios, test_tabs {
  is_withdrawn = each(false, true)
  play(() => {
    Station { ann, bo, hana, .. } = open_station()
    dodos = [Candidate { species: "Dodo", age: :hy }, Candidate { species: "Dodo", age: :ahy }]
    id = ann.send(Server.asking.ask(empid(), dodos))
    if is_withdrawn {
      rule(bo, id, [:age(:hy)])
      take_back(bo, id, 0)
    }

    for who in [ann, hana] {
      tab = who.open_tab("/threads/{id}")
      expect tab.texts(css(".stage")) == ["Open"] and not tab.is_visible("Close as species only")
      expect settle_species(who, id) fails e and e.message.contains("takes a standing reply")
    }
  })
}

test "a trainee can't close it so after their own change, and a head bander can"
    with scenarios, test_tabs {
  is_correction = each(true, false)
  play(() => {
    Station { ann, cy, hana, .. } = open_station()
    id = ann.send(Server.asking.ask(empid(), [least_hy, least_ahy, willow_hy]))
    rule(cy, id, [any_willow])
    if is_correction {
      correct_the_wing(ann, id)
    } else {
      ann.send(Server.amending.add_candidate(id, Candidate { ..willow, age: :sy }))
    }

    tab = ann.open_tab("/threads/{id}")
    change = if is_correction { "The record was corrected" } else { "A candidate was added" }
    expect tab.texts(css(".unchecked")) == [
      "{change} since the last reply that still stands. A trainee can't close this as species only, so it needs a further reply or a head bander.",
    ]
    expect errand_of(ann, id) is none and not tab.is_visible("Close as species only")
    expect settle_species(ann, id) fails e and e.kind is :forbidden

    hana.open_tab("/threads/{id}").click("Close as species only")
    expect seen_by(ann, id).stage == :species_only
  })
}

const older_least = Answer { species: least.species, ages: [:sy, :asy] }

// Returns a thread of Ann's in which Bo has ruled out Willow, and left three ages of Least.
fn three_ages_left(at: Station) -> Text {
  older = older_least.ages.map(age => Candidate { ..least, age })
  id = at.ann.send(Server.asking.ask(empid(), [least_hy] + older + [willow]))
  exclude(at.bo, id, [willow])
  id
}

test "it isn't closed on ages that its closer didn't see" with scenarios {
  play(() => {
    at = open_station()
    id = three_ages_left(at)
    stale = outlook(at.ann, id)
    rule(at.cy, id, [:age(:hy)])
    expect at.ann.send(Server.closing.settle_species(stale)) fails e
      and e.message.contains("just changed")

    settle_species(at.ann, id)
    expect seen_by(at.ann, id).status == :species_only(older_least)
    expect older_least.age_label() == "SY or ASY"
  })
}

test "of that closing and a withdrawal at the same moment, exactly one goes through"
    with scenarios {
  set_time_limit(2m)
  simulate(only: [], () => play(() => {
    at = open_station()
    id = three_ages_left(at)
    rule(at.cy, id, [:age(:hy)])
    shown = seen_by(at.ann, id)
    racing = [
      at.ann.new_call(Server.closing.settle_species(Seen.of(shown.outlook))),
      at.bo.new_call(
        Server.replies.withdraw(Seen.of(shown.replies[0].effect), Seen.of(shown.bird), "")
      ),
    ]

    went_through = tasks.map_index(2, i => racing[i].send().status() < 300)
    expect went_through[0] != went_through[1]
    expect seen_by(at.ann, id).status
      == if went_through[0] { :species_only(older_least) } else { :open }
  }))
}
