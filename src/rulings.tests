// Replies that rule out a whole species, or a whole age.
import test_tabs { css }
import server/scenarios { TestClient }
import ../share/candidate { Age, Candidate }
import ../share/ruling { Ruling }
import ./amending
import ./asking
import ./field_notes
import ./main { play }
import ./samples {
  alder, any_willow, dusky, empid, least, least_ahy, least_hy, two_by_two, willow, willow_ahy,
  willow_hy,
}
import ./station {
  Station, exclude, identify, open_station, rule, seen_by, settle_species, take_back,
}

const alder_hy = Candidate { ..alder, age: :hy }

// Returns Ann's thread, in which Bo has ruled out Willow at any age, and Cy every HY.
fn twice_answered(at: Station) -> Text {
  id = at.ann.send(Server.asking.ask(empid(), two_by_two))
  rule(at.bo, id, [any_willow])
  rule(at.cy, id, [:age(:hy)])
  id
}

fn lessons_on(who: TestClient, one: Candidate) -> List<Text> {
  notes = who.send(Server.field_notes.about(one.species))
  notes.lessons.map(it => "{it.author}: {it.excluded.join(", ")}")
}

test "a species and an age are each ruled out by one ruling, and the field notes follow that"
    with scenarios {
  play(() => {
    at = open_station()
    id = twice_answered(at)
    shown = seen_by(at.ann, id)
    expect shown.remaining == [least_ahy]
    expect shown.ruled_out.map(it => (it.candidate, it.excluded_by))
      == [(least_hy, [1]), (willow_hy, [0, 1]), (willow_ahy, [0])]

    expect settle_species(at.ann, id) fails e and e.kind is :invalid
    identify(at.ann, id)
    expect lessons_on(at.tom, least) == ["cy: Least Flycatcher (HY)"]
    expect lessons_on(at.tom, willow)
      == ["bo: Willow Flycatcher (HY), Willow Flycatcher (AHY)", "cy: Willow Flycatcher (HY)"]
  })
}

test "a candidate that's added later arrives ruled out, and counts in what a reply would restore"
    with scenarios, test_tabs {
  play(() => {
    at = open_station()
    id = twice_answered(at)
    at.bo.send(Server.amending.add_candidate(id, alder_hy))
    expect seen_by(at.ann, id).remaining == [least_ahy]
    expect seen_by(at.ann, id).ruled_out.last()?.excluded_by == [1]

    exclude(at.hana, id, [least_ahy])
    shown = seen_by(at.ann, id)
    expect shown.remaining.is_empty() and shown.blockers == [0, 1, 2]
    expect shown.replies.map(it => it.effect.restores)
      == [[willow_ahy], [least_hy, alder_hy], [least_ahy]]

    tab = at.tom.open_tab("/threads/{id}")
    expect tab.texts(css(".blocker strong")) == [
      "Willow Flycatcher (AHY)",
      "Least Flycatcher (HY) and Alder Flycatcher (HY)",
      "Least Flycatcher (AHY)",
    ]
  })
}

test "a reply shows its rulings as they were made, and what it now excludes"
    with scenarios, test_tabs {
  play(() => {
    at = open_station()
    id = twice_answered(at)
    exclude(at.hana, id, [least_hy])
    rule(at.hana, id, [:candidate(least_hy), :age(:ty), :age(:ty)])
    at.bo.send(Server.amending.add_candidate(id, alder_hy))
    tab = at.tom.open_tab("/threads/{id}")
    expect tab.texts(css(".excluded")) == [
      "Willow Flycatcher at any age",
      "HY, whatever the species",
      "Least Flycatcher (HY)",
      "Least Flycatcher (HY)",
      "TY, whatever the species",
    ]

    expect tab.texts(css(".now-excludes")) == [
      "Now excludes Willow Flycatcher (HY) and Willow Flycatcher (AHY).",
      "Now excludes Least Flycatcher (HY), Willow Flycatcher (HY), and Alder Flycatcher (HY).",
      "Now excludes Least Flycatcher (HY).",
    ]

    take_back(at.cy, id, 1)
    scenarios.wait(5s)
    expect tab.texts(css("#reply-2 .excluded")) == ["HY, whatever the species"]
    expect tab.count(css("#reply-2 .now-excludes")) == 0
  })
}

const least_sy = Candidate { ..least, age: :sy }
const least_asy = Candidate { ..least, age: :asy }

fn post_many_ages(who: TestClient) -> Text {
  who.send(Server.asking.ask(empid(), [least_hy, least_sy, least_asy, willow_ahy, alder]))
}

fn left_after(at: Station, ages: [Age]) -> List<Candidate> {
  id = post_many_ages(at.ann)
  rule(at.bo, id, ages.map(age => Ruling.age(age)))
  seen_by(at.ann, id).remaining
}

test "one reply's rulings are added together, and have to cover every year" with scenarios {
  play(() => {
    at = open_station()
    expect left_after(at, [:ahy]) == [least_hy, alder]
    expect left_after(at, [:sy, :asy]) == [least_hy, alder]
    expect left_after(at, [:ty, :aty]) == [least_hy, least_sy, willow_ahy, alder]
    expect left_after(at, [:hy, :ahy]).is_empty()
  })
}

test "separate replies are never added together" with scenarios {
  play(() => {
    Station { ann, bo, cy, .. } = open_station()
    id = post_many_ages(ann)
    rule(bo, id, [:age(:sy)])
    rule(cy, id, [:age(:asy)])
    expect seen_by(ann, id).remaining == [least_hy, willow_ahy, alder]
  })
}

test "a reply is refused if it excludes nothing, or names a species that isn't listed"
    with scenarios {
  play(() => {
    Station { ann, bo, .. } = open_station()
    id = post_many_ages(ann)
    expect rule(bo, id, [:age(:ty)]) fails e and e.message.contains("excludes nothing")
    expect rule(bo, id, [:age(:sy), :species(dusky.species)]) fails e
      and e.message == "Dusky Flycatcher isn't on this thread's list."
    expect seen_by(ann, id).replies.is_empty()
  })
}
