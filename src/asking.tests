import unicode
import extra/data_table { Query }
import server/scenarios { anonymous, kill, start }
import ../share/candidate { Age, Species }
import ../share/checklist
import ./account { joined }
import ./main { play }
import ./station { seen_by }
import ./samples { alder, date_of, empid, least, least_ahy, least_hy, two_by_two, willow }
import ./amending
import ./board

test "a bird is posted once, even if it's sent again after a restart" with scenarios {
  play(() => {
    ann = joined("ann")
    same_call = ann.with_header("idempotency-key", "k1")
    id = same_call.send(Server.asking.ask(empid(), [least, willow]))
    kill()
    start([])
    expect same_call.send(Server.asking.ask(empid(), [least, willow])) == id
    expect ann.send(Server.board.list(Query {})).rows.map(it => it.title) == ["Small gray Empid"]
    expect anonymous().send(Server.board.list(Query {})) fails e and e.kind is :signed_out
  })
}

test "a thread needs from 2 to 16 different candidates" with scenarios {
  play(() => {
    ann = joined("ann")
    expect ann.send(Server.asking.ask(empid(), [least])) fails e
      and e.message.contains("at least two")

    shouted = Candidate { species: " LEAST flycatcher" }
    expect ann.send(Server.asking.ask(empid(), [least, alder, shouted])) fails e
      and e.message.contains("is already on the list")

    (chosen, typed) =
      (Candidate { ..least, age: :hy }, Candidate { species: "Least Flycatcher (HY)" })
    expect ann.send(Server.asking.ask(empid(), [chosen, typed])) fails e
      and e.message.contains("is already on the list")

    many = List.filled_by(17, i => Candidate { species: "Warbler {i}" })
    expect ann.send(Server.asking.ask(empid(), many)) fails e and e.message.contains("room for 16")
    _ = ann.send(Server.asking.ask(empid(), many[..16]))
    _ = ann.send(Server.asking.ask(empid(), [least_hy, least_ahy]))
  })
}

test "a post or an addition that would make an overlap is refused, and both are named"
    with scenarios {
  play(() => {
    ann = joined("ann")
    least_sy = Candidate { ..least, age: :sy }
    expect ann.send(Server.asking.ask(empid(), [least_ahy, least_sy])) fails e
      and e.message.starts_with("Least Flycatcher (SY) overlaps Least Flycatcher (AHY),")
    expect ann.send(Server.asking.ask(empid(), [least, least_hy])) fails e
      and e.message.starts_with("Least Flycatcher (HY) overlaps Least Flycatcher,")
    _ = ann.send(Server.asking.ask(empid(), [least_ahy, Candidate { ..willow, age: :sy }]))
    older = [Age.sy, :ty, :aty].map(age => Candidate { ..least, age })
    _ = ann.send(Server.asking.ask(empid(), older))

    id = ann.send(Server.asking.ask(empid(), two_by_two))
    added = Candidate { species: "lefl", age: :asy }
    expect ann.send(Server.amending.add_candidate(id, added)) fails e
      and e.message.starts_with("Least Flycatcher (ASY) overlaps Least Flycatcher (AHY),")
    expect seen_by(ann, id).candidates == two_by_two
  })
}

test "two ages of a species overlap just when they share a year, however it's spelled" {
  sharing: List<Text> = ["AHY SY", "AHY TY", "AHY ASY", "AHY ATY", "ASY TY", "ASY ATY"]
  (a, b) = (each(Age.all), each(Age.all))
  one = Candidate { species: "Baird's Sparrow", age: a }
  other = Candidate { species: "baird’s  sparrow", age: b }
  if a == b or sharing.has("{a.code} {b.code}") or sharing.has("{b.code} {a.code}") {
    expect check_candidates([one, other]) fails _
  } else {
    expect check_candidates([one, other]) succeeds
  }

  expect check_candidates([one, Candidate { ..other, age: none }]) fails _
}

test "an age that's typed into a name is only part of that name" {
  expect check_candidates([least, Candidate { species: "Least Flycatcher (HY)" }]) succeeds
}

test "a thread that already has an overlap can take another candidate, or lose one" {
  expect check_candidates([least, least_hy, willow], kept_count: each(2, 3)) succeeds
  expect check_candidates([least, least_hy, least_ahy], kept_count: 2) fails _
}

test "a bird can have been caught today, but not tomorrow" with scenarios {
  play(() => {
    ann = joined("ann")
    today = Bird { ..empid(), caught_on: date_of("2027-03-01") }
    _ = ann.send(Server.asking.ask(today, [least, willow]))
    tomorrow = Bird { ..empid(), caught_on: date_of("2027-03-02") }
    expect ann.send(Server.asking.ask(tomorrow, [least, willow])) fails e
      and e.message == "That day hasn't come yet."
  })
}

test "nor before 1900" with scenarios {
  play(() => {
    early = Bird { ..empid(), caught_on: date_of(each("0026-09-01", "1899-12-31")) }
    expect joined("ann").send(Server.asking.ask(early, [least, willow])) fails e
      and (e.kind, e.field) == (:invalid, "caught_on")
  })
}

test "a day begins at 10:00 UTC on the day before, when it's midnight in Kiribati" {
  caught = Bird { ..empid(), caught_on: date_of("2027-03-02") }
  midnight = time.parse("2027-03-01T10:00:00Z") else panic("that's a time")
  expect check_date(caught, midnight) succeeds
  expect check_date(caught, midnight - 1s) fails _
}

test "a code or a name from the checklist is saved as the checklist has it" with scenarios {
  play(() => {
    ann = joined("ann")
    typed: List<Species> = ["lefl", " willow flycatcher", "Empidonax sp. "]
    id = ann.send(Server.asking.ask(empid(), typed.map(species => Candidate { species })))
    expect seen_by(ann, id).candidates == [least, willow, Candidate { species: "Empidonax sp." }]
  })
}

// ## Names that read the same
// The claim on `check_candidates` shares `is_same` with the code, so these tests judge that.

fn named(typed: Str) -> Candidate { Candidate { species: Text(typed) } }

// Returns `name` with each of Unicode's spaces and invisible characters, and each kind of
// apostrophe and hyphen.
fn retypings(name: Str) -> List<Text> {
  var typed: List<Text> = [unicode.upper(name), unicode.nfd(name), name.replace(" ", "  ")]
  for code in 0..0xE0200 {
    c = Char.of(code) else continue
    if c.is_space() { typed.extend([name.replace(" ", "{c}"), "{c}{name}{c}"]) }
    if unicode.is_default_ignorable(c) { typed.extend([name.replace("a", "a{c}"), "{c} {name}"]) }
  }

  for apostrophe in "‘’ʼ´`′".chars { typed.push(name.replace("'", "{apostrophe}")) }
  for hyphen in "‐‑‒–—−".chars { typed.push(name.replace("-", "{hyphen}")) }
  typed
}

test "however a name is retyped, it isn't listed twice" {
  name = each("Bicknell's Thrush", "Gray-cheeked Thrush", "Rüppell's Black-cap Warbler")
  for typed in retypings(name) {
    // A thread may have the name just as it was typed, from an earlier release.
    expect check_candidates([named(typed), named(name)]) fails _
    expect check_candidates([named(name).tidied(), named(typed).tidied()]) fails _
  }
}

// Returns `letters` with a mark after each, which is nothing, or an apostrophe, a hyphen or a
// space.
fn punctuated(letters: Str, choices: [u8]) -> Text {
  marks = "'‘’ʼ´`′-‐‑‒–—− \t\u{a0}\u{3000}".chars.map(c => "{c}") + List.filled(6, Text(""))
  var typed = "", i = 0
  for c in letters.chars {
    typed.add("{c}{if choices.get(i) is some(n) { marks[Int(n) % marks.size] } else { "" }}")
    i += 1
  }

  typed
}

test "two names are one species just when their letters are the same" (a: List<u8>, b: List<u8>) {
  names: List<Text> = [
    "BellsVireo", "BellVireo", "BelsVireo", "Bells.Vireo", "Bells_Vireo", "Bells/Vireo",
    "BellsViréo", "BellsVireo2", "Bell\"sVireo", "BellʻsVireo", "VireoBells", "鶯", "鴨",
  ]

  for one in names {
    for other in names {
      pair = [named(punctuated(one, a)), named(punctuated(unicode.upper(other), b))]
      if one == other { expect check_candidates(pair) fails _ } else { check_candidates(pair) }
    }
  }
}

test "however a name or a code from the checklist is retyped, it's saved as the checklist has it" {
  (name, saved) = each(
    ("Bicknell's Thrush", "Bicknell's Thrush"),
    ("Gray-cheeked Thrush", "Gray-cheeked Thrush"),
    ("cawa", "Canada Warbler"),
  )
  for typed in retypings(name) { expect named(typed).tidied() == named(saved) }
}

test "every name on the checklist is found and suggested without its apostrophe, hyphens or spaces" {
  for (code, name) in checklist.search("") {
    spaced = name.replace("'", "").replace("-", " ")
    for typed in [copy spaced, spaced.replace(" ", ""), spaced.replace(" ", "–"), "’{spaced}"] {
      expect named(typed).tidied() == named(name)
      expect checklist.search(typed).has((code, name))
    }
  }
}

test "a code has to be typed whole, and nothing else is guessed at" {
  typed = each("SW TH", "S-WTH", "SWTH'", "Swainson Thrush", "Swainsens Thrush", "Swainsons.Thrush")
  expect named(typed).tidied() == named(typed) and checklist.search(typed).is_empty()
}

test "names that read differently are all kept apart" {
  names = checklist.search("").map(it => copy it.1)
    + ["Rüppell's Warbler", "Ruppell's Warbler", "鶯", "鴨"]
  for i, name in names {
    expect named(name).tidied() == named(name)
    for other in names[..i] {
      expect check_candidates([named(other), named(name)]) succeeds
    }
  }
}

test "a thread that already has two names that read the same can still take another" {
  listed = [named("Baird's Sparrow"), named("Baird’s Sparrow")]
  expect check_candidates(listed + [least], kept_count: 2) succeeds
  expect check_candidates(listed + [named("Baird‘s Sparrow")], kept_count: 2) fails _
}

test "a thread that already has a candidate with no name can take another, or lose one" {
  expect check_candidates([named("-"), named("'"), least], kept_count: each(2, 3)) succeeds
  expect check_candidates([least, willow, named("-")], kept_count: 2) fails _
}

test "tidying leaves something of any name" {
  for code in 0..0x10000 {
    species = Species.of("{Char.of(code) else continue}") else continue
    expect not Candidate { species }.tidied().species.is_blank()
  }
}
