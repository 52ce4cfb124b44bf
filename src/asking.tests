import extra/data_table { Query }
import server/scenarios { anonymous, kill, start }
import ../share/candidate { Species }
import ./account { joined }
import ./main { play }
import ./station { seen_by }
import ./samples { alder, date_of, empid, least, willow }
import ./board

test "a bird is posted once, even if it's sent again after a restart" with scenarios {
  play(() => {
    ann = joined("ann")
    same_call = ann.with_header("idempotency-key", "k1")
    id = same_call.send(Server.asking.ask(empid(), [least, willow]))
    kill()
    start([])
    expect same_call.send(Server.asking.ask(empid(), [least, willow])) == id
    expect ann.send(Server.board.list(Query {})).rows.map(it => it.title) == ["Small gray Empid"]
    expect anonymous().send(Server.board.list(Query {})) fails e and e.kind is :signed_out
  })
}

test "a thread needs from 2 to 16 different candidates" with scenarios {
  play(() => {
    ann = joined("ann")
    expect ann.send(Server.asking.ask(empid(), [least])) fails e
      and e.message.contains("at least two")

    shouted = Candidate { species: " LEAST flycatcher" }
    expect ann.send(Server.asking.ask(empid(), [least, alder, shouted])) fails e
      and e.message.contains("is already on the list")

    (chosen, typed) =
      (Candidate { ..least, age: :hy }, Candidate { species: "Least Flycatcher (HY)" })
    expect ann.send(Server.asking.ask(empid(), [chosen, typed])) fails e
      and e.message.contains("is already on the list")

    many = List.filled_by(17, i => Candidate { species: "Warbler {i}" })
    expect ann.send(Server.asking.ask(empid(), many)) fails e and e.message.contains("room for 16")
    _ = ann.send(Server.asking.ask(empid(), many[..16]))
    _ = ann.send(Server.asking.ask(empid(), [least, Candidate { ..least, age: :hy }]))
  })
}

test "a bird can have been caught today, but not tomorrow" with scenarios {
  play(() => {
    ann = joined("ann")
    today = Bird { ..empid(), caught_on: date_of("2027-03-01") }
    _ = ann.send(Server.asking.ask(today, [least, willow]))
    tomorrow = Bird { ..empid(), caught_on: date_of("2027-03-02") }
    expect ann.send(Server.asking.ask(tomorrow, [least, willow])) fails e
      and e.message == "That day hasn't come yet."
  })
}

test "a day begins at 10:00 UTC on the day before, when it's midnight in Kiribati" {
  caught = Bird { ..empid(), caught_on: date_of("2027-03-02") }
  midnight = time.parse("2027-03-01T10:00:00Z") else panic("that's a time")
  expect check_date(caught, midnight) succeeds
  expect check_date(caught, midnight - 1s) fails _
}

test "a code or a name from the checklist is saved as the checklist has it" with scenarios {
  play(() => {
    ann = joined("ann")
    typed: List<Species> = ["lefl", " willow flycatcher", "Empidonax sp. "]
    id = ann.send(Server.asking.ask(empid(), typed.map(species => Candidate { species })))
    expect seen_by(ann, id).candidates == [least, willow, Candidate { species: "Empidonax sp." }]
  })
}
