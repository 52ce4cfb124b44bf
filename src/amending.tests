import calls { Seen }
import server/scenarios { stored_rows }
import ./main { play }
import ./remarks
import ./replies
import ./samples { alder, date_of, dusky, empid, least, willow }
import ./station { Station, contents, correct_the_wing, exclude, open_station, seen_by, take_back }

test "only the asker corrects the record, and earlier replies are marked" with scenarios {
  play(() => {
    Station { ann, tom, bo, hana, id, .. } = open_station()
    exclude(bo, id, [willow])
    for other in [tom, copy bo, hana] {
      expect not seen_by(other, id).allowed.has(:correct)
      expect correct_the_wing(other, id) fails e and e.kind is :forbidden
    }

    postdated = Edit.of(empid(), Bird { ..empid(), caught_on: date_of("2030-01-01") })
    expect ann.send(Server.amending.correct(id, postdated)) fails e and e.kind is :invalid
    correct_the_wing(ann, id)
    exclude(bo, id, [least])

    shown = seen_by(ann, id)
    expect shown.bird.wing == 72.5 and shown.remaining == [alder]
    expect shown.replies.map(it => it.predates_correction) == [true, false]
  })
}

test "a reply that was written from the old record is refused" with scenarios {
  play(() => {
    Station { ann, bo, id, .. } = open_station()
    correct_the_wing(ann, id)
    stale = Server.replies.rule_out(
      id,
      Seen.of(empid()),
      0,
      [:candidate(willow)],
      :wing_length,
      "Too short.",
    )
    expect bo.send(stale) fails e and e.message.contains("just corrected")
  })
}

test "a correction from an old copy of the record doesn't undo a newer one" with scenarios {
  play(() => {
    Station { ann, id, .. } = open_station()
    correct_the_wing(ann, id)
    stale = Server.amending.correct(id, Edit.of(empid(), Bird { ..empid(), fat: 2 }))
    expect ann.send(stale) fails e and e.kind is :invalid
    expect seen_by(ann, id).bird == Bird { ..empid(), wing: 72.5 }
  })
}

test "a candidate that's added when nothing is left remains" with scenarios {
  play(() => {
    Station { ann, tom, bo, id, .. } = open_station()
    exclude(bo, id, [least, willow, alder])
    expect tom.send(Server.amending.add_candidate(id, dusky)) fails e and e.kind is :forbidden
    expect ann.send(Server.amending.add_candidate(id, least)) fails e
      and e.message == "Least Flycatcher is already on the list."

    bo.send(Server.amending.add_candidate(id, dusky))
    expect seen_by(ann, id).remaining == [dusky] and seen_by(ann, id).blockers.is_empty()
  })
}

test "the asker can take a candidate off, down to two" with scenarios {
  play(() => {
    Station { ann, hana, id, .. } = open_station()
    expect hana.send(Server.amending.remove_candidate(id, alder)) fails e and e.kind is :forbidden
    ann.send(Server.amending.remove_candidate(id, alder))
    expect ann.send(Server.amending.remove_candidate(id, willow)) fails e
      and e.message.contains("at least two")
    expect seen_by(ann, id).remaining == [least, willow]
  })
}

test "even a withdrawn reply keeps the candidates and the thread in place" with scenarios {
  play(() => {
    Station { ann, bo, hana, id, .. } = open_station()
    exclude(bo, id, [willow])
    take_back(bo, id, 0)
    expect ann.send(Server.amending.remove_candidate(id, alder)) fails e and e.kind is :forbidden
    expect ann.send(Server.amending.delete(contents(ann, id))) fails e and e.kind is :forbidden
    expect hana.send(Server.amending.delete(contents(ann, id))) fails e and e.kind is :forbidden
  })
}

test "deleting a thread takes its history too" with scenarios {
  play(() => {
    Station { ann, tom, bo, hana, id, .. } = open_station()
    tom.send(Server.remarks.add(id, "Wrong station?"))
    expect stored_rows("events").size == 1
    expect bo.send(Server.amending.delete(contents(ann, id))) fails e and e.kind is :forbidden
    (if each(true, false) { ann } else { hana }).send(Server.amending.delete(contents(ann, id)))
    expect seen_by(tom, id) fails e and e.kind is :not_found
    expect stored_rows("events").is_empty()
  })
}

test "a bird that's been ruled out can't come back under a name that reads the same"
    with scenarios {
  play(() => {
    Station { ann, bo, .. } = open_station()
    swainsons = Candidate { species: "Swainson's Thrush" }
    id = ann.send(Server.asking.ask(empid(), [swainsons, least]))
    exclude(bo, id, [swainsons, least])

    // A phone types the first, and a paste from a web page or a PDF can give the others.
    again = Candidate {
      species: each(
        "Swainson’s Thrush",
        "Swainson's\u{a0}Thrush",
        "Least  Flycatcher",
        "LEFL\u{a0}",
      ),
    }

    expect ann.send(Server.amending.add_candidate(id, again)) fails e
      and e.message.contains("is already on the list")
  })
}
