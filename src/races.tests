// Several people act on one thread at the same moment. src/closing.tests has the race to close it.
import calls { Seen }
import tasks
import server/scenarios { Call, stored_rows }
import ../share/candidate { Candidate }
import ./amending
import ./closing
import ./main { play }
import ./photos { png }
import ./replies
import ./samples { alder, dusky, empid, least, willow }
import ./station { Station, contents, exclude, open_station, outlook, seen_by }

fn race(scene: fn(Station)) { simulate(only: [], () => play(() => scene(open_station()))) }

fn statuses(racing: [Call]) -> List<Int> {
  tasks.map_index(racing.size, i => racing[i].send().status())
}

test "two people who both clear a contradiction take out one reply between them" with scenarios {
  set_time_limit(2m)
  race(at => {
    exclude(at.bo, at.id, [least, willow])
    exclude(at.cy, at.id, [alder])
    shown = seen_by(at.hana, at.id)
    ended = statuses([
      at.hana.new_call(
        Server.replies.withdraw(Seen.of(shown.replies[0].effect), Seen.of(shown.bird), "Unsure.")
      ),
      at.cy.new_call(
        Server.replies.withdraw(Seen.of(shown.replies[1].effect), Seen.of(shown.bird), "")
      ),
    ])

    expect ended.sorted() == [200, 400]
    expect seen_by(at.ann, at.id).remaining
      == if ended[0] == 200 { [least, willow] } else { [alder] }
  })
}

test "a first reply isn't lost to a deletion, or left excluding what's been taken off"
    with scenarios {
  set_time_limit(2m)
  is_deletion = each(true, false)
  race(at => {
    undoing = if is_deletion {
      Server.amending.delete(contents(at.ann, at.id))
    } else {
      Server.amending.remove_candidate(at.id, alder)
    }

    ended = statuses([
      at.bo.new_call(
        Server.replies.rule_out(at.id, Seen.of(empid()), 0, [:candidate(alder)], :tail, "Too long.")
      ),
      at.ann.new_call(undoing),
    ])

    if ended[0] == 200 {
      shown = seen_by(at.tom, at.id)
      expect ended[1] == 403 and shown.candidates.size == 3 and shown.remaining == [least, willow]
    } else if is_deletion {
      expect ended == [404, 200] and stored_rows("threads").is_empty()
    } else {
      expect ended == [400, 200] and seen_by(at.tom, at.id).replies.is_empty()
    }
  })
}

test "a reply that races an added candidate is saved before it, or is held" with scenarios {
  set_time_limit(2m)
  race(at => {
    ended = statuses([
      at.bo.new_call(
        Server.replies.rule_out(at.id, Seen.of(empid()), 0, [:candidate(alder)], :tail, "Too long.")
      ),
      at.ann.new_call(Server.amending.add_candidate(at.id, dusky)),
    ])

    history = seen_by(at.tom, at.id).events.map(it => it.what)
    expect (ended == [200, 200] and history == [:replied(0), :added(dusky)])
      or (ended == [400, 200] and history == [:added(dusky)])
  })
}

test "a candidate that three people add at once is listed once" with scenarios {
  set_time_limit(2m)
  race(at => {
    adding =
      [at.ann, at.bo, at.cy].map(who => who.new_call(Server.amending.add_candidate(at.id, dusky)))
    expect statuses(adding).sorted() == [200, 400, 400]
    expect seen_by(at.tom, at.id).candidates == [least, willow, alder, dusky]
  })
}

test "of two overlapping candidates that are added at once, one is listed" with scenarios {
  set_time_limit(2m)
  race(at => {
    rivals = [Candidate { ..dusky, age: :ahy }, Candidate { ..dusky, age: :sy }]
    ended = statuses([
      at.bo.new_call(Server.amending.add_candidate(at.id, rivals[0])),
      at.cy.new_call(Server.amending.add_candidate(at.id, rivals[1])),
    ])

    expect ended.sorted() == [200, 400]
    expect seen_by(at.tom, at.id).candidates[3..] == [rivals[if ended[0] == 200 { 0 } else { 1 }]]
  })
}

// An upload is stored before its transaction begins, which leaves time for the thread to close.
test "a photo that races a closing is added before it, or not at all" with scenarios {
  set_time_limit(2m)
  race(at => {
    ended = statuses([
      at.ann.new_call(Server.photos.add(at.id, png())),
      at.hana.new_call(Server.closing.give_up(outlook(at.hana, at.id), "Stuck.")),
    ])

    shown = seen_by(at.tom, at.id)
    expect ended == [200, 200] or ended == [403, 200]
    expect shown.photo_ids.size == if ended[0] == 200 { 1 } else { 0 }
    expect shown.events.last()?.what == :gave_up("Stuck.")
  })
}
