import tasks
import server/scenarios { kill, start }
import ./main { play }
import ./replies
import ./samples { alder, least, willow }
import ./station { Station, exclude, identify, open_station, outlook, seen_by, take_back }

test "a thread is identified with one candidate left, and not with two or none" with scenarios {
  play(() => {
    Station { ann, bo, id, .. } = open_station()
    exclude(bo, id, [willow])
    expect identify(ann, id) fails e and e.message.starts_with("2 candidates remain")

    exclude(bo, id, [alder])
    exclude(bo, id, [least])
    expect identify(ann, id) fails e and e.message.starts_with("Nothing is left")

    take_back(bo, id, 1)
    identify(ann, id)
    kill()
    start([])
    expect seen_by(ann, id).status == :identified(alder)
  })
}

test "a thread isn't identified as a bird that its closer didn't see" with scenarios {
  play(() => {
    Station { ann, bo, id, .. } = open_station()
    exclude(bo, id, [willow, alder])
    stale = outlook(ann, id)
    take_back(bo, id, 0)
    exclude(bo, id, [least, alder])
    expect ann.send(Server.closing.identify(stale)) fails e and e.message.contains("just changed")
    expect seen_by(ann, id).status == :open
  })
}

test "a thread isn't given up, or reopened, on a view that's out of date" with scenarios {
  play(() => {
    Station { ann, bo, id, .. } = open_station()
    before_reply = outlook(ann, id)
    exclude(bo, id, [willow, alder])
    expect ann.send(Server.closing.give_up(before_reply, "Stuck.")) fails e
      and e.message.contains("just changed")

    ann.send(Server.closing.give_up(outlook(ann, id), "Stuck."))
    reopening = Server.closing.reopen(outlook(bo, id), "One is left.")
    bo.send(reopening)
    identify(ann, id)
    expect bo.send(reopening) fails e and e.message.contains("just changed")
    expect seen_by(ann, id).status == :identified(least)
  })
}

test "only the asker or the head bander closes a thread" with scenarios {
  play(() => {
    Station { tom, bo, hana, id, .. } = open_station()
    exclude(bo, id, [willow, alder])
    for other in [tom, bo] {
      expect not seen_by(other, id).allowed.has(:close)
      seen = outlook(other, id)
      expect other.send(Server.closing.identify(seen)) fails e and e.kind is :forbidden
      expect other.send(Server.closing.give_up(seen, "No photos.")) fails e and e.kind is :forbidden
    }

    identify(hana, id)
  })
}

test "a closed thread takes no reply or withdrawal until it's reopened" with scenarios {
  play(() => {
    Station { ann, tom, bo, hana, id, .. } = open_station()
    exclude(bo, id, [willow, alder])
    late = outlook(ann, id)
    ann.send(each(Server.closing.identify(late), Server.closing.give_up(late, "No photos.")))
    expect exclude(bo, id, [least]) fails e and e.message.contains("is closed")
    expect take_back(bo, id, 0) fails e and e.message.contains("is closed")
    expect take_back(hana, id, 0) fails e and e.message.contains("is closed")
    expect tom.send(Server.closing.reopen(outlook(tom, id), "Too soon.")) fails e
      and e.kind is :forbidden

    bo.send(Server.closing.reopen(outlook(bo, id), "Too soon."))
    expect ann.send(Server.closing.identify(late)) fails e and e.message.contains("just changed")
    take_back(bo, id, 0)
    expect seen_by(ann, id).remaining.size == 3
  })
}

test "of a closing, a reply and a withdrawal at the same moment, the closing is first or is refused"
    with scenarios {
  set_time_limit(2m)
  simulate(only: [], () => play(() => {
    Station { ann, bo, cy, id, .. } = open_station()
    exclude(bo, id, [willow, alder])
    shown = seen_by(ann, id)
    racing = [
      ann.new_call(Server.closing.identify(Seen.of(shown.outlook))),
      cy.new_call(
        Server.replies.rule_out(id, Seen.of(shown.bird), 1, [:candidate(least)], :tail, "Too long.")
      ),
      bo.new_call(
        Server.replies.withdraw(Seen.of(shown.replies[0].effect), Seen.of(shown.bird), "")
      ),
    ]

    went_through = tasks.map_index(3, i => racing[i].send().status() < 300)
    expect went_through[0] != (went_through[1] or went_through[2])
    expect seen_by(ann, id).status == if went_through[0] { :identified(least) } else { :open }
  }))
}
