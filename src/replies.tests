import server/scenarios { anonymous }
import ./main { play }
import ./people { invited }
import ./samples { alder, empid, least, willow }
import ./station { Station, exclude, open_station, seen_by, take_back }

test "a thread shows what remains, and who excluded the rest" with scenarios {
  play(() => {
    Station { ann, bo, cy, id, .. } = open_station()
    exclude(bo, id, [alder, willow, alder])
    exclude(cy, id, [willow])

    shown = seen_by(ann, id)
    expect shown.remaining == [least]
    expect shown.ruled_out.map(it => it.candidate) == [willow, alder]
    expect shown.ruled_out[0].excluded_by == [0, 1] and shown.ruled_out[1].excluded_by == [0]
    expect shown.replies.map(it => it.author) == ["bo", "cy"]
    expect shown.replies[0].excludes == [willow, alder]
    expect seen_by(anonymous(), id) fails e and e.kind is :signed_out
  })
}

test "a trainee can't rule anything out, even in their own thread" with scenarios {
  play(() => {
    Station { ann, tom, id, .. } = open_station()
    for trainee in [ann, tom] {
      expect not seen_by(trainee, id).allowed.has(:rule_out)
      expect exclude(trainee, id, [willow]) fails e
        and e.message == "Only a bander can rule a candidate out."
    }
  })
}

test "a reply has to name candidates, and only those that are listed" with scenarios {
  play(() => {
    Station { bo, id, .. } = open_station()
    expect exclude(bo, id, []) fails e and e.message.contains("at least one")
    expect exclude(bo, id, [willow, Candidate { ..least, age: :sy }]) fails e
      and e.message == "Least Flycatcher (SY) isn't on this thread's list."
    expect exclude(bo, "nowhere", [willow]) fails e and e.kind is :not_found
    expect seen_by(bo, id).replies.is_empty()
  })
}

test "a thread takes 200 replies" with scenarios {
  set_time_limit(2m)
  play(() => {
    Station { bo, id, .. } = open_station()
    seen = Seen.of(seen_by(bo, id).bird)
    for _ in 0..200 {
      bo.send(Server.replies.rule_out(id, seen, 0, [:candidate(willow)], :bill, "Too narrow."))
    }

    expect exclude(bo, id, [alder]) fails e and e.message.contains("already has 200 replies")
  })
}

test "a reply's author or the head bander can withdraw it, and nobody else" with scenarios {
  play(() => {
    Station { ann, tom, bo, cy, hana, id } = open_station()
    exclude(bo, id, [willow])
    exclude(bo, id, [alder])
    for other in [copy ann, tom, cy] {
      expect not seen_by(other, id).replies[0].may_withdraw
      expect take_back(other, id, 0) fails e
        and e.message == "Only its author or the head bander can withdraw a reply."
    }

    take_back(bo, id, 0, note: "")
    expect seen_by(ann, id).remaining == [least, willow]
    expect take_back(hana, id, 0) fails e and e.message.contains("already been withdrawn")
    expect take_back(hana, id, 1, note: " ") fails e and e.message.contains("Tell its author why")
    take_back(hana, id, 1)

    shown = seen_by(ann, id)
    expect shown.remaining == [least, willow, alder]
    expect shown.replies.map(it => Text(it.withdrawal?.by else "")) == ["bo", "hana"]
  })
}

test "a made-up position is refused" with scenarios {
  play(() => {
    Station { hana, id, .. } = open_station()
    made_up = Effect { id, position: each(-1, 0, Int.max_value()), remaining: [], restores: [] }
    expect hana.send(
      Server.replies.withdraw(Seen.of(made_up), Seen.of(empid()), "Why not?")
    ) fails e and e.kind is :not_found
  })
}

test "a demoted bander's reply stands, and they can still withdraw it" with scenarios {
  play(() => {
    Station { ann, hana, id, .. } = open_station()
    (di, di_id) = invited("di", :bander)
    exclude(di, id, [willow])
    hana.send(Server.people.set_role(di_id, :trainee))
    expect seen_by(ann, id).remaining == [least, alder]
    expect exclude(di, id, [alder]) fails e and e.kind is :forbidden
    take_back(di, id, 0)
    expect seen_by(ann, id).remaining.size == 3
  })
}

test "a disabled bander's reply stands, in their name, until it's set aside" with scenarios {
  play(() => {
    Station { ann, hana, id, .. } = open_station()
    (di, di_id) = invited("di", :bander)
    exclude(di, id, [willow])
    effect = Seen.of(seen_by(di, id).replies[0].effect)
    hana.send(Server.people.set_disabled(di_id, true))
    expect di.send(Server.replies.withdraw(effect, Seen.of(empid()), "")) fails e
      and e.kind is :signed_out
    shown = seen_by(ann, id)
    expect shown.remaining == [least, alder] and shown.replies[0].author == "di"
    take_back(hana, id, 0)
    expect seen_by(ann, id).remaining.size == 3
  })
}

test "a reply isn't set aside unseen once someone else has cleared the way" with scenarios {
  play(() => {
    Station { bo, cy, hana, id, .. } = open_station()
    exclude(bo, id, [least, willow])
    exclude(cy, id, [alder])
    stale = seen_by(hana, id)
    expect stale.blockers == [0, 1]

    take_back(cy, id, 1)
    expect hana.send(
      Server.replies.withdraw(Seen.of(stale.replies[0].effect), Seen.of(empid()), "Unsure.")
    ) fails e and e.message.contains("What remains has just changed")
    expect seen_by(hana, id).remaining == [alder] and seen_by(hana, id).blockers.is_empty()
  })
}
