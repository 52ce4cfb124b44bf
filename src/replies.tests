import server/scenarios { anonymous }
import ./main { play }
import ./samples { alder, least, willow }
import ./station { Station, exclude, open_station, seen_by }

test "a thread shows what remains, and who excluded the rest" with scenarios {
  play(() => {
    Station { ann, bo, cy, id, .. } = open_station()
    exclude(bo, id, [alder, willow, alder])
    exclude(cy, id, [willow])

    shown = seen_by(ann, id)
    expect shown.remaining == [least]
    expect shown.ruled_out.map(it => it.candidate) == [willow, alder]
    expect shown.ruled_out[0].excluded_by == [0, 1] and shown.ruled_out[1].excluded_by == [0]
    expect shown.replies.map(it => it.author) == ["bo", "cy"]
    expect shown.replies[0].excludes == [willow, alder]
    expect seen_by(anonymous(), id) fails e and e.kind is :signed_out
  })
}

test "a trainee can't rule anything out, even in their own thread" with scenarios {
  play(() => {
    Station { ann, tom, id, .. } = open_station()
    for trainee in [ann, tom] {
      expect not seen_by(trainee, id).allowed.has(:rule_out)
      expect exclude(trainee, id, [willow]) fails e
        and e.message == "Only a bander can rule a candidate out."
    }
  })
}

test "a reply has to name candidates, and only those that are listed" with scenarios {
  play(() => {
    Station { bo, id, .. } = open_station()
    expect exclude(bo, id, []) fails e and e.message.contains("at least one")
    expect exclude(bo, id, [willow, Candidate { ..least, age: :sy }]) fails e
      and e.message == "Least Flycatcher (SY) isn't on this thread's list."
    expect exclude(bo, "nowhere", [willow]) fails e and e.kind is :not_found
    expect seen_by(bo, id).replies.is_empty()
  })
}

test "a thread takes 200 replies" with scenarios {
  set_time_limit(2m)
  play(() => {
    Station { bo, id, .. } = open_station()
    seen = Seen.of(seen_by(bo, id).bird)
    for _ in 0..200 {
      bo.send(Server.replies.rule_out(id, seen, [willow], :bill, "Too narrow."))
    }

    expect exclude(bo, id, [alder]) fails e and e.message.contains("already has 200 replies")
  })
}
