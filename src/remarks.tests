import server/scenarios
import ./closing
import ./main { play }
import ./samples { alder, least, willow }
import ./station { Station, exclude, open_station, outlook, seen_by, take_back }

test "the history has all that happened, in order, and a remark excludes nothing" with scenarios {
  play(() => {
    Station { ann, tom, bo, hana, id, .. } = open_station()
    exclude(bo, id, [willow])
    take_back(hana, id, 0)
    ann.send(Server.closing.give_up(outlook(ann, id), "No photos."))
    tom.send(Server.remarks.add(id, "Not Alder, surely?"))
    bo.send(Server.closing.reopen(outlook(bo, id), "Found some."))

    shown = seen_by(ann, id)
    expect shown.remaining == [least, willow, alder]
    expect shown.events.map(it => it.actor) == ["bo", "hana", "ann", "tom", "bo"]
    expect shown.events.map(it => it.what) == [
      :replied(0),
      :withdrew(0),
      :gave_up("No photos."),
      :remarked("Not Alder, surely?"),
      :reopened("Found some."),
    ]
  })
}

test "a remark's author or the head bander can remove it, and nothing else" with scenarios {
  play(() => {
    Station { ann, tom, bo, hana, id, .. } = open_station()
    tom.send(Server.remarks.add(id, "Buy my binoculars."))
    exclude(bo, id, [willow])
    for other in [copy ann, bo] {
      expect not seen_by(other, id).events[0].may_remove
      expect other.send(Server.remarks.remove(id, 0)) fails e and e.kind is :forbidden
    }

    expect hana.send(Server.remarks.remove(id, 1)) fails e and e.kind is :not_found
    (if each(true, false) { tom } else { hana }).send(Server.remarks.remove(id, 0))
    expect seen_by(ann, id).events.map(it => it.what) == [:removed_remark, :replied(0)]
  })
}
