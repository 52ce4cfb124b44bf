// Anyone can join, so these have one person write as much as they can.
import server/scenarios
import ./closing
import ./main { play }
import ./remarks
import ./samples { alder, least, willow }
import ./station { Station, exclude, open_station, outlook, seen_by, take_back }

test "a stranger's remarks can't bury a thread, or stop it from being settled" with scenarios {
  set_time_limit(2m)
  play(() => {
    Station { ann, tom, bo, id, .. } = open_station()
    for _ in 0..500 { tom.send(Server.remarks.add(id, "Buy my binoculars.")) }
    expect tom.send(Server.remarks.add(id, "Buy my binoculars.")) fails e
      and e.message.contains("no room")

    ann.send(Server.remarks.add(id, "Sorry about that."))
    exclude(bo, id, [least])
    take_back(bo, id, 0)
    exclude(bo, id, [willow, alder])
    ann.send(Server.closing.identify(outlook(ann, id)))
    expect seen_by(tom, id).status == :identified(least)
  })
}
