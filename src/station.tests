// The people in most scenes, and short ways for them to act. Each acts on what they'd see just now.
import calls { Seen }
import server/scenarios { TestClient }
import ../share/candidate { Candidate }
import ../share/evidence { Evidence }
import ../share/ruling { Ruling }
import ./account { joined }
import ./amending { Contents }
import ./asking
import ./closing { Outlook }
import ./people { invited }
import ./reading { ShownThread }
import ./replies
import ./samples { alder, empid, least, ticks, willow }

// Ann and Tom are trainees, Bo and Cy are banders, and Hana is a head bander. `id` is Ann's thread.
pub data Station {
  ann: TestClient,
  tom: TestClient,
  bo: TestClient,
  cy: TestClient,
  hana: TestClient,
  id: Text,
}

pub fn open_station() -> Station {
  ann = joined("ann")
  id = ann.send(Server.asking.ask(empid(), [least, willow, alder]))
  Station {
    ann,
    tom: joined("tom"),
    bo: invited("bo", :bander).0,
    cy: invited("cy", :bander).0,
    hana: invited("hana", :head_bander).0,
    id,
  }
}

pub fn seen_by(who: TestClient, id: Str) -> ShownThread { who.send(Server.reading.one(id)) }

pub fn exclude(
  who: TestClient,
  id: Str,
  candidates: List<Candidate>,
  evidence: Evidence = :bill,
  reason: Literal = "Too narrow.",
) {
  shown = seen_by(who, id)
  (seen, begun_at) = (Seen.of(shown.bird), shown.events.size)
  who.send(Server.replies.rule_out(id, seen, begun_at, ticks(candidates), evidence, Text(reason)))
}

pub fn rule(who: TestClient, id: Str, rulings: List<Ruling>) {
  shown = seen_by(who, id)
  (seen, begun_at) = (Seen.of(shown.bird), shown.events.size)
  who.send(Server.replies.rule_out(id, seen, begun_at, rulings, :bill, "Too narrow."))
}

pub fn take_back(who: TestClient, id: Str, position: Int, note: Literal = "It was a young bird.") {
  shown = seen_by(who, id)
  seen = Seen.of(shown.replies[position].effect)
  who.send(Server.replies.withdraw(seen, Seen.of(shown.bird), Text(note)))
}

pub fn outlook(who: TestClient, id: Str) -> Seen<Outlook> { Seen.of(seen_by(who, id).outlook) }

pub fn contents(who: TestClient, id: Str) -> Seen<Contents> { Seen.of(seen_by(who, id).contents) }
