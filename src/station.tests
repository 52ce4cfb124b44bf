// The people in most scenes, and short ways for them to act. Each acts on what they'd see just now.
import calls { Edit, Seen }
import server/scenarios { TestClient }
import ../share/bird { Bird }
import ../share/candidate { Candidate }
import ../share/evidence { Evidence }
import ../share/ruling { Ruling }
import ./account { joined }
import ./amending { Contents }
import ./asking
import ./closing { Outlook }
import ./people { invited }
import ./reading { ShownThread }
import ./replies
import ./samples { alder, empid, least, ticks, willow }

// Ann and Tom are trainees, Bo and Cy are banders, and Hana is a head bander. `id` is Ann's thread.
pub data Station {
  ann: TestClient,
  tom: TestClient,
  bo: TestClient,
  cy: TestClient,
  hana: TestClient,
  id: Text,
}

pub fn open_station() -> Station {
  ann = joined("ann")
  id = ann.send(Server.asking.ask(empid(), [least, willow, alder]))
  Station {
    ann,
    tom: joined("tom"),
    bo: invited("bo", :bander).0,
    cy: invited("cy", :bander).0,
    hana: invited("hana", :head_bander).0,
    id,
  }
}

pub fn seen_by(who: TestClient, id: Str) -> ShownThread { who.send(Server.reading.one(id)) }

pub fn rule(
  who: TestClient,
  id: Str,
  rulings: List<Ruling>,
  evidence: Evidence = :bill,
  reason: Literal = "Too narrow.",
) {
  shown = seen_by(who, id)
  (seen, begun_at) = (Seen.of(shown.bird), shown.events.size)
  who.send(Server.replies.rule_out(id, seen, begun_at, rulings, evidence, Text(reason)))
}

// A reply that ticks each of these candidates.
pub fn exclude(
  who: TestClient,
  id: Str,
  candidates: List<Candidate>,
  evidence: Evidence = :bill,
  reason: Literal = "Too narrow.",
) {
  rule(who, id, ticks(candidates), evidence: evidence, reason: reason)
}

pub fn take_back(who: TestClient, id: Str, position: Int, note: Literal = "It was a young bird.") {
  shown = seen_by(who, id)
  seen = Seen.of(shown.replies[position].effect)
  who.send(Server.replies.withdraw(seen, Seen.of(shown.bird), Text(note)))
}

// This adds 10 mm, so it's a correction however often it's made.
pub fn correct_the_wing(who: TestClient, id: Str) {
  was = seen_by(who, id).bird
  corrected = Bird { ..was, wing: (was.wing else panic("it was measured")) + 10.0 }
  _ = who.send(Server.amending.correct(id, Edit.of(was, corrected)))
}

pub fn identify(who: TestClient, id: Str) { who.send(Server.closing.identify(outlook(who, id))) }

pub fn settle_species(who: TestClient, id: Str) {
  who.send(Server.closing.settle_species(outlook(who, id)))
}

pub fn outlook(who: TestClient, id: Str) -> Seen<Outlook> { Seen.of(seen_by(who, id).outlook) }

pub fn contents(who: TestClient, id: Str) -> Seen<Contents> { Seen.of(seen_by(who, id).contents) }
