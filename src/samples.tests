// The bird and the candidates that most tests use.
import time
import ../share/bird { Bird }
import ../share/candidate { Candidate }
import ../share/ruling { Ruling }
import ./thread { Reply, Thread, Withdrawal }

pub const least = Candidate { species: "Least Flycatcher" }
pub const willow = Candidate { species: "Willow Flycatcher" }
pub const alder = Candidate { species: "Alder Flycatcher" }
pub const dusky = Candidate { species: "Dusky Flycatcher" }

pub const least_hy = Candidate { ..least, age: :hy }
pub const least_ahy = Candidate { ..least, age: :ahy }
pub const willow_hy = Candidate { ..willow, age: :hy }
pub const willow_ahy = Candidate { ..willow, age: :ahy }
pub const two_by_two: List<Candidate> = [least_hy, least_ahy, willow_hy, willow_ahy]

pub fn date_of(text: Str) -> time.Date { time.Date.parse(text) else panic("that isn't a date") }

pub fn empid() -> Bird {
  Bird {
    title: "Small gray Empid",
    caught_on: date_of("2027-02-27"),
    description: "Bold eye ring, and a short primary projection.",
    wing: 62.5,
  }
}

pub const any_willow = Ruling.species(willow.species)

pub fn ticks(candidates: [Candidate]) -> List<Ruling> {
  candidates.map(one => Ruling.candidate(one))
}

pub fn reply_ruling(author_id: Str, rulings: List<Ruling>) -> Reply {
  Reply { author_id, posted_at: Moment.epoch(), rulings, evidence: :bill, reason: "Too narrow." }
}

pub fn reply_by(author_id: Str, excludes: List<Candidate>) -> Reply {
  reply_ruling(author_id, ticks(excludes))
}

// A reply that was saved before there were rulings.
pub fn earlier_reply_by(author_id: Str, ticked: List<Candidate>) -> Reply {
  Reply { ..reply_ruling(author_id, []), ticked }
}

pub fn withdrawn_by(by_id: Str, note: Str = "It was a young bird.") -> Withdrawal {
  Withdrawal { by_id, at: Moment.epoch(), note }
}

// Ann's thread about the three flycatchers.
pub fn thread_with(replies: List<Reply>) -> Thread {
  candidates: List<Candidate> = [least, willow, alder]
  Thread { asker_id: "ann", asked_at: Moment.epoch(), bird: empid(), candidates, replies }
}
