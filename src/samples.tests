// The bird and the candidates that most tests use.
import time
import ../share/bird { Bird }
import ../share/candidate { Candidate }

pub const least = Candidate { species: "Least Flycatcher" }
pub const willow = Candidate { species: "Willow Flycatcher" }
pub const alder = Candidate { species: "Alder Flycatcher" }

pub fn date_of(text: Str) -> time.Date { time.Date.parse(text) else panic("that isn't a date") }

pub fn empid() -> Bird {
  Bird {
    title: "Small gray Empid",
    caught_on: date_of("2027-02-27"),
    description: "Bold eye ring, and a short primary projection.",
    wing: 62.5,
  }
}
