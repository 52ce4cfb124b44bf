// A thread as it's saved.
import ../share/bird { Bird }
import ../share/candidate { Candidate }

pub data Thread { asker_id: Text, asked_at: Moment, bird: Bird, candidates: List<Candidate> }
