import ../share/answer { Answer }
import ./samples { earlier_reply_by, empid, reply_by, reply_ruling, willow, withdrawn_by }

const proper = Candidate { species: "Bell's Vireo" }
const dropped = Candidate { species: "Bells Vireo" }

fn saved(candidates: List<Candidate>, replies: List<Reply>, status: Status) -> ThreadV1 {
  ThreadV1 { asker_id: "ann", asked_at: Moment.epoch(), bird: empid(), candidates, replies, status }
}

test "an answer is spared only if its thread has it in another spelling too" {
  replies = [reply_by("bo", [dropped, willow])]
  expect saved([dropped, proper, willow], replies, :identified(proper)).to_spare() == [proper]
  expect saved([dropped, proper, willow], replies, each(Status.open, :unresolved)).to_spare() == []
  expect saved([proper, willow], [reply_by("bo", [willow])], :identified(proper)).to_spare() == []
}

test "of a species' ages, just those that the thread was closed on are spared" {
  young = Candidate { ..proper, age: :hy }
  second_year = Candidate { species: "BELL’S VIREO", age: :sy }
  (third_year, older) = (Candidate { ..proper, age: :ty }, Candidate { ..proper, age: :aty })
  replies = [
    reply_by("bo", [dropped]),
    earlier_reply_by("bo", [proper]),
    reply_ruling("cy", [:age(:ty)]),
    reply_by("cy", [Candidate { ..second_year, age: :aty }]),
    Reply { ..reply_by("cy", [young]), withdrawal: withdrawn_by("cy") },
  ]

  answer = Answer { species: proper.species, ages: [:hy, :sy] }
  listed = [dropped, proper, young, second_year, third_year, older]
  expect saved(listed, replies, :species_only(answer)).to_spare() == [young, second_year]
}

test "a name that differed only in case, spacing or the kind of mark was the same species" {
  for same in ["BELL’S VIREO", " Bell's\u{a0} Vireo", "Bell's Vi\u{200b}reo"] {
    expect were_one_species(same, proper.species)
  }

  for other in ["Bells Vireo", "Bell's-Vireo", "Bell'sVireo"] {
    expect not were_one_species(other, proper.species)
  }

  expect were_one_species("Wood–Pewee", "Wood-Pewee")
}
