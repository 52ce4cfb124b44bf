import ../share/ruling { Ruling }
import ./samples {
  alder, earlier_reply_by, least, least_hy, reply_by, reply_ruling, thread_with, willow,
  withdrawn_by,
}

test "with no replies, everything remains" {
  expect remaining(thread_with([])) == [least, willow, alder]
  expect blockers(thread_with([])).is_empty()
}

test "a candidate that two replies exclude stays out until both are withdrawn" {
  var post = thread_with([reply_by("bo", [willow, alder]), reply_by("cy", [willow])])
  expect remaining(post) == [least] and excluders(post, exclusions(post), willow) == [0, 1]
  expect restored_by(post, exclusions(post), 0) == [alder]
    and restored_by(post, exclusions(post), 1).is_empty()

  withdraw(edit post, 0, withdrawn_by("bo"))
  expect remaining(post) == [least, alder] and excluders(post, exclusions(post), willow) == [1]
  expect restored_by(post, exclusions(post), 0).is_empty()
    and restored_by(post, exclusions(post), 1) == [willow]
}

test "when nothing is left, a reply that only repeats others isn't named" {
  post = thread_with([
    reply_by("bo", [willow, alder]),
    reply_by("cy", [willow]),
    reply_by("di", [least]),
  ])

  expect remaining(post).is_empty() and blockers(post) == [0, 2]
}

test "no reply is named if every candidate is excluded twice" {
  all_three = reply_by("bo", [least, willow, alder])
  var post = thread_with([copy all_three, all_three])
  expect blockers(post).is_empty()

  withdraw(edit post, 0, withdrawn_by("bo"))
  expect blockers(post) == [1]
}

test "a reply that names a candidate twice still counts once" {
  expect blockers(thread_with([reply_by("bo", [least, least, willow, alder])])) == [0]
}

test "ruling out a species rules out its ages, unless the reply is from before there were rulings" {
  post = Thread { ..thread_with([]), candidates: [least, least_hy, willow] }
  expect remaining(Thread { ..post, replies: [reply_by("bo", [least])] }) == [willow]
  expect remaining(Thread { ..post, replies: [earlier_reply_by("bo", [least])] })
    == [least_hy, willow]
}

test "a ruling covers a species however it's spelled, but not a name with an age typed into it" {
  (plain, curly) =
    (Candidate { species: "Baird's Sparrow" }, Candidate { species: "BAIRD’S Sparrow" })
  typed = Candidate { species: "Baird's Sparrow (HY)" }
  post = Thread { ..thread_with([]), candidates: [plain, curly, typed] }
  rulings: List<Ruling> = [each(Ruling.candidate(plain), :species(plain.species)), :age(:hy)]
  expect remaining(Thread { ..post, replies: [reply_ruling("bo", rulings)] }) == [typed]
  expect remaining(Thread { ..post, replies: [earlier_reply_by("bo", [plain])] }) == [curly, typed]
}

test "a candidate that's listed twice isn't a sole survivor" {
  post = thread_with([reply_by("bo", [willow, alder])])
  expect sole_survivor(post, remaining(post)) == least
  doubled = Thread { ..post, candidates: [least, willow, least] }
  expect sole_survivor(doubled, remaining(doubled)) is none
}

fn species_left(candidates: List<Candidate>) -> Text? {
  post = Thread { ..thread_with([reply_by("bo", [willow])]), candidates: candidates + [willow] }
  sole_species(post, remaining(post))?.label()
}

test "the species that's left has its ages in the list's order, unless a candidate has none" {
  older = Candidate { species: "least flycatcher", age: :asy }
  expect species_left([least_hy, older]) == "Least Flycatcher (HY or ASY)"
  expect species_left([older, least_hy]) == "least flycatcher (ASY or HY)"
  expect species_left([least_hy]) is none and species_left([least_hy, older, alder]) is none
  expect species_left([least_hy, Candidate { species: "Least Flycatcher (SY)" }]) is none

  // Only a thread from an earlier release can have these.
  expect species_left([least_hy, least]) == "Least Flycatcher"
  expect species_left([least_hy, Candidate { ..older, age: :hy }]) == "Least Flycatcher (HY)"
}
