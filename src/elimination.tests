import ./samples { alder, least, reply_by, thread_with, willow, withdrawn_by }

test "with no replies, everything remains" {
  expect remaining(thread_with([])) == [least, willow, alder]
  expect blockers(thread_with([])).is_empty()
}

test "a candidate that two replies exclude stays out until both are withdrawn" {
  var post = thread_with([reply_by("bo", [willow, alder]), reply_by("cy", [willow])])
  expect remaining(post) == [least] and excluders(post, willow) == [0, 1]
  expect restored_by(post, 0) == [alder] and restored_by(post, 1).is_empty()

  withdraw(edit post, 0, withdrawn_by("bo"))
  expect remaining(post) == [least, alder] and excluders(post, willow) == [1]
  expect restored_by(post, 0).is_empty() and restored_by(post, 1) == [willow]
}

test "when nothing is left, a reply that only repeats others isn't named" {
  post = thread_with([
    reply_by("bo", [willow, alder]),
    reply_by("cy", [willow]),
    reply_by("di", [least]),
  ])

  expect remaining(post).is_empty() and blockers(post) == [0, 2]
}

test "no reply is named if every candidate is excluded twice" {
  all_three = reply_by("bo", [least, willow, alder])
  var post = thread_with([copy all_three, all_three])
  expect blockers(post).is_empty()

  withdraw(edit post, 0, withdrawn_by("bo"))
  expect blockers(post) == [1]
}

test "a reply that names a candidate twice still counts once" {
  expect blockers(thread_with([reply_by("bo", [least, least, willow, alder])])) == [0]
}

test "ruling out a species doesn't rule out one of its ages" {
  young = Candidate { ..least, age: :hy }
  post = Thread { ..thread_with([reply_by("bo", [least])]), candidates: [least, young] }
  expect remaining(post) == [young]
}

test "a candidate that's listed twice isn't a sole survivor" {
  post = thread_with([reply_by("bo", [willow, alder])])
  expect sole_survivor(post) == least
  expect sole_survivor(Thread { ..post, candidates: [least, willow, least] }) is none
}
