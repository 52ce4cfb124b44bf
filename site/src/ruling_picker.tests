const willow = Candidate { species: "Willow Flycatcher" }
const young = Candidate { ..willow, age: :hy }

test "a draft's tick counts only while the form offers it" {
  expect rulings_of([young], ["Dodo"], ["Willow Flycatcher", "Dodo"], [:sy, :hy])
    == [:species(willow.species), :age(:hy), :age(:sy)]
}

// A scene can't post this list, which only a thread from an earlier release has.
test "where a species is listed with and without an age, the second is its tick for any age" {
  ticked: List<Text> = ["Willow Flycatcher", "Willow Flycatcher (HY)"]
  expect rulings_of([young, willow], ticked, ["Willow Flycatcher"], [])
    == [:candidate(young), :candidate(willow)]
}

test "a tick follows its candidate to another spelling, but not to another age or species" {
  ticked: List<Text> = ["Willowflycatcher (HY)", "Dodo"]
  listed = [young, Candidate { ..willow, age: :ahy }, Candidate { species: "Dodo", age: :hy }]
  expect rulings_of(listed, ticked, [], []) == [:candidate(young)]
  expect rulings_of([willow, Candidate { species: "Dodos" }], ticked, [], []).is_empty()
}

test "where an earlier release listed two spellings, each keeps its own tick" {
  respelled = Candidate { species: "Willow-Flycatcher" }
  expect rulings_of([respelled, willow], ["Willow Flycatcher"], [], []) == [:candidate(willow)]
}
