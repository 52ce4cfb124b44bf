import calls { Edit }
import random { Rng }
import test_tabs { BrowserTab, css }
import server/scenarios
import ../share/bird { Bird }
import ../share/candidate { Candidate, labels }
import ./amending
import ./asking
import ./closing
import ./main { play }
import ./remarks
import ./samples { alder, empid, least, willow }
import ./station { Station, exclude, identify, open_station, outlook, take_back }

test "a new thread shows its record, with every candidate left" with scenarios, test_tabs {
  play(() => {
    Station { tom, id, .. } = open_station()
    tab = tom.open_tab("/threads/{id}")
    expect tab.texts(css(".caught")) == ["Caught and released Feb 27, 2027"]
    expect tab.texts(css(".measured dd")) == ["62.5 mm", "–", "–", "–", "–", "–"]
    expect tab.is_visible("3 of 3 left") and tab.is_visible("Nobody has replied yet.")
    expect tab.texts(css(".stage")) == ["Open"]

    tab.visit("/threads/nowhere")
    expect tab.is_visible("There's no such thread.")
  })
}

test "a visitor's screen shows none of a thread, even as it changes" with scenarios, test_tabs {
  play(() => {
    Station { bo, id, .. } = open_station()
    tab = scenarios.anonymous().open_tab(each("/", "/threads/{id}"))
    exclude(bo, id, [willow])
    scenarios.wait(5s)
    expect tab.is_visible("Sign in")

    // The sign-in screen has a fixed example, which names the thread's other two flycatchers.
    expect not tab.screen().contains("Empid") and not tab.screen().contains("Alder")
  })
}

test "an open screen follows what remains, and who excluded the rest" with scenarios, test_tabs {
  play(() => {
    Station { ann, bo, cy, hana, id, .. } = open_station()
    tab = ann.open_tab("/threads/{id}")
    exclude(bo, id, [willow, alder], evidence: :wing_length)
    exclude(cy, id, [willow], evidence: :feather_wear)
    scenarios.wait(5s)
    expect tab.is_visible("1 of 3 left") and tab.texts(css(".stage")) == ["One left"]
    expect tab.count(css(".pips i")) == 3 and tab.count(css(".pips .left")) == 1
    expect tab.texts(css(".remains strong")) == ["Least Flycatcher"]
    expect tab.texts(css(".out s")) == ["Willow Flycatcher", "Alder Flycatcher"]
    expect tab.texts(css(".out a")) == ["bo: wing length", "cy: feather wear", "bo: wing length"]

    take_back(hana, id, 0)
    scenarios.wait(5s)
    expect tab.texts(css(".remains strong")) == ["Least Flycatcher", "Alder Flycatcher"]
    expect tab.texts(css(".out a")) == ["cy: feather wear"]
    expect tab.texts(css(".reply .badge")) == ["Set aside by hana"]
  })
}

test "the timeline says who did what, and what a correction changed" with scenarios, test_tabs {
  play(() => {
    Station { ann, tom, bo, hana, id, .. } = open_station()
    exclude(bo, id, [willow])
    exclude(bo, id, [alder])
    take_back(bo, id, 1, note: "")
    corrected = Bird { ..empid(), wing: 72.5, tail: 55.0, description: "Faint eye ring." }
    _ = ann.send(Server.amending.correct(id, Edit.of(empid(), corrected)))
    tom.send(Server.remarks.add(id, "Was it calling?"))
    hana.send(Server.closing.give_up(outlook(hana, id), "Too little to go on."))

    tab = tom.open_tab("/threads/{id}")
    expect tab.texts(css(".what"))
      == ["bo withdrew their reply 2", "ann corrected the record", "hana closed this as unresolved"]
    expect tab.texts(css(".changes > p")) == ["Wing: 62.5 mm → 72.5 mm", "Tail: blank → 55.0 mm"]
    expect tab.has_text(css(".changes"), "Faint") and tab.has_text(css(".changes"), "Bold")
    expect tab.texts(css(".measured dd"))[..2] == ["72.5 mm", "55.0 mm"]
    expect tab.has_text(css("#reply-1"), "Written before the record was corrected")
    expect tab.is_visible("Was it calling?") and tab.is_visible("Too little to go on.")
  })
}

// ## Any thread
// The proofs stop at what the server sends. This works out from the brief what has to be on screen.

data Said { excludes: List<Candidate>, is_withdrawn: Bool }

const flycatchers: List<Candidate> = [least, willow, alder]

fn draw_reply(edit rng: Rng) -> Said {
  var ticked = copy flycatchers
  rng.shuffle(edit ticked)
  ticked.truncate(1 + rng.below(3))
  Said { excludes: ticked, is_withdrawn: rng.chance(0.25) }
}

fn Said.stands_against(self, one: Candidate) -> Bool { not @is_withdrawn and @excludes.has(one) }

fn left_by(discussion: [Said]) -> List<Candidate> {
  flycatchers.filter(one => not discussion.any(said => said.stands_against(one)))
}

// Returns each reply's link, and what withdrawing it alone would restore.
fn to_be_named(discussion: [Said]) -> List<(Text, List<Candidate>)> {
  var named = List<(Text, List<Candidate>)>()
  if not left_by(discussion).is_empty() { return named }
  for i in 0..discussion.size {
    restored = left_by(discussion[..i] + discussion[i + 1..])
    if restored.is_empty() { continue }
    named.push(("Reply {i + 1}, bo: bill", restored))
  }

  named
}

fn expect_shown(tab: BrowserTab, discussion: [Said]) {
  scenarios.wait(5s)
  expect tab.texts(css(".remains strong")) == labels(left_by(discussion))
  expect tab.count(css(".out a"))
    == flycatchers.sum(one => discussion.count(said => said.stands_against(one)))
  expect tab.count(css(".reply")) == discussion.size

  named = to_be_named(discussion)
  expect tab.texts(css(".blocker a")) == named.map(it => copy it.0)
  for i, text in tab.texts(css(".blocker strong")) {
    expect flycatchers.filter(one => text.contains(one.label())) == named[i].1
  }
}

test "open or closed, the screen shows what remains and names the blocking replies"
    with scenarios, test_tabs {
  set_time_limit(2m)
  play(() => {
    Station { ann, bo, .. } = open_station()
    var rng = random.new(1), contradictions = 0, answers = 0
    for _ in 0..24 {
      id = ann.send(Server.asking.ask(empid(), flycatchers))
      discussion = List.filled_by(rng.below(5), _ => draw_reply(edit rng))
      for position, said in discussion {
        exclude(bo, id, said.excludes)
        if said.is_withdrawn { take_back(bo, id, position) }
      }

      tab = ann.open_tab("/threads/{id}")
      expect_shown(tab, discussion)
      ann.send(Server.closing.give_up(outlook(ann, id), "Stuck."))
      expect_shown(tab, discussion)
      if not to_be_named(discussion).is_empty() { contradictions += 1 }
      if left_by(discussion).size == 1 {
        ann.send(Server.closing.reopen(outlook(ann, id), "One is left."))
        identify(ann, id)
        expect_shown(tab, discussion)
        answers += 1
      }

      tab.close()
    }

    expect contradictions > 0 and answers > 0
  })
}
