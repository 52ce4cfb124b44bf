import test_tabs { BrowserTab, css }
import server/scenarios
import ./closing
import ./main { play }
import ./samples { alder, least, willow }
import ./station { Station, correct_the_wing, exclude, open_station, outlook, seen_by }

// Replies 1 and 3 each stand alone against a candidate. Reply 2 only repeats part of reply 1.
fn rule_everything_out(at: Station) {
  exclude(at.bo, at.id, [willow, alder], evidence: :wing_length)
  exclude(at.cy, at.id, [willow])
  exclude(at.cy, at.id, [least], evidence: :feather_wear)
}

fn press_in_banner(tab: BrowserTab, label: Str) {
  tab.click(css(".blocker > button[aria-label='{label}']"))
}

test "when nothing is left, the head bander sets aside one of the named replies"
    with scenarios, test_tabs {
  play(() => {
    at = open_station()
    rule_everything_out(at)
    (trainee, head) = (at.ann.open_tab("/threads/{at.id}"), at.hana.open_tab("/threads/{at.id}"))
    expect trainee.texts(css(".blocker a"))
      == ["Reply 1, bo: wing length", "Reply 3, cy: feather wear"]
    expect trainee.texts(css(".blocker strong")) == ["Alder Flycatcher", "Least Flycatcher"]
    expect trainee.count(css(".blocker button")) == 0 and trainee.count(css(".reply button")) == 0

    press_in_banner(head, "Set aside reply 3")
    expect head.texts(css(".effect")) == ["Least Flycatcher would come back."]
    head.type("Tell cy why", "Adults are worn in fall.")
    head.click(css("dialog .primary"))
    scenarios.wait(5s)
    expect trainee.texts(css(".remains strong")) == ["Least Flycatcher"]
    expect trainee.texts(css(".what")) == ["hana set aside cy's reply 3"]
    expect trainee.is_visible("Adults are worn in fall.")
      and not trainee.is_visible("Nothing is left")
    expect head.count(css("dialog")) == 0
  })
}

test "a bander is offered only their own replies, and told what would come back"
    with scenarios, test_tabs {
  play(() => {
    at = open_station()
    rule_everything_out(at)
    tab = at.cy.open_tab("/threads/{at.id}")
    expect tab.count(css(".blocker button")) == 1 and tab.count(css("#reply-1 button")) == 0
    tab.click("Withdraw reply 2")
    expect tab.has_text(css(".effect"), "Nothing would come back")
    tab.click(css("dialog .primary"))
    expect tab.texts(css(".reply .badge")) == ["Withdrawn"]
    expect tab.texts(css(".blocker strong"))
      == ["Willow Flycatcher and Alder Flycatcher", "Least Flycatcher"]
    expect seen_by(at.ann, at.id).remaining.is_empty()
  })
}

test "the page says so if no single withdrawal would help" with scenarios, test_tabs {
  play(() => {
    Station { bo, cy, hana, id, .. } = open_station()
    for bander in [bo, cy] { exclude(bander, id, [least, willow, alder]) }
    tab = hana.open_tab("/threads/{id}")
    expect tab.has_text(css(".verdict"), "no single withdrawal would restore one")
    expect tab.count(css(".blocker")) == 0 and tab.is_visible("Set aside reply 1")
  })
}

test "only a reply that came before a correction is marked as such" with scenarios, test_tabs {
  play(() => {
    Station { ann, bo, cy, id, .. } = open_station()
    exclude(bo, id, [willow, alder])
    correct_the_wing(ann, id)
    exclude(cy, id, [least])
    tab = ann.open_tab("/threads/{id}")
    for kind in [css(".blocker"), css(".reply")] {
      expect tab.texts(kind).map(it => it.contains("Written before")) == [true, false]
    }
  })
}

test "a thread that's closed with nothing left still names the blocking replies"
    with scenarios, test_tabs {
  play(() => {
    at = open_station()
    rule_everything_out(at)
    at.ann.send(Server.closing.give_up(outlook(at.ann, at.id), "Stuck."))
    tab = at.hana.open_tab("/threads/{at.id}")
    expect tab.texts(css(".blocker a")) == ["Reply 1, bo: wing length", "Reply 3, cy: feather wear"]
    expect tab.is_visible("Closed as unresolved") and tab.count(css(".blocker button")) == 0

    tab.click("Reopen")
    tab.type("What needs another look", "Reply 3 is mistaken.")
    tab.click("Reopen thread")
    expect tab.count(css(".blocker button")) == 2
  })
}
