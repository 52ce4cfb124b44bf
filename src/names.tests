// A name is all that tells people whose reply they're reading.
import calls { Edit }
import tasks
import test_tabs
import server/scenarios { TestClient, checkpoint, consistently, start }
import ../share/spelling
import ./account { mailed_code, signed_in }
import ./main { play }
import ./people { id_of }
import ./state { UserName }
import ./station { Station, open_station }

fn own_name(who: TestClient) -> UserName { who.send(Server.account.me()).name }

fn rename(who: TestClient, name: UserName) {
  _ = who.send(Server.account.rename(Edit.of(own_name(who), name)))
}

const taken = "That name is taken."

test "nobody takes another's name, however it's typed, and even if they've left" with scenarios {
  is_disabled = each(false, true)
  play(() => {
    Station { bo, hana, .. } = open_station()
    if is_disabled {
      hana.send(Server.people.set_disabled(id_of(hana, "cy"), true))
    }

    borrowed: List<UserName> = ["Cy", " cy ", "C\u{200b}y", "Head bander"]
    for name in borrowed {
      expect rename(bo, name) fails e and e.message == taken
      expect own_name(bo) == "bo"
    }

    rename(bo, "BO")
    expect own_name(bo) == "BO"
  })
}

test "an apostrophe counts in a person's name, unlike in a species'" with scenarios {
  play(() => {
    Station { ann, bo, cy, .. } = open_station()
    rename(bo, "O'Neil")
    rename(cy, "ONeil")
    expect rename(ann, "O’Neil") fails e and e.message == taken
    expect [ann, bo, cy].map(who => own_name(who)) == ["ann", "O'Neil", "ONeil"]
  })
}

test "an invitation under a name that's taken makes no account, and sends no mail" with scenarios {
  play(() => {
    hana = open_station().hana
    (before, since) = (hana.send(Server.people.list()), checkpoint())
    expect hana.send(Server.people.invite("Ann", "amy@example.com", :trainee)) fails e
      and e.message == taken
    expect consistently(30s, () => since.outgoing_calls("MAIL").is_empty())
    expect hana.send(Server.people.list()) == before
  })
}

test "an invitation holds its name, and can be sent again under it, until it's withdrawn"
    with scenarios {
  play(() => {
    Station { bo, hana, .. } = open_station()
    for name in ["Amy", "Amy", "AMY"] {
      since = checkpoint()
      hana.send(Server.people.invite(Text(name), "amy@example.com", :trainee))
      _ = mailed_code("amy", since)
    }

    expect rename(bo, "Amy") fails e and e.message == taken
    expect hana.send(Server.people.invite("Bo", "amy@example.com", :trainee)) fails e
      and e.message == taken
    hana.send(Server.people.withdraw(id_of(hana, "amy")))
    rename(bo, "Amy")
    hana.send(Server.people.invite("Bo", "amy@example.com", :trainee))
  })
}

test "each form says that a name is taken, and keeps what was typed" with scenarios, test_tabs {
  play(() => {
    tab = open_station().hana.open_tab("/account")
    tab.type("Your name", "Cy")
    tab.click("Save name")
    expect tab.is_visible(taken) and tab.value("Your name") == "Cy"

    tab.visit("/people")
    tab.type("Their name", "Ann")
    tab.type("Their email", "amy@example.com")
    tab.click("Invite")
    expect tab.is_visible(taken) and tab.value("Their email") == "amy@example.com"
  })
}

test "of two people who take one name at the same moment, exactly one gets it" with scenarios {
  set_time_limit(2m)
  simulate(only: [], () => play(() => {
    Station { ann, bo, .. } = open_station()
    racing = [
      ann.new_call(Server.account.rename(Edit.of("ann", "Wren"))),
      bo.new_call(Server.account.rename(Edit.of("bo", "Wren"))),
    ]

    ended = tasks.map_index(2, i => racing[i].send().status())
    expect ended.sorted() == [200, 400]
    expect (own_name(ann), own_name(bo))
      == if ended[0] == 200 { ("Wren", "bo") } else { ("ann", "Wren") }
  }))
}

test "a head bander who is added at a start gets the first free name" with scenarios {
  play(() => {
    start(["ADMIN_EMAIL=second@example.com"])
    expect own_name(signed_in("second")) == "Head bander 2"
    rename(signed_in("admin"), "head  bander 3")
    start(["ADMIN_EMAIL=third@example.com"])
    expect own_name(signed_in("third")) == "Head bander"
    start(["ADMIN_EMAIL=fourth@example.com"])
    expect own_name(signed_in("fourth")) == "Head bander 4"
  })
}

// README.md lists these.
test "the look-alikes that get past" {
  for (name, imitation) in [
    ("Cy", "\u{421}y"),
    ("Cy", "Ｃｙ"),
    ("Cy", "Cy."),
    ("Cy", "Cy\u{2800}"),
    ("Cy", "\u{202e}yC"),
    ("Zoë", "Zoe"),
    ("Al", "AI"),
    ("Jo Ann", "JoAnn"),
  ] {
    expect spelling.person_key(name) != spelling.person_key(imitation)
  }
}
