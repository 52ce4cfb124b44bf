// People join by invitation only. A station that opens joining again deletes this file.
import test_tabs { css, open_tab }
import server/scenarios { Reply, anonymous, checkpoint }
import ./account { mailed_code, sign_in_by_form, signed_in }
import ./asking
import ./main { play }
import ./people { invited }
import ./reset
import ./samples { empid, least, willow }

test "a visitor isn't offered a way to join, and is refused if they try" with scenarios, test_tabs {
  play(() => {
    expect open_tab("/").texts(css("button, a")) == ["Sign in", "Forgot your password?"]
    joining = Server.account.join("Eve", "eve@example.com", "a-password", none)
    expect anonymous().send(joining) fails e and e.message == "You need an invitation to join."
  })
}

test "a trainee who is invited sets a password by the link, and reads a thread"
    with scenarios, test_tabs {
  play(() => {
    ((ann, _), (hana, _)) = (invited("ann"), invited("hana", :head_bander))
    _ = ann.send(Server.asking.ask(empid(), [least, willow]))
    (office, since) = (hana.open_tab("/people"), checkpoint())
    office.type("Their name", "Tom")
    office.type("Their email", "tom@example.com")
    office.click("Invite")

    tab = open_tab("/reset#{mailed_code("tom", since)}")
    tab.type("Password", "a-password")
    tab.click("Set password")
    tab.click("Sign in with it")
    sign_in_by_form(tab, "tom", "a-password")
    tab.click("Small gray Empid")
    expect tab.is_visible("2 of 2 left") and not tab.is_visible("Rule out")
  })
}

// These are the calls that src/access.tests leaves open to visitors.
type Attempt = ask_to_join | join_with_code | ask_for_link | set_password

fn attempt(what: Attempt, code: Text) -> Reply {
  visitor = anonymous()
  match what {
    :ask_to_join =>
      visitor.post_call(Server.account.join("Eve", "eve@example.com", "a-password", none))
    :join_with_code =>
      visitor.post_call(Server.account.join("Eve", "eve@example.com", "a-password", code))
    :ask_for_link => visitor.post_call(Server.reset.send_link("eve@example.com"))
    :set_password => visitor.post_call(Server.reset.set_password(code, "a-password"))
  }
}

test "whatever a stranger sends, with any code that they're mailed, they get no account"
    with scenarios {
  attempts = [each(Attempt.all), each(Attempt.all), each(Attempt.all)]
  play(() => {
    (admin, since) = (signed_in("admin"), checkpoint())
    for what in attempts {
      has_mail = not since.outgoing_calls("MAIL eve@example.com").is_empty()
      _ = attempt(what, code: if has_mail { mailed_code("eve", since) } else { "" })
      scenarios.wait(5s)
    }

    expect admin.send(Server.people.list()).map(it => it.email) == ["admin@example.com"]
    expect anonymous().send(Server.account.sign_in("eve@example.com", "a-password")) fails _
  })
}
