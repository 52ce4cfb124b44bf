// The example in README.md, and the limits there that no other file's tests show.
import test_tabs { BrowserTab, css, open_tab }
import server/scenarios { anonymous, checkpoint }
import ./account { mailed_code, sign_in_by_form, signed_in }
import ./main { play }
import ./people { id_of, invited }
import ./reset
import ./roles { Role }
import ./station { Station, open_station }

// Returns the code in their link. With no role, the form's is left as it is.
fn invite(tab: BrowserTab, name: Str, role: Role?) -> Text {
  since = checkpoint()
  tab.type("Their name", name)
  tab.type("Their email", "{name.lower_ascii()}@example.com")
  if role is some(chosen) { tab.type("Their role", chosen.title) }
  tab.click("Invite")
  mailed_code(name, since)
}

fn accept(tab: BrowserTab, mailbox: Str, code: Str) {
  tab.visit("/reset#{code}")
  tab.type("Password", "a-password")
  tab.click("Set password")
  tab.click("Sign in with it")
  sign_in_by_form(tab, mailbox, "a-password")
}

test "the example runs as shown" with scenarios, test_tabs {
  play(() => {
    tab = open_tab("/")
    sign_in_by_form(tab, "admin", "a-password")
    tab.click("People")
    (anns_code, bos_code) = (invite(tab, "Ann", :trainee), invite(tab, "Bo", :bander))

    accept(tab, "ann", anns_code)
    tab.click("Post a bird")
    tab.type("Title", "Small gray Empid")
    tab.type("Wing chord (mm)", "62.5")
    tab.type("What you saw", "Bold eye ring.")
    for code in ["LEFL", "WIFL", "ALFL"] {
      tab.type("Species", code)
      tab.press_in("Species", "enter")
    }

    tab.click("Post")
    expect tab.is_visible("3 of 3 left")

    accept(tab, "bo", bos_code)
    tab.click(css(".row-link"))
    for name in ["Willow Flycatcher", "Alder Flycatcher"] { tab.click(name) }
    tab.type("Going by", "Wing length")
    tab.type("Your reason", "Too short for either.")
    tab.click("Rule out")
    expect tab.is_visible("Only Least Flycatcher is left")

    tab.click("Your account")
    tab.click("Sign out")
    sign_in_by_form(tab, "ann", "a-password")
    tab.click(css(".row-link"))
    tab.click("Close as identified")
    expect tab.is_visible("Identified as Least Flycatcher")
    tab.click("Field notes")
    expect tab.texts(css("tbody td")).join(" ")
      == "Alder Flycatcher 0 1 Least Flycatcher 1 0 Willow Flycatcher 0 1"
  })
}

test "half a name can be saved as a species" with scenarios, test_tabs {
  play(() => {
    Station { ann, id, .. } = open_station()
    tab = ann.open_tab("/threads/{id}")
    tab.click("Add a candidate")
    tab.type("Species", "swains")
    tab.press_in("Species", "enter")
    expect tab.texts(css(".remains strong")).last() == "swains"
  })
}

test "an invitation still works after its sender is disabled" with scenarios, test_tabs {
  play(() => {
    (admin, (hana, _)) = (signed_in("admin"), invited("hana", :head_bander))
    code = invite(hana.open_tab("/people"), "Eve", :head_bander)
    admin.send(Server.people.set_disabled(id_of(admin, "hana"), true))
    anonymous().send(Server.reset.set_password(code, "a-password"))
    expect signed_in("eve").send(Server.account.me()).role == :head_bander
  })
}

test "inviting again gives whichever role the form shows" with scenarios, test_tabs {
  play(() => {
    tab = signed_in("admin").open_tab("/people")
    _ = invite(tab, "Bo", :bander)
    scenarios.wait(1h)
    code = invite(tab, "Bo", none)
    anonymous().send(Server.reset.set_password(code, "a-password"))
    expect signed_in("bo").send(Server.account.me()).role == :trainee
  })
}
