import calls { Edit }
import extra/data_table { Query }
import server/access_test { Customer }
import server/scenarios { TestClient, anonymous, checkpoint, fill_in_path, served_routes }
import server/two_worlds
import ../share/bird { Bird }
import ../share/candidate { Candidate }
import ./account { joined, mailed_code, signed_in }
import ./main { play }
import ./people { invited }
import ./photos { png }
import ./samples { alder, any_willow, empid, least, two_by_two, willow }
import ./station { exclude, identify, outlook, rule, seen_by, settle_species, take_back }
import ./asking
import ./closing
import ./remarks
import ./amending
import ./reading
import ./board
import ./reset
import ./field_notes

// This fails if a user can see or change what's another's, or use what's only for head banders. It
// finds each export by itself. What the forum is meant to share is listed here.
test "each route keeps users apart" with scenarios {
  set_time_limit(5m)
  access_test.run(play, set_up_users, [
    :shared("/_calls/account/join"),
    :shared("/_calls/reset/*"),
    :shared("/_calls/board/*"),
    :shared("/_calls/field_notes/*"),
    :shared("/_calls/reading/*"),
    :shared("/photos/*"),
    :shared("/_calls/replies/rule_out"),
    :shared("/_calls/closing/reopen"),
    :shared("/_calls/amending/add_candidate"),
    :shared("/_calls/remarks/add"),
  ])
}

// The test above lets a `:shared` route send anything. This one plays a scene twice, changing only
// a secret, and fails if any route then sends an outsider something different.
test "only a head bander can tell what a member's email address is" with scenarios {
  set_time_limit(5m)
  two_worlds.run(play, worlds => {
    (admin, (bo, _)) = (signed_in("admin"), invited("bo"))
    id = bo.send(Server.asking.ask(empid(), [least, willow]))
    bo.send(Server.photos.add(id, png()))
    exclude(admin, id, [willow])
    identify(bo, id)
    bo.send(Server.closing.reopen(outlook(bo, id), "Too soon."))
    aged = bo.send(Server.asking.ask(empid(), two_by_two))
    rule(admin, aged, [any_willow])
    settle_species(bo, aged)
    bo.send(Server.closing.reopen(outlook(bo, aged), "Too soon."))
    _ = worlds.secretly_either(
      owner: admin,
      outsiders: [bo, anonymous()],
      () => admin.post_call(Server.people.invite("Ann", "ann@example.com", :trainee)),
      () => admin.post_call(Server.people.invite("Ann", "amy@example.com", :trainee)),
    )
  })
}

// That member did nothing. This one posts, replies and closes, so their address could also get out
// with their name, or in a refusal that's about them. It leaves out signing in, which the
// outsiders would try with this member's own password, taken from the scene.
test "nor what the address is of someone who takes part" with scenarios {
  set_time_limit(5m)
  two_worlds.run(
    play,
    worlds => {
      (admin, (tom, _), (bo, _)) = (signed_in("admin"), invited("tom"), invited("bo", :bander))
      _ = worlds.secretly_either(
        owner: admin,
        outsiders: [tom, bo, anonymous()],
        () => take_part(admin, mailbox: "ann"),
        () => take_part(admin, mailbox: "amy"),
      )
    },
    except: ["POST /_calls/account/sign_in"],
  )
}

// This leaves one thread identified, and another open.
fn take_part(admin: TestClient, mailbox: Str) -> scenarios.Reply {
  since = checkpoint()
  admin.send(Server.people.invite("Ann", "{mailbox}@example.com", :bander))
  anonymous().send(Server.reset.set_password(mailed_code(mailbox, since), "a-password"))
  ann = signed_in(mailbox)
  id = ann.send(Server.asking.ask(empid(), [least, willow]))
  ann.send(Server.photos.add(id, png()))
  ann.send(Server.remarks.add(id, "It was calling."))
  exclude(ann, id, [willow])
  exclude(ann, id, [least])
  take_back(ann, id, 1)
  identify(ann, id)
  ann.post_call(Server.asking.ask(empid(), [least, alder]))
}

test "a visitor can't read what the forum shares" with scenarios {
  play(() => {
    (id, visitor) = (joined("ann").send(Server.asking.ask(empid(), [least, willow])), anonymous())
    expect visitor.send(Server.reading.one(id)) fails e and e.kind is :signed_out
    expect visitor.send(Server.board.list(Query {})) fails e and e.kind is :signed_out
    expect visitor.send(Server.board.overview()) fails e and e.kind is :signed_out
    expect visitor.send(Server.field_notes.index()) fails e and e.kind is :signed_out
    expect visitor.send(Server.field_notes.about(least.species)) fails e and e.kind is :signed_out
  })
}

const open_to_visitors: List<Text> = [
  "/_calls/account/join",
  "/_calls/account/sign_in",
  "/_calls/reset/send_link",
  "/_calls/reset/set_password",
  "/_calls/live",  // This is Stet's own, for a page that follows changes.
  "/assets/*",
  "/*",
  "/healthz",
]

// This asks the server for its routes, so it also covers a shared one that's added later.
test "every other route turns away a visitor, and someone who has left" with scenarios {
  play(() => {
    (ann, (disabled, disabled_id)) = (joined("ann"), invited("bo", :head_bander))
    id = ann.send(Server.asking.ask(empid(), [least, willow]))
    ann.send(Server.photos.add(id, png()))
    ids: List<Text> = [id] + seen_by(ann, id).photo_ids
    signed_in("admin").send(Server.people.set_disabled(disabled_id, true))
    expect ann.post("/_calls/sign_out", "").status() == 204

    routes = served_routes().filter(((_, pattern)) => not open_to_visitors.has(pattern))
    expect routes.any(((_, pattern)) => pattern == "/_calls/board/list")
    for outsider in [anonymous(), ann, disabled] {
      for (method, pattern) in routes {
        for path in fill_in_path(pattern, ids) {
          reply = if method == "GET" { outsider.get(path) } else { outsider.post(path, "\{}") }
          expect (path, reply.status()) == (path, 401)
        }
      }
    }
  })
}

// This is called for each of two users, on one server. If the test can't make an export work, it
// prints a line to add here, and a release waits for that.
fn set_up_users(name: Str) -> Customer {
  (user, signed_out, admin) = (joined(name), joined("old-{name}"), signed_in("admin"))
  expect signed_out.post("/_calls/sign_out", "").status() == 204
  ((bander, _), (leaver, leaver_id)) =
    (invited("bander-{name}", :bander), invited("left-{name}", :head_bander))
  use_every_feature(user, bander)
  Customer {
    people: [user, copy bander],
    staff: [copy admin],  // They may see every user's data.
    staff_only: ["/_calls/people/*"],
    refused: [(signed_out, "/_calls/account/me"), (bander, "/_calls/people/*")],
    leavers: [(leaver, admin.new_call(Server.people.set_disabled(leaver_id, true)))],
  }
}

fn use_every_feature(asker: TestClient, bander: TestClient) {
  measured = Bird { ..empid(), tail: 55.0, bill: 7.5, mass: 10.2, fat: 1, skull: 6 }
  id = asker.send(Server.asking.ask(measured, [least, willow]))
  _ = asker.send(Server.asking.ask(measured, [Candidate { ..least, age: :hy }, willow]))
  for _ in 0..2 { asker.send(Server.remarks.add(id, "It was calling.")) }
  asker.send(Server.remarks.remove(id, 1))
  _ = asker.send(Server.amending.correct(id, Edit.of(measured, Bird { ..measured, fat: 2 })))
  for added in [alder, Candidate { ..alder, age: :hy }] {
    asker.send(Server.amending.add_candidate(id, added))
    asker.send(Server.amending.remove_candidate(id, added))
  }

  asker.send(Server.photos.add(id, png()))
  exclude(bander, id, [willow])
  exclude(bander, id, [least])
  take_back(bander, id, 1)
  identify(asker, id)
  asker.send(Server.closing.reopen(outlook(asker, id), "Too soon."))
  asker.send(Server.closing.give_up(outlook(asker, id), "No photos."))
  asker.send(Server.closing.reopen(outlook(asker, id), "Too soon."))

  aged = asker.send(Server.asking.ask(measured, two_by_two))
  rule(bander, aged, [any_willow, :age(:ty)])
  settle_species(asker, aged)
  asker.send(Server.closing.reopen(outlook(asker, aged), "Too soon."))
}
