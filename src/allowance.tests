// These have one person write as much as they can.
import calls { Edit, Seen }
import test_tabs { css }
import server/scenarios { TestClient }
import ../share/bird { Bird }
import ../share/candidate { Candidate }
import ./amending
import ./asking
import ./closing { Outlook }
import ./main { play }
import ./photos { png }
import ./remarks
import ./samples { alder, empid, least, least_ahy, least_hy, willow }
import ./station {
  Station, exclude, identify, open_station, outlook, seen_by, settle_species, take_back,
}

test "a stranger's remarks can't bury a thread, or stop it from being settled"
    with scenarios, test_tabs {
  set_time_limit(2m)
  play(() => {
    Station { ann, tom, bo, id, .. } = open_station()
    for _ in 0..500 { tom.send(Server.remarks.add(id, "Buy my binoculars.")) }
    expect tom.send(Server.remarks.add(id, "Buy my binoculars.")) fails e
      and e.message.contains("no room")

    tab = tom.open_tab("/threads/{id}")
    tab.type("Your remark", "One more.")
    tab.click("Add remark")
    expect tab.has_text(css("body"), "no room") and tab.value("Your remark") == "One more."
    tab.close()

    ann.send(Server.remarks.add(id, "Sorry about that."))
    exclude(bo, id, [least])
    take_back(bo, id, 0)
    exclude(bo, id, [willow, alder])
    identify(ann, id)
    expect seen_by(tom, id).status == :identified(least)
  })
}

// ## Everything that can be done again and again

type Habit = remarking | correcting | relisting | swapping_photos | reopening

// Takes the habit's step `number` in Ann's thread, which adds one entry to its history.
fn indulge(who: TestClient, id: Str, habit: Habit, number: Int) {
  is_even = number % 2 == 0
  match habit {
    :remarking => who.send(Server.remarks.add(id, "Odd."))
    :correcting => {
      (plain, fat) = (empid(), Bird { ..empid(), fat: 7 })
      change = if is_even { Edit.of(plain, fat) } else { Edit.of(fat, plain) }
      _ = who.send(Server.amending.correct(id, change))
    }
    :relisting if is_even => who.send(Server.amending.remove_candidate(id, alder))
    :relisting => who.send(Server.amending.add_candidate(id, alder))
    :swapping_photos if is_even => who.send(Server.photos.add(id, png()))
    :swapping_photos => who.send(Server.photos.remove(id, seen_by(who, id).photo_ids[0]))
    :reopening => {
      remaining: List<Candidate> = [least, willow, alder]
      seen = Seen.of(Outlook { id, bird: empid(), remaining, times_reopened: number / 2 })
      who.send(
        if is_even {
          Server.closing.give_up(seen, "No.")
        } else {
          Server.closing.reopen(seen, "Yes.")
        }
      )
    }
  }
}

// Returns how many entries the thread has once a step is refused, and the refusal.
fn keep_on(who: TestClient, id: Str, habit: Habit) -> (Int, Text) {
  for number in seen_by(who, id).events.size..1_100 {
    indulge(who, id, habit, number) catch error { return (number, copy error.message) }
  }

  (1_100, "")
}

test "whatever a trainee keeps doing, they run out of room for the day, and then for the thread"
    with scenarios {
  set_time_limit(5m)
  habit = each(Habit.all)
  play(() => {
    Station { ann, hana, id, .. } = open_station()
    closings = if habit is :reopening { 1 } else { 0 }  // A closing always goes through.
    (first_day, first_refusal) = keep_on(ann, id, habit)
    expect first_day == 600 + closings and first_refusal.contains("24 hours")

    scenarios.wait(23h)
    expect keep_on(ann, id, habit).0 == first_day
    scenarios.wait(1h)
    (in_all, last_refusal) = keep_on(ann, id, habit)
    expect in_all == 1_000 + closings and last_refusal.contains("no room")
    hana.send(Server.remarks.add(id, "That will do."))
  })
}

test "a trainee can post a backlog of 100 birds with all their photos in a day, and no more"
    with scenarios {
  set_time_limit(5m)
  play(() => {
    Station { tom, bo, .. } = open_station()
    posting = Server.asking.ask(empid(), [least, willow])
    for _ in 0..100 {
      id = tom.send(posting)
      for _ in 0..6 { tom.send(Server.photos.add(id, png())) }
    }

    expect tom.send(posting) fails e and e.message.contains("24 hours")
    for _ in 0..101 { _ = bo.send(posting) }
    scenarios.wait(24h)
    _ = tom.send(posting)
  })
}

test "a full thread can still be settled, and the head bander can reopen it" with scenarios {
  set_time_limit(2m)
  play(() => {
    Station { ann, bo, hana, id, .. } = open_station()
    expect keep_on(bo, id, :remarking).0 == 1_000
    exclude(bo, id, [least])
    take_back(bo, id, 0)
    exclude(bo, id, [willow, alder])
    identify(ann, id)
    hana.send(Server.closing.reopen(outlook(hana, id), "Too soon."))
  })
}

test "a full thread can be closed as species only" with scenarios {
  set_time_limit(2m)
  play(() => {
    Station { ann, bo, .. } = open_station()
    id = ann.send(Server.asking.ask(empid(), [least_hy, least_ahy, willow]))
    expect keep_on(bo, id, :remarking).0 == 1_000
    exclude(bo, id, [willow])
    settle_species(ann, id)
  })
}
