// A person decides from a screen, and the thread changes before their decision is saved.
import calls { Edit }
import test_tabs { css }
import server/scenarios
import ../share/bird { Bird }
import ./amending
import ./main { play }
import ./photos { png }
import ./remarks
import ./samples { alder, empid, willow }
import ./station { Station, exclude, open_station, seen_by }

fn lengthen_the_wing(at: Station) {
  _ = at.ann.send(Server.amending.correct(at.id, Edit.of(empid(), Bird { ..empid(), wing: 92.5 })))
}

test "a bird isn't identified on a record that was corrected after its closer read it"
    with scenarios, test_tabs {
  play(() => {
    at = open_station()
    exclude(at.bo, at.id, [willow, alder], evidence: :wing_length)
    tab = at.hana.open_tab("/threads/{at.id}")
    lengthen_the_wing(at)
    scenarios.wait(5s)
    tab.click("Close as identified")
    expect seen_by(at.ann, at.id).status == :open
    tab.click("Close as identified")
    expect seen_by(at.ann, at.id).status is :identified(_)
  })
}

test "a thread isn't deleted with a photo and a remark that came after it was shown"
    with scenarios, test_tabs {
  play(() => {
    Station { ann, bo, hana, id, .. } = open_station()
    tab = hana.open_tab("/threads/{id}")
    tab.click("More")
    tab.click("Delete thread")
    ann.send(Server.photos.add(id, png()))
    bo.send(Server.remarks.add(id, "That photo settles it."))
    scenarios.wait(5s)
    tab.click("Delete")
    expect seen_by(ann, id) succeeds
    expect tab.has_text(css("body"), "has changed since")
  })
}
