import codec
import test_tabs { css }
import server/scenarios { anonymous, stored_rows }
import ./amending
import ./closing
import ./main { play }
import ./station { Station, contents, open_station, outlook, seen_by }

// This is a picture of one pixel.
fn png_bytes() -> List<u8> {
  text = "iVBORw0KGgoAAAANSUhEUgAAAAEAAAABCAYAAAAfFcSJAAAADUlEQVR42mNk+M9QDwADhgGAWjR9awAAAABJRU5ErkJggg=="
  codec.from_base64(text) else panic("that's base64")
}

pub fn png() -> Upload {
  calls.Upload {
    client_file_name: "wing.png",
    client_content_type: "image/png",
    bytes: png_bytes(),
  }
}

test "only the asker adds a photo, and only someone signed in sees it" with scenarios {
  play(() => {
    Station { ann, tom, bo, hana, id, .. } = open_station()
    expect hana.send(Server.photos.add(id, png())) fails e and e.kind is :forbidden
    ann.send(Server.photos.add(id, png()))
    photo_id = copy seen_by(tom, id).photo_ids[0]
    expect tom.get("/photos/{id}/{photo_id}").header("content-type") == "image/png"
    expect anonymous().get("/photos/{id}/{photo_id}").status() == 401

    expect bo.send(Server.photos.remove(id, photo_id)) fails e and e.kind is :forbidden
    hana.send(Server.photos.remove(id, photo_id))
    expect tom.get("/photos/{id}/{photo_id}").status() == 404
  })
}

test "a file that isn't a picture, a seventh photo, or a late one is refused" with scenarios {
  play(() => {
    Station { ann, id, .. } = open_station()
    disguised = calls.Upload { ..png(), bytes: concat(["<script>alert(1)</script>"]) }
    expect ann.send(Server.photos.add(id, disguised)) fails e
      and e.message.contains("Choose a JPEG")
    for _ in 0..6 { ann.send(Server.photos.add(id, png())) }
    expect ann.send(Server.photos.add(id, png())) fails e and e.message.contains("room for 6")
    ann.send(Server.closing.give_up(outlook(ann, id), "All blurred."))
    expect ann.send(Server.photos.add(id, png())) fails e and e.message.contains("is closed")
  })
}

test "deleting a thread takes its photos" with scenarios {
  play(() => {
    Station { ann, id, .. } = open_station()
    ann.send(Server.photos.add(id, png()))
    expect stored_rows("photos").size == 1
    ann.send(Server.amending.delete(contents(ann, id)))
    expect stored_rows("photos").is_empty()
  })
}

test "the asker adds photos, looks through them, and removes one" with scenarios, test_tabs {
  play(() => {
    Station { ann, tom, id, .. } = open_station()
    ann.send(Server.photos.add(id, png()))
    tab = ann.open_tab("/threads/{id}")
    tab.add_file("tail.png", "image/png", png_bytes())
    tab.type(css("input[type=file]"), "tail.png")
    scenarios.wait(2s)
    ids = copy seen_by(ann, id).photo_ids
    tab.click("Open photo 1")
    tab.click("Next")
    expect tab.is_visible("Photo 2 of 2")
    tab.click("Remove photo")
    tab.click("Remove it")
    expect seen_by(ann, id).photo_ids == ids[..1] and tab.count(css(".photos img")) == 1
    expect not tom.open_tab("/threads/{id}").is_visible("Add photos")
  })
}
