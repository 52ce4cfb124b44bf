#!/usr/bin/env python3
"""Gives the built server the largest thread and photo that it allows, and years' worth of threads,
and reads them back after killing it. It prints how long each read takes. A photo that's a byte too
large is refused, and so is one more than a person may keep. No query may take long, however much
text it's sent."""
import contextlib
import tempfile
import time
import urllib.error

from built_server import LETTER, call, fetch, rule_out, server, timed_call, upload, upload_status

THREAD_COUNT = 2000
MAX_PHOTOS_EACH = 2000
MAX_ENTRIES = 1000  # in a history, for anyone but a head bander
MAX_SECONDS = 2  # An ordinary query takes about a hundredth of this.


def seconds_for(export, **arguments):
    start = time.monotonic()
    with contextlib.suppress(urllib.error.HTTPError):  # A quick refusal will do.
        call(export, **arguments)
    return time.monotonic() - start


def try_costly_queries(bird):
    # A search goes on while its words match, so first post as many threads as a trainee can in a
    # day, with all those words or with one letter over and over.
    letters = [chr(0x4E00 + i) for i in range(4000)]
    for description in ["".join(letters), "é" * 3999 + "x"] * 50:
        call("asking/ask", bird=bird | {"description": description},
             candidates=[{"species": "LEFL"}, {"species": "WIFL"}])

    texts = {
        "words that match": " ".join(letters),
        "words that nearly match everywhere": " ".join("e" * n + "x" for n in range(1900)),
        "different words": " ".join(map(str, range(250_000))),
        "one long word": "é" * 900_000,
        "a heap of accents": "e" + "\u0301\u0316" * 450_000,
        "different filters": ",".join(f"stage:{i:09}" for i in range(120_000)),
    }
    too_slow = []
    for kind, text in texts.items():
        seconds = {field: seconds_for("board/list", query={field: text})
                   for field in ["search", "filter", "sort"]}
        seconds["name"] = seconds_for("field_notes/about", name=text)
        seconds["id"] = seconds_for("reading/one", id=text)
        too_slow += [f"{kind} in {field}: {took:.1f} s"
                     for field, took in seconds.items() if took > MAX_SECONDS]
        print(f"{kind}: at most {max(seconds.values()) * 1000:.0f} ms")
    assert not too_slow, too_slow


def settle(thread_id):
    # Closing it, listing it as ready to close and quoting it in the notes each read its history.
    shown = call("reading/one", id=thread_id)
    call("replies/withdraw", seen=shown["replies"][199]["effect"], record=shown["bird"], note="")
    assert timed_call("board/overview")["waiting"][0]["errand"] == "close"
    shown = call("reading/one", id=thread_id)
    assert shown["amended"] == {"has_corrected": True, "has_added": False}
    timed_call("closing/identify", seen=shown["outlook"])
    lessons = timed_call("field_notes/about", name=shown["candidates"][0]["species"])["lessons"]
    assert [lesson["predates_correction"] for lesson in lessons] == [True] * 199


def main(folder):
    bird = {"title": LETTER * 120, "caught_on": "2020-05-01", "description": LETTER * 4000}
    candidates = [{"species": LETTER * 58 + f"{i:02}"} for i in range(16)]
    photo = b"\x89PNG\r\n\x1a\n\0\0\0\rIHDR".ljust(8_000_000, b"\0")

    with server(folder):
        largest = call("asking/ask", bird=bird, candidates=candidates)
        upload(largest, photo)
        assert upload_status(largest, photo + b"\0") == 400
        shown = call("reading/one", id=largest)
        # Only the last reply excludes the last candidate, so it's the only one to be named.
        for excludes in [candidates[:15]] * 199 + [candidates[15:]]:
            rule_out(shown, [{"candidate": one} for one in excludes], reason=LETTER * 2000)
        # A correction is the largest entry in a history, and JSON takes six bytes for this character.
        record = bird
        for i in range(MAX_ENTRIES - 201):
            corrected = bird | {"description": f"{i:04}".ljust(4000, "\x01")}
            call("amending/correct", id=largest, change={"was": record, "now": corrected})
            record = corrected
        for i in range(THREAD_COUNT):
            ordinary = bird | {"title": f"Bird {i}.", "description": "Olive above. " * 40}
            newest = call("asking/ask", bird=ordinary,
                          candidates=[{"species": "LEFL"}, {"species": "WIFL"}])
            # This person already has a photo in the largest thread.
            has_room = i + 1 < MAX_PHOTOS_EACH
            assert upload_status(newest, photo[:100] + str(i).encode()) == (200 if has_room else 507)

    with server(folder):
        shown = timed_call("reading/one", id=largest)
        assert (len(shown["replies"]), shown["remaining"], shown["blockers"]) == (200, [], [199])
        assert len(shown["events"]) == MAX_ENTRIES
        assert fetch(f"/photos/{largest}/{shown['photo_ids'][0]}") == photo
        assert timed_call("board/list", query={})["total"] == THREAD_COUNT + 1
        assert timed_call("board/list", query={"search": "willow 1234."})["total"] == 1
        assert timed_call("board/overview")["waiting_count"] == 1
        try_costly_queries(bird)
        settle(largest)


with tempfile.TemporaryDirectory() as data:
    main(data)
