#!/usr/bin/env python3
"""Gives the built server one person's 1 GB of photos. The next is refused until one is removed.
It writes that much to disk, so the gate leaves it out. README.md says how to run it."""
import pathlib
import sys
import tempfile

sys.path.append(str(pathlib.Path(__file__).parent.parent / "test"))
from built_server import call, server, upload_status


def photo(number):
    return (b"\x89PNG\r\n\x1a\n\0\0\0\rIHDR" + str(number).encode()).ljust(8_000_000, b"\0")


with tempfile.TemporaryDirectory() as data, server(data):
    bird = {"title": "A bird", "caught_on": "2020-05-01", "description": "Olive above."}
    for number in range(125):
        if number % 6 == 0:
            newest = call("asking/ask", bird=bird,
                          candidates=[{"species": "LEFL"}, {"species": "WIFL"}])
        assert upload_status(newest, photo(number)) == 200

    assert upload_status(newest, photo(125)[:100]) == 403
    call("photos/remove", id=newest, photo_id=call("reading/one", id=newest)["photo_ids"][0])
    assert upload_status(newest, photo(125)) == 200
    print("passed")
