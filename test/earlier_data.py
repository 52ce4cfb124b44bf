#!/usr/bin/env python3
"""Starts the built server on earlier_data.tar.gz, which the release at commit a5c88d1 saved.

Ann, Bo and Cy joined by themselves, and Bo and Cy are banders who are both named "Cy". In Ann's
threads "Open" and "Closed", Bo ruled out Willow and she then corrected the wing. She closed the
second as identified, though she's a trainee."""
import pathlib
import tarfile
import tempfile
import urllib.error

from largest import call, server


def sign_in(mailbox):
    call("account/sign_in", email=f"{mailbox}@example.com", password="a-password")


def refusal(export, **arguments):
    try:
        call(export, **arguments)
    except urllib.error.HTTPError as error:
        return error.read().decode()
    raise AssertionError(f"{export} went through")


def thread(title):
    return call("reading/one", id=call("board/list", query={"search": title})["rows"][0]["id"])


def try_upgrade(leaver, keeper):
    # The old data has a "Head bander", and this start has added another.
    assert call("account/me")["name"] == "Head bander 2"

    sign_in("ann")
    assert thread("Closed")["stage"] == "identified"
    [lesson] = call("field_notes/about", name="Willow Flycatcher")["lessons"]
    assert lesson["predates_correction"]
    shown = thread("Open")
    assert "needs a further reply" in refusal("closing/identify", seen=shown["outlook"])

    for mailbox in [leaver, keeper]:
        sign_in(mailbox)
        call("replies/rule_out", id=shown["id"], seen=shown["bird"], begun_at=len(shown["events"]),
             rulings=[{"candidate": {"species": "Willow Flycatcher"}}], evidence="bill",
             reason="Too narrow.")
    assert [reply["author"] for reply in thread("Open")["replies"]] == ["Cy"] * 3

    call("account/rename", name={"was": "Cy", "now": "CY"})
    sign_in(leaver)
    call("account/rename", name={"was": "Cy", "now": "Cy Two"})
    assert "That name is taken." in refusal("account/rename", name={"was": "Cy Two", "now": "Cy"})

    sign_in("ann")
    call("closing/identify", seen=shown["outlook"])


if __name__ == "__main__":
    for order in [("bo", "cy"), ("cy", "bo")]:
        with tempfile.TemporaryDirectory() as data:
            with tarfile.open(pathlib.Path(__file__).with_suffix(".tar.gz")) as saved:
                saved.extractall(data)
            with server(data):
                try_upgrade(*order)
