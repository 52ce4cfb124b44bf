#!/usr/bin/env python3
"""Starts the built server on before_unique_names.tar.gz, which the release at commit a5c88d1 saved.
It let anyone join, accounts share a name, and a trainee close a thread after their own correction.

Ann, Bo and Cy joined by themselves, and Bo and Cy are banders who are both named "Cy". In Ann's
threads "Open" and "Closed", Bo ruled out Willow and she then corrected the wing. She closed the
second as identified, though she's a trainee."""
from built_server import call, refusal, rule_out, server, sign_in, thread, unpacked


def try_upgrade(leaver, keeper):
    # The old data has a "Head bander", and this start has added another.
    assert call("account/me")["name"] == "Head bander 2"

    sign_in("ann")
    assert thread("Closed")["stage"] == "identified"
    [lesson] = call("field_notes/about", name="Willow Flycatcher")["lessons"]
    assert lesson["predates_correction"]
    shown = thread("Open")
    assert "needs a further reply" in refusal("closing/identify", seen=shown["outlook"])

    for mailbox in [leaver, keeper]:
        sign_in(mailbox)
        rule_out(shown, [{"candidate": {"species": "Willow Flycatcher"}}])
    assert [reply["author"] for reply in thread("Open")["replies"]] == ["Cy"] * 3

    call("account/rename", name={"was": "Cy", "now": "CY"})
    sign_in(leaver)
    call("account/rename", name={"was": "Cy", "now": "Cy Two"})
    assert "That name is taken." in refusal("account/rename", name={"was": "Cy Two", "now": "Cy"})

    sign_in("ann")
    call("closing/identify", seen=shown["outlook"])


for order in [("bo", "cy"), ("cy", "bo")]:
    with unpacked("before_unique_names.tar.gz") as data, server(data):
        try_upgrade(*order)
