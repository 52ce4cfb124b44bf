#!/usr/bin/env python3
"""Starts the built server on before_1900.tar.gz, which the release at commit 7aab0e1 saved. The head
bander posted its one thread, of Least and Willow Flycatcher, as caught on 0026-09-01."""
from built_server import call, refusal, rule_out, server, thread, unpacked

BIRD = {"title": "Slip", "caught_on": "0026-09-01", "description": "Small and gray.",
        "band_number": "", "wing": 62.5}

with unpacked("before_1900.tar.gz") as data:
    with server(data):
        thread_id = thread("Slip")["id"]
        assert thread("Slip")["bird"] == BIRD
        rule_out(thread("Slip"), [{"species": "Willow Flycatcher"}])
        call("closing/identify", seen=thread("Slip")["outlook"])
        [specimen] = call("field_notes/about", name="Least Flycatcher")["specimens"]
        assert specimen["caught_on"] == "0026-09-01"
    with server(data):
        call("closing/reopen", seen=thread("Slip")["outlook"], reason="The wing is wrong.")
        longer = BIRD | {"wing": 64.5}
        assert "1900" in refusal("amending/correct", id=thread_id, change={"was": BIRD, "now": longer})
        mended = longer | {"caught_on": "2026-09-01"}
        call("amending/correct", id=thread_id, change={"was": BIRD, "now": mended})
        assert thread("Slip")["bird"] == mended
