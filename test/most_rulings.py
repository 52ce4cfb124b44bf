#!/usr/bin/env python3
"""Gives the built server a thread of 200 replies, each with as many rulings as still leave one
species, and closes it as species only. It prints how long each call takes."""
import tempfile

from built_server import LETTER, call, rule_out, server, timed_call


def try_most_rulings(bird):
    # These names are the longest, and are slow to compare since each letter has a lower case.
    names = ["𐐀" * 58 + f"{i:02}" for i in range(15)]
    candidates = [{"species": name, "age": "ty"} for name in names]
    thread_id = call("asking/ask", bird=bird, candidates=candidates)
    as_posted = call("reading/one", id=thread_id)
    timed_call("amending/add_candidate", id=thread_id, added={"species": names[14], "age": "aty"})
    rulings = ([{"species": name} for name in names[:14]] + [{"age": "hy"}, {"age": "sy"}]
               + [{"candidate": one} for one in candidates[:14]])
    for _ in range(199):
        rule_out(as_posted, rulings, reason=LETTER * 2000)
    rule_out(as_posted, rulings * 200, reason=LETTER * 2000, send=timed_call)

    shown = timed_call("reading/one", id=thread_id)
    assert shown["stage"] == "one_species_left" and shown["replies"][199]["rulings"] == rulings
    timed_call("replies/withdraw", seen=shown["replies"][0]["effect"], record=bird, note="")
    assert timed_call("board/list", query={"filter": "stage:one_species_left"})["total"] == 1
    assert timed_call("board/overview")["waiting"][0]["summary"]["id"] == thread_id
    timed_call("closing/settle_species", seen=shown["outlook"])
    assert timed_call("field_notes/about", name=names[14])["specimens"][0]["age"] == "TY or ATY"
    assert len(timed_call("field_notes/about", name=names[0])["lessons"]) == 199


with tempfile.TemporaryDirectory() as data, server(data):
    try_most_rulings({"title": LETTER * 120, "caught_on": "2020-05-01", "description": LETTER * 4000})
