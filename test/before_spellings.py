#!/usr/bin/env python3
"""Starts the built server on each folder in before_spellings.tar.gz, which the release at commit
f7a0c83 saved. It took "Swainsons Thrush" and "Swainson's Thrush" for two species. Ann posted every
thread, and each has one reply, from Bo."""
from built_server import call, refusal, server, sign_in, thread, unpacked

DROPPED = {"species": "Swainsons Thrush"}
PROPER = {"species": "Swainson's Thrush"}
HERMIT = {"species": "Hermit Thrush"}
VEERY = {"species": "Veery"}


def aged(candidate, *ages):
    return [candidate | {"age": age} for age in ages]


def try_open():
    """The thread lists DROPPED at HY, HERMIT and VEERY, and Bo ruled out DROPPED at any age."""
    sign_in("cy")
    thread_id = thread("Thrush")["id"]
    young, adult = aged({"species": "SWTH"}, "hy", "ahy")
    assert "is already on the list" in refusal("amending/add_candidate", id=thread_id, added=young)
    call("amending/add_candidate", id=thread_id, added=adult)
    shown = thread("Thrush")
    assert shown["ruled_out"] == [{"candidate": one, "excluded_by": [0]}
                                  for one in aged(DROPPED, "hy") + aged(PROPER, "ahy")]
    assert shown["remaining"] == [HERMIT, VEERY]


def try_identified():
    """Each thread lists HERMIT and one spelling. The first was identified as DROPPED, the second as
    PROPER, and the third, which lists DROPPED, as HERMIT."""
    first, second, third = sorted(row["id"] for row in call("board/list", query={})["rows"])
    assert call("field_notes/index") == [
        {"name": "Swainson's Thrush", "identified": 2, "ruled_out": 1},
        {"name": "Hermit Thrush", "identified": 1, "ruled_out": 2},
    ]
    notes = call("field_notes/about", name=PROPER["species"])
    assert [one["id"] for one in notes["specimens"]] == [second, first]
    assert [(one["id"], one["author"]) for one in notes["lessons"]] == [(third, "Bo")]
    assert call("field_notes/about", name=DROPPED["species"]) == notes
    assert call("reading/one", id=first)["status"] == {"identified": DROPPED}

    for search, total in [("swainsons", 3), ("swainson's", 3), ("swainsens", 0)]:
        assert call("board/list", query={"search": search})["total"] == total


SETTLED = {
    "Identified": ({"identified": PROPER}, [PROPER]),
    "Settled": ({"species_only": PROPER | {"ages": ["hy", "ahy"]}}, aged(PROPER, "hy", "ahy")),
    "Fewer": ({"species_only": PROPER | {"ages": ["hy", "sy", "ty"]}},
              aged(PROPER, "hy", "sy", "ty")),
}


def check_answers_are_kept():
    """Each thread in SETTLED lists both spellings, and was closed after a ruling on DROPPED."""
    for title, (status, remaining) in SETTLED.items():
        shown = thread(title)
        assert (shown["status"], shown["remaining"], shown["blockers"]) == (status, remaining, [])
    lessons = call("field_notes/about", name=PROPER["species"])["lessons"]
    assert [one["excluded"] for one in lessons] == [
        ["Swainsons Thrush (HY)", "Swainson's Thrush (ATY)"],
        ["Swainsons Thrush (HY)"],
        ["Swainsons Thrush"],
    ]


def try_threads_with_no_answer():
    """Both list DROPPED and PROPER. Bo ruled out DROPPED in "Unresolved", and HERMIT in "Open"."""
    shown = thread("Unresolved")
    assert (shown["stage"], shown["remaining"], shown["blockers"]) == ("unresolved", [], [0])
    assert thread("Open")["stage"] == "one_species_left"
    call("closing/settle_species", seen=thread("Open")["outlook"])
    assert thread("Open")["status"] == {"species_only": DROPPED | {"ages": []}}


def try_nameless():
    """The thread lists "-", "'" and VEERY, and Bo ruled out the last."""
    call("amending/add_candidate", id=thread("Nameless")["id"], added=HERMIT)
    assert thread("Nameless")["remaining"] == [{"species": "-"}, {"species": "'"}, HERMIT]


def reopen_the_rest():
    for title in SETTLED:
        call("closing/reopen", seen=thread(title)["outlook"], reason="Those are one species.")
    assert [thread(title)["blockers"] for title in SETTLED] == [[0], [0], []]
    call("closing/settle_species", seen=thread("Fewer")["outlook"])


def check_rulings_cover_both():
    assert [thread(title)["remaining"] for title in SETTLED] == [[], [], aged(PROPER, "sy", "ty")]
    assert thread("Fewer")["status"] == {"species_only": PROPER | {"ages": ["sy", "ty"]}}


with unpacked("before_spellings.tar.gz") as data:
    with server(f"{data}/open"):
        try_open()
    with server(f"{data}/identified"):
        try_identified()
    with server(f"{data}/both_spellings"):
        check_answers_are_kept()
    with server(f"{data}/both_spellings"):
        check_answers_are_kept()
        try_threads_with_no_answer()
        try_nameless()
        reopen_the_rest()
        check_rulings_cover_both()
    with server(f"{data}/both_spellings"):
        check_rulings_cover_both()
