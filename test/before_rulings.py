#!/usr/bin/env python3
"""Starts the built server on before_rulings.tar.gz, which the release at commit 4bc0750 saved.

It has the threads of before_unique_names.py, and two more of Ann's. "Willows" lists Willow and
Willow (HY). Bo ticked only Willow, and it was identified as Willow (HY). "Dodos" lists Dodo (HY),
Dodo and Moa (AHY), and Bo ticked the last."""
from built_server import call, rule_out, server, sign_in, thread, unpacked

WILLOW = {"species": "Willow Flycatcher"}
YOUNG_WILLOW = WILLOW | {"age": "hy"}
ALDER = {"species": "Alder Flycatcher"}
DODOS = [{"species": "Dodo", "age": "hy"}, {"species": "Dodo"}]


def check_nothing_has_changed():
    shown = thread("Willows")
    assert (shown["status"], shown["remaining"]) == ({"identified": YOUNG_WILLOW}, [YOUNG_WILLOW])
    assert shown["ruled_out"] == [{"candidate": WILLOW, "excluded_by": [0]}]
    assert shown["replies"][0]["excludes"] == [WILLOW]
    assert thread("Dodos")["remaining"] == DODOS

    assert call("field_notes/index") == [
        {"name": "Least Flycatcher", "identified": 1, "ruled_out": 0},
        {"name": "Willow Flycatcher", "identified": 1, "ruled_out": 1},
    ]
    notes = call("field_notes/about", name="Willow Flycatcher")
    assert [(one["title"], one["age"]) for one in notes["specimens"]] == [("Willows", "HY")]
    assert [(one["author"], one["excluded"], one["answer"]) for one in notes["lessons"]] == [
        ("Bo", ["Willow Flycatcher"], "Least Flycatcher"),
        ("Bo", ["Willow Flycatcher"], "Willow Flycatcher (HY)"),
    ]


def rule_out_the_willows():
    sign_in("cy")
    call("closing/reopen", seen=thread("Willows")["outlook"], reason="That can't be right.")
    shown = thread("Willows")
    assert shown["remaining"] == [YOUNG_WILLOW]
    call("amending/add_candidate", id=shown["id"], added=ALDER)
    assert thread("Willows")["remaining"] == [YOUNG_WILLOW, ALDER]
    rule_out(shown, [{"candidate": WILLOW}])


def check_only_alder_is_left():
    shown = thread("Willows")
    assert [reply["excludes"] for reply in shown["replies"]] == [[WILLOW], [WILLOW, YOUNG_WILLOW]]
    assert [reply["rulings"] for reply in shown["replies"]] == [[{"candidate": WILLOW}]] * 2
    assert shown["remaining"] == [ALDER]


def close_the_dodos():
    sign_in("ann")
    call("closing/settle_species", seen=thread("Dodos")["outlook"])
    assert thread("Dodos")["status"] == {"species_only": {"species": "Dodo", "ages": []}}
    assert [one["age"] for one in call("field_notes/about", name="Dodo")["specimens"]] == [""]


with unpacked("before_rulings.tar.gz") as data:
    with server(data):
        check_nothing_has_changed()
        rule_out_the_willows()
        check_only_alder_is_left()
    with server(data):
        check_only_alder_is_left()
        close_the_dodos()
