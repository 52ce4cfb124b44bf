#!/usr/bin/env python3
"""Starts the built server on each folder in before_spellings.tar.gz, which the release at commit
f7a0c83 saved. It took "Swainsons Thrush" and "Swainson's Thrush" for two species. Ann posted every
thread, and each has one reply, from Bo."""
import pathlib
import tarfile
import tempfile

from earlier_data import refusal, sign_in, thread
from largest import call, server

DROPPED = {"species": "Swainsons Thrush"}
PROPER = {"species": "Swainson's Thrush"}
HERMIT = {"species": "Hermit Thrush"}
VEERY = {"species": "Veery"}


def aged(candidate, *ages):
    return [candidate | {"age": age} for age in ages]


def try_open():
    """The thread lists DROPPED at HY, HERMIT and VEERY, and Bo ruled out DROPPED at any age."""
    sign_in("cy")
    thread_id = thread("Thrush")["id"]
    young, adult = aged({"species": "SWTH"}, "hy", "ahy")
    assert "is already on the list" in refusal("amending/add_candidate", id=thread_id, added=young)
    call("amending/add_candidate", id=thread_id, added=adult)
    shown = thread("Thrush")
    assert shown["ruled_out"] == [{"candidate": one, "excluded_by": [0]}
                                  for one in aged(DROPPED, "hy") + aged(PROPER, "ahy")]
    assert shown["remaining"] == [HERMIT, VEERY]


with tempfile.TemporaryDirectory() as data:
    with tarfile.open(pathlib.Path(__file__).with_suffix(".tar.gz")) as saved:
        saved.extractall(data)
    with server(f"{data}/open"):
        try_open()
