#!/usr/bin/env python3
"""Opens the built server's forms in several tabs of Chromium, over http by a local name. A browser
has no Web Locks there, by which Stet keeps tabs' drafts apart."""
import os
import tempfile

from chromium import LOCAL_NAME, browser
from largest import server

TITLE = "main form input"


def sign_in(chromium, site):
    tab = chromium.blank_tab()
    tab.ask("Page.navigate", url=f"{site}/healthz")
    tab.expect(f"location.origin == {site!r}")
    assert tab.run("""fetch("/_calls/account/sign_in", {
        method: "POST",
        headers: {"content-type": "application/json"},
        body: JSON.stringify({email: "head@example.com", password: "a-password"}),
    }).then(reply => reply.ok)""")
    tab.close()


def write(tab, field, text):
    tab.type(field, text)
    tab.expect(f"Object.values(localStorage).some(it => it.includes({text!r}))")


def try_canceling_in_a_second_tab(chromium, site):
    first = chromium.open(f"{site}/new")
    write(first, TITLE, "Dull thrush")
    second = chromium.open(f"{site}/new")
    second.click("Cancel")
    second.expect("location.pathname == '/'")
    first.expect_value(TITLE, "Dull thrush")
    first.reload()
    first.expect_value(TITLE, "Dull thrush")
    first.click("Cancel")
    first.close()
    second.close()


os.environ["STET_BEHIND_PROXY"] = "none"
with (tempfile.TemporaryDirectory(ignore_cleanup_errors=True) as folder,
      server(f"{folder}/data"), browser(f"{folder}/profile") as chromium):
    site = f"http://{LOCAL_NAME}:{os.environ['PORT']}"
    sign_in(chromium, site)
    try_canceling_in_a_second_tab(chromium, site)
