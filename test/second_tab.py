#!/usr/bin/env python3
"""Opens the built server's forms in several tabs of Chromium, over http by a local name. A browser
has no Web Locks there, by which Stet keeps tabs' drafts apart. The same steps on localhost show
that they ask for no more than Stet does with them."""
import os
import tempfile

from built_server import call, server
from chromium import LOCAL_NAME, browser

TITLE = "main form input"
REASON = "textarea[placeholder^=Say]"
REMARK = "textarea[placeholder^=Ask]"


def sign_in(chromium, site):
    tab = chromium.blank_tab()
    tab.ask("Page.navigate", url=f"{site}/healthz")
    tab.expect(f"location.origin == {site!r}")
    assert tab.run("""fetch("/_calls/account/sign_in", {
        method: "POST",
        headers: {"content-type": "application/json"},
        body: JSON.stringify({email: "head@example.com", password: "a-password"}),
    }).then(reply => reply.ok)""")
    tab.close()


def show(tab, field):
    tab.expect(f"document.querySelector({field!r})")
    tab.run(f"""document.querySelector({field!r}).checkVisibility()
        || [...document.querySelectorAll("[role=tab]")].at(-1).click()""")
    tab.expect(f"document.querySelector({field!r}).checkVisibility()")


def write(tab, field, text):
    show(tab, field)
    tab.type(field, text)
    tab.expect(f"Object.values(localStorage).some(it => it.includes({text!r}))")


def erase_and_close(tab, field):
    text = tab.run(f"document.querySelector({field!r}).value")
    show(tab, field)
    tab.type(field, "")
    tab.expect(f"!Object.values(localStorage).some(it => it.includes({text!r}))")
    tab.close()


def try_canceling_in_a_second_tab(chromium, site):
    first = chromium.open(site)
    first.click("Post a bird")
    write(first, TITLE, "Dull thrush")
    second = chromium.open(f"{site}/new")
    second.click("Cancel")
    second.expect("location.pathname == '/'")
    first.expect_value(TITLE, "Dull thrush")
    first.reload()
    first.expect_value(TITLE, "Dull thrush")
    first.click("Cancel")
    first.close()
    second.close()


def try_two_tabs(chromium, address, field, open_second):
    first = chromium.open(address)
    write(first, field, "The first tab's")
    second = open_second(first)
    second.expect_value(field, "")
    write(second, field, "The second tab's")
    for reloaded in [first, second, first]:
        reloaded.reload()
        first.expect_value(field, "The first tab's")
        second.expect_value(field, "The second tab's")

    # A closed tab's draft goes to the next tab. On localhost, Stet may give it to one that reloads.
    first.close()
    if not second.run("isSecureContext"):
        second.reload()
        second.expect_value(field, "The second tab's")
    third = chromium.open(address)
    third.expect_value(field, "The first tab's")
    erase_and_close(third, field)
    second.expect_value(field, "The second tab's")
    erase_and_close(second, field)


def try_moving_to_another_tab(chromium, address, field):
    first = chromium.open(address)
    write(first, field, "Moved")
    second = chromium.open(address)
    show(second, field)
    second.click("Continue here")
    second.expect_value(field, "Moved")
    first.expect_value(field, "")
    write(first, field, "Begun afresh")
    for reloaded in [second, first]:
        reloaded.reload()
        first.expect_value(field, "Begun afresh")
        second.expect_value(field, "Moved")
    erase_and_close(first, field)
    erase_and_close(second, field)


def try_a_crash(chromium, address, field):
    tab = chromium.open(address)
    write(tab, field, "Before the crash")
    tab.crash_and_reload()
    show(tab, field)
    offer = "document.body.innerText.includes('Continue here')"
    tab.expect(f"{offer} || document.querySelector({field!r}).value")
    if tab.run(offer):
        tab.click("Continue here")
    tab.expect_value(field, "Before the crash")
    tab.reload()
    tab.expect_value(field, "Before the crash")
    erase_and_close(tab, field)


def try_closing_the_thread(chromium, address, thread_id):
    """That draws the form for a remark afresh."""
    first = chromium.open(address)
    first.click("Threads")
    first.expect("location.pathname == '/'")
    first.run("history.back()")
    write(first, REMARK, "Still here")
    call("closing/give_up", seen=call("reading/one", id=thread_id)["outlook"], reason="Stuck.")
    first.expect(f"!document.querySelector({REASON!r})")
    first.expect_value(REMARK, "Still here")
    second = chromium.open(address)
    write(second, REMARK, "Sent from the second")
    second.click("Add remark")
    second.expect("document.querySelector('.remark .typed')?.innerText == 'Sent from the second'")
    first.reload()
    first.expect_value(REMARK, "Still here")


def try_every_form(chromium, site):
    bird = {"title": "Empid", "caught_on": "2020-05-01", "description": "Small."}
    thread_id = call("asking/ask", bird=bird, candidates=[{"species": "LEFL"}, {"species": "WIFL"}])
    thread = f"{site}/threads/{thread_id}"
    for address, field in [(f"{site}/new", TITLE), (thread, REASON), (thread, REMARK)]:
        try_two_tabs(chromium, address, field, lambda first: chromium.open(address))
        try_two_tabs(chromium, address, field, lambda first: first.duplicate())
        try_moving_to_another_tab(chromium, address, field)
        try_a_crash(chromium, address, field)
    try_closing_the_thread(chromium, thread, thread_id)


os.environ["STET_BEHIND_PROXY"] = "none"
with tempfile.TemporaryDirectory(ignore_cleanup_errors=True) as folder, server(f"{folder}/data"):
    for host in ["localhost", LOCAL_NAME]:
        print(f"By {host}", flush=True)
        with browser(f"{folder}/{host}") as chromium:
            site = f"http://{host}:{os.environ['PORT']}"
            sign_in(chromium, site)
            try_canceling_in_a_second_tab(chromium, site)
            try_every_form(chromium, site)
