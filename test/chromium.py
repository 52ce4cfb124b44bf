"""Drives Chromium, for what a scene can't show: a scene's tabs are always in a secure context."""
import contextlib
import json
import os
import shutil
import subprocess
import sys
import time

LOCAL_NAME = "station.local"
PATIENCE = 30  # seconds

# The page asks for changes once its script has taken over the screen that the server drew.
NOTE_THE_START = """
const ordinaryFetch = fetch;
window.fetch = (target, options) => {
  if (String(target.url ?? target).includes("/_calls/live")) window.hasStarted = true;
  return ordinaryFetch(target, options);
};"""


def wait_until(is_done, what):
    deadline = time.monotonic() + PATIENCE
    while not (result := is_done()):
        assert time.monotonic() < deadline, f"gave up waiting for {what}"
        time.sleep(0.05)
    return result


class Browser:
    def __init__(self, process):
        self.process, self.count, self.unread = process, 0, b""

    def post(self, method, session=None, **params):
        self.count += 1
        message = {"id": self.count, "method": method, "params": params}
        message |= {"sessionId": session} if session else {}
        self.process.stdin.write(json.dumps(message).encode() + b"\0")
        self.process.stdin.flush()

    def read_until(self, is_wanted):
        while True:
            while b"\0" not in self.unread:
                more = self.process.stdout.read1()
                assert more, "Chromium has stopped"
                self.unread += more
            text, self.unread = self.unread.split(b"\0", 1)
            if is_wanted(message := json.loads(text)):
                return message

    def ask(self, method, session=None, **params):
        self.post(method, session, **params)
        return self.read_until(lambda message: message.get("id") == self.count).get("result", {})

    def blank_tab(self):
        return Tab(self, self.ask("Target.createTarget", url="about:blank")["targetId"])

    def open(self, address):
        return self.blank_tab().visit(address)


class Tab:
    def __init__(self, browser, target):
        self.browser, self.target = browser, target
        self.session = browser.ask("Target.attachToTarget", targetId=target, flatten=True)["sessionId"]
        self.ask("Page.enable")
        self.ask("Page.addScriptToEvaluateOnNewDocument", source=NOTE_THE_START)

    def ask(self, method, **params):
        return self.browser.ask(method, self.session, **params)

    def run(self, script):
        answer = self.ask("Runtime.evaluate", expression=script, returnByValue=True,
                          awaitPromise=True, userGesture=True)
        return answer.get("result", {}).get("value")

    def expect(self, script):
        self.ask("Page.bringToFront")
        wait_until(lambda: self.run(f"Boolean({script})"), script)

    def visit(self, address):
        self.ask("Page.navigate", url=address)
        self.expect("window.hasStarted")
        return self

    def reload(self):
        self.run("window.hasStarted = false")
        self.ask("Page.reload")
        self.expect("window.hasStarted")

    def duplicate(self):
        """The new tab starts with a copy of this one's session storage."""
        self.run("void open('/healthz')")
        [target] = wait_until(lambda: [
            it["targetId"] for it in self.browser.ask("Target.getTargets")["targetInfos"]
            if it["url"].endswith("/healthz")
        ], "the new tab")
        return Tab(self.browser, target).visit(self.run("location.href"))

    def crash_and_reload(self):
        address = self.run("location.href")
        self.browser.post("Page.crash", self.session)
        self.browser.read_until(lambda message: message.get("method") == "Inspector.targetCrashed")
        self.visit(address)

    def close(self):
        self.browser.ask("Target.closeTarget", targetId=self.target)
        self.browser.read_until(lambda message: message.get("method") == "Target.detachedFromTarget")

    def click(self, label):
        button = ("[...document.querySelectorAll('button, a')]"
                  f".find(it => it.checkVisibility() && it.innerText.trim() == {label!r})")
        self.expect(button)
        self.run(f"{button}.click()")

    def type(self, selector, text):
        self.expect(f"document.querySelector({selector!r})")
        self.run(f"document.querySelector({selector!r}).select()")
        self.ask("Input.insertText", text=text)

    def expect_value(self, selector, text):
        self.expect(f"document.querySelector({selector!r})?.value == {text!r}")


@contextlib.contextmanager
def browser(profile):
    program = os.environ.get("CHROME_PATH") or shutil.which("chromium")
    if not program:
        with open(os.environ["SKIP_FILE"], "w") as reason:
            reason.write("Chromium isn't installed.")
        sys.exit()

    # Chromium takes its orders on descriptor 3, and answers on 4. It opens only this app's page.
    process = subprocess.Popen(
        ["sh", "-c", 'exec "$@" 3<&0 4>&1 </dev/null >/dev/null', "sh", program, "--headless",
         "--no-sandbox", "--no-proxy-server", "--remote-debugging-pipe", f"--user-data-dir={profile}",
         f"--host-resolver-rules=MAP {LOCAL_NAME} 127.0.0.1, MAP * ~NOTFOUND, EXCLUDE localhost"],
        stdin=subprocess.PIPE, stdout=subprocess.PIPE, stderr=subprocess.DEVNULL)
    try:
        yield Browser(process)
    finally:
        process.terminate()
        process.wait()
