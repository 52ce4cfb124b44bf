"""Starts the built server and calls it, for the scripts here and in slow/."""
import contextlib
import http.cookiejar
import json
import os
import pathlib
import subprocess
import tarfile
import tempfile
import time
import urllib.error
import urllib.request

URL = os.environ["URL"]
LETTER = "🐦"  # The limits count characters, and this one takes four bytes.
opener = urllib.request.build_opener(
    urllib.request.ProxyHandler({}),
    urllib.request.HTTPCookieProcessor(http.cookiejar.CookieJar()),
)


@contextlib.contextmanager
def unpacked(archive):
    """Gives a temporary folder with the contents of an archive in test/."""
    with tempfile.TemporaryDirectory() as folder:
        with tarfile.open(pathlib.Path(__file__).with_name(archive)) as saved:
            saved.extractall(folder)
        yield folder


@contextlib.contextmanager
def server(folder):
    """Runs the server on the data in this folder, and signs in as a head bander."""
    settings = {"DATA": folder, "ADMIN_EMAIL": "head@example.com", "ADMIN_PASSWORD": "a-password"}
    process = subprocess.Popen([os.environ["PROGRAM"]], env=os.environ | settings,
                               stdout=subprocess.DEVNULL, stderr=subprocess.DEVNULL)
    try:
        for _ in range(300):
            with contextlib.suppress(urllib.error.URLError):
                fetch("/healthz")
                break
            time.sleep(0.1)
        sign_in("head")
        yield
    finally:
        process.kill()
        process.wait()


def fetch(path, body=None, content_type="application/json"):
    headers = {"content-type": content_type, "origin": URL}
    with opener.open(urllib.request.Request(URL + path, body, headers), timeout=60) as reply:
        return reply.read()


def call(export, **arguments):
    return json.loads(fetch(f"/_calls/{export}", json.dumps(arguments, ensure_ascii=False).encode()))


def timed_call(export, **arguments):
    start = time.monotonic()
    result = call(export, **arguments)
    print(f"{export}: {(time.monotonic() - start) * 1000:.0f} ms")
    return result


def refusal(export, **arguments):
    try:
        call(export, **arguments)
    except urllib.error.HTTPError as error:
        return error.read().decode()
    raise AssertionError(f"{export} went through")


def sign_in(mailbox):
    call("account/sign_in", email=f"{mailbox}@example.com", password="a-password")


def thread(title):
    return call("reading/one", id=call("board/list", query={"search": title})["rows"][0]["id"])


def rule_out(shown, rulings, reason="Too narrow.", send=call):
    """Replies as someone who is looking at `shown`, which is from reading/one."""
    send("replies/rule_out", id=shown["id"], seen=shown["bird"], begun_at=len(shown["events"]),
         rulings=rulings, evidence="bill", reason=reason)


def upload(thread_id, photo):
    arguments = json.dumps({"id": thread_id, "photo": 1}).encode()
    body = b"".join([
        b'--part\r\ncontent-disposition: form-data; name="arguments"\r\n\r\n', arguments,
        b'\r\n--part\r\ncontent-disposition: form-data; name="photo"; filename="a.png"\r\n\r\n', photo,
        b"\r\n--part--\r\n",
    ])
    fetch("/_calls/photos/add", body, "multipart/form-data; boundary=part")


def upload_status(thread_id, photo):
    try:
        upload(thread_id, photo)
    except urllib.error.HTTPError as error:
        return error.code
    return 200
