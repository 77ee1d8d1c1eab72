"""Starts the built server for the scripts beside this file, and calls it as its administrator."""
import contextlib
import json
import os
import re
import subprocess
import tarfile
import time
import urllib.error
import urllib.request
import uuid
from pathlib import Path

URL = os.environ["URL"]
ADMIN = {"email": "admin@example.com", "password": "a-long-password"}
browser = urllib.request.build_opener(urllib.request.ProxyHandler({}), urllib.request.HTTPCookieProcessor())


def call(export, **arguments):
    headers = {"Content-Type": "application/json", "Origin": URL, "Idempotency-Key": str(uuid.uuid4())}
    request = urllib.request.Request(f"{URL}/_calls/{export}", json.dumps(arguments).encode(), headers)
    with browser.open(request, timeout=60) as reply:
        return json.load(reply)


def timed(export, **arguments):
    began = time.monotonic()
    result = call(export, **arguments)
    print(f"{export}: {(time.monotonic() - began) * 1000:.0f} ms")
    return result


def board_rows():
    """Gives those of every page."""
    pages = [call("board/get", page=page + 1) for page in range(timed("board/get")["page_count"])]
    return [row for page in pages for contract in page["contracts"] for row in contract["rows"]]


def gaps():
    """Gives those of every page."""
    query = {"search": "", "filter": "", "sort": "", "page_size": 1000}
    page_count = -(-timed("findings/list")["match_count"] // 1000)
    return [row for page in range(page_count) for row in call("findings/list", query={**query, "page": page + 1})["rows"]]


def spreadsheet():
    began = time.monotonic()
    with browser.open(f"{URL}/timelines.csv", timeout=60) as reply:
        text = reply.read().decode()
    print(f"timelines.csv: {(time.monotonic() - began) * 1000:.0f} ms")
    return text


def sign_in(name):
    """Signs `call` in as that person, and gives their cookie."""
    [jar] = [handler.cookiejar for handler in browser.handlers if hasattr(handler, "cookiejar")]
    jar.clear()  # or signing in would end the last person's session
    call("account/sign_in", email=f"{name.lower()}@example.com", password=ADMIN["password"])
    return "; ".join(f"{cookie.name}={cookie.value}" for cookie in jar)


def unpack_data(script):
    """Unpacks the archive of an earlier release's data that's beside that script."""
    with tarfile.open(Path(script).with_suffix(".tar.gz")) as archive:
        archive.extractall()


def make_it(hour):
    """Moves the company to a time zone where it's that hour now."""
    offset = (hour - time.gmtime().tm_hour + 12) % 24 - 12
    call("company/set_time_zone", change={"was": call("company/settings")["time_zone"], "now": f"Etc/GMT{-offset:+}"})


def reminded(count):
    """Waits until the log has that many reminders, as it does with SMTP=log, and gives their addresses."""
    for _ in range(600):
        addresses = re.findall(r'to "(.*)": "Please check in', Path("server.log").read_text())
        if len(addresses) >= count:
            return sorted(addresses)
        time.sleep(0.1)
    raise SystemExit(f"Only {len(addresses)} of {count} reminders were sent.")


def wait_for_server():
    for _ in range(300):
        try:
            return browser.open(f"{URL}/healthz", timeout=5).close()
        except urllib.error.URLError:
            time.sleep(0.1)
    raise SystemExit("The server didn't start.")


@contextlib.contextmanager
def running():
    """Runs the server with its administrator signed in, and gives their id."""
    settings = {"ADMIN_EMAIL": ADMIN["email"], "ADMIN_PASSWORD": ADMIN["password"]}
    with open("server.log", "w") as log:
        server = subprocess.Popen([os.environ["PROGRAM"]], env={**os.environ, **settings}, stdout=log, stderr=log)
        try:
            wait_for_server()
            call("account/sign_in", **ADMIN)
            yield call("people/list")[0]["id"]
        finally:
            server.terminate()
            server.wait()
