"""Posts 200 requests and 500 purchases, and checks the sheet before and after a restart."""
import contextlib
import http.cookiejar
import json
import os
import re
import socket
import subprocess
import sys
import tempfile
import time
import urllib.error
import urllib.request
from decimal import Decimal

with socket.socket() as probe:
    probe.bind(("127.0.0.1", 0))
    PORT = probe.getsockname()[1]
SITE = f"http://127.0.0.1:{PORT}"


def eventually(find):
    for _ in range(300):
        with contextlib.suppress(OSError):
            if found := find():
                return found
        time.sleep(0.1)
    sys.exit("the server didn't answer in 30 seconds")


@contextlib.contextmanager
def server(folder):
    with open(f"{folder}/log", "a") as log:
        settings = {"PATH": os.environ["PATH"], "PORT": str(PORT), "SMTP": "log"}
        process = subprocess.Popen([sys.argv[1]], cwd=folder, env=settings, stdout=log, stderr=log)
        try:
            eventually(lambda: urllib.request.urlopen(f"{SITE}/healthz"))
            yield
        finally:
            process.terminate()
            process.wait()


def join(name, folder):
    """Returns a function that makes calls as this person."""
    browser = urllib.request.build_opener(
        urllib.request.HTTPCookieProcessor(http.cookiejar.CookieJar())
    )

    def call(path, /, **arguments):
        headers = {"content-type": "application/json", "origin": SITE}
        request = urllib.request.Request(
            f"{SITE}/_calls/{path}", json.dumps(arguments).encode(), headers
        )
        return json.load(browser.open(request), parse_float=Decimal)

    def mailed_code():
        with open(f"{folder}/log") as log:
            return re.search(rf'"{name}@example.com".*\n.*mail: +(\S+)\n', log.read())

    account = {"name": name, "email": f"{name}@example.com", "password": "a-long-password"}
    call("account/join", **account, code=None)
    call("account/join", **account, code=eventually(mailed_code)[1])
    return call


def fill(owner, sitter):
    details = {"home": "Manor", "first_day": "2027-03-01", "last_day": "2027-09-01"}
    terms = {"limits": {"vet": 1000}, "wait": "week"}
    stay = owner("stays/create", plan={"details": details, "currency": "usd", "terms": terms})
    owner("invitations/send", stay_id=stay, email="sam@example.com")
    sitter("invitations/accept", stay_id=stay)
    for number in range(200):
        ask = {"category": "vet", "amount": 10, "purpose": "p" * 120, "note": "n" * 1000}
        sitter("requests/post", stay_id=stay, ask=ask)
        owner("requests/approve", stay_id=stay, id=number, amount=5, note="n" * 1000)
    for number in range(500):
        sitter("purchases/record", stay_id=stay, entry=entry(number))
    return stay


def entry(number):
    ids = [(number * 10 + i) % 200 for i in range(10)]
    return {"purpose": "p" * 120, "category": "vet", "amount": 9, "when": "just_now", "request_ids": ids}


def check(owner, stay):
    totals = owner("sheet/get", stay_id=stay)["totals"]
    expected = {"within_limit": 1000, "approved": 1000, "after_silence": 0, "unapproved": 2500}
    assert {group: Decimal(amount) for group, amount in totals.items()} == expected, totals


with tempfile.TemporaryDirectory() as folder:
    with server(folder):
        olive, sam = join("olive", folder), join("sam", folder)
        stay = fill(olive, sam)
        try:
            sam("purchases/record", stay_id=stay, entry=entry(0))
            sys.exit("the 501st purchase was saved")
        except urllib.error.HTTPError as refusal:
            assert b"up to 500 purchases" in refusal.read()
        olive("requests/refuse", stay_id=stay, id=0, note="")
        check(olive, stay)
    with server(folder):
        check(olive, stay)
