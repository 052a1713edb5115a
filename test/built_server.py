"""Starts the built server for a script, and makes calls to it."""
import contextlib
import http.cookiejar
import json
import os
import re
import socket
import subprocess
import sys
import time
import urllib.request
from decimal import Decimal

with socket.socket() as probe:
    probe.bind(("127.0.0.1", 0))
    PORT = probe.getsockname()[1]
SITE = f"http://127.0.0.1:{PORT}"


def eventually(find):
    for _ in range(300):
        with contextlib.suppress(OSError):
            if found := find():
                return found
        time.sleep(0.1)
    sys.exit("the server didn't answer in 30 seconds")


@contextlib.contextmanager
def server(folder, **extra):
    with open(f"{folder}/log", "a") as log:
        settings = {"PATH": os.environ["PATH"], "PORT": str(PORT), "SMTP": "log", **extra}
        process = subprocess.Popen([sys.argv[1]], cwd=folder, env=settings, stdout=log, stderr=log)
        try:
            eventually(lambda: urllib.request.urlopen(f"{SITE}/healthz"))
            yield
        finally:
            process.terminate()
            process.wait()


def join(name, folder):
    """Returns a function that makes calls as this person."""
    browser = urllib.request.build_opener(
        urllib.request.HTTPCookieProcessor(http.cookiejar.CookieJar())
    )

    def call(path, /, **arguments):
        headers = {"content-type": "application/json", "origin": SITE}
        request = urllib.request.Request(
            f"{SITE}/_calls/{path}", json.dumps(arguments).encode(), headers
        )
        return json.load(browser.open(request), parse_float=Decimal)

    def mailed_code():
        with open(f"{folder}/log") as log:
            return re.search(rf'"{name}@example.com".*\n.*mail: +(\S+)\n', log.read())

    account = {"name": name, "email": f"{name}@example.com", "password": "a-long-password"}
    call("account/join", **account, code=None)
    call("account/join", **account, code=eventually(mailed_code)[1])
    return call


def plan(instructions=""):
    details = {"home": "Manor", "first_day": "2027-03-01", "last_day": "2027-09-01"}
    terms = {"limits": {"vet": 1000}, "wait": "week"}
    return {"details": {**details, "instructions": instructions}, "currency": "usd", "terms": terms}


def start_stay(owner, sam):
    stay = owner("stays/create", plan=plan())
    owner("invitations/send", stay_id=stay, email="sam@example.com")
    sam("invitations/accept", stay_id=stay)
    return stay
