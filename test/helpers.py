"""What the scripts share: starting the built server, joining it and holding votes.

This has no #! line, so `stet test --scripts` doesn't run it.
"""
import contextlib
import http.client
import json
import os
import re
import subprocess
import time
import urllib.request
import uuid
from concurrent.futures import ThreadPoolExecutor

PASSWORD = "a-long-test-password"
URL = os.environ["URL"]


class Client:
    def __init__(self, address="127.0.0.1"):
        self.address, self.cookie = address, ""

    def call(self, name, /, **arguments):
        headers = {
            "Content-Type": "application/json",
            "Cookie": self.cookie,
            "Idempotency-Key": str(uuid.uuid4()),
            "Origin": URL,
        }
        host = URL.removeprefix("http://")
        connection = http.client.HTTPConnection(host, timeout=60, source_address=(self.address, 0))
        with contextlib.closing(connection):
            connection.request("POST", f"/_calls/{name}", json.dumps(arguments).encode(), headers)
            reply = connection.getresponse()
            assert reply.status == 200, f"{name}: {reply.status} {reply.read()}"
            self.cookie = reply.headers.get("Set-Cookie", self.cookie).split(";")[0]
            return json.load(reply)


def wait_for(what, find):
    for _ in range(600):
        try:
            if found := find():
                return found
        except OSError:
            pass
        time.sleep(0.05)
    raise AssertionError(f"gave up waiting for {what}")


def join(number, log_path):
    """Only 600 people can join from one address in an hour, so a crowd comes from several."""
    client, email = Client(f"127.0.0.{1 + number // 500}"), f"voter{number}@example.com"
    details = {"name": f"Voter {number}", "email": email, "password": PASSWORD}
    client.call("account/join", **details, code=None)
    mail = re.compile(re.escape(email) + r".*?\b(\w{4}-\w{4}-\w{4})\b", re.S)
    code = wait_for("a code", lambda: mail.search(open(log_path).read())).group(1)
    client.call("account/join", **details, code=code)
    return client


def largest_tab(fret):
    chord = [{"fret": fret, "technique": "hammer_on"}] * 6
    setup = {"tuning": "half_step_down", "capo": 12, "meter": "four_four_fine"}
    return {"setup": setup, "bars": [{"steps": [chord] * 16}] * 8}


def hold_vote(admin, voters, sides):
    details = {"song": "Song", "artist": "Artist", "section": "Solo", "tempo": 240}
    passage_id = admin.call("passages/add", tab=largest_tab(12), details=details)
    before = admin.call("passages/get", id=passage_id)["edition"]
    edited = {"before": before, "after": largest_tab(24), "sources": [None, *range(7)]}
    words = {"title": "é" * 100, "reason": "é" * 2000}
    id = admin.call("corrections/propose", passage_id=passage_id, edited=edited, **words)

    def vote(voter, side):
        voter.call("corrections/vote", id=id, side=side)

    with ThreadPoolExecutor(8) as pool:
        list(pool.map(vote, voters, sides))
    return id


def timed(client, name, **arguments):
    started = time.monotonic()
    result = client.call(name, **arguments)
    print(f"{name}: {1000 * (time.monotonic() - started):.0f} ms")
    return result


@contextlib.contextmanager
def serving(folder):
    """Runs the server on the data in this folder, and gives its log's path and a signed-in admin."""
    settings = os.environ | {
        "DATA": f"{folder}/data",
        "SMTP": "log",
        "ADMIN_EMAIL": "admin@example.com",
        "ADMIN_PASSWORD": PASSWORD,
    }
    with open(f"{folder}/log", "w") as log:
        server = subprocess.Popen([os.environ["PROGRAM"]], env=settings, stdout=log, stderr=log)
        try:
            wait_for("the server", lambda: urllib.request.urlopen(f"{URL}/healthz"))
            admin = Client()
            admin.call("account/sign_in", email="admin@example.com", password=PASSWORD)
            yield log.name, admin
        finally:
            server.terminate()
            server.wait()
