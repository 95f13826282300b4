#!/usr/bin/env python3
"""Runs the built server with many voters and the largest tabs, and recounts its rivals."""
import contextlib
import http.client
import itertools
import json
import os
import random
import re
import subprocess
import tempfile
import time
import urllib.request
import uuid
from concurrent.futures import ThreadPoolExecutor

VOTERS = int(os.environ.get("VOTERS", 60))
COMMENTS_EACH = int(os.environ.get("COMMENTS_EACH", 20))
CLOSED_VOTES = 8
OPEN_VOTES = 20
PASSWORD = "a-long-test-password"
URL = os.environ["URL"]


class Client:
    def __init__(self, address="127.0.0.1"):
        self.address, self.cookie = address, ""

    def call(self, name, /, **arguments):
        headers = {
            "Content-Type": "application/json",
            "Cookie": self.cookie,
            "Idempotency-Key": str(uuid.uuid4()),
            "Origin": URL,
        }
        host = URL.removeprefix("http://")
        connection = http.client.HTTPConnection(host, timeout=60, source_address=(self.address, 0))
        with contextlib.closing(connection):
            connection.request("POST", f"/_calls/{name}", json.dumps(arguments).encode(), headers)
            reply = connection.getresponse()
            assert reply.status == 200, f"{name}: {reply.status} {reply.read()}"
            self.cookie = reply.headers.get("Set-Cookie", self.cookie).split(";")[0]
            return json.load(reply)


def wait_for(what, find):
    for _ in range(600):
        try:
            if found := find():
                return found
        except OSError:
            pass
        time.sleep(0.05)
    raise AssertionError(f"gave up waiting for {what}")


def join(number, log_path):
    """Only 600 people can join from one address in an hour, so a crowd comes from several."""
    client, email = Client(f"127.0.0.{1 + number // 500}"), f"voter{number}@example.com"
    details = {"name": f"Voter {number}", "email": email, "password": PASSWORD}
    client.call("account/join", **details, code=None)
    mail = re.compile(re.escape(email) + r".*?\b(\w{4}-\w{4}-\w{4})\b", re.S)
    code = wait_for("a code", lambda: mail.search(open(log_path).read())).group(1)
    client.call("account/join", **details, code=code)
    return client


def largest_tab(fret):
    chord = [{"fret": fret, "technique": "hammer_on"}] * 6
    setup = {"tuning": "half_step_down", "capo": 12, "meter": "four_four_fine"}
    return {"setup": setup, "bars": [{"steps": [chord] * 16}] * 8}


def hold_vote(admin, voters, sides):
    details = {"song": "Song", "artist": "Artist", "section": "Solo", "tempo": 240}
    passage_id = admin.call("passages/add", tab=largest_tab(12), details=details)
    before = admin.call("passages/get", id=passage_id)["edition"]
    edited = {"before": before, "after": largest_tab(24), "sources": [None, *range(7)]}
    words = {"title": "é" * 100, "reason": "é" * 2000}
    id = admin.call("corrections/propose", passage_id=passage_id, edited=edited, **words)

    def vote(voter, side):
        voter.call("corrections/vote", id=id, side=side)

    with ThreadPoolExecutor(8) as pool:
        list(pool.map(vote, voters, sides))
    return id


def check_refusals(admin):
    """The page's types can't hold these corrections, but anyone can send them."""
    details = {"song": "Song", "artist": "Artist", "section": "Solo", "tempo": 240}
    passage_id = admin.call("passages/add", tab=largest_tab(12), details=details)
    before = admin.call("passages/get", id=passage_id)["edition"]
    for sources in [[], [*range(8), None], [1, 0], [0, 0], [8]]:
        after = largest_tab(24) | {"bars": largest_tab(24)["bars"][:1] * len(sources)}
        edited = {"before": before, "after": after, "sources": sources}
        try:
            admin.call("corrections/propose", passage_id=passage_id, edited=edited, title="No", reason="")
        except AssertionError as refusal:
            assert "propose: 400" in str(refusal), refusal
        else:
            raise AssertionError(f"accepted the bars {sources}")


def count_rivals(history, numbers):
    count = 0
    for a, b in itertools.combinations(numbers, 2):
        differed = [sides[a] != sides[b] for sides in history if sides[a] and sides[b]]
        count += len(differed) >= 5 and 2 * sum(differed) > len(differed)
    return count


def open_cards(client, cursor=None):
    """The store ends a page early if its rows are large, as they are with 300 voters."""
    page = client.call("board/get", shelf="open", cursor=cursor)["page"]
    return page["cards"] + (open_cards(client, page["next"]) if "next" in page else [])


def timed(client, name, **arguments):
    started = time.monotonic()
    result = client.call(name, **arguments)
    print(f"{name}: {1000 * (time.monotonic() - started):.0f} ms")
    return result


def check_removal(admin, voters):
    """Everyone votes against a correction and comments at length, and then it's removed."""
    board = admin.call("board/get", shelf="open", cursor=None)
    id = hold_vote(admin, voters, ["oppose"] * VOTERS)

    def comment(voter):
        for _ in range(COMMENTS_EACH):
            voter.call("comments/add", correction_id=id, text="é" * 2000)

    with ThreadPoolExecutor(8) as pool:
        list(pool.map(comment, voters))
    assert len(timed(admin, "comments/list", correction_id=id)) == VOTERS * COMMENTS_EACH
    removal = admin.call("corrections/get", id=id)["removal"]
    assert removal["vote_count"] == VOTERS
    timed(admin, "corrections/remove", seen=removal)
    assert admin.call("board/get", shelf="open", cursor=None) == board


def check(log_path, admin):
    with ThreadPoolExecutor(2) as pool:
        voters = list(pool.map(lambda number: join(number, log_path), range(VOTERS)))

    check_refusals(admin)
    dice = random.Random(1)
    ballots = [
        dice.choices(["support", "oppose", None], [4, 4, 1], k=VOTERS)
        for _ in range(CLOSED_VOTES + OPEN_VOTES)
    ]
    ids = [hold_vote(admin, voters, sides) for sides in ballots]
    for id, sides in zip(ids[:CLOSED_VOTES], ballots):
        verdict = admin.call("corrections/get", id=id)["summary"]["verdict"]
        assert verdict["supporters"] == sides.count("support")
        assert verdict["opponents"] == sides.count("oppose")
        timed(admin, "verdicts/close", seen=verdict)
        passage_id = admin.call("corrections/get", id=id)["summary"]["passage_id"]
        assert admin.call("passages/first_tab", id=passage_id) == largest_tab(12)

    board = timed(voters[0], "board/get", shelf="open", cursor=None)
    assert len(open_cards(voters[0])) == board["open_count"] == OPEN_VOTES
    assert board["rivalry_count"] == count_rivals(ballots[:CLOSED_VOTES], range(VOTERS)) > 0
    timed(voters[0], "corrections/get", id=ids[-1])
    timed(voters[0], "rivals/overview")
    timed(voters[0], "rivals/pairs", query={})
    check_removal(admin, voters)

    # Every other voter is disabled.
    ids_by_name = {person["name"]: person["id"] for person in admin.call("people/list")}
    for number in range(1, VOTERS, 2):
        admin.call("people/set_disabled", id=ids_by_name[f"Voter {number}"], is_disabled=True)
    board = timed(voters[0], "board/get", shelf="open", cursor=None)
    assert board["rivalry_count"] == count_rivals(ballots[:CLOSED_VOTES], range(0, VOTERS, 2))
    page, sides = timed(voters[0], "corrections/get", id=ids[-1]), ballots[-1]
    assert len(page["supporters"]) == sides[::2].count("support")
    assert len(page["opponents"]) == sides[::2].count("oppose")
    assert len(page["set_aside"]) == sum(side is not None for side in sides[1::2])
    timed(admin, "verdicts/close", seen=page["summary"]["verdict"])


@contextlib.contextmanager
def serving(folder):
    """Runs the server on the data in this folder, and gives its log's path and a signed-in admin."""
    settings = os.environ | {
        "DATA": f"{folder}/data",
        "SMTP": "log",
        "ADMIN_EMAIL": "admin@example.com",
        "ADMIN_PASSWORD": PASSWORD,
    }
    with open(f"{folder}/log", "w") as log:
        server = subprocess.Popen([os.environ["PROGRAM"]], env=settings, stdout=log, stderr=log)
        try:
            wait_for("the server", lambda: urllib.request.urlopen(f"{URL}/healthz"))
            admin = Client()
            admin.call("account/sign_in", email="admin@example.com", password=PASSWORD)
            yield log.name, admin
        finally:
            server.terminate()
            server.wait()


if __name__ == "__main__":
    with tempfile.TemporaryDirectory() as folder, serving(folder) as (log_path, admin):
        check(log_path, admin)
