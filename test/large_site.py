#!/usr/bin/env python3
"""Runs the built server with many voters and the largest tabs, and recounts its rivals."""
import itertools
import os
import random
import tempfile
from concurrent.futures import ThreadPoolExecutor

from helpers import hold_vote, join, largest_tab, serving, timed

VOTERS = int(os.environ.get("VOTERS", 60))
COMMENTS_EACH = int(os.environ.get("COMMENTS_EACH", 20))
CLOSED_VOTES = 8
OPEN_VOTES = 20


def check_refusals(admin):
    """The page's types can't hold these corrections, but anyone can send them."""
    details = {"song": "Song", "artist": "Artist", "section": "Solo", "tempo": 240}
    passage_id = admin.call("passages/add", tab=largest_tab(12), details=details)
    before = admin.call("passages/get", id=passage_id)["edition"]
    for sources in [[], [*range(8), None], [1, 0], [0, 0], [8]]:
        after = largest_tab(24) | {"bars": largest_tab(24)["bars"][:1] * len(sources)}
        edited = {"before": before, "after": after, "sources": sources}
        try:
            admin.call("corrections/propose", passage_id=passage_id, edited=edited, title="No", reason="")
        except AssertionError as refusal:
            assert "propose: 400" in str(refusal), refusal
        else:
            raise AssertionError(f"accepted the bars {sources}")


def count_rivals(history, numbers):
    count = 0
    for a, b in itertools.combinations(numbers, 2):
        differed = [sides[a] != sides[b] for sides in history if sides[a] and sides[b]]
        count += len(differed) >= 5 and 2 * sum(differed) > len(differed)
    return count


def open_cards(client, cursor=None):
    """The store ends a page early if its rows are large, as they are with 300 voters."""
    page = client.call("board/get", shelf="open", cursor=cursor)["page"]
    return page["cards"] + (open_cards(client, page["next"]) if "next" in page else [])


def check_removal(admin, voters):
    """Everyone votes against a correction and comments at length, and then it's removed."""
    board = admin.call("board/get", shelf="open", cursor=None)
    id = hold_vote(admin, voters, ["oppose"] * VOTERS)

    def comment(voter):
        for _ in range(COMMENTS_EACH):
            voter.call("comments/add", correction_id=id, text="é" * 2000)

    with ThreadPoolExecutor(8) as pool:
        list(pool.map(comment, voters))
    assert len(timed(admin, "comments/list", correction_id=id)) == VOTERS * COMMENTS_EACH
    removal = admin.call("corrections/get", id=id)["removal"]
    assert removal["vote_count"] == VOTERS
    timed(admin, "corrections/remove", seen=removal)
    assert admin.call("board/get", shelf="open", cursor=None) == board


def check(log_path, admin):
    with ThreadPoolExecutor(2) as pool:
        voters = list(pool.map(lambda number: join(number, log_path), range(VOTERS)))

    check_refusals(admin)
    dice = random.Random(1)
    ballots = [
        dice.choices(["support", "oppose", None], [4, 4, 1], k=VOTERS)
        for _ in range(CLOSED_VOTES + OPEN_VOTES)
    ]
    ids = [hold_vote(admin, voters, sides) for sides in ballots]
    for id, sides in zip(ids[:CLOSED_VOTES], ballots):
        verdict = admin.call("corrections/get", id=id)["summary"]["verdict"]
        assert verdict["supporters"] == sides.count("support")
        assert verdict["opponents"] == sides.count("oppose")
        timed(admin, "verdicts/close", seen=verdict)
        passage_id = admin.call("corrections/get", id=id)["summary"]["passage_id"]
        assert admin.call("passages/first_tab", id=passage_id) == largest_tab(12)

    board = timed(voters[0], "board/get", shelf="open", cursor=None)
    assert len(open_cards(voters[0])) == board["open_count"] == OPEN_VOTES
    assert board["rivalry_count"] == count_rivals(ballots[:CLOSED_VOTES], range(VOTERS)) > 0
    timed(voters[0], "corrections/get", id=ids[-1])
    timed(voters[0], "rivals/overview")
    timed(voters[0], "rivals/pairs", query={})
    check_removal(admin, voters)

    # Every other voter is disabled.
    ids_by_name = {person["name"]: person["id"] for person in admin.call("people/list")}
    for number in range(1, VOTERS, 2):
        admin.call("people/set_disabled", id=ids_by_name[f"Voter {number}"], is_disabled=True)
    board = timed(voters[0], "board/get", shelf="open", cursor=None)
    assert board["rivalry_count"] == count_rivals(ballots[:CLOSED_VOTES], range(0, VOTERS, 2))
    page, sides = timed(voters[0], "corrections/get", id=ids[-1]), ballots[-1]
    assert len(page["supporters"]) == sides[::2].count("support")
    assert len(page["opponents"]) == sides[::2].count("oppose")
    assert len(page["set_aside"]) == sum(side is not None for side in sides[1::2])
    timed(admin, "verdicts/close", seen=page["summary"]["verdict"])


with tempfile.TemporaryDirectory() as folder, serving(folder) as (log_path, admin):
    check(log_path, admin)
