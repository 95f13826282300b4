#!/usr/bin/env python3
"""Fills the built server with about 740,000 pairs, and checks Rivals against a recount.

PEOPLE, VOTES and VOTERS_EACH choose another size.
"""
import collections
import itertools
import os
import random
import tempfile
from concurrent.futures import ThreadPoolExecutor

from helpers import hold_vote, join, serving, timed

PEOPLE = int(os.environ.get("PEOPLE", 1500))
VOTES = int(os.environ.get("VOTES", 60))
VOTERS_EACH = int(os.environ.get("VOTERS_EACH", 200))

Pair = collections.namedtuple("Pair", "names agreed disagreed")


def close_votes(admin, people):
    """Returns each pair's record, in the order of their names."""
    dice, records = random.Random(1), collections.defaultdict(lambda: [0, 0])
    for _ in range(VOTES):
        numbers = sorted(dice.sample(range(PEOPLE), VOTERS_EACH), key=str)
        sides = dice.choices(["support", "oppose"], k=VOTERS_EACH)
        id = hold_vote(admin, [people[number] for number in numbers], sides)
        admin.call("verdicts/close", seen=admin.call("corrections/get", id=id)["summary"]["verdict"])
        for (a, a_side), (b, b_side) in itertools.combinations(zip(numbers, sides), 2):
            records[a, b][a_side != b_side] += 1
    return sorted(Pair(f"Voter {a} and Voter {b}", *counts) for (a, b), counts in records.items())


def is_rivalry(pair):
    return pair.agreed + pair.disagreed >= 5 and pair.disagreed > pair.agreed


def expect_page(reader, ordered, page=1, **query):
    found = timed(reader, "rivals/pairs", query=query | {"page": page})
    rows = [Pair(row["names"], row["agreed"], row["disagreed"]) for row in found["rows"]]
    assert found["total"] == len(ordered) > 0, (query, found["total"])
    assert rows == ordered[25 * (page - 1) : 25 * page], (query, page, rows)


def check_overview(people, pairs):
    rivals = [pair for pair in pairs if is_rivalry(pair)]
    name = rivals[0].names.split(" and ")[0]
    overview = timed(people[int(name.split()[1])], "rivals/overview")
    margins = [it["record"]["disagreed"] - it["record"]["agreed"] for it in overview["fiercest"]]
    assert overview["count"] == len(rivals)
    assert margins == sorted((pair.disagreed - pair.agreed for pair in rivals), reverse=True)[:12]
    assert len(overview["mine"]) == sum(name in pair.names.split(" and ") for pair in rivals)


def check_table(reader, pairs):
    if len(pairs) > 3_000_000:
        assert timed(reader, "rivals/pairs", query={}) is None
        return
    usual = sorted(pairs, key=lambda pair: (not is_rivalry(pair), pair.agreed - pair.disagreed))
    for page in [1, 2, (len(pairs) + 24) // 25]:
        expect_page(reader, usual, page)
    by_disagreed = sorted(pairs, key=lambda pair: pair.disagreed)
    expect_page(reader, by_disagreed, sort="disagreed")
    expect_page(reader, by_disagreed[::-1], sort="-disagreed")
    expect_page(reader, [pair for pair in usual if "1234" in pair.names], search="Voter 1234")


with tempfile.TemporaryDirectory() as folder:
    with serving(folder) as (log_path, admin):
        with ThreadPoolExecutor(2) as pool:
            people = list(pool.map(lambda number: join(number, log_path), range(PEOPLE)))
        pairs = close_votes(admin, people)
        print(f"{len(pairs)} pairs, of whom {sum(map(is_rivalry, pairs))} are rivals")
        check_overview(people, pairs)
        check_table(admin, pairs)

    with serving(folder) as (_, admin):
        check_overview(people, pairs)
        check_table(admin, pairs)
