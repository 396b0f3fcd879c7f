#!/usr/bin/env python3
"""Fills the built server with 2,000 offers, each a cross of the two pumpkins before it.

A search that followed every path through that family would never end. Then it fills another with
5,000 offers in inbred lines, where the ranking and the first screen each have a second to answer.
"""
import gzip
import json
import random
import time

from built_server import Member, serving_new

COUNT = 2000
INBRED_COUNT = 5000


def details(weight, mother=None, pollinator=None):
    return dict(weight=weight, grower_name="Alder", year=2020, mother=mother, pollinator=pollinator)


def fill(admin):
    ids = []
    for weight in range(1, COUNT + 1):
        ids.append(admin.call("pumpkins/record", details=details(weight, *ids[-2:])))
        admin.call("offers/start", id=ids[-1], terms={"offered": 10})
    for planned in ids[-12:]:
        admin.call("plans/add", id=planned)
    return ids


def check(admin, ids):
    loop = {"was": details(1), "now": details(1, mother=ids[-1])}
    refusal = admin.call("pumpkins/update", status=400, id=ids[0], change=loop)
    assert "its own ancestor" in refusal["message"]

    # A tree has a pumpkin and the six before it, so each step back shares one fewer.
    ranking = admin.call("crosses/ranking", mate_id=ids[-1], order="closest", page=1)
    counts = [candidate["kinship"]["shared_count"] for candidate in ranking["candidates"]]
    assert counts == [7, 6, 5, 4, 3, 2, 1, 0, 0, 0], counts
    assert len(admin.call("plans/offers_against")) == COUNT


def fill_inbred_lines(admin):
    """Gives the plan full trees that overlap every offer's, with many pumpkins in each cross."""
    choose = random.Random(1).choice
    ids = []

    def record(mother=None, pollinator=None):
        recorded = details(len(ids) + 1, mother, pollinator)
        recorded["if_same_parent"] = choose(["selfed", "sibbed"])
        ids.append(admin.call("pumpkins/record", details=recorded))
        return ids[-1]

    generation = [record() for _ in range(12)]
    for size in [12, 12, 24, 48]:
        generation = [record(choose(generation), choose(generation)) for _ in range(size)]
    for _ in range(INBRED_COUNT):
        offered = record(choose(generation), choose(generation))
        admin.call("offers/start", id=offered, terms={"offered": 10})
    for planned in ids[-12:]:
        admin.call("plans/add", id=planned)
    return ids


def within_a_second(admin, export, **arguments):
    """Goes by the best of five tries, since the other scripts are running too."""
    times = []
    for _ in range(5):
        start = time.monotonic()
        headers, body = admin.post(export, arguments, headers={"accept-encoding": "gzip"})
        times.append(time.monotonic() - start)
    print(f"{export} took from {min(times):.2f} to {max(times):.2f} s.")
    assert min(times) < 1, (export, times)
    return json.loads(gzip.decompress(body) if headers["content-encoding"] else body)


def check_inbred_lines(admin, ids):
    listings = within_a_second(admin, "plans/offers_against")
    assert len(listings) == INBRED_COUNT
    assert sum(len(listing["relatives"]) for listing in listings) > 0.99 * 12 * INBRED_COUNT

    within_a_second(admin, "crosses/ranking", mate_id=ids[-1], order="closest", page=1)
    ranking = within_a_second(admin, "crosses/ranking", mate_id=ids[-1], order="most_inbred", page=1)
    relatives = [it for listing in listings for it in listing["relatives"] if it["id"] == ids[-1]]
    highest = sorted((it["inbreeding"] for it in relatives), reverse=True)[:10]
    assert [candidate["inbreeding"] for candidate in ranking["candidates"]] == highest


with serving_new("long_line"):
    member = Member("admin")
    pumpkin_ids = fill(member)
    start = time.monotonic()
    check(member, pumpkin_ids)
    print(f"The three calls took {time.monotonic() - start:.2f} s.")

with serving_new("inbred_lines"):
    member = Member("admin")
    check_inbred_lines(member, fill_inbred_lines(member))
