#!/usr/bin/env python3
"""Fills the built server with 2,000 offers, each a cross of the two pumpkins before it.

A search that followed every path through that family would never end. Then it fills another with
5,000 offers in inbred lines, where the ranking and the first screen each have a second to answer.
"""
import contextlib
import gzip
import http.client
import json
import os
import random
import subprocess
import time

COUNT = 2000
INBRED_COUNT = 5000
ADMIN = {"email": "admin@example.com", "password": "a-long-test-password"}
connection = http.client.HTTPConnection("127.0.0.1", int(os.environ["PORT"]), timeout=30)
headers = {"content-type": "application/json", "origin": os.environ["URL"].rstrip("/")}


def call(export, status=200, **arguments):
    connection.request("POST", f"/_calls/{export}", json.dumps(arguments), headers)
    reply = connection.getresponse()
    body = reply.read()
    assert reply.status == status, (export, reply.status, body)
    if cookies := reply.headers.get_all("set-cookie"):
        headers["cookie"] = "; ".join(cookie.split(";")[0] for cookie in cookies)
    return json.loads(body or "null")


def wait_for_server():
    for _ in range(300):
        try:
            return connection.connect()
        except ConnectionRefusedError:
            time.sleep(0.1)
    raise TimeoutError("the server didn't start")


def details(weight, mother=None, pollinator=None):
    return dict(weight=weight, grower_name="Alder", year=2020, mother=mother, pollinator=pollinator)


def fill():
    ids = []
    for weight in range(1, COUNT + 1):
        ids.append(call("pumpkins/record", details=details(weight, *ids[-2:])))
        call("offers/start", id=ids[-1], terms={"offered": 10})
    for planned in ids[-12:]:
        call("plans/add", id=planned)
    return ids


def check(ids):
    loop = {"was": details(1), "now": details(1, mother=ids[-1])}
    refusal = call("pumpkins/update", status=400, id=ids[0], change=loop)
    assert "its own ancestor" in refusal["message"]

    # A tree has a pumpkin and the six before it, so each step back shares one fewer.
    ranking = call("crosses/ranking", mate_id=ids[-1], order="closest", page=1)
    counts = [candidate["kinship"]["shared_count"] for candidate in ranking["candidates"]]
    assert counts == [7, 6, 5, 4, 3, 2, 1, 0, 0, 0], counts
    assert len(call("plans/offers_against")) == COUNT


def fill_inbred_lines():
    """Gives the plan full trees that overlap every offer's, with many pumpkins in each cross."""
    choose = random.Random(1).choice
    ids = []

    def record(mother=None, pollinator=None):
        recorded = details(len(ids) + 1, mother, pollinator)
        recorded["if_same_parent"] = choose(["selfed", "sibbed"])
        ids.append(call("pumpkins/record", details=recorded))
        return ids[-1]

    generation = [record() for _ in range(12)]
    for size in [12, 12, 24, 48]:
        generation = [record(choose(generation), choose(generation)) for _ in range(size)]
    for _ in range(INBRED_COUNT):
        offered = record(choose(generation), choose(generation))
        call("offers/start", id=offered, terms={"offered": 10})
    for planned in ids[-12:]:
        call("plans/add", id=planned)
    return ids


def within_a_second(export, **arguments):
    """Goes by the best of five tries, since the other scripts are running too."""
    times = []
    for _ in range(5):
        start = time.monotonic()
        connection.request(
            "POST", f"/_calls/{export}", json.dumps(arguments), headers | {"accept-encoding": "gzip"}
        )
        reply = connection.getresponse()
        body = reply.read()
        times.append(time.monotonic() - start)
        assert reply.status == 200, (export, reply.status, body)
    print(f"{export} took from {min(times):.2f} to {max(times):.2f} s.")
    assert min(times) < 1, (export, times)
    return json.loads(gzip.decompress(body) if reply.headers["content-encoding"] else body)


def check_inbred_lines(ids):
    listings = within_a_second("plans/offers_against")
    assert len(listings) == INBRED_COUNT
    assert sum(len(listing["relatives"]) for listing in listings) > 0.99 * 12 * INBRED_COUNT

    within_a_second("crosses/ranking", mate_id=ids[-1], order="closest", page=1)
    ranking = within_a_second("crosses/ranking", mate_id=ids[-1], order="most_inbred", page=1)
    relatives = [it for listing in listings for it in listing["relatives"] if it["id"] == ids[-1]]
    highest = sorted((it["inbreeding"] for it in relatives), reverse=True)[:10]
    assert [candidate["inbreeding"] for candidate in ranking["candidates"]] == highest


@contextlib.contextmanager
def serving(folder):
    settings = {"ADMIN_EMAIL": ADMIN["email"], "ADMIN_PASSWORD": ADMIN["password"], "DATA": folder}
    with open(f"{folder}.log", "w") as log:
        server = subprocess.Popen([os.environ["PROGRAM"]], env=os.environ | settings, stderr=log)
    try:
        wait_for_server()
        headers.pop("cookie", None)
        call("account/sign_in", **ADMIN)
        yield
    finally:
        connection.close()
        server.terminate()
        server.wait()


with serving("long_line"):
    pumpkin_ids = fill()
    start = time.monotonic()
    check(pumpkin_ids)
    print(f"The three calls took {time.monotonic() - start:.2f} s.")

with serving("inbred_lines"):
    check_inbred_lines(fill_inbred_lines())
