#!/usr/bin/env python3
"""Fills the built server with 2,000 offers, each a cross of the two pumpkins before it.

A search that followed every path through that family would never end.
"""
import http.client
import json
import os
import subprocess
import time

COUNT = 2000
ADMIN = {"email": "admin@example.com", "password": "a-long-test-password"}
connection = http.client.HTTPConnection("127.0.0.1", int(os.environ["PORT"]), timeout=30)
headers = {"content-type": "application/json", "origin": os.environ["URL"].rstrip("/")}


def call(export, status=200, **arguments):
    connection.request("POST", f"/_calls/{export}", json.dumps(arguments), headers)
    reply = connection.getresponse()
    body = reply.read()
    assert reply.status == status, (export, reply.status, body)
    if cookies := reply.headers.get_all("set-cookie"):
        headers["cookie"] = "; ".join(cookie.split(";")[0] for cookie in cookies)
    return json.loads(body or "null")


def wait_for_server():
    for _ in range(300):
        try:
            return connection.connect()
        except ConnectionRefusedError:
            time.sleep(0.1)
    raise TimeoutError("the server didn't start")


def details(weight, mother=None, pollinator=None):
    return dict(weight=weight, grower_name="Alder", year=2020, mother=mother, pollinator=pollinator)


def fill():
    ids = []
    for weight in range(1, COUNT + 1):
        ids.append(call("pumpkins/record", details=details(weight, *ids[-2:])))
        call("offers/start", id=ids[-1], terms={"offered": 10})
    for planned in ids[-12:]:
        call("plans/add", id=planned)
    return ids


def check(ids):
    loop = {"was": details(1), "now": details(1, mother=ids[-1])}
    refusal = call("pumpkins/update", status=400, id=ids[0], change=loop)
    assert "its own ancestor" in refusal["message"]

    # A tree has a pumpkin and the six before it, so each step back shares one fewer.
    ranking = call("crosses/ranking", mate_id=ids[-1], order="closest", page=1)
    counts = [candidate["kinship"]["shared_count"] for candidate in ranking["candidates"]]
    assert counts == [7, 6, 5, 4, 3, 2, 1, 0, 0, 0], counts
    assert len(call("plans/offers_against")) == COUNT


settings = {"ADMIN_EMAIL": ADMIN["email"], "ADMIN_PASSWORD": ADMIN["password"]}
with open("server.log", "w") as log:
    server = subprocess.Popen([os.environ["PROGRAM"]], env=os.environ | settings, stderr=log)
try:
    wait_for_server()
    call("account/sign_in", **ADMIN)
    pumpkin_ids = fill()
    start = time.monotonic()
    check(pumpkin_ids)
    print(f"The three calls took {time.monotonic() - start:.2f} s.")
finally:
    connection.close()
    server.terminate()
    server.wait()
