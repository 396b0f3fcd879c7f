#!/usr/bin/env python3
"""Opens data that earlier releases saved.

In data/false_claim.tar.gz, which commit d6fee54 saved, Bo has recorded 2145 McMullen 2015 as his
own and offers 10 seeds. Cy has named it as a mother and been granted 3, and Di is waiting for 2.
That was before a pumpkin could be given up or a request closed.

In data/selfed.tar.gz, which commit 725b24c saved, Bo has also recorded 1700 Birch 2020, with 1000
Birch 2020 as both parents. That was before a pumpkin could be sibbed.

In data/twins.tar.gz, which commit dc43f44 saved, Bo has recorded both 1500 McMullen 2015 and 1500
Mc Mullen 2015, each with an offspring. That was while a space made a different name.

Joining takes an email, so the largest "Grant all" is tried here too, with those members.
"""
import contextlib
import http.client
import json
import os
import pathlib
import subprocess
import tarfile
import time

REQUEST_COUNT = 2000


class Member:
    def __init__(self, name):
        self.headers = {"content-type": "application/json", "origin": os.environ["URL"].rstrip("/")}
        self.call("account/sign_in", email=f"{name}@example.com", password="a-long-test-password")

    def call(self, export, status=200, **arguments):
        connection.request("POST", f"/_calls/{export}", json.dumps(arguments), self.headers)
        reply = connection.getresponse()
        body = reply.read()
        assert reply.status == status, (export, reply.status, body)
        if cookies := reply.headers.get_all("set-cookie"):
            self.headers["cookie"] = "; ".join(cookie.split(";")[0] for cookie in cookies)
        return json.loads(body or "null")

    def received(self):
        letters = self.call("mailbox/received")
        return [(it["asker"], it["status"], it["granted"], it.get("address")) for it in letters]


def wait_for_server():
    for _ in range(300):
        try:
            return connection.connect()
        except ConnectionRefusedError:
            time.sleep(0.1)
    raise TimeoutError("the server didn't start")


def check(bo, cy):
    [listing] = cy.call("plans/offers_against")
    pumpkin = listing["pumpkin"]
    assert (pumpkin["grower"], listing["seeds_left"]) == ("Bo", 7)
    assert bo.received() == [("Cy", "granted", 3, "1 Vine Lane"), ("Di", "waiting", 0, None)]

    bo.call("non_members/give_up", id=pumpkin["id"], name="2145 McMullen 2015")
    profile = cy.call("registry/profile", id=pumpkin["id"])
    assert profile["pumpkin"]["grower"] == "McMullen (not a member)"
    assert [child["name"] for child in profile["offspring"]] == ["1500 Cy 2020"]
    assert cy.call("plans/offers_against") == []

    cy.call("requests/close", id=cy.call("mailbox/sent")[0]["id"])
    assert bo.received() == [("Cy", "closed", 3, None), ("Di", "declined", 0, None)]


def cross_and_figure(member):
    [pumpkin] = member.call("registry/suggest", typed="1700 Birch 2020")
    return pumpkin["cross"], member.call("registry/profile", id=pumpkin["id"])["inbreeding"] / 2**30


def make_sibbed(bo):
    [pumpkin] = bo.call("registry/suggest", typed="1700 Birch 2020")
    saved = bo.call("pumpkins/to_edit", id=pumpkin["id"])
    change = {"was": saved, "now": saved | {"if_same_parent": "sibbed"}}
    bo.call("pumpkins/update", id=pumpkin["id"], change=change)


def check_twins(bo):
    for name, child_name in [("1500 McMullen 2015", "1600 Birch 2016"), ("1500 Mc Mullen 2015", "1700 Birch 2016")]:
        twin = bo.call("registry/suggest", typed=name)[0]
        [child] = bo.call("registry/profile", id=twin["id"])["offspring"]
        tree = bo.call("registry/profile", id=child["id"])["tree"]
        assert [it["name"] for it in tree if it] == [child_name, name], tree

        saved = bo.call("pumpkins/to_edit", id=twin["id"])
        change = {"was": saved, "now": saved | {"notes": "Recorded twice"}}
        bo.call("pumpkins/update", id=twin["id"], change=change)
        assert bo.call("registry/profile", id=twin["id"])["notes"] == "Recorded twice"

    third = dict(weight=1500, grower_name="Mc-Mullen", year=2015)
    refusal = bo.call("pumpkins/record", status=400, details=third)
    assert refusal["message"] == "1500 McMullen 2015 has already been recorded."


def grant_many(bo, cy):
    for weight in range(1, REQUEST_COUNT + 1):
        offered = bo.call("pumpkins/record", details=dict(weight=weight, grower_name="Alder", year=2020))
        bo.call("offers/start", id=offered, terms={"offered": 10})
        cy.call("requests/ask", pumpkin_id=offered, wanted=3, message="", address="1 Vine Lane")

    listed = [it["id"] for it in bo.call("mailbox/received") if it["status"] == "waiting"]
    start = time.monotonic()
    tally = bo.call("requests/grant_all", listed=listed)
    print(f"Granting {len(listed)} requests took {time.monotonic() - start:.2f} s.")

    # Di's request for 2, which the earlier release saved, is one of them.
    assert tally == dict(requests=REQUEST_COUNT + 1, seeds=3 * REQUEST_COUNT + 2, still_waiting=0), tally
    assert bo.call("requests/grant_all", listed=listed)["requests"] == 0


def unpack(name):
    os.mkdir(name, 0o700)
    with tarfile.open(pathlib.Path(__file__).parent / f"data/{name}.tar.gz") as saved:
        for file in saved:
            pathlib.Path(name, os.path.basename(file.name)).write_bytes(saved.extractfile(file).read())


@contextlib.contextmanager
def serving(folder):
    settings = {"DATA": folder, "DATA_THERE": "1"}
    with open(f"{folder}.log", "a") as log:
        server = subprocess.Popen([os.environ["PROGRAM"]], env=os.environ | settings, stderr=log)
    try:
        wait_for_server()
        yield
    finally:
        connection.close()
        server.terminate()
        server.wait()


connection = http.client.HTTPConnection("127.0.0.1", int(os.environ["PORT"]), timeout=30)

unpack("false_claim")
with serving("false_claim"):
    check(Member("bo"), Member("cy"))

unpack("twins")
with serving("twins"):
    check_twins(Member("bo"))

unpack("selfed")
with serving("selfed"):
    assert cross_and_figure(Member("cy")) == ("1000 Birch 2020 × self", 0.5)
    make_sibbed(Member("bo"))
with serving("selfed"):
    assert cross_and_figure(Member("cy")) == ("1000 Birch 2020 × sib", 0.25)
    grant_many(Member("bo"), Member("cy"))
