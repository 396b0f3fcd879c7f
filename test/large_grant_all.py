#!/usr/bin/env python3
"""Grants 2,000 requests at once on the built server.

Joining takes an email, so this borrows its members from saved data, which old_data.py describes.
"""
import time

from built_server import Member, serving_saved

REQUEST_COUNT = 2000


def grant_many(bo, cy):
    for weight in range(1, REQUEST_COUNT + 1):
        offered = bo.call("pumpkins/record", details=dict(weight=weight, grower_name="Alder", year=2020))
        bo.call("offers/start", id=offered, terms={"offered": 10})
        cy.call("requests/ask", pumpkin_id=offered, wanted=3, message="", address="1 Vine Lane")

    listed = [it["id"] for it in bo.call("mailbox/received") if it["status"] == "waiting"]
    start = time.monotonic()
    tally = bo.call("requests/grant_all", listed=listed)
    print(f"Granting {len(listed)} requests took {time.monotonic() - start:.2f} s.")

    # Di's request for 2, which an earlier release saved, is one of them.
    assert tally == dict(requests=REQUEST_COUNT + 1, seeds=3 * REQUEST_COUNT + 2, still_waiting=0), tally
    assert bo.call("requests/grant_all", listed=listed)["requests"] == 0


with serving_saved("selfed"):
    grant_many(Member("bo"), Member("cy"))
