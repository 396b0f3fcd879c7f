#!/usr/bin/env python3
"""Opens data that earlier releases saved.

In data/false_claim.tar.gz, which commit d6fee54 saved, Bo has recorded 2145 McMullen 2015 as his
own and offers 10 seeds. Cy has named it as a mother and been granted 3, and Di is waiting for 2.
That was before a pumpkin could be given up or a request closed.

In data/selfed.tar.gz, which commit 725b24c saved, Bo has also recorded 1700 Birch 2020, with 1000
Birch 2020 as both parents. That was before a pumpkin could be sibbed.

In data/twins.tar.gz, which commit dc43f44 saved, Bo has recorded both 1500 McMullen 2015 and 1500
Mc Mullen 2015, each with an offspring. That was while a space made a different name.
"""
from built_server import Member, serving_saved


def received_by(member):
    letters = member.call("mailbox/received")
    return [(it["asker"], it["status"], it["granted"], it.get("address")) for it in letters]


def check_false_claim(bo, cy):
    [listing] = cy.call("plans/offers_against")
    pumpkin = listing["pumpkin"]
    assert (pumpkin["grower"], listing["seeds_left"]) == ("Bo", 7)
    assert received_by(bo) == [("Cy", "granted", 3, "1 Vine Lane"), ("Di", "waiting", 0, None)]

    bo.call("non_members/give_up", id=pumpkin["id"], name="2145 McMullen 2015")
    profile = cy.call("registry/profile", id=pumpkin["id"])
    assert profile["pumpkin"]["grower"] == "McMullen (not a member)"
    assert [child["name"] for child in profile["offspring"]] == ["1500 Cy 2020"]
    assert cy.call("plans/offers_against") == []

    cy.call("requests/close", id=cy.call("mailbox/sent")[0]["id"])
    assert received_by(bo) == [("Cy", "closed", 3, None), ("Di", "declined", 0, None)]


def cross_and_figure(member):
    [pumpkin] = member.call("registry/suggest", typed="1700 Birch 2020")
    return pumpkin["cross"], member.call("registry/profile", id=pumpkin["id"])["inbreeding"] / 2**30


def make_sibbed(bo):
    [pumpkin] = bo.call("registry/suggest", typed="1700 Birch 2020")
    saved = bo.call("pumpkins/to_edit", id=pumpkin["id"])
    change = {"was": saved, "now": saved | {"if_same_parent": "sibbed"}}
    bo.call("pumpkins/update", id=pumpkin["id"], change=change)


def check_twins(bo):
    for name, child_name in [("1500 McMullen 2015", "1600 Birch 2016"), ("1500 Mc Mullen 2015", "1700 Birch 2016")]:
        twin = bo.call("registry/suggest", typed=name)[0]
        [child] = bo.call("registry/profile", id=twin["id"])["offspring"]
        tree = bo.call("registry/profile", id=child["id"])["tree"]
        assert [it["name"] for it in tree if it] == [child_name, name], tree

        saved = bo.call("pumpkins/to_edit", id=twin["id"])
        change = {"was": saved, "now": saved | {"notes": "Recorded twice"}}
        bo.call("pumpkins/update", id=twin["id"], change=change)
        assert bo.call("registry/profile", id=twin["id"])["notes"] == "Recorded twice"

    third = dict(weight=1500, grower_name="Mc-Mullen", year=2015)
    refusal = bo.call("pumpkins/record", status=400, details=third)
    assert refusal["message"] == "1500 McMullen 2015 has already been recorded."


with serving_saved("false_claim"):
    check_false_claim(Member("bo"), Member("cy"))

with serving_saved("twins"):
    check_twins(Member("bo"))

with serving_saved("selfed"):
    assert cross_and_figure(Member("cy")) == ("1000 Birch 2020 × self", 0.5)
    make_sibbed(Member("bo"))
with serving_saved("selfed"):
    assert cross_and_figure(Member("cy")) == ("1000 Birch 2020 × sib", 0.25)
