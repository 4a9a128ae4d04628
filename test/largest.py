#!/usr/bin/env python3
"""Runs the largest collection, with 200 people and 12 gifts, through the built server."""
import re
from built import new_client, reminded_addresses, server, wait_for


def sign_up(number, log):
    """With SMTP=log, the server prints each code in its log."""
    call = new_client()
    account = {"name": f"Person {number}", "email": f"p{number}@example.com", "password": "a-long-password"}
    start = len(log.read_text())
    call("account/join", **account)
    code = wait_for(lambda: re.search(r"mail: +(\w{4}-\w{4}-\w{4})", log.read_text()[start:]))[1]
    call("account/join", **account, code=code)
    return call


def mark_all(people, id):
    """Returns the shares as they were shown before that."""
    shares = [person("payments/progress", id=id)["own_share"] for person in people]
    for person, share in zip(people, shares):
        person("payments/set_paid", id=id, choice_id=share["choice_id"], is_paid=True)
    return shares


def change(revision, was, now):
    return {"was": {"value": was, "revision": revision}, "now": {"value": now, "revision": revision}}


def edit_everything(people, id):
    organizer, longest = people[0], "x" * 500
    overview = organizer("collections/overview", id=id)
    details = overview["details"]
    organizer("collections/update", id=id, change=change(overview["details_revision"], details, {**details, "how_to_pay": longest}))
    for listed in organizer("gifts/list", id=id):
        idea = listed["gift"]["idea"]
        organizer("gifts/update", id=id, gift_id=listed["gift"]["id"], change=change(listed["revision"], idea, {**idea, "name": longest[:80]}))
    for person in people:
        person("card/sign", id=id, change=change(person("card/open", id=id)["own_revision"], "", longest))
    assert [signature["message"] for signature in organizer("card/open", id=id)["signatures"]] == [longest] * len(people)


def collect(people, log):
    organizer = people[0]
    id = organizer("collections/start", currency="usd", details={
        "recipient": "Priya", "occasion": "farewell", "day": None, "note": "", "how_to_pay": "",
    })
    code = organizer("group/roster", id=id)["invite_code"]
    for number, person in enumerate(people):
        person("group/join", code=code)
        person("limits/set", id=id, change={"was": None, "now": 100 if number < 50 else 100_000})
    for number in range(12):
        organizer("gifts/add", id=id, idea={"name": f"Gift {number}", "price": 100_000 - number, "link": None})
    dearest = [person("gifts/list", id=id)[-1] for person in people]
    ranges = [listed["quote"]["affordable"] for listed in dearest]
    assert ranges == [{"low": 100, "high": 100}] * 50 + [{"low": 500, "high": 100_000}] * 150, ranges

    organizer("choosing/choose", id=id, seen=dearest[0]["gift"])
    assert organizer("reminders/send", id=id) == [f"Person {number}" for number in range(1, 200)]
    addresses = sorted(f"p{number}@example.com" for number in range(1, 200))
    wait_for(lambda: reminded_addresses(log) == addresses)
    shares = mark_all(people, id)

    # At 20,000 everyone's share is 100.
    organizer("choosing/change_price", id=id, choice_id=shares[0]["choice_id"], price=20_000)
    lowered = mark_all(people, id)
    differences = [share["difference"] for share in lowered]
    assert differences == ["even"] * 50 + [{"to_get_back": 533.34}] * 50 + [{"to_get_back": 533.33}] * 100, differences

    organizer("choosing/undo", id=id, choice_id=lowered[0]["choice_id"])
    assert all(person("payments/progress", id=id)["paid_so_far"] == 100 for person in people)
    assert all(listed["paid_earlier"] for listed in organizer("group/roster", id=id)["people"])
    for person in people:
        person("payments/correct_record", id=id, paid=100_000)
        assert person("payments/progress", id=id)["paid_so_far"] == 100_000
        person("payments/correct_record", id=id, paid=100)
    edit_everything(people, id)
    organizer("choosing/choose", id=id, seen=organizer("gifts/list", id=id)[0]["gift"])
    assert all(person("collections/mine")[0]["has_notice"] for person in people)
    assert all(share["difference"] == "even" for share in mark_all(people, id))
    organizer("collections/delete", id=id)
    assert all(person("collections/mine") == [] for person in people)
    return [share["amount"] for share in shares]


with server() as log:
    shares = collect([sign_up(number, log) for number in range(200)], log)

# Fifty people stop at 100, which leaves 95,000 for the other 150.
assert shares == [100] * 50 + [633.34] * 50 + [633.33] * 100, shares
