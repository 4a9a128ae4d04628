#!/usr/bin/env python3
"""Opens data that was saved by the last release before there were corrections and notices.

The limits are Ann 50, Bo 40 and Cy 10. Ann chose a teapot for 85, Bo marked his share, and she
changed the price to 91.
"""
from pathlib import Path
from built import refusal, server, sign_in

with server(saved=Path(__file__).parent / "saved/repriced.zip"):
    ann, bo, cy = map(sign_in, ["ann", "bo", "cy"])
    [summary] = bo("collections/mine")
    id = summary["id"]
    share = bo("payments/progress", id=id)["own_share"]
    assert summary["has_notice"] and share["has_notice"] and share["difference"] == {"to_pay": 2.50}

    # His laptop's correction is held up until he has marked on his phone.
    known = bo("collections/overview", id=id)["last_decision"]
    bo("payments/set_paid", id=id, choice_id=share["choice_id"], is_paid=True, follows=known)
    assert "wasn't saved" in refusal(bo, "payments/correct_record", id=id, paid=20, follows=known)
    assert bo("payments/progress", id=id)["paid_so_far"] == 40

    # A choice that the last release made counts, even once it's undone.
    ann("choosing/undo", id=id, choice_id=share["choice_id"])
    cy("payments/correct_record", id=id, paid=10)
    assert cy("payments/progress", id=id)["paid_so_far"] == 10

    # A message that the last release saved can be edited, but not twice from one revision.
    was = {"value": "All the best", "revision": bo("card/open", id=id)["own_revision"]}
    bo("card/sign", id=id, change={"was": was, "now": was})
    assert "since you began" in refusal(bo, "card/sign", id=id, change={"was": was, "now": was})
