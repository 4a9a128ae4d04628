#!/usr/bin/env python3
"""Opens data that was saved by the last release before there were corrections.

upgrade_notice.py says what's in it.
"""
from pathlib import Path
from built import refusal, server, sign_in

with server(saved=Path(__file__).parent / "saved/repriced.zip"):
    ann, bo, cy = map(sign_in, ["ann", "bo", "cy"])
    id = bo("collections/mine")[0]["id"]
    choice_id = bo("payments/progress", id=id)["own_share"]["choice_id"]

    # His laptop's correction is held up until he has marked on his phone.
    known = bo("collections/overview", id=id)["last_decision"]
    bo("payments/set_paid", id=id, choice_id=choice_id, is_paid=True, follows=known)
    assert "wasn't saved" in refusal(bo, "payments/correct_record", id=id, paid=20, follows=known)
    assert bo("payments/progress", id=id)["paid_so_far"] == 40

    # A choice that the last release made counts, even once it's undone.
    ann("choosing/undo", id=id, choice_id=choice_id)
    cy("payments/correct_record", id=id, paid=10)
    assert cy("payments/progress", id=id)["paid_so_far"] == 10
