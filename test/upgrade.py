#!/usr/bin/env python3
"""Opens data that was saved by the last release before there were records.

The limits are Ann 50, Bo 40 and Cy 10, and Di hasn't answered. Of a mug for 30 and a teapot for 85,
Ann has chosen the teapot. Bo and Cy have marked their shares.
"""
from pathlib import Path
from built import server, sign_in


def told(person, id):
    progress = person("payments/progress", id=id)
    return progress["own_share"]["amount"], progress.get("paid_so_far"), progress["own_share"].get("difference")


for bo_unmarks_first in [False, True]:
    with server(saved=Path(__file__).parent / "saved/two-paid.zip"):
        ann, bo, cy = map(sign_in, ["ann", "bo", "cy"])
        id = ann("collections/mine")[0]["id"]
        progress = ann("payments/progress", id=id)
        assert (progress["paid_count"], progress["share_count"]) == (2, 3), progress
        assert told(bo, id) == (37.50, 37.50, None)

        choice_id = progress["own_share"]["choice_id"]
        if bo_unmarks_first:
            bo("payments/set_paid", id=id, choice_id=choice_id, is_paid=False)
        ann("choosing/change_price", id=id, choice_id=choice_id, price=91)
        assert ann("payments/progress", id=id)["paid_count"] == 0
        assert told(ann, id) == (41, None, None)
        assert told(bo, id) == ((40, None, None) if bo_unmarks_first else (40, 37.50, {"to_pay": 2.50}))
        assert told(cy, id) == (10, 10, "even")
        assert [listed["gift"]["idea"]["price"] for listed in ann("gifts/list", id=id)] == [30, 91]
