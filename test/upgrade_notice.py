#!/usr/bin/env python3
"""Opens data that was saved by the last release before there were notices.

The limits are Ann 50, Bo 40 and Cy 10. Ann chose a teapot for 85, Bo marked his share, and she
changed the price to 91.
"""
from pathlib import Path
from built import server, sign_in

with server(saved=Path(__file__).parent / "saved/repriced.zip"):
    bo = sign_in("bo")
    [summary] = bo("collections/mine")
    share = bo("payments/progress", id=summary["id"])["own_share"]
    assert summary["has_notice"] and share["has_notice"] and share["difference"] == {"to_pay": 2.50}
