#!/usr/bin/env python3
"""Opens data that was saved by the last release before there were revisions.

Bo had signed the card. His message can be edited, but not twice from one revision.
"""
from pathlib import Path
from built import refusal, server, sign_in

with server(saved=Path(__file__).parent / "saved/repriced.zip"):
    bo = sign_in("bo")
    id = bo("collections/mine")[0]["id"]
    was = {"value": "All the best", "revision": bo("card/open", id=id)["own_revision"]}
    bo("card/sign", id=id, change={"was": was, "now": was})
    assert "since you began" in refusal(bo, "card/sign", id=id, change={"was": was, "now": was})
