#!/usr/bin/env python3
"""Opens data that was saved by the last release before there were reminders.

The limits are Ann 50, Bo 40 and Cy 10, and Di and Ed haven't answered. Nothing is chosen.
"""
from pathlib import Path
from built import refusal, reminded_addresses, server, sign_in, wait_for

with server(saved=Path(__file__).parent / "saved/undecided.zip") as log:
    ann, bo, cy = map(sign_in, ["ann", "bo", "cy"])
    id = ann("collections/mine")[0]["id"]
    assert "Only the organizer" in refusal(bo, "reminders/send", id=id)
    assert ann("reminders/send", id=id) == ["Di", "Ed"]
    assert "The next can go in" in refusal(ann, "reminders/send", id=id)
    wait_for(lambda: reminded_addresses(log) == ["di@example.com", "ed@example.com"])
    assert [person("limits/mine", id=id) for person in [ann, bo, cy]] == [50, 40, 10]
