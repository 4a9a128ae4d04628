#!/usr/bin/env python3
"""Opens data that was saved by the last release before there were reminders.

The limits are Ann 50, Bo 40 and Cy 10, and Di and Ed haven't answered. Nothing is chosen.
"""
from pathlib import Path
from urllib.error import HTTPError
from built import reminded_addresses, server, sign_in, wait_for


def refusal(person, id):
    try:
        person("reminders/send", id=id)
    except HTTPError as error:
        return error.read().decode()


with server(saved=Path(__file__).parent / "saved/undecided.zip") as log:
    ann, bo, cy = map(sign_in, ["ann", "bo", "cy"])
    id = ann("collections/mine")[0]["id"]
    assert "Only the organizer" in refusal(bo, id)
    assert ann("reminders/send", id=id) == ["Di", "Ed"]
    assert "The next can go in" in refusal(ann, id)
    wait_for(lambda: reminded_addresses(log) == ["di@example.com", "ed@example.com"])
    assert [person("limits/mine", id=id) for person in [ann, bo, cy]] == [50, 40, 10]
