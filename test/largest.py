#!/usr/bin/env python3
"""Runs the largest collection, with 200 people and 12 gifts, through the built server."""
import http.cookiejar, json, os, re, subprocess, tempfile, time, urllib.request, uuid
from pathlib import Path

URL = os.environ["URL"]


def wait_for(find):
    for _ in range(6000):
        if found := find():
            return found
        time.sleep(0.01)
    raise TimeoutError


def new_client():
    browser = urllib.request.build_opener(
        urllib.request.ProxyHandler({}),
        urllib.request.HTTPCookieProcessor(http.cookiejar.CookieJar()),
    )

    def call(export, **arguments):
        headers = {"Content-Type": "application/json", "Origin": URL, "Idempotency-Key": str(uuid.uuid4())}
        request = urllib.request.Request(f"{URL}/_calls/{export}", json.dumps(arguments).encode(), headers)
        return json.loads(browser.open(request, timeout=60).read() or "null")

    return call


def sign_up(number, log):
    """With SMTP=log, the server prints each code in its log."""
    call = new_client()
    account = {"name": f"Person {number}", "email": f"p{number}@example.com", "password": "a-long-password"}
    start = len(log.read_text())
    call("account/join", **account)
    code = wait_for(lambda: re.search(r"mail: +(\w{4}-\w{4}-\w{4})", log.read_text()[start:]))[1]
    call("account/join", **account, code=code)
    return call


def collect(people):
    organizer = people[0]
    id = organizer("collections/start", currency="usd", details={
        "recipient": "Priya", "occasion": "farewell", "day": None, "note": "", "how_to_pay": "",
    })
    code = organizer("group/roster", id=id)["invite_code"]
    for number, person in enumerate(people):
        person("group/join", code=code)
        person("limits/set", id=id, change={"was": None, "now": 100 if number < 50 else 100_000})
    for number in range(12):
        organizer("gifts/add", id=id, idea={"name": f"Gift {number}", "price": 100_000 - number, "link": None})
    dearest = [person("gifts/list", id=id)[-1] for person in people]
    ranges = [listed["quote"]["affordable"] for listed in dearest]
    assert ranges == [{"low": 100, "high": 100}] * 50 + [{"low": 500, "high": 100_000}] * 150, ranges

    organizer("choosing/choose", id=id, seen=dearest[0]["gift"])
    shares = [person("payments/progress", id=id)["own_share"] for person in people]
    for person, share in zip(people, shares):
        person("payments/set_paid", id=id, choice_id=share["choice_id"], is_paid=True)
    organizer("collections/delete", id=id)
    assert all(person("collections/mine") == [] for person in people)
    return [share["amount"] for share in shares]


with tempfile.TemporaryDirectory() as folder:
    log = Path(folder, "log")
    os.environ["SMTP"] = "log"
    server = subprocess.Popen([os.environ["PROGRAM"]], cwd=folder, stdout=log.open("w"), stderr=subprocess.STDOUT)
    try:
        wait_for(lambda: "ready" in log.read_text())
        shares = collect([sign_up(number, log) for number in range(200)])
    except Exception:
        print(log.read_text()[-2000:])
        raise
    finally:
        server.kill()
        server.wait()

# Fifty people stop at 100, which leaves 95,000 for the other 150.
assert shares == [100] * 50 + [633.34] * 50 + [633.33] * 100, shares
