#!/usr/bin/env python3
"""Sends the built server the largest request of each kind, kills it, and checks its report.

With --full, the account is also filled to its quotas, which takes minutes.
"""
import http.client
import json
import os
import subprocess
import sys
import time
from concurrent.futures import ThreadPoolExecutor
from datetime import datetime, timedelta, timezone

FULL = "--full" in sys.argv
MARKERS = 20_000
RELEASES = 100 if FULL else 3
GAPS = 499_000 if FULL else 1_000
DOUBTS = 100_000
ROLES = [f"r{n:02}".ljust(100, "x") for n in range(100)]
START = datetime(2020, 1, 1, tzinfo=timezone.utc)
LOGIN = {"name": "ann", "password": "a long password"}


def start():
    server = subprocess.Popen([os.environ["PROGRAM"]], stdout=subprocess.PIPE, stderr=open("log", "a"))
    assert server.stdout.readline(), "the server didn't start"
    return server


def connect():
    return http.client.HTTPConnection("127.0.0.1", int(os.environ["PORT"]), timeout=120)


def call(token, method, path, body=None, status=200, connection=None):
    link, began = connection or connect(), time.monotonic()
    headers = {"content-type": "application/json"}
    if token:
        headers["authorization"] = f"Bearer {token}"
    link.request(method, path, body and json.dumps(body, separators=(",", ":")), headers)
    reply = link.getresponse()
    text = reply.read()
    assert reply.status == status, (method, path, reply.status, text[:300])
    if not connection:
        print(f"{time.monotonic() - began:6.2f} s {len(text):>11,} bytes  {method} {path[:30]}", flush=True)
    return text and json.loads(text)


def batch(batch_id, release, begin, length, hits=(), role=None):
    return {"server": "web", "id": batch_id, "release": release, "from": begin.isoformat(),
            "to": (begin + length).isoformat(), "hits": dict(hits), **({"role": role} if role else {})}


def name(number):
    return f"f{number:05}".ljust(300, "x")


def send_gaps(key, numbers):
    """Sends heartbeats that don't touch, so that each is stored as a period of its own."""
    link = connect()
    for n in numbers:
        body = batch(f"gap{n}", f"v{n % RELEASES}", START + timedelta(days=100, minutes=n), timedelta(seconds=59),
                     role=ROLES[n % 10])
        call(key, "POST", "/batches", body, 201, link)


def fill(token, key):
    dates = [{"name": "audit", "date": f"{START.date() + timedelta(days=n % 90)}"} for n in range(366)]
    call(token, "PUT", "/policy", {"dates": dates})

    # Release r lacks the markers whose number has bit r, up to 10, so there are many timelines.
    link = connect()
    for r in range(RELEASES):
        markers = [name(n) for n in range(MARKERS) if not (1 <= r <= 10 and n >> r & 1)]
        call(token, "PUT", f"/releases/v{r}", {"markers": markers}, 201, link if r else None)
    for day in range(90):
        call(key, "POST", "/batches", batch(f"day{day}", "v0", START + timedelta(days=day), timedelta(days=1)), 201, link)
    with ThreadPoolExecutor(8) as pool:
        list(pool.map(lambda first: send_gaps(key, range(first, GAPS, 8)), range(8)))

    # Only marker 10,000 is hit. The markers form one chain, so it keeps the second half alive.
    hits = batch("hits", "v0", START, timedelta(0), ((name(n), int(n == 10_000)) for n in range(MARKERS)))
    call(key, "POST", "/batches", hits, 201)
    others = batch("others", "v0", START, timedelta(0), ((name(MARKERS + n), 10**10) for n in range(MARKERS)))
    call(key, "POST", "/batches", others, 201)
    for part in range(2, 2 + DOUBTS // MARKERS):
        refused = batch("long", "v0", START, timedelta(hours=25), ((name(part * MARKERS + n), 1) for n in range(MARKERS)))
        call(key, "POST", "/batches", refused, 400)
    chain = [{"name": name(n), "calls": [name(n + 1)]} for n in range(MARKERS - 1)]
    rest = 500_000 - 2 * len(chain) - 1
    call(token, "PUT", "/calls", {"functions": chain + [{"name": name(10_000), "entry": True, "calls": [f"{n:x}" for n in range(rest)]}]}, 204)
    return hits, rest


def check_parts(token, full):
    """Every marker begins with f, and only the chain's start can go without its caller."""
    assert call(token, "GET", "/report?prefix=f") == {**full, "prefix": "f"}

    second_thousand = call(token, "GET", "/report?prefix=f01")
    assert second_thousand["removable"] == second_thousand["doubtful"] == []
    assert [held["function"] for held in second_thousand["held"]] == [name(n) for n in range(1_000, 2_000)]
    assert second_thousand["unknown_markers"] == full["unknown_markers"]

    # The rare caller's unmarked callees are named in hex, so f01 is one of them.
    assert second_thousand["rare_callers"] == full["rare_callers"]

    longest = call(token, "GET", f"/report?prefix={name(0)}")
    assert [group["functions"] for group in longest["removable"]] == [[name(0)]]
    assert longest["rare_callers"] == []


def check_roles(token, key):
    """Fills the quota of roles, and requires the ten that took turns at the heartbeats."""
    link = connect()
    for role in ROLES[10:]:
        call(key, "POST", "/batches", batch(role, "v0", START, timedelta(hours=1), role=role), 201, link)
    call(key, "POST", "/batches", batch("one more", "v0", START, timedelta(hours=1), role="one more"), 409)

    policy = call(token, "GET", "/policy")
    roles = [{"name": role, "from": "0001-01-01T00:00:00Z", "until": "9999-12-31T23:59:59Z"} for role in ROLES[:10]]
    call(token, "PUT", "/policy", {**policy, "roles": roles})
    missed = [90 * 86_400 + (GAPS - GAPS // 10) * 59] * 10

    page = call(token, "GET", f"/markers/{name(0)}")
    assert page["watched_seconds"] == 0
    assert [role["missed_seconds"] for role in page["roles"]] == missed
    assert [len(role["gaps"]) for role in page["roles"]] == [20] * 10
    assert len(call(token, "GET", "/markers?limit=1000")["markers"]) == 1_000
    assert call(token, "GET", "/servers")["servers"][0]["role"] == ROLES[9]

    report = call(token, "GET", "/report")
    assert report["removable"] == [] and len(report["waiting"]) == MARKERS - 1
    assert [role["missed_seconds"] for role in report["roles"]] == missed
    assert report["unnamed_roles"] == ROLES[10:]
    assert call(token, "GET", "/report?prefix=f") == {**report, "prefix": "f"}
    call(token, "PUT", "/policy", policy)


def check_malformed():
    """Sends 8 MiB of short names, which is over 700,000. A new account has room for 100,000."""
    token = call(None, "POST", "/join", {**LOGIN, "name": "bob"})["token"]
    call(token, "PUT", "/calls", {"functions": []}, 204)
    for count, doubtful in [(0, 0), (1, DOUBTS)]:
        crowded = batch("1", "v0", START, timedelta(0), ((f"{n:06}", count) for n in range(762_500)))
        call(token, "POST", "/batches", crowded, 400)
        assert len(call(token, "GET", "/report")["doubtful"]) == doubtful


def main():
    server = start()
    try:
        token = call(None, "POST", "/join", LOGIN)["token"]
        key = call(token, "POST", "/keys", {"label": "web", "password": LOGIN["password"]}, 201)["key"]
        hits, unmarked = fill(token, key)

        server.kill()
        server.wait()
        server = start()
        call(key, "POST", "/batches", hits, 200)
        assert call(token, "GET", f"/markers/{name(10_000)}")["hits"] == 1
        assert call(token, "GET", f"/markers/{name(2 * MARKERS - 1)}")["hits"] == 10**10
        assert call(token, "GET", f"/markers/{name(0)}")["watched_seconds"] == 90 * 86_400 + GAPS * 59
        assert len(call(token, "GET", "/markers?limit=1000")["markers"]) == 1_000
        assert len(call(token, "GET", "/releases?limit=1000")["releases"]) == RELEASES
        assert len(call(token, "GET", "/calls")["functions"]) == MARKERS

        report = call(token, "GET", "/report")
        assert [group["functions"] for group in report["removable"]] == [[name(n) for n in range(10_000)]]
        assert len(report["held"]) == 9_999
        assert len(report["doubtful"]) == DOUBTS
        assert len(report["unknown_markers"]) == MARKERS + DOUBTS
        assert [len(lead["keep_alive"]) for lead in report["rare_callers"]] == [9_999 + unmarked]
        check_parts(token, report)
        check_roles(token, key)

        everything = {"markers": [name(n) for n in range(MARKERS)]}
        call(token, "DELETE", "/releases/v0", status=204)
        call(token, "PUT", "/releases/v0", everything, 409)
        call(token, "PUT", "/releases/v0", {**everything, "correction": True}, 201)

        # Fill the quota of hit markers. The next batch is refused only after all of it has been
        # added, and has no room for its names.
        for part, status in [(7, 201), (8, 201), (9, 201), (10, 409)]:
            more = batch(f"more{part}", "v0", START, timedelta(0), ((name(part * MARKERS + n), 1) for n in range(MARKERS)))
            call(key, "POST", "/batches", more, status)
        assert call(token, "GET", "/report")["removable"] == []
        check_malformed()

        server.terminate()
        assert server.wait(30) == 0
    finally:
        server.kill()


main()
