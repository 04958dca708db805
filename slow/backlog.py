#!/usr/bin/env python3
"""Checks that submissions and trials stay quick behind 300,000 jobs, that parking and reviving them
all holds up no claim for long, and that a restart excuses 20,000 leases.

It takes a few minutes. Run it as `PROGRAM=tmp/main PORT=8099 slow/backlog.py`.
"""
import os
import random
import sys
import tempfile
import time
import uuid
from concurrent.futures import ThreadPoolExecutor

sys.path.insert(0, os.path.join(os.path.dirname(__file__), "..", "test"))
from harness import call, report, settings, start

BACKLOG = 300_000
PRODUCERS = [f"shop{number}" for number in range(2_000)]
LEASES = 20_000
LEASE_SECONDS = 30


def submit(kind, producer=None, key=None):
    """Unless a key is given, the job has a new one of the longest size."""
    key = key or uuid.uuid4().hex.rjust(200, "k")
    job = {"kind": kind, "payload": 1, "max_attempts": 1, "unique_key": key}
    return call(producer or random.choice(PRODUCERS), "POST", "/jobs", job, statuses=[200, 201])["id"]


def claim(kind, status=200):
    wanted = {"kinds": [kind], "lease_seconds": LEASE_SECONDS}
    return call("wes", "POST", "/claims", wanted, statuses=[status])


def fail(job):
    report(job, {"outcome": "temporary_failure"})


def check_trial(expected_id):
    began = time.monotonic()
    trial = claim("mail")
    seconds = time.monotonic() - began
    print(f"a trial was claimed in {seconds * 1000:.1f} ms")
    assert trial["id"] == expected_id and trial["lease"]["trial"] and seconds < 0.1
    fail(trial)


def check_leases_excused():
    for _ in range(600):
        kind = call("olga", "GET", "/kinds/video")
        if kind["counts"]["running"] == 0:
            break
        time.sleep(0.1)
    assert kind["counts"]["waiting"] == LEASES and kind["pauses"] == 0, kind


def change_all(action, matching):
    changed = 0
    while True:
        batch = call("olga", "POST", f"/kinds/mail/{action}", matching)
        changed += batch["changed"]
        if not batch["more"]:
            return changed


def run_batches():
    for action, count in [("park", BACKLOG - 10), ("revive", BACKLOG)]:
        for unmatched in [
            {"producer": "x" * 200_000},
            {"min_attempts": 2},
            {"submitted_before": "2000-01-01T00:00:00.000Z"},
        ]:
            assert change_all(action, unmatched) == 0
        assert change_all(action, {}) == count


def check_batches():
    longest = 0
    with ThreadPoolExecutor(1) as pool:
        batches = pool.submit(run_batches)
        while not batches.done():
            began = time.monotonic()
            claim("idle", status=204)
            longest = max(longest, time.monotonic() - began)
            time.sleep(0.01)
        batches.result()
    print(f"a claim waited {longest * 1000:.0f} ms at most for a batch")
    assert longest < 1


def check_submissions(waiting_ids):
    matching = making = 0
    for job_id in waiting_ids:
        job = call("olga", "GET", f"/jobs/{job_id}")
        began = time.monotonic()
        assert submit("mail", job["producer"], job["unique_key"]) == job_id
        matched = time.monotonic()
        assert submit("mail", job["producer"]) > job_id
        matching += (matched - began) / len(waiting_ids)
        making += (time.monotonic() - matched) / len(waiting_ids)
    print(f"on average, a match took {matching * 1000:.1f} ms and a new job {making * 1000:.1f} ms")
    assert matching < 0.02 and making < 0.02
    assert call("olga", "GET", "/kinds/mail")["submitted"] == BACKLOG + len(waiting_ids)


with tempfile.TemporaryDirectory() as data:
    environment = {**settings(PRODUCERS), "DATA": data}
    server = start(environment, os.devnull)
    try:
        with ThreadPoolExecutor(24) as pool:
            ids = sorted(pool.map(submit, ["mail"] * BACKLOG))
            list(pool.map(submit, ["video"] * LEASES))
            list(pool.map(claim, ["video"] * LEASES))
        for _ in range(10):
            fail(claim("mail"))
        server.kill()
        server.wait()
        time.sleep(LEASE_SECONDS + 1)
        server = start(environment, os.devnull)
        check_trial(ids[-1])
        check_leases_excused()
        time.sleep(31)
        check_trial(ids[10])
        check_batches()
        check_submissions(ids[::300])
    finally:
        server.kill()
        server.wait()
