#!/usr/bin/env python3
"""Drives the built program: bad settings, the largest requests, and many callers at once."""
import json
import os
import subprocess
from concurrent.futures import ThreadPoolExecutor

from harness import SECRET, call, report, settings, start

MAX_BODY = 256 << 10


def filled(body, field, size):
    """Pads one field, so that the body's JSON has exactly this size."""
    return {**body, field: "x" * (size - len(json.dumps({**body, field: ""})))}


def check_settings():
    for name, value in [
        ("WORKER_TOKENS", "shop:other" + SECRET),
        ("OPERATOR_TOKENS", "olga:wes" + SECRET),
        ("OPERATOR_TOKENS", "shop:other" + SECRET),
    ]:
        clashing = {**settings(), name: value}
        run = subprocess.run([os.environ["PROGRAM"]], env=clashing, capture_output=True, timeout=30)
        assert run.returncode == 2 and name in run.stderr.decode(), run


def check_largest_requests():
    kinds = [f"k{number:099}" for number in range(100)]
    largest = filled({"kind": kinds[-1], "unique_key": "k" * 200}, "payload", MAX_BODY)
    call("shop", "POST", "/jobs", filled(largest, "payload", MAX_BODY + 1), statuses=[413])
    job_id = call("shop", "POST", "/jobs", largest, statuses=[201])["id"]
    assert call("shop", "POST", "/jobs", largest)["id"] == job_id
    job = call("wes", "POST", "/claims", {"kinds": kinds}, key="largest")
    assert job["payload"] == largest["payload"]
    assert call("wes", "POST", "/claims", {"kinds": kinds}, key="largest") == job
    ending = filled({"outcome": "permanent_failure"}, "message", MAX_BODY)
    report(job, ending)
    attempts = call("olga", "GET", f"/jobs/{job_id}/attempts")["items"]
    assert [attempt["message"] for attempt in attempts] == [ending["message"]]


def check_largest_odd_requests():
    job_id = call("shop", "POST", "/jobs", {"kind": "odd", "payload": 1}, statuses=[201])["id"]
    job = call("wes", "POST", "/claims", {"kinds": ["odd"]})
    fields = {f"{number:05}": 1 for number in range(MAX_BODY // len('"00000": 1, '))}
    for path in ["/kinds/odd/hold", f"/jobs/{job_id}/park"]:
        call("olga", "POST", path, fields, statuses=[400])
    call("olga", "GET", "/jobs?state=running" + "&x" * 4000, statuses=[400])
    halves = (MAX_BODY - 100) // len(r"\ud83d")
    report(job, {"outcome": "success", "message": "\ud83d" * halves})
    attempts = call("olga", "GET", f"/jobs/{job_id}/attempts")["items"]
    assert [attempt["message"] for attempt in attempts] == ["\ufffd" * halves]


def submit(number):
    job = {"kind": "mail", "payload": number, "priority": number % 101}
    call("shop", "POST", "/jobs", job, statuses=[201])


def work(_):
    payloads = []
    while job := call("wes", "POST", "/claims", {"kinds": ["mail"]}, statuses=[200, 204]):
        report(job, {"outcome": "success"})
        payloads.append(job["payload"])
    return payloads


check_settings()
server = start(settings(), "log")
try:
    check_largest_requests()
    check_largest_odd_requests()
    with ThreadPoolExecutor(16) as pool:
        list(pool.map(submit, range(2000)))
        server.kill()
        server.wait()
        server = start(settings(), "log")
        assert sorted(sum(pool.map(work, range(16)), [])) == list(range(2000))
    assert call("olga", "GET", "/totals") == {
        "submitted": 2002,
        "counts": {"waiting": 0, "running": 0, "done": 2001, "parked": 1},
    }
    server.terminate()
    assert server.wait(30) == 0
finally:
    server.kill()
