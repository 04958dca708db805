#!/usr/bin/env python3
"""Checks that trials stay quick behind 300,000 jobs, and that a restart excuses 20,000 leases.

It takes a few minutes. Run it as `PROGRAM=tmp/main PORT=8099 slow/backlog.py`.
"""
import http.client
import json
import os
import subprocess
import tempfile
import threading
import time
from concurrent.futures import ThreadPoolExecutor

BACKLOG = 300_000
LEASES = 20_000
LEASE_SECONDS = 30
SECRET = "-0123456789abcdef"
SETTINGS = dict(
    os.environ,
    PRODUCER_TOKENS="shop:shop" + SECRET,
    WORKER_TOKENS="wes:wes" + SECRET,
    OPERATOR_TOKENS="olga:olga" + SECRET,
)

this_thread = threading.local()


def call(who, method, path, body=None):
    if not hasattr(this_thread, "connection"):
        port = int(os.environ["PORT"])
        this_thread.connection = http.client.HTTPConnection("127.0.0.1", port, timeout=60)
    headers = {"authorization": f"Bearer {who}{SECRET}", "content-type": "application/json"}
    try:
        this_thread.connection.request(method, path, body and json.dumps(body), headers)
        reply = this_thread.connection.getresponse()
        text = reply.read()
    except ConnectionError:
        this_thread.connection.close()
        raise
    assert reply.status in (200, 201), (method, path, reply.status, text[:200])
    return json.loads(text)


def start(data):
    settings = {**SETTINGS, "DATA": data}
    server = subprocess.Popen([os.environ["PROGRAM"]], env=settings, stderr=subprocess.DEVNULL)
    for _ in range(600):
        try:
            call("olga", "GET", "/totals")
            return server
        except ConnectionError:
            time.sleep(0.05)
    server.kill()
    raise AssertionError("the server didn't start")


def submit(kind):
    return call("shop", "POST", "/jobs", {"kind": kind, "payload": 1, "max_attempts": 1})["id"]


def claim(kind):
    return call("wes", "POST", "/claims", {"kinds": [kind], "lease_seconds": LEASE_SECONDS})


def fail(job):
    path = f"/jobs/{job['id']}/attempts/{job['lease']['attempt']}"
    call("wes", "PUT", path, {"outcome": "temporary_failure"})


def check_trial(expected_id):
    began = time.monotonic()
    trial = claim("mail")
    seconds = time.monotonic() - began
    print(f"a trial was claimed in {seconds * 1000:.1f} ms")
    assert trial["id"] == expected_id and trial["lease"]["trial"] and seconds < 0.1
    fail(trial)


def check_leases_excused():
    for _ in range(600):
        kind = call("olga", "GET", "/kinds/video")
        if kind["counts"]["running"] == 0:
            break
        time.sleep(0.1)
    assert kind["counts"]["waiting"] == LEASES and kind["pauses"] == 0, kind


with tempfile.TemporaryDirectory() as data:
    server = start(data)
    try:
        with ThreadPoolExecutor(24) as pool:
            ids = sorted(pool.map(submit, ["mail"] * BACKLOG))
            list(pool.map(submit, ["video"] * LEASES))
            list(pool.map(claim, ["video"] * LEASES))
        for _ in range(10):
            fail(claim("mail"))
        server.kill()
        server.wait()
        time.sleep(LEASE_SECONDS + 1)
        server = start(data)
        check_trial(ids[-1])
        check_leases_excused()
        time.sleep(31)
        check_trial(ids[10])
    finally:
        server.kill()
        server.wait()
