#!/usr/bin/env python3
"""Drives the built program: bad settings, the largest requests, and many callers at once."""
import http.client
import json
import os
import subprocess
import time
from concurrent.futures import ThreadPoolExecutor

MAX_BODY = 256 << 10
SECRET = "-0123456789abcdef"
SETTINGS = dict(
    os.environ,
    PRODUCER_TOKENS="shop:shop" + SECRET,
    WORKER_TOKENS="wes:wes" + SECRET,
    OPERATOR_TOKENS="olga:olga" + SECRET,
)


def call(who, method, path, body=None, status=200, key=None):
    """Returns the reply's JSON, or none for a claim that found no job."""
    headers = {"authorization": f"Bearer {who}{SECRET}", "content-type": "application/json"}
    if key:
        headers["idempotency-key"] = key
    connection = http.client.HTTPConnection("127.0.0.1", int(os.environ["PORT"]), timeout=60)
    try:
        connection.request(method, path, None if body is None else json.dumps(body), headers)
        reply = connection.getresponse()
        text = reply.read()
    finally:
        connection.close()
    if path == "/claims" and reply.status == 204:
        return None
    assert reply.status == status, (method, path, reply.status, text[:200])
    return json.loads(text)


def report(job, body):
    return call("wes", "PUT", f"/jobs/{job['id']}/attempts/{job['lease']['attempt']}", body)


def start():
    server = subprocess.Popen([os.environ["PROGRAM"]], env=SETTINGS, stderr=open("log", "a"))
    for _ in range(600):
        try:
            call("olga", "GET", "/totals")
            return server
        except ConnectionError:
            time.sleep(0.05)
    server.kill()
    raise AssertionError("the server didn't start:\n" + open("log").read())


def filled(body, field, size):
    """Pads one field, so that the body's JSON has exactly this size."""
    return {**body, field: "x" * (size - len(json.dumps({**body, field: ""})))}


def check_settings():
    for name, value in [
        ("WORKER_TOKENS", "shop:other" + SECRET),
        ("OPERATOR_TOKENS", "olga:wes" + SECRET),
        ("OPERATOR_TOKENS", "shop:other" + SECRET),
    ]:
        settings = {**SETTINGS, name: value}
        run = subprocess.run([os.environ["PROGRAM"]], env=settings, capture_output=True, timeout=30)
        assert run.returncode == 2 and name in run.stderr.decode(), run


def check_largest_requests():
    kinds = [f"k{number:099}" for number in range(100)]
    largest = filled({"kind": kinds[-1], "unique_key": "k" * 200}, "payload", MAX_BODY)
    call("shop", "POST", "/jobs", filled(largest, "payload", MAX_BODY + 1), status=413)
    job_id = call("shop", "POST", "/jobs", largest, status=201)["id"]
    assert call("shop", "POST", "/jobs", largest)["id"] == job_id
    job = call("wes", "POST", "/claims", {"kinds": kinds}, key="largest")
    assert job["payload"] == largest["payload"]
    assert call("wes", "POST", "/claims", {"kinds": kinds}, key="largest") == job
    ending = filled({"outcome": "permanent_failure"}, "message", MAX_BODY)
    report(job, ending)
    attempts = call("olga", "GET", f"/jobs/{job_id}/attempts")["items"]
    assert [attempt["message"] for attempt in attempts] == [ending["message"]]


def check_largest_odd_requests():
    job_id = call("shop", "POST", "/jobs", {"kind": "odd", "payload": 1}, status=201)["id"]
    job = call("wes", "POST", "/claims", {"kinds": ["odd"]})
    fields = {f"{number:05}": 1 for number in range(MAX_BODY // len('"00000": 1, '))}
    for path in ["/kinds/odd/hold", f"/jobs/{job_id}/park"]:
        call("olga", "POST", path, fields, status=400)
    call("olga", "GET", "/jobs?state=running" + "&x" * 4000, status=400)
    halves = (MAX_BODY - 100) // len(r"\ud83d")
    report(job, {"outcome": "success", "message": "\ud83d" * halves})
    attempts = call("olga", "GET", f"/jobs/{job_id}/attempts")["items"]
    assert [attempt["message"] for attempt in attempts] == ["\ufffd" * halves]


def submit(number):
    job = {"kind": "mail", "payload": number, "priority": number % 101}
    call("shop", "POST", "/jobs", job, status=201)


def work(_):
    payloads = []
    while job := call("wes", "POST", "/claims", {"kinds": ["mail"]}):
        report(job, {"outcome": "success"})
        payloads.append(job["payload"])
    return payloads


check_settings()
server = start()
try:
    check_largest_requests()
    check_largest_odd_requests()
    with ThreadPoolExecutor(16) as pool:
        list(pool.map(submit, range(2000)))
        server.kill()
        server.wait()
        server = start()
        assert sorted(sum(pool.map(work, range(16)), [])) == list(range(2000))
    assert call("olga", "GET", "/totals") == {
        "submitted": 2002,
        "counts": {"waiting": 0, "running": 0, "done": 2001, "parked": 1},
    }
    server.terminate()
    assert server.wait(30) == 0
finally:
    server.kill()
