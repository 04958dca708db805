"""Starts the built program and calls it, for test/serve.py and slow/backlog.py."""
import http.client
import json
import os
import subprocess
import threading
import time

SECRET = "-0123456789abcdef"

this_thread = threading.local()


def settings(producers=("shop",)):
    """Returns an environment in which wes is a worker and olga is an operator."""
    return dict(
        os.environ,
        PRODUCER_TOKENS=",".join(f"{name}:{name}{SECRET}" for name in producers),
        WORKER_TOKENS="wes:wes" + SECRET,
        OPERATOR_TOKENS="olga:olga" + SECRET,
    )


def call(who, method, path, body=None, statuses=(200,), key=None):
    """Returns the reply's JSON, or None for a 204. Each thread keeps its connection open."""
    if not hasattr(this_thread, "connection"):
        port = int(os.environ["PORT"])
        this_thread.connection = http.client.HTTPConnection("127.0.0.1", port, timeout=60)
    headers = {"authorization": f"Bearer {who}{SECRET}", "content-type": "application/json"}
    if key:
        headers["idempotency-key"] = key
    try:
        sent = None if body is None else json.dumps(body)
        this_thread.connection.request(method, path, sent, headers)
        reply = this_thread.connection.getresponse()
        text = reply.read()
    except ConnectionError:
        this_thread.connection.close()
        raise
    assert reply.status in statuses, (method, path, reply.status, text[:200])
    return None if reply.status == 204 else json.loads(text)


def report(job, body):
    return call("wes", "PUT", f"/jobs/{job['id']}/attempts/{job['lease']['attempt']}", body)


def start(environment, log_path):
    """Returns the server's process, once it answers."""
    global this_thread
    this_thread = threading.local()  # Any connections were to an earlier server.
    with open(log_path, "a") as log:
        server = subprocess.Popen([os.environ["PROGRAM"]], env=environment, stderr=log)
    for _ in range(600):
        try:
            call("olga", "GET", "/totals")
            this_thread.connection.close()  # It might be idle for longer than the server allows.
            return server
        except ConnectionError:
            time.sleep(0.05)
    server.kill()
    raise AssertionError("the server didn't start:\n" + open(log_path).read())
