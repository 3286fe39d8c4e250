"""Starts the built server, and calls it as the page would. The scripts here share this."""
import contextlib
import http.client
import json
import os
import re
import subprocess
import tempfile
import time
import uuid

PORT = int(os.environ["PORT"])
PASSWORD = "a-long-test-password"


class Person:
    def __init__(self):
        self.cookie = ""

    def call(self, export, **arguments):
        headers = {
            "content-type": "application/json",
            "origin": f"http://127.0.0.1:{PORT}",
            "cookie": self.cookie,
            "idempotency-key": str(uuid.uuid4()),
        }
        connection = http.client.HTTPConnection("127.0.0.1", PORT, timeout=60)
        connection.request("POST", f"/_calls/{export}", json.dumps(arguments), headers)
        reply = connection.getresponse()
        body = reply.read()
        connection.close()
        assert reply.status == 200, f"{export} got {reply.status}: {body[:300]}"
        self.cookie = (reply.getheader("set-cookie") or self.cookie).split(";")[0]
        return json.loads(body) if body else None


def wait_for(log, pattern):
    for _ in range(600):
        with open(log) as lines:
            if found := re.search(pattern, lines.read()):
                return found
        time.sleep(0.1)
    raise TimeoutError(f"the server never logged {pattern}")


def joined(log):
    client = Person()
    details = {"name": "Farm", "email": "farm@example.com", "password": PASSWORD}
    client.call("account/join", **details, code=None)
    code = wait_for(log, r"mail: +(\w{4}-\w{4}-\w{4})")[1]
    client.call("account/join", **details, code=code)
    return client


def issue_statement(officer, client, site_id, days):
    request_id = client.call("requests/make", site_id=site_id, wanted=days | {"purpose": "Milk"})
    seen = officer.call("requests/one", id=request_id)["basis_digest"]
    officer.call("statements/issue", id=request_id, seen=seen)
    return request_id


@contextlib.contextmanager
def server():
    """Gives the path of the server's log, which has the mail that it would send."""
    with tempfile.TemporaryDirectory() as folder, open(f"{folder}/log", "w") as log:
        settings = os.environ | {
            "ADMIN_EMAIL": "admin@example.com",
            "ADMIN_PASSWORD": PASSWORD,
            "DATA": f"{folder}/data",
            "SMTP": "log",
        }
        process = subprocess.Popen([os.environ["PROGRAM"]], env=settings, stdout=log, stderr=log)
        try:
            wait_for(log.name, "listening")
            yield log.name
        finally:
            process.terminate()
            process.wait()
