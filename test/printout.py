#!/usr/bin/env python3
"""Prints statements to PDF in Chromium, and reads back which headings are on the first sheet.

A scene can apply the print styles, but doesn't split the page into sheets.
"""
import base64
import contextlib
import json
import os
import re
import shutil
import subprocess
import sys
import tempfile
import time

from served import PASSWORD, PORT, Person, issue_statement, joined, server

CHROMIUM = os.environ.get("CHROME") or shutil.which("chromium")
A4 = {"paperWidth": 8.27, "paperHeight": 11.69}
WARNINGS = "Since this statement was issued"

# The statement's hours come between these two headings.
OPENING = {"Statement of hours cut off", "Closures of 14 Apr 2026"}


class Tab:
    """Speaks the DevTools protocol, in which each message is JSON and then a zero byte."""

    def __init__(self, chromium):
        self.chromium, self.session = chromium, {}
        target = self.ask("Target.createTarget", url="about:blank")
        self.session = self.ask("Target.attachToTarget", **target, flatten=True)

    def ask(self, method, **params):
        message = {"id": 1, "method": method, "params": params} | self.session
        self.chromium.stdin.write(json.dumps(message).encode() + b"\0")
        self.chromium.stdin.flush()
        while True:
            data = bytearray()
            while (byte := self.chromium.stdout.read(1)) != b"\0":
                assert byte, "Chromium has stopped"
                data += byte
            if "id" in (reply := json.loads(data)):
                assert "result" in reply, reply
                return reply["result"]

    def open(self, person, path, selector):
        """Returns once the page has drawn something that matches the selector."""
        url = f"http://127.0.0.1:{PORT}{path}"
        name, value = person.cookie.split("=", 1)
        self.ask("Network.setCookie", name=name, value=value, url=url)
        self.ask("Page.navigate", url=url)
        for _ in range(600):
            found = self.ask("Runtime.evaluate", expression=f"!!document.querySelector({selector!r})")
            if found["result"].get("value"):
                return
            time.sleep(0.1)
        raise TimeoutError(f"{path} never drew {selector}")

    def pdf(self, **options):
        return base64.b64decode(self.ask("Page.printToPDF", **A4, **options)["data"])


@contextlib.contextmanager
def new_tab():
    # Chromium takes its commands on descriptor 3, and answers on 4.
    piped = ["sh", "-c", 'exec "$@" 3<&0 4>&1 >/dev/null 2>&1', "sh", CHROMIUM]
    with tempfile.TemporaryDirectory() as profile:
        flags = ["--headless", "--no-sandbox", "--remote-debugging-pipe", f"--user-data-dir={profile}"]
        with subprocess.Popen(piped + flags, stdin=subprocess.PIPE, stdout=subprocess.PIPE) as chromium:
            yield Tab(chromium)


def first_sheet(tab, client, request_id):
    """Returns its ASCII headings, from the PDF's outline, which doesn't keep them in order."""
    tab.open(client, f"/statements/{request_id}", ".paper")
    pdf = tab.pdf(pageRanges="1", generateTaggedPDF=True, generateDocumentOutline=True)
    titles = re.findall(rb"/Title \((.*)\)\s*/Dest", pdf)
    return {title.decode() for title in titles}


def check_printouts(log, tab):
    officer, client = Person(), joined(log)
    officer.call("account/sign_in", email="admin@example.com", password=PASSWORD)
    ford = officer.call("crossings/add", details={"name": "Ford", "wadi": "Far", "wilayat": "Amq"})
    route = {"id": 1, "name": "Road", "crossing_ids": [ford]}
    site_id = client.call("sites/add", filing={"name": "Farm", "place": "Amq", "routes": [route]})
    officer.call("sites/approve", seen=officer.call("sites/one", id=site_id)["version"])

    def record(day, closed, reopened):
        report = {"closed": f"{day}T{closed}", "reopened": f"{day}T{reopened}"}
        officer.call("closures/record", crossing_id=ford, report=report)

    # One statement fits on a sheet, and the other takes several.
    for month in range(4, 13):
        record(f"2026-{month:02}-14", "06:00", "18:00")
    short, long = (
        issue_statement(officer, client, site_id, {"first": "2026-04-14", "last": last})
        for last in ("2026-04-16", "2026-12-31")
    )
    for request_id in (short, long):
        headings = first_sheet(tab, client, request_id)
        assert OPENING <= headings and WARNINGS not in headings, headings

    record("2026-04-14", "18:00", "20:00")
    seen = officer.call("sites/one", id=site_id)["version"]
    officer.call("sites/withdraw_approval", seen=seen, reason="A new bridge")
    for request_id in (short, long):
        headings = first_sheet(tab, client, request_id)
        assert OPENING <= headings and WARNINGS in headings, headings


if __name__ == "__main__":
    if not CHROMIUM:
        with open(os.environ["SKIP_FILE"], "w") as reason:
            reason.write("Chromium isn't installed.")
        sys.exit()
    with server() as log, new_tab() as tab:
        check_printouts(log, tab)
