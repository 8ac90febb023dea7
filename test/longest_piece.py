#!/usr/bin/env python3
"""Takes the longest piece, in the most passages, through the built server."""
import http.cookiejar
import json
import os
import pathlib
import re
import socket
import subprocess
import tempfile
import time
import urllib.error
import urllib.request


def eventually(attempt):
    for _ in range(300):
        try:
            if result := attempt():
                return result
        except OSError:
            pass
        time.sleep(0.1)
    raise TimeoutError("the server didn't answer")


class Person:
    def __init__(self, site, log, name):
        self.site = site
        cookies = urllib.request.HTTPCookieProcessor(http.cookiejar.CookieJar())
        self.browser = urllib.request.build_opener(cookies, urllib.request.ProxyHandler({}))

        # With SMTP=log, the server prints the code that it would have mailed.
        seen = len(log.read_text())
        account = {"name": name, "email": f"{name}@example.com", "password": "a-long-password"}
        self.call("account/join", **account)
        code = eventually(lambda: re.search(r"\w{4}-\w{4}-\w{4}", log.read_text()[seen:]))
        self.call("account/join", **account, code=code[0])

    def call(self, export, **arguments):
        headers = {"content-type": "application/json", "origin": self.site}
        body = json.dumps(arguments).encode()
        request = urllib.request.Request(f"{self.site}/_calls/{export}", body, headers)
        try:
            return json.loads(self.browser.open(request, timeout=30).read() or "null")
        except urllib.error.HTTPError as refusal:
            raise AssertionError(f"{export}: {refusal.code} {refusal.read().decode()}") from None


def play(site, log):
    clara, ann, bo = (Person(site, log, name) for name in ["clara", "ann", "bo"])
    clara.call("boards/start")
    for person in [ann, bo]:
        person.call("team/ask", code=clara.call("team/mine")["invitation_code"], message="")
        clara.call("team/let_in", person_id=clara.call("team/mine")["asking"][0]["id"])

    details = {"title": "Vexations", "bar_count": 9999, "pace": 7}
    piece_id = clara.call("pieces/add", details=details, place=0)
    clara.call("passages/add", piece_id=piece_id, first=1, last=9999, size=50)
    passages = clara.call("boards/piece", id=piece_id)["passages"]
    assert len(passages) == 200

    steps = [
        (ann, "claim_transcription"),
        (ann, "deliver_transcription"),
        (bo, "claim_proofreading"),
        (bo, "deliver_proofreading"),
    ]
    for passage in passages[:-1]:
        for seen, (person, move) in enumerate(steps):
            person.call("work/make_move", id=passage["id"], seen_revision=seen, move=move, note="")

    stop = clara.call("boards/mine")["first_stop"]
    assert stop["ready"] == {"bars": 9950, "pace": 7}, stop["ready"]
    assert stop["gap"] == {"first": 9951, "last": 9999}, stop["gap"]


with tempfile.TemporaryDirectory() as folder:
    port, log = int(os.environ["PORT"]), pathlib.Path(folder, "log")
    settings = {"PORT": str(port), "DATA": f"{folder}/data", "SMTP": "log"}
    with log.open("w") as output:
        server = subprocess.Popen([os.environ["PROGRAM"]], env=settings, stdout=output, stderr=output)
    try:
        site = f"http://127.0.0.1:{port}"
        eventually(lambda: socket.create_connection(("127.0.0.1", port))).close()
        play(site, log)
    finally:
        server.terminate()
        server.wait()
