"""What the scripts share: starting the built server, and people who call it."""
import contextlib
import http.cookiejar
import json
import os
import pathlib
import re
import socket
import subprocess
import tempfile
import time
import urllib.error
import urllib.request


def eventually(attempt):
    for _ in range(300):
        try:
            if result := attempt():
                return result
        except OSError:
            pass
        time.sleep(0.1)
    raise TimeoutError("the server didn't answer")


class Person:
    def __init__(self, site, log, name):
        self.site, self.cookies = site, http.cookiejar.CookieJar()
        cookies = urllib.request.HTTPCookieProcessor(self.cookies)
        self.browser = urllib.request.build_opener(cookies, urllib.request.ProxyHandler({}))

        # With SMTP=log, the server prints the code that it would have mailed.
        seen = len(log.read_text())
        account = {"name": name, "email": f"{name}@example.com", "password": "a-long-password"}
        self.call("account/join", **account)
        code = eventually(lambda: re.search(r"\w{4}-\w{4}-\w{4}", log.read_text()[seen:]))
        self.call("account/join", **account, code=code[0])

    def call(self, export, **arguments):
        headers = {"content-type": "application/json", "origin": self.site}
        body = json.dumps(arguments).encode()
        request = urllib.request.Request(f"{self.site}/_calls/{export}", body, headers)
        try:
            return json.loads(self.browser.open(request, timeout=30).read() or "null")
        except urllib.error.HTTPError as refusal:
            raise AssertionError(f"{export}: {refusal.code} {refusal.read().decode()}") from None


def enlist(musician, person):
    person.call("team/ask", code=musician.call("team/mine")["invitation_code"], message="")
    musician.call("team/let_in", person_id=musician.call("team/mine")["asking"][0]["id"])


def add_piece(musician, title, bar_count, pace, in_passages_of=None, instructions=""):
    """Returns the piece's id. It has no passages unless their size is given."""
    details = {"title": title, "bar_count": bar_count, "pace": pace, "instructions": instructions}
    piece_id = musician.call("pieces/add", details=details, place=0)
    if in_passages_of:
        musician.call("passages/add", piece_id=piece_id, first=1, last=bar_count, size=in_passages_of)
    return piece_id


def piece_removal(musician, piece_id):
    """Returns a function that removes the piece as she sees it now, so that can be timed alone."""
    details, contents = (musician.call(f"pieces/{it}", id=piece_id) for it in ["to_edit", "contents"])
    return lambda: musician.call("pieces/remove", id=piece_id, seen=details, seen_contents=contents)


def remove_piece(musician, piece_id):
    piece_removal(musician, piece_id)()


def set_zone(musician, zone):
    was = musician.call("calendars/mine")["calendar"]
    musician.call("calendars/update", change={"was": was, "now": {**was, "zone": zone}})


def set_up(site, log):
    """Returns Clara and her two volunteers."""
    clara, ann, bo = (Person(site, log, name) for name in ["clara", "ann", "bo"])
    clara.call("boards/start")
    for person in [ann, bo]:
        enlist(clara, person)
    return clara, ann, bo


@contextlib.contextmanager
def serving(program, folder, **more_settings):
    """Runs a server on the data in this folder, and gives its address and its log."""
    port, log = int(os.environ["PORT"]), pathlib.Path(folder, "log")
    settings = {"PORT": str(port), "DATA": f"{folder}/data", "SMTP": "log", **more_settings}
    with log.open("w") as output:
        server = subprocess.Popen([program], env=settings, stdout=output, stderr=output)
    try:
        eventually(lambda: socket.create_connection(("127.0.0.1", port))).close()
        yield f"http://127.0.0.1:{port}", log
    finally:
        server.terminate()
        server.wait()


def run(play):
    """Starts the server on an empty store, and gives `play` those three people."""
    with tempfile.TemporaryDirectory() as folder, serving(os.environ["PROGRAM"], folder) as server:
        play(*set_up(*server))
