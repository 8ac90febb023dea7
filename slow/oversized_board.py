#!/usr/bin/env python3
"""Starts this build on a board that's too large to send, and has one of its volunteers get out.

Only an older build can save such a board, so this first builds that from the project's history.
It takes a few minutes. Run it with: PROGRAM=tmp/main PORT=8099 slow/oversized_board.py
"""
import os
import pathlib
import subprocess
import sys
import tempfile

PROJECT = pathlib.Path(__file__).resolve().parents[1]
sys.path.insert(0, str(PROJECT / "test"))
from support import built_server, chromium

LAST_COMMIT_WITH_NO_LIMITS = "ec207db"


def build_old_program(folder):
    subprocess.run(["git", "clone", "--quiet", PROJECT, folder], check=True)
    for command in [["git", "checkout", "--quiet", LAST_COMMIT_WITH_NO_LIMITS], ["stet", "build"]]:
        subprocess.run(command, cwd=folder, check=True)
    return f"{folder}/tmp/main"


with tempfile.TemporaryDirectory() as folder:
    with built_server.serving(build_old_program(f"{folder}/old"), folder) as server:
        clara, ann, bo = built_server.set_up(*server)
        dora = built_server.Person(*server, "dora")
        for musician in [ann, dora]:
            musician.call("boards/start")
        built_server.enlist(dora, ann)
        built_server.add_piece(clara, "Nocturne", 24, pace=4, in_passages_of=8)
        built_server.add_piece(ann, "Air", 8, pace=4, in_passages_of=8)
        study_ids = [
            built_server.add_piece(dora, "Study", 200, pace=4, in_passages_of=1) for _ in range(2000)
        ]

    with built_server.serving(os.environ["PROGRAM"], folder), chromium.tab_of(ann) as tab:
        tab.visit("/")
        tab.wait_for("You have no material left in Air")
        tab.click("Work")
        tab.click("Leave dora's board")
        tab.click("Yes, leave")
        tab.wait_for("Bars 1 to 8 of Nocturne")
        assert [board["musician"] for board in ann.call("boards/helped")] == ["clara"]

        for piece_id in study_ids:
            assert len(dora.call("boards/piece", id=piece_id)["passages"]) == 200
