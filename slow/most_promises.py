#!/usr/bin/env python3
"""Has 10,000 promises pass at once on a full board, and checks her screen and everyone's mail.

It takes a minute or two, and mustn't run across noon in UTC, when the first zone's day ends.
Run it with: PROGRAM=tmp/main PORT=8099 slow/most_promises.py
"""
import os
import pathlib
import sys
import tempfile

sys.path.insert(0, str(pathlib.Path(__file__).resolve().parents[1] / "test"))
from support import built_server, chromium

with tempfile.TemporaryDirectory() as folder:
    with built_server.serving(os.environ["PROGRAM"], folder) as (site, log):
        clara, ann, _ = built_server.set_up(site, log)
        built_server.set_zone(clara, "Etc/GMT+12")
        [today] = (it["date"] for it in clara.call("calendars/todays").values())
        for _ in range(50):
            piece_id = built_server.add_piece(clara, "Vexations", 9999, pace=1, in_passages_of=50)
            for passage in clara.call("boards/piece", id=piece_id)["passages"]:
                move = {"id": passage["id"], "note": ""}
                ann.call("work/make_move", **move, seen_revision=0, move="claim_transcription")
                ann.call("work/make_move", **move, seen_revision=1, move="promise", date=today)

        with chromium.tab_of(clara) as tab:
            tab.visit("/")
            tab.wait_for("45 more passages are running late.")

            # This zone is 26 hours ahead, so that day is over.
            built_server.set_zone(clara, "Pacific/Kiritimati")
            tab.wait_for("9,995 more passages are running late.")

        def mail_counts():
            passed = [it for it in log.read_text().splitlines() if "and that has passed" in it]
            return [sum(f'to "{who}@example.com"' in it for it in passed) for who in ["clara", "ann"]]

        built_server.eventually(lambda: min(mail_counts()) >= 10_000)
        assert mail_counts() == [10_000, 10_000], mail_counts()
