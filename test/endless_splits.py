#!/usr/bin/env python3
"""Splits one passage over and over, with moves between, and times the removal of its piece."""
import concurrent.futures
import time

from support import built_server

VEXATIONS = {"title": "Vexations", "bar_count": 9999, "pace": 7}


def passage_ids(clara, piece_id):
    """They're oldest first, which here is also the order of their bars."""
    return sorted(clara.call("pieces/contents", id=piece_id)["revisions"])


def split_until_refused(clara, ann, piece_id):
    """Returns the number of splits."""
    for count in range(2500):
        ids = passage_ids(clara, piece_id)
        if len(ids) == 200:
            clara.call("passages/remove", id=ids[0], seen_revision=0)
        for seen, move in enumerate(["claim_transcription", "release"]):
            ann.call("work/make_move", id=ids[-1], seen_revision=seen, move=move, note="")
        try:
            clara.call("passages/split", id=ids[-1], seen_revision=2, bar=count + 2)
        except AssertionError as refusal:
            assert "The same bars can be split" in str(refusal), refusal
            return count
    return 2500


def seconds_for(person, export, **arguments):
    began = time.monotonic()
    person.call(export, **arguments)
    return time.monotonic() - began


def play(clara, ann, bo):
    clara.call("notices/set_wanted", is_wanted=False)
    bo.call("boards/start")
    piece_id = clara.call("pieces/add", details=VEXATIONS, place=0)
    clara.call("passages/add", piece_id=piece_id, first=1, last=9999)
    assert split_until_refused(clara, ann, piece_id) >= 199

    details, contents = (clara.call(f"pieces/{it}", id=piece_id) for it in ["to_edit", "contents"])
    removing = {"id": piece_id, "seen": details, "seen_contents": contents}
    with concurrent.futures.ThreadPoolExecutor() as pool:
        removal = pool.submit(seconds_for, clara, "pieces/remove", **removing)
        time.sleep(0.02)
        times = [seconds_for(bo, "pieces/add", details=VEXATIONS, place=0), removal.result()]
    assert max(times) < 1, times
    assert clara.call("boards/mine")["news"] == []


built_server.run(play)
