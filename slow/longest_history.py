#!/usr/bin/env python3
"""Has a volunteer give one passage a huge history, and checks that her board still works.

It takes about a minute. Run it with: PROGRAM=tmp/main PORT=8099 slow/longest_history.py
"""
import pathlib
import sys

sys.path.insert(0, str(pathlib.Path(__file__).resolve().parents[1] / "test"))
from support import built_server

# Together these notes are too large for one request's memory.
MOVE_COUNT, LONGEST_NOTE = 40_000, "𝄞" * 1000


def play(clara, ann, bo):
    piece_id = built_server.add_piece(clara, "Nocturne", 8, pace=4, in_passages_of=8)
    clara.call("notices/set_wanted", is_wanted=False)
    passage_id = clara.call("boards/piece", id=piece_id)["passages"][0]["id"]
    for seen in range(MOVE_COUNT):
        move = ["claim_transcription", "release"][seen % 2]
        ann.call("work/make_move", id=passage_id, seen_revision=seen, move=move, note=LONGEST_NOTE)

    assert clara.call("boards/mine")["first_stop"]["gap"] == {"first": 1, "last": 8}
    assert len(bo.call("boards/helped")) == 1

    # The passage's own screen is where she removes it.
    story = clara.call("boards/passage", id=passage_id)
    assert story["may_remove"] and story["entries"][-1]["move"] == "release"
    clara.call("passages/remove", id=passage_id, seen_revision=MOVE_COUNT)
    assert clara.call("boards/mine")["news"] == []


built_server.run(play)
