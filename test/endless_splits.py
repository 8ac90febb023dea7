#!/usr/bin/env python3
"""Splits one passage over and over, with moves between, and times the removal of its piece."""
import concurrent.futures
import time

from support import built_server


def passage_ids(clara, piece_id):
    """They're oldest first, which here is also the order of their bars."""
    return sorted(clara.call("pieces/contents", id=piece_id)["revisions"])


def split_off_first_bars(clara, ann, piece_id, most_splits, most_with_moves):
    """Stops at the limit on splits, and returns how many it made."""
    for count in range(most_splits):
        ids = passage_ids(clara, piece_id)
        if len(ids) == 200:
            clara.call("passages/remove", id=ids[0], seen_revision=0)
        moves = ["claim_transcription", "release"] if count < most_with_moves else []
        for seen, move in enumerate(moves):
            ann.call("work/make_move", id=ids[-1], seen_revision=seen, move=move, note="")
        try:
            clara.call("passages/split", id=ids[-1], seen_revision=len(moves), bar=count + 2)
        except AssertionError as refusal:
            assert "The same bars can be split" in str(refusal), refusal
            return count
    return most_splits


def seconds_for(action):
    began = time.monotonic()
    action()
    return time.monotonic() - began


def check_removal(clara, bo, piece_id):
    """Bo adds a piece to his own board meanwhile."""
    removing = built_server.piece_removal(clara, piece_id)
    with concurrent.futures.ThreadPoolExecutor() as pool:
        removal = pool.submit(seconds_for, removing)
        time.sleep(0.02)
        times = [seconds_for(lambda: built_server.add_piece(bo, "Air", 8, pace=2)), removal.result()]
    assert max(times) < 1, times
    assert clara.call("boards/mine")["news"] == []


def play(clara, ann, bo):
    clara.call("notices/set_wanted", is_wanted=False)
    bo.call("boards/start")

    # The second piece is the slowest to remove, since all of its 200 parts have 199 wholes.
    for most_splits, most_with_moves, expected in [(2500, 2500, 200), (398, 199, 398)]:
        piece_id = built_server.add_piece(clara, "Vexations", 9999, pace=7, in_passages_of=9999)
        assert split_off_first_bars(clara, ann, piece_id, most_splits, most_with_moves) == expected
        check_removal(clara, bo, piece_id)


built_server.run(play)
