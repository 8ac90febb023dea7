#!/usr/bin/env python3
"""Takes a board that's at both of its limits through the built server."""
import datetime

from support import built_server


def add_wordiest_piece(clara):
    return built_server.add_piece(clara, "𝄞" * 120, 21, pace=4, instructions="𝄞" * 1000)


def refusal_of(attempt):
    try:
        attempt()
    except AssertionError as refusal:
        return str(refusal)
    raise AssertionError("it was accepted")


def play(clara, ann, bo):
    for _ in range(500):
        last_id = add_wordiest_piece(clara)
        clara.call("passages/add", piece_id=last_id, first=1, last=20, size=1)

    assert "500 pieces" in refusal_of(lambda: add_wordiest_piece(clara))
    one_more = {"piece_id": last_id, "first": 21, "last": 21}
    assert "10,000 passages" in refusal_of(lambda: clara.call("passages/add", **one_more))

    # Ann holds every passage when she's removed, and has promised the first of each piece.
    next_week = str(datetime.date.today() + datetime.timedelta(days=7))
    claiming = {"seen_revision": 0, "move": "claim_transcription", "note": ""}
    for piece in ann.call("boards/helped")[0]["pieces"]:
        for passage in piece["passages"]:
            ann.call("work/make_move", id=passage["id"], **claiming)
        promising = {"seen_revision": 1, "move": "promise", "note": "", "date": next_week}
        ann.call("work/make_move", id=piece["passages"][0]["id"], **promising)

    built_server.set_zone(clara, "Pacific/Auckland")
    clara.call("team/dismiss", person_id=clara.call("team/mine")["volunteers"][0]["id"])
    stages = [(it["stage"], it.get("promise")) for piece in clara.call("boards/mine")["pieces"] for it in piece["passages"]]
    assert stages == [("to_transcribe", None)] * 10_000

    built_server.remove_piece(clara, last_id)

    # A split takes the last place on the board, and leaves no room for another.
    last_id = add_wordiest_piece(clara)
    clara.call("passages/add", piece_id=last_id, first=1, last=18, size=1)
    clara.call("passages/add", piece_id=last_id, first=19, last=21)

    def split_last(bar):
        whole = clara.call("boards/piece", id=last_id)["passages"][-1]
        clara.call("passages/split", id=whole["id"], seen_revision=0, bar=bar)

    split_last(20)
    assert "10,000 passages" in refusal_of(lambda: split_last(21))


built_server.run(play)
