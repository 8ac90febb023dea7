#!/usr/bin/env python3
"""Takes the longest piece, in the most passages, through the built server."""
from support import built_server


def play(clara, ann, bo):
    piece_id = built_server.add_piece(clara, "Vexations", 9999, pace=7, in_passages_of=50)
    passages = clara.call("boards/piece", id=piece_id)["passages"]
    assert len(passages) == 200

    steps = [
        (ann, "claim_transcription"),
        (ann, "deliver_transcription"),
        (bo, "claim_proofreading"),
        (bo, "deliver_proofreading"),
    ]
    for passage in passages[:-1]:
        for seen, (person, move) in enumerate(steps):
            person.call("work/make_move", id=passage["id"], seen_revision=seen, move=move, note="")

    stop = clara.call("boards/mine")["first_stop"]
    assert stop["ready"] == {"bars": 9950, "pace": 7}, stop["ready"]
    assert stop["gap"] == {"first": 9951, "last": 9999}, stop["gap"]


built_server.run(play)
