#!/usr/bin/env python3
"""Splits the longest passage as often as a piece allows, with moves before each split."""
from support import built_server


def play(clara, ann, bo):
    piece_id = built_server.add_piece(clara, "Vexations", 9999, pace=7, in_passages_of=9999)

    def passages():
        return clara.call("boards/piece", id=piece_id)["passages"]

    sending_back = [
        (ann, "claim_transcription"),
        (ann, "deliver_transcription"),
        (bo, "claim_proofreading"),
        (bo, "send_back"),
    ]
    releasing = [(bo, "claim_transcription"), (bo, "release")]
    for bar in range(2, 201):
        steps, whole_id = sending_back if bar == 2 else releasing, passages()[-1]["id"]
        for seen, (person, move) in enumerate(steps):
            person.call("work/make_move", id=whole_id, seen_revision=seen, move=move, note=move)
        clara.call("passages/split", id=whole_id, seen_revision=len(steps), bar=bar)

    parts = passages()
    assert [it["bars"]["last"] for it in parts] == [*range(1, 200), 9999]
    assert all(it["handover"]["note"] == "send_back" for it in parts)

    page, firsts = {"earlier": ""}, []
    while page.get("earlier") is not None:
        page = ann.call("boards/passage", id=parts[-1]["id"], cursor=page["earlier"])
        firsts = [it["whole"]["first"] for it in page["entries"]] + firsts
    assert firsts == [1, 1] + [bar for bar in range(1, 200) for _ in releasing]
    assert page["passage"]["is_my_transcription"]

    built_server.remove_piece(clara, piece_id)
    assert clara.call("boards/mine")["news"] == []


built_server.run(play)
