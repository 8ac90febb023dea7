#!/usr/bin/env python3
"""Splits the longest passage as often as a piece allows, with moves before each split."""
from support import built_server


def play(clara, ann, bo):
    details = {"title": "Vexations", "bar_count": 9999, "pace": 7}
    piece_id = clara.call("pieces/add", details=details, place=0)
    clara.call("passages/add", piece_id=piece_id, first=1, last=9999)

    def passages():
        return clara.call("boards/piece", id=piece_id)["passages"]

    sending_back = [
        (ann, "claim_transcription"),
        (ann, "deliver_transcription"),
        (bo, "claim_proofreading"),
        (bo, "send_back"),
    ]
    releasing = [(bo, "claim_transcription"), (bo, "release")]
    for bar in range(2, 201):
        steps, whole_id = sending_back if bar == 2 else releasing, passages()[-1]["id"]
        for seen, (person, move) in enumerate(steps):
            person.call("work/make_move", id=whole_id, seen_revision=seen, move=move, note=move)
        clara.call("passages/split", id=whole_id, seen_revision=len(steps), bar=bar)

    parts = passages()
    assert [it["bars"]["last"] for it in parts] == [*range(1, 200), 9999]
    assert all(it["handover"]["note"] == "send_back" for it in parts)

    page, firsts = {"earlier": ""}, []
    while page.get("earlier") is not None:
        page = ann.call("boards/passage", id=parts[-1]["id"], cursor=page["earlier"])
        firsts = [it["whole"]["first"] for it in page["entries"]] + firsts
    assert firsts == [1, 1] + [bar for bar in range(1, 200) for _ in releasing]
    assert page["passage"]["is_my_transcription"]

    details, contents = (clara.call(f"pieces/{it}", id=piece_id) for it in ["to_edit", "contents"])
    clara.call("pieces/remove", id=piece_id, seen=details, seen_contents=contents)
    assert clara.call("boards/mine")["news"] == []


built_server.run(play)
