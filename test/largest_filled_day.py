#!/usr/bin/env python3
"""Fills the largest days that the limits allow on the built server, with 20 fillers of awkward
lengths, and checks that every frame of the day airs once and that no filler falls behind."""
import csv
import functools
import itertools
import json
import random
from concurrent.futures import ThreadPoolExecutor

from harness import FRAMES_PER_DAY, call, frame_of, length_reply, start_feed, start_server, timed

BREAKS, SPOTS_PER_BREAK = 500, 100
FILLERS = [f"f{i}".rjust(64, "0") for i in range(20)]
filler_lengths = {}
quickly = functools.partial(timed, max_seconds=2)


def timecode_of(frame):
    tens, rest = divmod(frame, 17982)
    label = frame + 18 * tens + 2 * max(0, (rest - 2) // 1798)
    return f"{label // 108000:02}:{label // 1800 % 60:02}:{label // 30 % 60:02};{label % 30:02}"


def plan_of(number, start, frames):
    spots = [str(i).rjust(64, "0") for i in range(number, number + SPOTS_PER_BREAK)]
    return {"start": timecode_of(start), "slot_frames": frames, "spots": spots}


def check_list(text):
    """The slots cover the day, so what airs has to as well."""
    next_frame = 0
    for _, rows in itertools.groupby(csv.DictReader(text.splitlines()), lambda row: row["break"]):
        aired = source = 0
        for row in rows:
            if row["status"] == "not_fitting":
                continue
            assert frame_of(row["start"]) == next_frame and int(row["frames"]) > 0, row
            next_frame += int(row["frames"])
            if row["status"] != "slate":
                aired += int(row["frames"])
                source += filler_lengths.get(row["spot"], 1)
                assert 2 * abs(1001 * aired - 1200 * source) <= 1001, row
    assert next_frame == FRAMES_PER_DAY and text.count(",filler,") > 0


def fill_day(slots):
    starts = [0, *itertools.accumulate(slots)]
    plans = [plan_of(number, starts[number], frames) for number, frames in enumerate(slots)]
    for number, plan in enumerate(plans):
        call("PUT", f"/breaks/{number}", plan, expected=201)
    assert json.loads(quickly("pack", "POST", "/pack"))["unpacked"] == []

    gap, draw = max(slots) * 1001 // 1200, random.Random(1)
    for name, lengths in {
        "powers of two": [1 << i for i in range(20)],
        "even, so that half of the gaps can't be filled": [2 * draw.randrange(1, gap // 10) for _ in FILLERS],
        "shortest and longest": [1] * 19 + [2_160_000],
    }.items():
        print(f"{max(slots)} frames at most, and fillers that are {name}")
        filler_lengths.update(zip(FILLERS, lengths))
        quickly("save", "PUT", "/fillers", {"fillers": FILLERS})
        playout = quickly("download", "GET", "/playout.csv")
        check_list(playout)

        last = json.loads(quickly("show the day", "GET", ""))["breaks"][-1]
        path = f"/breaks/{BREAKS - 1}"
        assert json.loads(quickly("show a break", "GET", path)) == last
        assert json.loads(quickly("save it unchanged", "PUT", path, plans[-1])) == last
        assert json.loads(quickly("pack it again", "POST", f"{path}/pack")) == last
        with ThreadPoolExecutor(8) as clients:
            assert set(clients.map(lambda _: call("GET", "/playout.csv"), range(8))) == {playout}

    # The day is full, so its breaks can only move once the first is gone.
    call("POST", "/shift", {"from": "00:00:00;00", "frames": 1}, expected=400)
    call("POST", "/shift", {"from": plans[1]["start"], "frames": -1}, expected=409)
    call("DELETE", "/breaks/0", expected=204)
    day = call("GET", "")
    early = json.loads(quickly("shift", "POST", "/shift", {"from": "00:00:00;00", "frames": -slots[0]}))
    assert [frame_of(each["start"]) + slots[0] for each in early["breaks"]] == starts[1:-1]
    assert quickly("shift back", "POST", "/shift", {"from": "00:00:00;00", "frames": slots[0]}) == day

    for number in range(1, BREAKS):
        call("DELETE", f"/breaks/{number}", expected=204)


server = start_server()
try:
    start_feed(lambda spot: length_reply(filler_lengths.get(spot, 1)))
    call("PUT", "/fillers", {"fillers": []}, expected=201)
    fill_day([FRAMES_PER_DAY // BREAKS + (number < FRAMES_PER_DAY % BREAKS) for number in range(BREAKS)])
    fill_day([1] * (BREAKS - 1) + [FRAMES_PER_DAY - BREAKS + 1])
finally:
    server.kill()
