#!/usr/bin/env python3
"""Runs the largest day that the limits allow through the built server, against a real feed, and
checks its playout list with exact fractions."""
import csv
import json
from fractions import Fraction

from harness import call, frame_of, length_reply, start_feed, start_server, timed

BREAKS, SPOTS_PER_BREAK, SLOT_FRAMES = 500, 100, 3500


def spot_ids(number):
    return [str(number * SPOTS_PER_BREAK + i).rjust(64, "0") for i in range(SPOTS_PER_BREAK)]


def source_frames(spot):
    return 1 + int(spot) * 7919 % 61


def start_of(number):
    return f"{number * 2 // 60:02}:{number * 2 % 60:02}:30;00"


def shift(label, frames):
    return timed(label, "POST", "/shift", {"from": "00:00:00;00", "frames": frames})


def check_break(number, rows, shifted_by):
    assert sorted(row["spot"] for row in rows) == spot_ids(number)
    aired, exact = 0, Fraction(0)
    for row in rows:
        length = Fraction(source_frames(row["spot"]), 25) * Fraction(30000, 1001)
        if row["status"] == "placed":
            assert frame_of(row["start"]) == frame_of(start_of(number)) + shifted_by + aired
            aired += int(row["frames"])
            exact += length
            assert abs(aired - exact) <= Fraction(1, 2) and aired <= SLOT_FRAMES
        else:
            assert row["status"] == "not_fitting" and round(exact + length) > SLOT_FRAMES


def check_list(shifted_by):
    rows = list(csv.DictReader(timed("download", "GET", "/playout.csv").splitlines()))
    assert len(rows) == BREAKS * SPOTS_PER_BREAK
    assert {row["status"] for row in rows} == {"placed", "not_fitting"}
    for number in range(BREAKS):
        check_break(number, rows[number * SPOTS_PER_BREAK : (number + 1) * SPOTS_PER_BREAK], shifted_by)


server = start_server()
try:
    for number in range(BREAKS):
        plan = {"start": start_of(number), "slot_frames": SLOT_FRAMES, "spots": spot_ids(number)}
        call("PUT", f"/breaks/{number}", plan, expected=201)

    one_more = {"start": "23:00:00;00", "slot_frames": 1, "spots": []}
    assert "The day has 500 breaks." in call("PUT", "/breaks/one-more", one_more, expected=409)

    assert len(json.loads(timed("pack with the feed down", "POST", "/pack"))["unpacked"]) == BREAKS
    assert timed("download with every break failed", "GET", "/playout.csv").count("feed_down") == 50_000
    failed = call("GET", "")
    assert shift("shift with every break failed", 1) != failed and shift("shift back", -1) == failed

    start_feed(lambda spot: length_reply(source_frames(spot)))
    packed = timed("pack", "POST", "/pack")
    assert json.loads(packed)["unpacked"] == []

    server.kill()
    server.wait()
    server = start_server()
    assert timed("show", "GET", "") == packed

    check_list(shifted_by=0)

    shift("shift", 12_345)
    server.kill()
    server.wait()
    server = start_server()
    check_list(shifted_by=12_345)
    assert shift("shift back", -12_345) == packed

    server.terminate()
    assert server.wait(timeout=20) == 0
finally:
    server.kill()
