#!/usr/bin/env python3
"""Packs a day through the built server, from a healthy feed that's too slow to finish in 40 s. Real
timers and sockets end a late call in ways that the simulated ones don't."""
import collections
import json
import time

from harness import call, length_reply, start_feed, start_server

BREAKS, SPOTS_PER_BREAK = 60, 6
STALLED = {"no-reply": b"", "half-headers": length_reply(750)[:25], "half-body": length_reply(750)[:-3]}
delay = 2


def slow_reply(spot):
    time.sleep(delay)
    return STALLED.get(spot, length_reply(750))


server = start_server()
try:
    start_feed(slow_reply)
    for number in range(BREAKS):
        spots = [f"spot-{number}-{i}" for i in range(SPOTS_PER_BREAK)]
        plan = {"start": f"{number // 6:02}:{number % 6}0:00;00", "slot_frames": 9000, "spots": spots}
        call("PUT", f"/breaks/{number}", plan, expected=201)

    day = json.loads(call("POST", "/pack"))
    failures = [failure for each in day["breaks"] for failure in each["failures"]]
    reasons = collections.Counter((failure["problem"], failure["detail"]) for failure in failures)
    assert {problem for problem, _ in reasons} == {"timed_out"}, reasons
    assert 0 < len(day["unpacked"]) < BREAKS

    delay = 0
    assert json.loads(call("POST", "/pack"))["unpacked"] == []

    plan = {"start": "23:00:00;00", "slot_frames": 9000, "spots": list(STALLED)}
    call("PUT", "/breaks/stalled", plan, expected=201)
    failures = json.loads(call("POST", "/breaks/stalled/pack"))["failures"]
    assert [failure["problem"] for failure in failures] == ["timed_out"] * len(STALLED), failures
finally:
    server.kill()
