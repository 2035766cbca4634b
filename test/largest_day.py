#!/usr/bin/env python3
"""Runs the largest day that the limits allow through the built server, against a real feed, and
checks its playout list with exact fractions."""
import csv
import http.client
import json
import os
import socketserver
import subprocess
import threading
import time
from fractions import Fraction

BREAKS, SPOTS_PER_BREAK, SLOT_FRAMES = 500, 100, 3500
DAY = "/days/2027-03-02"
TOKEN = "a-token-for-traffic-staff"
PORT = int(os.environ["PORT"])
FEED_PORT = PORT + 1


def spot_ids(number):
    return [str(number * SPOTS_PER_BREAK + i).rjust(64, "0") for i in range(SPOTS_PER_BREAK)]


def source_frames(spot):
    return 1 + int(spot) * 7919 % 61


def frame_of(timecode):
    hours, minutes, seconds, frames = map(int, timecode.replace(";", ":").split(":"))
    assert minutes % 10 == 0 or seconds > 0 or frames >= 2, f"{timecode} is a dropped label"
    minutes += 60 * hours
    return (minutes * 60 + seconds) * 30 + frames - 2 * (minutes - minutes // 10)


def start_of(number):
    return f"{number * 2 // 60:02}:{number * 2 % 60:02}:30;00"


class Feed(socketserver.StreamRequestHandler):
    def handle(self):
        for line in self.rfile:
            if line.startswith(b"GET "):
                body = b'{"frames":%d}' % source_frames(line.split()[1].removeprefix(b"/spots/"))
            elif line == b"\r\n":
                self.wfile.write(b"HTTP/1.1 200 OK\r\ncontent-length: %d\r\n\r\n%s" % (len(body), body))


class FeedServer(socketserver.ThreadingTCPServer):
    allow_reuse_address = daemon_threads = True
    request_queue_size = 128


def start_server():
    settings = {"STAFF_TOKENS": f"ann:{TOKEN}", "INGEST_URL": f"http://127.0.0.1:{FEED_PORT}"}
    with open("server.log", "a") as log:
        process = subprocess.Popen(
            [os.environ["PROGRAM"]], env=os.environ | settings, stdout=subprocess.PIPE, stderr=log
        )
    assert process.stdout.readline().startswith(b"ready"), "the server didn't start"
    return process


def call(method, path, body=None, expected=200):
    connection = http.client.HTTPConnection("127.0.0.1", PORT, timeout=90)
    headers = {"authorization": f"Bearer {TOKEN}", "content-type": "application/json"}
    connection.request(method, DAY + path, body and json.dumps(body), headers)
    response = connection.getresponse()
    text = response.read().decode()
    connection.close()
    assert response.status == expected, f"{method} {path}: {response.status} {text[:200]}"
    return text


def timed(label, method, path):
    began = time.monotonic()
    text = call(method, path)
    print(f"{label}: {time.monotonic() - began:.2f} s, {len(text):,} bytes")
    return text


def check_break(number, rows):
    assert sorted(row["spot"] for row in rows) == spot_ids(number)
    aired, exact = 0, Fraction(0)
    for row in rows:
        length = Fraction(source_frames(row["spot"]), 25) * Fraction(30000, 1001)
        if row["status"] == "placed":
            assert frame_of(row["start"]) == frame_of(start_of(number)) + aired
            aired += int(row["frames"])
            exact += length
            assert abs(aired - exact) <= Fraction(1, 2) and aired <= SLOT_FRAMES
        else:
            assert row["status"] == "not_fitting" and round(exact + length) > SLOT_FRAMES


server = start_server()
try:
    for number in range(BREAKS):
        plan = {"start": start_of(number), "slot_frames": SLOT_FRAMES, "spots": spot_ids(number)}
        call("PUT", f"/breaks/{number}", plan, expected=201)

    assert len(json.loads(timed("pack with the feed down", "POST", "/pack"))["unpacked"]) == BREAKS
    assert timed("download with every break failed", "GET", "/playout.csv").count("feed_down") == 50_000

    feed = FeedServer(("127.0.0.1", FEED_PORT), Feed)
    threading.Thread(target=feed.serve_forever, daemon=True).start()
    packed = timed("pack", "POST", "/pack")
    assert json.loads(packed)["unpacked"] == []

    server.kill()
    server.wait()
    server = start_server()
    assert timed("show", "GET", "") == packed

    rows = list(csv.DictReader(timed("download", "GET", "/playout.csv").splitlines()))
    assert len(rows) == BREAKS * SPOTS_PER_BREAK
    assert {row["status"] for row in rows} == {"placed", "not_fitting"}
    for number in range(BREAKS):
        check_break(number, rows[number * SPOTS_PER_BREAK : (number + 1) * SPOTS_PER_BREAK])

    server.terminate()
    assert server.wait(timeout=20) == 0
finally:
    server.kill()
