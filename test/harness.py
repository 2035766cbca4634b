"""What the scripts share: the built server, a real feed for it, and a client."""
import http.client
import json
import math
import os
import socketserver
import subprocess
import sys
import threading
import time

DAY = "/days/2027-03-02"
FRAMES_PER_DAY = 2_589_408
TOKEN = "a-token-for-traffic-staff"
PORT = int(os.environ["PORT"])
FEED_PORT = PORT + 1


class Feed(socketserver.StreamRequestHandler):
    def handle(self):
        for line in self.rfile:
            if line.startswith(b"GET "):
                spot = line.split()[1].removeprefix(b"/spots/").decode()
            elif line == b"\r\n":
                self.wfile.write(self.server.reply_for(spot))


class FeedServer(socketserver.ThreadingTCPServer):
    allow_reuse_address = daemon_threads = True
    request_queue_size = 128

    def handle_error(self, request, address):
        # The server hangs up on a call that it has given up on.
        if not isinstance(sys.exc_info()[1], ConnectionError):
            super().handle_error(request, address)


def frame_of(timecode):
    hours, minutes, seconds, frames = map(int, timecode.replace(";", ":").split(":"))
    assert minutes % 10 == 0 or seconds > 0 or frames >= 2, f"{timecode} is a dropped label"
    minutes += 60 * hours
    return (minutes * 60 + seconds) * 30 + frames - 2 * (minutes - minutes // 10)


def length_reply(frames):
    body = b'{"frames":%d}' % frames
    return b"HTTP/1.1 200 OK\r\ncontent-length: %d\r\n\r\n%s" % (len(body), body)


def start_feed(reply_for):
    feed = FeedServer(("127.0.0.1", FEED_PORT), Feed)
    feed.reply_for = reply_for
    threading.Thread(target=feed.serve_forever, daemon=True).start()


def start_server():
    settings = {"STAFF_TOKENS": f"ann:{TOKEN}", "INGEST_URL": f"http://127.0.0.1:{FEED_PORT}"}
    with open("server.log", "a") as log:
        process = subprocess.Popen(
            [os.environ["PROGRAM"]], env=os.environ | settings, stdout=subprocess.PIPE, stderr=log
        )
    assert process.stdout.readline().startswith(b"ready"), "the server didn't start"
    return process


def call(method, path, body=None, expected=200):
    connection = http.client.HTTPConnection("127.0.0.1", PORT, timeout=90)
    headers = {"authorization": f"Bearer {TOKEN}", "content-type": "application/json"}
    connection.request(method, DAY + path, body and json.dumps(body), headers)
    response = connection.getresponse()
    text = response.read().decode()
    connection.close()
    assert response.status == expected, f"{method} {path}: {response.status} {text[:200]}"
    return text


def timed(label, method, path, body=None, max_seconds=math.inf):
    began = time.monotonic()
    text = call(method, path, body)
    seconds = time.monotonic() - began
    print(f"{label}: {seconds:.2f} s, {len(text):,} bytes")
    assert seconds < max_seconds, f"{label} took too long"
    return text
