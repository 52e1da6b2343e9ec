#!/usr/bin/env python3
# Has a camera sign in and let a car out while strangers hold thousands of connections to the built
# server. The test runner sets PROGRAM and PORT.
import os
import resource
import socket
import subprocess
import threading
import time
from contextlib import ExitStack, suppress

PORT = int(os.environ["PORT"])
TOKENS = {f"{role.upper()}_TOKENS": f"{role}:{role}-0123456789abcdef"
          for role in ["camera", "office", "staff"]}
MAX_SECONDS = 3  # A camera that has to wait for a stranger's timeout takes up to 10.
OPENINGS = {
    "nothing": b"",
    "half a line": b"HELLO cam",
    "a wrong token": b"HELLO camera guess\n",
    "a line with no end": b"X" * 3_000,
}

_, MAX_FILES = resource.getrlimit(resource.RLIMIT_NOFILE)
resource.setrlimit(resource.RLIMIT_NOFILE, (MAX_FILES, MAX_FILES))


def start(stack, server_files):
    server = stack.enter_context(subprocess.Popen(
        [os.environ["PROGRAM"], "--listen", f"127.0.0.1:{PORT}", "--data", "data"],
        env={**os.environ, **TOKENS}, stdout=subprocess.PIPE,
        preexec_fn=lambda: resource.setrlimit(resource.RLIMIT_NOFILE, (server_files,) * 2)))
    stack.callback(server.kill)
    server.stdout.readline()


def connect(stack):
    return stack.enter_context(socket.create_connection(("127.0.0.1", PORT), 60))


def ask(camera, line, expected, situation):
    began = time.monotonic()
    camera.sendall(line + b"\n")
    reply = camera.recv(100)
    seconds = time.monotonic() - began
    if not reply.startswith(expected) or seconds > MAX_SECONDS:
        raise SystemExit(f"{situation}, {line!r:.60} got {reply} after {seconds:.1f} s")


def start_trickling(stack, strangers):
    done = threading.Event()

    def trickle():
        while not done.wait(0.05):
            for stranger in strangers:
                with suppress(ConnectionError):
                    stranger.send(b"X")

    thread = threading.Thread(target=trickle)
    thread.start()
    stack.callback(thread.join)
    stack.callback(done.set)


def try_crowd(count, server_files, sent, trickles=False):
    situation = f"with {count} strangers who sent {sent}{' and went on' if trickles else ''}"
    with ExitStack() as stack:
        start(stack, server_files)
        early = connect(stack)
        ask(early, b"HELLO camera camera-0123456789abcdef", b"OK camera\n", situation)
        strangers = []
        for _ in range(count):
            with suppress(ConnectionError):  # The server may turn a stranger away.
                strangers.append(connect(stack))
                strangers[-1].sendall(OPENINGS[sent])
        if trickles:
            start_trickling(stack, strangers)

        late = connect(stack)
        ask(late, b"HELLO camera camera-0123456789abcdef", b"OK camera\n", situation)
        for camera in [early, late]:
            ask(camera, b"EXIT A1", b"OPEN ", situation)


# The server has room for this crowd.
if MAX_FILES < 16_384:
    print(f"This machine allows only {MAX_FILES} open files, so the large crowd is smaller.")
try_crowd(min(12_000, MAX_FILES * 3 // 4 - 100), min(MAX_FILES, 20_000), "nothing")

# It has under 200 slots for these.
for sent in OPENINGS:
    for trickles in [False, True]:
        try_crowd(800, 256, sent, trickles)

# A stranger still gets its answer if it's disconnected with input unread.
with ExitStack() as stack:
    start(stack, 256)
    for _ in range(100):
        with socket.create_connection(("127.0.0.1", PORT), 60) as stranger:
            ask(stranger, b"EXIT " + b"X" * 20_000, b"OPEN unreadable\n", "with no sign-in")
