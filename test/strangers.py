#!/usr/bin/env python3
# Has a camera sign in and let a car out while strangers hold thousands of connections to the built
# server.
import resource
import threading
from contextlib import ExitStack, closing, suppress

from harness import Client, check, connect, fresh_server, hello, situation, within

MAX_SECONDS = 3  # A camera that has to wait for a stranger's timeout takes up to 10.
OPENINGS = {
    "nothing": b"",
    "half a line": b"HELLO cam",
    "a wrong token": b"HELLO camera guess\n",
    "a line with no end": b"X" * 3_000,
}

_, MAX_FILES = resource.getrlimit(resource.RLIMIT_NOFILE)
resource.setrlimit(resource.RLIMIT_NOFILE, (MAX_FILES, MAX_FILES))


def ask_promptly(client, line):
    with within(MAX_SECONDS):
        return client.ask(line)


def sign_in_camera(stack):
    camera = stack.enter_context(closing(Client()))
    check(ask_promptly(camera, hello("camera")), "OK camera")
    return camera


def start_trickling(stack, strangers):
    done = threading.Event()

    def trickle():
        while not done.wait(0.05):
            for stranger in strangers:
                with suppress(ConnectionError):
                    stranger.send(b"X")

    thread = threading.Thread(target=trickle)
    thread.start()
    stack.callback(thread.join)
    stack.callback(done.set)


def cars_leave_despite_strangers(count, server_files, sent, trickles=False):
    description = f"with {count} strangers who sent {sent}{' and went on' if trickles else ''}"
    with situation(description), fresh_server(server_files), ExitStack() as stack:
        early = sign_in_camera(stack)
        strangers = []
        for _ in range(count):
            with suppress(ConnectionError):  # The server may turn a stranger away.
                strangers.append(stack.enter_context(connect()))
                strangers[-1].sendall(OPENINGS[sent])
        if trickles:
            start_trickling(stack, strangers)

        late = sign_in_camera(stack)
        for camera in [early, late]:
            check(ask_promptly(camera, "EXIT A1")[:5], "OPEN ")


def a_stranger_is_answered_though_its_input_is_left_unread():
    with fresh_server(256):
        for _ in range(100):
            with closing(Client()) as stranger:
                check(ask_promptly(stranger, "EXIT " + "X" * 20_000), "OPEN unreadable")


# The server has room for this crowd.
if MAX_FILES < 16_384:
    print(f"This machine allows only {MAX_FILES} open files, so the large crowd is smaller.")
large_crowd = min(12_000, MAX_FILES * 3 // 4 - 100)
cars_leave_despite_strangers(large_crowd, min(MAX_FILES, 20_000), "nothing")

# It has under 200 slots for these.
for sent in OPENINGS:
    for trickles in [False, True]:
        cars_leave_despite_strangers(800, 256, sent, trickles)

a_stranger_is_answered_though_its_input_is_left_unread()
