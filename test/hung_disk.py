#!/usr/bin/env python3
# Has cameras use the built server while its disk hangs, and the office and staff crowd it. strace
# holds each write or sync until it's stopped.
import functools
import itertools
import os
import random
import shutil
import socket
import struct
import subprocess
import time
from contextlib import ExitStack, contextmanager, nullcontext, suppress

import harness
from harness import STAY, check, connect, fresh_server, hello, situation, skip, within

MAX_SECONDS = 10  # A write hangs for ten minutes.
WRITES, SYNCS = "pwrite64", "fsync,fdatasync"

Client = functools.partial(harness.Client, timeout=MAX_SECONDS)


# Helpers

@contextmanager
def hung(server, calls):
    with subprocess.Popen(
            ["strace", "-f", "-p", str(server.pid), "-o", os.devnull,
             "-e", f"trace={calls}", "-e", f"inject={calls}:delay_enter=600s"],
            stderr=subprocess.PIPE, text=True) as tracer:
        try:
            if "attached" not in tracer.stderr.readline():
                skip("strace can't attach to the server here")
            yield
        finally:
            tracer.terminate()


def dial(role, request):
    """Signs in and sends a request, unless it's turned away. It doesn't wait for the reply."""
    link = connect(MAX_SECONDS)
    with suppress(ConnectionError):
        link.sendall(f"{hello(role)}\n".encode())
        if link.recv(100).startswith(b"OK"):
            link.sendall(request.encode())
    return link


def reset(link):
    link.setsockopt(socket.SOL_SOCKET, socket.SO_LINGER, struct.pack("ii", 1, 0))
    link.close()


def sign_in_camera():
    with within(3):
        return Client("camera")


def wait_until_office_is_let_in():
    deadline = time.monotonic() + MAX_SECONDS
    while time.monotonic() < deadline:
        with dial("office", "PING\n") as link, suppress(ConnectionError):
            if link.recv(100) == b"OK\n":
                return
        time.sleep(0.05)
    raise AssertionError("the office is still turned away")


# Scenarios

def no_car_waits_for_a_hung_write():
    with fresh_server(max_files=1_024) as server:
        camera, office, staff = Client("camera"), Client("office"), Client("staff")
        check(office.ask(f"RESERVE r1 1 {STAY} A1,B2"), "OK")
        check(camera.ask("ENTER A1"), "OPEN reserved r1")

        with hung(server, WRITES):
            check(camera.ask("EXIT A1"), "OPEN unsaved")

            # These two have to wait for the disk, but no car waits for them.
            office.send("CANCEL r2 1")
            staff.send("CLEAR Z9")
            time.sleep(0.2)
            check(camera.ask("ENTER B2"), "REFUSE unavailable")
            check(camera.ask("CANCEL r1 2"), "ERR forbidden")
            check(Client("camera").ask("EXIT C3"), "OPEN unsaved")

        check(office.read(), "OK")
        check(staff.read(), "ERR not_inside")
        check(camera.ask("ENTER A1"), "OPEN reserved r1")
        check(office.ask("EVENTS"), "OK 4")
        check([" ".join(office.read().split()[2:4]) for _ in range(4)],
              ["entry A1", "exit A1", "exit C3", "entry A1"])


def a_car_leaves_while_the_office_redials_a_hung_gate():
    with fresh_server(max_files=1_024) as server:
        reserve = f"RESERVE r3 1 {STAY} Z9"
        with hung(server, SYNCS):
            for _ in range(2_000):
                dial("office", reserve + "\n").close()
            camera = sign_in_camera()
            with within(1):
                check(camera.ask("EXIT E5"), "OPEN unsaved")

        wait_until_office_is_let_in()
        check(camera.ask("ENTER E5"), "REFUSE no_reservation")  # so the exit has been saved
        office = Client("office")
        check(office.ask(reserve), "OK")
        check(office.ask("EVENTS"), "OK 1")
        check(office.read().split()[2:], ["exit", "E5", "-", "camera"])


def the_office_and_staff_are_turned_away_beyond_their_share():
    share = 469  # README.md gives this.
    with fresh_server(max_files=1_024):
        crowd = [Client("office" if number % 2 else "staff") for number in range(share)]
        for role in ["office", "staff"]:
            extra = Client()
            check(extra.ask(hello(role)), "ERR unavailable")
            check(extra.read(), None)
        crowd.pop().close()
        wait_until_office_is_let_in()


WAYS_TO_LEAVE = {
    "hang up": socket.socket.close,
    "reset": reset,
    "stop sending": lambda link: link.shutdown(socket.SHUT_WR),
    "stay": lambda link: None,
}
REQUESTS = {
    "changes": [("office", f"RESERVE r2 1 {STAY} Z9\n"), ("office", "CANCEL r3 1\n"),
                ("office", "FORGET 2020-01-01T00:00:00Z\n"), ("office", "ACK 0\n"),
                ("staff", "CLEAR Z9\n"), ("staff", "REVOKE p1\n")],
    "little or nothing": [(role, request) for role in ["office", "staff"]
                          for request in ["", "INSI", "INSIDE\n", "PING\n"]],
}


def cars_leave_despite_a_crowd(calls, way, sent):
    """Has the office and staff make more connections than there are slots, which is under 200."""
    description = f"with {calls or 'nothing'} hung, and clients that send {sent} and {way}"
    with situation(description), fresh_server(max_files=256) as server:
        check(Client("office").ask(f"RESERVE r1 1 {STAY} A1"), "OK")
        with hung(server, calls) if calls else nullcontext(), ExitStack() as crowd:
            for _ in range(300):
                link = crowd.enter_context(dial(*random.choice(REQUESTS[sent])))
                with suppress(OSError):
                    WAYS_TO_LEAVE[way](link)

            cameras = [sign_in_camera() for _ in range(20)]
            with within(1):
                reply = cameras[0].ask("EXIT B2")
            if calls or reply != "OPEN recorded":
                check(reply, "OPEN unsaved")

        wait_until_office_is_let_in()
        check(cameras[1].ask("ENTER A1"), "OPEN reserved r1")


if not shutil.which("strace"):
    skip("it needs strace")

no_car_waits_for_a_hung_write()
a_car_leaves_while_the_office_redials_a_hung_gate()
the_office_and_staff_are_turned_away_beyond_their_share()
random.seed(1)
for variation in itertools.product([SYNCS, WRITES, None], WAYS_TO_LEAVE, REQUESTS):
    cars_leave_despite_a_crowd(*variation)
