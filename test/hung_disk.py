#!/usr/bin/env python3
# Has cameras use the built server while its disk hangs, and the office and staff crowd it. strace
# holds each write or sync until it's stopped. The test runner sets PROGRAM, PORT and SKIP_FILE.
import itertools
import os
import random
import resource
import shutil
import socket
import struct
import subprocess
import tempfile
import time
from contextlib import ExitStack, suppress

PORT = int(os.environ["PORT"])
STAY = "2020-01-01T15:00:00Z 2999-01-01T11:00:00Z 120"
TOKENS = {f"{role.upper()}_TOKENS": f"{role}:{role}-0123456789abcdef"
          for role in ["camera", "office", "staff"]}
MAX_SECONDS = 10  # A write hangs for ten minutes.
WRITES, SYNCS = "pwrite64", "fsync,fdatasync"


def skip(reason):
    with open(os.environ["SKIP_FILE"], "w") as file:
        file.write(reason)
    raise SystemExit(0)


class Client:
    def __init__(self, role, greeting=None):
        self.stream = socket.create_connection(("127.0.0.1", PORT), MAX_SECONDS).makefile("rw")
        self.ask(f"HELLO {role} {role}-0123456789abcdef", greeting or f"OK {role}")

    def send(self, line):
        self.line = line
        self.stream.write(line + "\n")
        self.stream.flush()

    def read(self):
        try:
            return self.stream.readline().rstrip("\n")
        except TimeoutError:
            raise SystemExit(f"{self.line!r} got no answer in {MAX_SECONDS} s")

    def expect(self, expected):
        reply = self.read()
        if reply != expected:
            raise SystemExit(f"{self.line!r} got {reply!r}, and not {expected!r}")

    def ask(self, line, expected):
        self.send(line)
        self.expect(expected)


def start(stack, files=1_024):
    server = stack.enter_context(subprocess.Popen(
        [os.environ["PROGRAM"], "--listen", f"127.0.0.1:{PORT}",
         "--data", tempfile.mkdtemp(dir=".")],
        env={**os.environ, **TOKENS}, stdout=subprocess.PIPE,
        preexec_fn=lambda: resource.setrlimit(resource.RLIMIT_NOFILE, (files, files))))
    stack.callback(server.kill)
    server.stdout.readline()
    return server


def hang(stack, server, calls):
    tracer = stack.enter_context(subprocess.Popen(
        ["strace", "-f", "-p", str(server.pid), "-o", os.devnull,
         "-e", f"trace={calls}", "-e", f"inject={calls}:delay_enter=600s"],
        stderr=subprocess.PIPE, text=True))
    stack.callback(tracer.terminate)
    if "attached" not in tracer.stderr.readline():
        skip("strace can't attach to the server here")


def dial(role, request):
    """Signs in and sends a request, unless it's turned away. It doesn't wait for the reply."""
    link = socket.create_connection(("127.0.0.1", PORT), MAX_SECONDS)
    with suppress(ConnectionError):
        link.sendall(f"HELLO {role} {role}-0123456789abcdef\n".encode())
        if link.recv(100).startswith(b"OK"):
            link.sendall(request.encode())
    return link


def within(seconds, act):
    began = time.monotonic()
    result = act()
    if time.monotonic() - began > seconds:
        raise SystemExit(f"a camera waited over {seconds} s")
    return result


def wait_until_office_is_let_in():
    deadline = time.monotonic() + MAX_SECONDS
    while time.monotonic() < deadline:
        with dial("office", "PING\n") as link, suppress(ConnectionError):
            if link.recv(100) == b"OK\n":
                return
        time.sleep(0.05)
    raise SystemExit("the office is still turned away")


if not shutil.which("strace"):
    skip("it needs strace")

with ExitStack() as running:
    server = start(running)
    camera, office, staff = Client("camera"), Client("office"), Client("staff")
    office.ask(f"RESERVE r1 1 {STAY} A1,B2", "OK")
    camera.ask("ENTER A1", "OPEN reserved r1")

    with ExitStack() as hung:
        hang(hung, server, WRITES)
        camera.ask("EXIT A1", "OPEN unsaved")

        # These two have to wait for the disk, but no car waits for them.
        office.send("CANCEL r2 1")
        staff.send("CLEAR Z9")
        time.sleep(0.2)
        camera.ask("ENTER B2", "REFUSE unavailable")
        camera.ask("CANCEL r1 2", "ERR forbidden")
        Client("camera").ask("EXIT C3", "OPEN unsaved")

    office.expect("OK")
    staff.expect("ERR not_inside")
    camera.ask("ENTER A1", "OPEN reserved r1")
    office.ask("EVENTS", "OK 4")
    events = [" ".join(office.read().split()[2:4]) for _ in range(4)]
    if events != ["entry A1", "exit A1", "exit C3", "entry A1"]:
        raise SystemExit(f"the office got {events}")

# The office keeps redialing, and each of its requests waits for the disk.
with ExitStack() as running:
    server = start(running)
    reserve = f"RESERVE r3 1 {STAY} Z9"
    with ExitStack() as hung:
        hang(hung, server, SYNCS)
        for _ in range(2_000):
            dial("office", reserve + "\n").close()
        camera = within(3, lambda: Client("camera"))
        within(1, lambda: camera.ask("EXIT E5", "OPEN unsaved"))

    wait_until_office_is_let_in()
    camera.ask("ENTER E5", "REFUSE no_reservation")  # so the exit has been saved
    office = Client("office")
    office.ask(reserve, "OK")
    office.ask("EVENTS", "OK 1")
    if (event := office.read().split())[2:] != ["exit", "E5", "-", "camera"]:
        raise SystemExit(f"the office got {event}")

# The office and staff have the share that README.md gives, and those beyond it are told why.
with ExitStack() as running:
    start(running)
    crowd = [Client("office" if number % 2 else "staff") for number in range(469)]
    for role in ["office", "staff"]:
        Client(role, "ERR unavailable").expect("")  # The connection is closed.
    crowd.pop().stream.close()
    wait_until_office_is_let_in()


def try_crowd(calls, leaves, requests):
    """Has the office and staff make more connections than there are slots, which is under 200."""
    with ExitStack() as running:
        server = start(running, files=256)
        Client("office").ask(f"RESERVE r1 1 {STAY} A1", "OK")
        with ExitStack() as crowded:
            if calls:
                hang(crowded, server, calls)
            for _ in range(300):
                link = crowded.enter_context(dial(*random.choice(requests)))
                with suppress(OSError):
                    leaves(link)

            cameras = [within(3, lambda: Client("camera")) for _ in range(20)]
            cameras[0].send("EXIT B2")
            reply = within(1, cameras[0].read)
            if reply != "OPEN unsaved" and (calls or reply != "OPEN recorded"):
                raise SystemExit(f"an exit got {reply!r}")

        wait_until_office_is_let_in()
        cameras[1].ask("ENTER A1", "OPEN reserved r1")


def reset(link):
    link.setsockopt(socket.SOL_SOCKET, socket.SO_LINGER, struct.pack("ii", 1, 0))
    link.close()


# Whatever the disk, the office and staff are doing, cameras sign in and cars leave.
WAYS_TO_LEAVE = {
    "hang up": socket.socket.close,
    "reset": reset,
    "stop sending": lambda link: link.shutdown(socket.SHUT_WR),
    "stay": lambda link: None,
}
REQUESTS = {
    "changes": [("office", f"RESERVE r2 1 {STAY} Z9\n"), ("office", "CANCEL r3 1\n"),
                ("office", "FORGET 2020-01-01T00:00:00Z\n"), ("office", "ACK 0\n"),
                ("staff", "CLEAR Z9\n"), ("staff", "REVOKE p1\n")],
    "little or nothing": [(role, request) for role in ["office", "staff"]
                          for request in ["", "INSI", "INSIDE\n", "PING\n"]],
}
random.seed(1)
for calls, way, sent in itertools.product([SYNCS, WRITES, None], WAYS_TO_LEAVE, REQUESTS):
    try:
        try_crowd(calls, WAYS_TO_LEAVE[way], REQUESTS[sent])
    except SystemExit as failure:
        if not failure.code:
            raise
        raise SystemExit(f"with {calls or 'nothing'} hung, and clients that send {sent} and {way}, "
                         f"{failure}")
