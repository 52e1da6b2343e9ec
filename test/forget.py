#!/usr/bin/env python3
# Has the built server forget 100,000 stays while cars come and go, and searches its real files.
# The test runner sets PROGRAM and PORT.
import atexit
import os
import pathlib
import socket
import subprocess
import time
from concurrent.futures import ThreadPoolExecutor
from datetime import datetime, timezone

PORT = int(os.environ["PORT"])
GUESTS = 100_000
PASSES = 2_500  # These take several batches too.
CONNECTIONS = 100
TOKENS = {f"{role.upper()}_TOKENS": f"{role}:{role}-0123456789abcdef"
          for role in ["camera", "office", "staff"]}


def check(actual, expected):
    if actual != expected:
        raise SystemExit(f"expected {expected!r:.300}, but got {actual!r:.300}")


def start():
    server = subprocess.Popen(
        [os.environ["PROGRAM"], "--listen", f"127.0.0.1:{PORT}", "--data", "data"],
        env={**os.environ, **TOKENS}, stdout=subprocess.PIPE, text=True)
    atexit.register(server.kill)
    check(server.stdout.readline(), f"listening on 127.0.0.1:{PORT}\n")
    return server


class Client:
    def __init__(self, role):
        self.socket = socket.create_connection(("127.0.0.1", PORT), 60)
        self.replies = self.socket.makefile("r")
        check(self.ask(f"HELLO {role} {role}-0123456789abcdef"), f"OK {role}")

    def ask_all(self, lines):
        self.socket.sendall("".join(f"{line}\n" for line in lines).encode())
        return [self.replies.readline().rstrip("\n") for _ in lines]

    def ask(self, line):
        return self.ask_all([line])[0]


def send_all(role, lines, expected):
    def work(first):
        check(set(Client(role).ask_all(lines[first::CONNECTIONS])), {expected})

    with ThreadPoolExecutor(CONNECTIONS) as pool:
        list(pool.map(work, range(CONNECTIONS)))


def on_disk(*texts):
    files = [path.read_bytes() for path in pathlib.Path("data").rglob("*") if path.is_file()]
    return [text for text in texts if any(text.encode() in contents for contents in files)]


def leave(camera, plate):
    began = time.monotonic()
    check(camera.ask(f"EXIT {plate}").split()[0], "OPEN")
    if time.monotonic() - began > 1:
        raise SystemExit("an exit took over a second")


server = start()
office, camera = Client("office"), Client("camera")
check(office.ask("RESERVE kept 1 2020-05-01T15:00:00Z 2999-01-01T11:00:00Z 0 TRUCK6"), "OK")
send_all("office", [f"RESERVE r{guest} 1 2020-05-01T15:00:00Z 2020-05-04T11:00:00Z 0 OLDCAR{guest}"
                    for guest in range(GUESTS)], "OK")
until = datetime.fromtimestamp(time.time() + 3600, timezone.utc).isoformat()
passes = [f"PASS p{guest} {until} any grandmother VISITOR{guest}" for guest in range(PASSES)]
send_all("staff", passes, "OK")
send_all("office", [f"REVOKE p{guest}" for guest in range(PASSES)], "OK")
last_event = 2 * PASSES
check(office.ask(f"ACK {last_event}"), "OK")
details = ["OLDCAR", "VISITOR", "grandmother", "TRUCK6"]
check(on_disk(*details), details)

with ThreadPoolExecutor(1) as background:
    forgetting = background.submit(office.ask, f"FORGET {datetime.now(timezone.utc).isoformat()}")
    while not forgetting.done():
        check(camera.ask("ENTER TRUCK6"), "OPEN reserved kept")
        leave(camera, "TRUCK6")
        last_event += 2
    check(forgetting.result(), "OK")

check(on_disk(*details), ["TRUCK6"])
check(camera.ask("ENTER TRUCK6"), "OPEN reserved kept")  # so the last exit has been saved
server.kill()
server.wait()

server = start()
send_all("camera", [f"ENTER OLDCAR{guest}" for guest in range(GUESTS)], "REFUSE no_reservation")
send_all("staff", passes, "ERR stale")
check(on_disk(*details), ["TRUCK6"])
check(Client("office").ask(f"EVENTS {last_event}"), "OK 1")  # Each reading added one event.
server.terminate()
check(server.wait(60), 0)
