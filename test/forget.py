#!/usr/bin/env python3
# Has the built server forget 100,000 stays while cars come and go, and searches its real files.
import pathlib
import time
from concurrent.futures import ThreadPoolExecutor
from datetime import datetime, timezone

from harness import Client, check, kill, start, stop, within

GUESTS = 100_000
PASSES = 2_500  # These take several batches too.
CONNECTIONS = 100


def send_all(role, lines, expected):
    def work(first):
        client, share = Client(role), lines[first::CONNECTIONS]
        client.send(*share)
        check({client.read() for _ in share}, {expected})

    with ThreadPoolExecutor(CONNECTIONS) as pool:
        list(pool.map(work, range(CONNECTIONS)))


def on_disk(*texts):
    files = [path.read_bytes() for path in pathlib.Path("data").rglob("*") if path.is_file()]
    return [text for text in texts if any(text.encode() in contents for contents in files)]


server = start()
office, camera = Client("office"), Client("camera")
check(office.ask("RESERVE kept 1 2020-05-01T15:00:00Z 2999-01-01T11:00:00Z 0 TRUCK6"), "OK")
send_all("office", [f"RESERVE r{guest} 1 2020-05-01T15:00:00Z 2020-05-04T11:00:00Z 0 OLDCAR{guest}"
                    for guest in range(GUESTS)], "OK")
until = datetime.fromtimestamp(time.time() + 3600, timezone.utc).isoformat()
passes = [f"PASS p{guest} {until} any grandmother VISITOR{guest}" for guest in range(PASSES)]
send_all("staff", passes, "OK")
send_all("office", [f"REVOKE p{guest}" for guest in range(PASSES)], "OK")
last_event = 2 * PASSES
check(office.ask(f"ACK {last_event}"), "OK")
details = ["OLDCAR", "VISITOR", "grandmother", "TRUCK6"]
check(on_disk(*details), details)

with ThreadPoolExecutor(1) as background:
    forgetting = background.submit(office.ask, f"FORGET {datetime.now(timezone.utc).isoformat()}")
    while not forgetting.done():
        check(camera.ask("ENTER TRUCK6"), "OPEN reserved kept")
        with within(1):
            check(camera.ask("EXIT TRUCK6").split()[0], "OPEN")
        last_event += 2
    check(forgetting.result(), "OK")

check(on_disk(*details), ["TRUCK6"])
check(camera.ask("ENTER TRUCK6"), "OPEN reserved kept")  # so the last exit has been saved
kill(server)

server = start()
send_all("camera", [f"ENTER OLDCAR{guest}" for guest in range(GUESTS)], "REFUSE no_reservation")
send_all("staff", passes, "ERR stale")
check(on_disk(*details), ["TRUCK6"])
check(Client("office").ask(f"EVENTS {last_event}"), "OK 1")  # Each reading added one event.
stop(server)
