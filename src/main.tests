// These tests run the real main on a simulated network, disk and clock.
import time
import server/scenarios {
  checkpoint, close, kill, move_clock, send_sigterm, set_disk_fault, start, wait, write_bytes,
}
import ./scenes/helpers {
  begin_at, clients, current_stay, cut_power_and_restart, evening, forget, is_on_disk, issue,
  last_month, list, reconnect, reserve, send, set_clock, settings, sign_in, this_morning, today,
  untimed, untimed_events, whole_day, with_server,
}

with scenarios

// ## Connections

test "a client that doesn't sign in is disconnected, and its later lines aren't run" {
  (first_line, expected) = each(
    ("PING", "ERR hello_first\n"),
    ("HELLO office guess", "ERR bad_token\n"),
    ("HELLO office north-0123456789abcdef", "ERR bad_token\n"),
  )
  with_server(() => {
    reply = write_bytes("stranger", "{first_line}\nRESERVE r1 9 {current_stay} 0 A1\n", 1s)
    expect reply.bytes() == expected
    expect reply.is_closed()
    expect send("office", "RESERVE r1 1 {current_stay} 0 B2") == "OK"
  })
}

test "a stranger doesn't keep its connection by saying nothing, or by never ending its line" {
  (sent, expected, timeout) = each(("", "", 11s), ("X".repeat(3_000), "ERR too_long\n", 1s))
  with_server(() => {
    reply = write_bytes("stranger", sent, timeout)
    expect reply.bytes() == expected
    expect reply.is_closed()
  })
}

test "a token only signs in for its own role" {
  role = each("camera", "office", "staff")
  (own_role, name) = each(clients)
  with_server(() => {
    expect send("stranger", "HELLO {role} {name}-0123456789abcdef")
      == if role == own_role { "OK {name}" } else { "ERR bad_token" }
  })
}

test "a camera stays connected through bad lines and a quiet night" {
  with_server(() => {
    expect send("north", "WHAT") == "ERR unknown_command"
    expect send("north", "X".repeat(5_000)) == "ERR too_long"
    wait(12h)
    expect send("north", "ping\r") == "OK"
  })
}

test "an entry with bytes that aren't UTF-8 is refused" {
  with_server(() => {
    reserve("M1")
    expect send("north", concat(["ENTER M", [0xdc], "1"])) == "REFUSE unreadable"
  })
}

test "a car leaves though its line has a byte-order mark or a no-break space" {
  line = each("\u{feff}EXIT A1", "EXIT\u{a0}A1")
  with_server(() => {
    expect send("lane", "\u{feff}HELLO camera south-0123456789abcdef") == "OK south"
    expect send("lane", line) == "OPEN recorded"
    expect untimed_events() == ["1 exit A1 - south"]

    reserve("A1")
    expect send("north", "ENTER A1") == "OPEN reserved r1"
    expect send("lane", line) == "OPEN recorded"
    expect list("ranger", "INSIDE").is_empty()
  })
}

test "half a line from a link that dropped isn't run" {
  with_server(() => {
    _ = write_bytes("office", "RESERVE r1 1 {current_stay} 0 A1", 1s)
    reconnect()
    expect send("office", "RESERVE r1 1 {current_stay} 0 A123") == "OK"
  })
}

// test/hung_disk.py does this 2,000 times, on the built server.
test "a camera signs in and lets a car out while the office redials a stalled gate" {
  with_server(() => {
    line = "RESERVE r1 1 {current_stay} 0 Z9"
    set_disk_fault(:slow(1m))
    for _ in 0..20 {
      sign_in("redial", "office", "office")
      expect write_bytes("redial", "{line}\n", 10ms).bytes().is_empty()
      close("redial")
    }

    close("south")
    expect write_bytes("south", "HELLO camera south-0123456789abcdef\n", 3s).bytes() == "OK south\n"
    expect write_bytes("south", "EXIT E5\n", 1s).bytes() == "OPEN unsaved\n"
    set_disk_fault(:ok)
    wait(1m)
    expect send("office", line) == "OK"
    expect untimed_events() == ["1 exit E5 - south"]
  })
}

// ## Reservations

test "only the office changes reservations" {
  with_server(() => {
    command = each("RESERVE r1 1 {current_stay} 0 A1", "CANCEL r1 1")
    expect send(each("north", "ranger"), command) == "ERR forbidden"
  })
}

test "a reservation can be sent again, but not replaced by an older one, even after a power cut" {
  with_server(() => {
    expect send("office", "RESERVE r1 2 {current_stay} 0 A1") == "OK"
    cut_power_and_restart()
    expect send("office", "RESERVE r1 {each(1, 2)} {current_stay} 0 B2") == "ERR stale"
    expect send("office", "RESERVE r1 2 {current_stay} 0 A1") == "OK"
    expect send("office", "RESERVE r1 3 {current_stay} 0 B2") == "OK"
  })
}

test "a cancellation stands, even if it overtakes the reservation" {
  was_reserved = each(true, false)
  with_server(() => {
    if was_reserved {
      expect send("office", "RESERVE r1 1 {current_stay} 0 A1") == "OK"
    }

    expect send("office", "CANCEL r1 2") == "OK"
    cut_power_and_restart()
    expect send("office", "RESERVE r1 1 {current_stay} 0 A1") == "ERR stale"
    expect send("north", "ENTER A1") == "REFUSE no_reservation"

    expect send("office", "RESERVE r1 3 {current_stay} 0 A1") == "OK"
    expect send("office", "CANCEL r1 2") == "ERR stale"
    expect send("north", "ENTER A1") == "OPEN reserved r1"
  })
}

test "when commands overlap, each gets its own answer, and the higher revision stands" {
  with_server(() => {
    sign_in("redial", "office", "office")
    (older, newer, cleared) = simulate(
      only: [],
      () => tasks.all(
        () => send("office", "RESERVE r1 1 {current_stay} 0 A1"),
        () => send("redial", "CANCEL r1 2"),
        () => send("ranger", "CLEAR A1"),
      ),
    )

    expect older is "OK" | "ERR stale"
    expect newer == "OK" and cleared == "ERR not_inside"
    expect send("north", "ENTER A1") == "REFUSE no_reservation"
  })
}

test "a plate that's taken off a reservation no longer gets in" {
  with_server(() => {
    expect send("office", "RESERVE r1 1 {current_stay} 0 A1,B2") == "OK"
    expect send("office", "RESERVE r1 2 {current_stay} 0 B2") == "OK"
    expect send("north", "ENTER A1") == "REFUSE no_reservation"
    expect send("north", "ENTER B2") == "OPEN reserved r1"
  })
}

// ## The entrance

test "a guest gets in once the early window opens, whether or not the office is connected" {
  is_office_connected = each(true, false)
  with_server(() => {
    expect send("office", "RESERVE r1 1 {today("15:00:00")} 2027-06-05T11:00:00Z 120 ABC-123")
      == "OK"
    cut_power_and_restart()
    if not is_office_connected { close("office") }

    move_clock(3h + 59m)
    expect send("north", "ENTER abc 123") == "REFUSE too_early {today("13:00:00")}"
    move_clock(1m)
    expect send("north", "ENTER abc 123") == "OPEN reserved r1"
  })
}

test "a guest gets in with a plate in another script, or with a typeset hyphen or dot" {
  (booked, seen) = each(
    ("बा २ च १२३४", "बा२च१२३४"),
    ("กข 1234 กรุงเทพ", "กข1234กรุงเทพ"),
    ("品川 500 さ ・・12", "品川500さ12"),
    ("AB\u{2011}123", "AB123"),
    ("AB–123", "AB 123"),
    ("AB•123", "AB-123"),
  )
  with_server(() => {
    reserve("A1,{booked}")
    expect send("north", "ENTER {seen}") == "OPEN reserved r1"
  })
}

test "a guest gets in and out with a plate that has symbols" {
  with_server(() => {
    expect send("office", "RESERVE r2 1 {current_stay} 0 RV9,M&M,I♥NY") == "OK"
    for seen in ["RV9", "m&m", "I NY"] {
      expect send("north", "ENTER {seen}") == "OPEN reserved r2"
    }

    expect untimed(list("ranger", "INSIDE")) == ["INY r2 north", "MM r2 north", "RV9 r2 north"]
    expect send("north", "ENTER MM") == "REFUSE already_inside"
    for seen in ["A?1", "A*1", "A,1", "&♥"] {
      expect send("north", "ENTER {seen}") == "REFUSE unreadable"
    }

    expect untimed(list("ranger", "INSIDE M&M")) == ["RV9 r2 north"]
    expect send("south", "EXIT I❤\u{fe0f}NY") == "OPEN recorded"
    expect send("ranger", "CLEAR M+M") == "OK"
    expect untimed(list("ranger", "INSIDE")) == ["RV9 r2 north"]
  })
}

test "a guest gets in with a plate of up to 96 bytes, and a longer one is rejected with the rest" {
  with_server(() => {
    long: List<Text> = ["ঢাকা মেট্রো-গ ১২-৩৪৫৬", "1กข 1234 กรุงเทพมหานคร", "A".repeat(96)]
    expect send("office", "RESERVE r3 1 {current_stay} 0 {long.join(",")}") == "OK"
    for seen in long { expect send("north", "ENTER {seen}") == "OPEN reserved r3" }

    expect send("office", "RESERVE r4 1 {current_stay} 0 D4,{"A".repeat(97)}") == "ERR bad_plate"
    expect send("north", "ENTER D4") == "REFUSE no_reservation"
  })
}

test "any other car is refused, with the reason" {
  with_server(() => {
    expect send("office", "RESERVE r1 1 2027-05-05T15:00:00Z 2027-05-08T11:00:00Z 0 A1") == "OK"
    expect send("north", "ENTER A1") == "REFUSE stay_over"
    expect send("north", "ENTER B2") == "REFUSE no_reservation"
    expect send("north", "ENTER A?") == "REFUSE unreadable"
    expect send("north", "ENTER") == "REFUSE unreadable"
  })
}

test "a plate doesn't enter again until it has left, even after a power cut" {
  with_server(() => {
    reserve("A1,B2")
    expect send("north", "ENTER A1") == "OPEN reserved r1"
    cut_power_and_restart()
    expect send(each("north", "south"), "ENTER a-1") == "REFUSE already_inside"
    expect send("north", "ENTER B2") == "OPEN reserved r1"

    expect send("south", "EXIT A1") == "OPEN recorded"
    cut_power_and_restart()
    expect send("north", "ENTER A1") == "OPEN reserved r1"
  })
}

test "a camera that lost its answer in a restart gets it by sending the same tag" {
  with_server(() => {
    reserve("A1")
    expect send("north", "ENTER A1 #17") == "OPEN reserved r1"
    cut_power_and_restart()
    expect send("north", "ENTER A1 #17") == "OPEN repeat r1"
    expect send("north", "ENTER A1 #18") == "REFUSE already_inside"
    expect untimed_events() == ["1 entry A1 r1 north"]
  })
}

test "when two cameras see a plate at once, only one admits it" {
  with_server(() => {
    reserve("A1")
    replies =
      simulate(only: [], () => tasks.map(["north", "south"], name => send(name, "ENTER A1")))
    expect replies.sorted() == ["OPEN reserved r1", "REFUSE already_inside"]
  })
}

test "when two cameras see different plates at once, each gets the answer for its own" {
  with_server(() => {
    reserve("A1")
    (guest, stranger) = simulate(
      only: [],
      () => tasks.all(() => send("north", "ENTER A1"), () => send("south", "ENTER B2")),
    )
    expect guest == "OPEN reserved r1" and stranger == "REFUSE no_reservation"
  })
}

test "an answer that comes too late isn't given to the camera's next car" {
  with_server(() => {
    reserve("A1")
    set_disk_fault(:slow(3s))
    expect send("north", "ENTER A1") == "REFUSE unavailable"
    set_disk_fault(:ok)
    expect send("north", "ENTER B2") == "REFUSE no_reservation"
  })
}

test "the entrance stays shut while the disk has failed, and the guest gets in afterward" {
  with_server(() => {
    reserve("A1")
    set_disk_fault(each(:full, :error, :slow(1m)))
    expect send("north", "ENTER A1") == "REFUSE unavailable"
    expect send("south", "ENTER A1") == "REFUSE unavailable"

    set_disk_fault(:ok)
    wait(2m)
    expect send("north", "ENTER A1") == "OPEN reserved r1"
  })
}

test "an entry that was refused when its sync failed doesn't turn up after a restart" {
  has_recovered = each(true, false)
  with_server(() => {
    reserve("A1")
    set_disk_fault(:error)
    expect send("north", "ENTER A1") == "REFUSE unavailable"
    if has_recovered {
      set_disk_fault(:ok)
      wait(1m)
    }

    kill()  // Unlike a power cut, this keeps what wasn't synced.
    set_disk_fault(:ok)
    start([])
    reconnect()
    expect send("north", "ENTER A1") == "OPEN reserved r1"
  })
}

// ## The exit

test "a car leaves though its reservation was canceled, or it never had one" {
  with_server(() => {
    reserve("A1")
    expect send("north", "ENTER A1") == "OPEN reserved r1"
    expect send("office", "CANCEL r1 2") == "OK"
    expect send("north", "EXIT {each("A1", "B2")}") == "OPEN recorded"
  })
}

test "a car leaves though its plate is unreadable" {
  plate = each(concat([""]), concat(["???"]), [0xff, 0], concat(["X".repeat(5_000)]))
  with_server(() => {
    expect write_bytes("north", concat([" exit ", plate, "\n"]), 1s).bytes() == "OPEN unreadable\n"
    expect send("north", "PING") == "OK"
  })
}

test "anyone's EXIT gets OPEN, but only a camera's is recorded" {
  with_server(() => {
    reserve("A1")
    expect send("north", "ENTER A1") == "OPEN reserved r1"
    expect send(each("stranger", "office", "ranger"), "EXIT A1") == "OPEN not_a_camera"
    expect send("north", "ENTER A1") == "REFUSE already_inside"
  })
}

test "cars leave promptly though the disk has failed, and that's saved once it recovers" {
  with_server(() => {
    reserve("A1,B2")
    for plate in ["A1", "B2"] { expect send("north", "ENTER {plate}") == "OPEN reserved r1" }
    set_disk_fault(each(:full, :error, :slow(1m)))
    for plate in ["A1", "B2"] {
      expect write_bytes("north", "EXIT {plate}\n", 1s).bytes() == "OPEN unsaved\n"
    }

    set_disk_fault(:ok)
    wait(2m)
    cut_power_and_restart()
    for plate in ["A1", "B2"] { expect send("north", "ENTER {plate}") == "OPEN reserved r1" }
  })
}

fn main_with_room_for_two() -> u8 {
  run_gate(backlog.new(max_jobs: 2)) catch _ { return 1 }
  0
}

test "with the backlog full, cars still leave, none enters, and what was waiting is saved in order" {
  fault = each<scenarios.DiskFault>(:full, :error, :slow(1m))
  scenarios.run(main_with_room_for_two, settings: settings, () => {
    begin_at(this_morning)
    reserve("A1,B2,C3,D4,E5")
    inside = ["A1", "B2", "C3", "D4"]
    for plate in inside { expect send("north", "ENTER {plate}") == "OPEN reserved r1" }
    expect send("office", "ACK 4") == "OK"

    // The recorder holds the first exit, and the next two fill the backlog.
    set_disk_fault(fault)
    for plate in inside {
      expect write_bytes("south", "EXIT {plate}\n", 1s).bytes() == "OPEN unsaved\n"
    }

    expect write_bytes("north", "ENTER E5\n", 1s).bytes() == "REFUSE unavailable\n"

    set_disk_fault(:ok)
    wait(2m)
    expect untimed_events() == ["5 exit A1 r1 south", "6 exit B2 r1 south", "7 exit C3 r1 south"]
    expect untimed(list("ranger", "INSIDE")) == ["D4 r1 north"]
    expect send("south", "EXIT D4") == "OPEN recorded"
    expect send("north", "ENTER E5") == "OPEN reserved r1"
  })
}

test "entries that were refused while the disk was out leave room in the backlog for an exit" {
  fault = each<scenarios.DiskFault>(:full, :error, :slow(1m))
  scenarios.run(main_with_room_for_two, settings: settings, () => {
    begin_at(this_morning)
    reserve("A1,B2,C3")
    for plate in ["A1", "B2"] { expect send("north", "ENTER {plate}") == "OPEN reserved r1" }

    set_disk_fault(fault)
    expect send("south", "EXIT A1") == "OPEN unsaved"
    for _ in 0..3 { expect send("north", "ENTER C3") == "REFUSE unavailable" }
    expect send("south", "EXIT B2") == "OPEN unsaved"

    set_disk_fault(:ok)
    wait(2m)
    expect untimed_events()[2..] == ["3 exit A1 r1 south", "4 exit B2 r1 south"]
  })
}

test "a shutdown saves the exits that are waiting for a slow disk" {
  with_server(() => {
    reserve("A1,B2")
    for plate in ["A1", "B2"] { expect send("north", "ENTER {plate}") == "OPEN reserved r1" }
    set_disk_fault(:slow(1s))
    for plate in ["A1", "B2"] { expect send("north", "EXIT {plate}") == "OPEN unsaved" }
    since = checkpoint()
    send_sigterm()
    expect since.exit_codes() == [0]

    set_disk_fault(:ok)
    start([])
    reconnect()
    for plate in ["A1", "B2"] { expect send("north", "ENTER {plate}") == "OPEN reserved r1" }
  })
}

test "an exit that's answered as a shutdown begins is saved" {
  with_server(() => {
    since = checkpoint()
    (reply, _) = simulate(only: [], () => tasks.all(() => send("south", "EXIT A1"), send_sigterm))
    expect since.exit_codes() == [0]

    start([])
    reconnect()
    expect untimed_events() == if reply == "" { [] } else { ["1 exit A1 - south"] }
  })
}

test "a shutdown doesn't hang on a full disk, and the camera can send its lost exit again" {
  with_server(() => {
    reserve("A1")
    expect send("north", "ENTER A1") == "OPEN reserved r1"
    set_disk_fault(:full)
    expect send("south", "EXIT A1 #1") == "OPEN unsaved"
    since = checkpoint()
    send_sigterm()
    expect since.exit_codes() == [0]

    set_disk_fault(:ok)
    start([])
    reconnect()
    expect send("north", "ENTER A1") == "REFUSE already_inside"
    expect send("south", "EXIT A1 #1") == "OPEN recorded"
    expect untimed_events() == ["1 entry A1 r1 north", "2 exit A1 r1 south"]
  })
}

// ## Events

test "the office collects what it missed, and can ask again until it acknowledges that" {
  with_server(() => {
    reserve("A1")
    close("office")
    expect send("north", "ENTER A1") == "OPEN reserved r1"
    expect send("north", "ENTER B2") == "REFUSE no_reservation"
    move_clock(1h)
    for plate in ["A1", "B2"] { expect send("south", "EXIT {plate}") == "OPEN recorded" }
    sign_in("office", "office", "office")

    missed: List<Text> = ["1 entry A1 r1 north", "2 exit A1 r1 south", "3 exit B2 - south"]
    expect untimed_events() == missed
    expect list("office", "EVENTS 2") is [last] and last.starts_with("3 2027-06-02T10:00:0")
    cut_power_and_restart()
    expect untimed_events() == missed

    expect send("office", "ACK 2") == "OK"
    expect untimed_events() == ["3 exit B2 - south"]
    expect send("office", "ACK 3") == "OK"
    cut_power_and_restart()
    expect send("north", "ENTER A1") == "OPEN reserved r1"
    expect untimed_events() == ["4 entry A1 r1 north"]
  })
}

test "only the office collects events, and it can't skip those that are still to come" {
  with_server(() => {
    expect send(each("north", "ranger"), each("EVENTS", "ACK 0")) == "ERR forbidden"
    for command in ["EVENTS 1", "ACK 1"] { expect send("office", command) == "ERR no_such_event" }
  })
}

test "the office is told of an entry that was saved after the gate had refused it" {
  with_server(() => {
    reserve("A1")
    set_disk_fault(:slow(3s))
    expect send("north", "ENTER A1") == "REFUSE unavailable"
    wait(10s)
    expect untimed_events() == ["1 entry A1 r1 north", "2 withdrawn A1 r1 north"]
  })
}

test "an entry that's withdrawn doesn't take the next camera's entry with it" {
  with_server(() => {
    reserve("A1")
    set_disk_fault(:slow(3s))
    expect send("north", "ENTER A1") == "REFUSE unavailable"
    set_disk_fault(:ok)
    expect send("south", "ENTER A1") == "OPEN reserved r1"
    wait(10s)
    expect untimed_events()
      == ["1 entry A1 r1 north", "2 withdrawn A1 r1 north", "3 entry A1 r1 south"]
    expect send("north", "ENTER A1") == "REFUSE already_inside"
  })
}

// ## Staff

test "staff see who is inside and correct a missed exit, and the office is told who did" {
  with_server(() => {
    reserve("A1,B2")
    for plate in ["B2", "A1"] { expect send("north", "ENTER {plate}") == "OPEN reserved r1" }
    expect untimed(list(each("ranger", "office"), "INSIDE")) == ["A1 r1 north", "B2 r1 north"]
    expect untimed(list("ranger", "INSIDE A1")) == ["B2 r1 north"]

    expect send("ranger", "CLEAR a 1") == "OK"
    cut_power_and_restart()
    expect send("ranger", "CLEAR A1") == "ERR not_inside"
    expect send("north", "ENTER A1") == "OPEN reserved r1"
    expect send("north", "ENTER B2") == "REFUSE already_inside"
    expect untimed_events()[2..] == ["3 cleared A1 r1 ranger", "4 entry A1 r1 north"]
  })
}

test "staff can clear a plate as it's listed" {
  with_server(() => {
    reserve("Nº 1")
    expect send("north", "ENTER Nº 1") == "OPEN reserved r1"
    listed = untimed(list("ranger", "INSIDE"))[0].cut(' ').0
    expect send("ranger", "CLEAR {listed}") == "OK"
  })
}

test "only staff clear a plate, and only a camera admits one" {
  with_server(() => {
    reserve("A1")
    for name in ["office", "ranger"] { expect send(name, "ENTER A1") == "ERR forbidden" }
    expect send("north", "ENTER A1") == "OPEN reserved r1"
    for name in ["office", "north"] { expect send(name, "CLEAR A1") == "ERR forbidden" }
    expect send("north", "INSIDE") == "ERR forbidden"
  })
}

// ## The clock

test "with the clock set back, a plate is still inside, leaves, and has its events in order" {
  with_server(() => {
    reserve("A1")
    expect send("north", "ENTER A1 #1") == "OPEN reserved r1"
    step = each(-10s, -2h, -24h * 3_650)
    move_clock(step)
    if each(true, false) { cut_power_and_restart() }
    expect send("north", "ENTER A1") == "REFUSE already_inside"
    expect send("north", "ENTER A1 #1")
      == if step == -10s { "OPEN repeat r1" } else { "REFUSE already_inside" }

    expect send("south", "EXIT A1") == "OPEN recorded"
    expect untimed_events() == ["1 entry A1 r1 north", "2 exit A1 r1 south"]
  })
}

test "a guest whose answer was lost gets in, though the clock has stepped back since" {
  with_server(() => {
    reserve("A1")
    expect send("north", "ENTER A1 #1") == "OPEN reserved r1"
    cut_power_and_restart()
    move_clock(-30s)
    expect send("north", "ENTER A1 #1") == "OPEN repeat r1"
  })
}

test "a resent exit doesn't end the next visit, though the clock has stepped back since" {
  with_server(() => {
    reserve("A1")
    expect send("south", "EXIT A1 #1") == "OPEN recorded"
    move_clock(-30s)
    expect send("north", "ENTER A1") == "OPEN reserved r1"
    expect send("south", "EXIT A1 #1") == "OPEN recorded"
    expect send("north", "ENTER A1") == "REFUSE already_inside"
  })
}

test "a window that had opened is shut while the clock is set back before it" {
  with_server(() => {
    reserve("A1,B2")
    expect send("north", "ENTER A1") == "OPEN reserved r1"
    move_clock(-2h)
    expect send("north", "ENTER B2") == "REFUSE too_early {today("08:00:00")}"
    move_clock(1h)
    expect send("north", "ENTER B2") == "OPEN reserved r1"
  })
}

test "an exit under a fast clock doesn't hide the next one, once the clock is put right" {
  with_server(() => {
    reserve("A1")
    move_clock(1h)
    expect send("south", "EXIT A1 #1") == "OPEN recorded"
    move_clock(-1h)
    expect send("north", "ENTER A1") == "OPEN reserved r1"
    for _ in 0..2 { expect send("south", "EXIT A1 #1") == "OPEN recorded" }
    expect untimed_events() == ["1 exit A1 - south", "2 entry A1 r1 north", "3 exit A1 r1 south"]
  })
}

test "setting the clock back doesn't keep a car waiting for a stalled disk" {
  with_server(() => {
    set_disk_fault(:slow(1m))
    expect write_bytes("south", "EXIT A1\n", 100ms).bytes().is_empty()
    move_clock(-1h)
    expect write_bytes("south", "", 1s).bytes() == "OPEN unsaved\n"
  })
}

// ## Times that cameras and staff give

fn with_guests_all_day(scenario: fn()) {
  with_server(() => {
    expect send("office", "RESERVE r1 1 {whole_day} 0 A1,B2,C3") == "OK"
    scenario()
  })
}

fn enter_at(time_of_day: Str, plate: Str) {
  set_clock(today(time_of_day))
  expect send("north", "ENTER {plate}") == "OPEN reserved r1"
}

test "a day of late exits" {
  with_guests_all_day(() => {
    // An exit from an earlier visit changes nothing.
    enter_at("09:00:00", "A1")
    set_clock(today("10:00:00"))
    expect send("ranger", "CLEAR A1") == "OK"
    enter_at("10:01:00", "A1")
    set_clock(today("10:30:00"))
    expect send("south", "EXIT A1 #7 @{today("09:30:00")}") == "OPEN late"
    cut_power_and_restart()
    expect send("south", "EXIT A1 #7 @{today("09:30:00")}") == "OPEN late"
    expect list("ranger", "INSIDE") == ["A1 {today("10:01:00")} r1 north"]
    expect send("north", "ENTER A1") == "REFUSE already_inside"
    expect untimed_events()
      == ["1 entry A1 r1 north", "2 cleared A1 r1 ranger", "3 entry A1 r1 north"]

    // One from this visit ends it, at the camera's time.
    set_clock(today("11:00:00"))
    expect send("south", "EXIT A1 @2027-06-02T03:45:00-07:00 #8") == "OPEN recorded"
    expect list("ranger", "INSIDE").is_empty()
    expect list("office", "EVENTS 3") == ["4 {today("10:45:00")} exit A1 r1 south"]

    // Only whole seconds count.
    enter_at("11:10:00.7", "B2")
    set_clock(today("11:20:00"))
    expect send("south", "EXIT B2 @{today("11:09:59")}") == "OPEN late"
    expect send("south", "EXIT B2 @{today("11:10:00")}") == "OPEN recorded"
    expect list("ranger", "INSIDE").is_empty()

    // Repeats go by the exits' own times.
    set_clock(today("12:00:00"))
    expect send("south", "EXIT X9 @{today("08:00:00")}") == "OPEN recorded"
    expect send("south", "EXIT Y9") == "OPEN recorded"
    expect send("south", "EXIT X9 @{today("08:00:03")}") == "OPEN recorded"
    expect send("south", "EXIT X9 @{today("09:00:00")}") == "OPEN recorded"
    expect list("office", "EVENTS 6") == [
      "7 {today("08:00:00")} exit X9 - south",
      "8 {today("12:00:00")} exit Y9 - south",
      "9 {today("09:00:00")} exit X9 - south",
    ]

    // A time that's malformed or in the future counts as not given.
    enter_at("12:10:00", "C3")
    set_clock(today("12:20:00"))
    expect send("south", "EXIT C3 @soon") == "OPEN recorded"
    expect list("office", "EVENTS 10") == ["11 {today("12:20:00")} exit C3 r1 south"]
    enter_at("12:30:00", "C3")
    set_clock(today("12:40:00"))
    expect send("south", "EXIT C3 @2099-01-01T00:00:00Z") == "OPEN recorded"
    expect list("office", "EVENTS 12") == ["13 {today("12:40:00")} exit C3 r1 south"]
    expect send("north", "ENTER C3 @{today("12:40:00")}") == "REFUSE unreadable"
  })
}

test "a camera that sends all its late exits again has each recorded once" {
  with_guests_all_day(() => {
    set_clock(today("12:00:00"))
    for _ in 0..2 {
      for given in ["@{today("08:00:00")}", "", "@{today("09:00:00")}"] {
        expect send("south", "EXIT X9 {given}") == "OPEN recorded"
      }

      cut_power_and_restart()
    }

    expect list("office", "EVENTS").size == 3
  })
}

test "an exit that waits for the disk is judged by its time, as that stood when it arrived" {
  with_guests_all_day(() => {
    for plate in ["A1", "B2", "C3"] { enter_at("10:00:00", plate) }
    set_clock(today("11:00:00"))
    set_disk_fault(each(:full, :error, :slow(1m)))
    for (plate, at) in [("C3", "11:00:30"), ("A1", "09:59:59"), ("B2", "10:30:00")] {
      expect write_bytes("south", "EXIT {plate} @{today(at)}\n", 1s).bytes() == "OPEN unsaved\n"
    }

    wait(40s)
    set_disk_fault(:ok)
    wait(2m)
    cut_power_and_restart()
    expect untimed(list("ranger", "INSIDE")) == ["A1 r1 north"]
    expect list("office", "EVENTS 3")
      == ["4 {today("11:00:00")} exit C3 r1 south", "5 {today("10:30:00")} exit B2 r1 south"]
  })
}

test "a car leaves whatever time its camera gives" {
  (given, dated) = each<(Text, Text)>(
    ("0000-01-01T00:00:00Z", "0000-01-01T00:00:00Z"),
    ("1969-12-31T23:59:59.5Z", "1969-12-31T23:59:59Z"),
    ("0000-01-01T00:00:00+23:59", today("12:00:00")),
    ("9999-12-31T23:59:59Z", today("12:00:00")),
    ("2027-06-02T08:00:00", today("12:00:00")),
    ("", today("12:00:00")),
  )
  with_guests_all_day(() => {
    set_clock(today("12:00:00"))
    expect send("south", "EXIT X9 @{given}") == "OPEN recorded"
    cut_power_and_restart()
    expect list("office", "EVENTS 0") == ["1 {dated} exit X9 - south"]
  })
}

test "a clearing that's sent again doesn't end the car's next visit" {
  with_guests_all_day(() => {
    enter_at("13:00:00.4", "B2")
    set_clock(today("14:00:00"))
    clear = "CLEAR B2 @{each(today("13:00:00"), "2027-06-02T06:00:00-07:00")}"
    expect send("ranger", clear) == "OK"
    expect send("ranger", clear) == "ERR not_inside"
    expect list("office", "EVENTS 1") == ["2 {today("14:00:00")} cleared B2 r1 ranger"]

    enter_at("14:01:00", "B2")
    if each(true, false) { cut_power_and_restart() }
    expect send("ranger", clear) == "ERR stale"
    expect send("ranger", "CLEAR B2 @soon") == "ERR bad_time"
    expect send("north", "ENTER B2") == "REFUSE already_inside"
    expect send("ranger", "CLEAR B2") == "OK"
  })
}

test "a time without its @ isn't taken for part of the plate" {
  (name, command, reply) = each(("south", "EXIT", "OPEN recorded"), ("ranger", "CLEAR", "OK"))
  with_guests_all_day(() => {
    enter_at("10:00:00", "C3")
    expect send(name, "{command} C3 {today("10:00:00")}") == reply
    enter_at("12:00:00", "C3")
  })
}

test "a time without its @ dates an exit, and names the visit to clear" {
  with_guests_all_day(() => {
    enter_at("10:00:00", "C3")
    set_clock(today("11:30:00"))
    expect send("south", "EXIT C3 #2 {today("11:29:00")}") == "OPEN recorded"
    expect list("office", "EVENTS 1") == ["2 {today("11:29:00")} exit C3 r1 south"]

    expect send("north", "ENTER C3") == "OPEN reserved r1"
    expect send("south", "EXIT C3 {today("11:00:00")} #3") == "OPEN late"
    expect send("ranger", "CLEAR C3 {today("10:00:00")}") == "ERR stale"
    expect send("ranger", "CLEAR C 3 {today("11:30:00")}") == "OK"
  })
}

test "when a late exit, a clearing and the car's return overlap, only the old visit ends" {
  with_guests_all_day(() => {
    enter_at("09:00:00", "A1")
    set_clock(today("10:00:00"))
    (left, cleared, entered) = simulate(
      only: [],
      () => tasks.all(
        () => send("south", "EXIT A1 @{today("09:30:00")}"),
        () => send("ranger", "CLEAR A1 @{today("09:00:00")}"),
        () => send("north", "ENTER A1"),
      ),
    )

    expect left is "OPEN recorded" | "OPEN late"
    expect cleared is "OK" | "ERR not_inside" | "ERR stale"
    expect entered is "OPEN reserved r1" | "REFUSE already_inside"
    expect list("ranger", "INSIDE")
      == if entered == "OPEN reserved r1" { ["A1 {today("10:00:00")} r1 north"] } else { [] }
  })
}

// ## Passes

test "only staff issue a pass, and the office is told of it" {
  with_server(() => {
    line = "PASS p1 2027-06-02T10:00:00.5-08:00 2 propane t-1"
    for name in ["office", "north"] { expect send(name, line) == "ERR forbidden" }
    expect send("ranger", line) == "OK"
    cut_power_and_restart()
    expect untimed_events() == ["1 pass T1 p1 ranger {evening} 2 propane"]
  })
}

test "a pass with a note of two words is rejected, and isn't issued for some other plate" {
  with_server(() => {
    expect send("ranger", "PASS p1 {evening} 1 propane truck TRK6") == "ERR bad_arguments"
    expect list("ranger", "PASSES").is_empty()

    set_clock(today("12:00:00"))
    expect send("ranger", "PASS p1 {evening} 1 propane-truck TRK-6") == "OK"
    expect list("office", "EVENTS")
      == ["1 {today("12:00:00")} pass TRK6 p1 ranger {evening} 1 propane-truck"]
    expect send("north", "ENTER TRK6") == "OPEN pass p1"
  })
}

test "a copy of a pass changes nothing, whoever sends it and when, and any other is stale" {
  with_server(() => {
    issue("p1", "2", "T1")
    expect send("office", "ACK 1") == "OK"
    move_clock(each(0s, 9h, 24h * 3_650))
    cut_power_and_restart()
    sign_in("warden", "staff", "warden")
    expect send("warden", "PASS p1 2027-06-02T10:00:00-08:00 2 visit t-1") == "OK"
    others: List<Text> = [
      "{today("18:00:00.1")} 2 visit T1",
      "2000-01-01T00:00:00Z 2 visit T1",
      "{evening} any visit T1",
      "{evening} 2 Visit T1",
      "{evening} 2 visit T2",
    ]

    for other in others { expect send("ranger", "PASS p1 {other}") == "ERR stale" }
    expect list("office", "EVENTS").is_empty()
  })
}

test "when two of the staff use an id at once, one pass is issued" {
  plate = each("T1", "T2")
  with_server(() => {
    sign_in("warden", "staff", "warden")
    (ranger, warden) = simulate(
      only: [],
      () => tasks.all(
        () => send("ranger", "PASS p1 {evening} 2 visit T1"),
        () => send("warden", "PASS p1 {evening} 2 visit {plate}"),
      ),
    )

    expect [ranger, warden].sorted() == [if plate == "T1" { "OK" } else { "ERR stale" }, "OK"]
    expect list("office", "EVENTS").size == 1
  })
}

test "a pass admits as often as it allows, and a resend, an exit or a clearing doesn't change that" {
  with_server(() => {
    issue("p1", "2", "T1")
    expect send("north", "ENTER T1 #1") == "OPEN pass p1"
    cut_power_and_restart()
    expect send("north", "ENTER T1 #1") == "OPEN repeat p1"
    expect send("north", "ENTER T1 #2") == "REFUSE already_inside"
    expect untimed(list("ranger", "INSIDE")) == ["T1 p1 north pass"]
    expect send("south", "EXIT T1") == "OPEN recorded"

    expect send("north", "ENTER T1 #3") == "OPEN pass p1"
    expect send("ranger", "CLEAR T1") == "OK"
    cut_power_and_restart()
    issue("p1", "2", "T1")
    expect send("north", "ENTER T1 #3") == "REFUSE no_reservation"
    expect untimed_events()[1..] == [
      "2 entry T1 p1 north pass",
      "3 exit T1 p1 south pass",
      "4 entry T1 p1 north pass",
      "5 cleared T1 p1 ranger pass",
    ]
  })
}

test "a reservation comes before a pass with the same id, and its withdrawal gives that nothing" {
  with_server(() => {
    issue("r1", "1", "A1")
    reserve("A1")
    set_disk_fault(:slow(3s))
    expect send("north", "ENTER A1") == "REFUSE unavailable"
    set_disk_fault(:ok)
    expect send("north", "ENTER A1") == "OPEN reserved r1"
    expect send("office", "CANCEL r1 2") == "OK"
    for expected in ["OPEN pass r1", "REFUSE no_reservation"] {
      expect send("south", "EXIT A1") == "OPEN recorded"
      expect send("north", "ENTER A1") == expected
    }

    expect untimed_events()[1..] == [
      "2 entry A1 r1 north",
      "3 withdrawn A1 r1 north",
      "4 entry A1 r1 north",
      "5 exit A1 r1 south",
      "6 entry A1 r1 north pass",
      "7 exit A1 r1 south pass",
    ]
  })
}

test "a reservation that arrives later doesn't affect a pass, and gives the refusal after it" {
  with_server(() => {
    issue("p1", "1", "A1")
    expect send("office", "RESERVE r1 1 {today("10:00:00")} {evening} 0 A1") == "OK"
    expect send("north", "ENTER A1") == "OPEN pass p1"
    expect send("south", "EXIT A1") == "OPEN recorded"
    expect send("north", "ENTER A1") == "REFUSE too_early {today("10:00:00")}"
    set_clock(evening)
    expect send("north", "ENTER A1") == "REFUSE stay_over"
  })
}

test "an entry that a failed disk refused costs its pass nothing" {
  with_server(() => {
    issue("p1", "1", "D1")
    set_disk_fault(each(:full, :error, :slow(1m)))
    for name in ["north", "south"] { expect send(name, "ENTER D1") == "REFUSE unavailable" }

    set_disk_fault(:ok)
    wait(2m)
    cut_power_and_restart()
    expect send("north", "ENTER D1") == "OPEN pass p1"
    expect send("south", "EXIT D1") == "OPEN recorded"
    expect send("north", "ENTER D1") == "REFUSE no_reservation"
  })
}

test "a pass follows the clock, and works at once though that has just stepped back" {
  with_server(() => {
    reserve("A1")
    move_clock(-30s)
    issue("p1", "any", "T1")
    expect send("north", "ENTER T1") == "OPEN pass p1"
    expect send("south", "EXIT T1") == "OPEN recorded"

    move_clock(-1h)
    expect send("north", "ENTER T1") == "REFUSE no_reservation"
    set_clock(evening)
    expect send("north", "ENTER T1") == "REFUSE no_reservation"
    move_clock(-1h)
    expect send("north", "ENTER T1") == "OPEN pass p1"
  })
}

test "staff or the office revoke a pass for good, which ends no visit and no reservation" {
  revoker = each("ranger", "office")
  with_server(() => {
    reserve("A1")
    expect send(revoker, "REVOKE r1") == "ERR no_such_pass"
    issue("r1", "any", "T1")
    expect send("north", "ENTER T1 #1") == "OPEN pass r1"
    expect send("north", "REVOKE r1") == "ERR forbidden"
    for name in [revoker, "office", "ranger"] { expect send(name, "REVOKE r1") == "OK" }

    cut_power_and_restart()
    expect send("north", "ENTER T1 #1") == "OPEN repeat r1"
    expect send("south", "EXIT T1") == "OPEN recorded"
    issue("r1", "any", "T1")
    expect send("north", "ENTER T1 #1") == "REFUSE no_reservation"
    expect send("north", "ENTER A1") == "OPEN reserved r1"
    expect untimed_events()[2..]
      == ["3 revoked T1 r1 {revoker}", "4 exit T1 r1 south pass", "5 entry A1 r1 north"]
  })
}

test "a pass that's revoked after its end stays so when the clock is set back" {
  with_server(() => {
    issue("p1", "any", "T1")
    set_clock(evening)
    expect send("ranger", "REVOKE p1") == "OK"
    move_clock(-1h)
    expect send("north", "ENTER T1") == "REFUSE no_reservation"
    expect untimed_events()[1..] == ["2 revoked T1 p1 ranger"]
  })
}

test "a pass that's revoked while its entry is being withdrawn stays revoked" {
  with_server(() => {
    issue("p1", "1", "T1")
    set_disk_fault(:slow(3s))
    expect send("north", "ENTER T1") == "REFUSE unavailable"
    set_disk_fault(:ok)
    expect send("office", "REVOKE p1") == "OK"
    expect send("north", "ENTER T1") == "REFUSE no_reservation"
    expect untimed_events()[1..]
      == ["2 entry T1 p1 north pass", "3 revoked T1 p1 office", "4 withdrawn T1 p1 north pass"]
  })
}

test "a CLEAR during a stall doesn't make a refused entry use up its pass" {
  with_server(() => {
    issue("p1", "1", "T1")
    set_disk_fault(:slow(10s))
    expect send("north", "ENTER T1 #1") == "REFUSE unavailable"
    expect write_bytes("ranger", "CLEAR T1\n", 1s).bytes().is_empty()
    set_disk_fault(:ok)
    expect write_bytes("ranger", "", 10s).bytes() == "ERR not_inside\n"
    expect send("north", "ENTER T1 #2") == "OPEN pass p1"
    expect untimed_events()[1..]
      == ["2 entry T1 p1 north pass", "3 withdrawn T1 p1 north pass", "4 entry T1 p1 north pass"]
  })
}

test "a CLEAR that waited for a refused entry doesn't end the visit that's next in line" {
  with_server(() => {
    issue("p1", "1", "T1")
    set_disk_fault(:slow(3.5s))
    expect send("north", "ENTER T1 #1") == "REFUSE unavailable"
    expect write_bytes("ranger", "CLEAR T1\n", 500ms).bytes().is_empty()
    set_disk_fault(:ok)
    expect send("north", "ENTER T1 #2") == "OPEN pass p1"
    expect write_bytes("ranger", "", 1s).bytes() == "ERR not_inside\n"
    expect untimed(list("ranger", "INSIDE")) == ["T1 p1 north pass"]
  })
}

test "a CLEAR doesn't get ahead of a withdrawal that's waiting for a failed disk" {
  with_server(() => {
    issue("p1", "1", "T1")
    set_disk_fault(:slow(3s))
    expect send("north", "ENTER T1 #1") == "REFUSE unavailable"
    set_disk_fault(:full)
    wait(5s)
    set_disk_fault(:ok)
    expect send("ranger", "CLEAR T1") == "ERR not_inside"
    expect send("north", "ENTER T1 #2") == "OPEN pass p1"
  })
}

test "staff and the office see the passes that haven't ended or been revoked" {
  asker = each("ranger", "office")
  with_server(() => {
    for (id, entries) in [("p3", "any"), ("p2", "5"), ("p1", "1")] { issue(id, entries, "T1") }
    expect send("north", "ENTER T1") == "OPEN pass p1"
    expect send("ranger", "REVOKE p2") == "OK"
    last = "p3 T1 {evening} any ranger visit"
    expect list(asker, "PASSES") == ["p1 T1 {evening} 0 ranger visit", last]
    for id in ["p1", "p25"] { expect list(asker, "PASSES {id}") == [last] }
    expect send("north", "PASSES") == "ERR forbidden"

    set_clock(evening)
    expect list(asker, "PASSES").is_empty()
  })
}

test "a car is overdue while nothing covers it, whatever it came in on" {
  asker = each("ranger", "office")
  with_server(() => {
    reserve("A1,B2")
    issue("p1", "1", "T1")
    for plate in ["A1", "B2"] { expect send("north", "ENTER {plate}") == "OPEN reserved r1" }
    expect send("north", "ENTER T1") == "OPEN pass p1"
    expect list(asker, "OVERDUE").is_empty()

    expect send("office", "CANCEL r1 2") == "OK"
    issue("p2", "1", "B2")
    expect untimed(list(asker, "OVERDUE")) == ["A1 r1 north"]

    expect send("office", "RESERVE r2 1 {today("20:00:00")} {today("21:00:00")} 60 T1") == "OK"
    set_clock(evening)
    expect untimed(list(asker, "OVERDUE a-1")) == ["B2 r1 north", "T1 p1 north pass"]
    move_clock(1h)
    expect list(asker, "OVERDUE B2").is_empty()
    move_clock(2h)
    expect untimed(list(asker, "OVERDUE B2")) == ["T1 p1 north pass"]
    expect send("north", "OVERDUE") == "ERR forbidden"
  })
}

// ## A day of passes

fn admit_a_walk_in() {
  set_clock(today("09:00:00"))
  expect send("north", "ENTER W1") == "REFUSE no_reservation"
  expect send("ranger", "PASS p1 {today("18:00:00")} any walk-in w-1") == "OK"
  expect send("north", "ENTER W1 #1") == "OPEN pass p1"
  expect send("north", "ENTER W1 #1") == "OPEN repeat p1"
  expect send("north", "ENTER W1") == "REFUSE already_inside"
  expect list("ranger", "INSIDE") == ["W1 {today("09:00:00")} p1 north pass"]
  expect list("office", "EVENTS") == [
    "1 {today("09:00:00")} pass W1 p1 ranger {today("18:00:00")} any walk-in",
    "2 {today("09:00:00")} entry W1 p1 north pass",
  ]
}

fn admit_the_propane_truck_twice() {
  set_clock(today("09:30:00"))
  expect send("ranger", "PASS p2 {today("12:00:00")} 2 propane T1") == "OK"
  expect send("north", "ENTER T1 #2") == "OPEN pass p2"
  expect send("north", "ENTER T1 #2") == "OPEN repeat p2"
  expect list("ranger", "PASSES") == [
    "p1 W1 {today("18:00:00")} any ranger walk-in",
    "p2 T1 {today("12:00:00")} 1 ranger propane",
  ]
  expect send("south", "EXIT T1") == "OPEN recorded"
  expect list("office", "EVENTS 4") == ["5 {today("09:30:00")} exit T1 p2 south pass"]

  set_clock(today("09:40:00"))
  expect send("north", "ENTER T1") == "OPEN pass p2"
  expect send("ranger", "CLEAR T1") == "OK"
  cut_power_and_restart()
  expect send("ranger", "PASS p2 {today("12:00:00")} 2 propane T1") == "OK"
  expect list("office", "EVENTS 7").is_empty()
  expect send("north", "ENTER T1") == "REFUSE no_reservation"
  expect send("ranger", "PASS p2 {today("12:00:00")} 3 propane T1") == "ERR stale"
  expect list("ranger", "PASSES p1") == ["p2 T1 {today("12:00:00")} 0 ranger propane"]
}

fn allow_a_late_checkout() {
  set_clock(today("10:00:00"))
  expect send("ranger", "PASS p3 {today("14:00:00")} 1 late-checkout L1") == "OK"
  expect send("north", "ENTER L1") == "OPEN reserved r5"
  expect list("office", "EVENTS 8") == ["9 {today("10:00:00")} entry L1 r5 north"]
  expect send("south", "EXIT L1") == "OPEN recorded"

  set_clock(today("11:00:00"))
  expect send("north", "ENTER L1") == "OPEN pass p3"
  expect list("ranger", "OVERDUE").is_empty()
}

fn refuse_an_early_arrival() {
  expect send("ranger", "PASS p4 {today("12:00:00")} any visit G1") == "ERR too_early"
  expect send("north", "ENTER G1") == "REFUSE too_early {today("13:00:00")}"
  expect send("ranger", "PASS p4 {today("12:00:00")} any visit H1") == "OK"

  set_clock(today("11:00:01"))
  expect send("ranger", "PASS p4 {today("12:00:00")} any visit H1") == "OK"
  expect send("ranger", "PASS p5 {today("12:00:00")} any visit H1") == "ERR too_early"

  set_clock(today("11:59:59"))
  expect send("north", "ENTER H1") == "OPEN pass p4"
  expect send("south", "EXIT H1") == "OPEN recorded"
  set_clock(today("12:00:00"))
  expect send("north", "ENTER H1") == "REFUSE too_early {today("23:00:01")}"
}

fn revoke_the_walk_in() {
  set_clock(today("13:00:00"))
  for _ in 0..2 { expect send("office", "REVOKE p1") == "OK" }
  expect list("office", "EVENTS 14") == ["15 {today("13:00:00")} revoked W1 p1 office"]
  expect list("ranger", "OVERDUE") == ["W1 {today("09:00:00")} p1 north pass"]
  expect send("south", "EXIT W1") == "OPEN recorded"
  expect send("ranger", "PASS p1 {today("18:00:00")} any walk-in w-1") == "OK"
  expect send("north", "ENTER W1") == "REFUSE no_reservation"
  expect send("office", "REVOKE r4") == "ERR no_such_pass"
}

fn cover_an_overstay_with_a_reservation() {
  set_clock(today("14:00:00"))
  expect list("ranger", "PASSES").is_empty()
  expect list("ranger", "OVERDUE") == ["L1 {today("11:00:00")} p3 north pass"]
  expect send("office", "RESERVE p3 1 {today("12:00:00")} {today("20:00:00")} 0 L1") == "OK"
  expect list("ranger", "OVERDUE").is_empty()
  expect list("ranger", "INSIDE") == ["L1 {today("11:00:00")} p3 north pass"]
  expect send("office", "CANCEL p3 2") == "OK"
  expect list("ranger", "OVERDUE") == ["L1 {today("11:00:00")} p3 north pass"]
}

fn reject_bad_passes() {
  for until in [today("14:00:00"), "2027-06-05T14:00:01Z"] {
    expect send("ranger", "PASS p6 {until} 1 delivery D1") == "ERR bad_stay"
  }

  latest = "2027-06-05T14:00:00Z"
  expect send("ranger", "PASS p6 {latest} 1 delivery D1") == "OK"
  for entries in [0, 100] {
    expect send("ranger", "PASS p7 {latest} {entries} delivery D1") == "ERR bad_number"
  }

  expect send("ranger", "PASS p7 {latest} 1 delivery D?1") == "ERR bad_plate"
  expect send("ranger", "PASS p7 {latest} 1 delivery") == "ERR bad_arguments"
  for name in ["office", "north"] {
    expect send(name, "PASS p7 {latest} 1 delivery D1") == "ERR forbidden"
  }

  for line in ["REVOKE p6", "PASSES", "OVERDUE"] { expect send("north", line) == "ERR forbidden" }
}

fn give_back_a_withdrawn_entry() {
  set_clock(today("15:00:00"))
  set_disk_fault(:slow(3s))
  expect send("north", "ENTER D1") == "REFUSE unavailable"
  wait(10s)
  expect list("office", "EVENTS 17") == [
    "18 {today("15:00:00")} entry D1 p6 north pass",
    "19 {today("15:00:00")} withdrawn D1 p6 north pass",
  ]

  set_disk_fault(:ok)
  expect send("north", "ENTER D1") == "OPEN pass p6"
  expect send("south", "EXIT D1") == "OPEN recorded"
  expect send("north", "ENTER D1") == "REFUSE no_reservation"
}

test "a day of passes" {
  with_server(() => {
    expect send("office", "RESERVE r4 1 {today("15:00:00")} 2027-06-04T11:00:00Z 120 G1") == "OK"
    expect send("office", "RESERVE r5 1 2027-06-01T15:00:00Z {today("11:00:00")} 0 L1") == "OK"
    expect send("office", "RESERVE r6 1 {today("23:00:01")} 2027-06-04T11:00:00Z 0 H1") == "OK"
    admit_a_walk_in()
    admit_the_propane_truck_twice()
    allow_a_late_checkout()
    refuse_an_early_arrival()
    revoke_the_walk_in()
    cover_an_overstay_with_a_reservation()
    reject_bad_passes()
    give_back_a_withdrawn_entry()
  })
}

// ## Forgetting

test "only the office has a stay forgotten, which takes its plates off the disk for good" {
  with_server(() => {
    expect send("office", "RESERVE r1 1 {last_month} 0 OLDCAR1") == "OK"
    for name in ["north", "ranger"] {
      expect send(name, "FORGET {this_morning}") == "ERR forbidden"
    }

    expect send("office", "FORGET {today("09:01:00")}") == "ERR bad_time"
    forget("2027-05-08T10:59:59.999999Z")
    expect send("north", "ENTER OLDCAR1") == "REFUSE stay_over"
    expect is_on_disk("OLDCAR1")

    forget("2027-05-08T11:00:00Z")
    expect not is_on_disk("OLDCAR1")
    cut_power_and_restart()
    expect not is_on_disk("OLDCAR1")
    expect send("north", "ENTER OLDCAR1") == "REFUSE no_reservation"
    expect list("office", "EVENTS").is_empty()
  })
}

test "no old message brings back a forgotten stay, but its next revision does" {
  with_server(() => {
    expect send("office", "RESERVE r1 2 {last_month} 0 OLDCAR1") == "OK"
    forget(this_morning)
    cut_power_and_restart()
    for old_version in ["1 {current_stay}", "2 {current_stay}", "2 {last_month}"] {
      expect send("office", "RESERVE r1 {old_version} 0 OLDCAR1") == "ERR stale"
    }

    expect send("office", "CANCEL r1 1") == "ERR stale"
    expect send("office", "CANCEL r1 2") == "OK"
    expect send("north", "ENTER OLDCAR1") == "REFUSE no_reservation"
    expect not is_on_disk("OLDCAR1")

    expect send("office", "RESERVE r1 3 {current_stay} 0 OLDCAR1") == "OK"
    expect send("north", "ENTER OLDCAR1") == "OPEN reserved r1"
  })
}

test "a cancellation still stands after a FORGET, which erases the plates that it replaced" {
  with_server(() => {
    reserve("OLDCAR1")
    expect send("office", "CANCEL r1 2") == "OK"
    forget(this_morning)
    expect not is_on_disk("OLDCAR1")
    expect send("office", "RESERVE r1 1 {current_stay} 0 OLDCAR1") == "ERR stale"
  })
}

test "an ended stay that arrives after a FORGET is kept until the next" {
  with_server(() => {
    forget(this_morning)
    expect send("office", "RESERVE r1 1 {last_month} 0 OLDCAR1") == "OK"
    expect send("north", "ENTER OLDCAR1") == "REFUSE stay_over"
    forget(this_morning)
    expect send("north", "ENTER OLDCAR1") == "REFUSE no_reservation"
  })
}

test "FORGET goes by the clock that the cameras do, though that has just stepped back" {
  with_server(() => {
    checkout = today("09:30:00")
    expect send("office", "RESERVE r1 1 {this_morning} {checkout} 0 A1") == "OK"
    set_clock(today("09:30:01"))
    issue("p1", "1", "T1")
    move_clock(-30s)
    expect send("office", "FORGET {checkout}") == "ERR bad_time"
    expect send("north", "ENTER A1") == "OPEN reserved r1"
  })
}

test "a revoked pass that's forgotten doesn't come back when it's resent, and its id stays taken" {
  with_server(() => {
    line = "PASS p1 {evening} any grandmother VISITOR7"
    expect send("ranger", line) == "OK"
    expect send("ranger", "REVOKE p1") == "OK"
    expect send("office", "ACK 2") == "OK"
    forget("2000-01-01T00:00:00Z")
    cut_power_and_restart()

    expect send("ranger", line) == "ERR stale"
    expect send("ranger", "PASS p1 {evening} 1 visit T1") == "ERR stale"
    expect send("ranger", "REVOKE p1") == "ERR no_such_pass"
    expect send("north", "ENTER VISITOR7") == "REFUSE no_reservation"
    expect list("office", "EVENTS").is_empty()
      and not is_on_disk("VISITOR7")
      and not is_on_disk("grandmother")
  })
}

test "a car that's inside on a forgotten pass is listed, repeated and let out as before" {
  (reporter, line, reply, kind) = each(
    ("south", "EXIT VISITOR7", "OPEN recorded", "exit"),
    ("ranger", "CLEAR VISITOR7", "OK", "cleared"),
  )
  with_server(() => {
    issue("p1", "any", "VISITOR7")
    expect send("north", "ENTER VISITOR7 #1") == "OPEN pass p1"
    expect send("ranger", "REVOKE p1") == "OK"
    uncollected = untimed_events()
    forget(this_morning)
    expect untimed_events() == uncollected
    expect untimed(list("ranger", each("INSIDE", "OVERDUE"))) == ["VISITOR7 p1 north pass"]
    expect send("north", "ENTER VISITOR7 #1") == "OPEN repeat p1"

    expect send(reporter, line) == reply
    expect untimed_events()[3..] == ["4 {kind} VISITOR7 p1 {reporter} pass"]
  })
}

test "an entry is withdrawn though its pass was forgotten while it was being saved" {
  with_server(() => {
    issue("p1", "1", "T1")
    set_clock(today("17:59:59"))
    set_disk_fault(:slow(3s))
    expect send("north", "ENTER T1") == "REFUSE unavailable"
    set_disk_fault(:ok)
    forget(evening)
    expect send("north", "ENTER T1") == "REFUSE no_reservation"
    expect untimed_events()[1..] == ["2 entry T1 p1 north pass", "3 withdrawn T1 p1 north pass"]
  })
}

test "a car that came just before its time ran out gets in, though a FORGET overtakes its reading" {
  (name, line, reply) = each<(Text, Text, Text)>(
    ("office", "RESERVE r1 1 {this_morning} {evening} 0 A1", "OPEN reserved r1"),
    ("ranger", "PASS p1 {evening} 1 visit A1", "OPEN pass p1"),
  )
  with_server(() => {
    expect send(name, line) == "OK"
    set_clock(today("17:59:59.8"))

    // The entry waits in the backlog while this exit is saved.
    set_disk_fault(:slow(400ms))
    expect write_bytes("south", "EXIT B2\n", 50ms).bytes().is_empty()
    expect write_bytes("north", "ENTER A1\n", 200ms).bytes().is_empty()
    forget(evening)
    expect write_bytes("north", "", 1s).bytes() == "{reply}\n"
  })
}

test "the plate and note of a forgotten pass go at the first FORGET after its event has" {
  with_server(() => {
    expect send("ranger", "PASS p1 {evening} any grandmother VISITOR7") == "OK"
    set_clock(evening)
    forget(evening)
    expect untimed_events() == ["1 pass VISITOR7 p1 ranger {evening} any grandmother"]
    expect send("office", "ACK 1") == "OK"
    forget(evening)
    expect not is_on_disk("VISITOR7") and not is_on_disk("grandmother")
  })
}

test "FORGET takes the plates of the season's last cars, and of one that left under a fast clock" {
  with_server(() => {
    move_clock(24h * 3_650)
    expect send("south", "EXIT FASTCAR") == "OPEN recorded"
    move_clock(-24h * 3_650)
    for car in 0..30 {
      expect send("south", "EXIT LASTCAR{car} {if car % 2 == 0 { "@{this_morning}" } else { "" }}")
        == "OPEN recorded"
    }

    expect send("office", "ACK 31") == "OK"
    move_clock(2m)
    forget(each(this_morning, "2027-01-01T00:00:00Z"))
    expect not is_on_disk("LASTCAR") and not is_on_disk("FASTCAR")
  })
}

test "FORGET keeps a guest's exit for 2 minutes, so that a resend counts once, and then erases it" {
  with_server(() => {
    checkout = today("10:00:00")
    expect send("office", "RESERVE r1 1 {this_morning} {checkout} 0 LASTCAR1,NEARCAR2") == "OK"
    for plate in ["LASTCAR1", "NEARCAR2"] {
      expect send("north", "ENTER {plate}") == "OPEN reserved r1"
    }

    set_clock(today("09:57:45"))
    expect send("south", "EXIT LASTCAR1") == "OPEN recorded"
    set_clock(today("09:59:00"))
    near_exit = "EXIT NEARCAR2 #1 @{today("09:59:00")}"
    expect send("south", near_exit) == "OPEN recorded"
    expect send("office", "ACK 4") == "OK"

    set_clock(checkout)
    forget(checkout)
    expect not is_on_disk("LASTCAR1")
    expect send("south", near_exit) == "OPEN recorded"
    expect list("office", "EVENTS").is_empty()

    set_clock(today("10:03:00"))
    forget(checkout)
    expect not is_on_disk("NEARCAR2")
    kill()
    start([])
    reconnect()
    expect not is_on_disk("NEARCAR2")
  })
}

test "an exit that's resent in time counts once, though it's still in line when a FORGET comes" {
  line = "EXIT LASTCAR1 #1 {each("", "@{this_morning}")}"
  fault = each<scenarios.DiskFault>(:full, :error, :slow(1m))
  with_server(() => {
    expect send("south", line) == "OPEN recorded"
    expect send("office", "ACK 1") == "OK"
    wait(110s)
    set_disk_fault(fault)
    for waiting in ["EXIT B2", "EXIT C3", line] { expect send("south", waiting) == "OPEN unsaved" }
    wait(20s)
    if fault is not :slow(_) {
      expect send("office", "FORGET {this_morning}") == "ERR unavailable"
    }

    set_disk_fault(:ok)
    expect write_bytes("office", "FORGET {this_morning}\n", 1m).bytes() == "OK\n"
    expect untimed_events() == ["2 exit B2 - south", "3 exit C3 - south"]
    expect not is_on_disk("LASTCAR1")
  })
}

// ## A day of forgetting

fn forget_a_stay_from_may() {
  set_clock(today("09:00:00"))
  expect send("north", "ENTER OLDCAR1") == "REFUSE stay_over"
  forget("2027-05-01T04:00:00-07:00")
  expect not is_on_disk("OLDCAR1")

  kill()
  start([])
  reconnect()
  expect send("north", "ENTER OLDCAR1") == "REFUSE no_reservation"
  expect send("north", "ENTER EDGECAR3") == "REFUSE stay_over"
  expect send("north", "ENTER BOTHCAR2") == "OPEN reserved r2"
  forget("2027-05-01T04:00:00-07:00")
}

fn reject_bad_requests_to_forget() {
  set_clock(today("09:10:00"))
  for line in ["FORGET {today("09:10:01")}", "FORGET soon"] {
    expect send("office", line) == "ERR bad_time"
  }

  expect send("office", "FORGET") == "ERR bad_arguments"
  for name in ["ranger", "north"] {
    expect send(name, "FORGET {today("09:00:00")}") == "ERR forbidden"
  }

  expect send("north", "ENTER EDGECAR3") == "REFUSE stay_over"
}

fn forget_a_stay_whose_car_is_inside() {
  set_clock(today("09:30:00"))
  expect send("north", "ENTER LATECAR4") == "OPEN reserved r4"
  set_clock(today("10:00:00"))
  expect send("office", "FORGET {today("10:00:00")}") == "OK"
  expect list("ranger", "OVERDUE") == ["LATECAR4 {today("09:30:00")} r4 north"]
  expect send("north", "ENTER LATECAR4") == "REFUSE already_inside"
  expect send("south", "EXIT LATECAR4") == "OPEN recorded"
  expect send("north", "ENTER LATECAR4") == "REFUSE no_reservation"
  expect list("office", "EVENTS").size == 3
  expect list("office", "EVENTS 2") == ["3 {today("10:00:00")} exit LATECAR4 r4 south"]
}

fn extend_a_forgotten_stay() {
  set_clock(today("10:10:00"))
  expect send("office", "RESERVE r4 2 {today("09:00:00")} {today("20:00:00")} 0 LATECAR4") == "OK"
  expect send("north", "ENTER LATECAR4") == "OPEN reserved r4"
}

fn forget_two_passes_of_three() {
  set_clock(today("10:20:00"))
  expect send("ranger", "PASS p1 {today("11:00:00")} any walk-in WALKIN5") == "OK"
  expect send("ranger", "PASS p2 {today("18:00:00")} 1 propane TRUCK6") == "OK"
  expect send("ranger", "PASS p3 {today("18:00:00")} any grandmother VISITOR7") == "OK"
  expect send("ranger", "REVOKE p3") == "OK"
  expect send("north", "ENTER TRUCK6") == "OPEN pass p2"
  expect send("office", "ACK 9") == "OK"

  set_clock(today("11:00:00"))
  expect send("office", "FORGET {today("11:00:00")}") == "OK"
  for text in ["WALKIN5", "VISITOR7", "grandmother"] { expect not is_on_disk(text) }
  expect list("ranger", "PASSES") == ["p2 TRUCK6 {today("18:00:00")} 0 ranger propane"]
  expect send("ranger", "REVOKE p1") == "ERR no_such_pass"
  expect list("office", "EVENTS").is_empty()
}

// test/forget.py does this with 100,000, on the built server.
fn forget_many_stays_as_a_car_leaves() {
  set_clock(today("12:00:00"))
  for guest in 0..50 {
    expect send(
      "office",
      "RESERVE m{guest} 1 2027-05-01T15:00:00Z 2027-05-04T11:00:00Z 0 MAY{guest}",
    ) == "OK"
  }

  set_disk_fault(:slow(100ms))
  expect write_bytes("office", "FORGET {today("12:00:00")}\n", 50ms).bytes().is_empty()
  expect write_bytes("south", "EXIT TRUCK6\n", 1s).bytes() == "OPEN recorded\n"
  set_disk_fault(:ok)
  expect write_bytes("office", "", 10s).bytes() == "OK\n"
  for guest in 0..50 {
    expect send("north", "ENTER MAY{guest}") == "REFUSE no_reservation"
  }

  expect untimed_events() == ["10 exit TRUCK6 p2 south pass"]
}

test "a day of forgetting" {
  with_server(() => {
    april = "2027-04-20T15:00:00Z"
    expect send("office", "RESERVE r1 1 {april} 2027-05-01T11:00:00Z 0 OLDCAR1,BOTHCAR2") == "OK"
    expect send("office", "RESERVE r2 1 {april} 2027-06-03T11:00:00Z 0 BOTHCAR2") == "OK"
    expect send("office", "RESERVE r3 1 {april} 2027-05-01T11:00:01Z 0 EDGECAR3") == "OK"
    expect send("office", "RESERVE r4 1 {april} {today("10:00:00")} 0 LATECAR4") == "OK"
    forget_a_stay_from_may()
    reject_bad_requests_to_forget()
    forget_a_stay_whose_car_is_inside()
    extend_a_forgotten_stay()
    forget_two_passes_of_three()
    forget_many_stays_as_a_car_leaves()
  })
}

// ## Older data

// Starts the server on a data folder that an earlier version wrote, with the clock at this time.
fn with_old_data(folder: [(Str, [u8])], now: Str, scenario: fn()) {
  paths = folder.map(((name, _)) => "data/{name}")
  files = List.filled_by(folder.size, i => (paths[i][..], folder[i].1))
  scenarios.run(main, settings: settings, files: files, () => {
    begin_at(now)
    scenario()
  })
}

// The server wrote this folder when saved/ had only its first layout.
const first_layout = embed "first_layout/"

test "data in the first layout opens with the same reservations, cars inside and events" {
  saved = "2027-01-06T07:11:02Z"
  with_old_data(first_layout, saved, () => {
    expect send("north", "ENTER A1 #1") == "OPEN repeat r1"
    expect send("south", "EXIT B2") == "OPEN recorded"  // This repeats event 5.
    expect list("ranger", "INSIDE") == ["A1 {saved} r1 north", "NO5 {saved} r1 north"]
    expect list("office", "EVENTS") == [
      "2 {saved} entry B2 r1 north",
      "3 {saved} entry C3 r1 north",
      "4 {saved} entry NO5 r1 north",
      "5 {saved} exit B2 r1 south",
      "6 {saved} cleared C3 r1 ranger",
    ]

    expect send("north", "ENTER № 5") == "REFUSE already_inside"
    expect send("north", "ENTER กข 1234") == "OPEN reserved r1"
    expect send("north", "ENTER D4") == "REFUSE no_reservation"
    expect send("office", "RESERVE r2 1 {current_stay} 0 D4") == "ERR stale"
  })
}

// The server wrote this one in the third layout, which was the last without passes.
const third_layout = embed "third_layout/"

test "data from before passes opens with the same reservations, cars inside and events" {
  saved = "2027-01-06T09:26:44Z"
  with_old_data(third_layout, saved, () => {
    long = "L".repeat(96)
    expect send("north", "ENTER A1 #1") == "OPEN repeat r1"
    for plate in ["B2", "X9"] { expect send("south", "EXIT {plate}") == "OPEN recorded" }
    expect list("ranger", "INSIDE") == ["A1 {saved} r1 north", "{long} {saved} r1 north"]
    expect list("office", "EVENTS") == [
      "2 {saved} entry B2 r1 north",
      "3 {saved} entry C3 r1 north",
      "4 {saved} entry {long} r1 north",
      "5 {saved} exit B2 r1 south",
      "6 {saved} exit X9 - south",
      "7 {saved} cleared C3 r1 ranger",
    ]

    expect send("south", "EXIT A1") == "OPEN recorded"
    expect send("north", "ENTER B2") == "OPEN reserved r1"
    expect untimed_events()[6..] == ["8 exit A1 r1 south", "9 entry B2 r1 north"]
    expect send("office", "RESERVE r2 1 {current_stay} 0 D4") == "ERR stale"
  })
}

// The fourth layout was the last in which nothing could be forgotten.
const fourth_layout = embed "fourth_layout/"
const fourth_saved_at = "2027-01-06T10:22:02Z"

fn check_what_the_fourth_layout_keeps() {
  saved = fourth_saved_at
  until = "2027-01-07T11:00:00Z"
  expect list("ranger", "INSIDE") == ["A1 {saved} r1 north", "T1 {saved} p1 north pass"]
  expect list("ranger", "PASSES")
    == ["p1 T1 {until} 1 ranger propane", "p3 W1 {until} any ranger walk-in"]
  expect list("office", "EVENTS") == [
    "4 {saved} entry A1 r1 north",
    "5 {saved} entry T1 p1 north pass",
    "6 {saved} pass W1 p3 ranger {until} any walk-in",
  ]

  expect send("north", "ENTER A1 #1") == "OPEN repeat r1"
  expect send("north", "ENTER B2") == "OPEN reserved r1"
  expect send("north", "ENTER VISITOR7") == "REFUSE no_reservation"
  expect send("office", "RESERVE r3 1 {current_stay} 0 D4") == "ERR stale"
}

test "data from before FORGET opens with the same reservations, passes, cars inside and events" {
  with_old_data(fourth_layout, fourth_saved_at, () => {
    check_what_the_fourth_layout_keeps()
    expect send("north", "ENTER SUMMER1") == "REFUSE stay_over"
    expect send("office", "RESERVE r2 2 2026-07-01T15:00:00Z 2026-07-04T11:00:00Z 0 SUMMER1")
      == "OK"
    expect send("ranger", "PASS p2 2027-01-07T11:00:00Z any grandmother VISITOR7") == "OK"
    expect send("ranger", "REVOKE p2") == "OK"
    expect list("office", "EVENTS 7").is_empty()
  })
}

test "data from before FORGET can have its old stays and passes forgotten" {
  with_old_data(fourth_layout, fourth_saved_at, () => {
    details = ["SUMMER1", "VISITOR7", "grandmother"]
    expect details.all(text => is_on_disk(text))
    forget("2027-01-06T00:00:00Z")
    expect not details.any(text => is_on_disk(text))
    cut_power_and_restart()
    check_what_the_fourth_layout_keeps()
    expect send("north", "ENTER SUMMER1") == "REFUSE no_reservation"
  })
}

// This one is in the fifth layout. Only its memory of recent exits names LEFTCAR1 and LEFTCAR2.
const fifth_layout = embed "fifth_layout/"
const just_after_fifth = "2027-01-06T14:11:10Z"

test "data from after a FORGET opens with the same cars inside, events, exits and forgotten ids" {
  with_old_data(fifth_layout, just_after_fifth, () => {
    saved = "2027-01-06T14:11:09Z"
    until = "2027-01-07T11:00:00Z"
    for rest in ["LEFTCAR1", "LEFTCAR2 #2 @2027-01-06T08:00:00Z"] {
      // These are repeats, so they add no event.
      expect send("south", "EXIT {rest}") == "OPEN recorded"
    }

    expect list("ranger", "INSIDE") == ["A1 {saved} r1 north", "T1 {saved} p2 north pass"]
    expect list("ranger", "PASSES") == ["p2 T1 {until} 1 ranger propane"]
    expect list("office", "EVENTS") == [
      "5 {saved} pass T1 p2 ranger {until} 2 propane",
      "6 {saved} entry A1 r1 north",
      "7 {saved} entry T1 p2 north pass",
    ]

    expect send("office", "RESERVE r2 2 {current_stay} 0 SUMMER1") == "ERR stale"
    expect send("ranger", "PASS p1 {until} any visit V7") == "ERR stale"
  })
}

test "FORGET erases the exits that an earlier version remembered" {
  with_old_data(fifth_layout, just_after_fifth, () => {
    expect is_on_disk("LEFTCAR1") and is_on_disk("LEFTCAR2")
    move_clock(2m)
    forget("2000-01-01T00:00:00Z")
    expect not is_on_disk("LEFTCAR")
  })
}

// ## Failures
// Each of these runs many times, with a different crash, power cut or disk fault inside `simulate`.

test "whatever fails, an entry that got OPEN is kept, and a resend gets the guest in just once" {
  with_server(() => {
    reserve("A1")
    reply = simulate(() => send("north", "ENTER A1 #1"))
    reconnect()

    resent = send("north", "ENTER A1 #1")
    if reply == "OPEN reserved r1" {
      expect resent == "OPEN repeat r1"
    } else {
      expect reply is "" | "REFUSE unavailable"
      expect resent is "OPEN reserved r1" | "OPEN repeat r1"
    }

    cut_power_and_restart()
    expect send("south", "ENTER A1") == "REFUSE already_inside"
    expect untimed_events() == ["1 entry A1 r1 north"]
  })
}

// Whether a save was left in doubt by a failed disk, and the server has been started again since.
fn has_stopped_on_a_failed_disk(since: scenarios.Checkpoint) -> Bool {
  since.was_logged("can't save an entry: it may or may not have been saved")
    and since.output().contains("listening on")
}

test "a refused guest isn't left on record as inside, unless the server stops on a failed disk" {
  with_server(() => {
    reserve("A1")
    since = checkpoint()
    reply = simulate(() => send("north", "ENTER A1"))
    wait(10s)
    may_be_inside = reply == "REFUSE unavailable" and has_stopped_on_a_failed_disk(since)
    cut_power_and_restart()

    // NOTES.md gives this limit, and says that staff clear the plate.
    if may_be_inside { expect send("ranger", "CLEAR A1") is "OK" | "ERR not_inside" }
    if reply.starts_with("REFUSE") { expect send("north", "ENTER A1") == "OPEN reserved r1" }
  })
}

test "staff clear a refused entry that a failed sync, a failed truncate and a kill left behind" {
  with_server(() => {
    reserve("A1")
    since = checkpoint()
    reply = simulate(
      replay: "error(Disk.sync_yielding, 1, failed(other)), error(Disk.truncate_and_reopen, 1, failed(other)), restart(after_failed_sync, 1)",
      () => send("north", "ENTER A1"),
    )
    wait(10s)
    expect reply == "REFUSE unavailable" and has_stopped_on_a_failed_disk(since)

    cut_power_and_restart()
    expect send("north", "ENTER A1") == "REFUSE already_inside"
    expect send("ranger", "CLEAR A1") == "OK"
    expect send("north", "ENTER A1") == "OPEN reserved r1"
  })
}

test "whatever fails, an exit is never refused, and a resend records it just once" {
  with_server(() => {
    reserve("A1")
    expect send("north", "ENTER A1") == "OPEN reserved r1"
    reply = simulate(() => send("south", "EXIT A1 #1"))
    expect reply is "OPEN recorded" | "OPEN unsaved" | ""
    reconnect()
    if reply != "OPEN recorded" {
      wait(2s)
      expect send("south", "EXIT A1 #1") == "OPEN recorded"
    }

    cut_power_and_restart()
    expect untimed_events() == ["1 entry A1 r1 north", "2 exit A1 r1 south"]
    expect send("north", "ENTER A1") == "OPEN reserved r1"
  })
}

test "whatever fails, a cancellation that got OK is kept" {
  with_server(() => {
    reserve("A1")
    reply = simulate(() => send("office", "CANCEL r1 2"))
    reconnect()
    if reply != "OK" { expect send("office", "CANCEL r1 2") == "OK" }

    cut_power_and_restart()
    expect send("north", "ENTER A1") == "REFUSE no_reservation"
  })
}

test "whatever fails, an acknowledgment doesn't remove an entry that's made at the same time" {
  with_server(() => {
    reserve("A1,B2")
    expect send("north", "ENTER A1") == "OPEN reserved r1"
    _ = simulate(() => tasks.all(() => send("office", "ACK 1"), () => send("north", "ENTER B2 #1")))
    reconnect()

    expect send("office", "ACK 1") == "OK"
    expect send("north", "ENTER B2 #1").starts_with("OPEN")
    expect untimed_events() == ["2 entry B2 r1 north"]
  })
}

test "whatever fails, a pass that got OK is kept, and a resend issues it just once" {
  with_server(() => {
    reply = simulate(() => send("ranger", "PASS p1 {evening} 1 visit T1"))
    reconnect()
    if reply != "OK" { issue("p1", "1", "T1") }

    cut_power_and_restart()
    expect send("north", "ENTER T1") == "OPEN pass p1"
    expect untimed_events() == ["1 pass T1 p1 ranger {evening} 1 visit", "2 entry T1 p1 north pass"]
  })
}

test "whatever fails, a pass for one entry that two cameras race for admits just once" {
  with_server(() => {
    issue("p1", "1", "T1")
    cameras = ["north", "south"]
    replies = simulate(() => tasks.map(cameras, name => send(name, "ENTER T1 #1")))
    expect replies.count(reply => reply.starts_with("OPEN")) <= 1
    reconnect()

    resent = cameras.map(name => send(name, "ENTER T1 #1")).sorted()
    expect resent[0] is "OPEN pass p1" | "OPEN repeat p1"
    expect resent[1] == "REFUSE already_inside"
    if replies.has("OPEN pass p1") { expect resent[0] == "OPEN repeat p1" }

    expect send("south", "EXIT T1") == "OPEN recorded"
    cut_power_and_restart()
    expect send("north", "ENTER T1") == "REFUSE no_reservation"
  })
}

test "whatever fails, a revocation that got OK is kept, and no entry is saved after it" {
  with_server(() => {
    issue("p1", "any", "T1")
    (reply, _) =
      simulate(() => tasks.all(() => send("office", "REVOKE p1"), () => send("north", "ENTER T1")))
    reconnect()
    if reply != "OK" { expect send("office", "REVOKE p1") == "OK" }

    cut_power_and_restart()
    kinds =
      untimed_events().map(event => "{event.words().list()[1]}").filter(kind => kind != "withdrawn")
    expect kinds == ["pass", "revoked"] or kinds == ["pass", "entry", "revoked"]
    expect send("south", "EXIT T1") == "OPEN recorded"
    expect send("north", "ENTER T1") == "REFUSE no_reservation"
  })
}

test "a copy of a pass or a revocation doesn't get OK while the first is still unsaved" {
  line = each("PASS p2 {evening} 1 visit T1", "REVOKE p1")
  with_server(() => {
    issue("p1", "1", "T1")
    sign_in("warden", "staff", "warden")
    set_disk_fault(:slow(5s))
    for name in ["ranger", "warden"] { expect write_bytes(name, "{line}\n", 1s).bytes().is_empty() }
    for name in ["ranger", "warden"] { expect write_bytes(name, "", 10s).bytes() == "OK\n" }
    expect list("office", "EVENTS").size == 2
  })
}

fn save_an_old_stay_pass_and_exit() {
  expect send("office", "RESERVE r2 1 {last_month} 0 OLDCAR1") == "OK"
  issue("p1", "any", "VISITOR7")
  expect send("office", "REVOKE p1") == "OK"
  expect send("south", "EXIT LASTCAR1") == "OPEN recorded"
  expect send("office", "ACK 3") == "OK"
  move_clock(2m)
}

fn check_that_all_are_forgotten() {
  plates = ["OLDCAR1", "VISITOR7", "LASTCAR1"]
  expect not plates.any(plate => is_on_disk(plate))
  cut_power_and_restart()
  expect not plates.any(plate => is_on_disk(plate))
  expect send("north", "ENTER OLDCAR1") == "REFUSE no_reservation"
  expect send("ranger", "PASS p1 {evening} any visit VISITOR7") == "ERR stale"
}

test "whatever fails, what a FORGET that got OK took stays gone, and the rest is kept" {
  set_time_limit(120s)
  with_server(() => {
    reserve("A1")
    save_an_old_stay_pass_and_exit()
    reply = simulate(() => send("office", "FORGET {this_morning}"))
    expect reply is "OK" | "ERR unavailable" | ""
    reconnect()
    if reply != "OK" { forget(this_morning) }

    check_that_all_are_forgotten()
    expect send("north", "ENTER A1") == "OPEN reserved r1"
  })
}

test "whatever fails, an extension and an exit that race with a FORGET are kept" {
  set_time_limit(120s)
  with_server(() => {
    expect send("office", "RESERVE r1 1 {last_month} 0 A1") == "OK"
    sign_in("redial", "office", "office")
    extension = "RESERVE r1 2 {current_stay} 0 A1"
    (_, extended, left) = simulate(
      () => tasks.all(
        () => send("office", "FORGET {this_morning}"),
        () => send("redial", extension),
        () => send("south", "EXIT B2"),
      )
    )
    expect left is "OPEN recorded" | "OPEN unsaved" | ""
    reconnect()
    if extended != "OK" { expect send("office", extension) == "OK" }
    if left != "OPEN recorded" {
      wait(2s)
      expect send("south", "EXIT B2") == "OPEN recorded"
    }

    cut_power_and_restart()
    expect send("north", "ENTER A1") == "OPEN reserved r1"
    expect untimed_events() == ["1 exit B2 - south", "2 entry A1 r1 north"]
  })
}

test "a FORGET doesn't get OK while the disk has failed, and can be sent again afterward" {
  with_server(() => {
    save_an_old_stay_pass_and_exit()
    set_disk_fault(each(:full, :error))
    for _ in 0..2 {
      expect send("office", "FORGET {this_morning}") == "ERR unavailable"
    }

    set_disk_fault(:ok)
    wait(1m)
    forget(this_morning)
    check_that_all_are_forgotten()
  })
}

test "a copy of a FORGET that's still at work only gets OK once the plates are gone" {
  head_start = 500ms * each(1..12)
  with_server(() => {
    save_an_old_stay_pass_and_exit()
    sign_in("redial", "office", "office")
    set_disk_fault(:slow(1s))
    _ = write_bytes("office", "FORGET {this_morning}\n", head_start)
    expect write_bytes("redial", "FORGET {this_morning}\n", 1m).bytes() == "OK\n"
    set_disk_fault(:ok)
    check_that_all_are_forgotten()
  })
}

test "a FORGET stops if the clock is set back while it's at work" {
  with_server(() => {
    expect send("office", "RESERVE r1 1 {last_month} 0 OLDCAR1") == "OK"
    issue("p1", "any", "T1")
    set_clock(evening)
    set_disk_fault(:slow(1s))
    expect write_bytes("office", "FORGET {evening}\n", 500ms).bytes().is_empty()
    move_clock(-1h)
    set_disk_fault(:ok)
    expect write_bytes("office", "", 10s).bytes() == "ERR unavailable\n"
    expect send("north", "ENTER T1") == "OPEN pass p1"
  })
}

// ## Lines that are sent while an entry is stalled

table Meanwhile | role: Str | sender: Str | line: Str {
  clear         | "staff"   | "ranger"    | "CLEAR T1"
  clear_by_time | "staff"   | "warden"    | "CLEAR T1 @2027-06-02T10:00:00Z"
  clear_another | "staff"   | "ranger"    | "CLEAR B2"
  issue_again   | "staff"   | "ranger"    | "PASS p1 2027-06-02T18:00:00Z 1 visit T1"
  list_inside   | "staff"   | "ranger"    | "INSIDE"
  reserve       | "office"  | "office"    | "RESERVE r2 1 2027-06-02T08:00:00Z 2027-06-05T11:00:00Z 0 B2"
  acknowledge   | "office"  | "office"    | "ACK 0"
  forget        | "office"  | "office"    | "FORGET 2027-06-02T09:00:00Z"
  exit          | "camera"  | "south"     | "EXIT T1"
  resend        | "camera"  | "north"     | "ENTER T1 #1"
}

// Each is sent after a pause, in quarters of a second. Together those are shorter than the stall.
type Interruptions = List<(Quarters, Meanwhile)> where it.size <= 5
type Quarters = Int where 0 <= it <= 6

test "whatever is sent meanwhile, a refused entry is withdrawn and given back" (
  sent: Interruptions,
  is_on_pass: Bool,
) {
  set_time_limit(120s)
  with_server(() => {
    if is_on_pass { issue("p1", "1", "T1") } else { reserve("T1") }
    for number, (_, what) in sent { sign_in("{number}", what.role, what.sender) }

    set_clock(today("10:00:00"))
    set_disk_fault(:slow(12s))
    expect write_bytes("north", "ENTER T1 #1\n", 50ms).bytes().is_empty()
    for number, (pause, what) in sent {
      wait(250ms * pause)
      _ = write_bytes("{number}", "{what.line}\n", 1ms)
    }

    set_disk_fault(:ok)
    wait(20s)
    expect write_bytes("north", "", 1s).bytes() == "REFUSE unavailable\n"
    for number, (_, what) in sent {
      if what is :clear | :clear_by_time {
        expect write_bytes("{number}", "", 1s).bytes() == "ERR not_inside\n"
      }
    }

    expect send("north", "ENTER T1 #2")
      == if is_on_pass { "OPEN pass p1" } else { "OPEN reserved r1" }

    // An exit has an event of its own, as that of a car with no entry on record.
    kinds = untimed_events()
      .filter(event => not event.ends_with("exit T1 - south"))
      .map(event => "{event.words().list()[1]}")
    expect kinds.filter(kind => kind != "pass") == ["entry", "withdrawn", "entry"]
  })
}

// ## A model
// This follows README.md's rules with plain lists, and shares no code with the server. Its times
// are whole hours from 09:00, and all the other steps together take under 2 minutes.

type Car = a | b
type Booking = first | second  // Passes have these ids too.
type Few = Int where 0 <= it <= 2

type Step =
  | reserve(booking: Booking, revision: Few, car: Car, check_in: Few, length: Few, early: Few)
  | cancel(booking: Booking, revision: Few)
  | issue(booking: Booking, car: Car, length: Few, entries: Few)  // 0 entries stands for any.
  | revoke(Booking)
  | forget(hours_ago: Few)
  | forget_too_soon
  | enter(Car)
  | enter_while_stalled(Car)
  | exit(Car)
  | clear(Car)
  | collect
  | pass_an_hour
  | set_back_an_hour
  | restart

type Steps = List<Step> where it.size <= 30

data Stay { car: Car, opens: Int, ends: Int }
data Told { revision: Int, line: Text, stay: Stay? }
data Issued { line: Text, stay: Stay, left: Int?, is_revoked: Bool = false }
data Stop { id: Text, is_on_pass: Bool }

type Model {
  hour: Int = 0,
  told: Map<Text, Told> = Map(),
  passes: Map<Text, Issued> = Map(),
  forgotten_passes: Set<Text> = Set(),
  inside: Map<Text, Stop> = Map(),     // From a plate to what it came in on.
  last_exits: Map<Text, Int> = Map(),  // From a plate to an hour.
  events: List<Text> = [],
  collected: Size = 0,
}

fn plate_of(car: Car) -> Text { car.name.upper_ascii() }

fn clock_time(hour: Int) -> Text {
  "2027-06-{((9 + hour) / 24 + 2).zero_pad(2)}T{((9 + hour) % 24).zero_pad(2)}:00:00Z"
}

fn Model.tell(edit self, booking: Booking, told: Told) {
  is_stale = @told.get(booking.name) is some(known)
    and known.revision >= told.revision
    and known.line != told.line
  expect send("office", told.line) == if is_stale { "ERR stale" } else { "OK" }
  if not is_stale { @told[booking.name] = told }
}

fn Model.note(edit self, text: Str) { @events.push("{@events.size + 1} {text}") }

fn Stop.words(self, reporter: Str) -> Text {
  "{@id} {reporter}{if @is_on_pass { " pass" } else { "" }}"
}

fn count_word(entries: Int?) -> Text { entries.map(count => "{count}") else "any" }

fn Issued.words(self) -> Text {
  "{plate_of(@stay.car)} {clock_time(@stay.ends)} {count_word(@left)} ranger visit"
}

fn Model.stays_of(self, car: Car) -> List<Stay> {
  @told.values().filter_map(told => told.stay).filter(stay => stay.car == car)
}

fn Model.issue(edit self, id: Str, car: Car, length: Few, entries: Int?) {
  stay = Stay { car, opens: @hour, ends: @hour + length }
  terms = "{clock_time(stay.ends)} {count_word(entries)} visit"
  line = "PASS {id} {terms} {car.name}"
  reply = send("ranger", line)
  if @passes.get(id) is some(known) {
    expect reply == if known.line == line { "OK" } else { "ERR stale" }
  } else if @forgotten_passes.has(id) {
    expect reply == "ERR stale"
  } else if length == 0 {
    expect reply == "ERR bad_stay"
  } else if @stays_of(car).any(booked => 0 < booked.opens - @hour <= 12) {
    expect reply == "ERR too_early"
  } else {
    expect reply == "OK"
    @passes[id] = Issued { line, stay, left: entries }
    @note("pass {plate_of(car)} {id} ranger {terms}")
  }
}

fn Model.revoke(edit self, id: Str) {
  expect send("office", "REVOKE {id}") == if @passes.has(id) { "OK" } else { "ERR no_such_pass" }
  pass = @passes.get(id) else return
  if not pass.is_revoked { @note("revoked {plate_of(pass.stay.car)} {id} office") }
  @passes[id] = Issued { ..pass, is_revoked: true }
}

fn Model.forget(edit self, hour: Int) {
  expect send("office", "FORGET {clock_time(hour)}") == "OK"
  for id, told in copy @told {
    if told.stay is some(stay) and stay.ends <= hour {
      @told[id] = Told { ..told, line: "CANCEL {id} {told.revision}", stay: none }
    }
  }

  for id, pass in copy @passes {
    if pass.is_revoked or pass.stay.ends <= hour {
      @passes.swap_remove(id)
      @forgotten_passes.add(id)
    }
  }

  now = @hour
  @last_exits.retain((_, left) => left == now)
}

fn Model.listed_passes(self) -> List<(Text, Issued)> {
  @passes
    .map((id, pass) => (id, pass))
    .filter(((_, pass)) => not pass.is_revoked and @hour < pass.stay.ends)
    .sorted_by(row => row.0)
}

fn Model.check_listings(self) {
  listed = @listed_passes()
  expect list("ranger", "PASSES") == listed.map(((id, pass)) => "{id} {pass.words()}")

  var overdue = List<Text>()
  for car in Car.all {
    stop = @inside.get(plate_of(car)) else continue
    is_covered = @stays_of(car).any(stay => stay.opens <= @hour < stay.ends)
      or listed.any(((_, pass)) => pass.stay.car == car)
    if not is_covered { overdue.push("{plate_of(car)} {stop.words("north")}") }
  }

  expect untimed(list("ranger", "OVERDUE")) == overdue
}

// Only an entry that would be admitted has to wait for the disk, and it leaves just its events.
fn Model.enter_while_stalled(edit self, car: Car) {
  set_disk_fault(:slow(2.5s))
  reply = send("north", "ENTER {car.name}")
  set_disk_fault(:ok)
  wait(1s)

  var admitted = copy self
  answer = admitted.enter(car)
  expect reply == if answer.starts_with("OPEN") { "REFUSE unavailable" } else { answer }
  if answer.starts_with("OPEN") and admitted.inside.get(plate_of(car)) is some(stop) {
    for kind in ["entry", "withdrawn"] { @note("{kind} {plate_of(car)} {stop.words("north")}") }
  }
}

fn Model.enter(edit self, car: Car) -> Text {
  plate = plate_of(car)
  if @inside.has(plate) { return "REFUSE already_inside" }

  var openings = List<Int>(), has_stayed = false
  for booking in Booking.all {
    stay = @told.get(booking.name)?.stay else continue
    if stay.car != car { continue }
    if @hour < stay.opens {
      openings.push(stay.opens)
    } else if @hour >= stay.ends {
      has_stayed = true
    } else {
      @inside[plate] = Stop { id: booking.name, is_on_pass: false }
      @note("entry {plate} {booking.name} north")
      return "OPEN reserved {booking.name}"
    }
  }

  for (id, pass) in @listed_passes() {
    if pass.stay.car != car or @hour < pass.stay.opens or pass.left == some(0) { continue }
    @passes[id] = Issued { ..pass, left: pass.left.map(left => left - 1) }
    @inside[plate] = Stop { id, is_on_pass: true }
    @note("entry {plate} {id} north pass")
    return "OPEN pass {id}"
  }

  if openings.min() is some(hour) { return "REFUSE too_early {clock_time(hour)}" }
  if has_stayed { "REFUSE stay_over" } else { "REFUSE no_reservation" }
}

fn Model.try_step(edit self, step: Step) {
  match step {
    :reserve(booking, revision, car, check_in, length, early) => {
      starts = @hour + check_in
      stay = Stay { car, opens: starts - early, ends: starts + length + 1 }
      times = "{clock_time(starts)} {clock_time(stay.ends)} {early * 60}"
      line = "RESERVE {booking.name} {revision} {times} {car.name}"
      @tell(booking, Told { revision, line, stay })
    }
    :cancel(booking, revision) =>
      @tell(booking, Told { revision, line: "CANCEL {booking.name} {revision}", stay: none })
    :issue(booking, car, length, entries) =>
      @issue(booking.name, car, length, if entries == 0 { none } else { some(entries) })
    :revoke(booking) => @revoke(booking.name)
    :forget(hours_ago) => @forget(max(@hour - hours_ago, -9))  // `clock_time` starts at midnight.
    :forget_too_soon => expect send("office", "FORGET {clock_time(@hour + 1)}") == "ERR bad_time"
    :enter(car) => expect send("north", "ENTER {car.name}") == @enter(car)
    :enter_while_stalled(car) => @enter_while_stalled(car)
    :exit(car) => {
      expect send("south", "EXIT {car.name}") == "OPEN recorded"
      plate = plate_of(car)
      stop = @inside.swap_remove(plate)
      if stop is not none or @last_exits.get(plate) != some(@hour) {
        @note("exit {plate} {stop?.words("south") else "- south"}")
        now = @hour
        @last_exits.retain((_, hour) => hour >= now)
        @last_exits[plate] = now
      }
    }
    :clear(car) => {
      reply = send("ranger", "CLEAR {car.name}")
      stop = @inside.swap_remove(plate_of(car))
      expect reply == if stop is none { "ERR not_inside" } else { "OK" }
      if stop is some(ended) { @note("cleared {plate_of(car)} {ended.words("ranger")}") }
    }
    :collect => {
      expect untimed_events() == @events[@collected..]
      @collected = @events.size
      expect send("office", "ACK {@collected}") == "OK"
    }
    :pass_an_hour => {
      move_clock(1h)
      @hour += 1
    }
    :set_back_an_hour => if @hour > -9 {  // `clock_time` starts at midnight.
      move_clock(-1h)
      @hour -= 1
    }
    :restart => cut_power_and_restart()
  }
}

test "the server agrees with a plain model" (steps: Steps) {
  set_time_limit(120s)
  with_server(() => {
    var model = Model {}
    model.try_step(:reserve(:first, 0, :a, 1, 1, 1))  // so that short runs have entries too
    model.try_step(:issue(:first, :b, 2, 2))
    for step in steps {
      model.try_step(step)
      model.check_listings()
    }

    model.try_step(:collect)
  })
}

// ## A model of late messages
// This follows the rules for the times that clients give, to the second. It forgets nothing as time
// passes, and both cars have a reservation throughout.

// No sum of 30 of these is 2 minutes, where a line's time in transit would decide.
table Pause     | length: Duration {
  no_time       | 0s
  second        | 1s
  over_a_minute | 70s
  long          | 10m
}

// How a given time is placed, from the start of a second.
table Shift          | by: Duration {
  on_it              | 0s
  just_before        | -1us
  late_in_it         | 900ms
  next_second        | 1s
  two_minutes_before | -2m
  hours_before       | -3h
}

type Given = nothing | malformed | near_now(Shift) | near_entry(Shift) | as_last_time
type Tag = one | two

type Move =
  | enter(Car)
  | exit(car: Car, tag: Tag?, given: Given)
  | clear(car: Car, given: Given)
  | restart

type Moves = List<(Pause, Move)> where it.size <= 30

data Left { car: Car, tag: Tag?, given: Moment?, arrived: Moment }

type TimeModel {
  now: Moment,
  entries: Map<Text, Moment> = Map(),  // From a plate that's inside to its entry's second.
  exits: List<Left> = [],
  last_given: Moment? = none,
  events: List<Text> = [],
}

fn TimeModel.note(edit self, at: Moment, text: Str) {
  @events.push("{@events.size + 1} {time.Timestamp.of(at.round_down(1s))} {text}")
}

// Returns the word to send, and the time that it stands for.
fn TimeModel.give(edit self, car: Car, given: Given) -> (Text, Moment?) {
  second = @now.round_down(1s)
  at = match given {
    :nothing => return ("", none)
    :malformed => return ("@soon", none)
    :near_now(shift) => second + shift.by
    :near_entry(shift) => (@entries.get(plate_of(car)) else second) + shift.by
    :as_last_time => @last_given else second
  }

  @last_given = at
  ("@{time.Timestamp.of(at)}", at)
}

fn TimeModel.enter(edit self, car: Car) {
  plate = plate_of(car)
  reply = send("north", "ENTER {plate}")
  if @entries.has(plate) {
    expect reply == "REFUSE already_inside"
    return
  }

  expect reply == "OPEN reserved r1"
  @entries[plate] = @now.round_down(1s)
  @note(@now, "entry {plate} r1 north")
}

fn TimeModel.exit(edit self, car: Car, tag: Tag?, how: Given) {
  plate = plate_of(car)
  (word, sent) = @give(car, how)
  reply = send("south", "EXIT {plate} {word} {tag.map(it => "#{it.name}") else ""}")
  given = if sent is some(moment) and moment <= @now { sent } else { none }
  if given is some(moment) and @entries.get(plate) is some(entered) and moment < entered {
    expect reply == "OPEN late"
    return
  }

  expect reply == "OPEN recorded"
  at = given else @now
  repeated = @exits.filter(
    earlier => earlier.car == car
      and -2m <= at - (earlier.given else earlier.arrived) <= 2m
      and (not @entries.has(plate) or (tag is not none and tag == earlier.tag))
  )
  if repeated.any(earlier => @now - earlier.arrived <= 2m) { return }

  // A repeat that arrives any later may be recorded again, or not.
  if not repeated.is_empty() and list("office", "EVENTS 0").size == @events.size { return }

  @note(at, "exit {plate} {if @entries.swap_remove(plate) is none { "-" } else { "r1" }} south")

  // Of a plate's exits that gave the same time, or none, only the last can be repeated.
  @exits.retain(earlier => earlier.car != car or earlier.given != given)
  @exits.push(Left { car, tag, given, arrived: @now })
}

fn TimeModel.clear(edit self, car: Car, how: Given) {
  plate = plate_of(car)
  (word, sent) = @give(car, how)
  reply = send("ranger", "CLEAR {plate} {word}")
  expect reply == match @entries.get(plate) {
    _ if how is :malformed => "ERR bad_time"
    none => "ERR not_inside"
    some(entered) if sent is some(named) and not (entered <= named < entered + 1s) => "ERR stale"
    else => "OK"
  }

  if reply == "OK" {
    @entries.swap_remove(plate)
    @note(@now, "cleared {plate} r1 ranger")
  }
}

test "however late a message is, it ends only the visit that its time belongs to" (moves: Moves) {
  set_time_limit(120s)
  with_server(() => {
    expect send("office", "RESERVE r1 1 {whole_day} 0 A,B") == "OK"
    var model = TimeModel { now: time.parse(today("09:00:00.4")) else panic("it's a valid time") }
    first: Moves = [(:no_time, :enter(:a))]  // so that short runs have a visit too
    for (pause, move) in first + moves {
      model.now += pause.length
      set_clock("{model.now}")
      match move {
        :enter(car) => model.enter(car)
        :exit(car, tag, given) => model.exit(car, tag, given)
        :clear(car, given) => model.clear(car, given)
        :restart => cut_power_and_restart()
      }

      expect list("office", "EVENTS 0") == model.events
      expect untimed(list("ranger", "INSIDE"))
        == model.entries.keys().sorted().map(plate => "{plate} r1 north")
    }
  })
}

// ## A model of the plates on disk
// Each exit here has a plate of its own, which nothing else names once its event is acknowledged.

// No sum of these times 35 seconds is 2 minutes, where a line's time in transit would decide.
type Ticks = Int where -4 <= it <= 4

type Happening =
  | exit(seconds_ago: u16?)
  | tick(Ticks)
  | jump_ten_years(is_forward: Bool)
  | forget(seconds_ago: u16)
  | restart

type Happenings = List<Happening> where it.size <= 20

data Trace { plate: Text, line: Text, arrived: Moment, may_be_gone: Bool = false }

fn Trace.is_near(self, now: Moment) -> Bool { -2m <= now - @arrived <= 2m }

test "FORGET leaves a plate on disk just if its exit is within 2 minutes" (happenings: Happenings) {
  set_time_limit(120s)
  with_server(() => {
    var now = time.parse(today("09:00:00")) else panic("it's a valid time")
    var traces = List<Trace>()
    first: Happenings = [:exit(none), :exit(600)]  // so that short runs have exits too
    for happening in first + happenings + [:forget(0)] {
      set_clock("{now}")
      match happening {
        :exit(seconds_ago) => {
          plate = "CAR{traces.size}X"
          line = "EXIT {plate} {seconds_ago.map(ago => "@{now - 1s * ago}") else ""}"
          expect send("south", line) == "OPEN recorded"
          for edit trace in traces {
            if now - trace.arrived > 2m { trace.may_be_gone = true }
          }

          traces.push(Trace { plate, line, arrived: now })
          expect send("office", "ACK {traces.size}") == "OK"
        }
        :tick(ticks) => now += 35s * ticks
        :jump_ten_years(is_forward) => if is_forward {
          now += 24h * 3_650
        } else if now.seconds() > 1_000_000_000 {  // A machine's clock isn't set before 1970.
          now -= 24h * 3_650
        }
        :forget(seconds_ago) => {
          forget("{now - 1s * seconds_ago}")
          for edit trace in traces {
            if not trace.is_near(now) {
              expect not is_on_disk(trace.plate)
              trace.may_be_gone = true
            } else if not trace.may_be_gone {
              expect is_on_disk(trace.plate)
            }
          }
        }
        :restart => cut_power_and_restart()
      }
    }

    // An exit that has stayed still counts once.
    for trace in traces {
      set_clock("{trace.arrived}")
      if not trace.may_be_gone { expect send("south", trace.line) == "OPEN recorded" }
    }

    expect list("office", "EVENTS").is_empty()
  })
}
