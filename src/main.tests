// Scenes of the gate's main job, which run the real main on a simulated network, disk and clock.
// The other topics have theirs in scenes/.
import server/scenarios {
  checkpoint, close, kill, move_clock, send_sigterm, set_disk_fault, start, wait, write_bytes,
}
import ./scenes/helpers {
  begin_at, clients, current_stay, cut_power_and_restart, list, reconnect, reserve, send, settings,
  sign_in, this_morning, today, untimed, untimed_events, with_server,
}

with scenarios

// ## Connections

test "a client that doesn't sign in is disconnected, and its later lines aren't run" {
  (first_line, expected) = each(
    ("PING", "ERR hello_first\n"),
    ("HELLO office guess", "ERR bad_token\n"),
    ("HELLO office north-0123456789abcdef", "ERR bad_token\n"),
  )
  with_server(() => {
    reply = write_bytes("stranger", "{first_line}\nRESERVE r1 9 {current_stay} 0 A1\n", 1s)
    expect reply.bytes() == expected
    expect reply.is_closed()
    expect send("office", "RESERVE r1 1 {current_stay} 0 B2") == "OK"
  })
}

test "a stranger doesn't keep its connection by saying nothing, or by never ending its line" {
  (sent, expected, timeout) = each(("", "", 11s), ("X".repeat(3_000), "ERR too_long\n", 1s))
  with_server(() => {
    reply = write_bytes("stranger", sent, timeout)
    expect reply.bytes() == expected
    expect reply.is_closed()
  })
}

test "a token only signs in for its own role" {
  role = each("camera", "office", "staff")
  (own_role, name) = each(clients)
  with_server(() => {
    expect send("stranger", "HELLO {role} {name}-0123456789abcdef")
      == if role == own_role { "OK {name}" } else { "ERR bad_token" }
  })
}

test "a camera stays connected through bad lines and a quiet night" {
  with_server(() => {
    expect send("north", "WHAT") == "ERR unknown_command"
    expect send("north", "X".repeat(5_000)) == "ERR too_long"
    wait(12h)
    expect send("north", "ping\r") == "OK"
  })
}

test "an entry with bytes that aren't UTF-8 is refused" {
  with_server(() => {
    reserve("M1")
    expect send("north", concat(["ENTER M", [0xdc], "1"])) == "REFUSE unreadable"
  })
}

test "a car leaves though its line has a byte-order mark or a no-break space" {
  line = each("\u{feff}EXIT A1", "EXIT\u{a0}A1")
  with_server(() => {
    expect send("lane", "\u{feff}HELLO camera south-0123456789abcdef") == "OK south"
    expect send("lane", line) == "OPEN recorded"
    expect untimed_events() == ["1 exit A1 - south"]

    reserve("A1")
    expect send("north", "ENTER A1") == "OPEN reserved r1"
    expect send("lane", line) == "OPEN recorded"
    expect list("ranger", "INSIDE").is_empty()
  })
}

test "half a line from a link that dropped isn't run" {
  with_server(() => {
    _ = write_bytes("office", "RESERVE r1 1 {current_stay} 0 A1", 1s)
    reconnect()
    expect send("office", "RESERVE r1 1 {current_stay} 0 A123") == "OK"
  })
}

// test/hung_disk.py does this 2,000 times, on the built server.
test "a camera signs in and lets a car out while the office redials a stalled gate" {
  with_server(() => {
    line = "RESERVE r1 1 {current_stay} 0 Z9"
    set_disk_fault(:slow(1m))
    for _ in 0..20 {
      sign_in("redial", "office", "office")
      expect write_bytes("redial", "{line}\n", 10ms).bytes().is_empty()
      close("redial")
    }

    close("south")
    expect write_bytes("south", "HELLO camera south-0123456789abcdef\n", 3s).bytes() == "OK south\n"
    expect write_bytes("south", "EXIT E5\n", 1s).bytes() == "OPEN unsaved\n"
    set_disk_fault(:ok)
    wait(1m)
    expect send("office", line) == "OK"
    expect untimed_events() == ["1 exit E5 - south"]
  })
}

// ## Reservations

test "only the office changes reservations" {
  with_server(() => {
    command = each("RESERVE r1 1 {current_stay} 0 A1", "CANCEL r1 1")
    expect send(each("north", "ranger"), command) == "ERR forbidden"
  })
}

test "a reservation can be sent again, but not replaced by an older one, even after a power cut" {
  with_server(() => {
    expect send("office", "RESERVE r1 2 {current_stay} 0 A1") == "OK"
    cut_power_and_restart()
    expect send("office", "RESERVE r1 {each(1, 2)} {current_stay} 0 B2") == "ERR stale"
    expect send("office", "RESERVE r1 2 {current_stay} 0 A1") == "OK"
    expect send("office", "RESERVE r1 3 {current_stay} 0 B2") == "OK"
  })
}

test "a cancellation stands, even if it overtakes the reservation" {
  was_reserved = each(true, false)
  with_server(() => {
    if was_reserved {
      expect send("office", "RESERVE r1 1 {current_stay} 0 A1") == "OK"
    }

    expect send("office", "CANCEL r1 2") == "OK"
    cut_power_and_restart()
    expect send("office", "RESERVE r1 1 {current_stay} 0 A1") == "ERR stale"
    expect send("north", "ENTER A1") == "REFUSE no_reservation"

    expect send("office", "RESERVE r1 3 {current_stay} 0 A1") == "OK"
    expect send("office", "CANCEL r1 2") == "ERR stale"
    expect send("north", "ENTER A1") == "OPEN reserved r1"
  })
}

test "when commands overlap, each gets its own answer, and the higher revision stands" {
  with_server(() => {
    sign_in("redial", "office", "office")
    (older, newer, cleared) = simulate(
      only: [],
      () => tasks.all(
        () => send("office", "RESERVE r1 1 {current_stay} 0 A1"),
        () => send("redial", "CANCEL r1 2"),
        () => send("ranger", "CLEAR A1"),
      ),
    )

    expect older is "OK" | "ERR stale"
    expect newer == "OK" and cleared == "ERR not_inside"
    expect send("north", "ENTER A1") == "REFUSE no_reservation"
  })
}

test "a plate that's taken off a reservation no longer gets in" {
  with_server(() => {
    expect send("office", "RESERVE r1 1 {current_stay} 0 A1,B2") == "OK"
    expect send("office", "RESERVE r1 2 {current_stay} 0 B2") == "OK"
    expect send("north", "ENTER A1") == "REFUSE no_reservation"
    expect send("north", "ENTER B2") == "OPEN reserved r1"
  })
}

// ## The entrance

test "a guest gets in once the early window opens, whether or not the office is connected" {
  is_office_connected = each(true, false)
  with_server(() => {
    expect send("office", "RESERVE r1 1 {today("15:00:00")} 2027-06-05T11:00:00Z 120 ABC-123")
      == "OK"
    cut_power_and_restart()
    if not is_office_connected { close("office") }

    move_clock(3h + 59m)
    expect send("north", "ENTER abc 123") == "REFUSE too_early {today("13:00:00")}"
    move_clock(1m)
    expect send("north", "ENTER abc 123") == "OPEN reserved r1"
  })
}

test "a guest gets in with a plate in another script, or with a typeset hyphen or dot" {
  (booked, seen) = each(
    ("बा २ च १२३४", "बा२च१२३४"),
    ("กข 1234 กรุงเทพ", "กข1234กรุงเทพ"),
    ("品川 500 さ ・・12", "品川500さ12"),
    ("AB\u{2011}123", "AB123"),
    ("AB–123", "AB 123"),
    ("AB•123", "AB-123"),
  )
  with_server(() => {
    reserve("A1,{booked}")
    expect send("north", "ENTER {seen}") == "OPEN reserved r1"
  })
}

test "a guest gets in and out with a plate that has symbols" {
  with_server(() => {
    expect send("office", "RESERVE r2 1 {current_stay} 0 RV9,M&M,I♥NY") == "OK"
    for seen in ["RV9", "m&m", "I NY"] {
      expect send("north", "ENTER {seen}") == "OPEN reserved r2"
    }

    expect untimed(list("ranger", "INSIDE")) == ["INY r2 north", "MM r2 north", "RV9 r2 north"]
    expect send("north", "ENTER MM") == "REFUSE already_inside"
    for seen in ["A?1", "A*1", "A,1", "&♥"] {
      expect send("north", "ENTER {seen}") == "REFUSE unreadable"
    }

    expect untimed(list("ranger", "INSIDE M&M")) == ["RV9 r2 north"]
    expect send("south", "EXIT I❤\u{fe0f}NY") == "OPEN recorded"
    expect send("ranger", "CLEAR M+M") == "OK"
    expect untimed(list("ranger", "INSIDE")) == ["RV9 r2 north"]
  })
}

test "a guest gets in with a plate of up to 96 bytes, and a longer one is rejected with the rest" {
  with_server(() => {
    long: List<Text> = ["ঢাকা মেট্রো-গ ১২-৩৪৫৬", "1กข 1234 กรุงเทพมหานคร", "A".repeat(96)]
    expect send("office", "RESERVE r3 1 {current_stay} 0 {long.join(",")}") == "OK"
    for seen in long { expect send("north", "ENTER {seen}") == "OPEN reserved r3" }

    expect send("office", "RESERVE r4 1 {current_stay} 0 D4,{"A".repeat(97)}") == "ERR bad_plate"
    expect send("north", "ENTER D4") == "REFUSE no_reservation"
  })
}

test "any other car is refused, with the reason" {
  with_server(() => {
    expect send("office", "RESERVE r1 1 2027-05-05T15:00:00Z 2027-05-08T11:00:00Z 0 A1") == "OK"
    expect send("north", "ENTER A1") == "REFUSE stay_over"
    expect send("north", "ENTER B2") == "REFUSE no_reservation"
    expect send("north", "ENTER A?") == "REFUSE unreadable"
    expect send("north", "ENTER") == "REFUSE unreadable"
  })
}

test "a plate doesn't enter again until it has left, even after a power cut" {
  with_server(() => {
    reserve("A1,B2")
    expect send("north", "ENTER A1") == "OPEN reserved r1"
    cut_power_and_restart()
    expect send(each("north", "south"), "ENTER a-1") == "REFUSE already_inside"
    expect send("north", "ENTER B2") == "OPEN reserved r1"

    expect send("south", "EXIT A1") == "OPEN recorded"
    cut_power_and_restart()
    expect send("north", "ENTER A1") == "OPEN reserved r1"
  })
}

test "a camera that lost its answer in a restart gets it by sending the same tag" {
  with_server(() => {
    reserve("A1")
    expect send("north", "ENTER A1 #17") == "OPEN reserved r1"
    cut_power_and_restart()
    expect send("north", "ENTER A1 #17") == "OPEN repeat r1"
    expect send("north", "ENTER A1 #18") == "REFUSE already_inside"
    expect untimed_events() == ["1 entry A1 r1 north"]
  })
}

test "when two cameras see a plate at once, only one admits it" {
  with_server(() => {
    reserve("A1")
    replies =
      simulate(only: [], () => tasks.map(["north", "south"], name => send(name, "ENTER A1")))
    expect replies.sorted() == ["OPEN reserved r1", "REFUSE already_inside"]
  })
}

test "when two cameras see different plates at once, each gets the answer for its own" {
  with_server(() => {
    reserve("A1")
    (guest, stranger) = simulate(
      only: [],
      () => tasks.all(() => send("north", "ENTER A1"), () => send("south", "ENTER B2")),
    )
    expect guest == "OPEN reserved r1" and stranger == "REFUSE no_reservation"
  })
}

test "an answer that comes too late isn't given to the camera's next car" {
  with_server(() => {
    reserve("A1")
    set_disk_fault(:slow(3s))
    expect send("north", "ENTER A1") == "REFUSE unavailable"
    set_disk_fault(:ok)
    expect send("north", "ENTER B2") == "REFUSE no_reservation"
  })
}

test "the entrance stays shut while the disk has failed, and the guest gets in afterward" {
  with_server(() => {
    reserve("A1")
    set_disk_fault(each(:full, :error, :slow(1m)))
    expect send("north", "ENTER A1") == "REFUSE unavailable"
    expect send("south", "ENTER A1") == "REFUSE unavailable"

    set_disk_fault(:ok)
    wait(2m)
    expect send("north", "ENTER A1") == "OPEN reserved r1"
  })
}

test "an entry that was refused when its sync failed doesn't turn up after a restart" {
  has_recovered = each(true, false)
  with_server(() => {
    reserve("A1")
    set_disk_fault(:error)
    expect send("north", "ENTER A1") == "REFUSE unavailable"
    if has_recovered {
      set_disk_fault(:ok)
      wait(1m)
    }

    kill()  // Unlike a power cut, this keeps what wasn't synced.
    set_disk_fault(:ok)
    start([])
    reconnect()
    expect send("north", "ENTER A1") == "OPEN reserved r1"
  })
}

// ## The exit

test "a car leaves though its reservation was canceled, or it never had one" {
  with_server(() => {
    reserve("A1")
    expect send("north", "ENTER A1") == "OPEN reserved r1"
    expect send("office", "CANCEL r1 2") == "OK"
    expect send("north", "EXIT {each("A1", "B2")}") == "OPEN recorded"
  })
}

test "a car leaves though its plate is unreadable" {
  plate = each(concat([""]), concat(["???"]), [0xff, 0], concat(["X".repeat(5_000)]))
  with_server(() => {
    expect write_bytes("north", concat([" exit ", plate, "\n"]), 1s).bytes() == "OPEN unreadable\n"
    expect send("north", "PING") == "OK"
  })
}

test "anyone's EXIT gets OPEN, but only a camera's is recorded" {
  with_server(() => {
    reserve("A1")
    expect send("north", "ENTER A1") == "OPEN reserved r1"
    expect send(each("stranger", "office", "ranger"), "EXIT A1") == "OPEN not_a_camera"
    expect send("north", "ENTER A1") == "REFUSE already_inside"
  })
}

test "cars leave promptly though the disk has failed, and that's saved once it recovers" {
  with_server(() => {
    reserve("A1,B2")
    for plate in ["A1", "B2"] { expect send("north", "ENTER {plate}") == "OPEN reserved r1" }
    set_disk_fault(each(:full, :error, :slow(1m)))
    for plate in ["A1", "B2"] {
      expect write_bytes("north", "EXIT {plate}\n", 1s).bytes() == "OPEN unsaved\n"
    }

    set_disk_fault(:ok)
    wait(2m)
    cut_power_and_restart()
    for plate in ["A1", "B2"] { expect send("north", "ENTER {plate}") == "OPEN reserved r1" }
  })
}

fn main_with_room_for_two() -> u8 {
  run_gate(backlog.new(max_jobs: 2)) catch _ { return 1 }
  0
}

test "with the backlog full, cars still leave, none enters, and what was waiting is saved in order" {
  fault = each<scenarios.DiskFault>(:full, :error, :slow(1m))
  scenarios.run(main_with_room_for_two, settings: settings, () => {
    begin_at(this_morning)
    reserve("A1,B2,C3,D4,E5")
    inside = ["A1", "B2", "C3", "D4"]
    for plate in inside { expect send("north", "ENTER {plate}") == "OPEN reserved r1" }
    expect send("office", "ACK 4") == "OK"

    // The recorder holds the first exit, and the next two fill the backlog.
    set_disk_fault(fault)
    for plate in inside {
      expect write_bytes("south", "EXIT {plate}\n", 1s).bytes() == "OPEN unsaved\n"
    }

    expect write_bytes("north", "ENTER E5\n", 1s).bytes() == "REFUSE unavailable\n"

    set_disk_fault(:ok)
    wait(2m)
    expect untimed_events() == ["5 exit A1 r1 south", "6 exit B2 r1 south", "7 exit C3 r1 south"]
    expect untimed(list("ranger", "INSIDE")) == ["D4 r1 north"]
    expect send("south", "EXIT D4") == "OPEN recorded"
    expect send("north", "ENTER E5") == "OPEN reserved r1"
  })
}

test "entries that were refused while the disk was out leave room in the backlog for an exit" {
  fault = each<scenarios.DiskFault>(:full, :error, :slow(1m))
  scenarios.run(main_with_room_for_two, settings: settings, () => {
    begin_at(this_morning)
    reserve("A1,B2,C3")
    for plate in ["A1", "B2"] { expect send("north", "ENTER {plate}") == "OPEN reserved r1" }

    set_disk_fault(fault)
    expect send("south", "EXIT A1") == "OPEN unsaved"
    for _ in 0..3 { expect send("north", "ENTER C3") == "REFUSE unavailable" }
    expect send("south", "EXIT B2") == "OPEN unsaved"

    set_disk_fault(:ok)
    wait(2m)
    expect untimed_events()[2..] == ["3 exit A1 r1 south", "4 exit B2 r1 south"]
  })
}

test "a shutdown saves the exits that are waiting for a slow disk" {
  with_server(() => {
    reserve("A1,B2")
    for plate in ["A1", "B2"] { expect send("north", "ENTER {plate}") == "OPEN reserved r1" }
    set_disk_fault(:slow(1s))
    for plate in ["A1", "B2"] { expect send("north", "EXIT {plate}") == "OPEN unsaved" }
    since = checkpoint()
    send_sigterm()
    expect since.exit_codes() == [0]

    set_disk_fault(:ok)
    start([])
    reconnect()
    for plate in ["A1", "B2"] { expect send("north", "ENTER {plate}") == "OPEN reserved r1" }
  })
}

test "an exit that's answered as a shutdown begins is saved" {
  with_server(() => {
    since = checkpoint()
    (reply, _) = simulate(only: [], () => tasks.all(() => send("south", "EXIT A1"), send_sigterm))
    expect since.exit_codes() == [0]

    start([])
    reconnect()
    expect untimed_events() == if reply == "" { [] } else { ["1 exit A1 - south"] }
  })
}

test "a shutdown doesn't hang on a full disk, and the camera can send its lost exit again" {
  with_server(() => {
    reserve("A1")
    expect send("north", "ENTER A1") == "OPEN reserved r1"
    set_disk_fault(:full)
    expect send("south", "EXIT A1 #1") == "OPEN unsaved"
    since = checkpoint()
    send_sigterm()
    expect since.exit_codes() == [0]

    set_disk_fault(:ok)
    start([])
    reconnect()
    expect send("north", "ENTER A1") == "REFUSE already_inside"
    expect send("south", "EXIT A1 #1") == "OPEN recorded"
    expect untimed_events() == ["1 entry A1 r1 north", "2 exit A1 r1 south"]
  })
}

// ## Events

test "the office collects what it missed, and can ask again until it acknowledges that" {
  with_server(() => {
    reserve("A1")
    close("office")
    expect send("north", "ENTER A1") == "OPEN reserved r1"
    expect send("north", "ENTER B2") == "REFUSE no_reservation"
    move_clock(1h)
    for plate in ["A1", "B2"] { expect send("south", "EXIT {plate}") == "OPEN recorded" }
    sign_in("office", "office", "office")

    missed: List<Text> = ["1 entry A1 r1 north", "2 exit A1 r1 south", "3 exit B2 - south"]
    expect untimed_events() == missed
    expect list("office", "EVENTS 2") is [last] and last.starts_with("3 2027-06-02T10:00:0")
    cut_power_and_restart()
    expect untimed_events() == missed

    expect send("office", "ACK 2") == "OK"
    expect untimed_events() == ["3 exit B2 - south"]
    expect send("office", "ACK 3") == "OK"
    cut_power_and_restart()
    expect send("north", "ENTER A1") == "OPEN reserved r1"
    expect untimed_events() == ["4 entry A1 r1 north"]
  })
}

test "only the office collects events, and it can't skip those that are still to come" {
  with_server(() => {
    expect send(each("north", "ranger"), each("EVENTS", "ACK 0")) == "ERR forbidden"
    for command in ["EVENTS 1", "ACK 1"] { expect send("office", command) == "ERR no_such_event" }
  })
}

test "the office is told of an entry that was saved after the gate had refused it" {
  with_server(() => {
    reserve("A1")
    set_disk_fault(:slow(3s))
    expect send("north", "ENTER A1") == "REFUSE unavailable"
    wait(10s)
    expect untimed_events() == ["1 entry A1 r1 north", "2 withdrawn A1 r1 north"]
  })
}

test "an entry that's withdrawn doesn't take the next camera's entry with it" {
  with_server(() => {
    reserve("A1")
    set_disk_fault(:slow(3s))
    expect send("north", "ENTER A1") == "REFUSE unavailable"
    set_disk_fault(:ok)
    expect send("south", "ENTER A1") == "OPEN reserved r1"
    wait(10s)
    expect untimed_events()
      == ["1 entry A1 r1 north", "2 withdrawn A1 r1 north", "3 entry A1 r1 south"]
    expect send("north", "ENTER A1") == "REFUSE already_inside"
  })
}

// ## Staff

test "staff see who is inside and correct a missed exit, and the office is told who did" {
  with_server(() => {
    reserve("A1,B2")
    for plate in ["B2", "A1"] { expect send("north", "ENTER {plate}") == "OPEN reserved r1" }
    expect untimed(list(each("ranger", "office"), "INSIDE")) == ["A1 r1 north", "B2 r1 north"]
    expect untimed(list("ranger", "INSIDE A1")) == ["B2 r1 north"]

    expect send("ranger", "CLEAR a 1") == "OK"
    cut_power_and_restart()
    expect send("ranger", "CLEAR A1") == "ERR not_inside"
    expect send("north", "ENTER A1") == "OPEN reserved r1"
    expect send("north", "ENTER B2") == "REFUSE already_inside"
    expect untimed_events()[2..] == ["3 cleared A1 r1 ranger", "4 entry A1 r1 north"]
  })
}

test "staff can clear a plate as it's listed" {
  with_server(() => {
    reserve("Nº 1")
    expect send("north", "ENTER Nº 1") == "OPEN reserved r1"
    listed = untimed(list("ranger", "INSIDE"))[0].cut(' ').0
    expect send("ranger", "CLEAR {listed}") == "OK"
  })
}

test "only staff clear a plate, and only a camera admits one" {
  with_server(() => {
    reserve("A1")
    for name in ["office", "ranger"] { expect send(name, "ENTER A1") == "ERR forbidden" }
    expect send("north", "ENTER A1") == "OPEN reserved r1"
    for name in ["office", "north"] { expect send(name, "CLEAR A1") == "ERR forbidden" }
    expect send("north", "INSIDE") == "ERR forbidden"
  })
}

// ## The clock

test "with the clock set back, a plate is still inside, leaves, and has its events in order" {
  with_server(() => {
    reserve("A1")
    expect send("north", "ENTER A1 #1") == "OPEN reserved r1"
    step = each(-10s, -2h, -24h * 3_650)
    move_clock(step)
    if each(true, false) { cut_power_and_restart() }
    expect send("north", "ENTER A1") == "REFUSE already_inside"
    expect send("north", "ENTER A1 #1")
      == if step == -10s { "OPEN repeat r1" } else { "REFUSE already_inside" }

    expect send("south", "EXIT A1") == "OPEN recorded"
    expect untimed_events() == ["1 entry A1 r1 north", "2 exit A1 r1 south"]
  })
}

test "a guest whose answer was lost gets in, though the clock has stepped back since" {
  with_server(() => {
    reserve("A1")
    expect send("north", "ENTER A1 #1") == "OPEN reserved r1"
    cut_power_and_restart()
    move_clock(-30s)
    expect send("north", "ENTER A1 #1") == "OPEN repeat r1"
  })
}

test "a resent exit doesn't end the next visit, though the clock has stepped back since" {
  with_server(() => {
    reserve("A1")
    expect send("south", "EXIT A1 #1") == "OPEN recorded"
    move_clock(-30s)
    expect send("north", "ENTER A1") == "OPEN reserved r1"
    expect send("south", "EXIT A1 #1") == "OPEN recorded"
    expect send("north", "ENTER A1") == "REFUSE already_inside"
  })
}

test "a window that had opened is shut while the clock is set back before it" {
  with_server(() => {
    reserve("A1,B2")
    expect send("north", "ENTER A1") == "OPEN reserved r1"
    move_clock(-2h)
    expect send("north", "ENTER B2") == "REFUSE too_early {today("08:00:00")}"
    move_clock(1h)
    expect send("north", "ENTER B2") == "OPEN reserved r1"
  })
}

test "an exit under a fast clock doesn't hide the next one, once the clock is put right" {
  with_server(() => {
    reserve("A1")
    move_clock(1h)
    expect send("south", "EXIT A1 #1") == "OPEN recorded"
    move_clock(-1h)
    expect send("north", "ENTER A1") == "OPEN reserved r1"
    for _ in 0..2 { expect send("south", "EXIT A1 #1") == "OPEN recorded" }
    expect untimed_events() == ["1 exit A1 - south", "2 entry A1 r1 north", "3 exit A1 r1 south"]
  })
}

test "setting the clock back doesn't keep a car waiting for a stalled disk" {
  with_server(() => {
    set_disk_fault(:slow(1m))
    expect write_bytes("south", "EXIT A1\n", 100ms).bytes().is_empty()
    move_clock(-1h)
    expect write_bytes("south", "", 1s).bytes() == "OPEN unsaved\n"
  })
}
