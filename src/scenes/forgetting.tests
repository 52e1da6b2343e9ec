// Scenes of the office's FORGET.
import server/scenarios { kill, move_clock, set_disk_fault, start, wait, write_bytes }
import ./helpers {
  current_stay, cut_power_and_restart, evening, forget, is_on_disk, issue, last_month, list,
  reconnect, reserve, send, set_clock, this_morning, today, untimed, untimed_events, with_server,
}

with scenarios

test "only the office has a stay forgotten, which takes its plates off the disk for good" {
  with_server(() => {
    expect send("office", "RESERVE r1 1 {last_month} 0 OLDCAR1") == "OK"
    for name in ["north", "ranger"] {
      expect send(name, "FORGET {this_morning}") == "ERR forbidden"
    }

    expect send("office", "FORGET {today("09:01:00")}") == "ERR bad_time"
    forget("2027-05-08T10:59:59.999999Z")
    expect send("north", "ENTER OLDCAR1") == "REFUSE stay_over"
    expect is_on_disk("OLDCAR1")

    forget("2027-05-08T11:00:00Z")
    expect not is_on_disk("OLDCAR1")
    cut_power_and_restart()
    expect not is_on_disk("OLDCAR1")
    expect send("north", "ENTER OLDCAR1") == "REFUSE no_reservation"
    expect list("office", "EVENTS").is_empty()
  })
}

test "no old message brings back a forgotten stay, but its next revision does" {
  with_server(() => {
    expect send("office", "RESERVE r1 2 {last_month} 0 OLDCAR1") == "OK"
    forget(this_morning)
    cut_power_and_restart()
    for old_version in ["1 {current_stay}", "2 {current_stay}", "2 {last_month}"] {
      expect send("office", "RESERVE r1 {old_version} 0 OLDCAR1") == "ERR stale"
    }

    expect send("office", "CANCEL r1 1") == "ERR stale"
    expect send("office", "CANCEL r1 2") == "OK"
    expect send("north", "ENTER OLDCAR1") == "REFUSE no_reservation"
    expect not is_on_disk("OLDCAR1")

    expect send("office", "RESERVE r1 3 {current_stay} 0 OLDCAR1") == "OK"
    expect send("north", "ENTER OLDCAR1") == "OPEN reserved r1"
  })
}

test "a cancellation still stands after a FORGET, which erases the plates that it replaced" {
  with_server(() => {
    reserve("OLDCAR1")
    expect send("office", "CANCEL r1 2") == "OK"
    forget(this_morning)
    expect not is_on_disk("OLDCAR1")
    expect send("office", "RESERVE r1 1 {current_stay} 0 OLDCAR1") == "ERR stale"
  })
}

test "an ended stay that arrives after a FORGET is kept until the next" {
  with_server(() => {
    forget(this_morning)
    expect send("office", "RESERVE r1 1 {last_month} 0 OLDCAR1") == "OK"
    expect send("north", "ENTER OLDCAR1") == "REFUSE stay_over"
    forget(this_morning)
    expect send("north", "ENTER OLDCAR1") == "REFUSE no_reservation"
  })
}

test "FORGET goes by the clock that the cameras do, though that has just stepped back" {
  with_server(() => {
    checkout = today("09:30:00")
    expect send("office", "RESERVE r1 1 {this_morning} {checkout} 0 A1") == "OK"
    set_clock(today("09:30:01"))
    issue("p1", "1", "T1")
    move_clock(-30s)
    expect send("office", "FORGET {checkout}") == "ERR bad_time"
    expect send("north", "ENTER A1") == "OPEN reserved r1"
  })
}

test "a revoked pass that's forgotten doesn't come back when it's resent, and its id stays taken" {
  with_server(() => {
    line = "PASS p1 {evening} any grandmother VISITOR7"
    expect send("ranger", line) == "OK"
    expect send("ranger", "REVOKE p1") == "OK"
    expect send("office", "ACK 2") == "OK"
    forget("2000-01-01T00:00:00Z")
    cut_power_and_restart()

    expect send("ranger", line) == "ERR stale"
    expect send("ranger", "PASS p1 {evening} 1 visit T1") == "ERR stale"
    expect send("ranger", "REVOKE p1") == "ERR no_such_pass"
    expect send("north", "ENTER VISITOR7") == "REFUSE no_reservation"
    expect list("office", "EVENTS").is_empty()
      and not is_on_disk("VISITOR7")
      and not is_on_disk("grandmother")
  })
}

test "a car that's inside on a forgotten pass is listed, repeated and let out as before" {
  (reporter, line, reply, kind) = each(
    ("south", "EXIT VISITOR7", "OPEN recorded", "exit"),
    ("ranger", "CLEAR VISITOR7", "OK", "cleared"),
  )
  with_server(() => {
    issue("p1", "any", "VISITOR7")
    expect send("north", "ENTER VISITOR7 #1") == "OPEN pass p1"
    expect send("ranger", "REVOKE p1") == "OK"
    uncollected = untimed_events()
    forget(this_morning)
    expect untimed_events() == uncollected
    expect untimed(list("ranger", each("INSIDE", "OVERDUE"))) == ["VISITOR7 p1 north pass"]
    expect send("north", "ENTER VISITOR7 #1") == "OPEN repeat p1"

    expect send(reporter, line) == reply
    expect untimed_events()[3..] == ["4 {kind} VISITOR7 p1 {reporter} pass"]
  })
}

test "an entry is withdrawn though its pass was forgotten while it was being saved" {
  with_server(() => {
    issue("p1", "1", "T1")
    set_clock(today("17:59:59"))
    set_disk_fault(:slow(3s))
    expect send("north", "ENTER T1") == "REFUSE unavailable"
    set_disk_fault(:ok)
    forget(evening)
    expect send("north", "ENTER T1") == "REFUSE no_reservation"
    expect untimed_events()[1..] == ["2 entry T1 p1 north pass", "3 withdrawn T1 p1 north pass"]
  })
}

test "a car that came just before its time ran out gets in, though a FORGET overtakes its reading" {
  (name, line, reply) = each<(Text, Text, Text)>(
    ("office", "RESERVE r1 1 {this_morning} {evening} 0 A1", "OPEN reserved r1"),
    ("ranger", "PASS p1 {evening} 1 visit A1", "OPEN pass p1"),
  )
  with_server(() => {
    expect send(name, line) == "OK"
    set_clock(today("17:59:59.8"))

    // The entry waits in the backlog while this exit is saved.
    set_disk_fault(:slow(400ms))
    expect write_bytes("south", "EXIT B2\n", 50ms).bytes().is_empty()
    expect write_bytes("north", "ENTER A1\n", 200ms).bytes().is_empty()
    forget(evening)
    expect write_bytes("north", "", 1s).bytes() == "{reply}\n"
  })
}

test "the plate and note of a forgotten pass go at the first FORGET after its event has" {
  with_server(() => {
    expect send("ranger", "PASS p1 {evening} any grandmother VISITOR7") == "OK"
    set_clock(evening)
    forget(evening)
    expect untimed_events() == ["1 pass VISITOR7 p1 ranger {evening} any grandmother"]
    expect send("office", "ACK 1") == "OK"
    forget(evening)
    expect not is_on_disk("VISITOR7") and not is_on_disk("grandmother")
  })
}

test "FORGET takes the plates of the season's last cars, and of one that left under a fast clock" {
  with_server(() => {
    move_clock(24h * 3_650)
    expect send("south", "EXIT FASTCAR") == "OPEN recorded"
    move_clock(-24h * 3_650)
    for car in 0..30 {
      expect send("south", "EXIT LASTCAR{car} {if car % 2 == 0 { "@{this_morning}" } else { "" }}")
        == "OPEN recorded"
    }

    expect send("office", "ACK 31") == "OK"
    move_clock(2m)
    forget(each(this_morning, "2027-01-01T00:00:00Z"))
    expect not is_on_disk("LASTCAR") and not is_on_disk("FASTCAR")
  })
}

test "FORGET keeps a guest's exit for 2 minutes, so that a resend counts once, and then erases it" {
  with_server(() => {
    checkout = today("10:00:00")
    expect send("office", "RESERVE r1 1 {this_morning} {checkout} 0 LASTCAR1,NEARCAR2") == "OK"
    for plate in ["LASTCAR1", "NEARCAR2"] {
      expect send("north", "ENTER {plate}") == "OPEN reserved r1"
    }

    set_clock(today("09:57:45"))
    expect send("south", "EXIT LASTCAR1") == "OPEN recorded"
    set_clock(today("09:59:00"))
    near_exit = "EXIT NEARCAR2 #1 @{today("09:59:00")}"
    expect send("south", near_exit) == "OPEN recorded"
    expect send("office", "ACK 4") == "OK"

    set_clock(checkout)
    forget(checkout)
    expect not is_on_disk("LASTCAR1")
    expect send("south", near_exit) == "OPEN recorded"
    expect list("office", "EVENTS").is_empty()

    set_clock(today("10:03:00"))
    forget(checkout)
    expect not is_on_disk("NEARCAR2")
    kill()
    start([])
    reconnect()
    expect not is_on_disk("NEARCAR2")
  })
}

test "an exit that's resent in time counts once, though it's still in line when a FORGET comes" {
  line = "EXIT LASTCAR1 #1 {each("", "@{this_morning}")}"
  fault = each<scenarios.DiskFault>(:full, :error, :slow(1m))
  with_server(() => {
    expect send("south", line) == "OPEN recorded"
    expect send("office", "ACK 1") == "OK"
    wait(110s)
    set_disk_fault(fault)
    for waiting in ["EXIT B2", "EXIT C3", line] { expect send("south", waiting) == "OPEN unsaved" }
    wait(20s)
    if fault is not :slow(_) {
      expect send("office", "FORGET {this_morning}") == "ERR unavailable"
    }

    set_disk_fault(:ok)
    expect write_bytes("office", "FORGET {this_morning}\n", 1m).bytes() == "OK\n"
    expect untimed_events() == ["2 exit B2 - south", "3 exit C3 - south"]
    expect not is_on_disk("LASTCAR1")
  })
}

// ## A day of forgetting

fn forget_a_stay_from_may() {
  set_clock(today("09:00:00"))
  expect send("north", "ENTER OLDCAR1") == "REFUSE stay_over"
  forget("2027-05-01T04:00:00-07:00")
  expect not is_on_disk("OLDCAR1")

  kill()
  start([])
  reconnect()
  expect send("north", "ENTER OLDCAR1") == "REFUSE no_reservation"
  expect send("north", "ENTER EDGECAR3") == "REFUSE stay_over"
  expect send("north", "ENTER BOTHCAR2") == "OPEN reserved r2"
  forget("2027-05-01T04:00:00-07:00")
}

fn reject_bad_requests_to_forget() {
  set_clock(today("09:10:00"))
  for line in ["FORGET {today("09:10:01")}", "FORGET soon"] {
    expect send("office", line) == "ERR bad_time"
  }

  expect send("office", "FORGET") == "ERR bad_arguments"
  for name in ["ranger", "north"] {
    expect send(name, "FORGET {today("09:00:00")}") == "ERR forbidden"
  }

  expect send("north", "ENTER EDGECAR3") == "REFUSE stay_over"
}

fn forget_a_stay_whose_car_is_inside() {
  set_clock(today("09:30:00"))
  expect send("north", "ENTER LATECAR4") == "OPEN reserved r4"
  set_clock(today("10:00:00"))
  expect send("office", "FORGET {today("10:00:00")}") == "OK"
  expect list("ranger", "OVERDUE") == ["LATECAR4 {today("09:30:00")} r4 north"]
  expect send("north", "ENTER LATECAR4") == "REFUSE already_inside"
  expect send("south", "EXIT LATECAR4") == "OPEN recorded"
  expect send("north", "ENTER LATECAR4") == "REFUSE no_reservation"
  expect list("office", "EVENTS").size == 3
  expect list("office", "EVENTS 2") == ["3 {today("10:00:00")} exit LATECAR4 r4 south"]
}

fn extend_a_forgotten_stay() {
  set_clock(today("10:10:00"))
  expect send("office", "RESERVE r4 2 {today("09:00:00")} {today("20:00:00")} 0 LATECAR4") == "OK"
  expect send("north", "ENTER LATECAR4") == "OPEN reserved r4"
}

fn forget_two_passes_of_three() {
  set_clock(today("10:20:00"))
  expect send("ranger", "PASS p1 {today("11:00:00")} any walk-in WALKIN5") == "OK"
  expect send("ranger", "PASS p2 {today("18:00:00")} 1 propane TRUCK6") == "OK"
  expect send("ranger", "PASS p3 {today("18:00:00")} any grandmother VISITOR7") == "OK"
  expect send("ranger", "REVOKE p3") == "OK"
  expect send("north", "ENTER TRUCK6") == "OPEN pass p2"
  expect send("office", "ACK 9") == "OK"

  set_clock(today("11:00:00"))
  expect send("office", "FORGET {today("11:00:00")}") == "OK"
  for text in ["WALKIN5", "VISITOR7", "grandmother"] { expect not is_on_disk(text) }
  expect list("ranger", "PASSES") == ["p2 TRUCK6 {today("18:00:00")} 0 ranger propane"]
  expect send("ranger", "REVOKE p1") == "ERR no_such_pass"
  expect list("office", "EVENTS").is_empty()
}

// test/forget.py does this with 100,000, on the built server.
fn forget_many_stays_as_a_car_leaves() {
  set_clock(today("12:00:00"))
  for guest in 0..50 {
    expect send(
      "office",
      "RESERVE m{guest} 1 2027-05-01T15:00:00Z 2027-05-04T11:00:00Z 0 MAY{guest}",
    ) == "OK"
  }

  set_disk_fault(:slow(100ms))
  expect write_bytes("office", "FORGET {today("12:00:00")}\n", 50ms).bytes().is_empty()
  expect write_bytes("south", "EXIT TRUCK6\n", 1s).bytes() == "OPEN recorded\n"
  set_disk_fault(:ok)
  expect write_bytes("office", "", 10s).bytes() == "OK\n"
  for guest in 0..50 {
    expect send("north", "ENTER MAY{guest}") == "REFUSE no_reservation"
  }

  expect untimed_events() == ["10 exit TRUCK6 p2 south pass"]
}

test "a day of forgetting" {
  with_server(() => {
    april = "2027-04-20T15:00:00Z"
    expect send("office", "RESERVE r1 1 {april} 2027-05-01T11:00:00Z 0 OLDCAR1,BOTHCAR2") == "OK"
    expect send("office", "RESERVE r2 1 {april} 2027-06-03T11:00:00Z 0 BOTHCAR2") == "OK"
    expect send("office", "RESERVE r3 1 {april} 2027-05-01T11:00:01Z 0 EDGECAR3") == "OK"
    expect send("office", "RESERVE r4 1 {april} {today("10:00:00")} 0 LATECAR4") == "OK"
    forget_a_stay_from_may()
    reject_bad_requests_to_forget()
    forget_a_stay_whose_car_is_inside()
    extend_a_forgotten_stay()
    forget_two_passes_of_three()
    forget_many_stays_as_a_car_leaves()
  })
}
