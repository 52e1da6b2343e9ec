// Scenes of the passes that staff issue.
import tasks
import server/scenarios { move_clock, set_disk_fault, wait, write_bytes }
import ./helpers {
  cut_power_and_restart, evening, issue, list, reserve, send, set_clock, sign_in, today, untimed,
  untimed_events, with_server,
}

with scenarios

test "only staff issue a pass, and the office is told of it" {
  with_server(() => {
    line = "PASS p1 2027-06-02T10:00:00.5-08:00 2 propane t-1"
    for name in ["office", "north"] { expect send(name, line) == "ERR forbidden" }
    expect send("ranger", line) == "OK"
    cut_power_and_restart()
    expect untimed_events() == ["1 pass T1 p1 ranger {evening} 2 propane"]
  })
}

test "a pass with a note of two words is rejected, and isn't issued for some other plate" {
  with_server(() => {
    expect send("ranger", "PASS p1 {evening} 1 propane truck TRK6") == "ERR bad_arguments"
    expect list("ranger", "PASSES").is_empty()

    set_clock(today("12:00:00"))
    expect send("ranger", "PASS p1 {evening} 1 propane-truck TRK-6") == "OK"
    expect list("office", "EVENTS")
      == ["1 {today("12:00:00")} pass TRK6 p1 ranger {evening} 1 propane-truck"]
    expect send("north", "ENTER TRK6") == "OPEN pass p1"
  })
}

test "a copy of a pass changes nothing, whoever sends it and when, and any other is stale" {
  with_server(() => {
    issue("p1", "2", "T1")
    expect send("office", "ACK 1") == "OK"
    move_clock(each(0s, 9h, 24h * 3_650))
    cut_power_and_restart()
    sign_in("warden", "staff", "warden")
    expect send("warden", "PASS p1 2027-06-02T10:00:00-08:00 2 visit t-1") == "OK"
    others: List<Text> = [
      "{today("18:00:00.1")} 2 visit T1",
      "2000-01-01T00:00:00Z 2 visit T1",
      "{evening} any visit T1",
      "{evening} 2 Visit T1",
      "{evening} 2 visit T2",
    ]

    for other in others { expect send("ranger", "PASS p1 {other}") == "ERR stale" }
    expect list("office", "EVENTS").is_empty()
  })
}

test "when two of the staff use an id at once, one pass is issued" {
  plate = each("T1", "T2")
  with_server(() => {
    sign_in("warden", "staff", "warden")
    (ranger, warden) = simulate(
      only: [],
      () => tasks.all(
        () => send("ranger", "PASS p1 {evening} 2 visit T1"),
        () => send("warden", "PASS p1 {evening} 2 visit {plate}"),
      ),
    )

    expect [ranger, warden].sorted() == [if plate == "T1" { "OK" } else { "ERR stale" }, "OK"]
    expect list("office", "EVENTS").size == 1
  })
}

test "a pass admits as often as it allows, and a resend, an exit or a clearing doesn't change that" {
  with_server(() => {
    issue("p1", "2", "T1")
    expect send("north", "ENTER T1 #1") == "OPEN pass p1"
    cut_power_and_restart()
    expect send("north", "ENTER T1 #1") == "OPEN repeat p1"
    expect send("north", "ENTER T1 #2") == "REFUSE already_inside"
    expect untimed(list("ranger", "INSIDE")) == ["T1 p1 north pass"]
    expect send("south", "EXIT T1") == "OPEN recorded"

    expect send("north", "ENTER T1 #3") == "OPEN pass p1"
    expect send("ranger", "CLEAR T1") == "OK"
    cut_power_and_restart()
    issue("p1", "2", "T1")
    expect send("north", "ENTER T1 #3") == "REFUSE no_reservation"
    expect untimed_events()[1..] == [
      "2 entry T1 p1 north pass",
      "3 exit T1 p1 south pass",
      "4 entry T1 p1 north pass",
      "5 cleared T1 p1 ranger pass",
    ]
  })
}

test "a reservation comes before a pass with the same id, and its withdrawal gives that nothing" {
  with_server(() => {
    issue("r1", "1", "A1")
    reserve("A1")
    set_disk_fault(:slow(3s))
    expect send("north", "ENTER A1") == "REFUSE unavailable"
    set_disk_fault(:ok)
    expect send("north", "ENTER A1") == "OPEN reserved r1"
    expect send("office", "CANCEL r1 2") == "OK"
    for expected in ["OPEN pass r1", "REFUSE no_reservation"] {
      expect send("south", "EXIT A1") == "OPEN recorded"
      expect send("north", "ENTER A1") == expected
    }

    expect untimed_events()[1..] == [
      "2 entry A1 r1 north",
      "3 withdrawn A1 r1 north",
      "4 entry A1 r1 north",
      "5 exit A1 r1 south",
      "6 entry A1 r1 north pass",
      "7 exit A1 r1 south pass",
    ]
  })
}

test "a reservation that arrives later doesn't affect a pass, and gives the refusal after it" {
  with_server(() => {
    issue("p1", "1", "A1")
    expect send("office", "RESERVE r1 1 {today("10:00:00")} {evening} 0 A1") == "OK"
    expect send("north", "ENTER A1") == "OPEN pass p1"
    expect send("south", "EXIT A1") == "OPEN recorded"
    expect send("north", "ENTER A1") == "REFUSE too_early {today("10:00:00")}"
    set_clock(evening)
    expect send("north", "ENTER A1") == "REFUSE stay_over"
  })
}

test "an entry that a failed disk refused costs its pass nothing" {
  with_server(() => {
    issue("p1", "1", "D1")
    set_disk_fault(each(:full, :error, :slow(1m)))
    for name in ["north", "south"] { expect send(name, "ENTER D1") == "REFUSE unavailable" }

    set_disk_fault(:ok)
    wait(2m)
    cut_power_and_restart()
    expect send("north", "ENTER D1") == "OPEN pass p1"
    expect send("south", "EXIT D1") == "OPEN recorded"
    expect send("north", "ENTER D1") == "REFUSE no_reservation"
  })
}

test "a pass follows the clock, and works at once though that has just stepped back" {
  with_server(() => {
    reserve("A1")
    move_clock(-30s)
    issue("p1", "any", "T1")
    expect send("north", "ENTER T1") == "OPEN pass p1"
    expect send("south", "EXIT T1") == "OPEN recorded"

    move_clock(-1h)
    expect send("north", "ENTER T1") == "REFUSE no_reservation"
    set_clock(evening)
    expect send("north", "ENTER T1") == "REFUSE no_reservation"
    move_clock(-1h)
    expect send("north", "ENTER T1") == "OPEN pass p1"
  })
}

test "staff or the office revoke a pass for good, which ends no visit and no reservation" {
  revoker = each("ranger", "office")
  with_server(() => {
    reserve("A1")
    expect send(revoker, "REVOKE r1") == "ERR no_such_pass"
    issue("r1", "any", "T1")
    expect send("north", "ENTER T1 #1") == "OPEN pass r1"
    expect send("north", "REVOKE r1") == "ERR forbidden"
    for name in [revoker, "office", "ranger"] { expect send(name, "REVOKE r1") == "OK" }

    cut_power_and_restart()
    expect send("north", "ENTER T1 #1") == "OPEN repeat r1"
    expect send("south", "EXIT T1") == "OPEN recorded"
    issue("r1", "any", "T1")
    expect send("north", "ENTER T1 #1") == "REFUSE no_reservation"
    expect send("north", "ENTER A1") == "OPEN reserved r1"
    expect untimed_events()[2..]
      == ["3 revoked T1 r1 {revoker}", "4 exit T1 r1 south pass", "5 entry A1 r1 north"]
  })
}

test "a pass that's revoked after its end stays so when the clock is set back" {
  with_server(() => {
    issue("p1", "any", "T1")
    set_clock(evening)
    expect send("ranger", "REVOKE p1") == "OK"
    move_clock(-1h)
    expect send("north", "ENTER T1") == "REFUSE no_reservation"
    expect untimed_events()[1..] == ["2 revoked T1 p1 ranger"]
  })
}

test "a pass that's revoked while its entry is being withdrawn stays revoked" {
  with_server(() => {
    issue("p1", "1", "T1")
    set_disk_fault(:slow(3s))
    expect send("north", "ENTER T1") == "REFUSE unavailable"
    set_disk_fault(:ok)
    expect send("office", "REVOKE p1") == "OK"
    expect send("north", "ENTER T1") == "REFUSE no_reservation"
    expect untimed_events()[1..]
      == ["2 entry T1 p1 north pass", "3 revoked T1 p1 office", "4 withdrawn T1 p1 north pass"]
  })
}

test "a CLEAR during a stall doesn't make a refused entry use up its pass" {
  with_server(() => {
    issue("p1", "1", "T1")
    set_disk_fault(:slow(10s))
    expect send("north", "ENTER T1 #1") == "REFUSE unavailable"
    expect write_bytes("ranger", "CLEAR T1\n", 1s).bytes().is_empty()
    set_disk_fault(:ok)
    expect write_bytes("ranger", "", 10s).bytes() == "ERR not_inside\n"
    expect send("north", "ENTER T1 #2") == "OPEN pass p1"
    expect untimed_events()[1..]
      == ["2 entry T1 p1 north pass", "3 withdrawn T1 p1 north pass", "4 entry T1 p1 north pass"]
  })
}

test "a CLEAR that waited for a refused entry doesn't end the visit that's next in line" {
  with_server(() => {
    issue("p1", "1", "T1")
    set_disk_fault(:slow(3.5s))
    expect send("north", "ENTER T1 #1") == "REFUSE unavailable"
    expect write_bytes("ranger", "CLEAR T1\n", 500ms).bytes().is_empty()
    set_disk_fault(:ok)
    expect send("north", "ENTER T1 #2") == "OPEN pass p1"
    expect write_bytes("ranger", "", 1s).bytes() == "ERR not_inside\n"
    expect untimed(list("ranger", "INSIDE")) == ["T1 p1 north pass"]
  })
}

test "a CLEAR doesn't get ahead of a withdrawal that's waiting for a failed disk" {
  with_server(() => {
    issue("p1", "1", "T1")
    set_disk_fault(:slow(3s))
    expect send("north", "ENTER T1 #1") == "REFUSE unavailable"
    set_disk_fault(:full)
    wait(5s)
    set_disk_fault(:ok)
    expect send("ranger", "CLEAR T1") == "ERR not_inside"
    expect send("north", "ENTER T1 #2") == "OPEN pass p1"
  })
}

test "staff and the office see the passes that haven't ended or been revoked" {
  asker = each("ranger", "office")
  with_server(() => {
    for (id, entries) in [("p3", "any"), ("p2", "5"), ("p1", "1")] { issue(id, entries, "T1") }
    expect send("north", "ENTER T1") == "OPEN pass p1"
    expect send("ranger", "REVOKE p2") == "OK"
    last = "p3 T1 {evening} any ranger visit"
    expect list(asker, "PASSES") == ["p1 T1 {evening} 0 ranger visit", last]
    for id in ["p1", "p25"] { expect list(asker, "PASSES {id}") == [last] }
    expect send("north", "PASSES") == "ERR forbidden"

    set_clock(evening)
    expect list(asker, "PASSES").is_empty()
  })
}

test "a car is overdue while nothing covers it, whatever it came in on" {
  asker = each("ranger", "office")
  with_server(() => {
    reserve("A1,B2")
    issue("p1", "1", "T1")
    for plate in ["A1", "B2"] { expect send("north", "ENTER {plate}") == "OPEN reserved r1" }
    expect send("north", "ENTER T1") == "OPEN pass p1"
    expect list(asker, "OVERDUE").is_empty()

    expect send("office", "CANCEL r1 2") == "OK"
    issue("p2", "1", "B2")
    expect untimed(list(asker, "OVERDUE")) == ["A1 r1 north"]

    expect send("office", "RESERVE r2 1 {today("20:00:00")} {today("21:00:00")} 60 T1") == "OK"
    set_clock(evening)
    expect untimed(list(asker, "OVERDUE a-1")) == ["B2 r1 north", "T1 p1 north pass"]
    move_clock(1h)
    expect list(asker, "OVERDUE B2").is_empty()
    move_clock(2h)
    expect untimed(list(asker, "OVERDUE B2")) == ["T1 p1 north pass"]
    expect send("north", "OVERDUE") == "ERR forbidden"
  })
}

// ## A day of passes

fn admit_a_walk_in() {
  set_clock(today("09:00:00"))
  expect send("north", "ENTER W1") == "REFUSE no_reservation"
  expect send("ranger", "PASS p1 {today("18:00:00")} any walk-in w-1") == "OK"
  expect send("north", "ENTER W1 #1") == "OPEN pass p1"
  expect send("north", "ENTER W1 #1") == "OPEN repeat p1"
  expect send("north", "ENTER W1") == "REFUSE already_inside"
  expect list("ranger", "INSIDE") == ["W1 {today("09:00:00")} p1 north pass"]
  expect list("office", "EVENTS") == [
    "1 {today("09:00:00")} pass W1 p1 ranger {today("18:00:00")} any walk-in",
    "2 {today("09:00:00")} entry W1 p1 north pass",
  ]
}

fn admit_the_propane_truck_twice() {
  set_clock(today("09:30:00"))
  expect send("ranger", "PASS p2 {today("12:00:00")} 2 propane T1") == "OK"
  expect send("north", "ENTER T1 #2") == "OPEN pass p2"
  expect send("north", "ENTER T1 #2") == "OPEN repeat p2"
  expect list("ranger", "PASSES") == [
    "p1 W1 {today("18:00:00")} any ranger walk-in",
    "p2 T1 {today("12:00:00")} 1 ranger propane",
  ]
  expect send("south", "EXIT T1") == "OPEN recorded"
  expect list("office", "EVENTS 4") == ["5 {today("09:30:00")} exit T1 p2 south pass"]

  set_clock(today("09:40:00"))
  expect send("north", "ENTER T1") == "OPEN pass p2"
  expect send("ranger", "CLEAR T1") == "OK"
  cut_power_and_restart()
  expect send("ranger", "PASS p2 {today("12:00:00")} 2 propane T1") == "OK"
  expect list("office", "EVENTS 7").is_empty()
  expect send("north", "ENTER T1") == "REFUSE no_reservation"
  expect send("ranger", "PASS p2 {today("12:00:00")} 3 propane T1") == "ERR stale"
  expect list("ranger", "PASSES p1") == ["p2 T1 {today("12:00:00")} 0 ranger propane"]
}

fn allow_a_late_checkout() {
  set_clock(today("10:00:00"))
  expect send("ranger", "PASS p3 {today("14:00:00")} 1 late-checkout L1") == "OK"
  expect send("north", "ENTER L1") == "OPEN reserved r5"
  expect list("office", "EVENTS 8") == ["9 {today("10:00:00")} entry L1 r5 north"]
  expect send("south", "EXIT L1") == "OPEN recorded"

  set_clock(today("11:00:00"))
  expect send("north", "ENTER L1") == "OPEN pass p3"
  expect list("ranger", "OVERDUE").is_empty()
}

fn refuse_an_early_arrival() {
  expect send("ranger", "PASS p4 {today("12:00:00")} any visit G1") == "ERR too_early"
  expect send("north", "ENTER G1") == "REFUSE too_early {today("13:00:00")}"
  expect send("ranger", "PASS p4 {today("12:00:00")} any visit H1") == "OK"

  set_clock(today("11:00:01"))
  expect send("ranger", "PASS p4 {today("12:00:00")} any visit H1") == "OK"
  expect send("ranger", "PASS p5 {today("12:00:00")} any visit H1") == "ERR too_early"

  set_clock(today("11:59:59"))
  expect send("north", "ENTER H1") == "OPEN pass p4"
  expect send("south", "EXIT H1") == "OPEN recorded"
  set_clock(today("12:00:00"))
  expect send("north", "ENTER H1") == "REFUSE too_early {today("23:00:01")}"
}

fn revoke_the_walk_in() {
  set_clock(today("13:00:00"))
  for _ in 0..2 { expect send("office", "REVOKE p1") == "OK" }
  expect list("office", "EVENTS 14") == ["15 {today("13:00:00")} revoked W1 p1 office"]
  expect list("ranger", "OVERDUE") == ["W1 {today("09:00:00")} p1 north pass"]
  expect send("south", "EXIT W1") == "OPEN recorded"
  expect send("ranger", "PASS p1 {today("18:00:00")} any walk-in w-1") == "OK"
  expect send("north", "ENTER W1") == "REFUSE no_reservation"
  expect send("office", "REVOKE r4") == "ERR no_such_pass"
}

fn cover_an_overstay_with_a_reservation() {
  set_clock(today("14:00:00"))
  expect list("ranger", "PASSES").is_empty()
  expect list("ranger", "OVERDUE") == ["L1 {today("11:00:00")} p3 north pass"]
  expect send("office", "RESERVE p3 1 {today("12:00:00")} {today("20:00:00")} 0 L1") == "OK"
  expect list("ranger", "OVERDUE").is_empty()
  expect list("ranger", "INSIDE") == ["L1 {today("11:00:00")} p3 north pass"]
  expect send("office", "CANCEL p3 2") == "OK"
  expect list("ranger", "OVERDUE") == ["L1 {today("11:00:00")} p3 north pass"]
}

fn reject_bad_passes() {
  for until in [today("14:00:00"), "2027-06-05T14:00:01Z"] {
    expect send("ranger", "PASS p6 {until} 1 delivery D1") == "ERR bad_stay"
  }

  latest = "2027-06-05T14:00:00Z"
  expect send("ranger", "PASS p6 {latest} 1 delivery D1") == "OK"
  for entries in [0, 100] {
    expect send("ranger", "PASS p7 {latest} {entries} delivery D1") == "ERR bad_number"
  }

  expect send("ranger", "PASS p7 {latest} 1 delivery D?1") == "ERR bad_plate"
  expect send("ranger", "PASS p7 {latest} 1 delivery") == "ERR bad_arguments"
  for name in ["office", "north"] {
    expect send(name, "PASS p7 {latest} 1 delivery D1") == "ERR forbidden"
  }

  for line in ["REVOKE p6", "PASSES", "OVERDUE"] { expect send("north", line) == "ERR forbidden" }
}

fn give_back_a_withdrawn_entry() {
  set_clock(today("15:00:00"))
  set_disk_fault(:slow(3s))
  expect send("north", "ENTER D1") == "REFUSE unavailable"
  wait(10s)
  expect list("office", "EVENTS 17") == [
    "18 {today("15:00:00")} entry D1 p6 north pass",
    "19 {today("15:00:00")} withdrawn D1 p6 north pass",
  ]

  set_disk_fault(:ok)
  expect send("north", "ENTER D1") == "OPEN pass p6"
  expect send("south", "EXIT D1") == "OPEN recorded"
  expect send("north", "ENTER D1") == "REFUSE no_reservation"
}

test "a day of passes" {
  with_server(() => {
    expect send("office", "RESERVE r4 1 {today("15:00:00")} 2027-06-04T11:00:00Z 120 G1") == "OK"
    expect send("office", "RESERVE r5 1 2027-06-01T15:00:00Z {today("11:00:00")} 0 L1") == "OK"
    expect send("office", "RESERVE r6 1 {today("23:00:01")} 2027-06-04T11:00:00Z 0 H1") == "OK"
    admit_a_walk_in()
    admit_the_propane_truck_twice()
    allow_a_late_checkout()
    refuse_an_early_arrival()
    revoke_the_walk_in()
    cover_an_overstay_with_a_reservation()
    reject_bad_passes()
    give_back_a_withdrawn_entry()
  })
}
