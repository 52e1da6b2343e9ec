// Scenes of the times that cameras and staff give.
import tasks
import server/scenarios { set_disk_fault, wait, write_bytes }
import ./helpers {
  cut_power_and_restart, list, send, set_clock, today, untimed, untimed_events, whole_day,
  with_server,
}

with scenarios

fn with_guests_all_day(scenario: fn()) {
  with_server(() => {
    expect send("office", "RESERVE r1 1 {whole_day} 0 A1,B2,C3") == "OK"
    scenario()
  })
}

fn enter_at(time_of_day: Str, plate: Str) {
  set_clock(today(time_of_day))
  expect send("north", "ENTER {plate}") == "OPEN reserved r1"
}

test "a day of late exits" {
  with_guests_all_day(() => {
    // An exit from an earlier visit changes nothing.
    enter_at("09:00:00", "A1")
    set_clock(today("10:00:00"))
    expect send("ranger", "CLEAR A1") == "OK"
    enter_at("10:01:00", "A1")
    set_clock(today("10:30:00"))
    expect send("south", "EXIT A1 #7 @{today("09:30:00")}") == "OPEN late"
    cut_power_and_restart()
    expect send("south", "EXIT A1 #7 @{today("09:30:00")}") == "OPEN late"
    expect list("ranger", "INSIDE") == ["A1 {today("10:01:00")} r1 north"]
    expect send("north", "ENTER A1") == "REFUSE already_inside"
    expect untimed_events()
      == ["1 entry A1 r1 north", "2 cleared A1 r1 ranger", "3 entry A1 r1 north"]

    // One from this visit ends it, at the camera's time.
    set_clock(today("11:00:00"))
    expect send("south", "EXIT A1 @2027-06-02T03:45:00-07:00 #8") == "OPEN recorded"
    expect list("ranger", "INSIDE").is_empty()
    expect list("office", "EVENTS 3") == ["4 {today("10:45:00")} exit A1 r1 south"]

    // Only whole seconds count.
    enter_at("11:10:00.7", "B2")
    set_clock(today("11:20:00"))
    expect send("south", "EXIT B2 @{today("11:09:59")}") == "OPEN late"
    expect send("south", "EXIT B2 @{today("11:10:00")}") == "OPEN recorded"
    expect list("ranger", "INSIDE").is_empty()

    // Repeats go by the exits' own times.
    set_clock(today("12:00:00"))
    expect send("south", "EXIT X9 @{today("08:00:00")}") == "OPEN recorded"
    expect send("south", "EXIT Y9") == "OPEN recorded"
    expect send("south", "EXIT X9 @{today("08:00:03")}") == "OPEN recorded"
    expect send("south", "EXIT X9 @{today("09:00:00")}") == "OPEN recorded"
    expect list("office", "EVENTS 6") == [
      "7 {today("08:00:00")} exit X9 - south",
      "8 {today("12:00:00")} exit Y9 - south",
      "9 {today("09:00:00")} exit X9 - south",
    ]

    // A time that's malformed or in the future counts as not given.
    enter_at("12:10:00", "C3")
    set_clock(today("12:20:00"))
    expect send("south", "EXIT C3 @soon") == "OPEN recorded"
    expect list("office", "EVENTS 10") == ["11 {today("12:20:00")} exit C3 r1 south"]
    enter_at("12:30:00", "C3")
    set_clock(today("12:40:00"))
    expect send("south", "EXIT C3 @2099-01-01T00:00:00Z") == "OPEN recorded"
    expect list("office", "EVENTS 12") == ["13 {today("12:40:00")} exit C3 r1 south"]
    expect send("north", "ENTER C3 @{today("12:40:00")}") == "REFUSE unreadable"
  })
}

test "a camera that sends all its late exits again has each recorded once" {
  with_guests_all_day(() => {
    set_clock(today("12:00:00"))
    for _ in 0..2 {
      for given in ["@{today("08:00:00")}", "", "@{today("09:00:00")}"] {
        expect send("south", "EXIT X9 {given}") == "OPEN recorded"
      }

      cut_power_and_restart()
    }

    expect list("office", "EVENTS").size == 3
  })
}

test "an exit that waits for the disk is judged by its time, as that stood when it arrived" {
  with_guests_all_day(() => {
    for plate in ["A1", "B2", "C3"] { enter_at("10:00:00", plate) }
    set_clock(today("11:00:00"))
    set_disk_fault(each(:full, :error, :slow(1m)))
    for (plate, at) in [("C3", "11:00:30"), ("A1", "09:59:59"), ("B2", "10:30:00")] {
      expect write_bytes("south", "EXIT {plate} @{today(at)}\n", 1s).bytes() == "OPEN unsaved\n"
    }

    wait(40s)
    set_disk_fault(:ok)
    wait(2m)
    cut_power_and_restart()
    expect untimed(list("ranger", "INSIDE")) == ["A1 r1 north"]
    expect list("office", "EVENTS 3")
      == ["4 {today("11:00:00")} exit C3 r1 south", "5 {today("10:30:00")} exit B2 r1 south"]
  })
}

test "a car leaves whatever time its camera gives" {
  (given, dated) = each<(Text, Text)>(
    ("0000-01-01T00:00:00Z", "0000-01-01T00:00:00Z"),
    ("1969-12-31T23:59:59.5Z", "1969-12-31T23:59:59Z"),
    ("0000-01-01T00:00:00+23:59", today("12:00:00")),
    ("9999-12-31T23:59:59Z", today("12:00:00")),
    ("2027-06-02T08:00:00", today("12:00:00")),
    ("", today("12:00:00")),
  )
  with_guests_all_day(() => {
    set_clock(today("12:00:00"))
    expect send("south", "EXIT X9 @{given}") == "OPEN recorded"
    cut_power_and_restart()
    expect list("office", "EVENTS 0") == ["1 {dated} exit X9 - south"]
  })
}

test "a clearing that's sent again doesn't end the car's next visit" {
  with_guests_all_day(() => {
    enter_at("13:00:00.4", "B2")
    set_clock(today("14:00:00"))
    clear = "CLEAR B2 @{each(today("13:00:00"), "2027-06-02T06:00:00-07:00")}"
    expect send("ranger", clear) == "OK"
    expect send("ranger", clear) == "ERR not_inside"
    expect list("office", "EVENTS 1") == ["2 {today("14:00:00")} cleared B2 r1 ranger"]

    enter_at("14:01:00", "B2")
    if each(true, false) { cut_power_and_restart() }
    expect send("ranger", clear) == "ERR stale"
    expect send("ranger", "CLEAR B2 @soon") == "ERR bad_time"
    expect send("north", "ENTER B2") == "REFUSE already_inside"
    expect send("ranger", "CLEAR B2") == "OK"
  })
}

test "a time without its @ isn't taken for part of the plate" {
  (name, command, reply) = each(("south", "EXIT", "OPEN recorded"), ("ranger", "CLEAR", "OK"))
  with_guests_all_day(() => {
    enter_at("10:00:00", "C3")
    expect send(name, "{command} C3 {today("10:00:00")}") == reply
    enter_at("12:00:00", "C3")
  })
}

test "a time without its @ dates an exit, and names the visit to clear" {
  with_guests_all_day(() => {
    enter_at("10:00:00", "C3")
    set_clock(today("11:30:00"))
    expect send("south", "EXIT C3 #2 {today("11:29:00")}") == "OPEN recorded"
    expect list("office", "EVENTS 1") == ["2 {today("11:29:00")} exit C3 r1 south"]

    expect send("north", "ENTER C3") == "OPEN reserved r1"
    expect send("south", "EXIT C3 {today("11:00:00")} #3") == "OPEN late"
    expect send("ranger", "CLEAR C3 {today("10:00:00")}") == "ERR stale"
    expect send("ranger", "CLEAR C 3 {today("11:30:00")}") == "OK"
  })
}

test "when a late exit, a clearing and the car's return overlap, only the old visit ends" {
  with_guests_all_day(() => {
    enter_at("09:00:00", "A1")
    set_clock(today("10:00:00"))
    (left, cleared, entered) = simulate(
      only: [],
      () => tasks.all(
        () => send("south", "EXIT A1 @{today("09:30:00")}"),
        () => send("ranger", "CLEAR A1 @{today("09:00:00")}"),
        () => send("north", "ENTER A1"),
      ),
    )

    expect left is "OPEN recorded" | "OPEN late"
    expect cleared is "OK" | "ERR not_inside" | "ERR stale"
    expect entered is "OPEN reserved r1" | "REFUSE already_inside"
    expect list("ranger", "INSIDE")
      == if entered == "OPEN reserved r1" { ["A1 {today("10:00:00")} r1 north"] } else { [] }
  })
}
