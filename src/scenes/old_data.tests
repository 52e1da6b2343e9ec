// Scenes that start from what earlier versions saved.
import server/scenarios { move_clock }
import ./helpers {
  begin_at, current_stay, cut_power_and_restart, forget, is_on_disk, list, send, settings,
  untimed_events,
}
import ../main

with scenarios

// Starts the server on a data folder that an earlier version wrote, with the clock at this time.
fn with_old_data(folder: [(Str, [u8])], now: Str, scenario: fn()) {
  paths = folder.map(((name, _)) => "data/{name}")
  files = List.filled_by(folder.size, i => (paths[i][..], folder[i].1))
  scenarios.run(main.main, settings: settings, files: files, () => {
    begin_at(now)
    scenario()
  })
}

// The server wrote this folder when saved/ had only its first layout.
const first_layout = embed "first_layout/"

test "data in the first layout opens with the same reservations, cars inside and events" {
  saved = "2027-01-06T07:11:02Z"
  with_old_data(first_layout, saved, () => {
    expect send("north", "ENTER A1 #1") == "OPEN repeat r1"
    expect send("south", "EXIT B2") == "OPEN recorded"  // This repeats event 5.
    expect list("ranger", "INSIDE") == ["A1 {saved} r1 north", "NO5 {saved} r1 north"]
    expect list("office", "EVENTS") == [
      "2 {saved} entry B2 r1 north",
      "3 {saved} entry C3 r1 north",
      "4 {saved} entry NO5 r1 north",
      "5 {saved} exit B2 r1 south",
      "6 {saved} cleared C3 r1 ranger",
    ]

    expect send("north", "ENTER № 5") == "REFUSE already_inside"
    expect send("north", "ENTER กข 1234") == "OPEN reserved r1"
    expect send("north", "ENTER D4") == "REFUSE no_reservation"
    expect send("office", "RESERVE r2 1 {current_stay} 0 D4") == "ERR stale"
  })
}

// The server wrote this one in the third layout, which was the last without passes.
const third_layout = embed "third_layout/"

test "data from before passes opens with the same reservations, cars inside and events" {
  saved = "2027-01-06T09:26:44Z"
  with_old_data(third_layout, saved, () => {
    long = "L".repeat(96)
    expect send("north", "ENTER A1 #1") == "OPEN repeat r1"
    for plate in ["B2", "X9"] { expect send("south", "EXIT {plate}") == "OPEN recorded" }
    expect list("ranger", "INSIDE") == ["A1 {saved} r1 north", "{long} {saved} r1 north"]
    expect list("office", "EVENTS") == [
      "2 {saved} entry B2 r1 north",
      "3 {saved} entry C3 r1 north",
      "4 {saved} entry {long} r1 north",
      "5 {saved} exit B2 r1 south",
      "6 {saved} exit X9 - south",
      "7 {saved} cleared C3 r1 ranger",
    ]

    expect send("south", "EXIT A1") == "OPEN recorded"
    expect send("north", "ENTER B2") == "OPEN reserved r1"
    expect untimed_events()[6..] == ["8 exit A1 r1 south", "9 entry B2 r1 north"]
    expect send("office", "RESERVE r2 1 {current_stay} 0 D4") == "ERR stale"
  })
}

// The fourth layout was the last in which nothing could be forgotten.
const fourth_layout = embed "fourth_layout/"
const fourth_saved_at = "2027-01-06T10:22:02Z"

fn check_what_the_fourth_layout_keeps() {
  saved = fourth_saved_at
  until = "2027-01-07T11:00:00Z"
  expect list("ranger", "INSIDE") == ["A1 {saved} r1 north", "T1 {saved} p1 north pass"]
  expect list("ranger", "PASSES")
    == ["p1 T1 {until} 1 ranger propane", "p3 W1 {until} any ranger walk-in"]
  expect list("office", "EVENTS") == [
    "4 {saved} entry A1 r1 north",
    "5 {saved} entry T1 p1 north pass",
    "6 {saved} pass W1 p3 ranger {until} any walk-in",
  ]

  expect send("north", "ENTER A1 #1") == "OPEN repeat r1"
  expect send("north", "ENTER B2") == "OPEN reserved r1"
  expect send("north", "ENTER VISITOR7") == "REFUSE no_reservation"
  expect send("office", "RESERVE r3 1 {current_stay} 0 D4") == "ERR stale"
}

test "data from before FORGET opens with the same reservations, passes, cars inside and events" {
  with_old_data(fourth_layout, fourth_saved_at, () => {
    check_what_the_fourth_layout_keeps()
    expect send("north", "ENTER SUMMER1") == "REFUSE stay_over"
    expect send("office", "RESERVE r2 2 2026-07-01T15:00:00Z 2026-07-04T11:00:00Z 0 SUMMER1")
      == "OK"
    expect send("ranger", "PASS p2 2027-01-07T11:00:00Z any grandmother VISITOR7") == "OK"
    expect send("ranger", "REVOKE p2") == "OK"
    expect list("office", "EVENTS 7").is_empty()
  })
}

test "data from before FORGET can have its old stays and passes forgotten" {
  with_old_data(fourth_layout, fourth_saved_at, () => {
    details = ["SUMMER1", "VISITOR7", "grandmother"]
    expect details.all(text => is_on_disk(text))
    forget("2027-01-06T00:00:00Z")
    expect not details.any(text => is_on_disk(text))
    cut_power_and_restart()
    check_what_the_fourth_layout_keeps()
    expect send("north", "ENTER SUMMER1") == "REFUSE no_reservation"
  })
}

// This one is in the fifth layout. Only its memory of recent exits names LEFTCAR1 and LEFTCAR2.
const fifth_layout = embed "fifth_layout/"
const just_after_fifth = "2027-01-06T14:11:10Z"

test "data from after a FORGET opens with the same cars inside, events, exits and forgotten ids" {
  with_old_data(fifth_layout, just_after_fifth, () => {
    saved = "2027-01-06T14:11:09Z"
    until = "2027-01-07T11:00:00Z"
    for rest in ["LEFTCAR1", "LEFTCAR2 #2 @2027-01-06T08:00:00Z"] {
      // These are repeats, so they add no event.
      expect send("south", "EXIT {rest}") == "OPEN recorded"
    }

    expect list("ranger", "INSIDE") == ["A1 {saved} r1 north", "T1 {saved} p2 north pass"]
    expect list("ranger", "PASSES") == ["p2 T1 {until} 1 ranger propane"]
    expect list("office", "EVENTS") == [
      "5 {saved} pass T1 p2 ranger {until} 2 propane",
      "6 {saved} entry A1 r1 north",
      "7 {saved} entry T1 p2 north pass",
    ]

    expect send("office", "RESERVE r2 2 {current_stay} 0 SUMMER1") == "ERR stale"
    expect send("ranger", "PASS p1 {until} any visit V7") == "ERR stale"
  })
}

test "FORGET erases the exits that an earlier version remembered" {
  with_old_data(fifth_layout, just_after_fifth, () => {
    expect is_on_disk("LEFTCAR1") and is_on_disk("LEFTCAR2")
    move_clock(2m)
    forget("2000-01-01T00:00:00Z")
    expect not is_on_disk("LEFTCAR")
  })
}
