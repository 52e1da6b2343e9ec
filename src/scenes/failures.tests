// Scenes of failures. One that calls `simulate` runs many times, with a different crash, power cut
// or disk fault inside that call.
import tasks
import server/scenarios { checkpoint, move_clock, set_disk_fault, wait, write_bytes }
import ./helpers {
  current_stay, cut_power_and_restart, evening, forget, is_on_disk, issue, last_month, list,
  reconnect, reserve, send, set_clock, sign_in, this_morning, today, untimed_events, with_server,
}

with scenarios

test "whatever fails, an entry that got OPEN is kept, and a resend gets the guest in just once" {
  with_server(() => {
    reserve("A1")
    reply = simulate(() => send("north", "ENTER A1 #1"))
    reconnect()

    resent = send("north", "ENTER A1 #1")
    if reply == "OPEN reserved r1" {
      expect resent == "OPEN repeat r1"
    } else {
      expect reply is "" | "REFUSE unavailable"
      expect resent is "OPEN reserved r1" | "OPEN repeat r1"
    }

    cut_power_and_restart()
    expect send("south", "ENTER A1") == "REFUSE already_inside"
    expect untimed_events() == ["1 entry A1 r1 north"]
  })
}

// Whether a save was left in doubt by a failed disk, and the server has been started again since.
fn has_stopped_on_a_failed_disk(since: scenarios.Checkpoint) -> Bool {
  since.was_logged("can't save an entry: it may or may not have been saved")
    and since.output().contains("listening on")
}

test "a refused guest isn't left on record as inside, unless the server stops on a failed disk" {
  with_server(() => {
    reserve("A1")
    since = checkpoint()
    reply = simulate(() => send("north", "ENTER A1"))
    wait(10s)
    may_be_inside = reply == "REFUSE unavailable" and has_stopped_on_a_failed_disk(since)
    cut_power_and_restart()

    // NOTES.md gives this limit, and says that staff clear the plate.
    if may_be_inside { expect send("ranger", "CLEAR A1") is "OK" | "ERR not_inside" }
    if reply.starts_with("REFUSE") { expect send("north", "ENTER A1") == "OPEN reserved r1" }
  })
}

test "staff clear a refused entry that a failed sync, a failed truncate and a kill left behind" {
  with_server(() => {
    reserve("A1")
    since = checkpoint()
    reply = simulate(
      replay: "error(Disk.sync_yielding, 1, failed(other)), error(Disk.truncate_and_reopen, 1, failed(other)), restart(after_failed_sync, 1)",
      () => send("north", "ENTER A1"),
    )
    wait(10s)
    expect reply == "REFUSE unavailable" and has_stopped_on_a_failed_disk(since)

    cut_power_and_restart()
    expect send("north", "ENTER A1") == "REFUSE already_inside"
    expect send("ranger", "CLEAR A1") == "OK"
    expect send("north", "ENTER A1") == "OPEN reserved r1"
  })
}

test "whatever fails, an exit is never refused, and a resend records it just once" {
  with_server(() => {
    reserve("A1")
    expect send("north", "ENTER A1") == "OPEN reserved r1"
    reply = simulate(() => send("south", "EXIT A1 #1"))
    expect reply is "OPEN recorded" | "OPEN unsaved" | ""
    reconnect()
    if reply != "OPEN recorded" {
      wait(2s)
      expect send("south", "EXIT A1 #1") == "OPEN recorded"
    }

    cut_power_and_restart()
    expect untimed_events() == ["1 entry A1 r1 north", "2 exit A1 r1 south"]
    expect send("north", "ENTER A1") == "OPEN reserved r1"
  })
}

test "whatever fails, a cancellation that got OK is kept" {
  with_server(() => {
    reserve("A1")
    reply = simulate(() => send("office", "CANCEL r1 2"))
    reconnect()
    if reply != "OK" { expect send("office", "CANCEL r1 2") == "OK" }

    cut_power_and_restart()
    expect send("north", "ENTER A1") == "REFUSE no_reservation"
  })
}

test "whatever fails, an acknowledgment doesn't remove an entry that's made at the same time" {
  with_server(() => {
    reserve("A1,B2")
    expect send("north", "ENTER A1") == "OPEN reserved r1"
    _ = simulate(() => tasks.all(() => send("office", "ACK 1"), () => send("north", "ENTER B2 #1")))
    reconnect()

    expect send("office", "ACK 1") == "OK"
    expect send("north", "ENTER B2 #1").starts_with("OPEN")
    expect untimed_events() == ["2 entry B2 r1 north"]
  })
}

test "whatever fails, a pass that got OK is kept, and a resend issues it just once" {
  with_server(() => {
    reply = simulate(() => send("ranger", "PASS p1 {evening} 1 visit T1"))
    reconnect()
    if reply != "OK" { issue("p1", "1", "T1") }

    cut_power_and_restart()
    expect send("north", "ENTER T1") == "OPEN pass p1"
    expect untimed_events() == ["1 pass T1 p1 ranger {evening} 1 visit", "2 entry T1 p1 north pass"]
  })
}

test "whatever fails, a pass for one entry that two cameras race for admits just once" {
  with_server(() => {
    issue("p1", "1", "T1")
    cameras = ["north", "south"]
    replies = simulate(() => tasks.map(cameras, name => send(name, "ENTER T1 #1")))
    expect replies.count(reply => reply.starts_with("OPEN")) <= 1
    reconnect()

    resent = cameras.map(name => send(name, "ENTER T1 #1")).sorted()
    expect resent[0] is "OPEN pass p1" | "OPEN repeat p1"
    expect resent[1] == "REFUSE already_inside"
    if replies.has("OPEN pass p1") { expect resent[0] == "OPEN repeat p1" }

    expect send("south", "EXIT T1") == "OPEN recorded"
    cut_power_and_restart()
    expect send("north", "ENTER T1") == "REFUSE no_reservation"
  })
}

test "whatever fails, a revocation that got OK is kept, and no entry is saved after it" {
  with_server(() => {
    issue("p1", "any", "T1")
    (reply, _) =
      simulate(() => tasks.all(() => send("office", "REVOKE p1"), () => send("north", "ENTER T1")))
    reconnect()
    if reply != "OK" { expect send("office", "REVOKE p1") == "OK" }

    cut_power_and_restart()
    kinds =
      untimed_events().map(event => "{event.words().list()[1]}").filter(kind => kind != "withdrawn")
    expect kinds == ["pass", "revoked"] or kinds == ["pass", "entry", "revoked"]
    expect send("south", "EXIT T1") == "OPEN recorded"
    expect send("north", "ENTER T1") == "REFUSE no_reservation"
  })
}

test "a copy of a pass or a revocation doesn't get OK while the first is still unsaved" {
  line = each("PASS p2 {evening} 1 visit T1", "REVOKE p1")
  with_server(() => {
    issue("p1", "1", "T1")
    sign_in("warden", "staff", "warden")
    set_disk_fault(:slow(5s))
    for name in ["ranger", "warden"] { expect write_bytes(name, "{line}\n", 1s).bytes().is_empty() }
    for name in ["ranger", "warden"] { expect write_bytes(name, "", 10s).bytes() == "OK\n" }
    expect list("office", "EVENTS").size == 2
  })
}

fn save_an_old_stay_pass_and_exit() {
  expect send("office", "RESERVE r2 1 {last_month} 0 OLDCAR1") == "OK"
  issue("p1", "any", "VISITOR7")
  expect send("office", "REVOKE p1") == "OK"
  expect send("south", "EXIT LASTCAR1") == "OPEN recorded"
  expect send("office", "ACK 3") == "OK"
  move_clock(2m)
}

fn check_that_all_are_forgotten() {
  plates = ["OLDCAR1", "VISITOR7", "LASTCAR1"]
  expect not plates.any(plate => is_on_disk(plate))
  cut_power_and_restart()
  expect not plates.any(plate => is_on_disk(plate))
  expect send("north", "ENTER OLDCAR1") == "REFUSE no_reservation"
  expect send("ranger", "PASS p1 {evening} any visit VISITOR7") == "ERR stale"
}

test "whatever fails, what a FORGET that got OK took stays gone, and the rest is kept" {
  set_time_limit(120s)
  with_server(() => {
    reserve("A1")
    save_an_old_stay_pass_and_exit()
    reply = simulate(() => send("office", "FORGET {this_morning}"))
    expect reply is "OK" | "ERR unavailable" | ""
    reconnect()
    if reply != "OK" { forget(this_morning) }

    check_that_all_are_forgotten()
    expect send("north", "ENTER A1") == "OPEN reserved r1"
  })
}

test "whatever fails, an extension and an exit that race with a FORGET are kept" {
  set_time_limit(120s)
  with_server(() => {
    expect send("office", "RESERVE r1 1 {last_month} 0 A1") == "OK"
    sign_in("redial", "office", "office")
    extension = "RESERVE r1 2 {current_stay} 0 A1"
    (_, extended, left) = simulate(
      () => tasks.all(
        () => send("office", "FORGET {this_morning}"),
        () => send("redial", extension),
        () => send("south", "EXIT B2"),
      )
    )
    expect left is "OPEN recorded" | "OPEN unsaved" | ""
    reconnect()
    if extended != "OK" { expect send("office", extension) == "OK" }
    if left != "OPEN recorded" {
      wait(2s)
      expect send("south", "EXIT B2") == "OPEN recorded"
    }

    cut_power_and_restart()
    expect send("north", "ENTER A1") == "OPEN reserved r1"
    expect untimed_events() == ["1 exit B2 - south", "2 entry A1 r1 north"]
  })
}

test "a FORGET doesn't get OK while the disk has failed, and can be sent again afterward" {
  with_server(() => {
    save_an_old_stay_pass_and_exit()
    set_disk_fault(each(:full, :error))
    for _ in 0..2 {
      expect send("office", "FORGET {this_morning}") == "ERR unavailable"
    }

    set_disk_fault(:ok)
    wait(1m)
    forget(this_morning)
    check_that_all_are_forgotten()
  })
}

test "a copy of a FORGET that's still at work only gets OK once the plates are gone" {
  head_start = 500ms * each(1..12)
  with_server(() => {
    save_an_old_stay_pass_and_exit()
    sign_in("redial", "office", "office")
    set_disk_fault(:slow(1s))
    _ = write_bytes("office", "FORGET {this_morning}\n", head_start)
    expect write_bytes("redial", "FORGET {this_morning}\n", 1m).bytes() == "OK\n"
    set_disk_fault(:ok)
    check_that_all_are_forgotten()
  })
}

test "a FORGET stops if the clock is set back while it's at work" {
  with_server(() => {
    expect send("office", "RESERVE r1 1 {last_month} 0 OLDCAR1") == "OK"
    issue("p1", "any", "T1")
    set_clock(evening)
    set_disk_fault(:slow(1s))
    expect write_bytes("office", "FORGET {evening}\n", 500ms).bytes().is_empty()
    move_clock(-1h)
    set_disk_fault(:ok)
    expect write_bytes("office", "", 10s).bytes() == "ERR unavailable\n"
    expect send("north", "ENTER T1") == "OPEN pass p1"
  })
}

// ## Lines that are sent while an entry is stalled

table Meanwhile | role: Str | sender: Str | line: Str {
  clear         | "staff"   | "ranger"    | "CLEAR T1"
  clear_by_time | "staff"   | "warden"    | "CLEAR T1 @2027-06-02T10:00:00Z"
  clear_another | "staff"   | "ranger"    | "CLEAR B2"
  issue_again   | "staff"   | "ranger"    | "PASS p1 2027-06-02T18:00:00Z 1 visit T1"
  list_inside   | "staff"   | "ranger"    | "INSIDE"
  reserve       | "office"  | "office"    | "RESERVE r2 1 2027-06-02T08:00:00Z 2027-06-05T11:00:00Z 0 B2"
  acknowledge   | "office"  | "office"    | "ACK 0"
  forget        | "office"  | "office"    | "FORGET 2027-06-02T09:00:00Z"
  exit          | "camera"  | "south"     | "EXIT T1"
  resend        | "camera"  | "north"     | "ENTER T1 #1"
}

// Each is sent after a pause, in quarters of a second. Together those are shorter than the stall.
type Interruptions = List<(Quarters, Meanwhile)> where it.size <= 5
type Quarters = Int where 0 <= it <= 6

test "whatever is sent meanwhile, a refused entry is withdrawn and given back" (
  sent: Interruptions,
  is_on_pass: Bool,
) {
  set_time_limit(120s)
  with_server(() => {
    if is_on_pass { issue("p1", "1", "T1") } else { reserve("T1") }
    for number, (_, what) in sent { sign_in("{number}", what.role, what.sender) }

    set_clock(today("10:00:00"))
    set_disk_fault(:slow(12s))
    expect write_bytes("north", "ENTER T1 #1\n", 50ms).bytes().is_empty()
    for number, (pause, what) in sent {
      wait(250ms * pause)
      _ = write_bytes("{number}", "{what.line}\n", 1ms)
    }

    set_disk_fault(:ok)
    wait(20s)
    expect write_bytes("north", "", 1s).bytes() == "REFUSE unavailable\n"
    for number, (_, what) in sent {
      if what is :clear | :clear_by_time {
        expect write_bytes("{number}", "", 1s).bytes() == "ERR not_inside\n"
      }
    }

    expect send("north", "ENTER T1 #2")
      == if is_on_pass { "OPEN pass p1" } else { "OPEN reserved r1" }

    // An exit has an event of its own, as that of a car with no entry on record.
    kinds = untimed_events()
      .filter(event => not event.ends_with("exit T1 - south"))
      .map(event => "{event.words().list()[1]}")
    expect kinds.filter(kind => kind != "pass") == ["entry", "withdrawn", "entry"]
  })
}
