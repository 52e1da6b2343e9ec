// One scene of the edge cases that a change to the parser or the rules could easily move.
import server/scenarios
import ./helpers { forget, is_on_disk, list, send, set_clock, today, untimed, with_server }

with scenarios

const stay = "{today("08:00:00")} {today("20:00:00")}"

fn resend_a_reservation_with_its_plates_respelled() {
  expect send("office", "RESERVE r9 1 {stay} 0 A1,B2") == "OK"
  expect send("office", "RESERVE r9 1 {stay} 0 B2,A1") == "ERR stale"
  expect send("office", "RESERVE r9 1 {stay} 0 a-1,B2,A1") == "OK"
}

fn admit_on_the_id_that_sorts_first() {
  expect send("office", "RESERVE r10 1 {stay} 0 A1,C½") == "OK"
  for plate in ["A1", "C12"] { expect send("north", "ENTER {plate}") == "OPEN reserved r10" }
}

fn reject_lines_with_several_mistakes() {
  backward = "{today("20:00:00")} {today("08:00:00")}"
  expect send("office", "RESERVE - x {backward} y D?1") == "ERR bad_stay"
  expect send("office", "RESERVE - x {stay} y D?1") == "ERR bad_plate"
  expect send("office", "RESERVE - x {stay} y D1") == "ERR bad_number"
  expect send("office", "RESERVE - x {stay} 0 D1") == "ERR bad_id"
  expect send("north", "CANCEL r9") == "ERR bad_arguments"
  expect send("north", "CANCEL r9 2") == "ERR forbidden"
}

// Puts a byte-order mark before a line, and pads it with spaces to this many bytes.
fn marked_and_padded(line: Str, size: Int) -> Text {
  marked = "\u{feff}{line}"
  marked + " ".repeat(size - marked.size)
}

fn answer_long_and_odd_lines() {
  expect send("north", marked_and_padded("PING", 2_048)) == "OK"
  expect send("north", marked_and_padded("PING", 2_049)) == "ERR too_long"
  expect send("south", marked_and_padded("EXIT A1", 2_049)) == "OPEN unreadable"
  expect send("ranger", concat(["ENTER ", [0xdc]])) == "ERR forbidden"
  expect send("north", "HELLO camera north-0123456789abcdef") == "ERR unknown_command"
  expect send("north", "PING") == "OK"
}

fn act_on_no_misplaced_time() {
  set_clock(today("10:00:00"))
  expect send("south", "EXIT A1 {today("09:30:00")} {today("09:40:00")}") == "OPEN unreadable"
  expect send("south", "EXIT {today("09:30:00")} A1") == "OPEN unreadable"
  expect send("ranger", "CLEAR A1 {today("09:00:00")} #1") == "ERR bad_plate"
  expect send("ranger", "CLEAR {today("09:00:00")}") == "ERR bad_plate"
  expect send("north", "ENTER B2 {today("09:30:00")}") == "REFUSE no_reservation"
  expect untimed(list("ranger", "INSIDE")) == ["A1 r10 north", "C12 r10 north"]
}

fn count_an_exit_once_with_and_without_its_time() {
  set_clock(today("11:00:00"))
  expect send("south", "EXIT A1 @{today("10:59:00")}") == "OPEN recorded"
  expect send("north", "EXIT A1") == "OPEN recorded"
  expect send("south", "EXIT C12") == "OPEN recorded"
  expect send("north", "EXIT C12 @{today("10:59:00")}") == "OPEN recorded"
  for number in [3, 1] { expect send("office", "ACK {number}") == "OK" }
  expect list("office", "EVENTS 1") == ["4 {today("11:00:00")} exit C12 r10 south"]
}

fn revoke_and_forget_a_used_up_pass() {
  set_clock(today("12:00:00"))
  expect send("ranger", "PASS p1 {today("18:00:00")} 1 propane TRUCK6") == "OK"
  expect send("north", "ENTER TRUCK6") == "OPEN pass p1"
  expect list("ranger", "OVERDUE").is_empty()
  expect send("office", "REVOKE p1") == "OK"
  expect list("office", "EVENTS 6") == ["7 {today("12:00:00")} revoked TRUCK6 p1 office"]
  expect untimed(list("ranger", "OVERDUE")) == ["TRUCK6 p1 north pass"]

  expect send("office", "ACK 7") == "OK"
  forget(today("08:00:00"))
  expect is_on_disk("TRUCK6") and not is_on_disk("propane")
  expect send("office", "RESERVE p1 1 {stay} 0 D4") == "OK"
  expect send("north", "ENTER D4") == "OPEN reserved p1"
}

test "edge cases of lines, repeats and ids, in order on one server" {
  with_server(() => {
    resend_a_reservation_with_its_plates_respelled()
    admit_on_the_id_that_sorts_first()
    reject_lines_with_several_mistakes()
    answer_long_and_odd_lines()
    act_on_no_misplaced_time()
    count_an_exit_once_with_and_without_its_time()
    revoke_and_forget_a_used_up_pass()
  })
}
