// What the scenes share. A scene is a test that runs the real main on a simulated network, disk and
// clock.
import time
import server/scenarios {
  checkpoint, close, count_files_containing, move_clock, power_loss, start, write_bytes,
}
import ../main

// ## Times

// Writes out a time such as 09:00:00 as the protocol does.
pub fn today(time_of_day: Str) -> Text { "2027-06-02T{time_of_day}Z" }

pub const this_morning = today("09:00:00")
pub const evening = today("18:00:00")

// Each of these is a check-in and a checkout.
pub const current_stay = "{today("08:00:00")} 2027-06-05T11:00:00Z"
pub const whole_day = "{today("00:00:00")} 2027-06-03T00:00:00Z"
pub const last_month = "2027-05-05T15:00:00Z 2027-05-08T11:00:00Z"

pub fn set_clock(to: Str) {
  move_clock((time.parse(to) else panic("it's a valid time")) - Moment.from_ms(checkpoint().at))
}

// ## The server and its clients

pub const settings: List<Text> = [
  "--listen",
  "127.0.0.1:8090",
  "CAMERA_TOKENS=north:north-0123456789abcdef,south:south-0123456789abcdef",
  "OFFICE_TOKENS=office:office-0123456789abcdef",
  "STAFF_TOKENS=ranger:ranger-0123456789abcdef,warden:warden-0123456789abcdef",
]

// Each client's connection has the client's name.
pub const clients: List<(Text, Text)> = [
  ("camera", "north"),
  ("camera", "south"),
  ("office", "office"),
  ("staff", "ranger"),
]

// Starts the server with no data, just after `this_morning`, and signs the clients in.
pub fn with_server(scenario: fn()) {
  scenarios.run(main.main, settings: settings, () => {
    begin_at(this_morning)
    scenario()
  })
}

pub fn begin_at(now: Str) {
  set_clock(now)
  sign_in_everyone()
}

pub fn sign_in(connection: Str, role: Str, name: Str) {
  expect send(connection, "HELLO {role} {name}-0123456789abcdef") == "OK {name}"
}

fn sign_in_everyone() {
  for (role, name) in clients { sign_in(name, role, name) }
}

pub fn reconnect() {
  for (_, name) in clients { close(name) }
  sign_in_everyone()
}

pub fn cut_power_and_restart() {
  power_loss()
  start([])
  reconnect()
}

pub fn is_on_disk(text: Str) -> Bool { count_files_containing(text) > 0 }

// ## Requests

// Sends a line on the named connection, which stays open. The reply is empty if there wasn't one.
pub fn send(connection: Str, line: [u8]) -> Text {
  write_bytes(connection, concat([line, "\n"]), 10s).bytes().utf8_lossy().trim_end()
}

pub fn reserve(plates: Str) {
  expect send("office", "RESERVE r1 1 {current_stay} 0 {plates}") == "OK"
}

pub fn issue(id: Str, entries: Str, plate: Str) {
  expect send("ranger", "PASS {id} {evening} {entries} visit {plate}") == "OK"
}

pub fn forget(through: Str) { expect send("office", "FORGET {through}") == "OK" }

// ## Listings

// Returns the rows of a listing.
pub fn list(connection: Str, command: Str) -> List<Text> {
  lines = send(connection, command).split('\n').map(line => "{line}")
  expect lines[0] == "OK {lines.size - 1}"
  lines[1..]
}

// Drops the second word of each event or visit, which is its time.
pub fn untimed(rows: [Text]) -> List<Text> {
  rows.map(row => {
    var words = row.words().list()
    _ = words.remove(1)
    words.join(" ")
  })
}

pub fn untimed_events() -> List<Text> { untimed(list("office", "EVENTS")) }
