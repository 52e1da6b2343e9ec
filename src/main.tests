// These tests run the real main on a simulated network, disk and clock. Each begins just after
// 09:00 UTC on 2027-03-01.
import server/scenarios { close, move_clock, power_loss, start, wait, write_bytes }

with scenarios

const today = "2027-03-01T08:00:00Z 2027-03-04T11:00:00Z"

fn with_server(scenario: fn()) {
  settings = [
    "--listen",
    "127.0.0.1:8090",
    "CAMERA_TOKENS=north:north-0123456789abcdef,south:south-0123456789abcdef",
    "OFFICE_TOKENS=office:office-0123456789abcdef",
    "STAFF_TOKENS=ranger:ranger-0123456789abcdef",
  ]
  scenarios.run(main, settings: settings, () => {
    sign_in_everyone()
    scenario()
  })
}

// Each client's connection has the client's name.
const clients: List<(Text, Text)> = [
  ("camera", "north"),
  ("camera", "south"),
  ("office", "office"),
  ("staff", "ranger"),
]

fn sign_in_everyone() {
  for (role, name) in clients {
    expect send(name, "HELLO {role} {name}-0123456789abcdef") == "OK {name}"
  }
}

fn reconnect() {
  for (_, name) in clients { close(name) }
  sign_in_everyone()
}

fn cut_power_and_restart() {
  power_loss()
  start([])
  reconnect()
}

// Sends a line on the named connection, which stays open. The reply is empty if there wasn't one.
fn send(connection: Str, line: Str) -> Text {
  write_bytes(connection, "{line}\n", 10s).bytes().utf8_lossy().trim_end()
}

// ## Connections

test "a client that doesn't sign in is disconnected, and its later lines aren't run" {
  (first_line, expected) = each(
    ("PING", "ERR hello_first\n"),
    ("HELLO office guess", "ERR bad_token\n"),
    ("HELLO office north-0123456789abcdef", "ERR bad_token\n"),
  )
  with_server(() => {
    reply = write_bytes("stranger", "{first_line}\nRESERVE r1 9 {today} 0 A1\n", 1s)
    expect reply.bytes() == expected
    expect reply.is_closed()
    expect send("office", "RESERVE r1 1 {today} 0 B2") == "OK"
  })
}

test "a camera stays connected through bad lines and a quiet night" {
  with_server(() => {
    expect send("north", "WHAT") == "ERR unknown_command"
    expect send("north", "X".repeat(5_000)) == "ERR too_long"
    wait(12h)
    expect send("north", "ping\r") == "OK"
  })
}

test "half a line from a link that dropped isn't run" {
  with_server(() => {
    _ = write_bytes("office", "RESERVE r1 1 {today} 0 A1", 1s)
    reconnect()
    expect send("office", "RESERVE r1 1 {today} 0 A123") == "OK"
  })
}

// ## Reservations

test "only the office changes reservations" {
  with_server(() => {
    command = each("RESERVE r1 1 {today} 0 A1", "CANCEL r1 1")
    expect send(each("north", "ranger"), command) == "ERR forbidden"
  })
}

test "a reservation can be sent again, but not replaced by an older one, even after a power cut" {
  with_server(() => {
    expect send("office", "RESERVE r1 2 {today} 0 A1") == "OK"
    cut_power_and_restart()
    expect send("office", "RESERVE r1 {each(1, 2)} {today} 0 B2") == "ERR stale"
    expect send("office", "RESERVE r1 2 {today} 0 A1") == "OK"
    expect send("office", "RESERVE r1 3 {today} 0 B2") == "OK"
  })
}

test "a cancellation stands, even if it overtakes the reservation" {
  was_reserved = each(true, false)
  with_server(() => {
    if was_reserved { expect send("office", "RESERVE r1 1 {today} 0 A1") == "OK" }
    expect send("office", "CANCEL r1 2") == "OK"
    cut_power_and_restart()
    expect send("office", "RESERVE r1 1 {today} 0 A1") == "ERR stale"
    expect send("north", "ENTER A1") == "REFUSE no_reservation"

    expect send("office", "RESERVE r1 3 {today} 0 A1") == "OK"
    expect send("office", "CANCEL r1 2") == "ERR stale"
    expect send("north", "ENTER A1") == "OPEN reserved r1"
  })
}

test "a plate that's taken off a reservation no longer gets in" {
  with_server(() => {
    expect send("office", "RESERVE r1 1 {today} 0 A1,B2") == "OK"
    expect send("office", "RESERVE r1 2 {today} 0 B2") == "OK"
    expect send("north", "ENTER A1") == "REFUSE no_reservation"
    expect send("north", "ENTER B2") == "OPEN reserved r1"
  })
}

// ## The entrance

test "a guest gets in once the early window opens, whether or not the office is connected" {
  is_office_connected = each(true, false)
  with_server(() => {
    expect send("office", "RESERVE r1 1 2027-03-01T15:00:00Z 2027-03-04T11:00:00Z 120 ABC-123")
      == "OK"
    cut_power_and_restart()
    if not is_office_connected { close("office") }

    move_clock(3h + 59m)
    expect send("north", "ENTER abc 123") == "REFUSE too_early 2027-03-01T13:00:00Z"
    move_clock(1m)
    expect send("north", "ENTER abc 123") == "OPEN reserved r1"
  })
}

test "any other car is refused, with the reason" {
  with_server(() => {
    expect send("office", "RESERVE r1 1 2027-02-01T15:00:00Z 2027-02-04T11:00:00Z 0 A1") == "OK"
    expect send("north", "ENTER A1") == "REFUSE stay_over"
    expect send("north", "ENTER B2") == "REFUSE no_reservation"
    expect send("north", "ENTER A?") == "REFUSE unreadable"
    expect send("north", "ENTER") == "REFUSE unreadable"
  })
}
