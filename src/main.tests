// These tests run the real main on a simulated network, disk and clock. Each begins just after
// 09:00 UTC on 2027-03-01.
import server/scenarios { power_loss, start, write_bytes }

with scenarios

const today = "2027-03-01T08:00:00Z 2027-03-04T11:00:00Z"

fn with_server(scenario: fn()) {
  scenarios.run(main, settings: ["--listen", "127.0.0.1:8090"], scenario)
}

// Sends a line on the named connection, which stays open. The reply is empty if there wasn't one.
fn send(connection: Str, line: Str) -> Text {
  write_bytes(connection, "{line}\n", 10s).bytes().utf8_lossy().trim_end()
}

// ## Reservations

test "a reservation can be sent again, but not replaced by an older one, even after a power cut" {
  with_server(() => {
    expect send("before", "RESERVE r1 2 {today} 0 A1") == "OK"
    power_loss()
    start([])
    expect send("after", "RESERVE r1 {each(1, 2)} {today} 0 B2") == "ERR stale"
    expect send("after", "RESERVE r1 2 {today} 0 A1") == "OK"
    expect send("after", "RESERVE r1 3 {today} 0 B2") == "OK"
  })
}
