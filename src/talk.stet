// Handles one connection. Each line gets one reply, and a write gets it once it's on disk.
import error
import net
import server/listener
import server/rules
import ./protocol { Request }
import ./rejection { Rejection }
import ./state { database }

const max_line_size = 2_048

pub const options: listener.Options = listener.Options {
  request_read_timeout: 30s,
  shutdown_timeout: 4s,
  files_per_connection: 0,
}

pub fn handle_connection(edit connection: listener.Connection) {
  loop {
    connection.mark_idle()  // A shutdown doesn't wait for a connection that is between requests.
    line = connection.read_line(max_line_size)
    connection.send("{respond(line)}\n")
  }
}

// The protocol has no message for the end of a connection.
pub fn send_goodbye(_socket: net.Conn, _reason: listener.EndReason) {}

fn respond(line: [u8]) -> Text {
  run(protocol.parse(line)) catch e {
    match e {
      Rejection(reason) => "ERR {reason.name}"
      error.Error(failure) => {
        Log.line("can't save a change: {failure}")
        "ERR unavailable"
      }
    }
  }
}

fn run(request: Request) -> Text {
  match request {
    :update(id, version) => {
      database.change(rules.no_caller(), (state, _) => state.reservations.update(id, version))
      "OK"
    }
  }
}
