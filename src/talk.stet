// Handles one connection. Each line gets one reply, and a write gets it once it's on disk.
import net
import server/listener
import server/saved_state
import server/slots
import ./access { Client, Tokens }
import ./answers { ExitAnswer }
import ./backlog { Backlog }
import ./desk { Desk }
import ./lanes
import ./protocol { Request }
import ./rejection { Rejection }

const max_line_size = 2_048

pub const options: listener.Options = listener.Options {
  idle_timeout: 10s,  // This applies until the client has signed in.
  request_read_timeout: 30s,
  shutdown_timeout: 4s,
  files_per_connection: 0,

  // During this wait, a rejected stranger could keep its slot from a camera by going on sending.
  close_wait: 0s,

  // If new clients waited in line, a camera would wait for the silent ones ahead to time out.
  queues_new_callers: false,
}

pub fn handle_connection(edit connection: listener.Connection, tokens: Tokens) {
  claim before respond(asker, _) {
    any greet(_, _) returned signed_in { signed_in == some(asker) }
  }

  // OPEN is only sent in response to the line that was just read on this connection, or to an exit.
  claim before send(_, reply) {
    not reply.starts_with("OPEN")
      or (last respond(_, asked) returned reply
        and last listener.Connection.read_line returned asked)
      or (last protocol.is_exit returned true and reply is "OPEN unreadable" | "OPEN not_a_camera")
  }

  // Each line gets one reply before the next is read, and a response is sent as it is.
  claim before listener.Connection.read_line(_, _) {
    send.calls.size == listener.Connection.read_line.calls.size
  }

  claim after respond(_, _) returned reply { send(_, reply) called }
  claim before listener.Connection.read_line(_, _) {
    respond never called or (last respond(_, _) returned reply and last send(_, reply) returned _)
  }

  client = greet(edit connection, tokens) else return
  match client.role {
    :camera => converse(edit connection, client)
    :office | :staff => converse_if_room(edit connection, client)
  }
}

// A client that has signed in can't be evicted, and keeps its slot while its request waits for the
// disk, even if it hangs up. So the office and staff only get a share of the slots. That's under
// three quarters, where the listener starts to limit an address that cameras may have too.
fn converse_if_room(edit connection: listener.Connection, client: Client) {
  share = options.effective_max_connections() * 2 / 3

  // The limit is for each key, so using one key makes the two roles count together.
  limit = slots.Limit { name: "desk connections", max_per_key: share }
  if slots.try_run(limit, "office and staff", () => converse(edit connection, client)) is none {
    send(edit connection, Rejection.unavailable.line())
  }
}

// Confirms the sign-in, and then answers each line until the connection ends.
fn converse(edit connection: listener.Connection, client: Client) {
  send(edit connection, "OK {client.name}")

  // A gate can be quiet all night. TCP keepalive drops a connection that has died.
  connection.idle_timeout = forever
  loop {
    connection.mark_idle()  // A shutdown doesn't wait for a connection that is between requests.
    line = connection.read_line(max_line_size) catch :too_long {
      reject_long_line(edit connection)
      connection.skip_line()
      continue
    }

    send(edit connection, respond(client, line))
  }
}

// A car may be waiting for this reply, so it isn't held back while later lines are answered.
fn send(edit connection: listener.Connection, reply: Str) {
  claim before listener.Connection.send(_, bytes) { bytes == reply.bytes + ['\n'] }
  claim if succeeds {
    listener.Connection.send returned _ and listener.Connection.flush returned _
  }

  connection.send("{reply}\n")
  connection.flush()
}

fn reject_long_line(edit connection: listener.Connection) {
  is_exit = protocol.is_exit(connection.buffered().first_items(max_line_size))
  send(
    edit connection,
    if is_exit { ExitAnswer.unreadable.line() } else { Rejection.too_long.line() },
  )
}

// A stranger gets one line, since it may be speaking some other protocol or guessing at tokens.
// Nothing waits for it after that, since a full listener could no longer evict it.
fn greet(edit connection: listener.Connection, tokens: Tokens) -> Client? {
  // A stranger can't read or change anything that the gate knows.
  claim never uses saved_state.Store
  claim never uses Backlog
  claim never uses Desk

  connection.mark_idle()
  line = connection.read_line(max_line_size) catch :too_long {
    reject_long_line(edit connection)
    return none
  }

  sign_in(connection.socket, tokens, line) catch reason {
    is_exit = protocol.is_exit(line)
    send(edit connection, if is_exit { ExitAnswer.not_a_camera.line() } else { reason.line() })
    return none
  }
}

fn sign_in(socket: net.Conn, tokens: Tokens, line: [u8]) -> Client {
  (role, token) = protocol.parse_hello(line) else fail Rejection.hello_first
  tokens.sign_in(socket, role, token)
}

// The protocol has no message for the end of a connection.
pub fn send_goodbye(_socket: net.Conn, _reason: listener.EndReason) {}

fn respond(client: Client, line: [u8]) -> Text {
  // **Leaving.** Whoever sends an exit, and whatever the state or the disk, the gate opens.
  claim if protocol.is_exit(line) { result.starts_with("OPEN ") }
  claim not protocol.is_exit(line) or any lanes.leave(camera, seen) returned answer {
    camera == client and protocol.parse_exit(line) returned seen and result == answer.line()
  }

  // **Entering.** No other line gets OPEN, unless the decision on its own plate admits or repeats.
  claim protocol.is_exit(line)
    or not result.starts_with("OPEN")
    or any lanes.enter(camera, seen) returned answer {
      camera == client
        and protocol.parse(line) returned :enter(seen)
        and answer is :admitted(_, _) | :repeated(_)
    }

  claim every lanes.enter(_, _) returned answer { result == answer.line() }

  // OK is only for a request that was carried out.
  claim not result.starts_with("OK") or any run(asker, request) returned reply {
    asker == client and protocol.parse(line) returned request and reply == result
  }

  // Only a camera's readings go to the recorder, and under its own name.
  claim before Backlog.add(_, _, reading) {
    client.role is :camera and reading.camera == client.name
  }

  if protocol.is_exit(line) { return lanes.leave(client, protocol.parse_exit(line)).line() }

  run(client, protocol.parse(line)) catch reason { reason.line() }
}

fn run(client: Client, request: Request) -> Text {
  claim if succeeds
      and request is :command(:update(_, _) | :events(_) | :acknowledge(_) | :forget(_)) {
    client.role is :office
  }

  claim if succeeds and request is :enter(_) { client.role is :camera }
  claim if succeeds and request is :command(:clear(_, _) | :issue(_, _)) { client.role is :staff }
  claim if succeeds and request is :command(:revoke(_) | :passes(_) | :overdue(_)) {
    client.role is :office | :staff
  }

  // The desk gets just this client's command.
  claim before desk.ask(errand) {
    errand.client == client and request == :command(errand.command)
  }

  claim if succeeds and request is :command(_) {
    any desk.ask(_) returned answer { result == answer.line() }
  }

  if not client.role.may(request) { fail Rejection.forbidden }
  match request {
    :ping => "OK"
    :enter(sighting) => lanes.enter(client, sighting).line()
    :command(command) => desk.ask(desk.Errand { client, command }).line()
  }
}
