// Answers the office's and staff's commands. A connection's task sends one here and waits for
// its answer, since only this core may use the disk.
import error
import server/mailbox
import server/saved_state
import ./access { Client }
import ./commands
import ./events { Events }
import ./forgetting
import ./gate { Gate }
import ./protocol { Command }
import ./rejection { Rejection }
import ./reservations { Reservations }
import ./state { State }

pub data Errand { client: Client, command: Command } where client.role.may(:command(command))

pub type Answer =
  | done
  | listing(List<Text>)
  | rejected(Rejection)
  | unavailable  // The change may or may not have been saved.

pub locked port Desk = mailbox.Mailbox<Errand, Answer>

// ## For a connection's task

pub fn ask(errand: Errand) -> Answer {
  claim result is :unavailable or mailbox.call<Errand, Answer>(request: errand) returned result

  mailbox.call(Desk, errand) catch _ { :unavailable }
}

pub fn Answer.line(self) -> Text {
  claim not result.starts_with("OPEN")
  claim not result.starts_with("OK") or self is :done | :listing(_)

  match self {
    :done => "OK"
    :listing(lines) => (["OK {lines.size}"] + lines).join("\n")
    :rejected(reason) => reason.line()
    :unavailable => "ERR unavailable"
  }
}

// ## For the core that uses the disk

// Returns once the desk is closed.
pub fn serve() { mailbox.serve_each(Desk, errand => answer(errand)) }

// The claims here say what each role may change, and those of `run` that it does what it was asked.
fn answer(errand: Errand) -> Answer {
  spec client = errand.client
  spec command = errand.command

  // **Roles.** `State.rules` is given each change that's saved, so this covers any new command too.
  claim before State.rules(was, now, _) {
    match client.role {
      :office => identical(now.gate.inside, was.gate.inside)
        and (command is :revoke(_) or now.gate.events.last_number == was.gate.events.last_number)
      :staff => identical(now.reservations, was.reservations)
      :camera => false  // Its readings are saved by the recorder.
    }
  }

  // Only staff's PASS makes a pass, only REVOKE alters one, and only FORGET removes one.
  claim before State.rules(was, now, _) {
    match command {
      :issue(_, _) => client.role is :staff and identical(now.gate.inside, was.gate.inside)
      :revoke(_) => identical(now.reservations, was.reservations)
        and identical(now.gate.inside, was.gate.inside)
      :forget(_) => client.role is :office and identical(now.gate.events, was.gate.events)
      else => identical(now.gate.passes, was.gate.passes)
    }
  }

  // Nothing but the office's ACK lets an event be removed.
  claim before State.rules(was, now, _) {
    now.gate.events.acknowledged == was.gate.events.acknowledged
      or (client.role is :office and command is :acknowledge(_))
  }

  claim result is :rejected(_) | :unavailable or run(errand) returned result

  run(errand) catch e {
    match e {
      Rejection(reason) => :rejected(reason)
      error.Error(failure) => {
        Log.line("can't save a change: {failure}")
        :unavailable
      }
    }
  }
}

fn run(errand: Errand) -> Answer {
  spec client = errand.client
  spec command = errand.command

  // What's changed is what was asked for.
  claim before Reservations.update(_, id, version) { command == :update(id, version) }
  claim before Events.acknowledge(_, number) { command == :acknowledge(number) }
  claim before Gate.clear(_, plate, entered_at, staff, _) {
    command == :clear(plate, entered_at) and staff == client.name
  }

  claim before Gate.issue_pass(_, _, id, terms, staff, now) {
    command == :issue(id, terms) and staff == client.name and Clock.now returned now
  }

  claim before Gate.revoke_pass(_, id, revoker, _) {
    command == :revoke(id) and revoker == client.name
  }

  claim before forgetting.forget(through) { command == :forget(through) }

  // None of them is confirmed unless it was saved.
  claim if succeeds
      and result is not :unavailable
      and command is :update(_, _) | :acknowledge(_) | :clear(_, _) | :issue(_, _) | :revoke(_) {
    saved_state.Database.change returned _
      and (Reservations.update returned _
        or Events.acknowledge returned true
        or Gate.clear returned _
        or Gate.issue_pass returned _
        or Gate.revoke_pass returned _)
  }

  claim if succeeds and command is :forget(_) {
    any forgetting.forget(_) returned is_done {
      result == if is_done { :done } else { :unavailable }
    }
  }

  sender = errand.client.name
  match errand.command {
    :events(after) => return :listing(commands.list_events(after))
    :inside(after) => return :listing(commands.list_inside(after))
    :passes(after) => return :listing(commands.list_passes(after))
    :overdue(after) => return :listing(commands.list_overdue(after) else return :unavailable)
    :update(id, version) => commands.update(id, version)
    :acknowledge(number) => commands.acknowledge(number)
    :issue(id, terms) => commands.issue(id, terms, sender)
    :revoke(id) => commands.revoke(id, sender)
    :clear(plate, at) => if not commands.clear(plate, at, sender) { return :unavailable }
    :forget(through) => if not forgetting.forget(through) { return :unavailable }
  }

  :done
}
