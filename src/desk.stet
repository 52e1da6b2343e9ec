// Carries out the office's and staff's commands. A connection's task sends one here and waits for
// its answer, since only this core may use the disk.
import cores
import error
import server/mailbox
import server/rules
import server/saved_state
import ./access { Client }
import ./events { Events }
import ./forgetting
import ./gate { Gate }
import ./protocol { Command }
import ./recorder
import ./rejection { Rejection }
import ./reservations { Reservations }
import ./state { State, database }

pub data Errand { client: Client, command: Command } where client.role.may(:command(command))

pub type Answer =
  | done
  | listing(List<Text>)
  | rejected(Rejection)
  | unavailable  // The change may or may not have been saved.

pub locked port Desk = mailbox.Mailbox<Errand, Answer>

// ## For a connection's task

pub fn ask(errand: Errand) -> Answer {
  claim result is :unavailable or mailbox.call<Errand, Answer>(request: errand) returned result

  mailbox.call(Desk, errand) catch _ { :unavailable }
}

pub fn Answer.line(self) -> Text {
  claim not result.starts_with("OPEN")
  claim not result.starts_with("OK") or self is :done | :listing(_)

  match self {
    :done => "OK"
    :listing(lines) => (["OK {lines.size}"] + lines).join("\n")
    :rejected(reason) => reason.line()
    :unavailable => "ERR unavailable"
  }
}

// ## For the core that uses the disk

// Returns once the desk is closed.
pub fn serve() { mailbox.serve_each(Desk, errand => answer(errand)) }

fn answer(errand: Errand) -> Answer {
  claim result is :rejected(_) | :unavailable or run(errand) returned result

  run(errand) catch e {
    match e {
      Rejection(reason) => :rejected(reason)
      error.Error(failure) => {
        Log.line("can't save a change: {failure}")
        :unavailable
      }
    }
  }
}

fn run(errand: Errand) -> Answer {
  spec client = errand.client
  spec command = errand.command

  // **Roles.** `State.rules` is given each change that's saved, so this covers any new command too.
  claim before State.rules(was, now, _) {
    match client.role {
      :office => identical(now.gate.inside, was.gate.inside)
        and (command is :revoke(_) or now.gate.events.last_number == was.gate.events.last_number)
      :staff => identical(now.reservations, was.reservations)
      :camera => false  // Its readings are saved by the recorder.
    }
  }

  // Only staff's PASS makes a pass, only REVOKE alters one, and only FORGET removes one.
  claim before State.rules(was, now, _) {
    match command {
      :issue(_, _) => client.role is :staff and identical(now.gate.inside, was.gate.inside)
      :revoke(_) => identical(now.reservations, was.reservations)
        and identical(now.gate.inside, was.gate.inside)
      :forget(_) => client.role is :office and identical(now.gate.events, was.gate.events)
      else => identical(now.gate.passes, was.gate.passes)
    }
  }

  // Nothing but the office's ACK lets an event be removed.
  claim before State.rules(was, now, _) {
    now.gate.events.acknowledged == was.gate.events.acknowledged
      or (client.role is :office and command is :acknowledge(_))
  }

  // What's changed is what was asked for.
  claim before Reservations.update(_, id, version) { command == :update(id, version) }
  claim before Events.acknowledge(_, number) { command == :acknowledge(number) }
  claim before Gate.clear(_, plate, entered_at, staff, _) {
    command == :clear(plate, entered_at) and staff == client.name
  }

  claim before Gate.issue_pass(_, _, id, terms, staff, now) {
    command == :issue(id, terms) and staff == client.name and Clock.now returned now
  }

  claim before Gate.revoke_pass(_, id, revoker, _) {
    command == :revoke(id) and revoker == client.name
  }

  claim before forgetting.forget(through) { command == :forget(through) }

  // None of them is confirmed unless it was saved.
  claim if succeeds
      and result is not :unavailable
      and command is :update(_, _) | :acknowledge(_) | :clear(_, _) | :issue(_, _) | :revoke(_) {
    saved_state.Database.change returned _
      and (Reservations.update returned _
        or Events.acknowledge returned true
        or Gate.clear returned _
        or Gate.issue_pass returned _
        or Gate.revoke_pass returned _)
  }

  claim if succeeds and command is :forget(_) {
    any forgetting.forget(_) returned is_done {
      result == if is_done { :done } else { :unavailable }
    }
  }

  match errand.command {
    :update(id, version) => {
      database.change(rules.no_caller(), (state, _) => state.reservations.update(id, version))
      :done
    }
    :events(after) => {
      page = database.state().gate.events.after(after)
      :listing(page.map(((number, event)) => event.line(number)))
    }
    :acknowledge(number) => {
      while not acknowledge_batch(number) {}
      :done
    }
    :inside(after) => {
      page = database.state().gate.visits(after)
      :listing(page.map(((plate, visit)) => visit.line(plate)))
    }
    :clear(plate, entered_at) => {
      had_turn = recorder.holding(plate, () => {
        database.change(rules.no_caller(), (state, tx) => {
          tx.allow_when_full()
          state.gate.clear(plate, entered_at, errand.client.name, tx.now)
        })
      })

      if had_turn { :done } else { :unavailable }
    }
    :issue(id, terms) => {
      // After the clock steps back, `tx.now` is ahead of the readings that the pass has to admit.
      database.change(rules.no_caller(), (state, _) => {
        state.gate.issue_pass(state.reservations, id, terms, errand.client.name, Clock.now())
      })

      :done
    }
    :revoke(id) => {
      database.change(rules.no_caller(), (state, tx) => {
        tx.allow_when_full()
        state.gate.revoke_pass(id, errand.client.name, tx.now)
      })

      :done
    }
    :passes(after) => {
      page = database.state().gate.passes.current(after, Clock.now())
      :listing(page.map(((id, pass)) => pass.line(id)))
    }
    :overdue(after) => {
      state = database.state()
      now = Clock.now()

      // This may look at every car that's inside, and the recorder has to go on meanwhile.
      page = cores.compute(() => state.gate.overdue(state.reservations, after, now))
        else return :unavailable
      :listing(page.map(((plate, visit)) => visit.line(plate)))
    }
    :forget(through) => if forgetting.forget(through) { :done } else { :unavailable }
  }
}

fn acknowledge_batch(number: Int) -> Bool {
  database.change(rules.no_caller(), (state, tx) => {
    claim state.gate.events.acknowledged <= max(old state.gate.events.acknowledged, number)

    tx.allow_when_full()
    state.gate.events.acknowledge(number)
  })
}
