// Carries out the office's and staff's commands. A connection's task sends one here and waits for
// its answer, since only this core may use the disk.
import cores
import error
import server/mailbox
import server/rules
import server/saved_state
import ./access { Client }
import ./events { Events }
import ./exits { ExitKey, Exits }
import ./gate { Gate }
import ./lanes
import ./passes { PassId, Passes }
import ./protocol { Command }
import ./recorder
import ./rejection { Rejection }
import ./reservations { ReservationId, Reservations }
import ./state { State, database, has_come }

// Each plate has a row in an index too, and the store asks for under 10,000 rows in a change.
const forgetting_batch_size = 400

pub data Errand { client: Client, command: Command } where client.role.may(:command(command))

pub type Answer =
  | done
  | listing(List<Text>)
  | rejected(Rejection)
  | unavailable  // The change may or may not have been saved.

pub locked port Desk = mailbox.Mailbox<Errand, Answer>

// ## For a connection's task

pub fn ask(errand: Errand) -> Answer {
  claim result is :unavailable or mailbox.call<Errand, Answer>(request: errand) returned result

  mailbox.call(Desk, errand) catch _ { :unavailable }
}

pub fn Answer.line(self) -> Text {
  claim not result.starts_with("OPEN")
  claim not result.starts_with("OK") or self is :done | :listing(_)

  match self {
    :done => "OK"
    :listing(lines) => (["OK {lines.size}"] + lines).join("\n")
    :rejected(reason) => reason.line()
    :unavailable => "ERR unavailable"
  }
}

// ## For the core that uses the disk

// Returns once the desk is closed.
pub fn serve() { mailbox.serve_each(Desk, errand => answer(errand)) }

fn answer(errand: Errand) -> Answer {
  claim result is :rejected(_) | :unavailable or run(errand) returned result

  run(errand) catch e {
    match e {
      Rejection(reason) => :rejected(reason)
      error.Error(failure) => {
        Log.line("can't save a change: {failure}")
        :unavailable
      }
    }
  }
}

fn run(errand: Errand) -> Answer {
  spec client = errand.client
  spec command = errand.command

  // **Roles.** `State.rules` is given each change that's saved, so this covers any new command too.
  claim before State.rules(was, now, _) {
    match client.role {
      :office => identical(now.gate.inside, was.gate.inside)
        and (command is :revoke(_) or now.gate.events.last_number == was.gate.events.last_number)
      :staff => identical(now.reservations, was.reservations)
      :camera => false  // Its readings are saved by the recorder.
    }
  }

  // Only staff's PASS makes a pass, only REVOKE alters one, and only FORGET removes one.
  claim before State.rules(was, now, _) {
    match command {
      :issue(_, _) => client.role is :staff and identical(now.gate.inside, was.gate.inside)
      :revoke(_) => identical(now.reservations, was.reservations)
        and identical(now.gate.inside, was.gate.inside)
      :forget(_) => client.role is :office and identical(now.gate.events, was.gate.events)
      else => identical(now.gate.passes, was.gate.passes)
    }
  }

  // Nothing but the office's ACK lets an event be removed.
  claim before State.rules(was, now, _) {
    now.gate.events.acknowledged == was.gate.events.acknowledged
      or (client.role is :office and command is :acknowledge(_))
  }

  // What's changed is what was asked for.
  claim before Reservations.update(_, id, version) { command == :update(id, version) }
  claim before Events.acknowledge(_, number) { command == :acknowledge(number) }
  claim before Gate.clear(_, plate, entered_at, staff, _) {
    command == :clear(plate, entered_at) and staff == client.name
  }

  claim before Gate.issue_pass(_, _, id, terms, staff, now) {
    command == :issue(id, terms) and staff == client.name and Clock.now returned now
  }

  claim before Gate.revoke_pass(_, id, revoker, _) {
    command == :revoke(id) and revoker == client.name
  }

  claim before forget(through) { command == :forget(through) }

  // None of them is confirmed unless it was saved.
  claim if succeeds
      and result is not :unavailable
      and command is :update(_, _) | :acknowledge(_) | :clear(_, _) | :issue(_, _) | :revoke(_) {
    saved_state.Database.change returned _
      and (Reservations.update returned _
        or Events.acknowledge returned true
        or Gate.clear returned _
        or Gate.issue_pass returned _
        or Gate.revoke_pass returned _)
  }

  claim if succeeds and command is :forget(_) { forget returned result }

  match errand.command {
    :update(id, version) => {
      database.change(rules.no_caller(), (state, _) => state.reservations.update(id, version))
      :done
    }
    :events(after) => {
      page = database.state().gate.events.after(after)
      :listing(page.map(((number, event)) => event.line(number)))
    }
    :acknowledge(number) => {
      while not acknowledge_batch(number) {}
      :done
    }
    :inside(after) => {
      page = database.state().gate.visits(after)
      :listing(page.map(((plate, visit)) => visit.line(plate)))
    }
    :clear(plate, entered_at) => {
      had_turn = recorder.holding(plate, () => {
        database.change(rules.no_caller(), (state, tx) => {
          tx.allow_when_full()
          state.gate.clear(plate, entered_at, errand.client.name, tx.now)
        })
      })

      if had_turn { :done } else { :unavailable }
    }
    :issue(id, terms) => {
      // After the clock steps back, `tx.now` is ahead of the readings that the pass has to admit.
      database.change(rules.no_caller(), (state, _) => {
        state.gate.issue_pass(state.reservations, id, terms, errand.client.name, Clock.now())
      })

      :done
    }
    :revoke(id) => {
      database.change(rules.no_caller(), (state, tx) => {
        tx.allow_when_full()
        state.gate.revoke_pass(id, errand.client.name, tx.now)
      })

      :done
    }
    :passes(after) => {
      page = database.state().gate.passes.current(after, Clock.now())
      :listing(page.map(((id, pass)) => pass.line(id)))
    }
    :overdue(after) => {
      state = database.state()
      now = Clock.now()

      // This may look at every car that's inside, and the recorder has to go on meanwhile.
      page = cores.compute(() => state.gate.overdue(state.reservations, after, now))
        else return :unavailable
      :listing(page.map(((plate, visit)) => visit.line(plate)))
    }
    :forget(through) => forget(through)
  }
}

fn acknowledge_batch(number: Int) -> Bool {
  database.change(rules.no_caller(), (state, tx) => {
    claim state.gate.events.acknowledged <= max(old state.gate.events.acknowledged, number)

    tx.allow_when_full()
    state.gate.events.acknowledge(number)
  })
}

// The recorder has to go on meanwhile, so this searches outside any change, and forgets in batches.
fn forget(through: Moment) -> Answer {
  // It only goes by the time that was given, and only if the clock has reached that.
  claim before Reservations.forget(_, _, given) {
    given == through and any Clock.now() returned now { through <= now }
  }

  claim before Passes.forget(_, _, given) {
    given == through and any Clock.now() returned now { through <= now }
  }

  // An exit is only forgotten by the gate's clock, and after the exits that had arrived are judged.
  claim before Exits.forget(_, _, since, now) {
    Clock.now returned since
      and Clock.now returned now
      and lanes.wait_for_earlier_exits returned true
  }

  // It's only confirmed once every batch is saved, and the files have been rewritten since.
  claim if succeeds { result is :done | :unavailable }
  claim if succeeds and result is :done { saved_state.Database.erase_removed_data returned _ }
  claim before forget_batch(_, _, _) { saved_state.Database.erase_removed_data never called }
  claim every forget_batch(_, _, _) returned was_saved {
    was_saved or (succeeds and result is :unavailable)
  }

  began = Clock.now()
  if through > began { fail Rejection.bad_time }

  // A car that came just before its checkout may still be waiting for its answer.
  lanes.wait_for_earlier_readings()

  // An exit that's still in line may repeat one that's over 2 minutes old by now.
  if not lanes.wait_for_earlier_exits() { return :unavailable }

  batches = find_forgettable(through, began) else return :unavailable
  for batch in batches {
    if not forget_batch(batch, through, began) { return :unavailable }
  }

  // Even if nothing was found, an earlier FORGET may have been cut short before it got this far.
  database.erase_removed_data()
  :done
}

type Batch = stays(List<ReservationId>) | passes(List<PassId>) | exits(List<ExitKey>)

fn find_forgettable(through: Moment, began: Moment) -> List<Batch>? {
  state = database.state()
  cores.compute(() => {
    stays = state.reservations.ended_by(through)
    passes = state.gate.passes.over_by(through)
    exits = state.gate.exits.far_from(began)
    stays.chunks(forgetting_batch_size).map(ids => Batch.stays(ids))
      + passes.chunks(forgetting_batch_size).map(ids => Batch.passes(ids))
      + exits.chunks(forgetting_batch_size).map(keys => Batch.exits(keys))
  })
}

// Returns false, and changes nothing, if the clock has been set back to before this time.
fn forget_batch(batch: Batch, through: Moment, began: Moment) -> Bool {
  claim if succeeds and result {
    saved_state.Database.change returned _
      and (Reservations.forget returned _ or Passes.forget returned _ or Exits.forget returned _)
  }

  database.change(rules.no_caller(), (state, tx) => {
    if not has_come(through, tx.now) { return false }
    tx.allow_when_full()
    match batch {
      :stays(ids) => state.reservations.forget(ids, through)
      :passes(ids) => state.gate.forget_passes(ids, through)
      :exits(keys) => state.gate.forget_exits(keys, began, Clock.now())
    }

    true
  })
}
