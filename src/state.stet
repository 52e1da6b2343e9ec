// All that the gate saves, and the rules that every change to it has to follow.
import server/saved_state
import server/store
import ./gate { Gate }
import ./reservations { Reservations }

pub type State { pub reservations: Reservations = Reservations(), pub gate: Gate = Gate() }

pub State is store.Tables

pub const database = saved_state.Database<State>.new()

pub State is saved_state.Stored {
  // This runs after every change, and nothing is saved if a rule is broken.
  fn rules(before: State, after: State, edit tx: saved_state.Tx) {
    no_second_entry = after.gate.inside.all_changes(
      before.gate.inside,
      (_, old_visit, new_visit) => old_visit is none or new_visit is none,
    )
    tx.guard_rule("a plate that's inside doesn't begin another visit", no_second_entry)

    log = after.gate.events
    events_are_kept = log.rows.all_changes(
      before.gate.events.rows,
      (number, old_event, new_event) => old_event is none
        or (new_event is none and number <= log.acknowledged),
    )
    tx.guard_rule("an event stays as it is until the office acknowledges it", events_are_kept)
  }
}
