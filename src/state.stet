// All that the gate saves, and the rules that every change to it has to follow.
import server/saved_state
import server/store
import ./gate { Gate }
import ./reservations { Reservations }

pub type State { pub reservations: Reservations = Reservations(), pub gate: Gate = Gate() }

pub State is store.Tables

pub const database = saved_state.Database<State>.new()

pub State is saved_state.Stored {
  // This runs after every change, and nothing is saved if a rule is broken.
  fn rules(before: State, after: State, edit tx: saved_state.Tx) {
    no_second_entry = after.gate.inside.all_changes(
      before.gate.inside,
      (_, old_visit, new_visit) => old_visit is none or new_visit is none,
    )
    kept_one_visit = tx.keeps_rule("a plate that's inside doesn't enter again", no_second_entry)
    proved require kept_one_visit

    log = after.gate.events
    events_are_kept = log.rows.all_changes(
      before.gate.events.rows,
      (number, old_event, new_event) => old_event is none
        or (new_event is none and number <= log.acknowledged),
    )
    kept_events = tx.keeps_rule("an event is kept until it's acknowledged", events_are_kept)
    proved require kept_events

    is_reported = after.gate.inside.all_changes(
      before.gate.inside,
      (plate, _, new_visit) => log.last_number > before.gate.events.last_number
        and log.rows.get(log.last_number) is some(event)
        and event.plate == plate
        and (event.kind is :entry) == (new_visit is not none),
    )
    kept_reported = tx.keeps_rule("each arrival and departure adds its event", is_reported)
    proved require kept_reported
  }
}
