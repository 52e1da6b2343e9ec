// All that the gate saves, and the rules that every change to it has to follow.
import server/saved_state
import server/store
import ./gate { Gate }
import ./reservations { Reservations }

pub type State { pub reservations: Reservations = Reservations(), pub gate: Gate = Gate() }

pub State is store.Tables

pub const database = saved_state.Database<State>.new()

pub State is saved_state.Stored {
  // This runs after every change, and nothing is saved if a rule is broken.
  fn rules(before: State, after: State, edit tx: saved_state.Tx) {
    no_second_entry = after.gate.inside.all_changes(
      before.gate.inside,
      (_, old_visit, new_visit) => old_visit is none or new_visit is none,
    )
    tx.guard_rule("a plate that's inside doesn't begin another visit", no_second_entry)
  }
}
