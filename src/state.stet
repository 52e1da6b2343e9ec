// All that the gate saves, and the rules that every change to it has to follow.
import server/saved_state
import server/store
import ./reservations { Reservations }

pub type State { pub reservations: Reservations = Reservations() }

pub State is store.Tables

pub const database = saved_state.Database<State>.new()

pub State is saved_state.Stored {
  fn rules(_before: State, _after: State, edit _tx: saved_state.Tx) {}
}
