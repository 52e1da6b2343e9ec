// All that the gate saves, and the rules that every change to it has to follow.
import server/saved_state
import server/store
import ./events { Event, Kind }
import ./gate { Gate, Visit }
import ./passes { Pass }
import ./plates { Plate }
import ./reservations { Reservations, Version }

pub type State { pub reservations: Reservations = Reservations(), pub gate: Gate = Gate() }

pub State is store.Tables

pub const database = saved_state.Database<State>.new()

pub State is saved_state.Stored {
  // This runs after every change, and nothing is saved if a rule is broken. Each rule is also
  // proved of the code that makes changes, which only works if its `proved require` is right here.
  fn rules(before: State, after: State, edit tx: saved_state.Tx) {
    change = Change { before, after, now: tx.now }

    no_second_entry =
      tx.keeps_rule("a plate that's inside doesn't enter again", change.no_second_entry())
    proved require no_second_entry

    events_are_kept =
      tx.keeps_rule("an event is kept until it's acknowledged", change.events_are_kept())
    proved require events_are_kept

    moves_are_reported =
      tx.keeps_rule("each arrival and departure adds its event", change.moves_are_reported())
    proved require moves_are_reported

    numbers_are_new =
      tx.keeps_rule("an event's number is never used again", change.numbers_are_new())
    proved require numbers_are_new

    numbers_have_no_gap =
      tx.keeps_rule("no event's number is skipped", change.numbers_have_no_gap())
    proved require numbers_have_no_gap

    acknowledges_old_events = tx.keeps_rule(
      "only events that were already saved are acknowledged",
      change.acknowledges_old_events(),
    )
    proved require acknowledges_old_events

    revisions_rise = tx.keeps_rule(
      "a reservation only gives way to a later revision, or is forgotten once over",
      change.revisions_rise(),
    )
    proved require revisions_rise

    only_guests_enter = tx.keeps_rule(
      "a plate only enters during its reservation or pass",
      change.only_guests_enter(),
    )
    proved require only_guests_enter

    entries_are_counted =
      tx.keeps_rule("each entry on a pass is counted", change.entries_are_counted())
    proved require entries_are_counted

    passes_follow_events = tx.keeps_rule(
      "a pass only changes as its new event says, or is forgotten once over",
      change.passes_follow_events(),
    )
    proved require passes_follow_events

    ids_are_kept =
      tx.keeps_rule("a forgotten pass's id is kept, and never used again", change.ids_are_kept())
    proved require ids_are_kept
  }
}

type Change { before: read State, after: read State, now: Moment }

// A change's time is in whole milliseconds.
pub fn has_come(moment: Moment, change_time: Moment) -> Bool { moment - change_time < 1ms }

// ## Visits

fn Change.no_second_entry(self) -> Bool {
  @after.gate.inside.all_changes(
    @before.gate.inside,
    (_, old_visit, new_visit) => old_visit is none or new_visit is none,
  )
}

fn Change.moves_are_reported(self) -> Bool {
  @after.gate.inside.all_changes(
    @before.gate.inside,
    (plate, _, new_visit) => @added_event() is some(event)
      and event.plate == plate
      and (event.kind is :entry) == (new_visit is not none),
  )
}

fn Change.only_guests_enter(self) -> Bool {
  @after.gate.inside.all_changes(
    @before.gate.inside,
    (plate, _, new_visit) => if new_visit is some(visit) {
      @before.expects(plate, visit)
    } else {
      true
    },
  )
}

// These share no code with the decision that they check.
fn State.expects(self, plate: Plate, visit: Visit) -> Bool {
  match visit.basis {
    :reservation => @has_reservation_for(plate, visit)
    :pass => @has_pass_for(plate, visit)
  }
}

fn State.has_pass_for(self, plate: Plate, visit: Visit) -> Bool {
  pass = @gate.passes.rows.get(visit.basis_id) else return false
  if pass.terms.entries is some(allowed) and pass.entries_used >= allowed { return false }
  pass.terms.plate == plate
    and not pass.is_revoked
    and pass.issued.seconds() <= visit.entry.at.seconds()
    and visit.entry.at < pass.terms.until
}

fn State.has_reservation_for(self, plate: Plate, visit: Visit) -> Bool {
  reservation = @reservations.versions.get(visit.basis_id)?.reservation else return false
  reservation.plates.has(plate)
    and reservation.check_in - visit.entry.at <= reservation.early_arrival
    and visit.entry.at < reservation.checkout
}

// ## Events

fn Change.events_are_kept(self) -> Bool {
  @after.gate.events.rows.all_changes(
    @before.gate.events.rows,
    (number, old_event, new_event) => old_event is none
      or (new_event is none and number <= @after.gate.events.acknowledged),
  )
}

fn Change.numbers_are_new(self) -> Bool {
  was = @before.gate.events
  log = @after.gate.events
  log.last_number >= was.last_number
    and log.rows.all_changes(
      was.rows,
      (number, _, new_event) => new_event is none or was.last_number < number <= log.last_number,
    )
}

// A change adds one event at most.
fn Change.numbers_have_no_gap(self) -> Bool {
  was = @before.gate.events
  log = @after.gate.events
  log.last_number == was.last_number
    or (log.last_number - 1 == was.last_number and log.rows.has(log.last_number))
}

fn Change.acknowledges_old_events(self) -> Bool {
  was = @before.gate.events
  log = @after.gate.events
  log.acknowledged == was.acknowledged
    or (was.acknowledged < log.acknowledged <= was.last_number
      and log.last_number == was.last_number)
}

fn Change.added_event(self) -> Event? {
  log = @after.gate.events
  if log.last_number > @before.gate.events.last_number {
    log.rows.get(log.last_number)
  } else {
    none
  }
}

// ## Reservations

fn Change.revisions_rise(self) -> Bool {
  @after.reservations.versions.all_changes(
    @before.reservations.versions,
    (_, old_version, new_version) => new_version is some(newer)
      and (old_version is none or (old_version is some(older) and may_replace(newer, older, @now))),
  )
}

fn may_replace(newer: Version, older: Version, now: Moment) -> Bool {
  if older.revision < newer.revision { return true }
  newer == Version { revision: older.revision, reservation: none }
    and older.reservation is some(stay)
    and has_come(stay.checkout, now)
}

// ## Passes

fn Change.entries_are_counted(self) -> Bool {
  @after.gate.inside.all_changes(
    @before.gate.inside,
    (_, _, new_visit) => if new_visit is some(visit) and visit.basis is :pass {
      @before.gate.passes.rows.get(visit.basis_id) is some(was)
        and @after.gate.passes.rows.get(visit.basis_id) is some(pass)
        and pass.entries_used - was.entries_used == 1
    } else {
      true
    },
  )
}

fn Change.passes_follow_events(self) -> Bool {
  @after.gate.passes.rows.all_changes(
    @before.gate.passes.rows,
    (id, old_pass, new_pass) => if new_pass is some(pass) {
      @added_event() is some(event)
        and event.basis is :pass
        and event.basis_id == some(id)
        and explains(event.kind, old_pass, pass)
    } else {
      old_pass is some(was) and (was.is_revoked or has_come(was.terms.until, @now))
    },
  )
}

// Whether an event of this kind accounts for all that has happened to its pass.
fn explains(kind: Kind, earlier: Pass?, pass: Pass) -> Bool {
  was = earlier else return kind == :issued(pass.terms) and pass.entries_used == 0
  more_used = pass.entries_used - was.entries_used
  Pass { ..was, entries_used: pass.entries_used, is_revoked: pass.is_revoked } == pass
    and match kind {
      :entry => more_used == 1 and pass.is_revoked == was.is_revoked
      :withdrawn => more_used == -1 and pass.is_revoked == was.is_revoked
      :revoked => more_used == 0 and pass.is_revoked
      :issued(_) | :exit | :cleared => false
    }
}

fn Change.ids_are_kept(self) -> Bool {
  forgotten = @after.gate.passes.forgotten
  forgotten.all_changes(@before.gate.passes.forgotten, (_, old_mark, _) => old_mark is none)
    and @after.gate.passes.rows.all_changes(
      @before.gate.passes.rows,
      (id, old_pass, new_pass) => if new_pass is none {
        forgotten.has(id)
      } else {
        old_pass is not none or not forgotten.has(id)
      },
    )
}
