// All that the gate saves, and the rules that every change to it has to follow.
import server/saved_state
import server/store
import ./events { Kind }
import ./gate { Gate, Visit }
import ./passes { Pass }
import ./plates { Plate }
import ./reservations { Reservations, Version }

pub type State { pub reservations: Reservations = Reservations(), pub gate: Gate = Gate() }

pub State is store.Tables

pub const database = saved_state.Database<State>.new()

pub State is saved_state.Stored {
  // This runs after every change, and nothing is saved if a rule is broken.
  fn rules(before: State, after: State, edit tx: saved_state.Tx) {
    no_second_entry = after.gate.inside.all_changes(
      before.gate.inside,
      (_, old_visit, new_visit) => old_visit is none or new_visit is none,
    )
    kept_one_visit = tx.keeps_rule("a plate that's inside doesn't enter again", no_second_entry)
    proved require kept_one_visit

    log = after.gate.events
    events_are_kept = log.rows.all_changes(
      before.gate.events.rows,
      (number, old_event, new_event) => old_event is none
        or (new_event is none and number <= log.acknowledged),
    )
    kept_events = tx.keeps_rule("an event is kept until it's acknowledged", events_are_kept)
    proved require kept_events

    is_reported = after.gate.inside.all_changes(
      before.gate.inside,
      (plate, _, new_visit) => log.last_number > before.gate.events.last_number
        and log.rows.get(log.last_number) is some(event)
        and event.plate == plate
        and (event.kind is :entry) == (new_visit is not none),
    )
    kept_reported = tx.keeps_rule("each arrival and departure adds its event", is_reported)
    proved require kept_reported

    last_before = before.gate.events.last_number
    numbers_are_new = log.last_number >= last_before
      and log.rows.all_changes(
        before.gate.events.rows,
        (number, _, new_event) => new_event is none or last_before < number <= log.last_number,
      )
    kept_numbers = tx.keeps_rule("an event's number is never used again", numbers_are_new)
    proved require kept_numbers

    // A change adds one event at most.
    has_no_gap = log.last_number == last_before
      or (log.last_number - 1 == last_before and log.rows.has(log.last_number))
    kept_no_gap = tx.keeps_rule("no event's number is skipped", has_no_gap)
    proved require kept_no_gap

    acknowledges_old_events = log.acknowledged == before.gate.events.acknowledged
      or (before.gate.events.acknowledged < log.acknowledged <= last_before
        and log.last_number == last_before)
    kept_acknowledged =
      tx.keeps_rule("only events that were already saved are acknowledged", acknowledges_old_events)
    proved require kept_acknowledged

    now: Moment = tx.now
    revisions_rise = after.reservations.versions.all_changes(
      before.reservations.versions,
      (_, old_version, new_version) => new_version is some(newer)
        and (old_version is none
          or (old_version is some(older) and may_replace(newer, older, now))),
    )
    kept_revisions = tx.keeps_rule(
      "a reservation only gives way to a later revision, or is forgotten once over",
      revisions_rise,
    )
    proved require kept_revisions

    only_guests_enter = after.gate.inside.all_changes(
      before.gate.inside,
      (plate, _, new_visit) => if new_visit is some(visit) {
        before.expects(plate, visit)
      } else {
        true
      },
    )
    kept_only_guests =
      tx.keeps_rule("a plate only enters during its reservation or pass", only_guests_enter)
    proved require kept_only_guests

    passes = after.gate.passes.rows
    passes_before = before.gate.passes.rows
    entries_are_counted = after.gate.inside.all_changes(
      before.gate.inside,
      (_, _, new_visit) => if new_visit is some(visit) and visit.basis is :pass {
        passes_before.get(visit.basis_id) is some(was)
          and passes.get(visit.basis_id) is some(pass)
          and pass.entries_used - was.entries_used == 1
      } else {
        true
      },
    )
    kept_count = tx.keeps_rule("each entry on a pass is counted", entries_are_counted)
    proved require kept_count

    passes_follow_events = passes.all_changes(
      passes_before,
      (id, old_pass, new_pass) => if new_pass is some(pass) {
        log.last_number > last_before
          and log.rows.get(log.last_number) is some(event)
          and event.basis is :pass
          and event.basis_id == some(id)
          and explains(event.kind, old_pass, pass)
      } else {
        old_pass is some(was) and (was.is_revoked or has_come(was.terms.until, now))
      },
    )
    kept_passes = tx.keeps_rule(
      "a pass only changes as its new event says, or is forgotten once over",
      passes_follow_events,
    )
    proved require kept_passes

    forgotten = after.gate.passes.forgotten
    ids_are_kept = forgotten.all_changes(
      before.gate.passes.forgotten,
      (_, old_mark, _) => old_mark is none,
    )
      and passes.all_changes(passes_before, (id, old_pass, new_pass) => if new_pass is none {
        forgotten.has(id)
      } else {
        old_pass is not none or not forgotten.has(id)
      })

    kept_ids = tx.keeps_rule("a forgotten pass's id is kept, and never used again", ids_are_kept)
    proved require kept_ids
  }
}

// A change's time is in whole milliseconds.
pub fn has_come(moment: Moment, change_time: Moment) -> Bool { moment - change_time < 1ms }

fn may_replace(newer: Version, older: Version, now: Moment) -> Bool {
  if older.revision < newer.revision { return true }
  newer == Version { revision: older.revision, reservation: none }
    and older.reservation is some(stay)
    and has_come(stay.checkout, now)
}

// Whether an event of this kind accounts for all that has happened to its pass.
fn explains(kind: Kind, earlier: Pass?, pass: Pass) -> Bool {
  was = earlier else return kind == :issued(pass.terms) and pass.entries_used == 0
  more_used = pass.entries_used - was.entries_used
  Pass { ..was, entries_used: pass.entries_used, is_revoked: pass.is_revoked } == pass
    and match kind {
      :entry => more_used == 1 and pass.is_revoked == was.is_revoked
      :withdrawn => more_used == -1 and pass.is_revoked == was.is_revoked
      :revoked => more_used == 0 and pass.is_revoked
      :issued(_) | :exit | :cleared => false
    }
}

// These share no code with the decision that they check.
fn State.expects(self, plate: Plate, visit: Visit) -> Bool {
  match visit.basis {
    :reservation => @has_reservation_for(plate, visit)
    :pass => @has_pass_for(plate, visit)
  }
}

fn State.has_pass_for(self, plate: Plate, visit: Visit) -> Bool {
  pass = @gate.passes.rows.get(visit.basis_id) else return false
  if pass.terms.entries is some(allowed) and pass.entries_used >= allowed { return false }
  pass.terms.plate == plate
    and not pass.is_revoked
    and pass.issued.seconds() <= visit.entry.at.seconds()
    and visit.entry.at < pass.terms.until
}

fn State.has_reservation_for(self, plate: Plate, visit: Visit) -> Bool {
  reservation = @reservations.versions.get(visit.basis_id)?.reservation else return false
  reservation.plates.has(plate)
    and reservation.check_in - visit.entry.at <= reservation.early_arrival
    and visit.entry.at < reservation.checkout
}
