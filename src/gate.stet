// Which cars are inside, and the record of their coming and going. Nothing here waits, and each
// method runs as part of one saved change.
import time
import server/store
import ./answers { Basis, BasisId, EntryAnswer, ExitAnswer }
import ./events { Event, Events, Kind }
import ./exits { ExitKey, Exits }
import ./listings { page_size }
import ./passes { Pass, PassId, Passes, Terms }
import ./plates { Plate }
import ./readings { Reading, is_same_reading }
import ./rejection { Rejection }
import ./reservations { ReservationId, Reservations }

pub data Visit { basis: Basis = :reservation, basis_id: BasisId, entry: Reading }

pub Visit is store.Row { basis_id as "reservation" }

pub type Gate {
  pub readonly inside: store.Table<Plate, Visit> = store.Table(),
  pub readonly exits: Exits = Exits(),
  pub readonly passes: Passes = Passes(),
  pub events: Events = Events(),
}

// Existing data has the tables of exits directly under the gate.
pub Gate is store.Tables { exits as store.flat }

pub fn Gate.new() -> Gate { Gate {} }

pub fn Gate.enter(
  edit self,
  reservations: Reservations,
  plate: Plate,
  reading: Reading,
) -> EntryAnswer {
  spec earlier = (old @inside).row(plate)

  // A plate is admitted exactly when it's outside and has a reservation or a pass for this time.
  claim if result is :admitted(basis, id) {
    earlier is none and match basis {
      :reservation => reservations.entitles(id, plate, reading.at)
      :pass => (old @passes).entitles(id, plate, reading.at)
    }
  }

  claim every id: PassId {
    if earlier is none and (old @passes).entitles(id, plate, reading.at) {
      result is :admitted(_, _)
    }
  }

  // A reservation comes first.
  claim every id: ReservationId {
    if earlier is none and reservations.entitles(id, plate, reading.at) {
      result is :admitted(:reservation, _)
    }
  }

  // An entry on a pass uses one of its entries, and nothing else does.
  claim if result is :admitted(:pass, id) {
    @passes.counts_entries(old @passes, id, 1)
  } else {
    identical(@passes, old @passes)
  }

  // The gate opens for a plate that's inside exactly when it's the reading that admitted it.
  claim (result is :repeated(_))
    == (earlier is some(visit) and is_same_reading(visit.entry, reading))
  claim if result is :repeated(id) { earlier?.basis_id == some(id) }

  // An admission is recorded with its reading, and nothing else is.
  claim if result is :admitted(basis, id) {
    @inside.row(plate) == some(Visit { basis, basis_id: id, entry: reading })
      and @events.adds_to(old @events, Event {
        at: reading.at,
        kind: :entry,
        plate,
        basis,
        basis_id: id,
        reporter: reading.camera,
      })
  } else {
    identical(self, old self)
  }

  claim @inside.differs_only_at(old @inside, plate)
  claim identical(@exits, old @exits)

  if @inside.get(plate) is some(visit) {
    if reading.is_resend_of(visit.entry) { return :repeated(visit.basis_id) }
    return :refused(:already_inside)
  }

  var answer = reservations.decide(plate, reading.at)
  if answer is :refused(_) and @passes.admitting(plate, reading.at) is some(id) {
    @passes.use_entry(id)
    answer = :admitted(:pass, id)
  }

  if answer is :admitted(basis, basis_id) {
    visit = Visit { basis, basis_id, entry: reading }
    @inside.insert(plate, visit)
    @report(:entry, plate, visit, reading.camera, reading.at)
  }

  answer
}

// A car may leave with no entry on record, as when it followed another in. `received` is dated by
// the gate's clock as it arrived, and `left_at` is the time that the camera gave.
pub fn Gate.leave(
  edit self,
  plate: Plate,
  received: Reading,
  left_at: Moment? = none,
) -> ExitAnswer {
  spec visit = (old @inside).row(plate)
  spec usable = if left_at is some(left) and left <= received.at { left_at } else { none }
  spec exit = Reading { ..received, at: usable else received.at }
  spec is_late =
    usable is some(left) and visit is some(present) and left.seconds() < present.entry.at.seconds()

  claim result == if is_late { :late } else { :recorded }

  // Unless this is late or a repeat, the plate is outside and the office is told when it left.
  claim if is_late or (old @exits).has_had(plate, exit, visit is not none) {
    identical(self, old self)
  } else {
    not @inside.has(plate)
      and @exits.remembers(plate, exit)
      and @events.adds_to(old @events, Event {
        at: exit.at,
        kind: :exit,
        plate,
        basis: visit?.basis else :reservation,
        basis_id: visit?.basis_id,
        reporter: received.camera,
      })
  }

  claim @inside.differs_only_at(old @inside, plate)
  claim identical(@passes, old @passes)

  // A car that came in a second or more after this one left is still inside.
  claim if usable is some(left) and visit is some(present) {
    present.entry.at - left < 1s or @inside.row(plate) == visit
  }

  // No other exit is remembered, which could make a real one look like a repeat.
  claim every other: Plate {
    every earlier: Reading {
      if @exits.remembers(other, earlier) {
        (old @exits).remembers(other, earlier) or (other == plate and earlier == exit)
      }
    }
  }

  // A time that's ahead of the gate's clock counts as not given.
  given = if left_at is some(at) and at > received.at { none } else { left_at }
  if given is some(at) and @has_entered_since(plate, at) { return :late }

  reading = Reading { ..received, at: given else received.at }
  if @exits.is_repeat(plate, reading, @inside.has(plate)) { return :recorded }

  @report(:exit, plate, @inside.get(plate), reading.camera, reading.at)
  @inside.remove(plate)
  @exits.remember(plate, received, given)
  :recorded
}

// Whether the plate is inside, from a later second than this.
fn Gate.has_entered_since(self, plate: Plate, at: Moment) -> Bool {
  @inside.get(plate) is some(visit) and at.seconds() < visit.entry.at.seconds()
}

// Corrects a missed exit. `entered_at` names the visit, to the second.
pub fn Gate.clear(edit self, plate: Plate, entered_at: Moment?, staff: Str, now: Moment) {
  claim if (old @inside).row(plate) is some(visit)
      and (entered_at else visit.entry.at).seconds() == visit.entry.at.seconds() {
    succeeds and not @inside.has(plate) and @events.adds_to(old @events, Event {
      at: now,
      kind: :cleared,
      plate,
      basis: visit.basis,
      basis_id: visit.basis_id,
      reporter: staff,
    })
  } else {
    fails and identical(self, old self)
  }

  claim @inside.differs_only_at(old @inside, plate)
  claim identical(@exits, old @exits)
  claim identical(@passes, old @passes)

  // A car that came in a second or more after the named visit began is still inside.
  claim if entered_at is some(named) and (old @inside).row(plate) is some(present) {
    present.entry.at - named < 1s or @inside.row(plate) == some(present)
  }

  visit = @inside.get(plate) else fail Rejection.not_inside
  if entered_at is some(named) and named.seconds() != visit.entry.at.seconds() {
    fail Rejection.stale
  }

  @report(:cleared, plate, visit, staff, now)
  @inside.remove(plate)
}

// Takes back an entry that was saved too late for the gate to open.
pub fn Gate.withdraw_entry(edit self, plate: Plate, reading: Reading) {
  // A pass gets back the entry that this reading used, and no other, unless it's been forgotten.
  claim if (old @inside).row(plate) is some(visit)
      and visit.entry == reading
      and visit.basis is :pass
      and (old @passes).rows.has(visit.basis_id) {
    @passes.counts_entries(old @passes, visit.basis_id, -1)
  } else {
    identical(@passes, old @passes)
  }

  // It only ends the visit that this very reading began.
  claim if (old @inside).row(plate) is some(visit) and visit.entry == reading {
    not @inside.has(plate) and @events.adds_to(old @events, Event {
      at: reading.at,
      kind: :withdrawn,
      plate,
      basis: visit.basis,
      basis_id: visit.basis_id,
      reporter: reading.camera,
    })
  } else {
    identical(self, old self)
  }

  claim @inside.differs_only_at(old @inside, plate)
  claim identical(@exits, old @exits)

  visit = @inside.get(plate) else return
  if visit.entry != reading { return }
  if visit.basis is :pass { @passes.give_back_entry(visit.basis_id) }
  @report(:withdrawn, plate, visit, reading.camera, reading.at)
  @inside.remove(plate)
}

// A copy of a known pass changes nothing.
pub fn Gate.issue_pass(
  edit self,
  reservations: Reservations,
  id: PassId,
  terms: Terms,
  staff: Str,
  now: Moment,
) {
  spec earlier = (old @passes).rows.row(id)
  spec is_early = any booking: ReservationId {
    reservations.time_to_window(booking, terms.plate, now) is some(wait)
      and 0 < wait <= 12h.micros()
  }

  claim succeeds
    == if earlier is some(known) {
      known.terms == terms
    } else {
      not (old @passes).forgotten.has(id)
        and 0 < terms.until.micros() - now.micros() <= 72h.micros()
        and not is_early
    }

  // The office is told of a new pass as it's saved, and nothing else changes.
  claim if succeeds and earlier is none {
    @passes.rows.row(id)
        == some(Pass { terms, issuer: staff, issued: now, entries_used: 0, is_revoked: false })
      and @events.adds_to(old @events, Event {
        at: now,
        kind: :issued(terms),
        plate: terms.plate,
        basis: :pass,
        basis_id: id,
        reporter: staff,
      })
  } else {
    identical(self, old self)
  }

  claim @passes.rows.differs_only_at((old @passes).rows, id) and identical(@inside, old @inside)

  is_new = @passes.issue(reservations, id, Pass { terms, issuer: staff, issued: now })
  if not is_new { return }
  @events.add(Event {
    at: now,
    kind: :issued(terms),
    plate: terms.plate,
    basis: :pass,
    basis_id: id,
    reporter: staff,
  })
}

// A car that's inside on the pass stays inside. A repeat changes nothing.
pub fn Gate.revoke_pass(edit self, id: PassId, revoker: Str, now: Moment) {
  claim succeeds == (old @passes).rows.has(id)
  claim if (old @passes).rows.row(id) is some(pass) and not pass.is_revoked {
    @passes.rows.row(id) == some(Pass { ..pass, is_revoked: true })
      and @events.adds_to(old @events, Event {
        at: now,
        kind: :revoked,
        plate: pass.terms.plate,
        basis: :pass,
        basis_id: id,
        reporter: revoker,
      })
  } else {
    identical(self, old self)
  }

  claim @passes.rows.differs_only_at((old @passes).rows, id) and identical(@inside, old @inside)

  // Whatever the clock says later, it lets nobody in.
  claim every car: Plate {
    every at: Moment { not @passes.entitles(id, car, at) }
  }

  plate = @passes.revoke(id) else return
  @events.add(Event {
    at: now,
    kind: :revoked,
    plate,
    basis: :pass,
    basis_id: id,
    reporter: revoker,
  })
}

// A car that's inside on one of these stays inside, and still has its id.
pub fn Gate.forget_passes(edit self, ids: [PassId], through: Moment) {
  claim identical(@inside, old @inside) and identical(@events, old @events)
  claim identical(@exits, old @exits)

  @passes.forget(ids, through)
}

pub fn Gate.forget_exits(edit self, keys: [ExitKey], began: Moment, now: Moment) {
  claim identical(@inside, old @inside) and identical(@events, old @events)
  claim identical(@passes, old @passes)

  @exits.forget(keys, began, now)
}

fn Gate.report(edit self, kind: Kind, plate: Plate, visit: Visit?, reporter: Str, at: Moment) {
  @events.add(Event {
    at,
    kind,
    plate,
    basis: visit?.basis else :reservation,
    basis_id: visit?.basis_id,
    reporter,
  })
}

// Returns one page of the cars that are inside, in the order of their plates.
pub fn Gate.visits(self, after: Plate?) -> List<(Plate, Visit)> {
  walk = if after is some(plate) { @inside.all().after(plate) } else { @inside.all() }
  walk.limit(page_size).to_list()
}

// Returns one page of the cars inside that no reservation or pass covers now.
pub fn Gate.overdue(
  self,
  reservations: Reservations,
  after: Plate?,
  now: Moment,
) -> List<(Plate, Visit)> {
  var page = List<(Plate, Visit)>()
  for row in @inside.all().after(after) {
    plate = row.key()
    if reservations.decide(plate, now) is :admitted(_, _) or @passes.covers(plate, now) { continue }
    page.push((plate, row.value()))
    if page.size == page_size { break }
  }

  page
}

pub fn Visit.line(self, plate: Plate) -> Text {
  at = time.Timestamp.of(@entry.at.round_down(1s))
  "{plate} {at} {@basis_id} {@entry.camera}{@basis.suffix()}"
}
