// The passes that staff have issued, and whom they admit.
import time
import server/store
import ./labels { Label }
import ./listings { page_size }
import ./plates { Plate }
import ./rejection { Rejection }
import ./reservations { Reservations }

const max_length = 72h
const min_time_before_window = 12h

// A pass and a reservation may share an id.
pub type PassId = Label

pub type Note = Label
pub type EntryCount = Int where 1 <= it <= 99

// What staff asked for. It never changes, so that a copy of their request can always be recognized.
pub data Terms {
  plate: Plate,
  until: Moment,
  entries: EntryCount?,  // This is none for any number.
  note: Note,
}

pub data Pass {
  terms: Terms,
  issuer: Text,
  issued: Moment,
  entries_used: Size = 0,
  is_revoked: Bool = false,
}

fn Pass.entries_left(self) -> Int? { @terms.entries.map(entries => entries - @entries_used) }

// Such a pass may have no entries left.
fn Pass.is_current(self, now: Moment) -> Bool { not @is_revoked and now < @terms.until }

fn Pass.admits_at(self, now: Moment) -> Bool {
  has_entry = if @entries_left() is some(left) { left > 0 } else { true }
  has_entry and @is_current(now) and @issued.round_down(1s) <= now
}

fn Pass.is_over_by(self, through: Moment) -> Bool { @is_revoked or @terms.until <= through }

data Indexes { plate: store.Index<Plate> }

Indexes is store.Indexes<PassId, Pass> {
  fn add_keys(edit self, _id: PassId, pass: Pass) { @plate.add(pass.terms.plate) }
}

pub type Passes {
  pub readonly rows: store.Table<PassId, Pass, store.InMemory, Indexes> = store.Table(),

  // A forgotten pass leaves its id, so that a delayed message can't bring it back.
  pub readonly forgotten: store.Table<PassId, ()> = store.Table(),
}

pub Passes is store.Tables

pub fn Passes.new() -> Passes { Passes {} }

// Returns false for a copy of a known pass.
pub fn Passes.issue(edit self, reservations: Reservations, id: PassId, pass: Pass) -> Bool {
  if @rows.get(id) is some(known) {
    if known.terms != pass.terms { fail Rejection.stale }
    return false
  }

  if @forgotten.has(id) { fail Rejection.stale }

  now = pass.issued
  if not (now < pass.terms.until <= now + max_length) { fail Rejection.bad_stay }
  if reservations.opens_within(min_time_before_window, pass.terms.plate, now) {
    fail Rejection.too_early
  }

  @rows.insert(id, pass)
  true
}

// Returns the pass's plate, or none if it was revoked already.
pub fn Passes.revoke(edit self, id: PassId) -> Plate? {
  pass = @rows.get(id) else fail Rejection.no_such_pass
  if pass.is_revoked { return none }
  @rows.put(id, Pass { ..pass, is_revoked: true })
  pass.terms.plate
}

// The rule in README.md's words, apart from the code that applies it.
spec fn Passes.is_forgettable(self, id: PassId, through: Moment) -> Bool {
  @rows.row(id) is some(pass) and (pass.terms.until <= through or pass.is_revoked)
}

// Returns the ids of the passes that are revoked, or that end at or before this time.
pub fn Passes.over_by(self, through: Moment) -> List<PassId> {
  claim every id: PassId { result.has(id) == @is_forgettable(id, through) }

  var ids = List<PassId>()
  for row in @rows.all() {
    if row.value().is_over_by(through) { ids.push(row.key()) }
  }

  ids
}

// Leaves just the id of each of these that's over.
pub fn Passes.forget(edit self, ids: [PassId], through: Moment) {
  claim every id: PassId {
    if ids.has(id) and (old self).is_forgettable(id, through) {
      not @rows.has(id) and @forgotten.has(id)
    } else {
      @rows.row(id) == (old @rows).row(id) and @forgotten.row(id) == (old @forgotten).row(id)
    }
  }

  // From that time on, every car gets in just as it would have.
  claim every id: PassId {
    every plate: Plate {
      every at: Moment {
        at < through or @entitles(id, plate, at) == (old self).entitles(id, plate, at)
      }
    }
  }

  for id in ids {
    if @rows.get(id) is some(pass) and pass.is_over_by(through) {
      @rows.remove(id)
      @forgotten.put(id, ())
    }
  }
}

// The rule in README.md's words, apart from the code that applies it.
pub spec fn Passes.entitles(self, id: PassId, plate: Plate, now: Moment) -> Bool {
  @rows.row(id) is some(pass)
    and pass.terms.plate == plate
    and not pass.is_revoked
    and pass.issued.seconds() <= now.seconds()
    and now < pass.terms.until
    and if pass.terms.entries is some(allowed) { pass.entries_used < allowed } else { true }
}

// Whether these are the earlier passes, but with this many more entries used on one of them.
pub spec fn Passes.counts_entries(self, earlier: Passes, id: PassId, more: Int) -> Bool {
  @rows.differs_only_at(earlier.rows, id)
    and earlier.rows.row(id) is some(was)
    and @rows.row(id) is some(pass)
    and pass.entries_used == was.entries_used + more
    and Pass { ..pass, entries_used: was.entries_used } == was
}

// Returns the first of a plate's passes that lets it in at this time.
pub fn Passes.admitting(self, plate: Plate, now: Moment) -> PassId? {
  (id, _) = try @held_by(plate).first_where(((_, pass)) => pass.admits_at(now))
  id
}

pub fn Passes.use_entry(edit self, id: PassId) {
  if not @rows.update(id, pass => { pass.entries_used += 1 }) { panic("it was just found") }
}

// The pass may have been forgotten since the entry was saved.
pub fn Passes.give_back_entry(edit self, id: PassId) {
  was_found = @rows.update(id, pass => { pass.entries_used -= 1 })
  if not was_found and not @forgotten.has(id) { panic("a pass is only removed by forgetting it") }
}

// Whether a plate has a pass that `current` would list.
pub fn Passes.covers(self, plate: Plate, now: Moment) -> Bool {
  @held_by(plate).any(((_, pass)) => pass.is_current(now))
}

// Returns one page of the passes that have neither ended nor been revoked, in the order of their
// ids.
pub fn Passes.current(self, after: PassId?, now: Moment) -> List<(PassId, Pass)> {
  var page = List<(PassId, Pass)>()
  for row in @rows.all().after(after) {
    if row.value().is_current(now) { page.push((row.key(), row.value())) }
    if page.size == page_size { break }
  }

  page
}

fn Passes.held_by(self, plate: Plate) -> List<(PassId, Pass)> {
  @rows.all_with_key(it => it.plate, plate).to_list()
}

pub fn Pass.line(self, id: PassId) -> Text {
  left = shown_count(@entries_left())
  "{id} {@terms.plate} {@terms.shown_until()} {left} {@issuer} {@terms.note}"
}

// Returns the end of the line for a pass's event.
pub fn Terms.line(self) -> Text { "{@shown_until()} {shown_count(@entries)} {@note}" }

fn Terms.shown_until(self) -> time.Timestamp { time.Timestamp.of(@until.round_down(1s)) }

fn shown_count(entries: Int?) -> Text {
  if entries is some(count) { "{count}" } else { "any" }
}
