// The exits that the gate remembers, so that one that's sent again counts once. Each is kept for at
// least 2 minutes after it arrives. Later exits then prune it, or the office has it forgotten.
import server/store
import ./plates { Plate }
import ./readings { Reading, is_same_reading, is_within_two_minutes, repeat_window }

const max_pruned_at_once = 100

data UntimedIndexes { at: store.Index<Moment> }

UntimedIndexes is store.Indexes<Plate, Reading> {
  fn add_keys(edit self, _plate: Plate, reading: Reading) { @at.add(reading.at) }
}

data TimedExit { camera: Text, tag: Text?, arrived: Moment }

data TimedIndexes { arrived: store.Index<Moment> }

TimedIndexes is store.Indexes<(Plate, Moment), TimedExit> {
  fn add_keys(edit self, _key: (Plate, Moment), exit: TimedExit) { @arrived.add(exit.arrived) }
}

pub type Exits {
  // Each plate's last exit that gave no time. It's dated by its arrival.
  untimed: store.Table<Plate, Reading, store.InMemory, UntimedIndexes> = store.Table(),

  // All that gave a time, since those come in any order. That time is in the key, and may be long
  // before the exit arrived.
  timed: store.Table<(Plate, Moment), TimedExit, store.InMemory, TimedIndexes> = store.Table(),
}

pub Exits is store.Tables {
  untimed as "recent_exits"
  timed as "timed_exits"
}

pub fn Exits.new() -> Exits { Exits {} }

// An exit that arrived before this has expired.
fn expiry_cutoff(now: Moment) -> Moment { now - repeat_window }

// ## Repeats

pub spec fn Exits.remembers(self, plate: Plate, exit: Reading) -> Bool {
  @untimed.row(plate) == some(exit)
    or (@timed.row((plate, exit.at)) is some(timed)
      and timed.camera == exit.camera
      and timed.tag == exit.tag)
}

pub spec fn Exits.has_had(self, plate: Plate, exit: Reading, is_inside: Bool) -> Bool {
  any earlier: Reading {
    @remembers(plate, earlier)
      and is_within_two_minutes(earlier, exit)
      and (not is_inside or is_same_reading(earlier, exit))
  }
}

pub fn Exits.is_repeat(self, plate: Plate, reading: Reading, is_inside: Bool) -> Bool {
  claim result == @has_had(plate, reading, is_inside)

  var candidates = @timed.all()
    .from((plate, reading.at - repeat_window))
    .through((plate, reading.at + repeat_window))
    .to_list()
    .map((((_, at), exit)) => Reading { camera: exit.camera, tag: exit.tag, at })
  if @untimed.get(plate) is some(last) { candidates.push(last) }
  prove every earlier in candidates { @remembers(plate, earlier) }

  // A car that has come back in since may really be leaving again.
  candidates.any(earlier => if is_inside {
    reading.is_resend_of(earlier)
  } else {
    reading.is_close_to(earlier)
  })
}

// `received` is dated by its arrival, and `left_at` is the camera's time, if it gave a usable one.
pub fn Exits.remember(edit self, plate: Plate, received: Reading, left_at: Moment?) {
  @prune(received.at)
  if left_at is some(at) {
    exit = TimedExit { camera: received.camera, tag: received.tag, arrived: received.at }
    @timed.put((plate, at), exit)
  } else {
    @untimed.put(plate, received)
  }
}

// A car is waiting, so this may leave some that have expired for the next exit to prune.
fn Exits.prune(edit self, now: Moment) {
  cutoff = expiry_cutoff(now)
  _ = @untimed.remove_range_by(it => it.at, :before(cutoff), max_pruned_at_once)
  _ = @timed.remove_range_by(it => it.arrived, :before(cutoff), max_pruned_at_once)
}

// ## For the office's FORGET

// Names an exit that the gate remembers.
pub type ExitKey = untimed(Plate) | timed(Plate, Moment)

spec fn Exits.arrival_of(self, key: ExitKey) -> Moment? {
  match key {
    :untimed(plate) => @untimed.row(plate)?.at
    :timed(plate, at) => @timed.row((plate, at))?.arrived
  }
}

// The rule in README.md's words, apart from the code that applies it.
spec fn Exits.is_forgettable(self, key: ExitKey, now: Moment) -> Bool {
  @arrival_of(key) is some(arrived) and (arrived.micros() - now.micros()).abs() > 2m.micros()
}

// Returns the exits whose arrival is dated over 2 minutes before or after this time.
pub fn Exits.far_from(self, now: Moment) -> List<ExitKey> {
  claim every key: ExitKey { result.has(key) == @is_forgettable(key, now) }

  var keys = List<ExitKey>()
  for row in @untimed.all() {
    invariant every key: ExitKey {
      keys.has(key)
        == (key is :untimed(plate)
          and not _rest.rows_left().has(plate)
          and @is_forgettable(key, now))
    }

    if is_far(row.value().at, now) { keys.push(:untimed(row.key())) }
  }

  for row in @timed.all() {
    invariant every key: ExitKey {
      keys.has(key)
        == (@is_forgettable(key, now)
          and not (key is :timed(car, left) and _rest.rows_left().has((car, left))))
    }

    (plate, at) = row.key()
    if is_far(row.value().arrived, now) { keys.push(:timed(plate, at)) }
  }

  keys
}

// The readings that have arrived since the FORGET began may still be waiting to be judged, so this
// keeps any of these exits that one of them could repeat.
pub fn Exits.forget(edit self, keys: [ExitKey], began: Moment, now: Moment) {
  claim every key: ExitKey {
    every at: Moment {
      if (at == now or began <= at <= now) and not (old self).is_forgettable(key, at) {
        @arrival_of(key) == (old self).arrival_of(key)
      }
    }
  }

  for key in keys {
    match key {
      :untimed(plate) => if @untimed.get(plate) is some(exit)
          and has_stayed_far(exit.at, began, now) {
        @untimed.remove(plate)
      }
      :timed(plate, at) => if @timed.get((plate, at)) is some(exit)
          and has_stayed_far(exit.arrived, began, now) {
        @timed.remove((plate, at))
      }
    }
  }
}

fn has_expired(arrived: Moment, now: Moment) -> Bool { arrived < expiry_cutoff(now) }

// Such an exit arrived while the clock was fast.
fn is_far_ahead(arrived: Moment, now: Moment) -> Bool { arrived - now > repeat_window }

fn is_far(arrived: Moment, now: Moment) -> Bool {
  has_expired(arrived, now) or is_far_ahead(arrived, now)
}

// If the clock has been set back to before `began`, only `now` counts.
fn has_stayed_far(arrived: Moment, began: Moment, now: Moment) -> Bool {
  has_expired(arrived, min(began, now)) or is_far_ahead(arrived, now)
}
