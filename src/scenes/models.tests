// Scenes that draw their steps at random, and compare the server with plain models.
import time
import server/scenarios { move_clock, set_disk_fault, wait }
import ./helpers {
  cut_power_and_restart, forget, is_on_disk, list, send, set_clock, today, untimed, untimed_events,
  whole_day, with_server,
}

with scenarios

// ## A model of reservations and passes
// This follows README.md's rules with plain lists, and shares no code with the server. Its times
// are whole hours from 09:00, and all the other steps together take under 2 minutes.

type Car = a | b
type Booking = first | second  // Passes have these ids too.
type Few = Int where 0 <= it <= 2

type Step =
  | reserve(booking: Booking, revision: Few, car: Car, check_in: Few, length: Few, early: Few)
  | cancel(booking: Booking, revision: Few)
  | issue(booking: Booking, car: Car, length: Few, entries: Few)  // 0 entries stands for any.
  | revoke(Booking)
  | forget(hours_ago: Few)
  | forget_too_soon
  | enter(Car)
  | enter_while_stalled(Car)
  | exit(Car)
  | clear(Car)
  | collect
  | pass_an_hour
  | set_back_an_hour
  | restart

type Steps = List<Step> where it.size <= 30

data Stay { car: Car, opens: Int, ends: Int }
data Told { revision: Int, line: Text, stay: Stay? }
data Issued { line: Text, stay: Stay, left: Int?, is_revoked: Bool = false }
data Stop { id: Text, is_on_pass: Bool }

type Model {
  hour: Int = 0,
  told: Map<Text, Told> = Map(),
  passes: Map<Text, Issued> = Map(),
  forgotten_passes: Set<Text> = Set(),
  inside: Map<Text, Stop> = Map(),     // From a plate to what it came in on.
  last_exits: Map<Text, Int> = Map(),  // From a plate to an hour.
  events: List<Text> = [],
  collected: Size = 0,
}

fn plate_of(car: Car) -> Text { car.name.upper_ascii() }

fn clock_time(hour: Int) -> Text {
  "2027-06-{((9 + hour) / 24 + 2).zero_pad(2)}T{((9 + hour) % 24).zero_pad(2)}:00:00Z"
}

fn Model.tell(edit self, booking: Booking, told: Told) {
  is_stale = @told.get(booking.name) is some(known)
    and known.revision >= told.revision
    and known.line != told.line
  expect send("office", told.line) == if is_stale { "ERR stale" } else { "OK" }
  if not is_stale { @told[booking.name] = told }
}

fn Model.note(edit self, text: Str) { @events.push("{@events.size + 1} {text}") }

fn Stop.words(self, reporter: Str) -> Text {
  "{@id} {reporter}{if @is_on_pass { " pass" } else { "" }}"
}

fn count_word(entries: Int?) -> Text { entries.map(count => "{count}") else "any" }

fn Issued.words(self) -> Text {
  "{plate_of(@stay.car)} {clock_time(@stay.ends)} {count_word(@left)} ranger visit"
}

fn Model.stays_of(self, car: Car) -> List<Stay> {
  @told.values().filter_map(told => told.stay).filter(stay => stay.car == car)
}

fn Model.issue(edit self, id: Str, car: Car, length: Few, entries: Int?) {
  stay = Stay { car, opens: @hour, ends: @hour + length }
  terms = "{clock_time(stay.ends)} {count_word(entries)} visit"
  line = "PASS {id} {terms} {car.name}"
  reply = send("ranger", line)
  if @passes.get(id) is some(known) {
    expect reply == if known.line == line { "OK" } else { "ERR stale" }
  } else if @forgotten_passes.has(id) {
    expect reply == "ERR stale"
  } else if length == 0 {
    expect reply == "ERR bad_stay"
  } else if @stays_of(car).any(booked => 0 < booked.opens - @hour <= 12) {
    expect reply == "ERR too_early"
  } else {
    expect reply == "OK"
    @passes[id] = Issued { line, stay, left: entries }
    @note("pass {plate_of(car)} {id} ranger {terms}")
  }
}

fn Model.revoke(edit self, id: Str) {
  expect send("office", "REVOKE {id}") == if @passes.has(id) { "OK" } else { "ERR no_such_pass" }
  pass = @passes.get(id) else return
  if not pass.is_revoked { @note("revoked {plate_of(pass.stay.car)} {id} office") }
  @passes[id] = Issued { ..pass, is_revoked: true }
}

fn Model.forget(edit self, hour: Int) {
  expect send("office", "FORGET {clock_time(hour)}") == "OK"
  for id, told in copy @told {
    if told.stay is some(stay) and stay.ends <= hour {
      @told[id] = Told { ..told, line: "CANCEL {id} {told.revision}", stay: none }
    }
  }

  for id, pass in copy @passes {
    if pass.is_revoked or pass.stay.ends <= hour {
      @passes.swap_remove(id)
      @forgotten_passes.add(id)
    }
  }

  now = @hour
  @last_exits.retain((_, left) => left == now)
}

fn Model.listed_passes(self) -> List<(Text, Issued)> {
  @passes
    .map((id, pass) => (id, pass))
    .filter(((_, pass)) => not pass.is_revoked and @hour < pass.stay.ends)
    .sorted_by(row => row.0)
}

fn Model.check_listings(self) {
  listed = @listed_passes()
  expect list("ranger", "PASSES") == listed.map(((id, pass)) => "{id} {pass.words()}")

  var overdue = List<Text>()
  for car in Car.all {
    stop = @inside.get(plate_of(car)) else continue
    is_covered = @stays_of(car).any(stay => stay.opens <= @hour < stay.ends)
      or listed.any(((_, pass)) => pass.stay.car == car)
    if not is_covered { overdue.push("{plate_of(car)} {stop.words("north")}") }
  }

  expect untimed(list("ranger", "OVERDUE")) == overdue
}

// Only an entry that would be admitted has to wait for the disk, and it leaves just its events.
fn Model.enter_while_stalled(edit self, car: Car) {
  set_disk_fault(:slow(2.5s))
  reply = send("north", "ENTER {car.name}")
  set_disk_fault(:ok)
  wait(1s)

  var admitted = copy self
  answer = admitted.enter(car)
  expect reply == if answer.starts_with("OPEN") { "REFUSE unavailable" } else { answer }
  if answer.starts_with("OPEN") and admitted.inside.get(plate_of(car)) is some(stop) {
    for kind in ["entry", "withdrawn"] { @note("{kind} {plate_of(car)} {stop.words("north")}") }
  }
}

fn Model.enter(edit self, car: Car) -> Text {
  plate = plate_of(car)
  if @inside.has(plate) { return "REFUSE already_inside" }

  var openings = List<Int>(), has_stayed = false
  for booking in Booking.all {
    stay = @told.get(booking.name)?.stay else continue
    if stay.car != car { continue }
    if @hour < stay.opens {
      openings.push(stay.opens)
    } else if @hour >= stay.ends {
      has_stayed = true
    } else {
      @inside[plate] = Stop { id: booking.name, is_on_pass: false }
      @note("entry {plate} {booking.name} north")
      return "OPEN reserved {booking.name}"
    }
  }

  for (id, pass) in @listed_passes() {
    if pass.stay.car != car or @hour < pass.stay.opens or pass.left == some(0) { continue }
    @passes[id] = Issued { ..pass, left: pass.left.map(left => left - 1) }
    @inside[plate] = Stop { id, is_on_pass: true }
    @note("entry {plate} {id} north pass")
    return "OPEN pass {id}"
  }

  if openings.min() is some(hour) { return "REFUSE too_early {clock_time(hour)}" }
  if has_stayed { "REFUSE stay_over" } else { "REFUSE no_reservation" }
}

fn Model.try_step(edit self, step: Step) {
  match step {
    :reserve(booking, revision, car, check_in, length, early) => {
      starts = @hour + check_in
      stay = Stay { car, opens: starts - early, ends: starts + length + 1 }
      times = "{clock_time(starts)} {clock_time(stay.ends)} {early * 60}"
      line = "RESERVE {booking.name} {revision} {times} {car.name}"
      @tell(booking, Told { revision, line, stay })
    }
    :cancel(booking, revision) =>
      @tell(booking, Told { revision, line: "CANCEL {booking.name} {revision}", stay: none })
    :issue(booking, car, length, entries) =>
      @issue(booking.name, car, length, if entries == 0 { none } else { some(entries) })
    :revoke(booking) => @revoke(booking.name)
    :forget(hours_ago) => @forget(max(@hour - hours_ago, -9))  // `clock_time` starts at midnight.
    :forget_too_soon => expect send("office", "FORGET {clock_time(@hour + 1)}") == "ERR bad_time"
    :enter(car) => expect send("north", "ENTER {car.name}") == @enter(car)
    :enter_while_stalled(car) => @enter_while_stalled(car)
    :exit(car) => {
      expect send("south", "EXIT {car.name}") == "OPEN recorded"
      plate = plate_of(car)
      stop = @inside.swap_remove(plate)
      if stop is not none or @last_exits.get(plate) != some(@hour) {
        @note("exit {plate} {stop?.words("south") else "- south"}")
        now = @hour
        @last_exits.retain((_, hour) => hour >= now)
        @last_exits[plate] = now
      }
    }
    :clear(car) => {
      reply = send("ranger", "CLEAR {car.name}")
      stop = @inside.swap_remove(plate_of(car))
      expect reply == if stop is none { "ERR not_inside" } else { "OK" }
      if stop is some(ended) { @note("cleared {plate_of(car)} {ended.words("ranger")}") }
    }
    :collect => {
      expect untimed_events() == @events[@collected..]
      @collected = @events.size
      expect send("office", "ACK {@collected}") == "OK"
    }
    :pass_an_hour => {
      move_clock(1h)
      @hour += 1
    }
    :set_back_an_hour => if @hour > -9 {  // `clock_time` starts at midnight.
      move_clock(-1h)
      @hour -= 1
    }
    :restart => cut_power_and_restart()
  }
}

test "the server agrees with a plain model" (steps: Steps) {
  set_time_limit(120s)
  with_server(() => {
    var model = Model {}
    model.try_step(:reserve(:first, 0, :a, 1, 1, 1))  // so that short runs have entries too
    model.try_step(:issue(:first, :b, 2, 2))
    for step in steps {
      model.try_step(step)
      model.check_listings()
    }

    model.try_step(:collect)
  })
}

// ## A model of late messages
// This follows the rules for the times that clients give, to the second. It forgets nothing as time
// passes, and both cars have a reservation throughout.

// No sum of 30 of these is 2 minutes, where a line's time in transit would decide.
table Pause     | length: Duration {
  no_time       | 0s
  second        | 1s
  over_a_minute | 70s
  long          | 10m
}

// How a given time is placed, from the start of a second.
table Shift          | by: Duration {
  on_it              | 0s
  just_before        | -1us
  late_in_it         | 900ms
  next_second        | 1s
  two_minutes_before | -2m
  hours_before       | -3h
}

type Given = nothing | malformed | near_now(Shift) | near_entry(Shift) | as_last_time
type Tag = one | two

type Move =
  | enter(Car)
  | exit(car: Car, tag: Tag?, given: Given)
  | clear(car: Car, given: Given)
  | restart

type Moves = List<(Pause, Move)> where it.size <= 30

data Left { car: Car, tag: Tag?, given: Moment?, arrived: Moment }

type TimeModel {
  now: Moment,
  entries: Map<Text, Moment> = Map(),  // From a plate that's inside to its entry's second.
  exits: List<Left> = [],
  last_given: Moment? = none,
  events: List<Text> = [],
}

fn TimeModel.note(edit self, at: Moment, text: Str) {
  @events.push("{@events.size + 1} {time.Timestamp.of(at.round_down(1s))} {text}")
}

// Returns the word to send, and the time that it stands for.
fn TimeModel.give(edit self, car: Car, given: Given) -> (Text, Moment?) {
  second = @now.round_down(1s)
  at = match given {
    :nothing => return ("", none)
    :malformed => return ("@soon", none)
    :near_now(shift) => second + shift.by
    :near_entry(shift) => (@entries.get(plate_of(car)) else second) + shift.by
    :as_last_time => @last_given else second
  }

  @last_given = at
  ("@{time.Timestamp.of(at)}", at)
}

fn TimeModel.enter(edit self, car: Car) {
  plate = plate_of(car)
  reply = send("north", "ENTER {plate}")
  if @entries.has(plate) {
    expect reply == "REFUSE already_inside"
    return
  }

  expect reply == "OPEN reserved r1"
  @entries[plate] = @now.round_down(1s)
  @note(@now, "entry {plate} r1 north")
}

fn TimeModel.exit(edit self, car: Car, tag: Tag?, how: Given) {
  plate = plate_of(car)
  (word, sent) = @give(car, how)
  reply = send("south", "EXIT {plate} {word} {tag.map(it => "#{it.name}") else ""}")
  given = if sent is some(moment) and moment <= @now { sent } else { none }
  if given is some(moment) and @entries.get(plate) is some(entered) and moment < entered {
    expect reply == "OPEN late"
    return
  }

  expect reply == "OPEN recorded"
  at = given else @now
  repeated = @exits.filter(
    earlier => earlier.car == car
      and -2m <= at - (earlier.given else earlier.arrived) <= 2m
      and (not @entries.has(plate) or (tag is not none and tag == earlier.tag))
  )
  if repeated.any(earlier => @now - earlier.arrived <= 2m) { return }

  // A repeat that arrives any later may be recorded again, or not.
  if not repeated.is_empty() and list("office", "EVENTS 0").size == @events.size { return }

  @note(at, "exit {plate} {if @entries.swap_remove(plate) is none { "-" } else { "r1" }} south")

  // Of a plate's exits that gave the same time, or none, only the last can be repeated.
  @exits.retain(earlier => earlier.car != car or earlier.given != given)
  @exits.push(Left { car, tag, given, arrived: @now })
}

fn TimeModel.clear(edit self, car: Car, how: Given) {
  plate = plate_of(car)
  (word, sent) = @give(car, how)
  reply = send("ranger", "CLEAR {plate} {word}")
  expect reply == match @entries.get(plate) {
    _ if how is :malformed => "ERR bad_time"
    none => "ERR not_inside"
    some(entered) if sent is some(named) and not (entered <= named < entered + 1s) => "ERR stale"
    else => "OK"
  }

  if reply == "OK" {
    @entries.swap_remove(plate)
    @note(@now, "cleared {plate} r1 ranger")
  }
}

test "however late a message is, it ends only the visit that its time belongs to" (moves: Moves) {
  set_time_limit(120s)
  with_server(() => {
    expect send("office", "RESERVE r1 1 {whole_day} 0 A,B") == "OK"
    var model = TimeModel { now: time.parse(today("09:00:00.4")) else panic("it's a valid time") }
    first: Moves = [(:no_time, :enter(:a))]  // so that short runs have a visit too
    for (pause, move) in first + moves {
      model.now += pause.length
      set_clock("{model.now}")
      match move {
        :enter(car) => model.enter(car)
        :exit(car, tag, given) => model.exit(car, tag, given)
        :clear(car, given) => model.clear(car, given)
        :restart => cut_power_and_restart()
      }

      expect list("office", "EVENTS 0") == model.events
      expect untimed(list("ranger", "INSIDE"))
        == model.entries.keys().sorted().map(plate => "{plate} r1 north")
    }
  })
}

// ## A model of the plates on disk
// Each exit here has a plate of its own, which nothing else names once its event is acknowledged.

// No sum of these times 35 seconds is 2 minutes, where a line's time in transit would decide.
type Ticks = Int where -4 <= it <= 4

type Happening =
  | exit(seconds_ago: u16?)
  | tick(Ticks)
  | jump_ten_years(is_forward: Bool)
  | forget(seconds_ago: u16)
  | restart

type Happenings = List<Happening> where it.size <= 20

data Trace { plate: Text, line: Text, arrived: Moment, may_be_gone: Bool = false }

fn Trace.is_near(self, now: Moment) -> Bool { -2m <= now - @arrived <= 2m }

test "FORGET leaves a plate on disk just if its exit is within 2 minutes" (happenings: Happenings) {
  set_time_limit(120s)
  with_server(() => {
    var now = time.parse(today("09:00:00")) else panic("it's a valid time")
    var traces = List<Trace>()
    first: Happenings = [:exit(none), :exit(600)]  // so that short runs have exits too
    for happening in first + happenings + [:forget(0)] {
      set_clock("{now}")
      match happening {
        :exit(seconds_ago) => {
          plate = "CAR{traces.size}X"
          line = "EXIT {plate} {seconds_ago.map(ago => "@{now - 1s * ago}") else ""}"
          expect send("south", line) == "OPEN recorded"
          for edit trace in traces {
            if now - trace.arrived > 2m { trace.may_be_gone = true }
          }

          traces.push(Trace { plate, line, arrived: now })
          expect send("office", "ACK {traces.size}") == "OK"
        }
        :tick(ticks) => now += 35s * ticks
        :jump_ten_years(is_forward) => if is_forward {
          now += 24h * 3_650
        } else if now.seconds() > 1_000_000_000 {  // A machine's clock isn't set before 1970.
          now -= 24h * 3_650
        }
        :forget(seconds_ago) => {
          forget("{now - 1s * seconds_ago}")
          for edit trace in traces {
            if not trace.is_near(now) {
              expect not is_on_disk(trace.plate)
              trace.may_be_gone = true
            } else if not trace.may_be_gone {
              expect is_on_disk(trace.plate)
            }
          }
        }
        :restart => cut_power_and_restart()
      }
    }

    // An exit that has stayed still counts once.
    for trace in traces {
      set_clock("{trace.arrived}")
      if not trace.may_be_gone { expect send("south", trace.line) == "OPEN recorded" }
    }

    expect list("office", "EVENTS").is_empty()
  })
}
