# Campsite arrival gate
This server tells a campground's gate cameras which cars to let in. A camera reads a license plate and sends it as a line of text over TCP, and the server answers `OPEN` or `REFUSE`, with a reason.

The booking office sends its reservations ahead of time. The server saves them, so the gate still works while the link to the office is down. It also records each entry and exit as an event, which the office collects later. Staff can correct a missed exit, or issue a pass to a car that has no reservation. Nobody is ever kept from leaving.

## Trying it
Build the server and start it. Each camera, office and member of staff needs a name and a token.

    stet build
    export CAMERA_TOKENS=north:north-0123456789abcdef,south:south-0123456789abcdef
    export OFFICE_TOKENS=office:office-0123456789abcdef
    export STAFF_TOKENS=ranger:ranger-0123456789abcdef
    tmp/main --listen 127.0.0.1:7000 --data data

It prints `listening on 127.0.0.1:7000`, and keeps its data in the folder `data`. Its log warns that it has no data yet and no backup, which is fine for a trial. Open a second terminal with bash, and type the lines below that begin with `$`. The first defines `ask`, which connects, sends each argument as a line and prints the replies.

    $ ask() { exec 3<>/dev/tcp/127.0.0.1/7000; printf '%s\n' "$@" >&3; timeout 1 cat <&3; }

As the office, reserve a stay for two plates. This is revision 1 of the reservation `r1`, and its guest may arrive 120 minutes early.

    $ ask 'HELLO office office-0123456789abcdef' 'RESERVE r1 1 2027-01-01T15:00:00-08:00 2099-01-04T11:00:00-08:00 120 ABC-123,RV9'
    OK office
    OK

As the north camera, let the car in. It can't enter a second time until it has left.

    $ ask 'HELLO camera north-0123456789abcdef' 'ENTER ABC123' 'ENTER ABC123'
    OK north
    OPEN reserved r1
    REFUSE already_inside

As the south camera, let it out.

    $ ask 'HELLO camera south-0123456789abcdef' 'EXIT ABC123'
    OK south
    OPEN recorded

As the office, collect the two events, and acknowledge them so that the gate can drop them. Yours will have the times at which you ran the steps above.

    $ ask 'HELLO office office-0123456789abcdef' 'EVENTS' 'ACK 2'
    OK office
    OK 2
    1 2027-01-06T17:05:10Z entry ABC123 r1 north
    2 2027-01-06T17:05:11Z exit ABC123 r1 south
    OK

Press Ctrl-C in the first terminal to stop the server.

## Running it at a campground
- **Use random tokens,** such as those from `openssl rand -hex 16`.
- **Run the office's link through a VPN or a tunnel,** since connections aren't encrypted.
- **Keep this machine's clock right, even without the link.** It decides who may enter.
- **Send the log (standard error) to a pipe or to journald.** A log file on a disk that hangs would hold up the cars.
- **Set `DATA_THERE=1` after the first run.** If its folder is missing, the server then exits with code 2 and doesn't start empty.
- **Don't move or edit the data folder.** The server may not notice, and can lose what it has confirmed.
- **Copy that folder before an upgrade,** since an earlier version may refuse what a later one has saved.
- **After a restore from a copy, the office has to resend its reservations and cancellations, and discard its last event number.** The gate uses those numbers again, so the office could otherwise skip or acknowledge new events unseen.
- **Never put a guest's name or plate in the id of a reservation or a pass.** Ids are kept for good, even after `FORGET`.
- **Encrypt the disk.** `FORGET` doesn't wipe the blocks that the files no longer use, and doesn't touch the log or copies of the folder.

For a sense of size, the server peaked at 880 MB with 100,000 reservations of 20 plates, 200,000 passes, 200,000 cars inside and 500,000 events.

## The protocol
A request is one line of UTF-8, of up to 2,048 bytes. A byte-order mark at its start is ignored, and a no-break space counts as a space. Replies come in the order of the requests. A listing is `OK n` followed by n lines, 500 at most. Times are in RFC 3339, with an offset.

In a plate, case, spaces, punctuation and symbols don't count, so `M&M` and `MM` are one plate. What's left may have up to 96 bytes. A plate with `?`, `*`, U+FFFD, `#`, `@` or a comma is unreadable.

A client's first line is `HELLO role token`, where the role is `camera`, `office` or `staff`. It gets `OK name`, and after any other reply the connection is closed. Once it has signed in, `PING` gets `OK`.

So that cameras always have room, the office and staff together may hold only two thirds of the server's connections, which is 469 with 1,024 file descriptors. Beyond that their `HELLO` gets `ERR unavailable`, and they should try again later. A connection counts while its request waits for the disk, even if its client has hung up.

### Cameras
| Request | Reply | Meaning |
|-|-|-|
| `ENTER plate [#tag]` | `OPEN reserved id` | That reservation admits the plate, and the entry is saved. |
| | `OPEN pass id` | No reservation admits the plate, but that pass does, and the entry is saved. |
| | `OPEN repeat id` | This very reading was already admitted. |
| | `REFUSE too_early time` | The early-arrival window opens at that time. |
| | `REFUSE stay_over` | It's checkout time or later. |
| | `REFUSE no_reservation` | The plate has none, or it was canceled. |
| | `REFUSE already_inside` | The plate has entered, and no exit is recorded. |
| | `REFUSE unreadable` | That isn't a plate, or the line isn't UTF-8. |
| | `REFUSE unavailable` | The entry couldn't be saved within 2 seconds. |
| `EXIT plate [#tag] [@time]` | `OPEN recorded` | The exit is saved. |
| | `OPEN late` | The plate is inside, and entered in a later second than that time, so nothing is recorded. |
| | `OPEN unsaved` | The exit wasn't settled within half a second. The server keeps trying, but loses it if it stops first. |
| | `OPEN unreadable` | That isn't a plate, or the line is too long or isn't UTF-8, so nothing is recorded. |
| | `OPEN not_a_camera` | The client hasn't signed in as a camera, so nothing is recorded. |

- **An exit camera has to open the gate by itself if it can't sign in or gets no answer,** and send the `EXIT` once it can. It should also resend an exit that got `OPEN unsaved`.
- **`REFUSE` only means not to open.** It never means to close a gate that's open.
- **Give each lane its own connection,** or an exit may wait behind an entry.
- **Give each reading a new tag, such as `#17`,** so that a lost answer doesn't strand a guest. The same plate and tag from the same camera within 2 minutes gets `OPEN repeat`, whatever has become of its reservation or pass. Any other `ENTER` of a plate that's inside is refused. Once the plate has left or been cleared, a resent reading is judged afresh.
- **Give each exit its time, and the same time in a resend,** as in `EXIT ABC123 #17 @2027-06-01T09:30:00Z`. The event then has that time, and the exit can't end a visit that began in a later second. A late exit with no time ends the present visit. `ENTER` takes no time.
- **Keep the cameras' clocks in step with the gate's.** A slow camera can get `OPEN late` for a car that really left, which staff then have to clear. A fast one has its times ignored at first, so its resent exit can end a later visit.

An exit's time may come before or after the tag. Here and in `CLEAR`, a well-formed time may leave out its `@`. If an exit's time is malformed, or at all ahead of the gate's clock, the exit is dated on arrival.

Exits of a plate within 2 minutes of its recorded exit count as that one, unless it's inside again. Those 2 minutes run between the exits' own times, but a repeat that arrives over 2 minutes after the first may be recorded again.

### The office
| Request | What it does |
|-|-|
| `RESERVE id revision check-in checkout early-minutes plate,…` | Adds or replaces a reservation, of up to 20 plates. |
| `CANCEL id revision` | Cancels one. A car that's inside can still leave. |
| `EVENTS [number]` | Lists the unacknowledged events, or those after that number. |
| `ACK number` | Says that the office has stored the events up to that number, so the gate removes them. |
| `FORGET time` | Forgets the stays and passes that were over by then, as described below. |

Raise a reservation's revision with each change, including its cancellation. After a dropped link, send again whatever didn't get `OK`. A copy is harmless, but a resent `RESERVE` has to list its plates in the same order, or it gets `ERR stale`. Then repeat `EVENTS` and `ACK` until the reply is `OK 0`, and poll in the same way while connected.

An event about a visit is `number time kind plate reservation reporter`. Its kind is `entry`, `exit`, `cleared` (by staff) or `withdrawn` (the plate's last entry was saved too late, so the gate didn't open). The reservation is `-` for a car that left with no entry on record. Events come in the order of their numbers, so a late exit may follow an event with a later time.

### Staff
| Request | What it does |
|-|-|
| `INSIDE [plate]` | Lists the cars inside, or those after that plate, as `plate time reservation camera`. |
| `OVERDUE [plate]` | Lists in the same way the cars inside that nothing covers now. A reservation covers its plates from its window's opening until checkout, and so does a pass that `PASSES` would list. |
| `CLEAR plate [@time]` | Corrects a missed exit, so that the plate can enter again. |
| `PASS id until entries note plate` | Admits the plate from now until just before `until`, for 1 to 99 entries or `any`. |
| `REVOKE id` | Ends a pass for good, but ends no visit. A repeat is harmless. |
| `PASSES [id]` | Lists the passes that have neither ended nor been revoked, or those after that id, as `id plate until entries-left issuer note`. That includes those with 0 left. |

The office may send these too, except for `CLEAR` and `PASS`.

**Give `CLEAR` the entry's time as `INSIDE` shows it,** in any offset. It then ends only a visit that began in that second, so it's safe to send again. With no time it ends the present visit, so check `INSIDE` before you repeat it, in case the car has come back in. A car that got `REFUSE unavailable` during a stall needs no clearing, since its entry is withdrawn.

### Passes
A pass's id and note each have the form of a reservation's id, and a pass may share its id with a reservation. Its plate has to be one word, such as `RV9` or `RV-9`. A well-formed `PASS` is checked in this order:
1. A copy of a known pass gets `OK` and changes nothing, whoever sends it, even once it's ended, used up or revoked. Anything else with that id gets `ERR stale`, and so does a copy once the pass is forgotten.
2. An `until` that isn't in the future, or is over 72 hours ahead, gets `ERR bad_stay`.
3. If one of the plate's reservations has a window that opens in the next 12 hours, it gets `ERR too_early`. Reservations that arrive later don't affect a pass.

At the gate, a reservation that admits the plate comes first, and uses up nothing. Otherwise the pass whose id sorts first, of those that admit it, gives one entry. If none does, the refusal is the one that the plate would get without passes. `OPEN repeat` uses no entry, and a withdrawn entry is given back, but an exit or a clearing gives nothing back.

The office gets the event `number time pass plate id issuer until entries note` for a new pass, and `number time revoked plate id revoker` for its first `REVOKE`. If a visit began on a pass, its events and its lines in `INSIDE` and `OVERDUE` have the pass's id in place of the reservation's, and end with the word `pass`.

### Forgetting
`FORGET time` forgets each reservation and pass that ended at or before that time, and every revoked pass. Whatever the time, it also erases each remembered exit whose arrival is dated over 2 minutes before or after the gate's clock. It gets `OK` once their plates and notes are gone from the data folder. It adds no event, and cars are answered meanwhile.

What's forgotten counts for nothing at the gate. Only its id is kept, with a reservation's revision, so that an old message can't bring it back. A `RESERVE` with that revision or a lower one gets `ERR stale`, even if it's a copy, and a higher one extends the stay.

- **Send `ACK` first, and wait over 2 minutes after the last car has left.** The cars inside, the unacknowledged events and the latest exits are kept, and may still name a plate or a note. Once they no longer do, the next `FORGET` erases it.
- **After `ERR unavailable` or no reply, it may be partly done.** It's safe to send again.
- **It needs room on the disk for a second copy of the data, and spare memory.** It may keep getting `ERR unavailable` if memory is full.

### Errors
A rejected request gets `ERR word`, and changes nothing. **After `ERR unavailable` or no reply, though, it may or may not have been saved,** so send it again, with the care that `CLEAR` needs.

| Word | Meaning |
|-|-|
| `hello_first` | The connection didn't begin with a well-formed `HELLO`. |
| `bad_token` | The token isn't one of that role's. |
| `try_later` | This address has sent too many wrong tokens. |
| `forbidden` | The request isn't for this role. |
| `too_long` | The line has over 2,048 bytes. |
| `unknown_command` | There's no such request, the line isn't UTF-8, or it's a second `HELLO`. |
| `bad_arguments` | There are too many words, or too few. |
| `bad_id` | An id or a note isn't 1 to 64 printable ASCII characters, or is just `-`. |
| `bad_number` | A number is malformed or out of range. |
| `bad_time` | A time is malformed, or a `FORGET`'s is ahead of the gate's clock. |
| `bad_plate` | A plate is unreadable. A `RESERVE` that lists one is rejected whole. |
| `too_many_plates` | A reservation has over 20 plates. |
| `bad_stay` | Checkout isn't after check-in, or a pass wouldn't end within the next 72 hours. |
| `too_early` | The pass is for a plate whose window opens in the next 12 hours. |
| `stale` | The gate has a later revision of the reservation, or a different one with the same number. For `PASS`, the id has been used. For `CLEAR`, the plate is inside from another time. |
| `not_inside` | The plate to clear isn't inside. |
| `no_such_event` | The number is beyond the gate's last event. |
| `no_such_pass` | The pass to revoke is unknown or forgotten. |
| `unavailable` | The gate couldn't finish the request, or has no room for another office or staff connection. |

## What's proved
`stet prove --thorough` proves these rules. They're about the server while it runs, and not about crashes or how long anything takes. They trust the libraries that store the data and carry requests between threads. Where a rule says "exactly when", that's proved of the decision, and it's only tested that a valid request reaches that decision with the saved reservations.

- **Entering.** A plate is admitted exactly when it's outside, and a reservation or a pass admits it. The only other decision to open the entrance is for a resend of the reading that admitted it. An entry is withdrawn only after its camera has stopped waiting.
- **Leaving.** A signed-in client's line that's recognized as an exit gets a reply that begins with `OPEN`, and gets `OPEN recorded` only once the change is saved. An exit or a clearing that gives a usable time never ends a visit that began in a later second.
- **Reservations.** A reservation or a cancellation is accepted exactly when it's the first for its id, has a higher revision or is a copy of the latest. A forgotten one counts as canceled.
- **Passes.** A pass admits only its own plate, during its time, while it isn't revoked and has an entry left. Each entry on it is counted, and its id is never used for another.
- **Events.** Every saved change that puts a plate inside, takes it out, or issues or revokes a pass adds its event. No event is altered, no number is skipped or used again, and only the office's `ACK` removes one.
- **Forgetting.** Of the reservations and passes, `FORGET` takes only revoked passes and what had ended by the given time, once the clock has reached that time. It changes neither the cars inside nor the events.
- **Requests.** A change gets `OK` only once it's saved. Each request other than `INSIDE` succeeds only for the roles that may send it, and only a camera's readings are recorded.

## What's only tested
`stet test --thorough --scripts` runs the whole server under simulated faults and against three plain models, and then runs the built one. Only those tests check the following.

- Lines, times, plates and tokens are read correctly, and refusals, errors, events and listings say the right thing. Only staff and the office may ask for `INSIDE`.
- A valid request is carried out, an unsaved exit is retried, an entry that's saved too late is withdrawn, and the right one of several passes is used.
- An exit is remembered for the whole 2 minutes, so that its repeats count once.
- What was confirmed survives a crash or a power cut, data from earlier versions opens, and the gate copes with a clock that's set back.
- `FORGET` lets earlier readings go first, takes all that it should, and leaves none of it in the files.
- An exit is answered promptly when the disk fails or hangs. A camera signs in within 3 seconds while the office, staff or strangers hold every connection that they can. test/hung_disk.py needs strace for this.

A flood of new connections was only tried by hand. A camera signed in within about a second, but on a full server it may have to try again.

## How it's built
The connections run on one thread and the disk's work on another, so that a disk that hangs holds up no car. NOTES.md has the rules that must always hold, and the finer ones that aren't given here.

| In src/ | What it does |
|-|-|
| main.stet | It starts the server, and lists the only functions that may save a change or send a reply. |
| talk.stet, protocol.stet, access.stet | They handle a connection, parse its lines and check its role. |
| lanes.stet, backlog.stet, recorder.stet | A lane puts a camera's reading in the backlog, and waits a short time for the recorder to save it. |
| desk.stet, commands.stet, forgetting.stet | The desk answers the office and staff, and the other two carry out their commands. |
| gate.stet, reservations.stet, passes.stet, exits.stet, events.stet | They hold the saved data and make the decisions. None of them waits. |
| state.stet | It has the rules that every saved change follows, which are both proved and checked as the change is made. |
