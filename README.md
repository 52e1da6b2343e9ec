# Campsite arrival gate
A TCP server that tells a campground's gate cameras whether to admit each license plate. It answers from its own saved copy of the reservations, so it works while the link to the booking office is down. Staff can admit other cars by issuing passes, and the office can have old stays forgotten.

## Running it
`stet build` writes tmp/main. Each role has a list of `name:token` pairs, separated by commas. Use random tokens in place of these, as from `openssl rand -hex 16`.

    export CAMERA_TOKENS=north:north-0123456789abcdef,south:south-0123456789abcdef
    export OFFICE_TOKENS=office:office-0123456789abcdef
    export STAFF_TOKENS=ranger:ranger-0123456789abcdef
    tmp/main --listen 127.0.0.1:7000 --data data

Then, in bash:

    ask() { exec 3<>/dev/tcp/127.0.0.1/7000; printf '%s\n' "$@" >&3; timeout 1 cat <&3; }

    ask 'HELLO office office-0123456789abcdef' \
        'RESERVE r1 1 2027-01-01T15:00:00-08:00 2099-01-04T11:00:00-08:00 120 ABC-123,RV 9'
    # OK office, OK
    ask 'HELLO camera north-0123456789abcdef' 'ENTER ABC123' 'ENTER ABC123' 'EXIT ABC123'
    # OK north, OPEN reserved r1, REFUSE already_inside, OPEN recorded
    ask 'HELLO office office-0123456789abcdef' 'EVENTS' 'ACK 2'
    # OK office, OK 2, 1 <time> entry ABC123 r1 north, 2 <time> exit ABC123 r1 north, OK

After the first run, set `DATA_THERE=1`, so that the server won't start empty if its folder is missing. Copy that folder before an upgrade, since an earlier version may refuse what a later one has saved. The connection isn't encrypted, so run the office's link through a VPN or a tunnel. Windows are judged by this machine's clock, which has to keep time without the link. Send the log (standard error) to a pipe or to journald, since a log file on a disk that hangs would hold up the cars.

**Don't move or edit the data folder,** since the server may not notice, and can lose what it has confirmed. **After a restore from a copy,** the office has to resend its reservations and cancellations, and discard its last event number. The gate uses those numbers again, so the office could otherwise skip or acknowledge new events unseen.

## The protocol
A request is a line of UTF-8, up to 2,048 bytes, and replies come in the same order, so give each lane its own connection, or an exit may wait behind an entry. A byte-order mark at the start of a line is ignored, and a no-break space (U+00A0) separates words as a space does. The first line is `HELLO role token`, where the role is `camera`, `office` or `staff`. It gets `OK name`, and anything else closes the connection. After that, `PING` gets `OK`.

So that cameras always have room, the office and staff together may hold only two thirds of the connections that the server has room for, which comes to 469 with 1,024 file descriptors. Beyond that, their `HELLO` gets `ERR unavailable`, and they should try again later. A connection counts while its request waits for the disk, even if its client has hung up.

A rejected request gets `ERR word` (src/rejection.stet lists them) and changes nothing. After `ERR unavailable` or no reply, it may or may not have been saved, so send it again, but before repeating a `CLEAR` that gave no time, check `INSIDE` in case the car has come back in. A listing is `OK n` and then n lines, 500 at most. Times are RFC 3339, with an offset. In a plate, case, spaces, punctuation and symbols don't count, so `M&M` and `MM` are one plate, and what's left may have 96 bytes. A plate with `?`, `*`, U+FFFD, `#`, `@` or a comma is unreadable, and a `RESERVE` that lists an unreadable plate is rejected whole.

### Cameras
| Request | Reply | Meaning |
|-|-|-|
| `ENTER plate [#tag]` | `OPEN reserved id` | The entry is saved. |
| | `OPEN pass id` | No reservation admits the plate, but that pass does, and the entry is saved. |
| | `OPEN repeat id` | This very reading was already admitted. |
| | `REFUSE too_early time` | The early-arrival window opens at that time. |
| | `REFUSE stay_over` | It's checkout time or later. |
| | `REFUSE no_reservation` | The plate has none, or it was canceled. |
| | `REFUSE already_inside` | The plate has entered, and no exit is recorded. |
| | `REFUSE unreadable` | That isn't a plate, or the line isn't UTF-8. |
| | `REFUSE unavailable` | The entry couldn't be saved within 2 seconds. |
| `EXIT plate [#tag] [@time]` | `OPEN recorded` | The exit is saved. |
| | `OPEN late` | The plate is inside, and entered in a later second than that time, so nothing is recorded. |
| | `OPEN unsaved` | It wasn't settled within half a second. The server keeps trying while it runs, by the same rules, but loses it if it stops first. So the camera should resend it, with its time. |
| | `OPEN unreadable` | That isn't a plate, or the line isn't UTF-8, so nothing is recorded. |
| | `OPEN not_a_camera` | The client hasn't signed in as a camera, so nothing is recorded. |

**An exit camera has to open the gate by itself if it can't sign in or gets no answer,** and send the `EXIT` once it can. `REFUSE` only means not to open, and never to close a gate that's open.

**An exit camera should give the time of each reading,** before or after the tag, as in `EXIT ABC123 #17 @2027-06-01T09:30:00Z`, and give the same time in a resend. Here and in `CLEAR`, a well-formed time may leave out its `@`. The event then has that time, and an exit that's sent late can't end a visit that began in a later second. A time that's malformed, or at all ahead of the gate's clock when it arrives, counts as not given, and the exit is dated on arrival. A late exit without a time still ends the present visit. A camera whose clock is slow can get `OPEN late` for a car that really left, which staff then have to clear. One whose clock is fast has its times ignored at first, so its resent exit can end a later visit. So keep the cameras' clocks in step with the gate's. `ENTER` takes no time.

**Repeated readings.** A second `ENTER` of a plate that's inside is refused, however soon it comes. So that a lost answer doesn't strand a guest, a camera can give each reading a new tag, such as `#17`. The same plate and tag from the same camera within 2 minutes is the same reading, and gets `OPEN repeat`, unless the plate has left or been cleared since, when it's judged afresh. Exits of a plate within 2 minutes of its recorded exit count as that one, unless it's inside again. Those 2 minutes run between the exits' own times, but a repeat that arrives over 2 minutes after the first arrived may be recorded again.

### The office
| Request | What it does |
|-|-|
| `RESERVE id revision check-in checkout early-minutes plate,…` | Adds or replaces a reservation, of up to 20 plates. |
| `CANCEL id revision` | Cancels one. A car that's inside can still leave. |
| `EVENTS [number]` | Lists the unacknowledged events, or those after that number. |
| `ACK number` | Says that the office has stored the events up to that number, so the gate removes them. |
| `FORGET time` | Forgets the stays and passes that were over by then, as described below. |

Raise a reservation's revision with each change, including its cancellation. After a dropped link, send again whatever didn't get `OK`. A copy is harmless, but a resent `RESERVE` has to list its plates in the same order, or it gets `ERR stale`. So does a message that a later one has overtaken. Then repeat `EVENTS` and `ACK` until the reply is `OK 0`, and poll in the same way while connected.

An event about a visit is `number time kind plate reservation reporter`. Its kind is `entry`, `exit`, `cleared` (by staff) or `withdrawn` (the plate's last entry was saved too late, so the gate didn't open). The reservation is `-` for a car that left with no entry on record. Events come in the order of their numbers, so a late exit may follow an event with a later time. Passes add two more kinds, which are described below.

### Staff
| Request | What it does |
|-|-|
| `INSIDE [plate]` | Lists the cars inside, or those after that plate, as `plate time reservation camera`. The office may ask too. |
| `CLEAR plate [@time]` | Corrects a missed exit, so that the plate can enter again. |

Give `CLEAR` the entry's time as `INSIDE` shows it, in any offset, so that it can be sent again. It then ends only a visit that began in that second. It gets `ERR stale` if the plate is inside from any other time, `ERR not_inside` if it's outside, and `ERR bad_time` if the time is malformed. With no time, it ends the present visit. A car that got `REFUSE unavailable` during a stall needs no clearing, since its entry is withdrawn, and the `CLEAR` then gets `ERR not_inside`.

### Passes
| Request | Who | What it does |
|-|-|-|
| `PASS id until entries note plate` | Staff | Admits the plate from now until just before `until`, for 1 to 99 entries or `any`. The id and the note each have the form of a reservation's id, and a pass may share its id with a reservation. Here the plate has to be one word, such as `RV9` or `RV-9`, and more words get `ERR bad_arguments`. |
| `REVOKE id` | Staff, office | Ends a pass for good, but ends no visit. A repeat is harmless, and an unknown or forgotten id gets `ERR no_such_pass`. |
| `PASSES [id]` | Staff, office | Lists the passes that have neither ended nor been revoked, or those after that id, as `id plate until entries-left issuer note`. That includes those with 0 left. |
| `OVERDUE [plate]` | Staff, office | Lists the cars inside that nothing covers now, as `INSIDE` does. A reservation covers its plates from its window's opening until checkout, and so does a pass that `PASSES` would list. |

A well-formed `PASS` is checked in this order:
1. A copy of a known pass gets `OK` and changes nothing, whoever sends it, even once it's ended, used up or revoked. Anything else with that id gets `ERR stale`, and so does a copy once the pass is forgotten.
2. An `until` that isn't in the future, or is over 72 hours ahead, gets `ERR bad_stay`.
3. If one of the plate's reservations has a window that's yet to open, and opens in 12 hours or less, it gets `ERR too_early`. Reservations that arrive later don't affect a pass.

At the gate, a reservation that admits the plate comes first, and uses up nothing. Otherwise the pass whose id sorts first, of those that admit it, gives one entry. If none does, the refusal is the one that the plate would get without passes. `OPEN repeat` uses no entry, and a withdrawn entry is given back, but an exit or a clearing gives nothing back.

The office gets the event `number time pass plate id issuer until entries note` for a new pass, and `number time revoked plate id revoker` for its first `REVOKE`. For a visit that began on a pass, its events and its lines in `INSIDE` and `OVERDUE` have the pass's id in place of the reservation's, and end with one more word, `pass`.

### Forgetting
The office's `FORGET time` makes the gate forget each reservation whose checkout is at or before that time, each pass whose `until` is, and every revoked pass. Whatever the time, it also erases each remembered exit whose arrival is dated over 2 minutes before or after the gate's clock. It gets `OK` once their plates and notes are gone from the data folder, or `ERR bad_time` if the time is malformed or ahead of the gate's clock. It adds no event, and is safe to send again. After `ERR unavailable` or no reply, it may be partly done. It rewrites the data each time, so the disk needs room for a second copy. It needs spare memory too, and may keep getting `ERR unavailable` if memory is full. Cars are answered meanwhile.

At the gate, what's forgotten counts for nothing. Only its id is kept, with a reservation's revision, so that an old message can't bring it back. A `RESERVE` with that revision or a lower one gets `ERR stale`, even if it's a copy, and a higher one extends the stay. **Ids are kept for good, so a reservation's or a pass's mustn't name a guest or a plate.**

The cars inside, the unacknowledged events and the exits of the last 2 minutes are left as they are, and may still name a plate or a note. So `ACK` first, and wait over 2 minutes after the last car has left. Once they no longer name it, the next `FORGET` erases it. `FORGET` doesn't touch the log or copies of the folder, and doesn't wipe the blocks that the files no longer use, so encrypt the disk.

## What's proved
These rules are about the server while it runs, and not about crashes or how long anything takes. They trust the libraries that store the data and carry requests between threads. Where a rule says exactly when something is admitted or accepted, that's proved of the decision. That a valid request reaches its decision, with the saved reservations, is only tested.

**Entering**
- A plate is admitted exactly when it isn't inside, and a reservation or a pass admits it. It's then recorded as inside. A reservation admits its plates from the start of its early window until just before checkout.
- The only other decision to open the entrance is for a plate that's inside, with the camera and the tag that admitted it, within 2 minutes.
- Apart from an exit, a line gets `OPEN` only if it's a camera's `ENTER`, and the saved decision on that very reading admits or repeats. Each step from the line to its reply is proved, but no single claim covers them all.
- An entry is withdrawn only after its camera has stopped waiting for the answer, and that ends no visit but the one that the same reading began.

**Leaving**
- A signed-in client's line that's recognized as an exit is sent a reply that begins with `OPEN`, before its next line is read. It's `OPEN recorded` only once the change is saved, and `OPEN late` only if that was the decision on its reading.
- An exit is late exactly when its time isn't ahead of the gate's clock on arrival, and its plate is inside from a later second. It then changes nothing.
- Any other saved exit leaves the plate outside and adds an event, even with no entry on record, unless it's dated within 2 minutes of an exit of that plate that the gate remembers. For a plate that's inside, such a repeat also needs the same camera and tag. The event has the camera's time, or the time of arrival if that's earlier or none was given.
- A clearing succeeds exactly when the plate is inside and, if a time is given, entered in that second. Otherwise it changes nothing.
- The code that answers connections never uses the saved data, or opens a file.
- Readings wait to be saved in a queue, the backlog, which keeps their order. It takes each one unless it's full, and drops only entries whose cameras have stopped waiting.

**Passes**
- A pass admits exactly when it's for that plate, isn't revoked and has an entry left, with the time in or after the second of its issue and before `until`. It's used only if no reservation admits the plate.
- An entry on a pass uses one of its entries, and withdrawing that entry gives it back, unless the pass has been forgotten. No other entry, repeat or withdrawal changes a pass, and nor does an exit or a clearing.
- A new `PASS` is accepted exactly when its id has never been used, it ends within the next 72 hours, and no window for its plate opens within the next 12. A copy is accepted until the pass is forgotten. A copy or a rejected one changes nothing.
- A `REVOKE` is accepted exactly when the pass is known, which then admits nobody at any time. A repeat changes nothing.
- A new pass and a first revocation each add one event, with the right kind, plate, id and name. Neither changes another pass, a reservation or who is inside.

**Events and reservations**
- An entry, a clearing, a withdrawal and an exit that isn't late or a repeat each add one event, with the right kind, plate, reservation or pass, and reporter, and move no other plate.
- An event has the right time, but for a clearing or a revocation that's only tested.
- An event is removed only once it's acknowledged. Only the office's `ACK` does that, and only up to its number.
- A reservation or a cancellation is accepted exactly when it's the first for its id, has a higher revision or is a copy of the latest, and it changes no other reservation. A forgotten reservation counts as canceled at its own revision, so a copy of its `RESERVE` is rejected.
- `RESERVE`, `CANCEL`, `ACK`, `CLEAR`, `PASS` and `REVOKE` get `OK` only once their change is saved.

**Forgetting**
- Of the passes and reservations, `FORGET` takes only revoked passes, and those that had ended by the given time. It keeps their ids and revisions. That it takes all of them is only tested.
- It erases a remembered exit only if its arrival is dated over 2 minutes from the gate's clock, as that stood at some point in the `FORGET`. That it erases all that were so far off as it began is only tested.
- Nothing is forgotten unless the clock has reached the given time. For any reading from that time on, each reservation and pass admits just as it did.
- `FORGET` changes neither the cars inside nor the events, and no other request forgets a reservation or a pass.
- It gets `OK` only once its changes are saved, and the store has then reported erasing what they removed. That the plates and notes are gone from the files is only tested.

**Roles**
- `RESERVE`, `CANCEL`, `EVENTS`, `ACK` and `FORGET` succeed only for the office, `ENTER` only for a camera, `CLEAR` and `PASS` only for staff, and `REVOKE`, `PASSES` and `OVERDUE` only for staff or the office. Only a camera's readings are passed on to be recorded, and under its own name.
- Whatever the request, the office's changes leave the cars inside as they were and add no event except for a `REVOKE`, and a camera's or staff's leave the reservations as they were. No other code saves a change.
- Until a client has signed in, the code that answers it can't reach the saved data, or pass on a reading or a command.

**Every saved change** follows these rules, which are also checked as it's made:
- No visit is replaced. A plate is put inside only if a saved reservation or pass admits it at that time, and an entry on a pass is counted.
- A pass is only saved along with its event, so that comes before any entry on it. Its terms never change, and it's never restored once revoked. Its count of entries only moves by one, with the event for an entry or a withdrawal on it.
- A pass is only removed once it's revoked or its `until` has come. Its id is then kept for good, and no pass is issued with it.
- A change that puts a plate inside or takes it out adds an event for that plate.
- No event is altered, and no event's number is skipped or used again.
- No reservation or cancellation is removed, or replaced except by a higher revision. But once its checkout has come, a reservation may be reduced to its revision. Here and for a pass, the time is the store's, which is in whole milliseconds and stands still if the clock steps back by a minute or less.

## What's only tested
- Parsing, which includes recognizing an entry or an exit among odd bytes, reading the time in an `EXIT` or a `CLEAR`, reading a `PASS`, and matching a plate's spellings, and checking tokens.
- That a valid request is carried out, that an unsaved exit is retried, and that an entry that's saved too late does get withdrawn, even if staff clear the plate meanwhile.
- The reason for a refusal or a rejection, the wording of events and listings, and who may ask for `INSIDE`.
- Which cars and passes `OVERDUE` and `PASSES` list, and which of several passes is used.
- That an exit is remembered for the whole 2 minutes, so that its repeats count once, even if one is still waiting for the disk when a `FORGET` comes.
- That an exit is answered promptly when the disk has failed or hangs (test/hung_disk.py, which needs strace) or the backlog is full, and also for a stranger or an overlong line.
- That whatever was confirmed survives a crash or a power cut, and that the office's pages leave nothing out.
- That earlier readings are judged before a `FORGET`, and that what it took is still gone after a crash.
- What happens when the clock is set back.
- That data which was saved in the first layout, the last before passes, the last before `FORGET` or the present one still opens (src/scenes/first_layout/, src/scenes/third_layout/, src/scenes/fourth_layout/ and src/scenes/fifth_layout/).
- That a camera signs in within 3 seconds however many connections the office and staff make, whether or not the disk hangs (test/hung_disk.py).
- That it does so while strangers hold 12,000 connections, or all of the server's slots (test/strangers.py). A flood of new connections was only tried by hand, for 10 seconds at a time. A camera signed in within about a second, but on a full server may have to try again.

src/main.tests and src/scenes/ run the whole server under simulated faults and against three plain models, and test/run.py and test/forget.py run the built one. With 100,000 reservations of 20 plates each, as long as a line allows, and 200,000 uncollected events, it peaked at 730 MB. With those reservations, 200,000 passes, 200,000 cars inside and 500,000 events, it peaked at 880 MB, and an `OVERDUE` that found nobody took 0.8 seconds, while readings went on being saved. Forgetting those reservations and passes took 8 seconds, and no reading waited as long as 0.1 seconds. Forgetting 100,000 remembered exits took 1 second.

## How it's built
**talk.stet** handles a connection, with **protocol.stet** and **access.stet**. **lanes.stet** puts a camera's reading in the **backlog**, and waits a short time for the **recorder** to save it. The office's and staff's commands go to the **desk**. The recorder and the desk run on one thread and the connections on another, so that a disk that hangs holds up no car. A `CLEAR` and an entry of the same plate take turns, so that a late entry can always be withdrawn. The rules are in **reservations.stet**, **passes.stet**, **gate.stet** and **events.stet**, none of which waits, and **state.stet** has those that every saved change follows. **main.stet** lists the only functions that may save a change, use the backlog or send a reply.
