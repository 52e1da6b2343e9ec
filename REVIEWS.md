# Reviews

## 2027-01-06, at 9ddc6a2
One small bug was found, in passes. `FORGET` took nothing that it shouldn't, and lost nothing.

### What was tried
All of it was on the built server, with strace to slow or fail the disk. The clock wasn't set back, and no power was cut.
- Odd plates, tags, numbers and times (years 0 and 9999, a leap second), overlong lines, a window's edge, strangers, half-closed connections, and 100 cameras racing for a pass with one entry.
- `FORGET` on 200,000 reservations: with cars passing, eight at once, with its link dropped, killed or stopped partway, on a slow, full or failing disk, and with memory full. Also on 100,000 with the same plate, and on folders that two earlier builds wrote.
- Data files that were cut short or removed, a folder that was linked, replaced or removed, and a second server on one folder. 6,000 exits on a failed disk, with nobody reading the log.

### Bugs
**1. A `CLEAR` during a disk stall makes a refused entry use up its pass.** It happened in three tries out of three.
- **Input:** Staff send `PASS p1 <an hour ahead> 1 propane TRUCK6`. The disk's syncs stall (`strace -f -p PID -e inject=fsync,fdatasync:delay_enter=600s`). `ENTER TRUCK6 #1` gets `REFUSE unavailable`. Staff, seeing the truck refused, send `CLEAR TRUCK6`. The stall ends, and the camera sends `ENTER TRUCK6 #2`.
- **Right answer:** `OPEN pass p1`, and a `withdrawn` event for the first entry, as happens without the `CLEAR`. The gate never opened. README.md says that a late entry is withdrawn and given back, and NOTES.md only excepts a server that dies or stops.
- **What it did:** `CLEAR` got `OK`, and the truck got `REFUSE no_reservation`. `PASSES` showed 0 entries left. The office got `entry` and `cleared`, and no `withdrawn`, so its record has a visit that never took place.

### For the owner to decide
Each of these was seen. README.md or NOTES.md gives the rule behind 1, 4, 5 and 6.
1. **Should `FORGET` drop old exits too?** A car left, and its event was acknowledged. Eight minutes later, a `FORGET` that took its stay got `OK` and left its plate on disk. Only later exits remove such plates, and not always the next one: after 300 exits that gave times, one more exit and another `FORGET` left 200. So the season's last guests can stay on disk all winter, against the promise to them.
2. **Does `FORGET` have to work when memory is full?** With `STET_MEMORY=128M`, about 100,000 ended reservations of 20 plates (or a million of one) filled it, and a guest got `REFUSE unavailable`. `FORGET` then got `ERR unavailable` five times out of five, also after a restart, and the plates stayed. With 512M filled by longer plates, it worked. It only matters on a very small machine.
3. **Should the server notice that its folder was swapped?** After `mv data old; cp -r old data` while it ran, `RESERVE` and `FORGET` got `OK`, with no warning, but `data` lacked the new reservation and still had the old plate. Likewise, a file that's cut short after a kill opens with only a line in the log, and a canceled guest got in. After a clean stop, that file is refused.
4. **Should an exit outlive a stop on a failed disk?** `EXIT A1` got `OPEN unsaved`, and the server was stopped, with exit code 0. After the restart, A1 got `REFUSE already_inside`, and the office had no exit. README.md doesn't tell cameras to resend after `OPEN unsaved`.
5. **Is a camera with a fast clock a risk?** With one 125 seconds fast, `EXIT B2 #7 @time` was recorded and B2 came back in. The same line, resent 127 seconds after the first, ended that new visit, so B2 could enter again. README.md only describes what a slow clock does.
6. **Can the office's ids name a guest?** The id `smith-ABC123` was still on disk after its stay was forgotten.

## 2027-01-06, at f353622
No new bug was found. The code hasn't changed since the review above, so its bug and its questions still stand.

### What was tried
All of it was on the built server, where that review hadn't looked. A tracer shifted the server's own clock, and slowed or failed its disk. No power was cut.
- The clock set back by half a second to 57 years, or ahead by 50 years, and then put right, with and without a restart, around entries, exits, clearings, passes and `FORGET`.
- A disk whose writes or syncs fail at random, with eight cars and the office at work. After a kill, the answers agreed with the events, the passes' counts and the reservations.
- `SIGTERM` with busy cameras, on a disk whose syncs take up to 2.5 seconds. No answered exit was lost, and no refused car was left inside. The slowest stop took 152 seconds, to save 48 exits.
- A torn or altered record after a kill. An altered one is refused, and `FORGET` also erases the torn piece that's set aside in state.torn.
- 52,000 plates from across Unicode. Each readable one matched itself as listed, in small letters, and composed or decomposed. In capitals, 496 didn't, and those that I looked at were random strings with a Greek iota subscript, which no real plate has.
- Bad token settings, a missing store with `DATA_THERE`, a start on a full disk, a closed or full log, one core, `FORGET` with strangers in every slot, and 50 office connections on a slow disk. Memory and the folder didn't grow over 192,000 readings.

### For the owner to decide
Each of these was seen, and none breaks a rule as README.md gives it.
1. **Should the office be able to tell that the gate's folder was restored?** README.md says to copy the folder before an upgrade. After such a copy, the office stored and acknowledged events 1 and 2, and the copy was put back. `EVENTS 2` got `ERR no_such_event`, but only until two more cars had entered, as a new 1 and 2. Then it got `OK 0`, and a resent `ACK 2` removed both entries unseen. README.md doesn't say what to do after a restore.
2. **Should a time without its `@`, or a note of two words, become part of the plate?** With C3 inside, `EXIT C3 2027-06-02T11:30:00Z` got `OPEN recorded`, for the plate `C320270602T113000Z`, and C3's next `ENTER` got `REFUSE already_inside`. Likewise `PASS p1 <until> 1 propane truck TRK6` got `OK`, for `TRUCKTRK6`, and the truck got `REFUSE no_reservation`. Staff could easily type that, and the reply doesn't show the plate.
3. **Should an exit that got `OPEN late` be recorded when it's resent?** A1 entered at 09:00, and was cleared and entered again at 10:00. At 11:30 a camera sent `EXIT A1 #1 @09:30:00` and `EXIT A1 #2 @11:00:00`, which got `OPEN late` and `OPEN recorded`. It sent both again at once, as NOTES.md says it may, and the office got one more event, `exit A1 - south` at 09:30. So one visit has both a clearing and an exit that says the car had no entry on record.
4. **Should a hung disk be able to shut cameras out?** While syncs hung, the office kept connecting, sending a `RESERVE` and hanging up. Each dropped connection kept its slot. With 1,024 file descriptors, 700 tries filled the server, which is two hours at one try every 10 seconds. A camera that connected then was closed with no reply, until the disk came back. Cameras that were already connected still got `OPEN unsaved`, and README.md tells the others to open by themselves.
5. **Should a wrong clock keep a plate on disk for years?** A car left while the gate's clock said 2037, with no time in its `EXIT`. The clock was put right, and its event was acknowledged. Two months later by the clock, after more exits and a `FORGET`, its plate was still in the data folder, though an ordinary exit's had gone. This adds to question 1 of the review above.
