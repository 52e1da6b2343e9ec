# Reviews

## 2027-01-06, at 9ddc6a2
One small bug was found, in passes. `FORGET` took nothing that it shouldn't, and lost nothing.

### What was tried
All of it was on the built server, with strace to slow or fail the disk. The clock wasn't set back, and no power was cut.
- Odd plates, tags, numbers and times (years 0 and 9999, a leap second), overlong lines, a window's edge, strangers, half-closed connections, and 100 cameras racing for a pass with one entry.
- `FORGET` on 200,000 reservations: with cars passing, eight at once, with its link dropped, killed or stopped partway, on a slow, full or failing disk, and with memory full. Also on 100,000 with the same plate, and on folders that two earlier builds wrote.
- Data files that were cut short or removed, a folder that was linked, replaced or removed, and a second server on one folder. 6,000 exits on a failed disk, with nobody reading the log.

### Bugs
**1. A `CLEAR` during a disk stall makes a refused entry use up its pass.** It happened in three tries out of three.
- **Input:** Staff send `PASS p1 <an hour ahead> 1 propane TRUCK6`. The disk's syncs stall (`strace -f -p PID -e inject=fsync,fdatasync:delay_enter=600s`). `ENTER TRUCK6 #1` gets `REFUSE unavailable`. Staff, seeing the truck refused, send `CLEAR TRUCK6`. The stall ends, and the camera sends `ENTER TRUCK6 #2`.
- **Right answer:** `OPEN pass p1`, and a `withdrawn` event for the first entry, as happens without the `CLEAR`. The gate never opened. README.md says that a late entry is withdrawn and given back, and NOTES.md only excepts a server that dies or stops.
- **What it did:** `CLEAR` got `OK`, and the truck got `REFUSE no_reservation`. `PASSES` showed 0 entries left. The office got `entry` and `cleared`, and no `withdrawn`, so its record has a visit that never took place.

### For the owner to decide
Each of these was seen. README.md or NOTES.md gives the rule behind 1, 4, 5 and 6.
1. **Should `FORGET` drop old exits too?** A car left, and its event was acknowledged. Eight minutes later, a `FORGET` that took its stay got `OK` and left its plate on disk. Only later exits remove such plates, and not always the next one: after 300 exits that gave times, one more exit and another `FORGET` left 200. So the season's last guests can stay on disk all winter, against the promise to them.
2. **Does `FORGET` have to work when memory is full?** With `STET_MEMORY=128M`, about 100,000 ended reservations of 20 plates (or a million of one) filled it, and a guest got `REFUSE unavailable`. `FORGET` then got `ERR unavailable` five times out of five, also after a restart, and the plates stayed. With 512M filled by longer plates, it worked. It only matters on a very small machine.
3. **Should the server notice that its folder was swapped?** After `mv data old; cp -r old data` while it ran, `RESERVE` and `FORGET` got `OK`, with no warning, but `data` lacked the new reservation and still had the old plate. Likewise, a file that's cut short after a kill opens with only a line in the log, and a canceled guest got in. After a clean stop, that file is refused.
4. **Should an exit outlive a stop on a failed disk?** `EXIT A1` got `OPEN unsaved`, and the server was stopped, with exit code 0. After the restart, A1 got `REFUSE already_inside`, and the office had no exit. README.md doesn't tell cameras to resend after `OPEN unsaved`.
5. **Is a camera with a fast clock a risk?** With one 125 seconds fast, `EXIT B2 #7 @time` was recorded and B2 came back in. The same line, resent 127 seconds after the first, ended that new visit, so B2 could enter again. README.md only describes what a slow clock does.
6. **Can the office's ids name a guest?** The id `smith-ABC123` was still on disk after its stay was forgotten.
