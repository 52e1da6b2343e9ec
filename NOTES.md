# Notes

## Rules that must always hold
1. **A guest gets in from the start of their early-arrival window until checkout, and nobody else does without a pass,** whether or not the office is connected.
2. **A plate that has entered doesn't enter again until its exit is recorded,** even if the server restarts.
3. **Nobody is ever kept from leaving.** A camera can always sign in and have an exit opened, whatever time it gives, and whatever the disk, the office and staff are doing.
4. **The office gets every entry, exit and pass that was recorded, in order,** however long it was away. So it hears of a pass before any entry on it.
5. **A reservation or cancellation that the gate has confirmed isn't lost,** or undone by an older message, even once the office has had it forgotten.
6. **Only the office changes reservations, and only a camera or staff can say that a car has left.**
7. **An exit or a clearing that gives a usable time never ends a visit that began in a later second,** even across a restart.
8. **An exit that's resent within 2 minutes counts once,** with or without a `FORGET` between.
9. **While the server runs, an entry that was saved but refused is withdrawn and given back,** whatever is sent meanwhile.
10. **A pass admits only its own plate, never once it has ended or been revoked, and never more often than it allows,** whatever is resent, restarted or forgotten.
11. **`FORGET` never takes away a reservation or a pass that could admit a car, now or later.**
12. **Once `FORGET` has got `OK`, what it forgot is gone from the data folder, even after a restart,** except where something that's kept still names it.
13. **Data that an earlier version saved opens with the same reservations, passes, cars inside, events and remembered exits.**

## Other rules
These are the ones that neither SPEC.md nor README.md gives.

### Plates and lines
- A plate's letters (with their accents and vowel signs) and digits may be in any script. Invisible characters don't count. Look-alikes such as O and 0 are different.
- Other forms of the six characters that make a plate unreadable, such as `？`, `，` and `⁉`, count as those.
- A symbol that's only a way to write letters or digits, such as `Ⓐ`, `№` or `™`, is read as those. Any other, such as `℃`, is ignored whole, with any mark on it. A fraction such as `½` is read as `1/2` is.
- A byte-order mark counts toward a line's 2,048 bytes. 20 plates of 96 bytes may not fit in one `RESERVE`, which then gets `ERR too_long`.
- Bytes that aren't UTF-8 make a reading unreadable even if they're in its tag or touch the word `ENTER` or `EXIT`. Such an `ENTER` from the office or staff gets `ERR forbidden`, and any other such line gets `ERR unknown_command`.
- An `EXIT` with two times, or with any word but the tag after its time, is unreadable, and a `CLEAR` with any word after its time gets `ERR bad_plate`. That holds with or without the `@`.
- A malformed time without its `@`, such as one with no offset, is part of the plate, and so is any time without its `@` in an `ENTER`.
- Until it has signed in, a client may be silent for 10 seconds, and take 30 over its first line. After that it may be silent for any time. When the server is full, a newcomer takes the place of a client that hasn't finished its first line.

### Visits
- Each of a reservation's plates may be inside at the same time, and may come and go throughout the stay. If several reservations admit a plate, the entry names the one whose id sorts first.
- A plate stays inside past checkout or a cancellation, and into its next reservation, until it exits or staff clear it.
- Refusals and unreadable plates aren't events.
- An exit can repeat the plate's last exit with no time, or any of its exits that gave one, so a camera may send a whole batch again within 2 minutes.

### Passes
- In a `PASS`, `any` may be in capitals, as a command or a role may. The number of words is checked first, and then the first malformed one decides the error.
- A pass's `until` counts to the microsecond, though it's shown in whole seconds. A copy has the entries that the pass was issued with, and not those that are left.
- The 12 hours before a window apply even while another reservation admits the plate, and a pass that's issued sooner admits it right up to the window.
- A pass that has ended or is used up can still be revoked, with an event, until it's forgotten.

### Forgetting
- A forgotten reservation counts as canceled at its own revision, so a `CANCEL` with that revision gets `OK`.
- An ended reservation that arrives after a `FORGET` is saved, and gives `REFUSE stay_over` until the next.
- A reading that arrived before a `FORGET` is judged before anything is forgotten. So a `FORGET` waits for the exits that got `OPEN unsaved`, and gets `ERR unavailable` if they can't be saved.
- An exit that's within 2 minutes of the clock as a `FORGET` begins, or that arrives while it's at work, stays until the next.

### When the disk or the server fails
- While an exit is waiting for a failed disk, entries get `REFUSE unavailable`. Up to 100,000 readings wait, in memory. Beyond that an entry is refused at once, and an exit is lost unless the camera sends it again. The log names each plate that got `OPEN unsaved`.
- A `CLEAR` waits while an entry of its plate is being saved or withdrawn, however long the disk takes. `INSIDE` may list the plate until then.
- If the server dies between saving an entry and answering or withdrawing it, the plate counts as inside. The camera's tag gets it in for 2 minutes, and after that staff clear it.
- An entry that got `REFUSE unavailable` may come back as inside, if the server stops before a failed disk has recovered. Staff clear it.
- In both of those cases, an entry on a pass stays used, so staff may have to issue another.

### When the clock is set back
- Windows follow the clock, and so do passes. A pass admits only from the second in which it was issued, and one that had ended works again if the clock goes back into its time, unless it's revoked or forgotten.
- The 2 minutes for a repeat count in both directions. If the clock jumps further than that, a resent `ENTER` is refused, and a resent `EXIT` is recorded again.
- An entry keeps the time that the clock had then, so a car that entered under a fast clock may get `OPEN late`, and need clearing.
- What was forgotten stays forgotten. A `FORGET` that's still at work may stop, with `ERR unavailable`.
