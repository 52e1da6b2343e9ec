# Notes

## Open questions
- **May a guest drive in at or after checkout?** The spec doesn't say. They're refused from the checkout time on, even to fetch their things.
- **Should the entrance open when the gate can't save?** It stays shut, since an entry that isn't saved would allow a second one. The exit opens regardless.

## Rules that must always hold
1. **A guest gets in from the start of their early-arrival window until checkout, and nobody else does,** whether or not the office is connected.
2. **A plate that has entered doesn't enter again until its exit is recorded,** even if the server restarts.
3. **Nobody is ever kept from leaving.**
4. **The office gets every entry and exit that was recorded, in order,** however long it was away.
5. **A reservation or cancellation that the gate has confirmed isn't lost,** or undone by an older message.
6. **Only the office changes reservations, and only a camera or staff can say that a car has left.**
