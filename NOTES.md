# Notes

## Rules that must always hold

### Cars
1. Every ordered car appears exactly once, in the sequence or on hold.
2. Cars already on the line never move.

### Consent
3. No change worsens a station's spacing without that station's consent or the plant manager's override.
4. No change touches a station's or a supplier's frozen stretch without that party's own consent.
5. A batch asks exactly the parties that its net effect disturbs.
6. A request is applied only by a scheduler, or by the last consent or override that it was waiting for. A refusal never moves a car.

### Changes
7. A batch is applied whole or not at all, and leaves the sequence and the hold just as its changes would one after another. Nobody ever sees it half made, even after a crash.
8. When a request is applied, no other request for the same change stays open.

### Stretches
9. No change pushes a car that it doesn't name out of a frozen stretch.

### Notices
10. Everyone whom a change or a batch disturbs gets a correction notice. Replaying its moves on the old sequence gives the new one, and a party that knows its stretch just before the change can work out the new stretch from that notice alone.

### Answers
11. A consent counts only for what was shown to whoever gave it, and nobody answers for someone else.
12. An answer or an override stays until the request's moves or that party's impact change, or, for an answer, until the party gives another. None is lost because limits are listed differently.

### What people see
13. A representative sees only the requests that ask their party, even in a lookup, and only its notices.
14. Every car that was ever ordered can be looked up, which changes nothing, and gives the same place and options as `GET /sequence` would at that moment.
15. A swap gets the same suggestions, apart from their order, whichever car is named first.

## Other rules
SPEC.md and README.md give the rest.

### Stretches and spacing
- Putting a car at a position that was past the last car touches any frozen stretch that reaches that far.
- Raising `frozen_cars` lengthens a stretch only if it's shorter than the new number. So a stretch of 5 is still 5 long when `frozen_cars` goes from 3 to 4.
- Violations are also counted in windows that reach back onto the line or hang over an end of the sequence, so three sunroofs in a row are three violations of "two in five".
- Ordering new cars needs no consent, even if they break a spacing limit at the end of the sequence.

### Requests and answers
- Open requests are reviewed again whenever the sequence, the line or a party changes.
- While a request is open, a party may change its answer.
- A station's refusal doesn't undo the manager's override, whichever came first. A second override of a station gets 200 and changes nothing, so a manager can't correct an override's comment.
- A consent or an override outlasts its giver's role. An override can't be taken back, except by withdrawing the request.
- The request that last pulled a car is the one that was applied last, whenever it was submitted.

### Batches
- A batch of one change is the same as that change alone, so applying either makes the other lapse with `already_made`. Its 409 still says "change 1", and it can have a `lapsed_change`.
- A batch lapses when a car that it names goes on the line, even if that car would have ended up where it began.
- A batch that would only reorder the hold leaves the sequence as it is, so it has no effect.
- A held car that a batch reinstates and pulls again has a move from null to null, and goes to the end of the hold.

### Suggestions
- A pull gets no suggestions, and nor does a batch that ends in one.
- In the search for suggestions, a stretch that runs past the last car isn't "the longest", since it has no position behind it. For a batch, that's the last car once its earlier changes are made.

### Names and quotas
- A car's id can't be used twice, its options can't be edited, and its order can't be canceled. An option that it lists twice counts once.
- An address with a control byte, invalid UTF-8, or `.` or `..` for an id gets 400, and one of over 4,096 bytes gets 414. That goes for a lookup too, where any other id that no car could have gets 404.
- Options and parties have lower-case names. A party can't be deleted or change its kind, and is retired by giving it no frozen cars and no limits.
- A person has one role, and a manager can't change their own.
- Quotas: 10,000 cars upcoming or on hold, 50 options a car, 200 parties, 100 limits in all, 100 cars in a limit's window, 100 open requests, of which a batch is one, 40 characters in an id or a name, 500 bytes in a comment, and 4 MiB in one order. At those sizes, a preview or a write that's made alone takes under 3 seconds.

### Data from earlier releases
- Data from before overrides were kept to spacing may have an open request in which a station whose stretch is touched was overridden, or had refused. Both are still shown, but the override doesn't count. The request waits for that station's consent, and a new refusal ends it.
- In data from before a limit counted once, a closed request may list a worsened limit twice. An open one lists it once, at the same revision.
