# Notes

## Open questions
- Is a batch of one change the same as that change alone? The ticket doesn't say. For now it is, so applying either makes the other lapse with `already_made`. Otherwise a swap could still undo itself.

## Rules that must always hold
1. Every ordered car appears exactly once, in the sequence or on hold.
2. Cars already on the line never move.
3. No change worsens a station's spacing without that station's consent or the plant manager's override.
4. No change touches a station's or a supplier's frozen stretch without that party's own consent.
5. A consent counts only for what was shown to whoever gave it, and nobody answers for someone else.
6. Everyone whom a change disturbs gets a correction notice. Replaying its moves on the old sequence gives the new one.
7. A representative sees only the requests that ask their party, even in a lookup, and only its notices.
8. A request is applied only by a scheduler, or by the last consent or override that it was waiting for. A refusal never moves a car.
9. A swap gets the same suggestions, apart from their order, whichever car is named first.
10. An answer or an override stays until the request's moves or that party's impact change, or, for an answer, until the party gives another.
11. A batch is applied whole or not at all. Nobody ever sees it half made, even after a crash.
12. A batch leaves the sequence and the hold just as its changes would one after another, and replaying its moves gives that sequence.
13. A batch asks exactly the parties that its net effect disturbs.
14. A lookup of a car gives the same place and options as `GET /sequence` would at that moment.
15. Every car that was ever ordered can be looked up, and looking changes nothing.
16. No change pushes a car that it doesn't name out of a frozen stretch.
17. A party that knows its stretch just before a change can work out the new one from its notice alone.
18. When a request is applied, no other request for the same change stays open.
19. Nobody's answer or override is lost because limits are listed differently.

## Other rules
- A frozen stretch is touched if any of its positions gets a different car, even a position that was past the last car.
- Raising `frozen_cars` lengthens a stretch only if it's shorter than the new number. So a stretch of 5 is still 5 long when `frozen_cars` goes from 3 to 4.
- Each window of `in_any` positions counts one violation for each car too many. That includes windows that reach back onto the line or hang over an end of the sequence, so three sunroofs in a row are three violations of "two in five".
- A station's spacing is worse if the count rises for any one of its limits. Moving a violation elsewhere doesn't make it worse.
- Ordering new cars needs no consent, even if they break a spacing limit at the end of the sequence.
- A station can be overridden only if its spacing gets worse and its frozen stretch isn't touched.
- Older data may have an open request in which a station whose stretch is touched was overridden, or had refused. Both are still shown, but the override doesn't count. The request waits for that station's consent, and a new refusal ends it.
- In older data, a closed request may list a worsened limit twice. An open one lists it once, at the same revision.
- A refusal ends a request, unless it's from a station that the manager could override. While a request is open, a party may change its answer.
- Open requests are reviewed again whenever the sequence, the line or a party changes. If the request's cars have shifted, everyone is asked again. Otherwise only parties whose impact has changed are. Answers that no longer count aren't kept.
- A station's refusal doesn't undo the manager's override, whichever came first. A station's first override stands: a second gets 200 and changes nothing, so a manager can't correct an override's comment.
- A consent or an override outlasts its giver's role. An override can't be taken back, except by withdrawing the request.
- A request lapses as soon as it can't be made, as when its car goes on the line. A batch lapses whole, even if that car would have ended up where it began.
- A batch that would only reorder the hold leaves the sequence as it is, so it has no effect.
- A held car that a batch reinstates and pulls again has a move from null to null, and goes to the end of the hold.
- A batch of one change is still a batch, so its 409 says "change 1", and it can have a `lapsed_change`.
- An advance has to go to an earlier position.
- A pulled car comes back by `reinstate`, which is reviewed like any other change.
- The request that last pulled a car is the one that was applied last, whenever it was submitted.
- A suggestion asks no more parties and adds no more violations than the change did, and does better on at least one of those. It may ask a party that the change didn't. A pull gets none, and nor does a batch that ends in one.
- In the search for suggestions, a stretch that runs past the last car isn't "the longest", since it has no position behind it. For a batch, that's the last car once its earlier changes are made.
- A car's id can't be used twice, its options can't be edited, and its order can't be canceled. An option that it lists twice counts once.
- An address with a control byte, invalid UTF-8, or `.` or `..` for an id gets 400, and one of over 4,096 bytes gets 414. That goes for a lookup too, where any other id that no car could have gets 404.
- Options and parties have lower-case names. A party can't be deleted or change its kind, and is retired by giving it no frozen cars and no limits.
- A person has one role, and a manager can't change their own.
- Quotas: 10,000 cars upcoming or on hold, 50 options a car, 200 parties, 100 limits in all, 100 cars in a limit's window, 100 open requests, of which a batch is one, 100 changes in a batch, 40 characters in an id or a name, 500 bytes in a comment, and 4 MiB in one order. At those sizes, a preview or a write that's made alone takes under 3 seconds.
