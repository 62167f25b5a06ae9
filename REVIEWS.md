# Reviews

## 2027-01-08, at 5b59ecb

**No bug found.** All of this was tried on the built server:
- 30,000 random steps against a model written for this review, with batches, answers, overrides, launches, party edits and kills. The sequence, the hold, spacing, previews, request lists, notices and lookups all agreed.
- Each role and a stranger on the plant's routes. Odd names, ids, comments and JSON, the largest integers, and README.md's example.
- Repeated keys, also over a restart. Racing launches, consents and dismissals. Fifteen kills during batches lost nothing that had been acknowledged, and left none half made.
- Data from the first build, and from the one before lookups. Data behind a link opens. A cut, damaged or missing file stops the start, as does a second server. If the files are replaced in use, writes get 503.
- The quotas, with 100 open batches of 100 changes and 19,900 long comments, a 4 MB order, and 10,000 cars on hold. The slowest call that was timed took 1.2 s.

### For the owner to decide
The rules allow each of these, but each could hurt a user. Each was seen on a fresh plant. The cars are A to H, of which A, D and G have a sunroof. The station roof allows 1 sunroof in any 2, and the supplier seats has 3 frozen cars.

1. **A consent can end up covering a different car.** Add a supplier dash with 3 frozen cars, and pull C. Seats consents, expecting D at position 3. Swap D with E, which asks nobody. Dash consents, and position 3 is E. Seats isn't asked again, and its one notice says only that C was pulled, so a supplier that replays it on the sequence that it read sends D's seats. Should a party be asked again, or a notice say which cars are now in its stretch?
2. **A supplier often can't see why a car is held.** Pull H with "Paint defect". The representative of seats gets `on_hold` with a null `pulled_by`, though the ticket gives it to any role. This is the open question in NOTES.md.
3. **One batch can crowd a station's nearer cars without asking it.** Order X, Y and Z with sunroofs, and submit [advance G to 5, pull X, pull Y, pull Z]. It's applied at once, with D and G together and no notice, though that advance alone asks roof. Counting by the total was settled before there were batches.
4. **A station can apply a request that was left for its scheduler.** With 8 frozen cars for seats, advance G to 5, and roof consents. Set seats back to 3, so that the request waits for `/apply`. Roof refuses and then consents again, and it's applied.
5. **A mistyped order can't be mended.** X, ordered with "sunrof", is outside the limit on sunroofs. It can be pulled, but ordering it again gets 409 `already_ordered`, and on hold it counts toward the 10,000 for good.
6. **A preview can miss every harmless position when a window is long.** With no frozen cars, a limit of 1 in any 50, D and G on hold and 100 more plain cars, reinstating D to 2 is offered 3 to 22. All of those ask roof, and 51 asks nobody.
7. **Names can look alike.** A stranger can join as "sаm", with a Cyrillic "а", beside the scheduler sam. README.md warns of it.
8. **`/healthz` answers 200 while every write gets 503,** as after the data files are replaced.

Already settled by the owner, and still so: a manager can get round a supplier by unfreezing it, a dismissed manager's override counts, and a new order can break a limit or enter a frozen stretch unasked.

Too small to count: `GET /cars/a%2F..%2Fb` gets 400 where NOTES.md implies 404. A page of large requests can be far shorter than its `limit` (8 of 200), though following `next` finds them all.
