# Reviews

## 2027-01-08, at 5b59ecb

**No bug found.** All of this was tried on the built server:
- 30,000 random steps against a model written for this review, with batches, answers, overrides, launches, party edits and kills. The sequence, the hold, spacing, previews, request lists, notices and lookups all agreed.
- Each role and a stranger on the plant's routes. Odd names, ids, comments and JSON, the largest integers, and README.md's example.
- Repeated keys, also over a restart. Racing launches, consents and dismissals. Fifteen kills during batches lost nothing that had been acknowledged, and left none half made.
- Data from the first build, and from the one before lookups. Data behind a link opens. A cut, damaged or missing file stops the start, as does a second server. If the files are replaced in use, writes get 503.
- The quotas, with 100 open batches of 100 changes and 19,900 long comments, a 4 MB order, and 10,000 cars on hold. The slowest call that was timed took 1.2 s.

### For the owner to decide
The rules allow each of these, but each could hurt a user. Each was seen on a fresh plant. The cars are A to H, of which A, D and G have a sunroof. The station roof allows 1 sunroof in any 2, and the supplier seats has 3 frozen cars.

1. **A consent can end up covering a different car.** Add a supplier dash with 3 frozen cars, and pull C. Seats consents, expecting D at position 3. Swap D with E, which asks nobody. Dash consents, and position 3 is E. Seats isn't asked again, and its one notice says only that C was pulled, so a supplier that replays it on the sequence that it read sends D's seats. Should a party be asked again, or a notice say which cars are now in its stretch?
2. **A supplier often can't see why a car is held.** Pull H with "Paint defect". The representative of seats gets `on_hold` with a null `pulled_by`, though the ticket gives it to any role. This is the open question in NOTES.md.
3. **One batch can crowd a station's nearer cars without asking it.** Order X, Y and Z with sunroofs, and submit [advance G to 5, pull X, pull Y, pull Z]. It's applied at once, with D and G together and no notice, though that advance alone asks roof. Counting by the total was settled before there were batches.
4. **A station can apply a request that was left for its scheduler.** With 8 frozen cars for seats, advance G to 5, and roof consents. Set seats back to 3, so that the request waits for `/apply`. Roof refuses and then consents again, and it's applied.
5. **A mistyped order can't be mended.** X, ordered with "sunrof", is outside the limit on sunroofs. It can be pulled, but ordering it again gets 409 `already_ordered`, and on hold it counts toward the 10,000 for good.
6. **A preview can miss every harmless position when a window is long.** With no frozen cars, a limit of 1 in any 50, D and G on hold and 100 more plain cars, reinstating D to 2 is offered 3 to 22. All of those ask roof, and 51 asks nobody.
7. **Names can look alike.** A stranger can join as "sаm", with a Cyrillic "а", beside the scheduler sam. README.md warns of it.
8. **`/healthz` answers 200 while every write gets 503,** as after the data files are replaced.

Already settled by the owner, and still so: a manager can get round a supplier by unfreezing it, a dismissed manager's override counts, and a new order can break a limit or enter a frozen stretch unasked.

Too small to count: `GET /cars/a%2F..%2Fb` gets 400 where NOTES.md implies 404. A page of large requests can be far shorter than its `limit` (8 of 200), though following `next` finds them all.

## 2027-01-08, a second review, at 1a6e5bd

**One bug found.** It erases answers, but moves no car wrongly.

### Bug: listing a station's limits in another order erases its answer and its override
**Input.** The cars are A to H, of which A, D and G have both `sunroof` and `rails`. The supplier seats has 8 frozen cars.
1. The manager sends `PUT /stations/roof` with `{"frozen_cars":0,"limits":[{"option":"sunroof","at_most":1,"in_any":2},{"option":"rails","at_most":1,"in_any":2}]}`.
2. A scheduler advances G to 5, which asks seats, and asks roof for 1 added violation of each limit.
3. Roof consents, so the request waits for seats alone.
4. The manager repeats step 1, with the same two limits the other way round.
5. Seats reads the request, and consents.

**The right answer.** Roof's consent stays, and step 5 applies the request. By rule 10 in NOTES.md, an answer stays until the moves or that party's impact change. README.md says that an impact is whether the stretch is touched and how much worse each limit gets. None of those has changed.

**What it did.** After step 4 the request is at revision 2, and roof's consent is gone. After step 5 it's still `open`, waiting for roof, and no car has moved. A refusal or a manager's override in step 3 is erased too, with its name and comment, and restoring the order doesn't bring it back. All three stay if step 4 keeps the order.

### Also tried, on the built server
- Ten other events that should leave an answer and an override alone, such as adding an unrelated limit or party, an order, a launch and a dismissal. They did.
- Accounts: logging out, a new password over a restart, wrong passwords, giving and removing roles for names with URL signs or odd case and accents, and restarts whose `MANAGER_NAME` is a stranger's or a dismissed manager's.
- One idempotency key used by three people, and again after a change of role. Someone else's cursor. Stray, null and doubled fields. Parties whose names begin alike.
- A long history: 250,000 launches, 2,500 versions and 1,250 held cars. After a kill it started in 0.7 s. The sequence, the hold, spacing and lookups were right, and paging missed no request or notice.
- A write that the disk refuses, during a batch's last consent: it gets 507 and saves nothing, and its retry applies it once. Full memory, and then a restart, lost nothing.
- Going back to the build before batches, on data that has some. It won't start, and leaves the data intact.
- The quotas with random options and scattered batches. Alone, a launch took 0.5 s and a preview 0.6 s. Calls made together queue past NOTES.md's 3 seconds: the last of 8 writes took 4.3 s, and of 48 previews 11 s.

### For the owner to decide
These go on from the list above, and use its plant.

9. **A car that's pushed out of a frozen stretch can then be pulled without a word to that party.** Advance H to 2, and seats consents, which shifts C from 3 to 4. Pull C: it's applied at once, with no notice. Seats may have sent C's seats while it was frozen, and its last notice leaves C at 4. Should a car stay frozen once it has been?
10. **A swap that's submitted twice becomes its own undoing.** Submit a swap of B with C twice, with no idempotency key, as two schedulers might. Seats consents to the first. The second stays open at revision 2, with the same `change` and reversed `moves`. Seats consents to that too, and the cars are back where they began.
11. **Parties read each other's comments.** Add a supplier dash with 3 frozen cars, and pull B. Seats sees dash's answer, with its name and comment. Suppliers may be rivals, and README.md doesn't warn them.
12. **A request can vanish for a station that refused it.** Advance G to 5, and roof refuses. Pull D. The advance no longer disturbs roof, which now gets 404 for it and can't tell what became of it. Its refusal is gone, and the request is still open.
13. **A limit that's listed twice counts twice.** Give roof its limit twice. `GET /spacing` and each impact then list it twice, and roof loses its consent to an open advance of G to 5 (with 8 frozen cars for seats). An option that a car lists twice counts once.

Too small to count: `GET /requests` answers a `from` that isn't a cursor, such as a request's id or a `next` that was cut short, with the first page and no error.
