# Frozen Assembly Sequence Changes

An HTTP service that reviews requests to reorder cars on an assembly line, and seeks consent from the stations and suppliers that each change would disturb.

A scheduler asks for a car to be pulled, advanced, swapped or reinstated, or for several of those as one batch. The service asks every party (a station or a supplier) whose frozen stretch is touched, and every station whose spacing gets worse. The last consent or override makes a new version of the sequence, with a correction notice for each of them. A change that disturbs nobody is made at once.

## Running it

    stet build
    MANAGER_NAME=meg MANAGER_PASSWORD='a long password' tmp/main

Those two settings create the first plant manager. It listens on `HOST` and `PORT` (127.0.0.1:8080), and keeps its data in the folder `DATA` (data). Back that up before an upgrade, since an older release may refuse what a newer one has opened. In another shell:

```sh
call() { curl -s -X "$2" "127.0.0.1:8080$3" -H "Authorization: Bearer $1" ${4:+--json} ${4:+"$4"}; echo; }
field() { sed "s/.*\"$1\":\"\([^\"]*\)\".*/\1/"; }
token() { curl -s "127.0.0.1:8080/$1" -d "name=$2&password=a+long+password" | field token; }
meg=$(token login meg) sam=$(token join sam) sid=$(token join sid)

call $meg PUT /stations/roof '{"frozen_cars":0,"limits":[{"option":"sunroof","at_most":1,"in_any":2}]}'
call $meg PUT /suppliers/seats '{"frozen_cars":2}'
call $meg PUT /people/sam/role '{"role":"scheduler"}'
call $meg PUT /people/sid/role '{"role":"representative","party":"seats"}'
call $sam POST /cars '{"cars":[{"id":"A","options":["sunroof"]},{"id":"B"},{"id":"C"},{"id":"D","options":["sunroof"]}]}'

# This disturbs both parties, and the preview suggests position 3 instead.
call $sam POST /previews '{"kind":"advance","car":"D","to":2}'
id=$(call $sam POST /requests '{"change":{"kind":"advance","car":"D","to":2}}' | field id)
call $sid POST /requests/$id/answer '{"revision":1,"decision":"consent"}'
call $meg POST /requests/$id/override '{"revision":1,"station":"roof","comment":"Rush order"}'

call $sid GET /parties/seats/notices
call $sid GET /sequence
call $sid GET /cars/D
```

## Routes

| Route | Who | What it does |
|-|-|-|
| `POST /join`, `/login` | anyone | Takes `name` and `password`, and returns a bearer `token`. A new account has no role, and sees nothing |
| `POST /logout`, `/password` | any account | `/password` takes `password` and `new_password` |
| `GET /people`, `PUT` or `DELETE /people/:name/role` | manager | A role is `manager`, `scheduler`, or `representative` of a `party`, which is what a station leader is |
| `PUT /stations/:name`, `/suppliers/:name` | manager | Sets a party's `frozen_cars`, and a station's `limits` |
| `GET /parties`, `/spacing` | any role | The parties, with where each one's frozen stretch ends, and each limit's violations |
| `GET /sequence?from=&limit=` | any role | The cars from a position on (by default, the next to be launched), and those on hold |
| `GET /cars/:id` | any role | One car's options, its place, its open requests and why it's on hold |
| `POST /cars` | scheduler | Adds ordered `cars` to the end of the sequence |
| `POST /line` | scheduler | Records that the next `car` has gone on the line |
| `POST /previews` | any role | Takes a change, and returns its `moves`, its `impacts` and gentler `suggestions` |
| `POST /requests` | scheduler | Submits a `change`, with an optional `comment` |
| `GET /requests?status=&from=&limit=`, `/requests/:id` | any role | A representative sees only those that ask their party. `from` is the last page's `next` |
| `POST /requests/:id/answer` | representative | Takes the `revision` that was read, a `decision` (`consent` or `refuse`) and an optional `comment` |
| `POST /requests/:id/override` | manager | Takes the `revision`, a `station` and a `comment`. It's only for worse spacing, and gets 409 `cannot_override` if the party's frozen stretch is touched |
| `POST /requests/:id/withdraw` | scheduler | Ends an open request |
| `POST /requests/:id/apply` | scheduler | Applies an open request whose `waiting_for` was emptied by other changes |
| `GET /parties/:name/notices?after=&limit=` | its representatives, schedulers, managers | The party's notices after a version, oldest first |

Anyone can join under any free name, even one that looks like someone else's or like an e-mail address. So a manager should ask a person what name they joined with before giving it a role.

The parties to a request read one another's answers, with their names and comments. Suppliers may be rivals, so a comment should hold nothing that's private.

A manager is trusted with parties and roles, and that lets one get round a party. They can set its `frozen_cars` to 0, let a change that it refused go through with no notice, and set them back. They can also appoint an account of their own to answer for it.

A change is one of these:

    {"kind":"pull","car":"D"}
    {"kind":"advance","car":"D","to":2}
    {"kind":"swap","car":"D","other":"B"}
    {"kind":"reinstate","car":"D","to":2}
    {"kind":"batch","changes":[{"kind":"pull","car":"B"},{"kind":"reinstate","car":"B","to":4}]}

Positions count from 1, and include the cars on the line. A notice's `moves` give each moved car's `from` and `to`, where null means on hold. To replay moves, take out all the moved cars, and then put each in at its `to`, lowest first. The other cars keep their order.

A party's *frozen stretch* is the next `frozen_cars` cars to go on the line, or as many more as it takes to keep the cars that it had before a change. Consent, overrides, open requests and suggestions all go by it. In `GET /parties`, `frozen_through` is the position of its last car, or null if it has none.
- A change takes a car out of a stretch only by putting it on hold, or behind some car that was outside the stretch and that the change doesn't name.
- Each launch shortens a stretch by one, down to `frozen_cars`.
- Lowering `frozen_cars` drops the extra length, and no other edit of the party does.

A limit that a station lists twice counts once, where it's first listed. The order of limits makes no difference to an impact, so saving them in another order leaves each open request just as it was shown.

A notice also has `entered`, the cars that are in that party's stretch after the change and weren't just before it, lowest first, and the party's new `frozen_through`. Both stay as they were issued. A notice from before these fields were added has neither.

    "moves":[{"car":"C","from":3,"to":null}],"entered":[{"car":"E","position":3}],"frozen_through":3

To work out the new stretch, start from the stretch just before the change, which launches, orders and edits of the party may have altered since its last notice:
1. The new one begins where that did, or at the first of `entered` if that was empty. It ends at `frozen_through`, and is empty if that's null.
2. Put each car in `entered` at its `position`, and each moved car at its `to`, unless that's null or past the end.
3. Fill the other positions with the old stretch's cars that have no move, in their old order.

A batch has 1 to 100 changes of the other four kinds. They're made in order, each on the sequence and the hold that the earlier ones leave, and all of them or none.
- If one can't be made, the batch gets that change's 409, whose message gives its number, as in "change 2". A batch that would leave the sequence just as it is gets 409 `no_effect`.
- Only the net effect decides who is asked: the sequence before the batch, against the sequence after it. Each party answers once, for the whole batch.
- Each car that it names has one move, in the order first named, from its place before the batch to its place after it, even if those are the same.
- It makes one version, and one notice for each party asked. Pulled cars join the hold in the order of their last pulls.
- While it's open, it lapses whole as soon as one of its changes can't be made. `lapsed_because` then gives the first such change's reason, and `lapsed_change` its number. It also lapses once it would change nothing, with `no_effect` and no `lapsed_change`.

When a request is applied, any other open request for the same change lapses, with `lapsed_because` `already_made` and no `lapsed_change`. If it could no longer be made anyway, it gives that reason instead. A swap is the same whichever car is named first, and batches are the same if their changes are, in order. A request that's submitted afterwards is new, and one that only shares some changes isn't the same, so either of those can still undo a swap.

A preview's search for gentler `suggestions` has a limit, so it can miss one. It tries the 20 positions on each side of the one asked for. Of the frozen stretches that cover that position, counting equal lengths once, it tries the 10 positions behind each of the 20 shortest and the longest, and the first position behind every other. The nearest suggestion comes first, and a farther one is listed only if it's better in some way than each nearer one. For a swap, it looks for another partner for `car`, and then, separately, for `other`. Each suggestion names the car that it keeps as its `car`.

For a batch, a suggestion is the whole batch with only its last change altered. Positions and partners are tried in the sequence that the earlier changes leave, and each is judged by the whole batch's net effect. One that would have no effect is passed over.

A lookup of a car always has all of these fields:

    {"car":"H","options":["sunroof"],"status":"on_hold","position":null,
     "open_requests":[],"pulled_by":{"request":"…","comment":"Paint defect"}}

- `status` is `on_line`, however long ago the car was launched, `upcoming` or `on_hold`. A car on hold has a null `position`.
- `open_requests` has the ids of the open requests that name the car, in any of their changes, in the order of `GET /requests`. One that would only shift the car along isn't listed.
- `pulled_by` gives the applied request that last pulled a held car, and the comment that it was submitted with, or "". It's null for any other car.
- A representative is told only of requests that ask their party. So their `open_requests` may be shorter, and their `pulled_by` may be null for a car that's on hold.
- An id that was never ordered gets 404. Upper and lower case differ.

A request is `open`, `applied`, `refused`, `withdrawn` or `lapsed`. An error looks like `{"error":"car_on_line","message":"…"}`. Send an `Idempotency-Key` header to make a write safe to retry. NOTES.md has the finer rules and the quotas.

## What's proved, checked and tested

**Proved for every route,** taking the store's own code on trust:
- A car on the line is never moved or removed, and a launched car takes the next position.
- A version, a notice or a closed request never changes.
- Only a manager sets up parties or gives out roles, except that a manager who is named in the server's settings takes their own.
- A request is marked as applied only if each party that it asks has consented, or has been overridden over worse spacing. A party whose frozen stretch it shows as touched must have consented. That it asks everyone whom it disturbs is checked on every write, as below.
- An answer is never erased, and an override is never erased or replaced, while the request shows the same moves and the same impact on that party, however its limits are listed.

A party's *impact* says whether its frozen stretch is touched, and how much worse each of its limits gets. It doesn't say which cars end up in the stretch. Another change can alter those after a consent, and the consent still counts. The notice says which cars did enter.

**Proved of the functions that the routes call,** whenever they give an answer. That they don't panic or run out of time is only tested. That the routes use them correctly is only checked or tested, as below.

Changes:
- A pull, an advance, a swap or a reinstatement puts its cars where it was asked to, and leaves the others in their order.
- It's found impossible only if a car isn't upcoming (for a reinstatement, isn't on hold), or if its position is on the line, past the end or, for an advance, no earlier. Which error it then gets is only tested.
- A batch leaves the sequence and the hold just as its changes would one after another.
- A batch is found impossible exactly if one of its changes is, or if the sequence would end up the same. If a change is blamed, it's the first impossible one.
- No change or batch loses a car or doubles one.
- `moves` gives the true old and new place of each car that's named, and the other cars keep their order. That each has just one move, in the order first named, is only tested.

Frozen stretches (storing a length, and what a launch or an edit of the party does to it, are only checked or tested):
- The length that a stretch needs after a change just covers the cars that it had, apart from those on hold or behind a car that was outside it and isn't named.
- That length covers every car of the old stretch that the change doesn't name.
- `entered` has just the cars that are in the new stretch and weren't in the old one, at their true positions.

Who is asked:
- A limit has one violation for each car too many in each window of `in_any` positions. Windows that are wholly on the line don't count.
- A change asks exactly the parties that would get a different car in their frozen stretch, or more violations of one of their limits. For a batch, only the net effect counts.
- A station is shown just the limits that get worse, each with the true number of added violations.

Answers:
- An answer or an override is accepted only for an open request's latest revision. It's recorded as it was given, for that party alone, except that a station's first override stands.
- A station can be overridden only if its spacing gets worse and its frozen stretch isn't touched. Any other party's refusal ends the request.
- A refusal never makes a request ready to apply.
- When a request is reviewed again, an answer or an override is kept exactly if the moves and that party's impact are the same, in whatever order its limits are.

Suggestions (that any are found is only tested):
- Each is the same kind of change to the same car, or to either car of a swap. In a batch, only the last change differs.
- Each can be made, changes the sequence, and comes with its true impacts. For a batch, those are the whole batch's.
- Each asks no more parties and adds no more violations in all, and does better on at least one of those. It may still ask a new party, or be worse for one station.
- A swap gets the same suggestions, apart from their order, whichever car is named first.

Lookups:
- A lookup is refused exactly if the caller has no role, or no car was ordered with that id.
- It gives the car's true options and place. That `open_requests` and `pulled_by` name the right requests is only tested.

Privacy (that people can see what they should is only tested, and so are the lists of requests and notices):
- `GET /requests/:id` tells a representative nothing of a request that doesn't ask their party, not even that it exists. It tells someone with no role nothing of any request. How long the response takes isn't covered.
- A lookup tells a representative only of requests that ask their party.

**Checked on every write,** which is thrown away if it fails. These checks compare the old sequence with the new, and count violations in a way of their own.
- Every ordered car appears exactly once.
- Cars are rearranged only by applying one request, and replaying its `moves` on the old sequence gives the new one.
- An applied request leaves the sequence and the hold just as all of its changes would, one after another.
- Everyone who's disturbed has consented or been overridden, in a request that showed just the impact that they get.
- Each of them gets a notice, and a notice has its request's `moves`.
- No car leaves a frozen stretch unless it's launched, the applied request names it, or that party's `frozen_cars` is lowered.
- A new notice's `entered` and `frozen_through` are true of its party's old and new stretch.
- A request is applied only by a scheduler, or by a consent or an override that it was waiting for.
- Only a party's representative answers for it, and only a manager overrides.
- An answer or an override is to moves and an impact that the request already showed. Any edit of those makes a new revision.

**Only tested:**
- Against a plain model: that possible changes and valid answers are accepted, that open requests are kept up to date and lapse, and what requests, notices and the sequence say in responses. Impacts are compared with up to 250 cars on the line and windows of up to 100. Suggestions and their order are compared with up to 64 parties, and batches with up to 5 changes.
- Against the model: each stretch's length through changes, launches and edits, that a party can work out its new stretch by the steps above, that a repeated request lapses, and that a limit counts once and listing it differently makes no new revision.
- That data from before stretches could grow still opens, with its answers, notices and closed requests.
- That a lookup agrees with `GET /sequence`, and, against the model, that it names the right open requests and the last pull, with its comment. The compiler checks that it saves nothing.
- That no response, including a list's, tells a party of an open request that doesn't ask it, and that a party can't read another's notices.
- That nobody sees a batch half made, while it's applied or after a crash. It's saved in one write, and the store makes that whole.
- Each role's routes, races, crashes, the quotas and the largest plant allowed, including how long a preview, a write or a lookup takes there, with 100 open batches of 100 changes.
