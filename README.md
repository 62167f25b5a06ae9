# Frozen Assembly Sequence Changes

A car plant fixes its build order days ahead, because seats and dashboards arrive in that same order. Changing the order late can leave a supplier sending the wrong seats, or give a station more work than it can keep up with.

This is an HTTP service that keeps the order, and reviews each request to change it. It works out which stations and suppliers a change would disturb, and waits for their consent. Then it makes the change, and gives each of them a correction notice. A change that disturbs nobody is made at once.

Read [the terms](#terms) and try [the example](#from-a-request-to-its-notice) first. The reference after them has a part for [everyone](#for-everyone), for [suppliers and stations](#for-suppliers-and-stations), for [schedulers](#for-schedulers) and for [managers](#for-managers). The last section says [what's proved, checked and tested](#whats-proved-checked-and-tested).

## Terms

- The **sequence** is the order in which cars are built. Positions count from 1, and include the cars that have been **launched** onto the line, which never move again. The rest are **upcoming**. A car that's taken out of the sequence is **on hold**.
- A **change** pulls a car onto hold, advances one to an earlier position, swaps two, or reinstates a held one. A **batch** is several of those, asked for as one. A scheduler asks for a change by submitting a **request**.
- A **party** is a station on the line or a supplier. A person who answers for one is its **representative**.
- A party's **frozen stretch** is the next few cars to go on the line, which it has already prepared for. A change **touches** the stretch if any of its positions would get a different car.
- A station's **spacing limit** says how closely cars with some option may follow one another, as in "at most 2 sunroofs in any 5 cars". Each car too many in each such window of positions is one **violation**. A change makes a limit **worse** if it raises the total of those, and not if it only moves one elsewhere.
- An **impact** is what a change would do to one party: whether its frozen stretch is touched, and how much worse each of its limits gets. A request asks each party whose stretch is touched, and each station that has any limit get worse.
- An **override** is the plant manager's decision to let a change through without a station's consent. It's only for worse spacing, and never for a frozen stretch.
- A **revision** numbers what one request shows. It starts at 1, and goes up when other events alter where the request's cars would move, or its impacts. An answer names the revision that was read, so nobody consents to something that they haven't seen.
- A **version** numbers the changes that have been made to the sequence. It starts at 0, and each applied request adds 1. Ordering and launching cars don't count.
- A **notice** tells a party that was asked what the new version has changed.

## Running it

```sh
stet build
MANAGER_NAME=meg MANAGER_PASSWORD='a long password' tmp/main
```

Those two settings create the first plant manager. The server listens on `HOST` and `PORT`, which default to 127.0.0.1 and 8080. It keeps its data in the folder `DATA`, which defaults to `data`. Back that up before an upgrade, since an older release may refuse what a newer one has opened.

## From a request to its notice

Start the server as above, with no data yet, and run these steps in another shell. They need curl 7.82 or later. Ids and times differ from run to run, and are shown here as "…".

**1. Sign in.** Meg is the manager. Sam will be a scheduler, and Sid will answer for the supplier of seats.

```sh
call() { curl -s -w '\n' -X "$2" "127.0.0.1:8080$3" -H "Authorization: Bearer $1" ${4:+--json} ${4:+"$4"}; }
field() { sed "s/.*\"$1\":\"\([^\"]*\)\".*/\1/"; }
token() { curl -s "127.0.0.1:8080/$1" -d "name=$2&password=a+long+password" | field token; }
meg=$(token login meg) sam=$(token join sam) sid=$(token join sid)
```

**2. Set up the plant.** The roof station can't take two sunroofs in a row, and seats has frozen the next two cars. Sam orders the cars A to D, of which A and D have a sunroof.

```sh
call $meg PUT /stations/roof '{"frozen_cars":0,"limits":[{"option":"sunroof","at_most":1,"in_any":2}]}'
call $meg PUT /suppliers/seats '{"frozen_cars":2}'
call $meg PUT /people/sam/role '{"role":"scheduler"}'
call $meg PUT /people/sid/role '{"role":"representative","party":"seats"}'
call $sam POST /cars '{"cars":[{"id":"A","options":["sunroof"]},{"id":"B"},{"id":"C"},{"id":"D","options":["sunroof"]}]}'
```

The first four calls print empty lines, and the last prints `{"first_position":1,"last_position":4}`.

**3. Preview a change.** Sam wants D at position 2.

```sh
call $sam POST /previews '{"kind":"advance","car":"D","to":2}'
```

That would put two sunroofs together, and touch the stretch of seats. The preview shows both impacts, and suggests position 3, which would disturb nobody. Nothing is saved.

```json
{"moves":[{"car":"D","from":4,"to":2}],
 "impacts":[{"party":"roof","touches_frozen":false,
             "worsened":[{"limit":{"option":"sunroof","at_most":1,"in_any":2},"added_violations":1}]},
            {"party":"seats","touches_frozen":true,"worsened":[]}],
 "suggestions":[{"change":{"kind":"advance","car":"D","to":3},"impacts":[]}]}
```

**4. Submit the request.** Sam asks for position 2 anyway.

```sh
id=$(call $sam POST /requests '{"change":{"kind":"advance","car":"D","to":2}}' | field id)
call $sid GET /requests/$id
```

The request that Sid reads has `"status":"open"`, `"revision":1` and `"waiting_for":["roof","seats"]`.

**5. Answer it.** Sid consents to that revision, and Meg overrides the roof station.

```sh
call $sid POST /requests/$id/answer '{"revision":1,"decision":"consent"}'
call $meg POST /requests/$id/override '{"revision":1,"station":"roof","comment":"Rush order"}'
```

The first reply has `"waiting_for":["roof"]`. The override leaves nobody to wait for, so the second has `"status":"applied"` and `"version":1`.

**6. Collect the notice.**

```sh
call $sid GET /parties/seats/notices
call $sid GET /sequence
```

The notice says that D has moved from 4 to 2, and so has entered the stretch of seats. That stretch now ends at position 3, because it has grown to keep B. The second call lists the new sequence, which is A, D, B and C.

```json
{"notices":[{"version":1,"request":"…","issued_at":"…",
             "moves":[{"car":"D","from":4,"to":2}],
             "entered":[{"car":"D","position":2}],"frozen_through":3}]}
```

## For everyone

### Accounts

| Route | What it does |
|-|-|
| `POST /join`, `/login` | Takes a `name` and a `password`, and returns a bearer `token` for the other routes. A new account has no role, and sees nothing until a manager gives it one. |
| `POST /logout` | Signs the caller out. |
| `POST /password` | Takes the `password` and a `new_password`. |

An error looks like `{"error":"car_on_line","message":"…"}`. Send an `Idempotency-Key` header to make a write safe to retry. NOTES.md has the finer rules and the quotas.

### Reading the plant

Anyone who has a role can use these routes.

| Route | What it does |
|-|-|
| `GET /sequence?from=&limit=` | Lists the cars from a position on, and those on hold. By default it begins at the next car to be launched. |
| `GET /cars/:id` | Gives one car's options, its place, its open requests and why it's on hold. |
| `GET /parties` | Lists the parties, with where each one's frozen stretch ends. |
| `GET /spacing` | Gives each limit's violations. |
| `GET /requests?status=&from=&limit=` | Lists requests. `from` is the last page's `next`. |
| `GET /requests/:id` | Gives one request. |
| `POST /previews` | Takes a [change](#changes), and returns its `moves`, its `impacts` and gentler [`suggestions`](#suggestions). |

A request is `open`, `applied`, `refused`, `withdrawn` or `lapsed`. It lapses as soon as it can't be made, as when its car goes on the line. A representative sees only the requests that ask their party.

### Looking up a car

A lookup of a car always has all of these fields:

    {"car":"H","options":["sunroof"],"status":"on_hold","position":null,
     "open_requests":[],"pulled_by":{"request":"…","comment":"Paint defect"}}

- `status` is `on_line`, however long ago the car was launched, `upcoming` or `on_hold`. A car on hold has a null `position`.
- `open_requests` has the ids of the open requests that name the car, in any of their changes, in the order of `GET /requests`. One that would only shift the car along isn't listed.
- `pulled_by` gives the applied request that last pulled a held car, and the comment that it was submitted with, or "". It's null for any other car.
- A representative is told only of requests that ask their party. So their `open_requests` may be shorter, and their `pulled_by` may be null for a car that's on hold.
- An id that was never ordered gets 404. Upper and lower case differ.

## For suppliers and stations

| Route | What it does |
|-|-|
| `GET /requests?status=open` | Lists the open requests that ask your party. Each one's `waiting_for` names the parties that it still needs. |
| `POST /requests/:id/answer` | Takes the `revision` that you read, a `decision` (`consent` or `refuse`) and an optional `comment`. |
| `GET /parties/:name/notices?after=&limit=` | Lists your party's notices after a version, oldest first. Schedulers and managers can read any party's. |

### Answering a request

The last consent or override applies a request. A refusal ends it, unless it's from a station that the manager could override.

If a request's moves change while it's open, everyone is asked again. Otherwise a party is asked again only if its own impact changes. An impact doesn't say which cars end up in the stretch. Another change can alter those after a consent, and the consent still counts. The notice says which cars did enter.

The parties to a request read one another's answers, with their names and comments. Suppliers may be rivals, so a comment should hold nothing that's private.

### How long a frozen stretch is

A party's frozen stretch is the next `frozen_cars` cars to go on the line, or as many more as it takes to keep the cars that it had before a change. Consent, overrides, open requests and suggestions all go by it. In `GET /parties`, `frozen_through` is the position of its last car, or null if it has none.
- A change takes a car out of a stretch only by putting it on hold, or behind some car that was outside the stretch and that the change doesn't name.
- Each launch shortens a stretch by one, down to `frozen_cars`.
- Lowering `frozen_cars` drops the extra length, and no other edit of the party does.

### Reading a notice

A notice's `moves` give each moved car's `from` and `to`, where null means on hold. To replay moves, take out all the moved cars, and then put each in at its `to`, lowest first. The other cars keep their order.

A notice also has `entered`, the cars that are in that party's stretch after the change and weren't just before it, lowest first, and the party's new `frozen_through`. Both stay as they were issued. A notice from before these fields were added has neither.

    "moves":[{"car":"C","from":3,"to":null}],"entered":[{"car":"E","position":3}],"frozen_through":3

To work out the new stretch, start from the stretch just before the change, which launches, orders and edits of the party may have altered since its last notice:
1. The new one begins where that did, or at the first of `entered` if that was empty. It ends at `frozen_through`, and is empty if that's null.
2. Put each car in `entered` at its `position`, and each moved car at its `to`, unless that's null or past the end.
3. Fill the other positions with the old stretch's cars that have no move, in their old order.

## For schedulers

| Route | What it does |
|-|-|
| `POST /cars` | Adds ordered `cars` to the end of the sequence. |
| `POST /line` | Records that the next `car` has gone on the line. |
| `POST /requests` | Submits a `change`, with an optional `comment`. |
| `POST /requests/:id/withdraw` | Ends an open request. |
| `POST /requests/:id/apply` | Applies an open request whose `waiting_for` was emptied by other changes. |

### Changes

A change is one of these:

    {"kind":"pull","car":"D"}
    {"kind":"advance","car":"D","to":2}
    {"kind":"swap","car":"D","other":"B"}
    {"kind":"reinstate","car":"D","to":2}
    {"kind":"batch","changes":[{"kind":"pull","car":"B"},{"kind":"reinstate","car":"B","to":4}]}

### Batches

A batch has 1 to 100 changes of the other four kinds. They're made in order, each on the sequence and the hold that the earlier ones leave, and all of them or none.
- If one can't be made, the batch gets that change's 409, whose message gives its number, as in "change 2". A batch that would leave the sequence just as it is gets 409 `no_effect`.
- Only the net effect decides who is asked: the sequence before the batch, against the sequence after it. Each party answers once, for the whole batch.
- Each car that it names has one move, in the order first named, from its place before the batch to its place after it, even if those are the same.
- It makes one version, and one notice for each party asked. Pulled cars join the hold in the order of their last pulls.
- While it's open, it lapses whole as soon as one of its changes can't be made. `lapsed_because` then gives the first such change's reason, and `lapsed_change` its number. It also lapses once it would change nothing, with `no_effect` and no `lapsed_change`.

### Asking for the same change twice

When a request is applied, any other open request for the same change lapses, with `lapsed_because` `already_made` and no `lapsed_change`. If it could no longer be made anyway, it gives that reason instead. A swap is the same whichever car is named first, and batches are the same if their changes are, in order. A request that's submitted afterwards is new, and one that only shares some changes isn't the same, so either of those can still undo a swap.

### Suggestions

A preview's search for gentler `suggestions` has a limit, so it can miss one. It tries the 20 positions on each side of the one asked for. Of the frozen stretches that cover that position, counting equal lengths once, it tries the 10 positions behind each of the 20 shortest and the longest, and the first position behind every other. The nearest suggestion comes first, and a farther one is listed only if it's better in some way than each nearer one. For a swap, it looks for another partner for `car`, and then, separately, for `other`. Each suggestion names the car that it keeps as its `car`.

For a batch, a suggestion is the whole batch with only its last change altered. Positions and partners are tried in the sequence that the earlier changes leave, and each is judged by the whole batch's net effect. One that would have no effect is passed over.

## For managers

| Route | What it does |
|-|-|
| `GET /people` | Lists who has which role. |
| `PUT` or `DELETE /people/:name/role` | Gives or removes a role. A role is `manager`, `scheduler`, or `representative` of a `party`, which is what a station leader is. |
| `PUT /stations/:name`, `/suppliers/:name` | Sets a party's `frozen_cars`, and a station's `limits`. |
| `POST /requests/:id/override` | Takes the `revision`, a `station` and a `comment`. It's only for worse spacing, and gets 409 `cannot_override` if the party's frozen stretch is touched. |

Anyone can join under any free name, even one that looks like someone else's or like an e-mail address. So a manager should ask a person what name they joined with before giving it a role.

A limit that a station lists twice counts once, where it's first listed. The order of limits makes no difference to an impact, so saving them in another order leaves each open request just as it was shown.

A manager is trusted with parties and roles, and that lets one get round a party. They can set its `frozen_cars` to 0, let a change that it refused go through with no notice, and set them back. They can also appoint an account of their own to answer for it.

## What's proved, checked and tested

### Proved for every route

These proofs take the store's own code on trust.
- A car on the line is never moved or removed, and a launched car takes the next position.
- A version, a notice or a closed request never changes.
- Only a manager sets up parties or gives out roles, except that a manager who is named in the server's settings takes their own.
- A request is marked as applied only if each party that it asks has consented, or has been overridden over worse spacing. A party whose frozen stretch it shows as touched must have consented. That it asks everyone whom it disturbs is checked on every write, as below.
- An answer is never erased, and an override is never erased or replaced, while the request shows the same moves and the same impact on that party, however its limits are listed.

### Proved of the functions that the routes call

These hold whenever the functions give an answer. That they don't panic or run out of time is only tested. That the routes use them correctly is only checked or tested, as below.

#### Changes
- A pull, an advance, a swap or a reinstatement puts its cars where it was asked to, and leaves the others in their order.
- It's found impossible only if a car isn't upcoming (for a reinstatement, isn't on hold), or if its position is on the line, past the end or, for an advance, no earlier. Which error it then gets is only tested.
- A batch leaves the sequence and the hold just as its changes would one after another.
- A batch is found impossible exactly if one of its changes is, or if the sequence would end up the same. If a change is blamed, it's the first impossible one.
- No change or batch loses a car or doubles one.
- `moves` gives the true old and new place of each car that's named, and the other cars keep their order. That each has just one move, in the order first named, is only tested.

#### Frozen stretches
Storing a length, and what a launch or an edit of the party does to it, are only checked or tested.
- The length that a stretch needs after a change just covers the cars that it had, apart from those on hold or behind a car that was outside it and isn't named.
- That length covers every car of the old stretch that the change doesn't name.
- `entered` has just the cars that are in the new stretch and weren't in the old one, at their true positions.

#### Who is asked
- A limit has one violation for each car too many in each window of `in_any` positions. Windows that are wholly on the line don't count.
- A change asks exactly the parties that would get a different car in their frozen stretch, or more violations of one of their limits. For a batch, only the net effect counts.
- A station is shown just the limits that get worse, each with the true number of added violations.

#### Answers
- An answer or an override is accepted only for an open request's latest revision. It's recorded as it was given, for that party alone, except that a station's first override stands.
- A station can be overridden only if its spacing gets worse and its frozen stretch isn't touched. Any other party's refusal ends the request.
- A refusal never makes a request ready to apply.
- When a request is reviewed again, an answer or an override is kept exactly if the moves and that party's impact are the same, in whatever order its limits are.

#### Suggested changes
That any suggestions are found is only tested.
- Each is the same kind of change to the same car, or to either car of a swap. In a batch, only the last change differs.
- Each can be made, changes the sequence, and comes with its true impacts. For a batch, those are the whole batch's.
- Each asks no more parties and adds no more violations in all, and does better on at least one of those. It may still ask a new party, or be worse for one station.
- A swap gets the same suggestions, apart from their order, whichever car is named first.

#### Lookups
- A lookup is refused exactly if the caller has no role, or no car was ordered with that id.
- It gives the car's true options and place. That `open_requests` and `pulled_by` name the right requests is only tested.

#### Privacy
That people can see what they should is only tested, and so are the lists of requests and notices.
- `GET /requests/:id` tells a representative nothing of a request that doesn't ask their party, not even that it exists. It tells someone with no role nothing of any request. How long the response takes isn't covered.
- A lookup tells a representative only of requests that ask their party.

### Checked on every write

A write is thrown away if it fails one of these checks. They compare the old sequence with the new, and count violations in a way of their own. They take each stretch's length from the same function as the routes do.
- Every ordered car appears exactly once.
- Cars are rearranged only by applying one request, and replaying its `moves` on the old sequence gives the new one.
- An applied request leaves the sequence and the hold just as all of its changes would, one after another.
- Everyone who's disturbed has consented or been overridden, in a request that showed just the impact that they get.
- Each of them gets a notice, and a notice has its request's `moves`.
- No car leaves a frozen stretch unless it's launched, the applied request names it, or that party's `frozen_cars` is lowered.
- A new notice's `entered` and `frozen_through` are true of its party's old and new stretch.
- A request is applied only by a scheduler, or by a consent or an override that it was waiting for.
- Only a party's representative answers for it, and only a manager overrides.
- An answer or an override is to moves and an impact that the request already showed. Any edit of those makes a new revision.

### Only tested

- Tests against a plain model check that possible changes and valid answers are accepted, that open requests are kept up to date and lapse, and what requests, notices and the sequence say in responses. Impacts are compared with up to 250 cars on the line and windows of up to 100. Suggestions and their order are compared with up to 64 parties, and batches with up to 5 changes.
- The model also checks each stretch's length through changes, launches and edits, that a party can work out its new stretch by the steps above, that a repeated request lapses, and that a limit counts once and listing it differently makes no new revision.
- Data from before stretches could grow still opens, with its answers, notices and closed requests. Data from the first release in which they could grow reads just as it did.
- A lookup agrees with `GET /sequence`. By the model, it names the right open requests and the last pull, with its comment. The compiler checks that it saves nothing.
- No response, including a list's, tells a party of an open request that doesn't ask it, and a party can't read another's notices.
- Nobody sees a batch half made, while it's applied or after a crash. It's saved in one write, and the store makes that whole.
- Other tests cover each role's routes, races, crashes, the quotas and the largest plant allowed. That includes how long a preview, a write or a lookup takes there, with 100 open batches of 100 changes.
