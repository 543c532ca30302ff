# Parcel Cage Closer

An HTTP service for a parcel depot, which keeps its data in Postgres. Handheld scanners send each parcel's barcode, weight and route. The service puts it in that route's current cage, or opens a new one if it would go over the weight or count cap. A supervisor or the route's daily departure seals a cage, which makes its manifest. A parcel that comes back undelivered is checked in, and can go out again under the same label. NOTES.md has the rules.

## Running it

Build it with `stet build`, and give it an empty database on Postgres 14 or later. It creates its tables, and any number of copies can share them.

    export DATABASE_URL=postgres://depot@localhost/depot
    export ADMIN_NAME=admin ADMIN_PASSWORD='choose a long one'
    tmp/main

The admin is added the first time that name is seen. To replace one who has left or lost their password, start with a name that nobody has had. That admin can remove the earlier ones, who keep their access until then. Removing one also stops the handhelds that they added (see below). HOST and PORT default to 127.0.0.1 and 8080, and HOSTS lists the names that a deployed server answers to. To try it without a database of your own, leave DATABASE_URL unset and run `kit/bin/with-database tmp/main`.

**To upgrade from a build without returns, stop its copies first.** One that went on serving would send trucks off without noting that their cages had left. The first start rewrites the table of parcels, which took 4 s for a million, and the old build won't start afterward.

**To upgrade from a build that tried refused requests afresh,** stop its copies first too, or they'll go on doing that. The keys that it used stay used up, though a repeat under one may get 409 `key_reused` in place of its first answer. It kept no refusals but those of corrections, so a retry of any other that it refused counts as new.

In another shell, log in, set up a route and a scanner, scan a parcel, and seal its cage:

    url=127.0.0.1:8080
    field() { python3 -c "import json, sys; print(json.load(sys.stdin)['$1'])"; }

    token=$(curl -s $url/login --json '{"name": "admin", "password": "choose a long one"}' | field token)
    curl -X PUT $url/routes/north --oauth2-bearer $token \
      --json '{"max_grams": 400000, "max_parcels": 80, "departure_time": "18:00", "time_zone": "Europe/London"}'
    key=$(curl -s $url/scanners --oauth2-bearer $token --json '{"name": "dock 1", "password": "choose a long one"}' | field key)

    curl $url/scans --oauth2-bearer $key --json '{"barcode": "JD0001", "grams": 2500, "route": "north"}'
    # {"barcode":"JD0001","grams":2500,"route":"north","cage":1,"is_new_cage":true}

    curl -X POST $url/routes/north/cages/1/seal --oauth2-bearer $token
    curl $url/routes/north/cages/1/manifest.csv --oauth2-bearer $token

## What it takes for granted

- **Nobody edits the tables by hand.** The database doesn't check such an edit against a cage's caps or totals. A cage that one overfills can't be sealed, and once its truck is due, that route's scans, moves, corrections, seals, check-ins and changes get 500 until the edit is undone.
- **The servers' clocks are right.** One that jumps ahead seals cages and sends them off early, and they can't be reopened. Once it's put right, the trucks that it jumped over seal nothing. To repair that, give each route another departure time, and then its own again.
- **Scanners strip group separators and spaces.** A barcode that has one gets 400.

## The API

Bodies are JSON, and a session's token or a scanner's key is sent as a bearer token. The admin is also a supervisor, and a supervisor may do all that a scanner may.

| Who | Call | What it does |
|-|-|-|
| Scanner | `POST /scans` `{barcode, grams, route}` | Says which cage the parcel goes in. Each route numbers its cages from 1 |
| Scanner | `POST /moves` `{barcode, route}` | Moves a missorted parcel to that route, whose cage is picked as for a scan |
| Scanner | `POST /removals` `{barcode}` | Takes a parcel out of its open cage, so that it can be scanned afresh |
| Scanner | `POST /weights` `{barcode, grams}` | Corrects a parcel's weight, and leaves it in its cage. The reply is like a scan's, with `is_new_cage: false` |
| Scanner | `GET /parcels?barcode=…` | Shows a parcel's view, which says where it is and lists its returns |
| Scanner | `POST /returns` `{barcode, reason}` | Checks in a parcel whose cage has left, and replies with its view. The reason is `not_home`, `missed_truck`, `refused`, `bad_address` or `damaged` |
| Supervisor | `POST /releases` `{barcode}` | Lifts a parcel's hold, if it has one, and replies with its view |
| Supervisor | `GET /returns` | Lists the views of the parcels that are back, earliest first by their latest return, and then by barcode. It takes `?status=returned` or `held` |
| Supervisor | `PUT /routes/:code` `{max_grams, max_parcels, departure_time, time_zone}` | Adds or changes a route. `GET /routes` lists them |
| Supervisor | `GET /routes/:code/cages` | Lists cages with their totals and `left_at`, newest first. It takes `?status=open` or `sealed` |
| Supervisor | `GET /routes/:code/cages/:number` | Shows a cage and its parcels |
| Supervisor | `POST /routes/:code/cages/:number/seal` | Seals a cage, and replies with its manifest |
| Supervisor | `GET /routes/:code/cages/:number/manifest` | Shows a sealed cage's manifest. `manifest.csv` downloads it for a spreadsheet |
| Supervisor | `POST /scanners` `{name, password}` | Takes the supervisor's own password, and shows the scanner's `key`, once. `GET /scanners` lists them, and `DELETE /scanners/:id` ends a key |
| Supervisor | `POST /password` `{password, new_password}`, `POST /logout` | Changes their password, or ends their session |
| Admin | `POST /supervisors` `{name, password}` | Adds a supervisor. `GET /supervisors` lists them, and `DELETE /supervisors/:id` removes one, along with the scanners that they added |
| Anyone | `POST /login` `{name, password}`, `GET /healthz` | Replies with a `token`, or says whether the server is up |

- **A route's current cage** is its highest-numbered one, if that's open. If it's sealed, the next scan or move to the route opens a new one. Older open cages take no more parcels, but stay open until they're sealed, and their parcels can still be moved out, taken out, corrected or scanned again.
- **A corrected weight** is the parcel's for the rest of that trip, in its view, its cage's totals and room, a move and the manifest. A second scan counts as a repeat only at that weight. Earlier returns keep theirs. A weight that would put the cage over its own cap gets `too_heavy`, so take that parcel out and scan it again, or make room. Once the cage is sealed or its truck is due, any weight but the one that it has gets `sealed`.
- **A cage leaves** with its route's next departure, whoever sealed it. Its `left_at` is null until then. From then on it's a record of what went, and still shows the parcels that have come back. Just after a departure, a look at a cage, its manifest or CSV, a route's cages or a parcel waits until that has been saved, usually for under half a second. After 5 s it shows things as they're stored.
- **A parcel's view** has a `status`, which is `caged` (its cage hasn't left), `left`, `returned` or `held`. In the last two it's back, and its `grams`, `route` and `cage` are null. `returns` is oldest first, and each has a `reason`, a `returned_at`, and the `route`, `cage` and `grams` that it left with.
- **A parcel that's back** is scanned like a new one, unless it's held (NOTES.md says when). If it's then taken out, it's back again, and not held. A move, a removal or a correction doesn't find it while it's back. Checking it in again changes nothing, and gets its view if the reason is the same as last time, or else `already_returned`.
- **Removing a supervisor or an earlier admin stops every handheld that they added,** until it's given a new key. `GET /scanners` shows whose each is, in `added_by`. For someone who leaves on good terms, add `?keep_scanners=true`, and their scanners work until each is deleted. The default is `false`, and any other value gets 400.
- **A refusal** has an `error`, and the depot's own also have a `code`. Those are 404 `unknown_route`, `unknown_cage` and `unknown_parcel`, 409 `already_caged`, `sealed`, `not_sealed`, `not_left`, `already_returned` and `held`, and 422 `too_heavy`.
- **Sending again is safe.** The same scan or move gets the same cage, or `sealed` once that's sealed, and a second seal gets the same manifest. A scan of a parcel in an open cage with another route or weight gets `already_caged`. So that a late retry can't undo somebody's move, removal, correction or check-in, or act on the parcel's next trip, send a key. A scanner that relies on `is_new_cage` must send one, since a repeat without it gets `false` even if the first opened the cage.
- **A key** goes in the `idempotency-key` header of a scan, a move, a removal, a correction, a check-in or a release.
  - An acceptance uses it up for a day, and so does any of the depot's own refusals (404, 409 or 422). To try a refused request afresh, send it under a new key. A 400, a 401 or a failure that saved nothing leaves the key unused.
  - A repeat is the same call with the same values, whatever their order, spacing or escapes. It changes nothing and gets the first answer, which says what happened then, and not where the parcel is now. Any other request under a used key gets 409 `key_reused`, and the key keeps its first answer.
  - If the parcel has been taken out, a repeat of an accepted scan, move or correction gets 409 `already_done`. That lasts until the parcel is scanned afresh, and then the repeat gets its first reply again.
  - A key counts only for the scanner or supervisor that sent it. **A handheld that's enrolled again is a new scanner, so it must drop its pending retries.**
- **In the CSV,** a barcode's cell is exactly the barcode if it has only letters and digits, five or more digits in a row, and a letter other than `E` or `e`. Other barcodes, and route codes, may have a `'` before them, so that a spreadsheet won't change or run them. Most that have a digit do. The JSON never adds one, so a program should read that.
- **A list** has up to 100 `items`. Pass its `next` as `?after=` for more.
- **Sizes.** A barcode is 1 to 200 ASCII letters, digits and punctuation marks, and a route's code is 1 to 32 letters, digits, hyphens and underscores. A weight is 1 to 1,000,000,000 grams, and a count cap is 1 to 2,000.

## What's proved, and what's only tested

The proofs are about what's done with the cages and parcels that a request has found. Finding the right ones, passing on what was sent, and replying are only tested, as listed at the end.

**Proved of every change to what a cage holds, and of every seal,** given cages that kept these rules before. These changes all go through `update` in src/depot.stet.
- No cage goes over its weight cap or its count cap, or has its caps changed.
- A sealed cage's parcels and manifest never change.
- A sealed cage has a manifest, whose totals are the sum of its parcels' weights and their count.
- No parcel ends up in two cages that haven't left. That's proved of the cages that the change loads, at most three, and the database checks the rest.
- A parcel only goes into the cage that was found to be its route's newest, or into a new one with the next number. That this number is unused is checked on every call.

**Proved of each kind of change,** in src/cages.stet:
- A parcel that's placed or moved ends up in one cage, at its own weight, and no other parcel is lost or moved.
- A new cage is opened only if the current one can't take the parcel.
- A parcel that's free to be caged or moved is turned away only if neither the current cage nor an empty one could take it.
- A correction gives that parcel the new weight, and changes nothing else in its cage. One that's refused changes nothing there.
- A new weight for a parcel in a cage is refused just when the cage is sealed or would go over its weight cap. The weight that it already has is accepted.
- Any parcel can be taken out of an open cage, and any cage can be sealed.

**Proved of the steps that the server takes,** in src/main.stet, src/routes.stet and src/accounts.stet:
- Before `update` changes a cage, its transaction has asked for the lock on that cage's route, then read the clock, and then checked whether the truck is due.
- Before a request locks a parcel, its transaction has asked whether a key is used up, and been told that it isn't.
- A scan, a move, a parcel's removal, a correction, a seal or a change to a route never sends a truck off before its `next_departure`.
- A move takes its two locks in the order of the routes' codes.
- Every call but `POST /login` and `GET /healthz` asks for a sign-in.
- Removing a person without `keep_scanners=true` succeeds only if it has asked for their account to be deleted, and then their scanners.

**Proved of a scan and a check-in,** in src/parcels.stet and src/returns.stet:
- A scan puts a parcel in a cage only if it's new, or is back and isn't held. That begins its next trip.
- A check-in that succeeds records a return if the parcel has left and isn't back yet, and not otherwise. The return has the reason that was sent, and holds the parcel just when NOTES.md says.

The proofs in those last two lists see which functions are called, and not what their SQL does. They trust Postgres and the server library.

**Checked as each change is saved:**
- `update` checks the caps and the totals. That check is proved to accept just the cages that keep those two rules.
- The database refuses a write that puts a parcel in two cages that haven't left, changes a sealed cage's parcels, reopens a cage, changes its caps or the time when it left, changes a manifest, or deletes a cage or a manifest. It also refuses one that checks in a parcel whose cage hasn't left, cages one again that's held or hasn't been checked in, deletes a return, or changes its reason or its time. That holds whoever sends it. It doesn't check the caps or the totals of a write from outside this program.

The compiler refuses a write from any function of ours that isn't listed in src/main.stet. src/access.stet only lets a statement read cages, parcels and manifests, which leaves `update` to write them. The one exception is for a departure, which sets its cages' `left_at`. The compiler also refuses a departure from anywhere but the job, a change to a route, and the transaction of its own that a request starts when it finds a truck due.

**Only tested:**
- **Finding things:** a route's newest cage, and a parcel's present trip, cage, status and returns.
- **Requests:** that each makes the change that was asked for, with the barcode, weight and route that were sent; that a new cage gets its route's caps; that a valid request is accepted; and that a refused one leaves every parcel as it was, and opens no cage.
- **Saving and showing:** loading and saving; that the locks make requests take turns; releases; the list of returns; the upgrade of cages that were already stored; and that replies, `is_new_cage` and the CSV show what was saved.
- **Repeats:** that an acceptance or a refusal uses up its sender's key for a day, that a repeat is recognized by its values, and what it's told. So it's only tested that a repeat changes nothing.
- **Departures:** working out when each truck leaves, that the background job sends it off then and no sooner, and that this seals its cages and sets their `left_at`. So it's only tested that nothing goes into or out of a cage once its truck is due. The same goes for no refusal undoing or delaying a departure, and for a manifest waiting for one.
- **Access:** what a scanner, a supervisor and the admin may each call, and that any of them can be shut out; that removing a person ends just their keys, even one that's being made, and is never half done; and that no key or password is stored, logged or shown to anyone else.

The tests compare the server's replies with a plain model, one call at a time and in races. They also hold locks over a departure, write to the tables directly, and inject crashes and lost replies. test/shift.py races two real copies, fills the largest cage, corrects weights in it, and sends its parcels back and out again. It also sends trucks off while requests are being refused. That scans and departures keep their speed was measured by hand, with 1,500,000 past trips.
