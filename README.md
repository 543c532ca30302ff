# Parcel Cage Closer

This is an HTTP service for a parcel depot, where sorters put each parcel in a wheeled cage for its delivery route. A handheld scanner sends a parcel's barcode, weight and route, and the service says which cage it goes in. It opens a new cage when the parcel would put the current one over its weight cap or its count cap.

A supervisor, or the route's daily truck, then seals the cage. That makes its manifest, which lists what's inside. A parcel that comes back undelivered is checked in, and can go out again under the same label. The service keeps its data in Postgres.

This page says how to [try it](#trying-it), [call it](#the-api) and [run it at a depot](#running-it-at-a-depot), and [what's proved](#whats-proved-and-whats-only-tested). NOTES.md has the rules that must always hold, and AGENTS.md is a guide to the code.

## Trying it

You need `stet`, Postgres, Python 3 and curl 7.82 or later. In this folder, and with DATABASE_URL unset, build the server and start it on a development database:

    stet build
    export ADMIN_NAME=admin ADMIN_PASSWORD='choose a long one'
    kit/bin/with-database tmp/main

Once it says that it's listening, open another shell. Log in, set up a route and a scanner, scan a parcel, seal its cage, and download the manifest:

    url=127.0.0.1:8080
    field() { python3 -c "import json, sys; print(json.load(sys.stdin)['$1'])"; }

    token=$(curl -s $url/login --json '{"name": "admin", "password": "choose a long one"}' | field token)
    curl -X PUT $url/routes/north --oauth2-bearer $token \
      --json '{"max_grams": 400000, "max_parcels": 80, "departure_time": "18:00", "time_zone": "Europe/London"}'
    key=$(curl -s $url/scanners --oauth2-bearer $token --json '{"name": "dock 1", "password": "choose a long one"}' | field key)

    curl $url/scans --oauth2-bearer $key --json '{"barcode": "JD0001", "grams": 2500, "route": "north"}'
    # {"barcode":"JD0001","grams":2500,"route":"north","cage":1,"is_new_cage":true}

    curl -X POST $url/routes/north/cages/1/seal --oauth2-bearer $token
    curl $url/routes/north/cages/1/manifest.csv --oauth2-bearer $token

The scan's reply sends the sorter to cage 1, and `is_new_cage` tells them to fetch an empty cage for it.

## The API

Bodies are JSON. A supervisor sends their session's token as a bearer token, and a scanner sends its key in the same way. A supervisor may do all that a scanner may, and the admin is also a supervisor.

| Who | Call | What it does |
|-|-|-|
| Scanner | `POST /scans` `{barcode, grams, route}` | Says which cage the parcel goes in |
| Scanner | `POST /moves` `{barcode, route}` | Moves a missorted parcel to that route, whose cage is picked as for a scan |
| Scanner | `POST /removals` `{barcode}` | Takes a parcel out of its open cage, so that it can be scanned afresh |
| Scanner | `POST /weights` `{barcode, grams}` | Corrects a parcel's weight, and leaves it in its cage. The reply is like a scan's, with `is_new_cage: false` |
| Scanner | `GET /parcels?barcode=…` | Shows a parcel's *view*, which says where it is and lists its returns |
| Scanner | `POST /returns` `{barcode, reason}` | Checks in a parcel whose cage has left, and replies with its view. The reason is `not_home`, `missed_truck`, `refused`, `bad_address` or `damaged` |
| Supervisor | `POST /releases` `{barcode}` | Lifts a parcel's hold, if it has one, and replies with its view |
| Supervisor | `GET /returns` | Lists the views of the parcels that are back, earliest first by their latest return, and then by barcode. It takes `?status=returned` or `held` |
| Supervisor | `PUT /routes/:code` `{max_grams, max_parcels, departure_time, time_zone}` | Adds or changes a route. `GET /routes` lists them |
| Supervisor | `GET /routes/:code/cages` | Lists cages with their totals and `left_at`, newest first. It takes `?status=open` or `sealed` |
| Supervisor | `GET /routes/:code/cages/:number` | Shows a cage and its parcels |
| Supervisor | `POST /routes/:code/cages/:number/seal` | Seals a cage, and replies with its manifest |
| Supervisor | `GET /routes/:code/cages/:number/manifest` | Shows a sealed cage's manifest. `manifest.csv` downloads it for a spreadsheet |
| Supervisor | `POST /scanners` `{name, password}` | Takes the supervisor's own password, and shows the scanner's `key`, once. `GET /scanners` lists them, and `DELETE /scanners/:id` ends a key |
| Supervisor | `POST /password` `{password, new_password}`, `POST /logout` | Changes their password, or ends their session |
| Admin | `POST /supervisors` `{name, password}` | Adds a supervisor. `GET /supervisors` lists them, and `DELETE /supervisors/:id` removes one, along with the scanners that they added |
| Anyone | `POST /login` `{name, password}` | Replies with a session's `token` |
| Anyone | `GET /healthz` | Says that the server is up. It doesn't check the database |

A list has up to 100 `items`. Pass its `next` as `?after=` for more.

A barcode is 1 to 200 ASCII letters, digits and punctuation marks. Scanners have to strip spaces and group separators, since a barcode that has one gets 400. A route's code is 1 to 32 letters, digits, hyphens and underscores. A weight is 1 to 1,000,000,000 grams, and a count cap is 1 to 2,000.

### Which cage a parcel goes in

Each route numbers its cages from 1. Its *current cage* is its highest-numbered one, if that's open. If it's sealed, the next scan or move to the route opens a new one.

Older open cages take no more parcels, but they stay open until they're sealed. Until then, their parcels can still be moved out, taken out, corrected or scanned again.

### Correcting a weight

A corrected weight is the parcel's for the rest of that trip. It shows in the parcel's view, counts toward its cage's totals and room, and goes with it in a move and onto the manifest. A second scan counts as a repeat only at that weight. Earlier returns keep the weights that they had.

A weight that would put the cage over its own cap gets `too_heavy`, so take that parcel out and scan it again, or make room. Once the cage is sealed or its truck is due, any weight but the one that the parcel has gets `sealed`.

### Departures

A cage leaves with its route's next departure, whoever sealed it. Its `left_at` is null until then. From then on the cage is a record of what went, and still shows the parcels that have come back.

Just after a departure, a look at a cage, its manifest or CSV, a route's cages or a parcel waits until that departure has been saved. That usually takes under half a second, and after 5 s it shows things as they're stored. `GET /routes` doesn't wait, so it can briefly show a `next_departure` that has just passed.

To send a truck early, give its route an earlier time. **If you then put the usual time back while it's still to come, a second truck leaves that day.**

### Parcels that come back

A parcel's view has a `status`, which is `caged` (its cage hasn't left), `left`, `returned` or `held`. In the last two the parcel is *back*, and its `grams`, `route` and `cage` are null. The view lists its `returns` oldest first. Each has a `reason`, a `returned_at`, and the `route`, `cage` and `grams` that the parcel left with.

A parcel that's back is scanned like a new one, unless it's held (NOTES.md says when it is). If it's then taken out, it's back again, and not held. A move, a removal or a correction doesn't find it while it's back. Checking it in again changes nothing, and gets its view if the reason is the same as last time.

### The CSV

A spreadsheet may take a code for a number, a date or a formula. To prevent that, the CSV may put a `'` before a barcode or a route's code, and does so for most that have a digit. It can put one inside a barcode too, so that `AB;@1` becomes `'AB;'@1`. The JSON manifest never adds one, so a program should read that.

A barcode's cell is exactly the barcode if it has only letters and digits, five or more digits in a row, and a letter other than `E` or `e`.

### Refusals

Every refusal has an `error`, which says why. The depot's own also have a `code`:

| Status | Code | What it means |
|-|-|-|
| 404 | `unknown_route`, `unknown_cage` | There's no such route or cage |
| 404 | `unknown_parcel` | The depot has no such parcel, or it isn't in a cage |
| 409 | `already_caged` | The parcel is already in an open cage, on another route or at another weight |
| 409 | `sealed` | The parcel's cage is sealed |
| 409 | `not_sealed` | The cage is still open, so it has no manifest |
| 409 | `not_left` | The parcel's cage hasn't left, so it can't be checked in |
| 409 | `already_returned` | The parcel was already checked in, for another reason |
| 409 | `held` | The parcel is held until a supervisor releases it |
| 422 | `too_heavy` | The parcel is over the route's weight cap, or its new weight would overfill its cage |

### Sending a request again

It's safe to send a request again if its reply is lost. The same scan or move gets the same cage, or `sealed` once that's sealed, and a second seal gets the same manifest.

A late retry could still undo somebody's move, removal, correction or check-in, or act on the parcel's next trip. To rule that out, send a key of your choosing in the `idempotency-key` header of each scan, move, removal, correction, check-in or release. A scanner that relies on `is_new_cage` must send one, since a repeat without it gets `false` even if the first request opened the cage.

An accepted request uses its key up for a day, and so does any of the depot's own refusals. To try a refused request afresh, send it under a new key. A 400, a 401 or a failure that saved nothing leaves the key unused.

A repeat is the same call with the same values, whatever their order, spacing or escapes. It changes nothing and gets the first answer, which says what happened then, and not where the parcel is now. Any other valid request under a used key gets 409 `key_reused`, and the key keeps its first answer.

If the parcel has been taken out, a repeat of an accepted scan, move or correction gets 409 `already_done`. That lasts until the parcel is scanned afresh, and then the repeat gets its first reply again.

A key counts only for the scanner or supervisor that sent it. **A handheld that's enrolled again is a new scanner, so it must drop its pending retries.**

### People and their scanners

**Removing a supervisor or an earlier admin stops every handheld that they added,** until it's given a new key. `GET /scanners` shows whose each is, in `added_by`.

For someone who leaves on good terms, add `?keep_scanners=true`, and their scanners work until each is deleted. The default is `false`, and any other value gets 400. Take care with the name, since a misspelled `keep_scanners` is ignored, and the handhelds stop.

A new password ends that person's sessions, but doesn't stop their scanners. If a password has leaked, look through `GET /scanners`, and delete any that shouldn't be there.

## Running it at a depot

Give the built server an empty database on Postgres 14 or later. It creates its tables, and any number of copies can share them. It reads these environment variables:

| Variable | What it sets |
|-|-|
| DATABASE_URL | The database, as in `postgres://depot@localhost/depot` |
| ADMIN_NAME, ADMIN_PASSWORD | The admin, who is added the first time that this name is seen |
| HOST, PORT | Where it listens. The defaults are 127.0.0.1 and 8080 |
| HOSTS | The names that a deployed server answers to |

Restarting under a working admin's name logs a warning that "no working admin has the admin's name". It's harmless, and that admin still works.

To replace an admin who has left or lost their password, start the server with a name that nobody has had. That admin can remove the earlier ones, who keep their access until then. Removing one also [stops the handhelds that they added](#people-and-their-scanners).

### What it takes for granted

**Nobody edits the tables by hand.** The database doesn't check such an edit against a cage's caps or totals. A cage that one overfills can't be sealed. Once its truck is due, that route's scans, moves, corrections, seals, check-ins and changes get 500 until the edit is undone.

**The servers' clocks are right.** One that jumps ahead seals cages and sends them off early, and they can't be reopened. Once it's put right, the trucks that it jumped over seal nothing. To repair that, give each route another departure time, and then its own again.

### Upgrading

Stop all of the old copies first, if they're either of these builds.

**A build without returns** would go on sending trucks off without noting that their cages had left. The new build's first start rewrites the table of parcels, which took 4 s for a million, and the old build won't start afterward.

**A build that tried refused requests afresh** would go on doing that. The idempotency keys that it used stay used up, though a repeat under one may get 409 `key_reused` in place of its first answer. It kept no refusals but those of corrections, so a retry of any other request that it refused counts as new.

## What's proved, and what's only tested

Stet's prover shows that a rule holds for every input, whereas a test tries only some. `stet prove --thorough` runs the proofs, and `stet test --thorough --scripts` runs the tests.

To handle a request, the server finds the parcel and its cages in the database, decides what to do with them, saves that, and replies. The proofs are mostly about the deciding. The finding, the saving and the replying are only tested.

### Proved

Every scan, move, removal, correction and seal keeps these rules, if the cages kept them before:
- No cage goes over its weight cap or its count cap, or has its caps changed.
- A sealed cage's parcels and manifest never change.
- A sealed cage has a manifest, whose totals are the sum of its parcels' weights and their count.
- No parcel ends up in two cages that haven't left. That's proved of the cages that the request works on, which are at most three, and the database checks the rest.
- A parcel only goes into the cage that was found to be its route's newest, or into a new one with the next number. That this number is unused is checked on every call.

Each of them also does its own job:
- A parcel that's scanned in or moved ends up in one cage, at its own weight, and no other parcel is lost or moved.
- A new cage is opened only if the current one can't take the parcel.
- A parcel that's free to be caged or moved is turned away only if neither the current cage nor an empty one could take it.
- A correction gives that parcel the new weight, and changes nothing else in its cage. One that's refused changes nothing there.
- A new weight for a parcel in a cage is refused just when the cage is sealed or would go over its weight cap. The weight that it already has is accepted.
- Any parcel can be taken out of an open cage, and any cage can be sealed.

The other proofs are about which steps the server takes, and in what order. They don't see what a step's SQL does, and they trust Postgres and Stet's server library.
- A scan puts a parcel in a cage only if it was found to be new, or to be back and not held. That begins its next trip.
- A check-in that succeeds records a return if the parcel was found to have left and not to be back yet, and not otherwise. The return has the reason that was sent, and holds the parcel just when NOTES.md says.
- Before the server changes what a cage holds or seals it, it asks for the lock on that cage's route, then reads the clock, and then checks whether the truck is due.
- A scan, a move, a parcel's removal, a correction, a seal or a change to a route never sends a truck off before its `next_departure`.
- A move always locks its two routes in the order of their codes, which keeps two moves from waiting for each other.
- Before a request locks a parcel to change it, the server has asked whether an idempotency key is used up, and been told that it isn't.
- Every call but `POST /login` and `GET /healthz` asks for a sign-in.
- Removing a person without `keep_scanners=true` succeeds only if the server has asked for their account to be deleted, and then their scanners.

### Checked as each change is saved

The server checks a cage's caps and totals again before it saves a change to them. That check is proved to accept just the cages that keep those two rules.

The database has checks of its own, which hold whoever writes to it, though they don't cover caps or totals. It refuses a write that would do any of these:
- Put a parcel in two cages that haven't left, or change a sealed cage's parcels.
- Reopen or delete a cage, or change its caps or the time when it left.
- Change or delete a manifest.
- Check in a parcel whose cage hasn't left, or cage one again that's held or hasn't been checked in.
- Delete a return, or change its reason or its time.

### Only tested

- **Finding things.** The server finds a route's newest cage, and a parcel's present trip, cage, status and returns.
- **Requests.** Each makes the change that was asked for, with the barcode, weight and route that were sent. A new cage gets its route's caps. A valid request is accepted, and a refused one leaves every parcel as it was and opens no cage.
- **Saving and showing.** Cages are loaded and saved correctly, and the locks make requests take turns. Releases, the list of returns and upgrades work. Replies, `is_new_cage` and the CSV show what was saved.
- **Repeats.** An acceptance or a refusal uses up its sender's key for a day. A repeat is recognized by its values, changes nothing, and gets the right answer.
- **Departures.** Each truck's time is worked out correctly, and the server sends it off then and no sooner, which seals its cages and sets their `left_at`. Nothing goes into or out of a cage once its truck is due. No refusal undoes or delays a departure, and a manifest waits for one.
- **Access.** A scanner, a supervisor and the admin can each make just their own calls, and any of them can be shut out. Removing a person ends just their scanners' keys, even one that's being made, and is never half done. No key or password is stored, logged or shown to anyone else.

The tests compare the server's replies with a plain model of a depot, one call at a time and in races. They also hold locks over a departure, write to the tables directly, and inject crashes and lost replies.

One script, test/shift.py, races two real copies of the server. It fills the largest cage, corrects weights in it, and sends its parcels back and out again. It also sends trucks off while requests are being refused. That scans and departures keep their speed was measured by hand, with 1,500,000 past trips.
