# Reviews

## 2027-01-07, at 02c716c
I ran two built copies on one database, and tried:
- corrections at and over a cap, in sealed cages, on a second trip, and 300 racing for the last 100 g in a cage of 2,000 parcels with the longest barcodes;
- repeats under keys, from another scanner, after a new login or password, and after refusals and removals;
- odd barcodes through to the CSV, and odd numbers, times, zones, ids and paging;
- strangers, scanners on supervisors' calls, and removing a supervisor and an admin;
- departures of up to 2,000 cages, under load, and while both copies were down;
- about 31,000 keyed calls from 12 clients, through 24 departures and 6 kills, and then 21,000 of them again.

No cage went over a cap, no parcel was in two cages that hadn't left, the manifests added up, and the 21,000 repeats changed nothing.

### Bugs, worst first
**1. Refused requests hold up a departure, and a parcel that has left shows as `caged`.**
- Input: give a route a count cap of 1, scan 50 parcels at 5 g, and set its departure a second ahead. From that time on, two clients each keep correcting one of those parcels to 6 g, sending again as soon as they're answered. Send the route no other change.
- Right: the corrections get 409 `sealed`, the cages have manifests, and the parcel is `left`. SPEC.md has the departure time seal a cage, and README.md says that this usually takes under half a second. With no requests it took 0.3 s.
- Seen: all 3,421 corrections got `sealed`, but after 30 s there was still no manifest. `GET /parcels` then waited and gave 200 with `status: "caged"`.
- The delay varies, so try it several times. With 50 cages and 1 to 12 such clients, it ran from 0.6 s to over 30 s. Scans that get `sealed` do it too: 21 s with 5 cages and 4 clients.
- With 2,000 cages, which leave in 0.7 s when undisturbed, 12 clients held it up until I stopped them after 70 s. Four that each paused for a second between calls held it for over 30 s, and cage 1 showed `is_sealed: false` and `left_at: null`. One accepted scan to the route ended it. Twelve clients at that pace didn't delay 20 cages.

**2. A repeated correction undoes a later one, if its key was used for two refused corrections.**
- Input: with a cap of 10,000 g, scan KA at 2,000 g and KB at 3,000 g. Under the key `k1`, correct KA to 8,000 g, and then to 7,500 g. Both get 422 `too_heavy`. With no key, correct KB to 1,000 g and KA to 2,600 g. Repeat the first correction, to 8,000 g under `k1`.
- Right: it's refused, and KA stays at 2,600 g. That's rule 17 in NOTES.md, and README.md says that a refused correction "gets the same refusal until it's sent under a new key".
- Seen: 200, and KA weighs 8,000 g. It takes a scanner that reuses a key after a refusal, but that scanner is never told `key_reused`, as it would be after an accepted call.

**3. Just after a departure, a manifest is refused because its cage "is still open".**
- Input: scan one parcel, set its route's departure about a second ahead, and ask for cage 1's `manifest.csv` 20 ms after that time. Nothing else is going on.
- Right: the manifest, since the departure time seals the cage (SPEC.md). A look at the cage itself waits for that, and a correction already gets `sealed`.
- Seen: 409 `not_sealed` in 10 tries of 10, for 0.1 to 0.5 s. The JSON manifest does the same, as it does on a restart just after a missed departure. So a download that's scheduled for the departure time is likely to fail. Asking again works.

### For the owner to decide
I saw each of these. They may be deliberate, but could hurt a user.
1. **Should a refused request stay refused under its key?** README.md says that it's tried afresh, except for a correction. So if its reply was lost, a late retry acts on whatever has happened since:
   - A removal got 404, and the parcel was then scanned. The retry took it off the record, though it would still be in the cage.
   - A check-in got `not_left`, and the truck then left. The retry recorded a `not_home`, which can't be deleted and counts toward a hold.
   - A scan at 2,000 g got `already_caged`, and the parcel was then corrected to 2,650 g and taken out. The retry caged it at 2,000 g. Rule 17 could be read as forbidding that.
2. **What should a repeat get once the parcel has been taken out and scanned afresh?** README.md says `already_done` for one that "has been taken out". It gets that only until the new scan, and then its first reply again, as a test expects for a correction. I was told the old route, 2,000 g and `is_new_cage: true` for a parcel that was on another route at 9,000 g. Nothing changes, but a sorter who obeys it uses the wrong cage.
3. **Should a refused true weight leave a trace?** This is the open question in NOTES.md. After `too_heavy` the cage keeps the misread weight, so it can leave overweight with a manifest that's within its cap. After `sealed` the parcel can't be taken out either, even with the cage still at the depot.

### Also noticed
- Each restart with the same ADMIN_NAME logs "WARNING: no working admin has the admin's name", though that admin still works.
- The CSV can put a `'` inside a barcode as well as before it, which README.md doesn't say. `AB;@1` becomes `'AB;'@1`.

## 2027-01-07, a second review, at baa44b1
The code is as it was for the review above, so its three bugs stand. I looked elsewhere, and tried:
- upgrades from the builds before returns and before corrections, with keys that were used beforehand, two copies starting at once, and an old copy still serving;
- a backup and its restore, and two depots in one database;
- the database being out of reach over a departure, and about 12,000 keyed calls while its connections were cut at random, which gave about 1,100 failures to retry;
- a copy that freezes, a route whose lock is held, and a cage that was overfilled by hand;
- removing a scanner or a supervisor, and changing a password, while up to 12 clients kept using that key or session;
- odd names, passwords and keys, new admins with a used name or a short password, and paging the routes, scanners, supervisors and returns one item at a time;
- 318 odd barcodes through three trips each, with moves and corrections, on routes such as `NULL`, `007` and `-`;
- 1,000 routes leaving at once (1.6 s), 20,000 cages on one route (9 s), and 100 of the largest cages (1.2 s);
- 1,920 departures around clock changes in 12 zones, against Python's. They differed only for Havana in March 2027, where the program's newer zone data has no change.

After the cut connections, each parcel was where its sorter was last told, at that weight, and each new cage was announced once. I didn't try a clock that jumps.

### Bug
I found one, which is a second way to the harm in bug 2 above. It needs no key to be used for two corrections.

**A refused correction that's sent again with its JSON laid out differently undoes a later correction.**
- Input: with a cap of 10,000 g, scan KA at 2,000 g and KB at 3,000 g. Send `{"barcode":"KA","grams":8000}` to `POST /weights` under the key `k1`, which gets 422 `too_heavy`. With no key, correct KB to 1,000 g and KA to 2,600 g. Then send `{"grams":8000,"barcode":"KA"}` under `k1`, from the same scanner.
- Right: it's refused, and KA stays at 2,600 g. It's the same correction under the same key, so the ticket's second "Must hold" and rule 17 apply. README.md says that it "gets the same refusal until it's sent under a new key".
- Seen: 200, and KA weighs 8,000 g. Adding spaces to the first body does the same. A scanner could do this by writing its JSON afresh for a retry, from a map that has no fixed order.
- The very same bytes do get the 422 again. After an accepted correction, the reordered body gets 409 `key_reused` and changes nothing, though README.md promises the first reply and doesn't list that code.

### For the owner to decide
I saw each of these. They may be deliberate, but could hurt a user.
1. **Should a retry be recognized once its handheld has been given a new key?** An `idempotency-key` counts only for the scanner key that sent it, which README.md doesn't say. A handheld corrected a parcel to 2,500 g under `c1`, and another corrected it to 3,000 g. I removed the first one's supervisor, and gave it a new key as README.md says to. Its retry under `c1` put the parcel back to 2,500 g. A retried removal likewise took out a parcel that had been scanned afresh. Rules 15 and 17 make no exception for this.
2. **Should a parcel that's back be able to be held afterward?** I checked one in as `not_home`, and then as `damaged`, as if a sorter had pressed the wrong reason or seen the damage later. That got `already_returned`, even for the admin, and the next scan caged it. So the service has no way to keep it from going out.
3. **Should putting a route's usual time back send a second truck that day?** I brought a truck forward, let it leave, and put the usual time back before that had come. At the usual time the next cage left too, so its parcel showed as `left` and couldn't be moved. Each such parcel has to be checked in as `missed_truck`. NOTES.md says that a route has one departure a day, but the tickets' cases send several in just this way.
4. **Should a new password stop the scanners that were added with the old one?** It doesn't. So someone who learns a password and adds a scanner can still take parcels out after it's changed, until that scanner is found and deleted.
5. **Should the list of supervisors say who added each one?** As NOTES.md says, those that a removed admin added stay. One of them still logged in and added a scanner. `GET /supervisors` has only ids and names, so the new admin can't tell which accounts those are, or who else is an admin.

### Also noticed
- A misspelled `?keep_scanner=true` is ignored, so the removal gets 204 and that person's handhelds stop for good. An unknown field in a body gets 400.
- One stuck route can hold up the rest. With its row locked from outside and 20 scans waiting for it, a scan to another route waited 10 s, until the lock was freed. A copy that froze with 8 scans under way held their route for 18 to 24 s on the other copy.
- `GET /healthz` gives 200 while the database is out of reach and scans get 503.
- README.md's warnings about a hand edit and about an old copy are true. The first gave that route 500s until it was undone. The second left a parcel `caged` after its truck had gone.
