# Notes

## Rules that must always hold
1. A parcel is never in two cages that haven't left. After leaving, it gets into another only by being checked in, once for each trip, and if it's held, only once a supervisor releases it.
2. No parcel is ever added to or removed from a sealed cage, and its manifest and CSV never change, whatever becomes of those parcels.
3. A cage never holds more grams or more parcels than its caps.
4. A manifest's totals are the sum of the weights and the count of the parcels in its cage.
5. A parcel that was accepted is in the cage that the sorter was told, until somebody moves it, takes it out or checks it in. It has the weight that was scanned or last corrected, and a correction changes nothing but that weight, on its present trip.
6. A parcel only goes into its route's current cage or a new one, and never an earlier one. A cage is opened only when the route has no current cage, or the parcel would put that one over a cap.
7. Once a route's truck is due, no parcel goes into or out of the cages that were open then, or changes its weight there, however late they're sealed. A request that has to wait for others counts from when its turn comes.
8. A cage leaves once, sealed, with a departure of its route, and its `left_at` is that departure's time from then on.
9. A refused request leaves every parcel as it was, opens no cage, and neither undoes a departure nor keeps it from being saved.
10. While its idempotency key lasts, a scan, move, removal, correction, check-in or release that was accepted or refused changes nothing when it's repeated, whatever has happened since.
11. Nobody gets in without signing in, and a scanner can't seal a cage, change a route, release a parcel or list the returns.
12. A scanner's key is shown once. No key or password is stored or logged as it was typed, or shown to anyone else.
13. Whoever runs the server can shut out anyone who was let in, even an admin. Once a person's removal without `keep_scanners=true` has been answered, no key that they made works, even one that they were making at that moment.

## Other rules
Cages:
- A full cage doesn't seal itself, and nor does one that has been emptied. Each stays open until a supervisor or its departure seals it, and an empty one gets an empty manifest.
- A cage keeps the caps that it was opened with. A route's new caps are for the cages that it opens afterward.
- Routes, cages, manifests and returns are never deleted, and a return can't be corrected.
- The CSV ends with a row whose barcode is "Cage total".

Parcels:
- Barcodes and route codes are compared exactly, so upper and lower case differ.
- A move to the route that a parcel is already on leaves it in its cage.
- A correction to the weight that a parcel already has changes nothing, so it gets 200 even if its cage is sealed or has left.
- A return holds its parcel if the reason is `refused`, `bad_address` or `damaged`, or if it's that parcel's third or later `not_home`. A release doesn't reset the count, and a `missed_truck` never holds.
- A scan to a route that doesn't exist gets `unknown_route`, even if the parcel is held.

Departures:
- A route's departure time is a local time in its zone, and each departure seals all of the route's open cages.
- A route's new departure time applies to the cages that are already open. If that time has passed today, they wait for tomorrow.
- A cage that's sealed by its departure shows that time on its manifest, even if the service was down then.
- If the clocks show the departure time twice, the truck leaves at the first. If they skip it, it leaves as much later as they jumped.
- A cage that a supervisor sealed before `left_at` was added leaves with its route's first departure after that upgrade, however old the cage is. Its parcels can't be checked in until then.

Idempotency keys:
- A request with a bad body gets 400 even under a used key, which keeps its first answer.
- A supervisor's keys are shared by all of their calls that take one. So a key that a refused release has used up gets `key_reused` on a route's change too, and the other way round.

People:
- An admin can remove any earlier admin, but not themselves or a later one. The supervisors whom a removed admin added stay, and so do their scanners.
