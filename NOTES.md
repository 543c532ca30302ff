# Notes

## Open questions about the spec
None.

## Rules that must always hold
1. A parcel is never in two cages that haven't left, and gets into another after leaving only by being checked in, once for each trip.
2. No parcel is ever added to or removed from a sealed cage, and its manifest and CSV never change, whatever becomes of those parcels.
3. A cage never holds more grams or more parcels than its caps.
4. A manifest's totals are the sum of the weights and the count of the parcels in its cage.
5. A parcel that was accepted is in the cage that the sorter was told, at the weight that was scanned or last corrected, until somebody moves it, takes it out or checks it in.
6. A cage is opened only when the route has no current cage, or the parcel would put that one over a cap.
7. Nobody gets in without signing in, and a scanner can't seal a cage, change a route, release a parcel or list the returns.
8. Once a route's truck is due, no parcel goes into or out of the cages that were open then, or changes its weight there, however late they're sealed. A request that has to wait for others counts from when its turn comes.
9. A scanner's key is shown once. No key or password is stored or logged as it was typed, or shown to anyone else.
10. Whoever runs the server can shut out anyone who was let in, even an admin.
11. No parcel is ever put into a cage once its route has opened a later one.
12. Once a removal without `keep_scanners=true` has been answered, no key that this person made works, even one that they were making at that moment.
13. A held parcel goes into no cage until a supervisor releases it.
14. A cage leaves once, sealed, with a departure of its route, and its `left_at` is that departure's time from then on.
15. While its key lasts, a scan, move, removal, correction, check-in or release that was accepted or refused changes nothing when it's repeated, whatever has happened since.
16. A correction changes only that parcel's weight, on its present trip.
17. A refused request leaves every parcel as it was, and opens no cage.
18. No refused request undoes a departure or keeps it from being saved.

## Other rules
- A full cage doesn't seal itself. It stays open until a supervisor or its departure seals it.
- A return holds its parcel if the reason is `refused`, `bad_address` or `damaged`, or if it's that parcel's third or later `not_home`. A release doesn't reset the count, and a `missed_truck` never holds.
- A cage that a supervisor sealed before `left_at` was added leaves with its route's first departure after that upgrade, however old the cage is. Its parcels can't be checked in until then.
- A scan to a route that doesn't exist gets `unknown_route`, even if the parcel is held.
- A return can't be corrected or deleted.
- A route has one departure a day, at the same local time, and it seals all of the route's open cages.
- A correction to the weight that a parcel already has changes nothing, so it gets 200 even if its cage is sealed or has left.
- A request with a bad body gets 400 even under a used key, which keeps its first answer.
- A supervisor's keys are shared by all of their calls that take one. So a key that a refused release has used up gets `key_reused` on a route's change too, and the other way round.
- A cage keeps the caps that it was opened with, and a correction is judged by those. A route's new caps are for the cages that it opens afterward.
- A route's new departure time applies to the cages that are already open. If that time has passed today, they wait for tomorrow.
- A cage that's sealed by its departure shows that time on its manifest, even if the service was down then.
- If the clocks show the departure time twice, the truck leaves at the first. If they skip it, it leaves as much later as they jumped.
- A cage whose parcels have all been moved out stays open, and is sealed like any other, with an empty manifest.
- An admin can remove any earlier admin, but not themselves or a later one. The supervisors whom a removed admin added stay, and so do their scanners.
- Barcodes and route codes are compared exactly, so upper and lower case differ.
- A move to the route that a parcel is already on leaves it in its cage.
- Routes, cages and manifests are never deleted.
- The CSV ends with a row whose barcode is "Cage total".
