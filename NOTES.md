# Notes

## Open questions about the spec
None.

## Rules that must always hold
1. A parcel is never in two cages at once.
2. No parcel is ever added to or removed from a sealed cage, and its manifest never changes.
3. A cage never holds more grams or more parcels than its caps.
4. A manifest's totals are the sum of the weights and the count of the parcels in its cage.
5. A parcel that was accepted is in the cage that the sorter was told, at the weight that was scanned, until somebody moves it or takes it out.
6. A cage is opened only when the route has no current cage, or the parcel would put that one over a cap.
7. Nobody gets in without signing in, and a scanner can't seal a cage or change a route.
8. Once a route's truck is due, no parcel goes into or out of the cages that were open then, however late they're sealed. A request that has to wait for others counts from when its turn comes.
9. A scanner's key is shown once. No key or password is stored or logged as it was typed, or shown to anyone else.
10. Whoever runs the server can shut out anyone who was let in, even an admin.
11. No parcel is ever put into a cage once its route has opened a later one.
12. Once a removal without `keep_scanners=true` has been answered, no key that this person made works, even one that they were making at that moment.

## Other rules
- A full cage doesn't seal itself. It stays open until a supervisor or its departure seals it.
- A parcel that left in a sealed cage is refused if it comes back, so it needs a new label.
- A route has one departure a day, at the same local time, and it seals all of the route's open cages.
- A cage keeps the caps that it was opened with. A route's new caps are for the cages that it opens afterward.
- A route's new departure time applies to the cages that are already open. If that time has passed today, they wait for tomorrow.
- A cage that's sealed by its departure shows that time on its manifest, even if the service was down then.
- If the clocks show the departure time twice, the truck leaves at the first. If they skip it, it leaves as much later as they jumped.
- A cage whose parcels have all been moved out stays open, and is sealed like any other, with an empty manifest.
- An admin can remove any earlier admin, but not themselves or a later one. The supervisors whom a removed admin added stay, and so do their scanners.
- Barcodes and route codes are compared exactly, so upper and lower case differ.
- A move to the route that a parcel is already on leaves it in its cage.
- Routes, cages and manifests are never deleted.
- The CSV ends with a row whose barcode is "Cage total".
