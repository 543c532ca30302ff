# Notes

## Open questions about the spec
1. **Does a full cage seal itself?** The summary says that the service "seals full cages", but the text names only a supervisor and the departure time. Here a full cage stays open until one of those seals it, so that a missorted parcel can still come out.
2. **May a parcel come back?** A parcel that left in a sealed cage may return undelivered. It can't leave that cage or be in a second one, so its barcode is refused for good, and it needs a new label.
3. **What is the departure time?** Here each route has one, which is the same local time every day. When it comes, all of the route's open cages are sealed.
6. **What if a truck is brought forward to a time that has just passed?** Here its cages stay open until tomorrow, unless a supervisor seals them. The alternative is to seal them at once, which would be wrong when the new time is meant for tomorrow.
7. **Should a retry say where the parcel is now?** Here one with the same `idempotency-key` gets the first reply, even if that cage has since been sealed or the parcel moved. One without a key is told how things stand, but gets `is_new_cage: false` even if the first opened the cage.
8. **Will anyone edit the tables by hand?** If so, the database should check caps and totals too, which would slow every scan. Here a cage that an edit overfills can't be sealed. Once its truck is due, that route's scans, moves, seals and changes get 500 until the edit is undone.
9. **Can the servers' clocks be trusted?** Here they are. One that jumps ahead seals cages early, and once it's put right, the trucks that it jumped over seal nothing. To mend that, give each route another departure time, and then its own again.
10. **Do labels have GS1 group separators or spaces?** Here those are refused, so scanners have to strip them. If they were kept, one label could pass for two parcels on scanners that differ.

## Rules that must always hold
1. A parcel is never in two cages at once.
2. No parcel is ever added to or removed from a sealed cage, and its manifest never changes.
3. A cage never holds more grams or more parcels than its caps.
4. A manifest's totals are the sum of the weights and the count of the parcels in its cage.
5. A parcel that was accepted is in the cage that the sorter was told, at the weight that was scanned, until somebody moves it or takes it out.
6. A cage is opened only when the route has no current cage, or the parcel would put that one over a cap.
7. Nobody gets in without signing in, and a scanner can't seal a cage or change a route.
8. Once a route's truck is due, no parcel goes into or out of the cages that were open then, however late they're sealed. A request that has to wait for others counts from when its turn comes.
9. A scanner's key is shown once. No key or password is stored or logged as it was typed, or shown to anyone else.
10. Whoever runs the server can shut out anyone who was let in, even an admin.
11. No parcel is ever put into a cage once its route has opened a later one.
12. Once a removal without `keep_scanners=true` has been answered, no key that this person made works, even one that they were making at that moment.

## Other rules
- A cage keeps the caps that it was opened with. A route's new caps are for the cages that it opens afterward.
- A route's new departure time applies to the cages that are already open. If that time has passed today, they wait for tomorrow.
- A cage that's sealed by its departure shows that time on its manifest, even if the service was down then.
- If the clocks show the departure time twice, the truck leaves at the first. If they skip it, it leaves as much later as they jumped.
- A cage whose parcels have all been moved out stays open, and is sealed like any other, with an empty manifest.
- An admin can remove any earlier admin, but not themselves or a later one.
- Barcodes and route codes are compared exactly, so upper and lower case differ.
- A move to the route that a parcel is already on leaves it in its cage.
- Routes, cages and manifests are never deleted.
- The CSV ends with a row whose barcode is "Cage total".
