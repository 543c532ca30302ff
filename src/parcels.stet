// What a sorter does with a parcel. A barcode may have any punctuation, so it's never in a path.
import json { Json }
import server/db { Tx }
import server/http
import server/row
import server/row_ids { Id }
import server/verbs { Verbs }
import ./access { Parcels, Routes, Sorter }
import ./cages { Grams, Parcel }
import ./departures
import ./depot { CageId, Chosen }
import ./locks
import ./refusals
import ./retries
import ./routes { RouteCode }
import ./trips { Barcode, Trip, View }

pub fn add_routes(edit router: http.Router<Text>) {
  router.with(access.for_sorters, group => {
    group.read("GET /parcels", find_parcel)
    retries.add_change(edit group, "POST /scans", scan)
    retries.add_change(edit group, "POST /moves", move)
    retries.add_change(edit group, "POST /removals", take_out)
    retries.add_change(edit group, "POST /weights", correct)
  })
}

// `depot.update` refuses to change a sealed cage. This is for a request that doesn't get that far.
fn refuse_if_sealed(edit tx: Tx, trip: Trip) {
  is_sealed = row.required(tx.one<Bool>("""
    select is_sealed from {access.cages()}
    where route = {trip.route} and number = {trip.cage}
    """))

  if is_sealed { fail refusals.error_for(:sealed) }
}

// Returns the route's newest cage, and its first unused number. Older cages have gone to the dock,
// so they're never filled, even if the newest is sealed. The route has to be locked.
fn cages_to_fill(edit tx: Tx, route: RouteCode) -> Chosen {
  newest = row.required(
    tx.one<Int>("select coalesce(max(number), 0) from {access.cages()} where route = {route}")
  )

  Chosen {
    current: if newest > 0 { CageId { route, number: newest } } else { none },
    next: CageId { route, number: newest + 1 },
  }
}

data Wanted is http.Query { barcode: Barcode }

fn find_parcel(_: Sorter, wanted: Wanted) -> View {
  departures.snapshot_after_due_trucks(
    trips.route_of(wanted.barcode),
    tx => trips.view_of(edit tx, wanted.barcode),
  )
}

// A sorter's answer. `is_new_cage` tells them to fetch an empty one.
data Directions {
  trip: Id<Parcels>?,
  barcode: Id<Parcels>,
  grams: Grams,
  route: Id<Routes>,
  cage: Int,
  is_new_cage: Bool,
}

// The trip isn't shown. It's there so that a repeat can tell if the parcel has been taken out.
Directions is Json { skip trip }
Directions is row_ids.Searchable

fn directions_to(trip: Trip, is_new_cage: Bool) -> Directions {
  Trip { id, barcode, grams, route, cage, .. } = trip
  Directions { trip: id, barcode, grams, route, cage, is_new_cage }
}

// Reads the trip back after a change, so that the sorter is told what was saved.
fn directions_as_saved(edit tx: Tx, barcode: Barcode, is_new_cage: Bool) -> Directions {
  directions_to(row.required(trips.latest(edit tx, barcode)), is_new_cage)
}

data Scan is Json { barcode: Barcode, grams: Grams, route: RouteCode }

fn scan(_: Sorter, edit tx: Tx, new: Scan) -> Directions {
  // A scan never cages a parcel that's held, or one that left and hasn't been checked in.
  claim before cages.LoadedCages.place(_, barcode, parcel, _) {
    any locks.lock_parcel(_, locked) returned found {
      locked == barcode and may_begin(found, parcel.trip)
    }
  }

  latest = locks.lock_parcel(edit tx, new.barcode)
  if latest is some(trip) and not trip.is_back() {
    answer_second_scan(edit tx, trip, new)
  } else {
    begin_trip(edit tx, latest, new)
  }
}

// Answers a scan of a parcel that's already in a cage, and changes nothing.
fn answer_second_scan(edit tx: Tx, trip: Trip, new: Scan) -> Directions {
  // Nothing moves, but the parcel's own truck may have left.
  _ = locks.lock_both_routes(edit tx, from: trip.route.value, to: new.route)
  refuse_if_sealed(edit tx, trip)

  // Sorters scan twice, and scanners send again when a reply is lost.
  is_repeat = trip.route.value == new.route and trip.grams == new.grams
  if not is_repeat { fail refusals.error_for(:already_caged) }
  directions_to(trip, is_new_cage: false)
}

// Cages a parcel that's new, or is back from its `latest` trip.
fn begin_trip(edit tx: Tx, latest: Trip?, new: Scan) -> Directions {
  route = locks.lock_route(edit tx, new.route)
  if latest?.status == :held { fail refusals.error_for(:held) }

  parcel = Parcel { grams: new.grams, trip: (latest?.number else 0) + 1 }
  placed = depot.update(edit tx, cages_to_fill(edit tx, new.route), loaded => {
    loaded.place(new.barcode, parcel, route.caps())
  })

  directions_as_saved(edit tx, new.barcode, placed is :in_new_cage)
}

spec fn may_begin(latest: Trip?, number: Int) -> Bool {
  trip = latest else return number == 1
  trip.status is :returned and number == trip.number + 1
}

data Move is Json { barcode: Barcode, route: RouteCode }

// Sends a missorted parcel to the right route. If it's there already, it stays in its cage.
fn move(_: Sorter, edit tx: Tx, wanted: Move) -> Directions {
  from = locks.lock_in_cage(edit tx, wanted.barcode)
  route = locks.lock_both_routes(edit tx, from: from.route.value, to: wanted.route)
  if from.route.value == wanted.route {
    refuse_if_sealed(edit tx, from)
    return directions_to(from, is_new_cage: false)
  }

  chosen = Chosen { ..cages_to_fill(edit tx, wanted.route), named: from.cage_id() }
  placed = depot.update(edit tx, chosen, loaded => loaded.move(wanted.barcode, route.caps()))
  directions_as_saved(edit tx, wanted.barcode, placed is :in_new_cage)
}

data Removal is Json { barcode: Barcode }

// Forgets this trip, so that the parcel can be scanned afresh, as when its true weight won't fit.
fn take_out(_: Sorter, edit tx: Tx, wanted: Removal) {
  from = locks.lock_in_cage(edit tx, wanted.barcode)
  _ = locks.lock_route(edit tx, from.route.value)
  _ = depot.update(
    edit tx,
    Chosen { named: from.cage_id() },
    loaded => loaded.named.take_out(wanted.barcode),
  )
}

data Correction is Json { barcode: Barcode, grams: Grams }

// Puts a misread weight right, and leaves the parcel in its cage.
fn correct(_: Sorter, edit tx: Tx, wanted: Correction) -> Directions {
  trip = locks.lock_in_cage(edit tx, wanted.barcode)
  _ = locks.lock_route(edit tx, trip.route.value)
  depot.update(edit tx, Chosen { named: trip.cage_id() }, loaded => {
    loaded.named.reweigh(wanted.barcode, wanted.grams)
  })

  directions_as_saved(edit tx, wanted.barcode, is_new_cage: false)
}
