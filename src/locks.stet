// The locks that make changes take turns. Lock a parcel before any route, so that no two requests
// wait for each other.
import server/db { Tx }
import server/row
import ./access
import ./refusals
import ./routes { Route }
import ./trips { Barcode, Trip }

// ## Parcels

// Makes requests about one parcel take turns, even if it has no row yet. Returns its latest trip.
pub fn lock_parcel(edit tx: Tx, barcode: Barcode) -> Trip? {
  tx.execute("select pg_advisory_xact_lock(hashtextextended(current_schema() || {barcode}, 0))")
  trips.latest(edit tx, barcode)
}

// Like `lock_parcel`, for a parcel that has to be in a cage.
pub fn lock_in_cage(edit tx: Tx, barcode: Barcode) -> Trip {
  trip = lock_parcel(edit tx, barcode) else fail refusals.error_for(:unknown_parcel)
  if trip.is_back() { fail refusals.error_for(:unknown_parcel) }
  trip
}

// Like `lock_parcel`, for a parcel that has to have had a trip, and a caller that goes by its
// status. A departure changes `caged` to `left` without the parcel's lock, so this locks a caged
// parcel's route too.
pub fn lock_known(edit tx: Tx, barcode: Barcode) -> Trip {
  trip = lock_parcel(edit tx, barcode) else fail refusals.error_for(:unknown_parcel)
  if trip.status is not :caged { return trip }
  _ = lock_route(edit tx, trip.route.value)

  // Read it again, since its truck may have left while this waited for the route.
  row.required(trips.latest(edit tx, barcode))
}

// ## Routes

// A change has found that this route's truck is due, and has to start again once it has gone.
pub data TruckDue { code: Text }

// Makes changes to the route's cages take turns, so that the cage which one of them finds to be
// current still is when it commits. It fails with `TruckDue` if the truck is, so no parcel goes in
// or out after the departure time, however late the job is.
pub fn lock_route(edit tx: Tx, code: Str) -> Route {
  claim if succeeds { is_locked_and_not_due(code) }

  locked = lock_route_row(edit tx, code)
  require_not_due(locked, Clock.now())
}

// Like `lock_route` for the route that a parcel is on and the one that it's sent to, and returns
// `to`. It takes them in the order of their codes, so that requests in opposite directions don't
// wait for each other.
pub fn lock_both_routes(edit tx: Tx, from: Str, to: Str) -> Route {
  claim if succeeds { is_locked_and_not_due(from) and is_locked_and_not_due(to) }
  claim before lock_route_row(_, _) { not routes.is_due called }
  claim before lock_route_row(_, code) {
    every lock_route_row(_, earlier) returned _ { earlier < code }
  }

  if from == to { return lock_route(edit tx, to) }
  first = lock_route_row(edit tx, if from < to { from } else { to })
  second = lock_route_row(edit tx, if from < to { to } else { from })
  (source, destination) = if from < to { (first, second) } else { (second, first) }

  // The first route's truck may have left while this waited for the second lock. The source comes
  // first, or refusals for an unknown destination could keep the job from its truck.
  now = Clock.now()
  _ = require_not_due(source, now)
  require_not_due(destination, now)
}

fn require_not_due(locked: Route?, now: Moment) -> Route {
  route = locked else fail refusals.error_for(:unknown_route)
  if routes.is_due(route, now) { fail TruckDue { code: route.code.value } }
  route
}

spec fn is_locked_and_not_due(code: Str) -> Bool {
  any lock_route_row(_, wanted) returned some(route) {
    wanted == code and any routes.is_due(judged, now) returned false {
      judged == route and now < route.next_departure
    }
  }
}

// Just takes the lock, for a caller that sends the truck off itself if it's due.
pub fn lock_route_row(edit tx: Tx, code: Str) -> Route? {
  tx.find_for_update<Route>(access.routes(), code)
}
