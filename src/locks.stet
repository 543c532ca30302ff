// The locks that make changes take turns.
import server/db { Tx }
import ./access
import ./refusals
import ./routes { Route }

// A change has found that this route's truck is due, and has to start again once it has gone.
pub data TruckDue { code: Text }

// Makes changes to the route's cages take turns, so that the cage which one of them finds to be
// current still is when it commits. It fails with `TruckDue` if the truck is, so no parcel goes in
// or out after the departure time, however late the job is.
pub fn lock_route(edit tx: Tx, code: Str) -> Route {
  claim if succeeds { is_locked_and_not_due(code) }

  locked = lock_route_row(edit tx, code)
  require_not_due(locked, Clock.now())
}

// Like `lock_route` for the route that a parcel is on and the one that it's sent to, and returns
// `to`. It takes them in the order of their codes, so that requests in opposite directions don't
// wait for each other.
pub fn lock_both_routes(edit tx: Tx, from: Str, to: Str) -> Route {
  claim if succeeds { is_locked_and_not_due(from) and is_locked_and_not_due(to) }
  claim before lock_route_row(_, _) { not routes.is_due called }
  claim before lock_route_row(_, code) {
    every lock_route_row(_, earlier) returned _ { earlier < code }
  }

  if from == to { return lock_route(edit tx, to) }
  first = lock_route_row(edit tx, if from < to { from } else { to })
  second = lock_route_row(edit tx, if from < to { to } else { from })
  (source, destination) = if from < to { (first, second) } else { (second, first) }

  // The first route's truck may have left while this waited for the second lock. The source comes
  // first, or refusals for an unknown destination could keep the job from its truck.
  now = Clock.now()
  _ = require_not_due(source, now)
  require_not_due(destination, now)
}

fn require_not_due(locked: Route?, now: Moment) -> Route {
  route = locked else fail refusals.error_for(:unknown_route)
  if routes.is_due(route, now) { fail TruckDue { code: route.code.value } }
  route
}

spec fn is_locked_and_not_due(code: Str) -> Bool {
  any lock_route_row(_, wanted) returned some(route) {
    wanted == code and any routes.is_due(judged, now) returned false {
      judged == route and now < route.next_departure
    }
  }
}

// Just takes the lock, for a caller that sends the truck off itself if it's due.
pub fn lock_route_row(edit tx: Tx, code: Str) -> Route? {
  tx.find_for_update<Route>(access.routes(), code)
}
