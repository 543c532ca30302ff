// Sending a route's truck off. `send_off_if_due` does the work, for whoever finds the truck due
// first. That's usually the background job, but it may be a request that changes something.
import error
import sql
import tasks
import server/db { Tx }
import server/jobs_sql
import server/marks
import server/row
import ./access { Routes }
import ./depot { CageId, Chosen }
import ./locks { TruckDue }
import ./routes { Route }
import ./schedule

// ## The job

pub fn run_job() {
  jobs_sql.times(access.routes_for_job(), "next_departure", key: "code").when_due(depart_for_job)
}

fn depart_for_job(_: Text, edit tx: Tx, code: Str) {
  route = row.required(locks.lock_route_row(edit tx, code))

  // This server's clock may be behind the one that found the truck to be due.
  _ = send_off_if_due(edit tx, route, max(Clock.now(), route.next_departure))
}

// ## Requests that come before the job

// Runs a transaction that locks routes. Whenever that finds a truck due, this sends the truck off
// and runs it again. The departure has a transaction of its own, so a refusal can't roll it back.
pub inline fn after_due_trucks<R: Owned>(change: fn() -> R fails TruckDue | error.Error) -> R {
  loop {
    return change() catch TruckDue(due) {
      db.beside_the_request(() => db.transaction(tx => depart_for_request(edit tx, due.code)))
      continue
    }
  }
}

// Unlike the job, this goes by the clock alone. The truck may have gone since the request saw it.
fn depart_for_request(edit tx: Tx, code: Str) {
  claim before send_off_if_due(_, _, now) { is_from_clock(now) }

  route = row.required(locks.lock_route_row(edit tx, code))
  _ = send_off_if_due(edit tx, route, Clock.now())
}

// Like `db.snapshot`, for a read that a departure of the `shown` routes would change. A read can't
// send a truck off, so if one is due, this first waits for the job to.
pub fn snapshot_after_due_trucks<R>(shown: sql.Rows<Routes>, look: marks.Snapshot<Tx, R>) -> R {
  wait_for_trucks(shown)
  db.snapshot(look)
}

// This gives up after 5 s, so that a route whose departure fails can still be looked at.
fn wait_for_trucks(shown: sql.Rows<Routes>) {
  due = shown.where("next_departure <= {Clock.now()}")
  for _ in 0..100 {
    if db.one<Text>("select code from {due} limit 1") is none { return }
    _ = tasks.sleep(50ms)
  }
}

// ## The departure itself

// If a locked route's truck is due, seals its open cages and sends all of its cages off. Returns it
// with its next departure. Read `now` once the route is locked, since its truck may leave during
// the wait.
pub fn send_off_if_due(edit tx: Tx, route: Route, now: Moment) -> Route {
  claim if succeeds { result.next_departure > now }

  // A truck leaves only if it's due at `now`, which is up to the caller.
  claim before depot.update(_, _, _) { route.next_departure <= now }
  claim before access.cages_at_depot() { route.next_departure <= now }

  if not routes.is_due(route, now) { return route }

  open =
    tx.all<Int>("select number from {access.cages()} where route = {route.code} and not is_sealed")
  for number in open {
    depot.update(
      edit tx,
      Chosen { named: CageId { route: route.code.value, number } },
      loaded => loaded.named.seal(route.next_departure, :departure),
    )
  }

  tx.execute("""
    update {access.cages_at_depot()} set left_at = {route.next_departure} where route = {route.code}
    """)

  next_departure = schedule.next_departure(route.departure_time, route.time_zone, now)
  departed = Route { ..route, next_departure }
  tx.save(access.routes(), route, departed)
  departed
}

// A later time would let a request send a truck off early.
pub spec fn is_from_clock(now: Moment) -> Bool {
  any Clock.now() returned time { time == now }
}
