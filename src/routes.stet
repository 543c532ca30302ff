// Delivery routes, each with the caps for its cages and the time when its truck leaves.
import error
import json { Json }
import sql { Row }
import tasks
import time { TimeOfDay }
import server/db { Page, Tx }
import server/http
import server/jobs_sql
import server/owned
import server/row
import server/row_ids { Id }
import server/verbs { Verbs }
import ./access { Routes, Supervisor }
import ./cages { Caps, Grams, ParcelCap }
import ./depot { CageId, Chosen }
import ./schedule { ZoneName }

pub fn add_routes(edit router: http.Router<Text>) {
  router.query("GET /routes", list_routes)
  router.change("PUT /routes/:code", put_route)
  router.background(run_departures)
}

// A code goes in paths and file names as it is.
pub type RouteCode = Text
  where 1 <= it.size <= 32 and it.bytes.all(is_code_byte),
    "must be 1 to 32 letters, digits, hyphens and underscores"

fn is_code_byte(byte: u8) -> Bool { byte.is_letter() or byte.is_digit() or byte is '-' | '_' }

data Settings is Json {
  max_grams: Grams,
  max_parcels: ParcelCap,
  departure_time: TimeOfDay,
  time_zone: ZoneName,
}

pub data Route is Json {
  code: Id<Routes>,
  max_grams: Grams,
  max_parcels: ParcelCap,
  departure_time: TimeOfDay,
  time_zone: ZoneName,
  next_departure: Moment,
}

Route is Row { keyed_by = ["code"] }

pub fn Route.caps(self) -> Caps { Caps { max_grams: @max_grams, max_parcels: @max_parcels } }

pub fn find(edit tx: Tx, code: Str) -> Route {
  tx.find<Route>(access.routes(), code) else fail unknown_route()
}

// Reads a list's `after` and `limit` from the query string.
pub type Paging = owned.Wanted<100>

fn list_routes(_: Supervisor, edit tx: Tx, paging: Paging) -> Page<Route> {
  tx.page<Route>(access.routes(), "code", paging.page())
}

fn put_route(_: Supervisor, edit tx: Tx, code: RouteCode, new: Settings) -> Route {
  claim before catch_up(_, _, now) { is_from_clock(now) }

  locked = lock_row(edit tx, code)
  now = Clock.now()
  var next_departure = schedule.next_departure(new.departure_time, new.time_zone, now)
  if locked is some(earlier) {
    // A new time mustn't call back a truck that has left.
    route = catch_up(edit tx, earlier, now)

    // Nor may the same time send it off twice, if this server's clock is behind another's.
    is_same_time = route.departure_time == new.departure_time and route.time_zone == new.time_zone
    if is_same_time { next_departure = route.next_departure }
  }

  row.required(tx.execute_one<Route>("""
    insert into {access.routes()}
      (code, max_grams, max_parcels, departure_time, time_zone, next_departure)
    values (
      {code}, {new.max_grams}, {new.max_parcels}, {new.departure_time}, {new.time_zone},
      {next_departure})
    on conflict (code) do update set
      max_grams = excluded.max_grams, max_parcels = excluded.max_parcels,
      departure_time = excluded.departure_time, time_zone = excluded.time_zone,
      next_departure = excluded.next_departure
    returning *
    """))
}

// ## Locks

// A change has found that this route's truck is due, and has to start again once it has gone.
pub data TruckDue { code: Text }

// Makes changes to the route's cages take turns, so that the cage which one of them finds to be
// current still is when it commits. It fails with `TruckDue` if the truck is, so no parcel goes in
// or out after the departure time, however late the job is.
pub fn lock(edit tx: Tx, code: Str) -> Route {
  claim if succeeds { is_caught_up(code) }

  locked = lock_row(edit tx, code)
  require_not_due(locked, Clock.now())
}

// Like `lock` for both routes, and returns `to`. It takes them in the order of their codes, so that
// moves in opposite directions don't wait for each other.
pub fn lock_for_move(edit tx: Tx, from: Str, to: Str) -> Route {
  claim if succeeds { is_caught_up(from) and is_caught_up(to) }
  claim before lock_row(_, _) { not is_due called }
  claim before lock_row(_, code) {
    every lock_row(_, earlier) returned _ { earlier < code }
  }

  if from == to { return lock(edit tx, to) }
  first = lock_row(edit tx, if from < to { from } else { to })
  second = lock_row(edit tx, if from < to { to } else { from })
  (source, destination) = if from < to { (first, second) } else { (second, first) }

  // The first route's truck may have left while this waited for the second lock. The source comes
  // first, or refusals for an unknown destination could keep the job from its truck.
  now = Clock.now()
  _ = require_not_due(source, now)
  require_not_due(destination, now)
}

fn require_not_due(locked: Route?, now: Moment) -> Route {
  route = locked else fail unknown_route()
  if is_due(route, now) { fail TruckDue { code: route.code.value } }
  route
}

spec fn is_caught_up(code: Str) -> Bool {
  any lock_row(_, wanted) returned some(route) {
    wanted == code
      and any is_due(judged, now) returned false { judged == route and now < route.next_departure }
  }
}

// A later time would let a request send a truck off early.
spec fn is_from_clock(now: Moment) -> Bool {
  any Clock.now() returned time { time == now }
}

fn lock_row(edit tx: Tx, code: Str) -> Route? { tx.find_for_update<Route>(access.routes(), code) }

fn unknown_route() -> error.Error {
  error.new(404, "There's no such route.", code: "unknown_route")
}

// ## Departures

fn run_departures() {
  jobs_sql.times(access.routes_for_job(), "next_departure", key: "code").when_due(depart_on_time)
}

fn depart_on_time(_: Text, edit tx: Tx, code: Str) {
  route = row.required(lock_row(edit tx, code))

  // This server's clock may be behind the one that found the truck to be due.
  _ = catch_up(edit tx, route, max(Clock.now(), route.next_departure))
}

// Runs a transaction that locks routes. Whenever that finds a truck due, this sends the truck off
// and runs it again. The departure has a transaction of its own, so a refusal can't roll it back.
pub inline fn after_due_trucks<R: Owned>(change: fn() -> R fails TruckDue | error.Error) -> R {
  loop {
    return change() catch TruckDue(due) {
      db.beside_the_request(() => db.transaction(tx => depart_if_due(edit tx, due.code)))
      continue
    }
  }
}

fn depart_if_due(edit tx: Tx, code: Str) {
  claim before catch_up(_, _, now) { is_from_clock(now) }

  route = row.required(lock_row(edit tx, code))
  _ = catch_up(edit tx, route, Clock.now())
}

// A read can't send a truck off, so this waits for the job to, if any of these routes' is due. It
// gives up after 5 s, so that a route whose departure fails can still be looked at.
pub fn wait_for_trucks(routes: sql.Rows<Routes>) {
  due = routes.where("next_departure <= {Clock.now()}")
  for _ in 0..100 {
    if db.one<Text>("select code from {due} limit 1") is none { return }
    _ = tasks.sleep(50ms)
  }
}

pub fn named(code: Str) -> sql.Rows<Routes> { access.routes().read_only().where("code = {code}") }

fn is_due(route: Route, now: Moment) -> Bool { route.next_departure <= now }

// If a locked route's truck is due, seals its open cages and sends all of its cages off. Returns it
// with its next departure. Read `now` once the route is locked, since its truck may leave during
// the wait.
fn catch_up(edit tx: Tx, route: Route, now: Moment) -> Route {
  claim if succeeds { result.next_departure > now }

  // A truck leaves only if it's due at `now`, which is up to the caller.
  claim before depot.update(_, _, _) { route.next_departure <= now }
  claim before access.cages_at_depot() { route.next_departure <= now }

  if not is_due(route, now) { return route }

  open =
    tx.all<Int>("select number from {access.cages()} where route = {route.code} and not is_sealed")
  for number in open {
    depot.update(
      edit tx,
      Chosen { named: CageId { route: route.code.value, number } },
      loaded => loaded.named.seal(route.next_departure, :departure),
    )
  }

  tx.execute("""
    update {access.cages_at_depot()} set left_at = {route.next_departure} where route = {route.code}
    """)

  next_departure = schedule.next_departure(route.departure_time, route.time_zone, now)
  departed = Route { ..route, next_departure }
  tx.save(access.routes(), route, departed)
  departed
}
