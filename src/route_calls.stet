// A supervisor lists the routes, and adds or changes one.
import json { Json }
import time { TimeOfDay }
import server/db { Page, Tx }
import server/http
import server/row
import server/verbs { Verbs }
import ./access { Supervisor }
import ./cages { Grams, ParcelCap }
import ./departures
import ./lists { Paging }
import ./locks
import ./routes { Route, RouteCode }
import ./schedule { ZoneName }

pub fn add_routes(edit router: http.Router<Text>) {
  router.query("GET /routes", list_routes)
  router.change("PUT /routes/:code", put_route)
  router.background(departures.run_job)
}

data Settings is Json {
  max_grams: Grams,
  max_parcels: ParcelCap,
  departure_time: TimeOfDay,
  time_zone: ZoneName,
}

fn list_routes(_: Supervisor, edit tx: Tx, paging: Paging) -> Page<Route> {
  tx.page<Route>(access.routes(), "code", paging.page())
}

fn put_route(_: Supervisor, edit tx: Tx, code: RouteCode, new: Settings) -> Route {
  claim before departures.send_off_if_due(_, _, now) { departures.is_from_clock(now) }

  locked = locks.lock_route_row(edit tx, code)
  now = Clock.now()
  var next_departure = schedule.next_departure(new.departure_time, new.time_zone, now)
  if locked is some(earlier) {
    // A new time mustn't call back a truck that has left.
    route = departures.send_off_if_due(edit tx, earlier, now)

    // Nor may the same time send it off twice, if this server's clock is behind another's.
    is_same_time = route.departure_time == new.departure_time and route.time_zone == new.time_zone
    if is_same_time { next_departure = route.next_departure }
  }

  row.required(tx.execute_one<Route>("""
    insert into {access.routes()}
      (code, max_grams, max_parcels, departure_time, time_zone, next_departure)
    values (
      {code}, {new.max_grams}, {new.max_parcels}, {new.departure_time}, {new.time_zone},
      {next_departure})
    on conflict (code) do update set
      max_grams = excluded.max_grams, max_parcels = excluded.max_parcels,
      departure_time = excluded.departure_time, time_zone = excluded.time_zone,
      next_departure = excluded.next_departure
    returning *
    """))
}
