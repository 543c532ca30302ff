// Delivery routes, each with the caps for its cages and the time when its truck leaves.
import json { Json }
import sql { Row }
import time { TimeOfDay }
import server/db { Tx }
import server/row_ids { Id }
import ./access { Routes }
import ./cages { Caps, Grams, ParcelCap }
import ./refusals
import ./schedule { ZoneName }

// A code goes in paths and file names as it is.
pub type RouteCode = Text
  where 1 <= it.size <= 32 and it.bytes.all(is_code_byte),
    "must be 1 to 32 letters, digits, hyphens and underscores"

fn is_code_byte(byte: u8) -> Bool { byte.is_letter() or byte.is_digit() or byte is '-' | '_' }

pub data Route is Json {
  code: Id<Routes>,
  max_grams: Grams,
  max_parcels: ParcelCap,
  departure_time: TimeOfDay,
  time_zone: ZoneName,
  next_departure: Moment,
}

Route is Row { keyed_by = ["code"] }

pub fn Route.caps(self) -> Caps { Caps { max_grams: @max_grams, max_parcels: @max_parcels } }

pub fn find(edit tx: Tx, code: Str) -> Route {
  tx.find<Route>(access.routes(), code) else fail refusals.error_for(:unknown_route)
}

pub fn named(code: Str) -> sql.Rows<Routes> { access.routes().read_only().where("code = {code}") }

pub fn is_due(route: Route, now: Moment) -> Bool { route.next_departure <= now }
