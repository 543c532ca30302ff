// Delivery routes, each with the caps for its cages.
import error
import json { Json }
import sql { Row }
import server/db { Tx }
import server/http
import server/row
import server/row_ids { Id }
import server/verbs { Verbs }
import ./access { Routes, Supervisor }
import ./cages { Caps, Grams, ParcelCap }

pub fn add_routes(edit router: http.Router<Text>) { router.change("PUT /routes/:code", put_route) }

// A code goes in paths and file names as it is.
pub type RouteCode = Text
  where 1 <= it.size <= 32 and it.bytes.all(is_code_byte),
    "must be 1 to 32 letters, digits, hyphens and underscores"

fn is_code_byte(byte: u8) -> Bool { byte.is_letter() or byte.is_digit() or byte is '-' | '_' }

data Settings is Json { max_grams: Grams, max_parcels: ParcelCap }

pub data Route is Json { code: Id<Routes>, max_grams: Grams, max_parcels: ParcelCap }
Route is Row { keyed_by = ["code"] }

pub fn Route.caps(self) -> Caps { Caps { max_grams: @max_grams, max_parcels: @max_parcels } }

// Makes changes to the route's cages take turns, so that the cage which one of them finds to be
// current still is when it commits.
pub fn lock(edit tx: Tx, code: Str) -> Route {
  tx.find_for_update<Route>(access.routes(), code)
    else fail error.new(404, "There's no such route.", code: "unknown_route")
}

// Locks both routes, and returns `to`. It takes them in the order of their codes, so that moves in
// opposite directions don't wait for each other.
pub fn lock_for_move(edit tx: Tx, from: Str, to: Str) -> Route {
  if from < to { _ = lock(edit tx, from) }
  destination = lock(edit tx, to)
  if to < from { _ = lock(edit tx, from) }
  destination
}

fn put_route(_: Supervisor, edit tx: Tx, code: RouteCode, new: Settings) -> Route {
  row.required(tx.execute_one<Route>("""
    insert into {access.routes()} (code, max_grams, max_parcels)
    values ({code}, {new.max_grams}, {new.max_parcels})
    on conflict (code) do update
    set max_grams = excluded.max_grams, max_parcels = excluded.max_parcels
    returning *
    """))
}
