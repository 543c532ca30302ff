// Who is calling, and the tables that a statement may name. The depot's people all work on the same
// cages, so no row has an owner.

import sql
import server/api_keys_sql
import server/auth
import server/http { SignedIn, Staff }
import server/members_sql
import server/owned
import server/row_ids
import server/tables

// ## Callers

pub const accounts = members_sql.Accounts {}

// Anyone who has logged in with a password. A scanner's key gets 401, unless the route is added
// under `for_sorters`.
pub type Supervisor = SignedIn<Text>

// A supervisor who was added by ADMIN_NAME. Other supervisors have the role 0.
pub type Admin = Staff<Text>
pub const first_admin_role = 1

// An admin can only remove those of a lower role, so each new one gets a higher role than the rest.
pub fn next_admin_role() -> Int {
  first_admin_role + (members_sql.list().items.map(member => member.role).max() else 0)
}

// A scanner or a supervisor, on a route that's added under `for_sorters`.
pub type Sorter = SignedIn<Text>
pub const for_sorters = http.Options { caller_kinds: ["_", "device"] }

pub fn sign_in(request: http.SignInRequest) -> auth.SignIn<Text> {
  // Keys and sessions are both bearer tokens. Most requests are scans, so try a key first.
  by_key = api_keys_sql.by_api_key(request.bearer(), members_sql.account_of)
  if by_key is :unknown { members_sql.identify_caller(request, accounts) } else { by_key }
}

// ## Tables

pub type Scanners {}
Scanners is tables.Shared { name = "scanner" }

pub fn scanners() -> sql.Writable<Scanners, sql.Everyone> { Scanners.rows() }

pub type Routes {}

Routes is tables.Shared {
  name = "route"
  fixed = ["code"]
}

pub Routes is row_ids.Table {
  fn column() -> row_ids.Column { Routes.whole().ids_in("code") }
}

pub fn routes() -> sql.Writable<Routes, sql.Everyone> { Routes.rows() }

pub fn routes_for_job() -> owned.Whole<Routes, tables.Nobody> { Routes.whole() }

// A statement can only read cages, parcels and manifests. They're written by `depot.update`,
// apart from the time when a cage left.

pub type Cages {}

Cages is tables.Shared {
  name = "cage"
  fixed = ["route", "number", "max_grams", "max_parcels", "is_sealed"]
}

pub fn cages() -> sql.Rows<Cages> { Cages.rows().read_only() }

// A departure sets their `left_at`.
pub fn cages_at_depot() -> sql.Writable<Cages, sql.Everyone> {
  Cages.rows().where("left_at is null")
}

pub type Parcels {}
Parcels is tables.Shared { name = "parcel" }

pub Parcels is row_ids.Table {
  fn column() -> row_ids.Column { Parcels.whole().ids_in("id") }
}

pub fn parcels() -> sql.Rows<Parcels> { Parcels.rows().read_only() }

pub type Manifests {}
Manifests is tables.Shared { name = "manifest" }

pub fn manifests() -> sql.Rows<Manifests> { Manifests.rows().read_only() }

// These are written by src/returns.stet, apart from `is_back`, which the database sets.

pub type Returns {}
Returns is tables.Shared { name = "parcel_return" }

pub fn returns() -> sql.Writable<Returns, sql.Everyone> { Returns.rows() }
