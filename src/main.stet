// Parcel Cage Closer puts scanned parcels in their routes' cages, and seals cages into manifests.
// Any number of copies can share the database. NOTES.md lists the rules that must always hold.

import backoff
import cores
import settings
import system
import server/account
import server/config
import server/db { Db }
import server/http
import server/members
import server/session
import server/session_sql
import ./access
import ./accounts
import ./database
import ./departures
import ./depot
import ./locks
import ./manifests
import ./parcels
import ./returns
import ./route_calls
import ./routes
import ./scanners

// These are all of our own writes. Only the first may touch a cage, a parcel or a manifest, except
// that `send_off_if_due` notes when a cage left.
claim never uses Db.write except [
  depot.update,
  locks.lock_parcel,
  returns.add_return,
  returns.release,
  route_calls.put_route,
  departures.send_off_if_due,
  scanners.add_scanner,
  scanners.remove_scanner,
  scanners.remove_added_by,
]

claim never uses access.cages_at_depot except [departures.send_off_if_due]

// A refusal rolls its request's work back, so only these send a truck off. They refuse nothing.
claim never uses departures.send_off_if_due except [
  departures.depart_for_job,
  departures.after_due_trucks,
  route_calls.put_route,
]

// No cage is changed until the transaction has locked all of the change's routes in one go, and has
// found that no truck is due. The last case is a departure's own seals.
claim before depot.update(_, chosen, _) inside db.change,
    db.transaction,
    departures.depart_for_job {
  (any locks.lock_route(_, code) returned _ { are_all_on(chosen, [code]) })
    or (any locks.lock_both_routes(_, from, to) returned _ { are_all_on(chosen, [from, to]) })
    or any routes.is_due(route, _) returned true { are_all_on(chosen, [route.code.value]) }
}

spec fn are_all_on(chosen: depot.Chosen, codes: [Str]) -> Bool {
  is_on(chosen.named, codes) and is_on(chosen.current, codes) and is_on(chosen.next, codes)
}

spec fn is_on(cage: depot.CageId?, codes: [Str]) -> Bool {
  id = cage else return true
  codes.has(id.route)
}

// A truck is only judged by its locked row, and by a time that was read after taking the locks.
claim before routes.is_due(route, now) inside db.change, db.transaction, departures.depart_for_job {
  (any locks.lock_route_row(_, _) returned some(locked) { locked == route })
    and after locks.lock_route_row(_, _) returned _ {
      any Clock.now() returned time { time <= now }
    }
}

// No request gets to a parcel unless its transaction has found that the key, if any, is unused.
claim before locks.lock_parcel(_, _) inside db.transaction {
  any db.Tx.claim_key(_, _) returned earlier { earlier is :first | :lapsed }
}

fn add_routes(edit router: http.Router<Text>) {
  // Nobody gets in without signing in.
  claim before http.Router.adds(_, route, _) {
    route.entry is :credential | :staff
      or route.text == "POST /login"
      or route.text == "GET /healthz"
  }

  accounts.add_routes(edit router)
  scanners.add_routes(edit router)
  route_calls.add_routes(edit router)
  parcels.add_routes(edit router)
  returns.add_routes(edit router)
  manifests.add_routes(edit router)
  router.health("/healthz", () => true)
}

// A connection that drops here shouldn't stop the server from starting. Each name is only ever
// added once, so it's safe to try again even if the last try may have been saved.
fn add_admin() {
  backoff.retry(
    () => members.add_admin_from_env(
      "ADMIN_NAME",
      "ADMIN_PASSWORD",
      access.accounts,
      access.next_admin_role(),
    ),
    should_retry: e => e.status >= 500 and e.cause is not :setting,
    max_attempts: 8,
  )
}

fn main() {
  system.private_file_modes()
  host = settings.host("HOST") else "127.0.0.1"
  port = settings.port("PORT") else 8080
  http_config = http.Config { max_body: 65_536, staff_role: access.first_admin_role }

  // Check the settings first, since a migration can't be undone.
  http_config.validate(host)

  // A route's scanners all write to one cage, so they queue for a lock instead of conflicting and
  // trying again, as serializable transactions would.
  var opened = db.open_from_settings(db.all_read_committed())
  opened.migrate<database.Migrations>()

  account.reserve_hash_memory()
  session.bearer_only()
  with Db = opened { add_admin() }

  cores.each(config.core_count(port), _ => {
    with Db = opened, session.Sessions = session_sql.in_db() {
      http.serve(host, port, http_config, access.sign_in, http.json_errors, add_routes)
    }
  })
}
