// A scene is a test that runs the real server beside an empty database, on a simulated network and
// clock. These are about the server as a whole, and scenes/ has a file for each other subject.
import sql
import tasks
import server/access_test { Customer }
import server/db { Schema }
import server/request_search
import server/scenarios { anonymous, becomes_true, kill, set_peer, start }
import server/test_db
import ./database
import ./scenes/helpers {
  add_scanner, add_supervisor, check_in, correct, log_in, look_up, manifest, move, password_of,
  put_route, release, scan, seal, send_truck, take_out, try_log_in,
}

with main

const admin_settings: [Str] = ["ADMIN_NAME=admin", "ADMIN_PASSWORD=a long password for admin"]

pub fn with_server(scene: fn()) {
  test_db.run(main, database.Migrations.steps, settings: admin_settings, scene)
}

// Starts the server on a database that has had just these migrations, and then these inserts.
pub fn with_upgraded_server(migrations: [db.Step], inserts: [Sql], scene: fn()) {
  test_db.run(main, migrations, settings: admin_settings, inserts: inserts, scene)
}

// ## Starting

// The database is out of reach for just long enough to end every connection.
fn reset_connections() {
  set_peer("sql", :down, optional: true)
  _ = tasks.sleep(10ms)
  set_peer("sql", :ok)
}

fn is_waiting_for_accounts() -> Bool {
  waits =
    test_db.rows("select 1 from pg_locks where relation = 'st_member'::regclass and not granted")
  not waits.is_empty()
}

// A starting server reads the table of accounts only to add the admin, so a lock on that table
// stops it right there. The reset ends the lock's own transaction too.
test "the server starts even if its connection is reset as it adds the admin" {
  with_server(() => {
    kill()
    _ = tasks.all(
      () => with db.Pool = db.new_pool(), db.Db = test_db.of_scene() {
        expect db.transaction_no_retry(tx => {
          tx.execute("lock table st_member")
          expect becomes_true(2s, is_waiting_for_accounts)
          reset_connections()
        }) fails _
      },
      () => {
        _ = tasks.sleep(500ms)
        start([])
      },
    )

    expect becomes_true(1m, () => try_log_in("admin", password_of("admin")).end is :status(200))
  })
}

// The database is slowed, so that the reset can come at each point of a start.
test "the server starts whenever its connections are reset" {
  set_time_limit(5m)
  with_server(() => {
    kill()
    set_peer("sql", :slow(50ms), optional: true)
    _ = tasks.all(
      () => start([]),
      () => {
        _ = tasks.sleep(100ms * each(0..30))
        reset_connections()
      },
    )

    expect becomes_true(1m, () => try_log_in("admin", password_of("admin")).end is :status(200))
  })
}

// ## Every route
// These find each route by themselves, including any that's added later.

fn set_up_shift(name: Str) -> Customer {
  admin = log_in("admin")
  supervisor = add_supervisor(admin, name)
  scanner = add_scanner(supervisor, "{name}'s scanner")
  (first, second) = ("{name}-1", "{name}-2")
  for code in [first, second] { _ = put_route(supervisor, code, max_parcels: 2) }
  for i in 0..4 { _ = scan(scanner, "{name}-parcel-{i}", 400, first) }
  _ = seal(supervisor, 1, first)
  _ = manifest(supervisor, 1, first)
  _ = look_up(scanner, "{name}-parcel-2")
  _ = move(scanner, "{name}-parcel-2", second)
  _ = correct(scanner, "{name}-parcel-2", 500)
  _ = take_out(scanner, "{name}-parcel-3")

  _ = put_route(supervisor, "{name}-3")
  reasons = ["not_home", "missed_truck", "refused", "bad_address", "damaged"]
  for reason in reasons { _ = scan(scanner, "{name}-{reason}", 100, "{name}-3") }
  _ = send_truck(supervisor, "{name}-3")
  for reason in reasons { _ = check_in(scanner, "{name}-{reason}", reason) }
  _ = release(supervisor, "{name}-damaged")

  Customer {
    people: [supervisor, scanner],
    staff: [admin],
    staff_only: ["/supervisors/*"],
    refused: [
      (scanner, "/* except /scans /moves /removals /weights /parcels /returns /login /healthz"),
      (scanner, "GET /returns"),
      (anonymous(), "/* except /login /healthz"),
    ],
  }
}

test "each route lets in only those whom it's for" {
  set_time_limit(5m)
  access_test.run(with_server, set_up_shift, [:shared("/*")])
}

test "no sequence of requests gets a 500" (seed: request_search.Seed) {
  set_time_limit(5m)
  request_search.run(with_server, seed, set_up_shift)
}
