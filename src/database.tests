// These write to the tables directly, as a new route, a migration or an operator might.
import fake_net
import sql
import tasks
import server/db { Tx }
import server/test_db

with fake_net.Network = test_db.network(),
  Net = fake_net.FakeNet {},
  test_db.TestDb = test_db.new(Migrations.steps)

// Each route has a sealed cage and an open one, but they're numbered the other way round. So a rule
// that looks at the wrong route's cage gets the wrong answer.
fn fill_tables() {
  db.transaction(tx => {
    tx.execute("""
      insert into route values
        ('north', 1000, 3, '18:00', 'UTC', '2027-03-01T18:00Z'),
        ('south', 1000, 3, '18:00', 'UTC', '2027-03-01T18:00Z')
      """)

    tx.execute("""
      insert into cage values
        ('north', 1, 1000, 3), ('north', 2, 1000, 3), ('south', 1, 1000, 3), ('south', 2, 1000, 3)
      """)

    tx.execute("insert into parcel values ('gone', 'north', 1, 400), ('here', 'north', 2, 400)")
  })

  db.transaction(tx => {
    tx.execute(
      "update cage set is_sealed = true where (route, number) in (('north', 1), ('south', 2))"
    )
    tx.execute("""
      insert into manifest values
        ('north', 1, 400, 1, now(), 'supervisor'), ('south', 2, 0, 0, now(), 'supervisor')
      """)
  })
}

fn with_tables(f: fn(db.Database)) {
  test_db.connect(db.all_read_committed(), connection => {
    with db.Pool = db.new_pool(), db.Db = connection { fill_tables() }
    f(connection)
  })
}

// Returns "saved", or why the write wasn't.
fn try_write(database: db.Database, write: sql.Statement) -> Text {
  with db.Pool = db.new_pool(), db.Db = database {
    db.transaction(tx => tx.execute(write)) catch e {
      is_raised = e.code == "P0001"  // That's Postgres's code for a `raise`.
      return if is_raised { "{e.status} raised by a trigger" } else { "{e.status} {e.detail()}" }
    }
  }

  "saved"
}

// The library doesn't say which of the triggers in src/database.stet refused a write, so they all
// look like this. It does name a `db_rules` rule.
const raised_by_trigger = "500 raised by a trigger"
const changed_cage = "500 it broke the rule cage_changes_only_by_sealing_or_leaving"

test "no write puts a parcel in a second cage" {
  with_tables(database => {
    expect try_write(database, "insert into parcel values ('here', 'south', 1, 400)")
      == "409 it already exists (violates parcel_pkey)"
  })
}

test "no write changes what a sealed cage holds" {
  writes: List<sql.Statement> = [
    "insert into parcel values ('new', 'north', 1, 1)",
    "delete from parcel where barcode = 'gone'",
    "truncate parcel",
    "update parcel set route = 'south' where barcode = 'gone'",
    "update parcel set route = 'south' where barcode = 'here'",
    "update parcel set grams = 1 where barcode = 'gone'",

    // These would leave its totals as they were.
    "update parcel set barcode = 'other' where barcode = 'gone'",
    "update parcel set cage = 3 - cage",
  ]

  with_tables(
    database => for write in writes { expect try_write(database, write) == raised_by_trigger }
  )
}

test "a write that overlaps a seal waits for it, and is refused" {
  with_tables(database => {
    (_, outcome) = tasks.all(
      () => with db.Pool = db.new_pool(), db.Db = database {
        db.transaction_no_retry(tx => {
          tx.execute("update cage set is_sealed = true where route = 'north' and number = 2")
          _ = tasks.sleep(1s)
        })
      },
      () => {
        _ = tasks.sleep(500ms)
        match each(0..2) {
          0 => try_write(database, "insert into parcel values ('new', 'north', 2, 1)")
          else => try_write(database, "delete from parcel where barcode = 'here'")
        }
      },
    )

    expect outcome == raised_by_trigger
  })
}

test "no write reopens or deletes a cage, or changes its number or its caps" {
  updates: List<sql.Statement> = [
    "update cage set is_sealed = false where is_sealed",
    "update cage set max_grams = 1001 where not is_sealed",
    "update cage set max_parcels = 4 where not is_sealed",
    "update cage set number = 3 where route = 'south' and number = 1",
  ]

  with_tables(database => {
    for update in updates { expect try_write(database, update) == changed_cage }

    expect try_write(database, "delete from cage where route = 'south' and number = 1")
      == "500 it broke the rule cage_is_never_deleted"
  })
}

test "a cage leaves once, sealed, and with the caps that it had" {
  with_tables(database => {
    expect try_write(database, "update cage set left_at = now() where not is_sealed")
      .contains("cage_leaves_sealed")
    expect try_write(database, "update cage set left_at = now(), max_grams = 1 where is_sealed")
      == changed_cage
    expect try_write(database, "update cage set left_at = now() where is_sealed") == "saved"

    expect try_write(database, "update cage set left_at = null where is_sealed") == changed_cage
    expect try_write(database, "update cage set left_at = left_at + interval '1s' where is_sealed")
      == changed_cage
  })
}

test "no write changes or deletes a manifest" {
  with_tables(database => {
    expect try_write(database, "update manifest set sealed_by = 'departure'")
      == "500 it broke the rule manifest_is_never_changed"
    expect try_write(database, "delete from manifest")
      == "500 it broke the rule manifest_is_never_deleted"
  })
}

test "parcels go into, between and out of open cages" {
  writes: List<sql.Statement> = [
    "insert into parcel values ('new', 'south', 1, 600)",
    "update parcel set route = 'south', cage = 1 where barcode = 'here'",
    "delete from parcel where barcode = 'new'",
  ]

  with_tables(database => for write in writes { expect try_write(database, write) == "saved" })
}

// ## Trips

const send_off: Sql = "update cage set left_at = now() where route = 'north' and number = 1"

fn check_in(database: db.Database, barcode: Str, trip: Int, is_held: Bool = false) -> Text {
  try_write(
    database,
    "insert into parcel_return values ({barcode}, {trip}, 'not_home', now(), {is_held})",
  )
}

fn cage_again(database: db.Database, trip: Int, route: Str = "south", cage: Int = 1) -> Text {
  try_write(database, "insert into parcel values ('gone', {route}, {cage}, 400, {trip})")
}

test "no write checks in a parcel whose cage hasn't left" {
  with_tables(database => {
    expect check_in(database, "gone", 1) == raised_by_trigger
    expect try_write(database, "{send_off}") == "saved"
    for (barcode, trip) in [("here", 1), ("gone", 2), ("other", 1)] {
      expect check_in(database, barcode, trip) == raised_by_trigger
    }

    expect check_in(database, "gone", 1) == "saved"
  })
}

test "no write sends a parcel out again, except once for each return that isn't held" {
  with_tables(database => {
    expect try_write(database, "{send_off}") == "saved"
    expect cage_again(database, 2) == raised_by_trigger
    expect try_write(database, "update parcel set trip = 2 where barcode = 'here'")
      == raised_by_trigger

    expect check_in(database, "gone", 1, is_held: true) == "saved"
    expect cage_again(database, 2) == raised_by_trigger
    expect try_write(database, "update parcel set barcode = 'gone', trip = 2 where cage = 2")
      == raised_by_trigger

    expect try_write(database, "update parcel_return set is_held = false") == "saved"
    expect cage_again(database, 2) == "saved"
    for trip in [1, 2] {
      expect cage_again(database, trip, "north", 2)
        == "409 it already exists (violates parcel_pkey)"
    }

    expect cage_again(database, 3, "north", 2) == raised_by_trigger
    expect cage_again(database, 0, "north", 2).contains("parcel_trip_check")
  })
}

test "no write changes a return, or the cage that it left in" {
  updates: List<sql.Statement> = [
    "update parcel_return set barcode = 'here'",
    "update parcel_return set trip = 2",
    "update parcel_return set reason = 'damaged'",
    "update parcel_return set returned_at = returned_at + interval '1s'",
    "update parcel_return set is_held = true",
  ]

  with_tables(database => {
    expect try_write(database, "{send_off}") == "saved"
    expect check_in(database, "gone", 1) == "saved"
    for update in updates {
      expect try_write(database, update) == "500 it broke the rule return_is_never_rewritten"
    }

    expect try_write(database, "delete from parcel_return")
      == "500 it broke the rule return_is_never_deleted"
    expect try_write(database, "truncate parcel_return") == "500 it failed"
    expect try_write(database, "delete from parcel where barcode = 'gone'") == raised_by_trigger
    expect try_write(database, "update parcel set trip = 2 where barcode = 'gone'")
      == raised_by_trigger
  })
}
