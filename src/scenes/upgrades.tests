// These start the server on a database that an older build wrote.
import sql
import server/db { Schema }
import server/scenarios { TestClient }
import ../database
import ../main { with_upgraded_server }
import ./helpers {
  check_in, correct, first_truck, id_of, left_ats, log_in, manifest, manifest_in, outcome,
  pass_departure, put_route, run_sql, scan, state, stored_lines, told, with_key,
}

with main

// Returns the migrations that come before the first whose SQL has these words. A step doesn't show
// its name, so it can't be found by that.
fn migrations_before(words: Str) -> List<db.Step> {
  steps = database.Migrations.steps
  count = steps.find_where(step => step.statement().with_placeholders().contains(words))
    else panic("a migration says {words}")
  steps[..count]
}

// ## From a build without returns

// What the build before `left_at` could have stored. On "north", a departure sealed cage 1 and a
// supervisor cage 2, and cage 3 is open. On "south", the supervisor's came before the departure's.
const old_rows: [Sql] = [
  """
    insert into route values
      ('north', 1000, 3, '18:00', 'UTC', '2027-03-01T18:00Z'),
      ('south', 1000, 3, '18:00', 'UTC', '2027-03-01T18:00Z')
    """,
  """
    insert into cage values
      ('north', 1, 1000, 3), ('north', 2, 1000, 3), ('north', 3, 1000, 3),
      ('south', 1, 1000, 3), ('south', 2, 1000, 3)
    """,
  "insert into parcel values ('a', 'north', 1, 100), ('b', 'north', 2, 200), ('c', 'north', 3, 300)",
  "update cage set is_sealed = true where number < 3",
  """
    insert into manifest values
      ('north', 1, 100, 1, '2027-02-28T18:00Z', 'departure'),
      ('north', 2, 200, 1, '2027-02-28T19:00Z', 'supervisor'),
      ('south', 1, 0, 0, '2027-02-27T12:00Z', 'supervisor'),
      ('south', 2, 0, 0, '2027-02-27T18:00Z', 'departure')
    """,
]

fn with_old_depot(scene: fn(TestClient)) {
  migrations = migrations_before("alter table cage add left_at")
  with_upgraded_server(migrations, old_rows, () => scene(log_in("admin")))
}

test "an older build's cage left with the departure that sealed it, or else goes with the next" {
  with_old_depot(admin => {
    expect left_ats(admin) == ["2027-02-28T18:00:00.000Z", "null", "null"]
    expect left_ats(admin, "south") == ["null", "2027-02-27T18:00:00.000Z"]
    pass_departure()
    expect left_ats(admin) == ["2027-02-28T18:00:00.000Z", first_truck, first_truck]
    expect left_ats(admin, "south") == [first_truck, "2027-02-27T18:00:00.000Z"]
  })
}

test "an older build's parcel is checked in and goes out again, once its cage has left" {
  with_old_depot(admin => {
    expect state(check_in(admin, "a")) == "returned after not_home north 1 100"
    expect told(scan(admin, "a", 150)) == "north 3"
    for barcode in ["b", "c"] { expect state(check_in(admin, barcode)) == "409 not_left" }
    pass_departure()
    for barcode in ["b", "c"] { expect check_in(admin, barcode).status() == 200 }
    expect [1, 2].map(number => manifest_in(manifest(admin, number))) == [
      `north 1 has 1 of 100: [{"barcode":"a","grams":100}], sealed by departure at 2027-02-28T18:0`,
      `north 2 has 1 of 200: [{"barcode":"b","grams":200}], sealed by supervisor at 2027-02-28T19:0`,
    ]
  })
}

// ## From a build that tried refused requests afresh

// The rows that it stored for `old_requests`, without its replies. Each has a hash of the key and a
// hash of the request. The admin has no id until the server starts, so the test fills in `who`.
const old_keys: Sql = """
  insert into acted_once (who, key, sum, status, rank, outcome)
  select 'admin', repeat(chr(10), 2) || key, decode(sum, 'hex'), status, 1, outcome from (values
    ('fee21d14f2bf50dbe206604252f51fc78be57f07615e4694b1cd5001b7d1734b',
      '7d159902b88b8581a7918d2752cf9abc5c4ed28f7fed0eda5a19eaf870ee0103', 200, 'saved'),
    ('5da6da949fbb78f73d0f330bdb45785a446dac730f1a0a28f4b63074b79e85c3',
      '4da0710d3f15d9f94fdc88f3a2c697ec6099d21f2d94687a37e5885c4c347bb3', 200, 'saved'),
    ('56c5288fc0b788b4c283f0c3f319b6fa508c0dfb3342f7a1b69976db98473112',
      '097745f01494e4dd2ba186a197494ea070a7c20da15f1794049140099897f571', 404, 'refused'),
    ('df51e9492339d347b661ebe5e060112da2a8b62c240a71737ed098cdb2c1eec8',
      'fdca6fb9d1ada79b0eeec3328586f87f6692d614aa896f5c69fd3fa5fe8a1e6e', 404, 'refused')
  ) used (key, sum, status, outcome)
  """

const old_requests: [(Str, Str, Str)] = [
  ("scan", "/scans", `{"barcode":"a","grams":100,"route":"north"}`),
  ("correction", "/weights", `{"grams": 200, "barcode": "a"}`),
  ("refused", "/weights", `{"barcode":"b","grams":300}`),
  ("refused, spaced", "/weights", `{"grams": 400, "barcode": "b"}`),
]

test "a key that an older build used is still used up" {
  with_upgraded_server(migrations_before("update acted_once set outcome"), [old_keys], () => {
    admin = log_in("admin")
    id = id_of(admin, "admin")
    run_sql("update acted_once set who = {id}")

    _ = put_route(admin, "north")
    _ = scan(admin, "b", 500)
    for (key, path, body) in old_requests {
      expect with_key(admin, key).post(path, body).status() is 404 | 409
      expect outcome(correct(with_key(admin, key), "b", 600)) == "409 key_reused"
    }

    expect stored_lines() == ["north 1 has b of 500"]
  })
}
