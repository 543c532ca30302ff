// What the scenes in this folder share. A helper that only one file needs stays in that file.
import csv
import json
import sql
import tasks
import server/db
import server/scenarios { Reply, TestClient, anonymous, as_user, move_clock, wait }
import server/test_db
import ../access
import ../main { with_server }
import ../routes

// ## People and scanners

pub fn password_of(name: Str) -> Text { "a long password for {name}" }

pub fn try_log_in(name: Str, password: Str) -> Reply {
  anonymous().post("/login", json.object().put("name", name).put("password", password).finish())
}

pub fn log_in(name: Str) -> TestClient {
  as_user(name).with_login(try_log_in(name, password_of(name)))
}

pub fn try_add_supervisor(admin: TestClient, name: Str) -> Reply {
  admin.post(
    "/supervisors",
    json.object().put("name", name).put("password", password_of(name)).finish(),
  )
}

pub fn add_supervisor(admin: TestClient, name: Str) -> TestClient {
  expect try_add_supervisor(admin, name).status() == 201
  log_in(name)
}

pub fn id_of(admin: TestClient, name: Str) -> Text {
  listed = admin.get("/supervisors")
  for i in 0..listed.int_at("items.size") {
    if listed.text_at("items.{i}.name") == name { return listed.text_at("items.{i}.id") }
  }

  panic("{name} is listed")
}

pub fn try_change_password(supervisor: TestClient, new_password: Str) -> Reply {
  body =
    json.object().put("password", password_of(supervisor.name)).put("new_password", new_password)
  supervisor.post("/password", body.finish())
}

pub fn try_add_scanner(supervisor: TestClient, name: Str, password: Str) -> Reply {
  supervisor.post("/scanners", json.object().put("name", name).put("password", password).finish())
}

pub fn scanner_with(key: Str, name: Str) -> TestClient {
  as_user(name).with_header("authorization", "Bearer {key}")
}

pub fn add_scanner(supervisor: TestClient, name: Str) -> TestClient {
  scanner_with(try_add_scanner(supervisor, name, password_of(supervisor.name)).text_at("key"), name)
}

pub fn scanner_names(supervisor: TestClient) -> List<Text> {
  listed = supervisor.get("/scanners")
  List.filled_by(listed.int_at("items.size"), i => listed.text_at("items.{i}.name"))
}

// ## Calls about routes, parcels and cages

// A scene begins on 2027-03-01, just after 09:00 UTC.
pub fn put_route(
  client: TestClient,
  code: Str,
  max_grams: Int = 1_000,
  max_parcels: Int = 3,
  departure_time: Str = "18:00",
  time_zone: Str = "UTC",
) -> Reply {
  body = json.object()
    .put("max_grams", max_grams)
    .put("max_parcels", max_parcels)
    .put("departure_time", departure_time)
    .put("time_zone", time_zone)
  client.put("/routes/{code}", body.finish())
}

// The route "north" has caps of 1,000 grams and 3 parcels, and so does "south".
pub fn with_depot(scene: fn(TestClient)) {
  with_server(() => {
    admin = log_in("admin")
    for code in ["north", "south"] { expect put_route(admin, code).status() == 200 }
    scene(admin)
  })
}

pub fn with_key(client: TestClient, key: Str) -> TestClient {
  client.with_header("idempotency-key", key)
}

pub fn scan(client: TestClient, barcode: Str, grams: Int, route: Str = "north") -> Reply {
  body = json.object().put("barcode", barcode).put("grams", grams).put("route", route)
  client.post("/scans", body.finish())
}

pub fn move(client: TestClient, barcode: Str, route: Str) -> Reply {
  client.post("/moves", json.object().put("barcode", barcode).put("route", route).finish())
}

pub fn take_out(client: TestClient, barcode: Str) -> Reply {
  client.post("/removals", json.object().put("barcode", barcode).finish())
}

pub fn correct(client: TestClient, barcode: Str, grams: Int) -> Reply {
  client.post("/weights", json.object().put("barcode", barcode).put("grams", grams).finish())
}

pub fn check_in(client: TestClient, barcode: Str, reason: Str = "not_home") -> Reply {
  client.post("/returns", json.object().put("barcode", barcode).put("reason", reason).finish())
}

pub fn release(client: TestClient, barcode: Str) -> Reply {
  client.post("/releases", json.object().put("barcode", barcode).finish())
}

pub fn look_up(client: TestClient, barcode: Str) -> Reply {
  client.get("/parcels?barcode={barcode.percent_encode()}")
}

pub fn seal(client: TestClient, number: Int, route: Str = "north") -> Reply {
  client.post("/routes/{route}/cages/{number}/seal", "")
}

pub fn manifest(client: TestClient, number: Int, route: Str = "north") -> Reply {
  client.get("/routes/{route}/cages/{number}/manifest")
}

pub fn download_csv(client: TestClient, number: Int, route: Str = "north") -> Reply {
  client.get("/routes/{route}/cages/{number}/manifest.csv")
}

// ## Replies, as text to compare

// Describes a reply about a parcel, as in "north 2" or "409 already_caged".
pub fn outcome(reply: Reply) -> Text {
  if reply.status() != 200 { return "{reply.status()} {reply.text_at("code")}" }
  "{reply.text_at("route")} {reply.int_at("cage")}"
}

// Like `outcome`, and adds ", new" if the sorter is told to fetch an empty cage.
pub fn told(reply: Reply) -> Text {
  is_new_cage = reply.status() == 200 and reply.json_at("is_new_cage") == "true"
  if is_new_cage { "{outcome(reply)}, new" } else { outcome(reply) }
}

pub fn body_or_refusal(reply: Reply) -> Text {
  if reply.status() == 200 { reply.body } else { outcome(reply) }
}

// Describes a parcel's view, as in "returned after not_home north 1 400", or else the refusal.
pub fn state(reply: Reply) -> Text {
  if reply.status() != 200 { return outcome(reply) }
  var text = reply.text_at("status")
  if ["route", "cage", "grams"].any(field => reply.json_at(field) != "null") {
    text.add(" in {outcome(reply)} {reply.int_at("grams")}")
  }

  for i in 0..reply.int_at("returns.size") {
    at = "returns.{i}"
    text.add(if i == 0 { " after " } else { ", " })
    text.add("{reply.text_at("{at}.reason")} {reply.text_at("{at}.route")}")
    text.add(" {reply.int_at("{at}.cage")} {reply.int_at("{at}.grams")}")
  }

  text
}

// Describes a cage or a manifest by its totals and its parcels, as in "north 1 has 0 of 0: []".
pub fn contents_in(reply: Reply) -> Text {
  totals = "{reply.int_at("parcel_count")} of {reply.int_at("total_grams")}"
  "{outcome(reply)} has {totals}: {reply.json_at("parcels")}"
}

// Times are compared as far as the tens of minutes, since a scene's own steps take a little while.
pub fn time_text(rfc_3339: Str) -> Text { rfc_3339.first_bytes(15) }

// Like `contents_in`, and adds who sealed the cage and when. A refusal is described by `outcome`.
pub fn manifest_in(reply: Reply) -> Text {
  if reply.status() != 200 { return outcome(reply) }
  sealed_at = time_text(reply.text_at("sealed_at"))
  "{contents_in(reply)}, sealed by {reply.text_at("sealed_by")} at {sealed_at}"
}

// Checks a downloaded manifest's heading, and returns the cells of each row below it.
pub fn csv_rows(file: Reply) -> List<List<Text>> {
  byte_order_mark = "\u{feff}"
  rows = csv.rows(file.body.trim_prefix(byte_order_mark), ',')
  expect rows[0] == ["route", "cage", "sealed_at", "barcode", "parcels", "grams"]
  rows[1..]
}

// ## What the depot shows and stores

// Returns the `left_at` of each of the route's cages, oldest first, or "null".
pub fn left_ats(client: TestClient, route: Str = "north") -> List<Text> {
  listed = client.get("/routes/{route}/cages")
  times = List.filled_by(listed.int_at("items.size"), i => {
    shown = client.get("/routes/{route}/cages/{listed.int_at("items.{i}.cage")}").json_at("left_at")
    expect shown == listed.json_at("items.{i}.left_at")
    shown.replace(`"`, "")
  })

  times.reversed()
}

// All that a supervisor can see of a sealed cage.
pub fn record_of(admin: TestClient, number: Int, route: Str = "north") -> List<Text> {
  ["", "/manifest", "/manifest.csv"].map(
    end => admin.get("/routes/{route}/cages/{number}{end}").body
  )
}

// Reads the list of returns two at a time, and checks that each entry is that parcel's view.
pub fn listed_back(client: TestClient, status: Str = "") -> List<Text> {
  var barcodes = List<Text>(), after = ""
  loop {
    page = client.get("/returns?limit=2&status={status}&after={after}")
    for i in 0..page.int_at("items.size") {
      barcode = page.text_at("items.{i}.barcode")
      expect page.json_at("items.{i}") == look_up(client, barcode).body
      barcodes.push(barcode)
    }

    after = json.parse(page.body).at("next").opt_text() else return barcodes
  }
}

// Reads the tables, and returns a line for each parcel, as in "north 1 has a of 400", and for each
// manifest, as in "north 1 lists 1 of 400".
pub fn stored_lines() -> List<Text> {
  rows = test_db.rows("""
    select concat_ws(' ', route, cage, 'has', barcode, 'of', grams) from parcel
    union all
    select concat_ws(' ', route, cage, 'lists', parcel_count, 'of', total_grams) from manifest
    """)

  rows.map(cells => cells[0] else panic("concat_ws is never null")).sorted()
}

// Writes to the tables behind the server's back, as an operator or another program might.
pub fn run_sql(statement: sql.Statement) {
  with db.Pool = db.new_pool(), db.Db = test_db.of_scene() {
    db.transaction(tx => tx.execute(statement))
  }
}

// ## Trucks

// When the routes of `with_depot` first leave.
pub const first_truck = "2027-03-01T18:00:00.000Z"

// Moves the clock past 18:00, and gives the job time to send the trucks off.
pub fn pass_departure() {
  move_clock(9h)
  wait(3s)
}

// Moves the clock past 18:00, and makes sure that the job hasn't noticed yet.
pub fn get_ahead_of_job() {
  sealed = test_db.rows("select cage from manifest").size
  move_clock(9h)
  expect test_db.rows("select cage from manifest").size == sealed
}

// Sets the route's departure a moment ahead, lets that pass, and returns its time.
pub fn send_truck(client: TestClient, code: Str = "north", max_grams: Int = 1_000) -> Text {
  soon = "{Clock.now() + 2s}"[11..19]
  leaves_at = put_route(client, code, max_grams, departure_time: soon).text_at("next_departure")
  move_clock(2s)
  leaves_at
}

// Scans a parcel that's new or back, sends its truck, and checks it in. Returns its status.
pub fn go_round(admin: TestClient, barcode: Str, reason: Str) -> Text {
  expect scan(admin, barcode, 100).status() == 200
  _ = send_truck(admin)
  check_in(admin, barcode, reason).text_at("status")
}

// Holds the route's lock while `meanwhile` runs, so that any change to its cages has to wait.
pub fn hold_route(code: Str, meanwhile: fn()) {
  with db.Pool = db.new_pool(), db.Db = test_db.of_scene() {
    db.transaction_no_retry(tx => {
      _ = tx.find_for_update<routes.Route>(access.routes(), code)
      meanwhile()
    })
  }
}

// Holds the route's lock from before 18:00 until after it, as a slow change would. Meanwhile it
// calls `request` with each index, a little apart, so that they queue in that order.
pub fn queue_over_departure(
  code: Str,
  count: Size,
  request: concurrent fn(Int) -> Reply,
) -> List<Reply> {
  (_, replies) = tasks.all(
    () => hold_route(code, () => {
      _ = tasks.sleep(500ms * (count + 1))
      move_clock(9h)
    }),
    () => tasks.map_index(count, i => {
      _ = tasks.sleep(500ms * (i + 1))
      request(i)
    }),
  )

  replies
}
