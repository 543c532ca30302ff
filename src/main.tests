// These tests run the real server beside an empty database, on a simulated network and clock.
import csv
import sql
import tasks
import server/access_test { Customer }
import server/db { Schema }
import server/request_search
import server/scenarios {
  Reply, TestClient, anonymous, as_user, becomes_true, checkpoint, kill, move_clock, set_peer,
  start, wait,
}
import server/test_db
import server/two_worlds
import ./database
import ./scenes/helpers {
  add_scanner, add_supervisor, check_in, correct, hold_route, id_of, log_in, look_up, manifest,
  move, outcome, pass_departure, password_of, put_route, release, scan, scanner_names, scanner_with,
  seal, send_truck, stored_lines, take_out, told, try_add_scanner, try_add_supervisor,
  try_change_password, try_log_in, with_depot,
}
import ./scenes/steps { Few, Hundreds }

with main

const admin_settings: [Str] = ["ADMIN_NAME=admin", "ADMIN_PASSWORD=a long password for admin"]

pub fn with_server(scene: fn()) {
  test_db.run(main, database.Migrations.steps, settings: admin_settings, scene)
}

// Starts the server on a database that has had just these migrations, and then these inserts.
pub fn with_upgraded_server(migrations: [db.Step], inserts: [Sql], scene: fn()) {
  test_db.run(main, migrations, settings: admin_settings, inserts: inserts, scene)
}

// ## Routes

test "only someone who has logged in sets up a route" {
  with_server(() => {
    expect put_route(anonymous(), "north").status() == 401
    expect try_log_in("admin", "a wrong password").status() == 401

    admin = log_in("admin")
    expect put_route(admin, "north").int_at("max_grams") == 1_000
    expect put_route(admin, "north", max_grams: 5).int_at("max_grams") == 5
  })
}

test "a route needs a plain code, caps that are in range and a real time" {
  with_server(() => {
    admin = log_in("admin")
    expect put_route(admin, "no%20spaces").status() == 404
    expect put_route(admin, "north", max_grams: 0).status() == 400
    expect put_route(admin, "north", max_parcels: 0).status() == 400
    expect put_route(admin, "north", max_parcels: 2_001).status() == 400
    expect put_route(admin, "north", departure_time: "25:00").status() == 400
    expect put_route(admin, "north", time_zone: "Mars/Olympus").status() == 400
  })
}

// ## Scans

test "scans fill a cage to either cap, and then open the next" {
  with_depot(admin => {
    expect scan(admin, "a", 600).json_at("is_new_cage") == "true"
    expect scan(admin, "b", 400).json_at("is_new_cage") == "false"
    for barcode in ["c", "d", "e"] { expect outcome(scan(admin, barcode, 1)) == "north 2" }
    expect outcome(scan(admin, "f", 1)) == "north 3"
    expect outcome(scan(admin, "g", 1, "south")) == "south 1"
    expect outcome(look_up(admin, "b")) == "north 1"
  })
}

test "a repeated scan gets the same cage, and one that disagrees is refused" {
  with_depot(admin => {
    _ = scan(admin, "a", 900)
    _ = scan(admin, "b", 900)
    expect outcome(scan(admin, "a", 900)) == "north 1"
    expect outcome(scan(admin, "a", 899)) == "409 already_caged"
    expect outcome(scan(admin, "a", 900, "south")) == "409 already_caged"
  })
}

test "a scan that can't be placed saves nothing" {
  with_depot(admin => {
    expect outcome(scan(admin, "a", 1_001)) == "422 too_heavy"
    expect outcome(scan(admin, "a", 1, "west")) == "404 unknown_route"
    for grams in [0, -1, Int.max_value()] { expect scan(admin, "a", grams).status() == 400 }
    for barcode in ["", "a\r", " a", "a\u{1d}b"] { expect scan(admin, barcode, 1).status() == 400 }
    expect look_up(admin, "a").status() == 404
    expect test_db.rows("select number from cage").is_empty()
  })
}

test "a barcode may have any punctuation" {
  with_depot(admin => {
    barcode = `(00)1/..%&+'"\,{}`
    expect outcome(scan(admin, barcode, 1)) == "north 1"
    expect look_up(admin, barcode).text_at("barcode") == barcode
  })
}

test "a cage keeps the caps that it was opened with" {
  with_depot(admin => {
    _ = scan(admin, "a", 500)
    _ = put_route(admin, "north", max_grams: 100)
    expect outcome(scan(admin, "b", 500)) == "north 1"
    expect outcome(scan(admin, "c", 101)) == "422 too_heavy"
    expect outcome(scan(admin, "c", 100)) == "north 2"
  })
}

test "scans at the same time fill each cage before opening another" {
  with_depot(admin => {
    numbers = tasks.map_index(8, i => scan(admin, "p{i}", 300).int_at("cage"))
    expect numbers.sorted() == [1, 1, 1, 2, 2, 2, 3, 3]
  })
}

test "a parcel that's scanned for two routes at once goes in one cage" {
  with_depot(admin => {
    codes = ["north", "south"]
    outcomes = tasks.map_index(2, i => outcome(scan(admin, "a", 1, codes[i])))
    expect outcomes.sorted() == ["409 already_caged", outcome(look_up(admin, "a"))]
  })
}

// ## Seals and manifests

test "sealing a cage makes its manifest, once" {
  with_depot(admin => {
    for (barcode, grams) in [("b", 300), ("a", 200)] { _ = scan(admin, barcode, grams) }
    expect outcome(manifest(admin, 1)) == "409 not_sealed"

    sealed = seal(admin, 1)
    expect sealed.int_at("total_grams") == 500 and sealed.int_at("parcel_count") == 2
    expect sealed.text_at("sealed_by") == "supervisor"
    expect sealed.json_at("parcels") == `[{"barcode":"a","grams":200},{"barcode":"b","grams":300}]`

    wait(5s)
    expect seal(admin, 1).body == sealed.body and manifest(admin, 1).body == sealed.body
    expect outcome(seal(admin, 2)) == "404 unknown_cage"
    expect outcome(manifest(admin, 2)) == "404 unknown_cage"
  })
}

test "a supervisor sees the routes, their cages, and what's in each" {
  with_depot(admin => {
    expect admin.get("/routes").text_at("items.1.code") == "south"
    for (barcode, grams) in [("a", 600), ("b", 500), ("c", 70)] { _ = scan(admin, barcode, grams) }
    _ = scan(admin, "d", 9, "south")
    _ = seal(admin, 1)

    newest = admin.get("/routes/north/cages?limit=1")
    expect newest.int_at("items.0.total_grams") == 570
      and newest.int_at("items.0.parcel_count") == 2
    expect admin.get("/routes/north/cages?after={newest.text_at("next")}").int_at("items.0.cage")
      == 1
    for (status, number) in [("open", 2), ("sealed", 1)] {
      listed = admin.get("/routes/north/cages?status={status}")
      expect listed.int_at("items.size") == 1 and listed.int_at("items.0.cage") == number
    }

    shown = admin.get("/routes/north/cages/2")
    expect shown.json_at("is_sealed") == "false" and shown.text_at("parcels.1.barcode") == "c"
    expect outcome(admin.get("/routes/north/cages/3")) == "404 unknown_cage"
    expect outcome(admin.get("/routes/west/cages")) == "404 unknown_route"
  })
}

test "a manifest downloads as CSV that's safe to open in a spreadsheet" {
  with_depot(admin => {
    for (barcode, grams) in [("007", 100), ("=1+1", 20), (`a,"b`, 3)] {
      _ = scan(admin, barcode, grams)
    }

    expect outcome(admin.get("/routes/north/cages/1/manifest.csv")) == "409 not_sealed"
    move_clock(9h)
    _ = seal(admin, 1)

    file = admin.get("/routes/north/cages/1/manifest.csv")
    expect file.header("content-disposition").contains("manifest-north-1.csv")
    expect csv.rows(file.body.trim_prefix("\u{feff}"), ',').map(cells => cells.join("|")) == [
      "route|cage|sealed_at|barcode|parcels|grams",
      "north|1|2027-03-01T18:00:00.000Z|'007|1|100",
      "north|1|2027-03-01T18:00:00.000Z|'=1+1|1|20",
      `north|1|2027-03-01T18:00:00.000Z|a,"b|1|3`,
      "north|1|2027-03-01T18:00:00.000Z|Cage total|3|123",
    ]
  })
}

test "a spreadsheet can't take a barcode or a route's code for a date" {
  with_depot(admin => {
    _ = put_route(admin, "MAR12")
    for barcode in ["1-JAN", "OCT-4", "SEPT2"] { _ = scan(admin, barcode, 100, "MAR12") }
    _ = seal(admin, 1, "MAR12")

    rows = csv.rows(admin.get("/routes/MAR12/cages/1/manifest.csv").body, ',')
    expect rows[1..].map(cells => "{cells[0]} {cells[3]}")
      == ["'MAR12 '1-JAN", "'MAR12 'OCT-4", "'MAR12 'SEPT2", "'MAR12 Cage total"]
  })
}

// Scans the barcodes at 1,000 grams each, seals their cage, and returns its CSV without the
// heading.
fn sheet_of(admin: TestClient, barcodes: [Text], cage: Int) -> List<List<Text>> {
  for barcode in barcodes {
    expect outcome(scan(admin, barcode, 1_000)) == "north {cage}"
  }

  _ = seal(admin, cage)
  csv.rows(admin.get("/routes/north/cages/{cage}/manifest.csv").body, ',')[1..]
}

test "the CSV has a carrier's barcode as it is, and marks one that a spreadsheet might change" {
  with_depot(admin => {
    _ = put_route(admin, "north", max_grams: 400_000, max_parcels: 80)
    labels: List<Text> = ["1Z999AA10123456784", "AB12345", "JJD000390007123456789", "RR123456785GB"]
    expect sheet_of(admin, labels, 1).map(cells => cells[3..].join("|"))
      == labels.map(label => "{label}|1|1000") + ["Cage total|4|4000"]

    others: List<Text> = [
      "00340434161094042557", "12345E6", "12345e6", "=A12345", "AB-12345", "AB1234", "MAR2027",
      "OCT-4",
    ]

    expect sheet_of(admin, others, 2).map(cells => cells[3])
      == others.map(barcode => "'{barcode}") + ["Cage total"]
    listed = manifest(admin, 2)
    for i, barcode in others { expect listed.text_at("parcels.{i}.barcode") == barcode }
  })
}

// Generated text would seldom come near the rule's edges, so a barcode is drawn in pieces.
table Piece   | text: Str {
  zero        | "0"
  four_digits | "2027"
  five_digits | "12345"
  upper_e     | "E"
  lower_e     | "e"
  letter      | "z"
  month       | "MAR"
  hyphen      | "-"
  point       | "."
  equals      | "="
}

type Pieces = List<Piece> where 1 <= it.size <= 4

fn has_carriers_shape(barcode: Str) -> Bool {
  shape = barcode.bytes
    .map(byte => match byte {
      '0'..='9' => "9"
      'E' | 'e' => "E"
      'A'..='Z' | 'a'..='z' => "A"
      else => "?"
    })
    .join("")

  not shape.contains("?") and shape.contains("99999") and shape.contains("A")
}

// What the csv library writes for a code, which is safe from any spreadsheet.
fn cell_for_code(code: Str) -> Text {
  var sheet = csv.Writer.for_people(',', [:codes])
  sheet.write_row([code])
  csv.rows(sheet.take_text(), ',')[0][0]
}

test "just the barcodes that README.md names go unmarked" (drawn: [Pieces; 24]) {
  set_time_limit(5m)
  barcodes = Set.of(drawn.map(pieces => pieces.map(piece => piece.text).join(""))).keys().sorted()
  with_depot(admin => {
    _ = put_route(admin, "north", max_grams: 400_000, max_parcels: 80)
    rows = sheet_of(admin, barcodes, 1)
    for i, barcode in barcodes {
      expect rows[i][3]
        == if has_carriers_shape(barcode) { barcode } else { cell_for_code(barcode) }
    }
  })
}

test "a route's code is marked even if it looks like a carrier's barcode" {
  with_depot(admin => {
    _ = put_route(admin, "AB12345")
    _ = scan(admin, "AB12345", 100, "AB12345")
    _ = seal(admin, 1, "AB12345")

    rows = csv.rows(admin.get("/routes/AB12345/cages/1/manifest.csv").body, ',')
    expect rows[1..].map(cells => "{cells[0]} {cells[3]}")
      == ["'AB12345 AB12345", "'AB12345 Cage total"]
  })
}

test "each cage's CSV has its own parcels" {
  with_depot(admin => {
    for barcode in ["a", "b"] { _ = scan(admin, barcode, 600) }
    for (barcode, grams) in [("c", 700), ("d", 800)] { _ = scan(admin, barcode, grams, "south") }
    _ = seal(admin, 2, "south")

    file = admin.get("/routes/south/cages/2/manifest.csv")
    rows = csv.rows(file.body.trim_prefix("\u{feff}"), ',')
    expect rows[1..].map(cells => "{cells[0]} {cells[1]} {cells[3..].join(" ")}")
      == ["south 2 d 1 800", "south 2 Cage total 1 800"]
  })
}

test "a cage that another program has overfilled gets no manifest until it's put right" {
  with_depot(admin => {
    for barcode in ["a", "b"] { _ = scan(admin, barcode, 500) }
    with db.Pool = db.new_pool(), db.Db = test_db.of_scene() {
      db.transaction(tx => tx.execute("update parcel set grams = 501 where barcode = 'b'"))
    }

    expect seal(admin, 1).status() == 500
    expect outcome(manifest(admin, 1)) == "409 not_sealed"
    expect take_out(admin, "b").status() == 204
    expect seal(admin, 1).int_at("total_grams") == 500
  })
}

test "no sorter is sent to a sealed cage" {
  with_depot(admin => {
    for barcode in ["a", "b"] { _ = scan(admin, barcode, 600) }
    _ = seal(admin, 2)
    expect outcome(scan(admin, "b", 600)) == "409 sealed"
    expect outcome(scan(admin, "b", 600, "south")) == "409 sealed"
    expect outcome(scan(admin, "c", 100)) == "north 3"
    _ = seal(admin, 3)
    expect outcome(scan(admin, "d", 100)) == "north 4"
  })
}

test "no sorter is sent back to a cage that was wheeled away" {
  with_depot(admin => {
    _ = put_route(admin, "old", max_grams: 10_000, max_parcels: 10)
    expect told(scan(admin, "A", 8_000, "old")) == "old 1, new"
    expect told(scan(admin, "B", 5_000, "old")) == "old 2, new"
    _ = seal(admin, 2, "old")
    expect told(scan(admin, "C", 1_000, "old")) == "old 3, new"
    first = admin.get("/routes/old/cages/1")
    expect first.json_at("is_sealed") == "false"
    expect first.json_at("parcels") == `[{"barcode":"A","grams":8000}]`

    // A parcel may stay in the older cage, but once it's out it doesn't go back.
    expect told(scan(admin, "A", 8_000, "old")) == "old 1"
    expect told(move(admin, "A", "old")) == "old 1"
    expect take_out(admin, "A").status() == 204
    expect told(scan(admin, "A", 8_000, "old")) == "old 3"
    emptied = admin.get("/routes/old/cages/1")
    expect emptied.json_at("is_sealed") == "false" and emptied.json_at("parcels") == "[]"

    _ = seal(admin, 3, "old")
    _ = scan(admin, "D", 500)
    expect told(move(admin, "D", "old")) == "old 4, new"
    _ = seal(admin, 4, "old")
    _ = put_route(admin, "old", max_grams: 1_000, max_parcels: 10)
    expect told(scan(admin, "F", 1_500, "old")) == "422 too_heavy"
    expect admin.get("/routes/old/cages").int_at("items.size") == 4
  })
}

// These all act on one route, so that a few of them leave older cages open behind a sealed one.
type Sorting = scan(Hundreds) | move_in(Hundreds) | seal_newest | seal(Few) | take_out(Few)

test "a new parcel always goes in the cage that was fetched last" (shift: [Sorting; 16]) {
  set_time_limit(5m)
  with_depot(admin => {
    for code in ["north", "south"] { _ = put_route(admin, code, max_grams: 1_100) }
    for barcode in ["p1", "p2", "p3"] { _ = scan(admin, barcode, 600) }
    var fetched = 3
    for i, step in shift {
      reply = match step {
        :scan(hundreds) => scan(admin, "new{i}", hundreds * 100)
        :move_in(hundreds) => {
          _ = scan(admin, "new{i}", hundreds * 100, "south")
          move(admin, "new{i}", "north")
        }
        :seal_newest => seal(admin, fetched)
        :seal(number) => seal(admin, number)
        :take_out(number) => take_out(admin, "p{number}")
      }

      if step is not :scan(_) | :move_in(_) { continue }
      if reply.json_at("is_new_cage") == "true" { fetched += 1 }
      expect outcome(reply) == "north {fetched}"
    }
  })
}

test "a scan that races a seal is either on the manifest or in the next cage" {
  with_depot(admin => {
    _ = scan(admin, "first", 100)
    replies =
      tasks.map_index(3, i => if i == 1 { seal(admin, 1) } else { scan(admin, "p{i}", 100) })
    in_time = [0, 2].count(i => replies[i].int_at("cage") == 1)
    expect replies[1].int_at("parcel_count") == 1 + in_time
    expect manifest(admin, 1).body == replies[1].body
  })
}

// ## Missorted parcels

test "a moved parcel keeps its weight, and leaves room behind" {
  with_depot(admin => {
    _ = scan(admin, "a", 700)
    _ = scan(admin, "b", 700, "south")
    expect outcome(move(admin, "a", "south")) == "south 2"
    expect outcome(move(admin, "a", "south")) == "south 2"
    expect outcome(scan(admin, "c", 1_000)) == "north 1"
    expect seal(admin, 1).json_at("parcels") == `[{"barcode":"c","grams":1000}]`
    expect seal(admin, 2, "south").json_at("parcels") == `[{"barcode":"a","grams":700}]`
  })
}

test "a move says whether to fetch an empty cage" {
  with_depot(admin => {
    for barcode in ["a", "b"] { _ = scan(admin, barcode, 400) }
    expect move(admin, "a", "south").json_at("is_new_cage") == "true"
    expect move(admin, "a", "south").json_at("is_new_cage") == "false"
    expect move(admin, "b", "south").json_at("is_new_cage") == "false"
  })
}

test "a move that's refused leaves the parcel where it was" {
  with_depot(admin => {
    _ = put_route(admin, "bike", max_grams: 100)
    _ = scan(admin, "a", 700)
    expect outcome(move(admin, "a", "bike")) == "422 too_heavy"
    expect outcome(move(admin, "a", "west")) == "404 unknown_route"
    expect outcome(move(admin, "b", "south")) == "404 unknown_parcel"
    expect outcome(look_up(admin, "a")) == "north 1"
  })
}

test "a parcel that's taken out can be scanned afresh, and an emptied cage can be sealed" {
  with_depot(admin => {
    _ = scan(admin, "a", 700)
    expect take_out(admin, "a").status() == 204
    expect outcome(take_out(admin, "a")) == "404 unknown_parcel"
    expect outcome(scan(admin, "a", 70, "south")) == "south 1"
    expect seal(admin, 1).int_at("parcel_count") == 0
  })
}

test "nothing leaves a sealed cage" {
  with_depot(admin => {
    _ = scan(admin, "a", 700)
    sealed = seal(admin, 1)
    for route in ["north", "south"] { expect outcome(move(admin, "a", route)) == "409 sealed" }
    expect outcome(take_out(admin, "a")) == "409 sealed"
    expect manifest(admin, 1).body == sealed.body
  })
}

test "a parcel whose move races a seal is on exactly one manifest" {
  with_depot(admin => {
    _ = scan(admin, "a", 100)
    _ = scan(admin, "b", 200, "south")
    replies = tasks.map_index(3, i => match i {
      0 => move(admin, "a", "south")
      1 => move(admin, "b", "north")
      else => seal(admin, 1)
    })

    expect outcome(replies[0]) is "south 1" | "409 sealed"
    expect outcome(replies[1]) is "north 1" | "north 2"
    sealed =
      [replies[2], seal(admin, 2), seal(admin, 1, "south")].filter(reply => reply.status() == 200)
    expect sealed.sum(reply => reply.int_at("total_grams")) == 300
  })
}

// ## Scanners and supervisors

test "a scanner sorts parcels, and does nothing else" {
  with_depot(admin => {
    scanner = add_scanner(admin, "dock 1")
    expect outcome(scan(scanner, "a", 100)) == "north 1"
    expect outcome(move(scanner, "a", "south")) == "south 1"
    expect outcome(look_up(scanner, "a")) == "south 1"
    expect take_out(scanner, "a").status() == 204

    expect seal(scanner, 1).status() == 401 and put_route(scanner, "north").status() == 401
    expect try_add_scanner(scanner, "dock 2", password_of("admin")).status() == 401
    expect scan(anonymous(), "b", 100).status() == 401
  })
}

test "a key takes a password to make, and stops when its scanner is removed" {
  with_depot(admin => {
    expect try_add_scanner(admin, "dock 0", "a wrong password").status() == 403
    (lost, kept) = (add_scanner(admin, "dock 1"), add_scanner(admin, "dock 2"))
    id = admin.get("/scanners").int_at("items.0.id")
    expect admin.delete("/scanners/{id}").status() == 204
    expect admin.delete("/scanners/{id}").status() == 404
    expect scan(lost, "a", 100).status() == 401 and scan(kept, "a", 100).status() == 200
    expect admin.get("/scanners").int_at("items.size") == 1
  })
}

test "only the admin adds and removes supervisors, who may leave their scanners working" {
  with_depot(admin => {
    ann = add_supervisor(admin, "ann")
    scanner = add_scanner(ann, "dock 1")
    listed = admin.get("/supervisors")
    (admin_id, ann_id) = (listed.text_at("items.0.id"), listed.text_at("items.1.id"))
    expect try_add_supervisor(admin, "ann").status() == 409
    expect try_add_supervisor(ann, "bo").status() == 403
    expect ann.delete("/supervisors/{admin_id}").status() == 403
    expect admin.delete("/supervisors/{admin_id}").status() == 403

    expect admin.delete("/supervisors/{ann_id}?keep_scanners=true").status() == 204
    expect ann.get("/routes").status() == 401
      and try_log_in("ann", password_of("ann")).status() == 401
    expect scan(scanner, "a", 100).status() == 200
    expect admin.get("/scanners").text_at("items.0.added_by") == ann_id
  })
}

// Restarts the server with this ADMIN_NAME, and logs that admin in.
fn start_with_admin(name: Str) -> TestClient {
  start(["ADMIN_NAME={name}", "ADMIN_PASSWORD={password_of(name)}"])
  log_in(name)
}

fn remove_supervisor(admin: TestClient, name: Str, query: Str = "") -> Reply {
  admin.delete("/supervisors/{id_of(admin, name)}{query}")
}

test "a removed supervisor's scanners can't take a parcel out" {
  with_depot(admin => {
    sam = add_supervisor(admin, "sam")
    (s1, s2, t) = (add_scanner(sam, "S1"), add_scanner(sam, "S2"), add_scanner(admin, "T"))
    expect outcome(scan(s1, "G", 100)) == "north 1"

    expect remove_supervisor(admin, "sam").status() == 204
    for scanner in [s1, s2] { expect take_out(scanner, "G").status() == 401 }
    expect outcome(look_up(t, "G")) == "north 1"
    expect scanner_names(admin) == ["T"]
  })
}

test "a removal leaves the scanners working only if it says keep_scanners=true" {
  with_depot(admin => {
    kim = add_supervisor(admin, "kim")
    k = add_scanner(kim, "K")
    for value in [
      "maybe", "", "1", "0", "on", "off", "yes", "TRUE", "true%20", "true&keep_scanners=false",
    ] {
      expect remove_supervisor(admin, "kim", "?keep_scanners={value}").status() == 400
    }

    expect remove_supervisor(admin, "kim", "?keep_scanners").status() == 400
    expect kim.get("/routes").status() == 200 and scan(k, "a", 100).status() == 200

    id = id_of(admin, "kim")
    expect remove_supervisor(admin, "kim", "?keep_scanners=true").status() == 204
    expect try_log_in("kim", password_of("kim")).status() == 401

    // Nor does removing someone who has already gone end their scanners.
    expect admin.delete("/supervisors/{id}").status() == 404
    expect scan(k, "b", 100).status() == 200 and scanner_names(admin) == ["K"]

    expect admin.delete("/scanners/{admin.get("/scanners").int_at("items.0.id")}").status() == 204
    expect scan(k, "c", 100).status() == 401
  })
}

test "an admin's scanners stop when a later admin removes them, and not at a refusal" {
  with_depot(first => {
    t = add_scanner(first, "T")
    expect remove_supervisor(first, "admin").status() == 403
    expect scan(t, "a", 100).status() == 200

    expect remove_supervisor(start_with_admin("bo"), "admin").status() == 204
    expect scan(t, "b", 100).status() == 401
  })
}

test "a new admin can remove the last one, and not the other way round" {
  with_depot(first => {
    second = start_with_admin("bo")
    expect remove_supervisor(first, "bo").status() == 403
    expect remove_supervisor(second, "admin").status() == 204
    expect first.get("/routes").status() == 401
    expect try_log_in("admin", password_of("admin")).status() == 401
  })
}

type Staffing = new_admin | new_supervisor | new_scanner | restart_under_first_name

type History = List<Staffing> where it.size <= 5

test "whoever runs the server can shut out everyone who was ever let in" (history: History) {
  set_time_limit(5m)
  with_server(() => {
    var admin = log_in("admin"), scanners = List<TestClient>()
    var people: List<TestClient> = [admin]
    for i, step in history {
      match step {
        :new_admin => {
          admin = start_with_admin("admin{i}")
          people.push(admin)
        }
        :new_supervisor => people.push(add_supervisor(admin, "supervisor{i}"))
        :new_scanner => scanners.push(add_scanner(people[people.size - 1], "dock {i}"))
        :restart_under_first_name => _ = start_with_admin("admin")
      }
    }

    newest = start_with_admin("newest")
    for person in people {
      expect remove_supervisor(newest, person.name).status() == 204
    }

    // Nor does an old setting let anyone back in.
    start(["ADMIN_NAME=admin", "ADMIN_PASSWORD={password_of("admin")}"])
    for client in people + scanners {
      expect look_up(client, "a").status() == 401
      expect try_log_in(client.name, password_of(client.name)).status() == 401
    }
  })
}

type Person = admin | ann | bo

type Keeping = unsaid | no | yes

type Turnover = add_scanner(Person) | remove(Person, Keeping)

table query_for(keeping: Keeping) -> Str {
  :unsaid => ""
  :no     => "?keep_scanners=false"
  :yes    => "?keep_scanners=true"
}

data Handheld { client: TestClient, maker: Person?, works: Bool = true }

// A supervisor's name is used again after each removal, by someone who has made no scanner yet.
test "a removal stops just that person's scanners, unless they're kept" (steps: [Turnover; 8]) {
  set_time_limit(5m)
  with_server(() => {
    first = log_in("admin")
    boss = start_with_admin("boss")
    var people = Map.of_pairs([(Person.admin, first)])
    var handhelds: List<Handheld> = [Handheld { client: add_scanner(boss, "boss's"), maker: none }]
    for i, step in steps {
      :add_scanner(person) | :remove(person, _) = step
      if not people.has(person) { people[person] = add_supervisor(boss, person.name) }
      match step {
        :add_scanner(_) => handhelds.push(Handheld {
          client: add_scanner(people[person], "dock {i}"),
          maker: person,
        })
        :remove(_, keeping) => {
          expect remove_supervisor(boss, person.name, query_for(keeping)).status() == 204
          _ = people.swap_remove(person)
          for edit handheld in handhelds {
            if handheld.maker == person {
              (handheld.maker, handheld.works) = (none, keeping is :yes)
            }
          }
        }
      }
    }

    for handheld in handhelds {
      expect look_up(handheld.client, "a").status() == if handheld.works { 404 } else { 401 }
    }

    expect scanner_names(boss)
      == handhelds.filter(handheld => handheld.works).map(handheld => handheld.client.name)
  })
}

// The database is slowed, so that the removal can begin between any two of the other's statements.
test "a key that's being made as its maker is removed never works" {
  set_time_limit(5m)
  with_server(() => {
    admin = log_in("admin")
    sam = add_supervisor(admin, "sam")
    id = id_of(admin, "sam")
    set_peer("sql", :slow(50ms))
    (made, removed) = tasks.all(
      () => {
        _ = tasks.sleep(500ms)
        try_add_scanner(sam, "late", password_of("sam"))
      },
      () => {
        _ = tasks.sleep(50ms * each(0..36))
        admin.delete("/supervisors/{id}")
      },
    )

    expect removed.status() == 204 and scanner_names(admin).is_empty()
    if made.status() == 201 {
      expect look_up(scanner_with(made.text_at("key"), "late"), "a").status() == 401
    } else {
      // If the account goes between the sign-in and the password's check, no password matches.
      expect made.status() == 401 or outcome(made) == "403 bad_password"
    }
  })
}

test "once a removal is answered, no request by that person's keys is still to be saved" {
  with_depot(admin => {
    scanner = add_scanner(add_supervisor(admin, "sam"), "dock 1")
    _ = scan(scanner, "a", 100)
    (_, _, lines_when_answered) = tasks.all(
      () => hold_route("north", () => _ = tasks.sleep(2s)),
      () => {
        _ = tasks.sleep(500ms)
        take_out(scanner, "a")
      },
      () => {
        _ = tasks.sleep(1s)
        expect remove_supervisor(admin, "sam").status() == 204
        stored_lines()
      },
    )

    expect stored_lines() == lines_when_answered
  })
}

test "a key or a password is never stored, logged or shown again" {
  with_depot(admin => {
    since = checkpoint()
    ann = add_supervisor(admin.with_header("idempotency-key", "ann"), "ann")
    keyed = ann.with_header("idempotency-key", "dock 1")
    key = try_add_scanner(keyed, "dock 1", password_of("ann")).text_at("key")
    expect scan(as_user("dock 1").with_header("authorization", "Bearer {key}"), "a", 1).status()
      == 200

    later = [
      try_add_scanner(keyed, "dock 1", password_of("ann")),
      ann.get("/scanners"),
      admin.get("/supervisors"),
    ]
    for secret in [key, password_of("ann")] {
      expect not later.any(reply => reply.contains(secret))
      expect not test_db.read_rows().any(row => row.value.contains(secret))
      expect not since.was_logged(secret)
    }
  })
}

test "nobody else can tell which password a supervisor chose" {
  set_time_limit(5m)
  two_worlds.run(
    with_server,
    worlds => {
      admin = log_in("admin")
      _ = put_route(admin, "north")
      (ann, scanner) = (add_supervisor(admin, "ann"), add_scanner(admin, "dock 1"))
      _ = worlds.secretly_either(
        owner: ann,
        outsiders: [admin, scanner, anonymous()],
        () => try_change_password(ann, "known to ann alone"),
        () => try_change_password(ann, "another one, and rather longer"),
      )

      for outsider in [admin, scanner, anonymous()] { _ = check_in(outsider, "a") }

      // Logging in with it is meant to tell.
      _ = ann.post("/login", `{"name":"ann","password":"known to ann alone"}`)
    },
    except: ["POST /login"],
  )
}

test "a new password or a logout ends a session" {
  with_depot(admin => {
    ann = add_supervisor(admin, "ann")
    renewed = as_user("ann").with_login(try_change_password(ann, "known to ann alone"))
    expect ann.get("/routes").status() == 401 and renewed.get("/routes").status() == 200
    expect renewed.post("/logout", "").status() == 204 and renewed.get("/routes").status() == 401
    expect try_log_in("ann", "known to ann alone").status() == 200
  })
}

// ## Failures
// `simulate` runs a test many times, each with a different crash, lost reply or order of tasks.

fn scan_b_and_move_a(client: TestClient) -> List<Reply> {
  tasks.map_index(2, i => if i == 0 { scan(client, "b", 600) } else { move(client, "a", "north") })
}

test "whatever fails, a scan and a move that are sent again leave each parcel in one cage" {
  set_time_limit(5m)
  with_depot(admin => {
    _ = scan(admin, "a", 600, "south")
    first = simulate(() => scan_b_and_move_a(admin))
    again = scan_b_and_move_a(admin)

    expect again.map(reply => outcome(reply)).sorted() == ["north 1", "north 2"]
    for i, reply in first {
      if reply.end is :status(200) { expect outcome(reply) == outcome(again[i]) }
    }

    expect stored_lines()
      == ["{outcome(again[0])} has b of 600", "{outcome(again[1])} has a of 600"].sorted()
  })
}

test "whatever fails, a supervisor and their scanners go together or not at all" {
  set_time_limit(5m)
  with_server(() => {
    admin = log_in("admin")
    sam = add_supervisor(admin, "sam")
    clients = [sam, add_scanner(sam, "dock 1"), add_scanner(sam, "dock 2")]
    id = id_of(admin, "sam")
    removed = simulate(() => admin.delete("/supervisors/{id}"))

    is_gone = admin.get("/supervisors").int_at("items.size") == 1
    expect is_gone or removed.end is not :status(204)
    for client in clients {
      expect look_up(client, "a").status() == if is_gone { 401 } else { 404 }
    }

    expect scanner_names(admin).size == if is_gone { 0 } else { 2 }
  })
}

// Without `replay`, `simulate` chooses the faults.
fn depart_with_faults(replay: Str? = none) {
  with_depot(admin => {
    for barcode in ["a", "b"] { _ = scan(admin, barcode, 600) }
    if replay is some(faults) {
      simulate(replay: faults, pass_departure)
    } else {
      simulate(pass_departure)
    }

    expect becomes_true(
      5m,
      () => stored_lines() == [
        "north 1 has a of 600",
        "north 1 lists 1 of 600",
        "north 2 has b of 600",
        "north 2 lists 1 of 600",
      ],
    )
  })
}

test "whatever fails, a departure seals each of its cages" {
  set_time_limit(5m)
  depart_with_faults()
}

test "the server starts even if its connection is reset as it adds the admin" {
  depart_with_faults(
    "random_fault(step, 1), random_fault(step, 4), random_fault(step, 9), random_fault(step, 13), random_fault(step, 15), order(4096808000), dice(1024202)"
  )
}

// A new migration can make the faults above miss, so this tries each point of a start.
test "the server starts whenever its connections are reset" {
  set_time_limit(5m)
  with_server(() => {
    kill()
    set_peer("sql", :slow(50ms), optional: true)
    _ = tasks.all(
      () => start([]),
      () => {
        _ = tasks.sleep(100ms * each(0..30))
        set_peer("sql", :down, optional: true)
        _ = tasks.sleep(10ms)
        set_peer("sql", :ok)
      },
    )

    expect becomes_true(1m, () => try_log_in("admin", password_of("admin")).end is :status(200))
  })
}

// ## Every route
// These find each route by themselves, including any that's added later.

fn set_up_shift(name: Str) -> Customer {
  admin = log_in("admin")
  supervisor = add_supervisor(admin, name)
  scanner = add_scanner(supervisor, "{name}'s scanner")
  (first, second) = ("{name}-1", "{name}-2")
  for code in [first, second] { _ = put_route(supervisor, code, max_parcels: 2) }
  for i in 0..4 { _ = scan(scanner, "{name}-parcel-{i}", 400, first) }
  _ = seal(supervisor, 1, first)
  _ = manifest(supervisor, 1, first)
  _ = look_up(scanner, "{name}-parcel-2")
  _ = move(scanner, "{name}-parcel-2", second)
  _ = correct(scanner, "{name}-parcel-2", 500)
  _ = take_out(scanner, "{name}-parcel-3")

  _ = put_route(supervisor, "{name}-3")
  reasons = ["not_home", "missed_truck", "refused", "bad_address", "damaged"]
  for reason in reasons { _ = scan(scanner, "{name}-{reason}", 100, "{name}-3") }
  _ = send_truck(supervisor, "{name}-3")
  for reason in reasons { _ = check_in(scanner, "{name}-{reason}", reason) }
  _ = release(supervisor, "{name}-damaged")

  Customer {
    people: [supervisor, scanner],
    staff: [admin],
    staff_only: ["/supervisors/*"],
    refused: [
      (scanner, "/* except /scans /moves /removals /weights /parcels /returns /login /healthz"),
      (scanner, "GET /returns"),
      (anonymous(), "/* except /login /healthz"),
    ],
  }
}

test "each route lets in only those whom it's for" {
  set_time_limit(5m)
  access_test.run(with_server, set_up_shift, [:shared("/*")])
}

test "no sequence of requests gets a 500" (seed: request_search.Seed) {
  set_time_limit(5m)
  request_search.run(with_server, seed, set_up_shift)
}
