// Parcels that come back: check-ins, holds, releases and later trips.
import tasks
import time
import server/scenarios { wait }
import ../main { with_server }
import ./helpers {
  add_scanner, check_in, contents_in, first_truck, get_ahead_of_job, go_round, left_ats,
  listed_back, log_in, look_up, manifest, move, outcome, pass_departure, put_route, record_of,
  release, run_sql, scan, seal, send_truck, state, take_out, told, with_depot,
}

with main

test "a parcel is checked in once its cage has left, and is then in no cage" {
  with_depot(admin => {
    scanner = add_scanner(admin, "dock 1")
    for barcode in ["a", "b"] { _ = scan(scanner, barcode, 600) }
    sealed = seal(admin, 1)
    expect state(look_up(scanner, "a")) == "caged in north 1 600"
    for barcode in ["a", "b"] { expect state(check_in(scanner, barcode)) == "409 not_left" }
    expect state(check_in(scanner, "z")) == "404 unknown_parcel"
    for reason in ["lost", "", "NOT_HOME"] { expect check_in(scanner, "a", reason).status() == 400 }

    pass_departure()
    expect state(look_up(scanner, "a")) == "left in north 1 600"
    before = Clock.now()
    back = check_in(scanner, "a")
    expect state(back) == "returned after not_home north 1 600"
    returned_at = time.parse(back.text_at("returns.0.returned_at")) else panic("a time")
    expect before <= returned_at <= Clock.now()

    wait(5s)
    expect check_in(scanner, "a").body == back.body and look_up(scanner, "a").body == back.body
    expect state(check_in(scanner, "a", "damaged")) == "409 already_returned"
    for route in ["north", "south"] {
      expect outcome(move(scanner, "a", route)) == "404 unknown_parcel"
    }

    expect outcome(take_out(scanner, "a")) == "404 unknown_parcel"
    expect outcome(scan(scanner, "b", 600)) == "409 sealed"
    expect manifest(admin, 1).body == sealed.body
  })
}

test "a parcel that's looked up or checked in ahead of the job has left" {
  with_depot(admin => {
    _ = scan(admin, "a", 100)
    get_ahead_of_job()
    match each(0..2) {
      0 => expect state(look_up(admin, "a")) == "left in north 1 100"
      else => expect state(check_in(admin, "a")) == "returned after not_home north 1 100"
    }

    expect manifest(admin, 1).text_at("sealed_at") == first_truck
  })
}

test "a parcel that's back goes out like a new one, and its old cage still shows it" {
  with_depot(admin => {
    for barcode in ["a", "b"] { _ = scan(admin, barcode, 400) }
    _ = send_truck(admin)
    went = record_of(admin, 1)
    back = check_in(admin, "a")
    expect told(scan(admin, "a", 1_001)) == "422 too_heavy"
    expect told(scan(admin, "a", 500)) == "north 2, new"
    expect told(scan(admin, "a", 500)) == "north 2"
    expect told(scan(admin, "a", 400)) == "409 already_caged"
    expect state(check_in(admin, "a")) == "409 not_left"

    expect take_out(admin, "a").status() == 204
    expect look_up(admin, "a").body == back.body
    expect told(scan(admin, "a", 600)) == "north 2"
    expect told(move(admin, "a", "south")) == "south 1, new"
    expect state(look_up(admin, "a")) == "caged in south 1 600 after not_home north 1 400"

    _ = send_truck(admin, "south")
    expect told(scan(admin, "a", 600)) == "409 sealed"
    expect state(check_in(admin, "a", "missed_truck"))
      == "returned after not_home north 1 400, missed_truck south 1 600"
    expect state(check_in(admin, "a", "not_home")) == "409 already_returned"
    expect record_of(admin, 1) == went and seal(admin, 1).body == went[1]
  })
}

test "a parcel can be moved to the route whose newest cage it left in" {
  with_depot(admin => {
    _ = scan(admin, "a", 400)
    _ = send_truck(admin)
    went = record_of(admin, 1)
    _ = check_in(admin, "a")
    _ = scan(admin, "a", 500, "south")
    expect told(move(admin, "a", "north")) == "north 2, new"
    expect state(look_up(admin, "a")) == "caged in north 2 500 after not_home north 1 400"
    expect record_of(admin, 1) == went
  })
}

test "a held parcel goes into no cage until a supervisor releases it" {
  reason = each("refused", "bad_address", "damaged")
  with_depot(admin => {
    scanner = add_scanner(admin, "dock 1")
    expect go_round(admin, "a", reason) == "held"
    expect release(scanner, "a").status() == 401
    expect state(check_in(scanner, "a", reason)) == "held after {reason} north 1 100"
    expect state(check_in(scanner, "a", "missed_truck")) == "409 already_returned"
    for client in [scanner, admin] { expect outcome(scan(client, "a", 100)) == "409 held" }
    expect outcome(scan(scanner, "a", 1_001, "south")) == "409 held"
    expect outcome(scan(scanner, "a", 100, "west")) == "404 unknown_route"
    expect outcome(move(scanner, "a", "south")) == "404 unknown_parcel"
    expect outcome(take_out(scanner, "a")) == "404 unknown_parcel"

    released = "returned after {reason} north 1 100"
    expect state(release(admin, "a")) == released
      and state(check_in(admin, "a", reason)) == released
    expect told(scan(scanner, "a", 100)) == "north 2, new"
    _ = take_out(scanner, "a")
    expect state(look_up(scanner, "a")) == released
  })
}

test "a parcel's third not_home holds it, and so does each later one" {
  with_depot(admin => {
    expect go_round(admin, "other", "not_home") == "returned"
    for (reason, status) in [
      ("missed_truck", "returned"),
      ("not_home", "returned"),
      ("damaged", "held"),
      ("not_home", "returned"),
      ("missed_truck", "returned"),
      ("not_home", "held"),
      ("missed_truck", "returned"),
      ("not_home", "held"),
    ] {
      expect go_round(admin, "a", reason) == status
      _ = release(admin, "a")
    }
  })
}

test "the parcels that are back are listed by their latest return" {
  with_depot(admin => {
    for barcode in ["a", "b", "c", "d"] { _ = scan(admin, barcode, 100) }
    _ = send_truck(admin)
    for (barcode, reason) in [("b", "not_home"), ("c", "refused"), ("a", "not_home")] {
      _ = check_in(admin, barcode, reason)
    }

    expect listed_back(admin) == ["b", "c", "a"]
    expect listed_back(admin, "held") == ["c"] and listed_back(admin, "returned") == ["b", "a"]
    expect admin.get("/returns?status=left").status() == 400

    _ = scan(admin, "b", 100)
    _ = move(admin, "b", "south")
    expect listed_back(admin) == ["c", "a"]
    _ = take_out(admin, "b")
    _ = release(admin, "c")
    expect listed_back(admin, "returned") == ["b", "c", "a"]
    _ = go_round(admin, "b", "not_home")
    expect listed_back(admin) == ["c", "a", "b"]
  })
}

test "parcels that came back at the same time are listed by barcode" {
  with_depot(admin => {
    for barcode in ["c", "a", "B", "b", "-"] { _ = scan(admin, barcode, 100) }
    pass_departure()
    run_sql("insert into parcel_return select barcode, trip, 'not_home', now(), false from parcel")

    expect listed_back(admin) == ["-", "B", "a", "b", "c"]
  })
}

test "parcels come back, go out again, and are held, released and listed, over several trucks" {
  with_server(() => {
    admin = log_in("admin")
    scanner = add_scanner(admin, "dock 1")
    for code in ["east", "west"] { _ = put_route(admin, code, max_grams: 10_000) }

    // Before the truck.
    for (barcode, grams) in [("RA", 4_000), ("RB", 3_000)] {
      _ = scan(scanner, barcode, grams, "east")
    }

    sealed = seal(admin, 1, "east")
    expect told(scan(scanner, "RC", 2_000, "east")) == "east 2, new"
    papers = record_of(admin, 1, "east")
    expect left_ats(admin, "east") == ["null", "null"]
    expect look_up(scanner, "RA").body
      == `{"barcode":"RA","grams":4000,"route":"east","cage":1,"status":"caged","returns":[]}`
    for barcode in ["RA", "RC"] { expect state(check_in(scanner, barcode)) == "409 not_left" }
    expect state(check_in(scanner, "RZ")) == "404 unknown_parcel"
    expect check_in(scanner, "RA", "lost").status() == 400

    // RA comes back.
    left_at = send_truck(admin, "east", 10_000)
    expect left_ats(admin, "east") == [left_at, left_at]
    expect manifest(admin, 1, "east").body == sealed.body
    expect state(look_up(scanner, "RA")) == "left in east 1 4000"
    expect told(scan(scanner, "RA", 4_000, "east")) == "409 sealed"
    back = check_in(scanner, "RA")
    expect state(back) == "returned after not_home east 1 4000"
    expect check_in(scanner, "RA").body == back.body
    expect state(check_in(scanner, "RA", "damaged")) == "409 already_returned"
    expect outcome(move(scanner, "RA", "west")) == "404 unknown_parcel"
    expect outcome(take_out(scanner, "RA")) == "404 unknown_parcel"

    // It's caged again.
    expect told(scan(scanner, "RA", 12_000, "east")) == "422 too_heavy"
    expect look_up(scanner, "RA").body == back.body
    expect told(scan(scanner, "RA", 4_200, "east")) == "east 3, new"
    expect state(check_in(scanner, "RA")) == "409 not_left"
    _ = take_out(scanner, "RA")
    expect look_up(scanner, "RA").body == back.body
    expect told(scan(scanner, "RA", 4_200, "west")) == "west 1, new"
    expect told(move(scanner, "RA", "east")) == "east 3"
    expect contents_in(admin.get("/routes/east/cages/1"))
      == `east 1 has 2 of 7000: [{"barcode":"RA","grams":4000},{"barcode":"RB","grams":3000}]`
    expect record_of(admin, 1, "east")[1..] == papers[1..]

    // Its third not_home holds it.
    _ = send_truck(admin, "east", 10_000)
    expect check_in(scanner, "RA", "missed_truck").text_at("status") == "returned"
    for (cage, status) in [(4, "returned"), (5, "held")] {
      expect outcome(scan(scanner, "RA", 4_200, "east")) == "east {cage}"
      _ = send_truck(admin, "east", 10_000)
      expect check_in(scanner, "RA").text_at("status") == status
    }

    four =
      "not_home east 1 4000, missed_truck east 3 4200, not_home east 4 4200, not_home east 5 4200"
    expect state(look_up(scanner, "RA")) == "held after {four}"
    expect left_ats(admin, "east")[0] == left_at

    // It's released, and held again.
    expect told(scan(scanner, "RA", 4_200, "east")) == "409 held"
    expect left_ats(admin, "east").size == 5
    expect release(scanner, "RA").status() == 401
    expect state(release(admin, "RA")) == "returned after {four}"
    expect state(check_in(scanner, "RA")) == "returned after {four}"
    expect outcome(scan(scanner, "RA", 4_200, "east")) == "east 6"
    _ = take_out(scanner, "RA")
    expect state(look_up(scanner, "RA")) == "returned after {four}"
    expect outcome(scan(scanner, "RA", 4_200, "east")) == "east 6"
    _ = send_truck(admin, "east", 10_000)
    expect state(check_in(scanner, "RA")) == "held after {four}, not_home east 6 4200"

    // The list.
    expect check_in(scanner, "RC", "refused").text_at("status") == "held"
    _ = check_in(scanner, "RB")
    expect listed_back(admin) == ["RA", "RC", "RB"]
    expect listed_back(admin, "held") == ["RA", "RC"] and listed_back(admin, "returned") == ["RB"]
    expect outcome(scan(scanner, "RB", 3_000, "east")) == "east 7"
    expect listed_back(admin) == ["RA", "RC"]
    expect scanner.get("/returns").status() == 401

    // Ten scanners at once.
    scanners = List.filled_by(10, i => add_scanner(admin, "gate {i}"))
    _ = send_truck(admin, "east", 10_000)
    expect tasks.map_index(10, i => state(check_in(scanners[i], "RB")))
      == List.filled(10, Text("returned after not_home east 1 3000, not_home east 7 3000"))
    codes = ["east", "west"]
    scans = tasks.map_index(10, i => outcome(scan(scanners[i], "RB", 3_000, codes[i % 2])))
    caged = look_up(scanner, "RB")
    for i, scanned in scans {
      expect scanned
        == if codes[i % 2] == caged.text_at("route") { outcome(caged) } else { "409 already_caged" }
    }
  })
}
