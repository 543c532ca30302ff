// Correcting a parcel's weight where it lies.
import tasks
import server/scenarios { anonymous }
import ../main { with_server }
import ./helpers {
  add_scanner, body_or_refusal, check_in, contents_in, correct, csv_rows, download_csv,
  get_ahead_of_job, go_round, left_ats, listed_back, log_in, look_up, manifest, move, outcome,
  pass_departure, put_route, queue_over_departure, record_of, release, scan, seal, send_truck,
  state, stored_lines, take_out, told, with_depot, with_key,
}

with main

test "a correction that would overfill the cage is refused, whatever the route's caps are now" {
  with_depot(admin => {
    for barcode in ["a", "b"] { _ = scan(admin, barcode, 400) }
    _ = put_route(admin, "north", max_grams: each(100, 1_000, 5_000))
    for grams in [601, 1_001, 1_000_000_000] {
      expect told(correct(admin, "a", grams)) == "422 too_heavy"
    }

    expect stored_lines() == ["north 1 has a of 400", "north 1 has b of 400"]
    expect told(correct(admin, "a", 600)) == "north 1"
    expect stored_lines() == ["north 1 has a of 600", "north 1 has b of 400"]
    expect left_ats(admin).size == 1
  })
}

test "a correction needs a barcode and a weight that a scan would take" {
  with_depot(admin => {
    _ = scan(admin, "a", 400)
    for grams in [0, 1_000_000_001] { expect correct(admin, "a", grams).status() == 400 }
    for barcode in ["", "a\r", " a"] { expect correct(admin, barcode, 1).status() == 400 }
    expect stored_lines() == ["north 1 has a of 400"]
  })
}

test "no weight changes once the cage is sealed or its truck is due" {
  with_depot(admin => {
    _ = scan(admin, "a", 400)
    match each(0..3) {
      0 => _ = seal(admin, 1)
      1 => get_ahead_of_job()
      else => pass_departure()
    }

    for grams in [399, 401, 1_001] { expect told(correct(admin, "a", grams)) == "409 sealed" }
    expect told(correct(admin, "a", 400)) == "north 1"
    expect stored_lines() == ["north 1 has a of 400", "north 1 lists 1 of 400"]
  })
}

test "a correction that waits for a lock until its truck has left is refused" {
  with_depot(admin => {
    _ = scan(admin, "a", 100)
    expect outcome(queue_over_departure("north", 1, _ => correct(admin, "a", 200))[0])
      == "409 sealed"
  })
}

test "two corrections and a scan at once don't all get a cage's last room" {
  with_depot(admin => {
    barcodes = ["a", "b"]
    for barcode in barcodes { _ = scan(admin, barcode, 300) }
    outcomes = tasks.map_index(3, i => {
      outcome(if i < 2 { correct(admin, barcodes[i], 700) } else { scan(admin, "c", 400) })
    })

    expect outcomes.count(text => text == "north 1") == 1
    expect seal(admin, 1).int_at("total_grams") == 1_000
  })
}

test "a correction is for the parcel's present trip, and doesn't find one that's back" {
  with_depot(admin => {
    expect go_round(admin, "a", "damaged") == "held"
    went = record_of(admin, 1)
    for grams in [100, 200] {
      expect outcome(correct(admin, "a", grams)) == "404 unknown_parcel"
    }

    back = release(admin, "a")
    _ = scan(admin, "a", 300)
    expect told(correct(admin, "a", 200)) == "north 2"
    expect state(look_up(admin, "a")) == "caged in north 2 200 after damaged north 1 100"
    expect listed_back(admin).is_empty() and record_of(admin, 1) == went

    _ = take_out(admin, "a")
    expect look_up(admin, "a").body == back.body and listed_back(admin) == ["a"]
  })
}

test "a corrected weight carries through later scans, a move, a seal and a return" {
  with_server(() => {
    admin = log_in("admin")
    scanner = add_scanner(admin, "dock 1")
    (w1, w2) = (with_key(scanner, "w1"), with_key(scanner, "w2"))
    for code in ["upper", "lower"] { _ = put_route(admin, code, max_grams: 10_000) }

    // WA is heavier than it read.
    scanned = scan(w1, "WA", 2_000, "upper")
    expect outcome(scan(scanner, "WB", 3_000, "upper")) == "upper 1"
    for _ in 0..2 {
      expect body_or_refusal(correct(scanner, "WA", 2_600))
        == `{"barcode":"WA","grams":2600,"route":"upper","cage":1,"is_new_cage":false}`
    }

    expect state(look_up(scanner, "WA")) == "caged in upper 1 2600"
    expect contents_in(admin.get("/routes/upper/cages/1")).starts_with("upper 1 has 2 of 5600:")

    // Later scans go by its new weight.
    expect told(scan(scanner, "WA", 2_600, "upper")) == "upper 1"
    expect told(scan(scanner, "WA", 2_000, "upper")) == "409 already_caged"
    expect scan(w1, "WA", 2_000, "upper").body == scanned.body
    expect state(look_up(scanner, "WA")) == "caged in upper 1 2600"
    expect told(scan(scanner, "WC", 4_500, "upper")) == "upper 2, new"

    // WB is corrected in a cage that's no longer current.
    expect told(correct(scanner, "WB", 1_000)) == "upper 1"
    expect admin.get("/routes/upper/cages/1").int_at("total_grams") == 3_600
    expect told(scan(scanner, "WD", 500, "upper")) == "upper 2"
    expect told(correct(scanner, "WB", 1_500)) == "upper 1"
    expect admin.get("/routes/upper/cages/1").int_at("total_grams") == 4_100
    expect left_ats(admin, "upper").size == 2

    // A repeat under a key.
    corrected = correct(w2, "WC", 4_000)
    expect corrected.int_at("grams") == 4_000
    expect correct(scanner, "WC", 4_200).int_at("grams") == 4_200
    expect correct(w2, "WC", 4_000).body == corrected.body
    expect state(look_up(scanner, "WC")) == "caged in upper 2 4200"
    expect admin.get("/routes/upper/cages/2").int_at("total_grams") == 4_700

    // A move and a seal.
    moved = move(scanner, "WA", "lower")
    expect outcome(moved) == "lower 1" and moved.int_at("grams") == 2_600
    expect contents_in(seal(admin, 1, "upper"))
      == `upper 1 has 1 of 1500: [{"barcode":"WB","grams":1500}]`
    rows = csv_rows(download_csv(admin, 1, "upper"))
    expect rows.map(cells => cells[3..].join("|")) == ["WB|1|1500", "Cage total|1|1500"]

    // Refusals.
    expect outcome(correct(scanner, "WZ", 100)) == "404 unknown_parcel"
    for rest in [`,"grams":0`, `,"grams":-5`, `,"grams":1.5`, ""] {
      expect scanner.post("/weights", `{"barcode":"WD"` + rest + "}").status() == 400
    }

    expect correct(anonymous(), "WD", 600).status() == 401
    expect state(look_up(scanner, "WD")) == "caged in upper 2 500"
    expect told(correct(admin, "WD", 600)) == "upper 2"

    // WC comes back, and goes out again.
    _ = send_truck(admin, "upper", 10_000)
    expect state(check_in(scanner, "WC")) == "returned after not_home upper 2 4200"
    expect outcome(correct(scanner, "WC", 3_900)) == "404 unknown_parcel"
    expect outcome(scan(scanner, "WC", 4_200, "upper")) == "upper 3"
    expect told(correct(scanner, "WC", 3_900)) == "upper 3"
    expect state(look_up(scanner, "WC")) == "caged in upper 3 3900 after not_home upper 2 4200"
    expect contents_in(manifest(admin, 2, "upper"))
      == `upper 2 has 2 of 4800: [{"barcode":"WC","grams":4200},{"barcode":"WD","grams":600}]`
  })
}
