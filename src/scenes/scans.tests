// Which cage a scanned parcel goes in.
import tasks
import server/test_db
import ../main
import ./helpers { look_up, move, outcome, put_route, scan, seal, take_out, told, with_depot }
import ./steps { Few, Hundreds }

with main

test "scans fill a cage to either cap, and then open the next" {
  with_depot(admin => {
    expect scan(admin, "a", 600).json_at("is_new_cage") == "true"
    expect scan(admin, "b", 400).json_at("is_new_cage") == "false"
    for barcode in ["c", "d", "e"] { expect outcome(scan(admin, barcode, 1)) == "north 2" }
    expect outcome(scan(admin, "f", 1)) == "north 3"
    expect outcome(scan(admin, "g", 1, "south")) == "south 1"
    expect outcome(look_up(admin, "b")) == "north 1"
  })
}

test "a repeated scan gets the same cage, and one that disagrees is refused" {
  with_depot(admin => {
    _ = scan(admin, "a", 900)
    _ = scan(admin, "b", 900)
    expect outcome(scan(admin, "a", 900)) == "north 1"
    expect outcome(scan(admin, "a", 899)) == "409 already_caged"
    expect outcome(scan(admin, "a", 900, "south")) == "409 already_caged"
  })
}

test "a scan that can't be placed saves nothing" {
  with_depot(admin => {
    expect outcome(scan(admin, "a", 1_001)) == "422 too_heavy"
    expect outcome(scan(admin, "a", 1, "west")) == "404 unknown_route"
    for grams in [0, -1, Int.max_value()] { expect scan(admin, "a", grams).status() == 400 }
    for barcode in ["", "a\r", " a", "a\u{1d}b"] { expect scan(admin, barcode, 1).status() == 400 }
    expect look_up(admin, "a").status() == 404
    expect test_db.rows("select number from cage").is_empty()
  })
}

test "a barcode may have any punctuation" {
  with_depot(admin => {
    barcode = `(00)1/..%&+'"\,{}`
    expect outcome(scan(admin, barcode, 1)) == "north 1"
    expect look_up(admin, barcode).text_at("barcode") == barcode
  })
}

test "upper and lower case differ, in a barcode and in a route's code" {
  with_depot(admin => {
    _ = put_route(admin, "North")
    _ = scan(admin, "TC", 200, "north")
    expect outcome(scan(admin, "tc", 200, "North")) == "North 1"
    expect outcome(look_up(admin, "TC")) == "north 1"
    expect outcome(scan(admin, "TD", 200, "NORTH")) == "404 unknown_route"
  })
}

test "a cage keeps the caps that it was opened with" {
  with_depot(admin => {
    _ = scan(admin, "a", 500)
    _ = put_route(admin, "north", max_grams: 100)
    expect outcome(scan(admin, "b", 500)) == "north 1"
    expect outcome(scan(admin, "c", 101)) == "422 too_heavy"
    expect outcome(scan(admin, "c", 100)) == "north 2"
  })
}

test "scans at the same time fill each cage before opening another" {
  with_depot(admin => {
    numbers = tasks.map_index(8, i => scan(admin, "p{i}", 300).int_at("cage"))
    expect numbers.sorted() == [1, 1, 1, 2, 2, 2, 3, 3]
  })
}

test "a parcel that's scanned for two routes at once goes in one cage" {
  with_depot(admin => {
    codes = ["north", "south"]
    outcomes = tasks.map_index(2, i => outcome(scan(admin, "a", 1, codes[i])))
    expect outcomes.sorted() == ["409 already_caged", outcome(look_up(admin, "a"))]
  })
}

// ## Older cages

test "no sorter is sent to a sealed cage" {
  with_depot(admin => {
    for barcode in ["a", "b"] { _ = scan(admin, barcode, 600) }
    _ = seal(admin, 2)
    expect outcome(scan(admin, "b", 600)) == "409 sealed"
    expect outcome(scan(admin, "b", 600, "south")) == "409 sealed"
    expect outcome(scan(admin, "c", 100)) == "north 3"
    _ = seal(admin, 3)
    expect outcome(scan(admin, "d", 100)) == "north 4"
  })
}

test "no sorter is sent back to a cage that was wheeled away" {
  with_depot(admin => {
    _ = put_route(admin, "old", max_grams: 10_000, max_parcels: 10)
    expect told(scan(admin, "A", 8_000, "old")) == "old 1, new"
    expect told(scan(admin, "B", 5_000, "old")) == "old 2, new"
    _ = seal(admin, 2, "old")
    expect told(scan(admin, "C", 1_000, "old")) == "old 3, new"
    first = admin.get("/routes/old/cages/1")
    expect first.json_at("is_sealed") == "false"
    expect first.json_at("parcels") == `[{"barcode":"A","grams":8000}]`

    // A parcel may stay in the older cage, but once it's out it doesn't go back.
    expect told(scan(admin, "A", 8_000, "old")) == "old 1"
    expect told(move(admin, "A", "old")) == "old 1"
    expect take_out(admin, "A").status() == 204
    expect told(scan(admin, "A", 8_000, "old")) == "old 3"
    emptied = admin.get("/routes/old/cages/1")
    expect emptied.json_at("is_sealed") == "false" and emptied.json_at("parcels") == "[]"

    _ = seal(admin, 3, "old")
    _ = scan(admin, "D", 500)
    expect told(move(admin, "D", "old")) == "old 4, new"
    _ = seal(admin, 4, "old")
    _ = put_route(admin, "old", max_grams: 1_000, max_parcels: 10)
    expect told(scan(admin, "F", 1_500, "old")) == "422 too_heavy"
    expect admin.get("/routes/old/cages").int_at("items.size") == 4
  })
}

// These all act on one route, so that a few of them leave older cages open behind a sealed one.
type Sorting = scan(Hundreds) | move_in(Hundreds) | seal_newest | seal(Few) | take_out(Few)

test "a new parcel always goes in the cage that was fetched last" (shift: [Sorting; 16]) {
  set_time_limit(5m)
  with_depot(admin => {
    for code in ["north", "south"] { _ = put_route(admin, code, max_grams: 1_100) }
    for barcode in ["p1", "p2", "p3"] { _ = scan(admin, barcode, 600) }
    var fetched = 3
    for i, step in shift {
      reply = match step {
        :scan(hundreds) => scan(admin, "new{i}", hundreds * 100)
        :move_in(hundreds) => {
          _ = scan(admin, "new{i}", hundreds * 100, "south")
          move(admin, "new{i}", "north")
        }
        :seal_newest => seal(admin, fetched)
        :seal(number) => seal(admin, number)
        :take_out(number) => take_out(admin, "p{number}")
      }

      if step is not :scan(_) | :move_in(_) { continue }
      if reply.json_at("is_new_cage") == "true" { fetched += 1 }
      expect outcome(reply) == "north {fetched}"
    }
  })
}
