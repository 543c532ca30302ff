// Trucks leaving. "The job" is the server's background task that sends each one off on time.
import time
import server/scenarios { becomes_true, consistently, day, kill, move_clock, start, wait }
import server/test_db
import ../main
import ./helpers {
  check_in, correct, first_truck, get_ahead_of_job, go_round, left_ats, manifest, move, outcome,
  pass_departure, put_route, queue_over_departure, release, run_sql, scan, seal, send_truck,
  take_out, with_depot,
}

with main

// ## When a truck leaves

test "the departure time seals that route's open cages, every day" {
  with_depot(admin => {
    _ = put_route(admin, "south", departure_time: "20:00", time_zone: "Europe/Paris")
    for barcode in ["a", "b", "c"] { _ = scan(admin, barcode, 600) }
    _ = scan(admin, "d", 600, "south")
    early = seal(admin, 2)

    move_clock(8h + 55m)
    expect consistently(3s, () => manifest(admin, 1).status() == 409)
    move_clock(5m)
    expect becomes_true(5s, () => manifest(admin, 1).status() == 200)
    expect manifest(admin, 3).text_at("sealed_by") == "departure"
    expect manifest(admin, 3).text_at("sealed_at") == "2027-03-01T18:00:00.000Z"
    expect manifest(admin, 2).body == early.body
    expect outcome(manifest(admin, 1, "south")) == "409 not_sealed"

    expect outcome(scan(admin, "e", 1)) == "north 4"
    move_clock(day)
    expect becomes_true(5s, () => manifest(admin, 4).status() == 200)
    expect manifest(admin, 1, "south").text_at("sealed_at") == "2027-03-01T19:00:00.000Z"
  })
}

test "a cage is open until the last second before its truck leaves" {
  with_depot(admin => {
    _ = scan(admin, "a", 100, "south")
    leaves_at = time.parse("2027-03-01T18:00:00Z") else panic("a time")
    move_clock(leaves_at - 1s - Clock.now())
    expect outcome(scan(admin, "b", 100, "south")) == "south 1"
    expect outcome(move(admin, "a", "north")) == "north 1"
    expect put_route(admin, "north", max_grams: 900).text_at("next_departure") == "{leaves_at}"

    wait(leaves_at - Clock.now())
    expect outcome(scan(admin, "c", 100, "south")) == "south 2"
    expect outcome(take_out(admin, "a")) == "409 sealed"
  })
}

test "new caps don't send a truck off again, even by a clock that's behind" {
  with_depot(admin => {
    get_ahead_of_job()
    _ = scan(admin, "a", 100)
    move_clock(-5m)
    expect put_route(admin, "north", max_grams: 500).text_at("next_departure")
      == "2027-03-02T18:00:00.000Z"
  })
}

test "after a clock has jumped ahead, another time and then its own bring a route's truck back" {
  with_depot(admin => {
    move_clock(day * 3)
    _ = scan(admin, "a", 100)
    move_clock(day * -3)

    _ = put_route(admin, "north", departure_time: "17:00")
    expect put_route(admin, "north").text_at("next_departure") == "2027-03-01T18:00:00.000Z"
    move_clock(9h)
    expect becomes_true(5s, () => manifest(admin, 1).status() == 200)
  })
}

test "open cages wait for a truck whose time has been made later" {
  with_depot(admin => {
    _ = scan(admin, "a", 100)
    later = put_route(admin, "north", departure_time: "19:00")
    expect later.text_at("next_departure") == "2027-03-01T19:00:00.000Z"
    move_clock(9h + 30m)
    expect outcome(scan(admin, "b", 100)) == "north 1"
  })
}

test "putting a route's usual time back after an early truck sends a second one that day" {
  with_depot(admin => {
    _ = scan(admin, "TA", 400)
    _ = seal(admin, 1)
    _ = scan(admin, "TB", 300)
    early = send_truck(admin)
    usual = put_route(admin, "north").text_at("next_departure")
    expect usual == "2027-03-01T18:00:00.000Z"
    expect outcome(scan(admin, "TC", 200)) == "north 3"

    pass_departure()
    expect left_ats(admin) == [early, early, usual]
  })
}

test "a route's new zone applies to its next truck, and to the one after the clocks change" {
  with_depot(admin => {
    moved = put_route(admin, "north", time_zone: "America/New_York")
    expect moved.text_at("next_departure") == "2027-03-01T23:00:00.000Z"
    move_clock(day * 13)
    expect becomes_true(
      5s,
      () => admin.get("/routes").text_at("items.0.next_departure") == "2027-03-14T22:00:00.000Z",
    )
  })
}

test "a departure that passes while the server is off seals its cages afterward" {
  with_depot(admin => {
    _ = scan(admin, "a", 100)
    kill()
    wait(day * 3)
    start([])
    expect becomes_true(5s, () => manifest(admin, 1).status() == 200)
    expect manifest(admin, 1).text_at("sealed_at") == "2027-03-01T18:00:00.000Z"
    expect outcome(scan(admin, "b", 100)) == "north 2"
    expect consistently(3s, () => manifest(admin, 2).status() == 409)
  })
}

test "a cage leaves with its route's next truck, whoever sealed it, and only once" {
  with_depot(admin => {
    _ = put_route(admin, "south", departure_time: "23:00")
    for barcode in ["a", "b"] { _ = scan(admin, barcode, 600) }
    _ = scan(admin, "c", 600, "south")
    (early, _) = (seal(admin, 1), seal(admin, 1, "south"))
    expect left_ats(admin) == ["null", "null"]

    pass_departure()
    _ = scan(admin, "d", 600)
    expect left_ats(admin) == [first_truck, first_truck, "null"]
    expect left_ats(admin, "south") == ["null"]
    expect seal(admin, 1).body == early.body

    kill()
    wait(day * 3)
    start([])
    expect left_ats(admin) == [first_truck, first_truck, "2027-03-02T18:00:00.000Z"]
    expect left_ats(admin, "south") == ["2027-03-01T23:00:00.000Z"]
  })
}

test "a sealed cage follows its truck's new time, until it has left" {
  with_depot(admin => {
    _ = scan(admin, "a", 100)
    _ = seal(admin, 1)
    _ = put_route(admin, "north", departure_time: "19:00")
    pass_departure()
    expect left_ats(admin) == ["null"]

    move_clock(1h)
    _ = put_route(admin, "north", departure_time: "23:00")
    expect left_ats(admin) == ["2027-03-01T19:00:00.000Z"]
  })
}

// ## Changes that find a truck due

test "a request that gets in ahead of the job finds that the truck has left" {
  with_depot(admin => {
    _ = scan(admin, "a", 100)
    _ = scan(admin, "b", 100, "south")
    get_ahead_of_job()
    match each(0..5) {
      0 => expect outcome(scan(admin, "c", 100)) == "north 2"
      1 => expect outcome(move(admin, "a", "south")) == "409 sealed"
      2 => expect outcome(take_out(admin, "a")) == "409 sealed"
      3 => expect seal(admin, 1).text_at("sealed_by") == "departure"
      else => expect put_route(admin, "north", departure_time: "23:00").status() == 200
    }

    expect becomes_true(5s, () => manifest(admin, 1).status() == 200)
    expect manifest(admin, 1).json_at("parcels") == `[{"barcode":"a","grams":100}]`
  })
}

// The two routes' codes decide which is locked first, so this moves a parcel each way.
fn either_way() -> (Text, Text) { each(("north", "south"), ("south", "north")) }

test "a move or a scan ahead of the job can't take a parcel off a truck that has left" {
  (from, to) = either_way()
  with_depot(admin => {
    _ = put_route(admin, to, departure_time: "23:00")
    _ = scan(admin, "a", 100, from)
    get_ahead_of_job()
    expect outcome(move(admin, "a", to)) == "409 sealed"
    expect outcome(scan(admin, "a", 100, to)) == "409 sealed"
    expect becomes_true(5s, () => manifest(admin, 1, from).status() == 200)
    expect manifest(admin, 1, from).json_at("parcels") == `[{"barcode":"a","grams":100}]`
  })
}

test "a move ahead of the job can't put a parcel on a truck that has left" {
  (from, to) = either_way()
  with_depot(admin => {
    _ = put_route(admin, from, departure_time: "23:00")
    _ = scan(admin, "a", 100, from)
    _ = scan(admin, "b", 100, to)
    get_ahead_of_job()
    expect outcome(move(admin, "a", to)) == "{to} 2"
    expect manifest(admin, 1, to).json_at("parcels") == `[{"barcode":"b","grams":100}]`
  })
}

// The routes "east" and "west" don't exist, and would be locked before and after "north".
test "however a request about a due truck is answered, the departure has been saved by then" {
  set_time_limit(5m)
  with_depot(admin => {
    expect go_round(admin, "held", "damaged") == "held"
    _ = put_route(admin, "north")
    _ = scan(admin, "aboard", 100)
    _ = scan(admin, "elsewhere", 100, "south")
    get_ahead_of_job()
    reply = match each(0..10) {
      0 => scan(admin, each("aboard", "elsewhere", "held", "new"), each(100, 1_001))
      1 => scan(admin, "aboard", 100, each("south", "east", "west"))
      2 => move(admin, "aboard", each("north", "south", "east", "west"))
      3 => move(admin, "elsewhere", "north")
      4 => take_out(admin, "aboard")
      5 => correct(admin, "aboard", each(100, 200, 1_001))
      6 => check_in(admin, "aboard")
      7 => release(admin, "aboard")
      8 => seal(admin, each(2, 3))
      else => put_route(admin, "north", max_grams: 500)
    }

    expect test_db.rows("select 1 from cage where route = 'north' and left_at is not null").size
      == 2

    // The truck isn't the request's doing, so a refusal mustn't say that part of it was done.
    expect not reply.contains("x-partly-done")
  })
}

test "a move that waits for a lock until its truck has left is refused" {
  (from, to) = either_way()
  with_depot(admin => {
    _ = scan(admin, "a", 100, from)
    replies = queue_over_departure(each(from, to), 1, _ => move(admin, "a", to))
    expect outcome(replies[0]) == "409 sealed"
  })
}

test "a route's change that waits for a lock doesn't send its truck off again" {
  departure_time = each("18:00", "17:59")
  with_depot(admin => {
    _ = scan(admin, "a", 100)
    replies = queue_over_departure("north", 2, i => {
      if i == 0 {
        scan(admin, "b", 100)
      } else {
        put_route(admin, "north", departure_time: departure_time)
      }
    })

    expect outcome(replies[0]) == "north 2"
    expect consistently(3s, () => manifest(admin, 2).status() == 409)
    expect replies[1].text_at("next_departure") == "2027-03-02T{departure_time}:00.000Z"
  })
}

// ## Reads that find a truck due

test "a cage that's looked at ahead of the job has left, and has its manifest" {
  with_depot(admin => {
    _ = scan(admin, "a", 100)
    get_ahead_of_job()
    (path, field) = each(("cages", "items.0.left_at"), ("cages/1", "left_at"))
    expect admin.get("/routes/north/{path}").text_at(field) == first_truck
    expect manifest(admin, 1).status() == 200
  })
}

test "a manifest that's asked for just after its departure waits for it" {
  with_depot(admin => {
    _ = scan(admin, "a", 100)
    get_ahead_of_job()
    shown = admin.get("/routes/north/cages/1/{each("manifest", "manifest.csv")}")
    expect shown.status() == 200 and shown.contains(first_truck)
  })
}

test "a cage, a manifest or a parcel looks the same ahead of the job as after it" {
  path = match each(0..4) {
    0 => "/routes/north/cages?status={each("", "open", "sealed")}"
    1 => "/routes/north/cages/{each(1..4)}{each("", "/manifest", "/manifest.csv")}"
    2 => "/parcels?barcode={each("a", "b")}"
    else => "/returns"
  }

  with_depot(admin => {
    for barcode in ["a", "b"] { _ = scan(admin, barcode, 600) }
    _ = seal(admin, 1)
    get_ahead_of_job()
    early = admin.get(path)
    wait(3s)
    expect early.body == admin.get(path).body
  })
}

test "a route whose departure fails can still be looked at" {
  with_depot(admin => {
    _ = scan(admin, "a", 1_000)
    run_sql("update parcel set grams = 1001")

    get_ahead_of_job()
    expect left_ats(admin) == ["null"]
  })
}
