// Setting up routes, and looking them over.
import server/scenarios { anonymous }
import ../main { with_server }
import ./helpers { log_in, outcome, put_route, scan, seal, try_log_in, with_depot }

with main

test "only someone who has logged in sets up a route" {
  with_server(() => {
    expect put_route(anonymous(), "north").status() == 401
    expect try_log_in("admin", "a wrong password").status() == 401

    admin = log_in("admin")
    expect put_route(admin, "north").int_at("max_grams") == 1_000
    expect put_route(admin, "north", max_grams: 5).int_at("max_grams") == 5
  })
}

test "a route needs a plain code, caps that are in range and a real time" {
  with_server(() => {
    admin = log_in("admin")
    expect put_route(admin, "no%20spaces").status() == 404
    expect put_route(admin, "north", max_grams: 0).status() == 400
    expect put_route(admin, "north", max_parcels: 0).status() == 400
    expect put_route(admin, "north", max_parcels: 2_001).status() == 400
    expect put_route(admin, "north", departure_time: "25:00").status() == 400
    expect put_route(admin, "north", time_zone: "Mars/Olympus").status() == 400
  })
}

test "a supervisor sees the routes, their cages, and what's in each" {
  with_depot(admin => {
    expect admin.get("/routes").text_at("items.1.code") == "south"
    for (barcode, grams) in [("a", 600), ("b", 500), ("c", 70)] { _ = scan(admin, barcode, grams) }
    _ = scan(admin, "d", 9, "south")
    _ = seal(admin, 1)

    newest = admin.get("/routes/north/cages?limit=1")
    expect newest.int_at("items.0.total_grams") == 570
      and newest.int_at("items.0.parcel_count") == 2
    expect admin.get("/routes/north/cages?after={newest.text_at("next")}").int_at("items.0.cage")
      == 1
    for (status, number) in [("open", 2), ("sealed", 1)] {
      listed = admin.get("/routes/north/cages?status={status}")
      expect listed.int_at("items.size") == 1 and listed.int_at("items.0.cage") == number
    }

    shown = admin.get("/routes/north/cages/2")
    expect shown.json_at("is_sealed") == "false" and shown.text_at("parcels.1.barcode") == "c"
    expect outcome(admin.get("/routes/north/cages/3")) == "404 unknown_cage"
    expect outcome(admin.get("/routes/west/cages")) == "404 unknown_route"
  })
}
