// Moving a missorted parcel, and taking one out.
import tasks
import ../main
import ./helpers { look_up, manifest, move, outcome, put_route, scan, seal, take_out, with_depot }

with main

test "a moved parcel keeps its weight, and leaves room behind" {
  with_depot(admin => {
    _ = scan(admin, "a", 700)
    _ = scan(admin, "b", 700, "south")
    expect outcome(move(admin, "a", "south")) == "south 2"
    expect outcome(move(admin, "a", "south")) == "south 2"
    expect outcome(scan(admin, "c", 1_000)) == "north 1"
    expect seal(admin, 1).json_at("parcels") == `[{"barcode":"c","grams":1000}]`
    expect seal(admin, 2, "south").json_at("parcels") == `[{"barcode":"a","grams":700}]`
  })
}

test "a move says whether to fetch an empty cage" {
  with_depot(admin => {
    for barcode in ["a", "b"] { _ = scan(admin, barcode, 400) }
    expect move(admin, "a", "south").json_at("is_new_cage") == "true"
    expect move(admin, "a", "south").json_at("is_new_cage") == "false"
    expect move(admin, "b", "south").json_at("is_new_cage") == "false"
  })
}

test "a move that's refused leaves the parcel where it was" {
  with_depot(admin => {
    _ = put_route(admin, "bike", max_grams: 100)
    _ = scan(admin, "a", 700)
    expect outcome(move(admin, "a", "bike")) == "422 too_heavy"
    expect outcome(move(admin, "a", "west")) == "404 unknown_route"
    expect outcome(move(admin, "b", "south")) == "404 unknown_parcel"
    expect outcome(look_up(admin, "a")) == "north 1"
  })
}

test "a parcel that's taken out can be scanned afresh, and an emptied cage can be sealed" {
  with_depot(admin => {
    _ = scan(admin, "a", 700)
    expect take_out(admin, "a").status() == 204
    expect outcome(take_out(admin, "a")) == "404 unknown_parcel"
    expect outcome(scan(admin, "a", 70, "south")) == "south 1"
    expect seal(admin, 1).int_at("parcel_count") == 0
  })
}

test "nothing leaves a sealed cage" {
  with_depot(admin => {
    _ = scan(admin, "a", 700)
    sealed = seal(admin, 1)
    for route in ["north", "south"] { expect outcome(move(admin, "a", route)) == "409 sealed" }
    expect outcome(take_out(admin, "a")) == "409 sealed"
    expect manifest(admin, 1).body == sealed.body
  })
}

test "a parcel whose move races a seal is on exactly one manifest" {
  with_depot(admin => {
    _ = scan(admin, "a", 100)
    _ = scan(admin, "b", 200, "south")
    replies = tasks.map_index(3, i => match i {
      0 => move(admin, "a", "south")
      1 => move(admin, "b", "north")
      else => seal(admin, 1)
    })

    expect outcome(replies[0]) is "south 1" | "409 sealed"
    expect outcome(replies[1]) is "north 1" | "north 2"
    sealed =
      [replies[2], seal(admin, 2), seal(admin, 1, "south")].filter(reply => reply.status() == 200)
    expect sealed.sum(reply => reply.int_at("total_grams")) == 300
  })
}
