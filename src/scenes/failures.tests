// `simulate` runs a test many times, each with a different crash, lost reply or order of tasks.
// Those that retry under a key are in idempotency_keys.tests.
import tasks
import server/scenarios { Reply, TestClient, becomes_true }
import ../main { with_server }
import ./helpers {
  add_scanner, add_supervisor, id_of, log_in, look_up, move, outcome, pass_departure, scan,
  scanner_names, stored_lines, with_depot,
}

with main

fn scan_b_and_move_a(client: TestClient) -> List<Reply> {
  tasks.map_index(2, i => if i == 0 { scan(client, "b", 600) } else { move(client, "a", "north") })
}

test "whatever fails, a scan and a move that are sent again leave each parcel in one cage" {
  set_time_limit(5m)
  with_depot(admin => {
    _ = scan(admin, "a", 600, "south")
    first = simulate(() => scan_b_and_move_a(admin))
    again = scan_b_and_move_a(admin)

    expect again.map(reply => outcome(reply)).sorted() == ["north 1", "north 2"]
    for i, reply in first {
      if reply.end is :status(200) { expect outcome(reply) == outcome(again[i]) }
    }

    expect stored_lines()
      == ["{outcome(again[0])} has b of 600", "{outcome(again[1])} has a of 600"].sorted()
  })
}

test "whatever fails, a supervisor and their scanners go together or not at all" {
  set_time_limit(5m)
  with_server(() => {
    admin = log_in("admin")
    sam = add_supervisor(admin, "sam")
    clients = [sam, add_scanner(sam, "dock 1"), add_scanner(sam, "dock 2")]
    id = id_of(admin, "sam")
    removed = simulate(() => admin.delete("/supervisors/{id}"))

    is_gone = admin.get("/supervisors").int_at("items.size") == 1
    expect is_gone or removed.end is not :status(204)
    for client in clients {
      expect look_up(client, "a").status() == if is_gone { 401 } else { 404 }
    }

    expect scanner_names(admin).size == if is_gone { 0 } else { 2 }
  })
}

// Without `replay`, `simulate` chooses the faults.
fn depart_with_faults(replay: Str? = none) {
  with_depot(admin => {
    for barcode in ["a", "b"] { _ = scan(admin, barcode, 600) }
    if replay is some(faults) {
      simulate(replay: faults, pass_departure)
    } else {
      simulate(pass_departure)
    }

    expect becomes_true(
      5m,
      () => stored_lines() == [
        "north 1 has a of 600",
        "north 1 lists 1 of 600",
        "north 2 has b of 600",
        "north 2 lists 1 of 600",
      ],
    )
  })
}

test "whatever fails, a departure seals each of its cages" {
  set_time_limit(5m)
  depart_with_faults()
}

// `simulate` mostly tries one fault at a time, so this keeps a run that had several. When it was
// found, they were short reads, two power losses and a reset of every connection. An edit can shift
// them, and `stet test -v` prints what they are now. The cages have to be sealed wherever they
// land.
test "a departure seals each of its cages through several faults in a row" {
  depart_with_faults(
    "random_fault(step, 1), random_fault(step, 4), random_fault(step, 9), random_fault(step, 13), random_fault(step, 15), order(4096808000), dice(1024202)"
  )
}
