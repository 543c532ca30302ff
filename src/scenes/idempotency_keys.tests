// Requests that are sent again under an idempotency key. against_model.tests also repeats drawn
// ones, and upgrades.tests has the keys that an older build used.
import json
import tasks
import time
import server/scenarios { Reply, TestClient, day, move_clock, wait }
import ../main { with_server }
import ./helpers {
  add_scanner, check_in, contents_in, correct, csv_rows, download_csv, get_ahead_of_job, go_round,
  left_ats, listed_back, log_in, look_up, manifest, move, outcome, pass_departure, put_route,
  release, run_sql, scan, send_truck, state, stored_lines, take_out, told, with_depot, with_key,
}
import ./steps { Step, send }

with main

// ## Accepted requests

test "a scan that's sent again under its key doesn't put back a parcel that was taken out" {
  with_depot(admin => {
    scanner = with_key(add_scanner(admin, "dock 1"), "k")
    expect outcome(scan(scanner, "a", 100)) == "north 1"
    expect scan(scanner, "a", 100).json_at("is_new_cage") == "true"
    expect scan(admin, "a", 100).json_at("is_new_cage") == "false"
    expect take_out(admin, "a").status() == 204
    expect scan(scanner, "a", 100).status() == 409
    expect stored_lines().is_empty()
  })
}

test "a scan or a check-in that's sent again under its key does nothing, on any later trip" {
  with_depot(admin => {
    scanned = scan(with_key(admin, "first scan"), "a", 100)
    _ = send_truck(admin)
    back = check_in(with_key(admin, "return"), "a")
    expect scan(with_key(admin, "first scan"), "a", 100).body == scanned.body
    expect look_up(admin, "a").body == back.body

    again = scan(with_key(admin, "second scan"), "a", 100)
    expect scan(with_key(admin, "second scan"), "a", 100).body == again.body
    _ = take_out(admin, "a")
    expect outcome(scan(with_key(admin, "second scan"), "a", 100)) == "409 already_done"
    expect look_up(admin, "a").body == back.body

    _ = scan(admin, "a", 100)
    _ = send_truck(admin)
    expect check_in(with_key(admin, "return"), "a").body == back.body
    expect state(look_up(admin, "a")) == "left in north 2 100 after not_home north 1 100"
  })
}

test "a release of a parcel that isn't held does nothing, then or when it's sent again" {
  with_depot(admin => {
    expect outcome(release(admin, "a")) == "404 unknown_parcel"
    _ = scan(admin, "a", 100)
    expect state(release(with_key(admin, "early"), "a")) == "caged in north 1 100"
    get_ahead_of_job()
    expect state(release(admin, "a")) == "left in north 1 100"

    _ = check_in(admin, "a", "refused")
    expect release(with_key(admin, "early"), "a").status() == 200
    expect look_up(admin, "a").text_at("status") == "held"

    released = release(with_key(admin, "release"), "a")
    expect release(admin, "a").body == released.body
    expect go_round(admin, "a", "refused") == "held"
    expect release(with_key(admin, "release"), "a").body == released.body
    expect look_up(admin, "a").text_at("status") == "held"
  })
}

test "a scan or a correction that's sent again under its key doesn't undo a later correction" {
  with_depot(admin => {
    keyed = with_key(admin, "correction")
    scanned = scan(with_key(admin, "scan"), "a", 100)

    // Even one that had nothing to change.
    grams = each(100, 200)
    corrected = correct(keyed, "a", grams)
    _ = correct(admin, "a", 300)
    expect scan(with_key(admin, "scan"), "a", 100).body == scanned.body
    expect correct(keyed, "a", grams).body == corrected.body
    expect outcome(correct(keyed, "a", 400)) == "409 key_reused"
    expect stored_lines() == ["north 1 has a of 300"]

    _ = take_out(admin, "a")
    expect outcome(correct(keyed, "a", grams)) == "409 already_done"
    _ = scan(admin, "a", 400)
    _ = correct(admin, "a", 500)
    expect correct(keyed, "a", grams).body == corrected.body
    expect stored_lines() == ["north 1 has a of 500"]
  })
}

// ## Refused requests

test "a refused request that's sent again under its key is refused again, and does nothing" {
  with_depot(admin => {
    keyed = with_key(admin, "k")
    step: Step = each(:take_out(:a), :move(:a, :south), :check_in(:a, :not_home), :release(:a))
    expect send(keyed, step) == "404 unknown_parcel"

    _ = scan(admin, "a", 100)
    if step is :check_in(_, _) | :release(_) { _ = send_truck(admin) }
    if step is :release(_) { _ = check_in(admin, "a", "damaged") }
    view = look_up(admin, "a")
    expect send(keyed, step) == "404 unknown_parcel"
    expect look_up(admin, "a").body == view.body
  })
}

test "a refused correction stays refused under its key, even if it would now be accepted" {
  with_depot(admin => {
    (early, heavy, late) =
      (with_key(admin, "early"), with_key(admin, "heavy"), with_key(admin, "late"))
    expect outcome(correct(early, "a", 700)) == "404 unknown_parcel"
    for barcode in ["a", "b"] { _ = scan(admin, barcode, 400) }
    expect outcome(correct(heavy, "a", 700)) == "422 too_heavy"
    _ = send_truck(admin)
    expect outcome(correct(late, "a", 700)) == "409 sealed"

    _ = check_in(admin, "a")
    _ = scan(admin, "a", 400)
    _ = correct(admin, "a", 500)
    expect [early, heavy, late].map(client => outcome(correct(client, "a", 700)))
      == ["404 unknown_parcel", "422 too_heavy", "409 sealed"]
    expect look_up(admin, "a").int_at("grams") == 500
    expect correct(admin, "a", 700).int_at("grams") == 700
  })
}

test "a key that's used for a second refused correction keeps its first answer" {
  with_depot(admin => {
    keyed = with_key(admin, "k")
    for barcode in ["a", "b"] { _ = scan(admin, barcode, 300) }
    expect outcome(correct(keyed, "a", 800)) == "422 too_heavy"
    expect outcome(correct(keyed, "a", 750)) == "409 key_reused"

    _ = take_out(admin, "b")
    _ = correct(admin, "a", 260)
    expect outcome(correct(keyed, "a", 800)) == "422 too_heavy"
    expect outcome(correct(keyed, "a", 750)) == "409 key_reused"
    expect stored_lines() == ["north 1 has a of 260"]
  })
}

// ## What counts as the same request

test "a retry is recognized with its fields swapped" {
  with_depot(admin => {
    (refused, accepted) = (with_key(admin, "refused"), with_key(admin, "accepted"))
    for barcode in ["a", "b"] { _ = scan(admin, barcode, 300) }
    expect outcome(correct(refused, "a", 800)) == "422 too_heavy"
    _ = take_out(admin, "b")
    corrected = correct(accepted, "a", 260)

    expect outcome(refused.post("/weights", `{"grams":800,"barcode":"a"}`)) == "422 too_heavy"
    expect accepted.post("/weights", `{"grams":260,"barcode":"a"}`).body == corrected.body
    expect stored_lines() == ["north 1 has a of 260"]
  })
}

test "another call isn't a retry, even with the very same body" {
  with_depot(admin => {
    keyed = with_key(admin, "t4")
    _ = scan(admin, "TA", 400)
    expect release(keyed, "TA").status() == 200
    expect outcome(take_out(keyed, "TA")) == "409 key_reused"
    expect outcome(look_up(admin, "TA")) == "north 1"
  })
}

type Layout = reversed | spaced | escaped

// Writes a JSON object, in which a value that's all digits is a number.
fn laid_out(fields: [(Str, Str)], layouts: [Layout]) -> Text {
  gap = if layouts.has(:spaced) { " \n\t" } else { "" }
  members = fields.map(((name, value)) => {
    written: Text = if value.to_int() is none { in_quotes(value, layouts) } else { value }
    "{gap}{in_quotes(name, layouts)}{gap}:{gap}{written}{gap}"
  })

  "\{" + (if layouts.has(:reversed) { members.reversed() } else { members }).join(",") + "}" + gap
}

fn in_quotes(text: Str, layouts: [Layout]) -> Text {
  if not layouts.has(:escaped) { return json.quote(text) }
  `"` + text.bytes.map(byte => `\u` + Int(byte).hex(4)).join("") + `"`
}

const keyed_calls: [(Str, [(Str, Str)])] = [
  ("/scans", [("grams", "100"), ("route", "north")]),
  ("/moves", [("route", "south")]),
  ("/weights", [("grams", "200")]),
  ("/returns", [("reason", "damaged")]),
  ("/releases", []),
  ("/removals", []),
]

// Each call accepts at least one of these parcels, and refuses at least one.
test "every call's retry gets its first answer, however either is laid out" {
  set_time_limit(5m)
  first_layouts = Layout.all.filter(_ => each(false, true))
  with_depot(admin => {
    _ = scan(admin, "left", 100)
    _ = send_truck(admin)
    _ = scan(admin, "caged", 100)
    for (path, rest) in keyed_calls {
      for barcode in ["caged", "left", "new{path}"] {
        keyed = with_key(admin, "{path} {barcode}")
        fields = [("barcode", barcode[..])] + rest
        first = keyed.post(path, laid_out(fields, first_layouts))
        expect first.status() is 200 | 204 | 404 | 409
        for layout in Layout.all {
          again = keyed.post(path, laid_out(fields, [layout]))
          expect again.status() == first.status() and again.body == first.body
        }
      }
    }
  })
}

// ## What uses a key up

test "a key is used up for a day, and is then free" {
  with_depot(admin => {
    (refused, accepted) = (with_key(admin, "refused"), with_key(admin, "accepted"))
    refusal = correct(refused, "a", 200)
    _ = scan(accepted, "a", 100)
    move_clock(day - 1m)
    wait(3s)
    expect correct(refused, "a", 200).body == refusal.body
    for keyed in [refused, accepted] { expect state(release(keyed, "a")) == "409 key_reused" }

    move_clock(1m)
    for keyed in [refused, accepted] { expect state(release(keyed, "a")) == "left in north 1 100" }
  })
}

test "a 400, a 401 or a failure leaves its key unused" {
  with_depot(admin => {
    keyed = with_key(add_scanner(admin, "dock 1"), "k")
    _ = scan(admin, "a", 1_000)
    expect scan(keyed, "b", 0).status() == 400 and release(keyed, "a").status() == 401

    run_sql("update parcel set grams = 1001")

    get_ahead_of_job()
    expect scan(keyed, "b", 100).status() == 500
    expect outcome(scan(keyed, "b", 100, "south")) == "south 1"
  })
}

test "a bad body gets 400 even under a used key, which keeps its first answer" {
  with_depot(admin => {
    keyed = with_key(add_scanner(admin, "dock 1"), "t3")
    scanned = scan(keyed, "TA", 400)
    expect told(scanned) == "north 1, new"

    with_note = `{"barcode":"TA","grams":400,"route":"north","note":"fragile"}`
    expect scan(keyed, "TA", 0).status() == 400 and keyed.post("/scans", with_note).status() == 400
    expect scan(keyed, "TA", 400).body == scanned.body
  })
}

test "a supervisor's releases, scans and changes to routes all use up the same keys" {
  with_depot(admin => {
    (t1, t2) = (with_key(admin, "t1"), with_key(admin, "t2"))
    expect outcome(release(t1, "TZ")) == "404 unknown_parcel"
    expect outcome(put_route(t1, "mole")) == "409 key_reused"
    expect outcome(admin.get("/routes/mole/cages")) == "404 unknown_route"

    expect put_route(t2, "mole").status() == 200
    expect outcome(scan(t2, "TZ", 100, "mole")) == "409 key_reused"
    expect outcome(look_up(admin, "TZ")) == "404 unknown_parcel"
  })
}

test "of two corrections that race for a key, every copy of one is answered, and none of the other" {
  with_depot(admin => {
    _ = scan(admin, "a", 100)
    if each(false, true) { get_ahead_of_job() }
    weights = [each(200, 2_000), each(300, 3_000)]
    outcomes = tasks.map_index(6, i => outcome(correct(with_key(admin, "k"), "a", weights[i % 2])))
    expect outcomes[..2].count(text => text == "409 key_reused") == 1
    for i, text in outcomes { expect text == outcomes[i % 2] }
  })
}

// ## Crashes and lost replies

fn send_a_out_again(client: TestClient) -> List<Reply> {
  [
    check_in(with_key(client, "return"), "a", "refused"),
    release(client, "a"),
    scan(with_key(client, "scan"), "a", 200),
  ]
}

test "whatever fails, a check-in, a release and a scan that are sent again are each done once" {
  set_time_limit(5m)
  with_depot(admin => {
    _ = scan(admin, "a", 100)
    pass_departure()
    first = simulate(() => send_a_out_again(admin))
    again = send_a_out_again(admin)
    expect again[..2].all(reply => reply.status() == 200)
    if first[2].end is :status(200 | 409) { expect again[2].body == first[2].body }

    // A scan that was refused because a step before it had failed needs a new key.
    if outcome(again[2]) is "409 sealed" | "409 held" {
      expect first[..2].any(reply => reply.end is not :status(200))
      expect scan(with_key(admin, "new scan"), "a", 200).status() == 200
    } else {
      expect again[2].status() == 200
    }

    expect state(look_up(admin, "a")) == "caged in north 2 200 after refused north 1 100"
    expect listed_back(admin).is_empty()
    expect stored_lines()
      == ["north 1 has a of 100", "north 1 lists 1 of 100", "north 2 has a of 200"]
  })
}

test "whatever fails, a correction that was saved doesn't undo a later one" {
  set_time_limit(5m)
  with_depot(admin => {
    _ = scan(admin, "a", 100)
    keyed = with_key(admin, "k")
    first = simulate(() => correct(keyed, "a", 200))
    is_saved = look_up(admin, "a").int_at("grams") == 200
    expect is_saved or first.end is not :status(200)
    expect correct(admin, "a", 300).status() == 200

    // If the first try wasn't saved, then this one is the later correction.
    expect correct(keyed, "a", 200).int_at("grams") == 200
    expect stored_lines() == ["north 1 has a of {if is_saved { 300 } else { 200 }}"]
  })
}

test "whatever fails, a refusal that was sent is given again, and its truck has left" {
  set_time_limit(5m)
  with_depot(admin => {
    _ = scan(admin, "a", 100)
    get_ahead_of_job()
    keyed = with_key(admin, "k")
    first = simulate(() => take_out(keyed, "a"))
    if first.end is not :status(409) { expect outcome(take_out(keyed, "a")) == "409 sealed" }
    expect stored_lines() == ["north 1 has a of 100", "north 1 lists 1 of 100"]

    _ = check_in(admin, "a")
    _ = scan(admin, "a", 200)
    expect outcome(take_out(keyed, "a")) == "409 sealed"
    expect outcome(look_up(admin, "a")) == "north 2"
  })
}

// ## A whole shift

test "keys keep their first answers through a shift of scans, corrections, a truck and returns" {
  with_server(() => {
    admin = log_in("admin")
    scanner = add_scanner(admin, "dock 1")
    for code in ["quay", "yard"] { _ = put_route(admin, code, 10_000, 5) }

    // A removal and a move come before the scan.
    for is_repeat in [false, true] {
      if is_repeat { _ = scan(scanner, "RA", 1_000, "quay") }
      expect outcome(take_out(with_key(scanner, "r1"), "RA")) == "404 unknown_parcel"
      expect outcome(move(with_key(scanner, "r2"), "RA", "yard")) == "404 unknown_parcel"
    }

    expect outcome(look_up(scanner, "RA")) == "quay 1"
    expect outcome(move(with_key(scanner, "r3"), "RA", "yard")) == "yard 1"

    // A scan that disagrees.
    r4 = with_key(scanner, "r4")
    _ = scan(scanner, "RB", 2_600, "quay")
    expect outcome(scan(r4, "RB", 2_000, "quay")) == "409 already_caged"
    expect correct(scanner, "RB", 2_650).status() == 200 and take_out(scanner, "RB").status() == 204
    expect outcome(scan(r4, "RB", 2_000, "quay")) == "409 already_caged"
    expect look_up(scanner, "RB").status() == 404

    // A check-in and a release come before the truck, and its manifest just after.
    (r5, r6) = (with_key(scanner, "r5"), with_key(admin, "r6"))
    expect state(check_in(r5, "RA")) == "409 not_left"
    expect state(release(r6, "RC")) == "404 unknown_parcel"
    _ = scan(scanner, "RC", 500, "yard")
    expect outcome(manifest(admin, 1, "yard")) == "409 not_sealed"
    soon = put_route(admin, "yard", 10_000, 5, "{Clock.now() + 2s}"[11..19])
    leaves_at = time.parse(soon.text_at("next_departure")) else panic("a time")
    wait(leaves_at + 20ms - Clock.now())
    (listed, file) =
      tasks.all(() => manifest(admin, 1, "yard"), () => download_csv(admin, 1, "yard"))
    expect contents_in(listed)
      == `yard 1 has 2 of 1500: [{"barcode":"RA","grams":1000},{"barcode":"RC","grams":500}]`
    expect csv_rows(file).map(cells => cells[3..].join("|"))
      == ["RA|1|1000", "RC|1|500", "Cage total|2|1500"]

    expect state(check_in(r5, "RA")) == "409 not_left"
    expect state(look_up(scanner, "RA")) == "left in yard 1 1000"
    _ = check_in(scanner, "RC", "damaged")
    expect state(release(r6, "RC")) == "404 unknown_parcel"
    expect state(look_up(scanner, "RC")) == "held after damaged yard 1 500"

    // One key for several requests.
    (k1, k2, k3) = (with_key(scanner, "k1"), with_key(scanner, "k2"), with_key(scanner, "k3"))
    for (barcode, grams) in [("KA", 2_000), ("KB", 3_000)] {
      expect outcome(scan(scanner, barcode, grams, "quay")) == "quay 1"
    }

    expect outcome(correct(k1, "KA", 8_000)) == "422 too_heavy"
    expect outcome(correct(k1, "KA", 7_500)) == "409 key_reused"
    _ = correct(scanner, "KB", 1_000)
    corrected = correct(k2, "KA", 2_600)
    expect outcome(correct(k1, "KA", 8_000)) == "422 too_heavy"
    expect outcome(take_out(k1, "KA")) == "409 key_reused"
    expect state(look_up(scanner, "KA")) == "caged in quay 1 2600"
    expect admin.get("/routes/quay/cages/1").int_at("total_grams") == 3_600

    // Other layouts.
    expect outcome(k1.post("/weights", `{"grams":8000,"barcode":"KA"}`)) == "422 too_heavy"
    _ = correct(scanner, "KA", 2_700)
    expect k2.post("/weights", `{ "grams": 2600, "barcode": "\u004bA" }`).body == corrected.body
    expect corrected.int_at("grams") == 2_600 and look_up(scanner, "KA").int_at("grams") == 2_700

    // A 400, another scanner's key, and a parcel that's taken out and scanned afresh.
    expect scan(k3, "KC", 0, "quay").status() == 400
    scanned = scan(k3, "KC", 400, "quay")
    expect outcome(scanned) == "quay 1"
    expect correct(with_key(add_scanner(admin, "dock 2"), "k1"), "KC", 450).status() == 200
    _ = take_out(scanner, "KC")
    expect outcome(scan(k3, "KC", 400, "quay")) == "409 already_done"
    expect outcome(scan(scanner, "KC", 900, "yard")) == "yard 2"
    expect scan(k3, "KC", 400, "quay").body == scanned.body
    expect state(look_up(scanner, "KC")) == "caged in yard 2 900"

    // A move that no cage could take.
    _ = put_route(admin, "rush", 100, 1)
    expect outcome(move(with_key(scanner, "k4"), "KA", "rush")) == "422 too_heavy"
    expect outcome(look_up(scanner, "KA")) == "quay 1" and left_ats(admin, "rush").is_empty()
  })
}
