// Sealing a cage, and downloading its manifest.
import csv
import tasks
import server/scenarios { TestClient, move_clock, wait }
import ../main
import ./helpers {
  csv_rows, download_csv, manifest, outcome, put_route, run_sql, scan, seal, take_out, with_depot,
}

with main

test "sealing a cage makes its manifest, once" {
  with_depot(admin => {
    for (barcode, grams) in [("b", 300), ("a", 200)] { _ = scan(admin, barcode, grams) }
    expect outcome(manifest(admin, 1)) == "409 not_sealed"

    sealed = seal(admin, 1)
    expect sealed.int_at("total_grams") == 500 and sealed.int_at("parcel_count") == 2
    expect sealed.text_at("sealed_by") == "supervisor"
    expect sealed.json_at("parcels") == `[{"barcode":"a","grams":200},{"barcode":"b","grams":300}]`

    wait(5s)
    expect seal(admin, 1).body == sealed.body and manifest(admin, 1).body == sealed.body
    expect outcome(seal(admin, 2)) == "404 unknown_cage"
    expect outcome(manifest(admin, 2)) == "404 unknown_cage"
  })
}

test "a cage that another program has overfilled gets no manifest until it's put right" {
  with_depot(admin => {
    for barcode in ["a", "b"] { _ = scan(admin, barcode, 500) }
    run_sql("update parcel set grams = 501 where barcode = 'b'")

    expect seal(admin, 1).status() == 500
    expect outcome(manifest(admin, 1)) == "409 not_sealed"
    expect take_out(admin, "b").status() == 204
    expect seal(admin, 1).int_at("total_grams") == 500
  })
}

test "a scan that races a seal is either on the manifest or in the next cage" {
  with_depot(admin => {
    _ = scan(admin, "first", 100)
    replies =
      tasks.map_index(3, i => if i == 1 { seal(admin, 1) } else { scan(admin, "p{i}", 100) })
    in_time = [0, 2].count(i => replies[i].int_at("cage") == 1)
    expect replies[1].int_at("parcel_count") == 1 + in_time
    expect manifest(admin, 1).body == replies[1].body
  })
}

// ## The CSV

test "a manifest downloads as CSV that's safe to open in a spreadsheet" {
  with_depot(admin => {
    for (barcode, grams) in [("007", 100), ("=1+1", 20), (`a,"b`, 3)] {
      _ = scan(admin, barcode, grams)
    }

    expect outcome(download_csv(admin, 1)) == "409 not_sealed"
    move_clock(9h)
    _ = seal(admin, 1)

    file = download_csv(admin, 1)
    expect file.header("content-disposition").contains("manifest-north-1.csv")
    expect csv_rows(file).map(cells => cells.join("|")) == [
      "north|1|2027-03-01T18:00:00.000Z|'007|1|100",
      "north|1|2027-03-01T18:00:00.000Z|'=1+1|1|20",
      `north|1|2027-03-01T18:00:00.000Z|a,"b|1|3`,
      "north|1|2027-03-01T18:00:00.000Z|Cage total|3|123",
    ]
  })
}

test "a spreadsheet can't take a barcode or a route's code for a date" {
  with_depot(admin => {
    _ = put_route(admin, "MAR12")
    for barcode in ["1-JAN", "OCT-4", "SEPT2"] { _ = scan(admin, barcode, 100, "MAR12") }
    _ = seal(admin, 1, "MAR12")

    rows = csv_rows(download_csv(admin, 1, "MAR12"))
    expect rows.map(cells => "{cells[0]} {cells[3]}")
      == ["'MAR12 '1-JAN", "'MAR12 'OCT-4", "'MAR12 'SEPT2", "'MAR12 Cage total"]
  })
}

// Scans the barcodes at 1,000 grams each, seals their cage, and returns its CSV without the
// heading.
fn sheet_of(admin: TestClient, barcodes: [Text], cage: Int) -> List<List<Text>> {
  for barcode in barcodes {
    expect outcome(scan(admin, barcode, 1_000)) == "north {cage}"
  }

  _ = seal(admin, cage)
  csv_rows(download_csv(admin, cage))
}

test "the CSV has a carrier's barcode as it is, and marks one that a spreadsheet might change" {
  with_depot(admin => {
    _ = put_route(admin, "north", max_grams: 400_000, max_parcels: 80)
    labels: List<Text> = ["1Z999AA10123456784", "AB12345", "JJD000390007123456789", "RR123456785GB"]
    expect sheet_of(admin, labels, 1).map(cells => cells[3..].join("|"))
      == labels.map(label => "{label}|1|1000") + ["Cage total|4|4000"]

    others: List<Text> = [
      "00340434161094042557", "12345E6", "12345e6", "=A12345", "AB-12345", "AB1234", "MAR2027",
      "OCT-4",
    ]

    expect sheet_of(admin, others, 2).map(cells => cells[3])
      == others.map(barcode => "'{barcode}") + ["Cage total"]
    listed = manifest(admin, 2)
    for i, barcode in others { expect listed.text_at("parcels.{i}.barcode") == barcode }
  })
}

// Generated text would seldom come near the rule's edges, so a barcode is drawn in pieces.
table Piece   | text: Str {
  zero        | "0"
  four_digits | "2027"
  five_digits | "12345"
  upper_e     | "E"
  lower_e     | "e"
  letter      | "z"
  month       | "MAR"
  hyphen      | "-"
  point       | "."
  equals      | "="
}

type Pieces = List<Piece> where 1 <= it.size <= 4

fn has_carriers_shape(barcode: Str) -> Bool {
  shape = barcode.bytes
    .map(byte => match byte {
      '0'..='9' => "9"
      'E' | 'e' => "E"
      'A'..='Z' | 'a'..='z' => "A"
      else => "?"
    })
    .join("")

  not shape.contains("?") and shape.contains("99999") and shape.contains("A")
}

// What the csv library writes for a code, which is safe from any spreadsheet.
fn cell_for_code(code: Str) -> Text {
  var sheet = csv.Writer.for_people(',', [:codes])
  sheet.write_row([code])
  csv.rows(sheet.take_text(), ',')[0][0]
}

test "just the barcodes that README.md names go unmarked" (drawn: [Pieces; 24]) {
  set_time_limit(5m)
  barcodes = Set.of(drawn.map(pieces => pieces.map(piece => piece.text).join(""))).keys().sorted()
  with_depot(admin => {
    _ = put_route(admin, "north", max_grams: 400_000, max_parcels: 80)
    rows = sheet_of(admin, barcodes, 1)
    for i, barcode in barcodes {
      expect rows[i][3]
        == if has_carriers_shape(barcode) { barcode } else { cell_for_code(barcode) }
    }
  })
}

test "a route's code is marked even if it looks like a carrier's barcode" {
  with_depot(admin => {
    _ = put_route(admin, "AB12345")
    _ = scan(admin, "AB12345", 100, "AB12345")
    _ = seal(admin, 1, "AB12345")

    rows = csv_rows(download_csv(admin, 1, "AB12345"))
    expect rows.map(cells => "{cells[0]} {cells[3]}") == ["'AB12345 AB12345", "'AB12345 Cage total"]
  })
}

test "each cage's CSV has its own parcels" {
  with_depot(admin => {
    for barcode in ["a", "b"] { _ = scan(admin, barcode, 600) }
    for (barcode, grams) in [("c", 700), ("d", 800)] { _ = scan(admin, barcode, grams, "south") }
    _ = seal(admin, 2, "south")

    rows = csv_rows(download_csv(admin, 2, "south"))
    expect rows.map(cells => "{cells[0]} {cells[1]} {cells[3..].join(" ")}")
      == ["south 2 d 1 800", "south 2 Cage total 1 800"]
  })
}

test "the CSV can put a mark inside a barcode, and the JSON never does" {
  with_depot(admin => {
    _ = put_route(admin, "north", max_grams: 10_000, max_parcels: 5)
    expect sheet_of(admin, [",,@", "AB;@1"], 1).map(cells => cells[3])
      == [",,'@", "'AB;'@1", "Cage total"]
    listed = manifest(admin, 1)
    expect [0, 1].map(i => listed.text_at("parcels.{i}.barcode")) == [",,@", "AB;@1"]
  })
}
