// A supervisor looks over a route's cages, seals them, and reads their manifests.
import csv
import format
import json { Json }
import sql { Row }
import server/db { Page, Tx }
import server/http
import server/sheets
import server/verbs { Verbs }
import ./access { Supervisor }
import ./cages { Grams, Manifest, Sealer }
import ./departures
import ./depot { CageId, Chosen }
import ./lists { Paging }
import ./locks
import ./refusals
import ./routes { RouteCode }

pub fn add_routes(edit router: http.Router<Text>) {
  router.read("GET /routes/:route/cages", list_cages)
  router.read("GET /routes/:route/cages/:number", show_cage)
  router.read("GET /routes/:route/cages/:number/manifest", show_manifest)
  router.read("GET /routes/:route/cages/:number/manifest.csv", download_manifest)

  // Sealing again gives the same manifest, so there's no need to store the reply.
  router.write("POST /routes/:route/cages/:number/seal", seal)
}

// ## Cages

data Summary is Row {
  route: Text,
  cage: Int,
  is_sealed: Bool,
  left_at: Moment?,
  max_grams: Int,
  max_parcels: Int,
  total_grams: Int,
  parcel_count: Int,
}

Summary is Json { writes_null = true }

fn summaries(route: RouteCode) -> sql.Rows<Summary> {
  """
    select cage.route, cage.number as cage, is_sealed, left_at, max_grams, max_parcels, totals.*
    from {access.cages()} cross join lateral (
      select coalesce(sum(grams), 0)::bigint as total_grams, count(*) as parcel_count
      from {access.parcels()} where parcel.route = cage.route and parcel.cage = cage.number) totals
    where cage.route = {route}
    """
}

fn summary_of(edit tx: Tx, route: RouteCode, number: Int) -> Summary {
  tx.one<Summary>("select * from {summaries(route).where("cage = {number}")}")
    else fail refusals.error_for(:unknown_cage)
}

type CageStatus = open | sealed
data CageFilter is http.Query { status: CageStatus? = none }

fn list_cages(
  _: Supervisor,
  route: RouteCode,
  filter: CageFilter,
  paging: Paging,
) -> Page<Summary> {
  var rows = summaries(route)
  if filter.status is some(status) {
    rows = rows.where(match status {
      :open => "not is_sealed"
      :sealed => "is_sealed"
    })
  }

  departures.snapshot_after_due_trucks(routes.named(route), tx => {
    _ = routes.find(edit tx, route)
    tx.page<Summary>(rows, "cage desc", paging.page())
  })
}

data Line is Json, Row { barcode: Text, grams: Grams }
data Contents is Json { summary: format.Flat<Summary>, parcels: List<Line> }

fn show_cage(_: Supervisor, route: RouteCode, number: Int) -> Contents {
  departures.snapshot_after_due_trucks(routes.named(route), tx => Contents {
    summary: format.Flat(summary_of(edit tx, route, number)),
    parcels: lines_of(edit tx, route, number),
  })
}

fn lines_of(edit tx: Tx, route: RouteCode, number: Int) -> List<Line> {
  tx.all<Line>("""
    select barcode, grams from {access.parcels()} where route = {route} and cage = {number}
    order by barcode collate "C"
    """)
}

// ## Manifests

data ManifestView is Json {
  route: Text,
  cage: Int,
  sealed_at: Moment,
  sealed_by: Sealer,
  total_grams: Int,
  parcel_count: Int,
  parcels: List<Line>,
}

fn seal(_: Supervisor, route: RouteCode, number: Int) -> ManifestView {
  departures.after_due_trucks(() => db.transaction(tx => seal_cage(edit tx, route, number)))
}

fn seal_cage(edit tx: Tx, route: RouteCode, number: Int) -> ManifestView {
  _ = locks.lock_route(edit tx, route)
  now = Clock.now()
  depot.update(edit tx, Chosen { named: CageId { route, number } }, loaded => {
    loaded.named.seal(now, :supervisor)
  })

  manifest_of(edit tx, route, number)
}

fn show_manifest(_: Supervisor, route: RouteCode, number: Int) -> ManifestView {
  departures.snapshot_after_due_trucks(
    routes.named(route),
    tx => manifest_of(edit tx, route, number),
  )
}

// The sheet is for a spreadsheet, which mustn't take a code for a formula, a number or a date.
fn download_manifest(supervisor: Supervisor, route: RouteCode, number: Int) -> http.Response {
  manifest = show_manifest(supervisor, route, number)
  sealed_at = "{manifest.sealed_at}"

  // The barcode's format is left off this list, so that each row can choose its own.
  var sheet = csv.Writer.for_people(',', [:codes])
  sheet.write_row(["route", "cage", "sealed_at", "barcode", "parcels", "grams"])
  for line in manifest.parcels {
    sheet.write_row_with_nulls(
      [route, "{number}", sealed_at, line.barcode, "1", "{line.grams}"],
      nulls: [],
      kinds: [:codes, :general, :general, barcode_format(line.barcode), :general, :general],
    )
  }

  // No barcode has a space, so this can't be taken for a parcel.
  (count, grams) = ("{manifest.parcel_count}", "{manifest.total_grams}")
  sheet.write_row([route, "{number}", sealed_at, "Cage total", count, grams])
  sheets.download("manifest-{route}-{number}.csv", sheet)
}

// A spreadsheet leaves a carrier's barcode alone, so that needs no mark. Fewer digits could be part
// of a date, and 12345E6 is a number.
fn barcode_format(barcode: Str) -> csv.ColumnFormat {
  bytes = barcode.bytes
  is_left_alone = bytes.all(byte => byte.is_letter() or byte.is_digit())
    and bytes.split_where(byte => not byte.is_digit()).any(digits => digits.size >= 5)
    and bytes.any(byte => byte.is_letter() and byte is not 'E' | 'e')
  if is_left_alone { :general } else { :codes }
}

fn manifest_of(edit tx: Tx, route: RouteCode, number: Int) -> ManifestView {
  _ = summary_of(edit tx, route, number)
  manifest = tx.one<Manifest>(
    "select * from {access.manifests()} where route = {route} and cage = {number}"
  ) else fail refusals.error_for(:not_sealed)

  ManifestView {
    route,
    cage: number,
    sealed_at: manifest.sealed_at,
    sealed_by: manifest.sealed_by,
    total_grams: manifest.total_grams,
    parcel_count: manifest.parcel_count,
    parcels: lines_of(edit tx, route, number),
  }
}
