// A supervisor seals a cage, and reads its manifest.
import error
import json { Json }
import sql { Row }
import server/db { Tx }
import server/http
import server/verbs { Verbs }
import ./access { Supervisor }
import ./cages { Grams, Manifest, Sealer }
import ./depot { CageId, Chosen }
import ./routes { RouteCode }

pub fn add_routes(edit router: http.Router<Text>) {
  // Sealing again gives the same manifest, so there's no need to store the reply.
  router.change("POST /routes/:route/cages/:number/seal", seal, key: :ignored)
  router.query("GET /routes/:route/cages/:number/manifest", show_manifest)
}

data Line is Json, Row { barcode: Text, grams: Grams }

data ManifestView is Json {
  route: Text,
  cage: Int,
  sealed_at: Moment,
  sealed_by: Sealer,
  total_grams: Int,
  parcel_count: Int,
  parcels: List<Line>,
}

fn seal(_: Supervisor, edit tx: Tx, route: RouteCode, number: Int) -> http.Response {
  _ = routes.lock(edit tx, route)
  now = Clock.now()
  depot.update(edit tx, Chosen { named: CageId { route, number } }, loaded => {
    loaded.named.seal(now, :supervisor)
  })

  http.json(200, json.encode(manifest_of(edit tx, route, number)))
}

fn show_manifest(_: Supervisor, edit tx: Tx, route: RouteCode, number: Int) -> ManifestView {
  manifest_of(edit tx, route, number)
}

fn manifest_of(edit tx: Tx, route: RouteCode, number: Int) -> ManifestView {
  _ = tx.one<Int>("select number from {access.cages()} where route = {route} and number = {number}")
    else fail depot.error_for(:unknown_cage)
  manifest = tx.one<Manifest>(
    "select * from {access.manifests()} where route = {route} and cage = {number}"
  ) else fail error.conflict("That cage is still open.", code: "not_sealed")

  ManifestView {
    route,
    cage: number,
    sealed_at: manifest.sealed_at,
    sealed_by: manifest.sealed_by,
    total_grams: manifest.total_grams,
    parcel_count: manifest.parcel_count,
    parcels: lines_of(edit tx, route, number),
  }
}

fn lines_of(edit tx: Tx, route: RouteCode, number: Int) -> List<Line> {
  tx.all<Line>("""
    select barcode, grams from {access.parcels()} where route = {route} and cage = {number}
    order by barcode collate "C"
    """)
}
