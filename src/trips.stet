// Where a parcel is, and where it has been. Each time that it's scanned afresh it begins a trip,
// which ends if it's checked in.
import json { Json }
import sql { Row }
import server/db { Tx }
import server/row_ids { Id }
import ./access { Parcels, Routes }
import ./cages { Grams }
import ./depot { CageId }
import ./refusals

// With white space, as when a scanner adds a line ending, one label could pass for two parcels.
pub type Barcode = Text
  where 1 <= it.size <= 200 and it.bytes.all(byte => byte is '!'..='~'),
    "must be 1 to 200 ASCII letters, digits and punctuation marks"

pub type Status = caged | left | returned | held
pub Status is Json, Row

pub data Trip is Row {
  id: Id<Parcels>,
  barcode: Id<Parcels>,
  number: Int,
  grams: Grams,
  route: Id<Routes>,
  cage: Int,
  status: Status,
}

pub fn Trip.cage_id(self) -> CageId { CageId { route: @route.value, number: @cage } }
pub fn Trip.is_back(self) -> Bool { @status is :returned | :held }

// If the parcel is back, this is the trip that it came back from.
pub fn latest(edit tx: Tx, barcode: Str) -> Trip? {
  tx.one<Trip>("""
    select latest.id, latest.barcode, latest.trip as number, grams, latest.route, latest.cage,
      case
        when is_held then 'held'
        when returned_at is not null then 'returned'
        when left_at is not null then 'left'
        else 'caged'
      end as status
    from (select * from {access.parcels()} where barcode = {barcode} order by trip desc limit 1) latest
    join {access.cages()} on cage.route = latest.route and cage.number = latest.cage
    left join {access.returns()}
      on parcel_return.barcode = latest.barcode and parcel_return.trip = latest.trip
    """)
}

// The route of the parcel's latest trip, if it has had one.
pub fn route_of(barcode: Str) -> sql.Rows<Routes> {
  access.routes().read_only().where("""
    code = (
      select parcel.route from {access.parcels()} where parcel.barcode = {barcode}
      order by parcel.trip desc limit 1)
    """)
}

pub type Reason = not_home | missed_truck | refused | bad_address | damaged
pub Reason is Json, Row

pub data Return is Json, Row {
  reason: Reason,
  returned_at: Moment,
  route: Id<Routes>,
  cage: Int,
  grams: Grams,
}

// Oldest first.
pub fn returns_of(edit tx: Tx, barcode: Str) -> List<Return> {
  tx.all<Return>("""
    select reason, returned_at, route, cage, grams
    from {access.returns()} join {access.parcels()} using (barcode, trip)
    where barcode = {barcode} order by trip
    """)
}

pub data View {
  barcode: Id<Parcels>,
  grams: Grams? = none,
  route: Id<Routes>? = none,
  cage: Int? = none,
  status: Status,
  returns: List<Return>,
}

pub View is Json { writes_null = true }

pub fn view_of(edit tx: Tx, barcode: Str) -> View {
  trip = latest(edit tx, barcode) else fail refusals.error_for(:unknown_parcel)
  view = View { barcode: trip.barcode, status: trip.status, returns: returns_of(edit tx, barcode) }
  if trip.is_back() { return view }
  View { ..view, grams: trip.grams, route: trip.route, cage: trip.cage }
}
