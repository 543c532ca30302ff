// Parcels that come back undelivered. The cages that they left in stay as they were.
import error
import json { Json }
import server/db { Tx }
import server/http
import server/row
import server/verbs { Verbs }
import ./access { Sorter }
import ./depot
import ./parcels
import ./routes
import ./trips { Barcode, Reason, Trip, View }

pub fn add_routes(edit router: http.Router<Text>) {
  router.with(access.for_sorters, group => group.change("POST /returns", check_in))
}

// Locks the parcel, and sees to its truck if that's due.
fn lock_known(edit tx: Tx, barcode: Barcode) -> Trip {
  trip = parcels.lock_parcel(edit tx, barcode) else fail depot.error_for(:unknown_parcel)
  if trip.status is not :caged { return trip }
  _ = routes.lock(edit tx, trip.route.value)
  row.required(trips.latest(edit tx, barcode))
}

data CheckIn is Json { barcode: Barcode, reason: Reason }

fn check_in(_: Sorter, edit tx: Tx, new: CheckIn) -> View {
  trip = lock_known(edit tx, new.barcode)
  earlier = trips.returns_of(edit tx, new.barcode).map(past => past.reason)
  match trip.status {
    :caged => fail error.conflict("That parcel's cage hasn't left.", code: "not_left")
    :left => add_return(edit tx, trip, new.reason)
    :returned | :held => if earlier.last() != new.reason {
      fail error.conflict("That parcel came back for another reason.", code: "already_returned")
    }
  }

  trips.view_of(edit tx, new.barcode)
}

fn add_return(edit tx: Tx, trip: Trip, reason: Reason) {
  tx.execute("""
    insert into {access.returns()} (barcode, trip, reason, returned_at, is_held)
    values ({trip.barcode}, {trip.number}, {reason}, {Clock.now()}, false)
    """)
}
