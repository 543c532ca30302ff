// Parcels that come back undelivered. The cages that they left in stay as they were.
import json { Json }
import sql { Row }
import server/db { Page, Tx }
import server/http
import server/verbs { Verbs }
import ./access { Sorter, Supervisor }
import ./lists { Paging }
import ./locks
import ./refusals
import ./retries
import ./trips { Barcode, Reason, Trip, View }

pub fn add_routes(edit router: http.Router<Text>) {
  router.with(
    access.for_sorters,
    group => retries.add_change(edit group, "POST /returns", check_in),
  )
  router.query("GET /returns", list_returns)
  retries.add_change(edit router, "POST /releases", release)
}

data CheckIn is Json { barcode: Barcode, reason: Reason }

fn check_in(_: Sorter, edit tx: Tx, new: CheckIn) -> View {
  // A return is recorded if the parcel's cage was found to have left, and only then.
  claim before add_return(_, ended, reason, _) {
    locks.lock_known(_, new.barcode) returned ended
      and ended.status is :left
      and reason == new.reason
  }

  claim after locks.lock_known(_, _) returned found {
    fails or found.status is not :left or add_return returned _
  }

  claim before add_return(_, _, reason, is_held) {
    any trips.returns_of(_, barcode) returned earlier {
      barcode == new.barcode and is_held == must_hold(earlier.map(past => past.reason), reason)
    }
  }

  trip = locks.lock_known(edit tx, new.barcode)
  earlier = trips.returns_of(edit tx, new.barcode).map(past => past.reason)
  match trip.status {
    :caged => fail refusals.error_for(:not_left)
    :left => add_return(edit tx, trip, new.reason, calls_for_hold(new.reason, earlier))
    :returned | :held => if earlier.last() != new.reason {
      fail refusals.error_for(:already_returned)
    }
  }

  trips.view_of(edit tx, new.barcode)
}

fn calls_for_hold(reason: Reason, earlier: [Reason]) -> Bool {
  match reason {
    :refused | :bad_address | :damaged => true
    :not_home => earlier.count(past => past is :not_home) >= 2
    :missed_truck => false
  }
}

spec fn must_hold(earlier: [Reason], reason: Reason) -> Bool {
  is_third_or_later = earlier.count(past => past is :not_home) + 1 >= 3
  reason is :refused | :bad_address | :damaged or (reason is :not_home and is_third_or_later)
}

fn add_return(edit tx: Tx, trip: Trip, reason: Reason, is_held: Bool) {
  tx.execute("""
    insert into {access.returns()} (barcode, trip, reason, returned_at, is_held)
    values ({trip.barcode}, {trip.number}, {reason}, {Clock.now()}, {is_held})
    """)
}

data Release is Json { barcode: Barcode }

fn release(_: Supervisor, edit tx: Tx, wanted: Release) -> View {
  trip = locks.lock_known(edit tx, wanted.barcode)
  if trip.status is :held {
    tx.must_change("""
      update {access.returns()} set is_held = false
      where barcode = {trip.barcode} and trip = {trip.number}
      """)
  }

  trips.view_of(edit tx, wanted.barcode)
}

type BackStatus = returned | held
data BackFilter is http.Query { status: BackStatus? = none }
data Back is Row { barcode: Text, returned_at: Moment, is_held: Bool }

fn list_returns(_: Supervisor, edit tx: Tx, filter: BackFilter, paging: Paging) -> Page<View> {
  var rows: sql.Rows<Back> = """
    select barcode collate "C" as barcode, returned_at, is_held from {access.returns()} where is_back
    """

  if filter.status is some(status) { rows = rows.where("is_held = {status is :held}") }
  page = tx.page<Back>(rows, "returned_at, barcode", paging.page())
  Page { items: page.items.map(back => trips.view_of(edit tx, back.barcode)), next: page.next }
}
