const caps = Caps { max_grams: 1_000, max_parcels: 3 }

// An open cage whose parcels are called p0, p1 and so on.
fn load_of(weights: [Grams]) -> Load {
  var load = Load { cage: Cage { caps } }
  for index, grams in weights { load.parcels["p{index}"] = Parcel { grams } }
  load
}

fn place_beside(weights: [Grams], grams: Grams) -> Placed {
  var cages = LoadedCages { current: load_of(weights) }
  cages.place("new", Parcel { grams }, caps)
}

test "a cage fills exactly to its weight cap" {
  expect place_beside([600], 400) == :in_current
  expect place_beside([600], 401) == :in_new_cage
}

test "a cage fills exactly to its count cap" {
  expect place_beside([1, 1], 1) == :in_current
  expect place_beside([1, 1, 1], 1) == :in_new_cage
}

test "a route's first parcel opens a cage" {
  var cages = LoadedCages {}
  expect cages.place("p0", Parcel { grams: 1_000 }, caps) == :in_new_cage
  expect cages == LoadedCages { next: load_of([1_000]) }
}

test "a parcel that no cage could take is refused" {
  expect place_beside([], 1_001) fails Refusal.too_heavy
}

test "a parcel isn't placed twice" {
  var cages = LoadedCages { current: load_of([1, 1, 1]) }
  expect cages.place("p0", Parcel { grams: 1 }, caps) fails Refusal.already_caged
}

test "a sealed cage takes no more, and keeps its first manifest" {
  var cages = LoadedCages { current: load_of([200, 300]) }
  cages.current.seal(Moment.epoch(), :supervisor)
  cages.current.seal(Moment.epoch() + 1h, :supervisor)
  expect cages.place("new", Parcel { grams: 1 }, caps) == :in_new_cage
  expect cages.current.manifest == Manifest {
    total_grams: 500,
    parcel_count: 2,
    sealed_at: Moment.epoch(),
    sealed_by: :supervisor,
  }
}

test "a parcel comes out of an open cage, and not a sealed one" {
  var load = load_of([200, 300])
  expect load.take_out("p1") == Parcel { grams: 300 }
  expect load.take_out("p1") fails Refusal.unknown_parcel
  load.seal(Moment.epoch(), :supervisor)
  expect load.take_out("p0") fails Refusal.sealed
}

test "a parcel that a sealed cage lists is placed again only if that cage has left" {
  var cages = LoadedCages { current: load_of([200]) }
  again = Parcel { grams: 250, trip: 2 }
  cages.current.seal(Moment.epoch(), :supervisor)
  expect cages.place("p0", again, caps) fails Refusal.already_caged

  cages.current.cage = Cage { caps, is_sealed: true, left_at: Moment.epoch() }
  expect cages.place("p0", again, caps) == :in_new_cage
  expect cages.current.parcels["p0"] == Parcel { grams: 200 } and cages.next.parcels["p0"] == again
}

test "a parcel is reweighed exactly up to its cage's cap, even if the cage is full by count" {
  var load = load_of([200, 300, 100])
  expect load.reweigh("p1", 701) fails Refusal.overfills_cage
  expect load.reweigh("p3", 1) fails Refusal.unknown_parcel
  expect load == load_of([200, 300, 100])
  for grams in [700, 1] {
    load.reweigh("p1", grams)
    expect load == load_of([200, grams, 100])
  }
}
