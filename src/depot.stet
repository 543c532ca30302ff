// Whatever opens a cage, changes what it holds or seals it goes through `update`, so the rules that
// it claims are proved for all such changes, including those that are added later. The one write to
// a cage that doesn't is a departure's, which sets `left_at` itself, in src/departures.stet.
import sql { Row }
import server/db { Tx }
import server/db_group
import ./cages { LoadedCages, Load }
import ./refusals { Refusal }

// Each route numbers its cages from 1.
pub data CageId is Row { route: Text, number: Int }

// Which cage to load into each field of a `LoadedCages`.
pub data Chosen { named: CageId? = none, current: CageId? = none, next: CageId? = none }

// Locks the chosen cages, loads them with their parcels, and saves what `change` does to them.
pub fn update<T: Owned>(
  edit tx: Tx,
  chosen: Chosen,
  change: pure fn(edit LoadedCages) -> T fails Refusal,
) -> T {
  proved require fills_newest(chosen)
  claim if succeeds { keep_rules returned _ }

  (outcome, _) = db_group.update_several(
    edit tx,
    LoadedCages {},
    (loaded, groups) => {
      add_group(edit groups, chosen.named, edit loaded.named)
      add_group(edit groups, chosen.current, edit loaded.current)
      add_group(edit groups, chosen.next, edit loaded.next)
    },
    loaded => keep_rules(edit loaded, change),
  ) catch Refusal(refusal) {
    fail refusals.error_for(refusal)
  }

  outcome
}

fn add_group(edit groups: db_group.Groups, chosen: CageId?, edit load: Load) {
  id = chosen else return
  groups.add(db_group.key([id.route, "{id.number}"]), edit load, declare_tables, Load.is_valid)
}

fn declare_tables(edit load: Load, edit tables: db_group.Tables) {
  tables.lock_by(["route"])
  tables.row("cage (route, number)", edit load.cage)
  tables.rows_by_text("parcel (route, cage, barcode)", edit load.parcels)
  tables.row("manifest (route, cage)", edit load.manifest)
}

// ## The rules

fn keep_rules<T: Owned>(
  edit loaded: LoadedCages,
  change: pure fn(edit LoadedCages) -> T fails Refusal,
) -> T {
  claim if succeeds { keeps_cage_rules(old loaded.named, loaded.named) }
  claim if succeeds { keeps_cage_rules(old loaded.current, loaded.current) }
  claim if succeeds { keeps_cage_rules(old loaded.next, loaded.next) }

  // No parcel is in two cages that haven't left. The database extends this to those that aren't
  // loaded.
  claim every barcode: Text {
    if succeeds and places_of(old loaded, barcode) <= 1 { places_of(loaded, barcode) <= 1 }
  }

  // No parcel goes into a cage once its route has opened a later one. With `fills_newest`, that
  // leaves the cage before an unused number, and a new cage that takes that number.
  claim every barcode: Text {
    if succeeds { not gains(old loaded.named, loaded.named, barcode) }
  }

  claim every barcode: Text {
    if succeeds and old loaded.next.cage is not none {
      not gains(old loaded.current, loaded.current, barcode)
        and not gains(old loaded.next, loaded.next, barcode)
    }
  }

  // A new field won't compile until it's listed here. Give it the claims above.
  LoadedCages { named: _, current: _, next: _ } = loaded
  change(edit loaded)
}

// The check that's made before saving accepts just the cages that keep these rules. The claims
// above take for granted that a stored cage does.
pub proof fn check_matches_rules(load: Load) {
  claim load.is_valid() == (is_within_caps(load) and adds_up(load))
}

spec fn keeps_cage_rules(was: Load, now: Load) -> Bool {
  keeps_caps(was, now)
    and keeps_seal(was, now)
    and (not adds_up(was) or adds_up(now))
    and cages.has_left(now) == cages.has_left(was)
}

spec fn is_sealed(load: Load) -> Bool { load.cage is some(cage) and cage.is_sealed }

// A sealed cage's parcels and manifest are final.
spec fn keeps_seal(was: Load, now: Load) -> Bool { not is_sealed(was) or now == was }

// A sealed cage has a manifest with the right totals, and an open one has none.
spec fn adds_up(load: Load) -> Bool {
  manifest = load.manifest else return not is_sealed(load)
  is_sealed(load)
    and manifest.total_grams == cages.weight_of(load)
    and manifest.parcel_count == load.parcels.size
}

spec fn is_within_caps(load: Load) -> Bool {
  cage = load.cage else return load.parcels.is_empty()
  cages.weight_of(load) <= cage.caps.max_grams and load.parcels.size <= cage.caps.max_parcels
}

// A cage stays within its caps, and doesn't do so by raising them.
spec fn keeps_caps(was: Load, now: Load) -> Bool {
  (not is_within_caps(was) or is_within_caps(now))
    and (if was.cage is some(cage) {
      now.cage is some(same) and same.caps == cage.caps
    } else {
      true
    })
}

// The cage that's offered a parcel is the one just before the number that would be opened. So no
// older one is filled, and none is opened without trying the newest.
spec fn fills_newest(chosen: Chosen) -> Bool {
  next = chosen.next else return chosen.current is none
  current = chosen.current else return next.number <= 1
  current.route == next.route and current.number + 1 == next.number
}

spec fn gains(was: Load, now: Load, barcode: Str) -> Bool {
  now.parcels.has(barcode) and not was.parcels.has(barcode)
}

spec fn places_of(loaded: LoadedCages, barcode: Str) -> Int {
  count_in(loaded.named, barcode)
    + count_in(loaded.current, barcode)
    + count_in(loaded.next, barcode)
}

spec fn count_in(load: Load, barcode: Str) -> Int {
  if cages.is_waiting_in(load, barcode) { 1 } else { 0 }
}
