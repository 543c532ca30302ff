// Cages as plain values, and what may be done to them. Nothing here knows of HTTP or of statements.
import json { Json }
import maps
import sql { Row }
import ./refusals { Refusal }

// The upper limits are far beyond any real cage. All of a cage's parcels are loaded for each scan.
pub type Grams = Int where 1 <= it <= 1_000_000_000
pub type ParcelCap = Int where 1 <= it <= 2_000

pub data Caps is Row { max_grams: Grams, max_parcels: ParcelCap }

pub data Cage is Row { caps: Caps, is_sealed: Bool = false, left_at: Moment? = none }
  where is_sealed or left_at is none

// `trip` is 1 at first, and one more each time that the parcel goes out after coming back.
pub data Parcel is Row { grams: Grams, trip: Int = 1 }

pub type Sealer = supervisor | departure
pub Sealer is Json, Row

pub data Manifest is Row {
  total_grams: Int,
  parcel_count: Int,
  sealed_at: Moment,
  sealed_by: Sealer,
}

// A cage and its parcels, by barcode. If it has no cage, its number hasn't been used yet.
pub data Load { cage: Cage? = none, parcels: Map<Text, Parcel> = Map(), manifest: Manifest? = none }

// The cages that one change can touch.
pub data LoadedCages {
  named: Load = Load {},    // The one that's being sealed, or whose parcel is leaving or reweighed.
  current: Load = Load {},  // The route's newest, if any. It's filled unless it's sealed.
  next: Load = Load {},     // The route's next number, for a cage that has to be opened.
}

pub type Placed = in_current | in_new_cage

// ## Rules

fn Load.total_grams(self) -> i128 { maps.sum(@parcels, parcel => parcel.grams) }

pub fn Load.is_valid(self) -> Bool {
  cage = @cage else return @is_unused()
  is_within_caps = @total_grams() <= cage.caps.max_grams and @parcels.size <= cage.caps.max_parcels
  manifest = @manifest else return is_within_caps and not cage.is_sealed
  adds_up = manifest.total_grams == @total_grams() and manifest.parcel_count == @parcels.size
  is_within_caps and cage.is_sealed and adds_up
}

fn Load.is_unused(self) -> Bool { @cage is none and @parcels.is_empty() and @manifest is none }

fn LoadedCages.holds(self, barcode: Str) -> Bool {
  @named.holds(barcode) or @current.holds(barcode) or @next.holds(barcode)
}

// A cage that has left goes on listing its parcels, even those that have come back.
fn Load.holds(self, barcode: Str) -> Bool {
  if @cage is some(cage) and cage.left_at is not none { return false }
  @parcels.has(barcode)
}

fn Load.has_room_for(self, parcel: Parcel) -> Bool {
  cage = @cage else return false
  not cage.is_sealed
    and parcel.grams <= cage.caps.max_grams - @total_grams()
    and @parcels.size < cage.caps.max_parcels
}

// ## Terms for the claims
// These are written apart from the code, so that one slip can't change both.

pub spec fn weight_of(load: Load) -> Int { maps.sum(load.parcels, parcel => parcel.grams) }

spec fn is_open(load: Load) -> Bool { load.cage is some(cage) and not cage.is_sealed }

pub spec fn has_left(load: Load) -> Bool { load.cage is some(cage) and cage.left_at is not none }

pub spec fn is_waiting_in(load: Load, barcode: Str) -> Bool {
  load.parcels.has(barcode) and not has_left(load)
}

spec fn could_take(load: Load, parcel: Parcel) -> Bool {
  load.cage is some(cage)
    and not cage.is_sealed
    and weight_of(load) + parcel.grams <= cage.caps.max_grams
    and load.parcels.size + 1 <= cage.caps.max_parcels
}

// Whether `larger` has the parcels of `smaller`, and this one too.
spec fn is_added(smaller: Load, larger: Load, barcode: Str, parcel: Parcel) -> Bool {
  not smaller.parcels.has(barcode)
    and larger.parcels.get(barcode) == some(parcel)
    and every other: Text {
      other == barcode or larger.parcels.get(other) == smaller.parcels.get(other)
    }
}

// ## Changes

// Puts a parcel in the current cage, or else in a new one that has the route's caps.
pub fn LoadedCages.place(edit self, barcode: Str, parcel: Parcel, caps: Caps) -> Placed {
  require @next.is_unused()

  // The parcel is added to the cage that the result names, and nothing else changes.
  claim @named == old @named
  claim if succeeds and result is :in_current {
    is_added(old @current, @current, barcode, parcel)
      and @current.cage == old @current.cage
      and @next == old @next
  }

  claim if succeeds and result is :in_new_cage {
    is_added(old @next, @next, barcode, parcel)
      and @next.cage == Cage { caps }
      and @current == old @current
  }

  // No cage is opened while the current one could take the parcel.
  claim if succeeds { (result is :in_current) == could_take(old @current, parcel) }

  // A parcel that's new or back is refused only if neither the current cage nor an empty one could
  // take it.
  claim if not is_waiting_in(old @named, barcode) and not is_waiting_in(old @current, barcode) {
    succeeds == (could_take(old @current, parcel) or parcel.grams <= caps.max_grams)
  }

  if @holds(barcode) { fail Refusal.already_caged }
  if @current.has_room_for(parcel) {
    @current.parcels[barcode] = parcel
    return :in_current
  }

  if parcel.grams > caps.max_grams { fail Refusal.too_heavy }
  @next.cage = Cage { caps }
  @next.parcels[barcode] = parcel
  :in_new_cage
}

pub fn Load.take_out(edit self, barcode: Str) -> Parcel {
  claim succeeds == (is_open(old self) and (old @parcels).has(barcode))
  claim if succeeds { is_added(self, old self, barcode, result) }
  claim @cage == old @cage

  cage = @cage else fail Refusal.unknown_cage
  if cage.is_sealed { fail Refusal.sealed }
  @parcels.swap_remove(barcode) else fail Refusal.unknown_parcel
}

// Takes a parcel out of the named cage, and places it as a scan would. If that's refused, the
// parcel is in no cage, so the value mustn't be saved.
pub fn LoadedCages.move(edit self, barcode: Str, caps: Caps) -> Placed {
  require @next.is_unused()

  // The parcel arrives at the weight that it had, and no other parcel is lost or moved.
  claim if succeeds {
    (old @named.parcels).get(barcode) is some(parcel)
      and is_added(@named, old @named, barcode, parcel)
      and match result {
        :in_current => is_added(old @current, @current, barcode, parcel) and @next == old @next
        :in_new_cage => is_added(old @next, @next, barcode, parcel) and @current == old @current
      }
  }

  // A parcel can leave any open cage, unless neither the current cage nor an empty one could take
  // it.
  claim if not is_waiting_in(old @current, barcode) {
    succeeds
      == (is_open(old @named)
        and (old @named.parcels).get(barcode) is some(parcel)
        and (could_take(old @current, parcel) or parcel.grams <= caps.max_grams))
  }

  // No cage is opened while the current one could take it, and none is sealed.
  claim if succeeds and (old @named.parcels).get(barcode) is some(parcel) {
    (result is :in_current) == could_take(old @current, parcel)
  }

  claim @named.cage == old @named.cage and @current.cage == old @current.cage
  claim if succeeds and result is :in_new_cage { @next.cage == Cage { caps } }

  parcel = @named.take_out(barcode)
  @place(barcode, parcel, caps)
}

// Gives a parcel a new weight where it lies. The weight that it has already changes nothing, so
// even a sealed cage accepts that.
pub fn Load.reweigh(edit self, barcode: Str, grams: Grams) {
  // Only that parcel's weight changes, and a refusal changes nothing.
  claim if succeeds {
    (old @parcels).get(barcode) is some(was) and @parcels.get(barcode) == Parcel { ..was, grams }
  }

  claim every other: Text {
    other == barcode or @parcels.get(other) == (old @parcels).get(other)
  }

  claim @cage == old @cage and @manifest == old @manifest
  claim if fails { self == old self }

  // It's refused only if it would change a sealed cage, or leave the cage over its own cap.
  claim if old @cage is some(cage) and (old @parcels).get(barcode) is some(was) {
    succeeds
      == (grams == was.grams
        or (is_open(old self) and weight_of(old self) - was.grams + grams <= cage.caps.max_grams))
  }

  cage = @cage else fail Refusal.unknown_cage
  parcel = @parcels.get(barcode) else fail Refusal.unknown_parcel
  if grams == parcel.grams { return }
  if cage.is_sealed { fail Refusal.sealed }
  if grams - parcel.grams > cage.caps.max_grams - @total_grams() { fail Refusal.overfills_cage }
  @parcels[barcode] = Parcel { ..parcel, grams }
}

// Gives the cage its manifest. One that's already sealed keeps the manifest that it has.
pub fn Load.seal(edit self, now: Moment, sealer: Sealer) {
  claim succeeds == (old @cage is not none)
  claim if succeeds { @cage is some(cage) and cage.is_sealed }
  claim @parcels == old @parcels
  claim if is_open(old self) {
    @manifest is some(manifest) and manifest.sealed_at == now and manifest.sealed_by == sealer
  }

  edit cage = @cage else fail Refusal.unknown_cage
  if cage.is_sealed { return }
  cage.is_sealed = true
  @manifest = Manifest {
    total_grams: Int(@total_grams()),
    parcel_count: @parcels.size,
    sealed_at: now,
    sealed_by: sealer,
  }
}
