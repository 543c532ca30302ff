// A plain model of the depot, which against_model.tests compares with the server. It's written from
// SPEC.md and NOTES.md, and calls nothing of the server's, so that one slip can't change both.
import json
import ./helpers { time_text }
import ./steps { Code, KeyName, KeyedStep, Label, Sender, Step, Why }

data ModelRoute { max_grams: Int, max_parcels: Int, departure_hour: Int }

data ModelSeal { by: Text, at: Text }

data ModelCage {
  route: Code,
  number: Int,
  max_grams: Int,
  max_parcels: Int,
  seal: ModelSeal? = none,
  left_at: Text? = none,
  parcels: List<(Label, Int)> = [],
}

// `cage` is the index of the one that it left in.
data ModelReturn { label: Label, why: Why, cage: Int, grams: Int }

pub data Model {
  routes: Map<Code, ModelRoute> = Map(),
  cages: List<ModelCage> = [],
  returns: List<ModelReturn> = [],
  held: Set<Label> = Set(),
  hour: Int = 9,  // Counted from the start of 2027-03-01.
}

fn ModelCage.grams(self) -> Int { @parcels.sum(parcel => parcel.1) }

fn ModelCage.name(self) -> Text { "{@route} {@number}" }

fn ModelCage.is_sealed(self) -> Bool { @seal is not none }

fn ModelCage.directions(self, label: Label, grams: Int, is_new_cage: Bool) -> Text {
  json.object()
    .put("barcode", label.name)
    .put("grams", grams)
    .put("route", @route.name)
    .put("cage", @number)
    .put("is_new_cage", is_new_cage)
    .finish()
}

fn ModelCage.contents(self) -> Text {
  lines = @parcels.sorted_by(parcel => parcel.0.name).map(((label, grams)) => {
    json.object().put("barcode", label.name).put("grams", grams).finish()
  })

  "{@name()} has {@parcels.size} of {@grams()}: [{lines.join(",")}]"
}

fn ModelCage.manifest(self) -> Text {
  seal = @seal else return "409 not_sealed"
  "{@contents()}, sealed by {seal.by} at {seal.at}"
}

fn Model.time(self, tens_of_minutes: Int) -> Text {
  time_text("{Moment.from_seconds(1_803_859_200) + 1h * @hour + 10m * tens_of_minutes}")
}

// Returns the index of the parcel's cage, and the parcel's weight.
fn Model.find(self, label: Label) -> (Int, Int)? {
  for index, cage in @cages {
    if @returns.any(back => back.label == label and back.cage == index) { continue }
    for (held, grams) in cage.parcels {
      if held == label { return (index, grams) }
    }
  }

  none
}

// Returns what `state` should say of the parcel's view.
fn Model.state(self, label: Label) -> Text {
  past = @returns
    .filter(back => back.label == label)
    .map(back => "{back.why} {@cages[back.cage].name()} {back.grams}")
  history = if past.is_empty() { "" } else { " after {past.join(", ")}" }
  if @find(label) is some((index, grams)) {
    cage = @cages[index]
    return "{if cage.left_at is none { "caged" } else { "left" }} in {cage.name()} {grams}{history}"
  }

  if past.is_empty() { return "404 unknown_parcel" }
  "{if @held.has(label) { "held" } else { "returned" }}{history}"
}

fn Model.check_in(edit self, label: Label, why: Why) -> Text {
  (cage, grams) = @find(label) else {
    latest = @returns.last_where(back => back.label == label) else return "404 unknown_parcel"
    return if latest.why == why { @state(label) } else { "409 already_returned" }
  }

  if @cages[cage].left_at is none { return "409 not_left" }
  @returns.push(ModelReturn { label, why, cage, grams })
  times = @returns.count(back => back.label == label and back.why == why)
  if why is :refused | :bad_address | :damaged or (why is :not_home and times >= 3) {
    @held.add(label)
  }

  @state(label)
}

// The parcels that are back, in the order of their latest returns.
fn Model.back(self) -> List<Label> {
  var labels = List<Label>()
  for back in @returns {
    labels.retain(label => label != back.label)
    if @find(back.label) is none { labels.push(back.label) }
  }

  labels
}

fn Model.add(edit self, label: Label, grams: Int, route: Code) -> Text? {
  if @cages.find_last_where(cage => cage.route == route) is some(index) {
    edit cage = @cages[index]
    fits = cage.grams() + grams <= cage.max_grams and cage.parcels.size + 1 <= cage.max_parcels
    if fits and not cage.is_sealed() {
      cage.parcels.push((label, grams))
      return cage.directions(label, grams, is_new_cage: false)
    }
  }

  ModelRoute { max_grams, max_parcels, .. } = @routes[route]
  if grams > max_grams { return none }
  number = @cages.count(cage => cage.route == route) + 1
  opened = ModelCage { route, number, max_grams, max_parcels, parcels: [(label, grams)] }
  @cages.push(opened)
  opened.directions(label, grams, is_new_cage: true)
}

fn Model.correct(edit self, label: Label, grams: Int) -> Text {
  (index, was) = @find(label) else return "404 unknown_parcel"
  cage = @cages[index]
  parcels = cage.parcels.map(parcel => if parcel.0 == label { (label, grams) } else { parcel })
  corrected = ModelCage { ..cage, parcels }
  if cage.is_sealed() and grams != was { return "409 sealed" }
  if corrected.grams() > cage.max_grams { return "422 too_heavy" }
  @cages[index] = corrected
  @cages[index].directions(label, grams, is_new_cage: false)
}

// Every truck leaves at half past.
pub fn Model.pass_hours(edit self, hours: Int) -> Text {
  for _ in 0..hours {
    seal = ModelSeal { by: "departure", at: @time(3) }
    for edit cage in @cages {
      if @routes[cage.route].departure_hour != @hour % 24 { continue }
      if not cage.is_sealed() { cage.seal = seal }
      if cage.left_at is none { cage.left_at = seal.at }
    }

    @hour += 1
  }

  "done"
}

// Returns what `send` should.
pub fn Model.apply(edit self, step: Step) -> Text {
  match step {
    :scan(label, hundreds, route) => {
      if @held.has(label) { return "409 held" }
      (index, grams) =
        @find(label) else return @add(label, hundreds * 100, route) else "422 too_heavy"
      cage = @cages[index]
      if cage.is_sealed() { return "409 sealed" }
      if cage.route == route and grams == hundreds * 100 {
        cage.directions(label, grams, is_new_cage: false)
      } else {
        "409 already_caged"
      }
    }
    :move(label, route) => {
      (index, grams) = @find(label) else return "404 unknown_parcel"
      if @cages[index].is_sealed() { return "409 sealed" }
      if @cages[index].route == route {
        return @cages[index].directions(label, grams, is_new_cage: false)
      }

      directions = @add(label, grams, route) else return "422 too_heavy"
      @cages[index].parcels.retain(parcel => parcel.0 != label)
      directions
    }
    :take_out(label) => {
      (index, _) = @find(label) else return "404 unknown_parcel"
      if @cages[index].is_sealed() { return "409 sealed" }
      @cages[index].parcels.retain(parcel => parcel.0 != label)
      "done"
    }
    :correct(label, hundreds) => @correct(label, hundreds * 100)
    :check_in(label, why) => @check_in(label, why)
    :release(label) => {
      _ = @held.swap_remove(label)
      @state(label)
    }
    :seal(route, number) => {
      index = @cages.find_where(cage => cage.route == route and cage.number == number)
        else return "404 unknown_cage"
      if not @cages[index].is_sealed() {
        @cages[index].seal = ModelSeal { by: "supervisor", at: @time(0) }
      }

      @cages[index].manifest()
    }
    :set_route(route, hundreds, count, leaves_after) => {
      @routes[route] = ModelRoute {
        max_grams: hundreds * 100,
        max_parcels: count,
        departure_hour: 9 + leaves_after,
      }

      "done"
    }
    :pass_hours(hours) => @pass_hours(hours)
    :pass_day => @pass_hours(24)
  }
}

// A line for each parcel and each manifest, as `stored_lines` gives them.
pub fn Model.lines(self) -> List<Text> {
  var lines = List<Text>()
  for cage in @cages {
    for (label, grams) in cage.parcels { lines.push("{cage.name()} has {label} of {grams}") }
    if cage.is_sealed() {
      lines.push("{cage.name()} lists {cage.parcels.size} of {cage.grams()}")
    }
  }

  lines.sorted()
}

// Returns what `shown_lines` should.
pub fn Model.shown_lines(self) -> List<Text> {
  var lines = Label.all.map(label => @state(label))
  lines.append(@back().map(label => "{label} is back"))
  lines.append(@back().filter(label => @held.has(label)).map(label => "{label} is held"))
  for route in Code.all {
    for cage in @cages.filter(cage => cage.route == route).reversed() {
      lines.push(
        "{cage.contents()}, up to {cage.max_parcels} of {cage.max_grams}, {cage.is_sealed()}"
      )
      lines.push(cage.left_at else "null")
      lines.push(cage.manifest())
    }
  }

  lines
}

// ## Idempotency keys

// `answer` is repeated while the parcel has at least `trips` on record.
data UsedKey { step: Step, answer: Text, trips: Int, hour: Int }

pub data KeyedModel { depot: Model = Model {}, used: Map<(Sender, KeyName), UsedKey> = Map() }

// Counts the trips of the parcel that a step is about. One that's taken out loses that trip.
fn Model.trips_for(self, step: Step) -> Int {
  :scan(label, _, _)
    | :move(label, _)
    | :take_out(label)
    | :correct(label, _)
    | :check_in(label, _)
    | :release(label) = step else panic("it's about a parcel")
  @cages.count(cage => cage.parcels.any(parcel => parcel.0 == label))
}

pub fn KeyedModel.apply(edit self, keyed: KeyedStep) -> Text {
  KeyedStep { sender, key, step } = keyed
  if @used.get((sender, key)) is some(first) and @depot.hour < first.hour + 24 {
    if first.step != step { return "409 key_reused" }
    return if @depot.trips_for(step) < first.trips { "409 already_done" } else { first.answer }
  }

  answer = @depot.apply(step)
  trips = match step {
    _ if answer.starts_with("4") => 0
    :take_out(_) => 0
    :check_in(_, _) | :release(_) => 1
    else => @depot.trips_for(step)
  }

  @used[(sender, key)] = UsedKey { step, answer, trips, hour: @depot.hour }
  answer
}
