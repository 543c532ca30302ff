// These send drawn steps to the server, and compare its answers with the plain model's.
import concurrency_check
import tasks
import server/scenarios { TestClient, move_clock, wait }
import ../main
import ./helpers {
  add_supervisor, contents_in, listed_back, look_up, manifest, manifest_in, state, stored_lines,
  time_text, with_depot, with_key,
}
import ./plain_model { KeyedModel, Model }
import ./steps { Code, Few, KeyedStep, Label, Racing, Step, Why, send }

with main

// This sets trucks that leave at different times, and puts parcels in three cages, so that most
// steps have something to act on.
const opening: [Step] = [
  :set_route(:north, 10, 3, 2),
  :set_route(:south, 10, 3, 1),
  :scan(:a, 6, :north),
  :scan(:b, 5, :north),
  :scan(:c, 2, :south),
]

// Looks up every parcel, cage and manifest.
fn shown_lines(client: TestClient) -> List<Text> {
  var lines = Label.all.map(label => {
    found = look_up(client, label.name)
    expect found.status() != 200 or found.text_at("barcode") == label.name
    state(found)
  })

  lines.append(listed_back(client).map(barcode => "{barcode} is back"))
  lines.append(listed_back(client, "held").map(barcode => "{barcode} is held"))
  for route in Code.all {
    listed = client.get("/routes/{route}/cages")
    for i in 0..listed.int_at("items.size") {
      number = listed.int_at("items.{i}.cage")
      cage = client.get("/routes/{route}/cages/{number}")
      caps = "{cage.int_at("max_parcels")} of {cage.int_at("max_grams")}"
      lines.push("{contents_in(cage)}, up to {caps}, {cage.json_at("is_sealed")}")
      lines.push(time_text(cage.json_at("left_at").replace(`"`, "")))
      lines.push(manifest_in(manifest(client, number, route.name)))
    }
  }

  lines
}

// ## One call at a time

fn compare_with_model(steps: [Step]) {
  with_depot(admin => {
    var model = Model {}, is_job_behind = false
    for step in opening + steps {
      expect send(admin, step) == model.apply(step)
      if step is :pass_hours(_) {
        is_job_behind = true
        continue
      }

      if replace(edit is_job_behind, false) { wait(3s) }
      expect stored_lines() == model.lines()
    }

    if is_job_behind { wait(3s) }
    expect shown_lines(admin) == model.shown_lines()
  })
}

type Steps = List<Step> where it.size <= 24

test "the server agrees with a plain list of cages" (steps: Steps) {
  set_time_limit(5m)
  compare_with_model(steps)
}

// Steps that are drawn freely seldom take a parcel round twice. Each of these days has a scan, a
// truck and a check-in of the parcel "a", with drawn steps between them.
data Round {
  route: Code,
  before_truck: Racing?,
  after_truck: Racing?,
  why: Why?,  // Most often it's not_home.
  is_released: Bool,
}

fn Round.steps(self) -> List<Step> {
  steps: [Step?] = [
    :scan(:a, 3, @route),
    @before_truck,
    :pass_day,
    @after_truck,
    :check_in(:a, @why else :not_home),
    if @is_released { :release(:a) } else { none },
  ]

  steps.filter_map(step => step)
}

test "the server agrees with the model over a parcel's many trips" (rounds: [Round; 6]) {
  set_time_limit(5m)
  compare_with_model(rounds.flat_map(round => round.steps()))
}

// ## Races

// With no step, this looks at everything.
fn record_call(client: TestClient, step: Step?) -> concurrency_check.Call<Step?, Text> {
  concurrency_check.call(step, concurrency_check.Timing {}, _ => {
    send(client, step else return shown_lines(client).join("\n"))
  })
}

fn Model.explains(edit self, call: concurrency_check.Call<Step?, Text>) -> Bool {
  step = call.request else return call.result == @shown_lines().join("\n")
  call.result == @apply(step)
}

fn race_with_model(before: [Step], callers: [[Racing; 3]; 3]) {
  with_depot(admin => {
    var model = Model {}
    for step in opening + before { expect send(admin, step) == model.apply(step) }

    // Each begins with a parcel of its own, and they can't all fit in the current cage.
    first: [Step] = [:scan(:f, 4, :north), :scan(:g, 4, :north), :scan(:h, 4, :north)]
    var by_caller = tasks.map_index(3, i => {
      steps: [Step] = [first[i], callers[i][0], callers[i][1], callers[i][2]]
      steps.map(step => record_call(admin, step))
    })

    by_caller.push([record_call(admin, none)])
    calls = concurrency_check.merge(by_caller)
    expect calls.all(call => call.result is not none)
    expect concurrency_check.find_violation(model, calls, Model.explains) is none
  })
}

test "calls that overlap do what they would have in some order" (callers: [[Racing; 3]; 3]) {
  set_time_limit(5m)
  race_with_model([], callers)
}

test "calls that overlap about a parcel that has left and one that's held act as if in some order" (
  callers: [[Racing; 3]; 3],
) {
  set_time_limit(5m)
  race_with_model([:scan(:d, 1, :north), :pass_day, :check_in(:d, :refused)], callers)
}

// ## Idempotency keys

data Turn { keyed: KeyedStep, then_unkeyed: Racing, then_hours: Few? }

// Every keyed request is sent again after each later turn. Half a day passes twice, so that the
// earliest keys run out.
test "a request under a used key changes nothing, whatever has happened since" (turns: [Turn; 10]) {
  set_time_limit(5m)
  with_depot(admin => {
    ann = add_supervisor(admin, "ann")
    var model = KeyedModel {}
    for step in opening { expect send(admin, step) == model.depot.apply(step) }
    for i, turn in turns {
      for keyed in turns[..i + 1].map(earlier => earlier.keyed) {
        client = with_key(if keyed.sender is :ann { ann } else { admin }, keyed.key.name)
        expect send(client, keyed.step) == model.apply(keyed)
      }

      expect stored_lines() == model.depot.lines()
      expect send(admin, turn.then_unkeyed) == model.depot.apply(turn.then_unkeyed)
      hours = if i is 5 | 7 { 12 } else { turn.then_hours else 0 }
      move_clock(1h * hours)
      wait(3s)
      _ = model.depot.pass_hours(hours)
    }

    expect shown_lines(admin) == model.depot.shown_lines()
  })
}
