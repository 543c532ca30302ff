// The steps that a test can draw at random, and how each is sent to the server.
import server/scenarios { TestClient, day, move_clock, wait }
import ./helpers {
  body_or_refusal, check_in, correct, manifest_in, move, outcome, put_route, release, scan, seal,
  state, take_out,
}

pub type Code = north | south

pub type Label = a | b | c | d | e | f | g | h

pub type Hundreds = Int where 1 <= it <= 11

pub type Few = Int where 1 <= it <= 3

pub type Why = not_home | missed_truck | refused | bad_address | damaged

pub type Step =
  | scan(Label, Hundreds, Code)
  | move(Label, Code)
  | take_out(Label)
  | correct(Label, Hundreds)
  | check_in(Label, Why)
  | release(Label)
  | seal(Code, Few)
  // Its truck leaves that many hours after 9:30.
  | set_route(Code, Hundreds, Few, leaves_after: Few)
  | pass_hours(Few)  // The step after this one gets in ahead of the job.
  | pass_day

// Only two labels, so that callers often want the same parcel or the same cage.
pub type Racing = Step
  where match it {
    :scan(label, _, _) | :move(label, _) | :take_out(label) => label is :a | :d
    :correct(label, _) | :check_in(label, _) | :release(label) => label is :a | :d
    :seal(_, _) | :set_route(_, _, _, _) => true
    :pass_hours(_) | :pass_day => false
  }

pub type Sender = admin | ann

pub type KeyName = k1 | k2 | k3 | k4 | k5 | k6

pub type AboutParcel = Racing where it is not :seal(_, _) | :set_route(_, _, _, _)

pub data KeyedStep { sender: Sender, key: KeyName, step: AboutParcel }

// Takes the step, and describes the answer.
pub fn send(client: TestClient, step: Step) -> Text {
  match step {
    :scan(label, hundreds, route) =>
      body_or_refusal(scan(client, label.name, hundreds * 100, route.name))
    :move(label, route) => body_or_refusal(move(client, label.name, route.name))
    :take_out(label) => {
      reply = take_out(client, label.name)
      if reply.status() == 204 { "done" } else { outcome(reply) }
    }
    :correct(label, hundreds) => body_or_refusal(correct(client, label.name, hundreds * 100))
    :check_in(label, why) => state(check_in(client, label.name, why.name))
    :release(label) => state(release(client, label.name))
    :seal(route, number) => manifest_in(seal(client, number, route.name))
    :set_route(route, hundreds, count, leaves_after) => {
      expect put_route(client, route.name, hundreds * 100, count, "{9 + leaves_after}:30").status()
        == 200
      "done"
    }
    :pass_hours(hours) => {
      move_clock(1h * hours)
      "done"
    }
    :pass_day => {
      move_clock(day)
      wait(3s)
      "done"
    }
  }
}
