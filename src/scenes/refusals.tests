// The exact words of the depot's own refusals. Other tests mostly look at a status and a code.
import json
import ../main
import ./helpers {
  check_in, correct, go_round, look_up, manifest, scan, seal, take_out, with_depot,
}

with main

test "each refusal has its own status, code and sentence" {
  with_depot(admin => {
    expect go_round(admin, "held", "damaged") == "held"
    _ = scan(admin, "sealed", 100)
    _ = seal(admin, 2)
    _ = scan(admin, "open", 100)
    for (reply, status, code, sentence) in [
      (scan(admin, "new", 1, "west"), 404, "unknown_route", "There's no such route."),
      (seal(admin, 4), 404, "unknown_cage", "There's no such cage."),
      (look_up(admin, "new"), 404, "unknown_parcel", "That parcel isn't in any cage."),
      (scan(admin, "open", 200), 409, "already_caged", "That parcel is already in a cage."),
      (take_out(admin, "sealed"), 409, "sealed", "That parcel is in a sealed cage."),
      (manifest(admin, 3), 409, "not_sealed", "That cage is still open."),
      (check_in(admin, "open"), 409, "not_left", "That parcel's cage hasn't left."),
      (
        check_in(admin, "held"),
        409,
        "already_returned",
        "That parcel came back for another reason.",
      ),
      (
        scan(admin, "held", 100),
        409,
        "held",
        "That parcel is held until a supervisor releases it.",
      ),
      (scan(admin, "new", 1_001), 422, "too_heavy", "That parcel is over the route's weight cap."),
      (correct(admin, "open", 1_001), 422, "too_heavy", "That would put the cage over its cap."),
    ] {
      expect reply.status() == status
      expect reply.body == json.object().put("error", sentence).put("code", code).finish()
    }
  })
}
