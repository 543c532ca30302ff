// All of the depot's own refusals. The server library makes the rest, such as those for a bad body,
// a missing sign-in or a reused key.
import error

pub table Refusal  | status: u16 | code: Literal      | sentence: Literal {
  unknown_route    | 404         | "unknown_route"    | "There's no such route."
  unknown_cage     | 404         | "unknown_cage"     | "There's no such cage."
  unknown_parcel   | 404         | "unknown_parcel"   | "That parcel isn't in any cage."
  already_caged    | 409         | "already_caged"    | "That parcel is already in a cage."
  sealed           | 409         | "sealed"           | "That parcel is in a sealed cage."
  not_sealed       | 409         | "not_sealed"       | "That cage is still open."
  not_left         | 409         | "not_left"         | "That parcel's cage hasn't left."
  already_returned | 409         | "already_returned" | "That parcel came back for another reason."
  held             | 409         | "held"             | "That parcel is held until a supervisor releases it."
  too_heavy        | 422         | "too_heavy"        | "That parcel is over the route's weight cap."
  overfills_cage   | 422         | "too_heavy"        | "That would put the cage over its cap."
}

pub fn error_for(refusal: Refusal) -> error.Error {
  error.new(refusal.status, "{refusal.sentence}", code: "{refusal.code}")
}

// Whether an error is an answer to the request, as a refusal is. Any other status means that the
// request wasn't judged, as when its sender is signed out or the database is down.
pub fn has_refusal_status(e: error.Error) -> Bool {
  Refusal.all.any(refusal => refusal.status == e.status)
}
