// The calls that change a parcel, and what they do when they're sent again under a key.
import error
import json { Json }
import type_parts
import server/db { Tx }
import server/http { Input, SignedIn }
import server/marks
import server/repeats
import server/row_ids { Searchable }
import server/verbs
import ./routes { TruckDue }

// Like `router.change`, for a handler that may find a truck due.
pub inline fn add_change<Body: Json + Input + Owned, R: Searchable + verbs.Outcome of db.Recorded>(
  edit router: http.Router<Text>,
  endpoint: Endpoint<Body>,
  handler: pure fn(
    SignedIn<Text>,
    edit Tx,
    Body,
  ) -> R fails TruckDue | error.Error allowing marks.InTx,
) {
  from handler

  router.writes(endpoint.planned, call => {
    body = call.sent().read<Body>()
    key = repeats.key_sent(call)
    routes.after_due_trucks(() => {
      verbs.change_once<http.Router<Text>, SignedIn<Text>, (), R>(
        call,
        key,
        :optional,
        (by, tx) => { handler(by, edit tx, body) },
      )
    })
  })
}

// A method and a path, as in "POST /scans", for a signed-in caller who sends a `Body`.
pub type Endpoint<Body> { planned: read Planned }
pub type Planned = http.Planned<http.Writes, SignedIn<Text>>

pub Endpoint<Body: Input> is FromLiteral<()> {
  fn plan(pieces: [Str], _: [type_parts.Nothing?]) -> Planned fails type_parts.Refused {
    var inputs = http.Takes.new()
    inputs.add<Body>("body")
    http.plan<http.Writes, Text, SignedIn<Text>>(pieces[0], checks: [], inputs)
  }

  fn fill(planned: Planned, .._holes: ()) -> Endpoint<Body> { Endpoint { planned } }
}
