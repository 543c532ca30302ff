// The calls that change a parcel, and what they do when they're sent again under a key.
import error
import json { Json }
import type_parts
import server/db { Tx }
import server/http { Input, Reply, Response, SignedIn }
import server/kept_replies
import server/marks
import server/repeats { SavedResponse }
import server/row_ids { Searchable }
import ./departures
import ./locks { TruckDue }
import ./refusals

// Like `router.change`, but a repeat is known by its values, a refusal uses up its key just as an
// acceptance does, and the handler may find a truck due.
pub inline fn add_change<Body: Json + Input + Owned, R: Reply + Searchable + Owned>(
  edit router: http.Router<Text>,
  endpoint: Endpoint<Body>,
  handler: Handler<Body, R>,
) {
  from handler

  router.writes(endpoint.planned, call => {
    body = call.sent().read<Body>()

    // The library compares bytes, so give it the same ones for the same values.
    values = json.encode(body)
    key = repeats.key_sent(call.reading(call.request.with_body(values)))
    departures.after_due_trucks(() => db.transaction(tx => match tx.claim_key(key) {
      :first | :lapsed => answer_first(edit tx, call, body, handler)
      :same(kept) => answer_again<R>(edit tx, kept, call.by.role)
      :different(key_reused) => fail key_reused
      :running => fail repeats.still_running()
      :unsettled => fail repeats.unsettled()
    }))
  })
}

pub type Handler<Body, R> =
  pure fn(SignedIn<Text>, edit Tx, Body) -> R fails TruckDue | error.Error allowing marks.InTx

// Runs the handler, and keeps its answer under the key. Nothing else is saved of a refusal.
inline fn answer_first<Body, R: Reply + Searchable + Owned>(
  edit tx: Tx,
  call: http.Call<SignedIn<Text>>,
  body: Body,
  handler: Handler<Body, R>,
) -> Response {
  reply = tx.savepoint(nested => handler(call.by, edit nested, body)) catch error.Error(e) {
    if not refusals.has_refusal_status(e) { fail e }

    // `kept_replies` would let another request take over a refusal's key.
    refusal = http.json_errors(call.request, e)
    tx.remember(json.encode(SavedResponse.of(refusal)))
    return refusal
  }

  shown = kept_replies.rows_shown(reply)
  response = reply.respond()
  kept_replies.keep(edit tx, :passed(response), call.by.role, shown)
  response
}

// Only a refusal is kept as text, so `text` fails for an acceptance. The library repeats that, or
// says `already_done` while its parcel is taken out.
fn answer_again<R: Searchable>(edit tx: Tx, kept: repeats.Kept, role: Int) -> Response {
  text = kept.text() catch _ {
    return kept_replies.again<R>(edit tx, kept, role).to_response()
  }

  refusal = json.try_decode<SavedResponse>(text) else panic("`answer_first` wrote it")
  refusal.replay()
}

// ## Naming a call
// `router.change` has its own rules for keys, so `add_change` has to use `router.writes`. That
// doesn't take a string, but a route that was checked when the program was built. These two types
// let a caller of `add_change` write a string all the same.

// A literal such as "POST /scans", for a call that sends a `Body`. The compiler runs `plan` on it.
pub type Endpoint<Body> { planned: read Planned }

// The checked route. Its type says that the call writes, and that its caller has to sign in.
pub type Planned = http.Planned<http.Writes, SignedIn<Text>>

pub Endpoint<Body: Input> is FromLiteral<()> {
  fn plan(pieces: [Str], _: [type_parts.Nothing?]) -> Planned fails type_parts.Refused {
    var inputs = http.Takes.new()
    inputs.add<Body>("body")
    http.plan<http.Writes, Text, SignedIn<Text>>(pieces[0], checks: [], inputs)
  }

  fn fill(planned: Planned, .._holes: ()) -> Endpoint<Body> { Endpoint { planned } }
}
