// The routes that check payments.
import error
import json { Json }
import server/http { Request, Response }
import server/verbs { Verbs }
import ./access { Processor }
import ./payment { Amount, Decision, Payment, Reference, decide }
import ./sales { Lines }
import ./state { CheckedPayment, database, State }
import ./terminal { Serial }

pub fn add_routes(edit router: http.Router<Text>) {
  router.with(http.Options { max_body: 1 << 20 }, group => {
    group.write("PUT /terminals/:serial/payments/:reference", check)
  })
}

// How far a terminal's clock may run ahead of the server's.
const max_clock_skew = 5m

// `decision` is the answer that was given. `revised` is what it would be now, if that's different.
data PaymentView { reference: Text, at: Moment, cents: Int, decision: Decision, revised: Decision? }
PaymentView is Json { writes_null = true }

fn view(state: State, serial: Str, reference: Str, checked: CheckedPayment) -> PaymentView {
  current = decide(state, serial, checked.payment)
  PaymentView {
    reference,
    at: checked.payment.at,
    cents: checked.payment.cents,
    decision: checked.decision,
    revised: if current == checked.decision { none } else { current },
  }
}

// `lines` is the basket, which only matters at a shop that's limited to eligible items.
data NewPayment is Json { at: Moment, cents: Amount, lines: Lines = [] }

fn check(
  processor: Processor,
  request: Request,
  serial: Serial,
  reference: Reference,
  new: NewPayment,
) -> Response {
  database.write(request, processor.caller, (state, tx) => {
    if state.payments.get((serial, reference)) is some(earlier) {
      if earlier.payment.at != new.at or earlier.payment.cents != new.cents {
        fail error.conflict("another payment has that reference", code: "reference_taken")
      }

      return http.json_of(200, view(state, serial, reference, earlier))
    }

    if new.at > tx.now + max_clock_skew {
      fail error.with_field(error.bad_request("can't be in the future"), "at")
    }

    eligible_cents = sales.mix_of(new.lines, state.categories).eligible_cents
    payment = Payment { at: new.at, cents: new.cents, eligible_cents }
    checked = CheckedPayment { payment, decision: decide(state, serial, payment) }
    state.payments.insert((serial, reference), checked)
    http.json_of(201, view(state, serial, reference, checked))
  })
}
