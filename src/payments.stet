// The routes that record payments, cancel them and list them.
import error
import json { Json }
import server/http { Request, Response, SignedIn }
import server/store
import server/verbs { Verbs }
import ./access { Processor }
import ./paging { Listing, Wanted }
import ./payment { Amount, Decision, Payment, Reference, Verdict, decide }
import ./sales { Lines }
import ./state { CheckedPayment, database, PaymentKey, State }
import ./terminal { Serial, time_with }

pub fn add_routes(edit router: http.Router<Text>) {
  router.read("GET /terminals/:serial/payments", list_for_terminal)
  router.read("GET /shops/:id/terminals/:serial/payments", list_for_shop)
  router.write("DELETE /terminals/:serial/payments/:reference", cancel)
  router.with(http.Options { max_body: 1 << 20 }, group => {
    group.write("PUT /terminals/:serial/payments/:reference", record)
  })
}

// How far a terminal's clock may run ahead of the server's.
const max_clock_skew = 5m

// How long a processor has to send a payment or to cancel it, from when it was made.
const max_age = 24h * 7

fn check_in_time(made_at: Moment, now: Moment, may_be_late: Bool) {
  if now > made_at + max_age and not may_be_late {
    fail error.conflict("the payment is over seven days old", code: "too_late")
  }
}

// `decision` is the answer that was given. `revised` is what it would be now, if that's different.
data PaymentView { reference: Text, at: Moment, cents: Int, decision: Decision, revised: Decision? }
PaymentView is Json { writes_null = true }

fn view(state: State, serial: Str, reference: Str, checked: CheckedPayment) -> PaymentView {
  current = decide(state, serial, checked.payment)
  PaymentView {
    reference,
    at: checked.payment.at,
    cents: checked.payment.cents,
    decision: checked.decision,
    revised: if current == checked.decision { none } else { current },
  }
}

// `lines` is the basket, which only matters at a shop that's limited to eligible items.
data NewPayment is Json { at: Moment, cents: Amount, lines: Lines = [] }

fn record(
  processor: Processor,
  request: Request,
  serial: Serial,
  reference: Reference,
  new: NewPayment,
) -> Response {
  database.write(request, processor.caller, (state, tx) => {
    key: PaymentKey = (serial, reference)

    // A retry gets its first answer at any age, so this comes before the limits on its time.
    if find_retried(state, key, new) is some(earlier) {
      return http.json_of(200, view(state, serial, reference, earlier))
    }

    checked = save_new(edit state, key, new, tx.now, access.may_be_late(tx))
    http.json_of(201, view(state, serial, reference, checked))
  })
}

// Returns none if the reference is new, and fails if a different payment has it.
fn find_retried(state: State, key: PaymentKey, new: NewPayment) -> CheckedPayment? {
  earlier = try state.payments.get(key)
  if earlier.payment.at != new.at or earlier.payment.cents != new.cents {
    fail error.conflict("another payment has that reference", code: "reference_taken")
  }

  earlier
}

// Judges a payment whose reference is new, and saves it with its decision.
fn save_new(
  edit state: State,
  key: PaymentKey,
  new: NewPayment,
  now: Moment,
  may_be_late: Bool,
) -> CheckedPayment {
  if new.at > now + max_clock_skew {
    fail error.with_field(error.bad_request("can't be in the future"), "at")
  }

  check_in_time(new.at, now, may_be_late)

  eligible_cents = sales.mix_of(new.lines, state.categories).eligible_cents
  payment = Payment { at: new.at, cents: new.cents, eligible_cents }
  checked = CheckedPayment { payment, decision: decide(state, key.0, payment) }
  state.payments.insert(key, checked)
  checked
}

fn cancel(
  processor: Processor,
  request: Request,
  serial: Serial,
  reference: Reference,
) -> Response {
  database.write(request, processor.caller, (state, tx) => {
    mark_cancelled(edit state, (serial, reference), tx.now, access.may_be_late(tx))
    http.empty(204)
  })
}

fn mark_cancelled(edit state: State, key: PaymentKey, now: Moment, may_be_late: Bool) {
  claim succeeds
    == ((old state).payments.row(key) is some(was)
      and (was.is_cancelled or may_be_late or now <= was.payment.at + 168h))
  claim if succeeds { state.payments.row(key)?.is_cancelled == true }
  claim every other: PaymentKey {
    if fails or other != key { state.payments.row(other) == (old state).payments.row(other) }
  }

  checked = error.found(state.payments.get(key))
  if checked.is_cancelled { return }
  check_in_time(checked.payment.at, now, may_be_late)
  state.payments.put(key, CheckedPayment { ..checked, is_cancelled: true })
}

// A page of a terminal's payments from `since` up to but not including `until`, latest first. It
// leaves out those that were cancelled.
fn page_between<T: Owned>(
  state: State,
  serial: Str,
  since: Moment?,
  until: Moment?,
  wanted: Wanted,
  to_item: fn(Str, CheckedPayment) -> T?,
) -> store.Page<T> {
  var rows = state.payments.all_by(it => it.time).under(serial)
  if since is some(moment) { rows = rows.from((serial, moment)) }
  if until is some(moment) { rows = rows.before(some((serial, moment))) }
  rows.reversed().page<T>(wanted.from, wanted.limit, ((_, reference), checked) => {
    if checked.is_cancelled { return none }
    to_item(reference, checked)
  })
}

data Filter is http.Query {
  since: Moment? = none,
  until: Moment? = none,
  only_revised: Bool = false,
}

fn list_for_terminal(
  _: Processor,
  request: Request,
  serial: Serial,
  filter: Filter,
  wanted: Wanted,
) -> Listing<PaymentView> {
  database.read(request, state => {
    Listing(
      page_between<PaymentView>(
        state,
        serial,
        filter.since,
        filter.until,
        wanted,
        (reference, checked) => {
          item = view(state, serial, reference, checked)
          if filter.only_revised and item.revised is none { none } else { item }
        },
      )
    )
  })
}

// This names no shop, since the first answer may have been about someone else's.
data ShopPaymentView is Json {
  reference: Text,
  at: Moment,
  cents: Int,
  answered: Verdict,
  verdict: Verdict,
}

// The payments that were made while the shop had the terminal, by all that's known now.
fn list_for_shop(
  caller: SignedIn<Text>,
  request: Request,
  id: Str,
  serial: Serial,
  wanted: Wanted,
) -> Listing<ShopPaymentView> {
  database.read(request, state => {
    _ = access.shop(state, caller, id)
    (since, until) = error.found(time_with(state, id, serial))
    Listing(
      page_between<ShopPaymentView>(state, serial, since, until, wanted, (reference, checked) => {
        current = decide(state, serial, checked.payment)
        if current.shop != id { return none }
        ShopPaymentView {
          reference,
          at: checked.payment.at,
          cents: checked.payment.cents,
          answered: checked.decision.verdict,
          verdict: current.verdict,
        }
      })
    )
  })
}
