// Issues a shop's statement. This gathers its payments, and statement.stet works out the rest.
import error
import time { YearMonth }
import ./calendar
import ./payment { decide }
import ./state { CheckedPayment, LineKey, State }
import ./statement { Owed, PaymentId, Statement }

// Saves the statement and its lines. The month mustn't have been issued already.
pub fn issue(edit state: State, id: Str, month: YearMonth, now: Moment) -> Statement {
  shop = error.found(state.shops.get(id))
  calendar.check_over(month, now)
  previous = state.statements.all().under(id).reversed().limit(1).to_list().first()
  if previous is some(((_, latest), _)) and month < latest {
    fail error.conflict("the shop has a later statement", code: "month_out_of_turn")
  }

  lines = statement.lines_for(
    owed_to(state, id, calendar.end_of(month)),
    state.statement_lines.all().under(id).values(),
    previous.map((((_, latest), _)) => calendar.end_of(latest)),
  )

  amounts = statement.amounts_of(lines, previous?.1.amounts.debt_cents else 0)
  issued = Statement { name: shop.name, siret: shop.siret, issued_at: now, amounts }
  state.statements.insert((id, month), issued)
  for position, line in lines {
    invariant every key: LineKey {
      state.statement_lines.row(key) == (old state).statement_lines.row(key)
        or (key.0 == id and key.1 == month and (old state).statement_lines.row(key) is none)
    }

    state.statement_lines.insert((id, month, position), line)
  }

  issued
}

// What the shop is owed for the payments that were made before `end`, by all that's known now.
fn owed_to(state: State, id: Str, end: Moment) -> Owed {
  claim every payment, cents in result { is_owed(state, id, payment, cents) }

  var owed = Owed()
  for terminal in state.terminals_sent_to(id) {
    invariant every payment, cents in owed { is_owed(state, id, payment, cents) }

    (since, until) = state.time_with(id, terminal) else panic("it was sent to that shop")
    rows = state.payments
      .all_by(it => it.time)
      .from((terminal, since))
      .before(some((terminal, min(until else end, end))))
    for row in rows {
      (serial, reference) = row.key()
      CheckedPayment { payment, decision, is_cancelled } = row.value()
      if is_cancelled { continue }
      current = decide(state, serial, payment)
      if decision.verdict == :approved and current.verdict == :approved and current.shop == id {
        owed[PaymentId { at: payment.at, serial, reference }] = payment.cents
      }
    }
  }

  owed
}

// Whether a saved payment of this amount was approved, would be now, at this shop, and stands.
spec fn is_owed(state: State, id: Str, payment: PaymentId, cents: Int) -> Bool {
  saved = state.payments.row((payment.serial, payment.reference)) else return false
  saved.payment.at == payment.at
    and saved.payment.cents == cents
    and not saved.is_cancelled
    and saved.decision.verdict == :approved
    and if decide(state, payment.serial, saved.payment) returns current {
      current.verdict == :approved and current.shop == id
    }
}
