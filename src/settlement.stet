// Drafts a shop's statement, and saves it in steps. This gathers its payments, and statement.stet
// works out the rest.
import error
import time { YearMonth }
import ./calendar
import ./payment { decide }
import ./state { CheckedPayment, LineKey, State }
import ./statement { Line, Owed, PaymentId, Statement }
import ./terminal { terminals_sent_to, time_with }

// A statement that isn't issued yet. `previous` is the month of the one that it follows. An attempt
// that was cut short may have left lines at the positions before `stale_end`.
pub data Draft {
  shop_id: Text,
  month: YearMonth,
  previous: YearMonth?,
  statement: Statement,
  lines: List<Line>,
  stale_end: Int,
}

// Returns none if the month has been issued already.
pub fn draft(state: State, id: Str, month: YearMonth, now: Moment) -> Draft? {
  if state.statements.has((id, month)) { return none }
  shop = error.found(state.shops.get(id))
  calendar.check_over(month, now)
  previous = latest_statement(state, id)
  if previous is some((latest, _)) and month < latest {
    fail error.conflict("the shop has a later statement", code: "month_out_of_turn")
  }

  lines = statement.lines_for(
    owed_to(state, id, calendar.end_of(month)),
    issued_lines(state, id),
    previous.map(((latest, _)) => calendar.end_of(latest)),
  )

  amounts = statement.amounts_of(lines, previous?.1.amounts.debt_cents else 0)
  last_stale = state.statement_lines.all().under((id, month)).reversed().limit(1).keys().first()
  Draft {
    shop_id: id,
    month,
    previous: previous?.0,
    statement: Statement { name: shop.name, siret: shop.siret, issued_at: now, amounts },
    lines,
    stale_end: (last_stale?.2 else -1) + 1,
  }
}

// How many positions `save_lines` has to go through.
pub fn Draft.positions(self) -> Int { max(@lines.size, @stale_end) }

// Saves the lines at these positions, in place of any stale ones. Nobody sees them yet.
pub fn Draft.save_lines(self, edit state: State, start: Int, end: Int) {
  if state.statements.has((@shop_id, @month)) { panic("statements are issued one at a time") }
  for position in start..end {
    invariant every key: LineKey {
      state.statement_lines.row(key) == (old state).statement_lines.row(key)
        or (key.0 == @shop_id and key.1 == @month)
    }

    if @lines.get(position) is some(line) {
      state.statement_lines.put((@shop_id, @month, position), line)
    } else {
      state.statement_lines.remove((@shop_id, @month, position))
    }
  }
}

// Saves the statement, which makes its lines count.
pub fn Draft.issue(self, edit state: State) {
  if latest_statement(state, @shop_id)?.0 != @previous {
    panic("statements are issued one at a time")
  }

  if state.statement_lines.count_under((@shop_id, @month)) != @lines.size {
    panic("a statement's lines are saved before it is")
  }

  state.statements.insert((@shop_id, @month), @statement)
}

fn latest_statement(state: State, id: Str) -> (YearMonth, Statement)? {
  ((_, month), issued) = try state.statements.all().under(id).reversed().limit(1).to_list().first()
  (month, issued)
}

// This goes by the statements, since a line that has none was never issued.
fn issued_lines(state: State, id: Str) -> List<Line> {
  var lines = List<Line>()
  for key in state.statements.all().under(id).keys() {
    for row in state.statement_lines.all().under(key) { lines.push(row.value()) }
  }

  lines
}

// What the shop is owed for the payments that were made before `end`, by all that's known now.
fn owed_to(state: State, id: Str, end: Moment) -> Owed {
  claim every payment, cents in result { is_owed(state, id, payment, cents) }

  var owed = Owed()
  for terminal in terminals_sent_to(state, id) {
    invariant every payment, cents in owed { is_owed(state, id, payment, cents) }

    (since, until) = time_with(state, id, terminal) else panic("it was sent to that shop")
    rows = state.payments
      .all_by(it => it.time)
      .from((terminal, since))
      .before(some((terminal, min(until else end, end))))
    for row in rows {
      (serial, reference) = row.key()
      CheckedPayment { payment, decision, is_cancelled } = row.value()
      if is_cancelled { continue }
      current = decide(state, serial, payment)
      if decision.verdict == :approved and current.verdict == :approved and current.shop == id {
        owed[PaymentId { at: payment.at, serial, reference }] = payment.cents
      }
    }
  }

  owed
}

// Whether a saved payment of this amount was approved, would be now, at this shop, and stands.
spec fn is_owed(state: State, id: Str, payment: PaymentId, cents: Int) -> Bool {
  saved = state.payments.row((payment.serial, payment.reference)) else return false
  saved.payment.at == payment.at
    and saved.payment.cents == cents
    and not saved.is_cancelled
    and saved.decision.verdict == :approved
    and if decide(state, payment.serial, saved.payment) returns current {
      current.verdict == :approved and current.shop == id
    }
}
