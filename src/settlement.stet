// Issues a shop's statement. This gathers its payments and saves the result, and statement.stet
// works out the lines and the amounts.
import error
import time { YearMonth }
import server/http { Request, Response }
import server/slots
import ./access { Admin }
import ./calendar
import ./payment { decide }
import ./state { CheckedPayment, database, LineKey, State }
import ./statement { Line, Owed, PaymentId, Statement }
import ./terminal { terminals_sent_to, time_with }

pub type Outcome = issued(Statement) | already_issued(Statement)

// The store drops a change that keeps other writers waiting for long, so this takes three steps:
// 1. A read drafts the statement and its lines.
// 2. The lines are saved, in as many changes as they need.
// 3. A last change saves the statement, which makes its lines count.
//
// A crash before the third step leaves lines that have no statement. They're harmless, since lines
// are only shown or counted by way of their statement, and the next attempt at that month replaces
// them.
//
// `reply` is called inside the last change, so that the store can give its response to a request
// that repeats an idempotency key. That's why a month that's already issued has one too.
pub fn issue(
  admin: Admin,
  request: Request,
  id: Str,
  month: YearMonth,
  reply: fn(Outcome) -> Response,
) -> Response {
  one_at_a_time(() => {
    now = Moment.from_ms(Clock.now().ms())  // Saved times are in whole milliseconds.
    match database.read(request, state => plan(state, id, month, now)) {
      :already_issued(earlier) => {
        database.write(request, admin, (_, _) => reply(:already_issued(earlier)))
      }
      :save(draft) => {
        draft.save_lines(admin)
        database.write(request, admin, (state, _) => {
          draft.save_statement(edit state)
          reply(:issued(draft.statement))
        })
      }
    }
  })
}

// Two drafts for one shop could credit a payment twice, and two for any would take twice the
// memory. Only `issue` saves a statement, and all its steps run in this one slot. So no statement
// appears between a draft and its last change, and the panics below that look for one can't happen.
fn one_at_a_time(work: fn() -> Response fails error.Error) -> Response {
  slots.run_when_free("statements", () => 1, forever, work)
    else fail error.new(503, code: "unavailable")
}

type Plan = save(Draft) | already_issued(Statement)

// A statement that isn't issued yet. `previous` is the month of the one that it follows. An attempt
// that was cut short may have left lines at the positions before `leftover_end`.
data Draft {
  shop_id: Text,
  month: YearMonth,
  previous: YearMonth?,
  statement: Statement,
  lines: List<Line>,
  leftover_end: Int,
}

fn plan(state: State, id: Str, month: YearMonth, now: Moment) -> Plan {
  if state.statements.get((id, month)) is some(earlier) { return :already_issued(earlier) }
  shop = error.found(state.shops.get(id))
  calendar.check_over(month, now)
  previous = latest_statement(state, id)
  if previous is some((latest, _)) and month < latest {
    fail error.conflict("the shop has a later statement", code: "month_out_of_turn")
  }

  lines = statement.lines_for(
    owed_to(state, id, calendar.end_of(month)),
    issued_lines(state, id),
    previous.map(((latest, _)) => calendar.end_of(latest)),
  )

  amounts = statement.amounts_of(lines, previous?.1.amounts.debt_cents else 0)
  last_leftover = state.statement_lines.all().under((id, month)).reversed().limit(1).keys().first()
  Plan.save(Draft {
    shop_id: id,
    month,
    previous: previous?.0,
    statement: Statement { name: shop.name, siret: shop.siret, issued_at: now, amounts },
    lines,
    leftover_end: (last_leftover?.2 else -1) + 1,
  })
}

const lines_per_change = 10_000

// Nobody sees these yet. It goes on past the last line if there are more leftover ones to remove.
fn Draft.save_lines(self, admin: Admin) {
  positions = max(@lines.size, @leftover_end)
  for start in 0..positions by lines_per_change {
    end = min(start + lines_per_change, positions)
    database.change(admin, (state, _) => @save_batch(edit state, start, end))
  }
}

fn Draft.save_batch(self, edit state: State, start: Int, end: Int) {
  if state.statements.has((@shop_id, @month)) { panic("statements are issued one at a time") }
  for position in start..end {
    invariant every key: LineKey {
      state.statement_lines.row(key) == (old state).statement_lines.row(key)
        or (key.0 == @shop_id and key.1 == @month)
    }

    if @lines.get(position) is some(line) {
      state.statement_lines.put((@shop_id, @month, position), line)
    } else {
      state.statement_lines.remove((@shop_id, @month, position))
    }
  }
}

fn Draft.save_statement(self, edit state: State) {
  if latest_statement(state, @shop_id)?.0 != @previous {
    panic("statements are issued one at a time")
  }

  if state.statement_lines.count_under((@shop_id, @month)) != @lines.size {
    panic("a statement's lines are saved before it is")
  }

  state.statements.insert((@shop_id, @month), @statement)
}

fn latest_statement(state: State, id: Str) -> (YearMonth, Statement)? {
  ((_, month), issued) = try state.statements.all().under(id).reversed().limit(1).to_list().first()
  (month, issued)
}

// This goes by the statements, since a line that has none was never issued.
fn issued_lines(state: State, id: Str) -> List<Line> {
  var lines = List<Line>()
  for key in state.statements.all().under(id).keys() {
    for row in state.statement_lines.all().under(key) { lines.push(row.value()) }
  }

  lines
}

// What the shop is owed for the payments that were made before `end`, by all that's known now.
fn owed_to(state: State, id: Str, end: Moment) -> Owed {
  claim every payment, cents in result { is_owed(state, id, payment, cents) }

  var owed = Owed()
  for terminal in terminals_sent_to(state, id) {
    invariant every payment, cents in owed { is_owed(state, id, payment, cents) }

    (since, until) = time_with(state, id, terminal) else panic("it was sent to that shop")
    rows = state.payments
      .all_by(it => it.time)
      .from((terminal, since))
      .before(some((terminal, min(until else end, end))))
    for row in rows {
      (serial, reference) = row.key()
      CheckedPayment { payment, decision, is_cancelled } = row.value()
      if is_cancelled { continue }
      current = decide(state, serial, payment)
      if decision.verdict == :approved and current.verdict == :approved and current.shop == id {
        owed[PaymentId { at: payment.at, serial, reference }] = payment.cents
      }
    }
  }

  owed
}

// Whether a saved payment of this amount was approved, would be now, at this shop, and stands.
spec fn is_owed(state: State, id: Str, payment: PaymentId, cents: Int) -> Bool {
  saved = state.payments.row((payment.serial, payment.reference)) else return false
  saved.payment.at == payment.at
    and saved.payment.cents == cents
    and not saved.is_cancelled
    and saved.decision.verdict == :approved
    and if decide(state, payment.serial, saved.payment) returns current {
      current.verdict == :approved and current.shop == id
    }
}
