// These tests break each stored rule on purpose, in the same order. The routes never do, so nothing
// else would notice if a rule were weakened or removed.
import server/members
import ./payment { Amount }
import ./samples { sample_shop }
import ./shop { Closure, Status }
import ./statement { PaymentId }
import ./timeline { Timeline }

// Returns whether the rules let Ann make this edit, when she has this role.
fn is_allowed(role: Role, make_edit: fn(edit State)) -> Bool {
  before = sample_state()
  var after = copy before
  make_edit(edit after)
  passes_rules(role, before, after)
}

fn passes_rules(role: Role, before: State, after: State) -> Bool {
  var tx = saved_state.fake_tx("ann", edited_at, role.rank)
  saved_state.run_rules(before, after, edit tx)
  tx.broken_rule is none
}

fn needs_admin(make_edit: fn(edit State)) -> Bool {
  is_allowed(:admin, make_edit)
    and not is_allowed(:processor, make_edit)
    and not is_allowed(:owner, make_edit)
}

const january = YearMonth { year: 2027, month: 1 }
const edited_at = calendar.start_of(YearMonth { year: 2027, month: 5 })
const closure = Closure { at: Moment.epoch(), successor: none }

fn sample_state() -> State {
  var state = State {}
  state.categories.put("bread", :eligible)
  for owner in ["ann", "bo"] { state.shops.put("{owner}'s", sample_shop(owner)) }
  state.shops.put("closed", Shop { ..sample_shop("bo"), closure })
  state.shops.put("accepted", accepted_shop())
  state.summaries.put(("ann's", january), Summary { lines: [] })
  state.payments.put(("T1", "p1"), sample_payment(100))
  state.payments.put(("T1", "a week old"), sample_payment(100, 168h))
  state.payments.put(("T1", "older"), sample_payment(100, 168h + 1us))
  state.payments.put(("T1", "cancelled"), cancelled(sample_payment(100)))
  add_statement(edit state, "ann's")
  state
}

const full = Status { standing: :full, lapses_at: lapses_after(january) }

// It has had full acceptance for two hours when the edit is made.
fn accepted_shop() -> Shop {
  var shop = Shop { ..sample_shop("dominique"), latest_month: january }
  shop.set_status(edited_at - 2h, full)
  shop
}

// Returns whether the rules let an administrator make this edit to an accepted shop.
fn may_edit_shop(make_edit: fn(edit Shop)) -> Bool {
  var shop = accepted_shop()
  make_edit(edit shop)
  is_allowed(:admin, state => state.shops.put("accepted", shop))
}

fn sample_payment(cents: Amount, age: Duration = 0s) -> CheckedPayment {
  payment = Payment { at: edited_at - age, cents, eligible_cents: 0 }
  CheckedPayment { payment, decision: Decision { verdict: :no_shop, shop: none } }
}

fn cancelled(checked: CheckedPayment) -> CheckedPayment {
  CheckedPayment { ..checked, is_cancelled: true }
}

// Returns whether the rules let someone of one rank give a member the other.
fn may_give(own: Int, given: Int) -> Bool {
  var tx = saved_state.fake_tx("ann", edited_at, own)
  bo = members.add_account(edit tx, "bo", members.no_password(), database)
  members.set_role(edit tx, bo.id, given, members.allowed_by_app(), database)
  saved_state.run_rules(State {}, State {}, edit tx)
  tx.broken_rule is none
}

test "nobody gives a role as high as their own" {
  (processor, admin, chief) = (Role.processor.rank, Role.admin.rank, access.chief_rank)
  expect may_give(admin, processor) and not may_give(admin, admin)
  expect may_give(chief, admin) and not may_give(chief, chief)
}

test "only administrators set the rules" {
  expect needs_admin(state => state.categories.put("wine", :eligible))
  expect needs_admin(state => state.categories.remove("bread"))
  expect needs_admin(state => state.policies.grocer.probation_months = 2)
}

test "an owner only adds summaries, and for their own shops" {
  (february, empty) = (YearMonth { year: 2027, month: 2 }, Summary { lines: [] })
  expect is_allowed(:owner, state => state.summaries.put(("ann's", february), empty))
  expect needs_admin(state => state.summaries.put(("bo's", february), empty))
  expect needs_admin(state => state.summaries.remove(("ann's", january)))
  expect needs_admin(state => { _ = state.shops.update("bo's", it => it.name = "Chez Ann") })
}

test "a shop is never removed, or given to another owner" {
  expect not is_allowed(:admin, state => state.shops.remove("bo's"))
  expect not is_allowed(:admin, state => {
    _ = state.shops.update("bo's", it => it.owner_id = "ann")
  })
}

test "a closed shop never changes" {
  expect is_allowed(:admin, state => { _ = state.shops.update("bo's", it => it.closure = closure) })
  expect not is_allowed(:admin, state => {
    _ = state.shops.update("closed", it => it.closure = none)
  })
}

test "only administrators register shops" {
  expect needs_admin(state => state.shops.put("new", sample_shop("cyril")))
}

test "a new shop starts with no approval" {
  var shop = sample_shop("cyril")
  shop.set_status(Moment.epoch(), Status { standing: :full, lapses_at: Moment.epoch() + 1h })
  expect not is_allowed(:admin, state => state.shops.put("new", shop))
}

// Returns whether the rules allow a sale that's reported late, with this edit to the buyer's shop.
fn may_sell(make_edit: fn(edit Shop)) -> Bool {
  at = calendar.start_of(january)
  var bought = Shop { ..sample_shop("cyril"), opened_at: at, predecessor: "accepted" }
  make_edit(edit bought)
  is_allowed(:admin, state => {
    _ = state.shops.update("accepted", it => it.closure = Closure { at, successor: "new" })
    state.shops.put("new", bought)
  })
}

test "a buyer gets a new shop, which starts at the sale" {
  expect may_sell(bought => bought.name = "Chez Cyril")
  expect not may_sell(bought => bought.predecessor = none)
  expect not may_sell(bought => bought.opened_at = edited_at)
  expect not may_sell(bought => bought.judged_from = calendar.month_at(edited_at))
  expect not may_sell(bought => bought.latest_month = january)

  successor = each("bo's", "nowhere")
  expect not may_edit_shop(shop => shop.closure = Closure { at: edited_at, successor })
}

// Returns whether a shop may be given this latest month, when it had that one.
fn may_report(previous: Int?, next: Int?, has_summary: Bool) -> Bool {
  var before = sample_state(), shop = sample_shop("ann")
  shop.latest_month = previous.map(month => calendar.shift(january, month - 1))
  before.shops.put("ann's", shop)

  var after = copy before
  shop.latest_month = next.map(month => calendar.shift(january, month - 1))
  if shop.latest_month is some(month) {
    shop.set_status(edited_at, Status { standing: :refused, lapses_at: lapses_after(month) })
    if has_summary { after.summaries.put(("ann's", month), Summary { lines: [] }) }
  }

  after.shops.put("ann's", shop)
  passes_rules(:admin, before, after)
}

// The months are those of 2027. The shop is judged from January, and it's now May.
test may_report {
  none, 2, true  => true
  none, 0, true  => false
  2, 3, true     => true
  2, 3, false    => false
  2, 4, true     => false
  2, 1, true     => false
  2, none, false => false
  4, 5, true     => false
}

test "a standing lapses by the latest month reported" {
  moved = Status { ..full, lapses_at: full.lapses_at + each(-1ms, 1ms) }
  expect not may_edit_shop(shop => shop.set_status(edited_at, moved))
}

test "a shop's history is never rewritten" {
  ended = Status { ..full, standing: :ended }
  expect may_edit_shop(shop => shop.statuses.set(edited_at, ended))
  expect not may_edit_shop(shop => shop.statuses.set(edited_at - 1us, ended))
  expect not may_edit_shop(shop => shop.statuses.set(edited_at - 2h, ended))
  expect not may_edit_shop(shop => shop.statuses.set(edited_at - 3h, full))
  expect not may_edit_shop(shop => shop.statuses = Timeline())
}

test "a shop is judged afresh just when its trade changes" {
  expect may_edit_shop(shop => shop.change_trade(:grocer, edited_at))
  expect not may_edit_shop(shop => shop.judged_from = calendar.month_at(edited_at))
  expect not may_edit_shop(shop => {
    shop.change_trade(:grocer, edited_at)
    shop.judged_from = each(january, calendar.month_at(edited_at))
  })

  expect not may_edit_shop(shop => {
    shop.change_trade(:grocer, edited_at)
    shop.set_status(edited_at, full)
  })
}

test "a shop that hasn't reported isn't judged afresh when its trade is corrected" {
  corrected = Shop { ..sample_shop("ann"), trade: :grocer }
  expect is_allowed(:admin, state => state.shops.put("ann's", corrected))
  afresh = Shop { ..corrected, judged_from: calendar.month_at(edited_at) }
  expect not is_allowed(:admin, state => state.shops.put("ann's", afresh))
}

test "only administrators move terminals" {
  var terminal = Terminal {}
  terminal.moves.set(Moment.epoch(), "ann's")
  expect needs_admin(state => state.terminals.put("T1", terminal))
}

test "only processors send payments" {
  expect is_allowed(:processor, state => state.payments.put(("T1", "p2"), sample_payment(100)))
  expect not is_allowed(:owner, state => state.payments.put(("T1", "p2"), sample_payment(100)))
}

test "only administrators record a payment that's over seven days old" {
  (in_time, late) = (sample_payment(100, 168h), sample_payment(100, 168h + 1us))
  expect is_allowed(:processor, state => state.payments.put(("T1", "p2"), in_time))
  expect needs_admin(state => state.payments.put(("T1", "p2"), late))
}

fn may_cancel(role: Role, reference: Str) -> Bool {
  is_allowed(role, state => {
    _ = state.payments.update(("T1", reference), it => it.is_cancelled = true)
  })
}

test may_cancel {
  :owner, "p1"             => false
  :processor, "p1"         => true
  :processor, "a week old" => true
  :processor, "older"      => false
  :admin, "older"          => true
}

test "a payment is never removed, and only changes by being cancelled" {
  expect not is_allowed(:admin, state => state.payments.put(("T1", "p1"), sample_payment(200)))
  expect not is_allowed(:admin, state => state.payments.remove(("T1", "p1")))
  expect not is_allowed(:admin, state => state.payments.remove(("T1", "cancelled")))

  // These bring one back, rewrite one while cancelling it, and cancel one that was never recorded.
  for (reference, row) in [
    ("cancelled", sample_payment(100)),
    ("p1", cancelled(sample_payment(200))),
    ("p2", cancelled(sample_payment(100))),
  ] {
    expect not is_allowed(:admin, state => state.payments.put(("T1", reference), row))
  }
}

fn sample_line(cents: Int) -> Line {
  Line {
    kind: :payment,
    payment: PaymentId { at: edited_at, serial: "T1", reference: "p1" },
    cents,
  }
}

fn add_statement(edit state: State, id: Str) {
  amounts = statement.amounts_of([sample_line(100)], 0)
  issued = Statement { name: "Au Bon Pain", siret: "1", issued_at: edited_at, amounts }
  state.statements.put((id, january), issued)
  state.statement_lines.put((id, january, 0), sample_line(100))
}

test "only administrators issue statements" {
  expect needs_admin(state => add_statement(edit state, "bo's"))
  expect needs_admin(state => state.statement_lines.put(("bo's", january, 0), sample_line(200)))
}

test "an issued statement and its lines never change" {
  expect not is_allowed(:admin, state => state.statements.remove(("ann's", january)))
  expect not is_allowed(:admin, state => {
    _ = state.statements.update(("ann's", january), it => it.amounts.payable_cents = 1)
  })

  expect not is_allowed(:admin, state => state.statement_lines.remove(("ann's", january, 0)))

  // These rewrite a line, and add one.
  key = each(("ann's", january, 0), ("ann's", january, 1))
  expect not is_allowed(:admin, state => state.statement_lines.put(key, sample_line(200)))
}
