// The stored data, and the rules that every change to it has to follow.
import error
import time { YearMonth }
import server/saved_state { Tx }
import server/store
import ./access { Role }
import ./calendar
import ./payment { Decision, Payment }
import ./sales { Categories, Lines }
import ./shop { Shop, lapses_after }
import ./statement { Line, Statement }
import ./terminal { Terminal }
import ./trades { Policies }

pub data ShopIndexes { owner: store.Index<Text>, siret: store.Index<Text> }

pub ShopIndexes is store.Indexes<Text, Shop> {
  fn add_keys(edit self, _id: Text, shop: Shop) {
    @owner.add(shop.owner_id)
    if shop.closure is none { @siret.add_unique(shop.siret) }
  }
}

// Finds a terminal by each shop that it has ever been moved to.
pub data TerminalIndexes { shop: store.Index<Text> }

pub TerminalIndexes is store.Indexes<Text, Terminal> {
  fn add_keys(edit self, _serial: Text, terminal: Terminal) {
    for move in terminal.moves.entries {
      if move.value is some(shop_id) { @shop.add(shop_id) }
    }
  }
}

// The lines are kept as they were sent, since each review classifies them afresh.
pub data Summary { lines: Lines }

// A cancelled payment is kept, so that a terminal's retry can't record it again.
pub data CheckedPayment { payment: Payment, decision: Decision, is_cancelled: Bool = false }

// A terminal's serial number, and the processor's reference.
pub type PaymentKey = (Text, Text)

pub data PaymentIndexes { time: store.Index<(Text, Moment)> }

pub PaymentIndexes is store.Indexes<PaymentKey, CheckedPayment> {
  fn add_keys(edit self, key: PaymentKey, checked: CheckedPayment) {
    @time.add((key.0, checked.payment.at))
  }
}

// A shop's id, and the month of its statement.
pub type StatementKey = (Text, YearMonth)

pub data StatementIndexes { month: store.Index<YearMonth> }

pub StatementIndexes is store.Indexes<StatementKey, Statement> {
  fn add_keys(edit self, key: StatementKey, _statement: Statement) { @month.add(key.1) }
}

// A statement's key, and then the line's position in it. Lines are saved ahead of their statement,
// and mean nothing without it.
pub type LineKey = (Text, YearMonth, Int)

pub type State {
  pub categories: Categories = store.Table(),
  pub policies: Policies = Policies {},
  pub shops: store.Table<Text, Shop, store.InMemory, ShopIndexes> = store.Table(),
  pub summaries: store.Table<(Text, YearMonth), Summary, store.OnDisk> = store.Table(),  // by shop
  pub terminals: store.Table<Text, Terminal, store.InMemory, TerminalIndexes> = store.Table(),
  pub payments: store.Table<PaymentKey, CheckedPayment, store.OnDisk, PaymentIndexes> =
    store.Table(),
  pub statements: store.Table<StatementKey, Statement, store.OnDisk, StatementIndexes> =
    store.Table(),
  pub statement_lines: store.Table<LineKey, Line, store.OnDisk> = store.Table(),
}

pub State is store.Tables

pub const database = saved_state.Database<State>.new()

// For an id that comes from an administrator who wants to change the shop.
pub fn State.open_shop(self, id: Str) -> Shop {
  shop = error.found(@shops.get(id))
  shop.check_open()
  shop
}

// For an id that comes from another row.
pub fn State.known_shop(self, id: Str) -> Shop {
  @shops.get(id) else panic("only registered shops are referred to, and none is ever removed")
}

pub State is saved_state.Stored {
  keeps_members = true

  // This runs after every change, whichever route made it. If a rule is broken, nothing is saved.
  fn rules(before: State, after: State, edit tx: Tx) {
    // A new table won't compile until it's listed here.
    State {
      categories,
      policies,
      shops,
      summaries,
      terminals,
      payments,
      statements,
      statement_lines,
    } = after

    is_admin = tx.role >= Role.admin.rank

    only_lower_roles = tx.members.new_roles().all(given => given.role < tx.role)
    tx.guard_rule("nobody gives a role as high as their own", only_lower_roles)

    same_rules =
      categories.all_changes(before.categories, (_, _, _) => false) and policies == before.policies
    tx.guard_rule("only administrators set the rules", is_admin or same_rules)

    no_new_shop = shops.all_changes(before.shops, (_, was, _) => was is not none)
    tx.guard_rule("only administrators register shops", is_admin or no_new_shop)

    same_owners = shops.all_changes(before.shops, (_, was, now) => {
      was is none or now?.owner_id == was?.owner_id
    })

    kept_same_owners =
      tx.keeps_rule("a shop is never removed, or given to another owner", same_owners)
    proved require kept_same_owners

    only_own_shops = shops.all_old_rows(before.shops, shop => shop.owner_id == tx.user_id)
      and summaries.all_changes(before.summaries, ((shop_id, _), was, _) => {
        was is none and shops.get(shop_id)?.owner_id == tx.user_id
      })

    tx.guard_rule(
      "an owner only adds summaries, and for their own shops",
      is_admin or only_own_shops,
    )

    start_pending = shops.all_changes(before.shops, (_, was, now) => {
      was is not none or (now is some(shop) and shop.statuses.entries.is_empty())
    })

    kept_start_pending = tx.keeps_rule("a new shop starts with no approval", start_pending)
    proved require kept_start_pending

    buyers_start_afresh = all_shop_edits(before, after, (id, _, sold) => {
      sale = sold.closure else return true
      new_id = sale.successor else return true
      bought = shops.get(new_id) else return false
      not before.shops.has(new_id)
        and bought.predecessor == id
        and bought.opened_at == sale.at
        and bought.judged_from == calendar.month_at(sale.at)
        and bought.latest_month is none
    })

    kept_buyers_start_afresh =
      tx.keeps_rule("a buyer gets a new shop, which starts at the sale", buyers_start_afresh)
    proved require kept_buyers_start_afresh

    closed_are_fixed = shops.all_old_rows(before.shops, shop => shop.closure is none)
    kept_closed_are_fixed = tx.keeps_rule("a closed shop never changes", closed_are_fixed)
    proved require kept_closed_are_fixed

    standing_rules(before, after, edit tx)

    no_moves = terminals.all_changes(before.terminals, (_, _, _) => false)
    tx.guard_rule("only administrators move terminals", is_admin or no_moves)

    same_payments = payments.all_changes(before.payments, (_, _, _) => false)
    tx.guard_rule(
      "only processors send or cancel payments",
      tx.role >= Role.processor.rank or same_payments,
    )

    // An older date could reach back to a shop that the terminal left long ago.
    only_recent = payments.all_changes(before.payments, (_, _, row) => {
      row is some(checked) and tx.now <= checked.payment.at + 168h
    })

    kept_only_recent = tx.keeps_rule(
      "only administrators record or cancel a payment that's over seven days old",
      is_admin or only_recent,
    )

    proved require kept_only_recent

    payments_are_fixed = payments.all_changes(before.payments, (_, was, now) => {
      checked = was else return now?.is_cancelled == false
      now == CheckedPayment { ..checked, is_cancelled: true }
    })

    kept_payments_are_fixed = tx.keeps_rule(
      "a payment is never removed, and only changes by being cancelled",
      payments_are_fixed,
    )

    proved require kept_payments_are_fixed

    same_statements = statements.all_changes(before.statements, (_, _, _) => false)
      and statement_lines.all_changes(before.statement_lines, (_, _, _) => false)
    tx.guard_rule("only administrators issue statements", is_admin or same_statements)

    // A line is only written or removed until its statement is issued.
    statements_are_fixed = statements.all_old_rows(before.statements, _ => false)
      and statement_lines.all_changes(before.statement_lines, ((id, month, _), _, _) => {
        not before.statements.has((id, month))
      })

    kept_statements_are_fixed =
      tx.keeps_rule("an issued statement and its lines never change", statements_are_fixed)
    proved require kept_statements_are_fixed

    // What follows is proved for every route, and never run.
    if not tx.skips_proof {
      proved require every id: Text { keeps_the_past(before, after, id, tx.now) }
      proved require every id: Text { is_only_corrected(before, after, id) }
      proved require every id: Text { leaves_old_trades_out(before, after, id, tx.now) }
      proved require every key: PaymentKey { is_decided_on_arrival(before, after, key) }
      proved require every key: PaymentKey { is_cancelled_alone(before, after, key) }
    }
  }
}

// The rules on what a shop is judged by, and on what's saved of its reviews.
inline fn standing_rules(before: State, after: State, edit tx: Tx) {
  same_history = all_shop_edits(before, after, (_, was, shop) => {
    shop.statuses.before(tx.now) == was.statuses.before(tx.now)
  })

  kept_same_history = tx.keeps_rule("a shop's history is never rewritten", same_history)
  proved require kept_same_history

  months_in_turn = all_shop_edits(before, after, (id, was, shop) => {
    if shop.latest_month == was.latest_month { return true }
    month = shop.latest_month else return false
    is_next = if was.latest_month is some(last) {
      last.months_until(month) == 1
    } else {
      month >= was.judged_from
    }

    is_next and month < calendar.month_at(tx.now) and after.summaries.has((id, month))
  })

  kept_months_in_turn =
    tx.keeps_rule("a shop's latest month moves only to the next, with its summary", months_in_turn)
  proved require kept_months_in_turn

  lapses_on_time = all_shop_edits(before, after, (_, was, shop) => {
    (shop.latest_month == was.latest_month and shop.lapses_at() == was.lapses_at())
      or (shop.latest_month is some(month) and shop.lapses_at() == lapses_after(month))
  })

  kept_lapses_on_time =
    tx.keeps_rule("a standing lapses by the latest month reported", lapses_on_time)
  proved require kept_lapses_on_time

  trade_starts_afresh = all_shop_edits(before, after, (_, was, shop) => {
    is_change = shop.trade != was.trade and was.latest_month is not none
    if not is_change { return shop.judged_from == was.judged_from }
    next_month = calendar.shift(calendar.month_at(tx.now), 1)
    shop.judged_from == max(was.judged_from, next_month) and not shop.standing().is_established()
  })

  kept_trade_starts_afresh =
    tx.keeps_rule("a shop is judged afresh just when its trade changes", trade_starts_afresh)
  proved require kept_trade_starts_afresh
}

// Whether `rule` holds of each shop that was edited, given its id, and its row before and after.
inline fn all_shop_edits(before: State, after: State, rule: fn(Text, Shop, Shop) -> Bool) -> Bool {
  after.shops.all_changes(before.shops, (id, old_row, new_row) => {
    if old_row is some(was) and new_row is some(shop) { rule(id, was, shop) } else { true }
  })
}

// What a shop could accept in the past stays as it was, unless it turns out to have closed by then.
spec fn keeps_the_past(before: State, after: State, id: Str, now: Moment) -> Bool {
  was = before.shops.row(id) else return true
  shop = after.shops.row(id) else return false
  every moment: Moment {
    if moment < now and not shop.is_closed_at(moment) {
      shop.acceptance_at(moment) == was.acceptance_at(moment)
    }
  }
}

// Until a shop has reported, it's as if it had been registered or bought with its present trade.
spec fn is_only_corrected(before: State, after: State, id: Str) -> Bool {
  was = before.shops.row(id) else return true
  shop = after.shops.row(id) else return false
  was.latest_month is not none
    or shop.trade == was.trade
    or shop == Shop { ..was, trade: shop.trade }
}

// Once a shop has reported, no review counts the month of a change of trade or an earlier one, then
// or ever after.
spec fn leaves_old_trades_out(before: State, after: State, id: Str, now: Moment) -> Bool {
  was = before.shops.row(id) else return true
  shop = after.shops.row(id) else return false
  was.latest_month is none
    or (shop.judged_from >= was.judged_from
      and (shop.trade == was.trade or shop.judged_from > calendar.month_at(now)))
}

// A new payment is saved with the decision for its own terminal, time and amounts.
spec fn is_decided_on_arrival(before: State, after: State, key: PaymentKey) -> Bool {
  checked = after.payments.row(key) else return true
  before.payments.row(key) is not none
    or if payment.decide(before, key.0, checked.payment) returns decision {
      checked.decision == decision
    }
}

// A change that cancels this payment changes no other.
spec fn is_cancelled_alone(before: State, after: State, key: PaymentKey) -> Bool {
  was = before.payments.row(key) else return true
  if was.is_cancelled or after.payments.row(key)?.is_cancelled != true { return true }
  every other: PaymentKey {
    other == key or after.payments.row(other) == before.payments.row(other)
  }
}
