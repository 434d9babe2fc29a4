// The rules that every change to the stored data has to follow, by subject. They restate the code
// on purpose, so keep them apart from it.
//
// A `guard_rule` is checked on every write. A `keeps_rule` is too, and its `proved require` proves
// that no route can break it. What's under `if not tx.skips_proof` is only proved, and never runs.
//
// A comment such as "Rule 7" marks a guard of that rule of NOTES.md. These rules have guards in
// other files:
// - Rule 1: `mix_of` in sales.stet.
// - Rule 2: `next_standing` and `one_changed_month_ends_no_shop` in review.stet, and `reassess` in
//   assessment.stet.
// - Rule 3: the type `Terminal` in terminal.stet.
// - Rules 4 and 5, on judging a payment: `decide` in payment.stet.
// - Rule 7, on who sees what: `shop` in access.stet.
// - Rule 9, on a refit: `next_standing` in review.stet.
// - Rule 10, on whose role or password is changed: `members.as_staff` in accounts.stet.
// - Rule 11: `statements_add_up` in statement.stet, and `owed_to` in settlement.stet.
// - Rule 15: `join` in accounts.stet.
part of state

pub State is saved_state.Stored {
  keeps_members = true

  // This runs after every change, whichever route made it. If a rule is broken, nothing is saved.
  fn rules(before: State, after: State, edit tx: Tx) {
    // A new table won't compile until it's listed here, so that it isn't left without rules.
    State {
      categories: _,
      policies: _,
      shops: _,
      summaries: _,
      terminals: _,
      payments: _,
      statements: _,
      statement_lines: _,
    } = after

    account_rules(edit tx)
    rulebook_rules(before, after, edit tx)
    shop_rules(before, after, edit tx)
    new_shop_rules(before, after, edit tx)
    standing_rules(before, after, edit tx)
    trade_change_rules(before, after, edit tx)
    terminal_rules(before, after, edit tx)
    payment_rules(before, after, edit tx)
    statement_rules(before, after, edit tx)

    // Rule 8. It's here because the helpers' `proved require` lines are only left to the routes to
    // prove if this function has one too.
    if not tx.skips_proof {
      proved require every id: Text { keeps_the_past(before, after, id, tx.now) }
    }
  }
}

// What a shop could accept in the past stays as it was, unless it turns out to have closed by then.
spec fn keeps_the_past(before: State, after: State, id: Str, now: Moment) -> Bool {
  was = before.shops.row(id) else return true
  shop = after.shops.row(id) else return false
  every moment: Moment {
    if moment < now and not shop.is_closed_at(moment) {
      shop.acceptance_at(moment) == was.acceptance_at(moment)
    }
  }
}

fn is_by_admin(tx: Tx) -> Bool { tx.role >= Role.admin.rank }

// Whether `rule` holds of each shop that was edited, given its id, and its row before and after.
inline fn all_shop_edits(before: State, after: State, rule: fn(Text, Shop, Shop) -> Bool) -> Bool {
  after.shops.all_changes(before.shops, (id, old_row, new_row) => {
    if old_row is some(was) and new_row is some(shop) { rule(id, was, shop) } else { true }
  })
}

inline fn account_rules(edit tx: Tx) {
  // Rule 10.
  only_lower_roles = tx.members.new_roles().all(given => given.role < tx.role)
  tx.guard_rule("nobody gives a role as high as their own", only_lower_roles)
}

inline fn rulebook_rules(before: State, after: State, edit tx: Tx) {
  // Rule 7.
  same_rules = after.categories.all_changes(before.categories, (_, _, _) => false)
    and after.policies == before.policies
  tx.guard_rule("only administrators set the rules", is_by_admin(tx) or same_rules)
}

inline fn shop_rules(before: State, after: State, edit tx: Tx) {
  // Rule 7.
  only_own_shops = after.shops.all_old_rows(before.shops, shop => shop.owner_id == tx.user_id)
    and after.summaries.all_changes(before.summaries, ((shop_id, _), was, _) => {
      was is none and after.shops.get(shop_id)?.owner_id == tx.user_id
    })

  tx.guard_rule(
    "an owner only adds summaries, and for their own shops",
    is_by_admin(tx) or only_own_shops,
  )

  // Rule 4: a buyer can't be given the seller's shop.
  same_owners = after.shops.all_changes(before.shops, (_, was, now) => {
    was is none or now?.owner_id == was?.owner_id
  })

  kept_same_owners =
    tx.keeps_rule("a shop is never removed, or given to another owner", same_owners)
  proved require kept_same_owners

  closed_are_fixed = after.shops.all_old_rows(before.shops, shop => shop.closure is none)
  kept_closed_are_fixed = tx.keeps_rule("a closed shop never changes", closed_are_fixed)
  proved require kept_closed_are_fixed
}

inline fn new_shop_rules(before: State, after: State, edit tx: Tx) {
  no_new_shop = after.shops.all_changes(before.shops, (_, was, _) => was is not none)
  tx.guard_rule("only administrators register shops", is_by_admin(tx) or no_new_shop)

  // Rule 4.
  start_pending = after.shops.all_changes(before.shops, (_, was, now) => {
    was is not none or (now is some(shop) and shop.statuses.entries.is_empty())
  })

  kept_start_pending = tx.keeps_rule("a new shop starts with no approval", start_pending)
  proved require kept_start_pending

  // Rule 4.
  buyers_start_afresh = all_shop_edits(before, after, (id, _, sold) => {
    sale = sold.closure else return true
    new_id = sale.successor else return true
    bought = after.shops.get(new_id) else return false
    not before.shops.has(new_id)
      and bought.predecessor == id
      and bought.opened_at == sale.at
      and bought.judged_from == calendar.month_at(sale.at)
      and bought.latest_month is none
  })

  kept_buyers_start_afresh =
    tx.keeps_rule("a buyer gets a new shop, which starts at the sale", buyers_start_afresh)
  proved require kept_buyers_start_afresh
}

// The rules on what a shop has reported, and on what's saved of its reviews.
inline fn standing_rules(before: State, after: State, edit tx: Tx) {
  months_in_turn = all_shop_edits(before, after, (id, was, shop) => {
    if shop.latest_month == was.latest_month { return true }
    month = shop.latest_month else return false
    is_next = if was.latest_month is some(last) {
      last.months_until(month) == 1
    } else {
      month >= was.judged_from
    }

    is_next and month < calendar.month_at(tx.now) and after.summaries.has((id, month))
  })

  kept_months_in_turn =
    tx.keeps_rule("a shop's latest month moves only to the next, with its summary", months_in_turn)
  proved require kept_months_in_turn

  lapses_on_time = all_shop_edits(before, after, (_, was, shop) => {
    (shop.latest_month == was.latest_month and shop.lapses_at() == was.lapses_at())
      or (shop.latest_month is some(month) and shop.lapses_at() == lapses_after(month))
  })

  kept_lapses_on_time =
    tx.keeps_rule("a standing lapses by the latest month reported", lapses_on_time)
  proved require kept_lapses_on_time

  // Rule 8.
  same_history = all_shop_edits(before, after, (_, was, shop) => {
    shop.statuses.before(tx.now) == was.statuses.before(tx.now)
  })

  kept_same_history = tx.keeps_rule("a shop's history is never rewritten", same_history)
  proved require kept_same_history
}

// Rule 9.
inline fn trade_change_rules(before: State, after: State, edit tx: Tx) {
  trade_starts_afresh = all_shop_edits(before, after, (_, was, shop) => {
    is_change = shop.trade != was.trade and was.latest_month is not none
    if not is_change { return shop.judged_from == was.judged_from }
    next_month = calendar.shift(calendar.month_at(tx.now), 1)
    shop.judged_from == max(was.judged_from, next_month) and not shop.standing().is_established()
  })

  kept_trade_starts_afresh =
    tx.keeps_rule("a shop is judged afresh just when its trade changes", trade_starts_afresh)
  proved require kept_trade_starts_afresh

  if not tx.skips_proof {
    proved require every id: Text { is_only_corrected(before, after, id) }
    proved require every id: Text { leaves_old_trades_out(before, after, id, tx.now) }
  }
}

// Until a shop has reported, it's as if it had been registered or bought with its present trade.
spec fn is_only_corrected(before: State, after: State, id: Str) -> Bool {
  was = before.shops.row(id) else return true
  shop = after.shops.row(id) else return false
  was.latest_month is not none
    or shop.trade == was.trade
    or shop == Shop { ..was, trade: shop.trade }
}

// Once a shop has reported, no review counts the month of a change of trade or an earlier one, then
// or ever after.
spec fn leaves_old_trades_out(before: State, after: State, id: Str, now: Moment) -> Bool {
  was = before.shops.row(id) else return true
  shop = after.shops.row(id) else return false
  was.latest_month is none
    or (shop.judged_from >= was.judged_from
      and (shop.trade == was.trade or shop.judged_from > calendar.month_at(now)))
}

inline fn terminal_rules(before: State, after: State, edit tx: Tx) {
  no_moves = after.terminals.all_changes(before.terminals, (_, _, _) => false)
  tx.guard_rule("only administrators move terminals", is_by_admin(tx) or no_moves)
}

inline fn payment_rules(before: State, after: State, edit tx: Tx) {
  // Rule 13.
  same_payments = after.payments.all_changes(before.payments, (_, _, _) => false)
  tx.guard_rule(
    "only processors send or cancel payments",
    tx.role >= Role.processor.rank or same_payments,
  )

  // Rule 13. An older date could reach back to a shop that the terminal left long ago.
  only_recent = after.payments.all_changes(before.payments, (_, _, row) => {
    row is some(checked) and tx.now <= checked.payment.at + 168h
  })

  kept_only_recent = tx.keeps_rule(
    "only administrators record or cancel a payment that's over seven days old",
    is_by_admin(tx) or only_recent,
  )

  proved require kept_only_recent

  // Rule 6.
  payments_are_fixed = after.payments.all_changes(before.payments, (_, was, now) => {
    checked = was else return now?.is_cancelled == false
    now == CheckedPayment { ..checked, is_cancelled: true }
  })

  kept_payments_are_fixed = tx.keeps_rule(
    "a payment is never removed, and only changes by being cancelled",
    payments_are_fixed,
  )

  proved require kept_payments_are_fixed

  if not tx.skips_proof {
    // Rule 5.
    proved require every key: PaymentKey { is_decided_on_arrival(before, after, key) }

    // Rule 14.
    proved require every key: PaymentKey { is_cancelled_alone(before, after, key) }
  }
}

// A new payment is saved with the decision for its own terminal, time and amounts.
spec fn is_decided_on_arrival(before: State, after: State, key: PaymentKey) -> Bool {
  checked = after.payments.row(key) else return true
  before.payments.row(key) is not none
    or if payment.decide(before, key.0, checked.payment) returns decision {
      checked.decision == decision
    }
}

// A change that cancels this payment changes no other.
spec fn is_cancelled_alone(before: State, after: State, key: PaymentKey) -> Bool {
  was = before.payments.row(key) else return true
  if was.is_cancelled or after.payments.row(key)?.is_cancelled != true { return true }
  every other: PaymentKey {
    other == key or after.payments.row(other) == before.payments.row(other)
  }
}

inline fn statement_rules(before: State, after: State, edit tx: Tx) {
  // Rule 7.
  same_statements = after.statements.all_changes(before.statements, (_, _, _) => false)
    and after.statement_lines.all_changes(before.statement_lines, (_, _, _) => false)
  tx.guard_rule("only administrators issue statements", is_by_admin(tx) or same_statements)

  // Rule 12. A line is only written or removed until its statement is issued.
  statements_are_fixed = after.statements.all_old_rows(before.statements, _ => false)
    and after.statement_lines.all_changes(before.statement_lines, ((id, month, _), _, _) => {
      not before.statements.has((id, month))
    })

  kept_statements_are_fixed =
    tx.keeps_rule("an issued statement and its lines never change", statements_are_fixed)
  proved require kept_statements_are_fixed
}
