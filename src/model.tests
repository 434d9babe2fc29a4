// A slow, plain version of the rules in NOTES.md, which shares no code with the server. Time is
// counted in steps and in months, and a shop is known by its position.

// A month's sales. Bread is eligible and wine isn't, and the rule for buns comes and goes.
pub data Sold { bread: Int, buns: Int, wine: Int }

pub data Thresholds { minimum: Int, full: Int, probation: Int }

data Status { step: Int, standing: Text, last_month_alive: Int }

pub data Shop {
  trade: Text,
  opened: Int,
  first_month: Int,
  was_bought: Bool = false,
  reports: Map<Int, Sold> = Map(),
  standing: Text = "pending",
  probation_from: Int = 0,
  is_trying_new_trade: Bool = false,  // A change of trade put it on the probation that it's on.
  history: List<Status> = [],
  closed: Int? = none,
  buyer: Int? = none,
  statements: List<Statement> = [],
  credited: List<Text> = [],  // the references of the payments that stand credited
}

pub data Move { terminal: Int, step: Int, shop: Int? }
pub data Payment { terminal: Int, step: Int, is_all_food: Bool }

// A payment that was answered `approved`.
pub data Taken { payment: Payment, month: Int, reference: Text, cents: Int }

pub data Statement { month: Int, lines: List<(Text, Taken)>, amounts: List<Int> }

pub data Model {
  step: Int = 0,
  month: Int = 0,
  has_buns: Bool = false,
  trades: Map<Text, Thresholds> = Map.of_pairs([
    ("bakery", Thresholds { minimum: 50, full: 80, probation: 3 }),
    ("grocer", Thresholds { minimum: 30, full: 90, probation: 3 }),
    ("restaurant", Thresholds { minimum: 50, full: 70, probation: 3 }),
  ]),
  shops: List<Shop> = [],
  moves: List<Move> = [],
  taken: List<Taken> = [],
  cancelled: Set<Text> = Set(),  // by reference, since no two payments here share one
}

pub fn Shop.latest_month(self) -> Int? { @reports.keys().max() }

pub fn Shop.is_closed_at(self, step: Int) -> Bool { @closed is some(at) and at <= step }

fn Shop.decide(edit self, step: Int, standing: Str) {
  latest = @latest_month() else return
  @standing = standing
  @history.push(Status { step, standing, last_month_alive: latest + 3 })
}

fn Model.has_share(self, shop: Shop, months: [Int], percent: Int) -> Bool {
  sales = months
    .filter(month => month >= shop.first_month)
    .filter_map(month => copy shop.reports.get(month))
  total = sales.sum(it => it.bread + it.buns + it.wine)
  food = sales.sum(it => it.bread + if @has_buns { it.buns } else { 0 })
  total > 0 and food * 100 >= total * percent
}

pub fn Model.review(edit self, index: Int) {
  var shop = @shops[index]
  latest = shop.latest_month() else return
  year = shop.reports.keys().filter(month => month > latest - 12 and month >= shop.first_month)
  asked = @trades.get(shop.trade) else panic("that's a trade")
  is_established = shop.standing is "eligible_only" | "full"
  is_excused = year.any(odd => {
    has_year_before = odd - 12 >= shop.first_month and shop.reports.has(odd - 12)
    taken = year.map(month => if month == odd and has_year_before { month - 12 } else { month })
    @has_share(shop, taken, asked.minimum)
      or taken.any(out => @has_share(shop, taken.filter(month => month != out), asked.minimum))
  })

  served = shop.reports.keys().count(month => {
    month >= shop.probation_from
      and month >= shop.first_month
      and shop.reports.get(month) != Sold { bread: 0, buns: 0, wine: 0 }
  })

  is_refit = shop.is_trying_new_trade
    and served == 0
    and shop.reports.keys().count(month => month >= shop.probation_from) < 12

  standing: Text = if year.is_empty() or is_refit {
    shop.standing
  } else if not @has_share(shop, year, asked.minimum) {
    if is_established and is_excused {
      "eligible_only"
    } else if shop.standing is "pending" | "refused" {
      "refused"
    } else {
      "ended"
    }
  } else if is_established or (shop.standing == "probation" and served >= asked.probation) {
    if @has_share(shop, year, asked.full) { "full" } else { "eligible_only" }
  } else {
    if shop.standing != "probation" { shop.probation_from = latest }
    "probation"
  }

  if standing != "probation" { shop.is_trying_new_trade = false }
  shop.decide(@step, standing)
  @shops[index] = shop
}

pub fn Model.change_trade(edit self, index: Int, trade: Str) {
  edit shop = @shops[index]
  if shop.trade == trade { return }
  shop.trade = trade
  if shop.reports.is_empty() { return }
  shop.first_month = @month + 1
  shop.probation_from = @month
  if shop.standing is "eligible_only" | "full" { shop.decide(@step, "probation") }
  shop.is_trying_new_trade = shop.standing == "probation"
}

pub fn Shop.accepts(self, step: Int, month: Int) -> Text {
  status = @history.last_where(it => it.step <= step) else return "nothing"
  if @is_closed_at(step) or month > status.last_month_alive { return "nothing" }
  match status.standing {
    "full" => "everything"
    "probation" | "eligible_only" => "eligible_items"
    else => "nothing"
  }
}

// Replays the terminal's life a step at a time.
pub fn Model.holder(self, terminal: Int, until: Int) -> Int? {
  var holder: Int? = none
  for step in 0..=until {
    for move in @moves {
      if move.terminal == terminal and move.step == step { holder = move.shop }
    }

    for index, shop in @shops {
      if holder == index and shop.is_closed_at(step) { holder = shop.buyer }
    }
  }

  holder
}

pub fn Model.verdict(self, payment: Payment, month: Int) -> Text {
  holder = @holder(payment.terminal, payment.step) else return "no_shop"
  match @shops[holder].accepts(payment.step, month) {
    "nothing" => "shop_not_accepted"
    "eligible_items" if not payment.is_all_food => "over_eligible_amount"
    else => "approved"
  }
}

pub fn Model.is_owed(self, it: Taken, index: Int) -> Bool {
  not @cancelled.has(it.reference)
    and @verdict(it.payment, it.month) == "approved"
    and @holder(it.payment.terminal, it.payment.step) == index
}

pub fn Model.issue(edit self, index: Int, month: Int) {
  var shop = @shops[index], lines = List<(Text, Taken)>(), payments = 0, adjustments = 0
  previous = copy shop.statements.last()
  for it in @taken.sorted_by(it => (it.payment.step, it.payment.terminal, it.reference[..])) {
    (is_owed, is_credited) = (@is_owed(it, index), shop.credited.has(it.reference))
    is_before = previous is some(last) and it.month <= last.month
    if is_owed and not is_before and it.month <= month {
      lines.push(("payment", it))
      payments += it.cents
      shop.credited.push(it.reference)
    } else if is_owed and is_before and not is_credited {
      lines.push(("late", it))
      adjustments += it.cents
      shop.credited.push(it.reference)
    } else if is_credited and not is_owed {
      lines.push(("taken_back", Taken { ..it, cents: -it.cents }))
      adjustments -= it.cents
      shop.credited.retain(reference => reference != it.reference)
    }
  }

  balance = payments + adjustments - if previous is some(last) { last.amounts[3] } else { 0 }
  (payable, debt) = if balance > 0 { (balance, 0) } else { (0, -balance) }
  shop.statements.push(Statement { month, lines, amounts: [payments, adjustments, payable, debt] })
  @shops[index] = shop
}
