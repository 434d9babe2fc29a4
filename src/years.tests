// Runs the server through years of random events, and compares it with model.tests.
import json
import random
import time { YearMonth }
import server/scenarios { Reply, TestClient }
import ./model { Model, Move, Payment, Shop, Sold, Statement, Taken, Thresholds }
import ./sales { Line }
import ./scenes

with scenarios

const steps = 250
const terminals = 2
const trades: List<Text> = ["bakery", "grocer", "restaurant"]

// Each step takes an hour. `times` has the middle of each, when its own request is long over.
type Run {
  admin: TestClient,
  bank: TestClient,
  rng: random.Rng,
  model: Model,
  ids: List<Text>,
  times: List<Moment>,
  months: List<Int> = [0],
  answered: List<(Payment, Text)> = [],
}

test "over years, the server agrees with a plain model" (seed: u64) {
  set_time_limit(5m)
  scenes.with_network(network => {
    bakery = Shop { trade: "bakery", opened: 0, first_month: -12 }
    var run = Run {
      admin: network.admin,
      bank: network.bank,
      rng: random.new(seed),
      model: Model { shops: [bakery, bakery] },
      ids: [network.anns, network.bos],
      times: [time.parse("2027-03-01T09:30:00Z") else panic("that's a time")],
    }

    for _ in 0..steps { run.take_step() }
    run.compare_payments()
    for index, shop in run.model.shops {
      for statement in shop.statements { run.compare_statement(index, statement) }
    }
  })
}

fn Run.take_step(edit self) {
  @pass_time()
  open = List.filled_by(@ids.size, i => i).filter(i => @model.shops[i].closed is none)
  index = if open.is_empty() or @one_in(8) { @rng.below(@ids.size) } else { @pick(open) }
  match @rng.below(100) {
    0..=44 => @report(index)
    45..=69 => @pay()
    70..=81 => @move(index)
    82..=88 => @review(index)
    89..=92 => @reclassify_buns()
    93..=94 => @set_thresholds()
    95..=97 => @change_trade(index)
    else => @close_or_sell(index)
  }

  @compare_shop(index)
  if @one_in(8) { @cancel() }
  if @one_in(3) { @issue(index) }
}

fn Run.one_in(edit self, n: Int) -> Bool { @rng.below(n) == 0 }

fn Run.pick<T: Copy>(edit self, choices: [T]) -> T { choices[@rng.below(choices.size)] }

fn month_name(month: Int) -> Text {
  "{YearMonth { year: 2027, month: 3 }.plus_months(month) else panic("that's a month")}"
}

// The hours never add up to a month, so no step is near the turn of one.
fn Run.pass_time(edit self) {
  last = @times[@model.step]
  is_new_month = @one_in(6)
  gap = if is_new_month { 1h + 24h * time.date(last).year_month().last_day().day } else { 1h }
  scenarios.move_clock(gap)
  if is_new_month {
    @model.month += 1
    @admin = scenes.log_in("root")
    @bank = scenes.log_in("bank")
  }

  @model.step += 1
  @times.push(last + gap)
  @months.push(@model.month)
}

fn Run.past_step(edit self) -> Int { @model.step - 1 - @rng.below(min(@model.step, 30)) }

// The step at which something happened, and the `at` that its request has.
fn Run.date(edit self) -> (Int, Moment?) {
  if @one_in(3) { return (@model.step, none) }
  step = @past_step()
  (step, @times[step])
}

// Returns whether the request went through, having checked that it's refused just when it should
// be.
fn succeeded(reply: Reply, refusal: Str?) -> Bool {
  if refusal is some(code) {
    expect reply.text_at("error") == code
  } else {
    expect reply.status() is 200 | 201
  }

  refusal is none
}

fn Run.refusal_if_closed(self, index: Int) -> Text? {
  if @model.shops[index].closed is none { none } else { "shop_closed" }
}

fn lines_of(sold: Sold) -> List<Line> {
  [
    Line { category: "bread", cents: sold.bread },
    Line { category: "buns", cents: sold.buns },
    Line { category: "wine", cents: sold.wine },
  ]
}

fn Run.report(edit self, index: Int) {
  shop = @model.shops[index]
  next = (shop.latest_month() else shop.first_month - 1) + 1
  month = if @one_in(5) { next + 1 - @rng.below(15) } else { next }
  is_refit = shop.is_trying_new_trade and @one_in(2)
  sold = match if is_refit { 0 } else { @rng.below(12) } {
    0 => Sold { bread: 0, buns: 0, wine: 0 }
    1 => Sold { bread: 0, buns: 0, wine: 2_000 }
    2 => Sold { bread: 2_000, buns: 0, wine: 0 }
    else => Sold { bread: @pick([50, 100]), buns: @pick([0, 50]), wine: @pick([0, 0, 50]) }
  }

  refusal: Text? = if shop.closed is not none {
    "shop_closed"
  } else if shop.reports.has(month) {
    none
  } else if month >= @model.month {
    "month_not_over"
  } else if month < next or (month > next and not shop.reports.is_empty()) {
    "month_out_of_turn"
  } else {
    none
  }

  body = json.object().put("lines", lines_of(sold)).finish()
  reply = @admin.put("/shops/{@ids[index]}/summaries/{month_name(month)}", body)
  if succeeded(reply, refusal) and shop.reports.get(month) != sold {
    @model.shops[index].reports[month] = sold
    @model.review(index)
  }
}

fn Run.review(edit self, index: Int) {
  reply = @admin.post("/shops/{@ids[index]}/review", "")
  if succeeded(reply, @refusal_if_closed(index)) { @model.review(index) }
}

fn Run.reclassify_buns(edit self) {
  @model.has_buns = not @model.has_buns
  path = "/categories/buns"
  _ = if @model.has_buns { @admin.put(path, `{"class":"eligible"}`) } else { @admin.delete(path) }
}

fn Run.set_thresholds(edit self) {
  trade = @pick(trades)
  asked = Thresholds {
    minimum: @pick([30, 50, 60]),
    full: @pick([60, 75]),
    probation: @pick([2, 5]),
  }

  body = json.object()
    .put("minimum_percent", asked.minimum)
    .put("full_percent", asked.full)
    .put("probation_months", asked.probation)
  expect @admin.put("/trades/{trade}", body.finish()).status() == 200
  @model.trades[trade] = asked
}

fn Run.change_trade(edit self, index: Int) {
  trade = @pick(trades)
  reply = scenes.set_trade(@admin, @ids[index], trade)
  if succeeded(reply, @refusal_if_closed(index)) { @model.change_trade(index, trade) }
}

fn Run.close_or_sell(edit self, index: Int) {
  (step, at) = @date()
  is_sale = not @one_in(8)
  shop = @model.shops[index]
  body = json.object().put("at", at)
  reply = if is_sale {
    sale = body.put("owner", "bo").put("siret", (@ids.size + 1).zero_pad(14))
    @admin.post("/shops/{@ids[index]}/sale", sale.finish())
  } else {
    @admin.post("/shops/{@ids[index]}/closure", body.finish())
  }

  too_early: Text? = if step < shop.opened { "bad_request" } else { none }
  if not succeeded(reply, @refusal_if_closed(index) else too_early) { return }
  @model.shops[index].closed = step
  if is_sale {
    @model.shops[index].buyer = @ids.size
    @model.shops.push(Shop {
      trade: shop.trade,
      opened: step,
      first_month: @months[step],
      was_bought: true,
    })

    @ids.push(reply.text_at("id"))
  }
}

fn Run.move(edit self, index: Int) {
  (step, at) = @date()
  move = Move { terminal: @rng.below(terminals), step, shop: if @one_in(8) { none } else { index } }
  shop = @model.shops[index]
  refusal: Text? = if move.shop is none {
    none
  } else if shop.was_bought and step < shop.opened {
    "shop_not_bought_yet"
  } else if shop.is_closed_at(step) {
    "shop_closed"
  } else {
    none
  }

  body = json.object().put("shop", @id_of(move.shop)).put("at", at).finish()
  if succeeded(@admin.post("/terminals/T{move.terminal}/moves", body), refusal) {
    @model.moves.push(move)
  }
}

fn Run.id_of(self, index: Int?) -> Text? { @ids[try index] }

fn Run.decision(self, payment: Payment) -> Text {
  json.object()
    .put("verdict", @model.verdict(payment, @months[payment.step]))
    .put("shop", @id_of(@model.holder(payment.terminal, payment.step)))
    .finish()
}

fn Run.pay(edit self) {
  payment = Payment {
    terminal: @rng.below(terminals),
    step: @past_step(),
    is_all_food: @model.has_buns,
  }

  cents = 100 + @answered.size
  basket: List<(Text, Int)> = [("bread", cents - 1), ("buns", 1), ("wine", 1)]
  (serial, reference) = ("T{payment.terminal}", "{@answered.size}")
  at = time.format(@times[payment.step])

  // What's too late for the processor is left to an administrator.
  is_late = @times[@model.step] - @times[payment.step] > 168h
  var reply = scenes.pay(@bank, serial, reference, at, cents, basket)
  if not succeeded(reply, if is_late { "too_late" } else { none }) {
    reply = scenes.pay(@admin, serial, reference, at, cents, basket)
  }

  expect reply.status() == 201
  expect reply.json_at("decision") == @decision(payment)
  month = @months[payment.step]
  if @model.verdict(payment, month) == "approved" {
    @model.taken.push(Taken { payment, month, reference, cents })
  }

  @answered.push((payment, @decision(payment)))
}

fn Run.cancel(edit self) {
  if @answered.is_empty() { return }
  number = @answered.size - 1 - @rng.below(min(@answered.size, @pick([2, 30])))
  (payment, reference) = (@answered[number].0, "{number}")
  terminal = if @one_in(4) { @rng.below(terminals) } else { payment.terminal }
  reply = scenes.cancel(@bank, "T{terminal}", reference)
  if terminal != payment.terminal {
    expect reply.status() == 404
    return
  }

  is_late = @times[@model.step] - @times[payment.step] > 168h
  if is_late and not @model.cancelled.has(reference) {
    expect reply.status() == 409 and reply.text_at("error") == "too_late"
    if @one_in(2) { return }
    expect scenes.cancel(@admin, "T{terminal}", reference).status() == 204
  } else {
    expect reply.status() == 204
  }

  @model.cancelled.add(reference)
}

fn Run.issue(edit self, index: Int) {
  month = @model.month - @pick([0, 1, 1, 1, 1, 2, 3])
  issued = @model.shops[index].statements.map(it => it.month)
  refusal: Text? = if month >= @model.month {
    "month_not_over"
  } else if not issued.has(month) and issued.any(other => other > month) {
    "month_out_of_turn"
  } else {
    none
  }

  path = "/shops/{@ids[index]}/statements"
  reply = @admin.put("{path}/{month_name(month)}", "")
  if not succeeded(reply, refusal) { return }
  expect reply.status() == if issued.has(month) { 200 } else { 201 }
  if issued.has(month) { return }
  @model.issue(index, month)

  // This doesn't use the model's statements, so it would notice a mistake that both made.
  all = @admin.get("{path}?limit=200")
  paid = List.filled_by(all.int_at("items.size"), i => all.int_at("items.{i}.payable_cents")).sum()
  owed = @model.taken.filter(it => it.month <= month and @model.is_owed(it, index))
  expect paid - reply.int_at("debt_cents") == owed.sum(it => it.cents)
}

fn Run.compare_statement(self, index: Int, statement: Statement) {
  path = "/shops/{@ids[index]}/statements/{month_name(statement.month)}"
  expect scenes.amounts(@admin.get(path)) == statement.amounts
  lines = statement.lines.map(((kind, it)) => {
    json.object()
      .put("kind", kind)
      .put("serial", "T{it.payment.terminal}")
      .put("reference", it.reference)
      .put("at", @times[it.payment.step])
      .put("cents", it.cents)
      .finish()
  })

  expect @admin.get("{path}/lines?limit=200").json_at("items") == "[{lines.join(",")}]"
}

fn Run.compare_shop(self, index: Int) {
  (shop, shown) = (@model.shops[index], @admin.get("/shops/{@ids[index]}"))
  expect shown.text_at("standing") == if shop.closed is none { shop.standing } else { "closed" }
  expect shown.text_at("accepts") == shop.accepts(@model.step, @model.month)

  held = List.filled_by(terminals, i => i).filter(i => @model.holder(i, @model.step) == index)
  expect @admin.get("/shops/{@ids[index]}/terminals").json_at("items")
    == json.encode(held.map(i => "T{i}"))
}

// Each payment still has its first answer, and is listed for just the shop that really took it.
// One that was cancelled is in no list.
fn Run.compare_payments(self) {
  for terminal in 0..terminals {
    listing = @admin.get("/terminals/T{terminal}/payments?limit=200")
    standing = List.filled_by(@answered.size, i => i).filter(i => {
      @answered[i].0.terminal == terminal and not @model.cancelled.has("{i}")
    })

    expect listing.int_at("items.size") == standing.size
    by_shop = @ids.map(id => @admin.get("/shops/{id}/terminals/T{terminal}/payments?limit=200"))
    for reference in @model.cancelled {
      expect (by_shop + [listing]).all(it => not it.body.contains("\"reference\":\"{reference}\""))
    }

    for i in 0..listing.int_at("items.size") {
      reference = listing.text_at("items.{i}.reference")
      (payment, answer) = @answered[reference.to_int() else panic("that's a number")]
      current = @decision(payment)
      expect listing.json_at("items.{i}.decision") == answer
      expect listing.json_at("items.{i}.revised")
        == if current == answer { "null" } else { current }

      holder = @model.holder(terminal, payment.step)
      for index, own in by_shop {
        expect own.body.contains("\"reference\":\"{reference}\"") == (holder == index)
      }
    }
  }
}
