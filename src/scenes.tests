// Steps that the tests of the whole server share. It runs on a simulated network, disk and clock,
// which starts on 2027-03-01 just after 09:00 UTC.
import json
import time { YearMonth }
import server/scenarios { Reply, TestClient, anonymous, as_user }
import ./calendar
import ./main

pub fn with_server(scene: fn()) {
  scenarios.run(main.main, settings: ["ADMIN_NAME=root", "ADMIN_PASSWORD=root password"], scene)
}

pub fn set_clock(to: Str) {
  moment = time.parse(to) else panic("that's a time")
  scenarios.move_clock(moment - Moment.from_ms(scenarios.checkpoint().at))
}

// Returns the exact time of the next few writes. The store's clock stands still through a small
// step back, and a move shows where it stopped.
pub fn stop_clock(admin: TestClient) -> Moment {
  moved = admin.post("/terminals/SPARE/moves", `{"shop":null}`)
  scenarios.move_clock(-30s)
  time.parse(moved.text_at("moves.0.at")) else panic("that's a time")
}

pub fn sign_up(name: Str) -> TestClient { enter("/join", name) }

pub fn log_in(name: Str) -> TestClient { enter("/login", name) }

fn enter(path: Str, name: Str) -> TestClient {
  as_user(name).with_login(anonymous().post(path, "name={name}&password={name}+password", :form))
}

pub fn give(client: TestClient, name: Str, role: Str) -> Reply {
  client.put("/members/{name}/role", json.object().put("role", role).finish())
}

// A chief is added by restarting the server.
pub fn new_member(name: Str, role: Str) -> TestClient {
  if role == "chief" {
    scenarios.start(["ADMIN_NAME={name}", "ADMIN_PASSWORD={name} password"])
    return log_in(name)
  }

  member = sign_up(name)
  expect give(log_in("root"), name, role).status() == 204
  member
}

// Registers a shop whose SIRET is `number`, and returns its id.
pub fn new_shop(admin: TestClient, owner: Str, number: Int, trade: Str = "bakery") -> Text {
  shop = json.object()
    .put("owner", owner)
    .put("name", "{owner}'s {trade}")
    .put("siret", number.zero_pad(14))
    .put("trade", trade)
  registered = admin.post("/shops", shop.finish())
  expect registered.status() == 201
  registered.text_at("id")
}

pub fn set_trade(admin: TestClient, shop: Str, trade: Str) -> Reply {
  admin.put("/shops/{shop}/trade", json.object().put("trade", trade).finish())
}

// Bread is eligible and wine isn't. Ann and Bo each have a bakery, which hasn't reported yet.
pub data Network {
  admin: TestClient,
  bank: TestClient,
  ann: TestClient,
  bo: TestClient,
  anns: Text,
  bos: Text,
}

pub fn with_network(scene: fn(Network)) {
  with_server(() => {
    (admin, ann, bo) = (log_in("root"), sign_up("ann"), sign_up("bo"))
    _ = admin.put("/categories/bread", `{"class":"eligible"}`)
    _ = admin.put("/categories/wine", `{"class":"ineligible"}`)
    scene(Network {
      admin,
      bank: new_member("bank", "processor"),
      ann,
      bo,
      anns: new_shop(admin, "ann", 1),
      bos: new_shop(admin, "bo", 2),
    })
  })
}

// Unlike the server's own, this can hold a line that the server has to refuse.
data Line is json.Json { category: Text, cents: Int }

// Takes each line's category and cents.
fn lines_of(sold: [(Text, Int)]) -> List<Line> {
  sold.map(((category, cents)) => Line { category, cents })
}

pub fn report(client: TestClient, shop: Str, month: Str, bread: Int = 100, wine: Int = 0) -> Reply {
  summary = json.object().put("lines", lines_of([("bread", bread), ("wine", wine)]))
  client.put("/shops/{shop}/summaries/{month}", summary.finish())
}

// Ann reports a month on the first day of the next. Month 0 is March 2027.
pub fn report_on_time(shop: Str, n: Int, bread: Int, wine: Int = 0) -> Reply {
  month = calendar.shift(YearMonth { year: 2027, month: 3 }, n)
  set_clock("{calendar.shift(month, 1)}-01T12:00:00Z")
  ann = log_in("ann")
  if bread + wine > 0 { return report(ann, shop, "{month}", bread, wine) }
  ann.put("/shops/{shop}/summaries/{month}", `{"lines":[]}`)
}

pub fn place(client: TestClient, serial: Str, shop: Str, at: Str? = none) -> Reply {
  client.post("/terminals/{serial}/moves", json.object().put("shop", shop).put("at", at).finish())
}

// This lasts until the end of April.
pub fn grant_full(owner: TestClient, shop: Str) {
  for month in ["2026-11", "2026-12"] { _ = report(owner, shop, month) }
  expect report(owner, shop, "2027-01").text_at("standing") == "full"
}

// `basket` has each line's category and cents. If it's empty, the payment is sent without `lines`.
pub fn pay(
  client: TestClient,
  serial: Str,
  reference: Str,
  at: Str,
  cents: Int = 950,
  basket: [(Text, Int)] = [],
) -> Reply {
  var payment = json.object().put("at", at).put("cents", cents)
  if not basket.is_empty() { payment = payment.put("lines", lines_of(basket)) }
  client.put("/terminals/{serial}/payments/{reference}", payment.finish())
}

pub fn cancel(client: TestClient, serial: Str, reference: Str) -> Reply {
  client.delete("/terminals/{serial}/payments/{reference}")
}

// Returns the id of the buyer's shop.
pub fn sell_to(admin: TestClient, shop: Str, buyer: Str, number: Int, at: Str? = none) -> Text {
  sale = json.object().put("owner", buyer).put("siret", number.zero_pad(14)).put("at", at)
  admin.post("/shops/{shop}/sale", sale.finish()).text_at("id")
}

pub fn amounts(statement: Reply) -> List<Int> {
  ["payments", "adjustments", "payable", "debt"].map(name => statement.int_at("{name}_cents"))
}

// One field of each item in a list.
pub fn column(listing: Reply, field: Str) -> List<Text> {
  List.filled_by(listing.int_at("items.size"), i => listing.text_at("items.{i}.{field}"))
}
