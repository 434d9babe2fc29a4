// Tests that try every route, and that crash the server. Each subject's own scenes are in a file
// that's named for it.
import json
import tasks
import server/access_test { Customer }
import server/request_search
import server/scenarios { TestClient }
import ./sales { Line }
import ./scenes { log_in, new_shop, pay, place, report, sign_up, with_network, with_server }

with scenarios

const staff_only: List<Text> = [
  "PUT DELETE /categories/*",
  "PUT /trades/*",
  "POST /shops",
  "PUT /shops/:id/trade",
  "POST /shops/:id/closure",
  "POST /shops/:id/sale",
  "/terminals/*",
  "/members/*",
  "POST /shops/:id/review",
  "PUT /shops/:id/statements/:month",
  "GET /statements/:month",
]

// The next two tests make up requests from the ones that this sends, and from the ids in their
// replies. So it gives each read something to show, and sends a working request to each route whose
// body can't be guessed. A leak is recognized by `name`, so that goes in the texts that are saved.
fn set_up_customer(name: Str) -> Customer {
  scenes.set_clock("2027-02-28T22:00:00Z")  // so that February's statement can have a payment
  join_and_change_password(name)
  (admin, owner, spare) = (log_in("root"), log_in(name), log_in(name))

  // Customers share a server, so each needs its own SIRETs, terminal and processor.
  number = name.bytes.sum(b => Int(b))
  shop = open_accepted_shop(admin, owner, name, number)
  serial = "TERMINAL-{number}"
  _ = place(admin, serial, shop)
  bank = scenes.new_member("bank{number}", "processor")

  take_payments(bank, serial, name)
  expect admin.put("/shops/{shop}/statements/2027-02", "").int_at("payable_cents") == 950
  sell_and_close_branches(admin, name, number + 10_000)

  Customer {
    people: [owner],
    staff: [admin, bank],
    staff_only,
    leavers: [(spare, spare.new_request("POST", "/logout", ""))],
  }
}

// The old password can't be guessed. The new one is the same, so that the request works again, and
// so does `log_in`.
fn join_and_change_password(name: Str) {
  password = "{name} password"
  change = json.object().put("old_password", password).put("new_password", password)
  _ = sign_up(name).put("/password", change.finish())
}

// The shop is accepted, so that its payments are approved. Returns its id.
fn open_accepted_shop(admin: TestClient, owner: TestClient, name: Str, number: Int) -> Text {
  _ = admin.put("/categories/bread", `{"class":"eligible"}`)
  shop = new_shop(admin, name, number)
  scenes.grant_full(owner, shop)

  // This correction puts the name in a summary.
  corrected = json.object().put("lines", [Line { category: "{name} pie", cents: 5 }])
  _ = admin.put("/shops/{shop}/summaries/2027-01", corrected.finish())
  shop
}

// One payment is for February's statement, one isn't on a statement yet, and one is cancelled. This
// leaves the clock in March.
fn take_payments(bank: TestClient, serial: Str, name: Str) {
  _ = pay(bank, serial, "{name}-dinner", "2027-02-28T22:04:00Z", basket: [("bread", 950)])
  scenes.set_clock("2027-03-01T09:00:00Z")
  _ = pay(bank, serial, "{name}-lunch", "2027-03-01T09:04:00Z")
  _ = pay(bank, serial, "{name}-mistake", "2027-03-01T09:03:00Z")
  expect scenes.cancel(bank, serial, "{name}-mistake").status() == 204
}

// This shows the tests the other trades, a sale, and a closure with and without a date. The
// branches end up closed, which leaves their SIRET free for the tests to use.
fn sell_and_close_branches(admin: TestClient, name: Str, number: Int) {
  sold = new_shop(admin, name, number, "restaurant")
  bought = scenes.sell_to(admin, sold, name, number)
  closing = json.object().put("at", admin.get("/shops/{bought}").text_at("opened_at"))
  _ = admin.post("/shops/{bought}/closure", closing.finish())
  grocer = new_shop(admin, name, number, "grocer")
  _ = admin.post("/shops/{grocer}/closure", `{}`)
}

test "each route keeps owners apart" {
  set_time_limit(5m)
  access_test.run(with_server, set_up_customer, [
    :shared("GET /categories"),
    :shared("GET /trades"),
  ])
}

// This sends thousands of generated requests, and fails if one breaks a stored rule, causes a panic
// or gets a 500.
test "no sequence of requests breaks a rule" (seed: request_search.Seed) {
  set_time_limit(5m)
  request_search.run(with_server, seed, set_up_customer)
}

// This runs many times, each with a different crash, power loss, full disk or failed sync.
test "whatever fails, an answered payment is kept and a retry doesn't record it twice" {
  set_time_limit(120s)
  with_network(network => {
    (bank, at) = (network.bank, "2027-03-01T09:04:00Z")
    scenes.grant_full(network.ann, network.anns)
    _ = place(network.admin, "T1", network.anns)
    replies = simulate(() => tasks.map_index(2, i => pay(bank, "T1", "p{i}", at)))

    for i, reply in replies {
      retry = pay(bank, "T1", "p{i}", at)
      expect retry.text_at("decision.verdict") == "approved"
      if reply.end is :status(201) { expect retry.status() == 200 and retry.body == reply.body }
    }

    expect bank.get("/terminals/T1/payments").int_at("items.size") == 2
  })
}

test "whatever fails, a payment whose cancellation was answered stays cancelled" {
  set_time_limit(120s)
  with_network(network => {
    (bank, at, path) = (network.bank, "2027-03-01T09:04:00Z", "/terminals/T1/payments")
    for reference in ["p1", "p2"] { _ = pay(bank, "T1", reference, at) }
    replies = simulate(() => tasks.map_index(2, i => {
      if i == 0 { scenes.cancel(bank, "T1", "p1") } else { pay(bank, "T1", "p1", at) }
    }))

    if replies[0].end is :status(204) { expect bank.get(path).int_at("items.size") == 1 }
    expect scenes.cancel(bank, "T1", "p1").status() == 204
    left = bank.get(path)
    expect left.int_at("items.size") == 1 and left.text_at("items.0.reference") == "p2"
  })
}

test "whatever fails, a summary and a sale that race are each saved whole or not at all" {
  set_time_limit(120s)
  with_network(network => {
    (admin, shop) = (network.admin, network.anns)
    _ = place(admin, "T1", shop)
    sale = `{"owner":"bo","siret":"00000000000001"}`
    replies = simulate(() => tasks.map_index(2, i => {
      if i == 0 {
        report(network.ann, shop, "2027-02")
      } else {
        admin.post("/shops/{shop}/sale", sale)
      }
    }))

    summaries = admin.get("/shops/{shop}/summaries").int_at("items.size")
    expect admin.get("/shops/{shop}/history").int_at("items.size") == summaries
    if replies[0].end is :status(201) { expect summaries == 1 }

    is_sold = admin.get("/shops/{shop}").text_at("standing") == "closed"
    expect network.bo.get("/shops").int_at("items.size") == if is_sold { 2 } else { 1 }
    expect (admin.get("/terminals/T1").text_at("shop") != shop) == is_sold
    if replies[1].end is :status(201) { expect is_sold }
  })
}

test "moves that are a microsecond apart survive a power loss" {
  with_network(network => {
    _ = place(network.admin, "T1", network.anns, "2027-02-01T00:00:00.000001Z")
    before = place(network.admin, "T1", network.bos, "2027-02-01T00:00:00.000002Z")
    scenarios.power_loss()
    scenarios.start([])
    expect network.admin.get("/terminals/T1").body == before.body
  })
}
