// Tests that try every route. Each feature's own scenes are beside its routes.
import server/access_test { Customer }
import server/request_search
import server/scenarios
import ./scenes { log_in, new_bakery, sign_up, with_server }

with scenarios

fn set_up_customer(name: Str) -> Customer {
  (admin, owner, spare) = (log_in("root"), sign_up(name), log_in(name))
  _ = admin.put("/categories/bread", `{"class":"eligible"}`)
  number = name.bytes.sum(b => Int(b))
  shop = new_bakery(admin, name, number)
  scenes.grant_full(owner, shop)
  _ = scenes.report(admin, shop, "2027-01", wine: 5)
  serial = "TERMINAL-{number}"
  _ = scenes.place(admin, serial, shop)
  bank = scenes.new_processor(admin, "bank{number}")
  _ = scenes.pay(bank, serial, "{name}-lunch", "2027-03-01T09:04:00Z")

  // Another branch is sold and then closed, which leaves its SIRET free for the tests to use.
  branch = scenes.sell_to(admin, new_bakery(admin, name, number + 10_000), name, number + 10_000)
  _ = admin.post("/shops/{branch}/closure", `{}`)
  Customer {
    people: [owner],
    staff: [admin, bank],
    staff_only: [
      "PUT DELETE /categories/*",
      "PUT /trades/*",
      "POST /shops",
      "PUT /shops/:id/trade",
      "POST /shops/:id/closure",
      "POST /shops/:id/sale",
      "/terminals/*",
      "/members/*",
      "POST /shops/:id/review",
    ],
    leavers: [(spare, spare.new_request("POST", "/logout", ""))],
  }
}

test "each route keeps owners apart" {
  set_time_limit(5m)
  access_test.run(with_server, set_up_customer, [
    :shared("GET /categories"),
    :shared("GET /trades"),
  ])
}

// This sends thousands of generated requests, and fails if one breaks a rule in state.stet, causes
// a panic or gets a 500.
test "no sequence of requests breaks a rule" (seed: request_search.Seed) {
  request_search.run(with_server, seed, set_up_customer)
}
