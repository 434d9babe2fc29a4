import server/scenarios { Reply, TestClient }
import ./scenes { log_in, new_bakery, pay, place, report, set_clock, sign_up, with_network }

with scenarios

// The bakeries A, B and C are Ann's, Bo's and Cy's. They have full acceptance from 1 March, and A
// has the terminals T1 and T2, and C has T4.
type Town { admin: TestClient, bank: TestClient, a: Text, b: Text, c: Text }

fn with_town(scene: fn(edit Town)) {
  with_network(network => {
    (admin, a, b) = (network.admin, network.anns, network.bos)
    _ = sign_up("cy")
    c = new_bakery(admin, "cy", 3)
    for shop in [a, b, c] { scenes.grant_full(admin, shop) }
    for (serial, shop) in [("T1", a), ("T2", a), ("T4", c)] { _ = place(admin, serial, shop) }
    var town = Town { admin, bank: network.bank, a, b, c }
    scene(edit town)
  })
}

// Takes a time in 2027, such as "03-10T12:00:00".
fn utc(at: Str) -> Text { "2027-{at}Z" }

// Moves the clock on, and has the shops send each summary that's due by then.
fn Town.go_to(edit self, at: Str) {
  set_clock(utc(at))
  @admin = log_in("root")
  @bank = log_in("bank")
  for shop in [@a, @b, @c] {
    for month in 2..(at[..2].to_int() else panic("that's a month")) {
      _ = report(@admin, shop, "2027-{month.zero_pad(2)}")
    }
  }
}

// Makes a payment at that time, and returns its verdict.
fn Town.pay_at(edit self, at: Str, serial: Str, reference: Str, cents: Int) -> Text {
  @go_to(at)
  pay(@bank, serial, reference, utc(at), cents).text_at("decision.verdict")
}

fn Town.issue(self, shop: Str, month: Str) -> Reply {
  @admin.put("/shops/{shop}/statements/{month}", "")
}

fn amounts(reply: Reply) -> List<Int> {
  ["payments", "adjustments", "payable", "debt"].map(name => reply.int_at("{name}_cents"))
}

test "a statement is issued once its month is over in Paris, and in turn" {
  with_town(town => {
    _ = town.pay_at("03-10T12:00:00", "T1", "p1", 1_000)
    town.go_to("03-31T21:59:50")
    for month in ["2027-03", "9999-12"] {
      refused = town.issue(town.a, month)
      expect refused.status() == 409 and refused.text_at("error") == "month_not_over"
    }

    expect amounts(town.issue(town.a, "0000-01")) == [0, 0, 0, 0]
    set_clock(utc("03-31T22:00:00"))
    march = town.issue(town.a, "2027-03")
    expect march.status() == 201 and amounts(march) == [1_000, 0, 1_000, 0]
    expect march.text_at("shop") == town.a and march.text_at("month") == "2027-03"
    expect march.text_at("name") == "ann's bakery" and march.text_at("siret") == "00000000000001"
    expect march.text_at("issued_at").starts_with("2027-03-31T22:00:00")

    skipped = town.issue(town.a, "2027-02")
    expect skipped.status() == 409 and skipped.text_at("error") == "month_out_of_turn"
    expect town.issue(town.a, "0000-01").status() == 200
    expect town.issue(town.b, "2027-02").status() == 201
    expect town.issue("nowhere", "2027-03").status() == 404

    // What's issued stays issued, even if the clock is set back into its month.
    set_clock(utc("03-31T21:00:00"))
    again = town.issue(town.a, "2027-03")
    expect again.status() == 200 and again.body == march.body
  })
}

test "a declined payment is never owed, however it's revised" {
  with_town(town => {
    expect town.pay_at("03-10T12:00:00", "T3", "p5", 500) == "no_shop"
    _ = place(town.admin, "T3", town.a, utc("03-02T00:00:00"))
    expect town.bank.get("/terminals/T3/payments").text_at("items.0.revised.verdict") == "approved"
    town.go_to("04-01T12:00:00")
    expect amounts(town.issue(town.a, "2027-03")) == [0, 0, 0, 0]
  })
}

test "a shop isn't owed what its terminal took while it was lent out" {
  with_town(town => {
    for day in [10, 11, 12, 13] { _ = town.pay_at("03-{day}T12:00:00", "T1", "p{day}", day) }
    _ = place(town.admin, "T1", town.b, utc("03-11T12:00:00"))
    _ = place(town.admin, "T1", town.a, utc("03-13T12:00:00"))
    town.go_to("04-01T12:00:00")
    expect amounts(town.issue(town.a, "2027-03")) == [10 + 13, 0, 10 + 13, 0]
    expect amounts(town.issue(town.b, "2027-03")) == [11 + 12, 0, 11 + 12, 0]
  })
}
