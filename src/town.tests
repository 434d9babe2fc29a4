// A scene for the tests that follow payments through the months of 2027.
import server/scenarios { Reply, TestClient }
import ./scenes {
  grant_full, log_in, new_shop, pay, place, report, set_clock, sign_up, with_network,
}

// The bakeries A, B and C are Ann's, Bo's and Cy's. They have full acceptance from 1 March, and A
// has the terminals T1 and T2, and C has T4.
pub data Town { admin: TestClient, bank: TestClient, a: Text, b: Text, c: Text }

pub fn with_town(scene: fn(edit Town)) {
  with_network(network => {
    (admin, a, b) = (network.admin, network.anns, network.bos)
    _ = sign_up("cy")
    c = new_shop(admin, "cy", 3)
    for shop in [a, b, c] { grant_full(admin, shop) }
    for (serial, shop) in [("T1", a), ("T2", a), ("T4", c)] { _ = place(admin, serial, shop) }
    var town = Town { admin, bank: network.bank, a, b, c }
    scene(edit town)
  })
}

// Takes a time in 2027, such as "03-10T12:00:00".
pub fn utc(at: Str) -> Text { "2027-{at}Z" }

// Moves the clock on, and has the shops send each summary that's due by then.
pub fn Town.go_to(edit self, at: Str) {
  set_clock(utc(at))
  @admin = log_in("root")
  @bank = log_in("bank")
  for shop in [@a, @b, @c] {
    for month in 2..(at[..2].to_int() else panic("that's a month")) {
      _ = report(@admin, shop, "2027-{month.zero_pad(2)}")
    }
  }
}

// Makes a payment at that time, and returns its verdict.
pub fn Town.pay_at(edit self, at: Str, serial: Str, reference: Str, cents: Int) -> Text {
  @go_to(at)
  pay(@bank, serial, reference, utc(at), cents).text_at("decision.verdict")
}

pub fn Town.issue(self, shop: Str, month: Str) -> Reply {
  @admin.put("/shops/{shop}/statements/{month}", "")
}

pub fn Town.get(self, shop: Str, rest: Str) -> Reply {
  @admin.get("/shops/{shop}/statements{rest}")
}

pub fn Town.lines(self, shop: Str, month: Str) -> List<Text> {
  listing = @get(shop, "/{month}/lines")
  List.filled_by(listing.int_at("items.size"), i => {
    ["kind", "serial", "reference", "cents"].map(it => listing.text_at("items.{i}.{it}")).join(" ")
  })
}
