// What's reported or cancelled after a statement, and so goes in the next one.
import server/scenarios { Reply }
import ./scenes { amounts, cancel, column, log_in, pay, place }
import ./town { Town, utc, with_town }

with scenarios

// A takes 1,250 cents in March, and 400 as April begins. Returns its statement for March.
fn issue_march(edit town: Town) -> Reply {
  expect town.pay_at("03-10T12:00:00", "T1", "p1", 1_000) == "approved"

  // This one only later turns out to have been made at A, so no statement may have it.
  expect town.pay_at("03-10T13:00:00", "T3", "p5", 500) == "no_shop"
  _ = place(town.admin, "T3", town.a, utc("03-02T00:00:00"))

  expect town.pay_at("03-31T21:59:59", "T2", "p1", 250) == "approved"
  expect town.pay_at("03-31T22:00:00", "T1", "p2", 400) == "approved"
  town.go_to("04-01T12:00:00")
  march = town.issue(town.a, "2027-03")
  expect amounts(march) == [1_250, 0, 1_250, 0]
  march
}

// T1 reports another 300 cents for March, in April.
fn pay_late(edit town: Town) {
  town.go_to("04-03T12:00:00")
  expect pay(town.bank, "T1", "p3", utc("03-30T12:00:00"), 300).status() == 201
}

fn issue_april(edit town: Town) -> Reply {
  town.go_to("05-01T12:00:00")
  town.issue(town.a, "2027-04")
}

// T1 turns out to have been at B since 5 March. Returns A's statement for May, and then B's.
fn issue_may_after_late_move(edit town: Town) -> (Reply, Reply) {
  town.go_to("05-02T12:00:00")
  _ = place(town.admin, "T1", town.b, utc("03-05T12:00:00"))
  town.go_to("06-01T12:00:00")
  (town.issue(town.a, "2027-05"), town.issue(town.b, "2027-05"))
}

// Takes all four of those steps, which move T1's 1,700 cents from A to B.
fn issue_up_to_may(edit town: Town) -> (Reply, Reply) {
  _ = issue_march(edit town)
  pay_late(edit town)
  _ = issue_april(edit town)
  issue_may_after_late_move(edit town)
}

test "a payment that arrives after its month's statement is a late line on the next" {
  with_town(town => {
    _ = issue_march(edit town)
    pay_late(edit town)
    expect amounts(issue_april(edit town)) == [400, 300, 700, 0]
    expect town.lines(town.a, "2027-04") == ["late T1 p3 300", "payment T1 p2 400"]
  })
}

test "an issued statement stays as it was through a late payment, a late move and a power loss" {
  with_town(town => {
    (march, march_lines) = (issue_march(edit town), town.get(town.a, "/2027-03/lines"))
    pay_late(edit town)
    again = town.issue(town.a, "2027-03")
    expect again.status() == 200 and again.body == march.body
    expect town.get(town.a, "/2027-03/lines").body == march_lines.body

    april = issue_april(edit town)
    _ = issue_may_after_late_move(edit town)
    scenarios.power_loss()
    scenarios.start([])
    expect town.get(town.a, "/2027-03").body == march.body
    expect town.get(town.a, "/2027-03/lines").body == march_lines.body
    expect town.get(town.a, "/2027-04").body == april.body
    expect town.lines(town.a, "2027-04") == ["late T1 p3 300", "payment T1 p2 400"]
  })
}

test "a late move takes payments back from one shop and credits the other, and names neither" {
  with_town(town => {
    (anns, bos) = issue_up_to_may(edit town)
    expect amounts(anns) == [0, -1_700, 0, 1_700] and amounts(bos) == [1_700, 0, 1_700, 0]
    expect town.lines(town.a, "2027-05")
      == ["taken_back T1 p1 -1000", "taken_back T1 p3 -300", "taken_back T1 p2 -400"]
    expect not town.get(town.a, "/2027-05/lines").contains(town.b)
    expect not town.get(town.b, "/2027-05/lines").contains(town.a)
  })
}

// A takes 2,000 cents in June. Returns its statement for that month.
fn issue_june(edit town: Town) -> Reply {
  expect town.pay_at("06-10T12:00:00", "T2", "p4", 2_000) == "approved"
  town.go_to("07-01T12:00:00")
  town.issue(town.a, "2027-06")
}

test "a debt is taken from the shop's next payments" {
  with_town(town => {
    _ = issue_up_to_may(edit town)
    expect amounts(issue_june(edit town)) == [2_000, 0, 300, 0]
  })
}

test "payments that were taken back are credited again, as late, once the move is put right" {
  with_town(town => {
    _ = issue_up_to_may(edit town)
    _ = issue_june(edit town)
    town.go_to("07-02T12:00:00")
    _ = place(town.admin, "T1", town.a, utc("03-05T12:00:00"))

    town.go_to("08-01T12:00:00")
    expect amounts(town.issue(town.a, "2027-07")) == [0, 1_700, 1_700, 0]
    expect town.lines(town.a, "2027-07") == ["late T1 p1 1000", "late T1 p3 300", "late T1 p2 400"]
    expect amounts(town.issue(town.b, "2027-07")) == [0, -1_700, 0, 1_700]
    expect column(log_in("ann").get("/shops/{town.a}/statements"), "month")
      == ["2027-07", "2027-06", "2027-05", "2027-04", "2027-03"]
  })
}

test "a late sale leaves the seller a debt for what came after it, and owes a pending buyer nothing" {
  with_town(town => {
    expect town.pay_at("03-10T14:00:00", "T4", "p6", 600) == "approved"
    expect town.pay_at("03-20T12:00:00", "T4", "p7", 900) == "approved"
    town.go_to("04-01T12:00:00")
    expect amounts(town.issue(town.c, "2027-03")) == [1_500, 0, 1_500, 0]

    town.go_to("04-05T12:00:00")
    bought = scenes.sell_to(town.admin, town.c, "cy", 4, utc("03-15T12:00:00"))
    town.go_to("05-01T12:00:00")
    expect amounts(town.issue(town.c, "2027-04")) == [0, -900, 0, 900]
    expect amounts(town.issue(bought, "2027-04")) == [0, 0, 0, 0]
    expect town.lines(bought, "2027-04").is_empty()

    town.go_to("06-01T12:00:00")
    expect amounts(town.issue(town.c, "2027-05")) == [0, 0, 0, 900]
  })
}

test "a payment that's cancelled after its statement is taken back by the next, once" {
  with_town(town => {
    _ = town.pay_at("03-30T12:00:00", "T1", "p1", 9_500)
    _ = town.pay_at("03-30T12:02:00", "T1", "p2", 950)
    town.go_to("04-01T12:00:00")
    march = town.issue(town.a, "2027-03")
    expect amounts(march) == [10_450, 0, 10_450, 0]
    expect cancel(town.bank, "T1", "p1").status() == 204

    // This one comes too late for March, and is cancelled before any statement has it.
    _ = pay(town.bank, "T1", "p3", utc("03-31T12:00:00"))
    expect cancel(town.bank, "T1", "p3").status() == 204
    _ = town.pay_at("04-10T12:00:00", "T1", "p4", 500)

    town.go_to("05-01T12:00:00")
    expect amounts(town.issue(town.a, "2027-04")) == [500, -9_500, 0, 9_000]
    expect town.lines(town.a, "2027-04") == ["taken_back T1 p1 -9500", "payment T1 p4 500"]
    expect town.get(town.a, "/2027-03").body == march.body
    expect town.lines(town.a, "2027-03") == ["payment T1 p1 9500", "payment T1 p2 950"]

    // A late move doesn't take it back again, or give it to another shop.
    _ = place(town.admin, "T1", town.b, utc("03-05T12:00:00"))
    town.go_to("06-01T12:00:00")
    for shop in [town.a, town.b] { _ = town.issue(shop, "2027-05") }
    expect town.lines(town.a, "2027-05") == ["taken_back T1 p2 -950", "taken_back T1 p4 -500"]
    expect town.lines(town.b, "2027-05") == ["payment T1 p2 950", "payment T1 p4 500"]
  })
}
