// Cancelling a payment. adjustments.tests has one that a statement has already credited.
import time
import server/scenarios { anonymous, move_clock }
import ./scenes { amounts, cancel, column, log_in, pay, place, stop_clock, with_network }
import ./town { Town, utc, with_town }

with scenarios

// The references in a terminal's list, having checked that Ann's list for it has the same.
fn listed(town: Town, serial: Str) -> List<Text> {
  path = "/terminals/{serial}/payments"
  found = column(town.bank.get(path), "reference")
  expect column(log_in("ann").get("/shops/{town.a}{path}"), "reference") == found
  found
}

// T1's p1 is keyed by mistake, cancelled, and sent with the right amount as p2. T2 has a p1 too.
fn correct_a_mistake(edit town: Town) {
  expect town.pay_at("03-10T11:00:00", "T2", "p1", 400) == "approved"
  expect town.pay_at("03-10T12:00:00", "T1", "p1", 9_500) == "approved"
  town.go_to("03-10T12:01:00")
  expect cancel(town.bank, "T1", "p1").status() == 204
  expect town.pay_at("03-10T12:02:00", "T1", "p2", 950) == "approved"
}

test "a payment that was keyed by mistake is cancelled for good, and no other" {
  with_town(town => {
    correct_a_mistake(edit town)
    expect listed(town, "T1") == ["p2"] and listed(town, "T2") == ["p1"]
    scenarios.power_loss()
    scenarios.start([])
    expect listed(town, "T1") == ["p2"] and listed(town, "T2") == ["p1"]
  })
}

test "neither the shop's owner nor a stranger can cancel a payment" {
  with_town(town => {
    _ = town.pay_at("03-10T12:00:00", "T1", "p1", 950)
    expect cancel(log_in("ann"), "T1", "p1").status() == 403
    expect cancel(anonymous(), "T1", "p1").status() == 401
    expect listed(town, "T1") == ["p1"]
  })
}

test "cancelling a reference that the terminal never recorded gets 404" {
  with_town(town => {
    _ = town.pay_at("03-10T12:00:00", "T1", "p1", 950)
    expect cancel(town.bank, "T1", "p9").status() == 404
    expect cancel(town.bank, "T9", "p1").status() == 404
    expect listed(town, "T1") == ["p1"]
  })
}

test "a declined payment can be cancelled too, and leaves the list of those that were revised" {
  with_town(town => {
    expect town.pay_at("03-10T14:00:00", "T3", "p3", 500) == "no_shop"
    _ = place(town.admin, "T3", town.a, utc("03-02T00:00:00"))
    revised = "/terminals/T3/payments?only_revised=true"
    expect column(town.bank.get(revised), "reference") == ["p3"]
    expect cancel(town.bank, "T3", "p3").status() == 204
    expect column(town.bank.get(revised), "reference").is_empty()
  })
}

test "after seven days only an administrator cancels, but a repeat succeeds at any age" {
  with_town(town => {
    for reference in ["p4", "p5"] {
      expect town.pay_at("03-11T12:00:00", "T1", reference, 300) == "approved"
    }

    town.go_to("03-18T11:59:59")
    expect cancel(town.bank, "T1", "p4").status() == 204
    town.go_to("03-18T12:00:01")
    late = cancel(town.bank, "T1", "p5")
    expect late.status() == 409 and late.text_at("error") == "too_late"
    expect listed(town, "T1") == ["p5"]
    expect cancel(town.admin, "T1", "p5").status() == 204

    town.go_to("03-25T12:00:00")
    for reference in ["p4", "p5"] { expect cancel(town.bank, "T1", reference).status() == 204 }
    expect listed(town, "T1").is_empty()
  })
}

test "a processor has exactly seven days to cancel, from when the payment was made" {
  with_network(network => {
    limit = stop_clock(network.admin) - 168h
    _ = pay(network.admin, "T1", "exactly", time.format(limit))
    _ = pay(network.admin, "T1", "over", time.format(limit - 1ms))
    _ = pay(network.admin, "T1", "first", "0000-01-01T00:00:00Z")
    _ = pay(network.bank, "T1", "ahead", "2027-03-01T09:04:00Z")
    for reference in ["exactly", "ahead"] {
      expect cancel(network.bank, "T1", reference).status() == 204
    }

    for reference in ["over", "first"] {
      expect cancel(network.bank, "T1", reference).text_at("error") == "too_late"
    }

    expect column(network.bank.get("/terminals/T1/payments"), "reference") == ["over", "first"]
  })
}

test "a cancelled payment that's sent again keeps its first answer, and stays cancelled" {
  with_town(town => {
    town.go_to("03-01T10:00:00")
    (bank, at) = (town.bank, utc("03-01T09:30:00"))

    // A cancellation that comes before its payment isn't remembered.
    expect cancel(bank, "T1", "p1").status() == 404
    first = pay(bank, "T1", "p1", at)
    expect first.status() == 201 and listed(town, "T1") == ["p1"]

    expect cancel(bank, "T1", "p1").status() == 204
    again = pay(bank, "T1", "p1", at)
    expect again.status() == 200 and again.body == first.body
    expect pay(bank, "T1", "p1", at, cents: 95).text_at("error") == "reference_taken"
    expect listed(town, "T1").is_empty()
  })
}

test "cancelled payments take no room on a page" {
  with_network(network => {
    _ = place(network.admin, "T1", network.anns)
    move_clock(1h)
    for i in 1..=7 {
      _ = pay(network.bank, "T1", "p{i}", "2027-03-01T09:1{i}:00Z")
    }

    for i in [1, 4, 6, 7] { _ = cancel(network.bank, "T1", "p{i}") }

    path = "{each("", "/shops/{network.anns}")}/terminals/T1/payments?limit=2"
    first = network.admin.get(path)
    expect column(first, "reference") == ["p5", "p3"]

    // The cursor still works once the payment that it stopped at is cancelled.
    _ = cancel(network.bank, "T1", "p3")
    last = network.admin.get("{path}&from={first.text_at("next")}")
    expect column(last, "reference") == ["p2"] and last.json_at("next") == "null"
  })
}

test "a payment that's cancelled before it's credited is on no statement, whoever cancelled it" {
  with_town(town => {
    correct_a_mistake(edit town)
    _ = town.pay_at("03-11T12:00:00", "T1", "p5", 200)
    town.go_to("04-01T12:00:00")
    expect cancel(town.admin, "T1", "p5").status() == 204
    expect amounts(town.issue(town.a, "2027-03")) == [1_350, 0, 1_350, 0]
    expect town.lines(town.a, "2027-03") == ["payment T2 p1 400", "payment T1 p2 950"]
  })
}
