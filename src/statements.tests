// Issuing statements and reading them. adjustments.tests has what's reported after one.
import tasks
import server/scenarios { TestClient }
import ./scenes { amounts, cancel, column, log_in, pay, place, report, set_clock }
import ./town { utc, with_town }

with scenarios

test "a statement is issued once its month is over in Paris, and in turn" {
  with_town(town => {
    _ = town.pay_at("03-10T12:00:00", "T1", "p1", 1_000)
    town.go_to("03-31T21:59:50")
    for month in ["2027-03", "9999-12"] {
      refused = town.issue(town.a, month)
      expect refused.status() == 409 and refused.text_at("error") == "month_not_over"
    }

    expect amounts(town.issue(town.a, "0000-01")) == [0, 0, 0, 0]
    set_clock(utc("03-31T22:00:00"))
    march = town.issue(town.a, "2027-03")
    expect march.status() == 201 and amounts(march) == [1_000, 0, 1_000, 0]
    expect march.text_at("shop") == town.a and march.text_at("month") == "2027-03"
    expect march.text_at("name") == "ann's bakery" and march.text_at("siret") == "00000000000001"
    expect march.text_at("issued_at").starts_with("2027-03-31T22:00:00")

    skipped = town.issue(town.a, "2027-02")
    expect skipped.status() == 409 and skipped.text_at("error") == "month_out_of_turn"
    expect town.issue(town.a, "0000-01").status() == 200
    expect town.issue(town.b, "2027-02").status() == 201
    expect town.issue("nowhere", "2027-03").status() == 404

    // What's issued stays issued, even if the clock is set back into its month.
    set_clock(utc("03-31T21:00:00"))
    again = town.issue(town.a, "2027-03")
    expect again.status() == 200 and again.body == march.body
  })
}

test "a declined payment is never owed, however it's revised" {
  with_town(town => {
    expect town.pay_at("03-10T12:00:00", "T3", "p5", 500) == "no_shop"
    _ = place(town.admin, "T3", town.a, utc("03-02T00:00:00"))
    expect town.bank.get("/terminals/T3/payments").text_at("items.0.revised.verdict") == "approved"
    town.go_to("04-01T12:00:00")
    expect amounts(town.issue(town.a, "2027-03")) == [0, 0, 0, 0]
  })
}

test "a shop isn't owed what its terminal took while it was lent out" {
  with_town(town => {
    for day in [10, 11, 12, 13] { _ = town.pay_at("03-{day}T12:00:00", "T1", "p{day}", day) }
    _ = place(town.admin, "T1", town.b, utc("03-11T12:00:00"))
    _ = place(town.admin, "T1", town.a, utc("03-13T12:00:00"))
    town.go_to("04-01T12:00:00")
    expect amounts(town.issue(town.a, "2027-03")) == [10 + 13, 0, 10 + 13, 0]
    expect amounts(town.issue(town.b, "2027-03")) == [11 + 12, 0, 11 + 12, 0]
  })
}

test "a statement has the payments that were made up to the last moment of its month in Paris" {
  with_town(town => {
    expect town.pay_at("03-10T12:00:00", "T1", "p1", 1_000) == "approved"
    expect town.pay_at("03-31T21:59:59", "T2", "p1", 250) == "approved"
    expect town.issue(town.a, "2027-03").text_at("error") == "month_not_over"
    expect town.pay_at("03-31T22:00:00", "T1", "p2", 400) == "approved"

    town.go_to("04-01T12:00:00")
    march = town.issue(town.a, "2027-03")
    expect march.status() == 201 and amounts(march) == [1_250, 0, 1_250, 0]
    expect town.lines(town.a, "2027-03") == ["payment T1 p1 1000", "payment T2 p1 250"]
    expect column(town.get(town.a, "/2027-03/lines"), "at")
      == [utc("03-10T12:00:00.000"), utc("03-31T21:59:59.000")]
  })
}

test "a shop's statements are shown to its owner, and to no other owner or processor" {
  with_town(town => {
    _ = town.pay_at("03-10T12:00:00", "T1", "p1", 1_000)
    town.go_to("04-01T12:00:00")
    march = town.issue(town.a, "2027-03")

    (ann, bo, anns) = (log_in("ann"), log_in("bo"), "/shops/{town.a}/statements")
    expect ann.get("{anns}/2027-03").body == march.body
    expect ann.get("{anns}/2027-03/lines").body == town.get(town.a, "/2027-03/lines").body
    for path in [anns, "{anns}/2027-03", "{anns}/2027-03/lines"] {
      expect bo.get(path).status() == 404 and town.bank.get(path).status() == 404
    }
  })
}

test "only an administrator issues statements, or lists those of a month for the bank" {
  with_town(town => {
    town.go_to("05-01T12:00:00")
    march = town.issue(town.a, "2027-03")
    _ = town.issue(town.b, "2027-04")
    _ = town.issue(town.c, "2027-03")
    for caller in [log_in("ann"), town.bank] {
      expect caller.put("/shops/{town.a}/statements/2027-03", "").status() == 403
      expect caller.get("/statements/2027-03").status() == 403
    }

    transfers = town.admin.get("/statements/2027-03")
    expect column(transfers, "shop") == [town.a, town.c]
    expect transfers.json_at("items.0") == march.body
  })
}

test "a month that was skipped has no statement, and can't be given one" {
  with_town(town => {
    town.go_to("06-01T12:00:00")
    for month in ["2027-03", "2027-05"] { expect town.issue(town.b, month).status() == 201 }
    skipped = town.issue(town.b, "2027-04")
    expect skipped.status() == 409 and skipped.text_at("error") == "month_out_of_turn"
    for rest in ["", "/lines"] {
      expect log_in("bo").get("/shops/{town.b}/statements/2027-04{rest}").status() == 404
    }
  })
}

// Reads one field of a whole list, in pages of this size.
fn paged(client: TestClient, path: Str, field: Str, limit: Int = 1) -> List<Text> {
  var items = List<Text>(), from = ""
  loop {
    page = client.get("{path}?limit={limit}&from={from}")
    expect 1 <= page.int_at("items.size") <= limit
    items.append(column(page, field))
    if page.json_at("next") == "null" { return items }
    from = page.text_at("next")
  }
}

test "all three lists come in pages" {
  with_town(town => {
    town.go_to("03-10T12:00:00")
    for (serial, reference, micros) in [
      ("T1", "d", 2),
      ("T2", "a", 1),
      ("T1", "c", 1),
      ("T1", "b", 1),
    ] {
      _ = pay(town.bank, serial, reference, utc("03-10T11:00:00.00000{micros}"))
    }

    town.go_to("04-01T12:00:00")
    _ = town.issue(town.a, "2027-02")
    for shop in [town.c, town.a, town.b] { _ = town.issue(shop, "2027-03") }

    path = "/shops/{town.a}/statements"
    expect paged(town.admin, path, "month") == ["2027-03", "2027-02"]
    expect paged(town.admin, "{path}/2027-03/lines", "reference") == ["b", "c", "a", "d"]
    expect paged(town.admin, "/statements/2027-03", "shop") == [town.a, town.b, town.c]
    expect town.admin.get("/statements/2027-01").int_at("items.size") == 0
  })
}

test "a statement with one line more than a batch has them all" {
  set_time_limit(120s)
  with_town(town => {
    town.go_to("03-10T12:00:00")
    for n in 0..10_001 { _ = pay(town.bank, "T1", "p{n}", utc("03-10T11:00:00"), 100) }
    town.go_to("04-01T12:00:00")
    march = town.issue(town.a, "2027-03")
    expect march.status() == 201 and amounts(march) == [1_000_100, 0, 1_000_100, 0]
    lines = "/shops/{town.a}/statements/2027-03/lines"
    expect paged(town.admin, lines, "reference", limit: 200).size == 10_001
  })
}

test "a buyer is owed what it took once it was accepted, and a closed shop what it took before" {
  with_town(town => {
    _ = town.pay_at("03-10T12:00:00", "T4", "p1", 600)
    town.go_to("03-15T12:00:00")
    bought = scenes.sell_to(town.admin, town.c, "bo", 4)
    expect town.pay_at("03-20T12:00:00", "T4", "p2", 70) == "shop_not_accepted"
    town.go_to("04-01T12:00:00")
    expect report(town.admin, bought, "2027-03").text_at("standing") == "probation"
    town.go_to("04-20T12:00:00")
    for day in [10, 20] {
      _ = pay(town.admin, "T4", "p{day}", utc("04-{day}T12:00:00"), day, basket: [("bread", 99)])
    }

    town.go_to("05-01T12:00:00")
    expect town.admin.post("/shops/{bought}/closure", `{"at":"2027-04-20T12:00:00Z"}`).status()
      == 200
    for shop in [town.c, bought] { expect town.issue(shop, "2027-04").status() == 201 }
    expect town.lines(town.c, "2027-04") == ["payment T4 p1 600"]
    expect town.lines(bought, "2027-04") == ["payment T4 p10 10"]

    // Each sees only their own side of the sale.
    expect log_in("cy").get("/shops/{town.c}/statements/2027-04").status() == 200
    expect log_in("cy").get("/shops/{bought}/statements/2027-04").status() == 404
    expect log_in("bo").get("/shops/{town.c}/statements/2027-04").status() == 404
  })
}

test "statements that race each other and a late payment count each payment once" {
  with_town(town => {
    _ = town.pay_at("03-10T12:00:00", "T1", "p1", 1_000)
    town.go_to("05-01T12:00:00")
    statuses = simulate(only: [], () => tasks.map_index(4, i => match i {
      0 => pay(town.admin, "T1", "p2", utc("03-11T12:00:00"), 300).status()
      1 => town.issue(town.a, "2027-03").status()
      else => town.issue(town.a, "2027-04").status()
    }))

    expect statuses[0] == 201 and statuses[1] is 201 | 409 and statuses[2..].sorted() == [200, 201]
    town.go_to("06-01T12:00:00")
    _ = town.issue(town.a, "2027-05")
    issued = town.get(town.a, "")
    expect issued.int_at("items.size") == if statuses[1] == 201 { 3 } else { 2 }
    expect column(issued, "payable_cents").sum(it => it.to_int() else panic("a number")) == 1_300
  })
}

test "two shops' statements that are asked for at once are both issued" {
  with_town(town => {
    _ = town.pay_at("03-10T12:00:00", "T1", "p1", 400)
    _ = town.pay_at("03-10T13:00:00", "T4", "p1", 700)
    town.go_to("04-01T12:00:00")
    shops = [town.a, town.c]
    replies = simulate(only: [], () => tasks.map_index(2, i => town.issue(shops[i], "2027-03")))
    expect replies.map(it => (it.status(), it.int_at("payable_cents"))) == [(201, 400), (201, 700)]
  })
}

test "a payment whose cancellations race its retry and a statement is never paid for in the end" {
  with_town(town => {
    _ = town.pay_at("03-30T12:00:00", "T1", "p1", 9_500)
    town.go_to("04-01T12:00:00")
    statuses = simulate(only: [], () => tasks.map_index(4, i => match i {
      0 => town.issue(town.a, "2027-03").status()
      1 => pay(town.bank, "T1", "p1", utc("03-30T12:00:00"), 9_500).status()
      else => cancel(town.bank, "T1", "p1").status()
    }))

    expect statuses == [201, 200, 204, 204]
    paid = town.get(town.a, "/2027-03").int_at("payable_cents")
    expect paid is 0 | 9_500
    town.go_to("05-01T12:00:00")
    expect amounts(town.issue(town.a, "2027-04")) == [0, -paid, 0, paid]
  })
}

// This runs many times, each with a different crash, power loss, full disk or failed sync.
test "whatever fails, a statement that races a move is saved whole or not at all" {
  set_time_limit(120s)
  with_town(town => {
    for day in [10, 11] { _ = town.pay_at("03-{day}T12:00:00", "T1", "p{day}", day) }
    town.go_to("04-01T12:00:00")
    replies = simulate(() => tasks.map_index(2, i => {
      if i == 0 {
        town.issue(town.a, "2027-03")
      } else {
        place(town.admin, "T1", town.b, utc("03-11T00:00:00"))
      }
    }))

    retry = town.issue(town.a, "2027-03")
    if replies[0].end is :status(201) {
      expect retry.status() == 200 and retry.body == replies[0].body
    }

    if retry.int_at("payable_cents") == 10 {
      expect town.admin.get("/terminals/T1").text_at("shop") == town.b
      expect town.lines(town.a, "2027-03") == ["payment T1 p10 10"]
    } else {
      expect amounts(retry) == [21, 0, 21, 0]
      expect town.lines(town.a, "2027-03") == ["payment T1 p10 10", "payment T1 p11 11"]
    }
  })
}

// This runs many times too. Some of its faults come after the lines are saved, and before their
// statement is.
test "whatever fails, the lines of a statement that wasn't issued are never shown or counted" {
  set_time_limit(120s)
  is_march_skipped = each(false, true)
  with_town(town => {
    for day in [10, 11, 12] { _ = town.pay_at("03-{day}T12:00:00", "T1", "p{day}", day) }
    town.go_to("04-01T12:00:00")
    _ = simulate(() => town.issue(town.a, "2027-03"))

    // Only a restart settles whether a write that failed was saved.
    scenarios.start([])
    is_issued = town.get(town.a, "/2027-03").status() == 200
    expect town.get(town.a, "/2027-03/lines").status() == if is_issued { 200 } else { 404 }

    town.go_to("05-01T12:00:00")
    expect cancel(town.admin, "T1", "p10").status() == 204
    if not is_march_skipped { _ = town.issue(town.a, "2027-03") }
    expect town.issue(town.a, "2027-04").status() == 201

    left: List<Text> = ["payment T1 p11 11", "payment T1 p12 12"]
    if is_issued {
      expect town.lines(town.a, "2027-03") == ["payment T1 p10 10"] + left
      expect town.lines(town.a, "2027-04") == ["taken_back T1 p10 -10"]
    } else if is_march_skipped {
      expect town.lines(town.a, "2027-04") == left
    } else {
      expect town.lines(town.a, "2027-03") == left and town.lines(town.a, "2027-04").is_empty()
    }

    town.go_to("06-01T12:00:00")
    _ = town.issue(town.a, "2027-05")
    expect town.lines(town.a, "2027-05").is_empty()
  })
}
