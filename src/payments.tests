import tasks
import time
import server/scenarios { day, move_clock }
import ./scenes { column, grant_full, pay, place, report, set_clock, stop_clock, with_network }

with scenarios

const ten_past = "2027-03-01T09:10:00Z"
const half_past = "2027-03-01T09:30:00Z"

test "a terminal that leaves an accepted shop doesn't take its approval along" {
  with_network(network => {
    (admin, bank) = (network.admin, network.bank)
    grant_full(network.ann, network.anns)
    _ = place(admin, "T1", network.anns)
    move_clock(1h)
    _ = place(admin, "T1", network.bos, half_past)

    after = pay(bank, "T1", "p1", half_past)
    expect after.status() == 201 and after.text_at("decision.shop") == network.bos
    expect after.text_at("decision.verdict") == "shop_not_accepted"

    // This one was made just before the move, and reached the server after it.
    before = pay(bank, "T1", "p2", "2027-03-01T09:29:59.999999Z")
    expect before.text_at("decision.shop") == network.anns
    expect before.text_at("decision.verdict") == "approved"

    expect pay(admin, "T1", "p3", "2027-02-01T00:00:00Z").text_at("decision.verdict") == "no_shop"
    expect pay(bank, "T2", "p1", half_past).text_at("decision.verdict") == "no_shop"
  })
}

test "a moved terminal can use its old shop's approval for seven days, and no longer" {
  with_network(network => {
    grant_full(network.ann, network.anns)
    _ = place(network.admin, "T1", network.anns)
    set_clock("2027-03-02T12:00:00Z")
    _ = place(network.admin, "T1", network.bos)

    set_clock("2027-03-09T10:00:00Z")
    limit = stop_clock(network.admin) - 168h
    (exactly, just_over) = (time.format(limit), time.format(limit - each(1s, 1ms)))
    in_time = pay(network.bank, "T1", "p1", exactly)
    expect in_time.status() == 201 and in_time.text_at("decision.verdict") == "approved"
    expect in_time.text_at("decision.shop") == network.anns
    late = pay(network.bank, "T1", "p2", just_over)
    expect late.status() == 409 and late.text_at("error") == "too_late"
    expect column(network.bank.get("/terminals/T1/payments"), "reference") == ["p1"]
    expect column(network.ann.get("/shops/{network.anns}/terminals/T1/payments"), "reference")
      == ["p1"]

    // What's recorded is answered at any age, and an administrator can record the rest.
    set_clock("2027-09-01T10:00:00Z")
    (admin, bank) = (scenes.log_in("root"), scenes.log_in("bank"))
    again = pay(bank, "T1", "p1", exactly)
    expect again.status() == 200 and again.body == in_time.body
    other = pay(bank, "T1", "p1", exactly, cents: 1)
    expect other.status() == 409 and other.text_at("error") == "reference_taken"
    expect pay(bank, "T1", "p2", just_over).text_at("error") == "too_late"

    by_admin = pay(admin, "T1", "p2", just_over)
    expect by_admin.status() == 201 and by_admin.text_at("decision.verdict") == "approved"
    expect by_admin.text_at("decision.shop") == network.anns
    retry = pay(bank, "T1", "p2", just_over)
    expect retry.status() == 200 and retry.body == by_admin.body
  })
}

test "a payment is judged by what the shop could accept when it was made" {
  with_network(network => {
    _ = place(network.admin, "T1", network.anns)
    move_clock(20m)
    grant_full(network.ann, network.anns)
    move_clock(day * 100)

    admin = scenes.log_in("root")
    for i, (at, verdict) in [
      (ten_past, "shop_not_accepted"),
      (half_past, "approved"),
      ("2027-04-30T21:59:59Z", "approved"),
      ("2027-04-30T22:00:00Z", "shop_not_accepted"),  // It has lapsed.
    ] {
      expect pay(admin, "T1", "p{i}", at).text_at("decision.verdict") == verdict
    }
  })
}

test "a shop that's limited to eligible items can take only their price" {
  with_network(network => {
    _ = report(network.ann, network.anns, "2027-02")
    _ = place(network.admin, "T1", network.anns)
    move_clock(1h)

    basket: List<(Text, Int)> = [("bread", 300), ("wine", 900), ("buns", 50)]
    for (cents, verdict) in [(300, "approved"), (301, "over_eligible_amount")] {
      reply = pay(network.bank, "T1", "p{cents}", half_past, cents, basket)
      expect reply.text_at("decision.verdict") == verdict
    }

    no_basket = pay(network.bank, "T1", "p1", half_past)
    expect no_basket.text_at("decision.verdict") == "over_eligible_amount"
  })
}

test "a payment keeps its first answer, beside what a late move makes of it" {
  with_network(network => {
    grant_full(network.ann, network.anns)
    _ = place(network.admin, "T1", network.anns)
    move_clock(1h)
    expect pay(network.bank, "T1", "p1", half_past).json_at("revised") == "null"

    _ = place(network.admin, "T1", network.bos, ten_past)
    again = pay(network.bank, "T1", "p1", half_past)
    expect again.status() == 200 and again.text_at("decision.verdict") == "approved"
    expect again.text_at("revised.verdict") == "shop_not_accepted"
    expect again.text_at("revised.shop") == network.bos

    expect pay(network.bank, "T1", "p1", ten_past).text_at("error") == "reference_taken"
    expect pay(network.bank, "T1", "p1", half_past, cents: 1).text_at("error") == "reference_taken"
  })
}

test "a payment needs a processor, an amount and a time that has nearly come" {
  with_network(network => {
    (bank, soon) = (network.bank, "2027-03-01T09:04:00Z")
    expect pay(network.ann, "T1", "p1", soon).status() == 403
    expect pay(bank, "T1", "p1", soon, cents: 0).text_at("field") == "cents"
    expect pay(bank, "T1", "p1", ten_past).text_at("field") == "at"
    expect pay(bank, "T1", "p1", soon).status() == 201

    expect network.admin.put("/members/bank/role", `{"role":"owner"}`).status() == 204
    expect pay(bank, "T1", "p2", soon).status() == 403
  })
}

test "a payment may be dated five minutes ahead, and its reference is checked before its time" {
  with_network(network => {
    (bank, now) = (network.bank, stop_clock(network.admin))
    expect pay(bank, "T1", "p1", time.format(now + 5m)).status() == 201
    for sender in [bank, network.admin] {
      early = pay(sender, "T1", "p2", time.format(now + 5m + 1ms))
      expect early.status() == 400 and early.text_at("field") == "at"
    }

    for at in [now + 1h, now - day * 8] {
      taken = pay(bank, "T1", "p1", time.format(at))
      expect taken.status() == 409 and taken.text_at("error") == "reference_taken"
    }
  })
}

test "a payment that's sent twice at once is recorded once" {
  with_network(network => {
    statuses = simulate(only: [], () => {
      tasks.map_index(2, _ => pay(network.bank, "T1", "p1", "2027-03-01T09:00:00Z").status())
    })

    expect statuses.has(201) and statuses.has(200)
  })
}

test "each owner sees just the payments that were made while they had the terminal" {
  with_network(network => {
    (admin, ann, bo) = (network.admin, network.ann, network.bo)
    grant_full(ann, network.anns)
    _ = place(admin, "T1", network.anns)
    move_clock(1h)
    for minute in [10, 20, 30, 40, 50] {
      _ = pay(network.bank, "T1", "p{minute}", "2027-03-01T09:{minute}:00Z")
    }

    anns = "/shops/{network.anns}/terminals/T1/payments"
    bos = "/shops/{network.bos}/terminals/T1/payments"
    expect ann.get(anns).int_at("items.size") == 5
    expect bo.get(anns).status() == 404 and bo.get(bos).status() == 404

    // It turns out that Bo borrowed it for a while, and later bought Ann's shop.
    _ = place(admin, "T1", network.bos, "2027-03-01T09:20:00Z")
    _ = place(admin, "T1", network.anns, "2027-03-01T09:40:00Z")
    bought = scenes.sell_to(admin, network.anns, "bo", 3, "2027-03-01T09:50:00Z")

    expect column(ann.get(anns), "reference") == ["p40", "p10"]
    expect column(bo.get(bos), "reference") == ["p30", "p20"]
    expect column(bo.get("/shops/{bought}/terminals/T1/payments"), "reference") == ["p50"]
    expect bo.get(bos).text_at("items.0.answered") == "approved"
    expect bo.get(bos).text_at("items.0.verdict") == "shop_not_accepted"
    expect not bo.get(bos).contains(network.anns)

    revised = admin.get("/terminals/T1/payments?only_revised=true")
    expect column(revised, "reference") == ["p50", "p30", "p20"]
  })
}

test "a terminal's payments are listed by time, a page at a time" {
  with_network(network => {
    move_clock(1h)
    for (serial, reference, at) in [
      ("T1", "b", ten_past),
      ("T1", "a", half_past),
      ("T10", "c", ten_past),
    ] {
      _ = pay(network.bank, serial, reference, at)
    }

    path = "/terminals/T1/payments"
    first = network.bank.get("{path}?limit=1")
    expect column(first, "reference") == ["a"]
    expect column(network.bank.get("{path}?from={first.text_at("next")}"), "reference") == ["b"]
    expect column(network.bank.get("{path}?since={half_past}"), "reference") == ["a"]
    expect column(network.bank.get("{path}?until={half_past}"), "reference") == ["b"]
  })
}

test "the earliest and latest times are handled" {
  with_network(network => {
    (bank, first, last) = (network.bank, "0000-01-01T00:00:00Z", "9999-12-31T23:59:59Z")
    _ = place(network.admin, "T1", network.anns, first)
    expect pay(bank, "T1", "p1", first).text_at("error") == "too_late"
    expect pay(network.admin, "T1", "p1", first).text_at("decision.verdict") == "shop_not_accepted"
    expect pay(bank, "T1", "p2", last).status() == 400

    // In UTC this is before the year 0, and so an hour before the terminal came.
    expect pay(network.admin, "T1", "p3", "0000-01-01T00:00:00+01:00").text_at("decision.verdict")
      == "no_shop"

    expect column(bank.get("/terminals/T1/payments?since={first}&until={last}"), "reference")
      == ["p1"]
    expect column(bank.get("/terminals/T1/payments?since={last}&until={first}"), "reference")
      .is_empty()
  })
}

test "a reference with a slash, a negative line or a blank category is refused, even at a full shop" {
  with_network(network => {
    (bank, at) = (network.bank, "2027-03-01T09:04:00Z")
    grant_full(network.ann, network.anns)
    _ = place(network.admin, "T1", network.anns)
    expect pay(bank, "T1", "2027%2F001", at).status() == 400
    for (category, cents) in [("discount", -1), (" ", 1)] {
      expect pay(bank, "T1", "p1", at, basket: [(category, cents)]).status() == 400
    }

    expect bank.get("/terminals/T1/payments").int_at("items.size") == 0
  })
}

test "a review revises a payment that's dated ahead of the server's clock" {
  with_network(network => {
    grant_full(network.ann, network.anns)
    _ = place(network.admin, "T1", network.anns)
    early = pay(network.bank, "T1", "p1", "2027-03-01T09:04:00Z")
    expect early.text_at("decision.verdict") == "approved"

    _ = report(network.ann, network.anns, "2027-02", bread: 0, wine: 100)
    expect network.bank.get("/terminals/T1/payments").text_at("items.0.revised.verdict")
      == "over_eligible_amount"
  })
}
