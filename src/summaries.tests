import json
import server/scenarios { day }
import ./review { ProbationMonths }
import ./scenes { new_shop, report, set_trade, with_network }

with scenarios

test "a shop is admitted on probation, and then by its share of eligible sales" {
  with_network(network => {
    (ann, shop) = (network.ann, network.anns)
    expect ann.get("/shops/{shop}").text_at("standing") == "pending"
    expect ann.get("/shops/{shop}").text_at("accepts") == "nothing"

    first = report(ann, shop, "2026-11", bread: 90, wine: 10)
    expect first.status() == 201 and first.text_at("standing") == "probation"
    expect report(ann, shop, "2026-12", bread: 90, wine: 10).text_at("accepts") == "eligible_items"
    expect report(ann, shop, "2027-01", bread: 90, wine: 10).text_at("accepts") == "everything"

    fair = report(ann, shop, "2027-02", bread: 0, wine: 1_000_000)
    expect fair.text_at("standing") == "eligible_only"
  })
}

test "a shop that sells mostly what no rule covers is refused" {
  with_network(network => {
    lines = `{"lines":[{"category":"bread","cents":49},{"category":"buns","cents":50},{"cents":1}]}`
    reply = network.ann.put("/shops/{network.anns}/summaries/2027-02", lines)
    expect reply.text_at("standing") == "refused" and reply.text_at("accepts") == "nothing"
  })
}

test "months are reported in turn, once they're over, and only once" {
  with_network(network => {
    (ann, shop) = (network.ann, network.anns)
    for month in ["0000-01", "2026-02"] {
      expect report(ann, shop, month).text_at("error") == "month_out_of_turn"
    }

    for month in ["2027-03", "9999-12"] {
      expect report(ann, shop, month).text_at("error") == "month_not_over"
    }

    expect report(ann, shop, "2026-03").status() == 201
    expect report(ann, shop, "2026-05").text_at("error") == "month_out_of_turn"
    expect report(ann, shop, "2026-03").status() == 200
    expect report(ann, shop, "2026-03", wine: 1).text_at("error") == "already_reported"
    expect report(ann, shop, "2026-04", wine: -1).status() == 400
    expect report(network.bo, shop, "2026-04").status() == 404
  })
}

test "acceptance lapses while a shop doesn't report, and returns when it does" {
  with_network(network => {
    (ann, shop) = (network.ann, network.anns)
    for month in ["2026-10", "2026-11", "2026-12"] { _ = report(ann, shop, month) }
    expect ann.get("/shops/{shop}").text_at("accepts") == "everything"
    expect ann.get("/shops/{shop}").text_at("lapses_at") == "2027-03-31T22:00:00.000Z"

    scenarios.move_clock(day * 31)
    later = scenes.log_in("ann")
    expect later.get("/shops/{shop}").text_at("accepts") == "nothing"
    expect report(later, shop, "2027-01").text_at("accepts") == "everything"
  })
}

test "an administrator's correction is reviewed, and the shop's history shows both decisions" {
  with_network(network => {
    (ann, shop) = (network.ann, network.anns)
    _ = report(ann, shop, "2027-02", bread: 1, wine: 10)
    scenarios.wait(1s)
    corrected = report(network.admin, shop, "2027-02", bread: 100, wine: 10)
    expect corrected.status() == 200 and corrected.text_at("standing") == "probation"

    history = ann.get("/shops/{shop}/history")
    expect history.int_at("items.size") == 2
    expect history.text_at("items.0.standing") == "refused"
    expect history.text_at("items.1.standing") == "probation"
  })
}

test "a review classifies old months under today's rules, and repeating it serves no probation" {
  with_network(network => {
    (admin, ann, shop) = (network.admin, network.ann, network.anns)
    _ = ann.put("/shops/{shop}/summaries/2027-02", `{"lines":[{"category":"Buns","cents":70}]}`)
    before = ann.get("/shops/{shop}/summaries/2027-02")
    expect before.json_at("lines") == `[{"category":"Buns","cents":70,"class":null}]`
    expect before.int_at("mix.unclassified_cents") == 70

    _ = admin.put("/categories/buns", `{"class":"eligible"}`)
    expect ann.get("/shops/{shop}/summaries").int_at("items.0.mix.eligible_cents") == 70
    expect ann.get("/shops/{shop}").text_at("standing") == "refused"
    for _ in 0..4 {
      expect admin.post("/shops/{shop}/review", "").text_at("standing") == "probation"
    }

    _ = admin.delete("/categories/buns")
    expect admin.post("/shops/{shop}/review", "").text_at("standing") == "ended"
  })
}

test "a shop is held to its own trade's thresholds" {
  with_network(network => {
    admin = network.admin
    _ = admin.put("/trades/bakery", `{"minimum_percent":96,"full_percent":99,"probation_months":2}`)
    shop = new_shop(admin, "bo", 3, "grocer")

    expect report(admin, network.bos, "2027-02", bread: 95, wine: 5).text_at("standing")
      == "refused"
    expect report(admin, shop, "2027-02", bread: 30, wine: 70).text_at("standing") == "probation"
  })
}

test "after an old month is corrected, the shop is still judged on its latest year" {
  with_network(network => {
    (ann, shop) = (network.ann, network.anns)
    first = YearMonth { year: 2026, month: 3 }
    for month in first.through(calendar.shift(first, 10)) { _ = report(ann, shop, "{month}") }

    corrected = report(network.admin, shop, "2026-03", bread: 0, wine: 100)
    expect corrected.text_at("latest_month") == "2027-01"
    expect corrected.text_at("accepts") == "everything"
    expect corrected.text_at("lapses_at") == "2027-04-30T22:00:00.000Z"

    // A larger correction shows that the old month does count.
    expect report(network.admin, shop, "2026-03", bread: 0, wine: 251).text_at("standing")
      == "eligible_only"
    expect report(ann, shop, "2027-02").status() == 201
  })
}

test "nothing but catching up revives a lapsed shop" {
  with_network(network => {
    shop = network.anns
    scenes.grant_full(network.ann, shop)
    scenarios.move_clock(day * 100)
    (admin, ann) = (scenes.log_in("root"), scenes.log_in("ann"))

    for (reply, standing) in [
      (admin.post("/shops/{shop}/review", ""), "full"),
      (report(ann, shop, "2027-01"), "full"),
      (report(admin, shop, "2027-01", wine: 100), "eligible_only"),
      (set_trade(admin, shop, "grocer"), "probation"),
    ] {
      expect reply.text_at("standing") == standing and reply.text_at("accepts") == "nothing"
      expect reply.text_at("lapses_at") == "2027-04-30T22:00:00.000Z"
    }

    // It's June, so February isn't enough.
    expect report(ann, shop, "2027-02").text_at("accepts") == "nothing"
    expect report(ann, shop, "2027-03").text_at("accepts") == "eligible_items"
  })
}

test "a shop that opens two months a year finishes its probation in its second season" {
  with_network(network => {
    scenarios.move_clock(day * 200)
    (ann, july) = (scenes.log_in("ann"), YearMonth { year: 2026, month: 7 })
    standings = july.through(calendar.shift(july, 12)).map(month => {
      bread = if month.month is 7 | 8 { 100 } else { 0 }
      report(ann, network.anns, "{month}", bread).text_at("standing")
    })

    expect standings[..12].all(it => it == "probation")
    expect standings[12] == "full"
  })
}

test "whichever months a shop opens in, its probation is that many months with sales" (
  is_open: [Bool; 11],
  probation: ProbationMonths,
) {
  set_time_limit(120s)
  with_network(network => {
    policy = json.object()
      .put("minimum_percent", 50)
      .put("full_percent", 80)
      .put("probation_months", probation)
    _ = network.admin.put("/trades/bakery", policy.finish())
    scenarios.move_clock(day * 366 * 11)

    // It always opens in March, and sells only bread.
    ann = scenes.log_in("ann")
    var month = YearMonth { year: 2026, month: 3 }, served = 0
    while served < probation {
      has_sales = month.month == 3 or is_open[(month.month + 8) % 12]
      if has_sales { served += 1 }
      reply = report(ann, network.anns, "{month}", bread: if has_sales { 100 } else { 0 })
      expect reply.text_at("standing") == if served < probation { "probation" } else { "full" }
      month = calendar.shift(month, 1)
    }
  })
}

// That's no refit. The second month here is the earliest that it may report, and so the one that
// it's judged from.
test "a new shop whose only month is corrected to no sales is ended" {
  with_network(network => {
    (shop, month) = (network.anns, each("2027-02", "2026-03"))
    expect report(network.ann, shop, month).text_at("standing") == "probation"
    corrected = network.admin.put("/shops/{shop}/summaries/{month}", `{"lines":[]}`)
    expect corrected.text_at("standing") == "ended"
  })
}
