// A shop that has no sales after its change of trade, as when it's shut for a refit.
import time { YearMonth }
import server/scenarios
import ./scenes { column, log_in, report, report_on_time, set_clock, set_trade, with_network }

with scenarios

// Ann's bakery reports November to February, a minute apart, and becomes a restaurant on 2 March.
fn with_full_bakery_turned_restaurant(scene: fn(Str)) {
  with_network(network => {
    for month in ["2026-11", "2026-12", "2027-01", "2027-02"] {
      scenarios.move_clock(1m)
      _ = report(network.ann, network.anns, month)
    }

    expect network.ann.get("/shops/{network.anns}").text_at("standing") == "full"
    set_clock("2027-03-02T12:00:00Z")
    expect set_trade(network.admin, network.anns, "restaurant").status() == 200
    scene(network.anns)
  })
}

test "a change of trade is in the shop's history, and only the next summary puts off its lapse" {
  with_full_bakery_turned_restaurant(shop => {
    _ = report_on_time(shop, 0, bread: 0)
    history = log_in("ann").get("/shops/{shop}/history")
    expect column(history, "standing")
      == ["probation", "probation", "full", "full", "probation", "probation"]
    expect column(history, "lapses_at")[3..]
      == ["2027-05-31T22:00:00.000Z", "2027-05-31T22:00:00.000Z", "2027-06-30T22:00:00.000Z"]
  })
}

test "a refit leaves a shop on probation, and serves none of it" {
  with_full_bakery_turned_restaurant(shop => {
    for n in 0..2 {
      shut = report_on_time(shop, n, bread: 0)
      expect shut.text_at("standing") == "probation" and shut.text_at("accepts") == "eligible_items"
    }

    for n, standing in ["probation", "probation", "full"] {
      expect report_on_time(shop, n + 2, bread: 100).text_at("standing") == standing
    }
  })
}

test "the twelfth month with no sales ends a refit" {
  with_full_bakery_turned_restaurant(shop => {
    for n in 0..11 {
      expect report_on_time(shop, n, bread: 0).text_at("standing") == "probation"
    }

    expect report_on_time(shop, 11, bread: 0).text_at("standing") == "ended"
  })
}

test "another change of trade starts a refit's twelve months again" {
  with_full_bakery_turned_restaurant(shop => {
    for n in 0..16 {
      // Month 5 is August 2027.
      if n == 5 {
        set_clock("2027-08-15T12:00:00Z")
        expect set_trade(log_in("root"), shop, "grocer").status() == 200
      }

      expect report_on_time(shop, n, bread: 0).text_at("standing") == "probation"
    }

    expect report_on_time(shop, 16, bread: 0).text_at("standing") == "ended"
  })
}

test "a shop that reopens below the minimum is ended" {
  with_full_bakery_turned_restaurant(shop => {
    _ = report_on_time(shop, 0, bread: 0)
    expect report_on_time(shop, 1, bread: 40, wine: 60).text_at("standing") == "ended"
  })
}

// The second of these is the earliest month that it may report, and so the one it's judged from.
test "a new shop whose only month is corrected to no sales is ended" {
  with_network(network => {
    (shop, month) = (network.anns, each("2027-02", "2026-03"))
    expect report(network.ann, shop, month).text_at("standing") == "probation"
    corrected = network.admin.put("/shops/{shop}/summaries/{month}", `{"lines":[]}`)
    expect corrected.text_at("standing") == "ended"
  })
}

// For each standing, the percentages of bread that earn it a bakery, in the months from November.
const bakeries: List<(Text, List<Int>)> = [
  ("pending", []),
  ("refused", [10]),
  ("probation", [100]),
  ("eligible_only", [60, 60, 60]),
  ("full", [100, 100, 100, 100]),
  ("ended", [50, 0]),
]

test "a refit keeps an accepted shop on probation for eleven months, and wins no shop more" {
  set_time_limit(120s)
  ((before, shares), shut) = (each(bakeries), each(1, 11, 13))
  with_network(network => {
    (ann, shop) = (network.ann, network.anns)
    months = YearMonth { year: 2026, month: 11 }.through(YearMonth { year: 2027, month: 2 })
    for n, bread in shares {
      _ = report(ann, shop, "{months[n]}", bread, wine: 100 - bread)
    }

    expect ann.get("/shops/{shop}").text_at("standing") == before
    was_accepted = before is "probation" | "eligible_only" | "full"
    set_clock("2027-03-02T12:00:00Z")
    expect set_trade(network.admin, network.anns, "restaurant").status() == 200

    // The bakery's last months are only reported now. A pending shop has never been a bakery.
    if before != "pending" {
      for month in months[shares.size..] { _ = report(ann, shop, "{month}") }
    }

    for n in 0..shut {
      reply = report_on_time(shop, n, bread: 0)
      if was_accepted and n < 11 {
        expect reply.text_at("standing") == "probation"
        expect reply.text_at("accepts") == "eligible_items"
      } else {
        expect reply.text_at("standing")
          == if before is "pending" | "refused" { "refused" } else { "ended" }
        expect reply.text_at("accepts") == "nothing"
      }
    }

    for n, standing in ["probation", "probation", "full"] {
      expect report_on_time(shop, shut + n, bread: 100).text_at("standing") == standing
    }
  })
}

test "after corrections, a refit is waited for only if the change of trade's probation still runs" {
  with_full_bakery_turned_restaurant(shop => {
    was_ended = each(false, true)
    _ = report_on_time(shop, 0, bread: 0)
    first = report_on_time(shop, 1, bread: 40, wine: if was_ended { 60 } else { 0 })
    expect first.text_at("standing") == if was_ended { "ended" } else { "probation" }

    admin = log_in("root")
    expect report(admin, shop, "2027-04").text_at("standing") == "probation"
    expect report(admin, shop, "2027-04", bread: 0).text_at("standing")
      == if was_ended { "ended" } else { "probation" }
  })
}
