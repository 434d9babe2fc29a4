// Setting a shop's trade: as a correction, as a change that's judged afresh, and with a refit.
import time { YearMonth }
import server/scenarios { day, move_clock }
import ./assessment { reassess }
import ./calendar
import ./review { Standing }
import ./sales { Cents, Line }
import ./samples { sample_shop }
import ./scenes {
  column, grant_full, log_in, new_shop, report, report_on_time, set_clock, set_trade, with_network,
}
import ./shop { Shop, Status }
import ./state { State, Summary }

with scenarios

// Corrections, before a shop has reported.

test "a new shop whose trade is corrected still brings its past year" {
  with_network(network => {
    (ann, shop) = (network.ann, new_shop(network.admin, "ann", 4, "grocer"))
    set_clock("2027-03-02T12:00:00Z")
    expect set_trade(log_in("root"), shop, "bakery").text_at("trade") == "bakery"
    too_old = report(ann, shop, "2026-02")
    expect too_old.status() == 409 and too_old.text_at("error") == "month_out_of_turn"
    for (month, standing) in [
      ("2026-03", "probation"),
      ("2026-04", "probation"),
      ("2026-05", "full"),
    ] {
      reply = report(ann, shop, month, bread: 850, wine: 150)
      expect reply.status() == 201 and reply.text_at("standing") == standing
    }
  })
}

test "a buyer whose trade is corrected still reports from the month of the sale" {
  with_network(network => {
    sold = new_shop(network.admin, "ann", 4, "grocer")
    set_clock("2027-03-10T12:00:00Z")
    shop = scenes.sell_to(network.admin, sold, "bo", 3)
    set_clock("2027-04-02T12:00:00Z")
    expect set_trade(log_in("root"), shop, "bakery").text_at("trade") == "bakery"

    bo = log_in("bo")
    too_old = report(bo, shop, "2027-02")
    expect too_old.status() == 409 and too_old.text_at("error") == "month_out_of_turn"
    march = report(bo, shop, "2027-03", bread: 850, wine: 150)
    expect march.status() == 201 and march.text_at("standing") == "probation"
  })
}

// Changes, and the months that they leave out.

test "a shop that changes its trade is judged afresh, on its new sales alone" {
  with_network(network => {
    (admin, shop) = (network.admin, network.anns)
    grant_full(network.ann, shop)
    expect set_trade(admin, shop, "bakery").text_at("standing") == "full"
    changed = set_trade(admin, shop, "grocer")
    expect changed.text_at("standing") == "probation" and changed.text_at("trade") == "grocer"

    move_clock(day * 92)
    ann = log_in("ann")
    for month in ["2027-02", "2027-03"] {
      expect report(ann, shop, month, bread: 1_000_000).text_at("standing") == "probation"
    }

    expect report(ann, shop, "2027-04", bread: 30, wine: 70).text_at("standing") == "probation"
    expect report(ann, shop, "2027-05", bread: 0, wine: 1).text_at("standing") == "ended"
  })
}

test "a change of trade admits no shop that wasn't accepted" {
  with_network(network => {
    _ = report(network.ann, network.anns, "2027-02", bread: 40, wine: 60)
    for shop in [network.anns, network.bos] {
      _ = set_trade(network.admin, shop, "grocer")
      expect network.admin.post("/shops/{shop}/review", "").text_at("accepts") == "nothing"
    }
  })
}

// An established grocer with a share of 35% becomes a bakery on 30 March, and then reports March.
fn with_grocer_turned_bakery(scene: fn(Str)) {
  with_network(network => {
    shop = new_shop(network.admin, "ann", 4, "grocer")
    for month in ["2026-11", "2026-12", "2027-01", "2027-02"] {
      _ = report(network.ann, shop, month, bread: 350, wine: 650)
    }

    expect network.ann.get("/shops/{shop}").text_at("standing") == "eligible_only"
    set_clock("2027-03-30T12:00:00Z")
    expect set_trade(log_in("root"), shop, "bakery").text_at("standing") == "probation"

    march = report_on_time(shop, 0, bread: 350, wine: 650)
    expect march.status() == 201 and march.text_at("standing") == "probation"
    expect march.text_at("lapses_at") == "2027-06-30T22:00:00.000Z"
    scene(shop)
  })
}

test "the month of a change neither ends a shop nor counts toward its probation" {
  with_grocer_turned_bakery(shop => {
    for n in 1..=2 {
      expect report_on_time(shop, n, bread: 0).text_at("standing") == "probation"
    }

    for n, standing in ["probation", "probation", "full"] {
      expect report_on_time(shop, 3 + n, bread: 900, wine: 100).text_at("standing") == standing
    }
  })
}

test "the month after a change is held to the new trade's minimum" {
  with_grocer_turned_bakery(shop => {
    expect report_on_time(shop, 1, bread: 350, wine: 650).text_at("standing") == "ended"
  })
}

test "a change of trade under a clock that was set back brings back no month that was left out" {
  with_grocer_turned_bakery(shop => {
    set_clock("2027-01-15T12:00:00Z")
    expect set_trade(log_in("root"), shop, "restaurant").text_at("standing") == "probation"
    expect log_in("root").post("/shops/{shop}/review", "").text_at("standing") == "probation"
  })
}

test "the sales of a former trade can't excuse a month" {
  with_network(network => {
    shop = network.anns
    _ = report(network.ann, shop, "2026-08", bread: 1_000_000)
    _ = set_trade(network.admin, shop, "restaurant")

    move_clock(day * 200)
    (ann, september) = (log_in("ann"), YearMonth { year: 2026, month: 9 })
    for month in september.through(calendar.shift(september, 9)) {
      _ = report(ann, shop, "{month}")
    }

    expect report(ann, shop, "2027-07", wine: 10_000).text_at("standing") == "eligible_only"

    // As a bakery, it had an August that would have made up for July.
    expect report(ann, shop, "2027-08", wine: 10_000).text_at("standing") == "ended"
  })
}

test "a buyer is judged from the month of the sale, even if the seller changed trade in it" {
  with_network(network => {
    grant_full(network.ann, network.anns)
    _ = report(network.ann, network.anns, "2027-02")
    set_clock("2027-03-05T12:00:00Z")
    _ = set_trade(log_in("root"), network.anns, "restaurant")
    set_clock("2027-03-10T12:00:00Z")
    bought = scenes.sell_to(network.admin, network.anns, "ann", 3)

    shown = network.ann.get("/shops/{bought}")
    expect shown.text_at("standing") == "pending" and shown.text_at("trade") == "restaurant"
    for n, standing in ["probation", "probation", "full"] {
      expect report_on_time(bought, n, bread: 100).text_at("standing") == standing
    }
  })
}

// A month's bread and wine.
type Sold = (u8, u8)

// The scene starts 733 hours before April does in Paris.
type HourOfMarch = Int where 0 <= it < 733

test "whatever the day and the standing, sales up to a change's month make no difference after it" (
  earlier: [Sold; 3],
  hour: HourOfMarch,
  last: [Sold; 2],
  later: [Sold; 4],
) {
  set_time_limit(120s)
  with_network(network => {
    (shops, november) = ([network.anns, network.bos], YearMonth { year: 2026, month: 11 })
    for shop in shops {
      for n, (bread, wine) in earlier {
        _ = report(network.admin, shop, "{calendar.shift(november, n)}", bread, wine)
      }
    }

    move_clock(1h * hour)
    for shop in shops { _ = set_trade(log_in("root"), shop, "restaurant") }
    set_clock("2027-08-01T12:00:00Z")
    admin = log_in("root")

    // Bo's shop is shut in February and March, and is otherwise like Ann's.
    for n, sold in last[..] + later[..] {
      month = "{calendar.shift(november, 3 + n)}"
      shut = if n < last.size { (0, 0) } else { sold }
      anns = report(admin, network.anns, month, sold.0, sold.1)
      bos = report(admin, network.bos, month, shut.0, shut.1)
      expect anns.status() == 201 and anns.text_at("standing") == bos.text_at("standing")
    }
  })
}

// Refits, when a shop has no sales after its change.

// Ann's bakery reports November to February, a minute apart, and becomes a restaurant on 2 March.
fn with_full_bakery_turned_restaurant(scene: fn(Str)) {
  with_network(network => {
    for month in ["2026-11", "2026-12", "2027-01", "2027-02"] {
      move_clock(1m)
      _ = report(network.ann, network.anns, month)
    }

    expect network.ann.get("/shops/{network.anns}").text_at("standing") == "full"
    set_clock("2027-03-02T12:00:00Z")
    expect set_trade(network.admin, network.anns, "restaurant").status() == 200
    scene(network.anns)
  })
}

test "a change of trade is in the shop's history, and only the next summary puts off its lapse" {
  with_full_bakery_turned_restaurant(shop => {
    _ = report_on_time(shop, 0, bread: 0)
    history = log_in("ann").get("/shops/{shop}/history")
    expect column(history, "standing")
      == ["probation", "probation", "full", "full", "probation", "probation"]
    expect column(history, "lapses_at")[3..]
      == ["2027-05-31T22:00:00.000Z", "2027-05-31T22:00:00.000Z", "2027-06-30T22:00:00.000Z"]
  })
}

test "a refit leaves a shop on probation, and serves none of it" {
  with_full_bakery_turned_restaurant(shop => {
    for n in 0..2 {
      shut = report_on_time(shop, n, bread: 0)
      expect shut.text_at("standing") == "probation" and shut.text_at("accepts") == "eligible_items"
    }

    for n, standing in ["probation", "probation", "full"] {
      expect report_on_time(shop, n + 2, bread: 100).text_at("standing") == standing
    }
  })
}

test "the twelfth month with no sales ends a refit" {
  with_full_bakery_turned_restaurant(shop => {
    for n in 0..11 {
      expect report_on_time(shop, n, bread: 0).text_at("standing") == "probation"
    }

    expect report_on_time(shop, 11, bread: 0).text_at("standing") == "ended"
  })
}

test "the month of a change is the first of a refit's twelve, even if it had sales" {
  with_grocer_turned_bakery(shop => {
    for n in 1..11 {
      expect report_on_time(shop, n, bread: 0).text_at("standing") == "probation"
    }

    expect report_on_time(shop, 11, bread: 0).text_at("standing") == "ended"
  })
}

test "another change of trade starts a refit's twelve months again" {
  with_full_bakery_turned_restaurant(shop => {
    for n in 0..16 {
      // Month 5 is August 2027.
      if n == 5 {
        set_clock("2027-08-15T12:00:00Z")
        expect set_trade(log_in("root"), shop, "grocer").status() == 200
      }

      expect report_on_time(shop, n, bread: 0).text_at("standing") == "probation"
    }

    expect report_on_time(shop, 16, bread: 0).text_at("standing") == "ended"
  })
}

test "a shop that reopens below the minimum is ended" {
  with_full_bakery_turned_restaurant(shop => {
    _ = report_on_time(shop, 0, bread: 0)
    expect report_on_time(shop, 1, bread: 40, wine: 60).text_at("standing") == "ended"
  })
}

// For each standing, the percentages of bread that earn it a bakery, in the months from November.
const bakeries: List<(Text, List<Int>)> = [
  ("pending", []),
  ("refused", [10]),
  ("probation", [100]),
  ("eligible_only", [60, 60, 60]),
  ("full", [100, 100, 100, 100]),
  ("ended", [50, 0]),
]

test "a refit keeps an accepted shop on probation for eleven months, and wins no shop more" {
  set_time_limit(120s)
  ((before, shares), shut) = (each(bakeries), each(1, 11, 13))
  with_network(network => {
    (ann, shop) = (network.ann, network.anns)
    months = YearMonth { year: 2026, month: 11 }.through(YearMonth { year: 2027, month: 2 })
    for n, bread in shares {
      _ = report(ann, shop, "{months[n]}", bread, wine: 100 - bread)
    }

    expect ann.get("/shops/{shop}").text_at("standing") == before
    was_accepted = before is "probation" | "eligible_only" | "full"
    set_clock("2027-03-02T12:00:00Z")
    expect set_trade(network.admin, network.anns, "restaurant").status() == 200

    // The bakery's last months are only reported now. A pending shop has never been a bakery.
    if before != "pending" {
      for month in months[shares.size..] { _ = report(ann, shop, "{month}") }
    }

    for n in 0..shut {
      reply = report_on_time(shop, n, bread: 0)
      if was_accepted and n < 11 {
        expect reply.text_at("standing") == "probation"
        expect reply.text_at("accepts") == "eligible_items"
      } else {
        expect reply.text_at("standing")
          == if before is "pending" | "refused" { "refused" } else { "ended" }
        expect reply.text_at("accepts") == "nothing"
      }
    }

    for n, standing in ["probation", "probation", "full"] {
      expect report_on_time(shop, shut + n, bread: 100).text_at("standing") == standing
    }
  })
}

test "after corrections, a refit is waited for only if the change of trade's probation still runs" {
  with_full_bakery_turned_restaurant(shop => {
    was_ended = each(false, true)
    _ = report_on_time(shop, 0, bread: 0)
    first = report_on_time(shop, 1, bread: 40, wine: if was_ended { 60 } else { 0 })
    expect first.text_at("standing") == if was_ended { "ended" } else { "probation" }

    admin = log_in("root")
    expect report(admin, shop, "2027-04").text_at("standing") == "probation"
    expect report(admin, shop, "2027-04", bread: 0).text_at("standing")
      == if was_ended { "ended" } else { "probation" }
  })
}

// Changes that an earlier release saved.

const march_2027 = YearMonth { year: 2027, month: 3 }

// Saves a shop's next month and reviews it, as its route does, without a server.
fn save_month(edit state: State, month: YearMonth, bread: Cents, now: Moment) -> Standing {
  _ = state.shops.update("ann's", it => it.latest_month = month)
  state.summaries.put(("ann's", month), Summary {
    lines: [Line { category: "bread", cents: bread }],
  })

  reassess(edit state, "ann's", now).standing()
}

// The standings of a `full` bakery that reports these months from March on, after an earlier
// release saved its change of trade on 2 March. That release had it judged from March itself.
fn standings_after_old_change(breads: [Cents]) -> List<Standing> {
  (opened_at, november) = (calendar.start_of(march_2027), calendar.shift(march_2027, -4))
  var state = State {}
  state.categories.put("bread", :eligible)
  state.shops.put("ann's", Shop { ..sample_shop("ann"), opened_at, judged_from: november })
  for n in 0..4 {
    _ = save_month(edit state, calendar.shift(november, n), 100, opened_at + 1m * n)
  }

  var shop = Shop { ..state.known_shop("ann's"), trade: :restaurant, judged_from: march_2027 }
  expect shop.standing() == :full
  lapses_at = shop.lapses_at() else panic("it has reported")
  shop.set_status(opened_at + 36h, Status { standing: :probation(march_2027), lapses_at })
  state.shops.put("ann's", shop)

  List.filled_by(breads.size, n => {
    month = calendar.shift(march_2027, n)
    save_month(edit state, month, breads[n], calendar.end_of(month) + 12h)
  })
}

test "after a change of trade that an earlier release saved, its own month counts" {
  expect standings_after_old_change([100, 100, 100])
    == [:probation(march_2027), :probation(march_2027), :full]
}

test "after a change of trade that an earlier release saved, the twelfth month ends a refit" {
  expect standings_after_old_change(List.filled(12, Cents(0)))
    == List.filled(11, Standing.probation(march_2027)) + [:ended]
}
