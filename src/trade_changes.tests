// Which months a shop is judged on, once its trade has been set.
import time { YearMonth }
import server/scenarios
import ./scenes { log_in, new_shop, report, report_on_time, set_clock, set_trade, with_network }
import ./assessment { reassess }
import ./calendar
import ./review { Standing }
import ./sales { Cents, Line }
import ./samples { sample_shop }
import ./shop { Shop, Status }
import ./state { State, Summary }

with scenarios

test "a new shop whose trade is corrected still brings its past year" {
  with_network(network => {
    (ann, shop) = (network.ann, new_shop(network.admin, "ann", 4, "grocer"))
    set_clock("2027-03-02T12:00:00Z")
    expect set_trade(log_in("root"), shop, "bakery").text_at("trade") == "bakery"
    too_old = report(ann, shop, "2026-02")
    expect too_old.status() == 409 and too_old.text_at("error") == "month_out_of_turn"
    for (month, standing) in [
      ("2026-03", "probation"),
      ("2026-04", "probation"),
      ("2026-05", "full"),
    ] {
      reply = report(ann, shop, month, bread: 850, wine: 150)
      expect reply.status() == 201 and reply.text_at("standing") == standing
    }
  })
}

test "a buyer whose trade is corrected still reports from the month of the sale" {
  with_network(network => {
    sold = new_shop(network.admin, "ann", 4, "grocer")
    set_clock("2027-03-10T12:00:00Z")
    shop = scenes.sell_to(network.admin, sold, "bo", 3)
    set_clock("2027-04-02T12:00:00Z")
    expect set_trade(log_in("root"), shop, "bakery").text_at("trade") == "bakery"

    bo = log_in("bo")
    too_old = report(bo, shop, "2027-02")
    expect too_old.status() == 409 and too_old.text_at("error") == "month_out_of_turn"
    march = report(bo, shop, "2027-03", bread: 850, wine: 150)
    expect march.status() == 201 and march.text_at("standing") == "probation"
  })
}

// An established grocer with a share of 35% becomes a bakery on 30 March, and then reports March.
fn with_grocer_turned_bakery(scene: fn(Str)) {
  with_network(network => {
    shop = new_shop(network.admin, "ann", 4, "grocer")
    for month in ["2026-11", "2026-12", "2027-01", "2027-02"] {
      _ = report(network.ann, shop, month, bread: 350, wine: 650)
    }

    expect network.ann.get("/shops/{shop}").text_at("standing") == "eligible_only"
    set_clock("2027-03-30T12:00:00Z")
    expect set_trade(log_in("root"), shop, "bakery").text_at("standing") == "probation"

    march = report_on_time(shop, 0, bread: 350, wine: 650)
    expect march.status() == 201 and march.text_at("standing") == "probation"
    expect march.text_at("lapses_at") == "2027-06-30T22:00:00.000Z"
    scene(shop)
  })
}

test "the month of a change neither ends a shop nor counts toward its probation" {
  with_grocer_turned_bakery(shop => {
    for n in 1..=2 {
      expect report_on_time(shop, n, bread: 0).text_at("standing") == "probation"
    }

    for n, standing in ["probation", "probation", "full"] {
      expect report_on_time(shop, 3 + n, bread: 900, wine: 100).text_at("standing") == standing
    }
  })
}

test "the month of a change is the first of a refit's twelve, even if it had sales" {
  with_grocer_turned_bakery(shop => {
    for n in 1..11 {
      expect report_on_time(shop, n, bread: 0).text_at("standing") == "probation"
    }

    expect report_on_time(shop, 11, bread: 0).text_at("standing") == "ended"
  })
}

test "the month after a change is held to the new trade's minimum" {
  with_grocer_turned_bakery(shop => {
    expect report_on_time(shop, 1, bread: 350, wine: 650).text_at("standing") == "ended"
  })
}

test "a change of trade under a clock that was set back brings back no month that was left out" {
  with_grocer_turned_bakery(shop => {
    set_clock("2027-01-15T12:00:00Z")
    expect set_trade(log_in("root"), shop, "restaurant").text_at("standing") == "probation"
    expect log_in("root").post("/shops/{shop}/review", "").text_at("standing") == "probation"
  })
}

// A month's bread and wine.
type Sold = (u8, u8)

// The scene starts 733 hours before April does in Paris.
type HourOfMarch = Int where 0 <= it < 733

test "whatever the day and the standing, sales up to a change's month make no difference after it" (
  earlier: [Sold; 3],
  hour: HourOfMarch,
  last: [Sold; 2],
  later: [Sold; 4],
) {
  set_time_limit(120s)
  with_network(network => {
    (shops, november) = ([network.anns, network.bos], YearMonth { year: 2026, month: 11 })
    for shop in shops {
      for n, (bread, wine) in earlier {
        _ = report(network.admin, shop, "{calendar.shift(november, n)}", bread, wine)
      }
    }

    scenarios.move_clock(1h * hour)
    for shop in shops { _ = set_trade(log_in("root"), shop, "restaurant") }
    set_clock("2027-08-01T12:00:00Z")
    admin = log_in("root")

    // Bo's shop is shut in February and March, and is otherwise like Ann's.
    for n, sold in last[..] + later[..] {
      month = "{calendar.shift(november, 3 + n)}"
      shut = if n < last.size { (0, 0) } else { sold }
      anns = report(admin, network.anns, month, sold.0, sold.1)
      bos = report(admin, network.bos, month, shut.0, shut.1)
      expect anns.status() == 201 and anns.text_at("standing") == bos.text_at("standing")
    }
  })
}

test "a buyer is judged from the month of the sale, even if the seller changed trade in it" {
  with_network(network => {
    scenes.grant_full(network.ann, network.anns)
    _ = report(network.ann, network.anns, "2027-02")
    set_clock("2027-03-05T12:00:00Z")
    _ = set_trade(log_in("root"), network.anns, "restaurant")
    set_clock("2027-03-10T12:00:00Z")
    bought = scenes.sell_to(network.admin, network.anns, "ann", 3)

    shown = network.ann.get("/shops/{bought}")
    expect shown.text_at("standing") == "pending" and shown.text_at("trade") == "restaurant"
    for n, standing in ["probation", "probation", "full"] {
      expect report_on_time(bought, n, bread: 100).text_at("standing") == standing
    }
  })
}

const march_2027 = YearMonth { year: 2027, month: 3 }

// Saves a shop's next month and reviews it, as its route does, without a server.
fn save_month(edit state: State, month: YearMonth, bread: Cents, now: Moment) -> Standing {
  _ = state.shops.update("ann's", it => it.latest_month = month)
  state.summaries.put(("ann's", month), Summary {
    lines: [Line { category: "bread", cents: bread }],
  })

  reassess(edit state, "ann's", now).standing()
}

// The standings of a `full` bakery that reports these months from March on, after an earlier
// release saved its change of trade on 2 March. That release had it judged from March itself.
fn standings_after_old_change(breads: [Cents]) -> List<Standing> {
  (opened_at, november) = (calendar.start_of(march_2027), calendar.shift(march_2027, -4))
  var state = State {}
  state.categories.put("bread", :eligible)
  state.shops.put("ann's", Shop { ..sample_shop("ann"), opened_at, judged_from: november })
  for n in 0..4 {
    _ = save_month(edit state, calendar.shift(november, n), 100, opened_at + 1m * n)
  }

  var shop = Shop { ..state.known_shop("ann's"), trade: :restaurant, judged_from: march_2027 }
  expect shop.standing() == :full
  lapses_at = shop.lapses_at() else panic("it has reported")
  shop.set_status(opened_at + 36h, Status { standing: :probation(march_2027), lapses_at })
  state.shops.put("ann's", shop)

  List.filled_by(breads.size, n => {
    month = calendar.shift(march_2027, n)
    save_month(edit state, month, breads[n], calendar.end_of(month) + 12h)
  })
}

test "after a change of trade that an earlier release saved, its own month counts" {
  expect standings_after_old_change([100, 100, 100])
    == [:probation(march_2027), :probation(march_2027), :full]
}

test "after a change of trade that an earlier release saved, the twelfth month ends a refit" {
  expect standings_after_old_change(List.filled(12, Cents(0)))
    == List.filled(11, Standing.probation(march_2027)) + [:ended]
}
