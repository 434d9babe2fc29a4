fn sample_shop() -> Shop {
  Shop {
    owner_id: "ann",
    name: "Au Bon Pain",
    siret: "73282932000074",
    trade: :bakery,
    opened_at: Moment.epoch(),
    judged_from: YearMonth { year: 1970, month: 1 },
  }
}

test "a status that's set after the clock has gone back still replaces the last one" {
  (start, lapses_at) = (Moment.epoch(), Moment.epoch() + 100h)
  var shop = sample_shop()
  shop.set_status(start + 2h, Status { standing: :full, lapses_at })
  shop.set_status(start + 1h, Status { standing: :ended, lapses_at })
  expect shop.acceptance_at(start + 3h) == :nothing
}
