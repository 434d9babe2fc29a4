import ./samples { sample_shop }

test "a status that's set after the clock has gone back still replaces the last one" {
  (start, lapses_at) = (Moment.epoch(), Moment.epoch() + 100h)
  var shop = sample_shop("ann")
  shop.set_status(start + 2h, Status { standing: :full, lapses_at })
  shop.set_status(start + 1h, Status { standing: :ended, lapses_at })
  expect shop.acceptance_at(start + 3h) == :nothing
}
