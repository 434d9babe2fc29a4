fn month_of(timestamp: Str) -> Text {
  "{month_at(time.parse(timestamp) else panic("that's a time"))}"
}

test month_of {
  "2027-01-31T22:59:59Z" => "2027-01"
  "2027-01-31T23:00:00Z" => "2027-02"
  "2027-07-31T21:59:59Z" => "2027-07"
  "2027-07-31T22:00:00Z" => "2027-08"
}

test "a month starts at its first moment" {
  month = shift(YearMonth { year: 2027, month: 1 }, each(0..24))
  expect month_at(start_of(month)) == month
  expect month_at(start_of(month) - 1ms) == shift(month, -1)
}
