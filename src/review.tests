const sample_policy = Policy { minimum_percent: 50, full_percent: 80, probation_months: 3 }

// A month's eligible sales and its other sales.
type Sold = (Int, Int)

fn mix(sold: Sold) -> Mix {
  Mix { eligible_cents: sold.0, unclassified_cents: 0, total_cents: sold.0 + sold.1 }
}

// `served_since` counts the months with sales from a given one on.
fn stage_of(
  standing: Standing,
  is_for_new_trade: Bool,
  served_since: fn(YearMonth) -> Int,
) -> Stage {
  :probation(began) = standing else return :off_probation(standing)
  Stage.on_probation(Probation { began, is_for_new_trade, months_served: served_since(began) })
}

// Reviews a new shop after each of these months, and returns its standings.
fn standings(history: [Sold]) -> List<Standing> {
  var year = List<Month>(), standing = Standing.pending, all = List<Standing>()
  for at, sold in history {
    year_before = if year.size == 12 { some(year.remove(0).mix) } else { none }
    year.push(Month { month: nth_month(at), mix: mix(sold), year_before })
    stage = stage_of(standing, false, began => {
      history[nth_month(0).months_until(began)..=at].count(it => it != (0, 0))
    })

    standing = next_standing(stage, year, sample_policy)
    all.push(standing)
  }

  all
}

fn nth_month(n: Int) -> YearMonth {
  YearMonth { year: 2020, month: 1 }.plus_months(n) else panic("that's a month")
}

fn outcome(history: [Sold]) -> Standing { standings(history).last() else :pending }

fn months_of(count: Size, sold: Sold) -> List<Sold> { List.filled(count, sold) }

test outcome {
  [(0, 0)]                                        => :refused
  [(4_999, 5_001)]                                => :refused
  [(50, 50)]                                      => :probation(nth_month(0))
  months_of(2, (100, 0))                          => :probation(nth_month(0))
  months_of(3, (50, 50))                          => :eligible_only
  months_of(3, (7_999, 2_001))                    => :eligible_only
  months_of(3, (80, 20))                          => :full
  [(100, 0), (0, 0), (100, 0)]                    => :probation(nth_month(0))
  [(100, 0), (0, 101)]                            => :ended
  [(0, 100), (100, 0), (100, 0)]                  => :probation(nth_month(1))
  months_of(3, (9, 1)) + [(0, 9_000)]             => :eligible_only
  months_of(3, (9, 1)) + months_of(2, (0, 9_000)) => :ended
}

test "an ended shop comes back through probation" {
  history = months_of(3, (9, 1)) + months_of(2, (0, 100)) + months_of(3, (9_000, 0))
  back = Standing.probation(nth_month(5))
  expect standings(history)[4..] == [:ended, back, back, :full]
}

test "a season that comes every year doesn't change a shop's standing" {
  year = months_of(10, (100, 0)) + months_of(2, (20, 130))
  expect standings(year + year + year)[2..].all(standing => standing == :full)
}

test "a seaside shop survives the one August that it's shut, but not a second" {
  off_season = months_of(11, (10, 30))
  (open, shut) = (months_of(1, (1_000, 0)) + off_season, months_of(1, (0, 0)) + off_season)
  expect standings(open + shut + open)[2..].all(standing => standing.is_established())
  expect outcome(open + shut + [(0, 0)]) == :ended
}

test "a shop that sells nothing is narrowed after a year, and ended after two" {
  expect outcome(months_of(3, (9, 1)) + months_of(11, (0, 0))) == :full
  expect outcome(months_of(3, (9, 1)) + months_of(12, (0, 0))) == :eligible_only
  expect outcome(months_of(3, (9, 1)) + months_of(24, (0, 0))) == :ended
}

test "the largest sales don't overflow" {
  expect outcome(months_of(13, (100_000_000_000_000, 0)) + months_of(7, (0, 100_000_000_000_000)))
    == :eligible_only
}

type MonthIndex = Int where 0 <= it < 12
type AfterFirstYear = Int where 12 <= it < 36

test "whatever a shop's seasons are, one odd month never ends its acceptance" (
  seasons: [(u8, u8); 12],
  fair: (MonthIndex, u16)?,
  at: AfterFirstYear,
  odd: (u32, u32),
) {
  // The eligible sales are doubled so that most of these shops have the minimum, but for the fair.
  var year: List<Sold> = seasons.map(((eligible, other)) => (2 * Int(eligible), Int(other)))
  if fair is some((month, wine)) { year[month].1 += wine }
  usual = year + year + year + year + year
  var unusual = copy usual
  unusual[at] = (Int(odd.0), Int(odd.1))

  if standings(usual)[at - 1..].all(standing => standing.is_established()) {
    expect standings(unusual)[at..].all(standing => standing.is_established())
  }
}

test "a second review of the same sales changes nothing" (
  previous: Standing,
  year: Year,
  is_for_new_trade: Bool,
  policy: Policy,
) {
  var ordered = copy year
  for at in 0..ordered.size { ordered[at].month = nth_month(at) }
  once = review_of(previous, ordered, is_for_new_trade, policy)
  expect review_of(once, ordered, is_for_new_trade and once == previous, policy) == once
}

// Reviews a shop that has reported just this year.
fn review_of(previous: Standing, year: Year, is_for_new_trade: Bool, policy: Policy) -> Standing {
  stage = stage_of(previous, is_for_new_trade, began => {
    year.count(it => it.month >= began and it.mix.total_cents > 0)
  })

  next_standing(stage, year, policy)
}
