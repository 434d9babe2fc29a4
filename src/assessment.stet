// Reviews a shop on its saved summaries. This gathers the months, and review.stet decides.
import time { YearMonth }
import ./books { Books, excuse_carries_over }
import ./calendar
import ./review { Month, Standing, Year }
import ./sales { Mix }
import ./shop { Shop, Status, lapses_after }
import ./state { State }

// Reviews a saved shop under the rules as they are now, and saves what comes of it.
pub fn reassess(edit state: State, id: Str, now: Moment) -> Shop {
  claim state.shops.row(id) == some(result)
  claim (old state).shops.row(id) is some(was)
    and result == Shop { ..was, statuses: result.statuses }
  claim is_earned(old state, id, result.standing())
  claim if must_stay_established(old state, id) { result.standing().is_established() }
  claim if (old state).shops.row(id) is some(was) and not was.standing().is_established() {
    result.standing().is_established() == has_passed_probation(old state, id)
  }

  claim if is_in_refit(old state, id) { result.standing() == (old state).shops.row(id)?.standing() }

  // Nothing else keeps a shop on probation without the minimum.
  claim if result.standing() is :probation(_) and lacks_minimum(old state, id) {
    is_in_refit(old state, id)
  }

  var shop = state.known_shop(id)
  latest = shop.latest_month else return shop
  policy = state.policies.of(shop.trade)
  year = year_of(state, id, shop.judged_from, latest)
  proof excuse_carries_over(
    Books { state, id, first: shop.judged_from, latest },
    year,
    policy.minimum_percent,
  )

  served = if shop.standing() is :probation(since) {
    months_with_sales(state, id, shop.judged_from, since, latest)
  } else {
    0
  }

  standing = review.next_standing(shop.standing(), year, served, shop.is_trying_new_trade(), policy)
  shop.set_status(now, Status { standing, lapses_at: lapses_after(latest) })
  state.shops.put(id, shop)
  shop
}

// Whether this is the standing that the shop's own latest year earns it, in its own trade.
spec fn is_earned(state: State, id: Str, standing: Standing) -> Bool {
  shop = state.shops.row(id) else return false
  latest = shop.latest_month else return standing == shop.standing()
  books = Books { state, id, first: shop.judged_from, latest }
  served = if shop.standing() is :probation(since) { books.months_with_sales(since) } else { 0 }
  policy = state.policies.of(shop.trade)
  any year: Year {
    books.has_year(year)
      and standing
        == review.next_standing(shop.standing(), year, served, shop.is_trying_new_trade(), policy)
  }
}

// Whether the shop is established, and but for unusual months its saved sales have the minimum.
spec fn must_stay_established(state: State, id: Str) -> Bool {
  shop = state.shops.row(id) else return false
  latest = shop.latest_month else return false
  books = Books { state, id, first: shop.judged_from, latest }
  minimum = state.policies.of(shop.trade).minimum_percent
  shop.standing().is_established() and books.is_excused(minimum)
}

// Whether the shop is on probation, has its trade's minimum, and has had sales in enough months.
spec fn has_passed_probation(state: State, id: Str) -> Bool {
  shop = state.shops.row(id) else return false
  latest = shop.latest_month else return false
  books = Books { state, id, first: shop.judged_from, latest }
  policy = state.policies.of(shop.trade)
  shop.standing() is :probation(since)
    and books.has_share(policy.minimum_percent)
    and books.months_with_sales(since) >= policy.probation_months
}

// Whether a change of trade put the shop on probation, and it has since reported no sales that
// count, and fewer than twelve months, of which the month of the change is the first.
spec fn is_in_refit(state: State, id: Str) -> Bool {
  shop = state.shops.row(id) else return false
  latest = shop.latest_month else return false
  books = Books { state, id, first: shop.judged_from, latest }
  shop.is_trying_new_trade()
    and shop.standing() is :probation(since)
    and books.months_with_sales(since) == 0
    and since.months_until(latest) + 1 < 12
}

// Whether the shop's latest month counts, and the year up to it lacks its trade's minimum.
spec fn lacks_minimum(state: State, id: Str) -> Bool {
  shop = state.shops.row(id) else return false
  latest = shop.latest_month else return false
  books = Books { state, id, first: shop.judged_from, latest }
  books.summary(11) is not none
    and not books.has_share(state.policies.of(shop.trade).minimum_percent)
}

// The twelve months up to `latest`, with nothing from before `first`.
fn year_of(state: State, id: Str, first: YearMonth, latest: YearMonth) -> Year {
  spec books = Books { state, id, first, latest }
  claim books.has_year(result)
  claim result.sum(it => it.mix.eligible_cents) == books.eligible_up_to(12)
  claim result.sum(it => it.mix.total_cents) == books.total_up_to(12)

  var year = List<Month>()
  for done in 0..12 {
    invariant every it in year { books.has_month(it) and books.number(it.month) < done }
    invariant every i in 1..year.size { year[i - 1].month < year[i].month }
    invariant every n in 0..done {
      books.summary(n) is none or year.any(it => books.number(it.month) == n)
    }

    invariant year.sum(it => it.mix.eligible_cents) == books.eligible_up_to(done)
    invariant year.sum(it => it.mix.total_cents) == books.total_up_to(done)

    month = calendar.shift(latest, done - 11)
    mix = mix_in(state, id, first, month) else continue
    year_before = mix_in(state, id, first, calendar.shift(month, -12))
    year.push(Month { month, mix, year_before })
  }

  year
}

// A seasonal shop can take years over its probation, so this looks further back than `year_of`.
fn months_with_sales(
  state: State,
  id: Str,
  first: YearMonth,
  since: YearMonth,
  latest: YearMonth,
) -> Int {
  claim result == Books { state, id, first, latest }.months_with_sales(since)

  var count = 0
  for n in 0..since.months_until(latest) + 1 {
    month = calendar.shift(since, n)
    if month < first { continue }
    summary = state.summaries.get((id, month)) else continue
    if summary.lines.any(line => line.cents > 0) { count += 1 }
  }

  count
}

fn mix_in(state: State, id: Str, first: YearMonth, month: YearMonth) -> Mix? {
  if month < first { return none }
  summary = try state.summaries.get((id, month))
  sales.mix_of(summary.lines, state.categories)
}
