// Reviews a shop on its saved summaries. This gathers the months, and review.stet decides.
import time { YearMonth }
import ./books { Books, books_of, excuse_carries_over }
import ./calendar
import ./review { Month, Stage, Year }
import ./sales { Mix }
import ./shop { Probation, Shop, Status, lapses_after }
import ./state { State }

// Reviews a saved shop under the rules as they are now, and saves what comes of it.
pub fn reassess(edit state: State, id: Str, now: Moment) -> Shop {
  claim state.shops.row(id) == some(result)
  claim (old state).shops.row(id) is some(was)
    and result == Shop { ..was, statuses: result.statuses }
  claim if books_of(old state, id) is none {
    result.standing() == (old state).shops.row(id)?.standing()
  }

  claim if books_of(old state, id) is some(books) { books.has_earned(result.standing()) }
  claim if books_of(old state, id) is some(books) and books.must_stay_established() {
    result.standing().is_established()
  }

  claim if books_of(old state, id) is some(books) and not books.shop.standing().is_established() {
    result.standing().is_established() == books.has_passed_probation()
  }

  claim if books_of(old state, id) is some(books) and books.is_in_refit() {
    result.standing() == books.shop.standing()
  }

  // Nothing else keeps a shop on probation without the minimum.
  claim if books_of(old state, id) is some(books) and books.lacks_minimum() {
    result.standing() is not :probation(_) or books.is_in_refit()
  }

  var shop = state.known_shop(id)
  latest = shop.latest_month else return shop
  policy = state.policies.of(shop.trade)
  year = year_of(state, id, shop, latest)
  proof excuse_carries_over(Books { state, id, shop, latest }, year, policy.minimum_percent)

  standing = review.next_standing(stage_of(state, id, shop, latest), year, policy)
  shop.set_status(now, Status { standing, lapses_at: lapses_after(latest) })
  state.shops.put(id, shop)
  shop
}

fn stage_of(state: State, id: Str, shop: Shop, latest: YearMonth) -> Stage {
  claim result == Books { state, id, shop, latest }.stage()
  claim result.standing() == shop.standing()

  :probation(began) = shop.standing() else return :off_probation(shop.standing())
  months_served = months_with_sales(state, id, shop, began, latest)
  is_for_new_trade = shop.is_on_probation_for_new_trade()
  Stage.on_probation(Probation { began, is_for_new_trade, months_served })
}

// Those of the twelve months up to `latest` that the shop is judged on.
fn year_of(state: State, id: Str, shop: Shop, latest: YearMonth) -> Year {
  spec books = Books { state, id, shop, latest }
  claim books.has_year(result)
  claim result.sum(it => it.mix.eligible_cents) == books.eligible_up_to(12)
  claim result.sum(it => it.mix.total_cents) == books.total_up_to(12)

  var year = List<Month>()
  for done in 0..12 {
    invariant every it in year { books.has_month(it) and books.number(it.month) < done }
    invariant every i in 1..year.size { year[i - 1].month < year[i].month }
    invariant every n in 0..done {
      books.summary(n) is none or year.any(it => books.number(it.month) == n)
    }

    invariant year.sum(it => it.mix.eligible_cents) == books.eligible_up_to(done)
    invariant year.sum(it => it.mix.total_cents) == books.total_up_to(done)

    month = calendar.shift(latest, done - 11)
    mix = mix_in(state, id, shop, month) else continue
    year_before = mix_in(state, id, shop, calendar.shift(month, -12))
    year.push(Month { month, mix, year_before })
  }

  year
}

// A seasonal shop can take years over its probation, so this looks further back than `year_of`.
fn months_with_sales(
  state: State,
  id: Str,
  shop: Shop,
  since: YearMonth,
  latest: YearMonth,
) -> Int {
  claim result == Books { state, id, shop, latest }.months_with_sales(since)

  var count = 0
  for n in 0..since.months_until(latest) + 1 {
    month = calendar.shift(since, n)
    if not shop.is_judged_on(month) { continue }
    summary = state.summaries.get((id, month)) else continue
    if summary.lines.any(line => line.cents > 0) { count += 1 }
  }

  count
}

fn mix_in(state: State, id: Str, shop: Shop, month: YearMonth) -> Mix? {
  if not shop.is_judged_on(month) { return none }
  summary = try state.summaries.get((id, month))
  sales.mix_of(summary.lines, state.categories)
}
