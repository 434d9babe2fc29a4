// Reviews a shop on its saved summaries. This gathers the months, and review.stet decides.
import time { YearMonth }
import ./books { Books, blame_carries_over, books_of }
import ./calendar
import ./review { Month, Year }
import ./sales { Mix }
import ./shop { Shop, Status, lapses_after }
import ./state { State }

// Reviews the shop under the rules as they are now.
pub fn reassess(state: State, id: Str, edit shop: Shop, now: Moment) {
  claim if shop.latest_month is none {
    shop == old shop
  } else {
    is_reviewed(state, id, old shop, shop)
  }

  claim shop == Shop { ..old shop, statuses: shop.statuses }
  claim survives_one_month(state, id, old shop, shop)

  latest = shop.latest_month else return
  year = year_of(state, id, shop.judged_from, latest)
  proof blame_carries_over(
    Books { state, id, first: shop.judged_from, latest },
    year,
    state.policies.of(shop.trade).minimum_percent,
  )
  standing = review.next_standing(shop.standing(), year, state.policies.of(shop.trade))
  shop.set_status(now, Status { standing, lapses_at: lapses_after(latest) })
}

// Whether the shop has the standing that its own latest year earns, given the one that it had.
pub spec fn is_reviewed(state: State, id: Str, was: Shop, shop: Shop) -> Bool {
  books_of(state, id, shop) is some(books) and any year: Year {
    books.has_year(year)
      and shop.standing()
        == review.next_standing(was.standing(), year, state.policies.of(shop.trade))
  }
}

// An established shop stays so if, but for one month, its saved sales have its trade's minimum.
pub spec fn survives_one_month(state: State, id: Str, was: Shop, shop: Shop) -> Bool {
  books = books_of(state, id, shop) else return true
  minimum = state.policies.of(shop.trade).minimum_percent
  every odd in 0..12 {
    if was.standing().is_established() and books.has_share_but_for(odd, minimum) {
      shop.standing().is_established()
    }
  }
}

// The twelve months up to `latest`, with nothing from before `first`.
fn year_of(state: State, id: Str, first: YearMonth, latest: YearMonth) -> Year {
  spec books = Books { state, id, first, latest }
  claim books.has_year(result)
  claim result.sum(it => it.mix.eligible_cents) == books.eligible_up_to(12)
  claim result.sum(it => it.mix.total_cents) == books.total_up_to(12)

  var year = List<Month>()
  for done in 0..12 {
    invariant year.size <= done
    invariant every it in year { books.has_month(it) and books.number(it.month) < done }
    invariant every i in 1..year.size { year[i - 1].month < year[i].month }
    invariant every n in 0..done {
      books.summary(n) is none or year.any(it => books.number(it.month) == n)
    }

    invariant year.sum(it => it.mix.eligible_cents) == books.eligible_up_to(done)
    invariant year.sum(it => it.mix.total_cents) == books.total_up_to(done)

    month = calendar.shift(latest, done - 11)
    mix = mix_in(state, id, first, month) else continue
    year_before = mix_in(state, id, first, calendar.shift(month, -12))
    year.push(Month { month, mix, year_before })
  }

  year
}

fn mix_in(state: State, id: Str, first: YearMonth, month: YearMonth) -> Mix? {
  if month < first { return none }
  summary = try state.summaries.get((id, month))
  sales.mix_of(summary.lines, state.categories)
}
