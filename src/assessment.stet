// Reviews a shop on its saved summaries. This gathers the months, and review.stet decides.
import time { YearMonth }
import ./calendar
import ./review { Month, Year }
import ./sales { Mix }
import ./shop { Shop, Status, lapses_after }
import ./state { State, Summary }

// Reviews the shop under the rules as they are now.
pub fn reassess(state: State, id: Str, edit shop: Shop, now: Moment) {
  claim if shop.latest_month is none {
    shop == old shop
  } else {
    is_reviewed(state, id, old shop, shop)
  }

  claim shop == Shop { ..old shop, statuses: shop.statuses }

  latest = shop.latest_month else return
  year = year_of(state, id, shop.judged_from, latest)
  standing = review.next_standing(shop.standing(), year, state.policies.of(shop.trade))
  shop.set_status(now, Status { standing, lapses_at: lapses_after(latest) })
}

// Whether the shop has the standing that its own latest year earns, given the one that it had.
pub spec fn is_reviewed(state: State, id: Str, was: Shop, shop: Shop) -> Bool {
  shop.latest_month is some(latest) and any year: Year {
    is_year_of(state, id, shop.judged_from, latest, year)
      and shop.standing()
        == review.next_standing(was.standing(), year, state.policies.of(shop.trade))
  }
}

// Whether these are just the months that count among the twelve up to `latest`, each of them once.
spec fn is_year_of(
  state: State,
  id: Str,
  first: YearMonth,
  latest: YearMonth,
  year: [Month],
) -> Bool {
  year.all(it => 0 <= it.month.months_until(latest) < 12 and is_as_saved(state, id, first, it))
    and every i in 1..year.size { year[i - 1].month < year[i].month }
    and every month: YearMonth {
      if 0 <= month.months_until(latest) < 12 and counted(state, id, first, month) is not none {
        year.any(it => it.month == month)
      }
    }
}

// The twelve months up to `latest`, with nothing from before `first`.
fn year_of(state: State, id: Str, first: YearMonth, latest: YearMonth) -> Year {
  claim is_year_of(state, id, first, latest, result)

  var year = List<Month>()
  for done in 0..12 {
    invariant year.size <= done
    invariant every it in year { 12 - done <= it.month.months_until(latest) < 12 }
    invariant every it in year { is_as_saved(state, id, first, it) }
    invariant every i in 1..year.size { year[i - 1].month < year[i].month }
    invariant every month: YearMonth {
      if 12 - done <= month.months_until(latest) < 12
          and counted(state, id, first, month) is not none {
        year.any(it => it.month == month)
      }
    }

    month = calendar.shift(latest, done - 11)
    mix = mix_in(state, id, first, month) else continue
    year_before = mix_in(state, id, first, calendar.shift(month, -12))
    year.push(Month { month, mix, year_before })
  }

  year
}

// A month's summary, unless it's from before `first`, when the shop had another trade or owner.
spec fn counted(state: State, id: Str, first: YearMonth, month: YearMonth) -> Summary? {
  if month >= first { state.summaries.row((id, month)) } else { none }
}

spec fn is_as_saved(state: State, id: Str, first: YearMonth, it: Month) -> Bool {
  is_mix_in(state, id, first, it.month, it.mix) and every earlier: YearMonth {
    if earlier.months_until(it.month) == 12 { is_mix_in(state, id, first, earlier, it.year_before) }
  }
}

spec fn is_mix_in(state: State, id: Str, first: YearMonth, month: YearMonth, mix: Mix?) -> Bool {
  summary = counted(state, id, first, month) else return mix is none
  mix is some(it) and it.adds_up(summary.lines, state.categories)
}

fn mix_in(state: State, id: Str, first: YearMonth, month: YearMonth) -> Mix? {
  claim is_mix_in(state, id, first, month, result)

  if month < first { return none }
  summary = try state.summaries.get((id, month))
  sales.mix_of(summary.lines, state.categories)
}
