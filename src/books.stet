// What a shop's saved summaries say, and what they earn it. Only claims use this, so keep it apart
// from the code in assessment.stet that they check.
import time { YearMonth }
import ./review { Month, Percent, Policy, Stage, Standing, Year }
import ./sales { Mix }
import ./shop { Probation, Shop }
import ./state { State, Summary }

// One shop's summaries. Those before its `judged_from` are from another trade, and don't count.
pub data Books { state: State, id: Text, shop: Shop, latest: YearMonth }

// Returns none for a shop that hasn't reported.
pub spec fn books_of(state: State, id: Str) -> Books? {
  shop = try state.shops.row(id)
  Books { state, id, shop, latest: try shop.latest_month }
}

spec fn Books.policy(self) -> Policy { @state.policies.of(@shop.trade) }

pub spec fn Books.stage(self) -> Stage {
  :probation(began) = @shop.standing() else return :off_probation(@shop.standing())
  Stage.on_probation(Probation {
    began,
    is_for_new_trade: @shop.is_on_probation_for_new_trade(),
    months_served: @months_with_sales(began),
  })
}

// Whether this is the standing that the shop's own latest year earns it, in its own trade.
pub spec fn Books.has_earned(self, standing: Standing) -> Bool {
  any year: Year {
    @has_year(year) and standing == review.next_standing(@stage(), year, @policy())
  }
}

// Whether the shop is established, and but for unusual months its saved sales have the minimum.
pub spec fn Books.must_stay_established(self) -> Bool {
  @shop.standing().is_established() and @is_excused(@policy().minimum_percent)
}

// Whether the shop is on probation, has its trade's minimum, and has had sales in enough months.
pub spec fn Books.has_passed_probation(self) -> Bool {
  @shop.standing() is :probation(since)
    and @has_share(@policy().minimum_percent)
    and @months_with_sales(since) >= @policy().probation_months
}

// Whether a change of trade put the shop on probation, and it has since reported no sales that
// count, and fewer than twelve months, of which the month of the change is the first.
pub spec fn Books.is_in_refit(self) -> Bool {
  @shop.is_on_probation_for_new_trade()
    and @shop.standing() is :probation(since)
    and @months_with_sales(since) == 0
    and since.months_until(@latest) + 1 < 12
}

// Whether the shop's latest month counts, and the year up to it lacks its trade's minimum.
pub spec fn Books.lacks_minimum(self) -> Bool {
  @summary(11) is not none and not @has_share(@policy().minimum_percent)
}

// The latest year's months are numbered 0 to 11, and those of the year before -12 to -1.
pub spec fn Books.number(self, month: YearMonth) -> Int { 11 - month.months_until(@latest) }

pub spec fn Books.summary(self, n: Int) -> Summary? {
  if not -12 <= n < 12 { return none }
  month = try @latest.plus_months(n - 11)
  if month >= @shop.judged_from { @state.summaries.row((@id, month)) } else { none }
}

pub spec fn Books.eligible(self, n: Int) -> Int {
  summary = @summary(n) else return 0
  sales.eligible_in(summary.lines, @state.categories)
}

pub spec fn Books.total(self, n: Int) -> Int {
  summary = @summary(n) else return 0
  sales.total_of(summary.lines)
}

spec fn Books.has_mix(self, n: Int, mix: Mix?) -> Bool {
  found = mix else return @summary(n) is none
  @summary(n) is not none
    and found.eligible_cents == @eligible(n)
    and found.total_cents == @total(n)
}

pub spec fn Books.has_month(self, it: Month) -> Bool {
  n = @number(it.month)
  0 <= n < 12 and @has_mix(n, it.mix) and @has_mix(n - 12, it.year_before)
}

// Whether these are all the months of the latest year that count, each of them once.
pub spec fn Books.has_year(self, year: [Month]) -> Bool {
  year.all(it => @has_month(it))
    and every i in 1..year.size { year[i - 1].month < year[i].month }
    and every n in 0..12 {
      @summary(n) is none or year.any(it => @number(it.month) == n)
    }
}

// The sales of the latest year's first months.
pub spec fn Books.eligible_up_to(self, end: Int) -> Int {
  range_list(0, end).sum(n => @eligible(n))
}

pub spec fn Books.total_up_to(self, end: Int) -> Int { range_list(0, end).sum(n => @total(n)) }

// Whether the latest year would have this share if the month `odd` were as it was the year before,
// where that counts, and the month `left_out` were left out. 12 leaves none out.
spec fn Books.has_share_but_for(self, odd: Int, left_out: Int, percent: Int) -> Bool {
  usual = if @summary(odd - 12) is none { odd } else { odd - 12 }
  dropped = if left_out == odd { usual } else { left_out }
  eligible = @eligible_up_to(12) - @eligible(odd) + @eligible(usual) - @eligible(dropped)
  total = @total_up_to(12) - @total(odd) + @total(usual) - @total(dropped)
  @summary(odd) is not none and reaches(eligible, total, percent)
}

pub spec fn Books.is_excused(self, percent: Int) -> Bool {
  any odd in 0..12 {
    any left_out in 0..=12 { @has_share_but_for(odd, left_out, percent) }
  }
}

spec fn Books.has_share(self, percent: Int) -> Bool {
  reaches(@eligible_up_to(12), @total_up_to(12), percent)
}

// How many of the months from `since` to the latest had sales, however long ago they were.
pub spec fn Books.months_with_sales(self, since: YearMonth) -> Int {
  range_list(0, since.months_until(@latest) + 1).count(n => @had_sales(since.plus_months(n)))
}

spec fn Books.had_sales(self, month: YearMonth?) -> Bool {
  month is some(it)
    and it >= @shop.judged_from
    and @state.summaries.row((@id, it)) is some(summary)
    and sales.total_of(summary.lines) > 0
}

spec fn reaches(eligible: Int, total: Int, percent: Int) -> Bool {
  total > 0 and 100 * eligible >= percent * total
}

// Months that excuse a shop in the books also excuse it in the year that's gathered from them.
pub proof fn excuse_carries_over(books: Books, year: Year, percent: Percent) {
  require books.has_year(year)
  require year.sum(it => it.mix.eligible_cents) == books.eligible_up_to(12)
  require year.sum(it => it.mix.total_cents) == books.total_up_to(12)

  claim if books.is_excused(percent) { review.is_excused(year, percent) }

  prove every odd in 0..12 {
    every left_out in 0..=12 {
      if books.has_share_but_for(odd, left_out, percent) { review.is_excused(year, percent) }
    }
  } by {
    if year.find_where(it => books.number(it.month) == odd) is some(at) {
      out = year.find_where(it => books.number(it.month) == left_out) else year.size
      prove if out < year.size {
        books.has_month(year[out])
      } else {
        books.summary(left_out) is none
      }

      prove review.has_share_but_for(year, at, out, percent)
    }
  }
}
