// Probation, and how a change of trade puts a shop back on it and leaves it time for a refit.
part of shop

// A shop's probation, as a review sees it. Only `began` is saved, in the shop's standing.
//
// `began` dates the probation, and doesn't say which months count: `Shop.is_judged_on` alone does.
// That leaves out the month of a change of trade, unless an earlier release saved the change.
pub data Probation {
  began: YearMonth,        // the month that brought the shop to the minimum, or of its change
  is_for_new_trade: Bool,  // A change of trade began it, and not a review.
  months_served: Int,      // how many months from `began` on count, and had sales
}

// This many months end a refit, counting the month of the change.
const refit_limit = 12

// After a change of trade, a shop may be shut for a refit. A review then leaves it on probation,
// although it has no sales to reach the minimum with. `latest` is the latest month that it
// reported.
pub fn Probation.is_in_refit(self, latest: YearMonth) -> Bool {
  months_shut = @began.months_until(latest) + 1
  @is_for_new_trade and @months_served == 0 and months_shut < refit_limit
}

// The old trade's sales say nothing about the new one, so an accepted shop goes back on probation.
// Until the shop has reported, this is only a correction.
pub fn Shop.change_trade(edit self, trade: Trade, now: Moment) {
  claim @trade == trade
  claim @standing().is_accepted() == (old self).standing().is_accepted()
  claim if trade != old @trade and @latest_month is not none { not @standing().is_established() }
  claim @lapses_at() == (old self).lapses_at()

  if trade == @trade { return }
  @trade = trade
  if @latest_month is none { return }

  // A summary can't be split, so the whole month is left out. So is all that an earlier change left
  // out, even if the clock has been set back since.
  @judged_from = max(@judged_from, calendar.shift(calendar.month_at(now), 1))
  month_of_change = calendar.shift(@judged_from, -1)

  latest = @statuses.entries.last()?.value else return

  // The lapse stays as it was, which `is_on_probation_for_new_trade` relies on.
  if latest.standing.is_accepted() {
    @set_status(now, Status { ..latest, standing: :probation(month_of_change) })
  }
}

// Whether the shop is on a probation that a change of trade began. Nothing that's saved says so,
// and it's told from the lapse date of the probation's first entry in the shop's history:
// - A review begins a probation with the latest month reported, so that entry lapses at
//   `lapses_after(began)`.
// - A change of trade begins one with a month that hasn't been reported yet, and keeps the lapse
//   that an earlier month gave the shop. So that entry lapses sooner.
//
// The later entries can't tell the two apart, since each summary puts the lapse off.
pub fn Shop.is_on_probation_for_new_trade(self) -> Bool {
  :probation(began) = @standing() else return false
  before = @statuses.entries.find_last_where(entry => entry.value.standing != :probation(began))
  first = @statuses.entries[(before else -1) + 1].value
  first.lapses_at < lapses_after(began)
}
