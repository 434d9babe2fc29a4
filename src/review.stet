// Decides a shop's standing from its sales mix. A shop is judged on its last year as a whole,
// weighted by sales, which is what smooths the seasons.
import json { Json }
import time { YearMonth }
import ./sales { Mix }
import ./shop { Probation }

pub type Percent = Int where 1 <= it <= 100

// One month is no probation at all.
pub type ProbationMonths = Int where 2 <= it <= 12

// What the administrators ask of one trade. The percentages are shares of eligible sales.
pub data Policy {
  minimum_percent: Percent,
  full_percent: Percent,
  probation_months: ProbationMonths,
} where minimum_percent <= full_percent, "minimum_percent can't be above full_percent"

pub Policy is Json

pub type Standing =
  | pending               // It has no sales to be judged on.
  | refused               // It has never reached the minimum.
  | probation(YearMonth)  // This is `Probation.began`, in probation.stet.
  | eligible_only
  | full
  | ended  // It was accepted once.

pub fn Standing.is_established(self) -> Bool { self is :eligible_only | :full }

pub fn Standing.is_accepted(self) -> Bool { self is :probation(_) | :eligible_only | :full }

pub type OffProbation = Standing where it is not :probation(_)

// A shop's standing as a review starts from it, which on probation includes how far it has come.
pub type Stage = on_probation(Probation) | off_probation(OffProbation)

pub fn Stage.standing(self) -> Standing {
  match self {
    :on_probation(probation) => :probation(probation.began)
    :off_probation(standing) => standing
  }
}

// `year_before` is the same month of the previous year, which shows what's usual for the season.
pub data Month { month: YearMonth, mix: Mix, year_before: Mix? = none }

// A shop's latest months, oldest first.
pub type Year = List<Month> where it.size <= 12

// Whether these sales, taken together, are at least `percent` eligible.
spec fn has_share(mixes: [Mix], percent: Int) -> Bool {
  total = mixes.sum(mix => mix.total_cents)
  total > 0 and 100 * mixes.sum(mix => mix.eligible_cents) >= percent * total
}

spec fn mixes_of(months: [Month]) -> [Mix] { months.map(month => month.mix) }

// Whether the shop would have the share if the month `odd` were as it was the year before, and the
// month `left_out` were left out. Either may change nothing: `odd` may have no year before, and
// `left_out` may be past the last.
pub spec fn has_share_but_for(year: [Month], odd: Int, left_out: Int, percent: Int) -> Bool {
  month = year.get(odd) else return false
  usual = month.year_before else month.mix
  dropped = if left_out == odd { some(usual) } else { year.get(left_out)?.mix }
  eligible = year.sum(it => it.mix.eligible_cents) - month.mix.eligible_cents + usual.eligible_cents
  total = year.sum(it => it.mix.total_cents) - month.mix.total_cents + usual.total_cents
  kept = total - (dropped?.total_cents else 0)
  kept > 0 and 100 * (eligible - (dropped?.eligible_cents else 0)) >= percent * kept
}

// Whether unusual months are all that keep the year from this share.
pub spec fn is_excused(year: [Month], percent: Int) -> Bool {
  any odd in 0..year.size {
    any left_out in 0..=year.size { has_share_but_for(year, odd, left_out, percent) }
  }
}

pub fn next_standing(stage: Stage, year: Year, policy: Policy) -> Standing {
  spec was = stage.standing()
  spec has_minimum = has_share(mixes_of(year), policy.minimum_percent)
  spec has_full = has_share(mixes_of(year), policy.full_percent)
  spec is_refit = stage is :on_probation(shut)
    and shut.is_for_new_trade
    and shut.months_served == 0
    and year.last() is some(last)
    and shut.began.months_until(last.month) < 11

  // One unusual month can't end an established shop's acceptance, however large or small it is.
  claim if was.is_established() and is_excused(year, policy.minimum_percent) {
    result.is_established()
  }

  claim if year.is_empty() or is_refit { result == was }
  claim if not year.is_empty() {
    // A shop with the minimum share is accepted, and one without it only in a refit, or if it's
    // established and excused.
    result.is_accepted()
      == (has_minimum
        or is_refit
        or (was.is_established() and is_excused(year, policy.minimum_percent)))
  }

  // Full acceptance is for just the established shops that have the full share.
  claim if not year.is_empty() { (result == :full) == (result.is_established() and has_full) }

  // The only way to become established is to serve the whole probation.
  claim if not was.is_established() {
    result.is_established()
      == (has_minimum
        and stage is :on_probation(it)
        and it.months_served >= policy.probation_months)
  }

  previous = stage.standing()
  latest = year.last() else return previous
  if stage is :on_probation(probation) and probation.is_in_refit(latest.month) { return previous }

  whole = share_of(year)
  if not whole.reaches(policy.minimum_percent) {
    if previous is :pending | :refused { return :refused }
    if previous.is_established() and year.is_excused(policy.minimum_percent) {
      return :eligible_only
    }

    return :ended
  }

  earned: Standing = if whole.reaches(policy.full_percent) { :full } else { :eligible_only }
  match stage {
    :off_probation(_) => if previous.is_established() { earned } else { :probation(latest.month) }
    :on_probation(probation) => {
      if probation.months_served >= policy.probation_months { earned } else { previous }
    }
  }
}

// A shop's sales repeat each year, and keep it established. If one month is changed, a review sees
// it either in the year or as a month of the year before, and the shop is still established.
pub proof fn one_changed_month_ends_no_shop(
  stage: Stage,
  usual: Year,
  changed: Year,
  at: Int,
  policy: Policy,
) {
  require stage.standing().is_established()
  require every month in usual { month.year_before is none or month.year_before == month.mix }
  require 0 <= at < usual.size and changed.size == usual.size
  require changed[..at] == usual[..at] and changed[at + 1..] == usual[at + 1..]
  require changed[at].year_before == usual[at].mix or changed[at].mix == usual[at].mix

  claim if next_standing(stage, usual, policy).is_established() {
    next_standing(stage, changed, policy).is_established()
  }

  minimum = policy.minimum_percent
  prove changed.sum(it => it.mix.eligible_cents) - changed[at].mix.eligible_cents
    == usual.sum(it => it.mix.eligible_cents) - usual[at].mix.eligible_cents
  prove changed.sum(it => it.mix.total_cents) - changed[at].mix.total_cents
    == usual.sum(it => it.mix.total_cents) - usual[at].mix.total_cents

  // Whichever month the usual year has to leave out, the changed one can still leave out.
  prove every left_out in 0..=usual.size {
    if has_share_but_for(usual, at, left_out, minimum) {
      has_share_but_for(changed, at, left_out, minimum)
        or has_share_but_for(changed, left_out, left_out, minimum)
        or has_share(mixes_of(changed), minimum)
    }
  }

  prove if has_share(mixes_of(usual), minimum) { has_share_but_for(usual, at, usual.size, minimum) }
  prove if is_excused(usual, minimum) {
    any left_out in 0..=usual.size { has_share_but_for(usual, at, left_out, minimum) }
  }
}

// A month can sink a shop by what it sold, as with a wine fair, or by what it didn't, as when a
// seaside shop is shut in August. Leaving it out excuses the first, and last year's the second.
// A shop may need both, since a fair that comes every year can only be left out.
fn Year.is_excused(self, percent: Percent) -> Bool {
  claim result == is_excused(self, percent)

  whole = share_of(self)
  for odd, month in self {
    others = whole.minus(month.mix)
    as_before = others.plus(month.year_before else month.mix)
    if others.reaches(percent) or as_before.reaches(percent) { return true }
    for left_out, other in self {
      if left_out != odd and as_before.minus(other.mix).reaches(percent) { return true }
    }
  }

  false
}

// The eligible part of some sales, in cents, so that nothing is rounded.
data Share { eligible: Int, total: Int }

fn share_of(year: Year) -> Share {
  Share {
    eligible: year.sum(it => it.mix.eligible_cents),
    total: year.sum(it => it.mix.total_cents),
  }
}

fn Share.plus(self, mix: Mix) -> Share {
  Share { eligible: @eligible + mix.eligible_cents, total: @total + mix.total_cents }
}

fn Share.minus(self, mix: Mix) -> Share {
  Share { eligible: @eligible - mix.eligible_cents, total: @total - mix.total_cents }
}

fn Share.reaches(self, percent: Percent) -> Bool {
  @total > 0 and 100 * @eligible >= percent * @total
}
