// A shop: one branch, under one owner, and what it could accept at each moment.
part probation

import error
import json { Json }
import time { YearMonth }
import ./calendar
import ./review { Standing }
import ./timeline { Timeline }
import ./trades { Trade }

pub type Name = Text
  where not it.is_blank() and it.char_count() <= 120, "must have 1 to 120 characters"

// The number that France gives each branch of a business.
pub type Siret = Text where it.size == 14 and it.bytes.all(b => b.is_digit()), "must be 14 digits"

// A standing lapses by itself, so no job has to notice that a shop has stopped reporting.
pub data Status { standing: Standing, lapses_at: Moment }

// A sale closes the seller's shop, and `successor` is the new one that it opens for the buyer.
pub data Closure { at: Moment, successor: Text? }

pub data Shop {
  owner_id: Text,
  name: Name,
  siret: Siret,
  trade: Trade,
  opened_at: Moment,
  judged_from: YearMonth,           // Earlier months are left out of its reviews.
  latest_month: YearMonth? = none,  // of its summaries
  statuses: Timeline<Status> = Timeline(),
  predecessor: Text? = none,
  closure: Closure? = none,
}

// Whether a month's sales count, both in a review and toward probation.
pub fn Shop.is_judged_on(self, month: YearMonth) -> Bool { month >= @judged_from }

pub fn Shop.is_closed_at(self, moment: Moment) -> Bool {
  claim result == (@closure is some(last) and last.at <= moment)

  @closure is some(closure) and closure.at <= moment
}

// What a shop may take vouchers for.
pub type Acceptance = nothing | eligible_items | everything
pub Acceptance is Json

pub table acceptance_for(standing: Standing) -> Acceptance {
  :pending or :refused or :ended  => :nothing
  :probation(_) or :eligible_only => :eligible_items
  :full                           => :everything
}

pub fn Shop.acceptance_at(self, moment: Moment) -> Acceptance {
  claim if @statuses.at(moment) is some(current)
      and moment < current.lapses_at
      and not @is_closed_at(moment) {
    (result == :everything) == (current.standing == :full)
      and (result != :nothing) == current.standing.is_accepted()
  } else {
    result == :nothing
  }

  if @is_closed_at(moment) { return :nothing }
  status = @statuses.at(moment) else return :nothing
  if moment < status.lapses_at { acceptance_for(status.standing) } else { :nothing }
}

pub fn Shop.standing(self) -> Standing { @statuses.entries.last()?.value.standing else :pending }

// Returns none for a shop that has never been reviewed.
pub fn Shop.lapses_at(self) -> Moment? { @statuses.entries.last()?.value.lapses_at }

pub fn Shop.set_status(edit self, now: Moment, status: Status) {
  // What the shop could accept in the past stays as it was.
  claim every moment: Moment {
    if moment < now { @acceptance_at(moment) == (old self).acceptance_at(moment) }
  }

  // It takes effect at once, unless the clock has been set back to before the last change.
  claim every moment: Moment {
    if now <= moment and (old @statuses).entries.all(entry => entry.since <= moment) {
      @statuses.at(moment) == some(status)
    }
  }

  claim @statuses.before(now) == (old self).statuses.before(now)
  claim @standing() == status.standing and @lapses_at() == status.lapses_at

  latest = @statuses.entries.last()
  if latest?.value == status { return }

  // The new status has to be the last one, even if the clock has been set back.
  @statuses.set(max(now, latest?.since else now), status)
}

// A month's summary keeps a standing alive for three more months, so one can be late or forgotten.
pub fn lapses_after(month: YearMonth) -> Moment { calendar.start_of(calendar.shift(month, 4)) }

// A shop reports every month in turn, so that it can't leave out the bad ones.
pub fn Shop.is_next_month(self, month: YearMonth) -> Bool {
  if @latest_month is some(latest) {
    latest.months_until(month) == 1
  } else {
    month >= @judged_from
  }
}

pub fn Shop.check_open(self) {
  if @closure is not none {
    fail error.conflict("the shop has closed", code: "shop_closed")
  }
}
