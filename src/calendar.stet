// Months begin and end at midnight in Paris.
import error
import time { YearMonth }
import zone

const paris: zone.Zone = zone.parse_posix("CET-1CEST,M3.5.0,M10.5.0/3") else panic("that's a zone")

pub fn month_at(moment: Moment) -> YearMonth { paris.to_local(moment).date.year_month() }

pub fn start_of(month: YearMonth) -> Moment { paris.start_of_day(month.first_day()) }

// This is for months near the clock's own, and not for one that a client has only named.
pub fn shift(month: YearMonth, months: Int) -> YearMonth {
  claim month.months_until(result) == months

  month.plus_months(months) else panic("the clock is far from the years 0 and 9999")
}

// The first moment after a month that's over.
pub fn end_of(month: YearMonth) -> Moment { start_of(shift(month, 1)) }

pub fn check_over(month: YearMonth, now: Moment) {
  if month >= month_at(now) {
    fail error.conflict("that month isn't over yet", code: "month_not_over")
  }
}

// When something happened, given a request's `at`. It may be reported late, but not early.
pub fn past_or_now(at: Moment?, now: Moment) -> Moment {
  given = at else return now
  if given > now {
    fail error.with_field(error.bad_request("can't be in the future"), "at")
  }

  given
}
