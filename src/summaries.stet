// The routes for monthly sales summaries, and the review that follows each.
import error
import json { Json }
import time { YearMonth }
import server/http { Request, Response, SignedIn }
import server/verbs { Verbs }
import ./access
import ./calendar
import ./review { Month, Year }
import ./sales { Lines, Mix }
import ./shop { Shop, Status, lapses_after }
import ./shops
import ./state { database, State, Summary }

pub fn add_routes(edit router: http.Router<Text>) {
  router.with(http.Options { max_body: 1 << 20 }, group => {
    group.write("PUT /shops/:id/summaries/:month", submit)
  })
}

data NewSummary is Json { lines: Lines }

fn submit(
  caller: SignedIn<Text>,
  request: Request,
  id: Str,
  month: YearMonth,
  new: NewSummary,
) -> Response {
  database.write(request, caller, (state, tx) => {
    var shop = access.shop(state, caller, id)
    if state.summaries.get((id, month)) is some(earlier) {
      if earlier.lines == new.lines { return http.json_of(200, shops.view(id, shop, tx.now)) }
      fail error.conflict("that month has already been reported", code: "already_reported")
    }

    check_new_month(shop, month, tx.now)
    state.summaries.insert((id, month), Summary { lines: new.lines })
    shop.latest_month = month
    reassess(state, id, edit shop, tx.now)
    state.shops.put(id, shop)
    http.json_of(201, shops.view(id, shop, tx.now))
  })
}

fn check_new_month(shop: Shop, month: YearMonth, now: Moment) {
  if month >= calendar.month_at(now) {
    fail error.conflict("that month isn't over yet", code: "month_not_over")
  }

  if not shop.is_next_month(month) {
    fail error.conflict("that isn't the shop's next month to report", code: "month_out_of_turn")
  }
}

// Reviews the shop under the rules as they are now.
fn reassess(state: State, id: Str, edit shop: Shop, now: Moment) {
  latest = shop.latest_month else return
  year = year_through(state, id, latest)
  standing = review.next_standing(shop.standing(), year, state.policies.of(shop.trade))
  shop.set_status(now, Status { standing, lapses_at: lapses_after(latest) })
}

fn year_through(state: State, id: Str, latest: YearMonth) -> Year {
  calendar.shift(latest, -11).through(latest).filter_map(month => Month {
    month,
    mix: try mix_in(state, id, month),
    year_before: mix_in(state, id, calendar.shift(month, -12)),
  })
}

fn mix_in(state: State, id: Str, month: YearMonth) -> Mix? {
  summary = try state.summaries.get((id, month))
  sales.mix_of(summary.lines, state.categories)
}
