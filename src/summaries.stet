// The routes for monthly sales summaries, and the review that follows each.
import error
import json { Json }
import time { YearMonth }
import server/http { Request, Response, SignedIn }
import server/verbs { Verbs }
import ./access { Admin, Role }
import ./assessment { reassess }
import ./calendar
import ./paging { Listing, Wanted }
import ./sales { Class, Lines, Mix }
import ./shop { Shop }
import ./shops
import ./state { database, State, Summary }

pub fn add_routes(edit router: http.Router<Text>) {
  router.read("GET /shops/:id/summaries", list)
  router.read("GET /shops/:id/summaries/:month", show)
  router.write("POST /shops/:id/review", review_now)
  router.with(http.Options { max_body: 1 << 20 }, group => {
    group.write("PUT /shops/:id/summaries/:month", submit)
  })
}

data NewSummary is Json { lines: Lines }

fn submit(
  caller: SignedIn<Text>,
  request: Request,
  id: Str,
  month: YearMonth,
  new: NewSummary,
) -> Response {
  database.write(request, caller, (state, tx) => {
    var shop = access.shop(state, caller, id)
    shop.check_open()
    earlier = state.summaries.get((id, month))
    if earlier?.lines == new.lines { return http.json_of(200, shops.view(id, shop, tx.now)) }

    is_correction = earlier is not none
    if not is_correction {
      check_new_month(shop, month, tx.now)
      shop.latest_month = month
      state.shops.put(id, shop)
    } else if not access.is_admin(caller) {
      fail error.conflict("only an administrator can correct a month", code: "already_reported")
    }

    state.summaries.put((id, month), Summary { lines: new.lines })
    reviewed = reassess(edit state, id, tx.now)
    http.json_of(if is_correction { 200 } else { 201 }, shops.view(id, reviewed, tx.now))
  })
}

fn check_new_month(shop: Shop, month: YearMonth, now: Moment) {
  calendar.check_over(month, now)
  if not shop.is_next_month(month) {
    fail error.conflict("that isn't the shop's next month to report", code: "month_out_of_turn")
  }
}

// New rules otherwise reach a shop with its next summary.
fn review_now(admin: Admin, request: Request, id: Str) -> Response {
  database.write(request, admin, (state, tx) => {
    _ = state.open_shop(id)
    http.json_of(200, shops.view(id, reassess(edit state, id, tx.now), tx.now))
  })
}

data MonthView is Json { month: YearMonth, mix: Mix }

fn list(caller: SignedIn<Text>, request: Request, id: Str, wanted: Wanted) -> Listing<MonthView> {
  database.read(request, state => {
    _ = access.shop(state, caller, id)
    rows = state.summaries.all().under(id).reversed()
    Listing(rows.page(wanted.from, wanted.limit, ((_, month), summary) => {
      MonthView { month, mix: sales.mix_of(summary.lines, state.categories) }
    }))
  })
}

data LineView { category: Text?, cents: Int, class: Class? }
LineView is Json { writes_null = true }

data SummaryView is Json { month: YearMonth, mix: Mix, lines: List<LineView> }

fn show(caller: SignedIn<Text>, request: Request, id: Str, month: YearMonth) -> SummaryView {
  database.read(request, state => summary_view(state, caller, id, month))
}

fn summary_view(state: State, caller: SignedIn<Text>, id: Str, month: YearMonth) -> SummaryView {
  claim if succeeds {
    state.shops.row(id)?.owner_id == caller.id or caller.role >= Role.admin.rank
  }

  claim if succeeds {
    state.summaries.row((id, month)) is some(saved)
      and result.mix.eligible_cents == sales.eligible_in(saved.lines, state.categories)
      and result.lines.size == saved.lines.size
      and every i, line in saved.lines {
        result.lines[i].cents == line.cents and result.lines[i].category == line.category
      }
  }

  _ = access.shop(state, caller, id)
  summary = error.found(state.summaries.get((id, month)))
  lines = summary.lines.map(line => {
    LineView {
      category: line.category,
      cents: line.cents,
      class: sales.classify(line, state.categories),
    }
  })

  SummaryView { month, mix: sales.mix_of(summary.lines, state.categories), lines }
}
