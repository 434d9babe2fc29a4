// The routes that register shops and show them.
import error
import json { Json }
import time { YearMonth }
import server/http { Created, Reply, Request, Response, SignedIn }
import server/saved_state { Tx }
import server/verbs { Verbs }
import ./access { Admin }
import ./calendar
import ./paging { Listing, Wanted }
import ./review { Standing }
import ./shop { Acceptance, Closure, Name, Shop, Siret }
import ./state { database, State }
import ./trades { Trade }

pub fn add_routes(edit router: http.Router<Text>) {
  router.write("POST /shops", register)
  router.read("GET /shops", list)
  router.read("GET /shops/:id", show)
  router.read("GET /shops/:id/history", show_history)
  router.write("PUT /shops/:id/trade", change_trade)
  router.write("POST /shops/:id/closure", close)
  router.write("POST /shops/:id/sale", sell)
}

pub data ShopView {
  id: Text,
  name: Text,
  siret: Text,
  trade: Trade,
  opened_at: Moment,
  standing: Text,
  accepts: Acceptance,
  lapses_at: Moment?,
  latest_month: YearMonth?,
  closed_at: Moment?,
}

pub ShopView is Json { writes_null = true }

pub fn view(id: Str, shop: Shop, now: Moment) -> ShopView {
  ShopView {
    id,
    name: shop.name,
    siret: shop.siret,
    trade: shop.trade,
    opened_at: shop.opened_at,
    standing: if shop.closure is none { standing_name(shop.standing()) } else { "closed" },
    accepts: shop.acceptance_at(now),
    lapses_at: shop.lapses_at(),
    latest_month: shop.latest_month,
    closed_at: shop.closure?.at,
  }
}

table standing_name(standing: Standing) -> Str {
  :pending       => "pending"
  :refused       => "refused"
  :probation(_)  => "probation"
  :eligible_only => "eligible_only"
  :full          => "full"
  :ended         => "ended"
}

// `owner` is the name of an account.
data NewShop is Json { owner: Text, name: Name, siret: Siret, trade: Trade }

fn register(admin: Admin, request: Request, new: NewShop) -> Response {
  database.write(request, admin, (state, tx) => {
    shop = Shop {
      owner_id: find_owner(tx, new.owner),
      name: new.name,
      siret: new.siret,
      trade: new.trade,
      opened_at: tx.now,
      judged_from: calendar.shift(calendar.month_at(tx.now), -12),  // It may bring a year's sales.
    }

    id = tx.new_id()
    add_shop(edit state, id, shop)
    Created(view(id, shop, tx.now)).respond()
  })
}

fn find_owner(tx: Tx, name: Str) -> Text {
  error.check_field("owner", tx.members.by_name(name)?.id, "has no account")
}

fn add_shop(edit state: State, id: Str, shop: Shop) {
  if state.shops.has_conflict(id, shop) {
    fail error.conflict("an open shop already has that SIRET", code: "siret_taken")
  }

  state.shops.insert(id, shop)
}

data NewTrade is Json { trade: Trade }

fn change_trade(admin: Admin, request: Request, id: Str, new: NewTrade) -> Response {
  database.write(request, admin, (state, tx) => {
    var shop = state.open_shop(id)
    shop.change_trade(new.trade, tx.now)
    state.shops.put(id, shop)
    http.json_of(200, view(id, shop, tx.now))
  })
}

data Closing is Json { at: Moment? = none }

fn close(admin: Admin, request: Request, id: Str, closing: Closing) -> Response {
  database.write(request, admin, (state, tx) => {
    closure = Closure { at: calendar.past_or_now(closing.at, tx.now), successor: none }
    http.json_of(200, view(id, close_shop(edit state, id, closure), tx.now))
  })
}

fn close_shop(edit state: State, id: Str, closure: Closure) -> Shop {
  var shop = state.open_shop(id)
  if closure.at < shop.opened_at {
    fail error.with_field(error.bad_request("can't be before the shop opened"), "at")
  }

  shop.closure = closure
  state.shops.put(id, shop)
  shop
}

data Sale is Json { owner: Text, siret: Siret, at: Moment? = none }

// The buyer gets a new shop, which has the seller's terminals, but not its sales or its standing.
fn sell(admin: Admin, request: Request, id: Str, sale: Sale) -> Response {
  database.write(request, admin, (state, tx) => {
    (at, new_id) = (calendar.past_or_now(sale.at, tx.now), tx.new_id())
    sold = close_shop(edit state, id, Closure { at, successor: new_id })
    bought = Shop {
      owner_id: find_owner(tx, sale.owner),
      name: sold.name,
      siret: sale.siret,
      trade: sold.trade,
      opened_at: at,
      judged_from: calendar.month_at(at),
      predecessor: id,
    }

    add_shop(edit state, new_id, bought)
    Created(view(new_id, bought, tx.now)).respond()
  })
}

fn list(caller: SignedIn<Text>, request: Request, wanted: Wanted) -> Listing<ShopView> {
  now = Clock.now()
  database.read(request, state => {
    Listing(access.shop_page(state, caller, wanted, (id, shop) => view(id, shop, now)))
  })
}

fn show(caller: SignedIn<Text>, request: Request, id: Str) -> ShopView {
  view(id, database.read(request, state => access.shop(state, caller, id)), Clock.now())
}

data StatusView is Json { since: Moment, standing: Text, lapses_at: Moment }
data History is Json { items: List<StatusView> }

fn show_history(caller: SignedIn<Text>, request: Request, id: Str) -> History {
  shop = database.read(request, state => access.shop(state, caller, id))
  items = shop.statuses.entries.map(entry => StatusView {
    since: entry.since,
    standing: standing_name(entry.value.standing),
    lapses_at: entry.value.lapses_at,
  })

  History { items }
}
