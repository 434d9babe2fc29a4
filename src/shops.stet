// The routes that register shops and show them.
import error
import json { Json }
import time { YearMonth }
import server/http { Created, Reply, Request, Response, SignedIn }
import server/saved_state { Tx }
import server/verbs { Verbs }
import ./access { Admin }
import ./calendar
import ./paging { Listing, Wanted }
import ./review { Standing }
import ./shop { Acceptance, Name, Shop, Siret }
import ./state { database, State }
import ./trades { Trade }

pub fn add_routes(edit router: http.Router<Text>) {
  router.write("POST /shops", register)
  router.read("GET /shops", list)
  router.read("GET /shops/:id", show)
  router.read("GET /shops/:id/history", show_history)
}

pub data ShopView {
  id: Text,
  name: Text,
  siret: Text,
  trade: Trade,
  opened_at: Moment,
  standing: Text,
  accepts: Acceptance,
  lapses_at: Moment?,
  latest_month: YearMonth?,
}

pub ShopView is Json { writes_null = true }

pub fn view(id: Str, shop: Shop, now: Moment) -> ShopView {
  ShopView {
    id,
    name: shop.name,
    siret: shop.siret,
    trade: shop.trade,
    opened_at: shop.opened_at,
    standing: standing_name(shop.standing()),
    accepts: shop.acceptance_at(now),
    lapses_at: shop.statuses.entries.last()?.value.lapses_at,
    latest_month: shop.latest_month,
  }
}

table standing_name(standing: Standing) -> Str {
  :pending       => "pending"
  :refused       => "refused"
  :probation(_)  => "probation"
  :eligible_only => "eligible_only"
  :full          => "full"
  :ended         => "ended"
}

// `owner` is the name of an account.
data NewShop is Json { owner: Text, name: Name, siret: Siret, trade: Trade }

fn register(admin: Admin, request: Request, new: NewShop) -> Response {
  database.write(request, admin, (state, tx) => {
    shop = Shop {
      owner_id: find_owner(tx, new.owner),
      name: new.name,
      siret: new.siret,
      trade: new.trade,
      opened_at: tx.now,
      judged_from: calendar.shift(calendar.month_at(tx.now), -12),  // It may bring a year's sales.
    }

    id = add_shop(edit state, edit tx, shop)
    Created(view(id, shop, tx.now)).respond()
  })
}

fn find_owner(tx: Tx, name: Str) -> Text {
  error.check_field("owner", tx.members.by_name(name)?.id, "has no account")
}

fn add_shop(edit state: State, edit tx: Tx, shop: Shop) -> Text {
  id = tx.new_id()
  if state.shops.has_conflict(id, shop) {
    fail error.conflict("an open shop already has that SIRET", code: "siret_taken")
  }

  state.shops.insert(id, shop)
  id
}

fn list(caller: SignedIn<Text>, request: Request, wanted: Wanted) -> Listing<ShopView> {
  now = Clock.now()
  database.read(request, state => {
    Listing(access.shop_page(state, caller, wanted, (id, shop) => view(id, shop, now)))
  })
}

fn show(caller: SignedIn<Text>, request: Request, id: Str) -> ShopView {
  view(id, database.read(request, state => access.shop(state, caller, id)), Clock.now())
}

data StatusView is Json { since: Moment, standing: Text, lapses_at: Moment }
data History is Json { items: List<StatusView> }

fn show_history(caller: SignedIn<Text>, request: Request, id: Str) -> History {
  shop = database.read(request, state => access.shop(state, caller, id))
  items = shop.statuses.entries.map(entry => StatusView {
    since: entry.since,
    standing: standing_name(entry.value.standing),
    lapses_at: entry.value.lapses_at,
  })

  History { items }
}
