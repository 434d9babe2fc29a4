// The routes that register shops and show them.
import error
import json { Json }
import server/http { Created, Reply, Request, Response, SignedIn }
import server/saved_state { Tx }
import server/verbs { Verbs }
import ./access { Admin }
import ./paging { Listing, Wanted }
import ./shop { Name, Shop, Siret }
import ./state { database, State }
import ./trades { Trade }

pub fn add_routes(edit router: http.Router<Text>) {
  router.write("POST /shops", register)
  router.read("GET /shops", list)
  router.read("GET /shops/:id", show)
}

data ShopView { id: Text, name: Text, siret: Text, trade: Trade, opened_at: Moment }
ShopView is Json { writes_null = true }

fn view(id: Str, shop: Shop) -> ShopView {
  ShopView { id, name: shop.name, siret: shop.siret, trade: shop.trade, opened_at: shop.opened_at }
}

// `owner` is the name of an account.
data NewShop is Json { owner: Text, name: Name, siret: Siret, trade: Trade }

fn register(admin: Admin, request: Request, new: NewShop) -> Response {
  database.write(request, admin, (state, tx) => {
    owner_id = find_owner(tx, new.owner)
    shop = Shop { owner_id, name: new.name, siret: new.siret, trade: new.trade, opened_at: tx.now }
    id = add_shop(edit state, edit tx, shop)
    Created(view(id, shop)).respond()
  })
}

fn find_owner(tx: Tx, name: Str) -> Text {
  error.check_field("owner", tx.members.by_name(name)?.id, "has no account")
}

fn add_shop(edit state: State, edit tx: Tx, shop: Shop) -> Text {
  id = tx.new_id()
  if state.shops.has_conflict(id, shop) {
    fail error.conflict("an open shop already has that SIRET", code: "siret_taken")
  }

  state.shops.insert(id, shop)
  id
}

fn list(caller: SignedIn<Text>, request: Request, wanted: Wanted) -> Listing<ShopView> {
  database.read(request, state => {
    Listing(access.shop_page(state, caller, wanted, (id, shop) => view(id, shop)))
  })
}

fn show(caller: SignedIn<Text>, request: Request, id: Str) -> ShopView {
  database.read(request, state => view(id, access.shop(state, caller, id)))
}
