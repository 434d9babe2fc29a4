// The routes that follow terminals from shop to shop.
import error
import json { Json }
import server/http { Request, Response, SignedIn }
import server/verbs { Verbs }
import ./access { Admin }
import ./calendar
import ./state { database, State }
import ./terminal { Serial, Terminal }

pub fn add_routes(edit router: http.Router<Text>) {
  router.write("POST /terminals/:serial/moves", move)
  router.read("GET /terminals/:serial", show)
  router.read("GET /shops/:id/terminals", list_at_shop)
}

data MoveView { at: Moment, shop: Text? }
MoveView is Json { writes_null = true }

data TerminalView { serial: Text, shop: Text?, moves: List<MoveView> }
TerminalView is Json { writes_null = true }

fn view(serial: Str, terminal: Terminal, now: Moment) -> TerminalView {
  moves = terminal.moves.entries.map(entry => MoveView { at: entry.since, shop: entry.value })
  TerminalView { serial, shop: terminal.placed_at(now), moves }
}

// `shop` has to be sent, and is null to take the terminal back.
data NewMove is Json { shop: Text??, at: Moment? = none }

fn move(admin: Admin, request: Request, serial: Serial, new: NewMove) -> Response {
  shop_id = error.check_field("shop", new.shop, "is needed")
  database.write(request, admin, (state, tx) => {
    at = calendar.past_or_now(new.at, tx.now)
    if shop_id is some(id) { check_destination(state, id) }

    var terminal = state.terminals.get(serial) else Terminal {}
    terminal.moves.set(at, shop_id)
    state.terminals.put(serial, terminal)
    http.json_of(201, view(serial, terminal, tx.now))
  })
}

fn check_destination(state: State, shop_id: Str) {
  _ = error.check_field("shop", state.shops.get(shop_id), "isn't registered")
}

fn show(_: Admin, request: Request, serial: Serial) -> TerminalView {
  now = Clock.now()
  database.read(request, state => view(serial, error.found(state.terminals.get(serial)), now))
}

data Serials is Json { items: List<Text> }

// The terminals that the shop has now.
fn list_at_shop(caller: SignedIn<Text>, request: Request, id: Str) -> Serials {
  now = Clock.now()
  database.read(request, state => {
    _ = access.shop(state, caller, id)
    ever_here = state.terminals.all_with_key(it => it.shop, id).to_list()
    Serials {
      items: ever_here.filter(((_, terminal)) => terminal.placed_at(now) == id).map(it => it.0),
    }
  })
}
