// The routes that follow terminals from shop to shop.
import error
import json { Json }
import server/http { Request, Response, SignedIn }
import server/verbs { Verbs }
import ./access { Admin }
import ./calendar
import ./state { database, State }
import ./terminal { Serial, Terminal, terminals_sent_to }

pub fn add_routes(edit router: http.Router<Text>) {
  router.write("POST /terminals/:serial/moves", move)
  router.read("GET /terminals/:serial", show)
  router.read("GET /shops/:id/terminals", list_at_shop)
}

data MoveView { at: Moment, shop: Text? }
MoveView is Json { writes_null = true }

data TerminalView { serial: Text, shop: Text?, moves: List<MoveView> }
TerminalView is Json { writes_null = true }

fn view(state: State, serial: Str, terminal: Terminal, now: Moment) -> TerminalView {
  moves = terminal.moves.entries.map(entry => MoveView { at: entry.since, shop: entry.value })
  TerminalView { serial, shop: terminal.holder_at(state, now), moves }
}

// `shop` has to be sent, and is null to take the terminal back.
data NewMove is Json { shop: Text??, at: Moment? = none }

fn move(admin: Admin, request: Request, serial: Serial, new: NewMove) -> Response {
  shop_id = error.check_field("shop", new.shop, "is needed")
  database.write(request, admin, (state, tx) => {
    terminal = record_move(edit state, serial, shop_id, new.at, tx.now)
    http.json_of(201, view(state, serial, terminal, tx.now))
  })
}

fn record_move(
  edit state: State,
  serial: Str,
  shop_id: Text?,
  date: Moment?,
  now: Moment,
) -> Terminal {
  claim if succeeds { state.terminals.row(serial) == some(result) }

  // A move with no date holds from now on, so the terminal never goes back to a shop by itself.
  claim every moment: Moment {
    if succeeds and date is none and now <= moment { result.placed_at(moment) == shop_id }
  }

  at = calendar.past_or_now(date, now)
  if shop_id is some(id) { check_destination(state, id, at) }

  var terminal = state.terminals.get(serial) else Terminal {}

  // The clock has been set back. Dropping the later move would lose it, if it's the clock that's
  // wrong now.
  if date is none and terminal.moves.entries.last() is some(last) and now < last.since {
    fail error.conflict("its last move is later than the server's clock", code: "clock_behind")
  }

  terminal.moves.set(at, shop_id)
  state.terminals.put(serial, terminal)
  terminal
}

fn check_destination(state: State, shop_id: Str, at: Moment) {
  shop = error.check_field("shop", state.shops.get(shop_id), "isn't registered")
  if shop.predecessor is not none and at < shop.opened_at {
    fail error.conflict("the shop was still the seller's then", code: "shop_not_bought_yet")
  }

  if shop.is_closed_at(at) {
    fail error.conflict("the shop had closed by then", code: "shop_closed")
  }
}

fn show(_: Admin, request: Request, serial: Serial) -> TerminalView {
  now = Clock.now()
  database.read(
    request,
    state => view(state, serial, error.found(state.terminals.get(serial)), now),
  )
}

data Serials is Json { items: List<Text> }

// The terminals that the shop has now.
fn list_at_shop(caller: SignedIn<Text>, request: Request, id: Str) -> Serials {
  now = Clock.now()
  database.read(request, state => {
    _ = access.shop(state, caller, id)
    held = terminals_sent_to(state, id)
      .filter(serial => state.terminals.get(serial)?.holder_at(state, now) == id)
    Serials { items: held.keys().sorted() }
  })
}
