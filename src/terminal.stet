// A payment terminal, where it has been, and which shops have had it.
import ./state { State }
import ./timeline { Timeline }

// Lower case is refused, so that one terminal can't be at two shops under two spellings.
pub type Serial = Text
  where 1 <= it.size <= 64 and it.bytes.all(b => b is 'A'..='Z' | '0'..='9' | '-')

// A move has a shop's id, or none if the terminal was taken back. A timeline has one value at each
// moment, so a terminal can't be at two shops at once.
pub data Terminal { moves: Timeline<Text?> = Timeline() }

pub fn Terminal.placed_at(self, moment: Moment) -> Text? {
  claim if @moves.at(moment) is some(place) { result == place } else { result is none }

  @moves.at(moment) else none
}

// The shop that had the terminal. That's where it was last put, or whoever had bought that shop by
// then. A sale isn't saved as a move, so the two can be reported in either order.
pub fn Terminal.holder_at(self, state: State, moment: Moment) -> Text? {
  claim if result is some(id) { is_open(state, id, moment) }
  claim if @placed_at(moment) is none { result is none }
  claim if @placed_at(moment) is some(id) and is_open(state, id, moment) { result == id }

  // It passes through each sale in turn, and by the first claim, through all that there were by
  // then.
  claim any sales: Sales {
    result == passed_to(state, @placed_at(moment), moment, sales)
  }

  var holder = @placed_at(moment)
  spec var followed = Sales { count: 0 }
  loop {
    invariant followed.count >= 0
      and holder == passed_to(state, @placed_at(moment), moment, followed)

    shop = state.known_shop(try holder)
    if not shop.is_closed_at(moment) { return holder }
    holder = shop.closure?.successor
    spec followed = Sales { count: followed.count + 1 }
  }
}

spec data Sales { count: Int }

// Who had the terminals of the shop `start` at that moment, following at most this many sales. If
// a shop closed with no buyer, nobody did.
spec fn passed_to(state: State, start: Text?, moment: Moment, sales: Sales) -> Text? {
  require (start?.size else 0) <= Size.max_items()
  claim (result?.size else 0) <= Size.max_items()
  decreases sales.count

  if sales.count <= 0 { return start }
  id = try passed_to(state, start, moment, Sales { count: sales.count - 1 })
  if state.shops.row(id)?.closure is some(closure) and closure.at <= moment {
    closure.successor
  } else {
    id
  }
}

spec fn is_open(state: State, shop_id: Str, moment: Moment) -> Bool {
  state.shops.row(shop_id) is some(shop) and not shop.is_closed_at(moment)
}

// The serial numbers of the terminals that were ever moved to this shop, or to one that it was
// bought from. It can't have had any others.
pub fn terminals_sent_to(state: State, id: Str) -> Set<Text> {
  var serials = Set<Text>()
  for shop_id in lineage(state, id) {
    serials.extend(state.terminals.all_with_key(it => it.shop, shop_id).keys())
  }

  serials
}

// The shop didn't have the terminal before the first of these moments, or from the second on. That
// saves reading the payments of the shops that had it before and after.
pub fn time_with(state: State, id: Str, serial: Str) -> (Moment, Moment?)? {
  shop = state.known_shop(id)
  (came, left) = try state.terminals.get(serial)?.time_among(lineage(state, id))
  since = if shop.predecessor is none { came } else { max(came, shop.opened_at) }
  (since, [left, shop.closure?.at].filter_map(moment => moment).min())
}

// When it first came to one of these shops, and when it left them for good, if it has.
fn Terminal.time_among(self, shop_ids: [Text]) -> (Moment, Moment?)? {
  moves = @moves.entries
  first = try moves.first_where(move => move.value is some(id) and shop_ids.has(id))
  last = try moves.find_last_where(move => move.value is some(id) and shop_ids.has(id))
  (first.since, moves.get(last + 1)?.since)
}

// This shop's id, and then those of the shops that it was bought from, one sale after another.
fn lineage(state: State, id: Str) -> List<Text> {
  var ids = List<Text>(), next: Text? = id
  while next is some(current) {
    ids.push(current)
    next = state.known_shop(current).predecessor
  }

  ids
}
