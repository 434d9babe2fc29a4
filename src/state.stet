// The stored data. stored_rules.stet has the rules that every change to it has to follow.
part stored_rules

import error
import time { YearMonth }
import server/saved_state { Tx }
import server/store
import ./access { Role }
import ./calendar
import ./payment { Decision, Payment }
import ./sales { Categories, Lines }
import ./shop { Shop, lapses_after }
import ./statement { Line, Statement }
import ./terminal { Terminal }
import ./trades { Policies }

pub data ShopIndexes { owner: store.Index<Text>, siret: store.Index<Text> }

pub ShopIndexes is store.Indexes<Text, Shop> {
  fn add_keys(edit self, _id: Text, shop: Shop) {
    @owner.add(shop.owner_id)
    if shop.closure is none { @siret.add_unique(shop.siret) }
  }
}

// Finds a terminal by each shop that it has ever been moved to.
pub data TerminalIndexes { shop: store.Index<Text> }

pub TerminalIndexes is store.Indexes<Text, Terminal> {
  fn add_keys(edit self, _serial: Text, terminal: Terminal) {
    for move in terminal.moves.entries {
      if move.value is some(shop_id) { @shop.add(shop_id) }
    }
  }
}

// The lines are kept as they were sent, since each review classifies them afresh.
pub data Summary { lines: Lines }

// A cancelled payment is kept, so that a terminal's retry can't record it again.
pub data CheckedPayment { payment: Payment, decision: Decision, is_cancelled: Bool = false }

// A terminal's serial number, and the processor's reference.
pub type PaymentKey = (Text, Text)

pub data PaymentIndexes { time: store.Index<(Text, Moment)> }

pub PaymentIndexes is store.Indexes<PaymentKey, CheckedPayment> {
  fn add_keys(edit self, key: PaymentKey, checked: CheckedPayment) {
    @time.add((key.0, checked.payment.at))
  }
}

// A shop's id, and the month of its statement.
pub type StatementKey = (Text, YearMonth)

pub data StatementIndexes { month: store.Index<YearMonth> }

pub StatementIndexes is store.Indexes<StatementKey, Statement> {
  fn add_keys(edit self, key: StatementKey, _statement: Statement) { @month.add(key.1) }
}

// A statement's key, and then the line's position in it. Lines are saved ahead of their statement,
// and mean nothing without it.
pub type LineKey = (Text, YearMonth, Int)

pub type State {
  pub categories: Categories = store.Table(),
  pub policies: Policies = Policies {},
  pub shops: store.Table<Text, Shop, store.InMemory, ShopIndexes> = store.Table(),
  pub summaries: store.Table<(Text, YearMonth), Summary, store.OnDisk> = store.Table(),  // by shop
  pub terminals: store.Table<Text, Terminal, store.InMemory, TerminalIndexes> = store.Table(),
  pub payments: store.Table<PaymentKey, CheckedPayment, store.OnDisk, PaymentIndexes> =
    store.Table(),
  pub statements: store.Table<StatementKey, Statement, store.OnDisk, StatementIndexes> =
    store.Table(),
  pub statement_lines: store.Table<LineKey, Line, store.OnDisk> = store.Table(),
}

pub State is store.Tables

pub const database = saved_state.Database<State>.new()

// For an id that comes from an administrator who wants to change the shop.
pub fn State.open_shop(self, id: Str) -> Shop {
  shop = error.found(@shops.get(id))
  shop.check_open()
  shop
}

// For an id that comes from another row.
pub fn State.known_shop(self, id: Str) -> Shop {
  @shops.get(id) else panic("only registered shops are referred to, and none is ever removed")
}
