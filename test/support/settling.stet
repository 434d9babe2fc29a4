// For the scripts that issue statements: shops that were accepted months ago, and a check of one
// statement.
import json
import tasks
import time { YearMonth }
import web
import server/rules
import server/saved_state
import server/store
import /src/assessment { reassess }
import /src/calendar
import /src/sales { Line }
import /src/shop { Shop }
import /src/state { ShopIndexes, State, Summary }
import ./built { get, put, sum_over_pages, timed }

// The server's rules refuse a standing that's dated in the past, and a script can't set its clock.
// So the shops are saved by this store, which has no rules, before the server first starts.
type Seed { shops: store.Table<Text, Shop, store.InMemory, ShopIndexes> = store.Table() }
Seed is store.Tables

Seed is saved_state.Stored {
  fn rules(_before: Seed, _after: Seed, edit _tx: saved_state.Tx) {}
}

// A bakery that reported the three months before this one as it began, and so has full acceptance.
fn accepted_shop(number: Int, month: YearMonth) -> Shop {
  opened_at = calendar.start_of(month)
  var state = State {}
  var shop = Shop {
    owner_id: "ann",
    name: "Au Bon Pain",
    siret: number.zero_pad(14),
    trade: :bakery,
    opened_at,
    judged_from: calendar.shift(month, -3),
  }

  state.categories.put("bread", :eligible)  // allow(lost-edit): only the shop is wanted
  for reported in shop.judged_from.through(calendar.shift(month, -1)) {
    state.shops.put("new", Shop { ..shop, latest_month: reported })
    state.summaries.put(("new", reported), Summary {
      lines: [Line { category: "bread", cents: 100 }],
    })

    shop = reassess(edit state, "new", opened_at)
  }

  shop
}

pub fn save_shops(ids: [Text], month: YearMonth) {
  database = saved_state.Database<Seed>.new()
  with saved_state.Store = database.open() {
    database.change(rules.no_caller(), (seed, _) => {
      for i, id in ids { seed.shops.insert(id, accepted_shop(i, month)) }
    })

    database.close()
  }
}

// Issues a statement while another terminal goes on taking payments.
pub fn issue(api: web.Client, shop: Str, month: YearMonth, expected: [Int]) {
  timed("issuing a statement with {expected}", () => {
    issued = tasks.cancel_when(
      () => put(api, "/shops/{shop}/statements/{month.text()}", ""),
      () => keep_paying(api),
    )

    amounts =
      ["payments", "adjustments", "payable", "debt"].map(it => issued.at("{it}_cents").int())
    if amounts != expected { panic("the statement has the wrong amounts") }
  })
}

// Reads and pays ten times a second, until it's canceled.
fn keep_paying(api: web.Client) {
  var slowest = 0s
  while tasks.sleep(100ms) is not :canceled {
    (began, now) = (Clock.monotonic(), Clock.now())
    tasks.uncanceled(1m, () => {
      _ = get(api, "/trades")
      payment = json.object().put("at", now).put("cents", 950).finish()
      _ = put(api, "/terminals/T2/payments/{now.micros()}", payment)
    }) catch _ {
      panic("a read or a payment failed during a statement")
    }

    slowest = max(slowest, Clock.monotonic() - began)
  }

  Console.print("  the slowest read and payment meanwhile: {slowest.ms()} ms")
}

pub fn sum_of_lines(api: web.Client, shop: Str, month: YearMonth) -> Int {
  path: Url = "/shops/{shop}/statements/{month.text()}/lines"
  sum_over_pages(api, path, line => line.at("cents").int())
}
