// A check of the built server, on statements for a shop with 100,000 payments that one move
// changes, and that are then cancelled. Each has the longest serial number and reference, and the
// largest amount.
import exec
import json
import tasks
import time { YearMonth }
import web
import server/rules
import server/saved_state
import server/store
import /src/assessment { reassess }
import /src/calendar
import /src/sales { Line }
import /src/shop { Shop }
import /src/state { ShopIndexes, State, Summary }
import ./support/built { delete, get, log_in, post, put, start, stop, timed }

const payers = 100
const payments_each = 1_000
const cents = 100_000_000_000
const total = payers * payments_each * cents

// The server's rules refuse a standing that's dated in the past, and a script can't set its clock.
// So the shops are saved by this store, which has no rules, before the server first starts.
type Seed { shops: store.Table<Text, Shop, store.InMemory, ShopIndexes> = store.Table() }
Seed is store.Tables

Seed is saved_state.Stored {
  fn rules(_before: Seed, _after: Seed, edit _tx: saved_state.Tx) {}
}

// A bakery that reported the three months before this one as it began, and so has full acceptance.
fn accepted_shop(number: Int, month: YearMonth) -> Shop {
  opened_at = calendar.start_of(month)
  var state = State {}
  var shop = Shop {
    owner_id: "ann",
    name: "Au Bon Pain",
    siret: number.zero_pad(14),
    trade: :bakery,
    opened_at,
    judged_from: calendar.shift(month, -3),
  }

  state.categories.put("bread", :eligible)  // allow(lost-edit): only the shop is wanted
  for reported in shop.judged_from.through(calendar.shift(month, -1)) {
    state.shops.put("new", Shop { ..shop, latest_month: reported })
    state.summaries.put(("new", reported), Summary { lines: [Line { category: "bread", cents }] })
    shop = reassess(edit state, "new", opened_at)
  }

  shop
}

fn save_shops(ids: [Text], month: YearMonth) {
  database = saved_state.Database<Seed>.new()
  with saved_state.Store = database.open() {
    database.change(rules.no_caller(), (seed, _) => {
      for i, id in ids { seed.shops.insert(id, accepted_shop(i, month)) }
    })

    database.close()
  }
}

// Issues a statement while another terminal goes on taking payments.
fn issue(api: web.Client, shop: Str, month: YearMonth, expected: [Int]) {
  timed("issuing a statement with {expected}", () => {
    (issued, _) = tasks.all(
      () => put(api, "/shops/{shop}/statements/{month.text()}", ""),
      () => {
        _ = tasks.sleep(100ms)
        timed("  a read meanwhile", () => { _ = get(api, "/trades") })
        payment = json.object().put("at", Clock.now()).put("cents", 950).finish()
        timed("  a payment meanwhile", () => {
          _ = put(api, "/terminals/T2/payments/{shop}-{month.text()}", payment)
        })
      },
    )

    amounts =
      ["payments", "adjustments", "payable", "debt"].map(it => issued.at("{it}_cents").int())
    if amounts != expected { panic("the statement has the wrong amounts") }
  })
}

fn sum_of_lines(api: web.Client, shop: Str, month: YearMonth) -> Int {
  var sum = 0, cursor: Text? = ""
  while cursor is some(from) {
    page = get(api, "/shops/{shop}/statements/{month.text()}/lines?limit=200&from={from}")
    for line in page.at("items").items() { sum += line.at("cents").int() }
    cursor = page.at("next").opt_text()
  }

  sum
}

fn reference(payer: Int, i: Int) -> Text { "{payer}-{i}".pad_end(100, 'x') }

fn main() {
  first = calendar.shift(calendar.month_at(Clock.now()), -4)
  (a, b) = ("a".repeat(32), "b".repeat(32))
  save_shops([a, b], first)
  var server = start()
  api = log_in()

  (serial, at) = ("T".repeat(64), calendar.start_of(first) + 48h)
  to_a = json.object().put("shop", a).put("at", at).finish()
  to_b = json.object().put("shop", b).put("at", at).finish()
  _ = post(api, "/terminals/{serial}/moves", to_a)
  timed("{payers * payments_each} payments", () => {
    _ = tasks.map_index(
      payers,
      payer => for i in 0..payments_each {
        payment = json.object().put("at", at + 1s * (i * payers + payer)).put("cents", cents)
        _ = put(api, "/terminals/{serial}/payments/{reference(payer, i)}", payment.finish())
      },
    )
  })

  issue(api, a, first, [total, 0, total, 0])
  _ = post(api, "/terminals/{serial}/moves", to_b)
  issue(api, a, calendar.shift(first, 1), [0, -total, 0, total])
  issue(api, b, calendar.shift(first, 1), [total, 0, total, 0])

  // They're really on the disk.
  _ = exec.stop(server, :kill, 0s)
  server = start()
  timed("listing what was taken back", () => {
    if sum_of_lines(api, a, calendar.shift(first, 1)) != -total { panic("a line is lost") }
  })

  _ = post(api, "/terminals/{serial}/moves", to_a)
  issue(api, a, calendar.shift(first, 2), [0, total, 0, 0])
  issue(api, b, calendar.shift(first, 2), [0, -total, 0, total])

  timed("cancelling them", () => {
    _ = tasks.map_index(
      payers,
      payer => for i in 0..payments_each {
        delete(api, "/terminals/{serial}/payments/{reference(payer, i)}")
      },
    )
  })

  timed("listing what's left", () => {
    for page in [
      get(api, "/terminals/{serial}/payments"),
      get(api, "/shops/{a}/terminals/{serial}/payments"),
    ] {
      if page.at("items").items().count() != 0 { panic("a cancelled payment is listed") }
    }
  })

  issue(api, a, calendar.shift(first, 3), [0, -total, 0, total])
  stop(server)
}
