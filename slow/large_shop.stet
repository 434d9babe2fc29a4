// A check of the built server, on statements for a shop whose ten terminals take 2,000,000 payments
// in one month. Each kind of line comes in that number, while other payments go on. slow/run.sh
// runs it.
import exec
import json
import web
import /src/calendar
import /test/support/built { Payment, log_in, post, send_payments, start, stop, timed }
import /test/support/settling { issue, save_shops, sum_of_lines }

const terminals = 10
const payments = 2_000_000
const clients = 100
const total = 1_900_000_000

fn move_all(api: web.Client, shop: Str?, at: Moment) {
  move = json.object().put("shop", shop).put("at", at).finish()
  for n in 0..terminals { _ = post(api, "/terminals/TILL-{n}/moves", move) }
}

fn main() {
  first = calendar.shift(calendar.month_at(Clock.now()), -5)
  shop = "a".repeat(32)
  save_shops([shop], first)
  var server = start()
  api = log_in()

  at = calendar.start_of(first) + 48h
  move_all(api, shop, at)
  send_payments(api, payments, clients, n => Payment {
    serial: "TILL-{n % terminals}",
    reference: "{n % clients}-{n / clients}",
    at: at + 1s * n,
    cents: 950,
  })

  issue(api, shop, first, [total, 0, total, 0])
  issue(api, shop, calendar.shift(first, 1), [0, 0, 0, 0])
  move_all(api, none, at)
  issue(api, shop, calendar.shift(first, 2), [0, -total, 0, total])
  move_all(api, shop, at)
  issue(api, shop, calendar.shift(first, 3), [0, total, 0, 0])

  // The shop now has 6,000,000 lines behind it, and they're really on the disk.
  _ = exec.stop(server, :kill, 0s)
  server = start()
  issue(api, shop, calendar.shift(first, 4), [0, 0, 0, 0])
  timed("listing the first statement's lines", () => {
    if sum_of_lines(api, shop, first) != total { panic("a line is lost") }
  })

  stop(server)
}
