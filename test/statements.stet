// A check of the built server, on statements for a shop with 100,000 payments that one move
// changes, and that are then cancelled. Each has the longest serial number and reference, and the
// largest amount.
import exec
import json
import /src/calendar
import ./support/built {
  Payment, delete, flood, get, log_in, post, send_payments, start, stop, timed,
}
import ./support/settling { issue, save_shops, sum_of_lines }

const payments = 100_000
const clients = 100
const cents = 100_000_000_000
const total = payments * cents

fn reference(n: Int) -> Text { "{n % clients}-{n / clients}".pad_end(100, 'x') }

fn main() {
  first = calendar.shift(calendar.month_at(Clock.now()), -4)
  (a, b) = ("a".repeat(32), "b".repeat(32))
  save_shops([a, b], first)
  var server = start()
  api = log_in()

  (serial, at) = ("T".repeat(64), calendar.start_of(first) + 48h)
  to_a = json.object().put("shop", a).put("at", at).finish()
  to_b = json.object().put("shop", b).put("at", at).finish()
  _ = post(api, "/terminals/{serial}/moves", to_a)
  send_payments(api, payments, clients, n => Payment {
    serial,
    reference: reference(n),
    at: at + 1s * n,
    cents,
  })

  issue(api, a, first, [total, 0, total, 0])
  _ = post(api, "/terminals/{serial}/moves", to_b)
  issue(api, a, calendar.shift(first, 1), [0, -total, 0, total])
  issue(api, b, calendar.shift(first, 1), [total, 0, total, 0])

  // They're really on the disk.
  _ = exec.stop(server, :kill, 0s)
  server = start()
  timed("listing what was taken back", () => {
    if sum_of_lines(api, a, calendar.shift(first, 1)) != -total { panic("a line is lost") }
  })

  _ = post(api, "/terminals/{serial}/moves", to_a)
  issue(api, a, calendar.shift(first, 2), [0, total, 0, 0])
  issue(api, b, calendar.shift(first, 2), [0, -total, 0, total])

  timed("cancelling them", () => {
    flood(payments, clients, n => delete(api, "/terminals/{serial}/payments/{reference(n)}"))
  })

  timed("listing what's left", () => {
    for page in [
      get(api, "/terminals/{serial}/payments"),
      get(api, "/shops/{a}/terminals/{serial}/payments"),
    ] {
      if page.at("items").items().count() != 0 { panic("a cancelled payment is listed") }
    }
  })

  issue(api, a, calendar.shift(first, 3), [0, -total, 0, total])
  stop(server)
}
