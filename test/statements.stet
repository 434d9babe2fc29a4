// A check of the built server, on statements for a shop with 100,000 payments that one move
// changes, and that are then cancelled. Each has the longest serial number and reference, and the
// largest amount.
import exec
import json
import tasks
import /src/calendar
import ./support/built { delete, get, log_in, post, put, start, stop, timed }
import ./support/settling { issue, save_shops, sum_of_lines }

const payers = 100
const payments_each = 1_000
const cents = 100_000_000_000
const total = payers * payments_each * cents

fn reference(payer: Int, i: Int) -> Text { "{payer}-{i}".pad_end(100, 'x') }

fn main() {
  first = calendar.shift(calendar.month_at(Clock.now()), -4)
  (a, b) = ("a".repeat(32), "b".repeat(32))
  save_shops([a, b], first)
  var server = start()
  api = log_in()

  (serial, at) = ("T".repeat(64), calendar.start_of(first) + 48h)
  to_a = json.object().put("shop", a).put("at", at).finish()
  to_b = json.object().put("shop", b).put("at", at).finish()
  _ = post(api, "/terminals/{serial}/moves", to_a)
  timed("{payers * payments_each} payments", () => {
    _ = tasks.map_index(
      payers,
      payer => for i in 0..payments_each {
        payment = json.object().put("at", at + 1s * (i * payers + payer)).put("cents", cents)
        _ = put(api, "/terminals/{serial}/payments/{reference(payer, i)}", payment.finish())
      },
    )
  })

  issue(api, a, first, [total, 0, total, 0])
  _ = post(api, "/terminals/{serial}/moves", to_b)
  issue(api, a, calendar.shift(first, 1), [0, -total, 0, total])
  issue(api, b, calendar.shift(first, 1), [total, 0, total, 0])

  // They're really on the disk.
  _ = exec.stop(server, :kill, 0s)
  server = start()
  timed("listing what was taken back", () => {
    if sum_of_lines(api, a, calendar.shift(first, 1)) != -total { panic("a line is lost") }
  })

  _ = post(api, "/terminals/{serial}/moves", to_a)
  issue(api, a, calendar.shift(first, 2), [0, total, 0, 0])
  issue(api, b, calendar.shift(first, 2), [0, -total, 0, total])

  timed("cancelling them", () => {
    _ = tasks.map_index(
      payers,
      payer => for i in 0..payments_each {
        delete(api, "/terminals/{serial}/payments/{reference(payer, i)}")
      },
    )
  })

  timed("listing what's left", () => {
    for page in [
      get(api, "/terminals/{serial}/payments"),
      get(api, "/shops/{a}/terminals/{serial}/payments"),
    ] {
      if page.at("items").items().count() != 0 { panic("a cancelled payment is listed") }
    }
  })

  issue(api, a, calendar.shift(first, 3), [0, -total, 0, total])
  stop(server)
}
