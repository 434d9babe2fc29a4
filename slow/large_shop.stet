// A check of the built server, on statements for a shop whose ten terminals take 2,000,000 payments
// in one month. slow/run.sh runs it.
import json
import tasks
import /src/calendar
import /test/support/built { log_in, post, put, start, stop, timed }
import /test/support/settling { issue, save_shops }

const terminals = 10
const payers = 100
const payments_each = 20_000

fn main() {
  first = calendar.shift(calendar.month_at(Clock.now()), -4)
  shop = "a".repeat(32)
  save_shops([shop], first)
  server = start()
  api = log_in()

  at = calendar.start_of(first) + 48h
  for n in 0..terminals {
    _ = post(
      api,
      "/terminals/TILL-{n}/moves",
      json.object().put("shop", shop).put("at", at).finish(),
    )
  }

  timed("{payers * payments_each} payments", () => {
    _ = tasks.map_index(
      payers,
      payer => for i in 0..payments_each {
        payment = json.object().put("at", at + 100s * i + 1s * payer).put("cents", 950).finish()
        _ = put(api, "/terminals/TILL-{payer % terminals}/payments/{payer}-{i}", payment)
      },
    )
  })

  issue(api, shop, first, [1_900_000_000, 0, 1_900_000_000, 0])
  issue(api, shop, calendar.shift(first, 1), [0, 0, 0, 0])
  stop(server)
}
