// A check of the built server, for what a simulation can't show: real sockets and files, the
// largest requests, and speed. It's run in an empty folder, with the program's path in PROGRAM and
// its address in URL.
import exec
import json { Json }
import time
import ./support/built {
  Payment, get, log_in, post, put, send_payments, start, stop, sum_over_pages, timed,
}

data Line is Json { category: Text, cents: Int }

const payments = 5_000

fn main() {
  var server = start()
  api = log_in()

  // As many lines as are allowed, each with the longest name and the largest amount.
  category = "É".repeat(50)
  lines = List.filled(1_000, Line { category, cents: 100_000_000_000 })
  _ = put(api, "/categories/{category}", `{"class":"eligible"}`)

  bakery = `{"owner":"root","name":"Au Bon Pain","siret":"73282932000074","trade":"bakery"}`
  shop = post(api, "/shops", bakery).at("id").text()
  _ = post(api, "/terminals/T1/moves", json.object().put("shop", shop).finish())

  // These are over in Paris, and less than a year old there, even as a month turns.
  this_month = time.date(Clock.now()).year_month()
  timed(
    "11 of the largest summaries",
    () => for age in reverse 1..=11 {
      month = this_month.plus_months(-age) else panic("that's a month")
      _ = put(
        api,
        "/shops/{shop}/summaries/{month.text()}",
        json.object().put("lines", lines).finish(),
      )
    },
  )

  timed("listing them", () => {
    if get(api, "/shops/{shop}/summaries").at("items").items().count() != 11 {
      panic("a month is lost")
    }
  })

  timed("the largest basket", () => {
    basket = json.object().put("at", Clock.now()).put("cents", 100_000_000_000).put("lines", lines)
    verdict = put(api, "/terminals/T1/payments/largest", basket.finish())
      .at("decision")
      .at("verdict")
      .text()
    if verdict != "approved" { panic("the largest basket wasn't approved") }
  })

  at = Clock.now() + 1s
  send_payments(api, payments, clients: 20, n => Payment {
    serial: "T1",
    reference: "p{n}",
    at,
    cents: 950,
  })

  // They're really on the disk.
  _ = exec.stop(server, :kill, 0s)
  server = start()
  timed("listing them", () => {
    count = sum_over_pages(api, "/shops/{shop}/terminals/T1/payments", _ => 1)
    if count != payments + 1 { panic("a payment is lost") }
  })

  stop(server)
}
