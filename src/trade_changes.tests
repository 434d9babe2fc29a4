// Which months a shop is judged on, once its trade has been set.
import json
import server/scenarios { Reply }
import ./scenes { report, set_clock, with_network }

with scenarios

fn set_trade(shop: Str, trade: Str) -> Reply {
  scenes.log_in("root").put("/shops/{shop}/trade", json.object().put("trade", trade).finish())
}

fn new_grocer() -> Text {
  grocer = `{"owner":"ann","name":"Épicerie","siret":"73282932000074","trade":"grocer"}`
  scenes.log_in("root").post("/shops", grocer).text_at("id")
}

test "a new shop whose trade is corrected still brings its past year" {
  with_network(network => {
    (ann, shop) = (network.ann, new_grocer())
    set_clock("2027-03-02T12:00:00Z")
    expect set_trade(shop, "bakery").text_at("trade") == "bakery"
    too_old = report(ann, shop, "2026-02")
    expect too_old.status() == 409 and too_old.text_at("error") == "month_out_of_turn"
    for (month, standing) in [
      ("2026-03", "probation"),
      ("2026-04", "probation"),
      ("2026-05", "full"),
    ] {
      reply = report(ann, shop, month, bread: 850, wine: 150)
      expect reply.status() == 201 and reply.text_at("standing") == standing
    }
  })
}

test "a buyer whose trade is corrected still reports from the month of the sale" {
  with_network(network => {
    sold = new_grocer()
    set_clock("2027-03-10T12:00:00Z")
    shop = scenes.sell_to(network.admin, sold, "bo", 3)
    set_clock("2027-04-02T12:00:00Z")
    expect set_trade(shop, "bakery").text_at("trade") == "bakery"

    bo = scenes.log_in("bo")
    too_old = report(bo, shop, "2027-02")
    expect too_old.status() == 409 and too_old.text_at("error") == "month_out_of_turn"
    march = report(bo, shop, "2027-03", bread: 850, wine: 150)
    expect march.status() == 201 and march.text_at("standing") == "probation"
  })
}
