import server/scenarios { day, move_clock }
import ./scenes {
  grant_full, log_in, new_shop, pay, place, report, sell_to, sign_up, with_network, with_server,
}

with scenarios

test "an owner sees only their own shops, and an administrator sees them all" {
  with_server(() => {
    (admin, ann, bo) = (log_in("root"), sign_up("ann"), sign_up("bo"))
    (anns, bos) = (new_shop(admin, "ann", 1), new_shop(admin, "bo", 2))

    expect ann.get("/shops/{anns}").text_at("siret") == "00000000000001"
    expect ann.get("/shops/{bos}").status() == 404
    expect admin.get("/shops/{bos}").status() == 200
    expect bo.get("/shops").int_at("items.size") == 1
    expect bo.get("/shops").text_at("items.0.id") == bos
    expect admin.get("/shops").int_at("items.size") == 2
  })
}

test "a shop needs an administrator, an owner's account and a SIRET of its own" {
  with_server(() => {
    (admin, ann) = (log_in("root"), sign_up("ann"))
    shop = `{"owner":"ann","name":"Au Bon Pain","siret":"73282932000074","trade":"bakery"}`

    expect ann.post("/shops", shop).status() == 403
    expect admin.post("/shops", shop.replace("ann", "zed")).text_at("field") == "owner"
    expect admin.post("/shops", shop.replace("74", "")).text_at("field") == "siret"
    expect admin.post("/shops", shop).status() == 201
    expect admin.post("/shops", shop).text_at("error") == "siret_taken"
  })
}

test "a buyer gets the shop's terminals, but not its approval or its sales" {
  with_network(network => {
    (admin, bank, ann, bo) = (network.admin, network.bank, network.ann, network.bo)
    grant_full(ann, network.anns)
    _ = place(admin, "T1", network.anns)
    move_clock(1h)
    bought = sell_to(admin, network.anns, "bo", 3, "2027-03-01T09:30:00Z")

    before = pay(bank, "T1", "p1", "2027-03-01T09:29:59Z")
    expect before.text_at("decision.shop") == network.anns
    expect before.text_at("decision.verdict") == "approved"
    after = pay(bank, "T1", "p2", "2027-03-01T09:30:00Z")
    expect after.text_at("decision.shop") == bought
    expect after.text_at("decision.verdict") == "shop_not_accepted"

    expect bo.get("/shops/{bought}").text_at("standing") == "pending"
    expect bo.get("/shops/{bought}/terminals").json_at("items") == `["T1"]`
    expect bo.get("/shops/{network.anns}/summaries").status() == 404
    expect report(bo, bought, "2027-02").text_at("error") == "month_out_of_turn"

    expect ann.get("/shops/{network.anns}").text_at("standing") == "closed"
    expect ann.get("/shops/{network.anns}").text_at("accepts") == "nothing"
    expect ann.get("/shops/{network.anns}/terminals").json_at("items") == `[]`
    expect ann.get("/shops/{bought}").status() == 404
  })
}

test "sales and moves come out the same in whichever order they're reported" {
  with_network(network => {
    admin = network.admin
    _ = place(admin, "LEFT", network.anns)
    move_clock(1h)
    second = sell_to(admin, network.anns, "bo", 1, "2027-03-01T09:30:00Z")
    third = sell_to(admin, second, "ann", 1, "2027-03-01T09:40:00Z")

    // It turns out that one terminal left before the first sale, and another arrived.
    earlier = "2027-03-01T09:20:00Z"
    expect place(admin, "LEFT", network.bos, earlier).text_at("shop") == network.bos
    expect place(admin, "CAME", third, earlier).text_at("error") == "shop_not_bought_yet"
    expect place(admin, "CAME", network.anns, earlier).text_at("shop") == third
    expect admin.get("/shops/{third}/terminals").json_at("items") == `["CAME"]`
    expect pay(network.bank, "CAME", "p1", "2027-03-01T09:35:00Z").text_at("decision.shop")
      == second
  })
}

test "a closed shop has no terminals, takes nothing more, and frees its SIRET" {
  with_network(network => {
    (admin, shop) = (network.admin, network.anns)
    grant_full(network.ann, shop)
    _ = place(admin, "T1", shop)
    move_clock(1h)
    for at in ["2027-03-01T08:00:00Z", "2027-03-01T11:00:00Z"] {
      expect admin.post("/shops/{shop}/closure", "\{\"at\":\"{at}\"\}").text_at("field") == "at"
    }

    expect admin.post("/shops/{shop}/closure", `{}`).text_at("accepts") == "nothing"
    expect pay(network.bank, "T1", "p1", "2027-03-01T10:01:00Z").text_at("decision.verdict")
      == "no_shop"
    for reply in [
      admin.post("/shops/{shop}/closure", `{}`),
      admin.post("/shops/{shop}/review", ""),
      report(network.ann, shop, "2027-02"),
      place(admin, "T2", shop),
    ] {
      expect reply.text_at("error") == "shop_closed"
    }

    expect new_shop(admin, "bo", 1) != shop
  })
}

test "a sale that's refused leaves the shop open" {
  with_network(network => {
    sale = `{"owner":"bo","siret":"00000000000002"}`
    expect network.admin.post("/shops/{network.anns}/sale", sale).text_at("error") == "siret_taken"
    expect network.ann.get("/shops/{network.anns}").text_at("standing") == "pending"
  })
}

test "a buyer reports from the month of the sale, however late the sale is reported" {
  with_network(network => {
    move_clock(day * 130)
    (admin, bo) = (log_in("root"), log_in("bo"))
    bought = sell_to(admin, network.anns, "bo", 3, "2027-03-31T22:00:00Z")  // April, in Paris

    expect report(bo, bought, "2027-03").text_at("error") == "month_out_of_turn"
    for (month, standing) in [
      ("2027-04", "probation"),
      ("2027-05", "probation"),
      ("2027-06", "full"),
    ] {
      expect report(bo, bought, month).text_at("standing") == standing
    }
  })
}
