import tasks
import server/scenarios { move_clock, wait }
import ./scenes { place, with_network }

with scenarios

test "a terminal leaves one shop as it joins another" {
  with_network(network => {
    (admin, anns, bos) = (network.admin, network.anns, network.bos)
    expect admin.get("/terminals/T1").status() == 404
    expect place(admin, "T1", anns).status() == 201
    expect network.ann.get("/shops/{anns}/terminals").json_at("items") == `["T1"]`

    wait(1s)
    expect place(admin, "T1", bos).int_at("moves.size") == 2
    expect network.ann.get("/shops/{anns}/terminals").json_at("items") == `[]`
    expect network.bo.get("/shops/{bos}/terminals").json_at("items") == `["T1"]`

    expect admin.post("/terminals/T1/moves", `{"shop":null}`).json_at("shop") == "null"
    expect network.bo.get("/shops/{bos}/terminals").json_at("items") == `[]`
  })
}

test "a move that's reported late holds only until the next known one" {
  with_network(network => {
    _ = place(network.admin, "T1", network.anns, "2027-02-20T00:00:00Z")
    reply = place(network.admin, "T1", network.bos, "2027-02-10T01:00:00+01:00")
    expect reply.text_at("shop") == network.anns
    expect reply.text_at("moves.0.at") == "2027-02-10T00:00:00.000Z"
    expect reply.text_at("moves.0.shop") == network.bos
  })
}

test "a move needs an administrator, a serial number, a shop and a time that has come" {
  with_network(network => {
    (admin, anns) = (network.admin, network.anns)
    expect place(network.ann, "T1", anns).status() == 403
    expect place(admin, "t1", anns).status() == 404
    expect place(admin, "T1", "nowhere").text_at("field") == "shop"
    expect admin.post("/terminals/T1/moves", `{}`).text_at("field") == "shop"
    expect place(admin, "T1", anns, "2027-03-02T00:00:00Z").text_at("field") == "at"
    expect admin.get("/terminals/T1").status() == 404
  })
}

test "a terminal that's moved to two shops at once ends up at one" {
  with_network(network => {
    (admin, shops) = (network.admin, [network.anns, network.bos])
    _ = simulate(only: [], () => tasks.map_index(2, i => place(admin, "T1", shops[i])))
    expect shops.sum(shop => admin.get("/shops/{shop}/terminals").int_at("items.size")) == 1
  })
}

test "a move isn't answered and then undone, after a fast clock has been put right" {
  with_network(network => {
    scenes.grant_full(network.ann, network.anns)
    move_clock(2h)
    _ = place(network.admin, "T1", network.anns)
    move_clock(-1h)
    expect place(network.admin, "T1", network.bos).status() == 409

    move_clock(2h)
    expect place(network.admin, "T1", network.bos).status() == 201
    paid = scenes.pay(network.bank, "T1", "p1", "2027-03-01T12:04:00Z")
    expect paid.text_at("decision.verdict") == "shop_not_accepted"
  })
}

test "whatever the clock does, a terminal stays where its last answered move put it" (
  moves: [(i8, Bool); 5],
) {
  set_time_limit(120s)
  with_network(network => {
    var last: Text = ""
    for (minutes, is_anns) in moves {
      move_clock(1m * Int(minutes))
      shop = if is_anns { network.anns } else { network.bos }
      if place(network.admin, "T1", shop).status() == 201 { last = shop }
    }

    move_clock(24h)
    expect network.admin.get("/terminals/T1").text_at("shop") == last
  })
}
