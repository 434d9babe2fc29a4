import tasks
import server/scenarios { day, move_clock }
import ./scenes { grant_full, pay, place, report, with_network }

with scenarios

const ten_past = "2027-03-01T09:10:00Z"
const half_past = "2027-03-01T09:30:00Z"

test "a terminal that leaves an accepted shop doesn't take its approval along" {
  with_network(network => {
    (admin, bank) = (network.admin, network.bank)
    grant_full(network.ann, network.anns)
    _ = place(admin, "T1", network.anns)
    move_clock(1h)
    _ = place(admin, "T1", network.bos, half_past)

    after = pay(bank, "T1", "p1", half_past)
    expect after.status() == 201 and after.text_at("decision.shop") == network.bos
    expect after.text_at("decision.verdict") == "shop_not_accepted"

    // This one was made just before the move, and reached the server after it.
    before = pay(bank, "T1", "p2", "2027-03-01T09:29:59.999999Z")
    expect before.text_at("decision.shop") == network.anns
    expect before.text_at("decision.verdict") == "approved"

    expect pay(bank, "T1", "p3", "2027-02-01T00:00:00Z").text_at("decision.verdict") == "no_shop"
    expect pay(bank, "T2", "p1", half_past).text_at("decision.verdict") == "no_shop"
  })
}

test "a payment is judged by what the shop could accept when it was made" {
  with_network(network => {
    _ = place(network.admin, "T1", network.anns)
    move_clock(20m)
    grant_full(network.ann, network.anns)
    move_clock(day * 100)

    bank = scenes.log_in("bank")
    for i, (at, verdict) in [
      (ten_past, "shop_not_accepted"),
      (half_past, "approved"),
      ("2027-04-30T21:59:59Z", "approved"),
      ("2027-04-30T22:00:00Z", "shop_not_accepted"),  // It has lapsed.
    ] {
      expect pay(bank, "T1", "p{i}", at).text_at("decision.verdict") == verdict
    }
  })
}

test "a shop that's limited to eligible items can take only their price" {
  with_network(network => {
    _ = report(network.ann, network.anns, "2027-02")
    _ = place(network.admin, "T1", network.anns)
    move_clock(1h)

    lines = `[{"category":"bread","cents":300},{"category":"wine","cents":900},{"category":"buns","cents":50}]`
    for (cents, verdict) in [(300, "approved"), (301, "over_eligible_amount")] {
      body = "\{\"at\":\"{half_past}\",\"cents\":{cents},\"lines\":{lines}\}"
      reply = network.bank.put("/terminals/T1/payments/p{cents}", body)
      expect reply.text_at("decision.verdict") == verdict
    }

    no_basket = pay(network.bank, "T1", "p1", half_past)
    expect no_basket.text_at("decision.verdict") == "over_eligible_amount"
  })
}

test "a payment keeps its first answer, beside what a late move makes of it" {
  with_network(network => {
    grant_full(network.ann, network.anns)
    _ = place(network.admin, "T1", network.anns)
    move_clock(1h)
    expect pay(network.bank, "T1", "p1", half_past).json_at("revised") == "null"

    _ = place(network.admin, "T1", network.bos, ten_past)
    again = pay(network.bank, "T1", "p1", half_past)
    expect again.status() == 200 and again.text_at("decision.verdict") == "approved"
    expect again.text_at("revised.verdict") == "shop_not_accepted"
    expect again.text_at("revised.shop") == network.bos

    expect pay(network.bank, "T1", "p1", ten_past).text_at("error") == "reference_taken"
    expect pay(network.bank, "T1", "p1", half_past, cents: 1).text_at("error") == "reference_taken"
  })
}

test "a payment needs a processor, an amount and a time that has nearly come" {
  with_network(network => {
    (bank, soon) = (network.bank, "2027-03-01T09:04:00Z")
    expect pay(network.ann, "T1", "p1", soon).status() == 403
    expect pay(bank, "T1", "p1", soon, cents: 0).text_at("field") == "cents"
    expect pay(bank, "T1", "p1", ten_past).text_at("field") == "at"
    expect pay(bank, "T1", "p1", soon).status() == 201

    expect network.admin.put("/members/bank/role", `{"role":"owner"}`).status() == 204
    expect pay(bank, "T1", "p2", soon).status() == 403
  })
}

test "a payment that's sent twice at once is recorded once" {
  with_network(network => {
    statuses = simulate(only: [], () => {
      tasks.map_index(2, _ => pay(network.bank, "T1", "p1", "2027-03-01T09:00:00Z").status())
    })

    expect statuses.has(201) and statuses.has(200)
  })
}
