import server/scenarios { day }
import ./scenes { report, with_network }

with scenarios

test "a shop is admitted on probation, and then by its share of eligible sales" {
  with_network(network => {
    (ann, shop) = (network.ann, network.anns)
    expect ann.get("/shops/{shop}").text_at("standing") == "pending"
    expect ann.get("/shops/{shop}").text_at("accepts") == "nothing"

    first = report(ann, shop, "2026-11", bread: 90, wine: 10)
    expect first.status() == 201 and first.text_at("standing") == "probation"
    expect report(ann, shop, "2026-12", bread: 90, wine: 10).text_at("accepts") == "eligible_items"
    expect report(ann, shop, "2027-01", bread: 90, wine: 10).text_at("accepts") == "everything"

    fair = report(ann, shop, "2027-02", bread: 0, wine: 1_000_000)
    expect fair.text_at("standing") == "eligible_only"
  })
}

test "a shop that sells mostly what no rule covers is refused" {
  with_network(network => {
    lines = `{"lines":[{"category":"bread","cents":49},{"category":"buns","cents":50},{"cents":1}]}`
    reply = network.ann.put("/shops/{network.anns}/summaries/2027-02", lines)
    expect reply.text_at("standing") == "refused" and reply.text_at("accepts") == "nothing"
  })
}

test "months are reported in turn, once they're over, and only once" {
  with_network(network => {
    (ann, shop) = (network.ann, network.anns)
    for month in ["0000-01", "2026-02"] {
      expect report(ann, shop, month).text_at("error") == "month_out_of_turn"
    }

    for month in ["2027-03", "9999-12"] {
      expect report(ann, shop, month).text_at("error") == "month_not_over"
    }

    expect report(ann, shop, "2026-03").status() == 201
    expect report(ann, shop, "2026-05").text_at("error") == "month_out_of_turn"
    expect report(ann, shop, "2026-03").status() == 200
    expect report(ann, shop, "2026-03", wine: 1).text_at("error") == "already_reported"
    expect report(ann, shop, "2026-04", wine: -1).status() == 400
    expect report(network.bo, shop, "2026-04").status() == 404
  })
}

test "acceptance lapses while a shop doesn't report, and returns when it does" {
  with_network(network => {
    (ann, shop) = (network.ann, network.anns)
    for month in ["2026-10", "2026-11", "2026-12"] { _ = report(ann, shop, month) }
    expect ann.get("/shops/{shop}").text_at("accepts") == "everything"
    expect ann.get("/shops/{shop}").text_at("lapses_at") == "2027-03-31T22:00:00.000Z"

    scenarios.move_clock(day * 31)
    later = scenes.log_in("ann")
    expect later.get("/shops/{shop}").text_at("accepts") == "nothing"
    expect report(later, shop, "2027-01").text_at("accepts") == "everything"
  })
}

test "a review looks at twelve months, and at the year before for an unusual one" {
  with_network(network => {
    scenarios.move_clock(day * 400)
    (ann, shop) = (scenes.log_in("ann"), network.anns)
    first = YearMonth { year: 2026, month: 3 }

    // One large March carries the shop, and is missing from both of the next two years.
    standings = first.through(calendar.shift(first, 24)).map(month => {
      bread = if month == first { 1_000 } else { 0 }
      report(ann, shop, "{month}", bread, wine: 1).text_at("standing")
    })

    expect standings[2..12].all(it => it == "full")
    expect standings[12..24].all(it => it == "eligible_only")
    expect standings[24] == "ended"
  })
}
