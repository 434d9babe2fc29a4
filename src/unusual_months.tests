// Unusual months, on the server. review.tests tries more of them on the review's calculation.
import time { YearMonth }
import server/scenarios { day }
import ./calendar
import ./scenes { report, report_on_time, with_network }

with scenarios

test "a review looks at twelve months, and at the year before for an unusual one" {
  with_network(network => {
    scenarios.move_clock(day * 400)
    (ann, shop) = (scenes.log_in("ann"), network.anns)
    first = YearMonth { year: 2026, month: 3 }

    // One large March carries the shop, and is missing from both of the next two years.
    standings = first.through(calendar.shift(first, 24)).map(month => {
      bread = if month == first { 1_000 } else { 0 }
      report(ann, shop, "{month}", bread, wine: 1).text_at("standing")
    })

    expect standings[2..12].all(it => it == "full")
    expect standings[12..24].all(it => it == "eligible_only")
    expect standings[24] == "ended"
  })
}

// By its fourteenth month, a shop whose year has the minimum is past probation.
type LaterMonth = Int where 14 <= it < 26

test "one odd month never ends a seasonal shop, in any of the reviews that see it" (
  seasons: [(u8, u8); 12],
  odd_at: LaterMonth,
  odd: (u32, u32),
) {
  set_time_limit(120s)

  // If the year lacks the minimum, the odd month is usually a high season that just makes it up.
  var usual: List<(Int, Int)> = seasons.map(((bread, wine)) => (Int(bread), Int(wine) + 1))
  shortfall = usual.sum(((bread, wine)) => wine - bread)
  usual[odd_at % 12].0 += max(shortfall, 0)

  with_network(network => {
    scenarios.move_clock(day * 366 * 4)
    (ann, first) = (scenes.log_in("ann"), YearMonth { year: 2026, month: 3 })
    for n in 0..=odd_at + 24 {
      (bread, wine) = if n == odd_at { (Int(odd.0), Int(odd.1)) } else { usual[n % 12] }
      reply = report(ann, network.anns, "{calendar.shift(first, n)}", bread, wine)
      if n >= 13 { expect reply.text_at("standing") is "eligible_only" | "full" }
    }
  })
}

// A bakery is under the minimum only because of its wine fair. It sells 600 cents of bread and 400
// of wine a month, but 3,400 of wine in a month with a fair.
//
// Reports each month from March 2027 to December 2030, until one leaves the shop anything but
// `eligible_only`. Returns that month and the standing.
fn first_upset(fairs: [Text]) -> Text? {
  var upset: Text? = none
  with_network(network => {
    for n in 0..46 {
      month = "{calendar.shift(YearMonth { year: 2027, month: 3 }, n)}"
      wine = if fairs.has(month) { 3_400 } else { 400 }
      standing = report_on_time(network.anns, n, bread: 600, wine: wine).text_at("standing")
      if standing != if n < 2 { "probation" } else { "eligible_only" } {
        upset = "{month} {standing}"
        return
      }
    }
  })

  upset
}

const octobers: List<Text> = ["2027-10", "2028-10", "2029-10", "2030-10"]

test "a shop with a yearly fair survives one more" {
  expect first_upset(octobers + ["2029-06"]) is none
}

test "a shop with a yearly fair survives holding it a month early" {
  expect first_upset(["2027-10", "2028-10", "2029-09", "2030-10"]) is none
}

test "a shop with a yearly fair is ended by the second of two more" {
  expect first_upset(octobers + ["2029-06", "2029-07"]) == "2029-07 ended"
}

test "a shop with a fair is ended by another, if neither has a year before" {
  expect first_upset(octobers + ["2028-01"]) == "2028-01 ended"
}
