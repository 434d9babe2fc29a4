// A bakery that's under the minimum only because of its wine fair. It sells 600 cents of bread and
// 400 of wine a month, but 3,400 of wine in a month with a fair.
import time { YearMonth }
import server/scenarios
import ./calendar
import ./scenes { report_on_time, with_network }

with scenarios

// Reports each month from March 2027 to December 2030, until one leaves the shop anything but
// `eligible_only`. Returns that month and the standing.
fn first_upset(fairs: [Text]) -> Text? {
  var upset: Text? = none
  with_network(network => {
    for n in 0..46 {
      month = "{calendar.shift(YearMonth { year: 2027, month: 3 }, n)}"
      wine = if fairs.has(month) { 3_400 } else { 400 }
      standing = report_on_time(network.anns, n, bread: 600, wine: wine).text_at("standing")
      if standing != if n < 2 { "probation" } else { "eligible_only" } {
        upset = "{month} {standing}"
        return
      }
    }
  })

  upset
}

const octobers: List<Text> = ["2027-10", "2028-10", "2029-10", "2030-10"]

test "a shop with a yearly fair survives one more" {
  expect first_upset(octobers + ["2029-06"]) is none
}

test "a shop with a yearly fair survives holding it a month early" {
  expect first_upset(["2027-10", "2028-10", "2029-09", "2030-10"]) is none
}

test "a shop with a yearly fair is ended by the second of two more" {
  expect first_upset(octobers + ["2029-06", "2029-07"]) == "2029-07 ended"
}

test "a shop with a fair is ended by another, if neither has a year before" {
  expect first_upset(octobers + ["2028-01"]) == "2028-01 ended"
}
