// Rows for the tests that need no server.
import time { YearMonth }
import ./shop { Shop }

// A bakery that hasn't reported. Its SIRET is the length of its owner's name.
pub fn sample_shop(owner: Str) -> Shop {
  Shop {
    owner_id: owner,
    name: "Au Bon Pain",
    siret: owner.size.zero_pad(14),
    trade: :bakery,
    opened_at: Moment.epoch(),
    judged_from: YearMonth { year: 2027, month: 1 },
  }
}
