fn sample_categories() -> Categories {
  var categories: Categories = store.Table()
  categories.put("pâté", :eligible)
  categories.put("wine", :ineligible)
  categories
}

fn class_of(category: Category?) -> Class? {
  classify(Line { category, cents: 1 }, sample_categories())
}

test class_of {
  "pâté"               => :eligible
  "  PÂTÉ "            => :eligible
  "pa\u{302}te\u{301}" => :eligible
  "wine"               => :ineligible
  "pate"               => none
  "pâté and wine"      => none
  none                 => none
}

test "unclassified sales count in the total, but not as eligible" {
  lines: Lines = [
    Line { category: "pâté", cents: 1 },
    Line { category: "Pâté", cents: 20 },
    Line { category: "wine", cents: 300 },
    Line { category: "misc", cents: 4_000 },
    Line { cents: 50_000 },
  ]

  expect mix_of(lines, sample_categories())
    == Mix { eligible_cents: 21, unclassified_cents: 54_000, total_cents: 54_321 }
}

test "the largest lines add up" {
  lines: Lines = List.filled(1_000, Line { category: "pâté", cents: 100_000_000_000 })
  expect mix_of(lines, sample_categories()).eligible_cents == 100_000_000_000_000
}
