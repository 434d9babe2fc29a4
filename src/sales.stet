// Lines of sales, and how they're classified.
import json { Json }
import unicode
import server/store

// The name of a kind of goods, as a shop's till has it.
pub type Category = Text
  where it.size <= 100 and not unicode.trim(it).is_empty(),
    "must have 1 to 100 bytes, and not be blank"

pub type Class = eligible | ineligible
pub Class is Json

// Tills differ in case and spacing, so rules are kept and found by this form of a category's name.
pub fn category_key(category: Str) -> Text { unicode.name_key(category) }

// The administrators' rules, by `category_key`.
pub type Categories = store.Table<Text, Class>

// Up to a billion euros. A negative line is refused, since it could cancel out ineligible sales.
pub type Cents = Int where 0 <= it <= 100_000_000_000

// A line with no category can never be classified.
pub data Line is Json { category: Category? = none, cents: Cents }
pub type Lines = List<Line> where it.size <= 1_000, "must have at most 1,000 lines"

// What `Lines` can add up to.
pub type Total = Int where 0 <= it <= 100_000_000_000_000

pub data Mix is Json { eligible_cents: Total, unclassified_cents: Total, total_cents: Total }

// Returns none if no rule covers the line.
pub fn classify(line: Line, categories: Categories) -> Class? {
  categories.get(category_key(try line.category))
}

spec fn is_listed_as(class: Class, line: Line, categories: Categories) -> Bool {
  line.category is some(name) and categories.row(category_key(name)) == some(class)
}

// Only what a rule calls eligible counts as eligible, but every line counts in the total.
pub spec fn eligible_in(lines: [Line], categories: Categories) -> Int {
  lines.sum(line => if is_listed_as(:eligible, line, categories) { line.cents } else { 0 })
}

pub spec fn total_of(lines: [Line]) -> Int { lines.sum(line => line.cents) }

pub fn mix_of(lines: Lines, categories: Categories) -> Mix {
  claim result.eligible_cents == eligible_in(lines, categories)
  claim result.total_cents == total_of(lines)

  // No cent is both unclassified and eligible.
  claim result.eligible_cents + result.unclassified_cents <= result.total_cents

  var eligible_cents = 0, unclassified_cents = 0, total_cents = 0
  for line in lines {
    total_cents += line.cents
    match classify(line, categories) {
      some(:eligible) => eligible_cents += line.cents
      some(:ineligible) => {}
      none => unclassified_cents += line.cents
    }
  }

  Mix { eligible_cents, unclassified_cents, total_cents }
}
