// Lines of sales, and how they're classified.
import json { Json }
import unicode

// The name of a kind of goods, as a shop's till has it.
pub type Category = Text
  where it.size <= 100 and not unicode.trim(it).is_empty(),
    "must have 1 to 100 bytes, and not be blank"

pub type Class = eligible | ineligible
pub Class is Json

// Tills differ in case and spacing, so rules are kept and found by this form of a category's name.
pub fn category_key(category: Str) -> Text { unicode.name_key(category) }
