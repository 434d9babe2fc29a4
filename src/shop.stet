// A shop: one branch, under one owner.
import ./trades { Trade }

pub type Name = Text
  where not it.is_blank() and it.char_count() <= 120, "must have 1 to 120 characters"

// The number that France gives each branch of a business.
pub type Siret = Text where it.size == 14 and it.bytes.all(b => b.is_digit()), "must be 14 digits"

pub data Shop { owner_id: Text, name: Name, siret: Siret, trade: Trade, opened_at: Moment }
