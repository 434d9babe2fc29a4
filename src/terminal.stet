// A payment terminal, and where it has been.
import ./timeline { Timeline }

// Lower case is refused, so that one terminal can't be at two shops under two spellings.
pub type Serial = Text
  where 1 <= it.size <= 64 and it.bytes.all(b => b is 'A'..='Z' | '0'..='9' | '-')

// A move has a shop's id, or none if the terminal was taken back. A timeline has one value at each
// moment, so a terminal can't be at two shops at once.
pub data Terminal { moves: Timeline<Text?> = Timeline() }

pub fn Terminal.placed_at(self, moment: Moment) -> Text? { @moves.at(moment) else none }
