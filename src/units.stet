// Weights, money, names and times, as the rest of the program stores them.
import unicode
import zone { LocalTime }

// Six digits are several times what any road weighbridge can carry.
const max_kg = 999_999

pub type Kg = Int where 0 <= it <= max_kg

pub type Money = Decimal(2)

// Text that's fit for one line of a screen or a printed ticket.
pub type Line = Text where is_one_line(it), "can't have control characters"

pub type Name = Text
  where is_one_line(it) and not unicode.trim(it).is_empty(), "must be one line, and not blank"

fn is_one_line(text: Str) -> Bool { not text.chars.any(char => char.is_unsafe_to_print()) }

pub fn clock_time(at: LocalTime) -> Text {
  "{at.time.hour.zero_pad(2)}:{at.time.minute.zero_pad(2)}"
}
