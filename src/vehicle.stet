// Vehicle numbers, in the one spelling by which they're compared.
import unicode
import ./units { Name }

pub type Vehicle = Name where it == spelling(it), "must be capital letters and digits"

// "ab-12 cd" and "AB12CD" are the same truck.
pub fn spelling(typed: Str) -> Text {
  var kept = ""
  for char in unicode.upper(unicode.nfkc(typed)).chars {
    if unicode.is_letter(char) or unicode.is_digit(char) { kept.push_char(char) }
  }

  kept
}

pub fn parse(typed: Str) -> Vehicle? { Vehicle.of(spelling(typed)) }

expect parse(" ab-12 cd") == "AB12CD"
expect parse("mü-x 7") == "MÜX7"
expect parse(" - ") is none
