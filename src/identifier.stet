// Vehicle numbers and account codes, in the one spelling by which they're compared.
import unicode
import ./units { Name }

// This allows an invisible letter, such as a Hangul filler, since an old journal may have one.
pub type Identifier = Name where it == normalized(it), "must be capital letters and digits"

pub type Vehicle = Identifier

// "ab-12 cd" and "AB12CD" are the same, but "को1" and "क1" aren't.
pub fn spelling(typed: Str) -> Text {
  var visible = ""
  for char in typed.chars {
    if not unicode.is_default_ignorable(char) { visible.push_char(char) }
  }

  normalized(visible)
}

// Keeps the digits, and the letters as capitals with their marks.
fn normalized(text: Str) -> Text {
  var kept = "", is_on_letter = false
  for char in unicode.upper(unicode.nfkd(text)).chars {
    if is_mark(char) {
      // An accent may be part of a symbol, but one script's own vowel sign counts wherever it is.
      if is_on_letter or unicode.script(char) is not :inherited { kept.push_char(char) }
    } else {
      is_on_letter = unicode.is_letter(char)
      if is_on_letter or unicode.is_digit(char) { kept.push_char(char) }
    }
  }

  unicode.nfc(kept)
}

fn is_mark(char: Char) -> Bool {
  unicode.category(char) is :nonspacing_mark | :spacing_mark | :enclosing_mark
}

// Returns none if what was typed has no letter or digit.
pub fn parse(typed: Str) -> Identifier? {
  spelled = spelling(typed)
  if spelled.chars.all(char => is_mark(char)) { none } else { Identifier.of(spelled) }
}

expect parse(" ab-12 cd") == "AB12CD"
expect parse("mü-x 7") == "MÜX7"
expect parse(" - ") is none
