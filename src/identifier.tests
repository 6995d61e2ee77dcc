import system { FakeDisk }
import unicode
import ./operator { Operator, printed }
import ./samples { with_codes }

with Fs, Disk, FileInfo, FileControl = FakeDisk.new()

test "two trucks whose numbers differ in a vowel sign have their own tickets and stored weights" {
  var operator = Operator()
  _ = operator.press("4wक १ ख १२३४\r7000\r1vक १ ख १२३४\r12000\r\r")
  screen = operator.press("vको १ ख १२३४\r15000\r\r")
  expect screen.contains("Open tickets: 2") and screen.contains("को१ख१२३४")
  expect operator.press("s").contains("This truck has no stored empty weight.")
  expect operator.press("wg9000\r\r\r").contains("को१ख१२३४ pays $1,110.00.")
  expect printed("tickets", "000001").contains("Vehicle को१ख१२३४ ")
}

test "two codes that differ in their vowel signs are different accounts" {
  screen = Operator(settings: with_codes(["राम"])).tip("T1", 10_000, 9000, "paरीमा\r")
  expect screen.contains("रीमा isn't an account in site.json.")
  expect Operator(settings: with_codes(["राम", "रीमा"])).press("5").contains("Accounts: 2")
}

test "an accented letter is one truck's however it's typed, and the plain letter is another's" {
  var operator = Operator()
  _ = operator.press("vlö-1\r9000\r\r")
  _ = operator.press("v{each("LÖ 1", "LO\u{308} 1", "lo\u{308}-1")}\r")
  expect operator.app.prompt is none and operator.app.draft()?.visit.vehicle == "LÖ1"
  expect operator.press("vLO1\r").contains("LO1: arrival")
}

// The last release that dropped marks wrote this. T1 was stored at 12,000 kg, left a trailer on
// ticket 1, and then closed ticket 2 on that stored weight, on the account "राम".
const journal_before_marks: [u8] = embed "before_marks_journal.txt"

test "an old folder keeps its tickets, its stored weights and its spellings" {
  Fs.files["desk/journal.log"] = journal_before_marks
  var operator = Operator(settings: with_codes(["राम"]))
  expect operator.app.desk.ledger.tickets.map(closed => (closed.total(), closed.way))
    == [(1110.00, :cash), (555.00, :account("रम"))]
  expect operator.press("4").contains("T1 12,000 2027-01-07 good through")
  expect operator.press("5").contains("रम Ram $555.00 removed राम Haulier $0.00 no limit")
}

// That release saved a number only if this left it as it was.
fn old_spelling(typed: Str) -> Text {
  var kept = ""
  for char in unicode.upper(unicode.nfkc(typed)).chars {
    if unicode.is_letter(char) or unicode.is_digit(char) { kept.push_char(char) }
  }

  kept
}

test "every letter and digit that it could save is still read" {
  set_time_limit(120s)
  for char in chars_with(each("Letter", "Decimal_Number")) {
    // Hangul's letters join their neighbors, so each is also tried between two of those.
    for typed in ["{char}", "\u{1100}{char}\u{1161}"] {
      if typed == old_spelling(typed) { expect Vehicle.of(typed) is not none }
    }
  }
}

fn chars_with(property: Str) -> List<Char> {
  ranges = unicode.property_ranges(property) else panic("{property} isn't a property")
  var found = List<Char>()
  for range in ranges.chunks(2) {
    for code in range[0]..=range[1] {
      found.push(Char.of(u32(code)) else panic("it's a character"))
    }
  }

  found
}

test "every visible mark is kept, on a letter of any script" {
  letter = each("O", "Ω", "क", "ก", "ب", "か")
  for mark in chars_with("Mark").filter(char => not unicode.is_default_ignorable(char)) {
    typed = "{letter}{mark}1"
    expect parse(typed) is some(number)
      and unicode.nfd(number) == unicode.upper(unicode.nfkd(typed))
  }
}

test "every space, punctuation mark, accent by itself and invisible character is ignored" {
  for ignored in chars_with(each("White_Space", "Punctuation", "Modifier_Symbol")) {
    expect parse("{ignored}O{ignored}को{ignored}1{ignored}") == "Oको1"
  }

  for unseen in chars_with("Default_Ignorable_Code_Point") {
    expect parse("{unseen}O{unseen}\u{308}क{unseen}\u{094b}{unseen}1") == "Öको1"
  }
}

// Each is a different letter or digit, with two ways to type it.
table Piece   | one: Str  | other: Str {
  o           | "O"       | "ｏ"
  o_umlaut    | "Ö"       | "o\u{308}"
  o_two_marks | "ộ"       | "O\u{302}\u{323}"
  j           | "J"       | "j"
  j_caron     | "ǰ"       | "J\u{30c}"
  iota        | "ΐ"       | "Ϊ\u{301}"
  ka          | "क"       | "क\u{200d}"
  ko          | "को"      | "क\u{200c}\u{094b}"
  ki          | "कि"      | "क ि"
  ku          | "कु"       | "क-\u{0941}"
  qa          | "\u{958}" | "क\u{93c}"
  digit       | "1"       | "1\u{fe0f}\u{20e3}"
}

type Pieces = List<Piece> where it.size <= 4

test "two numbers are the same just when their letters and marks are" (start: Pieces, end: Pieces) {
  for first in Piece.all {
    one = parse((start + [first] + end).map(piece => piece.one).join(""))
    for second in Piece.all {
      other = parse((start + [second] + end).map(piece => piece.other).join(" - "))
      expect one is not none and (one == other) == (first == second)
    }
  }
}

test "a vowel sign counts even if it's typed in the wrong place, but isn't a number by itself" {
  expect parse(each("िक1", "क1ि")) is some(number) and number != "क1"
  expect parse(each("\u{094b}", "- \u{094b}", "\u{301}")) is none
}
