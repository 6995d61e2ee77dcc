// The takings: which day money counts on, and under which way of paying.
import io
import system { FakeDisk }
import ./operator { Operator, down, escape, left, right }
import ./samples { journal_before_accounts }

with Fs, Disk, FileInfo, FileControl = FakeDisk.new()

// The sums on the takings screen: cash, card, transfer, charged to accounts and any not recorded.
fn sums(screen: Str) -> Text {
  labels = ["Cash ", "Card ", "Bank transfer ", "Charged to accounts ", "Not recorded "]
  labels.filter_map(label => screen.cut_text(label).1.map(rest => "{rest.cut(' ').0}")).join(" ")
}

test "the takings keep each way of paying apart" {
  var operator = Operator()
  expect operator.press("vAB123\r18400\rAcme\rwc12000\rwt10750\r\r\r").contains("pays $390.75.")
  _ = operator.press("vB2\r20000\r\rwc15000\rpk\r\r")
  _ = operator.tip("C3", 10_000, 9000, "paacme\r\r\r")
  screen = operator.press("6p")
  expect sums(screen) == "$390.75 $212.50 $0.00 $185.00"
  expect screen.contains("5 Accounts 6 Takings q Quit")

  _ = operator.press("2fB2\rck15200\r\rA slip\r5nk100\rnt60\rrA slip\rnt7\r6p")
  expect io.read_text("desk/takings/2027-01-07.txt") == """
    Sample Transfer Station
    TAKINGS                         2027-01-07
    ------------------------------------------
    Cash                               $390.75
      Tickets                          $390.75
      Corrections                        $0.00
      Payments less reversals            $0.00
    Card                               $304.00
      Tickets                          $212.50
      Corrections                       -$8.50
      Payments less reversals          $100.00
    Bank transfer                        $7.00
      Tickets                            $0.00
      Corrections                        $0.00
      Payments less reversals            $7.00
    ------------------------------------------
    Charged to accounts                $185.00

    """
}

test "a payment makes room under a limit, and isn't taken off what was charged" {
  var operator = Operator()
  _ = operator.tip("T1", 15_000, 10_000, "paacme\r")
  _ = operator.tip("T2", 10_000, 9000, "paacme\r")
  _ = operator.tip("T3", 10_000, 9900, "paacme\r")
  expect operator.press("vT1\r\r\rvT2\r\r\rvT3\r\r\r").contains("above its limit")
  expect operator.press("{escape}5nc25\r1\r\r").contains("Printed to tickets/000003.txt.")
  expect operator.press("5").contains("ACME Acme Ltd $1,110.00 $1,110.00")
  expect sums(operator.press("6")) == "$25.00 $0.00 $0.00 $1,135.00"
}

test "a correction's money counts on its own day, and its tonnage on the original's" {
  _ = Operator().tip("T1", 15_000, 7000, "t3000\r\r\r")
  _ = Operator("2027-01-08").press("2f1\rct3200\r\rA slip\r")
  var operator = Operator("2027-01-09")
  _ = operator.press("2f2\rcpk\rIt was by card\r")
  expect sums(operator.press("6")) == "-$888.00 $888.00 $0.00 $0.00"
  expect sums(operator.press(left)) == "-$37.00 $0.00 $0.00 $0.00"
  expect sums(operator.press(left)) == "$925.00 $0.00 $0.00 $0.00"
  expect operator.press("3").contains("TOTAL, from 1 ticket 4.800 t")
  expect sums(operator.press("6t{right}")) == "$0.00 $0.00 $0.00 $0.00"
}

test "moving a ticket between accounts takes nothing" {
  _ = Operator("2027-01-31").tip("T1", 15_000, 10_000, "paacme\r\r\r")
  var operator = Operator("2027-02-01")
  expect sums(operator.press("2f1\rcpabob\r\rA slip\r6")) == "$0.00 $0.00 $0.00 $0.00"
  expect operator.app.desk.balance("BOB") == 925.00
}

test "a reversal counts on its own day" {
  _ = Operator().tip("T1", 10_000, 9000, "pabob\r\r\r5{down}nt1850\r")
  var operator = Operator("2027-01-08")
  expect sums(operator.press("5{down}rA slip\r6")) == "$0.00 $0.00 -$1,850.00 $0.00"
  expect sums(operator.press(left)) == "$0.00 $0.00 $1,850.00 $185.00"
}

test "an old ticket is not recorded, and on no account until it's corrected" {
  // This leaves out the open correction.
  lines = journal_before_accounts.split('\n').list()
  Fs.files["desk/journal.log"] = concat([lines[..6].join("\n"), "\n"])
  var before = Operator()
  expect before.press("5").contains("ACME Acme Ltd $0.00")
  expect sums(before.press("6")) == "$0.00 $0.00 $0.00 $0.00 $925.00"

  var operator = Operator("2027-01-08")
  expect operator.press("2f1\rcpaacme\r\rOn account\r5").contains("ACME Acme Ltd $925.00")
  expect sums(operator.press("6")) == "$0.00 $0.00 $0.00 $925.00 -$925.00"
  expect sums(operator.press(left)) == "$0.00 $0.00 $0.00 $0.00 $925.00"
}

// T1's ticket and a payment of ACME's are from the last day of January.
fn january() -> Operator {
  var operator = Operator("2027-01-31")
  _ = operator.tip("T1", 10_000, 9000, "paacme\r\r\r5nc50\r")
  operator
}

test "with the clock set back, nothing is taken back into a day that the books have left" {
  _ = january().press("6p5sp")
  before = (io.read("desk/takings/2027-01-31.txt"), io.read("desk/statements/ACME-2027-01.txt"))
  _ = Operator("2027-02-01").tip("T2", 10_000, 9000, "\r\r")

  var operator = Operator("2027-01-31")
  expect operator.press("2f1\rcpc\r").contains("Check the clock. This counts on 2027-02-01")
  expect operator.press("A slip\r5r").contains("Check the clock. This counts on 2027-02-01")
  _ = operator.press("A slip\r6p5sp")
  expect (io.read("desk/takings/2027-01-31.txt"), io.read("desk/statements/ACME-2027-01.txt"))
    == before
  expect sums(operator.press("6{right}")) == "$320.00 $0.00 $0.00 -$185.00"
}

test "a clock that ran fast doesn't move corrections once the next ticket is closed" {
  _ = january()
  _ = Operator("2037-02-01").tip("T2", 10_000, 9000, "\r\r")
  var operator = Operator("2027-02-01")
  _ = operator.tip("T3", 10_000, 9000, "pk\r\r")
  expect not operator.press("2f1\rcpc\r").contains("clock")
  expect sums(operator.press("A slip\r6")) == "$185.00 $185.00 $0.00 -$185.00"
}

test "a correction that counted on a later day isn't taken back on an earlier one" {
  _ = Operator("2027-01-30").tip("T1", 10_000, 9000, "\r\r")
  _ = Operator("2027-01-31").press("5nc50\r")
  var operator = Operator("2027-01-30")
  _ = operator.press("2f1\rcpk\rA slip\r5nc10\r2f2\rcpabob\r\rA slip\r")
  expect sums(operator.press("6")) == "$195.00 $0.00 $0.00 $0.00"
  expect sums(operator.press(right)) == "-$135.00 $0.00 $0.00 $185.00"
}
