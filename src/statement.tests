import io
import system { FakeDisk }
import ./operator { Operator, clear_line, down, escape, left, printed, right }
import ./samples { with_acme }

with Fs, Disk, FileInfo, FileControl = FakeDisk.new()

test "a statement has each charge, correction, payment and reversal of its month" {
  _ = Operator("2026-12-31").tip("T1", 10_000, 9000, "paacme\r\r\r")
  _ = Operator("2027-01-20").press("5nt1850\r")
  _ = Operator("2027-01-01").tip("T1", 10_000, 9900, "\r\r")
  _ = Operator("2027-01-05").tip("T2", 10_000, 9000, "pabob\r\r\r")
  _ = Operator("2027-01-21").press("2f000001\rck8900\r\rA slip\r5rIt was 185\r")
  _ = Operator("2027-01-31").press("5nc300\r")
  var operator = Operator("2027-02-01")
  _ = operator.tip("T1", 10_000, 9000, "\r\r")
  screen = operator.press("5s{left}p")
  expect screen.contains("Printed to statements/ACME-2027-01.txt.")
  expect screen.contains("2027-01-20 Payment 000001 -$1,850.00")
  expect io.read_text("desk/statements/ACME-2027-01.txt") == """
    Sample Transfer Station
    STATEMENT                          2027-01
    Account                               ACME
    Name                              Acme Ltd
    ------------------------------------------
    Opening balance                    $185.00
    2027-01-01 Ticket 000002            $25.00
      T1
    2027-01-20 Payment 000001       -$1,850.00
      Bank transfer
    2027-01-21 Correction 000004        $18.50
      T1, corrects 000001
    2027-01-21 Reversal 000002       $1,850.00
      Bank transfer, reverses 000001
    2027-01-31 Payment 000003         -$300.00
      Cash
    ------------------------------------------
    CLOSING BALANCE           $71.50 in credit

    """
  expect operator.press(down).contains("CLOSING BALANCE $71.50 in credit")
}

fn expect_balances(screen: Str, opening: Str, closing: Str) {
  expect screen.contains("Opening balance {opening}")
    and screen.contains("CLOSING BALANCE {closing}")
}

test "moving a ticket to another account leaves both accounts' earlier months alone" {
  _ = Operator("2027-01-31").tip("T1", 15_000, 10_000, "paacme\r\r\r5sp")
  january = io.read("desk/statements/ACME-2027-01.txt")
  var operator = Operator("2027-02-01")
  _ = operator.press("2f1\rcpabob\r\rIt was Bob's\r")

  expect_balances(operator.press("5s"), "$925.00", "$0.00")
  expect_balances(operator.press("{left}p"), "$0.00", "$925.00")
  expect io.read("desk/statements/ACME-2027-01.txt") == january
  expect operator.press("{escape}{down}s{left}").contains("Opening balance $0.00 No entries")
  expect_balances(operator.press(right), "$0.00", "$925.00")
  expect_balances(operator.press(right), "$925.00", "$925.00")
}

test "a load that was another haulier's is taken back under the vehicle that it was charged for" {
  var operator = Operator()
  _ = operator.tip("T1", 10_000, 9000, "paacme\r\r\r2cn{clear_line}B7\rpabob\r\rWrong truck\r")
  _ = operator.press("5sp{escape}{down}sp")
  expect printed("statements", "ACME-2027-01").contains("000002 -$185.00 T1, corrects 000001")
  expect printed("statements", "BOB-2027-01").contains("000002 $185.00 B7, corrects 000001")
}

test "a correction that leaves the total as it was is listed for nothing" {
  _ = Operator(settings: with_acme).tip("T1", 10_000, 9000, "paacme\r\r\r2ccJo\r\rA slip\r5sp")
  text = printed("statements", "ACME-2027-01")
  expect text.contains("Ticket 000001 $185.00 T1")
  expect text.contains("Correction 000002 $0.00 T1, corrects 000001")
  expect text.ends_with("CLOSING BALANCE $185.00")
}
