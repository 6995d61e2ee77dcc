import io
import system { FakeDisk }
import ./operator { Operator, down, escape, printed, up }
import ./samples { without_acme }

with Fs, Disk, FileInfo, FileControl = FakeDisk.new()

// BOB owes $185.00, and is selected on the accounts screen.
fn bob_owing() -> Operator {
  var operator = Operator()
  _ = operator.tip("T1", 10_000, 9000, "pabob\r\r\r5{down}")
  operator
}

test "a payment prints a receipt, and may leave the account in credit" {
  var operator = bob_owing()
  expect operator.press("nt1850\r").contains("Printed to receipts/000001.txt.")
  expect io.read_text("desk/receipts/000001.txt") == """
    Sample Transfer Station
    RECEIPT                             000001
    ------------------------------------------
    Account                                BOB
    Name                            Bob's Bins
    Date                      2027-01-07 12:00
    Payment                      Bank transfer
    ------------------------------------------
    PAID                             $1,850.00
    New balance            $1,665.00 in credit

    """

  screen = operator.press("\r\r")
  expect screen.contains("BOB Bob's Bins $1,665.00 in credit")
  expect screen.contains("000001 2027-01-07 Bank transfer $1,850.00")
  expect Operator().app.desk.receipts.all.size == 1
}

test "an amount is read only if it can't be meant another way" {
  expect parse_amount("0.01") == 0.01 and parse_amount("999,999.99") == 999_999.99
  expect parse_amount(" 1850 ") == 1850 and parse_amount("203.5") == 203.50
  expect parse_amount(".5") == 0.50
  for typed in ". , 0.00 +5 1e3 1.850 18,50 1.-5 1.2.3".words() {
    expect parse_amount(typed) is none
  }

  expect parse_amount("9".repeat(each(7, 18, 30))) is none
}

test "an amount that's out of range, or isn't whole cents, is refused" {
  var operator = bob_owing()
  expect operator.press("nc{each("0", "-5", "1.005", "1000000", "")}\r")
    .contains("Type an amount from 0.01")
  expect operator.press(escape).contains("BOB Bob's Bins $185.00")
  expect operator.app.desk.receipts.all.is_empty()
}

test "a receipt is printed again as it was, and only the selected account's are listed" {
  var operator = bob_owing()
  _ = operator.press("nc5\r{up}nk6\r{down}nc7\r")
  expect operator.app.desk.receipts.of_account("BOB") == [3, 1]
  first_copy = io.read("desk/receipts/000001.txt")
  io.remove("desk/receipts/000001.txt")
  expect not operator.press("\t{down}p").contains("000002")
  expect io.read("desk/receipts/000001.txt") == first_copy
}

test "a payment that can't be saved can be tried again, and one that can't be printed stands" {
  var operator = bob_owing()
  Fs.free_bytes = 0
  expect operator.press("nc85\r").contains("Not saved")
  Fs.free_bytes = 1_000_000
  Fs.files["desk/receipts"] = []
  expect operator.press("\r").contains("Its balance is $100.00. Receipt 000001 is saved, but")
  expect Operator().app.desk.balance("BOB") == 100.00
}

test "an account that has been removed takes payments" {
  _ = Operator().tip("T1", 10_000, 9000, "paacme\r\r\r")
  var operator = Operator(settings: without_acme)
  _ = operator.press("2ck8900\r\rA slip\r")
  expect operator.press("5nk203.50\r").contains("ACME Acme Ltd $0.00 removed")
  expect printed("receipts", "000001").contains("Name Acme Ltd")
}

test "one that has only ever paid stays listed too" {
  _ = Operator().press("5nc25\r")
  expect Operator(settings: without_acme)
    .press("5")
    .contains("ACME Acme Ltd $25.00 in credit removed")
}

test "a receipt needs the next number, and its account's balance" {
  desk = bob_owing().app.desk
  receipt = desk.paying(samples.bob, :cash, 85.00, samples.noon("2027-01-07"))
  expect desk.refusal(:receive(Receipt { ..receipt, number: 2 })) == :receipt_out_of_sequence(2)
  expect desk.refusal(:receive(Receipt { ..receipt, balance: 185.00 })) == :wrong_balance
}

test "a wrong payment is reversed whole, once, with a reason, and the original stays" {
  _ = bob_owing().press("nt1850\r")
  first_copy = io.read("desk/receipts/000001.txt")
  var operator = Operator("2027-01-08")
  expect operator.press("5{down}r").contains("Paid $1,850.00 on 2027-01-07")
  expect operator.press(" \r").contains("A reversal needs a reason.")
  expect operator.press("It was 185\r").contains("reversed. Its balance is $185.00.")
  text = printed("receipts", "000002")
  expect text.contains("Reverses 000001 Reason It was 185") and text.contains("Date 2027-01-08")
  expect text.ends_with("REVERSED -$1,850.00 New balance $185.00")

  operator = Operator("2027-01-08")
  screen = operator.press("5{down}r")
  expect screen.contains("A reversal can't be reversed.") and screen.contains("Bins $185.00")
  expect screen.contains("000002 2027-01-08 Bank transfer, reverses 000001 -$1,850.00")
  expect screen.contains("000001 2027-01-07 Bank transfer, REVERSED by 000002 $1,850.00")
  expect operator.press("\t{down}r").contains("That payment has been reversed, by receipt 2.")

  _ = operator.press("p")
  expect printed("receipts", "000001-reversed").contains("*** REVERSED *** By receipt 000002")
  expect io.read("desk/receipts/000001.txt") == first_copy
}

test "a reversal may pass a limit, or be for an account that has been removed" {
  var before = Operator()
  _ = before.press("5nc740\r")
  _ = before.tip("T1", 20_000, 10_000, "paacme\r\r\r")
  var operator = Operator(settings: each(samples.with_accounts, without_acme))
  expect operator.press("5rIt bounced\r").contains("ACME Acme Ltd $1,850.00")
}

test "with the clock set back, a reversal counts with its payment, and says so" {
  _ = Operator("2027-02-01").press("5nc10\r")
  var operator = Operator("2027-01-31")
  expect operator.press("5r").contains("Check the clock. This counts on 2027-02-01")
  _ = operator.press("A slip\r")
  expect operator.app.desk.books.entries.map(entry => entry.source.day.month) == [2, 2, 2, 2]
}

test "a reversal has to match its payment" {
  var operator = bob_owing()
  _ = operator.press("nc85\r")
  desk = operator.app.desk
  receipt =
    desk.reversing(Reversal { original: 1, reason: "A slip" }, "Bob", samples.noon("2027-01-07"))
  expect desk.refusal(
    :receive(
      each(
        Receipt { ..receipt, amount: 84.00 },
        Receipt { ..receipt, method: :card },
        Receipt { ..receipt, account: "ACME" },
      )
    )
  ) == :not_as_paid
}
