import system { FakeDisk }
import ./operator { Operator, clear_line, down, escape, printed }
import ./samples { journal_before_accounts, without_acme }

with Fs, Disk, FileInfo, FileControl = FakeDisk.new()

test "the form, the closing dialog and the printed ticket show the way of paying" {
  (keys, title, message) = each(
    ("", "Cash", "T1 pays $185.00."),
    ("pkpc", "Cash", "T1 pays $185.00."),
    ("pk", "Card", "T1 pays $185.00 by card."),
    ("paac-me\r", "Account ACME", "ACME is charged $185.00 for T1."),
  )
  screen = Operator().tip("T1", 10_000, 9000, keys)
  expect screen.contains("Total $185.00 Payment: {title} p change")

  var operator = Operator()
  expect operator.press("\r").contains("Payment: {title} Enter Close and print")
  expect operator.press("\r").contains(message)
  expect printed("tickets", "000001").contains("Payment {title} Arrived")
}

test "a code that site.json doesn't have is refused" {
  var operator = Operator()
  expect operator.tip("T1", 10_000, 9000, "pazed\r").contains("ZED isn't an account in site.json.")
  expect operator.press("{clear_line}-\r").contains("An account's code needs a letter or a digit.")
  expect operator.press(escape).contains("Payment: Cash")
}

test "a truck's next ticket starts on its last account, and otherwise as cash" {
  var operator = Operator()
  _ = operator.tip("B2", 10_000, 9000, "pk\r\r")
  _ = operator.tip("C3", 10_000, 9000, "paacme\r\r\r")
  expect operator.tip("B2", 10_000, 9000).contains("Payment: Cash")
  expect operator.tip("C3", 10_000, 9000).contains("Payment: Account ACME")
  _ = operator.press("pc\r\r")
  expect operator.tip("C3", 10_000, 9000).contains("Payment: Cash")
}

test "a correction starts with its original's way, and changing only that is a difference" {
  var operator = Operator()
  _ = operator.tip("T1", 15_000, 10_000, "paacme\r\r\r")
  expect operator.press("2c").contains("Payment: Account ACME")
  expect operator.press("\rA slip\r").contains("Nothing differs")
  expect operator.press("{escape}pabob\r\rA slip\r").contains("tickets/000002.txt")
  expect operator.tip("T1", 10_000, 9000).contains("Payment: Account BOB")
}

test "an account that has been removed takes no ticket, but a correction may keep it" {
  var before = Operator()
  _ = before.tip("T1", 10_000, 9000, "paacme\r\r\r")
  _ = before.tip("T2", 10_000, 9000, "paacme\r")

  var operator = Operator(settings: without_acme)
  expect operator.press(each("\r\r", "\re")).contains("ACME isn't an account in site.json.")
  expect operator.press("{escape}pc\r\r").contains("T2 pays $185.00.")
  expect operator.tip("T1", 10_000, 9000).contains("Payment: Cash")
  expect operator.press("2cpaacme\r").contains("ACME isn't an account in site.json.")

  _ = operator.press("{escape}2{down}ck8900\r{each("", "pcpaacme\r")}\rA slip\r")
  expect printed("tickets", "000003").contains("Payment Account ACME")
  expect printed("tickets", "000003").contains("TOTAL $203.50")
}

test "a correction that was moved to an account can't close once that's removed" {
  _ = Operator().tip("T1", 10_000, 9000, "\r\r2cpaacme\r")
  expect Operator(settings: without_acme).press("\rA slip\r").contains("ACME isn't an account")
}

test "in an old folder, open tickets are cash, and closed ones and their corrections not recorded" {
  Fs.files["desk/journal.log"] = journal_before_accounts
  var operator = Operator()
  expect operator.press("").contains("Total $185.00 Payment: Cash")
  _ = operator.press("\r\r")
  expect operator.press(down).contains("Total $888.00 Payment: Not recorded")
  _ = operator.press("\rA slip\r")
  expect Operator().app.desk.ledger.tickets.map(closed => closed.way)
    == [:not_recorded, :cash, :not_recorded]
}
