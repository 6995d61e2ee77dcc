// Changing an open ticket's vehicle number, with `n`.
import system { FakeDisk }
import ./operator { Operator, clear_line, escape }
import ./samples { without_acme }

with Fs, Disk, FileInfo, FileControl = FakeDisk.new()

// T1's last visit was for "Acme", on ACME.
fn after_acme_visit() -> Operator {
  var operator = Operator()
  _ = operator.press("vT1\r10000\rAcme\rwg9000\rpaacme\r\r\r")
  operator
}

test "a mistyped number that's mended charges nothing to the other truck's account" {
  _ = after_acme_visit().press("vT1\r12000\r\rn{clear_line}T7\r")
  var operator = Operator()
  expect operator.app.draft() is some(draft) and draft.visit.customer == "" and draft.way() is :cash
  expect operator.press("wg9000\r\r\r").contains("T7 pays $555.00.")
  expect operator.app.desk.balance("ACME") == 185.00
  expect operator.tip("T7", 10_000, 9000).contains("Payment: Cash")
}

test "the customer and the way of paying each follow the number, unless they were changed" {
  (keys, customer, way) = each(
    ("vT8\r12000\r\rn{clear_line}T1\r", "Acme", "Account ACME"),
    ("vT1\r12000\r\rpkn{clear_line}T7\r", "", "Card"),
    ("vT1\r12000\r{clear_line}Jo\rn{clear_line}T7\r", "Jo", "Cash"),
    ("2cn{clear_line}T7\r", "Acme", "Account ACME"),
  )
  var operator = after_acme_visit()
  expect operator.press(keys).contains("Payment: {way} ")
  expect operator.app.draft()?.visit.customer == customer
}

test "the message says what changed, and nothing else" {
  (keys, message) = each(
    ("vT8\r12000\r\rn{clear_line}T7\r", "T7."),
    ("vT1\r12000\r\rpkn{clear_line}T7\r", "T7. There's now no customer."),
    ("vT1\r12000\r{clear_line}Jo\rn{clear_line}T7\r", "T7. The payment is now Cash."),
    (
      "vT8\r12000\r\rn{clear_line}T1\r",
      "T1. The customer is now Acme. The payment is now Account ACME.",
    ),
  )
  expect after_acme_visit().press(keys).contains("The number is now {message} v vehicle")
}

test "a number that's the same, refused or not saved changes nothing" {
  var operator = after_acme_visit()
  _ = operator.press("vT7\r9000\r\rvT1\r12000\r\r")
  before = copy operator.app.desk
  number = each("t-1", "T7", "T8")
  if number == "T8" { Fs.failing_syncs = 1 }
  expect not operator.press("n{clear_line}{number}\r").contains("is now")
  _ = operator.press(escape)
  expect operator.app.desk == before and Operator().app.desk == before
}

test "the right number doesn't bring an account that has been removed" {
  _ = after_acme_visit()
  screen = Operator(settings: without_acme).press("vT8\r12000\r\rn{clear_line}T1\r")
  expect screen.contains("T1 Acme") and screen.contains("Payment: Cash")
}
