// Changing an open ticket's vehicle number, with `n`.
import system { FakeDisk }
import ./operator { Operator }

with Fs, Disk, FileInfo, FileControl = FakeDisk.new()

// T1's last visit was for "Acme", on ACME.
fn after_acme_visit() -> Operator {
  var operator = Operator()
  _ = operator.press("vT1\r10000\rAcme\rwg9000\rpaacme\r\r\r")
  operator
}

test "a mistyped number that's mended charges nothing to the other truck's account" {
  _ = after_acme_visit().press("vT1\r12000\r\rn\x15T7\r")
  var operator = Operator()
  expect operator.app.draft() is some(draft) and draft.visit.customer == "" and draft.way() is :cash
  expect operator.press("wg9000\r\r\r").contains("T7 pays $555.00.")
  expect operator.app.desk.balance("ACME") == 185.00
  expect operator.tip("T7", 10_000, 9000).contains("Payment: Cash")
}

test "the customer and the way of paying each follow the number, unless they were changed" {
  (keys, customer, way) = each(
    ("vT8\r12000\r\rn\x15T1\r", "Acme", "Account ACME"),
    ("vT1\r12000\r\rpkn\x15T7\r", "", "Card"),
    ("vT1\r12000\r\x15Jo\rn\x15T7\r", "Jo", "Cash"),
    ("2cn\x15T7\r", "Acme", "Account ACME"),
  )
  var operator = after_acme_visit()
  expect operator.press(keys).contains("Payment: {way} ")
  expect operator.app.draft()?.visit.customer == customer
}
