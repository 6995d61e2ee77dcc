import system { FakeDisk }
import ./operator { Operator, delete, escape, printed }
import ./samples

with Fs, Disk, FileInfo, FileControl = FakeDisk.new()

fn Operator.balances(self) -> (Money, Money) {
  (@app.desk.balance("ACME"), @app.desk.balance("BOB"))
}

test "a limit can be reached exactly, but not passed" {
  var operator = Operator()
  _ = operator.tip("T1", 15_000, 10_000, "paacme\r")
  _ = operator.tip("T2", 10_000, 9000, "paacme\r")
  _ = operator.tip("T3", 10_000, 9900, "paacme\r")
  _ = operator.press("vT1\r\r\rvT2\r\r\r")
  expect operator.balances() == (1110.00, 0)

  before = copy operator.app.desk
  expect operator.press("vT3\r\r{each("\r", "e")}")
    .contains("ACME's balance is $1,110.00, and this would take it above its limit of $1,110.00.")
  expect operator.app.desk == before and before.empty_weights.is_empty()
  expect operator.press("{escape}pabob\r\r\r").contains("tickets/000003.txt")
  expect Operator().balances() == (1110.00, 25.00)
}

test "a balance has the tickets that stand, and none that's void or paid another way" {
  var operator = Operator()
  _ = operator.tip("T0", 15_000, 10_000, "\r\r")
  _ = operator.tip("T1", 15_000, 10_000, "paacme\r\r\r")
  _ = operator.press("2ck10200\r\rA slip\r")
  expect operator.balances() == (888.00, 0)
  _ = operator.press("2ck11000\rpabob\r\rA slip\r")
  expect operator.balances() == (0, 740.00)
  _ = operator.press("2cpk\rA slip\r")
  expect operator.balances() == (0, 0)
}

// Makes these edits to the ticket and closes the correction, which has to say this in its dialog,
// in its message and on paper. Returns the dialog.
fn Operator.correct(edit self, number: Int, keys: Str, sentences: Str) -> Text {
  dialog = @press("2f{number}\rc{keys}\r")
  expect dialog.contains(sentences)
  expect @press("A slip\r").contains("T1: {sentences} Printed")
  expect printed("tickets", @app.desk.ledger.tickets.size.zero_pad(6)).ends_with("- {sentences}")
  dialog
}

test "a correction gives the difference, or both totals if its way has changed" {
  _ = Operator().tip("T1", 15_000, 7000, "t3000\r\r\r")
  _ = Operator("2027-01-08").correct(1, "t3200\r", "Refund $37.00 in cash.")
  var operator = Operator("2027-01-09")
  _ = operator.correct(2, "pk", "Refund $888.00 in cash. Collect $888.00 by card.")
  _ = operator.correct(3, "t3000\r", "Collect $37.00 by card.")
  _ = operator.correct(4, "cBrown\r", "Nothing to collect or refund.")
  _ = operator.correct(5, "pabob\r", "Refund $925.00 by card. BOB is charged $925.00.")
  _ = operator.correct(6, "paacme\r", "BOB is credited $925.00. ACME is charged $925.00.")
  _ = operator.correct(7, "pc{delete}", "ACME is credited $925.00.")
}

test "a correction may pass a limit, with a warning" {
  var operator = Operator()
  _ = operator.tip("T1", 15_000, 10_000, "paacme\r\r\r")
  expect operator.correct(1, "k8000\r", "ACME is charged $370.00 more.")
    .contains("ACME will owe $1,295.00, above its limit of $1,110.00.")
  expect operator.balances() == (1295.00, 0)

  expect operator.press("1vT2\r9000\r\rwm8000\rpaacme\r\r\r").contains("ACME is charged $0.00")
  expect not operator.correct(2, delete, "ACME is credited $1,295.00.").contains("limit")
  expect operator.balances() == (0, 0)
}

test "there's no warning if it reaches the limit, or lowers a balance that's above it" {
  var operator = Operator()
  _ = operator.tip("T1", 15_000, 10_000, "paacme\r\r\r")
  expect not operator.correct(1, "k9000\r", "ACME is charged $185.00 more.").contains("limit")
  expect operator.correct(2, "k7000\r", "ACME is charged $370.00 more.").contains("limit")
  expect not operator.correct(3, "k8000\r", "ACME is credited $185.00.").contains("limit")
}

test "the desk doesn't assume that a ticket which wasn't recorded was paid" {
  Fs.files["desk/journal.log"] = samples.journal_before_accounts
  var operator = Operator()
  _ = operator.correct(1, "", "Refund $37.00 if it was paid (not recorded).")
  _ = operator.correct(2, "k10000\r", "Collect $37.00 (not recorded).")
}

test "with the clock set back, a correction counts with what it takes back, and says so" {
  _ = Operator("2027-01-08").tip("T1", 15_000, 10_000, "\r\r")
  var operator = Operator("2027-01-07")
  for number, keys in ["k9000\r", "k8000\r"] {
    expect operator.correct(number + 1, keys, "Collect $185.00 in cash.")
      .contains("Check the clock. This counts on 2027-01-08")
  }

  expect operator.app.desk.books.entries.all(entry => "{entry.source.day}" == "2027-01-08")
  expect not Operator("2027-01-08").correct(3, "x", "Collect $630.00 in cash.").contains("clock")
}
