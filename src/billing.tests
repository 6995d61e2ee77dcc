import system { FakeDisk }
import ./operator { Operator }
import ./samples { acme, bob, station, without_acme }
import ./site { Site }

with Fs, Disk, FileInfo, FileControl = FakeDisk.new()

test "accounts are listed by code, with their names, balances and limits" {
  var operator = Operator()
  _ = operator.tip("T1", 10_000, 9000, "pabob\r\r\r")
  expect operator.press("5")
    .contains("ACME Acme Ltd $0.00 $1,110.00 BOB Bob's Bins $185.00 no limit")

  // ACME was never used.
  expect Operator(settings: station).press("5").contains("Accounts: 1")
}

test "a station with no accounts is told where they go" {
  expect Operator(settings: station).press("5").contains("in site.json")
}

test "an account that's removed after use stays listed, under its latest name" {
  _ = Operator().tip("T1", 10_000, 9000, "paacme\r\r\r")
  expect Operator(settings: without_acme).press("5").contains("ACME Acme Ltd $185.00 removed BOB")

  renamed = Site { ..station, accounts: [Account { ..acme, name: "Acme plc" }] }
  var operator = Operator(settings: renamed)
  expect operator.press("5").contains("ACME Acme plc $185.00")
  _ = operator.tip("T1", 10_000, 9000, "\r\r")
  expect Operator(settings: station).press("5").contains("ACME Acme plc $370.00 removed")
}

test "no amount is cut short, however long the rest is" {
  long = Account {
    code: account.ListedCode { spelled: "A".repeat(30) },
    name: "Amalgamated Demolition and Salvage (North) Limited",
    credit_limit: 90_000_000_000_000_000,
  }

  currency = each("$", "New Zealand dollars ")
  var operator = Operator(settings: Site { ..station, currency, accounts: [long, bob] })
  _ = operator.tip("T1", 999_999, 1, "pa{long.code}\r\r\r")
  screen = operator.press("5")
  expect screen.contains("184,999.63") and screen.contains("90,000,000,000,000,000.00")
  expect not screen.contains("…")
}
