import system { FakeDisk }
import ./operator { Operator, escape }

with Fs, Disk, FileInfo, FileControl = FakeDisk.new()

fn Operator.balances(self) -> (Money, Money) {
  (@app.desk.balance("ACME"), @app.desk.balance("BOB"))
}

test "a limit can be reached exactly, but not passed" {
  var operator = Operator()
  _ = operator.tip("T1", 15_000, 10_000, "paacme\r")
  _ = operator.tip("T2", 10_000, 9000, "paacme\r")
  _ = operator.tip("T3", 10_000, 9900, "paacme\r")
  _ = operator.press("vT1\r\r\rvT2\r\r\r")
  expect operator.balances() == (1110.00, 0)

  before = copy operator.app.desk
  expect operator.press("vT3\r\r{each("\r", "e")}")
    .contains("ACME's balance is $1,110.00, and this would take it above its limit of $1,110.00.")
  expect operator.app.desk == before and before.empty_weights.is_empty()
  expect operator.press("{escape}pabob\r\r\r").contains("tickets/000003.txt")
  expect Operator().balances() == (1110.00, 25.00)
}

test "a balance has the tickets that stand, and none that's void or paid another way" {
  var operator = Operator()
  _ = operator.tip("T0", 15_000, 10_000, "\r\r")
  _ = operator.tip("T1", 15_000, 10_000, "paacme\r\r\r")
  _ = operator.press("2ck10200\r\rA slip\r")
  expect operator.balances() == (888.00, 0)
  _ = operator.press("2ck11000\rpabob\r\rA slip\r")
  expect operator.balances() == (0, 740.00)
  _ = operator.press("2cpk\rA slip\r")
  expect operator.balances() == (0, 0)
}
