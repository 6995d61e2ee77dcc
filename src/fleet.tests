import system { FakeDisk }
import ./operator { Operator }

with Fs, Disk, FileInfo, FileControl = FakeDisk.new()

test "an empty truck is weighed without a ticket, and its weight can then close one" {
  var operator = Operator()
  expect operator.press("4wzz-9\r7000\r").contains("ZZ9 7,000 2027-01-07 good through 2027-04-06")
  expect operator.press("1vZZ9\r9000\r\rst\r\r").contains("ZZ9 pays $190.00.")
}

test "weighing again shows the old weight, and renews it" {
  var earlier = Operator("2026-01-07")
  _ = earlier.press("4wZZ9\r7000\r")
  var operator = Operator()
  expect operator.press("4").contains("EXPIRED after 2026-04-06")
  expect operator.press("wZZ9\r").contains("It was 7,000 kg on 2026-01-07.")
  expect operator.press("0\r").contains("can't weigh nothing")
  expect operator.press("\x157100\r").contains("ZZ9 7,100 2027-01-07 good through")
}

test "the operator can mark a weight as doubtful" {
  var operator = Operator()
  screen = operator.press("4wAA1\r5000\rwZZ9\r7000\ru")
  expect screen.contains("ZZ9 7,000 2027-01-07 DOUBTFUL")
    and screen.contains("AA1 5,000 2027-01-07 good")
}
