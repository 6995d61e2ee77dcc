import system { FakeDisk }
import ./operator { Operator, clear_line, escape }
import ./samples { with_acme }

with Fs, Disk, FileInfo, FileControl = FakeDisk.new()

test "an empty truck is weighed without a ticket, and its weight can then close one" {
  var operator = Operator()
  expect operator.press("4wzz-9\r7000\r").contains("ZZ9 7,000 2027-01-07 good through 2027-04-06")
  expect operator.press("1vZZ9\r9000\r\rst\r\r").contains("ZZ9 pays $190.00.")
}

test "weighing again shows the old weight, and renews it" {
  var earlier = Operator("2026-01-07")
  _ = earlier.press("4wZZ9\r7000\r")
  var operator = Operator()
  expect operator.press("4").contains("EXPIRED after 2026-04-06")
  expect operator.press("wZZ9\r").contains("It was 7,000 kg on 2026-01-07.")
  expect operator.press("0\r").contains("can't weigh nothing")
  expect operator.press("{clear_line}7100\r").contains("ZZ9 7,100 2027-01-07 good through")
}

test "the operator can mark a weight as doubtful" {
  var operator = Operator()
  screen = operator.press("4wAA1\r5000\rwZZ9\r7000\ru")
  expect screen.contains("ZZ9 7,000 2027-01-07 DOUBTFUL")
    and screen.contains("AA1 5,000 2027-01-07 good")
}

// T1's weight was good through 2027-01-07. The desk saved a ticket on the 8th, and has started
// again with its clock on the 7th.
fn after_clock_set_back() -> Operator {
  _ = Operator("2026-10-10").press("4wT1\r10000\r")
  _ = Operator("2027-01-08").press("vB2\r20000\r\r")
  Operator("2027-01-07")
}

test "setting the clock back doesn't revive a weight, but weighing the truck again does" {
  var operator = after_clock_set_back()
  expect operator.press("4").contains("T1 10,000 2026-10-10 EXPIRED after 2027-01-07")
  expect operator.press("1vT1\r15000\r\r").contains("10,000 kg, EXPIRED after 2027-01-07")
  expect operator.press("s").contains("The stored empty weight expired after 2027-01-07.")
  expect operator.press("4wT1\r10000\r1sg\r\r").contains("T1 pays $925.00.")
}

test "a clock that was fast doesn't spoil a weight that's stored once it's right" {
  _ = Operator("2030-01-01").press("vB2\r20000\r\r")
  expect Operator().press("4wT1\r10000\r").contains("good through 2027-04-06")
  expect Operator().press("wc15000\r4").contains("good through 2027-04-06")
}

test "a weight that was outlived stays expired if it's doubted, or the clock goes further back" {
  _ = after_clock_set_back().press(each("", "4u", "vT1\r15000\r\rwg9000\r\ru"))
  expect Operator(each("2027-01-07", "2026-10-10", "2020-01-01"))
    .press("4")
    .contains("EXPIRED after 2027-01-07")
}

test "it can't close a ticket that it was already on, but a correction may keep it" {
  _ = Operator("2026-10-10").press("4wT1\r10000\r1vT1\r15000\r\rsg\r\rvT1\r16000\r\rsg")
  _ = Operator("2027-01-08").press("vB2\r20000\r\r")
  var operator = Operator("2027-01-07")
  expect operator.press("\r\r").contains("The stored empty weight expired after 2027-01-07.")
  expect operator.press("{escape}2f1\rcx\rIt was dirty\r").contains("T1: Collect $450.00 in cash.")
}

test "weighing a truck gives it a fresh, trusted weight, even if the kilograms are the same" {
  (day, keys) =
    each(("2027-01-07", "u"), ("2027-01-06", ""), ("2026-01-07", ""), ("2030-01-01", ""))
  _ = Operator(day).press("4wT1\r10000\r{keys}")
  fresh = "T1 10,000 2027-01-07 good through 2027-04-06"
  expect Operator().press("4wT1\r10000\r").contains(fresh)
  expect Operator().press("4").contains(fresh)
}

test "a stored weight can't weigh a trailer, or be used before the day that it was stored" {
  var operator = Operator(settings: with_acme)
  menu = operator.press("4wT1\r9000\r1vT1\r12000\r\rs-")
  expect menu.contains("A truck that drops a trailer has to be weighed out.")
  expect menu.contains("T1: what was left?")
  expect operator.press("g\r\r").contains("T1 pays $555.00.")

  expect Operator("2027-01-06", with_acme)
    .press("vT1\r12000\r\rs")
    .contains("The stored empty weight is dated 2027-01-07. Check the clock, or weigh the truck.")
}
