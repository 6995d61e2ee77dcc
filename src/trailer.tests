// What a dropped trailer does to its truck's stored weight.
import system { FakeDisk }
import ./operator { Operator }
import ./samples { with_acme }

with Fs, Disk, FileInfo, FileControl = FakeDisk.new()

// T1 has this stored weight, and has just arrived at 18,000 kg.
fn stored_at(kg: Int) -> Operator {
  var operator = Operator()
  _ = operator.press("4wT1\r{kg}\r1vT1\r18000\r\r")
  operator
}

test "a truck that has left its trailer can't use its stored weight until it's weighed empty" {
  var operator = stored_at(12_000)
  expect operator.press("wg9000\rt3000\r\r\r").contains("T1 pays $1,110.00.")
  if each(false, true) { operator = Operator() }
  expect operator.press("vT1\r15000\r\rs").contains("The stored empty weight is doubtful.")
  expect operator.press("wg9000\r\re").contains("T1 pays $1,110.00.")
  expect operator.press("2f000001\rs\r").contains("000003.txt")
  expect operator.press("4").contains("T1 9,000 2027-01-07 good")
}

test "the weight stays good only if the truck leaves within the tolerance of it" {
  (departure, answer, is_good) =
    each((9200, "\r", true), (8800, "\r", true), (9201, "l", false), (8799, "l", false))
  screen = stored_at(9000).press("wg{departure}\rt3000\r\r{answer}")
  expect screen.contains(if departure == 9200 { "T1 pays $1,073.00." } else { "T1 pays" })
  expect screen.contains("doubtful") != is_good
  expect Operator().press("4").contains("T1 9,000 2027-01-07 good") == is_good
}

test "a trailer that's dropped by itself counts, and the message says so even with no printout" {
  var operator = stored_at(12_000)
  if each(false, true) { Fs.files["desk/tickets"] = [] }
  screen = operator.press("wg12000\rw-9000\r\r\r")
  expect screen.contains("T1 pays $1,110.00.")
  expect screen.contains("It left a trailer, so its stored empty weight is now doubtful.")
  expect operator.press("4").contains("T1 12,000 2027-01-07 DOUBTFUL")
}

test "correcting, switching or printing that ticket doesn't doubt a later weight" {
  var operator = stored_at(12_000)
  _ = operator.press("wg9000\rt3000\r\r\r4wT1\r12000\r2")
  screen = operator.press(each("ct2900\r\rA slip\r", "s\r", "p"))
  expect screen.contains("Printed to") and not screen.contains("doubtful")
  expect Operator().press("4").contains("T1 12,000 2027-01-07 good")
}

test "a power cut keeps both the ticket and the doubt, or neither" {
  set_time_limit(120s)
  var operator = stored_at(12_000)
  _ = operator.press("wg9000\rt3000\r\r")
  _ = operator.press_in_power_cut("\r")

  desk = Operator().app.desk
  expect desk.empty_weights["T1"].is_doubtful == (desk.ledger.tickets.size == 1)
}

test "a trailer that's first recorded in a correction leaves an older weight good, until u" {
  _ = Operator(settings: with_acme).press("4wT1\r12000\r")
  var operator = Operator("2027-01-08", with_acme)
  expect operator.tip("T1", 18_000, 12_000, "\r\r").contains("T1 pays $1,110.00.")
  expect operator.press("2ck9000\rt3000\r\rA trailer\r")
    .contains("T1: Nothing to collect or refund.")
  expect operator.press("4").contains("T1 12,000 2027-01-07 good")
  expect operator.press("u").contains("T1 12,000 2027-01-07 DOUBTFUL")
}
