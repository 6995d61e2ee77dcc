// Stored empty weights, as the operator meets them on every screen.
import system { FakeDisk }
import ./operator { Operator, clear_line, delete, escape, up }
import ./samples { with_acme }

with Fs, Disk, FileInfo, FileControl = FakeDisk.new()

// AB1's empty weight is stored as 10,000 kg, and it has just come back weighing 15,000 kg.
fn regular_truck(day: Str = "2027-01-08") -> Operator {
  var first_day = Operator("2027-01-07")
  _ = first_day.press("vAB1\r14000\r\rwc10000\r\re")
  var operator = Operator(day)
  _ = operator.press("vAB1\r15000\r\r")
  operator
}

// ---- Storing a weight, and closing a ticket on it

test "an empty truck is weighed without a ticket, and its weight can then close one" {
  var operator = Operator()
  expect operator.press("4wzz-9\r7000\r").contains("ZZ9 7,000 2027-01-07 good through 2027-04-06")
  expect operator.press("1vZZ9\r9000\r\rst\r\r").contains("ZZ9 pays $190.00.")
}

test "weighing again shows the old weight, and renews it" {
  var earlier = Operator("2026-01-07")
  _ = earlier.press("4wZZ9\r7000\r")
  var operator = Operator()
  expect operator.press("4").contains("EXPIRED after 2026-04-06")
  expect operator.press("wZZ9\r").contains("It was 7,000 kg on 2026-01-07.")
  expect operator.press("0\r").contains("can't weigh nothing")
  expect operator.press("{clear_line}7100\r").contains("ZZ9 7,100 2027-01-07 good through")
}

test "weighing a truck gives it a fresh, trusted weight, even if the kilograms are the same" {
  (day, keys) =
    each(("2027-01-07", "u"), ("2027-01-06", ""), ("2026-01-07", ""), ("2030-01-01", ""))
  _ = Operator(day).press("4wT1\r10000\r{keys}")
  fresh = "T1 10,000 2027-01-07 good through 2027-04-06"
  expect Operator().press("4wT1\r10000\r").contains(fresh)
  expect Operator().press("4").contains(fresh)
}

test "the operator can mark a weight as doubtful" {
  var operator = Operator()
  screen = operator.press("4wAA1\r5000\rwZZ9\r7000\ru")
  expect screen.contains("ZZ9 7,000 2027-01-07 DOUBTFUL")
    and screen.contains("AA1 5,000 2027-01-07 good")
}

test "a stored weight saves the last weighing" {
  var operator = regular_truck("2027-04-06")
  expect operator.press("").contains("Empty weight 10,000 kg, good through 2027-04-06")
  expect operator.press("wc12000\rst").contains("Timber 10,000 2,000")
  expect operator.press("\r\r").contains("AB1 pays $317.50.")
}

test "a stored weight can't weigh a trailer, or be used before the day that it was stored" {
  var operator = Operator(settings: with_acme)
  menu = operator.press("4wT1\r9000\r1vT1\r12000\r\rs-")
  expect menu.contains("A truck that drops a trailer has to be weighed out.")
  expect menu.contains("T1: what was left?")
  expect operator.press("g\r\r").contains("T1 pays $555.00.")

  expect Operator("2027-01-06", with_acme)
    .press("vT1\r12000\r\rs")
    .contains("The stored empty weight is dated 2027-01-07. Check the clock, or weigh the truck.")
}

// ---- Expiry, and a clock that's wrong

test "an expired stored weight is refused" {
  var operator = regular_truck("2027-04-07")
  screen = operator.press("s")
  expect screen.contains("EXPIRED after 2027-04-06") and screen.contains("Weigh the truck.")
  expect operator.app.prompt is none
}

test "a stored weight that expires at midnight, with the dialog open, is refused" {
  var operator = regular_truck("2027-04-06")
  _ = operator.press("st\r")
  operator.app.now = samples.noon("2027-04-07")
  expect operator.press("\r").contains("expired after 2027-04-06")
  expect operator.press("{escape}k10050\r\r\r").contains("AB1 pays $470.25.")
}

// T1's weight was good through 2027-01-07. The desk saved a ticket on the 8th, and has started
// again with its clock on the 7th.
fn after_clock_set_back() -> Operator {
  _ = Operator("2026-10-10").press("4wT1\r10000\r")
  _ = Operator("2027-01-08").press("vB2\r20000\r\r")
  Operator("2027-01-07")
}

test "setting the clock back doesn't revive a weight, but weighing the truck again does" {
  var operator = after_clock_set_back()
  expect operator.press("4").contains("T1 10,000 2026-10-10 EXPIRED after 2027-01-07")
  expect operator.press("1vT1\r15000\r\r").contains("10,000 kg, EXPIRED after 2027-01-07")
  expect operator.press("s").contains("The stored empty weight expired after 2027-01-07.")
  expect operator.press("4wT1\r10000\r1sg\r\r").contains("T1 pays $925.00.")
}

test "a clock that was fast doesn't spoil a weight that's stored once it's right" {
  _ = Operator("2030-01-01").press("vB2\r20000\r\r")
  expect Operator().press("4wT1\r10000\r").contains("good through 2027-04-06")
  expect Operator().press("wc15000\r4").contains("good through 2027-04-06")
}

test "a weight that was outlived stays expired if it's doubted, or the clock goes further back" {
  _ = after_clock_set_back().press(each("", "4u", "vT1\r15000\r\rwg9000\r\ru"))
  expect Operator(each("2027-01-07", "2026-10-10", "2020-01-01"))
    .press("4")
    .contains("EXPIRED after 2027-01-07")
}

test "it can't close a ticket that it was already on, but a correction may keep it" {
  _ = Operator("2026-10-10").press("4wT1\r10000\r1vT1\r15000\r\rsg\r\rvT1\r16000\r\rsg")
  _ = Operator("2027-01-08").press("vB2\r20000\r\r")
  var operator = Operator("2027-01-07")
  expect operator.press("\r\r").contains("The stored empty weight expired after 2027-01-07.")
  expect operator.press("{escape}2f1\rcx\rIt was dirty\r").contains("T1: Collect $450.00 in cash.")
}

// ---- A truck that doesn't match its stored weight

test "a doubtful stored weight can't be used until the truck is weighed empty" {
  var operator = regular_truck()
  expect operator.press("wc9700\r").contains("300 kg lighter than when empty")
  expect operator.press("\ruvAB1\r15000\r\rs").contains("The stored empty weight is doubtful.")
  expect operator.press("wc9700\r\revAB1\r15000\r\rst").contains("Timber 9,700 5,300")
}

test "a truck that leaves heavy is asked about" {
  var operator = regular_truck()
  expect operator.press("wc11000\r\r\r").contains("1,000 kg heavier than when empty.")
  expect operator.press("l").contains("AB1 pays $170.00.")
}

test "a dropped trailer is noticed, and taken off the drop-off that can hold it" {
  var operator = regular_truck()
  expect operator.press("wc8000\rwt7000\r")
    .contains("3,000 kg lighter than when empty. Was a trailer")
  expect operator.press("\r\r").contains("Open tickets: 1")
  expect operator.press("t").contains("About 3,000 kg is missing")
  expect operator.press("3000\r").contains("Concrete 8,000 4,000")
  expect operator.press("\r\r").contains("AB1 pays $265.00.")
}

test "the operator says during which drop-off the trailer was left" {
  var operator = regular_truck()
  screen = operator.press("wc11000\rwt7000\r\rt{up}3000\r")
  expect screen.contains("Concrete 11,000 1,000") and screen.contains("Timber 7,000 4,000")
}

test "the trailer's suggested weight allows for the figure that it will replace" {
  var operator = regular_truck()
  expect operator.press("wc7000\rt100\r\rt").contains("About 3,000 kg is missing")
}

type Mistyped = Int where 0 <= it <= 1200

test "typing the suggested weight accounts for the whole trailer" (entered: [Mistyped; 2]) {
  set_time_limit(120s)
  var operator = regular_truck()
  _ = operator.press("wc11000\rt{entered[0]}\rwt7000\rt{entered[1]}\r")
  screen = operator.press("t{each("", up)}")
  (_, some(hint)) = screen.cut_text("About ") else panic("no weight is suggested")
  _ = operator.press("{hint.cut(' ').0.replace(",", "")}\r")
  expect operator.app.draft()?.visit.load.trailer_kg() == 3000
}

// ---- What a dropped trailer does to the stored weight

// T1 has this stored weight, and has just arrived at 18,000 kg.
fn stored_at(kg: Int) -> Operator {
  var operator = Operator()
  _ = operator.press("4wT1\r{kg}\r1vT1\r18000\r\r")
  operator
}

test "a truck that has left its trailer can't use its stored weight until it's weighed empty" {
  var operator = stored_at(12_000)
  expect operator.press("wg9000\rt3000\r\r\r").contains("T1 pays $1,110.00.")
  if each(false, true) { operator = Operator() }
  expect operator.press("vT1\r15000\r\rs").contains("The stored empty weight is doubtful.")
  expect operator.press("wg9000\r\re").contains("T1 pays $1,110.00.")
  expect operator.press("2f000001\rs\r").contains("000003.txt")
  expect operator.press("4").contains("T1 9,000 2027-01-07 good")
}

test "the weight stays good only if the truck leaves within the tolerance of it" {
  (departure, answer, is_good) =
    each((9200, "\r", true), (8800, "\r", true), (9201, "l", false), (8799, "l", false))
  screen = stored_at(9000).press("wg{departure}\rt3000\r\r{answer}")
  expect screen.contains(if departure == 9200 { "T1 pays $1,073.00." } else { "T1 pays" })
  expect screen.contains("doubtful") != is_good
  expect Operator().press("4").contains("T1 9,000 2027-01-07 good") == is_good
}

test "a trailer that's dropped by itself counts, and the message says so even with no printout" {
  var operator = stored_at(12_000)
  if each(false, true) { Fs.files["desk/tickets"] = [] }
  screen = operator.press("wg12000\rw-9000\r\r\r")
  expect screen.contains("T1 pays $1,110.00.")
  expect screen.contains("It left a trailer, so its stored empty weight is now doubtful.")
  expect operator.press("4").contains("T1 12,000 2027-01-07 DOUBTFUL")
}

test "correcting, switching or printing that ticket doesn't doubt a later weight" {
  var operator = stored_at(12_000)
  _ = operator.press("wg9000\rt3000\r\r\r4wT1\r12000\r2")
  screen = operator.press(each("ct2900\r\rA slip\r", "s\r", "p"))
  expect screen.contains("Printed to") and not screen.contains("doubtful")
  expect Operator().press("4").contains("T1 12,000 2027-01-07 good")
}

test "a power cut keeps both the ticket and the doubt, or neither" {
  set_time_limit(120s)
  var operator = stored_at(12_000)
  _ = operator.press("wg9000\rt3000\r\r")
  _ = operator.press_in_power_cut("\r")

  desk = Operator().app.desk
  expect desk.empty_weights["T1"].is_doubtful == (desk.ledger.tickets.size == 1)
}

// ---- What a correction does to it

// AB1 left on ticket 1 at 1,000 kg, which was stored as its empty weight. These keys correct that.
fn stored_and_corrected(keys: Str) -> Operator {
  var operator = Operator()
  expect operator.press("vAB1\r14000\r\rwc1000\r\re2c{keys}\rA slip\r").contains("000002.txt")
  operator
}

test "a stored weight can't be used once a correction has taken back its reading" {
  // The reading was mistyped, a trailer was gone, it was another truck, or it was never there.
  var operator = stored_and_corrected(each("k10000\r", "t3000\r", "n2\r", delete))
  if each(false, true) { operator = Operator() }
  expect operator.press("vAB1\r15000\r\rs").contains("The stored empty weight is doubtful.")
}

test "it can still be used after a correction of anything else" {
  var operator = stored_and_corrected(each("x", "mt", "cAcme\r", "\t{up}k14500\r"))
  expect operator.press("vAB1\r15000\r\rsc\r\r").contains("AB1 pays $595.00.")
}

test "a correction leaves alone an equal weight that was stored on another day" {
  (day, last_day) = each(("2027-01-08", "2027-04-07"), ("2027-01-06", "2027-04-05"))
  _ = Operator("2027-01-07").press("vT1\r15000\r\rwg10000\r\r\r")
  _ = Operator(day).press("4wT1\r10000\r")
  var operator = Operator("2027-01-08")
  expect operator.press("2f1\rck9900\r\rA slip\r").contains("T1: Collect $18.50 in cash.")
  expect operator.press("4").contains("T1 10,000 {day} good through {last_day}")
}

test "a trailer that's first recorded in a correction leaves an older weight good, until u" {
  _ = Operator(settings: with_acme).press("4wT1\r12000\r")
  var operator = Operator("2027-01-08", with_acme)
  expect operator.tip("T1", 18_000, 12_000, "\r\r").contains("T1 pays $1,110.00.")
  expect operator.press("2ck9000\rt3000\r\rA trailer\r")
    .contains("T1: Nothing to collect or refund.")
  expect operator.press("4").contains("T1 12,000 2027-01-07 good")
  expect operator.press("u").contains("T1 12,000 2027-01-07 DOUBTFUL")
}
