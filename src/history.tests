import io
import system { FakeDisk }
import ./operator { Operator, clear_line, delete, down, escape, left, printed, right, up }
import ./samples { with_acme }
import ./site { Site }

with Fs, Disk, FileInfo, FileControl = FakeDisk.new()

// Ticket 1 was closed yesterday, and tickets 2 and 3 today.
fn two_days() -> Operator {
  var yesterday = Operator("2027-01-06")
  _ = yesterday.press("vAB1\r9000\r\rwt8000\r\r\r")
  var today = Operator("2027-01-07")
  _ = today.press("vCD3\r9000\r\rwt7000\r\r\rvAB1\r9000\r\rwt6000\r\r\r")
  today
}

test "a day's tickets are listed, the newest first" {
  var operator = two_days()
  expect operator.press("2").contains("2027-01-07: 2")
  expect operator.app.listed_tickets() == [3, 2]
  expect operator.press(down).contains("WEIGHBRIDGE TICKET 000002")
  expect operator.press(left).contains("000001 AB1 $95.00")
  expect operator.press("{right}{right}").contains("2027-01-08: 0")
  expect operator.press("t").contains("2027-01-07: 2")
}

test "tickets are found by vehicle or by number, from any day" {
  var operator = two_days()
  _ = operator.press("2fab-1\r")
  expect operator.app.listed_tickets() == [3, 1]
  _ = operator.press("f3\r")
  expect operator.app.listed_tickets() == [3, 2]
  _ = operator.press("f000001\r")
  expect operator.app.listed_tickets() == [1]
  expect operator.press("f99\rp").contains("Matching 99: 0")
}

test "a ticket is printed again as it was" {
  var operator = two_days()
  first_copy = io.read("desk/tickets/000003.txt")
  io.remove("desk/tickets/000003.txt")
  _ = operator.press("2p")
  expect io.read("desk/tickets/000003.txt") == first_copy
}

test "a reprint has today's station name and currency sign, with the ticket's own bay and prices" {
  _ = Operator(settings: with_acme).tip("T1", 10_000, 9000, "\r\r")
  var changed = Site { ..with_acme, name: "North Yard", currency: "€" }
  (changed.materials[0].bay, changed.materials[0].per_tonne) = ("Bay 9", 200.00)
  report = Operator(settings: changed).press("2p3")

  text = printed("tickets", "000001")
  expect text.starts_with("North Yard")
  expect text.ends_with("General waste, Bay 1 1,000 kg at €185.00/t €185.00 TOTAL €185.00")
  expect report.contains("Bay 9 0.000 t Bay 2 0.000 t Bay 3 0.000 t Bay 4 0.000 t Bay 1 1.000 t")
}

test "a correction is made on the form, and both tickets are kept" {
  var operator = two_days()
  first_copy = io.read("desk/tickets/000001.txt")
  expect operator.press("2{left}c").contains("Correcting 000001, AB1")
  expect operator.press("mc\r \r").contains("A correction needs a reason.")
  expect operator.press("It was concrete\r")
    .contains("AB1: Refund $52.50 in cash. Printed to tickets/000004.txt.")

  var restarted = Operator()
  screen = restarted.press("2{left}")
  expect screen.contains("000004 AB1 $42.50") and screen.contains("000001 AB1 VOID")
  expect screen.contains("Replaces 000001") and screen.contains("Reason It was concrete")
  expect restarted.press("{down}c").contains("That ticket is void. Correct its replacement, 4.")

  _ = restarted.press("p")
  expect io.read_text("desk/tickets/000001-void.txt").contains("*** VOID *** Replaced by")
  expect io.read("desk/tickets/000001.txt") == first_copy
}

test "a correction that's discarded leaves the original standing" {
  var operator = two_days()
  expect operator.press("2cmc2c").contains("Open tickets: 1")
  expect operator.press("d{delete}2").contains("000003 AB1 $285.00")
}

test "a truck's number doesn't lead to a correction of its earlier ticket" {
  var operator = two_days()
  expect not operator.press("2cvAB").contains("AB1 open ticket")
  expect operator.press("{escape}vAB1\r").contains("AB1: arrival")
}

test "the day's tonnage is shown and printed" {
  var operator = two_days()
  _ = operator.press("vEF5\r9000\r\rwo8950\rwc6000\r\r\rvGH7\r9000\r\rwg5000\r")
  expect operator.press("3p").contains("Bay 2 5.050 t")
  expect io.read_text("desk/tonnage/2027-01-07.txt") == """
    Sample Transfer Station
    TONNAGE BY BAY                  2027-01-07
    ------------------------------------------
    Bay 1                              0.000 t
    Bay 2                              5.050 t
      Green waste, 0.050 t
      Timber, 5.000 t
    Bay 3                              2.950 t
      Concrete, 2.950 t
    Bay 4                              0.000 t
    ------------------------------------------
    TOTAL, from 3 tickets              8.000 t
    Not counted: 1 open ticket

    """
  expect operator.press(left).contains("TOTAL, from 1 ticket 1.000 t")
}

test "a report that can't be printed says so" {
  var operator = Operator()
  Fs.files["desk/tonnage"] = []
  expect operator.press("3p").contains("Not printed:") and operator.app.notice?.is_problem == true
}

test "a ticket that's left open overnight counts in the tonnage of the day that it's closed" {
  _ = Operator(settings: with_acme).press("vT1\r10000\r\rwt9000\r")
  var operator = Operator("2027-01-08", with_acme)
  expect operator.press("3{left}").contains("from 0 tickets 0.000 t Not counted: 1 open ticket")
  expect operator.press("1\r\r").contains("T1 pays $95.00.")

  first_day = operator.press("3")
  expect first_day.contains("BAY 2027-01-07") and first_day.contains("from 0 tickets 0.000 t")
  expect not first_day.contains("Not counted")
  next_day = operator.press("t")
  expect next_day.contains("BAY 2027-01-08") and next_day.contains("Bay 2 1.000 t")
}

test "correcting an earlier visit doesn't bring back that visit's customer" {
  var operator = Operator()
  _ = operator.press("vAB1\r9000\rAcme\rwt8000\r\r\rvAB1\r9000\r{clear_line}Brown\rwt8000\r\r\r")
  expect operator.press("2f1\rcx\rIt was dirty\r").contains("000003.txt")
  expect operator.press("vAB1\r9000\r\r").contains("AB1 Brown")
}

// T1 left a trailer of 3,000 kg, and paid $925.00. This returns the correction's last dialog.
fn with_trailer_corrected(edit operator: Operator, kg: Int) -> Text {
  expect operator.press("vT1\r15000\r\rwg7000\rt3000\r\r\r").contains("T1 pays $925.00.")
  operator.press("2ct{kg}\r\r")
}

test "a correction that takes off a trailer warns of that, and may still be closed" {
  var operator = Operator()
  screen = with_trailer_corrected(edit operator, 0)
  expect screen.contains("Original total $925.00") and screen.contains("New total $1,480.00")
  expect screen.contains("The trailer weight falls from 3,000 kg to 0 kg.")
  expect operator.press("No trailer\r").contains("T1: Collect $555.00 in cash.")
}

test "one that adds to a trailer shows both totals, with no warning" {
  var operator = Operator()
  screen = with_trailer_corrected(edit operator, 3200)
  expect screen.contains("Original total $925.00") and screen.contains("New total $888.00")
  expect not screen.contains("falls")
}
