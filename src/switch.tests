// Switching a closed ticket between cash and card, with `s` on screen 2.
import io
import system { FakeDisk }
import ./operator { Operator, delete, down, escape, left, printed, right }
import ./samples { journal_before_accounts, noon, with_acme }

with Fs, Disk, FileInfo, FileControl = FakeDisk.new()

fn start(day: Str = "2027-01-07") -> Operator { Operator(day, with_acme) }

// README.md's first ticket, for $390.75 in cash.
const first_ticket = "vAB123\r18400\rAcme\rwc12000\rwt10750\r\r\r"

// Returns the screen after keys that have to change and write nothing.
fn press_in_vain(edit operator: Operator, keys: Str) -> Text {
  (desk, files) = (copy operator.app.desk, copy Fs.files)
  screen = operator.press(keys)
  expect operator.app.desk == desk and Fs.files == files
  screen
}

test "s and Enter switch a cash ticket to card, and Esc leaves it" {
  var operator = start()
  _ = operator.press(first_ticket)
  dialog = press_in_vain(edit operator, "2s")
  for text in ["AB123: switch ticket 000001", "Total $390.75", "Closed as Cash", "Switch to Card"] {
    expect dialog.contains(text)
  }

  expect press_in_vain(edit operator, "{escape}\r").contains("000001 AB123 $390.75")
  screen = operator.press("s\r")
  expect screen.contains("AB123: Nothing to collect or refund. Printed to tickets/000002.txt.")
  expect screen.contains("WEIGHBRIDGE TICKET 000002") and screen.contains("000001 AB123 VOID")
  paper = printed("tickets", "000002")
  expect paper.contains("Replaces 000001") and paper.contains("Reason Paid by card")
  expect paper.contains("Payment Card") and paper.ends_with("- Nothing to collect or refund.")

  takings = press_in_vain(edit operator, "\r\r6")
  expect takings.contains("Cash $0.00 Tickets $390.75 Corrections -$390.75")
  expect takings.contains("Card $390.75 Tickets $0.00 Corrections $390.75")
  tonnage = operator.press("3")
  expect tonnage.contains("Bay 2 1.250 t") and tonnage.contains("Bay 3 6.400 t")
}

test "after a restart, a switch prints as it did, and can be switched back" {
  _ = start().press("{first_ticket}2s\r")
  first_copy = io.read("desk/tickets/000002.txt")
  io.remove("desk/tickets/000002.txt")
  var operator = start()
  expect operator.press("2p").contains("AB123: Nothing to collect or refund.")
  expect io.read("desk/tickets/000002.txt") == first_copy

  takings = operator.press("s\r6")
  paper = printed("tickets", "000003")
  expect paper.contains("Reason Paid in cash") and paper.contains("Payment Cash")
  expect takings.contains("Cash $390.75 Tickets $390.75 Corrections $0.00")
  expect takings.contains("Card $0.00")
}

test "a ticket that's on an account, void or being corrected isn't switched" {
  var operator = start()
  _ = operator.tip("T1", 10_000, 9000, "paacme\r\r\r")
  for truck in ["T2", "T3"] { _ = operator.tip(truck, 10_000, 9000, "\r\r") }
  expect operator.press("2{down}s\r{down}c").contains("Correcting 000003")
  reasons = [`that ticket says "Account ACME".`, "That ticket is void", "has a correction open"]
  for at, reason in reasons {
    expect press_in_vain(edit operator, "2f{at + 1}\rs").contains(reason)
    expect operator.app.prompt is none
  }

  expect operator.press("cd{delete}2s\r").contains("Printed to tickets/000005.txt.")
  expect printed("tickets", "000005").contains("Replaces 000003")
  takings = operator.press("6")
  expect takings.contains("Cash $0.00") and takings.contains("Card $370.00")
  expect takings.contains("Charged to accounts $185.00")
}

test "a corrected ticket is switched at its corrected total" {
  var operator = start()
  _ = operator.tip("T1", 15_000, 10_000, "\r\r")
  takings = operator.press("2ck10200\r\rA slip\r2s\r6")
  expect takings.contains("Cash $0.00 Tickets $925.00 Corrections -$925.00")
  expect takings.contains("Card $888.00")
}

test "a switch keeps a stored weight that's now doubtful, and a price that has changed" {
  expect start().press("4wT1\r10000\r1vT1\r11000\r\rsgpk\r\r").contains("pays $185.00 by card.")
  expect start().press("4u").contains("2027-01-07 DOUBTFUL")
  var dearer = copy with_acme
  dearer.materials[0].per_tonne = 200.00
  expect Operator(settings: dearer).press("2s\r6").contains("Cash $185.00")
  paper = printed("tickets", "000002")
  expect paper.contains("Payment Cash") and paper.contains("at $185.00/t $185.00 TOTAL $185.00")
}

test "a correction that looks like a switch still refunds and collects" {
  settlement = "Refund $185.00 in cash. Collect $185.00 by card."
  expect start().tip("T1", 10_000, 9000, "\r\r2cpk\rPaid by card\r").contains(settlement)
  expect printed("tickets", "000002").ends_with(settlement)
  expect start().press("2p").contains("T1: {settlement}")
  expect printed("tickets", "000002").ends_with(settlement)
}

test "a ticket that's not recorded isn't switched" {
  Fs.files["desk/journal.log"] = journal_before_accounts
  var operator = start()
  _ = operator.press("2cd{delete}")
  expect press_in_vain(edit operator, "2s").contains(`that ticket says "Not recorded".`)
}

test "the help has every key at 80 columns" {
  expect start()
    .press("{first_ticket}2")
    .ends_with("left day before right day after t today f find p print c correct s switch")
}

test "the replacement is selected, however the original was found" {
  var operator = start()
  for truck in ["A7", "A7", "B7"] { _ = operator.tip(truck, 10_000, 9000, "\r\r") }
  (keys, title) = each(
    ("{down}{down}", "2027-01-07: 4"),
    ("f1\r", "2027-01-07: 4"),
    ("fa7\r{down}", "Matching A7: 3"),
  )
  screen = operator.press("2{keys}s\r")
  expect screen.contains(title) and screen.contains("WEIGHBRIDGE TICKET 000004")
  expect screen.contains("Replaces 000001")
}

test "it's selected on its load's day, if that isn't the day it was paid" {
  _ = start().tip("T7", 10_000, 9000, "paacme\r\r\r")
  var operator = start("2027-01-08")
  screen = operator.press("2f1\rcpc\rPaid today\r2f2\rs\r")
  expect screen.contains("2027-01-07: 3") and screen.contains("WEIGHBRIDGE TICKET 000003")
  expect operator.press("6t").contains("Card $185.00")
}

test "yesterday's ticket isn't switched, even if its dialog was opened before midnight" {
  var operator = start()
  _ = operator.press("{first_ticket}2s")
  operator.app.now = noon("2027-01-08")
  expect press_in_vain(edit operator, "\r").contains("That ticket was paid on 2027-01-07")
  expect press_in_vain(edit operator, "{escape}{left}s").contains(
    "paid on 2027-01-07, and the takings have reached 2027-01-08. "
      + "A switch can't change an earlier day's takings."
  )
}

test "with the clock set back, only a day that the books haven't left is switched" {
  _ = start().press(first_ticket)
  _ = start("2027-01-08").tip("T2", 10_000, 9000, "\r\r")
  var operator = start()
  expect press_in_vain(edit operator, "2s").contains("the takings have reached 2027-01-08.")
  expect operator.press("{right}s").contains("Check the clock. This counts on 2027-01-08")
  expect operator.press("\r6").contains("Card $185.00")
}

test "a power cut leaves all of a switch or none, and no correction open" {
  set_time_limit(120s)
  var operator = start()
  _ = operator.press("{first_ticket}2s")
  before = copy operator.app.desk
  is_accepted = operator.press_in_power_cut("\r").contains("AB123: Nothing to collect or refund.")

  desk = start().app.desk
  if desk == before {
    expect not is_accepted and not io.exists("desk/tickets/000002.txt")
  } else {
    expect desk.drafts.is_empty() and desk.ledger.replaced_by.get(1) == 2
    expect desk.books.total(:cash) == 0 and desk.books.total(:card) == 390.75
  }
}

test "a switch that can't be saved isn't made, and Enter tries it again" {
  var operator = start()
  _ = operator.press("{first_ticket}2s")
  before = copy operator.app.desk
  if each(false, true) { Fs.free_bytes = 20 } else { Fs.failing_syncs = 1 }
  expect operator.press("\r").contains("Not saved") and operator.app.desk == before

  Fs.free_bytes = 1_000_000
  expect operator.press("\r").contains("Printed to tickets/000002.txt.")
  expect start().app.desk == operator.app.desk
}
