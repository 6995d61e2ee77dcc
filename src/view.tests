import io
import system { FakeDisk }
import ./operator { Operator, clear_line, delete, down, escape, up }
import ./samples

with Fs, Disk, FileInfo, FileControl = FakeDisk.new()

fn two_trucks() -> Operator {
  var operator = Operator()
  _ = operator.press("vab-123\r18400\rAcme\rv12\r2600\r\r")
  operator
}

fn Operator.truck(self) -> Text { @app.draft()?.visit.vehicle else "" }

test "README.md's first ticket runs as it's shown" {
  expect Operator(settings: samples.station)
    .press("vAB123\r18400\rAcme\rwc12000\rwt10750\r\r\r")
    .contains("AB123 pays $390.75. Printed to tickets/000001.txt.")
  expect io.read_text("desk/tickets/000001.txt") == """
    Sample Transfer Station
    WEIGHBRIDGE TICKET                  000001
    ------------------------------------------
    Vehicle                              AB123
    Customer                              Acme
    Payment                               Cash
    Arrived                   2027-01-07 12:00
    Left                      2027-01-07 12:00
    ------------------------------------------
    Arrival weight                   18,400 kg
      After Concrete                 12,000 kg
      After Timber                   10,750 kg
    Departure weight                 10,750 kg
    NET WEIGHT                        7,650 kg
    ------------------------------------------
    Concrete, Bay 3
      6,400 kg at $42.50/t             $272.00
    Timber, Bay 2
      1,250 kg at $95.00/t             $118.75
    TOTAL                              $390.75

    """
}

test "an arrival opens a ticket" {
  var operator = Operator()
  expect operator.press("").contains("No trucks are on site")
  expect operator.press("vab-123\r").contains("AB123: arrival")
  screen = operator.press("18400\rAcme\r")
  expect screen.contains("AB123 Acme") and screen.contains("Arrived 2027-01-07 12:00 18,400")
}

test "a whole number goes to its open ticket, however it's spelled" {
  var operator = two_trucks()
  expect operator.truck() == "12"
  _ = operator.press("Va b 123\r")
  expect operator.truck() == "AB123" and operator.app.desk.drafts.size == 2
}

test "part of a number goes to a ticket only if that's chosen" {
  var operator = two_trucks()
  expect operator.press("vb1").contains("B1 new arrival")
  _ = operator.press("{down}\r")
  expect operator.truck() == "AB123"
}

test "the arrows move among the trucks" {
  var operator = two_trucks()
  _ = operator.press(up)
  expect operator.truck() == "AB123"
}

test "a weight has to be plain kilograms" {
  var operator = Operator()
  typed = each("", "0", "12.4", "12,400", "-5", "1000000", "99999999999999999999999")
  screen = operator.press("vAB1\r{typed}\r")
  expect screen.contains(if typed == "0" { "can't weigh nothing" } else { "whole kilograms" })
  expect operator.press(escape).contains("Open tickets: 0")
}

test "open tickets outlast a restart" {
  _ = two_trucks()
  var operator = Operator()
  expect operator.press("").contains("Open tickets: 2")
}

test "an entry that can't be saved stays in its dialog, to be tried again" {
  var operator = Operator()
  Fs.free_bytes = 0
  expect operator.press("vAB1\r9000\r").contains("Not saved")
    and operator.app.desk.drafts.is_empty()
  Fs.free_bytes = 1_000_000
  expect operator.press("\r\r").contains("Open tickets: 1")
}

test "weights go to the truck that has returned" {
  var operator = two_trucks()
  _ = operator.press("vAB123\rwc12000\rv12\rwg2540\rvAB123\r")
  screen = operator.press("wt10750\r")
  expect screen.contains("Concrete 12,000 6,400") and screen.contains("Timber 10,750 1,250")
  expect screen.contains("Total $390.75")
  expect operator.press("v12\r").contains("General waste, minimum $25.00")
}

test "a reading that isn't lighter is refused" {
  var operator = two_trucks()
  expect operator.press("wg2700\r").contains("2,700 kg isn't lighter than the 2,600 kg before it.")
}

test "contamination is turned on and off" {
  var operator = two_trucks()
  screen = operator.press("wt1600\rx")
  expect screen.contains("Surcharge $90.00") and screen.contains("Total $185.00")
  expect operator.press("x").contains("Total $95.00")
}

test "a trailer is entered by its weight, or weighed by itself" {
  var operator = two_trucks()
  expect operator.press("wt1600\rt400\r").contains("Timber 1,600 600")
  expect operator.press("w-1100\r").contains("Trailer, 500 kg 1,100")
  expect operator.press("mc").contains("Concrete 1,100 500")
  expect operator.press("m-").contains("Trailer, 500 kg 1,100")
}

test "an earlier line can be fixed or removed" {
  var operator = two_trucks()
  screen = operator.press("wt2000\rwc1500\r\t{up}k2100\r")
  expect screen.contains("Timber 2,100 500") and screen.contains("Concrete 1,500 600")
  expect operator.press("{up}k2700\r").contains("Timber 2,100 600")
  expect operator.press("{down}{delete}").contains("Concrete 1,500 1,200")
}

test "a mistyped vehicle number is fixed, but not to one that's on site" {
  var operator = two_trucks()
  expect operator.press("n{clear_line}ab123\r").contains("AB123 already has an open ticket.")
  _ = operator.press("4\r")
  expect operator.truck() == "AB1234"
}

test "discarding asks first" {
  var operator = two_trucks()
  expect operator.press("DY12\r{escape}").contains("Open tickets: 2")
  expect operator.press("d{delete}").contains("Open tickets: 1") and operator.truck() == ""
  expect operator.app.desk.open_ticket_for("AB123") is not none
}

test "closing prints the customer's ticket" {
  var operator = two_trucks()
  expect operator.press("wt1600\r\r").contains("Net weight 1,000 kg")
  screen = operator.press("\r")
  expect screen.contains("12 pays $95.00. Printed to tickets/000001.txt.")
  expect screen.contains("Open tickets: 1")
  expect io.read_text("desk/tickets/000001.txt").contains("1,000 kg at $95.00/t")
}

test "a truck that hasn't tipped can't be closed" {
  var operator = two_trucks()
  expect operator.press("\r\r").contains("Nothing has been tipped.")
}

test "a truck that comes again has its last customer" {
  var operator = two_trucks()
  _ = operator.press("vAB123\rwt9000\r\r\r")
  expect operator.press("vAB123\r15000\r\r").contains("AB123 Acme")
}

test "a ticket that can't be printed is still closed" {
  var operator = two_trucks()
  Fs.files["desk/tickets"] = []
  expect operator.press("wt1600\r\r\r").contains("Ticket 000001 is saved, but wasn't printed")
  expect Operator().app.desk.ledger.tickets.size == 1
}

test "a trailer is suspected from an unusual weight, even with no stored weight" {
  var operator = two_trucks()
  expect not operator.press("vAB123\rwt12400\r").contains("Was a trailer")
  expect operator.press("k12399\r").contains("6,001 kg is a lot of Timber.")
}

test "a notice outlasts a redraw, and goes at the next key" {
  var operator = two_trucks()
  expect operator.press("wt1600\r\r\r\x0c").contains("12 pays $95.00.")
  expect not operator.press(up).contains("pays")
}

// B2 is halfway through its visit, and A1, which is selected, is ready to leave.
fn leaving_and_staying() -> Operator {
  var operator = Operator()
  _ = operator.press("vA1\r10000\r\rwg9000\rvB2\r20000\r\rwc15000\rvA1\r")
  operator
}

test "an Enter too many doesn't close the next truck's ticket" {
  var operator = leaving_and_staying()
  screen = operator.press("\r".repeat(6))
  expect operator.app.desk.ledger.tickets.map(closed => (closed.visit.vehicle, closed.total()))
    == [("A1", 185.00)]
  expect screen.contains("Open tickets: 1") and screen.contains("B2 12:00 15,000")
  expect screen.contains("No truck is selected") and screen.contains("Down for the first")

  before = copy operator.app.desk
  for key in ["w", "x", "d", "\t", delete] { expect operator.press(key) == screen }
  expect operator.app.desk == before
  expect operator.press(down).contains("Total $212.50") and operator.truck() == "B2"
}

test "a Delete too many doesn't remove the next truck's reading" {
  var operator = leaving_and_staying()
  _ = operator.press("d{delete.repeat(3)}")
  expect operator.app.desk.drafts.values()
      .map(open => (open.visit.vehicle, open.visit.load.departure()))
    == [("B2", 15_000)]
}

fn Operator.highlighted(edit self) -> Text {
  frame = @session.render((edit provider) => with ui.View = edit provider { show(edit @app) })
  ui.highlighted_text(frame)
}

test "after a ticket has ended, Down or Up chooses a truck, and the arrows go on from it" {
  var operator = leaving_and_staying()
  _ = operator.press("vC3\r9000\r\rwg8000\rvD4\r9000\r\rwg8000\rvB2\r")
  _ = operator.press(each("", "\t") + each("\r\r", "d{delete}"))
  expect not ["A1", "C3", "D4"].any(truck => operator.highlighted().contains(truck))

  (keys, arrow, chosen) = each((down, down, "A1"), (up, up, "D4"), ("vA1\r", down, "A1"))
  _ = operator.press(keys)
  expect operator.truck() == chosen and operator.highlighted().contains(chosen)
  _ = operator.press(arrow)
  expect operator.truck() == "C3"
  expect operator.press("x").contains("Total $275.00")
}

test "a click chooses a truck too" {
  var operator = leaving_and_staying()
  _ = operator.press("vC3\r9000\r\rvA1\r\r\r")
  _ = operator.press("\x1b[<0;3;5M\x1b[<0;3;5m")  // The list's second row.
  expect operator.truck() == "C3"
  _ = operator.press(up)
  expect operator.truck() == "B2"
}

test "starting the desk selects the first truck" {
  _ = leaving_and_staying().press("vC3\r9000\r\rd{delete}")
  expect Operator().truck() == "A1"
}
