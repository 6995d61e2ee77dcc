import io
import system { FakeDisk }
import ./operator { Operator, down, left, right }

with Fs, Disk, FileInfo, FileControl = FakeDisk.new()

// Ticket 1 was closed yesterday, and tickets 2 and 3 today.
fn two_days() -> Operator {
  var yesterday = Operator("2027-01-06")
  _ = yesterday.press("vAB1\r9000\r\rwt8000\r\r\r")
  var today = Operator("2027-01-07")
  _ = today.press("vCD3\r9000\r\rwt7000\r\r\rvAB1\r9000\r\rwt6000\r\r\r")
  today
}

test "a day's tickets are listed, the newest first" {
  var operator = two_days()
  expect operator.press("2").contains("2027-01-07: 2")
  expect operator.app.listed_tickets() == [3, 2]
  expect operator.press(down).contains("WEIGHBRIDGE TICKET 000002")
  expect operator.press(left).contains("000001 AB1 $95.00")
  expect operator.press("{right}{right}").contains("2027-01-08: 0")
  expect operator.press("t").contains("2027-01-07: 2")
}

test "tickets are found by vehicle or by number, from any day" {
  var operator = two_days()
  _ = operator.press("2fab-1\r")
  expect operator.app.listed_tickets() == [3, 1]
  _ = operator.press("f3\r")
  expect operator.app.listed_tickets() == [3, 2]
  _ = operator.press("f000001\r")
  expect operator.app.listed_tickets() == [1]
  expect operator.press("f99\rp").contains("Matching 99: 0")
}

test "a ticket is printed again as it was" {
  var operator = two_days()
  first_copy = io.read("desk/tickets/000003.txt")
  io.remove("desk/tickets/000003.txt")
  _ = operator.press("2p")
  expect io.read("desk/tickets/000003.txt") == first_copy
}
