import system { FakeDisk }
import ./operator { Operator, down, escape, up }

with Fs, Disk, FileInfo, FileControl = FakeDisk.new()

fn two_trucks() -> Operator {
  var operator = Operator()
  _ = operator.press("vab-123\r18400\rAcme\rv12\r2600\r\r")
  operator
}

fn Operator.truck(self) -> Text { @app.draft()?.visit.vehicle else "" }

test "an arrival opens a ticket" {
  var operator = Operator()
  expect operator.press("").contains("No trucks are on site")
  expect operator.press("vab-123\r").contains("AB123: arrival")
  screen = operator.press("18400\rAcme\r")
  expect screen.contains("AB123 Acme") and screen.contains("Arrived 2027-01-07 12:00 18,400")
}

test "a whole number goes to its open ticket, however it's spelled" {
  var operator = two_trucks()
  expect operator.truck() == "12"
  _ = operator.press("Va b 123\r")
  expect operator.truck() == "AB123" and operator.app.desk.drafts.size == 2
}

test "part of a number goes to a ticket only if that's chosen" {
  var operator = two_trucks()
  expect operator.press("vb1").contains("B1 new arrival")
  _ = operator.press("{down}\r")
  expect operator.truck() == "AB123"
}

test "the arrows move among the trucks" {
  var operator = two_trucks()
  _ = operator.press(up)
  expect operator.truck() == "AB123"
}

test "a weight has to be plain kilograms" {
  var operator = Operator()
  typed = each("", "0", "12.4", "12,400", "-5", "1000000", "99999999999999999999999")
  screen = operator.press("vAB1\r{typed}\r")
  expect screen.contains(if typed == "0" { "can't weigh nothing" } else { "whole kilograms" })
  expect operator.press(escape).contains("Open tickets: 0")
}

test "open tickets outlast a restart" {
  _ = two_trucks()
  var operator = Operator()
  expect operator.press("").contains("Open tickets: 2")
}

test "an entry that can't be saved stays in its dialog, to be tried again" {
  var operator = Operator()
  Fs.free_bytes = 0
  expect operator.press("vAB1\r9000\r").contains("Not saved")
    and operator.app.desk.drafts.is_empty()
  Fs.free_bytes = 1_000_000
  expect operator.press("\r\r").contains("Open tickets: 1")
}
