// What a dropped trailer does to its truck's stored weight.
import system { FakeDisk }
import ./operator { Operator }

with Fs, Disk, FileInfo, FileControl = FakeDisk.new()

// T1 has this stored weight, and has just arrived at 18,000 kg.
fn stored_at(kg: Int) -> Operator {
  var operator = Operator()
  _ = operator.press("4wT1\r{kg}\r1vT1\r18000\r\r")
  operator
}

test "a truck that has left its trailer can't use its stored weight until it's weighed empty" {
  var operator = stored_at(12_000)
  expect operator.press("wg9000\rt3000\r\r\r").contains("T1 pays $1,110.00.")
  if each(false, true) { operator = Operator() }
  expect operator.press("vT1\r15000\r\rs").contains("The stored empty weight is doubtful.")
  expect operator.press("wg9000\r\re").contains("T1 pays $1,110.00.")
  expect operator.press("2f000001\rs\r").contains("000003.txt")
  expect operator.press("4").contains("T1 9,000 2027-01-07 good")
}
