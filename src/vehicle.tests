import system { FakeDisk }
import ./operator { Operator, printed }
import ./samples { with_codes }

with Fs, Disk, FileInfo, FileControl = FakeDisk.new()

test "two trucks whose numbers differ in a vowel sign have their own tickets and stored weights" {
  var operator = Operator()
  _ = operator.press("4wक १ ख १२३४\r7000\r1vक १ ख १२३४\r12000\r\r")
  screen = operator.press("vको १ ख १२३४\r15000\r\r")
  expect screen.contains("Open tickets: 2") and screen.contains("को१ख१२३४")
  expect operator.press("s").contains("This truck has no stored empty weight.")
  expect operator.press("wg9000\r\r\r").contains("को१ख१२३४ pays $1,110.00.")
  expect printed("tickets", "000001").contains("Vehicle को१ख१२३४ ")
}

test "two codes that differ in their vowel signs are different accounts" {
  screen = Operator(settings: with_codes(["राम"])).tip("T1", 10_000, 9000, "paरीमा\r")
  expect screen.contains("रीमा isn't an account in site.json.")
  expect Operator(settings: with_codes(["राम", "रीमा"])).press("5").contains("Accounts: 2")
}
