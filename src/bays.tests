// Which bay a corrected load counts in, once its material has moved.
import system { FakeDisk }
import ./operator { Operator, delete, left, printed, up }
import ./samples { station, with_acme }
import ./site { Site }

with Fs, Disk, FileInfo, FileControl = FakeDisk.new()

// The desk on the next day, with timber in Bay 5 at 90.00, and concrete in Bay 6.
fn after_the_move() -> Operator {
  var materials = copy station.materials[..]
  for edit material in materials {
    if material.name == "Timber" { (material.bay, material.per_tonne) = ("Bay 5", 90.00) }
    if material.name == "Concrete" { material.bay = "Bay 6" }
  }

  Operator("2027-01-08", Site { ..station, materials })
}

fn Operator.first_days_tonnage(edit self) -> Text {
  _ = @press("3t{left}p")
  printed("tonnage", "2027-01-07")
}

test "a mended price leaves the load in its bay, and another material gets today's" {
  expect Operator().press("vT1\r10000\r\rwt9000\r\r\r").contains("T1 pays $95.00.")
  var operator = after_the_move()
  expect operator.press("2{left}cmt\rWrong price\r").contains("Refund $5.00")
  expect printed("tickets", "000002").contains("Timber, Bay 2 1,000 kg at $90.00/t")
  report = operator.first_days_tonnage()
  expect report.contains("Bay 2 1.000 t") and report.contains("Bay 5 0.000 t")

  expect operator.press("2cmc\rIt was concrete\r").contains("Refund $47.50")
  expect operator.first_days_tonnage().contains("Bay 6 1.000 t")
}

test "it keeps its bay on any line, even if its own was removed or changed first" {
  _ = Operator().press("4wT1\r8000\r1vT1\r10000\r\rwg9000\rwt8000\r\r\r")
  var operator = after_the_move()
  keys = each("{delete}wt8000\r", "{delete}st", "mcmt", "m-mt", "mg\t{up}mt")
  _ = operator.press("2{left}c{keys}")
  if each(false, true) { operator = after_the_move() }
  expect operator.press("\rWrong price\r").contains("Refund $5.00")
  expect operator.first_days_tonnage().contains("Bay 2 1.000 t")
}

test "a load that was tipped on both sides of the move stays in the bay that it counted in" {
  _ = Operator().press("vT1\r10000\r\rwt9000\r")
  var operator = after_the_move()
  _ = operator.press("wt8000\r\r\r2c\t{up}{each(delete, "mt")}\rWrong price\r")
  expect printed("tickets", "000001").contains("Timber, Bay 2 2,000 kg at $95.00/t")
  expect printed("tickets", "000002").contains("Timber, Bay 2 2,000 kg at $90.00/t")
}

test "the menu shows the bay that each material will get" {
  _ = Operator().press("vT1\r10000\r\rwt9000\r\r\r")
  (keys, bay) = each(("2{left}cm", "Bay 2"), ("vT1\r10000\r\rw", "Bay 5"))
  menu = after_the_move().press(keys)
  expect menu.contains("Timber {bay} $90.00/t") and menu.contains("Concrete Bay 6")
}

test "choosing a material again corrects nothing if only its bay has changed" {
  _ = Operator().press("vT1\r10000\r\rwc9000\r\r\r")
  expect after_the_move().press("2{left}cmc\rA slip\r").contains("Nothing differs")
}

test "a material that has been renamed is another material, and gets today's bay" {
  _ = Operator(settings: with_acme).press("vT1\r10000\r\rwt9000\r\r\r")
  var materials = copy station.materials[..]
  for edit material in materials {
    if material.name == "Timber" { (material.name, material.bay) = ("Wood", "Bay 5") }
  }

  var operator = Operator("2027-01-08", Site { ..with_acme, materials })
  expect operator.press("2{left}cm").contains("Wood Bay 5 $95.00/t")
  expect operator.press("t\rRenamed\r").contains("T1: Nothing to collect or refund.")
  expect printed("tickets", "000002").contains("Wood, Bay 5")
  report = operator.first_days_tonnage()
  expect report.contains("Bay 2 0.000 t") and report.contains("Bay 5 1.000 t")
}
