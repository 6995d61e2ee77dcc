// Which bay a corrected load counts in, once its material has moved.
import system { FakeDisk }
import ./operator { Operator, left, printed }
import ./samples { station }
import ./site { Site }

with Fs, Disk, FileInfo, FileControl = FakeDisk.new()

// The desk on the next day, with timber in Bay 5 at 90.00, and concrete in Bay 6.
fn after_the_move() -> Operator {
  var materials = copy station.materials[..]
  for edit material in materials {
    if material.name == "Timber" { (material.bay, material.per_tonne) = ("Bay 5", 90.00) }
    if material.name == "Concrete" { material.bay = "Bay 6" }
  }

  Operator("2027-01-08", Site { ..station, materials })
}

fn Operator.first_days_tonnage(edit self) -> Text {
  _ = @press("3t{left}p")
  printed("tonnage", "2027-01-07")
}

test "a mended price leaves the load in its bay, and another material gets today's" {
  expect Operator().press("vT1\r10000\r\rwt9000\r\r\r").contains("T1 pays $95.00.")
  var operator = after_the_move()
  expect operator.press("2{left}cmt\rWrong price\r").contains("Refund $5.00")
  expect printed("tickets", "000002").contains("Timber, Bay 2 1,000 kg at $90.00/t")
  report = operator.first_days_tonnage()
  expect report.contains("Bay 2 1.000 t") and report.contains("Bay 5 0.000 t")

  expect operator.press("2cmc\rIt was concrete\r").contains("Refund $47.50")
  expect operator.first_days_tonnage().contains("Bay 6 1.000 t")
}
