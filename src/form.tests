import system { FakeDisk }
import ./operator { Operator }

with Fs, Disk, FileInfo, FileControl = FakeDisk.new()

const three_dirty_loads = "vT1\r12000\r\rwg11000\rxwo10000\rxwt8950\rx"

test "six rows of charges are shown whole" {
  expect Operator()
    .press(three_dirty_loads)
    .contains(
      "General waste $185.00 Surcharge $90.00 Green waste $80.00 Surcharge $105.00 "
        + "Timber $99.75 Surcharge $94.50 Total $654.25"
    )
}
