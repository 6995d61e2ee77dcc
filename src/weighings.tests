import ./samples { dropped_trailer, tipped }

fn weights(load: Weighings) -> List<Int> { load.drop_offs().map(drop_off => Int(drop_off.kg)) }

test "each material weighs the difference between two readings" {
  load = Weighings(18_400, [tipped("Concrete", 12_000), tipped("Timber", 10_750)])
  expect weights(load) == [6400, 1250]
  expect load.departure() == 10_750 and load.trailer_kg() == 0
}

test "a trailer that's dropped while tipping isn't counted as material" {
  load = Weighings(24_000, [tipped("Concrete", 14_000, trailer: 3500), tipped("Timber", 9000)])
  expect weights(load) == [6500, 5000] and load.trailer_kg() == 3500
}

test "a trailer that's dropped by itself is weighed by the scale" {
  load = Weighings(24_000, [tipped("Concrete", 14_000), dropped_trailer(10_400)])
  expect weights(load) == [10_000] and load.trailer_kg() == 3600
}

test "weights that can't be right are refused" {
  expect Weighings(0, []) fails :no_weight
  expect Weighings(9000, [tipped("Timber", 0)]) fails :no_weight
  expect Weighings(9000, [tipped("Timber", 9000)]) fails :not_lighter(9000, 9000)
  expect Weighings(9000, [tipped("Timber", 8000), dropped_trailer(8500)]) fails :not_lighter(
    8000,
    8500,
  )
  expect Weighings(9000, [tipped("Timber", 8000, trailer: 1000)]) fails :trailer_too_heavy(1000)
}

test "the smallest and largest weights work" {
  expect weights(Weighings(999_999, [tipped("Timber", 2), tipped("Concrete", 1)])) == [999_997, 1]
}
