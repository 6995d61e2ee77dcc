import ./samples { date, dropped_trailer, station, tipped }
import ./weighings { Leg }

fn stored() -> EmptyWeight { EmptyWeight("AB12", 10_000, date("2027-01-01"), 90) }

fn compared(legs: List<Leg>) -> Comparison { stored().compare(Weighings(20_000, legs), station) }

test "a stored weight is good for 90 days, counting the first" {
  expect stored().refusal(date("2027-01-01")) is none
  expect stored().refusal(date("2027-03-31")) is none
  expect stored().refusal(date("2027-04-01")) == :empty_weight_expired(date("2027-03-31"))
  expect stored().refusal(date("9999-12-31")) is some(:empty_weight_expired(_))
}

test "one that's doubtful, or dated after today, can't be used" {
  expect EmptyWeight { ..stored(), is_doubtful: true }.refusal(date("2027-01-02"))
    == :empty_weight_doubtful
  expect stored().refusal(date("2026-12-31")) == :empty_weight_from_future(date("2027-01-01"))
}

test "a departure is compared with the stored weight" {
  expect compared([tipped("Timber", 10_201)]) == :heavier(201)
  expect compared([tipped("Timber", 10_200)]) == :agrees
  expect compared([tipped("Timber", 9800)]) == :agrees
  expect compared([tipped("Timber", 9799)]) == :lighter(201)
  expect compared([tipped("Timber", 9501)]) == :lighter(499)
  expect compared([tipped("Timber", 9500)]) == :trailer_missing(500)
}

test "a recorded trailer explains the missing weight" {
  expect compared([tipped("Timber", 7000, trailer: 3000)]) == :agrees
  expect compared([tipped("Timber", 10_000), dropped_trailer(7000)]) == :agrees
  expect compared([tipped("Timber", 7000, trailer: 300)]) == :trailer_missing(2700)
  expect compared([tipped("Timber", 7000, trailer: 3500)]) == :heavier(500)
}

test "a weight that was stored without the trailer agrees once that's dropped" {
  expect compared([tipped("Timber", 13_000), dropped_trailer(10_000)]) == :agrees
}
