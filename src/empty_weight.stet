// A truck's stored empty weight, which saves it a last trip over the scale, and the checks on it.
import time { Date }
import ./identifier { Vehicle }
import ./refusal { Refusal }
import ./site { Days, Site }
import ./units { Kg }
import ./weighings { Weighings }

pub data EmptyWeight {
  vehicle: Vehicle,
  kg: Kg,
  weighed_on: Date,
  good_through: Date,
  // It can't close a ticket. The operator has marked it, on screen 4 or as the truck left, or the
  // truck has left a trailer, or a correction has taken back the reading that it came from.
  is_doubtful: Bool = false,
}

// It's good for this many days, counting the one on which it was weighed.
pub spec fn is_weighed_on(stored: EmptyWeight, day: Date, days: Days) -> Bool {
  stored.weighed_on == day and time.days_between(day, stored.good_through) == days - 1
}

pub fn EmptyWeight.new(vehicle: Vehicle, kg: Kg, today: Date, days: Days) -> EmptyWeight {
  claim succeeds == (kg > 0)
  claim if succeeds { is_weighed_on(result, today, days) }
  claim if succeeds {
    result.kg == kg and result.vehicle == vehicle and not result.is_doubtful
  }

  if kg == 0 { fail Refusal.no_weight }
  good_through = today.plus_days(days - 1) else panic("the clock is before the year 9900")
  EmptyWeight { vehicle, kg, weighed_on: today, good_through }
}

// Returns why this weight can't close a ticket on this day, or none if it can. Whether it can be
// used now also depends on the desk's record, so for that ask `Desk.weight_refusal`.
pub fn EmptyWeight.refusal(self, today: Date) -> Refusal? {
  claim (result is none) == (@weighed_on <= today <= @good_through and not @is_doubtful)

  if today > @good_through { return :empty_weight_expired(@good_through) }
  if today < @weighed_on { return :empty_weight_from_future(@weighed_on) }
  if @is_doubtful { return :empty_weight_doubtful }
  none
}

// How a truck's latest weight compares with its stored empty weight, and by how many kilograms.
pub type Comparison = agrees | heavier(Kg) | lighter(Kg) | trailer_missing(Kg)

pub fn EmptyWeight.compare(self, load: Weighings, settings: Site) -> Comparison {
  // Weight that's missing is noticed once it's over the tolerance, and is put down to a trailer if
  // it's also enough for one.
  spec missing = @kg - load.departure() - load.trailer_kg()
  claim (result is :trailer_missing(_))
    == (missing > settings.tolerance_kg and missing >= settings.lightest_trailer_kg)
  claim (result is :trailer_missing(_) | :lighter(_)) == (missing > settings.tolerance_kg)

  // A truck that may still have part of its load, or whose trailer was overstated, is noticed too,
  // unless it matches its stored weight without the trailer.
  claim (result is :heavier(_))
    == (-missing > settings.tolerance_kg and (load.departure() - @kg).abs() > settings.tolerance_kg)

  // The operator is told how far out it is, which for a trailer is about what that weighs.
  claim if result is :heavier(off) | :lighter(off) | :trailer_missing(off) { off == missing.abs() }

  // The stored weight may have been taken with or without a trailer that has now been dropped.
  if (load.departure() - @kg).abs() <= settings.tolerance_kg { return :agrees }
  excess = load.departure() + load.trailer_kg() - @kg
  if excess.abs() <= settings.tolerance_kg { return :agrees }

  if excess > 0 { return :heavier(excess) }
  if -excess >= settings.lightest_trailer_kg {
    :trailer_missing(-excess)
  } else {
    :lighter(-excess)
  }
}
