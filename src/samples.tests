// Values that the tests share, with the sample site's materials and prices.
import time { Date }
import zone { LocalTime }
import ./empty_weight { EmptyWeight }
import ./site { Material }
import ./units { Kg }
import ./vehicle { Vehicle }
import ./visit { Visit }
import ./weighings { Leg, Tip }

pub const station = site.sample_site()

pub fn material(name: Str) -> Material {
  station.materials.first_where(each_one => each_one.name == name) else panic("there's no {name}")
}

pub fn tipped(name: Str, after: Kg, is_contaminated: Bool = false, trailer: Kg = 0) -> Leg {
  Leg { tip: Tip { material: material(name), is_contaminated, trailer }, after }
}

pub fn dropped_trailer(after: Kg) -> Leg { Leg { tip: none, after } }

pub fn date(text: Str) -> Date { Date.parse(text) else panic("{text} isn't a date") }

pub fn noon(day: Str) -> LocalTime {
  LocalTime { date: date(day), time: time.TimeOfDay { hour: 12, minute: 0, second: 0, ms: 0 } }
}

pub fn visit_of(truck: Vehicle, arrival: Kg, legs: List<Leg> = []) -> Visit {
  var visit = Visit(truck, "Acme", noon("2027-01-07"), arrival)
  for leg in legs { visit = visit.edited(:add_leg(leg)) }
  visit
}

// It's good through 2027-03-31.
pub fn stored_weight(truck: Vehicle, kg: Kg) -> EmptyWeight {
  EmptyWeight(truck, kg, date("2027-01-01"), 90)
}
