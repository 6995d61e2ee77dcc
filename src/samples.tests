// Values that the tests share, with the sample site's materials and prices.
import time { Date }
import ./site { Material }
import ./units { Kg }
import ./weighings { Leg, Tip }

pub const station = site.sample_site()

pub fn material(name: Str) -> Material {
  station.materials.first_where(each_one => each_one.name == name) else panic("there's no {name}")
}

pub fn tipped(name: Str, after: Kg, is_contaminated: Bool = false, trailer: Kg = 0) -> Leg {
  Leg { tip: Tip { material: material(name), is_contaminated, trailer }, after }
}

pub fn dropped_trailer(after: Kg) -> Leg { Leg { tip: none, after } }

pub fn date(text: Str) -> Date { Date.parse(text) else panic("{text} isn't a date") }
