import ./samples { MaterialIndex, material, tipped }
import ./weighings { Leg, Tip }

fn cost(arrival: Kg, legs: List<Leg>) -> Money { total(charges_for(Weighings(arrival, legs))) }

test "a mixed load pays each material's rate" {
  // 6.4 t at 42.50, and 1.25 t at 95.00
  expect cost(18_400, [tipped("Concrete", 12_000), tipped("Timber", 10_750)]) == 390.75
}

test "half a cent is rounded up" {
  expect cost(9000, [tipped("Concrete", 7998)]) == 42.59  // 42.585
  expect cost(9000, [tipped("Concrete", 7999)]) == 42.54  // 42.5425
}

test "each small amount pays its material's minimum" {
  charges = charges_for(Weighings(2000, [tipped("Timber", 1960), tipped("General waste", 1900)]))
  expect total(charges) == 40.00 and charges.all(charge => charge.is_minimum())
}

test "a price that just reaches the minimum isn't marked as one" {
  [charge] = charges_for(Weighings(2000, [tipped("Green waste", 1850)])) else panic("one material")
  expect charge.base == 12.00 and not charge.is_minimum()
}

test "a material that's tipped twice pays one minimum" {
  expect cost(2000, [tipped("Timber", 1960), tipped("Scrap metal", 1900), tipped("Timber", 1860)])
    == 15.00
}

test "only the contaminated drop-off pays the surcharge" {
  legs = [tipped("Timber", 8000, is_contaminated: true), tipped("Timber", 6000)]
  expect cost(9000, legs) == 375.00  // 3 t at 95.00, and 1 t at 90.00
}

test "the surcharge comes on top of a minimum charge, and on a free material" {
  expect cost(2000, [tipped("Timber", 1900, is_contaminated: true)]) == 24.00
  expect cost(2000, [tipped("Scrap metal", 1500, is_contaminated: true)]) == 30.00
}

test "the highest prices fit the heaviest load" {
  dear = Material {
    ..material("Timber"),
    per_tonne: 1_000_000_000,
    surcharge_per_tonne: 1_000_000_000,
  }

  leg = Leg { tip: Tip { material: dear, is_contaminated: true }, after: 1 }
  expect cost(999_999, [leg]) == 1_999_996_000_000
}

type Lump = Int where 1 <= it <= 9000
type TrailerKg = Int where 0 <= it <= 4000
data Trip { material: MaterialIndex, kg: Lump, is_contaminated: Bool, trailer: TrailerKg }
type Trips = List<Trip> where it.size <= 20

// Starts from what was really tipped, works out what the scale would show, and prices it plainly.
test "the charges match what was really tipped" (trips: Trips) {
  arrival = 8000 + trips.sum(trip => Int(trip.kg) + trip.trailer)
  var on_scale = arrival, legs = List<Leg>()
  for trip in trips {
    on_scale -= trip.kg + trip.trailer
    name = samples.station.materials[trip.material].name
    legs.push(tipped(name, on_scale, trip.is_contaminated, trip.trailer))
  }

  charges = charges_for(Weighings(arrival, legs))
  var cents = 0
  for index, rates in samples.station.materials {
    own = trips.filter(trip => trip.material == index)
    kg = own.sum(trip => Int(trip.kg))
    dirty = own.sum(trip => if trip.is_contaminated { Int(trip.kg) } else { 0 })
    expect charges.filter(charge => charge.material == rates).sum(charge => Int(charge.kg)) == kg
    if own.is_empty() { continue }
    cents += max((rates.per_tonne.units * kg + 500) / 1000, rates.minimum.units)
    cents += (rates.surcharge_per_tonne.units * dirty + 500) / 1000
  }

  expect total(charges).units == cents
}
