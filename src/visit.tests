import ./samples { dropped_trailer, material, stored_weight, tipped, visit_of }

fn mixed_load() -> Visit {
  visit_of("AB12", 18_000, [tipped("Concrete", 14_000), tipped("Timber", 12_000)])
}

fn finish(stored_kg: Kg) -> Edit {
  :finish_on_stored(material("Green waste"), stored_weight("AB12", stored_kg))
}

fn weights(visit: Visit) -> List<Int> { visit.load.drop_offs().map(drop_off => Int(drop_off.kg)) }

test "changing a reading moves weight between the materials on each side of it" {
  expect weights(mixed_load().edited(:set_reading(0, 15_000))) == [3000, 3000]
  expect weights(mixed_load().edited(:set_arrival(19_000))) == [5000, 2000]
  expect weights(mixed_load().edited(:remove_leg(0))) == [6000]
}

test "an edit has to fit the weights around it" {
  expect mixed_load().edited(:set_reading(0, 11_000)) fails :not_lighter(11_000, 12_000)
  expect mixed_load().edited(:set_arrival(14_000)) fails :not_lighter(14_000, 14_000)
  expect mixed_load().edited(:set_trailer(1, 2000)) fails :trailer_too_heavy(2000)
}

test "changing a material keeps its trailer and contamination" {
  visit = mixed_load()
    .edited(:set_trailer(0, 900))
    .edited(:set_contaminated(0, true))
    .edited(:set_material(0, material("Clean soil")))
  expect visit.load.legs[0] == tipped("Clean soil", 14_000, is_contaminated: true, trailer: 900)
}

test "a trailer by itself can't be contaminated" {
  visit = mixed_load().edited(:add_leg(dropped_trailer(9000)))
  expect visit.edited(:set_contaminated(2, true)) fails :no_material_there
}

test "the stored weight stands in for the last reading, until that's reweighed or removed" {
  visit = mixed_load().edited(finish(10_000))
  expect weights(visit) == [4000, 2000, 2000] and visit.stored is not none
  expect visit.edited(:set_reading(1, 11_000)).stored is not none
  expect visit.edited(:set_reading(2, 10_000)).stored is none
  expect visit.edited(:remove_leg(2)).stored is none
}

test "nothing can follow the stored weight, and it can't pass to another truck" {
  visit = mixed_load().edited(finish(10_000))
  expect visit.edited(:add_leg(tipped("Timber", 9000))) fails :ends_on_stored_weight
  expect visit.edited(finish(9000)) fails :ends_on_stored_weight
  expect visit.with_vehicle("CD34") fails :ends_on_stored_weight
}

test "a truck that's already as light as its stored weight, or has dropped a trailer, is weighed" {
  expect mixed_load().edited(finish(12_000)) fails :not_above_empty_weight(12_000)
  expect mixed_load().edited(:set_trailer(0, 900)).edited(finish(10_000)) fails :trailer_needs_scale
  expect mixed_load().edited(finish(10_000)).edited(:set_trailer(0, 900)) fails :trailer_needs_scale
}
