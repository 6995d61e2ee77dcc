// What the operator enters about one truck's visit, and the ways to change it.
import zone { LocalTime }
import ./empty_weight { EmptyWeight }
import ./refusal { Refusal }
import ./site { Material }
import ./units { Kg, Line }
import ./vehicle { Vehicle }
import ./weighings { Leg, Tip, Weighings }

pub data Visit {
  vehicle: Vehicle,
  customer: Line,
  arrived: LocalTime,
  load: Weighings,
  // The stored empty weight that stands in for the last reading, if the truck isn't weighed out.
  stored: EmptyWeight? = none,
}

// Legs are named by their position.
pub type Edit =
  | set_vehicle(Vehicle)
  | set_customer(Line)
  | set_arrival(Kg)
  | add_leg(Leg)
  | finish_on_stored(Material, EmptyWeight)
  | remove_leg(at: Size)
  | set_reading(at: Size, Kg)
  | set_material(at: Size, Material)
  | set_trailer_only(at: Size)
  | set_contaminated(at: Size, Bool)
  | set_trailer(at: Size, Kg)

// Returns why the stored weight can't stand in for this visit's last reading. Dates are checked
// when the ticket is closed.
pub fn Visit.stored_weight_refusal(self) -> Refusal? {
  stored = try @stored
  if stored.vehicle != @vehicle or stored.kg != @load.departure() { return :ends_on_stored_weight }

  // Nothing says whether the stored weight includes the trailer.
  if @load.trailer_kg() > 0 { return :trailer_needs_scale }
  none
}

// Returns the visit as it would be after this edit, or fails with the reason that it can't be made.
pub fn Visit.edited(self, change: Edit) -> Visit {
  var next = copy self, arrival = @load.arrival, legs = copy @load.legs
  match change {
    :set_vehicle(vehicle) => next.vehicle = vehicle
    :set_customer(customer) => next.customer = customer
    :set_arrival(kg) => arrival = kg
    :add_leg(leg) => legs.push(leg)
    :finish_on_stored(material, stored) => {
      if @stored is not none { fail Refusal.ends_on_stored_weight }
      if stored.kg >= @load.departure() { fail Refusal.not_above_empty_weight(stored.kg) }
      legs.push(Leg { tip: Tip { material }, after: stored.kg })
      next.stored = stored
    }
    :remove_leg(at) => {
      if at == legs.size - 1 { next.stored = none }
      _ = legs.remove(at)
    }
    :set_reading(at, kg) => {
      if at == legs.size - 1 { next.stored = none }
      legs[at].after = kg
    }
    :set_material(at, material) => legs[at].tip = if legs[at].tip is some(tip) {
      Tip { ..tip, material }
    } else {
      Tip { material }
    }
    :set_trailer_only(at) => legs[at].tip = none
    :set_contaminated(at, is_contaminated) => {
      edit tip = legs[at].tip else fail Refusal.no_material_there
      tip.is_contaminated = is_contaminated
    }
    :set_trailer(at, kg) => {
      edit tip = legs[at].tip else fail Refusal.no_material_there
      tip.trailer = kg
    }
  }

  next.load = Weighings(arrival, legs)
  if next.stored_weight_refusal() is some(reason) { fail reason }
  next
}
