// What the operator enters about one truck's visit, and the ways to change it.
import json { Json }
import zone { LocalTime }
import ./empty_weight { EmptyWeight }
import ./identifier { Vehicle }
import ./refusal { Refusal }
import ./site { Material }
import ./units { Kg, Line }
import ./weighings { Leg, Tip, Weighings }

// Other modules can change a visit only by its methods, so none of them can drop the `stored` mark.
pub type Visit {
  pub readonly vehicle: Vehicle,
  pub readonly customer: Line,
  pub readonly arrived: LocalTime,
  pub readonly load: Weighings,
  // The stored empty weight that stands in for the last reading, if the truck isn't weighed out.
  pub readonly stored: EmptyWeight? = none,
}
  // It's this truck's own weight, and no trailer was dropped. Its dates are checked at closing.
  claim if @stored is some(stored) {
    stored.vehicle == @vehicle and @load.legs.last()?.after == stored.kg and @load.trailer_kg() == 0
  }

pub Visit is Json

// It takes no legs, since another visit's would come without their mark.
pub fn Visit.new(vehicle: Vehicle, customer: Line, arrived: LocalTime, arrival: Kg) -> Visit {
  Visit { vehicle, customer, arrived, load: Weighings(arrival, []) }
}

// Legs are named by their position. Another vehicle number isn't an edit, since more than the visit
// follows from that. See `Desk.renumbered`.
pub type Edit =
  | set_customer(Line)
  | set_arrival(Kg)
  | add_leg(Leg)
  | finish_on_stored(Material, EmptyWeight)
  | remove_leg(at: Size)
  | set_reading(at: Size, Kg)
  | set_material(at: Size, Material)
  | set_trailer_only(at: Size)
  | set_contaminated(at: Size, Bool)
  | set_trailer(at: Size, Kg)

// The legs as an edit should leave them.
spec fn legs_after(legs: [Leg], change: Edit) -> [Leg] {
  match change {
    :set_customer(_) | :set_arrival(_) => legs
    :add_leg(leg) => legs + [leg]
    :finish_on_stored(material, stored) => legs + [Leg { tip: Tip { material }, after: stored.kg }]
    :remove_leg(at) => if at < legs.size { legs.without(at) } else { legs }
    :set_reading(at, _)
      | :set_material(at, _)
      | :set_trailer_only(at)
      | :set_contaminated(at, _)
      | :set_trailer(at, _) => if at < legs.size {
        legs.with_item_at(at, leg_after(legs[at], change))
      } else {
        legs
      }
  }
}

spec fn leg_after(leg: Leg, change: Edit) -> Leg {
  match (change, leg.tip) {
    (:set_reading(_, after), _) => Leg { ..leg, after }
    (:set_trailer_only(_), _) => Leg { ..leg, tip: none }
    (:set_material(_, material), none) => Leg { ..leg, tip: Tip { material } }
    (:set_material(_, material), some(tip)) => Leg { ..leg, tip: Tip { ..tip, material } }
    (:set_contaminated(_, is_contaminated), some(tip)) => Leg {
      ..leg,
      tip: Tip { ..tip, is_contaminated },
    }
    (:set_trailer(_, trailer), some(tip)) => Leg { ..leg, tip: Tip { ..tip, trailer } }
    else => leg
  }
}

// Returns the visit as it would be after this edit, or fails with the reason that it can't be made.
pub fn Visit.edited(self, change: Edit) -> Visit {
  spec new_customer = if change is :set_customer(named) { named } else { @customer }
  spec new_arrival = if change is :set_arrival(kg) { kg } else { @load.arrival }
  spec new_legs = legs_after(@load.legs, change)

  // An edit changes what it names, and nothing else.
  claim if succeeds {
    result.vehicle == @vehicle
      and result.customer == new_customer
      and result.arrived == @arrived
      and result.load.arrival == new_arrival
      and result.load.legs == new_legs
  }

  // A line that came from a stored weight is marked, until that very line is reweighed or removed.
  spec new_stored = match change {
    :finish_on_stored(_, used) => some(used)
    :set_reading(at, _) | :remove_leg(at) if at == @load.legs.size - 1 => none
    else => @stored
  }

  claim if succeeds { result.stored == new_stored }

  // Nothing follows that line, so the mark can't pass to another and leave it looking weighed.
  claim if @stored is not none and change is :add_leg(_) | :finish_on_stored(_, _) { fails }

  // An edit that leaves no mark is refused only if the readings don't fit, or it needs a material.
  claim if new_stored is none {
    succeeds
      == (weighings.readings_fit(new_arrival, new_legs) and match change {
        :set_contaminated(at, _) | :set_trailer(at, _) => @load.legs.get(at)?.tip is not none
        else => true
      })
  }

  // A truck that has dropped no trailer can finish on its own stored weight, if that's lighter.
  claim if @stored is none and change is :finish_on_stored(_, used) {
    succeeds
      == (used.vehicle == @vehicle and 0 < used.kg < @load.departure() and @load.trailer_kg() == 0)
  }

  var customer = @customer, stored = @stored
  var arrival = @load.arrival, legs = copy @load.legs
  match change {
    :set_customer(named) => customer = named
    :set_arrival(kg) => arrival = kg
    :add_leg(leg) => legs.push(leg)
    :finish_on_stored(material, used) => {
      if @stored is not none { fail Refusal.ends_on_stored_weight }
      if used.kg >= @load.departure() { fail Refusal.not_above_empty_weight(used.kg) }
      legs.push(Leg { tip: Tip { material }, after: used.kg })
      stored = used
    }
    :remove_leg(at) => {
      if at == legs.size - 1 { stored = none }
      _ = legs.remove(at)
    }
    :set_reading(at, kg) => {
      if at == legs.size - 1 { stored = none }
      legs[at].after = kg
    }
    :set_material(at, material) => legs[at].tip = if legs[at].tip is some(tip) {
      Tip { ..tip, material }
    } else {
      Tip { material }
    }
    :set_trailer_only(at) => legs[at].tip = none
    :set_contaminated(at, is_contaminated) => {
      edit tip = legs[at].tip else fail Refusal.no_material_there
      tip.is_contaminated = is_contaminated
    }
    :set_trailer(at, kg) => {
      edit tip = legs[at].tip else fail Refusal.no_material_there
      tip.trailer = kg
    }
  }

  load = Weighings(arrival, legs)
  if stored is some(used) {
    if used.vehicle != @vehicle or used.kg != load.departure() {
      fail Refusal.ends_on_stored_weight
    }

    // Nothing says whether the stored weight includes the trailer.
    if load.trailer_kg() > 0 { fail Refusal.trailer_needs_scale }
  }

  Visit { vehicle: @vehicle, customer, arrived: @arrived, load, stored }
}

// Returns the same visit under this number. It fails if the visit ends on another's stored weight.
pub fn Visit.with_vehicle(self, vehicle: Vehicle) -> Visit {
  claim succeeds == (@stored is none or vehicle == @vehicle)
  claim if succeeds {
    result.vehicle == vehicle
      and result.customer == @customer
      and result.arrived == @arrived
      and result.load == @load
      and result.stored == @stored
  }

  if @stored is some(used) and used.vehicle != vehicle { fail Refusal.ends_on_stored_weight }
  Visit { ..self, vehicle }
}
