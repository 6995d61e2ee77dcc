// The weights of one truck on one visit, and what it left behind between them.
import json { Json }
import ./refusal { Refusal }
import ./site { Material }
import ./units { Kg }

pub data Tip {
  material: Material,
  is_contaminated: Bool = false,
  // The weight of a trailer that was dropped before the truck came back to the scale.
  trailer: Kg = 0,
}

// One trip from the scale into the yard and back. With no tip, the truck only dropped a trailer,
// so the scale gives the trailer's weight.
pub data Leg { tip: Tip?, after: Kg }

pub data DropOff { material: Material, kg: Kg, is_contaminated: Bool }

pub type Weighings { pub readonly arrival: Kg, pub readonly legs: List<Leg> }
  claim @arrival > 0

  // Every leg leaves something behind, and no material weighs nothing or less.
  claim every at, leg in @legs {
    0 < leg.after and leg.after + entered_trailer(leg) < weight_before(@arrival, @legs, at)
  }

pub Weighings is Json

fn weight_before(arrival: Kg, legs: [Leg], at: Size) -> Kg {
  if at == 0 { arrival } else { legs[at - 1].after }
}

fn entered_trailer(leg: Leg) -> Kg {
  if leg.tip is some(tip) { tip.trailer } else { 0 }
}

// Each reading is lower than the one before, by more than any trailer that was entered for it.
pub spec fn readings_fit(arrival: Int, legs: [Leg]) -> Bool {
  arrival > 0 and every at, leg in legs {
    0 < leg.after
      and leg.after + (leg.tip?.trailer else 0) < if at == 0 { arrival } else { legs[at - 1].after }
  }
}

// Every edit comes through here, so one that doesn't fit the weights around it is refused whole.
pub fn Weighings.new(arrival: Kg, take legs: List<Leg>) -> Weighings {
  claim succeeds == readings_fit(arrival, old legs)
  claim if succeeds { result.arrival == arrival and result.legs == old legs }

  if arrival == 0 { fail Refusal.no_weight }
  for at, leg in legs {
    before = weight_before(arrival, legs, at)
    if leg.after == 0 { fail Refusal.no_weight }
    if leg.after >= before { fail Refusal.not_lighter(before, leg.after) }
    fall = before - leg.after
    if entered_trailer(leg) >= fall { fail Refusal.trailer_too_heavy(fall) }
  }

  Weighings { arrival, legs }
}

// The latest weight, which is the departure weight once the ticket is closed.
pub fn Weighings.departure(self) -> Kg {
  claim result == if @legs.last() is some(leg) { leg.after } else { @arrival }

  weight_before(@arrival, @legs, @legs.size)
}

// How much lighter the truck was after this leg than before it.
pub fn Weighings.fall_at(self, at: Size) -> Kg {
  require at < @legs.size

  weight_before(@arrival, @legs, at) - @legs[at].after
}

// How much lighter the scale found the truck after a leg. The claims use this and not `fall_at`, so
// that a slip in the code isn't in them too.
spec fn lost_in(weighings: Weighings, at: Int) -> Int {
  if at < 0 or at >= weighings.legs.size { return 0 }
  before = if at == 0 { weighings.arrival } else { weighings.legs[at - 1].after }
  before - weighings.legs[at].after
}

pub fn Weighings.trailer_at(self, at: Size) -> Kg {
  require at < @legs.size
  claim result == if @legs[at].tip is some(tip) { Int(tip.trailer) } else { lost_in(self, at) }

  if @legs[at].tip is some(tip) { tip.trailer } else { @fall_at(at) }
}

pub fn Weighings.drop_off_at(self, at: Size) -> DropOff? {
  require at < @legs.size

  // A drop-off weighs what the truck lost in its own leg, less that leg's own trailer.
  claim if @legs[at].tip is some(tip) {
    result is some(drop_off)
      and drop_off.kg == lost_in(self, at) - tip.trailer
      and drop_off.material == tip.material
      and drop_off.is_contaminated == tip.is_contaminated
  } else {
    result is none
  }

  tip = try @legs[at].tip
  DropOff {
    material: tip.material,
    kg: @fall_at(at) - tip.trailer,
    is_contaminated: tip.is_contaminated,
  }
}

// The trailers that were dropped in the first `count` legs, whether entered or weighed.
pub spec fn dropped_trailers(weighings: Weighings, count: Int) -> Int {
  if count <= 0 or count > weighings.legs.size { return 0 }
  leg = weighings.legs[count - 1]
  here = if leg.tip is some(tip) { Int(tip.trailer) } else { lost_in(weighings, count - 1) }
  dropped_trailers(weighings, count - 1) + here
}

// What the materials have to add up to.
pub spec fn left_in_bays(weighings: Weighings) -> Int {
  departure = if weighings.legs.last() is some(leg) { leg.after } else { weighings.arrival }
  weighings.arrival - departure - dropped_trailers(weighings, weighings.legs.size)
}

// One material's share of the first `count` legs, from the readings on each side of its own.
pub spec fn share_of(weighings: Weighings, count: Int, name: Str, only_contaminated: Bool) -> Int {
  if count <= 0 or count > weighings.legs.size { return 0 }
  earlier = share_of(weighings, count - 1, name, only_contaminated)
  tip = weighings.legs[count - 1].tip else return earlier
  if tip.material.name != name or (only_contaminated and not tip.is_contaminated) { return earlier }
  earlier + lost_in(weighings, count - 1) - tip.trailer
}

pub spec fn kg_of(drop_offs: [DropOff], name: Str) -> Int {
  drop_offs.sum(drop_off => if drop_off.material.name == name { drop_off.kg } else { 0 })
}

pub spec fn contaminated_kg_of(drop_offs: [DropOff], name: Str) -> Int {
  drop_offs.sum(drop_off => if drop_off.material.name == name and drop_off.is_contaminated {
    drop_off.kg
  } else {
    0
  })
}

pub fn Weighings.trailer_kg(self) -> Kg {
  claim result == dropped_trailers(self, @legs.size)

  var total: Kg = 0
  for at in 0..@legs.size {
    invariant total <= @arrival - weight_before(@arrival, @legs, at)

    total += @trailer_at(at)
  }

  total
}

pub fn Weighings.drop_offs(self) -> List<DropOff> {
  claim result.sum(drop_off => drop_off.kg) == left_in_bays(self)
  claim every drop_off in result { drop_off.kg > 0 }

  // Each leg that tipped something is listed once, in order.
  claim result == range_list(0, @legs.size).filter_map(at => @drop_off_at(at))

  // No weight moves from one material to another, or between clean and contaminated.
  claim every name: Text {
    kg_of(result, name) == share_of(self, @legs.size, name, false)
      and contaminated_kg_of(result, name) == share_of(self, @legs.size, name, true)
  }

  var found = List<DropOff>()
  for at in 0..@legs.size {
    // Whatever the truck has lost so far is either a material or a trailer.
    invariant found.sum(drop_off => drop_off.kg) + dropped_trailers(self, at)
      == @arrival - weight_before(@arrival, @legs, at)

    invariant every name: Text {
      kg_of(found, name) == share_of(self, at, name, false)
        and contaminated_kg_of(found, name) == share_of(self, at, name, true)
    }

    if @drop_off_at(at) is some(drop_off) { found.push(drop_off) }
  }

  found
}
