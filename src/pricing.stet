// What a load costs. A ticket has one charge for each material, however often that was tipped.
import ./site { Material, Price }
import ./units { Kg, Money }
import ./weighings { DropOff, Weighings, contaminated_kg_of, kg_of, left_in_bays, share_of }

pub type Amount = Money where 0 <= it <= 1_000_000_000_000

pub data Charge {
  material: Material,
  kg: Kg,
  contaminated_kg: Kg,
  // The price of the weight, or the minimum charge if that's more.
  base: Amount,
  surcharge: Amount,
}

// The price of a weight in cents, with half a cent rounded up.
spec fn cents_for(per_tonne: Price, kg: Int) -> Int { (per_tonne.units * kg + 500) / 1000 }

pub spec fn is_priced_right(charge: Charge) -> Bool {
  rates = charge.material
  charge.base.units == max(cents_for(rates.per_tonne, charge.kg), rates.minimum.units)
    and charge.surcharge.units == cents_for(rates.surcharge_per_tonne, charge.contaminated_kg)
}

fn by_weight(per_tonne: Price, kg: Kg) -> Amount {
  per_tonne.mul_div(kg, 1000, :half_up) else panic("the ranges of Price and Kg keep this small")
}

fn charge_for(material: Material, kg: Kg, contaminated_kg: Kg) -> Charge {
  claim is_priced_right(result)
  claim result.material == material
    and result.kg == kg
    and result.contaminated_kg == contaminated_kg

  // Nobody pays less than the minimum, or a surcharge on a clean load.
  claim result.base >= material.minimum
  claim if contaminated_kg == 0 { result.surcharge == 0 }

  Charge {
    material,
    kg,
    contaminated_kg,
    base: max(by_weight(material.per_tonne, kg), material.minimum),
    surcharge: by_weight(material.surcharge_per_tonne, contaminated_kg),
  }
}

pub fn Charge.is_minimum(self) -> Bool {
  claim if is_priced_right(self) {
    result == (@material.minimum.units > cents_for(@material.per_tonne, @kg))
  }

  @base > by_weight(@material.per_tonne, @kg)
}

// A material keeps the rates of its first drop-off, should they have changed before a later one.
fn add_drop_off(edit charges: List<Charge>, drop_off: DropOff) {
  claim charges.sum(charge => charge.kg) == (old charges).sum(charge => charge.kg) + drop_off.kg

  contaminated_kg: Kg = if drop_off.is_contaminated { drop_off.kg } else { 0 }
  at = charges.find_where(charge => charge.material.name == drop_off.material.name)
    else return charges.push(charge_for(drop_off.material, drop_off.kg, contaminated_kg))

  so_far = charges[at]
  charges[at] =
    charge_for(so_far.material, so_far.kg + drop_off.kg, so_far.contaminated_kg + contaminated_kg)
}

// The charges for this material have the weight of its drop-offs, and of the contaminated ones.
spec fn has_own_weights(charges: [Charge], drop_offs: [DropOff], name: Str) -> Bool {
  charges.sum(charge => if charge.material.name == name { charge.kg } else { 0 })
      == kg_of(drop_offs, name)
    and charges.sum(charge => if charge.material.name == name { charge.contaminated_kg } else { 0 })
      == contaminated_kg_of(drop_offs, name)
}

spec fn is_as_first_tipped(charge: Charge, drop_offs: [DropOff]) -> Bool {
  drop_offs.find_where(drop_off => drop_off.material.name == charge.material.name) is some(first)
    and drop_offs[first].material == charge.material
}

spec fn has_no_repeats(charges: [Charge]) -> Bool {
  every a, one in charges {
    every b, other in charges { a == b or one.material.name != other.material.name }
  }
}

// With no material charged twice, a sum over one material's charges is just that one charge.
proof fn sum_is_own(charges: [Charge], at: Int, amount: fn(Charge) -> Int) {
  require has_no_repeats(charges), 0 <= at < charges.size

  spec name = charges[at].material.name
  claim charges.sum(charge => if charge.material.name == name { amount(charge) } else { 0 })
    == amount(charges[at])
}

// The charges, in the order in which their materials were first tipped.
pub fn charges_for(load: Weighings) -> List<Charge> {
  claim result.sum(charge => charge.kg) == left_in_bays(load)
  claim every charge in result { is_priced_right(charge) }

  // The prices and the bay are those of the material's first drop-off.
  claim every charge in result { is_as_first_tipped(charge, load.drop_offs()) }

  claim every name: Text { has_own_weights(result, load.drop_offs(), name) }

  // A charge is for what the scale showed of its own material, and for nothing else.
  claim every charge in result {
    charge.kg == share_of(load, load.legs.size, charge.material.name, false)
      and charge.contaminated_kg == share_of(load, load.legs.size, charge.material.name, true)
  }

  // No minimum is charged twice, or for a material that wasn't tipped.
  claim has_no_repeats(result)
  claim every charge in result { charge.kg > 0 }

  drop_offs = load.drop_offs()
  var charges = List<Charge>()
  for at, drop_off in drop_offs {
    invariant charges.sum(charge => charge.kg) == drop_offs[..at].sum(earlier => earlier.kg)

    invariant every name: Text { has_own_weights(charges, drop_offs[..at], name) }

    invariant every charge in charges { is_as_first_tipped(charge, drop_offs) }
    invariant every earlier in drop_offs[..at] {
      charges.any(charge => charge.material.name == earlier.material.name)
    }

    add_drop_off(edit charges, drop_off)
  }

  prove every at, own in charges {
    own.kg == kg_of(drop_offs, own.material.name)
      and own.contaminated_kg == contaminated_kg_of(drop_offs, own.material.name)
  } by {
    sum_is_own(charges, at, charge => charge.kg)
    sum_is_own(charges, at, charge => charge.contaminated_kg)
    prove has_own_weights(charges, drop_offs, own.material.name)
  }

  charges
}

// No material that both have has moved to another bay.
pub spec fn keeps_bays(original: [Charge], corrected: [Charge]) -> Bool {
  every now in corrected {
    if original.any(was => was.material.name == now.material.name) {
      original.any(
        was => was.material.name == now.material.name and was.material.bay == now.material.bay
      )
    }
  }
}

// This material in the bay that it had in these charges, or as it is if they don't have it.
pub fn in_original_bay(material: Material, original: [Charge]) -> Material {
  was = original.first_where(charge => charge.material.name == material.name) else return material
  Material { ..material, bay: was.material.bay }
}

// The charges for a correction of a ticket that had these. Its lines' own bays aren't enough, since
// removing a material's first line can leave one that was entered after the material had moved.
pub fn corrected_charges(load: Weighings, original: [Charge]) -> List<Charge> {
  claim keeps_bays(original, result)
  claim result.sum(charge => charge.kg) == left_in_bays(load)

  // They're a new ticket's charges, but for the bays of the materials that the original had.
  claim result.size == charges_for(load).size and every at, plain in charges_for(load) {
    if original.any(was => was.material.name == plain.material.name) {
      result[at]
        == Charge { ..plain, material: Material { ..plain.material, bay: result[at].material.bay } }
    } else {
      result[at] == plain
    }
  }

  charges_for(load)
    .map(charge => Charge { ..charge, material: in_original_bay(charge.material, original) })
}

// Every charge and every surcharge, in cents.
pub spec fn cents_owed(charges: [Charge]) -> Int {
  charges.sum(charge => charge.base.units) + charges.sum(charge => charge.surcharge.units)
}

pub fn total(charges: [Charge]) -> Money {
  claim result.units == cents_owed(charges)

  charges.sum(charge => Money(charge.base) + charge.surcharge)
}
