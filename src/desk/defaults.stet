// The customer and the way of paying that come with a vehicle number.
part of desk

pub data Defaults { customer: Line, way: Way }

// What a new ticket for this truck starts with, which is the customer and the account of its last
// visit.
pub fn Desk.defaults(self, truck: Vehicle, settings: Site) -> Defaults {
  last = @ledger.last_visit(truck)
  way: Way = match last?.way {
    some(:account(code)) if settings.account(code) is not none => :account(code)
    else => :cash
  }

  Defaults { customer: last?.visit.customer else "", way }
}

// Returns this open ticket as it would be under another number, or fails with why it can't be.
pub fn Desk.renumbered(self, draft: Draft, truck: Vehicle, settings: Site) -> Draft {
  // The customer and the way of paying each follow the number, if they came with the old one.
  claim if succeeds and draft.corrects is none {
    (was, now) = (@defaults(draft.visit.vehicle, settings), @defaults(truck, settings))
    (customer, way) = (draft.visit.customer, draft.way())
    result.visit.customer == (if customer == was.customer { now.customer } else { customer })
      and result.way() == (if way == was.way { now.way } else { way })
  }

  claim if succeeds and draft.corrects is not none {
    result.visit.customer == draft.visit.customer and result.way() == draft.way()
  }

  // It's the same ticket, with the same readings.
  claim if succeeds {
    result.id == draft.id
      and result.corrects == draft.corrects
      and result.visit.vehicle == truck
      and result.visit.arrived == draft.visit.arrived
      and result.visit.load == draft.visit.load
      and result.visit.stored == draft.visit.stored
  }

  var changed = Draft { ..draft, visit: draft.visit.with_vehicle(truck) }
  if draft.corrects is not none { return changed }

  (wrong, right) = (@defaults(draft.visit.vehicle, settings), @defaults(truck, settings))
  if draft.visit.customer == wrong.customer {
    changed.visit = changed.visit.edited(:set_customer(right.customer))
  }

  if draft.way() == wrong.way { changed.chosen_way = right.way }
  changed
}
