// The trucks' stored empty weights: when one can close a ticket, and what replaces or doubts it.
part of desk

// The desk's own record shows that this weight's last day has passed, whatever the clock says.
pub fn Desk.has_outlived(self, stored: EmptyWeight) -> Bool {
  @timeline.has_passed(stored.good_through, stored.vehicle)
}

// Returns why this stored weight can't close a ticket today, or none if it can.
pub fn Desk.weight_refusal(self, stored: EmptyWeight, today: Date) -> Refusal? {
  claim (result is some(:empty_weight_expired(_)))
    == (today > stored.good_through or @has_outlived(stored))

  if @has_outlived(stored) { return :empty_weight_expired(stored.good_through) }
  stored.refusal(today)
}

// Returns the truck's stored weight if it can close a ticket today, and otherwise fails with why
// not.
pub fn Desk.usable_empty_weight(self, vehicle: Vehicle, now: LocalTime) -> EmptyWeight {
  stored = @empty_weights.get(vehicle) else fail Refusal.no_empty_weight
  if @weight_refusal(stored, now.date) is some(reason) { fail reason }
  stored
}

fn Desk.check_stored_weight(self, visit: Visit, now: LocalTime) {
  used = visit.stored else return
  if @usable_empty_weight(visit.vehicle, now) != used { fail Refusal.empty_weight_changed }
}

// It's still the truck's own stored weight, and on this day it's neither expired nor doubtful.
pub spec fn is_good_on(desk: Desk, used: EmptyWeight, now: LocalTime) -> Bool {
  desk.empty_weights.get(used.vehicle) == used
    and used.weighed_on <= now.date <= used.good_through
    and not desk.has_outlived(used)
    and not used.is_doubtful
}

// How the truck's latest reading compares with its stored weight, if it has both. A weight that
// has expired still shows that a trailer is missing. Today's says nothing about a past visit.
pub fn Desk.comparison(self, draft: Draft, settings: Site) -> Comparison? {
  spec is_weighed_now = draft.visit.stored is none and draft.corrects is none
  claim if is_weighed_now and @empty_weights.get(draft.visit.vehicle) is some(stored) {
    result == stored.compare(draft.visit.load, settings)
  } else {
    result is none
  }

  if draft.visit.stored is not none or draft.corrects is not none { return none }
  stored = try @empty_weights.get(draft.visit.vehicle)
  stored.compare(draft.visit.load, settings)
}

// The truck's stored weight, if it may include a trailer that was dropped on this visit. One that
// the truck still matches evidently had no trailer in it.
fn Desk.weight_with_dropped_trailer(self, visit: Visit, settings: Site) -> EmptyWeight? {
  stored = try @empty_weights.get(visit.vehicle)
  is_matched = (visit.load.departure() - stored.kg).abs() <= settings.tolerance_kg
  if visit.load.trailer_kg() == 0 or is_matched { none } else { stored }
}

// What the operator says of the stored empty weight as the truck leaves.
pub type Verdict = stands | replace | doubt

// Returns the truck's stored weight once it has left, or none if that doesn't change. Fails if it
// can't leave with this verdict.
fn Desk.weight_after_leaving(
  self,
  draft: Draft,
  verdict: Verdict,
  settings: Site,
  today: Date,
) -> EmptyWeight? {
  visit = draft.visit
  if visit.stored is not none and verdict is not :stands { fail Refusal.ends_on_stored_weight }

  match verdict {
    :stands => {
      if @comparison(draft, settings) is some(:lighter(_) | :trailer_missing(_)) {
        fail Refusal.too_light
      }

      // The doubt is saved with the ticket. If `apply` worked it out, old tickets would cause it
      // too.
      @weight_with_dropped_trailer(visit, settings)
        .map(stored => EmptyWeight { ..stored, is_doubtful: true })
    }
    :replace => {
      if visit.load.trailer_kg() > 0 { fail Refusal.not_whole }
      EmptyWeight(visit.vehicle, visit.load.departure(), today, settings.empty_weight_days)
    }
    :doubt => {
      stored = @empty_weights.get(visit.vehicle) else fail Refusal.no_empty_weight
      EmptyWeight { ..stored, is_doubtful: true }
    }
  }
}

// If this ticket is a correction that takes back the reading behind a stored weight, doubts that.
fn Desk.doubt_weight_taken_back(edit self, closed: Ticket) {
  original = @ledger.get(closed.replaces()) else return
  edit stored = @empty_weights.get(original.visit.vehicle) else return
  if original.bears_out(stored) and not closed.bears_out(stored) { stored.is_doubtful = true }
}

// The truck that a change weighs empty, if it does. To doubt a weight isn't to weigh the truck.
fn truck_weighed_empty(change: Change) -> Text? {
  stored = match change {
    :store(stored) => stored
    :close(closing) => try closing.empty_weight
    :keep(_) | :discard(_) | :switch(_) | :receive(_) => return none
  }

  if stored.is_doubtful { none } else { stored.vehicle }
}

// The stored weight that a change sets, if it sets one.
pub spec fn weight_set_by(change: Change) -> EmptyWeight? {
  match change {
    :store(stored) => stored
    :close(closing) => closing.empty_weight
    :keep(_) | :discard(_) | :switch(_) | :receive(_) => none
  }
}

// The change voids a ticket that bore this weight out, and its replacement doesn't.
spec fn takes_back(book: Ledger, change: Change, stored: EmptyWeight) -> Bool {
  change is :close(closing)
    and closing.ticket.replaces() is some(number)
    and book.tickets.get(number - 1) is some(original)
    and original.bears_out(stored)
    and not closing.ticket.bears_out(stored)
}

// A weight that's stored, by itself or with a ticket, takes effect for that truck and no other.
// A correction does no more than doubt the weight whose reading it takes back.
spec fn changes_own_weight(was: Desk, now: Desk, change: Change) -> Bool {
  every truck: Text {
    if weight_set_by(change) is some(stored) and stored.vehicle == truck {
      now.empty_weights.get(truck) == stored
    } else if was.empty_weights.get(truck) is some(earlier)
        and takes_back(was.ledger, change, earlier) {
      now.empty_weights.get(truck) == EmptyWeight { ..earlier, is_doubtful: true }
    } else {
      now.empty_weights.get(truck) == was.empty_weights.get(truck)
    }
  }
}

// A correction leaves alone a weight that can't have come from its own ticket. This doesn't use
// `bears_out`, so that a slip there isn't in the claim too.
spec fn spares_other_weights(was: Desk, now: Desk, corrected: TicketNumber) -> Bool {
  every truck, earlier in was.empty_weights {
    now.empty_weights.get(truck) == earlier
      or (was.ledger.tickets.get(corrected - 1) is some(original)
        and original.visit.vehicle == truck
        and original.left.date == earlier.weighed_on
        and original.visit.load.departure() == earlier.kg
        and original.visit.load.trailer_kg() == 0
        and original.visit.stored is none)
  }
}

// A weight is outlived once anything is saved after its last day, until its truck is weighed again.
spec fn tracks_outlived_weights(was: Desk, now: Desk, change: Change, today: Date) -> Bool {
  every stored: EmptyWeight {
    now.has_outlived(stored)
      == (today > stored.good_through
        or (was.has_outlived(stored)
          and not (weight_set_by(change) is some(fresh)
            and fresh.vehicle == stored.vehicle
            and not fresh.is_doubtful)))
  }
}
