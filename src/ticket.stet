// A closed ticket. It never changes, and keeps its charges, so later prices don't touch it.
import json { Json }
import zone { LocalTime }
import ./empty_weight { EmptyWeight }
import ./pricing { Charge }
import ./refusal { Refusal }
import ./units { Money, Name }
import ./visit { Visit }
import ./way { Way }
import ./weighings

pub type TicketNumber = Int where 1 <= it <= Size.largest()

pub data Correction {
  original: TicketNumber,
  reason: Name,
  at: LocalTime,
  // It only mends the record of how the original was paid, so no money changes hands.
  is_switch: Bool = false,
}

pub type Ticket {
  pub readonly number: TicketNumber,
  pub readonly visit: Visit,
  pub readonly left: LocalTime,
  pub readonly charges: List<Charge>,
  pub readonly correction: Correction? = none,
  pub readonly way: Way = :not_recorded,
}
  // The materials add up exactly to the arrival weight less the departure weight and any trailer.
  claim @charges.sum(charge => charge.kg)
    == @visit.load.arrival - @visit.load.departure() - @visit.load.trailer_kg()

  // A stored weight was this truck's own, and had neither expired nor been doubted when it left.
  claim if @visit.stored is some(stored) {
    stored.vehicle == @visit.vehicle
      and stored.kg == @visit.load.departure()
      and @left.date <= stored.good_through
      and not stored.is_doubtful
  }

pub Ticket is Json

pub fn Ticket.new(number: TicketNumber, visit: Visit, way: Way, now: LocalTime) -> Ticket {
  claim if succeeds {
    result.number == number and result.visit == visit and result.way == way and result.left == now
  }

  claim if succeeds { result.charges == pricing.charges_for(visit.load) }
  claim if succeeds { result.correction is none }
  claim succeeds
    == if visit.stored is some(stored) {
      stored.refusal(now.date) is none
    } else {
      not visit.load.legs.is_empty()
    }

  if visit.load.legs.is_empty() { fail Refusal.nothing_tipped }
  if visit.stored is some(stored) and stored.refusal(now.date) is some(reason) { fail reason }
  Ticket { number, visit, left: now, charges: pricing.charges_for(visit.load), way }
}

// Returns the ticket that replaces this one. It's for the same departure, and so for the same day.
// It may have no materials, which cancels a ticket that should never have been made.
pub fn Ticket.corrected(
  self,
  number: TicketNumber,
  visit: Visit,
  way: Way,
  reason: Name,
  now: LocalTime,
) -> Ticket {
  claim if succeeds {
    result.number == number and result.visit == visit and result.way == way and result.left == @left
  }

  claim if succeeds {
    result.charges == pricing.corrected_charges(visit.load, @charges)
  }

  claim if succeeds {
    result.correction == Correction { original: @number, reason, at: now }
  }

  // A correction can keep the weight that closed the original, but can't bring in an expired one.
  claim if succeeds and visit.stored is some(stored) {
    stored == @visit.stored or now.date <= stored.good_through
  }

  if visit == @visit and way == @way { fail Refusal.nothing_corrected }
  if visit.stored is some(stored) and stored != @visit.stored {
    // The departure is later than now only if the clock has been set back.
    if stored.refusal(max(now.date, @left.date)) is some(why) { fail why }
  }

  Ticket {
    number,
    visit,
    left: @left,
    charges: pricing.corrected_charges(visit.load, @charges),
    correction: Correction { original: @number, reason, at: now },
    way,
  }
}

// Returns the ticket that replaces this one, with card for cash or cash for card.
pub fn Ticket.switched(self, number: TicketNumber, now: LocalTime) -> Ticket {
  way = @way.switched() else fail Refusal.not_cash_or_card(@way.title())
  reason: Name = if way is :card { "Paid by card" } else { "Paid in cash" }
  correction = Correction { original: @number, reason, at: now, is_switch: true }
  Ticket { ..self, number, way, correction }
}

pub fn Ticket.is_switch(self) -> Bool { @correction?.is_switch == true }

pub fn Ticket.is_switch_of(self, original: Ticket) -> Bool {
  @is_switch()
    and original.way.switched() == @way
    and @visit == original.visit
    and @charges == original.charges
}

pub fn Ticket.replaces(self) -> TicketNumber? { @correction?.original }

// Whether this is where a stored weight could have come from: that truck left the scale at that
// weight on that day, and had dropped no trailer.
pub fn Ticket.bears_out(self, stored: EmptyWeight) -> Bool {
  @visit.vehicle == stored.vehicle
    and @left.date == stored.weighed_on
    and @visit.stored is none
    and @visit.load.legs.last()?.after == stored.kg
    and @visit.load.trailer_kg() == 0
}

pub fn Ticket.net_kg(self) -> Int {
  claim result == weighings.left_in_bays(@visit.load)

  @charges.sum(charge => Int(charge.kg))
}

// What the customer pays.
pub fn Ticket.total(self) -> Money {
  claim result.units == pricing.cents_owed(@charges)

  pricing.total(@charges)
}

pub spec fn cents_under(ticket: Ticket, way: Way) -> Int {
  if ticket.way == way { pricing.cents_owed(ticket.charges) } else { 0 }
}

// When it was closed. For a correction, that isn't when the truck left.
pub fn Ticket.closed_at(self) -> LocalTime { @correction?.at else @left }
