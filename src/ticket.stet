// A closed ticket. It never changes, and keeps its charges, so later prices don't touch it.
import json { Json }
import zone { LocalTime }
import ./pricing { Charge }
import ./refusal { Refusal }
import ./units { Money }
import ./visit { Visit }

pub type TicketNumber = Int where 1 <= it <= Size.largest()

pub type Ticket {
  pub readonly number: TicketNumber,
  pub readonly visit: Visit,
  pub readonly left: LocalTime,
  pub readonly charges: List<Charge>,
}
  // The materials add up exactly to the arrival weight less the departure weight and any trailer.
  claim @charges.sum(charge => charge.kg)
    == @visit.load.arrival - @visit.load.departure() - @visit.load.trailer_kg()

  // A stored weight was this truck's own, and had neither expired nor been doubted when it left.
  claim if @visit.stored is some(stored) {
    stored.vehicle == @visit.vehicle
      and stored.kg == @visit.load.departure()
      and @left.date <= stored.good_through
      and not stored.is_doubtful
  }

pub Ticket is Json

pub fn Ticket.new(number: TicketNumber, visit: Visit, now: LocalTime) -> Ticket {
  claim if succeeds {
    result.number == number and result.visit == visit and result.left == now
  }

  claim if succeeds { result.charges == pricing.charges_for(visit.load) }
  claim if visit.stored is none { succeeds == not visit.load.legs.is_empty() }

  if visit.load.legs.is_empty() { fail Refusal.nothing_tipped }
  if visit.stored_weight_refusal() is some(reason) { fail reason }
  if visit.stored is some(stored) and stored.refusal(now.date) is some(reason) { fail reason }
  Ticket { number, visit, left: now, charges: pricing.charges_for(visit.load) }
}

pub fn Ticket.net_kg(self) -> Int { @charges.sum(charge => Int(charge.kg)) }

pub fn Ticket.total(self) -> Money { pricing.total(@charges) }

pub fn label(number: TicketNumber) -> Text { number.zero_pad(6) }
