// What each tipping bay took in on one day.
import time { Date }
import ./ledger { Ledger }
import ./pricing { Charge }
import ./ticket { Ticket }
import ./units { Name }
import ./weighings

pub data Intake { bay: Name, material: Name, kg: Int }

// A ticket counts for the day on which its truck left, unless another has replaced it.
fn counts_on(book: Ledger, ticket: Ticket, day: Date) -> Bool {
  claim result
    == (ticket.left.date == day
      and not book.tickets.any(later => later.replaces() == ticket.number))

  ticket.left.date == day and not book.is_void(ticket)
}

spec fn intake_in(intakes: [Intake], bay: Str) -> Int {
  intakes.sum(intake => if intake.bay == bay { intake.kg } else { 0 })
}

spec fn tipped_in(charges: [Charge], bay: Str) -> Int {
  charges.sum(charge => if charge.material.bay == bay { charge.kg } else { 0 })
}

spec fn tipped_on(book: Ledger, tickets: [Ticket], day: Date, bay: Str) -> Int {
  tickets.sum(ticket => if counts_on(book, ticket, day) {
    tipped_in(ticket.charges, bay)
  } else {
    0
  })
}

// The weight that the day's trucks left behind, from their readings and not from their charges.
spec fn left_on(book: Ledger, tickets: [Ticket], day: Date) -> Int {
  tickets.sum(ticket => if counts_on(book, ticket, day) {
    weighings.left_in_bays(ticket.visit.load)
  } else {
    0
  })
}

fn add_charges(edit intakes: List<Intake>, charges: [Charge]) {
  claim intakes.sum(intake => intake.kg)
    == (old intakes).sum(intake => intake.kg) + charges.sum(charge => charge.kg)
  claim every bay: Text {
    intake_in(intakes, bay) == intake_in(old intakes, bay) + tipped_in(charges, bay)
  }

  for charge in charges {
    tipped = charge.material
    if intakes.find_where(intake => intake.bay == tipped.bay and intake.material == tipped.name)
        is some(at) {
      intakes[at].kg += charge.kg
    } else {
      intakes.push(Intake { bay: tipped.bay, material: tipped.name, kg: charge.kg })
    }
  }
}

// Has an item for each material in each bay.
pub fn intakes_on(book: Ledger, day: Date) -> List<Intake> {
  claim every bay: Text {
    intake_in(result, bay) == tipped_on(book, book.tickets, day, bay)
  }

  // The bays together have all that the scale saw left behind, with no trailer and nothing twice.
  claim result.sum(intake => intake.kg) == left_on(book, book.tickets, day)

  var intakes = List<Intake>()
  for ticket in book.tickets {
    if counts_on(book, ticket, day) { add_charges(edit intakes, ticket.charges) }
  }

  intakes
}

pub fn ticket_count(book: Ledger, day: Date) -> Size {
  book.tickets.count(ticket => counts_on(book, ticket, day))
}
