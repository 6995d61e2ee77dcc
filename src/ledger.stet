// Every ticket that has been closed, in order. A ticket is void once a later one replaces it.
import ./refusal { Refusal }
import ./ticket { Ticket, TicketNumber, cents_under }
import ./way { Way }

pub type Ledger {
  pub readonly tickets: List<Ticket> = [],
  // Each void ticket's replacement.
  pub readonly replaced_by: Map<Int, TicketNumber> = Map(),
}
  // Numbers run from 1, with no gaps and none used twice.
  claim every at, ticket in @tickets { ticket.number == at + 1 }

  // A correction voids an earlier ticket, and is the only one to replace it.
  claim every ticket in @tickets {
    if ticket.replaces() is some(original) {
      original < ticket.number and @replaced_by.get(original) == ticket.number
    }
  }

  // It's for the same visit, so its load can't move to another day.
  claim every ticket in @tickets {
    if ticket.replaces() is some(original) {
      original <= @tickets.size and has_same_times(ticket, @tickets[original - 1])
    }
  }

  // No ticket is void without a replacement.
  claim every original, replacement in @replaced_by {
    replacement <= @tickets.size and @tickets[replacement - 1].replaces() == original
  }

  // No ticket is ever changed or removed.
  claim every method { keeps_tickets(old self, self) }

pub spec fn has_same_times(one: Ticket, other: Ticket) -> Bool {
  one.visit.arrived == other.visit.arrived and one.left == other.left
}

pub spec fn keeps_tickets(was: Ledger, now: Ledger) -> Bool {
  was.tickets.size <= now.tickets.size
    and every at, ticket in was.tickets { now.tickets[at] == ticket }
}

// What the tickets that aren't void come to, under one way of paying.
pub spec fn cents_standing(book: Ledger, way: Way) -> Int {
  book.tickets.sum(closed => if book.replaced_by.has(closed.number) {
    0
  } else {
    cents_under(closed, way)
  })
}

pub fn Ledger.new() -> Ledger { Ledger {} }

pub fn Ledger.next_number(self) -> TicketNumber { @tickets.size + 1 }

// The ticket with this number. The number is optional, so that a ticket's `replaces` or a draft's
// `corrects` can be passed as it is. Some claims index `tickets` instead, so as not to rely on
// this.
pub fn Ledger.get(self, number: Int?) -> read Ticket? {
  wanted = try number
  if wanted < 1 { none } else { @tickets.get(wanted - 1) }
}

pub fn Ledger.is_void(self, ticket: Ticket) -> Bool {
  claim result == @tickets.any(later => later.replaces() == ticket.number)

  @replaced_by.has(ticket.number)
}

pub fn Ledger.newest_where(self, is_wanted: fn(Ticket) -> Bool) -> List<TicketNumber> {
  var numbers = List<TicketNumber>()
  for _, ticket in reverse @tickets {
    if is_wanted(ticket) { numbers.push(ticket.number) }
  }

  numbers
}

// The ticket with this number, if there is one, and then those whose vehicle number contains it.
pub fn Ledger.matching(self, search: Str) -> List<TicketNumber> {
  exact = if search.parse_digits(10) is some(number) { @get(number)?.number } else { none }
  var numbers =
    @newest_where(ticket => ticket.number != exact and ticket.visit.vehicle.contains(search))
  if exact is some(number) { numbers.insert(0, number) }
  numbers
}

// The ticket that stands in this one's place, which is itself unless it's void.
fn Ledger.standing_for(self, number: TicketNumber) -> read Ticket {
  var latest = number
  while @replaced_by.get(latest) is some(replacement) { latest = replacement }
  @get(latest) else panic("a replacement is in the ledger")
}

// The ticket for the vehicle's latest visit, as corrected.
pub fn Ledger.last_visit(self, vehicle: Str) -> read Ticket? {
  for _, ticket in reverse @tickets {
    if ticket.correction is not none { continue }
    standing = @standing_for(ticket.number)
    if standing.visit.vehicle == vehicle { return standing }
  }

  none
}

pub fn Ledger.refusal(self, ticket: Ticket) -> Refusal? {
  if ticket.number != @next_number() { return :out_of_sequence(ticket.number) }
  number = try ticket.replaces()
  original = @get(number) else return :no_such_ticket(number)
  if @correction_refusal(number) is some(reason) { return reason }
  if ticket.visit.arrived != original.visit.arrived or ticket.left != original.left {
    return :times_changed
  }

  none
}

pub fn Ledger.correction_refusal(self, original: TicketNumber) -> Refusal? {
  if original > @tickets.size { return :no_such_ticket(original) }
  :already_void(try @replaced_by.get(original))
}

pub fn Ledger.add(edit self, take ticket: Ticket) {
  require @refusal(ticket) is none
  claim @tickets == old @tickets + [old ticket]
  claim every way: Way {
    cents_standing(self, way)
      == cents_standing(old self, way)
        + cents_under(old ticket, way)
        - (if (old self).get((old ticket).replaces()) is some(was) {
          cents_under(was, way)
        } else {
          0
        })
  }

  if ticket.replaces() is some(original) { @replaced_by[original] = ticket.number }
  @tickets.push(ticket)
}
