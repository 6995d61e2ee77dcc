// Every ticket that has been closed, in order.
import ./refusal { Refusal }
import ./ticket { Ticket, TicketNumber }
import ./units { Line }

pub type Ledger { pub readonly tickets: List<Ticket> = [] }
  // Numbers run from 1, with no gaps and none used twice.
  claim every at, ticket in @tickets { ticket.number == at + 1 }

  // No ticket is ever changed or removed.
  claim every method { keeps_tickets(old self, self) }

pub spec fn keeps_tickets(was: Ledger, now: Ledger) -> Bool {
  was.tickets.size <= now.tickets.size
    and every at, ticket in was.tickets { now.tickets[at] == ticket }
}

pub fn Ledger.new() -> Ledger { Ledger {} }

pub fn Ledger.next_number(self) -> TicketNumber { @tickets.size + 1 }

pub fn Ledger.get(self, number: Int) -> read Ticket? {
  if number < 1 { none } else { @tickets.get(number - 1) }
}

pub fn Ledger.newest_where(self, is_wanted: fn(Ticket) -> Bool) -> List<TicketNumber> {
  var numbers = List<TicketNumber>()
  for _, ticket in reverse @tickets {
    if is_wanted(ticket) { numbers.push(ticket.number) }
  }

  numbers
}

// The ticket with this number, if there is one, and then those whose vehicle number contains it.
pub fn Ledger.matching(self, search: Str) -> List<TicketNumber> {
  exact = if search.parse_digits(10) is some(number) { @get(number)?.number } else { none }
  var numbers =
    @newest_where(ticket => ticket.number != exact and ticket.visit.vehicle.contains(search))
  if exact is some(number) { numbers.insert(0, number) }
  numbers
}

// The customer on the vehicle's latest ticket, which is blank if it has none.
pub fn Ledger.last_customer(self, vehicle: Str) -> Line {
  at = @tickets.find_last_where(ticket => ticket.visit.vehicle == vehicle) else return ""
  @tickets[at].visit.customer
}

pub fn Ledger.refusal(self, ticket: Ticket) -> Refusal? {
  if ticket.number != @next_number() { return :out_of_sequence(ticket.number) }
  none
}

pub fn Ledger.add(edit self, take ticket: Ticket) {
  require @refusal(ticket) is none
  claim @tickets == old @tickets + [old ticket]

  @tickets.push(ticket)
}
