import ./samples { noon, tipped, visit_of }
import ./visit { Visit }

fn numbered(number: TicketNumber) -> Ticket {
  Ticket(number, visit_of("AB12", 9000, [tipped("Timber", 7000)]), :cash, noon("2027-01-07"))
}

test "tickets are added in sequence, and found by number" {
  var ledger = Ledger()
  ledger.add(numbered(1))
  expect ledger.refusal(numbered(1)) == :out_of_sequence(1)
  expect ledger.refusal(numbered(3)) == :out_of_sequence(3)
  ledger.add(numbered(2))
  expect ledger.get(2)?.number == 2 and ledger.get(0) is none and ledger.get(3) is none
}

test "a replacement has the times of the ticket that it voids" {
  var ledger = Ledger()
  ledger.add(numbered(1))
  visit = numbered(1).visit.edited(:set_customer("Brown"))
  now = noon("2027-01-09")
  expect ledger.refusal(numbered(1).corrected(2, visit, :cash, "A slip", now)) is none

  arrived_earlier =
    Visit("AB12", "Brown", noon("2027-01-06"), 9000).edited(:add_leg(visit.load.legs[0]))
  expect ledger.refusal(numbered(1).corrected(2, arrived_earlier, :cash, "A slip", now))
    == :times_changed
  left_later = Ticket(1, numbered(1).visit, :cash, noon("2027-01-08"))
  expect ledger.refusal(left_later.corrected(2, visit, :cash, "A slip", now)) == :times_changed
}

table Truck | number: Str {
  first     | "AB12"
  second    | "CD34"
}

type Earlier = Int where 0 <= it <= 3

// A visit is new, or corrects the one that was this many before the last.
data Closed { truck: Truck, corrects: Earlier? }

test "a truck's last visit is found, as corrected" (closings: List<Closed>) {
  var ledger = Ledger(), visits = List<Ticket>()
  for closed in closings {
    number = ledger.next_number()
    visit =
      numbered(1).visit.with_vehicle(closed.truck.number).edited(:set_customer("Customer {number}"))
    if closed.corrects is some(earlier) and earlier < visits.size {
      edit standing = visits[visits.size - 1 - earlier]
      standing = standing.corrected(number, visit, :cash, "A slip", noon("2027-01-07"))
      ledger.add(standing)
    } else {
      ticket = Ticket(number, visit, :cash, noon("2027-01-07"))
      visits.push(ticket)
      ledger.add(ticket)
    }
  }

  for truck in Truck.all {
    last = visits.last_where(ticket => ticket.visit.vehicle == truck.number)
    expect ledger.last_visit(truck.number)?.number == last?.number
  }
}
