import ./samples { noon, tipped, visit_of }

fn numbered(number: TicketNumber) -> Ticket {
  Ticket(number, visit_of("AB12", 9000, [tipped("Timber", 7000)]), noon("2027-01-07"))
}

test "tickets are added in sequence, and found by number" {
  var ledger = Ledger()
  ledger.add(numbered(1))
  expect ledger.refusal(numbered(1)) == :out_of_sequence(1)
  expect ledger.refusal(numbered(3)) == :out_of_sequence(3)
  ledger.add(numbered(2))
  expect ledger.get(2)?.number == 2 and ledger.get(0) is none and ledger.get(3) is none
}
