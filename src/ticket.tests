import ./samples { date, material, noon, stored_weight, tipped, visit_of }

test "a ticket has the net weight and the price of the visit" {
  visit =
    visit_of("AB12", 24_000, [tipped("Concrete", 14_000, trailer: 3500), tipped("Timber", 9000)])
  ticket = Ticket(1, visit, :cash, noon("2027-01-07"))
  expect ticket.net_kg() == 11_500 and ticket.total() == 751.25
}

test "a ticket needs a second weight" {
  expect Ticket(1, visit_of("AB12", 9000), :cash, noon("2027-01-07")) fails :nothing_tipped
}

test "a stored weight closes a ticket on its last day, and not on the next" {
  visit = visit_of("AB12", 9000)
    .edited(:finish_on_stored(material("Timber"), stored_weight("AB12", 7000)))
  expect Ticket(1, visit, :cash, noon("2027-03-31")).net_kg() == 2000
  expect Ticket(1, visit, :cash, noon("2027-04-01")) fails :empty_weight_expired(date("2027-03-31"))
}
