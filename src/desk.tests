import ./samples { date, material, noon, station, stored_weight, tipped, visit_of }
import ./units { Kg }
import ./visit { Edit }

const today = date("2027-01-07")

fn Desk.open(edit self, visit: Visit) -> Draft {
  draft = Draft { id: @next_id, visit }
  @apply(:keep(draft), today)
  draft
}

fn Desk.close(edit self, draft: Draft, verdict: Verdict, day: Str = "2027-01-07") {
  @apply(:close(@closing(draft, verdict, station, noon(day))), date(day))
}

// AB12 has a stored weight of 10,000 kg.
fn known_truck() -> Desk {
  var desk = Desk()
  desk.apply(:store(stored_weight("AB12", 10_000)), today)
  desk
}

fn leaving_at(kg: Kg, trailer: Kg = 0) -> Visit {
  visit_of("AB12", 20_000, [tipped("Timber", kg, trailer: trailer)])
}

fn on_stored_weight() -> Visit {
  visit_of("AB12", 20_000)
    .edited(:finish_on_stored(material("Timber"), stored_weight("AB12", 10_000)))
}

test "trucks leave in any order, and their tickets are numbered as they do" {
  var desk = Desk()
  first = desk.open(leaving_at(9000))
  second = desk.open(visit_of("CD34", 5000, [tipped("Concrete", 3000)]))
  expect desk.open_ticket_for("CD34") == second.id

  desk.close(second, :stands)
  expect desk.open_ticket_for("CD34") is none and desk.open_ticket_for("AB12") == first.id
  desk.close(first, :stands)
  expect desk.ledger.tickets.map(ticket => ticket.net_kg()) == [2000, 11_000]
}

test "a truck has one open ticket, which is closed once" {
  var desk = Desk()
  draft = desk.open(leaving_at(9000))
  expect desk.refusal(:keep(Draft { ..draft, id: desk.next_id })) == :already_open("AB12")

  desk.close(draft, :stands)
  expect desk.refusal(:close(desk.closing(draft, :stands, station, noon("2027-01-07"))))
    == :not_open
  expect desk.refusal(:keep(draft)) == :not_open
}

test "a stored weight that expires while the ticket is open can't close it" {
  var desk = known_truck()
  draft = desk.open(on_stored_weight())
  expect desk.close(draft, :stands, "2027-04-01") fails :empty_weight_expired(date("2027-03-31"))
  expect desk.close(draft, :replace, "2027-03-31") fails :ends_on_stored_weight
  desk.close(draft, :stands, "2027-03-31")
}

test "nor can one that's replaced while the ticket is open" {
  var desk = known_truck()
  draft = desk.open(on_stored_weight())
  desk.apply(:store(stored_weight("AB12", 10_500)), today)
  expect desk.close(draft, :stands) fails :empty_weight_changed
}

test "a truck that leaves too light needs an answer" {
  var desk = known_truck()
  draft = desk.open(leaving_at(each(9700, 7000)))
  expect desk.close(draft, :stands) fails :too_light

  desk.close(draft, :doubt)
  expect desk.usable_empty_weight("AB12", noon("2027-01-07")) fails :empty_weight_doubtful
}

test "a truck may leave heavy, with part of its load" {
  var desk = known_truck()
  desk.close(desk.open(leaving_at(15_000)), :stands)
  expect desk.usable_empty_weight("AB12", noon("2027-01-07")).kg == 10_000
}

test "a departure weight can be stored, unless a trailer was dropped" {
  var desk = known_truck()
  desk.close(desk.open(leaving_at(9700)), :replace, "2027-06-01")
  expect desk.usable_empty_weight("AB12", noon("2027-08-29")).kg == 9700

  draft = desk.open(leaving_at(6700, trailer: 3000))
  expect desk.close(draft, :replace) fails :not_whole
}

fn Desk.correction(self, original: TicketNumber, change: Edit) -> Draft {
  Draft {
    id: @next_id,
    visit: @ledger.tickets[original - 1].visit.edited(change),
    corrects: original,
    chosen_way: @ledger.tickets[original - 1].way,
  }
}

fn Desk.correct(edit self, original: TicketNumber, change: Edit, day: Str = "2027-01-09") {
  draft = @correction(original, change)
  @apply(:keep(draft), date(day))
  @apply(:close(@correcting(draft, "A slip", station, noon(day))), date(day))
}

test "a correction voids and replaces a ticket, and keeps the original" {
  var desk = Desk()
  desk.close(desk.open(leaving_at(9000)), :stands)
  original = copy desk.ledger.tickets[0]
  desk.correct(1, :set_reading(0, 9500))
  [kept, replacement] = desk.ledger.tickets else panic("there are two tickets")
  expect kept == original and desk.ledger.is_void(kept) and not desk.ledger.is_void(replacement)
  expect replacement.net_kg() == 10_500 and replacement.left == original.left
}

test "a ticket is replaced once, but its replacement can be corrected" {
  var desk = Desk()
  desk.close(desk.open(leaving_at(9000)), :stands)
  desk.correct(1, :set_customer("Brown"))
  expect desk.refusal(:keep(desk.correction(1, :set_customer("Cole")))) == :already_void(2)
  desk.correct(2, :remove_leg(0))
  expect desk.ledger.tickets[2].total() == 0
}

test "a ticket has one open correction, which doesn't keep its truck from coming again" {
  var desk = Desk()
  desk.close(desk.open(leaving_at(9000)), :stands)
  desk.apply(:keep(desk.correction(1, :set_customer("Brown"))), today)
  expect desk.refusal(:keep(desk.correction(1, :set_customer("Cole")))) == :already_open("AB12")
  expect desk.open_ticket_for("AB12") is none
  expect desk.open(leaving_at(8000)).id == desk.open_ticket_for("AB12")
}

test "a correction has to change something" {
  var desk = Desk()
  desk.close(desk.open(leaving_at(9000)), :stands)
  expect desk.correct(1, :set_customer("Acme")) fails :nothing_corrected
}

test "a correction keeps a stored weight that has since expired, but can't bring one in" {
  var desk = known_truck()
  desk.close(desk.open(on_stored_weight()), :stands)
  desk.correct(1, :set_arrival(21_000), "2028-01-01")

  desk.close(desk.open(leaving_at(15_000)), :stands)
  finish: Edit = :finish_on_stored(material("Concrete"), stored_weight("AB12", 10_000))
  expect desk.correct(3, finish, "2027-04-01") fails :empty_weight_expired(_)
}

test "a closing that was worked out before the ticket changed is refused" {
  var desk = Desk()
  draft = desk.open(leaving_at(9000))
  stale = desk.closing(draft, :stands, station, noon("2027-01-07"))
  visit = each(
    draft.visit.edited(:set_reading(0, 8000)),
    draft.visit.with_vehicle("CD34"),
    draft.visit.edited(:set_customer("Brown")),
  )
  desk.apply(:keep(Draft { ..draft, visit }), today)
  expect desk.refusal(:close(stale)) == :not_as_open
}

test "so is one that was worked out for another way of paying" {
  var desk = Desk()
  draft = desk.open(leaving_at(9000))
  stale = desk.closing(draft, :stands, station, noon("2027-01-07"))
  desk.apply(:keep(Draft { ..draft, chosen_way: :card }), today)
  expect desk.refusal(:close(stale)) == :not_as_open
}

test "a truck's ticket can't close another's visit, or change another's stored weight" {
  var desk = Desk()
  own = desk.closing(desk.open(leaving_at(9000)), :stands, station, noon("2027-01-07"))
  other = desk.open(visit_of("CD34", 5000, [tipped("Concrete", 3000)]))
  expect desk.refusal(:close(own)) is none
  expect desk.refusal(:close(Closing { ..own, draft: other.id })) == :not_as_open
  expect desk.refusal(:close(Closing { ..own, empty_weight: stored_weight("CD34", 3000) }))
    == :not_as_open
}

test "a correction can't become a second ticket, or store a weight" {
  var desk = Desk()
  desk.close(desk.open(leaving_at(9000)), :stands)
  draft = desk.correction(1, :set_customer("Brown"))
  desk.apply(:keep(draft), today)
  expect desk.refusal(:keep(Draft { ..draft, corrects: none })) == :not_as_open
  expect desk.refusal(:close(desk.closing(draft, :stands, station, noon("2027-01-09"))))
    == :not_as_open

  closing = desk.correcting(draft, "A slip", station, noon("2027-01-09"))
  expect desk.refusal(:close(Closing { ..closing, empty_weight: stored_weight("AB12", 9000) }))
    == :not_as_open
}

test "with the clock set back, a correction can't bring in a weight that had expired on the day" {
  var desk = known_truck()
  desk.close(desk.open(leaving_at(15_000)), :stands, "2027-04-01")
  finish: Edit = :finish_on_stored(material("Concrete"), stored_weight("AB12", 10_000))
  expect desk.correct(1, finish, "2027-03-31") fails :empty_weight_expired(_)
}

fn Desk.switch(edit self, original: TicketNumber, day: Str = "2027-01-07") {
  @apply(:switch(@switching(original, noon(day))), date(day))
}

test "a switch voids a ticket, and moves its total between cash and card" {
  var desk = Desk()
  desk.close(desk.open(leaving_at(9000)), :stands)
  desk.switch(1)
  expect desk.books.total(:cash) == 0 and desk.books.total(:card) == 1045.00
  expect desk.switch(1) fails :void_so_not_switched(2)
  expect desk.switch(3) fails :no_such_ticket(3)

  desk.switch(2)
  expect desk.books.total(:cash) == 1045.00 and desk.books.total(:card) == 0
  expect desk.drafts.is_empty()
}

test "a switch that was worked out before the desk changed is refused" {
  var desk = Desk()
  desk.close(desk.open(leaving_at(9000)), :stands)
  stale = desk.switching(1, noon("2027-01-07"))
  desk.close(desk.open(leaving_at(8000)), :stands)
  expect desk.refusal(:switch(stale)) == :out_of_sequence(2)
  desk.apply(:keep(desk.correction(1, :set_customer("Brown"))), today)
  expect desk.refusal(:switch(stale)) == :correction_open
}

test "nothing else passes for a switch, and a switch closes no open correction" {
  var desk = Desk()
  desk.close(desk.open(leaving_at(9000)), :stands)
  (original, now) = (copy desk.ledger.tickets[0], noon("2027-01-07"))
  other = each(
    Ticket(2, original.visit, :card, now),
    original.corrected(2, original.visit, :card, "Paid by card", now),
    Ticket(1, leaving_at(8000), :cash, now).switched(2, now),
    Ticket(1, original.visit, :card, now).switched(2, now),
  )
  expect desk.refusal(:switch(other)) == :not_a_switch

  desk.apply(:keep(Draft { id: 2, visit: original.visit, corrects: 1, chosen_way: :card }), today)
  expect desk.refusal(:close(Closing { draft: 2, ticket: original.switched(2, now) }))
    == :not_as_open
}

test "a ticket that was paid on an earlier day isn't switched, even if it was corrected today" {
  var desk = Desk()
  desk.close(desk.open(leaving_at(9000)), :stands)
  corrections = each(0..=2)
  for number in 1..=corrections { desk.correct(number, :set_reading(0, 9000 + number * 100)) }
  expect desk.switch(corrections + 1, "2027-01-09") fails :paid_earlier(today, date("2027-01-09"))

  late = desk.ledger.tickets[corrections].switched(corrections + 2, noon("2027-01-09"))
  expect desk.refusal(:switch(late)) is some(:paid_earlier(_, _))
}

test "an earlier day's load is switched, and back, if a correction collected all of it today" {
  var desk = Desk()
  desk.close(desk.open(leaving_at(9000)), :stands)
  draft = Draft { id: 2, visit: leaving_at(9000), corrects: 1, chosen_way: :card }
  desk.apply(:keep(draft), today)
  desk.apply(:close(desk.correcting(draft, "Paid again", station, noon("2027-01-09"))), today)
  desk.switch(2, "2027-01-09")
  desk.switch(3, "2027-01-09")
  expect desk.books.entries[1..].all(entry => entry.source.day == date("2027-01-09"))
}

test "nothing was paid for a free load, so its day stops no switch" {
  var desk = Desk()
  desk.close(desk.open(visit_of("AB12", 9000, [tipped("Scrap metal", 8000)])), :stands)
  is_surcharged = each(false, true)
  if is_surcharged { desk.correct(1, :set_contaminated(0, true)) }
  desk.switch(desk.ledger.tickets.size, "2027-01-09")
  expect desk.books.total(:card) == if is_surcharged { 60.00 } else { 0 }
}
