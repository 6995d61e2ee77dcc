import ./samples { date, dropped_trailer, noon, tipped, visit_of }
import ./weighings { Leg }

fn close(edit book: Ledger, day: Str, legs: List<Leg>) {
  book.add(Ticket(book.next_number(), visit_of("AB12", 20_000, legs), :cash, noon(day)))
}

fn on(book: Ledger, day: Str) -> List<Text> {
  intakes_on(book, date(day)).map(intake => "{intake.bay}, {intake.material}: {intake.kg}")
}

test "each load counts in its bay, on its day, without its trailer" {
  var book = Ledger()
  close(edit book, "2027-01-07", [
    tipped("Timber", 18_000),
    tipped("Concrete", 9000, trailer: 3000),
  ])
  close(edit book, "2027-01-08", [tipped("Timber", 11_000)])
  close(edit book, "2027-01-07", [tipped("Timber", 19_950), dropped_trailer(15_000)])
  expect on(book, "2027-01-07") == ["Bay 2, Timber: 2050", "Bay 3, Concrete: 6000"]
  expect on(book, "2027-01-06").is_empty() and ticket_count(book, date("2027-01-07")) == 2
}

test "a correction takes the original's place, on the original's day" {
  var book = Ledger()
  close(edit book, "2027-01-07", [tipped("Timber", 18_000)])
  fixed = visit_of("AB12", 20_000, [tipped("Concrete", 17_000)])
  book.add(book.tickets[0].corrected(2, fixed, :cash, "A slip", noon("2027-01-09")))
  expect on(book, "2027-01-07") == ["Bay 3, Concrete: 3000"] and on(book, "2027-01-09").is_empty()
  expect ticket_count(book, date("2027-01-07")) == 1
}
