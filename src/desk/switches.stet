// Switching a closed ticket between cash and card.
part of desk

// The first day whose takings have any of what was paid for this ticket. A correction that keeps
// the way of paying moves only the difference, so the rest was paid with its original.
fn Desk.paid_day(self, number: TicketNumber) -> Date {
  require number <= @ledger.tickets.size
  claim result <= @ticket_days[number - 1]
  claim if @ledger.tickets[number - 1].correction is none { result == @ticket_days[number - 1] }

  way = @ledger.get(number)?.way
  var first = number
  while @ledger.get(@ledger.get(first)?.replaces()) is some(original) {
    invariant first == number or @ledger.tickets[number - 1].correction is not none

    if original.way != way or original.total() == 0 { break }
    first = original.number
  }

  @ticket_days[first - 1]
}

// Returns why this ticket can't be switched between cash and card today, or none if it can.
pub fn Desk.switch_refusal(self, number: TicketNumber, today: Date) -> Refusal? {
  closed = @ledger.get(number) else return :no_such_ticket(number)
  if @ledger.replaced_by.get(number) is some(later) { return :void_so_not_switched(later) }
  if closed.way.switched() is none { return :not_cash_or_card(closed.way.title()) }
  if @open_correction_of(number) is not none { return :correction_open }

  // The total has to move on the day that it was paid, and no correction may change an earlier day.
  (paid, reached) = (@paid_day(number), @money_day(:ticket(number), today))
  if paid < reached and closed.total() != 0 { return :paid_earlier(paid, reached) }
  none
}

// Returns the replacement that switches this ticket now, or fails with the reason that it can't.
pub fn Desk.switching(self, number: TicketNumber, now: LocalTime) -> Ticket {
  claim if succeeds {
    result.replaces() == number and result.closed_at() == now and @refusal(:switch(result)) is none
  }

  // A cash or card ticket that stands, and has no correction open, is switched on the day it's
  // paid.
  claim if @ledger.get(number) is some(was)
      and was.way is :cash | :card
      and not @ledger.is_void(was)
      and @drafts.all((_, draft) => draft.corrects != number)
      and @paid_day(number) == @money_day(:ticket(number), now.date) {
    succeeds
  }

  original = @ledger.get(number) else fail Refusal.no_such_ticket(number)
  if @switch_refusal(number, now.date) is some(reason) { fail reason }
  original.switched(@ledger.next_number(), now)
}

// A switch opens and closes nothing, and neither of its tickets is left with a correction open.
spec fn leaves_no_correction_open(was: Desk, now: Desk, replacement: Ticket) -> Bool {
  now.drafts == was.drafts and every _, draft in now.drafts {
    draft.corrects != replacement.replaces() and draft.corrects != replacement.number
  }
}

spec fn cents_added(was: Desk, now: Desk, way: Way) -> Int {
  books.cents_in(now.books.entries, way) - books.cents_in(was.books.entries, way)
}

// It moves the total to its new way. Cash and card come to the same, and so does each other way.
spec fn moves_total_to_new_way(was: Desk, now: Desk, replacement: Ticket) -> Bool {
  cents_added(was, now, replacement.way) == pricing.cents_owed(replacement.charges)
    and cents_added(was, now, :cash) + cents_added(was, now, :card) == 0
    and every way: Way { way is :cash | :card or cents_added(was, now, way) == 0 }
}

// Any money that it moves counts on the same day as its original's.
spec fn counts_with_original(now: Desk, replacement: Ticket) -> Bool {
  original = replacement.replaces() else return true
  pricing.cents_owed(replacement.charges) == 0
    or now.ticket_days.last() == now.ticket_days[original - 1]
}
