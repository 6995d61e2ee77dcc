// What tickets and receipts enter in the books, and the day on which that counts.
part of desk

// What closing this open ticket would move.
pub fn Desk.settlement(self, draft: Draft) -> List<Move> {
  total = pricing.total(pricing.charges_for(draft.visit.load))
  books.settlement(draft.way(), total, @ledger.original(draft.corrects))
}

fn moves_for(book: Ledger, closed: Ticket) -> List<Move> {
  books.settlement(closed.way, closed.total(), book.original(closed.replaces()))
}

// What has to change hands. A switch moves money only in the books.
pub fn moves_to_settle(book: Ledger, closed: Ticket) -> List<Move> {
  if closed.is_switch() { [] } else { moves_for(book, closed) }
}

// The day that a ticket's money counts on, if it's closed today. With the clock set back, a
// correction doesn't go back into a day that the books have left.
pub fn Desk.ticket_day(self, corrects: TicketNumber?, today: Date) -> Date {
  require if corrects is some(original) { original <= @ledger.tickets.size }
  claim if corrects is none { result == today } else { is_no_earlier(self, result, today) }

  // Nor does it come before the money that it takes back.
  claim if corrects is some(original) { result >= @ticket_days[original - 1] }

  number = corrects else return today
  max(@books.working_day(today), @ticket_days[number - 1])
}

// The same for a receipt, which may be a reversal's.
pub fn Desk.receipt_day(self, reverses: ReceiptNumber?, today: Date) -> Date {
  claim if reverses is none { result == today } else { is_no_earlier(self, result, today) }
  claim if reverses is some(original) and @receipts.all.get(original - 1) is some(paid) {
    result >= paid.at.date
  }

  if reverses is none { today } else { @receipts.money_day(reverses, @books.working_day(today)) }
}

spec fn is_no_earlier(desk: Desk, day: Date, today: Date) -> Bool {
  day >= today
    and if desk.books.entries.last() is some(entry) { day >= entry.source.day } else { true }
}

fn Desk.add_ticket(edit self, closed: Ticket) {
  proved require @ledger.refusal(closed) is none
  proved require if closed.replaces() is some(original) { @open_correction_of(original) is none }

  source = Source {
    kind: if closed.correction is none { :ticket } else { :correction },
    number: closed.number,
    day: @ticket_day(closed.replaces(), closed.closed_at().date),
  }

  @books.enter(source, moves_for(@ledger, closed))
  @ticket_days.push(source.day)
  @ledger.add(closed)
}

fn Desk.add_receipt(edit self, receipt: Receipt) {
  proved require @receipts.refusal(receipt) is none

  source = Source {
    kind: if receipt.reversal is none { :payment } else { :reversal },
    number: receipt.number,
    day: @receipt_day(receipt.reverses(), receipt.at.date),
  }

  @books.enter(source, receipt.moves())
  @receipts.add(receipt)
}

// The ticket that a change adds to the ledger, if it adds one.
spec fn ticket_in(change: Change) -> Ticket? {
  match change {
    :close(closing) => closing.ticket
    :switch(replacement) => replacement
    :keep(_) | :discard(_) | :store(_) | :receive(_) => none
  }
}

// A ticket that's closed reaches the ledger once, and the day that it counts on is kept with it.
spec fn adds_own_ticket(was: Desk, now: Desk, change: Change) -> Bool {
  if ticket_in(change) is some(closed) {
    day = was.ticket_day(closed.replaces(), closed.closed_at().date)
    now.ledger.tickets == was.ledger.tickets + [closed]
      and now.ticket_days == was.ticket_days + [day]
  } else {
    now.ledger.tickets == was.ledger.tickets and now.ticket_days == was.ticket_days
  }
}

// A receipt is added once, and none is ever changed or removed.
spec fn adds_own_receipt(was: Desk, now: Desk, change: Change) -> Bool {
  if change is :receive(receipt) {
    now.receipts.all == was.receipts.all + [receipt]
      and now.balance(receipt.account) == receipt.balance
  } else {
    now.receipts.all == was.receipts.all
  }
}

// Money goes into one day's takings and one month's statements, and no others change. That day is
// never earlier than the one on which the change is made.
spec fn adds_money_on_one_day(was: Desk, now: Desk, change: Change) -> Bool {
  day = if ticket_in(change) is some(closed) {
    was.ticket_day(closed.replaces(), closed.closed_at().date)
  } else if change is :receive(receipt) {
    was.receipt_day(receipt.reverses(), receipt.at.date)
  } else {
    return now.books.entries == was.books.entries
  }

  books.adds_only_on(was.books.entries, now.books.entries, day)
}
