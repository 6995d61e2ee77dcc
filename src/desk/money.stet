// What tickets and receipts enter in the books, and the day on which that counts.
part of desk

// What closing this open ticket would move.
pub fn Desk.moves_if_closed(self, draft: Draft) -> List<Move> {
  books.moves_for_closing(draft.way(), draft.quote().total, @ledger.get(draft.corrects))
}

// What this ticket moves in the books.
fn Desk.moves_in_books(self, closed: Ticket) -> List<Move> {
  books.moves_for_closing(closed.way, closed.total(), @ledger.get(closed.replaces()))
}

// What has to change hands for it. A switch moves money only in the books.
pub fn Desk.moves_changing_hands(self, closed: Ticket) -> List<Move> {
  if closed.is_switch() { [] } else { @moves_in_books(closed) }
}

// What's being entered in the books, with the number of any earlier one that it takes back.
pub type Posting = ticket(corrects: TicketNumber?) | receipt(reverses: ReceiptNumber?)

// The day that money counts on, if it's entered today. With the clock set back, a correction or a
// reversal doesn't go back into a day that the books have left.
pub fn Desk.money_day(self, posting: Posting, today: Date) -> Date {
  require if posting is :ticket(some(original)) { original <= @ledger.tickets.size }
  require if posting is :receipt(some(original)) { original <= @receipts.all.size }

  claim if posting is :ticket(none) | :receipt(none) {
    result == today
  } else {
    result >= today and result >= (@books.entries.last()?.source.day else today)
  }

  // Nor does it come before the money that it takes back.
  claim if posting is :ticket(some(original)) { result >= @ticket_days[original - 1] }
  claim if posting is :receipt(some(original)) { result >= @receipts.all[original - 1].at.date }

  // It's no later than those rules make it.
  claim result == today
    or result == @books.entries.last()?.source.day
    or (posting is :ticket(some(corrected)) and result == @ticket_days[corrected - 1])
    or (posting is :receipt(some(reversed)) and result == @receipts.all[reversed - 1].at.date)

  original_day = match posting {
    :ticket(none) | :receipt(none) => return today
    :ticket(some(original)) => @ticket_days[original - 1]
    :receipt(some(original)) => @receipts.all[original - 1].at.date
  }

  // This goes by the last entry and not by the latest day of all, since one ticket under a clock
  // that ran fast would then hold it there.
  reached = @books.entries.last()?.source.day else today
  max(today, max(reached, original_day))
}

fn Desk.add_ticket(edit self, closed: Ticket) {
  proved require @ledger.refusal(closed) is none
  proved require if closed.replaces() is some(original) { @open_correction_of(original) is none }

  source = Source {
    kind: if closed.correction is none { :ticket } else { :correction },
    number: closed.number,
    day: @money_day(:ticket(closed.replaces()), closed.closed_at().date),
  }

  @books.enter(source, @moves_in_books(closed))
  @ticket_days.push(source.day)
  @ledger.add(closed)
}

fn Desk.add_receipt(edit self, receipt: Receipt) {
  proved require @receipts.refusal(receipt) is none

  source = Source {
    kind: if receipt.reversal is none { :payment } else { :reversal },
    number: receipt.number,
    day: @money_day(:receipt(receipt.reverses()), receipt.at.date),
  }

  @books.enter(source, receipt.moves())
  @receipts.add(receipt)
}

// The ticket that a change adds to the ledger, if it adds one.
spec fn ticket_in(change: Change) -> Ticket? {
  match change {
    :close(closing) => closing.ticket
    :switch(replacement) => replacement
    :keep(_) | :discard(_) | :store(_) | :receive(_) => none
  }
}

// A ticket that's closed reaches the ledger once, and the day that it counts on is kept with it.
spec fn adds_own_ticket(was: Desk, now: Desk, change: Change) -> Bool {
  if ticket_in(change) is some(closed) {
    day = was.money_day(:ticket(closed.replaces()), closed.closed_at().date)
    now.ledger.tickets == was.ledger.tickets + [closed]
      and now.ticket_days == was.ticket_days + [day]
  } else {
    now.ledger.tickets == was.ledger.tickets and now.ticket_days == was.ticket_days
  }
}

// A receipt is added once, and none is ever changed or removed.
spec fn adds_own_receipt(was: Desk, now: Desk, change: Change) -> Bool {
  if change is :receive(receipt) {
    now.receipts.all == was.receipts.all + [receipt]
      and now.balance(receipt.account) == receipt.balance
  } else {
    now.receipts.all == was.receipts.all
  }
}

// Money goes into one day's takings and one month's statements, and no others change. That day is
// never earlier than the one on which the change is made.
spec fn adds_money_on_one_day(was: Desk, now: Desk, change: Change) -> Bool {
  day = if ticket_in(change) is some(closed) {
    was.money_day(:ticket(closed.replaces()), closed.closed_at().date)
  } else if change is :receive(receipt) {
    was.money_day(:receipt(receipt.reverses()), receipt.at.date)
  } else {
    return now.books.entries == was.books.entries
  }

  books.adds_only_on(was.books.entries, now.books.entries, day)
}
