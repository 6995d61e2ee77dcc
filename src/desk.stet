// All that the desk remembers: its open tickets, the stored empty weights, the ledger and the
// books.
//
// It changes only by `apply`, so that a change can be checked and saved before it's made.
part desk/open_tickets, desk/defaults, desk/stored_weights, desk/closing
part desk/accounts

import time { Date }
import zone { LocalTime }
import ./account { Account, Code, ListedCode }
import ./books { Books, Move, Source }
import ./empty_weight { Comparison, EmptyWeight, is_weighed_on }
import ./ledger { Ledger }
import ./pricing
import ./receipts { Paid, Receipt, ReceiptNumber, Receipts, Reversal }
import ./refusal { Refusal }
import ./site { Site }
import ./ticket { Correction, Ticket, TicketNumber }
import ./timeline { Timeline }
import ./units { Line, Money, Name }
import ./vehicle { Vehicle }
import ./visit { Visit }
import ./way { Method, Way }

pub type Change =
  | keep(Draft)  // Opens a ticket, or replaces the open one that has this id.
  | discard(DraftId)
  | close(Closing)
  | switch(Ticket)  // A correction that's closed without ever being open.
  | store(EmptyWeight)
  | receive(Receipt)

pub type Desk {
  pub readonly drafts: Map<DraftId, Draft> = Map(),
  pub readonly next_id: DraftId = 1,
  pub readonly empty_weights: Map<Text, EmptyWeight> = Map(),
  pub readonly ledger: Ledger = Ledger(),
  pub readonly receipts: Receipts = Receipts(),
  pub readonly books: Books = Books(),
  // The day that each ticket's money counts on, in the ledger's order.
  ticket_days: List<Date> = [],
  // The latest name of each account that has been used.
  account_names: Map<Code, Name> = Map(),
  timeline: Timeline = Timeline(),
}
  // A new ticket's id is never that of an open one.
  claim every id, draft in @drafts { id == draft.id and id < @next_id }

  // A vehicle number leads to one open visit at most, and a ticket to one open correction.
  claim every a, one in @drafts {
    every b, other in @drafts {
      if a != b and one.corrects == other.corrects {
        one.corrects is none and one.visit.vehicle != other.visit.vehicle
      }
    }
  }

  // The ticket that's being corrected still stands, so the correction can replace it.
  claim every _, draft in @drafts {
    if draft.corrects is some(original) {
      original <= @ledger.tickets.size and not @ledger.replaced_by.has(original)
    }
  }

  // Looking up a vehicle never gives another's empty weight.
  claim every truck, stored in @empty_weights { stored.vehicle == truck }

  // The books have each ticket that isn't void and each payment that isn't reversed, once, and
  // nothing else.
  claim every way: Way {
    books.cents_in(@books.entries, way)
      == ledger.cents_standing(@ledger, way) + receipts.cents_standing(@receipts, way)
  }

  claim @ticket_days.size == @ledger.tickets.size

  // A correction never counts before its original.
  claim every at, closed in @ledger.tickets {
    if closed.replaces() is some(original) { @ticket_days[original - 1] <= @ticket_days[at] }
  }

  claim every method { ledger.keeps_tickets(old @ledger, @ledger) }

pub fn Desk.new() -> Desk { Desk {} }

pub fn Desk.refusal(self, change: Change) -> Refusal? {
  // The ticket that's closed is the one that was open.
  claim if result is none and change is :close(closing) {
    @drafts.get(closing.draft) is some(draft)
      and closing.ticket.visit == draft.visit
      and closing.ticket.replaces() == draft.corrects
      and (draft.chosen_way is none or closing.ticket.way == draft.chosen_way)
  }

  // A ticket changes only its own truck's weight. A correction stores none, and a stored weight
  // can't renew itself.
  claim if result is none and change is :close(closing) and closing.empty_weight is some(stored) {
    stored.vehicle == closing.ticket.visit.vehicle
      and closing.ticket.correction is none
      and closing.ticket.visit.stored is none
  }

  // A switch changes no weight, charge or time, and turns only cash to card or card to cash.
  claim if result is none and change is :switch(replacement) {
    @ledger.original(replacement.replaces()) is some(was)
      and replacement.visit == was.visit
      and replacement.charges == was.charges
      and replacement.left == was.left
      and (was.way, replacement.way) is (:cash, :card) | (:card, :cash)
  }

  // No other ticket is marked as a switch, which would hide what it has to collect or refund.
  claim if result is none and ticket_in(change) is some(closed) {
    closed.is_switch() == (change is :switch(_))
  }

  // A truck that has no open ticket can be given one, and an open ticket can be changed.
  claim if change is :keep(draft) and draft.id == @next_id and draft.corrects is none {
    (result is none) == (@open_ticket_for(draft.visit.vehicle) is none)
  }

  claim if change is :keep(draft) and @drafts.get(draft.id) is some(open) {
    if open.corrects == draft.corrects and open.visit.vehicle == draft.visit.vehicle {
      result is none
    }
  }

  match change {
    :keep(draft) => @keep_refusal(draft)
    :discard(id) => if @drafts.has(id) { none } else { :not_open }
    :close(closing) => {
      draft = @drafts.get(closing.draft) else return :not_open
      if not closing.matches(draft) { return :not_as_open }
      @ledger.refusal(closing.ticket)
    }
    :switch(replacement) => {
      number = replacement.replaces() else return :not_a_switch
      if @switch_refusal(number, replacement.closed_at().date) is some(reason) { return reason }
      if not replacement.is_switch_of(@ledger.tickets[number - 1]) { return :not_a_switch }
      @ledger.refusal(replacement)
    }
    :store(_) => none
    :receive(receipt) => {
      if @receipts.refusal(receipt) is some(reason) { return reason }
      if receipt.balance == @balance(receipt.account) - receipt.collected() {
        none
      } else {
        :wrong_balance
      }
    }
  }
}

// The first day whose takings have any of what was paid for this ticket. A correction that keeps
// the way of paying moves only the difference, so the rest was paid with its original.
fn Desk.paid_day(self, number: TicketNumber) -> Date {
  require number <= @ledger.tickets.size
  claim result <= @ticket_days[number - 1]
  claim if @ledger.tickets[number - 1].correction is none { result == @ticket_days[number - 1] }

  var first = number
  while @ledger.original(@ledger.tickets[first - 1].replaces()) is some(original) {
    invariant first == number or @ledger.tickets[number - 1].correction is not none

    if original.way != @ledger.tickets[number - 1].way or original.total() == 0 { break }
    first = original.number
  }

  @ticket_days[first - 1]
}

// Returns why this ticket can't be switched between cash and card today, or none if it can.
pub fn Desk.switch_refusal(self, number: TicketNumber, today: Date) -> Refusal? {
  closed = @ledger.get(number) else return :no_such_ticket(number)
  if @ledger.replaced_by.get(number) is some(later) { return :void_so_not_switched(later) }
  if closed.way.switched() is none { return :not_cash_or_card(closed.way.title()) }
  if @open_correction_of(number) is not none { return :correction_open }

  // The total has to move on the day that it was paid, and no correction may change an earlier day.
  (paid, reached) = (@paid_day(number), @ticket_day(number, today))
  if paid < reached and closed.total() != 0 { return :paid_earlier(paid, reached) }
  none
}

// The ticket that a change adds to the ledger, if it adds one.
spec fn ticket_in(change: Change) -> Ticket? {
  match change {
    :close(closing) => closing.ticket
    :switch(replacement) => replacement
    :keep(_) | :discard(_) | :store(_) | :receive(_) => none
  }
}

// The day that a ticket's money counts on, if it's closed today. With the clock set back, a
// correction doesn't go back into a day that the books have left.
pub fn Desk.ticket_day(self, corrects: TicketNumber?, today: Date) -> Date {
  require if corrects is some(original) { original <= @ledger.tickets.size }
  claim if corrects is none { result == today } else { is_no_earlier(self, result, today) }

  // Nor does it come before the money that it takes back.
  claim if corrects is some(original) { result >= @ticket_days[original - 1] }

  number = corrects else return today
  max(@books.working_day(today), @ticket_days[number - 1])
}

// The same for a receipt, which may be a reversal's.
pub fn Desk.receipt_day(self, reverses: ReceiptNumber?, today: Date) -> Date {
  claim if reverses is none { result == today } else { is_no_earlier(self, result, today) }
  claim if reverses is some(original) and @receipts.all.get(original - 1) is some(paid) {
    result >= paid.at.date
  }

  if reverses is none { today } else { @receipts.money_day(reverses, @books.working_day(today)) }
}

spec fn is_no_earlier(desk: Desk, day: Date, today: Date) -> Bool {
  day >= today
    and if desk.books.entries.last() is some(entry) { day >= entry.source.day } else { true }
}

spec fn cents_added(was: Desk, now: Desk, way: Way) -> Int {
  books.cents_in(now.books.entries, way) - books.cents_in(was.books.entries, way)
}

fn moves_for(book: Ledger, closed: Ticket) -> List<Move> {
  books.settlement(closed.way, closed.total(), book.original(closed.replaces()))
}

// What has to change hands. A switch moves money only in the books.
pub fn moves_to_settle(book: Ledger, closed: Ticket) -> List<Move> {
  if closed.is_switch() { [] } else { moves_for(book, closed) }
}

// Makes a change that was saved on this day.
pub fn Desk.apply(edit self, change: Change, today: Date) {
  require @refusal(change) is none

  claim changes_own_draft(self, change)
  claim leaves_other_drafts(old self, self, change)
  claim keeps_what_drafts_correct(old self, self)

  // A ticket that's closed reaches the ledger, once.
  claim if ticket_in(change) is some(closed) {
    @ledger.tickets == old @ledger.tickets + [closed]
  } else {
    @ledger.tickets == old @ledger.tickets
  }

  // A receipt is added once, and none is ever changed or removed.
  claim if change is :receive(receipt) {
    @receipts.all == old @receipts.all + [receipt] and @balance(receipt.account) == receipt.balance
  } else {
    @receipts.all == old @receipts.all
  }

  // Money goes into one day's takings and one month's statements, and no others change. That day is
  // never earlier than the one on which the change is made.
  claim match change {
    :close(closing) => books.adds_only_on(
      old @books.entries,
      @books.entries,
      (old self).ticket_day(closing.ticket.replaces(), closing.ticket.closed_at().date),
    )
    :switch(replacement) => books.adds_only_on(
      old @books.entries,
      @books.entries,
      (old self).ticket_day(replacement.replaces(), replacement.closed_at().date),
    )
    :receive(receipt) => books.adds_only_on(
      old @books.entries,
      @books.entries,
      (old self).receipt_day(receipt.reverses(), receipt.at.date),
    )
    :keep(_) | :discard(_) | :store(_) => @books.entries == old @books.entries
  }

  claim if ticket_in(change) is some(closed) {
    @ticket_days
      == old @ticket_days + [(old self).ticket_day(closed.replaces(), closed.closed_at().date)]
  } else {
    @ticket_days == old @ticket_days
  }

  // A switch opens and closes nothing, and neither of its tickets is left with a correction open.
  claim if change is :switch(replacement) {
    @drafts == old @drafts and every _, draft in @drafts {
      draft.corrects != replacement.replaces() and draft.corrects != replacement.number
    }
  }

  // It moves the total to its new way. Cash and card come to the same, and so does each other way.
  claim if change is :switch(replacement) {
    cents_added(old self, self, replacement.way) == replacement.total().units
      and cents_added(old self, self, :cash) + cents_added(old self, self, :card) == 0
      and every way: Way {
        way is :cash | :card or cents_added(old self, self, way) == 0
      }
  }

  // Any money that it moves counts on the same day as its original's.
  claim if change is :switch(replacement) and replacement.replaces() is some(original) {
    replacement.total() == 0 or @ticket_days.last() == @ticket_days[original - 1]
  }

  claim changes_own_weight(old self, self, change)
  claim tracks_outlived_weights(old self, self, change, today)
  claim if change is :close(closing) and closing.ticket.replaces() is some(corrected) {
    spares_other_weights(old self, self, corrected)
  }

  // No later load is priced from a reading that has been found to be wrong.
  claim every _, stored in @empty_weights {
    stored.is_doubtful or not takes_back(old @ledger, change, stored)
  }

  @timeline.add(today, weighed_in(change))
  match change {
    :keep(draft) => {
      @drafts[draft.id] = draft
      if draft.id == @next_id { @next_id += 1 }
    }
    :discard(discarded) => @drafts.retain((id, _) => id != discarded)
    :close(closing) => {
      @drafts.retain((id, _) => id != closing.draft)
      @doubt_weight_taken_back(closing.ticket)
      @add_ticket(closing.ticket)
      if closing.ticket.way is :account(code) and closing.account_name is some(name) {
        @account_names[code] = name
      }

      if closing.empty_weight is some(stored) { @empty_weights[stored.vehicle] = stored }
    }
    :switch(replacement) => @add_ticket(replacement)
    :store(stored) => @empty_weights[stored.vehicle] = stored
    :receive(receipt) => {
      source = Source {
        kind: if receipt.reversal is none { :payment } else { :reversal },
        number: receipt.number,
        day: @receipt_day(receipt.reverses(), receipt.at.date),
      }

      @books.enter(source, receipt.moves())
      @receipts.add(receipt)
      @account_names[receipt.account] = receipt.name
    }
  }
}

fn Desk.add_ticket(edit self, closed: Ticket) {
  proved require @ledger.refusal(closed) is none
  proved require if closed.replaces() is some(original) { @open_correction_of(original) is none }

  source = Source {
    kind: if closed.correction is none { :ticket } else { :correction },
    number: closed.number,
    day: @ticket_day(closed.replaces(), closed.closed_at().date),
  }

  @books.enter(source, moves_for(@ledger, closed))
  @ticket_days.push(source.day)
  @ledger.add(closed)
}

// What closing this open ticket would move.
pub fn Desk.settlement(self, draft: Draft) -> List<Move> {
  total = pricing.total(pricing.charges_for(draft.visit.load))
  books.settlement(draft.way(), total, @ledger.original(draft.corrects))
}

// Returns the replacement that switches this ticket now, or fails with the reason that it can't.
pub fn Desk.switching(self, number: TicketNumber, now: LocalTime) -> Ticket {
  claim if succeeds {
    result.replaces() == number and result.closed_at() == now and @refusal(:switch(result)) is none
  }

  // A cash or card ticket that stands, and has no correction open, is switched on the day it's
  // paid.
  claim if @ledger.get(number) is some(was)
      and was.way is :cash | :card
      and not @ledger.is_void(was)
      and @drafts.all((_, draft) => draft.corrects != number)
      and @paid_day(number) == @ticket_day(number, now.date) {
    succeeds
  }

  if @switch_refusal(number, now.date) is some(reason) { fail reason }
  @ledger.tickets[number - 1].switched(@ledger.next_number(), now)
}
