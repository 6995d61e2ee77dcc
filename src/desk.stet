// All that the desk remembers: its open tickets, the stored empty weights, the ledger and the
// books.
//
// It changes only by `apply`, so that a change can be checked and saved before it's made.
part desk/open_tickets, desk/defaults, desk/stored_weights, desk/closing
part desk/switches, desk/accounts, desk/money

import time { Date }
import zone { LocalTime }
import ./account { Account, Code, ListedCode }
import ./books { Books, Move, Source }
import ./empty_weight { Comparison, EmptyWeight, is_weighed_on }
import ./identifier { Vehicle }
import ./ledger { Ledger }
import ./pricing { Charge }
import ./receipts { Paid, Receipt, ReceiptNumber, Receipts, Reversal }
import ./refusal { Refusal }
import ./serial
import ./site { Site }
import ./ticket { Correction, Ticket, TicketNumber }
import ./timeline { Timeline }
import ./units { Line, Money, Name }
import ./visit { Visit }
import ./way { Method, Way }

pub type Change =
  | keep(Draft)  // Opens a ticket, or replaces the open one that has this id.
  | discard(DraftId)
  | close(Closing)
  | switch(Ticket)  // A correction that's closed without ever being open.
  | store(EmptyWeight)
  | receive(Receipt)

pub type Desk {
  pub readonly drafts: Map<DraftId, Draft> = Map(),
  pub readonly next_id: DraftId = 1,
  pub readonly empty_weights: Map<Text, EmptyWeight> = Map(),
  pub readonly ledger: Ledger = Ledger(),
  pub readonly receipts: Receipts = Receipts(),
  pub readonly books: Books = Books(),
  // The day that each ticket's money counts on, in the ledger's order.
  ticket_days: List<Date> = [],
  // The latest name of each account that has been used.
  account_names: Map<Code, Name> = Map(),
  timeline: Timeline = Timeline(),
}
  // A new ticket's id is never that of an open one.
  claim every id, draft in @drafts { id == draft.id and id < @next_id }

  // A vehicle number leads to one open visit at most, and a ticket to one open correction.
  claim every a, one in @drafts {
    every b, other in @drafts {
      if a != b and one.corrects == other.corrects {
        one.corrects is none and one.visit.vehicle != other.visit.vehicle
      }
    }
  }

  // The ticket that's being corrected still stands, so the correction can replace it.
  claim every _, draft in @drafts {
    if draft.corrects is some(original) {
      original <= @ledger.tickets.size and not @ledger.replaced_by.has(original)
    }
  }

  // Looking up a vehicle never gives another's empty weight.
  claim every truck, stored in @empty_weights { stored.vehicle == truck }

  // The books have each ticket that isn't void and each payment that isn't reversed, once, and
  // nothing else.
  claim every way: Way {
    books.cents_in(@books.entries, way)
      == ledger.cents_standing(@ledger, way) + receipts.cents_standing(@receipts, way)
  }

  claim @ticket_days.size == @ledger.tickets.size

  // A correction never counts before its original.
  claim every at, closed in @ledger.tickets {
    if closed.replaces() is some(original) { @ticket_days[original - 1] <= @ticket_days[at] }
  }

  claim every method { ledger.keeps_tickets(old @ledger, @ledger) }

pub fn Desk.new() -> Desk { Desk {} }

pub fn Desk.refusal(self, change: Change) -> Refusal? {
  // The ticket that's closed is the one that was open.
  claim if result is none and change is :close(closing) {
    @drafts.get(closing.draft) is some(draft)
      and closing.ticket.visit == draft.visit
      and closing.ticket.replaces() == draft.corrects
      and (draft.chosen_way is none or closing.ticket.way == draft.chosen_way)
  }

  // A ticket changes only its own truck's weight. A correction stores none, and a stored weight
  // can't renew itself.
  claim if result is none and change is :close(closing) and closing.empty_weight is some(stored) {
    stored.vehicle == closing.ticket.visit.vehicle
      and closing.ticket.correction is none
      and closing.ticket.visit.stored is none
  }

  // A switch changes no weight, charge or time, and turns only cash to card or card to cash.
  claim if result is none and change is :switch(replacement) {
    @ledger.get(replacement.replaces()) is some(was)
      and replacement.visit == was.visit
      and replacement.charges == was.charges
      and replacement.left == was.left
      and (was.way, replacement.way) is (:cash, :card) | (:card, :cash)
  }

  // No other ticket is marked as a switch, which would hide what it has to collect or refund.
  claim if result is none and ticket_in(change) is some(closed) {
    closed.is_switch() == (change is :switch(_))
  }

  // A truck that has no open ticket can be given one, and an open ticket can be changed.
  claim if change is :keep(draft) and draft.id == @next_id and draft.corrects is none {
    (result is none) == (@open_ticket_for(draft.visit.vehicle) is none)
  }

  claim if change is :keep(draft) and @drafts.get(draft.id) is some(open) {
    if open.corrects == draft.corrects and open.visit.vehicle == draft.visit.vehicle {
      result is none
    }
  }

  match change {
    :keep(draft) => @keep_refusal(draft)
    :discard(id) => if @drafts.has(id) { none } else { :not_open }
    :close(closing) => {
      draft = @drafts.get(closing.draft) else return :not_open
      if not closing.matches(draft) { return :not_as_open }
      @ledger.refusal(closing.ticket)
    }
    :switch(replacement) => {
      number = replacement.replaces() else return :not_a_switch
      original = @ledger.get(number) else return :no_such_ticket(number)
      if @switch_refusal(number, replacement.closed_at().date) is some(reason) { return reason }
      if not replacement.is_switch_of(original) { return :not_a_switch }
      @ledger.refusal(replacement)
    }
    :store(_) => none
    :receive(receipt) => {
      if @receipts.refusal(receipt) is some(reason) { return reason }
      if receipt.balance == @balance(receipt.account) - receipt.collected() {
        none
      } else {
        :wrong_balance
      }
    }
  }
}

// Makes a change that was saved on this day.
pub fn Desk.apply(edit self, change: Change, today: Date) {
  require @refusal(change) is none

  // Each of these rules is spelled out in the part that has its subject. For the open tickets:
  claim changes_own_draft(self, change)
  claim leaves_other_drafts(old self, self, change)
  claim keeps_what_drafts_correct(old self, self)

  // For the money:
  claim adds_own_ticket(old self, self, change)
  claim adds_own_receipt(old self, self, change)
  claim adds_money_on_one_day(old self, self, change)

  // For switches:
  claim if change is :switch(replacement) { leaves_no_correction_open(old self, self, replacement) }
  claim if change is :switch(replacement) { moves_total_to_new_way(old self, self, replacement) }
  claim if change is :switch(replacement) { counts_with_original(self, replacement) }

  // For the stored weights:
  claim changes_own_weight(old self, self, change)
  claim tracks_outlived_weights(old self, self, change, today)
  claim if change is :close(closing) and closing.ticket.replaces() is some(corrected) {
    spares_other_weights(old self, self, corrected)
  }

  @timeline.add(today, truck_weighed_empty(change))
  match change {
    :keep(draft) => {
      @drafts[draft.id] = draft
      if draft.id == @next_id { @next_id += 1 }
    }
    :discard(discarded) => @drafts.retain((id, _) => id != discarded)
    :close(closing) => {
      @drafts.retain((id, _) => id != closing.draft)
      @doubt_weight_taken_back(closing.ticket)
      @add_ticket(closing.ticket)
      if closing.ticket.way is :account(code) and closing.account_name is some(name) {
        @account_names[code] = name
      }

      if closing.empty_weight is some(stored) { @empty_weights[stored.vehicle] = stored }
    }
    :switch(replacement) => @add_ticket(replacement)
    :store(stored) => @empty_weights[stored.vehicle] = stored
    :receive(receipt) => {
      @add_receipt(receipt)
      @account_names[receipt.account] = receipt.name
    }
  }
}
