// The tickets, receipts and reports that the screens show and print.
part of app

fn App.print(edit self, shelf: Shelf, name: Str, text: Str, summary: Summary? = none) {
  printouts.save(@folder, shelf, name, text) catch e {
    return @warn(messages.not_printed(summary, e))
  }

  @tell(messages.printed(summary, shelf, name))
}

pub fn App.ticket_text(self, closed: Ticket) -> Text {
  paper.customer_ticket(
    closed,
    @desk.moves_changing_hands(closed),
    @desk.ledger.replaced_by.get(closed.number),
    @settings,
  )
}

// A void ticket's copy goes beside its first file.
pub fn App.print_ticket(edit self, closed: Ticket) {
  is_void = @desk.ledger.is_void(closed)
  name = "{serial.label(closed.number)}{if is_void { "-void" } else { "" }}"
  moves = @desk.moves_changing_hands(closed)
  summary = messages.ticket_summary(closed, is_void, moves, @settings)
  @print(:tickets, name, @ticket_text(closed), summary)
}

// A reversed payment's copy goes beside its first file.
pub fn App.print_receipt(edit self, number: ReceiptNumber) {
  receipt = @desk.receipts.all[number - 1]
  reversed_by = @desk.receipts.reversed_by.get(number)
  is_reversed = reversed_by is not none
  name = "{serial.label(number)}{if is_reversed { "-reversed" } else { "" }}"
  balance = @desk.balance(receipt.account)
  summary = messages.receipt_summary(receipt, is_reversed, balance, @settings)
  @print(:receipts, name, paper.receipt(receipt, reversed_by, @settings), summary)
}

pub fn App.tonnage_text(self) -> Text { paper.tonnage_report(@desk, @day(), @settings) }

pub fn App.print_tonnage(edit self) { @print(:tonnage, "{@day()}", @tonnage_text()) }

pub fn App.takings_text(self) -> Text {
  paper.takings_report(@desk.books.entries, @day(), @settings)
}

pub fn App.print_takings(edit self) { @print(:takings, "{@day()}", @takings_text()) }

pub fn App.statement_text(self, holder: Account, month: YearMonth) -> Text {
  paper.account_statement(@desk, holder, month, @settings)
}

pub fn App.print_statement(edit self, holder: Account, month: YearMonth) {
  @print(:statements, "{holder.code}-{month}", @statement_text(holder, month))
}
