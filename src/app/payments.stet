// Taking an account's payment, and reversing one.
part of app

fn App.take_payment(edit self, payer: Account, method: Method, amount: Paid) {
  // What's saved is this payment, once, and only saving it can fail.
  claim before App.commit(_, saved) {
    saved == :receive((old self).desk.paying(payer, method, amount, (old self).now))
  }

  claim App.commit.calls.size == 1
  claim if fails { App.commit failed _ }

  @issue(@desk.paying(payer, method, amount, @now))
}

// Asks why, if the payment can be reversed.
pub fn App.ask_to_reverse(edit self, payer: Account, original: ReceiptNumber) {
  if @desk.receipts.reversal_refusal(original) is some(reason) { return @warn(reason.message()) }
  @ask(:reversal(payer, original))
}

fn App.reverse_payment(edit self, payer: Account, original: ReceiptNumber, typed: Str) {
  reason = Name.of(parse_line(typed)) else fail Refusal.no_reason_to_reverse
  @issue(@desk.reversing(Reversal { original, reason }, payer.name, @now))
}

fn App.issue(edit self, receipt: Receipt) {
  proved require receipt.at == @now

  @commit(:receive(receipt))
  @receipt_row = 0
  @dismiss()
  @print_receipt(receipt.number)
}
