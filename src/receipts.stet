// Every payment to an account and every reversal of one, in order. Each has a receipt, and those
// are numbered apart from tickets.
import zone { LocalTime }
import ./account { Code }
import ./books { Move }
import ./refusal { Refusal }
import ./units { Money, Name }
import ./way { Method, Way }

pub type ReceiptNumber = Int where 1 <= it <= Size.largest()

pub type Paid = Money where 0.01 <= it <= 999_999.99

pub data Reversal { original: ReceiptNumber, reason: Name }

// A reversal has the account, the method and the amount of its original.
pub data Receipt {
  number: ReceiptNumber,
  at: LocalTime,
  account: Code,
  name: Name,
  method: Method,
  amount: Paid,
  // What the account owed once this was saved.
  balance: Money,
  reversal: Reversal? = none,
}

pub fn Receipt.reverses(self) -> ReceiptNumber? { @reversal?.original }

fn Receipt.is_like(self, other: Receipt) -> Bool {
  @account == other.account and @method == other.method and @amount == other.amount
}

// What a payment adds to one way's total: it's collected by its method, and credited to its
// account.
pub spec fn cents_paid(receipt: Receipt, way: Way) -> Int {
  if way == receipt.method.way { return receipt.amount.units }
  if way == :account(receipt.account) { -receipt.amount.units } else { 0 }
}

pub fn Receipt.collected(self) -> Money {
  if @reversal is none { @amount } else { -Money(@amount) }
}

pub fn Receipt.moves(self) -> List<Move> {
  [
    Move { way: @method.way, amount: @collected() },
    Move { way: :account(@account), amount: -@collected() },
  ]
}

pub type Receipts {
  pub readonly all: List<Receipt> = [],
  // Each reversed payment's reversal.
  pub readonly reversed_by: Map<Int, ReceiptNumber> = Map(),
}
  // Numbers run from 1, with no gaps and none used twice.
  claim every at, receipt in @all { receipt.number == at + 1 }

  // A reversal takes back the whole of an earlier payment, and is the only one to.
  claim every receipt in @all {
    if receipt.reverses() is some(original) {
      original < receipt.number
        and @reversed_by.get(original) == receipt.number
        and @all.get(original - 1) is some(paid)
        and paid.reversal is none
        and paid.account == receipt.account
        and paid.method == receipt.method
        and paid.amount == receipt.amount
    }
  }

  // No payment is reversed without a receipt that says so.
  claim every original, reversal in @reversed_by {
    reversal <= @all.size and @all[reversal - 1].reverses() == original
  }

// What the payments that aren't reversed add to one way's total.
pub spec fn cents_standing(issued: Receipts, way: Way) -> Int {
  issued.all.sum(
    receipt => if receipt.reversal is none and not issued.reversed_by.has(receipt.number) {
      cents_paid(receipt, way)
    } else {
      0
    }
  )
}

pub fn Receipts.new() -> Receipts { Receipts {} }

pub fn Receipts.next_number(self) -> ReceiptNumber { @all.size + 1 }

// The newest comes first.
pub fn Receipts.of_account(self, code: Str) -> List<ReceiptNumber> {
  @all.filter_map(receipt => if receipt.account == code { receipt.number } else { none }).reversed()
}

pub fn Receipts.refusal(self, receipt: Receipt) -> Refusal? {
  if receipt.number != @next_number() { return :receipt_out_of_sequence(receipt.number) }
  original = try receipt.reverses()
  if @reversal_refusal(original) is some(reason) { return reason }
  if receipt.is_like(@all[original - 1]) { none } else { :not_as_paid }
}

pub fn Receipts.reversal_refusal(self, original: ReceiptNumber) -> Refusal? {
  paid = @all.get(original - 1) else return :no_such_receipt(original)
  if paid.reversal is not none { return :is_a_reversal }
  :already_reversed(try @reversed_by.get(original))
}

pub fn Receipts.add(edit self, receipt: Receipt) {
  require @refusal(receipt) is none
  claim @all == old @all + [receipt]
  claim every way: Way {
    cents_standing(self, way)
      == cents_standing(old self, way) + books.cents_moved(receipt.moves(), way)
  }

  if receipt.reverses() is some(original) { @reversed_by[original] = receipt.number }
  @all.push(receipt)
}

// Reads an amount such as 1850 or 1,850.00. Other commas, or a third decimal as in 1.850, could be
// meant another way.
pub fn parse_amount(typed: Str) -> Paid? {
  (whole, cents) = typed.trim().cut('.')
  digits = whole.replace(",", "")
  units = if digits.is_empty() { 0 } else { try digits.parse_digits(10) }
  if digits != whole and units.with_commas() != whole { return none }
  if cents is some(decimals) and (decimals.size > 2 or decimals.parse_digits(10) is none) {
    return none
  }

  Paid.of(try Money.read("{units}.{cents else "0"}"))
}
