// Every payment to an account, in order. Receipts are numbered apart from tickets.
import zone { LocalTime }
import ./account { Code }
import ./books { Move }
import ./refusal { Refusal }
import ./units { Money, Name }
import ./way { Method, Way }

pub type ReceiptNumber = Int where 1 <= it <= Size.largest()

pub type Paid = Money where 0.01 <= it <= 999_999.99

pub data Receipt {
  number: ReceiptNumber,
  at: LocalTime,
  account: Code,
  name: Name,
  method: Method,
  amount: Paid,
  // What the account owed once this was saved.
  balance: Money,
}

// What a payment adds to one way's total: it's collected by its method, and credited to its
// account.
pub spec fn cents_paid(receipt: Receipt, way: Way) -> Int {
  if way == receipt.method.way { return receipt.amount.units }
  if way == :account(receipt.account) { -receipt.amount.units } else { 0 }
}

pub fn Receipt.collected(self) -> Money { @amount }

pub fn Receipt.moves(self) -> List<Move> {
  [
    Move { way: @method.way, amount: @collected() },
    Move { way: :account(@account), amount: -@collected() },
  ]
}

pub type Receipts { pub readonly all: List<Receipt> = [] }
  // Numbers run from 1, with no gaps and none used twice.
  claim every at, receipt in @all { receipt.number == at + 1 }

// What the payments add to one way's total.
pub spec fn cents_standing(issued: Receipts, way: Way) -> Int {
  issued.all.sum(receipt => cents_paid(receipt, way))
}

pub fn Receipts.new() -> Receipts { Receipts {} }

pub fn Receipts.next_number(self) -> ReceiptNumber { @all.size + 1 }

// The newest comes first.
pub fn Receipts.of_account(self, code: Str) -> List<ReceiptNumber> {
  @all.filter_map(receipt => if receipt.account == code { receipt.number } else { none }).reversed()
}

pub fn Receipts.refusal(self, receipt: Receipt) -> Refusal? {
  if receipt.number != @next_number() { return :receipt_out_of_sequence(receipt.number) }
  none
}

pub fn Receipts.add(edit self, receipt: Receipt) {
  require @refusal(receipt) is none
  claim @all == old @all + [receipt]
  claim every way: Way {
    cents_standing(self, way)
      == cents_standing(old self, way) + books.cents_moved(receipt.moves(), way)
  }

  @all.push(receipt)
}

// Reads an amount such as 1850 or 1,850.00. Other commas, or a third decimal as in 1.850, could be
// meant another way.
pub fn parse_amount(typed: Str) -> Paid? {
  (whole, cents) = typed.trim().cut('.')
  digits = whole.replace(",", "")
  units = if digits.is_empty() { 0 } else { try digits.parse_digits(10) }
  if digits != whole and units.with_commas() != whole { return none }
  if cents is some(decimals) and (decimals.size > 2 or decimals.parse_digits(10) is none) {
    return none
  }

  Paid.of(try Money.read("{units}.{cents else "0"}"))
}
