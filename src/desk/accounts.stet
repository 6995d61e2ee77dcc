// The hauliers' accounts: which can take a ticket, what each owes and may owe, and its payments.
part of desk

// The accounts in site.json, and those that were used before they were removed from it, by code.
pub fn Desk.accounts(self, settings: Site) -> List<Account> {
  var by_code = Map.of(settings.accounts, listed => (listed.code.spelled, listed))
  for code, name in @account_names {
    if not by_code.has(code) {
      by_code[code] = Account { code: ListedCode { spelled: code }, name }
    }
  }

  by_code.values().sorted_by(listed => listed.code.spelled[..])
}

fn name_for(way: Way, settings: Site) -> Name? {
  if way is :account(code) { settings.account(code)?.name } else { none }
}

// An account takes a ticket while site.json has it. After that, it can only keep one of its own.
pub spec fn may_use(desk: Desk, way: Way, corrects: TicketNumber?, settings: Site) -> Bool {
  code = if way is :account(named) { named } else { return true }
  settings.accounts.any(listed => listed.code.spelled == code)
    or (corrects is some(number) and desk.ledger.tickets.get(number - 1)?.way == way)
}

// Fails if this open ticket's way of paying is an account that it can't be on.
pub fn Desk.check_way(self, draft: Draft, settings: Site) {
  claim succeeds == may_use(self, draft.way(), draft.corrects, settings)

  :account(code) = draft.way() else return
  if draft.corrects is some(number) and @ledger.get(number)?.way == draft.way() { return }
  if settings.account(code) is none { fail Refusal.no_such_account(code) }
}

// What the account owes. It's negative if the account is in credit.
pub fn Desk.balance(self, code: Code) -> Money {
  claim result.units
    == ledger.cents_standing(@ledger, :account(code))
      + receipts.cents_standing(@receipts, :account(code))

  @books.total(:account(code))
}

pub data Overrun { code: Code, balance: Money, rise: Money, limit: Money }

// Charging this many cents would raise an account's balance above its limit.
pub spec fn passes_limit(desk: Desk, way: Way, cents: Int, settings: Site) -> Bool {
  way is :account(code)
    and settings.account(code)?.credit_limit is some(limit)
    and cents > 0
    and books.cents_in(desk.books.entries, way) + cents > limit.units
}

// Says how closing this open ticket would raise a balance above its limit, if it would.
pub fn Desk.overrun(self, draft: Draft, settings: Site) -> Overrun? {
  spec total = pricing.cents_owed(pricing.charges_for(draft.visit.load))
  spec taken_back = if @ledger.get(draft.corrects) is some(was) {
    ticket.cents_under(was, draft.way())
  } else {
    0
  }

  claim (result is not none) == passes_limit(self, draft.way(), total - taken_back, settings)

  :account(code) = draft.way() else return none
  limit = try settings.account(code)?.credit_limit
  balance = @balance(code)
  rise = books.moved(@moves_if_closed(draft), draft.way())
  if rise > 0 and balance + rise > limit { Overrun { code, balance, rise, limit } } else { none }
}

// Returns the receipt for a payment that's made now.
pub fn Desk.paying(self, payer: Account, method: Method, amount: Paid, now: LocalTime) -> Receipt {
  // Any account's payment is accepted, however much it owes.
  claim @refusal(:receive(result)) is none and result.reversal is none
  claim result.account == payer.code.spelled
    and result.method == method
    and result.amount == amount
    and result.at == now

  Receipt {
    number: @receipts.next_number(),
    at: now,
    account: payer.code.spelled,
    name: payer.name,
    method,
    amount,
    balance: @balance(payer.code.spelled) - amount,
  }
}

// Returns the receipt that reverses a payment now. `name` is what its account is called today.
pub fn Desk.reversing(self, reversal: Reversal, name: Name, now: LocalTime) -> Receipt {
  // Any payment can be reversed once, whatever its account's limit.
  claim succeeds
    == (@receipts.all.get(reversal.original - 1) is some(paid)
      and paid.reversal is none
      and not @receipts.reversed_by.has(reversal.original))
  claim if succeeds {
    @refusal(:receive(result)) is none and result.reversal == reversal and result.at == now
  }

  if @receipts.reversal_refusal(reversal.original) is some(reason) { fail reason }
  original = @receipts.all[reversal.original - 1]
  Receipt {
    ..original,
    number: @receipts.next_number(),
    at: now,
    name,
    balance: @balance(original.account) + original.amount,
    reversal,
  }
}
