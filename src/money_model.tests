// Random tickets, corrections, switches, payments and reversals, typed at the desk and also kept by
// a plain model. That's written from README.md and NOTES.md, and calls none of the desk's code.
import system { FakeDisk }
import time { Date, YearMonth }
import ./operator { Operator, delete, down, escape, printed, up }
import ./samples { date, noon, with_accounts, without_acme }

with Fs, Disk, FileInfo, FileControl = FakeDisk.new()

table Paying | keys: Str  | title: Str {
  cash       | "pc"       | "Cash"
  card       | "pk"       | "Card"
  acme       | "paacme\r" | "ACME"
  bob        | "pabob\r"  | "BOB"
}

table Holder | paying: Paying | keys: Str {
  acme       | :acme          | up
  bob        | :bob           | down
}

table Tender | key: Str | title: Str {
  cash       | "c"      | "Cash"
  card       | "k"      | "Card"
  transfer   | "t"      | "Bank transfer"
}

// At $185.00 each, six come to ACME's limit exactly.
type Tonnes = Int where 1 <= it <= 6

// How many there are after it.
type Back = Int where 0 <= it <= 2

table Jump | days: Int {
  day_on   | 1
  month_on | 30
  day_back | -1
}

type Step =
  | visit(is_regular: Bool, Tonnes, Paying?)
  | correct(Back, Tonnes, Paying?)
  | switch(Back)
  | pay(Holder, Tender, Tonnes)
  | take_back(Holder, Back)
  | set_clock(Jump)
  | restart(has_acme: Bool)

type Steps = List<Step> where it.size <= 16

data Sale {
  truck: Text,
  dollars: Int,
  paying: Paying,
  day: Date,
  // When the driver paid this way, before any correction of the amount.
  paid_on: Date,
  was: Size? = none,
  is_void: Bool = false,
}

data Slip { holder: Holder, tender: Tender, dollars: Int, day: Date, is_reversed: Bool = false }

type Office {
  clerk: Operator,
  today: Date,
  has_acme: Bool = true,
  // The day of the last sale or slip.
  last_day: Date? = none,
  sales: List<Sale> = [],
  // A reversal is a slip for less than nothing.
  slips: List<Slip> = [],
  // The sale that stands for each truck's last visit.
  last_sale: Map<Text, Size> = Map(),
}

fn amount(dollars: Int) -> Text {
  "{if dollars < 0 { "-" } else { "" }}${dollars.abs().with_commas()}.00"
}

fn balance(dollars: Int) -> Text {
  if dollars < 0 { "{amount(-dollars)} in credit" } else { amount(dollars) }
}

fn Office.working_day(self) -> Date { max(@today, @last_day else @today) }

fn Office.owed(self, holder: Holder) -> Int {
  @sales.filter(sale => sale.paying == holder.paying and not sale.is_void).sum(sale => sale.dollars)
    - @slips
      .filter(slip => slip.holder == holder and slip.dollars > 0 and not slip.is_reversed)
      .sum(slip => slip.dollars)
}

// What a ticket or a correction comes to, in the ways that have this title.
fn Office.net(self, sale: Sale, title: Str) -> Int {
  entered = if sale.paying.title == title { sale.dollars } else { 0 }
  was = @sales[sale.was else return entered]
  if was.paying.title == title { entered - was.dollars } else { entered }
}

fn Office.visit(edit self, truck: Str, tonnes: Int, chosen: Paying?) {
  _ = @clerk.tip(truck, 20_000, 20_000 - tonnes * 1000, chosen?.keys else "")
  usual: Paying = match @last_sale.get(truck).map(at => @sales[at].paying) {
    some(:acme) if @has_acme => :acme
    some(:bob) => :bob
    else => :cash
  }

  paying = if chosen == :acme and not @has_acme { usual } else { chosen else usual }
  screen = @clerk.press("{escape}\r\r")
  if paying is :acme and @owed(:acme) + tonnes * 185 > 1110 {
    expect screen.contains("ACME's balance is")
    _ = @clerk.press("{escape}d{delete}")
  } else {
    @last_sale[truck] = @sales.size
    @sales.push(Sale { truck, dollars: tonnes * 185, paying, day: @today, paid_on: @today })
  }
}

fn Office.correct(edit self, at: Size, tonnes: Int, chosen: Paying?) {
  was = copy @sales[at]
  if was.is_void { return }
  paying = if chosen == :acme and not @has_acme { was.paying } else { chosen else was.paying }
  day = max(@working_day(), was.day)
  paid_on = if paying == was.paying { was.paid_on } else { day }
  sale = Sale { ..was, dollars: tonnes * 185, paying, day, paid_on, was: at }
  edits = "k{20_000 - tonnes * 1000}\r{chosen?.keys else ""}{escape}"
  dialog = @clerk.press("2f{(at + 1).zero_pad(6)}\rc{edits}\r")
  rise = @net(sale, "ACME")
  expect dialog.contains("limit of") == (@has_acme and rise > 0 and @owed(:acme) + rise > 1110)

  _ = @clerk.press("A slip\r")
  if sale.dollars == was.dollars and paying == was.paying {
    _ = @clerk.press("{escape}d{delete}")
    return
  }

  @replace_sale(at, sale)
}

// The total moves on the day that it was paid, unless that would change an earlier day's takings.
fn Office.switch(edit self, at: Size) {
  was = copy @sales[at]
  is_allowed =
    not was.is_void and was.paying is :cash | :card and was.paid_on >= max(@working_day(), was.day)
  screen = @clerk.press("2f{(at + 1).zero_pad(6)}\rs\r")
  expect screen.contains("{was.truck}: Nothing to collect or refund.") == is_allowed
  if not is_allowed { return }

  expect screen.contains("WEIGHBRIDGE TICKET {(@sales.size + 1).zero_pad(6)}")
  paying: Paying = if was.paying is :cash { :card } else { :cash }
  @replace_sale(at, Sale { ..was, paying, day: was.paid_on, was: at })
}

fn Office.replace_sale(edit self, at: Size, sale: Sale) {
  @sales[at].is_void = true
  if @last_sale.get(sale.truck) == at { @last_sale[sale.truck] = @sales.size }
  @sales.push(sale)
}

fn Office.take_back(edit self, holder: Holder, back: Int) {
  own = List.filled_by(@slips.size, at => at).filter(at => @slips[at].holder == holder)
  at = own.reversed().get(back) else return
  _ = @clerk.press("15{holder.keys}\t{up.repeat(2)}{down.repeat(back)}r")
  paid = copy @slips[at]
  expect (@clerk.app.prompt is none) == (paid.is_reversed or paid.dollars < 0)
  if @clerk.app.prompt is none { return }

  _ = @clerk.press("A slip\r")
  @slips[at].is_reversed = true
  @slips.push(Slip { ..paid, dollars: -paid.dollars, day: max(@working_day(), paid.day) })
}

fn Office.take_step(edit self, step: Step) {
  match step {
    :visit(is_regular, tonnes, paying) =>
      @visit(if is_regular { "T1" } else { "T2" }, tonnes, paying)
    :correct(back, tonnes, paying) => if back < @sales.size {
      @correct(@sales.size - 1 - back, tonnes, paying)
    }
    :switch(back) => if back < @sales.size { @switch(@sales.size - 1 - back) }
    :pay(holder, tender, tonnes) => {
      _ = @clerk.press("15{holder.keys}n{tender.key}{tonnes * 185}\r")
      @slips.push(Slip { holder, tender, dollars: tonnes * 185, day: @today })
    }
    :take_back(holder, back) => @take_back(holder, back)
    :set_clock(jump) => {
      @today = @today.plus_days(jump.days) else panic("in range")
      @clerk.app.now = noon("{@today}")
    }
    :restart(has_acme) => {
      @has_acme = has_acme
      @clerk = Operator("{@today}", if has_acme { with_accounts } else { without_acme })
    }
  }
}

fn Office.expect_takings(edit self, day: Date) {
  @clerk.app.show_day(day)
  _ = @clerk.press("6p")
  report = printed("takings", "{day}")
  sales = @sales.filter(sale => sale.day == day)
  for tender in Tender.all {
    tickets = sales.filter(sale => sale.was is none).sum(sale => @net(sale, tender.title))
    fixes = sales.filter(sale => sale.was is not none).sum(sale => @net(sale, tender.title))
    paid =
      @slips.filter(slip => slip.day == day and slip.tender == tender).sum(slip => slip.dollars)
    expect report.contains(
      "{tender.title} {amount(tickets + fixes + paid)} Tickets {amount(tickets)} "
        + "Corrections {amount(fixes)} Payments less reversals {amount(paid)}"
    )
  }

  charged = sales.sum(sale => @net(sale, "ACME") + @net(sale, "BOB"))
  expect report.ends_with("Charged to accounts {amount(charged)}")
}

// Returns the closing balance.
fn Office.expect_statement(edit self, holder: Holder, month: YearMonth, opening: Int) -> Int {
  var lines = List<Text>(), closing = opening
  for at, sale in @sales {
    is_own =
      sale.paying == holder.paying or sale.was.map(was => @sales[was].paying) == holder.paying
    if not is_own or sale.day.year_month() != month { continue }
    (kind, net) =
      (if sale.was is none { "Ticket" } else { "Correction" }, @net(sale, holder.paying.title))
    lines.push("{sale.day} {kind} {(at + 1).zero_pad(6)} {amount(net)} {sale.truck}")
    closing += net
  }

  for at, slip in @slips {
    if slip.holder != holder or slip.day.year_month() != month { continue }
    kind = if slip.dollars > 0 { "Payment" } else { "Reversal" }
    lines.push("{slip.day} {kind} {(at + 1).zero_pad(6)} {amount(-slip.dollars)}")
    closing -= slip.dollars
  }

  _ = @clerk.press("15{holder.keys}")
  @clerk.app.month = month
  _ = @clerk.press("p")
  text = printed("statements", "{holder.paying.title}-{month}")
  dates = text.words().filter(word => Date.parse(word) is not none)
  expect dates.size == lines.size and dates.is_sorted() and lines.all(line => text.contains(line))
  expect text.contains("Opening balance {balance(opening)}")
  expect text.ends_with("CLOSING BALANCE {balance(closing)}")
  closing
}

// Both accounts have been used, so they stay listed, and the month is about to end.
const first_steps: List<Step> = [
  :visit(true, 5, :acme),
  :pay(:acme, :transfer, 2),
  :pay(:bob, :cash, 1),
  :set_clock(:day_on),
]

test "balances, statements and takings agree with a plain model" (steps: Steps) {
  set_time_limit(120s)
  compare_with_model(steps)
}

// Few of those runs switch a ticket that has been corrected, so these steps keep to the last one.
table Turn   | step: Step {
  switch     | :switch(0)
  reweigh    | :correct(0, 2, none)
  to_card    | :correct(0, 3, :card)
  next_truck | :visit(false, 1, :cash)
  pay        | :pay(:bob, :cash, 1)
  day_on     | :set_clock(:day_on)
  day_back   | :set_clock(:day_back)
}

type Turns = List<Turn> where it.size <= 8

test "so do they when one ticket is corrected and switched over several days" (turns: Turns) {
  set_time_limit(120s)
  all_turns: List<Turn> = [Turn.next_truck] + turns + [Turn.switch]
  compare_with_model(all_turns.map(turn => turn.step))
}

fn compare_with_model(steps: List<Step>) {
  var office = Office { clerk: Operator("2027-01-30"), today: date("2027-01-30") }
  for step in first_steps + steps {
    (sales, slips) = (office.sales.size, office.slips.size)
    office.take_step(step)
    if office.sales.get(sales) is some(sale) { office.last_day = sale.day }
    if office.slips.get(slips) is some(slip) { office.last_day = slip.day }

    screen = office.clerk.press("5")
    expect screen.contains("Acme Ltd {balance(office.owed(:acme))}")
    expect screen.contains("Bob's Bins {balance(office.owed(:bob))} no limit")
    expect office.clerk.app.desk.ledger.tickets.size == office.sales.size
  }

  days =
    Set.of(office.sales.map(sale => sale.day) + office.slips.map(slip => slip.day)).keys().sorted()
  for day in days { office.expect_takings(day) }
  for holder in Holder.all {
    var owed = 0
    for month in days[0].year_month().through(days[days.size - 1].year_month()) {
      owed = office.expect_statement(holder, month, owed)
    }

    expect owed == office.owed(holder)
  }
}
