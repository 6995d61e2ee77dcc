// The text of what's printed, laid out for a receipt printer.
import time { Date, YearMonth }
import unicode
import zone { LocalTime }
import ./account { Account }
import ./books { Entry, Move }
import ./desk { Desk }
import ./pricing { Charge }
import ./receipts { Receipt, ReceiptNumber }
import ./serial
import ./site { Site }
import ./statement
import ./takings
import ./ticket { Ticket, TicketNumber }
import ./tonnage
import ./units { clock_time }
import ./way { Method }

pub const width = 42

type Page { text: Text = "" }

// Text that's too wide goes on in the next line, since nothing may be cut from a printout.
fn Page.line(edit self, text: Str) {
  var rest = text
  while unicode.display_width(rest) > width {
    fitting = unicode.truncate(rest, width + 1, "")
    end = if fitting.find_last(' ') is some(space) and not fitting[..space].is_blank() {
      space
    } else {
      // The width of one character has no limit, if it's joined to enough others.
      max(unicode.truncate(rest, width, "").size, rest.char_list()[0].utf8_size())
    }

    @text.add("{rest[..end].trim_end()}\n")
    rest = rest[end..].trim_start()
  }

  @text.add("{rest}\n")
}

fn Page.rule(edit self) { @line("-".repeat(width)) }

fn Page.spread(edit self, left: Str, right: Str) {
  gap = width - unicode.display_width(left) - unicode.display_width(right)
  if gap > 0 { return @line("{left}{" ".repeat(gap)}{right}") }
  @line(left)
  @line(unicode.pad_start(right, width))
}

fn kg(weight: Int) -> Text { "{weight.with_commas()} kg" }

fn stamp(at: LocalTime) -> Text { "{at.date} {clock_time(at)}" }

// What a correction has the operator collect or refund, and what it does to each account.
pub fn collect_or_refund(moves: [Move], settings: Site) -> List<Text> {
  is_difference = moves.size == 1
  sentences = moves.filter(move => move.amount != 0).map(move => {
    amount = settings.amount(move.amount.abs())
    verb = if move.amount > 0 { "Collect" } else { "Refund" }
    match move.way {
      :cash => "{verb} {amount} in cash."
      :card => "{verb} {amount} by card."
      :transfer => "{verb} {amount} by bank transfer."
      :not_recorded if move.amount > 0 => "Collect {amount} (not recorded)."
      :not_recorded => "Refund {amount} if it was paid (not recorded)."
      :account(code) if move.amount < 0 => "{code} is credited {amount}."
      :account(code) => "{code} is charged {amount}{if is_difference { " more" } else { "" }}."
    }
  })

  if sentences.is_empty() { ["Nothing to collect or refund."] } else { sentences }
}

// `moves` is what had to change hands when the ticket was closed.
pub fn customer_ticket(
  closed: Ticket,
  moves: [Move],
  replaced_by: TicketNumber?,
  settings: Site,
) -> Text {
  var page = Page {}
  page.line(settings.name)
  page.spread("WEIGHBRIDGE TICKET", serial.label(closed.number))
  if replaced_by is some(number) {
    page.spread("*** VOID *** Replaced by", serial.label(number))
  }

  if closed.correction is some(correction) {
    page.spread("Replaces", serial.label(correction.original))
    page.spread("Corrected", stamp(correction.at))
    page.spread("Reason", correction.reason)
  }

  page.rule()
  page.spread("Vehicle", closed.visit.vehicle)
  if not closed.visit.customer.is_empty() { page.spread("Customer", closed.visit.customer) }
  page.spread("Payment", closed.way.title())
  page.spread("Arrived", stamp(closed.visit.arrived))
  page.spread("Left", stamp(closed.left))
  page.rule()
  page.weights(closed)
  page.rule()
  for charge in closed.charges { page.charge(charge, settings) }
  page.spread("TOTAL", settings.amount(closed.total()))
  if closed.correction is not none {
    page.rule()
    for sentence in collect_or_refund(moves, settings) { page.line(sentence) }
  }

  page.text
}

// Every reading is shown, so that the customer can check each material's weight.
fn Page.weights(edit self, closed: Ticket) {
  load = closed.visit.load
  @spread("Arrival weight", kg(load.arrival))
  for at, leg in load.legs {
    with_trailer = if load.trailer_at(at) > 0 { " and trailer" } else { "" }
    what = if leg.tip is some(tip) { "{tip.material.name}{with_trailer}" } else { "trailer" }
    if load.legs.size > 1 { @spread("  After {what}", kg(leg.after)) }
  }

  source = if closed.visit.stored is some(stored) {
    "Stored empty weight, {stored.weighed_on}"
  } else {
    "Departure weight"
  }

  @spread(source, kg(load.departure()))
  if load.trailer_kg() > 0 { @spread("Dropped trailer", kg(load.trailer_kg())) }
  @spread("NET WEIGHT", kg(closed.net_kg()))
}

fn Page.charge(edit self, charge: Charge, settings: Site) {
  rates = charge.material
  @line("{rates.name}, {rates.bay}")
  basis = if charge.is_minimum() {
    ", minimum charge"
  } else {
    " at {settings.amount(rates.per_tonne)}/t"
  }

  @spread("  {kg(charge.kg)}{basis}", settings.amount(charge.base))
  if charge.contaminated_kg == 0 { return }

  @line("  Contamination surcharge")
  @spread(
    "  {kg(charge.contaminated_kg)} at {settings.amount(rates.surcharge_per_tonne)}/t",
    settings.amount(charge.surcharge),
  )
}

pub fn receipt(issued: Receipt, reversed_by: ReceiptNumber?, settings: Site) -> Text {
  var page = Page {}
  page.line(settings.name)
  page.spread("RECEIPT", serial.label(issued.number))
  if reversed_by is some(number) {
    page.spread("*** REVERSED *** By receipt", serial.label(number))
  }

  if issued.reversal is some(reversal) {
    page.spread("Reverses", serial.label(reversal.original))
    page.spread("Reason", reversal.reason)
  }

  page.rule()
  page.spread("Account", issued.account)
  page.spread("Name", issued.name)
  page.spread("Date", stamp(issued.at))
  page.spread("Payment", issued.method.way.title())
  page.rule()
  page.spread(
    if issued.reversal is none { "PAID" } else { "REVERSED" },
    settings.amount(issued.collected()),
  )
  page.spread("New balance", settings.balance(issued.balance))
  page.text
}

pub fn account_statement(from: Desk, holder: Account, month: YearMonth, settings: Site) -> Text {
  figures = statement.for_month(from.books.entries, holder.code.spelled, month)
  var page = Page {}
  page.line(settings.name)
  page.spread("STATEMENT", "{month}")
  page.spread("Account", holder.code.spelled)
  page.spread("Name", holder.name)
  page.rule()
  page.spread("Opening balance", settings.balance(figures.opening))
  for entry in figures.entries {
    source = entry.source
    page.spread(
      "{source.day} {source.kind.title} {serial.label(source.number)}",
      settings.amount(entry.amount),
    )
    page.line("  {details(from, entry)}")
  }

  if figures.entries.is_empty() { page.line("No entries") }
  page.rule()
  page.spread("CLOSING BALANCE", settings.balance(figures.closing))
  page.text
}

fn details(from: Desk, entry: Entry) -> Text {
  match entry.source.kind {
    :ticket | :correction => {
      closed = from.ledger.get(entry.source.number) else panic("the books follow the ledger")
      original = from.ledger.get(closed.replaces()) else return closed.visit.vehicle

      // A load that has left this account may have become another haulier's truck.
      own = if closed.way == entry.way { closed } else { original }
      "{own.visit.vehicle}, corrects {serial.label(original.number)}"
    }
    :payment | :reversal => {
      issued = from.receipts.all[entry.source.number - 1]
      original = issued.reverses() else return issued.method.way.title()
      "{issued.method.way.title()}, reverses {serial.label(original)}"
    }
  }
}

pub fn takings_report(entries: [Entry], day: Date, settings: Site) -> Text {
  var page = Page {}
  page.line(settings.name)
  page.spread("TAKINGS", "{day}")
  page.rule()
  for method in Method.all {
    till = takings.till_on(entries, day, method.way)
    page.spread(method.way.title(), settings.amount(till.total()))
    page.spread("  Tickets", settings.amount(till.tickets))
    page.spread("  Corrections", settings.amount(till.corrections))
    page.spread("  Payments less reversals", settings.amount(till.payments))
  }

  page.rule()
  page.spread("Charged to accounts", settings.amount(takings.charged_on(entries, day)))
  not_recorded = takings.till_on(entries, day, :not_recorded).total()
  if not_recorded != 0 { page.spread("Not recorded", settings.amount(not_recorded)) }
  page.text
}

fn tonnes(weight: Int) -> Text {
  "{(weight / 1000).with_commas()}.{(weight % 1000).zero_pad(3)} t"
}

pub fn tonnage_report(from: Desk, day: Date, settings: Site) -> Text {
  intakes = tonnage.intakes_on(from.ledger, day).sorted_by(intake => intake.material[..])

  // Each of the site's bays is listed, and then any that it had on that day but has no longer.
  var bays = Set.of(settings.materials.map(material => material.bay))
  for intake in intakes { _ = bays.add(intake.bay) }

  var page = Page {}
  page.line(settings.name)
  page.spread("TONNAGE BY BAY", "{day}")
  page.rule()
  for bay in bays {
    own = intakes.filter(intake => intake.bay == bay)
    page.spread(bay, tonnes(own.sum(intake => intake.kg)))
    for intake in own { page.line("  {intake.material}, {tonnes(intake.kg)}") }
  }

  page.rule()
  page.spread(
    "TOTAL, from {tonnage.ticket_count(from.ledger, day).with_noun("ticket", "tickets")}",
    tonnes(intakes.sum(intake => intake.kg)),
  )
  open = from.drafts.count((_, draft) => draft.corrects is none and draft.visit.arrived.date == day)
  if open > 0 {
    page.line("Not counted: {open.with_noun("open ticket", "open tickets")}")
  }

  page.text
}
