// The state of the screens and their dialogs. What the operator can do is in the parts.
part app/commit, app/editing, app/tickets, app/weights, app/payments, app/printing

import io
import time { Date, YearMonth }
import unicode
import zone { LocalTime }
import ./account { Account, Code }
import ./desk { Change, Closing, Desk, Draft, Verdict }
import ./empty_weight { EmptyWeight, is_weighed_on }
import ./identifier { Vehicle }
import ./journal { Journal, Opened }
import ./messages { Summary }
import ./paper
import ./pricing
import ./printouts { Shelf }
import ./receipts { Paid, Receipt, ReceiptNumber, Reversal }
import ./refusal { Refusal }
import ./serial
import ./site { Material, Site }
import ./ticket { Ticket, TicketNumber }
import ./units { Kg, Line, Name }
import ./visit { Edit, Visit }
import ./way { Method, Way }
import ./weighings { Leg, Tip }

pub table Screen | title: Str {
  scale          | "Scale"
  tickets        | "Tickets"
  tonnage        | "Tonnage"
  empty_weights  | "Empty weights"
  accounts       | "Accounts"
  takings        | "Takings"
}

// The question that a dialog is asking. Most are about the selected open ticket.
pub type Prompt =
  | find_vehicle
  | arrival(Vehicle)
  | customer
  | vehicle
  | material(Purpose)
  | reading(Tip?)  // The weight after a new leg.
  | reweigh        // Another weight for the selected row.
  | trailer        // The weight of a trailer that was left on `App.trailer_leg`.
  | way
  | account  // The code of the account that it goes on.
  | discard
  | close
  | search
  | reason  // Answering it closes a correction.
  | switch(Ticket)
  | empty_vehicle
  | empty_reading(Vehicle)
  | method(Account)
  | amount(Account, Method)           // Answering it records a payment.
  | reversal(Account, ReceiptNumber)  // Answering it with a reason reverses that payment.

// What a material is being chosen for.
pub type Purpose = new_leg | last_leg(EmptyWeight) | change(leg: Size)

pub data Notice { text: Text, is_problem: Bool }

pub type App {
  folder: Path,
  pub readonly settings: Site,
  pub readonly desk: Desk,
  journal: Journal,
  pub now: LocalTime,
  pub screen: Screen = :scale,
  // The selected open ticket's position, if one is selected.
  pub readonly truck: Size? = none,
  // The form's selected row. Row 0 is the arrival, and each later one is a leg.
  pub row: Size = 0,
  // The day that's being looked at. If it's none, that's today, even after midnight.
  chosen_day: Date? = none,
  // The ticket or vehicle number whose closed tickets are listed in place of that day's.
  pub readonly search: Text = "",
  // The selected closed ticket's position in that list.
  pub listed: Size = 0,
  // The selected stored weight's position.
  pub stored_row: Size = 0,
  // The selected account's position, and that of the selected one of its receipts.
  pub account_row: Size = 0,
  pub receipt_row: Size = 0,
  // The month whose statement is shown for that account, in place of the list.
  pub month: YearMonth? = none,
  pub readonly prompt: Prompt? = none,
  // What has been typed into the dialog, and which of its suggestions is selected.
  pub typed: Text = "",
  pub suggestion: Size = 0,
  // The leg that's selected in the dialog for a dropped trailer.
  pub trailer_leg: Size = 0,
  // It's shown until the next key.
  pub notice: Notice? = none,
}

pub fn App.new(folder: Path, take settings: Site, take opened: Opened, now: LocalTime) -> App {
  Opened { journal, desk, set_aside } = take opened
  var app = App { folder, settings, desk, journal, now }
  if not app.desk.drafts.is_empty() { app.select_truck(0) }
  if set_aside is some(name) { app.warn(messages.set_aside(name)) }

  app
}

pub fn App.day(self) -> Date { @chosen_day else @now.date }

// With none, it goes back to today.
pub fn App.show_day(edit self, day: Date?) { (@chosen_day, @search, @listed) = (day, "", 0) }

fn App.tell(edit self, text: Str) { @notice = Notice { text, is_problem: false } }

fn App.warn(edit self, text: Str) { @notice = Notice { text, is_problem: true } }

fn App.add_to_notice(edit self, text: Str) {
  edit notice = @notice else return @tell(text)
  notice.text += " {text}"
}

// Runs one of the operator's actions. If it fails, its dialog stays open, and the reason is shown.
fn App.attempt(edit self, action: fn(edit App) fails Refusal | io.Error) {
  action(edit self) catch e {
    match e {
      Refusal(reason) => @warn(reason.message())
      io.Error(problem) => @warn(messages.not_saved(problem))
    }
  }
}

pub fn App.ask(edit self, take prompt: Prompt, typed: Str = "") {
  (@prompt, @typed, @suggestion) = (prompt, typed, 0)
}

pub fn App.dismiss(edit self) { @prompt = none }

// Takes what was typed into the dialog.
pub fn App.submit(edit self) {
  prompt = copy @prompt else return
  @attempt((edit app) => match prompt {
    :find_vehicle => app.go_to_vehicle()
    :arrival(truck) => app.open_ticket(truck, parse_kg(app.typed))
    :customer => app.change_visit(:set_customer(parse_line(app.typed)))
    :vehicle => app.change_vehicle(parse_vehicle(app.typed))
    :reading(tip) => app.change_visit(:add_leg(Leg { tip, after: parse_kg(app.typed) }))
    :reweigh => app.reweigh(parse_kg(app.typed))
    :trailer => app.change_visit(:set_trailer(app.trailer_leg, parse_kg(app.typed)))
    :account => app.change_way(:account(parse_code(app.typed)))
    :search => app.find_tickets(identifier.spelling(app.typed))
    :reason => app.close_correction(Name.of(parse_line(app.typed)) else fail Refusal.no_reason)
    :empty_vehicle => app.ask(:empty_reading(parse_vehicle(app.typed)))
    :empty_reading(truck) => app.store_empty_weight(truck, parse_kg(app.typed))
    :amount(payer, method) => app.take_payment(
      payer,
      method,
      receipts.parse_amount(app.typed) else fail Refusal.not_an_amount,
    )
    :reversal(payer, original) => app.reverse_payment(payer, original, app.typed)
    :material(_) | :method(_) | :way | :discard | :close | :switch(_) =>
      panic("that dialog has nothing to type in")
  })
}

fn parse_vehicle(typed: Str) -> Vehicle { identifier.parse(typed) else fail Refusal.not_a_vehicle }

fn parse_code(typed: Str) -> Code { identifier.parse(typed) else fail Refusal.not_a_code }

// Only plain digits are taken, since 12.400 or 12,4 could be meant as tonnes.
fn parse_kg(typed: Str) -> Kg {
  number = typed.trim().parse_digits(10) else fail Refusal.not_a_weight
  Kg.of(number) else fail Refusal.not_a_weight
}

fn parse_line(typed: Str) -> Line { Line.of(unicode.trim(typed)) else fail Refusal.not_printable }
