// The words in which the desk says what it has done. Those for what it refuses are in refusal.stet.
import io
import unicode
import ./books { Move }
import ./desk { Draft }
import ./paper
import ./printouts { Shelf }
import ./receipts { Receipt }
import ./serial
import ./site { Site }
import ./ticket { Ticket }
import ./units { Kg, Money }

pub fn set_aside(file: Str) -> Text {
  "The journal's last change was incomplete, and is set aside in {file}."
}

pub fn not_saved(problem: io.Error) -> Text { "Not saved: {problem}" }

pub fn removed(reading: Kg) -> Text { "Removed the reading of {reading.with_commas()} kg." }

pub fn discarded(draft: Draft) -> Text { "Discarded the open ticket for {draft.visit.vehicle}." }

pub const doubted_for_trailer = "It left a trailer, so its stored empty weight is now doubtful."

pub fn renumbered(was: Draft, now: Draft) -> Text {
  var text = "The number is now {shortened(now.visit.vehicle)}."
  if now.visit.customer != was.visit.customer {
    text += if now.visit.customer.is_empty() {
      " There's now no customer."
    } else {
      " The customer is now {shortened(now.visit.customer)}."
    }
  }

  if now.way() != was.way() {
    text += " The payment is now {shortened(now.way().title())}."
  }

  text
}

// A notice has to leave room for the form's charges, however long the names in it are.
fn shortened(name: Str) -> Text { unicode.truncate(name, 60) }

// What's said of a ticket or a receipt as it's printed. It stands even if the printing fails.
pub data Summary { title: Text, outcome: Text }

// `moves` is what had to change hands when the ticket was closed.
pub fn ticket_summary(closed: Ticket, is_void: Bool, moves: [Move], settings: Site) -> Summary {
  Summary {
    title: "Ticket {serial.label(closed.number)}",
    outcome: if is_void { "It's void." } else { what_is_owed(closed, moves, settings) },
  }
}

fn what_is_owed(closed: Ticket, moves: [Move], settings: Site) -> Text {
  (truck, total) = (closed.visit.vehicle, settings.amount(closed.total()))
  if closed.correction is not none {
    return "{truck}: {paper.collect_or_refund(moves, settings).join(" ")}"
  }

  match closed.way {
    :cash | :not_recorded => "{truck} pays {total}."
    :card => "{truck} pays {total} by card."
    :transfer => "{truck} pays {total} by bank transfer."
    :account(code) => "{code} is charged {total} for {truck}."
  }
}

// `balance` is what the account owes now, which may not be what the receipt says.
pub fn receipt_summary(
  issued: Receipt,
  is_reversed: Bool,
  balance: Money,
  settings: Site,
) -> Summary {
  amount = settings.amount(issued.amount)
  event = if issued.reversal is none and not is_reversed {
    "{issued.account} paid {amount}."
  } else {
    "{issued.account}'s payment of {amount} is reversed."
  }

  Summary {
    title: "Receipt {serial.label(issued.number)}",
    outcome: "{event} Its balance is {settings.balance(balance)}.",
  }
}

// A report has no summary.
pub fn printed(summary: Summary?, shelf: Shelf, name: Str) -> Text {
  place = "Printed to {shelf.name}/{name}.txt."
  if summary is some(saved) { "{saved.outcome} {place}" } else { place }
}

pub fn not_printed(summary: Summary?, problem: io.Error) -> Text {
  saved = summary else return "Not printed: {problem}"
  "{saved.outcome} {saved.title} is saved, but wasn't printed: {problem}"
}
