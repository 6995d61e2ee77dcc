// The questions that are asked over a screen.
import time { Date }
import extra/term_ui as ui
import ./account { Account }
import ./advice
import ./app { App, Prompt, Purpose }
import ./desk { Draft }
import ./paper
import ./receipts { ReceiptNumber }
import ./serial
import ./ticket { Ticket }
import ./way { Method }
import ./widgets { caution, figures, is_letter_pressed, strong }

pub fn show(edit app: App, prompt: Prompt) {
  // A title names its truck, so that a weight isn't typed for the wrong one.
  draft = app.draft()
  truck = draft.map(open => open.title()) else ""
  match prompt {
    :find_vehicle => find_vehicle(edit app)
    :arrival(arriving) =>
      ask_for_text(edit app, "{arriving}: arrival", "Weight on the scale, in kg")
    :customer => ask_for_text(edit app, "{truck}: customer", "Name, if any")
    :vehicle => ask_for_text(edit app, "{truck}: change the number", "The right vehicle number")
    :material(purpose) => material_menu(edit app, truck, purpose)
    :reading(tip) => ask_for_text(
      edit app,
      "{truck}: after {tip?.material.name else "dropping the trailer"}",
      "Weight on the scale, in kg",
    )
    :reweigh => ask_to_reweigh(edit app, draft else panic("a ticket is selected"))
    :trailer => ask_for_trailer(edit app, draft else panic("a ticket is selected"))
    :way => way_menu(edit app, truck)
    :account => ask_for_text(edit app, "{truck}: on account", "The account's code")
    :search =>
      ask_for_text(edit app, "Find tickets", "A ticket number, or part of a vehicle number")
    :reason => ask_for_reason(edit app, draft else panic("a ticket is selected"))
    :switch(original) => confirm_switch(edit app, original)
    :empty_vehicle => ask_for_text(edit app, "Weigh an empty truck", "Its vehicle number")
    :empty_reading(empty) => ask_for_empty_weight(edit app, empty)
    :method(payer) => method_menu(edit app, payer)
    :amount(payer, method) => ask_for_amount(edit app, payer, method)
    :reversal(payer, original) => ask_to_reverse(edit app, payer, original)
    :discard => confirm_discard(edit app, draft else panic("a ticket is selected"))
    :close => confirm_close(edit app, draft else panic("a ticket is selected"))
  }
}

// The title is also the dialog's name, so each question starts afresh.
fn dialog(edit app: App, title: Str, children: fn(edit App)) {
  ui.dialog(title, title, width: :fixed(62), () => {
    children(edit app)
    widgets.show_notice(app.notice)
    if ui.is_pressed(:escape, help: "back") { app.dismiss() }
    ui.key_help()
  })
}

fn answer(edit app: App, question: Str) {
  ui.text(question)
  ui.row(() => {
    ui.label("> ")
    if ui.text_input("answer", edit app.typed) { app.submit() }
  })
}

fn ask_for_text(edit app: App, title: Str, question: Str) {
  dialog(edit app, title, (edit inner) => answer(edit inner, question))
}

fn find_vehicle(edit app: App) {
  dialog(edit app, "Vehicle", (edit inner) => {
    answer(edit inner, "Its number, or part of one that's on site")
    if ui.has_changed("typed", inner.typed) { inner.suggestion = 0 }
    choices = inner.vehicle_choices()
    inner.suggestion = ui.list(
      "choices",
      choices.size,
      inner.suggestion,
      takes_focus: false,
      height: :fixed(5),
      at => {
        is_open = inner.desk.open_ticket_for(choices[at]) is not none
        figures(choices[at], [if is_open { "open ticket" } else { "new arrival" }], 12)
      },
    )
  })
}

fn ask_to_reweigh(edit app: App, draft: Draft) {
  load = draft.visit.load
  was = if app.selected_leg() is some(leg) { load.legs[leg].after } else { load.arrival }
  ask_for_text(
    edit app,
    "{draft.title()}: change a weight",
    "The reading in place of {was.with_commas()} kg",
  )
}

fn ask_for_trailer(edit app: App, draft: Draft) {
  dialog(edit app, "{draft.title()}: dropped trailer", (edit inner) => {
    load = draft.visit.load
    if inner.desk.comparison(draft, inner.settings) is some(:trailer_missing(unexplained)) {
      // The answer replaces any trailer that's on the chosen line, so it has to cover that too.
      kg = Int(unexplained) + (load.legs[inner.trailer_leg].tip?.trailer else 0)
      ui.text("About {kg.with_commas()} kg is missing from the empty truck.")
    }

    answer(edit inner, "The trailer's weight in kg, or 0 for none")

    // The weights can't tell when the trailer was left, and that decides which material is lighter.
    ui.text("It was left while tipping (Up and Down choose):")
    inner.trailer_leg = ui.list(
      "legs",
      load.legs.size,
      inner.trailer_leg,
      takes_focus: false,
      height: :fixed(min(load.legs.size, 6)),
      at => {
        figures(
          load.legs[at].tip?.material.name else "(only a trailer)",
          ["{load.fall_at(at).with_commas()} kg"],
          12,
        )
      },
    )
  })
}

fn ask_for_reason(edit app: App, draft: Draft) {
  dialog(edit app, draft.title(), (edit inner) => {
    original = inner.desk.ledger.get(draft.corrects) else panic("only a correction has a reason")
    figures("Original total", [inner.settings.amount(original.total())], 12)
    figures("New total", [inner.settings.amount(draft.quote().total)], 12, strong)
    widgets.show_way(draft.way())
    show_settlement(inner, draft)

    // It can still be closed, since the trailer may have been the mistake.
    (was, now) = (original.visit.load.trailer_kg(), draft.visit.load.trailer_kg())
    if now < was {
      ui.text(
        "The trailer weight falls from {was.with_commas()} kg to {now.with_commas()} kg.",
        style: caution,
      )
    }

    answer(
      edit inner,
      "Why is it being corrected? Enter voids the original, and prints this ticket in its place.",
    )
  })
}

fn show_settlement(app: App, draft: Draft) {
  settings = app.settings
  for sentence in paper.collect_or_refund(app.desk.moves_if_closed(draft), settings) {
    ui.text(sentence, style: strong)
  }

  if app.desk.overrun(draft, settings) is some(over) {
    (owed, limit) = (settings.amount(over.balance + over.rise), settings.amount(over.limit))
    ui.text("{over.code} will owe {owed}, above its limit of {limit}.", style: caution)
  }

  warn_of_clock(app, app.desk.money_day(:ticket(draft.corrects), app.now.date))
}

fn confirm_switch(edit app: App, original: Ticket) {
  number = original.number
  way = original.way.switched() else panic("only cash or card is asked about")
  title = "{original.visit.vehicle}: switch ticket {serial.label(number)}"
  dialog(edit app, title, (edit inner) => {
    figures("Total", [inner.settings.amount(original.total())], 12, strong)
    figures("Closed as", [original.way.title()], 12)
    figures("Switch to", [way.title()], 12, strong)
    warn_of_clock(inner, inner.desk.money_day(:ticket(number), inner.now.date))
    if ui.is_pressed(:enter, help: "switch and print") { inner.switch(number) }
  })
}

fn warn_of_clock(app: App, counts_on: Date) {
  if counts_on == app.now.date { return }
  ui.text(
    "Check the clock. This counts on {counts_on}, since the takings have reached that day.",
    style: caution,
  )
}

fn ask_for_empty_weight(edit app: App, truck: Str) {
  dialog(edit app, "{truck}: empty weight", (edit inner) => {
    if inner.desk.empty_weights.get(truck) is some(stored) {
      ui.text("It was {stored.kg.with_commas()} kg on {stored.weighed_on}.")
    }

    answer(edit inner, "Weight on the scale, with its usual trailer, in kg")
  })
}

fn material_menu(edit app: App, truck: Str, purpose: Purpose) {
  dialog(edit app, "{truck}: what was left?", (edit inner) => {
    for material in inner.material_choices() {
      figures(
        "{material.key}  {material.name}",
        [material.bay, "{inner.settings.amount(material.per_tonne)}/t"],
        12,
      )
      if is_letter_pressed(material.key[0]) { inner.choose_material(purpose, material) }
    }

    ui.label("-  Only a trailer")
    if ui.is_pressed(:char('-')) { inner.choose_material(purpose, none) }
  })
}

fn way_menu(edit app: App, truck: Str) {
  dialog(edit app, "{truck}: how is it paid?", (edit inner) => {
    if is_chosen('c', "Cash") { inner.choose_way(:cash) }
    if is_chosen('k', "Card") { inner.choose_way(:card) }
    if is_chosen('a', "Account") { inner.ask(:account) }
  })
}

fn method_menu(edit app: App, payer: Account) {
  dialog(
    edit app,
    "{payer.code}: how is it paying?",
    (edit inner) => for method in Method.all {
      if is_chosen(method.key, method.way.title()) { inner.ask(:amount(payer, method)) }
    },
  )
}

fn ask_for_amount(edit app: App, payer: Account, method: Method) {
  dialog(edit app, "{payer.code}: payment", (edit inner) => {
    ui.text("Balance: {inner.settings.balance(inner.desk.balance(payer.code.spelled))}")
    widgets.show_way(method.way)
    answer(edit inner, "The amount. Enter records it, and prints a receipt.")
  })
}

fn ask_to_reverse(edit app: App, payer: Account, original: ReceiptNumber) {
  dialog(edit app, "{payer.code}: reverse receipt {serial.label(original)}", (edit inner) => {
    paid = inner.desk.receipts.all[original - 1]
    ui.text("Paid {inner.settings.amount(paid.amount)} on {paid.at.date}", style: strong)
    widgets.show_way(paid.method.way)
    warn_of_clock(inner, inner.desk.money_day(:receipt(original), inner.now.date))
    answer(
      edit inner,
      "Why is it being reversed? Enter takes back all of it, and prints a receipt.",
    )
  })
}

fn confirm_discard(edit app: App, draft: Draft) {
  dialog(edit app, "{draft.title()}: discard", (edit inner) => {
    ui.text(
      if draft.corrects is none {
        "Discard this open ticket? Nothing will be charged."
      } else {
        "Discard this correction? The original ticket will stand."
      }
    )

    // No letter confirms this, so a vehicle number that's typed without `v` can't discard a ticket.
    if ui.is_pressed(:delete, help: "discard") { inner.discard(draft) }
  })
}

fn confirm_close(edit app: App, draft: Draft) {
  dialog(edit app, "{draft.title()}: close the ticket", (edit inner) => {
    quote = draft.quote()
    figures("Net weight", ["{quote.charges.sum(charge => Int(charge.kg)).with_commas()} kg"], 12)
    figures("Total", [inner.settings.amount(quote.total)], 12, strong)
    widgets.show_way(draft.way())
    for warning in advice.warnings(inner.desk, draft, inner.settings) {
      ui.text(warning, style: caution)
    }

    ways_to_close(edit inner, draft)
  })
}

// Enter closes a ticket only if its stored weight raises no question, so that habit can't answer
// one.
fn ways_to_close(edit app: App, draft: Draft) {
  visit = draft.visit
  comparison = app.desk.comparison(draft, app.settings) else :agrees
  match comparison {
    :agrees => {
      ui.label("Enter  Close and print")
      if ui.is_pressed(:enter) { app.close(draft, :stands) }
    }
    :heavier(kg) => {
      ui.text("{kg.with_commas()} kg heavier than when empty.", style: caution)
      if is_chosen('l', "Close: it's leaving with part of its load") { app.close(draft, :stands) }
    }
    :trailer_missing(kg) => if advice.likely_trailer_leg(visit.load, kg) is some(leg) {
      if is_chosen('t', "Enter the trailer's weight") { app.ask_for_trailer(leg) }
    }
    :lighter(_) => {}
  }

  if visit.stored is none and visit.load.trailer_kg() == 0 {
    offer = "Close, and store {visit.load.departure().with_commas()} kg as its empty weight"
    if is_chosen('e', offer) { app.close(draft, :replace) }
  }

  if comparison is not :agrees and is_chosen('u', "Close, and mark its stored weight as doubtful") {
    app.close(draft, :doubt)
  }
}

fn is_chosen(letter: u8, meaning: Str) -> Bool {
  ui.label("{Char(letter)}      {meaning}")
  is_letter_pressed(letter)
}
