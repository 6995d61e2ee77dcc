// The screens that look back at closed tickets and takings, a day at a time.
import extra/term_ui as ui
import ./app { App }
import ./paper
import ./serial
import ./ticket { Ticket }
import ./widgets { figures, is_letter_pressed }

pub fn show_tickets(edit app: App) {
  numbers = app.listed_tickets()
  title = if app.search.is_empty() { "{app.day()}" } else { "Matching {app.search}" }
  ui.row(height: :fill, () => {
    ui.panel("{title}: {numbers.size}", width: :fill, () => {
      app.listed = ui.list(
        "tickets",
        numbers.size,
        app.listed,
        at => summary(app, app.desk.ledger.get(numbers[at]) else panic("the ledger listed it")),
      )
    })

    ui.panel(
      "Ticket",
      width: :fixed(paper.width + 3),
      () => if app.desk.ledger.get(numbers.get(app.listed)) is some(selected) {
        ui.scroll("ticket {selected.number}", () => ui.text(app.ticket_text(selected)))
      },
    )
  })

  day_keys(edit app)
  if is_letter_pressed('f', "find") { app.ask(:search) }
  selected = copy app.desk.ledger.get(numbers.get(app.listed)) else return
  if is_letter_pressed('p', "print") { app.print_ticket(selected) }
  if is_letter_pressed('c', "correct") { app.correct(selected) }
  if is_letter_pressed('s', "switch") { app.ask_to_switch(selected) }
}

fn summary(app: App, closed: Ticket) {
  figures(
    "{serial.label(closed.number)} {closed.visit.vehicle}",
    [if app.desk.ledger.is_void(closed) { "VOID" } else { app.settings.amount(closed.total()) }],
    6,
  )
}

pub fn show_tonnage(edit app: App) {
  day_report(edit app, app.tonnage_text())
  if is_letter_pressed('p', "print") { app.print_tonnage() }
}

pub fn show_takings(edit app: App) {
  day_report(edit app, app.takings_text())
  if is_letter_pressed('p', "print") { app.print_takings() }
}

fn day_report(edit app: App, text: Str) {
  ui.panel(
    "{app.day()}",
    height: :fill,
    padding: (1, 0),
    () => ui.scroll("report", () => ui.text(text)),
  )
  day_keys(edit app)
}

fn day_keys(edit app: App) {
  if ui.is_pressed(:left, help: "day before") and app.day().plus_days(-1) is some(day) {
    app.show_day(day)
  }

  if ui.is_pressed(:right, help: "day after") and app.day().plus_days(1) is some(day) {
    app.show_day(day)
  }

  if is_letter_pressed('t', "today") { app.show_day(none) }
}
