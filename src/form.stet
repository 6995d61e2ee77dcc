// The scale screen: the trucks on site, and the selected one's ticket.
import extra/term_ui as ui
import ./app { App }
import ./desk { Draft }
import ./units { clock_time }
import ./widgets { figures, is_letter_pressed, muted }

pub fn show(edit app: App) {
  ui.row(height: :fill, () => {
    truck_list(edit app)
    if app.draft() is some(draft) {
      ticket_form(draft)
    } else {
      ui.panel(
        "Ticket",
        width: :fill,
        padding: (1, 1),
        () => ui.text("No trucks are on site. Press v when one arrives."),
      )
    }
  })

  if is_letter_pressed('v', "vehicle") { app.ask(:find_vehicle) }
  if app.draft() is some(draft) { ticket_keys(edit app, draft) }
}

fn truck_list(edit app: App) {
  drafts = app.desk.drafts.values()
  ui.panel("Open tickets: {drafts.size}", width: :fixed(26), () => {
    selected = ui.list("trucks", drafts.size, app.truck, at => {
      visit = drafts[at].visit
      figures(visit.vehicle, [clock_time(visit.arrived), visit.load.departure().with_commas()], 7)
    })

    if selected != app.truck { app.select_truck(selected) }
  })
}

fn ticket_form(draft: Draft) {
  visit = draft.visit
  ui.panel("{visit.vehicle}  {visit.customer}".trim(), width: :fill, padding: (1, 0), () => {
    figures("", ["Scale kg", "Net kg"], 10, muted)
    figures(
      "Arrived {visit.arrived.date} {clock_time(visit.arrived)}",
      [visit.load.arrival.with_commas(), ""],
      10,
    )
  })
}

fn ticket_keys(edit app: App, draft: Draft) {
  if is_letter_pressed('c', "customer") { app.ask(:customer, draft.visit.customer) }
}
