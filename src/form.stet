// The scale screen: the trucks on site, and the selected one's ticket.
import extra/term_ui as ui
import extra/tui { Style }
import ./advice
import ./app { App }
import ./desk { Draft, Quote }
import ./serial
import ./site { Site }
import ./units { Money, clock_time }
import ./visit { Visit }
import ./widgets { caution, figures, is_letter_pressed, muted, strong }

const figure_width = 10
const widest_amount = 40

// The charges may have all of the form's rows but these, which are mostly for the weights.
const other_rows = 12
const least_charge_rows = 5

pub fn show(edit app: App) {
  ui.row(height: :fill, () => {
    truck_list(edit app)
    if app.draft() is some(draft) {
      ticket_form(edit app, draft)
    } else {
      ui.panel("Ticket", width: :fill, padding: (1, 1), () => how_to_choose(edit app))
    }
  })

  if is_letter_pressed('v', "vehicle") { app.ask(:find_vehicle) }
  if app.draft() is some(draft) { ticket_keys(edit app, draft) }
}

fn truck_list(edit app: App) {
  drafts = app.desk.drafts.values()
  ui.panel("Open tickets: {drafts.size}", width: :fixed(26), () => {
    if app.truck is some(position) {
      selected = ui.list("trucks", drafts.size, position, at => truck_row(drafts[at]))
      if selected != position { app.select_truck(selected) }
    } else {
      // A `ui.list` would highlight one of them.
      ui.scroll_list("waiting", drafts.size, takes_focus: false, at => {
        truck_row(drafts[at])
        if ui.is_clicked() { app.select_truck(at) }
      })
    }
  })
}

fn truck_row(draft: Draft) {
  visit = draft.visit
  if draft.corrects is some(original) {
    figures(visit.vehicle, ["fix {serial.label(original)}"], 7, caution)
  } else {
    figures(visit.vehicle, [clock_time(visit.arrived), visit.load.departure().with_commas()], 7)
  }
}

fn how_to_choose(edit app: App) {
  last = Size.of(app.desk.drafts.size - 1)
    else return ui.text("No trucks are on site. Press v when one arrives.")
  ui.text("No truck is selected. Press v for a vehicle,")
  ui.text("Down for the first, or Up for the last.")
  if ui.is_pressed(:down) { app.select_truck(0) }
  if ui.is_pressed(:up) { app.select_truck(last) }
}

fn ticket_form(edit app: App, draft: Draft) {
  title = "{draft.title()}  {draft.visit.customer}"
  ui.panel(title.trim(), width: :fill, padding: (1, 0), () => ui.with_size((_, height) => {
    // This part takes what room is left, so that its warnings can't squeeze the charges.
    ui.column(height: :fill, () => weights(edit app, draft))
    ui.separator()
    charges(draft.quote(), app.settings, max(height - other_rows, least_charge_rows))

    // The row of help below has no room for this key.
    ui.row(gap: 1, () => {
      ui.column(width: :fill, height: :at_most(2), () => widgets.show_way(draft.way()))
      ui.label("p change", style: muted)
    })
  }))
}

fn weights(edit app: App, draft: Draft) {
  visit = draft.visit

  // The list keeps its last column for a scrollbar.
  figures("", ["Scale kg ", "Net kg "], figure_width, muted)
  app.row = ui.list("rows", visit.load.legs.size + 1, app.row, row => form_row(visit, row))
  stored_weight(app, visit)
  for warning in advice.warnings(app.desk, draft, app.settings) { ui.text(warning, style: caution) }
}

fn form_row(visit: Visit, row: Size) {
  load = visit.load
  at = Size.of(row - 1) else return figures(
    "Arrived {visit.arrived.date} {clock_time(visit.arrived)}",
    [load.arrival.with_commas(), ""],
    figure_width,
  )

  reading = load.legs[at].after.with_commas()
  trailer = "Trailer, {load.trailer_at(at).with_commas()} kg"
  drop_off = load.drop_off_at(at) else return figures(trailer, [reading, ""], figure_width)
  figures(drop_off.material.name, [reading, drop_off.kg.with_commas()], figure_width)
  if visit.stored is not none and row == load.legs.size { ui.label("  On the stored empty weight") }
  if drop_off.is_contaminated { ui.label("  Contaminated", style: caution) }
  if load.trailer_at(at) > 0 { ui.label("  {trailer}") }
}

fn stored_weight(app: App, visit: Visit) {
  stored = app.desk.empty_weights.get(visit.vehicle)
    else return ui.label("No stored empty weight", style: muted)
  style = if app.desk.weight_refusal(stored, app.now.date) is none { muted } else { caution }
  ui.label(
    "Empty weight {stored.kg.with_commas()} kg, {advice.standing(app.desk, stored, app.now.date)}",
    style: style,
  )
}

data ChargeRow { title: Text, amount: Money }

// The running price, in at most `room` rows and one for the total.
fn charges(quote: Quote, settings: Site, room: Size) {
  var rows = List<ChargeRow>()
  for charge in quote.charges {
    title = "{charge.material.name}{if charge.is_minimum() { ", minimum" } else { "" }}"
    rows.push(ChargeRow { title, amount: charge.base })
    if charge.contaminated_kg > 0 {
      rows.push(ChargeRow { title: "  Surcharge", amount: charge.surcharge })
    }
  }

  for row in fitted(rows, room) { amount_row(row.title, settings.amount(row.amount)) }
  amount_row("Total", settings.amount(quote.total), strong)
}

// If the rows don't all fit, the last one that does stands for the rest.
fn fitted(rows: [ChargeRow], room: Size) -> List<ChargeRow> {
  require room > 0
  claim result.size == min(rows.size, room)
  claim result.sum(row => row.amount.units) == rows.sum(row => row.amount.units)

  if rows.size <= room { return rows }
  (shown, rest) = (rows[..room - 1], rows[room - 1..])
  shown + [ChargeRow { title: "{rest.size} more", amount: rest.sum(row => row.amount) }]
}

// The title gives way to the amount, which wraps if its currency sign is too long for one row.
fn amount_row(title: Str, amount: Str, style: Style = Style {}) {
  ui.row(gap: 1, style: style, () => {
    ui.label(title, width: :fill)
    ui.text(amount, align: :right, width: :at_most(widest_amount))
  })
}

fn ticket_keys(edit app: App, draft: Draft) {
  visit = draft.visit
  if is_letter_pressed('w', "weigh") { app.ask(:material(:new_leg)) }
  if is_letter_pressed('s', "stored") { app.use_stored_weight(visit.vehicle) }
  if ui.is_pressed(:enter, help: "close") {
    app.ask(if draft.corrects is none { :close } else { :reason })
  }

  if is_letter_pressed('p') { app.ask(:way) }
  if is_letter_pressed('c', "customer") { app.ask(:customer, visit.customer) }
  if is_letter_pressed('n', "number") { app.ask(:vehicle, visit.vehicle) }
  if is_letter_pressed('d', "discard") { app.ask(:discard) }

  // These have a row of help to themselves, since one row can't hold every key.
  if is_letter_pressed('k') { app.ask(:reweigh) }
  if app.selected_leg() is some(leg) { leg_keys(edit app, visit, leg) }
  ui.label(
    "Selected line: k kg  m material  x contaminated  t trailer  delete remove",
    style: muted,
  )
}

fn leg_keys(edit app: App, visit: Visit, leg: Size) {
  if visit.load.legs[leg].tip is some(tip) {
    if is_letter_pressed('x') {
      app.make_edit(:set_contaminated(leg, not tip.is_contaminated))
    }

    if is_letter_pressed('t') { app.ask_for_trailer(leg) }
  }

  if is_letter_pressed('m') { app.ask(:material(:change(leg))) }
  if ui.is_pressed(:delete) { app.remove_leg(leg, visit.load.legs[leg].after) }
}
