// The questions that are asked over a screen.
import extra/term_ui as ui
import ./app { App, Prompt, Purpose }
import ./desk { Draft }
import ./pricing
import ./widgets { figures, is_letter_pressed, strong }

pub fn show(edit app: App, prompt: Prompt) {
  // A title names its truck, so that a weight isn't typed for the wrong one.
  draft = app.draft()
  truck = draft?.visit.vehicle else ""
  match prompt {
    :find_vehicle => find_vehicle(edit app)
    :arrival(arriving) =>
      ask_for_text(edit app, "{arriving}: arrival", "Weight on the scale, in kg")
    :customer => ask_for_text(edit app, "{truck}: customer", "Name or account, if any")
    :vehicle => ask_for_text(edit app, "{truck}: change the number", "The right vehicle number")
    :material(purpose) => material_menu(edit app, truck, purpose)
    :reading(tip) => ask_for_text(
      edit app,
      "{truck}: after {tip?.material.name else "dropping the trailer"}",
      "Weight on the scale, in kg",
    )
    :reweigh => ask_for_text(
      edit app,
      "{truck}: change a weight",
      "The right weight for the selected line, in kg",
    )
    :trailer(_) => ask_for_text(
      edit app,
      "{truck}: dropped trailer",
      "The weight of the trailer that was left during the selected drop-off, in kg. Type 0 if there was none.",
    )
    :discard => confirm_discard(edit app, draft else panic("a ticket is selected"))
    :close => confirm_close(edit app, draft else panic("a ticket is selected"))
  }
}

// The title is also the dialog's name, so each question starts afresh.
fn dialog(edit app: App, title: Str, children: fn(edit App)) {
  ui.dialog(title, title, width: :fixed(62), () => {
    children(edit app)
    widgets.show_notice(app.notice)
    if ui.is_pressed(:escape, help: "back") { app.dismiss() }
    ui.key_help()
  })
}

fn answer(edit app: App, question: Str) {
  ui.text(question)
  ui.row(() => {
    ui.label("> ")
    if ui.text_input("answer", edit app.typed) { app.submit() }
  })
}

fn ask_for_text(edit app: App, title: Str, question: Str) {
  dialog(edit app, title, (edit inner) => answer(edit inner, question))
}

fn find_vehicle(edit app: App) {
  dialog(edit app, "Vehicle", (edit inner) => {
    answer(edit inner, "Its number, or part of one that's on site")
    if ui.has_changed("typed", inner.typed) { inner.choice = 0 }
    choices = inner.vehicle_choices()
    inner.choice = ui.list(
      "choices",
      choices.size,
      inner.choice,
      takes_focus: false,
      height: :fixed(5),
      at => {
        is_open = inner.desk.open_ticket_for(choices[at]) is not none
        figures(choices[at], [if is_open { "open ticket" } else { "new arrival" }], 12)
      },
    )
  })
}

fn material_menu(edit app: App, truck: Str, purpose: Purpose) {
  dialog(edit app, "{truck}: what was left?", (edit inner) => {
    for material in copy inner.settings.materials {
      figures(
        "{material.key}  {material.name}",
        [material.bay, "{inner.settings.amount(material.per_tonne)}/t"],
        12,
      )
      if is_letter_pressed(material.key[0]) { inner.choose_material(purpose, material) }
    }

    ui.label("-  Only a trailer")
    if ui.is_pressed(:char('-')) { inner.choose_material(purpose, none) }
  })
}

fn confirm_discard(edit app: App, draft: Draft) {
  dialog(edit app, "{draft.visit.vehicle}: discard", (edit inner) => {
    ui.text("Discard this open ticket? Nothing will be charged.")
    if is_letter_pressed('y', "discard") { inner.discard(draft) }
  })
}

fn confirm_close(edit app: App, draft: Draft) {
  dialog(edit app, "{draft.visit.vehicle}: close the ticket", (edit inner) => {
    charges = pricing.charges_for(draft.visit.load)
    figures("Net weight", ["{charges.sum(charge => Int(charge.kg)).with_commas()} kg"], 12)
    figures("Total", [inner.settings.amount(pricing.total(charges))], 12, strong)
    if ui.is_pressed(:enter, help: "close and print") { inner.close(draft, :stands) }
  })
}
