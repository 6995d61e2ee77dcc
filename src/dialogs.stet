// The questions that are asked over a screen.
import extra/term_ui as ui
import ./app { App, Prompt }
import ./widgets { figures }

pub fn show(edit app: App, prompt: Prompt) {
  // A title names its truck, so that a weight isn't typed for the wrong one.
  truck = app.draft()?.visit.vehicle else ""
  match prompt {
    :find_vehicle => find_vehicle(edit app)
    :arrival(arriving) =>
      ask_for_text(edit app, "{arriving}: arrival", "Weight on the scale, in kg")
    :customer => ask_for_text(edit app, "{truck}: customer", "Name or account, if any")
  }
}

// The title is also the dialog's name, so each question starts afresh.
fn dialog(edit app: App, title: Str, children: fn(edit App)) {
  ui.dialog(title, title, width: :fixed(62), () => {
    children(edit app)
    widgets.show_notice(app.notice)
    if ui.is_pressed(:escape, help: "back") { app.dismiss() }
    ui.key_help()
  })
}

fn answer(edit app: App, question: Str) {
  ui.text(question)
  ui.row(() => {
    ui.label("> ")
    if ui.text_input("answer", edit app.typed) { app.submit() }
  })
}

fn ask_for_text(edit app: App, title: Str, question: Str) {
  dialog(edit app, title, (edit inner) => answer(edit inner, question))
}

fn find_vehicle(edit app: App) {
  dialog(edit app, "Vehicle", (edit inner) => {
    answer(edit inner, "Its number, or part of one that's on site")
    if ui.has_changed("typed", inner.typed) { inner.choice = 0 }
    choices = inner.vehicle_choices()
    inner.choice = ui.list(
      "choices",
      choices.size,
      inner.choice,
      takes_focus: false,
      height: :fixed(5),
      at => {
        is_open = inner.desk.open_ticket_for(choices[at]) is not none
        figures(choices[at], [if is_open { "open ticket" } else { "new arrival" }], 12)
      },
    )
  })
}
