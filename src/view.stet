// The whole screen: a heading, the work, and the keys that can be pressed.
import extra/term_ui as ui
import extra/tui { Style }
import ./app { App, Screen }
import ./billing
import ./dialogs
import ./fleet
import ./form
import ./history
import ./units { clock_time }
import ./widgets { is_letter_pressed }

// This runs again after every key or timer, so change the state only inside a handler.
pub fn show(edit app: App) {
  _ = ui.every("clock", 1s)
  ui.intercept_keys(event => {
    // A notice may say what the customer owes, so a redraw or a change of window leaves it up.
    if event is :key(_, _) and event is not :key(:char('l'), :ctrl) { app.notice = none }
    false
  })

  heading(app)
  screen_bar(edit app)
  match app.screen {
    :scale => form.show(edit app)
    :tickets => history.show_tickets(edit app)
    :tonnage => history.show_tonnage(edit app)
    :empty_weights => fleet.show(edit app)
    :accounts => billing.show(edit app)
    :takings => history.show_takings(edit app)
  }

  if app.prompt is some(prompt) {
    dialogs.show(edit app, prompt)
  } else {
    widgets.show_notice(app.notice)
    ui.key_help()
  }
}

fn heading(app: App) {
  ui.row(gap: 1, padding: (1, 0), () => {
    ui.label(app.settings.name, style: Style { bold: true }, width: :fill)
    ui.label("{app.now.date} {clock_time(app.now)}")
  })
}

fn screen_bar(edit app: App) {
  ui.row(() => {
    for screen in Screen.all {
      key = u8('1' + Int(screen))
      ui.label(" {Char(key)} {screen.title} ", style: Style { reverse: screen == app.screen })
      if ui.is_pressed(:char(Char(key))) { (app.screen, app.month) = (screen, none) }
    }

    ui.spacer()
    ui.label("q Quit ")
    if is_letter_pressed('q') { ui.quit() }
  })
}
