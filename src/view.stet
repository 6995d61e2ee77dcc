// What the screen shows, and what each key does.
import extra/term_ui as ui
import ./site { Site }

pub fn show(settings: Site) {
  ui.panel(
    settings.name,
    height: :fill,
    () => for material in settings.materials {
      ui.label("{material.name}, {material.bay}: {settings.amount(material.per_tonne)} a tonne")
    },
  )
  if ui.is_pressed(:char('q'), help: "quit") { ui.quit() }
  ui.key_help()
}
