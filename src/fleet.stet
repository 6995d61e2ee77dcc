// The empty weights screen: every truck that has one stored.
import extra/term_ui as ui
import extra/tui { Style }
import ./advice
import ./app { App }
import ./empty_weight { EmptyWeight }
import ./widgets { caution, is_letter_pressed }

const columns = [
  ui.TableColumn { title: "Vehicle" },
  ui.TableColumn { title: "Empty kg", width: :fixed(9), align: :right },
  ui.TableColumn { title: "Weighed", width: :fixed(11), align: :right },
  ui.TableColumn { title: "Standing", width: :fixed(26) },
]

pub fn show(edit app: App) {
  trucks = app.stored_vehicles()
  ui.panel("Stored empty weights: {trucks.size}", height: :fill, padding: (1, 0), () => {
    app.stored_row = ui.table_list(
      "weights",
      columns,
      trucks.size,
      app.stored_row,
      (row, column) => { cell(app, app.desk.empty_weights[trucks[row]], column) },
    )
  })

  if is_letter_pressed('w', "weigh an empty truck") { app.ask(:empty_vehicle) }
  if trucks.get(app.stored_row) is some(truck) and is_letter_pressed('u', "mark as doubtful") {
    app.doubt(app.desk.empty_weights[truck])
  }
}

fn cell(app: App, stored: EmptyWeight, column: Size) {
  style = if app.desk.weight_refusal(stored, app.now.date) is none { Style {} } else { caution }
  match column {
    0 => ui.label(stored.vehicle)
    1 => ui.label(stored.kg.with_commas(), align: :right)
    2 => ui.label("{stored.weighed_on}", align: :right)
    else => ui.label(advice.standing(app.desk, stored, app.now.date), style: style)
  }
}
