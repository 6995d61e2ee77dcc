// Small pieces that the screens share.
import extra/term_ui as ui
import extra/tui { Style }
import ./app { Notice }
import ./way { Way }

pub const muted = Style { dim: true }
pub const strong = Style { bold: true }
pub const caution = Style { color: :yellow, bold: true }

// A shortcut that also works with Caps Lock on, as it may be for vehicle numbers.
pub fn is_letter_pressed(letter: u8, help: Str = "") -> Bool {
  is_lower = ui.is_pressed(:char(Char(letter)), help: help)
  is_upper = letter.is_letter() and ui.is_pressed(:char(Char(letter.upper_ascii())))
  is_lower or is_upper
}

// A row of text, with figures in columns of this width at its right.
pub fn figures(text: Str, cells: [Text], width: Size, style: Style = Style {}) {
  ui.row(style: style, () => {
    ui.label(text, width: :fill)
    for cell in cells {
      ui.label(cell, align: :right, width: :fixed(max(width, cell.size + 1)))
    }
  })
}

pub fn show_way(way: Way) { ui.text("Payment: {way.title()}") }

pub fn show_notice(notice: Notice?) {
  shown = notice else return
  ui.text(shown.text, style: Style {
    color: if shown.is_problem { :red } else { :green },
    bold: true,
  })
}
