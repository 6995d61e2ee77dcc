// Plays the operator: types at a desk whose screen is in memory, and reads what it shows.
import io
import system { FakeDisk }
import extra/term_ui as ui
import ./app { App }
import ./journal
import ./samples { noon, with_accounts }
import ./site { Site }
import ./view

with Fs, Disk, FileInfo, FileControl = FakeDisk.new()

pub type Operator { pub app: App, pub session: ui.Session }

// Starts the desk on whatever the test's disk holds.
pub fn Operator.new(day: Str = "2027-01-07", settings: Site = with_accounts) -> Operator {
  io.make_folders("desk")
  Operator {
    app: App("desk", settings, journal.open("desk"), noon(day)),
    session: ui.Session.new((80, 24)),
  }
}

// Returns the screen after these keys, as it's drawn.
pub fn Operator.screen_after(edit self, keys: Str) -> Text {
  @session.send_keys(keys, uses_alt: false)
  @session.render((edit provider) => with ui.View = edit provider { view.show(edit @app) }).text()
}

// The same, with each run of spaces as one, and without its borders.
pub fn Operator.press(edit self, keys: Str) -> Text {
  @screen_after(keys).replace("│", " ").words().list().join(" ")
}

// Opens a ticket, tips general waste and presses `paying`, and leaves the ticket open.
pub fn Operator.tip(edit self, truck: Str, from: Int, to: Int, paying: Str = "") -> Text {
  @press("1v{truck}\r{from}\r\rwg{to}\r{paying}")
}

// Runs the work and restarts the disk. The test is run with the power failing at each of the first
// `steps` steps of the disk, and with this many `outcomes` for what wasn't synced.
pub fn with_power_cut(steps: Size, outcomes: Size, work: fn()) {
  Disk.garbles_torn_writes = each(false, true)
  Disk.power_loss_after = each(0..steps)
  work()
  Disk.restart(each(0..outcomes))
}

// Presses keys that save and print one change, while the power fails. Returns the last screen.
pub fn Operator.press_in_power_cut(edit self, keys: Str) -> Text {
  var screen = ""
  with_power_cut(steps: 12, outcomes: 4, () => { screen = @press(keys) })
  screen
}

// A printout, with each run of spaces and line breaks as one space.
pub fn printed(shelf: Str, name: Str) -> Text {
  io.read_text("desk/{shelf}/{name}.txt").words().list().join(" ")
}

// The digits of the figure that ends this text, so kilograms for a weight and cents for an amount.
pub fn figure(text: Str) -> Int {
  last = text.trim_suffix(" kg").words().last() else panic("the text is blank")
  last.bytes.filter(byte => byte.is_digit()).to_int() else panic("{text} has no figure")
}

pub const escape = "\x1b"
pub const up = "\x1b[A"
pub const down = "\x1b[B"
pub const delete = "\x1b[3~"
pub const left = "\x1b[D"
pub const right = "\x1b[C"
pub const clear_line = "\x15"  // Ctrl-U, which empties a dialog's answer.
