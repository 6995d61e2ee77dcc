// weighbridge FOLDER
//
// The scale operator's desk at a waste transfer station.
import cli
import io
import screen_io { ScreenIo }
import terminal
import extra/term_ui as ui
import ./site { Site }
import ./view

// Runs the weighbridge ticket desk. Its settings and records are kept in FOLDER.
data Options { folder: cli.File }

Options is cli.Cli { folder as "FOLDER" }

// How long the program has to finish after a signal such as SIGTERM.
const time_to_stop = 5s

// Takes over the terminal, runs the view until it ends, and then puts the terminal back.
fn run_on_screen(settings: Site) -> ui.Ending {
  (ending, received) = terminal.full_screen(time_to_stop, screen => with ScreenIo = screen.io() {
    ui.run_without_undo(view: (edit provider) => with ui.View = edit provider {
      view.show(settings)
    })
  })

  // If a signal stopped the program, it exits by that signal once main has returned.
  if received is some(signal) { Signals.exit_with_signal(signal) }
  ending
}

fn main() -> u8 {
  options = cli.read<Options>("weighbridge") catch e { return cli.report(e) }
  folder = options.folder.path()
  io.make_folders(folder) catch e { return io.report(1, "weighbridge: {e}") }
  settings = site.load(folder) catch e {
    return io.report(1, "weighbridge: can't use site.json: {e}")
  }

  ending = run_on_screen(settings) catch e {
    return io.report(1, "weighbridge: can't use the terminal: {e}")
  }

  match ending {
    :quit => 0
    :interrupted => 130  // as a shell reports Ctrl-C
  }
}
