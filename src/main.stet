// weighbridge FOLDER
//
// The scale operator's desk at a waste transfer station.
import cli
import io
import screen_io { ScreenIo }
import system
import terminal
import zone { Zone }
import extra/term_ui as ui
import ./app { App }
import ./journal
import ./site
import ./view

// Nothing reaches the journal without meeting the rules on `App.commit`.
claim never uses journal.Journal.commit except [App.commit]

// The sample never takes the place of a station's own prices. A journal that's empty opens only if
// no ticket or receipt has been printed.
claim before site.write_sample(_) { journal.is_empty returned true and journal.open returned _ }

// Runs the weighbridge ticket desk. Its settings and records are kept in FOLDER.
data Options { folder: cli.File }

Options is cli.Cli { folder as "FOLDER" }

// How long the program has to finish after a signal such as SIGTERM.
const time_to_stop = 5s

type Failure { message: LogLine }

// Takes over the terminal, runs the view until it ends, and then puts the terminal back.
fn run_on_screen(edit app: App, local: Zone) -> ui.Ending {
  // Esc and a quick next key are two keys to an operator, and not Alt.
  options = ui.Options { uses_alt: false }

  // Undoing an event after a panic would leave the desk behind its journal, so a panic ends the
  // run.
  (ending, received) = terminal.full_screen(time_to_stop, screen => with ScreenIo = screen.io() {
    ui.run_without_undo(options, (edit provider) => with ui.View = edit provider {
      app.now = local.to_local(Clock.now())
      view.show(edit app)
    })
  })

  // If a signal stopped the program, it exits by that signal once main has returned.
  if received is some(signal) { Signals.exit_with_signal(signal) }
  ending
}

fn run(folder: Path) -> ui.Ending {
  local = zone.local(system.time_zone()) catch e { fail Failure { message: "{e}" } }
  io.make_folders(folder) catch e { fail Failure { message: "{e}" } }

  // Two desks on one journal would give out the same ticket numbers.
  _lock = io.lock("{folder}/", 0s) catch e {
    fail Failure {
      message: if e.reason is :busy { "another desk is using that folder" } else { "{e}" },
    }
  }

  own_settings = site.load(folder) catch e { fail Failure { message: "can't use site.json: {e}" } }
  if own_settings is none {
    is_unused = journal.is_empty(folder) catch e { fail Failure { message: "{e}" } }
    if not is_unused {
      fail Failure {
        message: "site.json is missing, but journal.log isn't empty. Put site.json back.",
      }
    }
  }

  opened = journal.open(folder) catch e {
    fail Failure {
      message: match e {
        journal.Damaged(damage) =>
          "journal.log is damaged at line {damage.line}: {system.unquoted_line(damage.reason)}"
        io.Error(problem) => "{problem}"
      },
    }
  }

  // The screen says so too, but it may fail to open, and its notice goes at the first key.
  if opened.set_aside is some(name) {
    Log.line("weighbridge: the journal's end was incomplete, and is set aside in {name}")
  }

  settings = own_settings else (site.write_sample(folder) catch e {
    fail Failure { message: "can't use site.json: {e}" }
  })

  var app = App(folder, settings, opened, local.to_local(Clock.now()))
  run_on_screen(edit app, local) catch e { fail Failure { message: "can't use the terminal: {e}" } }
}

fn main() -> u8 {
  options = cli.read<Options>("weighbridge") catch e { return cli.report(e) }
  ending = run(options.folder.path()) catch e { return io.report(1, "weighbridge: {e.message}") }
  match ending {
    :quit => 0
    :interrupted => 130  // as a shell reports Ctrl-C
  }
}
