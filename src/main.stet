// old-water [FILE]
//
// Runs the model on the terminal until the user quits, and then prints its report.
import cli
import io
import screen_io { ScreenIo }
import terminal
import extra/term_ui as ui
import ./app { App }
import ./comparison
import ./look
import ./report
import ./sample
import ./view
import ./village_file { Flaw }

// Shows how water ages in a village's mains, and what flushing a dead end achieves.
data Options {
  file: cli.File?,  // the village to open, and where k keeps it
}

Options is cli.Cli { file as "FILE" }

// Nothing but keeping writes a file.
claim never uses files except [files.read, App.keep]

// How long the program has to finish after a signal such as SIGTERM.
const time_to_stop = 5s

// Takes over the terminal, runs the view until it ends, and then puts the terminal back.
fn run_on_screen(edit app: App) -> ui.Ending {
  // Only single keys are read, so the mouse is left to the terminal, and Esc never starts Alt.
  options = ui.Options { uses_mouse: false, uses_alt: false }
  (ending, received) = terminal.full_screen(time_to_stop, screen => with ScreenIo = screen.io() {
    ui.run(edit app, options, (edit draft, edit provider) => with ui.View = edit provider {
      view.show(edit draft)
    })
  })

  // If a signal stopped the program, it exits by that signal once main has returned.
  if received is some(signal) { Signals.exit_with_signal(signal) }
  ending
}

fn main() -> u8 {
  options = cli.read<Options>("old-water") catch e { return cli.report(e) }
  var app = match options.file {
    none => App.new(sample.lived_in())
    some(file) => App.open(file.path()) catch e {
      return match e {
        io.Error(error) => io.report(1, "old-water: can't open {error}")
        Flaw(flaw) => io.report(1, "old-water: can't open {file}: {flaw.message}")
      }
    }
  }

  ending = run_on_screen(edit app) catch e {
    return io.report(1, "old-water: can't use the terminal: {e}")
  }

  match ending {
    :quit => {
      Console.print("{look.date(app.village.now)}\n\n{report.of(app.village).text()}")
      if not app.trials.is_empty() {
        Console.print("\n{comparison.of_village(app.trials).text()}")
      }

      0
    }
    :interrupted => 130  // as a shell reports Ctrl-C
  }
}
