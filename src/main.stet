// thermal
//
// Shows the worksheet on the terminal until the forecaster quits.
import cli
import io
import screen_io { ScreenIo }
import terminal
import extra/term_ui as ui
import ./form { Form }
import ./view
import ./worksheet { Worksheet }

// Forecasts the day's thermals from the morning's readings.
data Options is cli.Cli {}

// How long the program has to finish after a signal such as SIGTERM.
const time_to_stop = 5s

// With the mouse off, text can be selected as usual. With Alt off, Esc and a quick digit are two
// keys.
const screen_options = ui.Options { uses_mouse: false, uses_alt: false }

// Takes over the terminal, runs the view until it ends, and then puts the terminal back.
fn run_on_screen(edit form: Form) -> ui.Ending {
  (ending, received) = terminal.full_screen(time_to_stop, screen => with ScreenIo = screen.io() {
    ui.run(edit form, screen_options, (edit draft, edit provider) => with ui.View = edit provider {
      view.show(edit draft)
    })
  })

  // If a signal stopped the program, it exits by that signal once main has returned.
  if received is some(signal) { Signals.exit_with_signal(signal) }
  ending
}

fn main() -> u8 {
  _ = cli.read<Options>("thermal") catch e { return cli.report(e) }
  var form = Form.new(Worksheet.new(), :metric)
  ending = run_on_screen(edit form) catch e {
    return io.report(1, "thermal: can't use the terminal: {e}")
  }

  match ending {
    :quit => 0
    :interrupted => 130  // as a shell reports Ctrl-C
  }
}
