// raindrops [--seed N]
//
// Shows a rainy car window on the terminal until the user quits.
import cli
import io
import screen_io { ScreenIo }
import terminal
import extra/term_ui as ui
import ./app { App }
import ./glass { Glass }
import ./view

// Drops slide only in a tick of the ride, which gives them the car's own speed.
claim never uses Glass.slide except [App.tick]

// Nor does anything else bring rain or dry a trail, so those wait whenever the ride does.
claim never uses Glass.catch_rain except [App.tick, App.fit]
claim never uses Glass.dry except [App.tick]

// Only a bet moves a mark from one drop to another.
claim never uses Glass.pick except [App.bet]

// Races raindrops down the back window of a car.
data Options {
  seed: u32?,  // start from the same rain each time
}

Options is cli.Cli { seed as "--seed N" }

// How long the program has to finish after a signal such as SIGTERM.
const time_to_stop = 5s

// Takes over the terminal, runs the view until it ends, and then puts the terminal back.
fn run_on_screen(edit app: App) -> ui.Ending {
  options = ui.Options { uses_mouse: false, uses_alt: false }
  (ending, received) = terminal.full_screen(time_to_stop, screen => with ScreenIo = screen.io() {
    ui.run(edit app, options, (edit draft, edit provider) => with ui.View = edit provider {
      view.show(edit draft)
    })
  })

  // If a signal stopped the program, it exits by that signal once main has returned.
  if received is some(signal) { Signals.exit_with_signal(signal) }
  ending
}

fn main() -> u8 {
  options = cli.read<Options>("raindrops") catch e { return cli.report(e) }
  var app = App.new(options.seed else u32(Random.below(1 << 32)))
  app.set_palette(terminal.palette(:output))
  ending = run_on_screen(edit app) catch e {
    return io.report(1, "raindrops: can't use the terminal: {e}")
  }

  match ending {
    :quit => 0
    :interrupted => 130  // as a shell reports Ctrl-C
  }
}
