// hidden-cells TABLE PUBLISHED
//
// Hides the small counts in a table, and shows when its totals would still give them away.
import cli
import io
import screen_io { ScreenIo }
import terminal
import extra/term_ui as ui
import ./storage { Files }
import ./view { App }

claim never uses files except [files.read, Files.save, Files.export]

// Edits TABLE, a CSV file of counts, and exports it to PUBLISHED once its small counts are safe.
data Options { source: cli.File, published: cli.File }

Options is cli.Cli { source as "TABLE", published as "PUBLISHED" }

// How long the program has to finish after a signal such as SIGTERM.
const time_to_stop = 5s

// Takes over the terminal, runs the view until it ends, and then puts the terminal back.
fn run_on_screen(edit app: App) -> ui.Ending {
  options = ui.Options { uses_mouse: false, uses_alt: false }
  (ending, received) = terminal.full_screen(time_to_stop, screen => with ScreenIo = screen.io() {
    ui.run(edit app, options, (edit draft, edit provider) => with ui.View = edit provider {
      view.show(edit draft)
    })
  })

  // If a signal stopped the program, it exits by that signal once main has returned.
  if received is some(signal) { Signals.exit_with_signal(signal) }
  ending
}

fn main() -> u8 {
  options = cli.read<Options>("hidden-cells") catch e { return cli.report(e) }
  paths = Files {
    source: options.source.path(),
    published: options.published.path(),
    published_folder: "{options.published.setting().parent_folder()}",
  }

  loaded = paths.load() catch e {
    return io.report(1, "hidden-cells: can't open the table: {e}")
  }

  var app = App.new(loaded, paths)
  ending = run_on_screen(edit app) catch e {
    return io.report(1, "hidden-cells: can't use the terminal: {e}")
  }

  match ending {
    :quit => 0
    :interrupted => 130  // as a shell reports Ctrl-C
  }
}
