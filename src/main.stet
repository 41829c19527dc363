// peakfit FILE [--out RESULTS]
//
// Plots the spectrum in FILE on the terminal, and fits peaks to it.
import cli
import io
import screen_io { ScreenIo }
import terminal
import extra/term_ui as ui
import ./app { App }
import ./saving
import ./spectrum
import ./view
import ./work { Work }

// The function that checks for the spectrum is the only one that changes any file.
claim never uses files except [files.read, saving.write]

// Fits peaks to the spectrum in FILE, which has two columns of numbers.
data Options {
  file: cli.File,
  out: cli.File?,  // where s saves, in place of FILE.fit.csv in the working folder
}

Options is cli.Cli { file as "FILE", out as "-o --out" }

// How long the program has to finish after a signal such as SIGTERM.
const time_to_stop = 5s

// Takes over the terminal, runs the view until it ends, and then puts the terminal back.
fn run_on_screen(edit app: App, files: saving.Files) -> ui.Ending {
  (ending, received) = terminal.full_screen(time_to_stop, screen => with ScreenIo = screen.io() {
    ui.run(
      edit app,
      ui.Options { uses_mouse: false, uses_alt: false },
      (edit draft, edit provider) => with ui.View = edit provider {
        view.show(edit draft)
        saving.serve(edit draft, files)
      },
    )
  })

  // If a signal stopped the program, it exits by that signal once main has returned.
  if received is some(signal) { Signals.exit_with_signal(signal) }
  ending
}

fn main() -> u8 {
  // Saves know the spectrum by the very bytes that were read from it.
  claim before run_on_screen(_, given) {
    any io.read(path, _) returned contents {
      identical(path, given.spectrum) and contents == given.opened.value
    }
  }

  options = cli.read<Options>("peakfit") catch e { return cli.report(e) }
  bytes = io.read(options.file.path()) catch e { return io.report(1, "peakfit: {e}") }

  // Instruments write their headings in all sorts of encodings.
  measured = spectrum.parse(bytes.utf8_lossy()) catch e {
    return io.report(1, "peakfit: {options.file}: {e}")
  }

  name = options.file.path().name() else panic("a file that could be read has a name")
  results: Path = if options.out is some(out) { out.path() } else { "./{name}.fit.csv" }
  files = saving.Files { spectrum: options.file.path(), opened: Frozen.of(bytes), results }
  var app = App.new(name.bytes.utf8_lossy(), Work.new(measured))
  ending = run_on_screen(edit app, files) catch e {
    return io.report(1, "peakfit: can't use the terminal: {e}")
  }

  match ending {
    :quit => 0
    :interrupted => 130  // as a shell reports Ctrl-C
  }
}
