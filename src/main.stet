// whofinds SEARCHES AD
//
// Edits a classified ad, and shows which buyers' searches would find it.
import cli
import io
import printf
import screen_io { ScreenIo }
import terminal
import extra/term_ui as ui
import ./app { App }
import ./catalog { Catalog }
import ./view

// Edits the ad in AD, and shows which of the searches in SEARCHES would find it. Each line of
// SEARCHES has a popularity and a search, as in: 880 bici "de montaña" -eléctrica <=300
data Options { searches: cli.File, ad: cli.File }

Options is cli.Cli { searches as "SEARCHES", ad as "AD" }

// How long the program has to finish after a signal such as SIGTERM.
const time_to_stop = 5s

// The only file that's written is the ad, by the view's `save`, whose claims say what it writes.
claim never uses files except [io.read_text, io.is_same_file, view.save]

type Failure { message: LogLine }

fn load_searches(path: Path) -> Catalog {
  text = io.read_text(path) catch e { fail Failure { message: "can't read the searches: {e}" } }
  catalog.parse(text) catch bad {
    fail Failure { message: "line {bad.line_number} of the searches: {bad.message}" }
  }
}

// An ad that isn't there yet is created when it's first saved.
fn load_ad(path: Path) -> Text {
  io.read_text(path) catch e {
    if e.reason is :missing { return "" }
    fail Failure { message: "can't read the ad: {e}" }
  }
}

// Takes over the terminal, runs the view until it ends, and then puts the terminal back.
fn run_on_screen(edit app: App, ad_path: Path) -> ui.Ending {
  (ending, received) = terminal.full_screen(time_to_stop, screen => with ScreenIo = screen.io() {
    ui.run(edit app, (edit draft, edit provider) => with ui.View = edit provider {
      view.show(edit draft, ad_path)
    })
  }) catch e {
    fail Failure { message: "can't use the terminal: {e}" }
  }

  // If a signal stopped the program, it exits by that signal once main has returned.
  if received is some(signal) { Signals.exit_with_signal(signal) }
  ending
}

fn run(options: Options) {
  (searches_path, ad_path) = (options.searches.path(), options.ad.path())
  searches = load_searches(searches_path)
  text = load_ad(ad_path)
  is_same = io.is_same_file(searches_path, ad_path) catch e { fail Failure { message: "{e}" } }
  if is_same {
    fail Failure { message: "the searches and the ad have to be different files" }
  }

  var app = App.new(searches, text)
  if run_on_screen(edit app, ad_path) is :quit { return }

  if app.has_unsaved_changes() {
    for line in app.text().lines() { Console.print(printf.replace_control_chars(line)) }
    fail Failure { message: "interrupted, so the unsaved ad is printed above" }
  }

  fail Failure { message: "interrupted" }
}

fn main() -> u8 {
  options = cli.read<Options>("whofinds") catch e { return cli.report(e) }
  run(options) catch failure { return io.report(1, "whofinds: {failure.message}") }
  0
}
