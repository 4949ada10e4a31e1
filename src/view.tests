// A Session runs the view with no terminal.
import system { FakeDisk }

const up = "\x1b[A"
const escape = "\x1b"
const ctrl_q = "\x11"
const ctrl_r = "\x12"
const ctrl_s = "\x13"
const ctrl_z = "\x1a"

with Fs, Disk = FakeDisk.new()

type Screen { app: App, session: ui.Session }

fn Screen.new(text: Str) -> Screen {
  Screen { app: App.new(text), session: ui.Session.new((100, 30)) }
}

// Types the keys, and returns the text on the screen.
fn Screen.press(edit self, keys: Str) -> Text {
  _ = @render()
  @session.send_keys(keys)
  @render().text()
}

fn Screen.render(edit self) -> tui.Frame {
  @session.render((edit provider) => with ui.View = edit provider { show(edit @app, "ad.txt") })
}

test "the caret moves between lines, and a change can be undone and redone" {
  var screen = Screen.new("")
  expect screen.press("Bici\rroja{up}s").contains("Bicis")
  _ = screen.press(ctrl_z)
  expect screen.app.text() == "Bici\nroja"
  _ = screen.press(ctrl_r)
  expect screen.app.text() == "Bicis\nroja"
}

test "the title says whether there's anything to save" {
  var screen = Screen.new("Bici")
  expect screen.press("s").contains("(not saved)")
  expect not screen.press(ctrl_s).contains("(not saved)")
  expect Fs.files["ad.txt"] == "Bicis"
}

test "quitting asks first if there are changes" {
  var screen = Screen.new("Bici")
  expect screen.press("s{ctrl_q}").contains("Save your changes")
  expect not screen.press(escape).contains("Save your changes") and not screen.session.has_quit()
  _ = screen.press("\x7f{ctrl_q}")
  expect screen.session.has_quit()
}
