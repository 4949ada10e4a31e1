// Types into the built program, PROGRAM, on a terminal of its own, and checks what it draws.
//
// Keep this to starting, a key or two and quitting. Test whole screens with a ui.Session.
import exec
import io
import net
import settings
import tasks
import extra/tui

// Plays the program's output on `screen`, which is a terminal emulator, until that shows `text`.
fn wait_for(terminal: net.Conn, edit screen: tui.Pane, text: Str) {
  while not screen.frame(0).text().contains(text) {
    output = tasks.limit_waits(10s, () => terminal.next()) catch _ { none }
    _ = screen.push(output else panic("it didn't show {text}, but {screen.frame(0).text()}"))
  }
}

// Of these 100,000, a quarter will find the ad, a quarter by accident, and a quarter nearly.
fn many_searches() -> Text {
  var text = ""
  for n in 1000..26_000 {
    text.add("1 bicis -{n}\n2 casco <{n}\n3 \"bici {n}\"\n4 moto {n}\n")
  }

  text
}

// These 100,000 have a total of 999,999,999, and always share one verdict.
fn alike_searches() -> Text {
  var text = "999900000 bici\n"
  for n in 1..100_000 { text.add("1 bici -{n}\n") }
  text
}

// Starts the program on these searches, lets `play` type and watch, and then quits it.
fn with_program<E>(searches: Str, columns: u16, play: fn(net.Conn, edit tui.Pane) fails E) {
  program = settings.program("PROGRAM") else panic("PROGRAM isn't set")
  options = exec.Start {
    input: :terminal,
    output: :terminal,
    rows: 24,
    columns,
    input_permit: exec.any_input(),
  }

  io.save("searches.txt", searches)
  io.remove("ad.txt")
  :started(child) =
    exec.start("{program} searches.txt ad.txt", options) else panic("it didn't start")
  terminal = Exec.stream(child, :input) else panic("it has no terminal")
  var screen = tui.Pane.new(columns, 24, 0)
  wait_for(terminal, edit screen, "Your ad")
  play(terminal, edit screen)
  terminal.add("\x11".bytes)

  // Read to the end, since it can't end while the terminal's buffer is full.
  while tasks.limit_waits(10s, () => terminal.next()) is not none {}
  if not exec.wait_for_end(child) is :exited(0) { panic("it didn't end cleanly") }
}

fn main() {
  with_program(many_searches(), 100, (terminal, edit screen) => {
    terminal.add("Bici sin casco, 99 €\x13".bytes)
    wait_for(terminal, edit screen, "Saved.")
    wait_for(terminal, edit screen, "Found: 25,000, popularity 25,000")
    wait_for(terminal, edit screen, "By accident: 25,000, popularity 50,000")
    wait_for(terminal, edit screen, "One term short: 25,000, popularity 75,000")
  })

  if io.read_text("ad.txt") != "Bici sin casco, 99 €" { panic("it didn't save what was typed") }

  with_program(alike_searches(), 80, (terminal, edit screen) => {
    wait_for(terminal, edit screen, "One term short 100,000 (999,999,999)")
    terminal.add("Sin bici".bytes)
    wait_for(terminal, edit screen, "By accident 100,000 (999,999,999)")
    terminal.add(". Bici\x13".bytes)
    wait_for(terminal, edit screen, "Saved.")
    wait_for(terminal, edit screen, "Found: 100,000, pop. 999,999,999")

    terminal.add("\x0f\x15Moto".bytes)
    wait_for(terminal, edit screen, "It would attract by accident: 100,000, popularity 999,999,999")
    wait_for(terminal, edit screen, "100,000 searches would then find it by accident.")
    terminal.add("\r\x13".bytes)
    wait_for(terminal, edit screen, "It still attracts 100,000 searches by accident.")
  })

  if io.read_text("ad.txt") != "Sin bici. Moto" { panic("it didn't save the rewording") }

  with_program("1000000000 casco\n" + alike_searches(), 80, (terminal, edit screen) => {
    terminal.add("Sin casco ni bici\t\t\t\x1b[3~\x13".bytes)
    wait_for(terminal, edit screen, "attracts 100,000 searches by accident (dismissed left out).")
    wait_for(terminal, edit screen, "1 search dismissed. Ctrl-G brings all back.")
    wait_for(terminal, edit screen, "By accident 100,000 (999,999,999)")
    terminal.add("\x07".bytes)
    wait_for(terminal, edit screen, "By accident 100,001 (1,999,999,999)")
  })
}
