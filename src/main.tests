// These tests run the real main on a fake terminal. Time is simulated, so waiting takes no time.
import sockets { FakeSignals }
import system { FakeDisk, FakeEnv, FakeLog, FakeStdin, FakeStdout }
import unix { FakeTerminal }
import ./keys { backspace, ctrl_c, ctrl_q, ctrl_s, delete, pasted, to_accidents }

with Env = FakeEnv { vars: Map(), arguments: ["searches.txt", "ad.txt"] },
  Fs, Disk, FileInfo = disk_with_searches(),
  Log = FakeLog.new(),
  Signals = FakeSignals.new(),
  Stdin = FakeStdin { input: [], stays_open: true },
  Stdout, Console = FakeStdout.new(),
  Terminal = FakeTerminal.new()

fn disk_with_searches() -> FakeDisk {
  var disk = FakeDisk.new()
  disk.files["searches.txt"] = copy "70 bici montaña <200\n".bytes
  disk
}

fn logged(message: Str) -> Bool { Log.lines.any(line => line.contains(message)) }

test "a new ad is typed and saved, and the terminal is put back" {
  run_as_written()  // If a key were lost, the program would rightly keep running.
  Stdin.after(1s, "Bici de montaña\r150 €{ctrl_s}{ctrl_q}")
  expect main() == 0 and Terminal.mode is :normal
  expect Fs.files["ad.txt"] == "Bici de montaña\n150 €"
}

test "the searches are matched against the ad that's opened" {
  run_as_written()
  Fs.files["ad.txt"] = copy "Bici de montaña, 150 €".bytes
  Stdin.after(1s, ctrl_q)
  expect main() == 0 and Stdout.out.contains("Found: 1, popularity 70")
}

test "a dismissal lasts until she quits, and changes no file" {
  run_as_written()
  Fs.files["ad.txt"] = copy "Bici, no de montaña, 150 €".bytes
  files = copy Fs.files
  Stdin.after(1s, "{to_accidents}{delete}")
  Stdin.after(2s, ctrl_q)
  expect main() == 0 and Stdout.out.contains("1 search dismissed.") and Fs.files == files

  Stdout.out.clear()
  Stdin.after(3s, ctrl_q)
  expect main() == 0 and Stdout.out.contains("By accident: 1, popularity 70")
  expect not Stdout.out.contains("dismissed")
}

test "a mistake in the searches is reported with its line" {
  run_as_written()
  Fs.files["searches.txt"] = copy "5 bici\n9 bici <poco\n".bytes
  expect main() == 1 and logged("line 2 of the searches: a price limit")
}

test "a missing file of searches is reported" {
  run_as_written()
  _ = Fs.files.swap_remove("searches.txt")
  expect main() == 1 and logged("can't read the searches")
}

test "the searches can't be opened as the ad" {
  run_as_written()
  Env.arguments = ["searches.txt", "searches.txt"]
  expect main() == 1 and logged("different files")
}

test "an ad that's opened keeps its bytes" {
  run_as_written()
  Fs.files["ad.txt"] = copy "\u{feff}Bici\r\n\tsilli\u{301}n\n".bytes
  Stdin.after(1s, "roja{ctrl_q}\r")
  expect main() == 0
  expect Fs.files["ad.txt"] == "\u{feff}Bici\r\n\tsilli\u{301}n\nroja"
}

table Typing | keys: Str            | text: Str {
  word       | "Sillín"             | "Sillín"
  space      | " "                  | " "
  enter      | "\r"                 | "\n"
  accent     | "e\u{301}"           | "e\u{301}"
  emoji      | "🚲"                 | "🚲"
  corrected  | "ñ{backspace}"       | ""
  paste      | pasted("a\tb \r\nc") | "a\tb \nc"
  save       | ctrl_s               | ""
}

table Leaving  | keys: Str {
  save_first   | "{ctrl_s}{ctrl_q}"
  when_asked   | "{ctrl_q}\r"
  after_ctrl_c | "{ctrl_c}\r"
}

test "the file has just what was opened and what was typed after it" (
  opened: Text,
  typed: List<Typing>,
  leaving: Leaving,
) {
  run_as_written()
  Fs.files["ad.txt"] = copy opened.bytes
  Stdin.after(1s, typed.map(step => step.keys).join("") + leaving.keys)
  expect main() == 0 and Fs.files.keys().sorted() == ["ad.txt", "searches.txt"]
  expect Fs.files["ad.txt"] == opened + typed.map(step => step.text).join("")
}

test "a power cut leaves the old ad or the new, and the new once she's told that it's saved" {
  run_as_written()
  Fs.files["ad.txt"] = copy "Bici".bytes
  changes = each(1..=8)  // The last of these comes after the save has finished.
  Fs.power_loss_after = changes
  Stdin.after(1s, " roja{ctrl_s}")
  Signals.after(2s, :term)
  _ = main()
  Disk.restart(each(0..4))
  is_saved = Stdout.out.contains("Saved.")
  expect Fs.files["ad.txt"] == "Bici roja" or (Fs.files["ad.txt"] == "Bici" and not is_saved)
  expect is_saved or (changes < 8 and Stdout.out.ends_with("Bici roja\n"))
}

test "changes are discarded only when she says so" {
  run_as_written()
  Stdin.after(1s, "Bici{ctrl_c}{ctrl_c}")
  Stdin.after(2s, "\t\r")
  expect main() == 0 and not Fs.files.has("ad.txt")
}

test "a save that fails leaves the old ad, and doesn't quit" {
  run_as_written()
  Fs.files["ad.txt"] = copy "Bici".bytes
  Fs.free_bytes = 0
  Stdin.after(1s, " roja{ctrl_q}\r")
  Stdin.after(2s, "{ctrl_q}\t\r")
  expect main() == 0 and Stdout.out.contains("Not saved")
  expect Fs.files["ad.txt"] == "Bici"
}

test "after SIGTERM the terminal is put back, and unsaved work is printed" {
  run_as_written()
  Stdin.after(1s, "Bici roja")
  Signals.after(2s, :term)
  _ = main()
  expect Terminal.mode is :normal and Signals.exit_signal == :term
  expect Stdout.out.ends_with("Bici roja\n") and logged("the unsaved ad is printed above")
}

test "after SIGTERM nothing is said to be unsaved if it was saved" {
  run_as_written()
  Stdin.after(1s, "Bici roja{ctrl_s}")
  Signals.after(2s, :term)
  _ = main()
  expect logged("interrupted") and not logged("unsaved") and Fs.files["ad.txt"] == "Bici roja"
}

test "an ad that isn't UTF-8 is left alone" {
  run_as_written()
  Fs.files["ad.txt"] = [0xf1]
  expect main() == 1 and logged("can't read the ad") and Fs.files["ad.txt"] == [0xf1]
}

test "it says so if there's no terminal" {
  run_as_written()
  Terminal.attached = false
  expect main() == 1 and logged("can't use the terminal")
}
