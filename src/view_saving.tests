// Saving and quitting.
import system { FakeDisk }
import ./keys {
  backspace, ctrl_c, ctrl_o, ctrl_q, ctrl_r, ctrl_s, ctrl_z, escape, left, pasted, right, shift_tab,
  to_accidents,
}
import ./screen { Screen, dialog_rows, numbers_in_title, panel }
import ./screen_samples { bicycle_ad, sample_ad, sample_searches }

with Fs, Disk = FakeDisk.new()

test "the sample ad is reworded and saved as README.md shows" {
  var screen = Screen.with_searches(sample_searches.utf8_lossy(), sample_ad.utf8_lossy(), (80, 24))
  opened = screen.press("")
  expect numbers_in_title(opened, "Found") == ["11", "13,200"]
  expect numbers_in_title(opened, "By accident") == ["4", "4,640"]
  expect numbers_in_title(opened, "One term short") == ["17", "14,900"]

  saved = screen.press("{to_accidents}{"\r".repeat(6)}{ctrl_s}")
  expect saved.contains("Saved. No search finds it by accident.")
  expect numbers_in_title(saved, "Found") == ["12", "15,100"]
  expect panel(saved, "By accident").is_empty()
  expect numbers_in_title(saved, "One term short") == ["19", "17,000"]
  expect Fs.files["ad.txt"] == """
    {sample_ad.utf8_lossy().lines()[..2].join("\n")}
    Funciona solo a pedales. Se vende solo lo descrito.
    Precio: 180 €, precio fijo.

    """
}

test "an accident is found, reworded and saved" {
  var screen = Screen.new("Bicicleta\nNo es eléctrica\n99 €")
  expect screen.press(ctrl_s).contains("It still attracts 1 search by accident.")
  underlined = screen.render().runs().flat_map(row => row.filter(run => run.style.underline))
  expect underlined.any(run => run.text == "eléctrica" and run.style.color == :red)

  advice = panel(screen.press("{to_accidents}\r{escape}"), "At the caret: eléctrica").join(" ")
  expect advice.contains("Funciona solo a pedales")

  saved = screen.press("{backspace.repeat(15)}Funciona solo a pedales{ctrl_s}")
  expect saved.contains("No search finds it by accident.")
  expect panel(saved, "Found").has("400 bicicleta -eléctrica")
  expect Fs.files["ad.txt"] == "Bicicleta\nFunciona solo a pedales\n99 €"
}

test "the title says whether there's anything to save" {
  var screen = Screen.new("Bici")
  expect screen.press("s").contains("(not saved)")
  expect not screen.press(ctrl_s).contains("(not saved)")
  expect Fs.files["ad.txt"] == "Bicis"
}

test "Ctrl-S writes nothing while a rewording is open" {
  var screen = Screen.with_thing_searches("Bicicleta. Sin casco.")
  _ = screen.press(" Roja")
  opened = screen.reword_search("casco")
  expect screen.press(ctrl_s) == opened and Fs.files.is_empty()
  expect screen.field() == "Se vende solo lo descrito."
}

test "quitting asks first if there are changes" {
  var screen = Screen.new("Bici")
  expect screen.press("s{ctrl_q}").contains("Save your changes")
  expect not screen.press(escape).contains("Save your changes") and not screen.session.has_quit()
  _ = screen.press("{backspace}{ctrl_q}")
  expect screen.session.has_quit()
}

test "Ctrl-C asks before it quits, even in a dialog" {
  var screen = Screen.new("Bicicleta")
  expect screen.press("s{shift_tab}\r{ctrl_c}").contains("Save your changes")
}

test "typing on after a stray Ctrl-Q discards nothing" {
  var screen = Screen.new("Bici")
  expect screen.press("s{ctrl_q}nuevay").contains("Save your changes")
  expect not screen.session.has_quit()
}

test "quitting asks first if she has changed the field, which is never saved" {
  quit = each(ctrl_c, ctrl_q)
  var screen = Screen.with_bicycle_searches(bicycle_ad)
  _ = screen.reword("luces")
  asked = screen.press("x{left}{quit}")
  expect asked.contains("Save your changes") and asked.contains("The rewording won't be saved")

  // This is "Keep editing".
  kept = screen.press("\t\t\ry")
  expect not kept.contains("Save your changes") and not screen.session.has_quit()
  expect dialog_rows(kept)[2] == "Vendo bicicleta con luces.yx"

  _ = screen.press("{quit}\r")
  expect screen.session.has_quit() and Fs.files["ad.txt"] == bicycle_ad
}

test "quitting doesn't ask about an offer that she hasn't changed" {
  var screen = Screen.with_bicycle_searches(bicycle_ad)
  _ = screen.reword("casco")
  _ = screen.press(each(ctrl_c, ctrl_q))
  expect screen.session.has_quit()
}

test "if saving to quit fails, she's told, and is back in the field" {
  Fs.free_bytes = 0
  var screen = Screen.with_bicycle_searches("Bici")
  expect screen.press("s{ctrl_o} roja{ctrl_c}\r").contains("Not saved:")
  _ = screen.press("s")
  expect screen.field() == "Bicis rojas" and not screen.session.has_quit()
}

test "quitting asks if a failed save may have left other text in the file" {
  Fs.files["ad.txt"] = copy "Bici".bytes
  var screen = Screen.new("Bici")
  Fs.failing_changes = [each(0..=8)]
  _ = screen.press("s{ctrl_s}")
  shown = screen.press("{backspace}{ctrl_q}")
  expect Fs.files["ad.txt"] == "Bici" or shown.contains("Save your changes")
}

table Move  | keys: Str {
  letter    | "ñ"
  space     | " "
  enter     | "\r"
  backspace | backspace
  paste     | pasted("\t🚲 \r\n")
  undo      | ctrl_z
  redo      | ctrl_r
  tab       | "\t"
  back_tab  | shift_tab
  right     | right
  escape    | escape
  reword    | ctrl_o
  save      | ctrl_s
  quit      | ctrl_q
  interrupt | ctrl_c
}

// More than the changes to the disk that one save makes.
type DiskChange = Int where 0 <= it <= 8

// A move with a number is made on a disk that lets that many changes through, and fails the next.
test "whatever she presses, only her text is saved, and only Discard drops it" (
  moves: List<(Move, DiskChange?)>,
) {
  Fs.files["ad.txt"] = copy "Bicicleta".bytes
  var screen = Screen.new("Bicicleta"), first_field: Text? = none
  for (move, fault) in moves + [(Move.interrupt, none)] {
    Fs.failing_changes = if fault is some(changes) { [changes] } else { [] }
    (was_shown, old_file) = (screen.press(""), copy Fs.files["ad.txt"])
    is_asked = was_shown.contains("Save your changes")
    button = if is_asked and move is :enter | :space { screen.session.focused_name() } else { none }
    is_rewording = screen.field() is not none
    is_save = button == "save" or (move is :save and screen.app.dialog is none and not is_rewording)
    (old_text, old_field) = (screen.app.text(), screen.field())
    if not is_rewording {
      first_field = none
    } else if first_field is none {
      first_field = old_field
    }

    shown = screen.press(move.keys)
    is_on_disk = Fs.files["ad.txt"] == screen.app.text()
    expect Fs.files["ad.txt"] == old_file or (is_save and is_on_disk)
    if is_save and fault is none { expect is_on_disk }
    if button == "discard" or (button == "save" and fault is none) {
      expect screen.session.has_quit()
    }

    // The field reaches the ad only by Enter, and she's asked before quitting drops her work on it.
    if is_rewording and (is_asked or move is not :enter) { expect screen.app.text() == old_text }
    if is_rewording and is_asked { expect screen.field() == old_field }
    if screen.session.has_quit() {
      expect is_on_disk or button == "discard"
      if is_rewording and first_field != old_field { expect is_asked }
      return
    }

    expect is_on_disk or not shown.contains("Saved.")
    expect is_on_disk or shown.contains("(not saved)")
    if move is :interrupt { expect shown.contains("Save your changes") }
  }
}
