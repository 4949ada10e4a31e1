import ./denial_samples { Opening, Remark, Token, spell }
import ./helpers { absences, absent_in, verdict }

test "lists are read as the README says" {
  expect absent_in("No incluye casco, luces ni candado.") == "casco luces candado"
  expect absent_in("Casco, luces y candado no incluidos") == "luces candado"
  expect absent_in(each("Sin casco y luces", "No incluye casco - luces")) == "casco"
  expect absent_in("No incluye casco, frenos nuevos y talla M") == "casco frenos nuevos talla m"
}

test "only a closed list after “no incluye” is denied as a whole" {
  expect absent_in("No incluye casco, luces") == "casco"
  expect absent_in("No incluye casco, con luces y candado") == "casco"
  expect absent_in("No incluye casco o tiene luces") == "casco"
  expect absent_in("No incluye casco, candado y lleva luces") == "casco candado"
  expect absent_in("No incluye casco y sin golpes y frenos nuevos") == "casco golpes"
  expect absent_in("No incluye luz roja y blanca, casco y bomba") == "luz roja blanca casco bomba"
  expect absent_in("No incluye casco ni candado, frenos nuevos y talla M") == "casco candado"
  expect absent_in("No incluye casco\ny luces") == "casco"
  expect absent_in("No, incluye casco y luces") == ""
  expect absent_in("No tiene casco, candado o luces") == "casco"
  expect absent_in("No incluye casco: tiene luces y candado") == "casco"
  expect absent_in("No incluye casco, frenos: disco y tambor") == "casco"
}

test "the U of a lock is no conjunction" {
  expect absent_in("No incluye candado U con llave, casco y luces") == "candado u casco luces"
}

test "nothing in a list of what isn't included is a real find" {
  lists = "Bici. No incluye casco, candado o luces. No incluyo: cesta y bomba"
  expect verdict("bici", lists) == :found
  expect verdict(each("casco", "candado", "luces", "cesta", "bomba"), lists) == :by_accident
}

test "what follows a denial and isn't in its list is a real find" {
  text = "No incluye casco y tiene luces. No incluye cesta, talla M. Sin golpes y frenos nuevos"
  expect verdict(each("luces", "talla", "frenos"), text) == :found
  expect verdict(each("casco", "cesta", "golpes"), text) == :by_accident
}

test "a list of what isn't included can have a heading" {
  text = "Bici. No incluye {each("accesorios", "lo siguiente")}: casco, luces y candado."
  expect verdict(each("casco", "luces", "candado"), text) == :by_accident
}

test "“u” and “e” join absent things, as “o” and “y” do" {
  expect verdict("luces", "No incluye casco, luces u otros accesorios") == :by_accident
  expect verdict("óxido", "Sin uso u óxido") == :by_accident
  expect verdict("casco", "Casco e inflador no incluidos") == :by_accident
}

// What's between an opener and its first item. `lacks` has the words of a heading, which are absent
// too. An active opener takes all of these.
table Approach | text: Str                     | lacks: Str    | suits_reflexive: Bool | suits_participle: Bool {
  space        | " "                           | ""            | true                  | false
  colon        | ": "                          | ""            | true                  | true
  tight        | ":"                           | ""            | true                  | true
  spaced       | " : "                         | ""            | true                  | true
  in_price     | " en el precio "              | ""            | false                 | false
  not_any      | " ningún "                    | ""            | false                 | false
  headed       | " accesorios: "               | "accesorios " | true                  | false
  described    | " ningún extra para ciudad: " | "extra "      | false                 | false
  dashed       | ": — "                        | ""            | false                 | true
  crossed      | ": ❌ "                       | ""            | false                 | true
  none_of      | ": ningún "                   | ""            | false                 | true
}

fn Approach.suits(self, opening: Opening) -> Bool {
  match opening.kind {
    :active => true
    :reflexive => @suits_reflexive
    :participle => @suits_participle
  }
}

// `lacks` has the words of the item that name what's missing.
table Item | text: Str            | lacks: Str {
  helmet   | "casco"              | "casco"
  basket   | "la cesta"           | "cesta"
  light    | "luz de freno"       | "luz freno"
  rack     | "porta-bultos"       | "porta bultos"
  mount    | "soporte para móvil" | "soporte"
  lock     | "candado sin llave"  | "candado llave"
  manual   | "manual de uso"      | "manual uso"
}

table Closer | text: Str {
  y          | " y "
  e          | " e "
  o          | " o "
  ni         | " ni "
  comma_y    | ", y "
}

// Each of these says what there is.
table AfterList | text: Str {
  nothing       | ""
  sentence      | ". Timbre y bomba"
  remark        | ", talla M"
  has           | " y tiene timbre y bomba"
  carries       | ", lleva timbre y bomba"
  also          | " y además trae timbre"
  along         | " y con timbre"
  but           | " pero sí timbre y bomba"
}

test "a list of what isn't included denies all of its items, and nothing else" (
  approach: Approach,
  first: Item,
  middle: List<Item>,
  closer: Closer,
  last: Item,
  after_list: AfterList,
) {
  leading = [first] + middle
  list = "{leading.map(item => item.text).join(", ")}{closer.text}{last.text}"
  lacked = approach.lacks + (leading + [last]).map(item => item.lacks).join(" ")
  for opening in Opening.all.filter(opening => approach.suits(opening)) {
    for start in ["Bici roja. ", "Bici roja. \n"] {
      expect absent_in("{start}{opening.text}{approach.text}{list}{after_list.text}") == lacked
    }
  }
}

test "lists in lines are read as the README says" {
  expect absent_in("No incluye:\n- casco\n- luces y candado") == "casco luces candado"
  expect absent_in("No incluye accesorios:\n- casco") == "accesorios"
  expect absent_in("No incluye:\n{each("1.", "❌", "–", "—")} casco") == ""
  expect absent_in("No incluye:\n- casco{each("\n\n- ", ", ")}luces") == "casco"
  expect absent_in("El casco no se incluye:\n- está roto") == "casco roto"
}

test "a list of what isn't included can have a line for each thing" {
  text = "Bici\nNo incluye:\n- casco\n  * soporte para móvil\n• luces y candado\nTalla M\n- Frenos nuevos"
  expect verdict(each("casco", "soporte", "luces", "candado"), text) == :by_accident
  expect verdict(each("bici", "móvil", "talla", "frenos"), text) == :found
}

test "an opener can be a line of another list, and a mere heading doesn't end one" {
  expect absent_in("- Bici\n- No incluye:\n\n- casco") == "casco"
  expect absent_in("No incluye:\n- extras:\n- casco") == "extras casco"
  expect absent_in("No incluye:\n- extras:\n\n- casco") == "extras"
}

type Opens = always | unless_participle | not_at_all

// A line that may have a list under it. Each @ stands for an opener.
table TopLine | text: Str                 | opens: Opens {
  bare        | "@:"                      | :always
  tabbed      | "@:\t"                    | :always
  second      | "Talla M. @:"             | :always
  late        | "Luces nuevas, pero @ : " | :unless_participle
  scoped      | "En la venta @:"          | :unless_participle
  subject     | "Casco @:"                | :unless_participle
  no_colon    | "@"                       | :not_at_all
  ended       | "@:."                     | :not_at_all
  headed      | "@ accesorios:"           | :not_at_all
  has         | "Incluye:"                | :not_at_all
  answer      | "No, incluye:"            | :not_at_all
}

fn TopLine.opens_with(self, opening: Opening) -> Bool {
  @opens is :always or (@opens is :unless_participle and opening.kind is not :participle)
}

table Bullet | text: Str {
  dash       | "- "
  tight      | "-"
  asterisk   | "  * "
  dot        | "\t\u{a0}•"
}

table Newline | text: Str {
  unix        | "\n"
  windows     | "\r\n"
  padded      | " \n"
  old_mac     | "\r"
}

type Line = blank | rule | plain(Remark) | top(TopLine, Opening) | item(Bullet, List<Token>)

// Whether a line is in a list, or would be if it had a bullet.
type Place = outside | under_opener | under_item

// Each line is expected to deny what it would alone, or with "No incluye" for its bullet.
fn expect_read_by_lines(lines: [Line], newline: Newline) {
  var text = "", expected = List<Bool>(), place = Place.outside
  for line in lines {
    (bullet, said): (Str, Text) = match line {
      :blank => ("", "")
      :rule => ("", "===")
      :plain(remark) => ("", remark.text)
      :top(top, opening) => ("", top.text.replace("@", opening.text))
      :item(mark, tokens) => (mark.text, spell(tokens).trim_chars(ascii_set(" ,:")))
    }

    is_listed = line is :item(..) and place is not :outside
    text.add("{bullet}{said}{newline.text}")
    expected.extend(if is_listed { absences("No incluye {said}")[2..] } else { absences(said) })
    place = match line {
      :top(top, opening) if top.opens_with(opening) => :under_opener
      :blank if place is :under_opener => :under_opener
      else => if is_listed { :under_item } else { :outside }
    }
  }

  expect absences(text) == expected
}

test "each line of a list denies what it would after “No incluye”" (
  top: TopLine,
  opening: Opening,
  items: List<(Bullet, List<Token>)>,
  others: List<Line>,
  newline: Newline,
) {
  list = items.map(((bullet, tokens)) => Line.item(bullet, tokens))
  expect_read_by_lines([Line.top(top, opening)] + list + others, newline)
}

test "every kind of line can follow every other, under any top line" {
  kinds: List<Line> = [
    :blank,
    :rule,
    :plain(:bicycle),
    :top(:bare, :it),
    :top(:has, :it),
    :item(:dash, []),
    :item(:dot, [:casco]),
  ]
  (top, newline) = (Line.top(each(TopLine.all), each(Opening.all)), each(Newline.all))
  for first in kinds {
    for second in kinds {
      for third in kinds {
        lines: List<Line> = [top, first, second, third, :item(:asterisk, [:casco])]
        expect_read_by_lines(lines, newline)
      }
    }
  }
}

test "whatever a line of a list begins with, it's read as it would be after “No incluye”" {
  lead = each("", "(", "¡", ", ", ": ", "— ", "❌ ", "• ", "1. ", "para ", "y ", "el ", "ningún ")
  said = lead + each("casco, cesta y luces", "sin duda", "sin casco o tiene luces", "uso y cesta")
  expect absent_in("No incluye:\n{each(Bullet.all).text}{said}") == absent_in("No incluye {said}")
}
