const bicycle = "Bicicleta de montaña, frenos de disco. No es eléctrica. Sin casco. 150 €"

fn for_bicycle(text: Str) -> Verdict { verdict(text, bicycle) }

fn verdict(text: Str, ad_text: Str) -> Verdict { judge(search.parse(text, 1), Ad.read(ad_text)) }

test for_bicycle {
  "MONTAÑA bicicletas"       => :found
  `"freno de discos"`        => :found
  `"disco de freno"`         => :near
  "bicicleta roja"           => :near
  "bicicleta roja rojas"     => :near
  "bicicleta roja plegable"  => :missed
  "bicicleta -plegable"      => :found
  "bicicleta -disco"         => :near
  `bicicleta -"de paseo"`    => :found
  "bicicleta -electrica"     => :near
  "bicicleta electrica"      => :misled
  "bicicleta electrica roja" => :near
  `"es eléctrica"`           => :misled
  "bicicleta sin casco"      => :found
  `"sin casco"`              => :found
  "<150"                     => :near
  "<150,01"                  => :found
  "<=150"                    => :found
  "<=149,99"                 => :near
  ">=150"                    => :found
  ">150"                     => :near
  "roja >150"                => :missed
}

test verdict {
  "casco", "Sin casco de adulto. Con casco de niño" => :found
  `"casco de adulto"`, "Sin casco de adulto. Con casco de niño" => :misled
  "bici de montaña", "Bici montaña, no es de paseo" => :found
  "bici <300", "Bici"                               => :near
  "bici >=0", "Bici"                                => :near
  `"bici roja"`, "Bici. Roja"                       => :found
  `"bici roja"`, "roja bici"                        => :near
  "-bici", ""                                       => :found
}

test "limits are judged by the labelled price" {
  with_helmet = "Bici. Precio: 250 negociables. Casco aparte por 20 €"
  expect verdict("bici >=200", with_helmet) == :found
  expect verdict("bici <100", with_helmet) == :near

  fixed = "Bici, precio 250 no negociable"
  expect verdict("bici <300", fixed) == :found
  expect verdict("negociable", fixed) == :misled
}

// What else an ad may say about numbers. None of it labels the price.
table Aside  | text: Str {
  nothing    | ""
  helmet     | "Casco aparte por 20 €"
  cheap_lock | "Candado a buen precio 15 €"
  gears      | "A buen precio 21 velocidades"
  good_value | "Gran calidad-precio 10 puntos"
  when_new   | "Precio original 900 €"
}

table Lead | text: Str {
  line     | "\n"
  stop     | ". "
  comma    | ","
  colon    | ": "
  bracket  | " ("
  quote    | " «"
  dash     | " - "
  bullet   | " -"
  slash    | " / "
  bold     | " *"
  emoji    | "💰"
  keycap   | " 1\u{fe0f}\u{20e3} "
}

table Label | text: Str {
  bare      | "precio "
  colon     | "Precio: "
  tight     | "PRECIO:"
  dash      | "Precio - "
  long_dash | "Precio — "
  emoji     | "Precio 👉 "
  sign      | "Precio: €"
  far_sign  | "Precio: € "
  unit      | "Precio €: "
  final     | "Precio final: "
  bracketed | "PRECIO (de venta):"
  signed    | "Precio no negociable €"
  shouted   | "Precio: ¡€"
  next_line | "Precio fijo:\r\n€ "
}

table Sequel | text: Str {
  nothing    | ""
  currency   | "€"
  word       | " negociables"
  denial     | " no negociable"
  amount     | " o 30 € al mes"
  number     | " 21 velocidades"
  dash       | " - talla M"
}

test "the labelled price alone decides a limit, whatever is around it" (
  before: List<Aside>,
  lead: Lead,
  label: Label,
  asked: u16,
  sequel: Sequel,
  after: List<Aside>,
) {
  opening = before.map(aside => aside.text).join(". ")
  ending = after.map(aside => aside.text).join(". ")
  start = if opening.is_empty() { "" } else { "{opening}{lead.text}" }
  text = "{start}{label.text}{asked}{sequel.text}. {ending}"
  expect verdict(">={asked} <={asked}", text) == :found
  expect verdict("<{asked}", text) == :near and verdict(">{asked}", text) == :near
}

table Notation | thousands: Str | point: Str {
  bare         | ""             | ","
  spanish      | "."            | ","
  english      | ","            | "."
  handwritten  | "."            | "'"
  swiss        | "'"            | "."
  phone        | "."            | "’"
  phone_swiss  | "’"            | ","
  turned       | "."            | "‘"
  acute        | "."            | "´"
  grave        | "."            | "`"
}

// Writes 1,200 euros and 50 cents as 1.200,50, or as 1.200,5 if it's short.
fn Notation.write(self, cents: Int, is_short: Bool) -> Text {
  euros = (cents / 100).with_commas().replace(",", @thousands)
  decimals = (cents % 100).zero_pad(2)
  if not is_short { return "{euros}{@point}{decimals}" }
  if decimals == "00" { euros } else { "{euros}{@point}{decimals.trim_suffix("0")}" }
}

data Labelled {
  lead: Lead,
  label: Label,
  cents: u32,
  notation: Notation,
  is_short: Bool,
  sequel: Sequel,
}

fn Labelled.text(self) -> Text {
  "{@lead.text}{@label.text}{@notation.write(@cents, @is_short)}{@sequel.text}"
}

// None of these has a number straight after a label.
table Unpriced | text: Str {
  none_at_all  | "Bici"
  open         | "Precio a convenir"
  ended        | "Precio: €. 21 velocidades"
  next_line    | "Precio:\n21 velocidades"
  later_line   | "Precio:\n\n20 € el casco"
  in_a_shop    | "Precio en tienda: 900 €"
  gears        | "Precio negociable 21 velocidades"
}

test "the first of several labelled prices decides a limit, to the cent" (
  opening: Unpriced,
  first: Labelled,
  others: List<Labelled>,
  buyers_notation: Notation,
) {
  text = opening.text + first.text() + others.map(other => " y{other.text()}").join("")
  asked = Int(first.cents)
  for limit in max(asked - 1, 0)..=asked + 1 {
    written = buyers_notation.write(limit, is_short: true)
    expect verdict("<{written}", text).is_match == (asked < limit)
    expect verdict("<={written}", text).is_match == (asked <= limit)
    expect verdict(">{written}", text).is_match == (asked > limit)
    expect verdict(">={written}", text).is_match == (asked >= limit)
  }
}

table Space | text: Str {
  plain     | " "
  no_break  | "\u{a0}"
  narrow    | "\u{202f}"
}

table Currency | text: Str {
  sign         | "€"
  spaced_sign  | "\u{a0}€"
  singular     | " euro"
  plural       | " Euros"
  code         | " EUR"
}

type Leading = Int where 1 <= it <= 999
type Thousands = Int where 0 <= it <= 999
type Groups = List<(Space, Thousands)> where it.size <= 4

test "a labelled price in spaced groups decides a limit, to the cent" (
  lead: Lead,
  label: Label,
  leading: Leading,
  groups: Groups,
  decimals: (Notation, u8)?,
  currency: Currency,
  sequel: Sequel,
) {
  var amount = "{leading}", asked: Int = leading * 100
  for (space, group) in groups {
    amount.add("{space.text}{group.zero_pad(3)}")
    asked = asked * 1000 + group * 100
  }

  if decimals is some((notation, cents)) {
    amount.add("{notation.point}{(cents % 100).zero_pad(2)}")
    asked += cents % 100
  }

  text = "Casco 20 €{lead.text}{label.text}{amount}{currency.text} {sequel.text}"
  limit = Notation.bare.write(asked, is_short: true)
  expect verdict(">={limit} <={limit}", text) == :found
  expect verdict("<{limit}", text) == :near and verdict(">{limit}", text) == :near
}

// What may come after "Precio", and whether the two are then a label.
table Qualifier | text: Str             | is_label: Bool {
  final         | "final"               | true
  sale          | "de venta"            | true
  fixed         | "FIJO"                | true
  open          | "negociable"          | true
  firm          | "no\u{a0} negociable" | true
  shop          | "en tienda"           | false
  original      | "original"            | false
  retail        | "de venta al público" | false
  half          | "venta"               | false
  mixed         | "no fijo"             | false
  both          | "final negociable"    | false
  cut           | "no, negociable"      | false
}

// Which numbers a label counts for.
type Counted = any_number | euros | no_number

table Link   | text: Str    | after_precio: Counted | after_longer: Counted {
  space      | " "          | :any_number           | :euros
  dash       | " — "        | :any_number           | :euros
  emoji      | "👉"         | :any_number           | :euros
  colon      | ":"          | :any_number           | :any_number
  bold       | "* : 👉 "    | :any_number           | :any_number
  shout      | ": ¡"        | :euros                | :euros
  line       | ":\n"        | :euros                | :euros
  windows    | ":* \r\n - " | :euros                | :euros
  shout_line | ":\n¡¡"      | :euros                | :euros
  blank_line | ":\n \n"     | :no_number            | :no_number
  bare_line  | "\n"         | :no_number            | :no_number
  bare_shout | " ¡"         | :no_number            | :no_number
  late_colon | "\n: "       | :no_number            | :no_number
  question   | ": ¿"        | :no_number            | :no_number
  ended      | ":.\n"       | :no_number            | :no_number
  comma      | ", "         | :no_number            | :no_number
}

table Figure | text: Str        | euros: Int | is_in_euros: Bool {
  bare       | "450"            | 450        | false
  gears      | "21 velocidades" | 21         | false
  touching   | "26 €150"        | 26         | false
  ungrouped  | "1 200"          | 1          | false
  suffixed   | "450€"           | 450        | true
  prefixed   | "€ 450"          | 450        | true
  spaced     | "1 200 euros"    | 1200       | true
}

test "each label decides a limit for just the numbers that it counts for" {
  (link, figure) = (each(Link.all), each(Figure.all))
  var labels: List<(Text, Counted)> = [("Precio", link.after_precio)]
  for qualifier in Qualifier.all {
    counted: Counted = if qualifier.is_label { link.after_longer } else { :no_number }
    labels.push(("Precio {qualifier.text}", counted))
    labels.push(("precio ( {qualifier.text} )", counted))
    labels.push(("Precio. {qualifier.text}", :no_number))
    labels.push(("Precio ({qualifier.text}", :no_number))
    labels.push(("A buen precio {qualifier.text}", :no_number))
  }

  for (label, counted) in labels {
    counts = counted is :any_number or (counted is :euros and figure.is_in_euros)
    asked = if counts { figure.euros } else { 777 }
    text = "Casco 20 €. {label}{link.text}{figure.text}. Precio: 777"
    expect verdict(">={asked} <={asked}", text) == :found and verdict("<{asked}", text) == :near
  }
}

test "a labelled number that's no amount meets no limit, whatever follows" (
  label: Label,
  others: List<Labelled>,
) {
  for number in ["1.2.3", "250,5555", "99999999999999999999"] {
    text = "Casco 20 €. {label.text}{number}{others.map(other => " y{other.text()}").join("")}"
    expect verdict(">=0", text) == :near
  }
}

test "nothing in a list of what isn't included is a real find" {
  lists = "Bici. No incluye casco, candado o luces. No incluyo: cesta y bomba"
  expect verdict("bici", lists) == :found
  expect verdict(each("casco", "candado", "luces", "cesta", "bomba"), lists) == :misled
}

test "what follows a denial and isn't in its list is a real find" {
  text = "No incluye casco y tiene luces. No incluye cesta, talla M. Sin golpes y frenos nuevos"
  expect verdict(each("luces", "talla", "frenos"), text) == :found
  expect verdict(each("casco", "cesta", "golpes"), text) == :misled
}

test "a denial ends at a dash, a slash or an emoji, and a phrase doesn't" {
  text = "Bici sin golpes - Frenos de disco / Sin óxido ✅ Talla M"
  expect verdict(each("frenos", `"talla M"`), text) == :found
  expect verdict(each("golpes", "óxido", `"golpes frenos"`), text) == :misled
}

test "a denial reaches back as far as a dash, and through a joined word" {
  text = "Bici roja - Casco no incluido. Cesta - no incluida. Sin porta-bultos. Sin luces/candado"
  expect verdict("bici roja", text) == :found
  expect verdict(each("casco", "cesta", "bultos", "candado"), text) == :misled
}

test "saying that it's unused doesn't make the bicycle absent" {
  unused = "Vendo por falta de uso bicicleta sin estrenar Orbea"
  expect verdict(each("bicicleta", "orbea"), unused) == :found
  expect verdict("uso", unused) == :misled
  expect verdict(`"bicicleta de montaña"`, "Vendo por no usar bicicleta de montaña") == :found
}

test "a thing is absent whatever it's said not to be included in" {
  expect verdict("casco", "El casco no se incluye en la venta") == :misled
  expect verdict("casco", "El casco no viene incluido en el precio") == :misled

  text = "Vendo Orbea. Casco no incluido con la bicicleta"
  expect verdict("casco", text) == :misled and verdict("bicicleta", text) == :found
}

test "a bicycle that's no e-bike isn't a real find for one" {
  expect verdict("e-bike", each("Bici urbana. No es una e-bike", "Bici (no E-Bike)")) == :misled
  expect verdict("e-bike", "Vendo e-bike sin casco") == :found
}

test "“no incluido” in brackets denies the thing before them" {
  text = "Bici roja con casco (no incluido)"
  expect verdict("casco", text) == :misled and verdict("bici roja", text) == :found
}

test "a bicycle that includes nothing else isn't absent itself" {
  expect verdict("bici", "Bici roja - No se incluye ningún accesorio") == :found
}

test "a list of what isn't included can have a heading" {
  text = "Bici. No incluye {each("accesorios", "lo siguiente")}: casco, luces y candado."
  expect verdict(each("casco", "luces", "candado"), text) == :misled
}

test "“u” and “e” join absent things, as “o” and “y” do" {
  expect verdict("luces", "No incluye casco, luces u otros accesorios") == :misled
  expect verdict("óxido", "Sin uso u óxido") == :misled
  expect verdict("casco", "Casco e inflador no incluidos") == :misled
}

test "asking for one absence doesn't excuse another" {
  text = "Bici sin golpes. No es eléctrica"
  asked = each(`"sin golpes" eléctrica`, "sin golpes, eléctrica", "sin golpes -niño eléctrica")
  expect verdict("bici {asked}", text) == :misled
}

test "the marks that a phone or a word processor puts in mean what the plain ones do" {
  expect verdict("bici <100", "Bici por 199’99 €") == :near
  expect verdict("bici <100", "Bici. Precio: 1’200 €") == :near
  expect verdict("27,5", "Ruedas de 27´5") == :found
  expect verdict("bici –niño", "Bici de niño") == :near
  expect verdict("bici ≤300", "Bici. Precio: 250 €") == :found
}

test "a bracket doesn't turn “no incluido” on to the wrong thing" {
  text = "Bici. Casco no incluido (talla M)"
  expect verdict("casco", text) == :misled and verdict("talla", text) == :found
  expect verdict("orbea", "Bici Orbea (precio no incluido)") == :found
}

test "“no se incluyen” and “No incluidas:” open lists of what isn't included" {
  text =
    "Bici. No se incluyen el casco, luces y candado. No incluidas: cesta, bomba o parrilla. Talla M"
  expect verdict(each("bici", "talla"), text) == :found
  expect verdict(each("casco", "luces", "candado", "cesta", "bomba", "parrilla"), text) == :misled
}

test "what a thing isn't included in begins no list" {
  text = "El casco no se incluye en la venta y las luces son nuevas"
  expect verdict("luces", text) == :found and verdict("casco", text) == :misled
}

test "a list of what isn't included can have a line for each thing" {
  text = "Bici\nNo incluye:\n- casco\n  * soporte para móvil\n• luces y candado\nTalla M\n- Frenos nuevos"
  expect verdict(each("casco", "soporte", "luces", "candado"), text) == :misled
  expect verdict(each("bici", "móvil", "talla", "frenos"), text) == :found
}

test "a labelled price can have a space in its thousands" {
  text = "Bici. Precio: 1{each(" ", "\u{a0}", "\u{202f}")}200 €"
  expect verdict("bici >1000", text) == :found and verdict("bici <100", text) == :near
  expect verdict(`200 "1 200"`, text) == :found and verdict("1200", text) == :near
}

test "a buyer's “sin” covers only the first term that names something" {
  text = "Bici sin golpes ni óxido. No es eléctrica"
  expect verdict("bici sin golpes eléctrica", text) == :misled
  expect verdict("bici sin golpes ni óxido", text) == :found

  rigid = "Bici sin doble suspensión"
  expect verdict(`sin "doble suspensión"`, rigid) == :found
  expect verdict("sin doble suspensión", rigid) == :misled
}
