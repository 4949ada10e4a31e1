import ./helpers { price_in, verdict }

test "a labelled price is read whatever follows it" {
  expect price_in("Bici. Precio: 250 negociables. Casco aparte por 20 €") == "250 €"
  expect price_in("Bici, precio 250 no negociable") == "250 €"
  expect price_in("Bici. Precio - 250") == "250 €"
  expect price_in("Bici a buen precio 21 velocidades") == "none"
}

test "spaces group thousands only between a label and the currency" {
  expect price_in("Bici. Precio: 1 200 €") == "1200 €"
  expect price_in("Precio: 12 500,50 euros") == "12500.50 €"
  expect price_in(each("Precio: 250 700c", "Precio: 250 600 123 456")) == "250 €"
  expect price_in("Talla 26 150 €") == "150 €"
}

test "any other numbers in a row are read one by one" {
  gap = each("  ", " \u{a0}", "\t", "\u{2009}", "-", "/", " - ", ", ", "\n")
  expect price_in("Precio: 25{gap}200 €") == "25 €"
  expect price_in("Precio: 25 200{gap}300 €") == "25 €"

  rest = each("20 €", "2000 €", "1.200 €", "2,5 €", "200,5 300 €", "200", "200. €", "200 europeas")
  expect price_in("Precio: 25 {rest}") == "25 €"
  expect price_in("Precio: {each("1200", "1.200")} 300 €") == "1200 €"
  expect price_in("Precio: 2,5 300 €") == "2.50 €"
  expect price_in("A buen precio 1 200 €") == "200 €"
}

test "spaced groups that are no valid amount give no price" {
  expect price_in("Precio: 1 200{each(",5555", ".5.3", " 000".repeat(6))} €") == "none"
}

test "a labelled price can have a space in its thousands" {
  text = "Bici. Precio: 1{each(" ", "\u{a0}", "\u{202f}")}200 €"
  expect verdict("bici >1000", text) == :found and verdict("bici <100", text) == :near
  expect verdict(`200 "1 200"`, text) == :found and verdict("1200", text) == :near
}

test "limits are judged by the labelled price" {
  with_helmet = "Bici. Precio: 250 negociables. Casco aparte por 20 €"
  expect verdict("bici >=200", with_helmet) == :found
  expect verdict("bici <100", with_helmet) == :near

  fixed = "Bici, precio 250 no negociable"
  expect verdict("bici <300", fixed) == :found
  expect verdict("negociable", fixed) == :by_accident
}

// What else an ad may say about numbers. None of it labels the price.
table OtherAmount | text: Str {
  nothing         | ""
  helmet          | "Casco aparte por 20 €"
  cheap_lock      | "Candado a buen precio 15 €"
  gears           | "A buen precio 21 velocidades"
  good_value      | "Gran calidad-precio 10 puntos"
  when_new        | "Precio original 900 €"
}

table Lead | text: Str {
  line     | "\n"
  stop     | ". "
  comma    | ","
  colon    | ": "
  bracket  | " ("
  quote    | " «"
  dash     | " - "
  bullet   | " -"
  slash    | " / "
  bold     | " *"
  emoji    | "💰"
  keycap   | " 1\u{fe0f}\u{20e3} "
}

table Label | text: Str {
  bare      | "precio "
  colon     | "Precio: "
  tight     | "PRECIO:"
  dash      | "Precio - "
  long_dash | "Precio — "
  emoji     | "Precio 👉 "
  sign      | "Precio: €"
  far_sign  | "Precio: € "
  unit      | "Precio €: "
  final     | "Precio final: "
  bracketed | "PRECIO (de venta):"
  signed    | "Precio no negociable €"
  shouted   | "Precio: ¡€"
  next_line | "Precio fijo:\r\n€ "
}

table AfterAmount | text: Str {
  nothing         | ""
  currency        | "€"
  word            | " negociables"
  denial          | " no negociable"
  amount          | " o 30 € al mes"
  number          | " 21 velocidades"
  dash            | " - talla M"
}

test "the labelled price alone decides a limit, whatever is around it" (
  before: List<OtherAmount>,
  lead: Lead,
  label: Label,
  asked: u16,
  after_amount: AfterAmount,
  after: List<OtherAmount>,
) {
  opening = before.map(other => other.text).join(". ")
  ending = after.map(other => other.text).join(". ")
  start = if opening.is_empty() { "" } else { "{opening}{lead.text}" }
  text = "{start}{label.text}{asked}{after_amount.text}. {ending}"
  expect verdict(">={asked} <={asked}", text) == :found
  expect verdict("<{asked}", text) == :near and verdict(">{asked}", text) == :near
}

table Notation | thousands: Str | point: Str {
  bare         | ""             | ","
  spanish      | "."            | ","
  english      | ","            | "."
  handwritten  | "."            | "'"
  swiss        | "'"            | "."
  phone        | "."            | "’"
  phone_swiss  | "’"            | ","
  turned       | "."            | "‘"
  acute        | "."            | "´"
  grave        | "."            | "`"
}

// Writes 1,200 euros and 50 cents as 1.200,50, or as 1.200,5 if it's short.
fn Notation.write(self, cents: Int, is_short: Bool) -> Text {
  euros = (cents / 100).with_commas().replace(",", @thousands)
  decimals = (cents % 100).zero_pad(2)
  if not is_short { return "{euros}{@point}{decimals}" }
  if decimals == "00" { euros } else { "{euros}{@point}{decimals.trim_suffix("0")}" }
}

data Labelled {
  lead: Lead,
  label: Label,
  cents: u32,
  notation: Notation,
  is_short: Bool,
  after_amount: AfterAmount,
}

fn Labelled.text(self) -> Text {
  "{@lead.text}{@label.text}{@notation.write(@cents, @is_short)}{@after_amount.text}"
}

// None of these has a number straight after a label.
table Unpriced | text: Str {
  none_at_all  | "Bici"
  open         | "Precio a convenir"
  ended        | "Precio: €. 21 velocidades"
  next_line    | "Precio:\n21 velocidades"
  later_line   | "Precio:\n\n20 € el casco"
  in_a_shop    | "Precio en tienda: 900 €"
  gears        | "Precio negociable 21 velocidades"
}

test "the first of several labelled prices decides a limit, to the cent" (
  opening: Unpriced,
  first: Labelled,
  others: List<Labelled>,
  buyers_notation: Notation,
) {
  text = opening.text + first.text() + others.map(other => " y{other.text()}").join("")
  asked = Int(first.cents)
  for limit in max(asked - 1, 0)..=asked + 1 {
    written = buyers_notation.write(limit, is_short: true)
    expect verdict("<{written}", text).is_match == (asked < limit)
    expect verdict("<={written}", text).is_match == (asked <= limit)
    expect verdict(">{written}", text).is_match == (asked > limit)
    expect verdict(">={written}", text).is_match == (asked >= limit)
  }
}

table Space | text: Str {
  plain     | " "
  no_break  | "\u{a0}"
  narrow    | "\u{202f}"
}

table Currency | text: Str {
  sign         | "€"
  spaced_sign  | "\u{a0}€"
  singular     | " euro"
  plural       | " Euros"
  code         | " EUR"
}

type Leading = Int where 1 <= it <= 999
type Thousands = Int where 0 <= it <= 999
type Groups = List<(Space, Thousands)> where it.size <= 4

test "a labelled price in spaced groups decides a limit, to the cent" (
  lead: Lead,
  label: Label,
  leading: Leading,
  groups: Groups,
  decimals: (Notation, u8)?,
  currency: Currency,
  after_amount: AfterAmount,
) {
  var amount = "{leading}", asked: Int = leading * 100
  for (space, group) in groups {
    amount.add("{space.text}{group.zero_pad(3)}")
    asked = asked * 1000 + group * 100
  }

  if decimals is some((notation, cents)) {
    amount.add("{notation.point}{(cents % 100).zero_pad(2)}")
    asked += cents % 100
  }

  text = "Casco 20 €{lead.text}{label.text}{amount}{currency.text} {after_amount.text}"
  limit = Notation.bare.write(asked, is_short: true)
  expect verdict(">={limit} <={limit}", text) == :found
  expect verdict("<{limit}", text) == :near and verdict(">{limit}", text) == :near
}

// What may come after "Precio", and whether the two are then a label.
table Qualifier | text: Str             | is_label: Bool {
  final         | "final"               | true
  sale          | "de venta"            | true
  fixed         | "FIJO"                | true
  open          | "negociable"          | true
  firm          | "no\u{a0} negociable" | true
  shop          | "en tienda"           | false
  original      | "original"            | false
  retail        | "de venta al público" | false
  half          | "venta"               | false
  mixed         | "no fijo"             | false
  both          | "final negociable"    | false
  cut           | "no, negociable"      | false
}

// Which numbers a label counts for.
type Numbers = any_number | euros | no_number

table Marks  | text: Str    | after_precio: Numbers | after_longer: Numbers {
  space      | " "          | :any_number           | :euros
  dash       | " — "        | :any_number           | :euros
  emoji      | "👉"         | :any_number           | :euros
  colon      | ":"          | :any_number           | :any_number
  bold       | "* : 👉 "    | :any_number           | :any_number
  shout      | ": ¡"        | :euros                | :euros
  line       | ":\n"        | :euros                | :euros
  windows    | ":* \r\n - " | :euros                | :euros
  shout_line | ":\n¡¡"      | :euros                | :euros
  blank_line | ":\n \n"     | :no_number            | :no_number
  bare_line  | "\n"         | :no_number            | :no_number
  bare_shout | " ¡"         | :no_number            | :no_number
  late_colon | "\n: "       | :no_number            | :no_number
  question   | ": ¿"        | :no_number            | :no_number
  ended      | ":.\n"       | :no_number            | :no_number
  comma      | ", "         | :no_number            | :no_number
}

table Figure | text: Str        | euros: Int | is_in_euros: Bool {
  bare       | "450"            | 450        | false
  gears      | "21 velocidades" | 21         | false
  touching   | "26 €150"        | 26         | false
  ungrouped  | "1 200"          | 1          | false
  suffixed   | "450€"           | 450        | true
  prefixed   | "€ 450"          | 450        | true
  spaced     | "1 200 euros"    | 1200       | true
}

test "each label decides a limit for just the numbers that it counts for" {
  (marks, figure) = (each(Marks.all), each(Figure.all))
  var labels: List<(Text, Numbers)> = [("Precio", marks.after_precio)]
  for qualifier in Qualifier.all {
    counted: Numbers = if qualifier.is_label { marks.after_longer } else { :no_number }
    labels.push(("Precio {qualifier.text}", counted))
    labels.push(("precio ( {qualifier.text} )", counted))
    labels.push(("Precio. {qualifier.text}", :no_number))
    labels.push(("Precio ({qualifier.text}", :no_number))
    labels.push(("A buen precio {qualifier.text}", :no_number))
  }

  for (label, counted) in labels {
    counts = counted is :any_number or (counted is :euros and figure.is_in_euros)
    asked = if counts { figure.euros } else { 777 }
    text = "Casco 20 €. {label}{marks.text}{figure.text}. Precio: 777"
    expect verdict(">={asked} <={asked}", text) == :found and verdict("<{asked}", text) == :near
  }
}

test "a labelled number that's no amount meets no limit, whatever follows" (
  label: Label,
  others: List<Labelled>,
) {
  for number in ["1.2.3", "250,5555", "99999999999999999999"] {
    text = "Casco 20 €. {label.text}{number}{others.map(other => " y{other.text()}").join("")}"
    expect verdict(">=0", text) == :near
  }
}
