// The searches, ads and typing that the tests of the screen share.
import ./keys {
  backspace, ctrl_o, ctrl_r, ctrl_w, ctrl_z, down, left, pasted, shift_tab, to_accidents, up,
}

pub const basic_searches = """
  900 bicicleta
  500 bicicleta eléctrica
  400 bicicleta -eléctrica
  300 mtb
  200 bicicleta -mtb
  100 bicicleta <150
  """

// Four of these find `bicycle_ad` by accident.
pub const bicycle_searches = """
  5400 bicicleta
  3100 bicicleta eléctrica
  1900 bicicleta -eléctrica <300
  1250 bicicleta <300
  870 casco bicicleta
  700 bicicleta -pedales
  390 bicicleta negociable
  280 candados
  120 luces
  """

pub const bicycle_ad = """
  Vendo bicicleta con luces. No es eléctrica. No incluye casco ni candado.
  Precio: 180 €, no negociable.
  """

// Each of these wants one thing, so the panels show how an ad's things were read.
pub const thing_searches = """
  900 bicicleta
  870 casco
  500 bicicleta <300
  280 candado
  120 luces
  90 golpes
  70 arañazos
  60 frenos
  40 accesorios
  """

// Each popularity is a different power of two, so a total says which searches are in it.
pub const rival_searches = """
  256 "frenos de disco"
  128 roja
  64 "precio 200"
  32 roja casco
  16 -disco
  8 -"bicicleta roja"
  4 <150
  2 casco -roja
  1 "de paseo"
  """

pub table Fragment | text: Str {
  bicycle          | "Bicicleta"
  brakes           | " frenos de"
  red              | ", roja"
  no_helmet        | ". Sin casco"
  open_list        | ". No incluye casco,"
  price            | ". 99 €"
  new_line         | "\n"
}

// On the ad "Bici sin casco", adding "shimano" gains, attracts by accident and loses this many of
// these searches.
pub fn shimano_searches(gained: Int, accidents: Int, lost: Int, popularity: Int) -> Text {
  var file = ""
  for n in 0..gained { file.add("{popularity} shimano -{n}\n") }
  for n in 0..accidents { file.add("{popularity} shimano casco -{n}\n") }
  for n in 0..lost { file.add("{popularity} -shimano -{n}\n") }
  file
}

pub type Digits = Int where 1 <= it <= 9

pub table Step   | keys: Str {
  bicycle        | "bicicleta "
  electric       | "eléctricas"
  deny           | " no es "
  price          | " 99€"
  label          | ". Precio: 200 "
  list           | " no incluye mtb, "
  lines          | " no se incluye:\r- "
  bullet         | "\r* mtb"
  closer         | " y "
  divider        | " - "
  unused         | " sin uso "
  accent         | "\u{301}"
  paste          | pasted("mtb.\r\n🚲")
  enter          | "\r"
  backspace      | backspace
  delete_word    | ctrl_w
  left           | left
  up             | up
  down           | down
  next_panel     | "\t"
  add_suggestion | "{shift_tab}\r\r"
  reword         | "{to_accidents}\r"
  reword_here    | ctrl_o
  undo           | ctrl_z
  redo           | ctrl_r
}

pub const sample_searches: [u8] = embed "../examples/searches.txt"

pub const sample_ad: [u8] = embed "../examples/ad.txt"
