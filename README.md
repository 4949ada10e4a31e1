# Who Will Find This Ad

This is a terminal editor for someone who is selling a bicycle with a classified ad in Spanish. As you
type, it shows which buyers' searches would find the ad, and helps you to reword what attracts buyers by
accident. For example, "No es eléctrica" is found by everyone who searches for `bicicleta eléctrica`. The
screen is in English, and prices are in euros.

## Try it
Build the program, and open a copy of the sample ad with the sample searches. The terminal needs about 80
columns and 24 rows. To write a new ad, name a file that doesn't exist yet.

    stet build
    cp examples/ad.txt tmp/ad.txt
    tmp/main examples/searches.txt tmp/ad.txt

1. Look at the panels' titles. Found has 11 searches with a popularity of 13,200, By accident has 4 with
   4,640, and One term short has 17 with 14,900.
2. Press Shift-Tab three times to go to By accident.
3. Press Enter. A dialog offers "Funciona solo a pedales." for "No es eléctrica.", and shows that you'd
   be rid of one search with 3,100 and gain one with 1,900. Press Enter again to accept it.
4. Press Enter four more times, to open and accept the other two offers. Found now has 12 with 15,100, By
   accident is empty, and One term short has 19 with 17,000.
5. Press Ctrl-S. The last row says "Saved. No search finds it by accident." Press Ctrl-Q to quit.

The first two lines of tmp/ad.txt are as they were, and the last two are now these:

    Funciona solo a pedales. Se vende solo lo descrito.
    Precio: 180 €, precio fijo.

## Using the editor
Tab and Shift-Tab move between the panels, the arrows scroll them, and Esc goes back to the ad. Ctrl-S
saves, Ctrl-Z undoes and Ctrl-R redoes. Ctrl-Q or Ctrl-C quits, and asks first if you have unsaved changes.

| Panel | What it shows |
|-|-|
| Your ad | It has the text, with the price that was read in its title. Words that attract by accident are red. |
| At the caret | You'd lose or gain these searches by deleting that word. |
| Found | These searches rightly find the ad. |
| By accident | These match only thanks to something that you say is absent. |
| One term short | These miss by just the term that's shown beside them. |
| Add, if it's true | Each of these words would gain and lose so many searches. Enter lists them, and Enter again adds the word at the end. |

### Rewording
Enter in By accident, or Ctrl-O on any word of the ad, opens that word's passage, which is its sentence or
its whole list in lines. The field under it starts with an offer if the program has one, and otherwise
with the passage. Accept an offer only if it's true. After each key you see how the whole ad would do:

| It would | These searches |
|-|-|
| lose | find the ad now, and wouldn't match |
| attract by accident | would begin to match only something that you say is absent |
| now promise | match by accident now, and would take it that you have the thing |
| be rid of | match by accident now, and wouldn't match |
| gain | don't match now, and would find the ad |

Under them are the number of searches that would then find it by accident, and any change to the price.
Page Up and Page Down scroll the searches. In the field, Ctrl-J starts a line, and Ctrl-Z and Ctrl-R undo
and redo. Enter accepts the field and takes you back to the panel that you came from, and Esc leaves the
ad as it was. The field isn't saved until you've accepted it.

### Dismissing a search
Some accidents have to stay, as when you must say "No tiene frenos". Delete, on a row of By accident,
dismisses that search until you quit. Whatever you type, it's then left out of By accident, One term
short, and the number of accidents after a save or in a rewording's dialog. It makes no word red, and
prompts no suggestion. The screen says how many are dismissed, and Ctrl-G brings them all back from any
panel, though not in a dialog. Your ad doesn't change, so there's nothing to save or to undo.

The buyer still searches, though. So a dismissed search is in Found whenever it rightly finds the ad, and
an addition's row and preview count it like any other, even as "+1 false". A rewording lists it only if it
would enter or leave Found, and the caret's panel only if it's in Found or would be without that word.

## Writing the searches
Each line of this UTF-8 file has a popularity, which is a whole number, and then a search.

    # Comments and blank lines are skipped.
    880 bicicleta "frenos de disco" -niño -"de paseo" >=100 <300

A search matches if the ad has all of its words and "phrases", none of its -exclusions, and a price
within its limits (`<`, `<=`, `>` or `>=`, in euros). Case, accents and simple plurals are ignored.
A buyer's "sin" covers only the first term after it that names something, so `sin golpes eléctrica`
wants a bicycle that is electric. To cover more, write `sin golpes ni óxido` or `sin "doble suspensión"`.

## Writing an ad that's read rightly
**Give your price a label,** on a line of its own and in figures, as in "Precio: 250 €". You can write 1200,
1.200 or 1 200 €, and put any words after it. "Precio" counts for any number straight after it. "Precio
final", "Precio de venta", "Precio fijo", "Precio negociable" and "Precio no negociable" count if a colon
follows or the amount is in euros, and so do forms such as "Precio (negociable)". After any label's colon,
an amount in euros can also follow a "¡" or be on the next line.

**List what isn't included** in a sentence that begins with "No incluye", "No se incluye" or "No
incluidos:". Put commas between the things and "y", "o" or "ni" before the last one, as in "No incluye
casco, luces ni candado." Or end the line with those words and a colon, and begin each line under it with
"-", "*" or "•". Either way, "lo siguiente" can come before the colon.

    No incluye:
    - casco
    - luces y candado

Say what you do have in a new sentence, and leave a blank line after a list in lines.

**Make an exception straight after the lack,** as in "Sin golpes, salvo unos arañazos". What follows
"salvo" or "excepto" is taken to be there if the word just before is absent, with only spaces, commas or
a "(" between them. Anywhere else it's taken to be absent, as in "Incluye todo salvo el casco".

NOTES.md has the finer rules.

## Limits
The ad and the searches are read by simple rules, which some Spanish defeats, and the program doesn't warn
you when that happens. Below, ⏎ stands for a line break.

### Lacks that are missed
The things in bold are taken to be there, so a search for one is listed in Found.

| Why it's missed | Examples |
|-|-|
| The wording isn't known. | No cuenta con **luces**. No se vende con **casco**. No es apta para **niños**. Incluye todo menos el **casco**. |
| The denial comes afterwards. | **Casco**, luces y candado no incluidos. **Casco**, no incluido. **Casco**: no tiene. El **casco** no entra en el precio. |
| A "para" or a "por" cuts it short. | **Silla** para niño no incluida. No trae casco, **luces**, **silla** para niño ni candado. No incluye, por supuesto, **casco** ni luces. |
| A comma comes before "ni". | No tiene golpes, **arañazos**, ni óxido. |
| Nothing closes the list. | No incluye casco, **luces**. No incluye: ⏎ - casco, **luces** |
| Those words open no list. | Sin casco y **luces**. No tiene golpes, **óxido** o **arañazos**. No tiene: ⏎ - **casco** |
| "No incluidos:" doesn't begin its sentence. | Bici, no incluidos: casco y **luces**. |
| More than a colon or an article follows "No se incluye". | No se incluyen en el precio casco y **luces**. No se incluye su casco y **luces**. |
| A heading other than "lo siguiente" comes first. | No incluye accesorios: **casco**. No incluye accesorios: ⏎ - **casco**. No incluye: ⏎ - Accesorios: **casco** |
| A spaced dash or slash, an emoji, a round bracket or an unmarked line ends the list. | No incluye casco - **luces**. No incluye casco (roto), **luces** y **candado**. |
| A full stop is inside an item. | No incluye casco, **luces**, **pedales** S.P.D. y **candado**. No incluye: ⏎ - 1. **casco** ⏎ - Luces. **Candado** |
| A second negation ends the list. | No incluye casco, **pedales** no originales y **luces**. No incluye batería Ni-MH, **cargador** y **casco**. |
| A line begins with "y", "e" or a bracket. | No incluye: ⏎ - luces ⏎ - y **candado** ⏎ - (**casco**) |
| A line's mark is a number, an emoji or a long dash. | No incluye: ⏎ 1. **casco** |
| A mark follows the colon, or a line is blank. | \*No incluye:\* ⏎ - **casco**. No incluye: ⏎ - casco ⏎ ⏎ - **luces** |
| An exception names a lack. | Sin problemas, salvo el **timbre**. |

### Things that are wrongly denied
The things in bold are taken to be absent, so a search for one is listed in By accident.

| Why it's denied | Examples |
|-|-|
| Square brackets, curly ones and quotes don't end a denial. | [No negociable] **Bicicleta** con luces. Casco [no incluido] **talla M**, where the helmet is missed too. |
| The negation is about something else. | Por falta de espacio vendo **bicicleta**. Vendo por no usarla **bicicleta**. No le faltan **luces**. |
| U+2028, U+2029, U+0085, a vertical tab and a form feed are drawn as line breaks, but read as spaces. | "Sin golpes" over "**Bicicleta** con luces". A list with such breaks loses its later lines. |
| A list takes in what comes after it. | No incluye casco, **frenos nuevos** y **talla M**. So does any marked line straight under a list in lines. |
| The word before "salvo" isn't absent, or a dash is between them. | En perfecto estado, salvo unos **arañazos**. Sin golpes en el cuadro, salvo unos **arañazos**. Sin golpes - salvo unos **arañazos**. Accesorios no incluidos, salvo el **casco**. |

### Prices
Check the price in the title over your ad.
- A space in a number needs both a label and the currency after it. So "Precio: 1 200" is read as 1 €, and
  "La vendo por 1 200 €" as 200 €. With a thin space or a figure space, even "Precio: 1 200 €" is 1 €.
- Only figures count, so "Precio: 2 mil" is 2 €.
- The first number after a label is the price, whatever it means. So "calidad - precio: 10/10" is 10 €, even
  over "Precio: 450 €", and "Precio: 20% de descuento" is 20 €.
- "Precio en tienda" and "Precio final negociable" aren't labels. Without a label the program guesses, and
  in "Nueva vale 600 €, la dejo en 250 €" it takes 600 €.

### Offers
- An offer can hide a fault, or say something else. "No van los cambios" and "No cambios" both get "De una
  sola velocidad", and "le falta la batería" gets "funciona solo a pedales".
- An offer keeps a thing whose denial was missed, and may drop that denial. "Frenos, luces y candado no
  incluidos" gets "Frenos, se vende solo lo descrito", and "Sin golpes, pero no tiene" over "- frenos" gets
  "En buen estado".
- An offer can leave half of a pair of quotes, as it does for `No es "eléctrica".` It can also drop a
  price's label, as in "Sin golpes 👉 Precio 👉 250".
- There's no offer for a passage that has "salvo" or "excepto", or a colon after its last word, or for a
  list under "No incluye lo siguiente:". But an exception that goes on in the next sentence or line can
  get one.

### Searches
- `-«de paseo»` excludes "de" and wants "paseo", so use `"` for a phrase.
- `<1 200 €` is a limit of 1 €, so write it without the space.
- A file whose lines end in a lone CR is read as one search.
- A buyer's "sin" isn't checked against the ad, so `bici sin cambios` is in Found for "Bici sin golpes, 21
  cambios".
- A buyer's denial can excuse a word that she wants. `bicicleta eléctrica envío no incluido` and
  `"eléctrica sin golpes"` can be in Found for an ad that says "No es eléctrica".

### The editor
- Saving replaces the whole file without asking, so whatever another program has written to it is lost.
  "Save and quit" does so even if you've changed only a rewording's field.
- Closing the terminal loses unsaved changes.
- The caret's panel and an addition's preview don't show a search that would move between Found and By
  accident. So on the last word of "Sin casco. Regalo casco", `casco` is "Said elsewhere too".
- Ctrl-Q does nothing in an addition's dialog, and a long path can push the reason off "Not saved:".
- On one machine a key took about 5 ms with 10,000 searches, 50 to 120 ms with 100,000, and 0.9 s with a
  million, which needed 860 MB. An ad that says "no casco" 20,000 times took 2.6 s.

## What's proved
The proofs start from the words of the ad, the marks between them and the terms of each search. They take
the tables of small words as given, and they don't say that the program never panics.

- **Matching.** After any edit, each search's verdict is the one from checking the whole text afresh. A
  search matches exactly when all its terms are met, and is one short exactly when one isn't. It's an
  accident exactly when it wants something that the ad has only where it's denied, and the term that's
  shown is at fault. This takes as given what the ad denies, its price, and which words a buyer wants
  absent, which never make an accident.
- **Counting.** Lines with the same search become one, with the sum of their popularities. No line is lost,
  no search is made up, and none has a term twice. Found, By accident, One term short and each group in a
  preview have their searches once, and the right total.
- **Previews.** An addition's preview has exactly the searches that would stop or begin matching. Apart from
  dismissed ones, so does the caret's panel, whose "Said elsewhere too" has exactly those that ask for the
  word and match either way. A rewording's preview has exactly those that would enter or leave Found or By
  accident, each in one group, and the right number of accidents. Accepting an addition or a rewording
  gives the very text that was previewed.
- **Dismissing.** The lists of searches and the previews leave out a dismissed search just as described
  above. Dismissing leaves the ad, its caret, its undo and the other searches alone, and no edit, undo or
  save brings one back. Once all are back, the lists and previews are those of a new start.
- **Offers.** There's no offer for a passage with a lack that has no wording, with "salvo" or "excepto", or
  with a colon after its last word. Each lack is among the words that are chosen for replacing, with its
  wording, and no thing that's present is, though small words such as "precio" can be. This holds only
  for lacks that were read as lacks. That an offer denies nothing is checked on every call.
- **The price.** The first number that a label counts for is the price, or there's none if it's no valid
  amount. A number with spaces is taken whole exactly when the currency follows it. A buyer whose limit
  that price breaks is never said to find the ad.
- **Lists.** Each thing is denied in a list that's written as advised above, and a search that wants
  something that the ad has only in such lists is never in Found. That leaves out the lists under "Lacks
  that are missed", what follows a word such as "para" in an item, and a marked line that begins with
  punctuation, a negation, a conjunction or a preposition. It also leaves out the rest of a list once an
  item begins with a verb or a word such as "con", or has a "pero" or another denial.
- **How far a denial reaches.** A word is denied only near a negation or on a line of such a list. No denial
  passes a full stop or the like, a line break, a round bracket, "salvo" or "excepto", except that a "(no"
  can deny what's before it. A "salvo" or "excepto" just after a lack denies nothing.
- **Saving and quitting.** A save writes exactly the editor's text, and nothing else writes a file. The ad
  counts as saved only while it's the text that was opened or last written. The editor chooses to quit only
  then, or when you press "Discard them", and it asks first if you've changed a rewording's field.

## What's only tested
Everything else is only tested, mostly on random ads, searches and keys.

- **Reading.** This covers cutting a text into words, plurals and marks, and the file into lines,
  popularities and terms. It covers every denial outside the lists above, just where each ends, and "No
  incluye" with "ningún", "en el precio", a dash or an emoji after it. A separate model writes random ads
  and searches, and is compared with the denials, prices, verdicts, previews, suggestions and red words.
- **The price.** This covers the marks before and after a label, what counts as one space, turning 1.200,50
  into an amount, and the guess for an ad with no label.
- **Rewording.** This covers where passages and clauses end, the wordings, that an offer is made when it
  should be, putting its text together, what an emptied field removes, and the caret and undo afterwards.
- **The screen.** This covers all that's drawn, which key does what, which row is selected, which words are
  red or suggested, and that the numbers are whole at 80 columns. After random keys and dismissals, the
  panels are compared with a new start, and each dialog with what accepting it does.
- **Failures.** This covers errors in loading, Ctrl-C, signals, a disk that fails at random, and a power cut
  during a save.
