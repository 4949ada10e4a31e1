# Who Will Find This Ad

A terminal editor for a classified ad in Spanish. As you type, it shows which buyers' searches would
find the ad, including those that it attracts by accident: "No es eléctrica" is found by everyone
who searches for `bicicleta eléctrica`.

    stet build
    cp examples/ad.txt tmp/ad.txt
    tmp/main examples/searches.txt tmp/ad.txt

The ad's file needn't exist yet. The screen needs about 80 columns and 24 rows.

| Panel | Shows |
|-|-|
| Your ad | The text, and the price that was read from it. Words that attract by accident are red. |
| At the caret | The searches that you'd lose or gain by deleting that word. |
| Found | The searches that rightly find the ad. |
| By accident | Those that match only thanks to something that you say is absent. Enter takes you to the word, and offers another wording if it knows one. |
| One term short | Those that miss by one term, and which. |
| Add, if it's true | Words to add, with the searches that each would gain and lose, and their popularity if it fits. Enter lists them, and Enter again adds the word at the end. |

Tab and Shift-Tab move between panels, the arrows scroll them, and Esc goes back to the ad. Ctrl-S
saves, Ctrl-Z undoes, Ctrl-R redoes, and Ctrl-Q or Ctrl-C quits. Saving replaces the whole file
without asking, so whatever another program has written to it since it was opened is lost.

## The searches
Each line of this UTF-8 file has a popularity, which is a whole number, and then a search.

    # Comments and blank lines are skipped.
    880 bicicleta "frenos de disco" -niño -"de paseo" >=100 <300

A search matches if the ad has all of its words and "phrases", none of its -exclusions, and a price
within its limits (`<`, `<=`, `>` or `>=`, in euros). Case, accents and simple plurals are ignored.
A buyer's "sin" covers the bare words that follow it, so write `sin golpes, eléctrica` for a bicycle
that is electric. NOTES.md has the finer rules.

## Writing an ad that's read rightly
The ad is read by simple rules, which some Spanish defeats.

**Your price.** Give it a line of its own that begins with "Precio" and then the number, in figures:
"Precio: 250 €". You can put any words after it. Write 1200 or 1.200, and not 1 200 or 2 mil.
Don't use "precio" for another amount, since the first one counts. Without that line the program
guesses, and in "Nueva vale 600 €, la dejo en 250 €" it takes 600 €. The title over your ad shows
what it read.

**What isn't included.** Begin with "No incluye", keep the list on one line, put commas between the
things and "y", "o" or "ni" before the last one, and end with a full stop: "No incluye casco, luces
ni candado." Other ways can leave a thing looking as if you had it:

| If you write | It misses |
|-|-|
| Casco, luces y candado no incluidos | the helmet |
| Silla para niño no incluida | the seat, since "para" ends a denial |
| Casco, no incluido | the helmet, as do "Casco: no tiene" and "El casco no entra en el precio" |
| No incluye casco, luces | the lights, since nothing closes the list |
| Sin casco y luces | the lights, since only "No incluye", "No incluyen" or "No incluyo" takes such a list, and not even "No se incluye" |
| No incluye casco - luces | the lights, since a spaced dash or slash, an emoji or a new line ends a list |
| No incluye casco (roto), luces y candado | the lights and the lock, since a bracket ends a list too |
| No incluye casco, pedales no originales y luces | the pedals and the lights, since a second "no" ends it |

Say what you do have in a new sentence. In "No incluye casco, frenos nuevos y talla M", the brakes
and the size are taken to be absent too.

## What's proved
The proofs start from the words of the ad and the terms of each search, and cover the calls that
return. They don't say that the program never panics. No rule is left to a check at run time.

**Matching.** These take as given what the ad denies, what its price is, and which words a buyer
wants absent, as in `sin cambios`. Such a word never makes an accident.
- After any edit, each search's verdict is the one from checking the editor's whole text afresh.
- A search matches exactly when all its terms are met, and is one short exactly when one isn't. A
  match is by accident exactly when it wants a word or phrase that the ad has only where it's denied.
  The term that's given as the reason is one that it misses, or is misled by.
- Lines with the same search become one search, with the sum of their popularities. No line is lost,
  no search is made up, and none has a term twice. Cutting the file into lines is only tested.
- Found, By accident and One term short each hold their searches once, and add each popularity once.

**Previews.** Each of these groups has its searches once, no others, and the right total.
- The preview of an addition has exactly the searches that it would lose, gain, and gain by accident.
  It tries the ad with those words on a line at the end, and adding them gives that very text.
- The caret's panel has the same for the ad with a space in place of that word. "Said elsewhere too"
  has exactly the searches that ask for the word and match both with it and without it.

**The price.** The first number that's straight after a "Precio" label is the price, or there's none
if it's no valid amount. A buyer whose limit it breaks is never said to find the ad. Whether
punctuation makes "precio" a label, reading 1.200,50 as a number, and the guess for an ad with no
label are only tested.

**What isn't included.** In a list after "No incluye" that's written as above, with or without a
heading such as "accesorios:", every thing is denied, up to a word such as "para". That holds as far
as an item that begins with a verb or a word such as "con", or has a "pero" or another denial. A
search that wants something that the ad has only in such lists is never a real find. Nothing is
denied unless its sentence has a negation. These take the program's tables of verbs, negations and
other small words as given. A list that opens with "ningún", "en el precio", a dash or an emoji is
only tested, and so are all other denials, such as "Casco no incluido", and just where each one ends.

**Saving and quitting.** A save writes exactly the editor's text, and nothing else writes a file. The
ad counts as saved only while it's the text that was opened or last written. The editor chooses to
quit only then, or when "Discard them" is pressed. That each key leads there, Ctrl-C included, and
what happens at a signal are only tested.

## What's only tested
All that's drawn, and how a text is cut into words, plurals and terms. That reading follows rules of
thumb that Spanish can defeat.

- A separate model writes random ads, with lists, backward denials and several prices, and random
  searches with every kind of term. It's compared with what's denied, the price, the verdicts after
  each edit, the previews, which additions are suggested, and the red words.
- Random keys are pressed on a disk that fails at random, and the power is cut during a save.
- An addition's dialog is compared with what accepting it does, on random ads.
- Labels, ways to write an amount, lists and the marks that end a denial are drawn at random. So are
  the titles' counts and totals and a suggestion's row, which have to be whole at 80 columns.
- Each way to say "no incluido" is tried after each mark, and with a set of words that may follow it.
- The rewordings, the tables of small words and the errors in loading have fixed examples.

On one machine a key took about 5 ms with 10,000 searches, and 50 ms with 100,000.
