# Who Will Find This Ad

A terminal editor for a classified ad in Spanish. As you type, it shows which buyers' searches would
find the ad, including those that it attracts by accident: "No es eléctrica" is found by everyone
who searches for `bicicleta eléctrica`.

    stet build
    cp examples/ad.txt tmp/ad.txt
    tmp/main examples/searches.txt tmp/ad.txt

The ad's file needn't exist yet. The screen needs about 80 columns and 24 rows.

| Panel | Shows |
|-|-|
| Your ad | The text, and the price that was read from it. Words that attract by accident are red. |
| At the caret | The searches that you'd lose or gain by deleting that word. |
| Found | The searches that rightly find the ad. |
| By accident | Those that match only thanks to something that you say is absent. Enter takes you to the word, and opens its passage for rewording. Delete dismisses the search. |
| One term short | Those that miss by one term, and which. |
| Add, if it's true | Words to add, with the searches that each would gain and lose, and their popularity if it fits. Enter lists them, and Enter again adds the word at the end. |

Tab and Shift-Tab move between panels, the arrows scroll them, and Esc goes back to the ad. Ctrl-S
saves, Ctrl-Z undoes, Ctrl-R redoes, and Ctrl-Q or Ctrl-C quits. Saving replaces the whole file
without asking, so whatever another program has written to it since it was opened is lost.

## Rewording
Enter in By accident, or Ctrl-O on any word of the ad, opens that word's passage: its sentence, or its
whole list in lines. The field under it starts with an offer if the program has one, such as "Funciona
solo a pedales" for "No es eléctrica", and otherwise with the passage. After each key you see how the
whole ad would do:

| It would | These searches |
|-|-|
| lose | find the ad now, and wouldn't match |
| attract by accident | would begin to match only something that you say is absent |
| now promise | match by accident now, and would take it that you have the thing |
| be rid of | match by accident now, and wouldn't match |
| gain | don't match now, and would find the ad |

Under them are how many searches would then find it by accident, and any change to the price. Page Up
and Page Down scroll the searches. In the field, Ctrl-J starts a line, and Ctrl-Z and Ctrl-R undo and
redo. Enter accepts it and takes you back to the panel that you came from. Esc leaves the ad as it was.
The field isn't saved until you've accepted it.

Accept an offer only if it's true. It goes by how the ad is read, so it keeps a thing whose denial was
missed, as in the table below, and may drop that denial. For "Frenos, luces y candado no incluidos" it
offers "Frenos, se vende solo lo descrito". There's no offer for a passage that has "salvo" or "excepto",
or a colon after its last word, or for a list under "No incluye lo siguiente:".

## Dismissing a search
Some accidents have to stay, as when you must say "No tiene frenos". Delete, on a row of By accident,
dismisses that search until you quit. Whatever you type, it's then left out of By accident, One term
short, and the number of accidents after a save or in a rewording's dialog. It makes no word red, and
prompts no suggestion. The screen says how many are dismissed, and Ctrl-G brings them all back, except
in a dialog. Your ad doesn't change, so there's nothing to save or to undo.

The buyer still searches, though. So a dismissed search is in Found whenever it rightly finds the ad, and
an addition's row and preview count it like any other. A rewording lists it only if it would enter or
leave Found, and the caret's panel only if it's in Found or would be without that word.

## The searches
Each line of this UTF-8 file has a popularity, which is a whole number, and then a search.

    # Comments and blank lines are skipped.
    880 bicicleta "frenos de disco" -niño -"de paseo" >=100 <300

A search matches if the ad has all of its words and "phrases", none of its -exclusions, and a price
within its limits (`<`, `<=`, `>` or `>=`, in euros). Case, accents and simple plurals are ignored.
A buyer's "sin" covers only the first term after it that names something, so `sin golpes eléctrica`
wants a bicycle that is electric. For more, write `sin golpes ni óxido` or `sin "doble suspensión"`.
NOTES.md has the finer rules.

## Writing an ad that's read rightly
The ad is read by simple rules, which some Spanish defeats.

**Your price.** Give it a line of its own that begins with "Precio" and then the number, in figures:
"Precio: 250 €". You can put any words after it. Write 1200, 1.200 or 1 200 €. A space in the number
needs both the label and the € or "euros" after it, so "Precio: 1 200" is read as 1 €, and "La vendo
por 1 200 €" as 200 €. "Precio: 2 mil" is read as 2 €.

| Label | It counts |
|-|-|
| Precio | for any number straight after it |
| Precio final, Precio de venta, Precio fijo, Precio negociable, Precio no negociable | if a colon follows it, or the amount is in euros |
| Any of those five with round brackets, as in Precio (negociable) | in the same way |

After any label's colon, an amount in euros can also follow a "¡" or be on the next line. No other words
make a label, so "Precio en tienda" and "Precio final negociable" aren't labels.

Don't use a label for another amount, since the first one counts. Without a label the program
guesses, and in "Nueva vale 600 €, la dejo en 250 €" it takes 600 €. The title over your ad shows
what it read.

**What isn't included.** Begin a sentence with "No incluye", "No se incluye" or "No incluidos:", put
commas between the things and "y", "o" or "ni" before the last one, and end with a full stop: "No
incluye casco, luces ni candado." Or end the line with those words and a colon, and begin each line
under it with "-", "*" or "•":

    No incluye:
    - casco
    - luces y candado

"Lo siguiente" can come before the colon, as in "No se incluye lo siguiente: casco y luces".

Other ways can leave a thing looking as if you had it:

| If you write | It misses |
|-|-|
| Casco, luces y candado no incluidos | the helmet |
| Silla para niño no incluida | the seat, since "para" ends a denial |
| Casco, no incluido | the helmet, as do "Casco: no tiene" and "El casco no entra en el precio" |
| No incluye casco, luces | the lights, since nothing closes the list |
| Sin casco y luces | the lights, since "sin" opens no such list |
| No se incluyen en el precio casco y luces | the lights, since only a colon or an article may follow "No se incluyen" |
| Bici, no incluidos: casco y luces | the lights, since "no incluidos:" doesn't begin its sentence |
| No incluye casco - luces | the lights, since a spaced dash or slash, an emoji or a new line without its mark ends a list |
| No incluye casco (roto), luces y candado | the lights and the lock, since a bracket ends a list too |
| No incluye casco, pedales no originales y luces | the pedals and the lights, since a second "no" ends it |
| No incluye accesorios: ⏎ - casco | the helmet, since a heading other than "lo siguiente" is between the opener and its colon |
| No incluye: ⏎ 1. casco | the helmet, since a number, an emoji or a long dash isn't one of the three marks |
| No incluye: ⏎ - casco ⏎ ⏎ - luces | the lights, since a blank line ends the list |
| No incluye: ⏎ - casco, luces | the lights, since each line is a list that has to be closed |

Say what you do have in a new sentence. In "No incluye casco, frenos nuevos y talla M", the brakes
and the size are taken to be absent too. So is any marked line that comes straight under a list, so
leave a blank line before it.

**Exceptions.** What follows "salvo" or "excepto" is taken to be there if the word just before is
absent, with only spaces, a comma or a "(" between them: "Sin golpes, salvo unos arañazos". Anywhere else
it's taken to be absent, as in "Incluye todo salvo el casco". Either guess can be wrong:

| If you write | It takes |
|-|-|
| En perfecto estado, salvo unos arañazos | the scratches to be absent, since "estado" isn't |
| Sin golpes en el cuadro, salvo unos arañazos | the scratches to be absent, since "cuadro" isn't |
| Sin golpes - salvo unos arañazos | the scratches to be absent, since a dash is between them |
| Accesorios no incluidos, salvo el casco | the helmet to be absent, since "incluidos" isn't |
| Sin problemas, salvo el timbre | the bell to be there, even if you mean that it's missing |

## What's proved
The proofs start from the words of the ad and the terms of each search. They take as given the
program's tables of verbs, negations and other small words. Which key does what is only tested, and
they don't say that the program never panics.

**Matching.** These take as given what the ad denies, what its price is, and which words a buyer
wants absent, as in `sin cambios`. Such a word never makes an accident.
- After any edit, each search's verdict is the one from checking the editor's whole text afresh.
- A search matches exactly when all its terms are met, and is one short exactly when one isn't. A
  match is by accident exactly when it wants a word or phrase that the ad has only where it's denied.
  The term that's given as the reason is one that it misses, or is misled by.
- Lines with the same search become one search, with the sum of their popularities. No line is lost,
  no search is made up, and none has a term twice. Cutting the file into lines, and each line into
  its popularity and its search, is only tested.
- Found, By accident and One term short each hold their searches once, and add each popularity once.
  The last two leave out exactly those that are dismissed.

**Previews.** Each group in a preview has its searches once, no others, and the right total.
- An addition's preview has exactly the searches that would stop matching or begin to match, dismissed
  or not. It tries the ad with those words on a line at the end, and adding them gives that very text.
- The caret's panel has the same for the ad without the word at the caret. "Said elsewhere too" has
  exactly the searches that ask for the word and match both with it and without it. The panel leaves out
  just those dismissed searches that neither are in Found nor would be. So it has every search in Found
  that would stop matching.
- Neither of those two shows that a search would move between Found and By accident.
- A rewording's preview has exactly the searches that would enter or leave Found or By accident, each
  in just one of its five groups, and the right number of accidents. Accepting gives the very text that
  was previewed, which is the ad with the field in place of the passage. Where a passage begins and
  ends, what an emptied field removes, the caret and undo are only tested.

**Dismissing.** Dismissing a search, or bringing all back, leaves the ad, its caret and its undo as they
were. It dismisses no other search, and no edit, undo or save brings one back. Once they're all back,
the lists and previews are those of a new start with that ad. Which row is selected, and leaving the
dismissed out of the red words and the suggestions, are only tested.

**Offers.** These hold only for the lacks that the program has read as lacks. One that it misses counts
as a thing that you have, so without a colon "Sin golpes, pero no tiene" over "- frenos" is offered "En
buen estado".
- There's no offer for a passage with a lack that has no wording, with "salvo" or "excepto", or with a
  colon after its last word. An exception that goes on in the next sentence or line isn't covered there.
- Each lack is among the words that are chosen for replacing, and its wording goes in their place. No
  thing that's present is among them, though small words can be, such as "incluye" and "precio".
- An offer denies nothing. That's checked on every call, by reading it again.

That an offer is made when it should be, where clauses end, and putting its text together, with its
capitals and brackets, are only tested. Only you can tell whether a wording is true.

**The price.** The first number that any of the labels above counts for is the price, or there's none
if it's no valid amount. A number with spaces is taken whole exactly when the currency follows it, as in
"1 200 €". A buyer whose limit that price breaks is never said to find the ad. Whether punctuation makes
"precio" a label, reading the brackets, colon, "¡" or line break after a label, what counts as one space,
turning 1.200,50 or 1 200 into an amount, and the guess for an ad with no label are only tested.

**What isn't included.** Each thing is denied in a list that's written as advised above, in a sentence or
in marked lines. A search that wants something that the ad has only in such lists is never a real find.
The proof doesn't cover these, which can be taken for things that you have:
- What follows a word such as "para" in an item.
- The rest of a list, once an item begins with a verb or a word such as "con", or has a "pero" or
  another denial.
- What follows a heading other than "lo siguiente" on the same line, unless "y", "o" or "ni" closes it.
  So "No incluye accesorios: casco y luces" is covered, but the helmet is missed in "No incluye
  accesorios: casco".
- A list with a small word other than el, la, los, las, un, una, unos or unas straight after "No se
  incluye" or its "lo siguiente:". The lights are missed in "No se incluye su casco y luces".
- A marked line that begins with "y", "e" or punctuation. The lock is missed in "- y candado".

Nothing is denied unless its sentence has a negation, or is on a marked line of such a list. A bracket
ends a sentence here, except that a "(no" can deny what's before it, as in "Casco (no incluido)". No denial
reaches past "salvo" or "excepto", and one that's just after a lack, as above, doesn't count as a negation.
That it denies something anywhere else is only tested.

Recognizing the marks, the blank lines and the colon that ends a line is only tested. So is "No incluye"
with "ningún", "en el precio", a dash or an emoji after it. So are all other denials, such as "Casco no
incluido", and just where each one ends.

**Saving and quitting.** A save writes exactly the editor's text, and nothing else writes a file. The
ad counts as saved only while it's the text that was opened or last written. The editor chooses to
quit only then, or when "Discard them" is pressed. Asked to quit while a rewording's field is changed,
it asks first. What happens at Ctrl-C or a signal is only tested.

## What's only tested
All that's drawn, and how a text is cut into words, plurals and terms. That reading follows rules of
thumb that Spanish can defeat.

- A separate model writes random ads, with lists, backward denials and several prices, and random
  searches with every kind of term. It's compared with what's denied, the price, the verdicts after
  each edit, the previews, which additions are suggested, and the red words. All but an addition's
  preview are also compared with some searches dismissed.
- After random keys and dismissals, the panels are compared with a new start whose file lacks the
  dismissed searches, and after Ctrl-G with one that has them all. For the caret's panel, that file keeps
  those that are or would be in Found.
- Random keys are pressed on a disk that fails at random, and the power is cut during a save.
- An addition's dialog and a rewording's are compared with what accepting them does, on random ads.
- Passages and offers are compared with models that know what they wrote. On random ads an offer has
  to keep every thing that's there and every lack that has no wording, and to keep brackets paired.
- A rewording's lists are drawn at random at 80 columns by 24 rows. Every page has to show all the
  numbers, and the pages together every search.
- Labels, ways to write an amount, lists and the marks that end a denial are drawn at random. So are
  the titles' counts and totals and a suggestion's row, which have to be whole at 80 columns.
- Lists in lines are drawn at random, and each line is compared with the same words after "No incluye".
- Random lists are read with and without "lo siguiente", and "salvo" is tried after random words and
  each kind of mark. Each price label is tried with each kind of mark and number after it.
- Searches with several denials are drawn at random, and only the first thing after each may be
  wanted absent.
- Each way to say "no incluido" is tried after each mark, and with a set of words that may follow it.
- The rewordings, the tables of small words and the errors in loading have fixed examples.

On one machine a key took about 5 ms with 10,000 searches, and 50 ms with 100,000.
