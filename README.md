# Who Will Find This Ad

A terminal editor for a classified ad in Spanish. As you type, it shows which buyers' searches would
find the ad, including those that it attracts by accident: "No es eléctrica" is found by everyone
who searches for `bicicleta eléctrica`.

    stet build
    cp examples/ad.txt tmp/ad.txt
    tmp/main examples/searches.txt tmp/ad.txt

The ad's file needn't exist yet. The screen needs about 80 columns and 24 rows.

| Panel | Shows |
|-|-|
| Your ad | The text, and the price that was read from it. Words that attract by accident are red. |
| At the caret | The searches that you'd lose or gain by deleting that word. |
| Found | The searches that rightly find the ad. |
| By accident | Those that match only thanks to something that you say is absent. Enter takes you to the word, and offers another wording if it knows one. |
| One term short | Those that miss by one term, and which. |
| Add, if it's true | Words to add, with the searches that each would gain and lose, and their popularity. Enter lists them, and Enter again adds the word at the end. |

Tab and Shift-Tab move between panels, the arrows scroll them, and Esc goes back to the ad. Ctrl-S
saves, Ctrl-Z undoes, Ctrl-R redoes, and Ctrl-Q or Ctrl-C quits.

## The searches
Each line of this UTF-8 file has a popularity, which is a whole number, and then a search.

    # Comments and blank lines are skipped.
    880 bicicleta "frenos de disco" -niño -"de paseo" >=100 <300

A search matches if the ad has all of its words and "phrases", none of its -exclusions, and a price
within its limits (`<`, `<=`, `>` or `>=`, in euros). Case, accents and simple plurals are ignored.
NOTES.md has the finer rules.

## Writing an ad that's read rightly
The ad is read by simple rules, which some Spanish defeats.

**Your price.** Give it a line of its own that begins with "Precio" and then the number, in figures:
"Precio: 250 €". You can put any words after it. Write 1200 or 1.200, and not 1 200. Don't use
"precio" for another amount, since the first one counts. Without that line the program guesses, and
in "Nueva vale 600 €, la dejo en 250 €" it takes 600 €. The title over your ad shows what it read.

**What isn't included.** Begin with "No incluye", keep the list on one line, put commas between the
things and "y", "o" or "ni" before the last one, and end with a full stop: "No incluye casco, luces
ni candado." Other ways can leave a thing looking as if you had it:

| If you write | It misses |
|-|-|
| Casco, luces y candado no incluidos | the helmet |
| No incluye casco, luces | the lights, since nothing closes the list |
| Sin casco y luces | the lights, since only "No incluye", "No incluyen" or "No incluyo" takes such a list |
| No incluye casco - luces | the lights, since a spaced dash or slash, an emoji or a new line ends a list |

Say what you do have in a new sentence. In "No incluye casco, frenos nuevos y talla M", the brakes
and the size are taken to be absent too.

## What's proved
These take as given how a text is read: its words and their plurals, what it denies, its price, and
a search's terms. That reading is only tested, and follows rules of thumb that Spanish can defeat.

- After any edit, each search's verdict is the one from checking the editor's whole text afresh.
- A search matches exactly when all its terms are met, and is one short exactly when one isn't. A
  match is by accident exactly when it wants a word or phrase that the ad has only where it's denied.
- Found, By accident and One term short each hold their searches once, and add each popularity once.
- The preview of an addition has exactly the searches that it would lose, gain, and gain by accident.

## What's only tested
Which additions are suggested, and that accepting one gives the previewed text. Which searches depend
on the word at the caret. The red words and their rewordings. Loading, saving, quitting and all that's
drawn. The verdicts are also compared with a separate model on random ads and edits.

That a labelled price is the one that's read, that a whole list is denied and that a denial ends where
it should are tested on random ads. So is that the titles' counts and totals are whole at 80 columns.

On one machine a key took about 5 ms with 10,000 searches, and 50 ms with 100,000.
