# Notes

## Rules that must always hold
These go by how the ad and the searches are read. README.md's limits say where that reading is wrong.

1. Each search that finds my ad counts once, however often I or the buyer repeat its words.
2. What I see as I type is what I'd see if the whole ad were checked afresh.
3. A suggested addition shows me every search that I'd lose, as well as every one that I'd gain.
4. A search that matches only something that I say is absent is never counted as a real find. That
   includes whatever is in my list of what isn't included, whether it has one line or several.
5. A buyer who excludes one of my words, or whose limit my price breaks, is never said to find me,
   whichever label I gave the price.
6. Saving writes exactly my text, and quitting never drops my changes without asking.
7. A rewording's preview shows, once each, exactly the searches that would enter or leave Found or By
   accident, and accepting it gives the very ad that was previewed.
8. An offer never drops a thing that I say is there, a lack that it has no wording for, or an exception
   that I made with "salvo" or "excepto". That covers only the passage that has the word. So under "Todo
   perfecto, salvo:", the line "- no tiene luces" is a passage of its own, and has an offer.
9. Dismissing a search never changes my ad or any file. After Ctrl-G, every list and number is what it
   would be if I had never dismissed one.
10. The caret's panel shows every search in Found that would stop matching without that word, dismissed
    or not.

## Other rules
Neither SPEC.md nor README.md gives these.

### Words and numbers
- A word is a run of letters, or a number, so "21v" is "21 v". A search for `mountain-bike` is a
  phrase. A phrase matches across any marks. Small words such as "de" have to match too.
- The "e" of "e-bike" is part of the thing, as is any one letter before a hyphen and a word. In "e
  bike" it's the conjunction. Before a word that starts with o or ho, "u" joins things as "o" does.
- Plurals are matched by dropping a word's last s's and e's, down to three letters, and by reading a
  last z as c. So a few different words match, such as "sal" and "sale", and "kms" isn't the
  plural of "km". Genders don't match.
- The ñ is a letter of its own, so `montana` doesn't find "montaña".
- In a number, a point, comma or apostrophe before exactly three digits groups thousands, and any
  other marks decimals. A curly apostrophe or a lone accent is an apostrophe. A space ends a number.
- In an ad, a line break is an LF, a CR or a CR LF. A stop is a line break or one of . ; ! ¡ ? ¿ … ) • |
  outside a number.
- A divider is any emoji, or dashes, slashes or asterisks with a space on both sides. A plain ©, ® or ™
  isn't an emoji, and a digit on a keycap isn't a number.

### Searches
- Curly quotes, long dashes, ≤ and ≥ are read as `"`, `-`, `<=` and `>=`.
- A term that a search repeats is one term. Lines are the same search if they differ only in spaces, so
  different spellings are different searches. A bad line stops the program at the start, with its number.
- An exclusion is literal, so "no es eléctrica" keeps away `-eléctrica`.
- An ad with no price meets no price limit.
- A buyer's denial covers a term only if an ad's would reach that far, and "ni" begins a new one. So `sin
  casco, luces ni cesta` wants lights. Backwards it covers all that an ad's would, as in `casco rojo no
  incluido`. An exclusion that names something can be the first term that it covers, so `sin -golpes
  eléctrica` wants an electric bicycle. A limit names nothing.
- A buyer's "salvo" is read like an ad's, so `sin accesorios salvo casco` wants a helmet.

### The price
- "Precio" is a label where it begins the ad or a line, or follows punctuation or an emoji, but not in
  "calidad-precio" or "calidad/precio". A dash or an emoji may follow a label, and a € may be in front of its
  number. If that's no valid amount, as with 1.2.3, there's no price.
- A longer label's other words come after nothing but spaces, or alone in a pair of round brackets. An
  amount is in euros if it has a € in front or the currency after it.
- After a label's colon, an amount in euros counts past one line break, any "¡", or both, but not past a "•".
- After a label, one to three digits and then groups of exactly three, each after one space, are one
  amount if "€", "euro", "euros" or "eur" comes next in the clause. It may have decimals, and a space may
  be U+00A0 or U+202F. Each group is a word, so `200` finds "Precio: 1 200 €" and `1200` doesn't. A € in
  front groups nothing, so "Precio: € 1 200" is 1 €.
- With no label, the price is the first amount straight after "precio" that's in euros or has no word
  after it, or else the first in euros. Amounts after "costó", "original", "envío" and the like come last.

### Denials
- A word that's denied in one place and affirmed in another is present.
- A denial starts at "sin", "no", "ni", "falta" or the like, and ends at a stop, a "(", a comma or a
  conjunction. Once it has named something, it also ends at a colon, a long dash (—), a divider, "con",
  "para", "por" or "en". No other mark ends it, so "No incluye casco/ candado" denies both, and so does
  "Sin golpes -frenos nuevos".
- Outside an opener's list, a denial passes commas only on the way to a "ni" that has no comma before it,
  and only if nothing else on the way would end it.
- "Casco no incluido", "Casco (no incluido)" and "Casco: no" deny the words before them, back to a comma, a
  divider or a word such as "para". "No se incluye ningún casco" and "no se incluye nada" don't.
- With a mark on each side, "no incluido" points backwards, so "Casco - no incluido - Talla M" denies just
  the helmet. "Bici - No incluido - casco" likewise denies the bicycle, unless it has a colon.
- A thing that's named after "no incluido" is denied in place of what's before it. But what follows
  "con", "para", "por", "en" or "de" only says what it isn't included in, so "Casco no incluido con la
  bici" denies just the helmet. A further word with no article is denied along with the helmet, as
  "final" is in "Casco no incluido en el precio final". A bare "con pedales" is denied too.
- A denial ends straight after "uso", "usar" or "estrenar", which is itself absent. Only the next item
  of a list is still denied, so all is absent in "Sin uso, golpes ni óxido" and "No incluye manual de
  uso y casco".

### Lists of what isn't included
- The openers are "no incluye", "no incluyen" and "no incluyo", "no se incluye" and "no se incluyen", and
  "no incluidos:" in any gender or number. The last counts only at the start of the ad or after a stop.
  On one line, "no se incluye" doesn't open a list past a dash, an emoji or "ningún".
- After an opener, "y", "e" or "o" can close a list as "ni" does, even after a comma. Each item is denied up
  to its "con", "para", "por" or "en". The list ends before an item that begins with one of those or with a
  common verb, at another denial, and at a comma once it has had a "ni". The "sin" in "candado sin llave"
  doesn't end it. A colon after the first item counts as a comma, as in "No incluye accesorios: casco y luces".
- A "y" closes a list even if what follows is no part of it, so the lock is absent in "No incluye casco,
  candado y tiene luces".
- Each line of a list in lines is read with "No incluye" in place of its mark, which may follow spaces.
  Blank lines before the first are passed over. After that, any line without a mark ends the list. A line
  with a mark and no words doesn't.
- The lines under "no se incluye:" add to what's before it, since the helmet in "El casco no se
  incluye:" has to stay absent. So "Bici Orbea - No se incluyen:" over a list denies the bicycle too.
- "Lo siguiente" counts between an opener and its colon if no mark between them would end a denial. What
  follows the colon is read as it would be without the two words. "Siguiente" is absent and has no wording,
  and nothing before the opener is denied. A line's mark is no opener here.

### Passages and offers
- A passage is a word's sentence, without the spaces around it. A sentence ends at a line break, or at
  ".", ";", "!", "?" or "…" outside a number. It takes all such marks in a row, and any closing brackets
  and quotes straight after them. A list in lines is one passage, from its opener's sentence to the end
  of its last line that has a word.
- Commas, line breaks, emoji, and spaced dashes or slashes cut a passage into clauses. An asterisk, a
  "|" or a long dash without spaces doesn't. There's an offer only if the passage has absent words, each
  has a wording, and none shares a clause with a thing that's present. Here each word counts as it's
  said in that place, whatever the rest of the ad says.
- An offer replaces each run of clauses that has an absent word and names nothing present, from its
  first word to its last, by its wordings, each once, in order, joined by ", ". They're in lower case,
  but begin with a capital if the run did.
- If a run has one of a pair of round, square or curly brackets, both go if the other is next to the
  run. Otherwise both stay, so "Casco (no incluido, talla M)" gives "(Se vende solo lo descrito, talla M)".
- There's no offer that would drop a clause whose negation denies no word, if that clause says "no va" or
  comes straight after a thing that's present. So there's none for "Casco, no incluido, sin golpes". Nor is
  there one for "La bici no incluye:" over "- casco", which would itself deny something.
- Even the colon of a ":)" after a passage's last word rules an offer out.

### The editor
- The caret's panel lists a search under "Said elsewhere too" if the ad says its word twice, since deleting
  one loses nothing.
- Suggestions are the words and phrases that near misses lack, in order of those searches' popularity,
  before losses. They leave out mere grammar, denials, and anything with a word that the ad only denies. A
  dismissed search has no part in their order or their spelling. An addition goes on a line of its own.
- What she has reworded away isn't remembered. So once "no es eléctrica" is gone, "eléctrica" can be
  suggested like any other word.
- A passage changes only when she accepts a rewording. That's one step for undo, and leaves the caret
  after it. An emptied field also takes the spaces after the passage, but no line break. A field of spaces
  isn't empty.
- At 24 rows the dialog shows the first four rows of a passage, and four of the field, which scrolls.
  Its lists go back to their top when the field changes. A search there has the reason that it has in
  the ad as it is now.
- Ctrl-S does nothing while a rewording is open. Quitting asks first if the field's text isn't what it
  started with, but Esc drops it without asking.
- Dismissing selects the next row, or else the last. After Ctrl-G or an edit, By accident's selection keeps
  its position.
- While any search is dismissed, a line above the status line says how many, and the numbers of accidents
  after a save and in a rewording's dialog say that they leave such searches out, in fewer words if need be.
- She can save while accidents remain, and is told how many. After a save fails, the ad counts as unsaved
  until one succeeds, even if she undoes her changes, since the file could hold either text.
- If a signal ends the program, unsaved text is printed and isn't saved. A rewording's field isn't printed.
- A title or heading that doesn't fit shortens its words and keeps its numbers: first to "pop.", and
  then to the count with the total in brackets. A suggestion's row leaves out its totals if they'd
  crowd out the word, and its dialog still has them.
