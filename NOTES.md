# Notes

## Rules that must always hold
These go by how the ad and the searches are read. README.md's limits say where that reading is wrong.

1. Each search that finds my ad counts once, however often I or the buyer repeat its words.
2. What I see as I type is what I'd see if the whole ad were checked afresh.
3. A suggested addition shows me every search that I'd lose, as well as every one that I'd gain.
4. A search that matches only something that I say is absent is never counted as a real find. That
   includes whatever is in my list of what isn't included, whether it has one line or several.
5. A buyer who excludes one of my words, or whose limit my price breaks, is never said to find me,
   whichever label I gave the price.
6. Saving writes exactly my text, and quitting never drops my changes without asking.
7. A rewording's preview shows, once each, exactly the searches that would enter or leave Found or By
   accident, and accepting it gives the very ad that was previewed.
8. An offer never drops a thing that I say is there, a lack that it has no wording for, or an exception
   that I made with "salvo" or "excepto". That covers only the passage that has the word. So under "Todo
   perfecto, salvo:", the line "- no tiene luces" is a passage of its own, and has an offer.
9. Dismissing a search never changes my ad or any file. After Ctrl-G, every list and number is what it
   would be if I had never dismissed one.
10. The caret's panel shows every search in Found that would stop matching without that word, dismissed
    or not.

## Other rules
- The screen is in English, and prices are in euros.
- A word is a run of letters, or a number, so "21v" is "21 v". A search for `mountain-bike` is a
  phrase. A phrase matches across punctuation. Small words such as "de" have to match too.
- The "e" of "e-bike" is part of the thing, as is any one letter before a hyphen and a word. In "e
  bike" it's the conjunction. Before a word that starts with o or ho, "u" joins things as "o" does.
- Plurals are matched by dropping a word's last s's and e's, down to three letters, and by reading a
  last z as c. So a few different words match, such as "sal" and "sale", and "kms" isn't the
  plural of "km". Genders don't match.
- The ñ is a letter of its own, so `montana` doesn't find "montaña".
- In a number, a point, comma or apostrophe before exactly three digits groups thousands, and any
  other marks decimals. A curly apostrophe or a lone accent is an apostrophe. A space ends a number.
- In a search, curly quotes, long dashes, ≤ and ≥ are read as `"`, `-`, `<=` and `>=`.
- "Precio" is a label where it begins the ad or a line, or follows punctuation or an emoji, but not
  in "calidad-precio". The number straight after the first label that has one is the price, whatever
  comes next, and may have a € in front. If it's no valid amount, as with 1.2.3, there's no price.
  Only figures count, so "Precio: 2 mil" is 2 €.
- A label may go on with just one of "final", "de venta", "fijo", "negociable" and "no negociable", after
  nothing but spaces, or alone in a pair of round brackets. It then counts only if a colon follows it or
  its amount is in euros, with a € in front or the currency after it.
- After any label's colon, an amount in euros also counts past one line break, any "¡", or both. A dash
  or an emoji may be there too, as after any label, but not a "•".
- After a label, one to three digits and then groups of exactly three, each after one space, are one
  amount if "€", "euro", "euros" or "eur" comes next in the clause. It may have decimals, and the
  spaces may be no-break ones. Each group is still a word, so `200` finds "Precio: 1 200 €" and `1200`
  doesn't. A € in front groups nothing, so "Precio: € 1 200" is 1 €, as is "Precio: 1 200".
- With no label, the price is the first amount straight after "precio" that's in euros or has no word
  after it, or else the first in euros. Amounts after "costó", "original", "envío" and the like come last.
  An ad with no price meets no price limit.
- A denial starts at "sin", "no", "ni", "falta" or the like, and ends at punctuation or a
  conjunction, or at "con", "para", "por" or "en" once it has named something. It passes commas
  only in a list that ends with "ni". "Casco no incluido", "Casco (no incluido)" and "Casco: no" deny
  the words before them. "No se incluye ningún casco" and "no se incluye nada" don't.
- "Salvo" or "excepto" denies nothing if the word just before it is absent, with only spaces, commas or
  opening round brackets between them. Anywhere else it starts a denial. The same goes for a buyer, so
  `sin accesorios salvo casco` wants a helmet. A passage with either word gets no offer.
- A denial reaches back no further than a comma or a word such as "para", and only from those
  sayings. So the seat is present in "Silla para niño no incluida", "Silla, no incluida", "La silla no
  entra en el precio" and "Silla: no tiene".
- With a mark on each side, "no incluido" points backwards, as in "Casco - no incluido - Talla M". So
  "Bici - No incluido - casco" denies the bicycle, unless it has a colon.
- A thing that's named after "no incluido" is denied in place of what's before it. But what follows
  "con", "para", "por", "en" or "de" only says what it isn't included in, so "Casco no incluido con la
  bici" denies just the helmet. A further word with no article is denied along with the helmet, as
  "final" is in "Casco no incluido en el precio final". A bare "con pedales" is denied too.
- Once a denial has named something, forwards or backwards, it ends at any emoji, and at dashes,
  slashes or asterisks with a space on both sides. So "Casco - no incluido - Talla M" denies just the
  helmet. A phrase and a price label reach across these marks. A plain ©, ® or ™ isn't an emoji, and a
  digit on a keycap isn't a number. A long dash (—) needs no spaces. A space on just one side ends
  nothing, so "No incluye casco/ candado" denies both, and so does "Sin golpes -frenos nuevos".
- A denial ends straight after "uso", "usar" or "estrenar", which is itself absent. Only the next item
  of a list is still denied, so all is absent in "Sin uso, golpes ni óxido" and "No incluye manual de
  uso y casco".
- After "no incluye", "no incluyen" or "no incluyo", with or without a colon, a list can be closed by
  "y", "e" or "o" too, even after a comma. Each item is denied up to its "con", "para", "por" or
  "en". The list ends before an item that begins with one of those or with a common verb, at another
  denial, and at a comma once it has had a "ni". The "sin" in "candado sin llave" doesn't end it.
  A colon after the first item counts as a comma, as in "No incluye accesorios: casco y luces".
- "No se incluye" and "no se incluyen" open such a list too, if nothing but a colon or an article
  comes before the first thing, so not even a dash, an emoji or "ningún". "No incluidos:", in any
  gender or number and with its colon, opens one just as "no incluye" does, if it begins a line or a
  sentence. A sentence also begins after ";", ")", "•" or "|".
- Where a line ends with any of those openers and a colon, each following line that begins with "-",
  "*" or "•", after any spaces, is read with "No incluye" in place of that mark. Blank lines before the
  first are passed over. After that, any line without a mark ends the list, even a blank one. A line
  with a mark and no words doesn't.
- "Lo siguiente" may come between any of those openers and its colon, with no mark between them that
  would end a denial. What follows the colon is read as it would be without the two words. "Siguiente"
  is absent and has no wording, and nothing before the opener is denied. A line's mark is no opener here.
- Any other heading opens no list in lines, so the helmet is present in "- casco" under "No incluye
  accesorios:" or "No incluye en el precio:". On one line, it's present in "No incluye accesorios: casco".
- The lines under "no se incluye:" add to what's before it, since the helmet in "El casco no se
  incluye:" has to stay absent. So "Bici Orbea - No se incluyen:" over a list denies the bicycle too.
- A list stops at a bracket, and at a comma that nothing closes. So the lights are present in "No
  incluye casco (roto), luces y candado" and "No incluye casco, luces". A "y" closes a list even if
  what follows is no part of it, so the lock is absent in "No incluye casco, candado y tiene luces".
- A word that's denied in one place and affirmed in another is present.
- An exclusion is literal, so "no es eléctrica" keeps away `-eléctrica`.
- A buyer who asks for an absence, as in `bici sin cambios`, is never counted as misled by that
  word, even if the ad has "sin" and "cambios" in different places. Of the terms after it, her
  denial covers only the first that names something, and only if an ad's would reach that far. A
  quoted phrase is one term, and "ni" begins a new denial. So `sin casco, luces ni cesta` wants lights.
  Backwards it covers all that an ad's would, as in `casco rojo no incluido`. An exclusion that names
  something can be that first term, so `sin -golpes eléctrica` wants an electric bicycle. A limit
  names nothing.
- A term that a search repeats is one term. Lines with the same search, apart from spaces, are one
  search, and their popularities add up. Different spellings are different searches.
- A bad line in the searches stops the program at the start, with its number.
- A search doesn't depend on a word that the ad says twice, since deleting one loses nothing. Such
  searches are listed apart from those that would be lost.
- Nor does a search depend on a word that only decides whether its match is real. So on the last word
  of "Sin casco. Regalo casco", `casco` is "Said elsewhere too". An addition's preview likewise
  leaves out an accident that would become a real find.
- A passage changes only when she accepts a rewording, since a buyer may have to be told "no tiene
  frenos". She can save while false attractions remain, and is told how many.
- A passage is a word's sentence, without the spaces around it. A sentence ends at a line break, or at
  ".", ";", "!", "?" or "…" outside a number. It takes all such marks in a row, and any closing brackets
  and quotes straight after them. A list in lines is one passage, from its opener's sentence to the end
  of its last line that has a word.
- Commas, line breaks, emoji, and spaced dashes or slashes cut a passage into clauses. An asterisk, a
  "|" or a long dash without spaces doesn't. There's an offer only if the passage has absent words, each
  has a wording, and none shares a clause with a thing that's present. Here each word counts as it's
  said in that place, whatever the rest of the ad says.
- An offer replaces each run of clauses that has an absent word and names nothing present, from its
  first word to its last, by its wordings, each once, in order, joined by ", ". They're in lower case,
  but begin with a capital if the run did.
- If a run has one of a pair of round, square or curly brackets, both go if the other is next to the
  run. Otherwise both stay, so "Casco (no incluido, talla M)" gives "(Se vende solo lo descrito, talla
  M)". Quotes aren't brackets.
- There's no offer that would itself deny something. Nor is there one that would drop a clause whose
  negation denies no word, if that clause says "no va" or comes straight after a thing that's present.
  So there's none for "La bici no incluye:" over "- casco", or for "Casco, no incluido, sin golpes".
- There's no offer for a passage with a colon anywhere after its last word, even that of a ":)".
- An offer goes by how the ad is read, which is a limit on rule 8. "Frenos, luces y candado no
  incluidos" is read like "Orbea, casco no incluido", so its offer is "Frenos, se vende solo lo descrito".
- Accepting a rewording is one step for undo, and leaves the caret after it. An emptied field also
  takes the spaces after the passage, but no line break. A field of spaces isn't empty.
- At 24 rows the dialog shows the first four rows of a passage, and four of the field, which scrolls.
  Its lists go back to their top when the field changes. A search there has the reason that it has in
  the ad as it is now.
- The field is never saved, or printed at a signal, and Ctrl-S does nothing while it's open. Quitting
  asks first if its text isn't what it started with. Esc drops it without asking.
- What she has reworded away isn't remembered. So once "no es eléctrica" is gone, "eléctrica" can be
  suggested like any other word.
- Suggestions are the words and phrases that near misses lack, in order of those searches'
  popularity, before losses. They leave out mere grammar, denials, and anything with a word that the
  ad only denies. An addition goes at the end, on a line of its own.
- Delete in By accident dismisses the selected search, and selects the next row, or else the last.
  Whatever she types, that search is then left out of By accident, One term short and the number of
  accidents after a save or in a rewording's dialog. It makes no word red, and has no part in which words
  are suggested, the popularity that ranks them, or their spelling.
- The caret's panel treats a dismissed search like any other if it's in Found, or would be once the word
  was deleted. Otherwise it leaves it out.
- A rewording's preview lists a dismissed search just when it would enter or leave Found. So she sees
  one that she'd lose or promise something to, but not one that she'd only be rid of.
- Found and an addition's preview still have a dismissed search, and a suggestion's row counts it too,
  even as "false".
- While any search is dismissed, a line above the status line says how many, and those two numbers of
  accidents say that they leave such searches out. They say so in fewer words if need be.
- Ctrl-G brings back all dismissed searches, from any panel but not in a dialog. By accident's selection
  keeps its position, as it does after an edit. Dismissing isn't saved or undone, and lasts until she quits.
- After a save fails, the ad counts as unsaved until one succeeds, even if she undoes her changes,
  since the file could hold either text.
- If a signal ends the program, unsaved text is printed and isn't saved.
- Closing the terminal loses unsaved changes. The program writes no file but the ad, and that only
  when she saves.
- A title or heading that doesn't fit shortens its words and keeps its numbers: first to "pop.", and
  then to the count with the total in brackets. A suggestion's row leaves out its totals if they'd
  crowd out the word, and its dialog still has them.
