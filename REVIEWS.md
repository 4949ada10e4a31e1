# Reviews

## 2027-01-09, of 3c3e6bd
I ran the built program on a terminal. I tried dismissing with scrolled lists, keys in bursts, dialogs,
resizing and Ctrl-G. I tried pastes, CRLF, tabs, control characters, links, pipes, a missing folder, and
an ad replaced while open. A scratch caller read about 200 ads written by hand and 300,000 random ones,
and made their offers. There were also 385 runs of 200 random keys. Nothing panicked, and I found no bug
in dismissing, saving or quitting. With 100,000 searches a key took about 120 ms at 200 by 60, and about
400 ms once the ad was 200 KB too.

### Bugs
All three break rule 8 with no warning: a thing in a list of what isn't included is a real find. None is
in README.md's table of what's missed, and README.md at that commit called such lists proved. Each uses
these searches:

    870 casco
    280 candado
    120 luces

1. **"No se incluye lo siguiente:" denies nothing in its list.**
   - Input: "Vendo bicicleta. No se incluye lo siguiente: casco, luces y candado."
   - Right: By accident has all 3, with 1,270. NOTES.md lets an article follow this opener, and "lo" is
     the neuter article. "No incluye lo siguiente:" and "No se incluyen los siguientes accesorios:" both
     deny all three.
   - Seen: Found has all 3, and Ctrl-S says "Saved. No search finds it by accident."
2. **A single thing after a heading isn't denied.**
   - Input: "Vendo bicicleta. No incluye accesorios: casco."
   - Right: `casco` is in By accident. NOTES.md says that the helmet under "No incluye accesorios:" is
     present, "though not if it's all on one line". One thing has no place for a closing "y".
   - Seen: `casco` is in Found, and Ctrl-S says that no search finds it by accident. It's also missed in
     "No incluye lo siguiente: casco.", "No incluye accesorios: - casco", and a line "- Accesorios: casco".
3. **A marked line that begins with "y" or "e" isn't denied.**
   - Input: "Vendo bicicleta. ⏎ No incluye: ⏎ - casco ⏎ - luces ⏎ - y candado"
   - Right: By accident has all 3. The list is written just as README.md asks, and "- o candado" and
     "- ni candado" are denied. NOTES.md's "No incluye" in place of the mark gives what the program does,
     but that goes against rule 8.
   - Seen: `candado` is in Found. The offer is then "Se vende solo lo descrito ⏎ - y candado", which says
     that the lock is sold too.

### For the owner to decide
The notes allow or don't cover these. I saw each, and each could hurt a seller. The worst come first.
- **An offer can turn a missed lack into a promise.** "Sin golpes, pero no tiene: ⏎ - frenos" gets "En
  buen estado: ⏎ - frenos", and the preview shows nothing wrong. "No incluye accesorios: ⏎ - casco" gets
  "Se vende solo lo descrito: ⏎ - casco". This is the settled limit on rule 10, but here the sense is reversed.
- **An offer can hide a fault.** "No van los cambios" gets "De una sola velocidad".
- **Other lists give false finds.** Every row of README.md's table does as it says. It doesn't name these:
  "No tiene:" or a bold `*No incluye:*` over marked lines, a line "- (casco)", "No tiene golpes, óxido o
  arañazos", "No incluye, por supuesto, casco ni luces", and "No incluye batería Ni-MH, cargador y casco".
- **A price can be far too low.** "Precio: 1 200" is 1 €, "Precio: 2 mil" is 2 €, and "La vendo por
  1 200 €" is 200 €. Only the title shows it.
- **Saving replaces what another program wrote.** "Save and quit" does so even if she has changed only a
  rewording's field, which isn't saved.
- **The caret's panel can call a needed word unneeded.** Dismiss `casco bicicleta` and type "Regalo
  casco". It's in Found, but the panel says "No search depends on this word." On the last word of "Sin
  casco. Regalo casco", `casco` is "Said elsewhere too", though deleting it would leave only an accident.
- **A buyer's "sin" isn't checked.** `bici sin cambios` is a real find for "Bici sin golpes, 21 cambios".
- **Some searches are misread in silence.** `-«de paseo»` excludes "de" and wants "paseo". A file whose
  lines end in a lone CR is read as one search.
- **A dismissed search still shows as "+1 false"** in the row of a word that another search suggests.
- **An offer can drop a price's label, or half of a pair of quotes.** In "Nueva 600 €. Sin golpes 👉
  Precio 👉 250" the price would go to 600 €, as the dialog warns. `No es "eléctrica".` gets `Funciona
  solo a pedales".`

## 2027-01-09, of 055ed9b
The code is that of the review above, so its three bugs still stand. I looked elsewhere: at denials other
than "No incluye", exceptions, other brackets, Unicode's line breaks and spaces, other price labels, and
odd searches. A scratch caller read about 250 ads written by hand, and I saw each bug below in the built
program on a terminal. There I also tried the mouse, keys in dialogs, a sentence said twice, undoing and
redoing an emptied passage, pasted emoji, a private file and SIGTERM. Nothing panicked, and no ad was lost.
A key took about 0.1 s with 100,000 searches that each have a word of their own, and 0.9 s with a million,
which took 860 MB. An ad with a list of 20,000 items took under 0.1 s, but 20,000 times "no casco" took 2.6 s.

### Bugs
Each uses these searches:

    900 bicicleta
    870 casco
    500 bicicleta <300
    280 candado
    120 luces
    60 silla

1. **An exception to a lack is read as a lack, and the offer deletes it.**
   - Input: "Vendo bicicleta. No incluye accesorios, salvo el casco."
   - Right: `casco` is in Found, since she says that the helmet is included. By rule 10 no offer drops it.
     The limit on that rule explains the offer, but no note allows the reading.
   - Seen: `casco` is in By accident. The offer is "Se vende solo lo descrito.", and its preview says that
     she'd be rid of that buyer. "Excepto" does the same. It also hides a fault that she has declared: "Sin
     golpes, salvo unos arañazos." gets "En buen estado.", and "En perfecto estado, salvo unos arañazos."
     gets "En perfecto estado, en buen estado."
2. **"Precio final: 450 €" loses to any earlier amount.**
   - Input: "Vendo bicicleta. Casco aparte por 20 €. ⏎ Precio final: 450 €"
   - Right: the price is 450 €, and `bicicleta <300` is one term short (rule 5). README.md says that the
     program guesses here, but NOTES.md says how: the first amount after "precio" that's in euros.
   - Seen: the price is 20 €, and `bicicleta <300` is in Found. Only the title shows it. It's the same with
     "Precio de venta: 450 €", "Precio (negociable): 450 €", "Precio: ¡450 €!" and "Precio: ⏎ 450 €".
3. **A "para" in a list that ends with "ni" makes the items before it present.**
   - Input: "Vendo bicicleta. No trae casco, luces, silla para niño ni candado."
   - Right: By accident has 4, with 1,330 (rule 4), as it does with "silla de niño". NOTES.md has a denial
     pass the commas of such a list, and the lights and the seat come before the "para" that would end it.
   - Seen: `luces` and `silla` are in Found, with no warning.
4. **A denial runs out of square brackets, and can deny the wrong thing.**
   - Input: "Vendo bicicleta. Casco [no incluido] talla M."
   - Right: `casco` is in By accident (rule 4), as it is with round brackets. NOTES.md ends a denial at
     punctuation, and README.md says that a bracket ends a sentence.
   - Seen: `casco` is in Found, "talla M" is denied, and Ctrl-S says that no search finds it by accident. In
     "[No negociable] Bicicleta con luces.", `bicicleta` is in By accident. Curly brackets and quotes don't
     end a denial either.
5. **Some line breaks are drawn as line breaks, but read as spaces.**
   - Input: "Vendo bicicleta. ⏎ No incluye: ⏎ - casco ⏎ - luces", opened or pasted, where the last two breaks
     are U+2028. Some word processors write that for Shift-Enter.
   - Right: By accident has 2, with 990 (rule 8). On the screen it's just the list that README.md asks for.
   - Seen: `luces` is in Found. The other way round, "Sin golpes" over "Bicicleta con luces" puts `bicicleta`
     in By accident. U+2029, U+0085, a vertical tab and a form feed are drawn and misread alike.
6. **A thin space in a labelled price makes it 1 €.**
   - Input: "Vendo bicicleta. ⏎ Precio: 1 200 €", with a thin space (U+2009) after the 1. That's how typeset
     Spanish groups thousands.
   - Right: the price is 1200 €, and `bicicleta <300` is one term short (rule 7). It has the label, one space
     and the €, as README.md and NOTES.md ask.
   - Seen: the price is 1 €, and `bicicleta <300` is in Found. It's the same with a figure space (U+2007),
     though that's a no-break one.

### For the owner to decide
The notes allow or don't cover these, and the review above doesn't list them. The worst come first.
- **A comma before "ni" leaves the middle of a list present.** "No tiene golpes, arañazos, ni óxido." is
  offered "En buen estado, arañazos, en buen estado." A test wants this for "Sin golpes, frenos nuevos, ni
  un rasguño", but neither README.md nor NOTES.md warns of it.
- **Common ways to state a lack give real finds.** "No cuenta con luces", "No se vende con casco" and "No es
  apta para niños" deny only "cuenta", "vende" and "apta". "Incluye todo menos el casco" denies nothing.
- **A full stop inside an item ends its list.** "No incluye casco, luces, pedales S.P.D. y candado." denies
  only the helmet. Under "No incluye:", "- 1. casco" misses the helmet, and "- Luces. Candado." the lock.
- **More offers hide a fault, or say something else.** "Bici eléctrica, le falta la batería." gets "Bici
  eléctrica, funciona solo a pedales.", and "Todo funciona, excepto las luces." gets "Todo funciona, se vende
  solo lo descrito." "No cambios", which means no swaps, gets "De una sola velocidad".
- **A remark can outrank the price's own line.** "Relación calidad - precio: 10/10." over "Precio: 450 €" is
  10 €, as it is with "calidad–precio". "Precio: 20% de descuento, 400 €" is 20 €.
- **A buyer's denial can excuse a word that she wants.** `bicicleta eléctrica envío no incluido` is a real
  find for "Bicicleta. No es eléctrica. Envío no incluido.", as is `"eléctrica sin golpes"` for "No es
  eléctrica, sin golpes."
- **A reason for selling can deny the bicycle.** "Por falta de espacio vendo bicicleta de montaña" does, and
  so does "Vendo por no usarla bicicleta de montaña". "No le faltan luces" denies the lights.
- **A spaced limit is misread in silence.** `bici <1 200 €` is under 1 €, so an ad at 450 € misses it.
- **Two small things on the screen.** At 80 columns a long path pushes the reason off "Not saved:". Ctrl-Q does
  nothing in an addition's dialog, though it works in a rewording's.
