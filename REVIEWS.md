# Reviews

## 2027-01-09, of 3c3e6bd
I ran the built program on a terminal. I tried dismissing with scrolled lists, keys in bursts, dialogs,
resizing and Ctrl-G. I tried pastes, CRLF, tabs, control characters, links, pipes, a missing folder, and
an ad replaced while open. A scratch caller read about 200 ads written by hand and 300,000 random ones,
and made their offers. There were also 385 runs of 200 random keys. Nothing panicked, and I found no bug
in dismissing, saving or quitting. With 100,000 searches a key took about 120 ms at 200 by 60, and about
400 ms once the ad was 200 KB too.

### Bugs
All three break rule 8 with no warning: a thing in a list of what isn't included is a real find. None is
in README.md's table of what's missed, and README.md at that commit called such lists proved. Each uses
these searches:

    870 casco
    280 candado
    120 luces

1. **"No se incluye lo siguiente:" denies nothing in its list.**
   - Input: "Vendo bicicleta. No se incluye lo siguiente: casco, luces y candado."
   - Right: By accident has all 3, with 1,270. NOTES.md lets an article follow this opener, and "lo" is
     the neuter article. "No incluye lo siguiente:" and "No se incluyen los siguientes accesorios:" both
     deny all three.
   - Seen: Found has all 3, and Ctrl-S says "Saved. No search finds it by accident."
2. **A single thing after a heading isn't denied.**
   - Input: "Vendo bicicleta. No incluye accesorios: casco."
   - Right: `casco` is in By accident. NOTES.md says that the helmet under "No incluye accesorios:" is
     present, "though not if it's all on one line". One thing has no place for a closing "y".
   - Seen: `casco` is in Found, and Ctrl-S says that no search finds it by accident. It's also missed in
     "No incluye lo siguiente: casco.", "No incluye accesorios: - casco", and a line "- Accesorios: casco".
3. **A marked line that begins with "y" or "e" isn't denied.**
   - Input: "Vendo bicicleta. ⏎ No incluye: ⏎ - casco ⏎ - luces ⏎ - y candado"
   - Right: By accident has all 3. The list is written just as README.md asks, and "- o candado" and
     "- ni candado" are denied. NOTES.md's "No incluye" in place of the mark gives what the program does,
     but that goes against rule 8.
   - Seen: `candado` is in Found. The offer is then "Se vende solo lo descrito ⏎ - y candado", which says
     that the lock is sold too.

### For the owner to decide
The notes allow or don't cover these. I saw each, and each could hurt a seller. The worst come first.
- **An offer can turn a missed lack into a promise.** "Sin golpes, pero no tiene: ⏎ - frenos" gets "En
  buen estado: ⏎ - frenos", and the preview shows nothing wrong. "No incluye accesorios: ⏎ - casco" gets
  "Se vende solo lo descrito: ⏎ - casco". This is the settled limit on rule 10, but here the sense is reversed.
- **An offer can hide a fault.** "No van los cambios" gets "De una sola velocidad".
- **Other lists give false finds.** Every row of README.md's table does as it says. It doesn't name these:
  "No tiene:" or a bold `*No incluye:*` over marked lines, a line "- (casco)", "No tiene golpes, óxido o
  arañazos", "No incluye, por supuesto, casco ni luces", and "No incluye batería Ni-MH, cargador y casco".
- **A price can be far too low.** "Precio: 1 200" is 1 €, "Precio: 2 mil" is 2 €, and "La vendo por
  1 200 €" is 200 €. Only the title shows it.
- **Saving replaces what another program wrote.** "Save and quit" does so even if she has changed only a
  rewording's field, which isn't saved.
- **The caret's panel can call a needed word unneeded.** Dismiss `casco bicicleta` and type "Regalo
  casco". It's in Found, but the panel says "No search depends on this word." On the last word of "Sin
  casco. Regalo casco", `casco` is "Said elsewhere too", though deleting it would leave only an accident.
- **A buyer's "sin" isn't checked.** `bici sin cambios` is a real find for "Bici sin golpes, 21 cambios".
- **Some searches are misread in silence.** `-«de paseo»` excludes "de" and wants "paseo". A file whose
  lines end in a lone CR is read as one search.
- **A dismissed search still shows as "+1 false"** in the row of a word that another search suggests.
- **An offer can drop a price's label, or half of a pair of quotes.** In "Nueva 600 €. Sin golpes 👉
  Precio 👉 250" the price would go to 600 €, as the dialog warns. `No es "eléctrica".` gets `Funciona
  solo a pedales".`
