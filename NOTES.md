# Notes

## Open questions
- **Who rewords a false attraction?** She does. The program takes her to the word and offers a
  wording, but never removes a sentence itself, since "no tiene frenos" may be something that a
  buyer has to be told. She can save while false attractions remain, and is told how many.
- **Is ñ an accent?** It's taken as a letter of its own, so `montana` doesn't find "montaña".
- **Does a search depend on a word that the ad says twice?** Not on either one, since deleting one
  loses nothing. Such searches are listed apart from those that would be lost.

## Rules that must always hold
1. Each search that finds my ad counts once, however often I or the buyer repeat its words.
2. What I see as I type is what I'd see if the whole ad were checked afresh.
3. A suggested addition shows me every search that I'd lose, as well as every one that I'd gain.
4. A search that matches only something that I say is absent is never counted as a real find.
5. A buyer who excludes one of my words, or whose limit my price breaks, is never said to find me.
6. Saving writes exactly my text, and I don't lose unsaved work without being asked.
