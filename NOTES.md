# Notes

## Open questions
None.

## Rules that must always hold
1. A word never changes meaning unless I have seen it damaged first. My own restoration of a word
   doesn't count as a change of meaning.
2. Every reading does something, and changing either of its words changes what it does.
3. My food, money and loyalty move by just what the page and the forecast said, up to their limit.
4. Whatever seed I am given, there is a way to reach the hundredth copy from the first season,
   knowing only what the screen shows. A reign can still be played into a hopeless state.
5. I never spend fluid that I don't have, and an order that is refused costs me nothing.
6. An error left long enough becomes sacred. Restoring it causes revolt, and nothing else does.
   Cleaning a sacred word offends nobody.
7. The same seed and the same orders give the same reign. The seed fixes the disasters and the
   copier's luck, whatever I do.
8. If I do nothing and the Office lasts, every warning and omen comes true, at the figure it gave,
   and the ruling creed changes just when the portents said, and to whom they said.
9. The Office falls just when a store runs out, and endures only by obeying the hundredth copy.
10. My deputy knows only what the screen can show.
11. When `fix` is carried out, the word is the Founder's and is clean. On an error, damaged or
    clean, it is exactly `restore`, with its price, news, refusals and `anyway`, and never falls
    back on a rescue. On a Founder's word it is exactly `rescue`, and `anyway` makes no difference.
12. My vow's count is exactly the seasons obeyed under my creed, from the one in which I vowed. They
    needn't be consecutive, and a fatal one counts, but a revolt that ends the reign obeys no
    season. The vow is called kept just when the count is at least 70 and the Office endured, and
    never after "It is too late".
13. A coax changes no other word, no store and none of the luck. If I then do nothing and the Office
    lasts, the word turns three copies later, just as `paths` said.
14. `wait` leaves the reign, my vow and the chronicle just as pressing Enter that many times would.
    Its last line counts each season obeyed, even a fatal one, and gives exactly the change in my
    stores, so a gain stops at the limit and a fatal loss counts in full, below 0.
15. My deputy never turns a season that the Office would survive into one in which it falls. The
    deputy and `hint` pass over any order that would, and take the best of the rest. That goes for
    each order in turn, so a season that one order has saved stays saved.
16. A revolt's warning says that it will end my reign just when confirming it, and then pressing
    Enter, would leave the Office fallen. If the revolt alone would end it, the warning says "which
    will end your reign". If obeying the restored page would exhaust any store, it says "and this
    season would then end your reign", even if the season was fatal already.
17. An age belongs to whoever ruled the most of its seasons, counted as a vow counts them, so the
    chronicle never credits it to a creed that ruled fewer than another did. Having no ruler
    competes like a creed, and a tie goes to whichever of those tied ruled latest. The chronicle
    names the ruler only when it differs from the age before, starting from no ruler, and never for
    an age in which no season was obeyed.

## Other rules that a player will notice
README.md and the game's `help` give the orders, prices and limits. These are the rest.
- Only a sentence's verb and noun wear. A word turns only into one that fits its legible letters.
- A reading's effect is its verb's own effect, plus its noun's worth times 2, 1 or -1, as the verb
  cherishes, uses or spurns it.
- A warning's figures are what that turn will change in its sentence's effect, after any turn that
  is due before it. They leave out what the turn does to creeds and disasters. Two words of a
  sentence that turn at once share a row, and damage that is too late to turn by copy 100 has none.
- When both words of a sentence turn at once, the news has both headlines, and tells the scene once,
  under the second.
- The first copy is the founding memo. The hundredth is obeyed for its season too, and can be fatal.
- A sacred word can still wear into another, even the Founder's. That causes no revolt.
- Between creeds with as many sacred words, the rule goes to the older words, by the sum of their
  ages, and then to the creed that `creeds` lists first.
- The season's screen has a portent for each of the next three copies whose ruler will differ from
  that of the copy before, soonest first. Having no ruler counts, and nothing is foretold beyond
  copy 100. Portents come after the omens and before "Soon to be sacred".
- A portent also names, in page order, any words that are sacred to the outgoing ruler in the copy
  before, and that turn in the copy itself.
- Portents follow the page as it now is, so `memo` shows new ones after a use of the brush. The
  brush's own reply has none, and nor do the pages that `next N`, `deputy N` and `wait` skip.
- Every year but the first has one disaster, foreseen three copies ahead. Each of the six kinds
  comes four times, and grows with the years. The page can ward one off, but never profit by it.
- `next N` and `deputy N` don't stop for warnings. They print the new smudges of each page that they
  skip. The deputy will cause a revolt if it pays.
- `wait` stops once the next spring's copy is made, or the reign ends. It is refused if anything
  follows it.
- Its report has the headlines of disasters, turned words, newly sacred words and changes of ruler,
  and any age that ends, in the words and the order of `next`. It has no scenes under the headlines,
  and no notice of fluid. It has no smudges either, except that a `wait` from one spring's copy to
  the next keeps summer's "Smudged in copy N" line, as those words have turned by then.
- The report's last line leaves out a store that ends as it began, and says "no change" if all do.
- A fall ends its age early.
- An age's name and holy words take in the copy that its last season makes.
- The ending names the civilization by the last page, whoever the last age belonged to.
- The chronicle gives a disaster its heavy wording if it cost 20 or more, or if it cost anything and
  the store that it strikes ran out in that same season, whichever store the ending names.
- A vow is free, and never touches the stores. It can be made once a reign, and a second one is
  refused as a second even after copy 31.
- The vow's line stands just above "Correction fluid". "To spare" is the seasons left, including
  this one, less those still needed. Below 0 it is too late, and from 70 it says "Now endure".
  Either ending says whether the vow was kept or broken.
- While a vow has seasons to spare, even 0, the deputy and `hint` never restore a word of its creed,
  sacred or not, and neither rescue nor restore a word from outside it that is wearing toward it,
  even in a fatal season. They may rescue a rival creed's word, even if that loses my vow. They
  never vow or coax.
- A coax gives a word the first stage of damage at once, toward any look-alike that the copier could
  choose, even the Founder's word. The word keeps its age, and is then like any other smudged word,
  so its turn is never a revolt. Rescuing it doesn't give the age's coax back.
- A coax is refused for the first of these that applies: the word isn't found, is sacred, or is
  damaged; the other isn't a look-alike; it is past copy 97; I have coaxed in this age; I have no
  fluid.
- `paths` lists each coax that would be allowed apart from the last two of those reasons, in page
  order and then alphabetically by the look-alike. A row has the sentence and the figures of the
  warning that would follow, so they are joint if the sentence's other word turns in the same copy.
- After its opening sentence, an age of the chronicle records any vow, and then any coax, whichever
  came first. An age with a coax never says that the brush lay dry, though one with a vow may.
- The end of input is the same as `quit`. The exit code is 0 whether the Office stands or falls.
