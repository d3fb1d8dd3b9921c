# Notes

## Open questions about the spec
- **Does the Keeper's own correction count as a word "changing meaning"?** We say no. Copying never
  changes a word that looked clean, but the Keeper may restore a clean error to its founding word.
- **Is cleaning a sacred word "fixing" it?** We say no. Only putting the founding word back causes
  revolt. Cleaning the smudges off a sacred error preserves it, and offends nobody.
- **Survived by whom?** We take "every seed can be survived" to mean from the first season, by a
  Keeper who knows only what the screen shows. A reign can still be played into a hopeless state.

## Rules that must always hold
1. A word never changes meaning unless I have seen it damaged first.
2. Every reading does something, and changing either of its words changes what it does.
3. My food, money and loyalty move by just what the page and the forecast said they would.
4. Whatever seed I am given, there is a way to reach the hundredth copy.
5. I never spend fluid that I don't have, and an order that is refused costs me nothing.
6. An error left long enough becomes sacred. Restoring it causes revolt, and nothing else does.
7. The same seed and the same orders give the same reign.
