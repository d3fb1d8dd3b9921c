# Reviews

## 2027-01-06, at 2897e1f

**No bug found in the program.** README.md promised more of the deputy than the tickets ask, which
is the first question below.

### What was tried
- 3,000 reigns through the built program, by the hints, with random vows, coaxes, fixes and revolts.
  A separate script read only the screen. It held each ledger, omen, portent, vow count and ending
  against what followed, and checked that each turn came after three damaged copies and a warning,
  that a refusal changed nothing, and that no line was over 80 columns.
- In each of those, one `wait` from a random point against pressing Enter: its figures, the
  chronicle and the rest of the reign. `deputy 100` endured on all 3,000 seeds.
- All six vows under `deputy 100`, on 500 seeds, and the given cases. All of those match, apart from
  the two old ones that turns.jsonl replaces.
- A real terminal with Ctrl-D; CRLF, NUL, accents and a last line with no newline; numbers and seeds
  out of range; a closed input and a full disk; and the game piped into itself.

### For the owner to decide
The program does as the tickets or NOTES.md say in each of these, but a player could be hurt.
1. **Should the deputy be kept from helping a rival to unseat the vow's creed?** With seed 1955,
   type `deputy 30`, `vow market`, `deputy 20`. The Market rules with 0 to spare, no portent shows,
   and every store is over 130. `hint` says `rescue tarts`, a word of the Revel. After `deputy 4`
   the Revel rules and the vow is too late, while after `next 4` it is still in reach. The tickets
   forbid only two kinds of order, but README.md said that the deputy "won't work against" a vow.
   In the 3,000 reigns, 10 hints took seasons from a vow within the portents' three copies.
2. **Should a vow bind the deputy when this very season is fatal?** With seed 43, type `vow wild`,
   `deputy 24`. The Office falls with fluid in the bottle, which breaks the vow anyway, though
   `restore cows anyway` at copy 24 gets it through the season. The ticket says "whatever that
   costs", but nothing in the game tells the player so. The deputy fell in 21 of 3,000 reigns that
   were vowed at copy 1.
3. **Should the warning of a revolt say when the season will finish the Office?** With seed 8, type
   `next 20`, `fix herd`. Loyalty is 47, so the warning leaves out "which will end your reign". But
   the revolt leaves 7 and the season takes 7, so `fix herd anyway` and Enter end it.
4. **Should a warning show what its turn adds to a disaster?** With seed 87, type `next 4`. The row
   for 'file' says money -1, loyalty +1. Letting it turn also raises the next season's audit from 2
   money to 16. The omen gives the 16, but not that this one rescue would save 14.

Two harmless wordings: in the last year a shortage still says "More is issued each spring", and in
copy 100 `why` says that a word "may become sacred".
