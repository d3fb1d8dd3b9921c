# Reviews

## 2027-01-06, at 2897e1f

**No bug found in the program.** README.md promised more of the deputy than the tickets ask, which
is the first question below.

### What was tried
- 3,000 reigns through the built program, by the hints, with random vows, coaxes, fixes and revolts.
  A separate script read only the screen. It held each ledger, omen, portent, vow count and ending
  against what followed, and checked that each turn came after three damaged copies and a warning,
  that a refusal changed nothing, and that no line was over 80 columns.
- In each of those, one `wait` from a random point against pressing Enter: its figures, the
  chronicle and the rest of the reign. `deputy 100` endured on all 3,000 seeds.
- All six vows under `deputy 100`, on 500 seeds, and the given cases. All of those match, apart from
  the two old ones that turns.jsonl replaces.
- A real terminal with Ctrl-D; CRLF, NUL, accents and a last line with no newline; numbers and seeds
  out of range; a closed input and a full disk; and the game piped into itself.

### For the owner to decide
The program does as the tickets or NOTES.md say in each of these, but a player could be hurt.
1. **Should the deputy be kept from helping a rival to unseat the vow's creed?** With seed 1955,
   type `deputy 30`, `vow market`, `deputy 20`. The Market rules with 0 to spare, no portent shows,
   and every store is over 130. `hint` says `rescue tarts`, a word of the Revel. After `deputy 4`
   the Revel rules and the vow is too late, while after `next 4` it is still in reach. The tickets
   forbid only two kinds of order, but README.md said that the deputy "won't work against" a vow.
   In the 3,000 reigns, 10 hints took seasons from a vow within the portents' three copies.
2. **Should a vow bind the deputy when this very season is fatal?** With seed 43, type `vow wild`,
   `deputy 24`. The Office falls with fluid in the bottle, which breaks the vow anyway, though
   `restore cows anyway` at copy 24 gets it through the season. The ticket says "whatever that
   costs", but nothing in the game tells the player so. The deputy fell in 21 of 3,000 reigns that
   were vowed at copy 1.
3. **Should the warning of a revolt say when the season will finish the Office?** With seed 8, type
   `next 20`, `fix herd`. Loyalty is 47, so the warning leaves out "which will end your reign". But
   the revolt leaves 7 and the season takes 7, so `fix herd anyway` and Enter end it.
4. **Should a warning show what its turn adds to a disaster?** With seed 87, type `next 4`. The row
   for 'file' says money -1, loyalty +1. Letting it turn also raises the next season's audit from 2
   money to 16. The omen gives the 16, but not that this one rescue would save 14.

Two harmless wordings: in the last year a shortage still says "More is issued each spring", and in
copy 100 `why` says that a word "may become sacred".

## 2027-01-06, a second review, at 125fafa

**One bug found.** The four questions above are still open.

### Bug: the deputy can end a reign that pressing Enter would have saved
- **Input:** with seed 590 and no vow, type `deputy 30`, `next 35`, `hint`. At copy 66 loyalty is
  57, and the screen shows that this season takes 16.
- **What it did:** `hint` says `restore fake anyway`. The revolt leaves 17 loyalty and the season
  now takes 18, so the Office falls at copy 66. `deputy` does the same without asking.
- **The right answer:** `next`, or any order that leaves the Office standing this season. The deputy
  "will cause a revolt if it pays" (NOTES.md), and this one turns a season that the Office would
  survive into a certain fall, by figures that the screen can show. Nor was the reign hopeless:
  press Enter at copy 66, type `deputy 100`, and the Office endures.
- **More inputs:** in each of these, `deputy` then loses the reign in that same season, while Enter
  and `deputy 100` endure.
  - Seed 3129: `deputy 10`, `next 28`. Enter would leave food 125, money 19 and loyalty 42.
  - Seed 2890: `deputy 11`, `next 37`.
  - Seed 1796: `deputy 26`, `next 52`.
- **How often:** rarely. Trying `deputy A`, `next B` on 4,000 seeds, I found 39 in which the deputy
  makes a safe season fatal. Each came after long neglect. In all but the four above, the deputy
  would have lost later anyway.

### What was tried
- Handing the deputy a neglected Office: 9,000 reigns through the built program, and then the search
  above, through a caller of the rules. Every input quoted here was run in the built program.
- The chronicle and the ending, in 1,000 reigns. Each age's disasters, holy words, revolts and dry
  brush matched the news, and `chronicle` repeated the ages as first printed. The ending had the
  right ages and the last page. The 624 that endured had 270 different names for their civilization.
- In every season of those, naming each damaged word by its blot, `creeds` against the ledger's
  ruler, and one `why` against its row.
- A terminal left idle, one held by Ctrl-S, and a reader of the output that stalls, for 400 seconds
  each; suspending and resuming; a non-blocking terminal; an arrow key; and starting with no seed.

### For the owner to decide
5. **Should an age be credited to a creed that ruled none of its seasons?** The chronicle names the
   ruler of the next age's first copy. Case 4 of the `wait` ticket expects that, so I don't call it
   a bug, but the record can be the opposite of what happened.
   - With seed 77 and `deputy 50`, the Revel rules all of copies 41 to 50, and the fifth age says
     "no creed had the mastery".
   - With seed 34 and `deputy 90`, the Revel rules all of the ninth age, which says "the Market had
     dominion".
   - With seed 482 and `deputy 100`, "the Host had dominion", though no season of the whole reign
     is obeyed under it.

   In 250 of 1,000 reigns by the deputy, an age named a creed that ruled none of its seasons, or
   said that none had the mastery when every season had a ruler.
6. **Should the chronicle make light of the disaster that ended the reign?** With seed 31, type
   `deputy 1`, `next 30`. The schism costs 16 loyalty and the Office falls for want of it. The last
   age is "the Age of Little Note", in which the schism "was settled with a second kettle".

Two harmless things. With seed 0, `deputy 99`, `why 10` says that 'carts' "is wearing toward" a word
that it has no time to become. With seed 617, the deputy rescues 'drill' at copy 48 and restores it
in the same season, which wastes a dab.
