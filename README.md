# The Hundredth Copy

The Hundredth Copy is a game for the terminal. You are Keeper of the Memo, twelve sentences that
govern an office as large as a kingdom. Each season the Memo is photocopied from the last copy.
Letters clog and drop out, and ten thousand employees obey whatever it now appears to say, so that
"Pay the staff" can become "Pay the stag" and then "Pray to the stag".

Every reading does something to your food, money and loyalty, and the Office falls if any of them
runs out. Your task is to bring it through the hundredth copy. A chronicle records each age of ten
seasons, and the ending sets the last copy beside the first.

## How to play a reign

Build the game with `stet build`, and start it with `tmp/main`. Add `--seed 11`, or any other
number, to be dealt the same reign each time. A reign is played in one sitting, and nothing is
saved.

Each season you see the page, what each sentence does to your stores, and what is coming in the next
three copies. Press Enter to obey the page and make the next copy, or type `wait` to let the seasons
pass until spring with only a brief report.

Each spring brings three dabs of correction fluid. `rescue WORD` spends one to clean a damaged word,
and `restore WORD` spends two to put the Founder's word back in place of an error. `fix WORD` does
whichever leaves the Founder's word. Some errors are better than the original, so let those ripen.

An error that stands for twelve copies becomes sacred. Restoring it then causes a revolt, so you
have to confirm that order by adding `anyway`. Each error leans toward one of six creeds, and the
creed with the most sacred words rules the Office, and brings a blessing, if it has at least three.

If you are unsure, `why 1` traces the first sentence's effect to its words, `omens` prices the
coming disasters, and `hint` asks your deputy, who promises only not to make this season fatal if it
isn't already. `deputy 100` lets you watch the deputy play a whole reign, and `help` lists every
order.

For a harder reign, type `vow CREED` by copy 31 to swear that one creed will rule for 70 seasons.
Once in each age, `coax WORD to OTHER` spends a dab to smudge a word toward a look-alike, and
`paths CREED` lists the coaxes that would help. Every seed can be survived, but not every vow can be
kept. Your deputy won't restore a word of your creed while the vow is in reach, even to save the
Office, but can still lose you the vow in other ways.

## An example

Start `tmp/main --seed 1`. After the welcome and the first page, type the orders that follow `>`.

```
> next 4
Smudged in copy 3: coins (co#ns).
Smudged in copy 4: doors (do#rs), load (l#ad).
Stationery issues the year's correction fluid.

== COPY 5 OF 100, spring of year 2 ===================    food   money loyalty
  1  Pay the staff.                                         -2      -3      +4
  2  Store the grain for winter.                            +4      -1       .
  3  Mend the #am in spring.                                +4      -2       .
  4  Count the co__s twice.                                  .      +4      -1
  5  Lock the do_#s at night.                               +1      +1      -1
  6  Bake the bread at dawn.                                +3      -2      +2
  7  Bill the guests promptly.                              -1      +4      -1
  8  Heed the board at all times.                            .      +1       .
  9  File the forms in order.                                .      +2      -1
 10  L_#d the carts by noon.                                -2      +4       .
 11  Hire the best at once.                                 +2      -2      +2
 12  Keep the words forever.                                 .      -1      +2
     Upkeep of ten thousand employees                       -4      -2      -4
This season                                                 +5      +3      +2
In store                                                   100      92      88

Words that will turn unless you rescue them:
  next  coins   -> Count the cows twice.                    +4      -6       .
  in 2  doors   -> Lock the doves at night.                 -2       .      +2
  in 2  load    -> Laud the carts by noon.                  +2      -3      +1
  in 3  dam     -> Mend the ram in spring.                  -2      +2      -2

Omen: the hostile takeover (next). If you do nothing, it costs 12 money.
Correction fluid: 6 dabs.

> rescue coins
You touch up 'coins': "Count the coins twice."
This season: food +5, money +3, loyalty +2. Fluid left: 5 dabs.

> quit
You lay down the brush at copy 5. The seed was 1.
```

Left alone, 'coins' would have become 'cows' in the next copy, which would have meant 4 more food
and 6 less money in every season.

## What is proved and what is only tested

The proofs are about the rules of a reign, and they don't rule out a crash. Reading your orders,
handing each to the right rule and printing the answer are always only tested. These are the main
points, and `stet prove --list-claims` has them all.

- **Words.** It is proved that copying changes a word's meaning just when it has been through three
  stages of damage, and that an error is sacred just when it is at least twelve copies old. It is
  only tested that the damage is printed first, and that all 192 readings can be reached and have an
  effect that `why` explains.
- **Seasons.** It is proved that a season moves each store by the sum of the readings, the upkeep,
  the ruling creed's bounty and any disaster, up to the limit, and that the Office falls just when a
  store runs out. It is also proved that the creed with the most sacred words rules if it has three.
  The figures themselves, and which creed a word belongs to, are only tested.
- **The brush.** It is proved that a rescue, a restoration, a `fix` and a coax are each allowed just
  when the rules say, cost just their price, and change nothing if refused. So is the rule that
  restoring a sacred word is the only cause of revolt, and that its warning speaks of the end just
  when confirming it and pressing Enter would fell the Office. Which words look alike, and which
  reason a refusal gives, are only tested.
- **What is foretold.** If you do nothing and the Office lasts, it is proved that the game foresees
  each word's meaning and each change of ruler for three copies, and that a coaxed word turns as its
  path said. The warnings, the omens and which paths are listed are only tested.
- **Vows.** It is proved that a vow counts just the seasons obeyed under its creed, and is kept just
  when there are at least 70 and the Office endured.
- **Waiting.** It is proved that `wait` leaves the game just as pressing Enter until spring or the
  end would, and works out exactly the change in each store. The rest of its report is only tested.
- **The deputy.** It is proved that the deputy's advice never makes a safe season fatal, never
  restores a word of your creed or stops one from joining it while the vow is in reach, and can't
  depend on smudges that are yet to come. That the advice is good, and goes only by what the screen
  can show, is only tested.
- **Seeds.** It is proved that nothing you do changes which disasters come, or the copier's luck.
  That a reign can be survived is checked each time one begins, since you are only dealt one that
  the deputy has just played through. It is proved that this check can't be skipped, and only tested
  that typing the hints wins too.
- **The chronicle.** It is proved that, of the seasons reported to an age, the ruler that it names
  has as many as any other. Handing each season to the right age, the rest of the chronicle, the
  news and the ending are only tested.

## Finding your way in the source

The rules are in `src/reign.stet` and `src/reign/`, the text that you see is made in `src/screen/`,
and `src/game.stet` joins the two. Each subject's tests lie beside its code, and share the helpers
in `src/helpers/`. NOTES.md has the rules that a change must keep. Check a change with
`stet prove --thorough` and `stet test --thorough --scripts`.
