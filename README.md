# The Hundredth Copy

A terminal game. Guard the founding memo of a mighty institution through a hundred seasons of
photocopying, while ten thousand employees obey whatever it now appears to say.

    Pay the staff.  ->  Pay the sta#f.  ->  Pay the sta__.  ->  Pay the stag.  ->  Pray to the STAG.

Twelve sentences can wear into 192 readings, and each does something to your food, money and
loyalty. You have three dabs of correction fluid a year. Errors that you leave become sacred and
found creeds, a disaster comes every year, and a chronicle records it all.

## Playing

    stet build
    tmp/main                                  # a new reign
    tmp/main --seed 11                        # the same reign each time
    echo 'deputy 100' | tmp/main --seed 3     # watch your deputy play one through

Press Enter to make the next copy. The screen lists each damaged word, what it will turn into, and
what that will change. `rescue WORD` keeps it as it is, and `restore WORD` brings back the Founder's
word in place of an error. `fix WORD` does whichever of them leaves the Founder's word. `why 1`
traces a sentence's effect to its words, `hint` asks your deputy, and `help` has the rest. A reign
is played in one sitting, and nothing is saved.

`wait` lets the seasons pass until spring brings more fluid. It gives only the headlines, any age
that ends, and what you gained or lost. If a word is both smudged and turned while you wait, it
shows you the smudge too.

    You waited 3 seasons: food +12, loyalty -18.

A warning's figures cover its own sentence. If the ruling creed will change within three copies, a
portent says so:

    Portent: no creed will rule (next). The Market loses donors.

Your deputy never gives an order that would make this season fatal if it isn't already, but promises
nothing of later ones. Before you restore a sacred word, you are told if the revolt, or obeying
the restored page this season, would end your reign.

For a harder reign, `vow CREED` by copy 31 that one creed will rule for 70 seasons, and then endure.
Once in each age of ten copies, `coax WORD to OTHER` spends a dab to smudge a word toward a
look-alike. `paths WORD` and `paths CREED` list what you could coax, and what it would change.

    Vow: the Wild has ruled 12 of 70 seasons, with 9 to spare.

While the vow is in reach, your deputy won't restore a word of its creed, or stop a word from
joining it, even to save the Office. The deputy can still lose you the vow, as by rescuing a rival
creed's word. Every seed can be survived, but not every vow can be kept.

## How sure we are

**Proved**

The proofs are about the rules of the reign, and don't rule out a crash. For every order, these jobs
are only tested: reading your line, finding the words that you named, handing the order to the right
rule, and putting the answer on the screen.
- Copying changes a word's meaning just when it has been through all three stages of damage, and
  only to the word that the damage was heading for. Damage advances one stage in each copy, and no
  season cleans it off. That damage always shows on the page is tested, for every word and stage.
- A word grows one copy older each season, and starts again when it turns or is restored. A rescue
  keeps its age. An error is sacred just when it is at least twelve copies old.
- A season moves each store by exactly the forecast, up to the limit of 150. The forecast is the sum
  of the twelve readings, the upkeep, the ruling creed's bounty and the disaster, which never brings
  a profit. What each of those comes to is only tested.
- The creed with the most sacred words rules if it has three, and otherwise none does. A tie goes to
  the older words, and then to the creed listed first. Which creed a word belongs to is only tested.
- If you do nothing and the Office lasts, each of the next three copies has a new ruler just when a
  portent says so, and it is the one foretold. No portent reaches beyond copy 100. The words that a
  portent names are only tested.
- The Office falls just when a store runs out. No copy is skipped, and a reign is survived only by
  obeying the hundredth with something left in every store.
- You always hold from 0 to 6 dabs. A season adds 3, or 4 under the College, with the first copy of
  each new year, and otherwise leaves the bottle alone.
- A rescue needs only a damaged word and 1 dab. A restoration needs only an error and 2 dabs, and
  `anyway` if the error is sacred. Each costs just that, and touches no other word. One that is
  refused changes nothing.
- A `fix` is carried out just when its word is an error or is damaged, you can pay, and you have
  confirmed any revolt. It costs 2 dabs for an error and 1 otherwise, and leaves the Founder's word,
  clean. One that is refused changes nothing.
- A vow is accepted just when it is your first and it is no later than copy 31, and changes nothing
  else. Its count starts at 0, and goes up by one for just the seasons obeyed under its creed, even
  a fatal one. It is kept just when the count is at least 70 and the Office endured. It is too late
  just when the seasons left can't bring it to 70, and then it stays too late and is never kept.
- While a vow is short of 70 and not too late, your deputy never advises restoring a word of its
  creed, or rescuing or restoring an outside word that is wearing toward it. That the advice is
  otherwise the same, and that `deputy N` follows it, are only tested.
- If the Office would survive this season as the page stands, it still would after any order that
  your deputy advises, and it does survive a season that your deputy serves. That the deputy still
  takes the best of the other orders is only tested, on a few examples.
- A coax succeeds just when the word is clean and not sacred, the other is a look-alike, it is no
  later than copy 97, your last coax wasn't in this age, and you have a dab. It costs that dab, and
  gives the word the first stage of damage. It changes no word's age, no other word, no store and
  none of the luck. One that is refused changes nothing. Which words look alike, and which reason a
  refusal gives, are only tested.
- If you coax a word, do nothing more and the Office lasts, it turns in the third copy after, with
  the creed, the sentence and the figures that were worked out for its path. Which paths are listed,
  and in what order, is only tested.
- Only `next`, `wait`, `deputy`, `rescue`, `restore`, `fix`, `vow` and `coax` change the reign.
- If you ask for N seasons and the reign is still going afterward, just N have passed. That it can't
  run on past N to the reign's end is only tested.
- `wait` stops at the next spring's copy, and sooner only if the reign ends. It leaves the reign,
  your vow and the chronicle just as pressing Enter once for each season obeyed would. The figures
  worked out for its last line are that number of seasons, and exactly the change in each store.
  The rest of its report is only tested.
- Restoring a sacred error causes a revolt that costs 40 loyalty. No season and no other use of the
  brush causes one, and no other use of the brush touches the stores.
- The warning of a revolt has a clause about the end of your reign just when confirming it, and then
  pressing Enter, would leave the Office fallen. Which of its two wordings you get is only tested.
- Each season reports the ruler of the page that was obeyed, just once, even if it is fatal. Of the
  seasons reported in an age, the ruler that the chronicle names has as many as any other, counting
  no ruler as one, and a tie is settled for the latest. Handing each season to the right age, and
  when the sentence is left out, are only tested.
- Nothing that you do changes which disasters come or when, or the copier's luck. What the copier
  does to a word doesn't depend on the other words, your stores or your fluid. The game uses no
  clock and no chance but its seed.
- If you do nothing, the game foresees each word's meaning and age exactly, up to three copies
  ahead, whatever is smudged meanwhile. The warnings and omens that it works out from those are only
  tested.
- Your deputy's hint depends only on the copy's number, the page, the stores, the fluid, your vow
  and the omens, which reach no more than three copies ahead. So it can't go by smudges that are yet
  to come.

**Checked each time a reign begins**
- Every seed can be survived. Your deputy first plays the reign through, and you are only dealt one
  that the deputy survived. It is proved that this check can't be skipped, and that it passes only
  if the deputy's reign ended at the hundredth copy with something in every store. If twenty draws
  all fail, you get a fixed reign that a test shows is survivable. It is tested that the deputy
  plays just as the hints say, and that typing them wins.

**Only tested**
- Every reading has an effect and a scene, can be reached, and has a different effect if either word
  changes. `why` gives each word's share, and the shares add up. This is tested for all 192.
- The ledger, the warnings, the omens and their causes, the portents and the news say what really
  happens, figure for figure. This is tested on up to twelve reigns, played to the hundredth copy
  and neglected until they fall, and on pages that the brush has changed.
- A warning's figures are just what rescuing its words prevents, and an omen's causes add up to its
  total. Whatever orders you give, even ones that skip copies, a word's damage is printed before it
  turns, and the news names each change of ruler.
- A sentence that turns has its scene told once, under its last headline. This is tested throughout
  six reigns.
- The chronicle words a disaster as heavy just if it cost 20 or more, or cost anything in a season
  in which its store ran out. This is tested for every disaster of six reigns, with the stores on
  the brink.
- `fix` gives the same answer and the same game as `restore` on an error, and as `rescue` on a
  Founder's word. This is tested for every word, throughout two reigns.
- The report of `wait` is the news that Enter would give, in order, less the scenes and the notice
  of fluid, and with the smudges of just the words that would otherwise turn unseen. This is tested
  throughout six reigns, and after generated orders.
- `paths` has a row for just the coaxes that work, with the sentence and the figures of the warning
  that follows. This is tested for every word, throughout one reign.
- All that the deputy is told can be read off the screen, apart from the age of a Founder's word,
  which you could count.
- How often words are smudged, and that the whole program repeats a reign from its seed and orders.
- Disasters, creeds, the rest of the chronicle and the ending, and that different reigns found
  different civilizations.
