# The Hundredth Copy

A terminal game. Guard the founding memo of a mighty institution through a hundred seasons of
photocopying, while ten thousand employees obey whatever it now appears to say.

    Pay the staff.  ->  Pay the sta#f.  ->  Pay the sta__.  ->  Pay the stag.  ->  Pray to the STAG.

Twelve sentences can wear into 192 readings, and each does something to your food, money and
loyalty. You have three dabs of correction fluid a year. Errors that you leave become sacred and
found creeds, a disaster comes every year, and a chronicle records it all.

## Playing

    stet build
    tmp/main                                  # a new reign
    tmp/main --seed 11                        # the same reign each time
    echo 'deputy 100' | tmp/main --seed 3     # watch your deputy play one through

Press Enter to make the next copy. The screen lists each damaged word, what it will turn into, and
what that will change. `rescue WORD` keeps it as it is, and `restore WORD` brings back the Founder's
word in place of an error. `why 1` traces a sentence's effect to its words, `hint` asks your deputy,
and `help` has the rest. A reign is played in one sitting, and nothing is saved.

## How sure we are

**Proved**
- Copying changes a word's meaning only from the last of three stages of damage, which it can't
  skip, and only to the word that the damage was heading for. That damage always shows on the page
  is tested, for every word and stage.
- A season moves each store by exactly the forecast, up to the limit of 150. That the forecast is
  the sum of the rows on the screen is only tested.
- You always hold from 0 to 6 dabs. A rescue or a restoration succeeds just when the word needs it
  and you can pay, costs its price, and touches no other word. One that is refused changes nothing.
- Restoring an error that is at least twelve copies old causes a revolt that costs 40 loyalty. No
  other use of the brush causes one, or touches the stores.

**Checked each time a reign begins**
- Every seed can be survived. Your deputy, who knows only what the screen can show, first plays the
  reign through, and you are only dealt one that the deputy survived. It is proved that this check
  can't be skipped. If twenty draws all fail, you get a fixed reign that a test shows is survivable.
  That typing the hints wins too is tested.

**Only tested**
- Every reading has an effect and a scene, can be reached, and has a different effect if either word
  changes. This is tested for all 192.
- Warnings and omens come true, and the same seed and orders give the same reign.
- Disasters, creeds, the chronicle and the ending, and that different reigns found different
  civilizations.
