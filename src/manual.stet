// What a new Keeper is told.

pub const welcome = """
  You are Keeper of the Memo: twelve sentences that govern an office as large as
  a kingdom. Each season it is copied from the last copy. Letters clog (#) and
  drop out (_), and ten thousand employees obey whatever it now appears to say.
  Bring them through the hundredth copy with food, money and loyalty to spare.

  Press Enter to make the next copy. Type 'rescue WORD' to spend a dab of fluid
  on a damaged word, or let it ripen. Type 'help' for the rest.
  For a harder reign, look at 'creeds' and then type 'vow CREED'.
  """

pub const help = """
  ORDERS
    Enter, or next N     obey this copy and make the next, once or N times
    wait                 let the seasons pass until spring, and report briefly
    rescue WORD, or r    clean a damaged word, and keep its meaning (1 dab)
    restore WORD         put the Founder's word back in place of an error (2)
    fix WORD             restore an error, or rescue the Founder's word
    vow CREED            swear that this creed will rule for 70 seasons
    coax WORD to OTHER   smudge a word toward a look-alike, once an age (1)
    paths WORD or CREED  see what you could coax, and what it would change
    why N                trace what sentence N does to its two words
    omens                trace what the coming disasters will cost
    creeds               see which way of life your errors are founding
    hint                 ask what your deputy would do
    deputy N             hand your deputy the brush for N seasons
    chronicle            read the ages so far
    memo                 show the page again
    quit                 abdicate

  THE RULES
    If food, money or loyalty reaches 0, the Office falls. Each holds up to 150.
    A word is damaged for three copies. In the fourth, it is read as another.
    You are issued 3 dabs of fluid each spring. The bottle holds 6.
    A sentence with an error is starred. An error that stands for 12 copies is
    SACRED: it smudges half as often, and restoring it costs 40 loyalty in
    revolt. Rescuing it offends nobody. Sacred words found creeds.
    A disaster comes each year. Audits fine errors that are not yet sacred, and
    schisms feed on sacred words outside the ruling creed.
  """
