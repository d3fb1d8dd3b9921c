// Every word that the memo can come to hold, and what it does when it is obeyed.
//
// Each sentence is a verb and a noun. The verb has an effect of its own, and a regard for the noun
// that multiplies the noun's worth. So the same slip can be a blessing or a curse: it pays to grill
// the pests, and not to thrill them.
import ./stores { Stores }

// Which of its four possible words a place in the memo is read as.
pub type Sense = Int where 0 <= it < 4

pub const founding_sense = 0

// Each department obeys one sentence. Its first verb and its first noun are the Founder's.
pub table Department | ending: Str     | verbs: [Verb; 4]                 | nouns: [Noun; 4] {
  payroll            | ""              | [:pay, :pray, :play, :slay]      | [:staff, :stag, :stars, :stamp]
  granary            | " for winter"   | [:store, :share, :adore, :stone] | [:grain, :rain, :brain, :train]
  works              | " in spring"    | [:mend, :vend, :rend, :send]     | [:dam, :ram, :jam, :dame]
  accounts           | " twice"        | [:count, :court, :mount, :hunt]  | [:coins, :cows, :crows, :chins]
  security           | " at night"     | [:lock, :mock, :rock, :flock]    | [:doors, :donors, :doves, :dolls]
  canteen            | " at dawn"      | [:bake, :wake, :fake, :stake]    | [:bread, :dead, :bream, :dread]
  reception          | " promptly"     | [:bill, :grill, :drill, :thrill] | [:guests, :ghosts, :pests, :gusts]
  strategy           | " at all times" | [:heed, :feed, :bleed, :herd]    | [:board, :boar, :beard, :bard]
  archives           | " in order"     | [:file, :pile, :rile, :fire]     | [:forms, :worms, :farms, :forts]
  dispatch           | " by noon"      | [:load, :laud, :loot, :lead]     | [:carts, :cats, :tarts, :charts]
  personnel          | " at once"      | [:hire, :hide, :ride, :wire]     | [:best, :beast, :bees, :blest]
  posterity          | " forever"      | [:keep, :weep, :sweep, :steep]   | [:words, :swords, :woods, :lords]
}

pub table Regard | factor: Int {
  cherishes      | 2
  uses           | 1
  spurns         | -1
}

// The link is what the clerks supply to make the verb grammatical.
pub table Verb | link: Str | regard: Regard | food: Int | money: Int | loyalty: Int {
  pay          | ""        | :cherishes     | 0         | -5         | 0
  pray         | " to"     | :uses          | 0         | 0          | 2
  play         | " with"   | :uses          | -1        | -1         | 3
  slay         | ""        | :spurns        | 3         | 0          | -1
  store        | ""        | :cherishes     | 0         | -1         | 0
  share        | ""        | :uses          | -1        | 0          | 2
  adore        | ""        | :cherishes     | -2        | -1         | 2
  stone        | ""        | :spurns        | 0         | 1          | 1
  mend         | ""        | :cherishes     | 0         | -2         | 0
  vend         | ""        | :spurns        | 0         | 4          | -1
  rend         | ""        | :spurns        | 2         | 0          | 1
  send         | " for"    | :uses          | 0         | -1         | 1
  count        | ""        | :cherishes     | 0         | 0          | -1
  court        | ""        | :uses          | 0         | -2         | 3
  mount        | ""        | :uses          | -1        | 0          | 1
  hunt         | ""        | :spurns        | 3         | 0          | 0
  lock         | ""        | :uses          | 0         | 1          | -1
  mock         | ""        | :spurns        | 0         | 0          | 2
  rock         | ""        | :uses          | 0         | -1         | 2
  flock        | " to"     | :cherishes     | -1        | 0          | 0
  bake         | ""        | :cherishes     | 1         | -2         | 0
  wake         | ""        | :uses          | 0         | 2          | -1
  fake         | ""        | :spurns        | 0         | 3          | -1
  stake        | ""        | :spurns        | 0         | -1         | 2
  bill         | ""        | :uses          | 0         | 2          | -1
  grill        | ""        | :spurns        | 2         | 0          | 0
  drill        | ""        | :uses          | -1        | 0          | 2
  thrill       | ""        | :cherishes     | 0         | -3         | 2
  heed         | ""        | :uses          | 0         | 0          | 1
  feed         | ""        | :cherishes     | -3        | 0          | 1
  bleed        | ""        | :spurns        | 0         | 3          | -1
  herd         | ""        | :uses          | 2         | -1         | 0
  file         | ""        | :cherishes     | 0         | 0          | -1
  pile         | ""        | :uses          | 1         | 0          | -1
  rile         | ""        | :spurns        | -1        | 0          | 2
  fire         | ""        | :spurns        | 0         | 2          | 0
  load         | ""        | :cherishes     | -2        | 0          | 0
  laud         | ""        | :uses          | 0         | -1         | 1
  loot         | ""        | :spurns        | 2         | 2          | -2
  lead         | ""        | :uses          | 0         | 1          | -1
  hire         | ""        | :cherishes     | 0         | -4         | 0
  hide         | ""        | :spurns        | 0         | 2          | 0
  ride         | ""        | :uses          | 1         | 0          | -1
  wire         | ""        | :uses          | 0         | 2          | -2
  keep         | ""        | :cherishes     | 0         | -1         | 0
  weep         | " for"    | :uses          | 0         | -2         | 2
  sweep        | ""        | :spurns        | 0         | 2          | 0
  steep        | ""        | :uses          | 1         | -1         | 0
}

pub table Noun | food: Int | money: Int | loyalty: Int {
  staff        | -1        | 1          | 2
  stag         | 0         | 0          | 1
  stars        | 1         | 0          | 0
  stamp        | 0         | 2          | -1
  grain        | 2         | 0          | 0
  rain         | 1         | 0          | -1
  brain        | 0         | 1          | 0
  train        | -1        | 2          | 0
  dam          | 2         | 0          | 0
  ram          | 1         | 1          | -1
  jam          | 1         | 0          | 1
  dame         | -1        | 2          | 1
  coins        | 0         | 2          | 0
  cows         | 2         | -1         | 0
  crows        | -1        | 0          | 0
  chins        | 0         | 0          | 1
  doors        | 1         | 0          | 0
  donors       | -1        | 2          | 0
  doves        | -1        | 0          | 2
  dolls        | 0         | -1         | 2
  bread        | 1         | 0          | 1
  dead         | 0         | 2          | -1
  bream        | 2         | 0          | -1
  dread        | 0         | 0          | -2
  guests       | -1        | 2          | 0
  ghosts       | 0         | 1          | -1
  pests        | -2        | 0          | 0
  gusts        | 1         | 0          | 0
  board        | 0         | 1          | -1
  boar         | 2         | -1         | 0
  beard        | 0         | -1         | 1
  bard         | -1        | 0          | 2
  forms        | 0         | 1          | 0
  worms        | 1         | 0          | -1
  farms        | 2         | -1         | 0
  forts        | 0         | -1         | 1
  carts        | 0         | 2          | 0
  cats         | 1         | -1         | 1
  tarts        | 1         | 0          | 1
  charts       | 0         | 1          | 0
  best         | 1         | 1          | 1
  beast        | -2        | 1          | 1
  bees         | 2         | 1          | -1
  blest        | 0         | -1         | 2
  words        | 0         | 0          | 1
  swords       | 0         | 1          | -1
  woods        | 2         | 0          | 0
  lords        | -1        | 2          | 0
}

pub fn Verb.effect(self) -> Stores { Stores { food: @food, money: @money, loyalty: @loyalty } }

pub fn Noun.worth(self) -> Stores { Stores { food: @food, money: @money, loyalty: @loyalty } }

// What a department takes its sentence to say.
pub data Reading { department: Department, verb: Verb, noun: Noun }

pub fn Department.reading(self, verb: Sense, noun: Sense) -> Reading {
  Reading { department: self, verb: @verbs[verb], noun: @nouns[noun] }
}

pub fn Department.founding_reading(self) -> Reading { @reading(founding_sense, founding_sense) }

// What obeying this reading does to the stores each season.
pub fn Reading.effect(self) -> Stores {
  @verb.effect().plus(@noun.worth().times(@verb.regard.factor))
}

// The sentence, with its two words printed as given, which may be damaged.
pub fn Reading.sentence_with(self, verb: Str, noun: Str) -> Text {
  "{capitalized(verb)}{@verb.link} the {noun}{@department.ending}."
}

pub fn Reading.sentence(self) -> Text { @sentence_with(@verb.name, @noun.name) }

pub fn capitalized(word: Str) -> Text { word[..1].upper_ascii() + word[1..] }
