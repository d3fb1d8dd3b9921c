// Each error leans toward a way of life. Once enough sacred words lean one way, it rules the
// Office.
import ./memo { Memo, Place, places, reads_alike }
import ./stores { Stores }
import ./vocabulary { Noun, Verb }

// How many sacred words a creed needs before it can rule.
pub const words_to_rule = 3

// While a creed rules, it brings `bounty` each season, `dabs` more fluid each year, and takes
// `defense` off every disaster.
pub table Creed | title: Str    | bounty: Stores                  | dabs: Size | defense: Int {
  wild          | "the Wild"    | Stores { food: 3 }              | 0          | 0
  faith         | "the Faith"   | Stores { loyalty: 3 }           | 0          | 0
  revel         | "the Revel"   | Stores { food: -2, loyalty: 5 } | 0          | 0
  war           | "the Host"    | Stores {}                       | 0          | 10
  trade         | "the Market"  | Stores { money: 3 }             | 0          | 0
  lore          | "the College" | Stores {}                       | 1          | 0
}

// The Founder's words belong to no creed.
table verb_creed(verb: Verb) -> Creed? {
  :feed or :herd                    => :wild
  :pray or :adore or :rend or :flock or :wake or :laud or :weep => :faith
  :play or :share or :court or :mock or :rock or :thrill or :steep => :revel
  :slay or :stone or :mount or :hunt or :stake or :drill => :war
  :rile or :fire or :loot or :ride  => :war
  :vend or :fake or :grill or :bleed or :pile or :wire => :trade
  :send or :lead or :hide or :sweep => :lore
  else                              => none
}

table noun_creed(noun: Noun) -> Creed? {
  :stag or :ram or :cows or :bream or :pests or :boar => :wild
  :cats or :beast or :bees or :woods          => :wild
  :doves or :dead or :dread or :ghosts or :blest => :faith
  :jam or :chins or :dolls or :bard or :tarts => :revel
  :forts or :swords                           => :war
  :stamp or :train or :dame or :donors or :farms or :lords => :trade
  :stars or :rain or :brain or :crows or :gusts or :beard or :worms or :charts => :lore
  else                                        => none
}

pub fn creed_at(memo: Memo, place: Place) -> Creed? {
  reading = memo.reading(place.department)
  match place.part {
    :verb => verb_creed(reading.verb)
    :noun => noun_creed(reading.noun)
  }
}

pub fn Creed.sacred_words(self, memo: Memo) -> List<Place> {
  claim result == places.filter(place => is_sacred_to(self, memo, place))

  places.filter(place => memo.word(place).is_sacred() and creed_at(memo, place) == self)
}

spec fn is_sacred_to(creed: Creed, memo: Memo, place: Place) -> Bool {
  memo.word(place).is_sacred() and creed_at(memo, place) == creed
}

spec fn following(creed: Creed, memo: Memo) -> Int { creed.sacred_words(memo).size }

spec fn seniority(creed: Creed, memo: Memo) -> Int {
  creed.sacred_words(memo).sum(place => memo.word(place).age)
}

spec fn is_stronger(creed: Creed, rival: Creed, memo: Memo) -> Bool {
  following(creed, memo) > following(rival, memo)
    or (following(creed, memo) == following(rival, memo)
      and seniority(creed, memo) > seniority(rival, memo))
}

// Of two creeds that are as strong, the one that is listed first ranks higher.
spec fn outranks(creed: Creed, rival: Creed, memo: Memo) -> Bool {
  is_stronger(creed, rival, memo)
    or (not is_stronger(rival, creed, memo) and Int(creed) <= Int(rival))
}

// The creeds that have any sacred words, strongest first. A tie goes to the one with older words.
pub fn ranked_creeds(memo: Memo) -> List<Creed> {
  claim every creed: Creed { result.has(creed) == (following(creed, memo) > 0) }
  claim every rival in result { outranks(result[0], rival, memo) }

  var creeds = Creed.all.filter(creed => not creed.sacred_words(memo).is_empty())
  spec listed = creeds
  creeds.sort_by(creed => {
    words = creed.sacred_words(memo)
    (-words.size, -words.sum(place => memo.word(place).age))
  })

  prove every at in 1..creeds.size { not is_stronger(creeds[at], creeds[0], memo) }
  prove every j in 0..listed.size {
    every i in 0..j { Int(listed[i]) < Int(listed[j]) }
  }

  prove keeps_ties(creeds, listed, (a, b) => is_stronger(a, b, memo))
  prove every at in 1..creeds.size { outranks(creeds[0], creeds[at], memo) } by {
    tied_items_kept_order(creeds, listed, 0, at, (a, b) => is_stronger(a, b, memo))
  }

  creeds
}

pub fn ruling_creed(memo: Memo) -> Creed? {
  claim if result is some(ruler) {
    following(ruler, memo) >= 3 and every rival: Creed { outranks(ruler, rival, memo) }
  } else {
    every creed: Creed { following(creed, memo) < 3 }
  }

  ranks = ranked_creeds(memo)
  strongest = try ranks.first()
  if strongest.sacred_words(memo).size >= words_to_rule { strongest } else { none }
}

// Which creed rules depends on how the words are read and how old they are, and not on smudges.
pub proof fn smudges_unseat_nobody(one: Memo, other: Memo) {
  require every index in 0..24 { reads_alike(one.words[index], other.words[index]) }
  claim ruling_creed(one) == ruling_creed(other)

  prove every creed: Creed {
    following(creed, one) == following(creed, other)
      and seniority(creed, one) == seniority(creed, other)
  } by {
    holds_the_same(creed, one, other)
  }
}

proof fn holds_the_same(creed: Creed, one: Memo, other: Memo) {
  require every index in 0..24 { reads_alike(one.words[index], other.words[index]) }
  claim following(creed, one) == following(creed, other)
  claim seniority(creed, one) == seniority(creed, other)

  filter_same(
    places,
    place => is_sacred_to(creed, one, place),
    place => is_sacred_to(creed, other, place),
  )
  sum_same(creed.sacred_words(one), place => one.word(place).age, place => other.word(place).age)
}

pub fn Creed.blessing(self) -> Text {
  if @dabs > 0 { return "{@dabs} more dab a year" }
  if @defense > 0 { return "every disaster costs {@defense} less" }
  @bounty.describe()
}
