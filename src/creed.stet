// Each error leans toward a way of life. Once enough sacred words lean one way, it rules the
// Office.
import ./memo { Memo, Place, places }
import ./stores { Stores }
import ./vocabulary { Noun, Verb }

// How many sacred words a creed needs before it can rule.
pub const words_to_rule = 3

// While a creed rules, it brings `bounty` each season, `dabs` more fluid each year, and takes
// `defense` off every disaster.
pub table Creed | title: Str    | bounty: Stores                  | dabs: Size | defense: Int {
  wild          | "the Wild"    | Stores { food: 3 }              | 0          | 0
  faith         | "the Faith"   | Stores { loyalty: 3 }           | 0          | 0
  revel         | "the Revel"   | Stores { food: -2, loyalty: 5 } | 0          | 0
  war           | "the Host"    | Stores {}                       | 0          | 10
  trade         | "the Market"  | Stores { money: 3 }             | 0          | 0
  lore          | "the College" | Stores {}                       | 1          | 0
}

// The Founder's words belong to no creed.
table verb_creed(verb: Verb) -> Creed? {
  :feed or :herd                    => :wild
  :pray or :adore or :rend or :flock or :wake or :laud or :weep => :faith
  :play or :share or :court or :mock or :rock or :thrill or :steep => :revel
  :slay or :stone or :mount or :hunt or :stake or :drill => :war
  :rile or :fire or :loot or :ride  => :war
  :vend or :fake or :grill or :bleed or :pile or :wire => :trade
  :send or :lead or :hide or :sweep => :lore
  else                              => none
}

table noun_creed(noun: Noun) -> Creed? {
  :stag or :ram or :cows or :bream or :pests or :boar => :wild
  :cats or :beast or :bees or :woods          => :wild
  :doves or :dead or :dread or :ghosts or :blest => :faith
  :jam or :chins or :dolls or :bard or :tarts => :revel
  :forts or :swords                           => :war
  :stamp or :train or :dame or :donors or :farms or :lords => :trade
  :stars or :rain or :brain or :crows or :gusts or :beard or :worms or :charts => :lore
  else                                        => none
}

pub fn creed_at(memo: Memo, place: Place) -> Creed? {
  reading = memo.reading(place.department)
  match place.part {
    :verb => verb_creed(reading.verb)
    :noun => noun_creed(reading.noun)
  }
}

pub fn Creed.sacred_words(self, memo: Memo) -> List<Place> {
  places.filter(place => memo.word(place).is_sacred() and creed_at(memo, place) == self)
}

// The creeds that have any sacred words, strongest first. A tie goes to the one with older words.
pub fn ranked_creeds(memo: Memo) -> List<Creed> {
  var creeds = Creed.all.filter(creed => not creed.sacred_words(memo).is_empty())
  creeds.sort_by(creed => {
    words = creed.sacred_words(memo)
    (-words.size, -words.sum(place => memo.word(place).age))
  })

  creeds
}

pub fn ruling_creed(memo: Memo) -> Creed? {
  ranks = ranked_creeds(memo)
  strongest = try ranks.first()
  if strongest.sacred_words(memo).size >= words_to_rule { strongest } else { none }
}

pub fn Creed.blessing(self) -> Text {
  if @dabs > 0 { return "{@dabs} more dab a year" }
  if @defense > 0 { return "every disaster costs {@defense} less" }
  @bounty.describe()
}
