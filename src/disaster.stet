// What goes wrong, when it does, and how the words on the page soften it or make it worse.
import random
import ./creed { ruling_creed }
import ./memo { Memo }
import ./stores { Store, Stores }
import ./vocabulary { Department, Noun }

// Every disaster costs its hazard's `force`, and one more for each year of the reign.
pub table Hazard | title: Str             | store: Store | force: Int {
  flood          | "the flood"            | :food        | 14
  mice           | "the plague of mice"   | :food        | 14
  audit          | "the audit"            | :money       | 0
  takeover       | "the hostile takeover" | :money       | 14
  schism         | "the schism"           | :loyalty     | 4
  cold           | "the Great Cold"       | :loyalty     | 12
}

// How much a noun adds to a disaster, before its verb's regard multiplies it.
table influence(hazard: Hazard, noun: Noun) -> Int {
  :flood    | :dam or :stars or :charts or :woods   => -4
  :flood    | :rain or :gusts or :bream             => 4
  :mice     | :cats or :crows or :doors or :ghosts  => -4
  :mice     | :pests or :jam or :tarts              => 4
  :audit    | :forms or :stamp or :brain or :donors => -4
  :audit    | :dolls or :worms                      => 4
  :takeover | :board or :forts or :swords or :ram or :boar or :beast => -4
  :takeover | :lords or :train                      => 4
  :schism   | :words or :doves or :bard or :beard or :stag => -4
  :schism   | :blest or :dread                      => 4
  :cold     | :bees or :farms or :cows or :dame     => -4
  :cold     | :guests or :dead or :chins            => 4
  _         | _                                     => 0
}

// What an audit fines for each error, and what a schism costs for each dissenting word.
const cost_per_word = 2

pub data Disaster { hazard: Hazard, year: Int, copy_number: Int }

// The first year is spared, and each later one has a disaster. Every hazard comes once in each run
// of six years, so no reign misses any.
pub fn disaster_of_year(fate: u64, year: Int) -> Disaster? {
  claim if result is some(due) { (year - 1) * 4 < due.copy_number <= year * 4 }

  if year < 2 { return none }
  (cycle, turn) = ((year - 2) / Hazard.all.size, (year - 2) % Hazard.all.size)

  // The copier uses the streams that are numbered from 1 up.
  var rng = random.stream(fate, -cycle), hazards = copy Hazard.all
  rng.shuffle(edit hazards)
  seasons = hazards.map(_ => rng.between(1, 4))
  Disaster { hazard: hazards[turn], year, copy_number: (year - 1) * 4 + seasons[turn] }
}

// One line of a disaster's bill. A negative cost is a protection.
pub data Cause { label: Text, cost: Int }

pub fn Disaster.causes(self, page: Memo) -> List<Cause> {
  var causes: List<Cause> = [
    Cause { label: "Its own force in year {@year}", cost: @hazard.force + @year },
  ]
  if @hazard is :audit {
    // No auditor dares to query a sacred word.
    errors = page.words.count(word => word.is_error() and not word.is_sacred())
    causes.push(Cause { label: "Errors not yet sacred: {errors}", cost: errors * cost_per_word })
  }

  if @hazard is :schism {
    faithful = ruling_creed(page).map(ruler => ruler.sacred_words(page).size) else 0
    dissent = page.words.count(word => word.is_sacred()) - faithful
    causes.push(Cause {
      label: "Sacred words outside a ruling creed: {dissent}",
      cost: dissent * cost_per_word,
    })
  }

  for department in Department.all {
    reading = page.reading(department)
    cost = influence(@hazard, reading.noun) * reading.verb.regard.factor
    if cost != 0 { causes.push(Cause { label: reading.sentence(), cost }) }
  }

  if ruling_creed(page) is some(ruler) and ruler.defense > 0 {
    causes.push(Cause { label: "The protection of {ruler.title}", cost: -ruler.defense })
  }

  causes
}

pub fn Disaster.cost(self, page: Memo) -> Int {
  // The page can ward a disaster off, but never profit by it.
  claim result >= 0

  max(@causes(page).sum(cause => cause.cost), 0)
}

pub fn Disaster.effect(self, page: Memo) -> Stores { @hazard.store.by(-@cost(page)) }

// The hazard that a noun has a say in, and whether it lures that hazard or wards it off.
pub fn hazard_of(noun: Noun) -> (Hazard, Int)? {
  hazard = try Hazard.all.first_where(each_hazard => influence(each_hazard, noun) != 0)
  (hazard, influence(hazard, noun))
}
