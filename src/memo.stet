// The page: twelve sentences, each with a verb and a noun that can wear.
import random
import ./stores { Store, Stores }
import ./vocabulary { Department, Reading, Sense }
import ./word { Word, blotted, can_be_misread, ripens_to, Damage }

pub type Part = verb | noun

// Where a word stands on the page.
pub data Place { department: Department, part: Part }

pub const places: List<Place> =
  Department.all.flat_map(department => { Part.all.map(part => Place { department, part }) })

fn Place.index(self) -> Int { Int(@department) * 2 + Int(@part) }

pub fn Place.spelling(self, sense: Sense) -> Str {
  match @part {
    :verb => @department.verbs[sense].name
    :noun => @department.nouns[sense].name
  }
}

pub fn Place.sense_of(self, name: Str) -> Sense? {
  for sense in 0..4 {
    if @spelling(sense) == name { return sense }
  }

  none
}

// The words that this one can be misread as.
pub fn Place.look_alikes(self, sense: Sense) -> List<Sense> {
  var found = List<Sense>()
  for other in 0..4 {
    if can_be_misread(@spelling(sense), @spelling(other)) { found.push(other) }
  }

  found
}

pub data Memo { words: [Word; 24] = [Word {}; 24] }

pub fn Memo.word(self, place: Place) -> Word { @words[place.index()] }

pub fn Memo.with_word(self, place: Place, word: Word) -> Memo {
  var changed = self
  changed.words[place.index()] = word
  changed
}

// The page with this word in the first stage of damage.
pub fn Memo.smudged(self, place: Place, toward: Sense) -> Memo {
  @with_word(place, Word { ..@word(place), damage: Damage { toward, wear: 1 } })
}

pub fn Memo.spelling(self, place: Place) -> Str { place.spelling(@word(place).sense) }

// Finds a word by how it is read, or by how it is printed if no other word looks the same.
pub fn Memo.find(self, name: Str) -> Place? {
  [place] = places.filter(each_place => {
    @spelling(each_place) == name or @printed_word(each_place).lower_ascii() == name
  }) else return none

  place
}

// The clerks' best reading of a sentence.
pub fn Memo.reading(self, department: Department) -> Reading {
  verb = @word(Place { department, part: :verb })
  noun = @word(Place { department, part: :noun })
  department.reading(verb.sense, noun.sense)
}

// What a season of obeying the whole page does.
pub fn Memo.effect(self) -> Stores {
  claim every store: Store {
    result.amount(store)
      == Department.all.sum(department => @reading(department).effect().amount(store))
  }

  var total = Stores {}
  for department in Department.all { total = total.plus(@reading(department).effect()) }
  total
}

// A word as it looks on the page. The clerks write a sacred word in capitals.
pub fn Memo.printed_word(self, place: Place) -> Text {
  word = @word(place)
  letters: Text = if word.damage is some(damage) {
    blotted(@spelling(place), place.spelling(damage.toward), damage.wear)
  } else {
    @spelling(place)
  }

  if word.is_sacred() { letters.upper_ascii() } else { letters }
}

pub fn Memo.printed_sentence(self, department: Department) -> Text {
  verb = @printed_word(Place { department, part: :verb })
  noun = @printed_word(Place { department, part: :noun })
  @reading(department).sentence_with(verb, noun)
}

// On average, the copier smudges a clean word once in this many copies. A sacred word is
// handled with care, and is smudged half as often.
const copies_per_smudge = 18

// This divides evenly among one, two or three look-alikes.
const picks = 6

type Chance = Int where 0 <= it < 2 * copies_per_smudge
type Pick = Int where 0 <= it < picks

// The copier's dice for one word in one copy.
pub data Roll { chance: Chance = 0, pick: Pick = 0 }

// The dice for a whole copy. They are thrown without looking at the page, so that rescuing one word
// doesn't change the luck of the others.
pub fn copier_luck(fate: u64, copy_number: Int) -> [Roll; 24] {
  var rng = random.stream(fate, copy_number), luck = [Roll {}; 24]
  for edit roll in luck {
    roll.chance = rng.below(2 * copies_per_smudge)
    roll.pick = rng.below(picks)
  }

  luck
}

// The look-alike that this roll starts a clean word toward, if it smudges the word at all.
fn Roll.smudge(self, place: Place, word: Word) -> Sense? {
  claim if result is some(toward) {
    can_be_misread(place.spelling(word.sense), place.spelling(toward))
  }

  is_smudged = @chance < if word.is_sacred() { 1 } else { 2 }
  if not is_smudged { return none }
  look_alikes = place.look_alikes(word.sense)
  look_alikes[@pick % look_alikes.size]
}

pub fn Roll.copy_word(self, place: Place, word: Word) -> Word { word.copied(@smudge(place, word)) }

// The next copy, made from this one.
pub fn Memo.copied(self, luck: [Roll; 24]) -> Memo {
  claim every index in 0..24 {
    result.words[index] == luck[index].copy_word(places[index], @words[index])
  }

  claim every index in 0..24 { wore_gradually(@words[index], result.words[index]) }
  claim every index in 0..24 { ran_its_course(@words[index], result.words[index]) }

  var next = self
  for index in 0..24 {
    next.words[index] = luck[index].copy_word(places[index], @words[index])
  }

  next
}

// The page after some more copies, if nothing is rescued and nothing new is smudged.
pub fn Memo.ripened(self, copies: Size) -> Memo {
  claim every index in 0..24 { ripens_to(@words[index], copies, result.words[index]) }

  var later = self
  for index in 0..24 { later.words[index] = @words[index].ripened(copies) }
  later
}

// Warnings and omens look up to three copies ahead, and know nothing of the smudges to come. No
// luck can make them wrong about how a word will be read by then, or how old it will be.
pub proof fn ripening_comes_true(page: Memo, luck: [[Roll; 24]; 3], copies: Size, index: Size) {
  require copies <= 3 and index < 24

  claim if page.copied(luck[0]) returns first
      and first.copied(luck[1]) returns second
      and second.copied(luck[2]) returns third
      and page.ripened(copies) returns foretold {
    reads_alike(foretold.words[index], [page, first, second, third][copies].words[index])
  }
}

pub spec fn reads_alike(one: Word, other: Word) -> Bool {
  one.sense == other.sense and one.age == other.age
}

// Damage begins at the first stage, advances one stage in each copy, and keeps its heading.
pub spec fn wore_gradually(before: Word, after: Word) -> Bool {
  now = after.damage else return true
  earlier = before.damage else return now.wear == 1
  now.wear == earlier.wear + 1 and now.toward == earlier.toward
}

// A word that is worn right through turns, and starts afresh. Any other keeps its meaning, grows
// one copy older, and is still damaged if it was.
pub spec fn ran_its_course(before: Word, after: Word) -> Bool {
  if before.damage is some(damage) and damage.wear == 3 {
    return after.sense == damage.toward and after.damage is none and after.age == 0
  }

  after.sense == before.sense
    and after.age == before.age + 1
    and (before.damage is none or after.damage is not none)
}
