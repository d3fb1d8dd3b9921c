// One word on the page, and how it wears from copy to copy.
import ./vocabulary { Sense, founding_sense }

// How many damaged copies a word appears in before the clerks read it as another.
pub const damaged_copies = 3

pub type Wear = Int where 1 <= it <= damaged_copies

// `toward` is the look-alike that the clerks will settle on if the damage runs its course.
pub data Damage { toward: Sense, wear: Wear }

pub fn Damage.copies_left(self) -> Int { damaged_copies + 1 - @wear }

// An error that has been read the same way for this many copies is sacred.
pub const sacred_age = 12

// `age` counts the copies made since the word was first read in this sense.
pub data Word { sense: Sense = founding_sense, damage: Damage? = none, age: Size = 0 }

pub fn Word.is_error(self) -> Bool { @sense != founding_sense }

pub fn Word.is_sacred(self) -> Bool {
  claim result == (@sense != 0 and @age >= 12)

  @is_error() and @age >= sacred_age
}

// What the next copy will be read as, if the word is about to change.
pub fn Word.ripe_sense(self) -> Sense? {
  damage = try @damage
  if damage.wear == damaged_copies { damage.toward } else { none }
}

// The word as it comes out of the copier. If it was clean, `smudge` starts it toward a look-alike.
pub fn Word.copied(self, smudge: Sense?) -> Word {
  // It changes meaning only when it has worn right through, and then as the damage foretold.
  claim result.sense == @sense or @damage == Damage { toward: result.sense, wear: damaged_copies }

  // Damage never skips a stage, and never changes where it is heading.
  claim if result.damage is some(now) {
    if @damage is some(before) {
      now.wear == before.wear + 1 and now.toward == before.toward
    } else {
      now.wear == 1
    }
  }

  // An error that stands keeps growing older, whether or not it is damaged.
  claim result.age
    == if @damage is some(before) and before.wear == damaged_copies { 0 } else { @age + 1 }

  if @ripe_sense() is some(sense) { return Word { sense } }
  if @damage is some(damage) {
    return Word { ..self, age: @age + 1, damage: Damage { ..damage, wear: damage.wear + 1 } }
  }

  Word { ..self, age: @age + 1, damage: smudge.map(toward => Damage { toward, wear: 1 }) }
}

// The word after some more copies, if it isn't rescued or newly smudged.
pub fn Word.ripened(self, copies: Size) -> Word {
  claim ripens_to(self, copies, result)

  var later = self
  for made in 0..copies {
    invariant ripens_to(self, made, later)

    later = later.copied(none)
  }

  later
}

// A damaged word turns in the copy after its third stage, and its age is counted from then.
pub spec fn ripens_to(before: Word, copies: Int, after: Word) -> Bool {
  has_stood = after.sense == before.sense and after.age == before.age + copies
  damage = before.damage else return has_stood and after.damage is none
  wear = damage.wear + copies
  if wear > 3 {
    return after.sense == damage.toward and after.age == wear - 4 and after.damage is none
  }

  has_stood and after.damage is some(now) and now.toward == damage.toward and now.wear == wear
}

// Damage covers two letters, starting where a word parts from its look-alike.
fn blot_start(spelling: Str, other: Str) -> Int {
  var start = 0
  while start < spelling.size - 2 and other.get(start) == spelling[start] { start += 1 }
  start
}

// A clerk can see one to three letters in a blot, but won't overrule a letter that is legible.
pub fn can_be_misread(spelling: Str, other: Str) -> Bool {
  start = blot_start(spelling, other)
  other != spelling
    and other.starts_with(spelling[..start])
    and other.ends_with(spelling[start + 2..])
    and (other.size - spelling.size).abs() <= 1
}

// Letters clog (#) and then drop out (_), one after the other.
pub fn blotted(spelling: Str, other: Str, wear: Wear) -> Text {
  start = blot_start(spelling, other)
  blot = match wear {
    1 => "#{spelling[start + 1..start + 2]}"
    2 => "_#"
    else => "__"
  }

  "{spelling[..start]}{blot}{spelling[start + 2..]}"
}

test blotted {
  "staff", "stag", 1 => "sta#f"
  "staff", "stag", 2 => "sta_#"
  "staff", "stag", 3 => "sta__"
  "pay", "pray", 1   => "p#y"
  "board", "boar", 1 => "boa#d"
  "grain", "rain", 3 => "__ain"
}

test can_be_misread {
  "staff", "stag"  => true
  "pay", "pray"    => true
  "pay", "pay"     => false
  "bill", "thrill" => false
  "coins", "crows" => false
}
