// The lines that the Keeper can type.
import ./creed { Creed }
import ./reign { Remedy }
import ./vocabulary { Department }
import ./word { Word }

pub type Seasons = Int where it >= 1

// What the Keeper asks for. Which remedy 'fix' takes isn't known until its word is found.
pub type Request = rescue | restore | fix

pub fn Request.remedy_for(self, word: Word) -> Remedy {
  match self {
    :rescue => :rescue
    :restore => :restore
    :fix => if word.is_error() { :restore } else { :rescue }
  }
}

// `is_insisting` is true if the Keeper means to go ahead even though there will be a revolt.
pub data Mending { request: Request, name: Text, is_insisting: Bool = false }

pub type Order =
  | next(Seasons)
  | wait
  | mend(Mending)
  | vow(Creed)
  | coax(name: Text, other: Text)
  | delegate(Seasons)
  | hint
  | why(Department)
  | paths_from(name: Text)
  | paths_to(Creed)
  | show_memo
  | show_creeds
  | show_omens
  | show_chronicle
  | help
  | quit

pub table Mistake | message: Str {
  unknown_order   | "The clerks know no such order. Type 'help' for the ones they do."
  bad_seasons     | "Give a number of seasons, as in 'next 4'."
  wait_with_more  | "Type 'wait' alone, or 'next N' for a number of seasons."
  no_word         | "Name one word, as in 'rescue staff' or 'restore stag'."
  bad_sentence    | "Give a sentence's number, from 1 to 12, as in 'why 1'."
  no_creed        | "Name a creed: wild, faith, revel, host, market or college."
  no_two_words    | "Name two words, as in 'coax staff to stag'."
  no_subject      | "Name a word or a creed, as in 'paths staff' or 'paths wild'."
}

fn seasons(text: Str) -> Seasons {
  number = text.to_int() else fail Mistake.bad_seasons
  Seasons.of(number) else fail Mistake.bad_seasons
}

fn sentence(text: Str) -> Department {
  number = text.to_int() else fail Mistake.bad_sentence
  if not 1 <= number <= Department.all.size { fail Mistake.bad_sentence }
  Department.all[number - 1]
}

// A creed goes by its title, with or without "the".
fn creed_named(words: [Str]) -> Creed? {
  ([name] | ["the", name]) = words else return none
  Creed.all.first_where(creed => creed.title.lower_ascii() == "the {name}")
}

pub fn parse(line: Str) -> Order {
  lowered = line.lower_ascii()
  words = lowered.words().list()
  match words {
    [] | ["next" | "n"] => :next(1)
    ["next" | "n", count] => :next(seasons(count))
    ["wait"] => :wait
    ["wait", ..] => fail Mistake.wait_with_more
    ["rescue" | "r", name] => :mend(Mending { request: :rescue, name })
    ["restore", name] => :mend(Mending { request: :restore, name })
    ["restore", name, "anyway"] => :mend(Mending { request: :restore, name, is_insisting: true })
    ["fix", name] => :mend(Mending { request: :fix, name })
    ["fix", name, "anyway"] => :mend(Mending { request: :fix, name, is_insisting: true })
    ["rescue" | "r" | "fix" | "restore", ..] => fail Mistake.no_word
    ["vow", ..] => :vow(creed_named(words[1..]) else fail Mistake.no_creed)
    ["coax", name, "to", other] => :coax(name, other)
    ["coax", ..] => fail Mistake.no_two_words
    ["paths", ..] if creed_named(words[1..]) is some(creed) => :paths_to(creed)
    ["paths", name] => :paths_from(name)
    ["paths", ..] => fail Mistake.no_subject
    ["why" | "w"] => fail Mistake.bad_sentence
    ["why" | "w", number] => :why(sentence(number))
    ["memo" | "m"] => :show_memo
    ["creeds"] => :show_creeds
    ["omens"] => :show_omens
    ["hint" | "h"] => :hint
    ["deputy"] => :delegate(1)
    ["deputy", count] => :delegate(seasons(count))
    ["chronicle"] => :show_chronicle
    ["help" | "?"] => :help
    ["quit"] => :quit
    else => fail Mistake.unknown_order
  }
}

test parse {
  ""                => :next(1)
  "  NEXT   4 "     => :next(4)
  " WAIT "          => :wait
  "why 12"          => :why(:posterity)
  "vow the Wild"    => :vow(:wild)
  "vow faith"       => :vow(:faith)
  "vow revel"       => :vow(:revel)
  "vow host"        => :vow(:war)
  "vow market"      => :vow(:trade)
  "VOW THE COLLEGE" => :vow(:lore)
}

expect parse("Rescue STAFF") == :mend(Mending { request: :rescue, name: "staff" })
expect parse("restore") fails :no_word
expect parse("next 0") fails :bad_seasons
expect parse(each("wait 1", "wait for spring")) fails :wait_with_more
expect parse("why 13") fails :bad_sentence
expect parse("why -9223372036854775808") fails :bad_sentence
expect parse("dance") fails :unknown_order
expect parse("restore stag later") fails :no_word
expect parse("fix") fails :no_word
expect parse("fix stag later") fails :no_word
expect parse(each("vow", "vow the", "vow dragons", "vow war", "vow wild faith")) fails :no_creed
expect parse("Coax PAY to Pray") == :coax("pay", "pray")
expect parse(each("coax", "coax staff stag", "coax staff to", "coax a to b c")) fails :no_two_words
expect parse("paths the College") == :paths_to(:lore)
expect parse("paths STAFF") == :paths_from("staff")
expect parse(each("paths", "paths two words", "paths the staff")) fails :no_subject
