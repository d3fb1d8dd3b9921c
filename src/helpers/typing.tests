// Helps tests to type orders at a game, as a player would.
import ../creed { Creed }
import ../game { Game }
import ../memo { Place, places }
import ../vocabulary { Sense }
import ../word { Word }

// Types these orders, which are separated by commas, and returns all that is printed in answer.
pub fn play(edit game: Game, orders: Str) -> Text {
  var shown = ""
  for order in orders.split(',') { shown += game.answer(order) }
  shown
}

pub fn game_after(seed: u64, orders: Str) -> Game {
  var game = Game(seed)
  _ = play(edit game, orders)
  game
}

// Presses Enter until some word is as wanted.
pub fn play_until(edit game: Game, is_wanted: fn(Word) -> Bool) -> Place {
  loop {
    if places.first_where(place => is_wanted(game.reign.memo.word(place))) is some(place) {
      return place
    }

    _ = game.answer("")
  }
}

// The order that the deputy would type now.
pub fn hinted_order(edit game: Game) -> Text {
  (_, some(order)) = game.answer("hint").cut_text("type: ") else panic("no order in the hint")
  order.trim()
}

// Types each hint until the deputy would press Enter, and returns the answers to those orders.
pub fn follow_hints(edit game: Game) -> Text {
  var shown = ""
  loop {
    order = hinted_order(edit game)
    if order == "next" { return shown }
    shown += game.answer(order)
  }
}

pub type WordNumber = Int where 0 <= it < 24
pub type Leap = Int where 1 <= it <= 12

// An order that a test can generate.
pub type Move =
  | next(Leap)
  | wait
  | delegate(Leap)
  | rescue(WordNumber)
  | restore(WordNumber)
  | insist(WordNumber)
  | fix(WordNumber)
  | vow(Creed)
  | coax(WordNumber, Sense)
  | mumble(Text)

pub fn line_for(game: Game, move: Move) -> Text {
  page = game.reign.memo
  match move {
    :next(seasons) => "next {seasons}"
    :wait => "wait"
    :delegate(seasons) => "deputy {seasons}"
    :rescue(index) => "rescue {page.spelling(places[index])}"
    :restore(index) => "restore {page.spelling(places[index])}"
    :insist(index) => "restore {page.spelling(places[index])} anyway"
    :fix(index) => "fix {page.spelling(places[index])} anyway"
    :vow(creed) => "vow {creed.title}"
    :coax(index, toward) =>
      "coax {page.spelling(places[index])} to {places[index].spelling(toward)}"
    :mumble(text) => text
  }
}
