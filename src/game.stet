// One sitting at the Keeper's desk: takes the lines that are typed, and returns what to print.
part game/wait

import ./chronicle { Chronicle }
import ./creed { Creed }
import ./deputy
import ./ending { epilogue }
import ./event { Event, Report }
import ./manual
import ./orders { Mending }
import ./paths { coax_paths }
import ./prose { paragraph }
import ./reign { Reign, season_of, seasons_per_age }
import ./screen/answers
import ./screen/news { Bulletin, Tidings }
import ./screen/refusals
import ./screen/season { outlook, season_page }
import ./word { damaged_copies }

pub type Game {
  seed: u64,
  pub readonly reign: Reign,
  pub readonly chronicle: Chronicle,
  has_quit: Bool = false,
}

// A game uses no clock and no other source of chance, so the same seed and the same orders give
// the same reign.
pub fn Game.new(seed: u64) -> Game uses nothing {
  claim result.reign == Reign(result.reign.fate) and deputy.deputy_survives(result.reign.fate)

  Game { seed, reign: Reign(deputy.survivable_fate(seed)), chronicle: Chronicle() }
}

pub fn Game.is_over(self) -> Bool { @has_quit or @reign.is_over() }

pub fn Game.first_screen(self) -> Text uses nothing {
  "THE HUNDREDTH COPY (seed {@seed})\n\n{manual.welcome}\n\n{season_page(@reign)}"
}

pub fn Game.answer(edit self, line: Str) -> Text uses nothing {
  require not @is_over()
  claim @reign.fate == old @reign.fate

  // Looking, asking, quitting and mistyping cost nothing.
  claim @reign == old @reign
    or orders.parse returned :next(_) | :wait | :delegate(_) | :mend(_) | :vow(_) | :coax(_, _)

  order = orders.parse(line) catch mistake { return paragraph(mistake.message) }
  match order {
    :next(seasons) => @pass_seasons(seasons, is_delegated: false)
    :wait => @wait()
    :delegate(seasons) => @pass_seasons(seasons, is_delegated: true)
    :hint => answers.hint(@reign, deputy.advice(@reign))
    :mend(mending) => @mend(mending)
    :vow(creed) => @make_vow(creed)
    :coax(name, other) => @coax(name, other)
    :why(department) => answers.explanation(@reign.memo, department)
    :paths_from(name) => {
      place = @reign.memo.find(name) else return refusals.unknown_word
      answers.paths(@reign.memo, coax_paths(@reign).filter(path => path.place == place))
    }
    :paths_to(creed) =>
      answers.paths(@reign.memo, coax_paths(@reign).filter(path => path.creed == creed))
    :show_memo => season_page(@reign)
    :show_creeds => answers.creeds(@reign)
    :show_omens => answers.omens(@reign)
    :show_chronicle => answers.chronicle(@chronicle.ages)
    :help => "{manual.help}\n"
    :quit => {
      @has_quit = true
      "You lay down the brush at copy {@reign.copy_number}. The seed was {@seed}.\n"
    }
  }
}

fn Game.pass_season(edit self, is_delegated: Bool) -> Tidings {
  report = if is_delegated { deputy.serve_season(edit @reign) } else { @reign.pass_season() }
  @record(report)
}

// All that happens reaches the chronicle through here.
fn Game.record(edit self, report: Report) -> Tidings {
  @chronicle.witness(report)
  ends_age = report.obeyed is some(season) and season.copy_number % seasons_per_age == 0
  account: Text? = if ends_age or @reign.is_over() { @chronicle.close_age(@reign) } else { none }
  Tidings { events: report.events, account }
}

// The game after one press of Enter. Only claims use this, since they can't pass a season
// themselves.
fn after_enter(game: Game) -> Game? {
  if game.reign.is_over() { return none }
  var later = game
  _ = later.pass_season(is_delegated: false)
  later
}

fn Game.pass_seasons(edit self, seasons: Int, is_delegated: Bool) -> Text {
  // Just as many seasons pass as were asked for, unless the reign ends first.
  claim @reign.is_over() or @reign.copy_number == old @reign.copy_number + max(seasons, 0)

  // This is the order that Enter gives.
  claim if seasons == 1 and not is_delegated { after_enter(old self) == self }

  var bulletin = Bulletin()
  for passed in 0..seasons {
    invariant if passed == 0 { self == old self }

    // The Keeper has seen the first of these pages, and won't be shown the others.
    if passed > 0 { bulletin.add(news.fresh_smudges(@reign)) }

    bulletin.tell(@pass_season(is_delegated))
    if @reign.is_over() { break }
  }

  bulletin.above(@view())
}

fn Game.mend(edit self, mending: Mending) -> Text {
  // An order that isn't carried out changes nothing, and only an insistent one costs any loyalty.
  claim @reign == old @reign or Reign.apply returned _
  claim @reign == old @reign or @reign.dabs < old @reign.dabs
  claim mending.is_insisting or @reign.stores == old @reign.stores

  // A 'fix' is carried out just when the word needs it, the Keeper can pay, and any revolt was
  // confirmed. It then leaves the Founder's word, clean.
  claim if mending.request is :fix and (old @reign).memo.find(mending.name) is some(named) {
    (was, now) = ((old @reign).memo.word(named), @reign.memo.word(named))
    price = if was.sense == 0 { 1 } else { 2 }
    is_wanted = if was.sense == 0 {
      was.damage is not none
    } else {
      was.age < 12 or mending.is_insisting
    }

    if is_wanted and old @reign.dabs >= price {
      now.sense == 0 and now.damage is none and @reign.dabs == old @reign.dabs - price
    } else {
      @reign == old @reign
    }
  }

  place = @reign.memo.find(mending.name) else return refusals.unknown_word
  remedy = mending.request.remedy_for(@reign.memo.word(place))
  if not mending.is_insisting and @reign.revolt_peril(remedy, place) is some(peril) {
    return refusals.revolt_warning(@reign.memo.spelling(place), peril)
  }

  events = @reign.apply(remedy, place) catch refusal {
    return refusals.of_remedy(@reign, remedy, place, refusal)
  }

  bulletin = @announce(events)
  if @reign.is_over() { bulletin.above(@view()) } else { bulletin.text + outlook(@reign) }
}

fn Game.make_vow(edit self, creed: Creed) -> Text {
  event = @reign.make_vow(creed) catch refusal { return refusals.of_vow(refusal) }
  @announce([event]).text
}

fn Game.coax(edit self, name: Str, other: Str) -> Text {
  place = @reign.memo.find(name) else return refusals.unknown_word
  event = @reign.coax(place, place.sense_of(other)) catch refusal {
    return refusals.of_coax(@reign, place, refusal)
  }

  @announce([event]).text + outlook(@reign)
}

fn Game.announce(edit self, take events: List<Event>) -> Bulletin {
  var bulletin = Bulletin()
  bulletin.tell(@record(Report { events }))
  bulletin
}

fn Game.view(self) -> Text {
  if not @reign.is_over() { return season_page(@reign) }
  epilogue(@reign, @chronicle.ages) + "\nTo live this reign again, start with --seed {@seed}.\n"
}
