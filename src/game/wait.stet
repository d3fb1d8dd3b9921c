// The order 'wait', which passes the seasons until spring and reports them briefly.
part of game

// The season that ends a reign is obeyed, though no copy follows it.
spec fn seasons_obeyed(before: Reign, after: Reign) -> Int {
  after.copy_number - before.copy_number + if after.is_over() { 1 } else { 0 }
}

// The whole game, with its reign, vow and chronicle, after some presses of Enter.
spec fn after_enters(game: Game, presses: Int) -> Game? {
  if presses <= 0 { return game }
  after_enter(try after_enters(game, presses - 1))
}

data WaitedSeason { tidings: Tidings, after: Reign }

fn Game.wait(edit self) -> Text {
  require not @reign.is_over()

  // It ends with the next spring's copy, or sooner with the reign.
  spec spring = old @reign.copy_number + 4 - ((old @reign.copy_number) - 1) % 4
  claim if @reign.is_over() { @reign.copy_number < spring } else { @reign.copy_number == spring }

  // It leaves the game as Enter would, pressed once for each season that was obeyed.
  claim after_enters(old self, seasons_obeyed(old @reign, @reign)) == self

  // The last line is given that number, and just what each store gained or lost.
  claim news.waited.calls.size == 1
  claim every news.waited(count, change) returned _ {
    count == seasons_obeyed(old @reign, @reign)
      and (old @reign.stores).plus(change) == @reign.stores
  }

  start = @reign
  var seasons = List<WaitedSeason>()
  loop {
    invariant not @reign.is_over() and @reign.copy_number < spring
    invariant @reign.copy_number == start.copy_number + seasons.size
    invariant after_enters(old self, seasons.size) == self

    tidings = @pass_season(is_delegated: false)
    seasons.push(WaitedSeason { tidings, after: @reign })
    if @reign.is_over() or season_of(@reign.copy_number) is :spring { break }
  }

  var bulletin = brief_news(seasons, @reign)
  bulletin.add(news.waited(seasons.size, @reign.stores.minus(start.stores)))
  bulletin.above(@view())
}

// `end` is the reign as the last of these seasons left it.
fn brief_news(seasons: [WaitedSeason], end: Reign) -> Bulletin {
  var bulletin = Bulletin()
  for season in seasons {
    bulletin.tell_briefly(season.tidings)

    // No word may turn without having been seen damaged. So a skipped page's smudges are told if
    // they have turned by the end. Any others still show on the last page.
    have_turned = season.after.copy_number + damaged_copies <= end.copy_number
    if have_turned { bulletin.add(news.fresh_smudges(season.after)) }
  }

  bulletin
}
