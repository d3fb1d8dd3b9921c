// The order 'wait', which passes the seasons until spring and reports them briefly.
part of game

// The season that ends a reign is obeyed, though no copy follows it.
spec fn seasons_obeyed(before: Reign, after: Reign) -> Int {
  after.copy_number - before.copy_number + if after.is_over() { 1 } else { 0 }
}

// The whole game, with its reign, vow and chronicle, after some presses of Enter.
spec fn after_enters(game: Game, presses: Int) -> Game? {
  if presses <= 0 { return game }
  after_enter(try after_enters(game, presses - 1))
}

fn Game.wait(edit self) -> Text {
  require not @reign.is_over()

  // It ends with the next spring's copy, or sooner with the reign.
  spec spring = old @reign.copy_number + 4 - ((old @reign.copy_number) - 1) % 4
  claim if @reign.is_over() { @reign.copy_number < spring } else { @reign.copy_number == spring }

  // It leaves the game as Enter would, pressed once for each season that was obeyed.
  claim after_enters(old self, seasons_obeyed(old @reign, @reign)) == self

  // The last line is given that number, and just what each store gained or lost.
  claim news.waited.calls.size == 1
  claim every news.waited(seasons, change) returned _ {
    seasons == seasons_obeyed(old @reign, @reign)
      and (old @reign.stores).plus(change) == @reign.stores
  }

  start = @reign
  var reports = List<Text>(), first_smudges = ""
  loop {
    invariant not @reign.is_over() and @reign.copy_number < spring
    invariant @reign.copy_number == start.copy_number + reports.size
    invariant after_enters(old self, reports.size) == self

    tidings = @pass_season(is_delegated: false)
    reports.push(news.in_brief(tidings.events) + tidings.account)
    if @reign.is_over() or season_of(@reign.copy_number) is :spring { break }
    if reports.size == 1 { first_smudges = news.fresh_smudges(@reign) }
  }

  summary = news.waited(reports.size, @reign.stores.minus(start.stores))

  // No word may turn without having been seen damaged. In a whole year, those that were smudged on
  // the first skipped page have turned. Any later smudge is still on the spring's page.
  if @reign.copy_number - start.copy_number > damaged_copies { reports.insert(1, first_smudges) }
  reports.join("") + summary + "\n" + @view()
}
