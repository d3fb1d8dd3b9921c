// Rescuing and restoring words, and the revolt that comes of restoring a sacred one.
part of reign

// The loyalty that it costs to restore a sacred word.
pub const revolt_cost = 40

// Rescuing a word cleans it, and keeps its meaning. Restoring it brings back the Founder's word.
pub table Remedy | dabs: Int {
  rescue         | 1
  restore        | 2
}

pub type RemedyRefusal = not_damaged | not_an_error | too_little_fluid

pub fn Reign.remedy_refusal(self, remedy: Remedy, place: Place) -> RemedyRefusal? {
  target = @memo.word(place)
  if remedy is :rescue and target.damage is none { return :not_damaged }
  if remedy is :restore and not target.is_error() { return :not_an_error }
  if @dabs < remedy.dabs { return :too_little_fluid }
  none
}

pub fn Reign.would_cause_revolt(self, remedy: Remedy, place: Place) -> Bool {
  remedy is :restore and @memo.word(place).is_sacred()
}

pub fn Reign.apply(edit self, remedy: Remedy, place: Place) -> List<Event> {
  require not @is_over()
  claim @fate == old @fate and @vow == old @vow and @last_coaxed == old @last_coaxed

  spec target = (old @memo).word(place)
  spec is_needed = if remedy is :rescue { target.damage is not none } else { target.sense != 0 }
  spec price = if remedy is :rescue { 1 } else { 2 }
  claim succeeds == (is_needed and old @dabs >= price)
  claim if fails { self == old self } else { @dabs == old @dabs - price }
  claim if succeeds {
    @memo.word(place).damage is none
      and @memo.word(place).sense == if remedy is :rescue { target.sense } else { 0 }
  }

  // A rescue neither delays nor hastens the day that an error becomes sacred.
  claim if succeeds {
    @memo.word(place).age == if remedy is :rescue { target.age } else { 0 }
  }

  claim every other: Place {
    other == place or @memo.word(other) == (old @memo).word(other)
  }

  // The brush takes no time, so it can lose a reign but never win one.
  claim @copy_number == old @copy_number and @outcome is not :survived

  // Restoring a sacred word causes revolt. No other use of the brush touches the stores.
  spec is_sacrilege = remedy is :restore and target.sense != 0 and target.age >= 12
  spec lost = Stores { loyalty: if is_sacrilege { 40 } else { 0 } }
  claim if succeeds { result.any(event => event is :revolt(_)) == is_sacrilege }
  claim if succeeds { @stores == (old @stores).minus(lost) }

  if @remedy_refusal(remedy, place) is some(reason) { fail reason }
  is_revolt = @would_cause_revolt(remedy, place)
  before = @memo
  mended = match remedy {
    :rescue => Word { ..@memo.word(place), damage: none }
    :restore => Word {}
  }

  @dabs -= remedy.dabs
  @memo = @memo.with_word(place, mended)
  if is_revolt {
    @stores.loyalty -= revolt_cost
    if @stores.loyalty <= 0 { @outcome = :fell(:loyalty) }
  }

  change = Change { place, was: before.spelling(place), reading: @memo.reading(place.department) }
  stroke: Event = match remedy {
    :rescue => :rescued(change)
    :restore if is_revolt => :revolt(change)
    :restore => :restored(change)
  }

  [stroke] + succession(before, @memo)
}

// The reign as this use of the brush would leave it, or none if it would be refused.
pub fn Reign.after_brush(self, remedy: Remedy, place: Place) -> Reign? {
  require not @is_over()

  var trial = self
  _ = trial.apply(remedy, place) catch _ { return none }
  trial
}

// What a revolt, and then obeying the restored page for this season, would do to the Office.
pub type Peril = bearable | fatal_at_once | fatal_this_season

// This is none if the remedy would cause no revolt, as when it would be refused.
pub fn Reign.revolt_peril(self, remedy: Remedy, place: Place) -> Peril? {
  require not @is_over()
  claim (result is not none)
    == (@would_cause_revolt(remedy, place) and @remedy_refusal(remedy, place) is none)
  claim if result is some(peril) {
    @after_brush(remedy, place) is some(restored)
      and (peril is :bearable) == restored.would_last_season()
      and (peril is :fatal_at_once) == restored.is_over()
  }

  if not @would_cause_revolt(remedy, place) { return none }
  restored = try @after_brush(remedy, place)
  if restored.is_over() { return :fatal_at_once }
  if restored.can_bear_season(restored.disaster_now()) { :bearable } else { :fatal_this_season }
}
