// The three things that keep the Office alive.

pub type Store = food | money | loyalty

// An amount of each store: what the Office holds, or what it gains or loses.
pub data Stores { food: Int = 0, money: Int = 0, loyalty: Int = 0 }

pub fn Stores.amount(self, store: Store) -> Int {
  match store {
    :food => @food
    :money => @money
    :loyalty => @loyalty
  }
}

// A change to this store alone.
pub fn Store.by(self, amount: Int) -> Stores {
  match self {
    :food => Stores { food: amount }
    :money => Stores { money: amount }
    :loyalty => Stores { loyalty: amount }
  }
}

pub fn Stores.plus(self, other: Stores) -> Stores {
  Stores {
    food: @food + other.food,
    money: @money + other.money,
    loyalty: @loyalty + other.loyalty,
  }
}

pub fn Stores.times(self, factor: Int) -> Stores {
  Stores { food: @food * factor, money: @money * factor, loyalty: @loyalty * factor }
}

pub fn Stores.minus(self, other: Stores) -> Stores { @plus(other.times(-1)) }

pub fn Stores.at_most(self, limit: Int) -> Stores {
  Stores { food: min(@food, limit), money: min(@money, limit), loyalty: min(@loyalty, limit) }
}

// The first store that has run out.
pub fn Stores.exhausted(self) -> Store? {
  if @food <= 0 { return :food }
  if @money <= 0 { return :money }
  if @loyalty <= 0 { return :loyalty }
  none
}

// Describes a gain or a loss, leaving out the stores that it doesn't touch.
pub fn Stores.describe(self) -> Text {
  touched = Store.all.filter(store => @amount(store) != 0)
  if touched.is_empty() { return "nothing" }
  touched.map(store => "{store.name} {signed(@amount(store))}").join(", ")
}

pub fn signed(amount: Int) -> Text {
  if amount > 0 { "+{amount}" } else { "{amount}" }
}

expect Stores { food: 2, loyalty: -1 }.describe() == "food +2, loyalty -1"
expect Stores {}.describe() == "nothing"
