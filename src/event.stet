// What happens in a reign, as the rules report it to the news and the chronicle.
import ./creed { Creed }
import ./disaster { Disaster }
import ./memo { Place }
import ./vocabulary { Reading }

pub data Change { place: Place, was: Text, reading: Reading }

// `printed` is the word's sentence as it looks just after the coax.
pub data Coaxing { was: Text, toward: Text, printed: Text }

pub type Event =
  | misread(Change)
  | rescued(Change)
  | restored(Change)
  | hallowed(Change)  // An error has become sacred.
  | revolt(Change)    // A sacred error was restored.
  | struck(Disaster, cost: Int)
  | new_ruler(Creed?)
  | fluid_issued
  | vowed(Creed)
  | coaxed(Coaxing)

// A season that the Office has lived by the page, fatal or not. `ruler` is that page's.
pub data ObeyedSeason { copy_number: Int, ruler: Creed? }

// What came of a season, or of an order. An order takes no time, and so has no `obeyed`.
pub data Report { events: List<Event>, obeyed: ObeyedSeason? = none }
