// Helps tests to set up a page.
import ../memo { Memo, Place, places }
import ../word { Word }

// Writes each of these words in the place where it belongs.
pub fn with_errors(page: Memo, spellings: [Str], age: Size = 0) -> Memo {
  var changed = page
  for place in places {
    for sense in 1..4 {
      if spellings.has(place.spelling(sense)) {
        changed = changed.with_word(place, Word { sense, age })
      }
    }
  }

  changed
}

// The place of 'staff', which can wear into 'stag' (1) and 'stars' (2).
pub const payee = Place { department: :payroll, part: :noun }
