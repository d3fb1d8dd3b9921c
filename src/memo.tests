fn looks_damaged(printed: Str) -> Bool { printed.contains("#") or printed.contains("_") }

test "places are listed in the order that the memo keeps its words" {
  expect places.size == 24
  for index, place in places { expect place.index() == index }
}

test "every word can wear into every other word of its place" {
  for place in places {
    for start in 0..4 {
      var reached: List<Sense> = [start]
      for _ in 0..3 {
        for sense in copy reached {
          for other in place.look_alikes(sense) { reached.push_unique(other) }
        }
      }

      expect reached.size == 4
    }
  }
}

test "all damage shows, and the letters that survive fit both readings" {
  for place in places {
    for sense in 0..4 {
      expect not looks_damaged(Memo {}.with_word(place, Word { sense }).printed_word(place))
      for toward in place.look_alikes(sense) {
        for wear in 1..=3 {
          page = Memo {}.with_word(place, Word { sense, damage: Damage { toward, wear } })
          expect looks_damaged(page.printed_sentence(place.department))
          if wear == 3 {
            (head, some(tail)) = page.printed_word(place).cut_text("__") else panic("no gap")
            for spelling in [place.spelling(sense), place.spelling(toward)] {
              expect spelling.starts_with(head) and spelling.ends_with(tail)
            }
          }
        }
      }
    }
  }
}

test "a word looks damaged in three copies running before it changes meaning" (seed: u32) {
  var rng = random.new(seed), page = Memo {}, seen_damaged = [0; 24], changes = 0
  for _ in 0..100 {
    next = page.copied(edit rng)
    for index, place in places {
      is_damaged = looks_damaged(page.printed_word(place))
      seen_damaged[index] = if is_damaged { seen_damaged[index] + 1 } else { 0 }
      if next.spelling(place) != page.spelling(place) {
        expect seen_damaged[index] == 3
        changes += 1
      }
    }

    page = next
  }

  expect changes > 24
}
