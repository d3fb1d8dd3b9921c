fn looks_damaged(printed: Str) -> Bool { printed.contains("#") or printed.contains("_") }

test "places are listed in the order that the memo keeps its words" {
  expect places.size == 24
  for index, place in places { expect place.index() == index }
}

test "every word can wear into every other word of its place" {
  for place in places {
    for start in 0..4 {
      var reached: List<Sense> = [start]
      for _ in 0..3 {
        for sense in copy reached {
          for other in place.look_alikes(sense) { reached.push_unique(other) }
        }
      }

      expect reached.size == 4
    }
  }
}

test "all damage shows, and the letters that survive fit both readings" {
  for place in places {
    for sense in 0..4 {
      expect not looks_damaged(Memo {}.with_word(place, Word { sense }).printed_word(place))
      for toward in place.look_alikes(sense) {
        for wear in 1..=3 {
          page = Memo {}.with_word(place, Word { sense, damage: Damage { toward, wear } })
          expect looks_damaged(page.printed_sentence(place.department))
          if wear == 3 {
            (head, some(tail)) = page.printed_word(place).cut_text("__") else panic("no gap")
            for spelling in [place.spelling(sense), place.spelling(toward)] {
              expect spelling.starts_with(head) and spelling.ends_with(tail)
            }
          }
        }
      }
    }
  }
}

test "a word looks damaged in three copies running before it changes meaning" (seed: u32) {
  var page = Memo {}, seen_damaged = [0; 24], changes = 0
  for copy_number in 1..=100 {
    next = page.copied(copier_luck(seed, copy_number))
    for index, place in places {
      is_damaged = looks_damaged(page.printed_word(place))
      seen_damaged[index] = if is_damaged { seen_damaged[index] + 1 } else { 0 }
      if next.spelling(place) != page.spelling(place) {
        expect seen_damaged[index] == 3
        changes += 1
      }
    }

    page = next
  }

  expect changes > 24
}

test "a word is smudged once in 18 copies, or 36 if it is sacred, toward each look-alike alike" {
  for place in places {
    for sense in 0..4 {
      for age in [11, 12] {
        var smudges = List<Sense>()
        for chance in 0..36 {
          for pick in 0..6 {
            copied = Roll { chance, pick }.copy_word(place, Word { sense, age })
            if copied.damage is some(damage) { smudges.push(damage.toward) }
          }
        }

        expect smudges.size == 36 * 6 / if sense != 0 and age == 12 { 36 } else { 18 }

        look_alikes = place.look_alikes(sense)
        for other in look_alikes {
          expect smudges.count(toward => toward == other) * look_alikes.size == smudges.size
        }
      }
    }
  }
}

test "the dice show every face, and are thrown anew for each copy and each fate" {
  var chances = Set<Int>(), choices = Set<Int>()
  for copy_number in 2..=100 {
    luck = copier_luck(1, copy_number)
    expect luck != copier_luck(1, copy_number - 1) and luck != copier_luck(2, copy_number)
    for roll in luck {
      chances.add(roll.chance)
      choices.add(roll.pick)
    }
  }

  expect chances.size == 36 and chances.all(chance => 0 <= chance < 36)
  expect choices.size == 6 and choices.all(pick => 0 <= pick < 6)
}

test "every blot finds its own word, and no two places can be printed the same" {
  var owners = Map<Text, Place>()
  for place in places {
    for sense in 0..4 {
      for toward in place.look_alikes(sense) {
        for wear in 1..=3 {
          page = Memo {}.with_word(place, Word { sense, damage: Damage { toward, wear } })
          blot = page.printed_word(place)
          expect page.find(blot) == place and page.find(place.spelling(sense)) == place
          expect owners.get_or_insert(blot, place) == place
        }
      }
    }
  }
}
