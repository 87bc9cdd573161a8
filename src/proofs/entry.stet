// Lemmas for the claims about settling an entry.
part of entry

proof fn widening_loses_nothing(parent: Named, products: [Named]) {
  claim every decay: Decay {
    if is_plain_decay(decay, parent, products) { is_possible_decay(decay, parent, products) }
  }
}

proof fn names_are_unique(known: Table, words: [List<Glyph>], readings: [List<Named>]) {
  require are_sole_readings(known, words, readings)

  claim if words.size <= Size.max_items() {
    are_names_of(known, words, readings.flat_map(reading => copies_of(reading)))
  }

  claim every names: List<Named> {
    if are_names_of(known, words, names) {
      names == readings.flat_map(reading => copies_of(reading))
    }
  }

  prove every others: List<List<Named>> {
    if are_sole_readings(known, words, others) { others == readings }
  }
}

proof fn meaning_is_unique(known: Table, half: Half, written: Written) {
  claim every a: Decay {
    every b: Decay {
      if written.means(known, half, a) and written.means(known, half, b) { a == b }
    }
  }

  prove every parent: Named {
    every products: List<Named> {
      if written.has_names(known, half, parent, products) {
        every a: Decay {
          every b: Decay {
            if written.means(known, half, a) and written.means(known, half, b) { a == b }
          }
        }
      }
    }
  } by {
    meaning_follows_names(known, half, written, parent, products)
    widening_loses_nothing(parent, products)
  }
}

proof fn meaning_follows_names(
  known: Table,
  half: Half,
  written: Written,
  parent: Named,
  products: List<Named>,
) {
  require products.size <= Size.max_items(), written.has_names(known, half, parent, products)

  claim every decay: Decay {
    written.means(known, half, decay)
      == (products.size >= 2
        and (written.part_count < 2 or written.part_count >= products.size)
        and is_sole_decay(decay, parent, products))
  }

  words = written.products.map(word => as_in(half, word))
  prove every readings: List<List<Named>> {
    if are_sole_readings(known, words, readings) {
      every names: List<Named> {
        if are_names_of(known, words, names) {
          names == readings.flat_map(reading => copies_of(reading))
        }
      }
    }
  } by {
    names_are_unique(known, words, readings)
  }
}
