// Lemmas for the claims about settling an entry.
part of entry

proof fn widening_loses_nothing(parent: Named, products: [Named]) {
  claim every decay: Decay {
    if is_plain_decay(decay, parent, products) { is_possible_decay(decay, parent, products) }
  }
}

proof fn names_are_unique(known: Table, words: [List<Glyph>], readings: [List<Named>]) {
  require are_sole_readings(known, words, readings)

  claim if words.size <= Size.max_items() {
    are_names_of(known, words, readings.flat_map(reading => reading))
  }

  claim every names: List<Named> {
    if are_names_of(known, words, names) { names == readings.flat_map(reading => reading) }
  }

  prove every others: List<List<Named>> {
    if are_sole_readings(known, words, others) { others == readings }
  }
}

proof fn meaning_is_unique(known: Table, half: Half, written: Written) {
  claim every a: Decay {
    every b: Decay {
      if written.means(known, half, a) and written.means(known, half, b) { a == b }
    }
  }

  prove every parent: Named {
    every products: List<Named> {
      if written.has_names(known, half, parent, products) {
        every a: Decay {
          every b: Decay {
            if written.means(known, half, a) and written.means(known, half, b) { a == b }
          }
        }
      }
    }
  } by {
    meaning_follows_names(known, half, written, parent, products)
    widening_loses_nothing(parent, products)
  }
}

proof fn meaning_follows_names(
  known: Table,
  half: Half,
  written: Written,
  parent: Named,
  products: List<Named>,
) {
  require products.size <= Size.max_items(), written.has_names(known, half, parent, products)

  claim every decay: Decay {
    written.means(known, half, decay)
      == (products.size >= 2
        and (written.part_count < 2 or written.part_count >= products.size)
        and is_sole_decay(decay, parent, products))
  }

  words = written.products.map(word => as_in(half, word))
  prove every readings: List<List<Named>> {
    if are_sole_readings(known, words, readings) {
      every names: List<Named> {
        if are_names_of(known, words, names) { names == readings.flat_map(reading => reading) }
      }
    }
  } by {
    names_are_unique(known, words, readings)
  }
}

proof fn meaning_ignores_order(known: Table, half: Half, a: Written, b: Written) {
  require a.parent == b.parent, a.part_count == b.part_count, is_permutation(a.products, b.products)

  claim every decay: Decay {
    if a.means(known, half, decay) { b.means(known, half, decay) }
  }

  from = a.products.map(word => as_in(half, word))
  to = b.products.map(word => as_in(half, word))
  prove every parent: Named {
    every products: List<Named> {
      every readings: List<List<Named>> {
        if a.has_names(known, half, parent, products)
            and are_sole_readings(known, from, readings)
            and readings.flat_map(reading => reading) == products {
          every decay: Decay { a.means(known, half, decay) == b.means(known, half, decay) }
        }
      }
    }
  } by {
    lists = reordered(known, readings, from, to)
    moved = lists.flat_map(reading => reading)
    names_are_unique(known, to, lists)
    meaning_follows_names(known, half, a, parent, products)
    sole_decay_ignores_order(parent, products, moved)
  }
}

proof fn sole_decay_ignores_order(parent: Named, a: [Named], b: [Named]) {
  require is_permutation(a, b)

  claim every decay: Decay {
    is_sole_decay(decay, parent, a) == is_sole_decay(decay, parent, b)
  }

  balance.choices_ignore_order(
    parent.choices,
    a.map(name => name.choices),
    b.map(name => name.choices),
  )
  balance.choices_ignore_order(
    parent.choices + parent.negatives,
    a.map(name => name.choices + name.negatives),
    b.map(name => name.choices + name.negatives),
  )
}

// Moves each word's reading to where that word is in `to`.
spec fn reordered(
  known: Table,
  readings: [List<Named>],
  from: [List<Glyph>],
  to: [List<Glyph>],
) -> [List<Named>] {
  require is_permutation(from, to), are_sole_readings(known, from, readings)
  decreases to.size

  claim are_sole_readings(known, to, result)
  claim is_permutation(readings.flat_map(reading => reading), result.flat_map(reading => reading))

  proof permutation_size(from, to)

  last = to.last() else return []
  proof permutation_has_same_items(from, to)
  at = from.find(last) else never
  prove is_permutation(from.without(at), to[..to.size - 1])
  prove are_sole_readings(known, from.without(at), readings.without(at))
  prove readings == readings[..at] + [readings[at]] + readings[at + 1..]
  prove is_permutation(
    readings.flat_map(reading => reading),
    readings.without(at).flat_map(reading => reading) + readings[at],
  )
  reordered(known, readings.without(at), from.without(at), to[..to.size - 1]) + [readings[at]]
}
