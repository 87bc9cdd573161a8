// Why the order of one decay's products doesn't matter.
part of entry

// If one order of the products is settled, so is every other, and as the same decays.
pub proof fn order_is_ignored(known: Table, a: [Token], b: [Token]) {
  require is_reordering(a, b)

  claim if settle_decay(known, a) returns _ { not (settle_decay(known, b) fails _) }
  claim if settle_decay(known, a) returns decays and settle_decay(known, b) returns reordered {
    reordered == decays
  }

  if Written.of(a) returns first {
    second = Written.of(b)
    prove first.parent == second.parent and is_permutation(first.products, second.products) by {
      permutation_map(words_in(a), words_in(b), word => word.glyphs)
    }

    first_reading_ignores_order(known, first, second)
    second_reading_ignores_order(known, a, b)
  }
}

pub proof fn rivals_ignore_order(decay: Decay, parent: Named, a: [Named], b: [Named]) {
  require is_permutation(a, b)

  claim if rival_of(decay, parent, a) returns rival {
    if rival_of(decay, parent, b) returns reordered { reordered == rival }
  }

  balance.order_is_ignored(
    parent.widened(),
    a.map(name => name.widened()),
    b.map(name => name.widened()),
    :any_two,
  )
}

proof fn meaning_ignores_order(known: Table, half: Half, a: Written, b: Written) {
  require a.parent == b.parent, a.part_count == b.part_count, is_permutation(a.products, b.products)

  claim every decay: Decay {
    if a.means(known, half, decay) { b.means(known, half, decay) }
  }

  from = a.products.map(word => as_in(half, word))
  to = b.products.map(word => as_in(half, word))
  prove every parent: Named {
    every products: List<Named> {
      every readings: List<List<Named>> {
        if a.has_names(known, half, parent, products)
            and are_sole_readings(known, from, readings)
            and readings.flat_map(reading => copies_of(reading)) == products {
          every decay: Decay { a.means(known, half, decay) == b.means(known, half, decay) }
        }
      }
    }
  } by {
    lists = reordered(known, readings, from, to)
    moved = lists.flat_map(reading => copies_of(reading))
    names_are_unique(known, to, lists)
    meaning_follows_names(known, half, a, parent, products)
    sole_decay_ignores_order(parent, products, moved)
  }
}

proof fn sole_decay_ignores_order(parent: Named, a: [Named], b: [Named]) {
  require is_permutation(a, b)

  claim every decay: Decay {
    is_sole_decay(decay, parent, a) == is_sole_decay(decay, parent, b)
  }

  balance.choices_ignore_order(
    parent.choices,
    a.map(name => name.choices),
    b.map(name => name.choices),
  )
  balance.choices_ignore_order(
    parent.choices + parent.negatives,
    a.map(name => name.choices + name.negatives),
    b.map(name => name.choices + name.negatives),
  )
}

// Moves each word's reading to where that word is in `to`.
spec fn reordered(
  known: Table,
  readings: [List<Named>],
  from: [List<Glyph>],
  to: [List<Glyph>],
) -> [List<Named>] {
  require is_permutation(from, to), are_sole_readings(known, from, readings)
  decreases to.size

  claim are_sole_readings(known, to, result)
  claim is_permutation(
    readings.flat_map(reading => copies_of(reading)),
    result.flat_map(reading => copies_of(reading)),
  )

  proof permutation_size(from, to)

  last = to.last() else return []
  proof permutation_has_same_items(from, to)
  at = from.find(last) else never
  prove is_permutation(from.without(at), to[..to.size - 1])
  prove are_sole_readings(known, from.without(at), readings.without(at))
  prove readings == readings[..at] + [readings[at]] + readings[at + 1..]
  prove is_permutation(
    readings.flat_map(reading => copies_of(reading)),
    readings.without(at).flat_map(reading => copies_of(reading)) + copies_of(readings[at]),
  )
  reordered(known, readings.without(at), from.without(at), to[..to.size - 1]) + [readings[at]]
}

proof fn first_reading_ignores_order(known: Table, a: Written, b: Written) {
  require a.parent == b.parent, a.part_count == b.part_count, is_permutation(a.products, b.products)

  claim if a.settle(known) returns decays {
    not (b.settle(known) fails _) and if b.settle(known) returns reordered { reordered == decays }
  }

  meaning_ignores_order(known, :upper, a, b)
  meaning_ignores_order(known, :lower, a, b)
  meaning_is_unique(known, :upper, b)
  meaning_is_unique(known, :lower, b)
}

proof fn second_reading_ignores_order(known: Table, a: [Token], b: [Token]) {
  require is_reordering(a, b), words_in(a).size > 0

  claim if second_readings(known, a) returns first {
    if second_readings(known, b) returns second { identical(first, second) }
  }

  permutation_size(words_in(a), words_in(b))
  if marked_products(known, words_in(a)[1..]) returns from
      and marked_products(known, words_in(b)[1..]) returns to {
    permutation_map(
      words_in(a)[1..],
      words_in(b)[1..],
      word => MarkedWord.of(known, :product, word),
    )
    cutting_ignores_order(from, to, :every_copy)
    cutting_ignores_order(from, to, :last_copy)
  }
}

proof fn cutting_ignores_order(a: [MarkedWord], b: [MarkedWord], copies: Copies) {
  require is_permutation(a, b)

  claim if cut_all(a, copies) returns from and cut_all(b, copies) returns to {
    is_permutation(from, to) and identical(alphabetized(from), alphabetized(to))
  }

  if cut_all(a, copies) returns from and cut_all(b, copies) returns to {
    joining_ignores_order(a, b, word => word.cut_at_pluses(copies))
    sorting_ignores_order(from, to)
  }
}

proof fn joining_ignores_order<T: Exact, U: Exact>(a: [T], b: [T], parts: fn(T) -> List<U>) {
  require is_permutation(a, b)
  decreases b.size

  claim is_permutation(a.flat_map(parts), b.flat_map(parts))

  last = b.last() else return
  at = a.find(last) else never
  joining_ignores_order(a.without(at), b[..b.size - 1], parts)
  prove is_permutation(a.flat_map(parts), a.without(at).flat_map(parts) + parts(last))
}

proof fn sorting_ignores_order(a: [List<Glyph>], b: [List<Glyph>]) {
  require is_permutation(a, b)

  claim identical(alphabetized(a), alphabetized(b))

  prove every x in a {
    every y in a {
      if sort_key(x) == sort_key(y) { x == y }
    }
  } by {
    keys_differ(x, y)
  }

  permutation_sorted(alphabetized(a), alphabetized(b), (x, y) => sort_key(x) < sort_key(y))
}

proof fn keys_differ(a: [Glyph], b: [Glyph]) {
  claim if sort_key(a) == sort_key(b) { a == b }
}
