// Why the order of one decay's products doesn't matter.
part of entry

// If one order of the products is settled, so is every other, and as the same decays.
pub proof fn order_is_ignored(known: Table, a: [Token], b: [Token]) {
  require is_reordering(a, b)

  claim if settle_decay(known, a) returns _ { not (settle_decay(known, b) fails _) }
  claim if settle_decay(known, a) returns decays and settle_decay(known, b) returns reordered {
    reordered == decays
  }

  if Written.of(a) returns first {
    second = Written.of(b)
    prove first.parent == second.parent and is_permutation(first.products, second.products) by {
      permutation_map(words_in(a), words_in(b), word => word.glyphs)
    }

    first_reading_ignores_order(known, first, second)
    second_reading_ignores_order(known, a, b)
    if first.settle(known) returns decays
        and second_readings(known, a) returns from
        and second_readings(known, b) returns to {
      any_doubt_ignores_order(known, from, to, decays)
    }
  }
}

pub proof fn rivals_ignore_order(decay: Decay, parent: Named, a: [Named], b: [Named]) {
  require is_permutation(a, b)

  claim if rival_of(decay, parent, a) returns rival {
    if rival_of(decay, parent, b) returns reordered { reordered == rival }
  }

  balance.order_is_ignored(
    parent.widened(),
    a.map(name => name.widened()),
    b.map(name => name.widened()),
    :any_two,
  )
}

spec fn Written.is_reordered_as(self, other: Written) -> Bool {
  @parent == other.parent
    and @part_count == other.part_count
    and is_permutation(@products, other.products)
}

proof fn meaning_ignores_order(known: Table, half: Half, a: Written, b: Written) {
  require a.is_reordered_as(b)

  claim every decay: Decay {
    if a.means(known, half, decay) { b.means(known, half, decay) }
  }

  from = a.products.map(word => as_in(half, word))
  to = b.products.map(word => as_in(half, word))
  prove every parent: Named {
    every products: List<Named> {
      every readings: List<List<Named>> {
        if a.has_names(known, half, parent, products)
            and are_sole_readings(known, from, readings)
            and readings.flat_map(reading => copies_of(reading)) == products {
          every decay: Decay { a.means(known, half, decay) == b.means(known, half, decay) }
        }
      }
    }
  } by {
    lists = reordered(known, readings, from, to)
    moved = lists.flat_map(reading => copies_of(reading))
    names_are_unique(known, to, lists)
    meaning_follows_names(known, half, a, parent, products)
    sole_decay_ignores_order(parent, products, moved)
  }
}

proof fn sole_decay_ignores_order(parent: Named, a: [Named], b: [Named]) {
  require is_permutation(a, b)

  claim every decay: Decay {
    is_sole_decay(decay, parent, a) == is_sole_decay(decay, parent, b)
  }

  balance.choices_ignore_order(
    parent.choices,
    a.map(name => name.choices),
    b.map(name => name.choices),
  )
  balance.choices_ignore_order(
    parent.choices + parent.negatives,
    a.map(name => name.choices + name.negatives),
    b.map(name => name.choices + name.negatives),
  )
}

// Moves each word's reading to where that word is in `to`.
spec fn reordered(
  known: Table,
  readings: [List<Named>],
  from: [List<Glyph>],
  to: [List<Glyph>],
) -> [List<Named>] {
  require is_permutation(from, to), are_sole_readings(known, from, readings)
  decreases to.size

  claim are_sole_readings(known, to, result)
  claim is_permutation(
    readings.flat_map(reading => copies_of(reading)),
    result.flat_map(reading => copies_of(reading)),
  )

  proof permutation_size(from, to)

  last = to.last() else return []
  proof permutation_has_same_items(from, to)
  at = from.find(last) else never
  prove is_permutation(from.without(at), to[..to.size - 1])
  prove are_sole_readings(known, from.without(at), readings.without(at))
  prove readings == readings[..at] + [readings[at]] + readings[at + 1..]
  prove is_permutation(
    readings.flat_map(reading => copies_of(reading)),
    readings.without(at).flat_map(reading => copies_of(reading)) + copies_of(readings[at]),
  )
  reordered(known, readings.without(at), from.without(at), to[..to.size - 1]) + [readings[at]]
}

proof fn first_reading_ignores_order(known: Table, a: Written, b: Written) {
  require a.is_reordered_as(b)

  claim if a.settle(known) returns decays {
    not (b.settle(known) fails _) and if b.settle(known) returns reordered { reordered == decays }
  }

  meaning_ignores_order(known, :upper, a, b)
  meaning_ignores_order(known, :lower, a, b)
  meaning_is_unique(known, :upper, b)
  meaning_is_unique(known, :lower, b)
}

proof fn second_reading_ignores_order(known: Table, a: [Token], b: [Token]) {
  require is_reordering(a, b), words_in(a).size > 0

  claim if second_readings(known, a) returns first {
    if second_readings(known, b) returns second {
      first.size == second.size
        and every at in 0..first.size { first[at].is_reordered_as(second[at]) }
    }
  }

  permutation_size(words_in(a), words_in(b))
  if marked_products(known, words_in(a)[1..]) returns from
      and marked_products(known, words_in(b)[1..]) returns to {
    permutation_map(
      words_in(a)[1..],
      words_in(b)[1..],
      word => MarkedWord.of(known, :product, word),
    )
    cutting_ignores_order(from, to, :every_copy)
    cutting_ignores_order(from, to, :last_copy)
  }
}

proof fn cutting_ignores_order(a: [MarkedWord], b: [MarkedWord], copies: Copies) {
  require is_permutation(a, b)

  claim if cut_all(a, copies) returns from and cut_all(b, copies) returns to {
    is_permutation(from, to)
  }

  if cut_all(a, copies) returns _ and cut_all(b, copies) returns _ {
    joining_ignores_order(a, b, word => word.cut_at_pluses(copies))
  }
}

proof fn joining_ignores_order<T: Exact, U: Exact>(a: [T], b: [T], parts: fn(T) -> List<U>) {
  require is_permutation(a, b)
  decreases b.size

  claim is_permutation(a.flat_map(parts), b.flat_map(parts))

  last = b.last() else return
  at = a.find(last) else never
  joining_ignores_order(a.without(at), b[..b.size - 1], parts)
  prove is_permutation(a.flat_map(parts), a.without(at).flat_map(parts) + parts(last))
}

proof fn any_doubt_ignores_order(known: Table, a: [Written], b: [Written], decays: [Decay]) {
  require a.size == b.size, every at in 0..a.size { a[at].is_reordered_as(b[at]) }

  claim if any_casts_doubt(known, a, decays) returns x
      and any_casts_doubt(known, b, decays) returns y {
    x == y
  }

  prove every at in 0..a.size {
    if a[at].casts_doubt(known, decays) returns x and b[at].casts_doubt(known, decays) returns y {
      x == y
    }
  } by {
    doubt_ignores_order(known, a[at], b[at], decays)
  }
}

proof fn doubt_ignores_order(known: Table, a: Written, b: Written, decays: [Decay]) {
  require a.is_reordered_as(b)

  claim if a.casts_doubt(known, decays) returns x and b.casts_doubt(known, decays) returns y {
    x == y
  }

  first_reading_ignores_order(known, a, b)
  first_reading_ignores_order(known, b, a)
  problem_ignores_order(known, a, b)
  search_ignores_order(known, a, b)
}

// The order only decides which bad name is met first, and how an imbalance lists the products.
spec fn are_alike(a: Problem, b: Problem) -> Bool {
  match a {
    :unknown_name(_) | :ambiguous_name(_, _, _) => b is :unknown_name(_) | :ambiguous_name(_, _, _)
    :unbalanced(_, _) => b is :unbalanced(_, _)
    else => a == b
  }
}

proof fn problem_ignores_order(known: Table, a: Written, b: Written) {
  require a.is_reordered_as(b)

  claim if a.settle(known) fails first and b.settle(known) fails second { are_alike(first, second) }

  half_ignores_order(known, :upper, a, b)
  half_ignores_order(known, :lower, a, b)
}

proof fn search_ignores_order(known: Table, a: Written, b: Written) {
  require a.is_reordered_as(b)

  claim if a.has_ambiguous_name(known) returns x and b.has_ambiguous_name(known) returns y {
    x == y
  }

  half_ignores_order(known, :upper, a, b)
}

proof fn half_ignores_order(known: Table, half: Half, a: Written, b: Written) {
  require a.is_reordered_as(b)

  claim if a.look_up_products(known, half) returns _ {
    not (b.look_up_products(known, half) fails _)
  }

  claim if b.look_up_products(known, half) returns _ {
    not (a.look_up_products(known, half) fails _)
  }

  claim if a.look_up(known, half) returns _ { not (b.look_up(known, half) fails _) }
  claim if b.look_up(known, half) returns _ { not (a.look_up(known, half) fails _) }
  claim if a.look_up(known, half) returns x and b.look_up(known, half) returns y {
    x.may_be_list == y.may_be_list and resolve_alike(x, y)
  }

  products_ignore_order(known, half, a, b)
  products_ignore_order(known, half, b, a)
  if a.look_up(known, half) returns x and b.look_up(known, half) returns y {
    resolving_ignores_order(x, y)
  }
}

spec fn resolve_alike(a: LookedUp, b: LookedUp) -> Bool {
  (if a.fill_signs() returns x and b.fill_signs() returns y {
    x == y or (x is :refused(:unbalanced(_, _)) and y is :refused(:unbalanced(_, _)))
  }) and if a.resolve() returns x and b.resolve() returns y { x == y }
}

proof fn resolving_ignores_order(a: LookedUp, b: LookedUp) {
  require identical(a.parent, b.parent), is_permutation(a.products, b.products)

  claim resolve_alike(a, b)

  balance.order_is_ignored(
    a.parent.choices,
    choices_of(a.products),
    choices_of(b.products),
    :any_two,
  )
  if a.fill_signs() returns charges and charges is :balanced(decay) {
    rivals_ignore_order(decay, a.parent, a.products, b.products)
  }
}

proof fn products_ignore_order(known: Table, half: Half, a: Written, b: Written) {
  require a.is_reordered_as(b)

  claim if a.look_up_products(known, half) returns x {
    not (b.look_up_products(known, half) fails _)
      and if b.look_up_products(known, half) returns y { is_permutation(x.names, y.names) }
  }

  names_ignore_order(
    known,
    a.products.map(word => word_in(half, word)),
    b.products.map(word => word_in(half, word)),
  )
}

proof fn names_ignore_order(known: Table, from: [List<Glyph>], to: [List<Glyph>]) {
  require is_permutation(from, to)

  claim if names_in_all(known, from) returns x {
    not (names_in_all(known, to) fails _)
      and if names_in_all(known, to) returns y { is_permutation(x.names, y.names) }
  }

  if names_in_all(known, from) returns x {
    prove every readings: List<List<Named>> {
      if are_sole_readings(known, from, readings)
          and readings.flat_map(reading => copies_of(reading)) == x.names {
        not (names_in_all(known, to) fails _)
          and if names_in_all(known, to) returns y { is_permutation(x.names, y.names) }
      }
    } by {
      names_are_unique(known, to, reordered(known, readings, from, to))
    }
  }
}
