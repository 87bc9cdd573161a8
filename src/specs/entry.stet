// What an entry means, said without any of the searches that find it.
part of entry

spec fn words_in(tokens: [Token]) -> [notation.Word] {
  tokens.filter_map(token => if token is :word(word) { word } else { none })
}

// The separators and the first word stay where they are, and the other words may change places.
spec fn is_reordering(a: [Token], b: [Token]) -> Bool {
  layout_of(a) == layout_of(b)
    and words_in(a).first() == words_in(b).first()
    and is_permutation(words_in(a), words_in(b))
}

// Whether one half of `plain` is that of this entry, with a word for each copy of each product.
spec fn Written.is_written_out_as(self, known: Table, half: Half, plain: Written) -> Bool {
  plain.parent == @parent and plain.part_count == @part_count and any readings: List<List<Named>> {
    are_sole_readings(known, @products.map(word => as_in(half, word)), readings)
      and plain.products.map(word => as_in(half, word)) == words_for_all(readings)
  }
}

spec fn words_for_all(readings: [List<Named>]) -> [List<Glyph>] {
  readings.flat_map(names => names.flat_map(name => splitting.words_for(name)))
}

spec fn Written.has_meaning(self, known: Table) -> Bool {
  (any decay: Decay { @means(known, :upper, decay) })
    and any decay: Decay { @means(known, :lower, decay) }
}

spec fn Written.is_settled_as(self, known: Table, decays: [Decay]) -> Bool {
  match decays {
    [both] => @means(known, :upper, both) and @means(known, :lower, both)
    [upper, lower] =>
      upper != lower and @means(known, :upper, upper) and @means(known, :lower, lower)
    else => false
  }
}

// Whether the two halves stand for these decays and no others, in any order.
spec fn Written.has_just(self, known: Table, decays: [Decay]) -> Bool {
  every decay: Decay {
    decays.has(decay) == (@means(known, :upper, decay) or @means(known, :lower, decay))
  }
}

// Whether one half of an entry stands for this decay, and could be read as no other.
spec fn Written.means(self, known: Table, half: Half, decay: Decay) -> Bool {
  any parent: Named {
    any products: List<Named> {
      @has_names(known, half, parent, products)
        and products.size >= 2
        and (@part_count < 2 or @part_count >= products.size)
        and is_sole_decay(decay, parent, products)
    }
  }
}

spec fn Written.has_names(
  self,
  known: Table,
  half: Half,
  parent: Named,
  products: [Named],
) -> Bool {
  is_sole_reading(known, :parent, as_in(half, @parent), [parent])
    and are_names_of(known, @products.map(word => as_in(half, word)), products)
}

// The upper half has + for ± and - for ∓, and the lower half has the opposite.
spec fn as_in(half: Half, word: [Glyph]) -> List<Glyph> {
  opaque
  word.map(glyph => {
    if glyph.char is not '±' | '∓' { return glyph }
    Glyph {
      level: glyph.level,
      char: if (glyph.char == '±') == (half == :upper) { '+' } else { '-' },
    }
  })
}

// Whether the names are those of each word in turn, with every copy of a counted one.
spec fn are_names_of(known: Table, words: [List<Glyph>], names: [Named]) -> Bool {
  any readings: List<List<Named>> {
    are_sole_readings(known, words, readings)
      and readings.flat_map(reading => copies_of(reading)) == names
  }
}

spec fn are_sole_readings(known: Table, words: [List<Glyph>], readings: [List<Named>]) -> Bool {
  readings.size == words.size
    and every i in 0..words.size { is_sole_reading(known, :product, words[i], readings[i]) }
}

spec fn is_sole_reading(known: Table, role: Role, word: [Glyph], names: [Named]) -> Bool {
  max(word.size, names.size) <= Size.max_items()
    and splitting.is_reading(known, role, word, names)
    and every other: List<Named> {
      if splitting.is_reading(known, role, word, other) { other == names }
    }
}

// A decay that the names give. It may read an open name only as its neutral row.
spec fn is_plain_decay(decay: Decay, parent: Named, products: [Named]) -> Bool {
  balance.can_give(parent.choices, products.map(name => name.choices), decay)
}

// A decay that a paper could mean by the names. It may also read an open name as its negative row.
spec fn is_possible_decay(decay: Decay, parent: Named, products: [Named]) -> Bool {
  balance.can_give(
    parent.choices + parent.negatives,
    products.map(name => name.choices + name.negatives),
    decay,
  )
}

spec fn is_sole_decay(decay: Decay, parent: Named, products: [Named]) -> Bool {
  opaque
  is_plain_decay(decay, parent, products) and every other: Decay {
    if is_possible_decay(other, parent, products) { other == decay }
  }
}

// Whether one half's names give this chain, and no other even if open names are read as negative.
spec fn NamedSteps.means(self, whole: Chain) -> Bool {
  @links() returns links
    and @plain() returns _
    and @widened() returns _
    and outline.can_give(@plain(), links, 0, whole)
    and gives_only(@plain(), links, whole)
    and gives_only(@widened(), links, whole)
}

// Whether open names give no other chain, with the later decays where they are.
spec fn NamedSteps.has_no_rival_in_place(self, whole: Chain) -> Bool {
  @plain() returns _
    and @widened() returns _
    and (@widened() == @plain()
      or (@links() returns links and gives_only(@widened(), links, whole)))
}

spec fn gives_only(steps: [outline.Step], links: Links, whole: Chain) -> Bool {
  every other: Chain {
    other == whole or not outline.can_give(steps, links, 0, other)
  }
}
