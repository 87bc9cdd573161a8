// Looks up the words of one step in the table.
part of entry

// One half of an entry, with its names looked up.
data LookedUp { parent: Named, products: List<Named>, may_be_list: Bool }

fn Written.look_up(self, known: Table, half: Half) -> LookedUp {
  claim every decay: Decay {
    @means(known, half, decay)
      == (succeeds
        and not result.may_be_list
        and is_sole_decay(decay, result.parent, result.products))
  }

  [parent] = names_in(known, :parent, word_in(half, @parent)) else fail Problem.not_one_parent
  LookedUp.of(parent, @look_up_products(known, half).names, @part_count)
}

fn LookedUp.of(take parent: Named, take products: List<Named>, part_count: Int) -> LookedUp {
  if products.size < 2 { fail Problem.too_few_products }

  // With more particles than parts, some part has several, as in "γγ, π⁺π⁻π⁰".
  may_be_list = 2 <= part_count < products.size
  LookedUp { parent, products, may_be_list }
}

// `names` has every copy of a counted name, and `word_ends` has where in it each word's names end.
data Products { names: List<Named>, word_ends: List<Size> }

fn Written.look_up_products(self, known: Table, half: Half) -> Products {
  names_in_all(known, @products.map(word => word_in(half, word)))
}

fn names_in_all(known: Table, words: [List<Glyph>]) -> Products {
  claim if succeeds { are_names_of(known, words, result.names) }
  claim every names: List<Named> {
    if are_names_of(known, words, names) { succeeds and result.names == names }
  }

  claim if fails { fails :unknown_name(_) | :ambiguous_name(_, _, _) }

  var names = List<Named>(), word_ends = List<Size>()
  spec var readings: List<List<Named>> = []
  for at, word in words {
    invariant are_sole_readings(known, words[..at], readings)
      and names == readings.flat_map(reading => copies_of(reading))

    reading = names_in(known, :product, word)
    spec readings = readings + [reading]
    names.append(written_out(reading))
    word_ends.push(names.size)
  }

  proof names_are_unique(known, words, readings)
  Products { names, word_ends }
}

// Charge never picks between two readings of a word, as that could hide a mistake in the entry.
fn names_in(known: Table, role: Role, word: [Glyph]) -> List<Named> {
  claim if succeeds { is_sole_reading(known, role, word, result) }
  claim if fails {
    every names: List<Named> { not is_sole_reading(known, role, word, names) }
  }

  match splitting.readings(known, role, word) {
    [] => fail Problem.unknown_name(word)
    [names] => names
    [first, second, ..] => fail Problem.ambiguous_name(
      word,
      choices_of(written_out(first)),
      choices_of(written_out(second)),
    )
  }
}

fn choices_of(names: [Named]) -> List<Choices> { names.map(name => name.choices) }
