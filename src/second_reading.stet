// Reads an entry again, without taking its doubtful marks for signs.
part of entry

fn second_readings(known: Table, tokens: [Token]) -> List<Written> {
  words = words_of(tokens)
  parent = MarkedWord.of(known, :parent, words[0])
  products = marked_products(known, words[1..])
  copies_to_try([parent] + products).map(copies => Written {
    parent: parent.without_dash(),
    products: ambiguous_first(known, cut_all(products, copies)),
    part_count: count_parts(layout_of(tokens)),
  })
}

fn marked_products(known: Table, words: [notation.Word]) -> List<MarkedWord> {
  words.map(word => MarkedWord.of(known, :product, word))
}

fn cut_all(products: [MarkedWord], copies: Copies) -> List<List<Glyph>> {
  products.flat_map(word => word.cut_at_pluses(copies))
}

fn any_casts_doubt(known: Table, seconds: [Written], decays: [Decay]) -> Bool {
  seconds.any(second => second.casts_doubt(known, decays))
}

// Whether this second reading leaves the decays of the first in doubt.
fn Written.casts_doubt(self, known: Table, decays: [Decay]) -> Bool {
  claim if @has_meaning(known) { result == not @has_just(known, decays) }

  proof {
    meaning_is_unique(known, :upper, self)
    meaning_is_unique(known, :lower, self)
  }

  others = @settle(known) catch problem {
    return problem is :ambiguous_name(_, _, _) | :ambiguous_signs(_, _)
  }

  Set.of(others) != Set.of(decays)
}

fn is_chain_in_doubt(known: Table, tokens: [Token], chains: [Chain]) -> Bool {
  marked = words_with_roles(tokens).map(((role, word)) => MarkedWord.of(known, role, word))
  copies_to_try(marked).any(
    copies => casts_doubt_on_chains(known, second_chain_reading(tokens, marked, copies), chains)
  )
}

// `marked` has each word of the tokens, in turn.
fn second_chain_reading(tokens: [Token], marked: [MarkedWord], copies: Copies) -> List<Token> {
  var second = List<Token>(), words_read = 0
  for token in tokens {
    if token is not :word(_) {
      second.push(token)
      continue
    }

    word = marked[words_read]
    words_read += 1
    pieces: List<List<Glyph>> = if word.dash is none {
      word.cut_at_pluses(copies)
    } else {
      [word.without_dash()]
    }

    for glyphs in take pieces { second.push(:word(notation.Word { glyphs })) }
  }

  second
}

fn words_with_roles(tokens: [Token]) -> List<(Role, read notation.Word)> {
  var words = List<(Role, read notation.Word)>(), role = Role.parent
  for token in tokens {
    if token == :arrow { role = :product }
    if token == :later { role = :parent }
    if token is :word(word) { words.push((role, word)) }
  }

  words
}

// Whether a chain's second reading leaves the chains of the first in doubt.
fn casts_doubt_on_chains(known: Table, second: [Token], chains: [Chain]) -> Bool {
  halves = look_up_steps(known, second) catch _ { return has_ambiguous_word(known, second) }

  others = resolve_steps(halves) catch problem {
    if problem is not :later_decay_misfits { return problem is :ambiguous_signs(_, _) }

    // A name that has lost its sign may fit more than it did. That mustn't hide another chain.
    return halves.any(
      named => placings.other_chain(named.widened(), named.brackets, chains) is not none
    )
  }

  Set.of(others) != Set.of(chains)
}

fn has_ambiguous_word(known: Table, tokens: [Token]) -> Bool {
  words_with_roles(tokens)
    .any(((role, word)) => Half.all.any(half => is_ambiguous(known, role, half, word.glyphs)))
}

// A reading stops at its first problem, and an ambiguous name casts doubt where an unknown one
// doesn't. So the order in which the words were typed mustn't decide which is met first.
fn ambiguous_first(known: Table, words: [List<Glyph>]) -> List<List<Glyph>> {
  alphabetized(words).sorted_by(
    word => (
      not is_ambiguous(known, :product, :upper, word),
      not is_ambiguous(known, :product, :lower, word),
    )
  )
}

fn alphabetized(words: [List<Glyph>]) -> List<List<Glyph>> {
  words.sorted_by(word => sort_key(word))
}

fn sort_key(word: [Glyph]) -> List<(Char, Int)> {
  word.map(glyph => (glyph.char, Int(glyph.level)))
}

fn is_ambiguous(known: Table, role: Role, half: Half, word: [Glyph]) -> Bool {
  splitting.readings(known, role, word_in(half, word)).size > 1
}
