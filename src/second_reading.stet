// Reads a settled entry again, without taking its doubtful marks for signs. A second reading casts
// doubt if it gives other groups, or is ambiguous.
//
// One decay and a chain share `copies_to_try` and `problem_casts_doubt`. Each is settled again as
// it was the first time, so it has its own order of problems. Beyond that, they differ only in
// which words are searched for an ambiguous name, and in that a chain's later decays may move.
part of entry

// Whether a second reading that has this problem leaves the first in doubt.
fn problem_casts_doubt(problem: Problem, has_ambiguous_name: fn() -> Bool) -> Bool {
  match problem {
    :ambiguous_signs(_, _) => true
    :unbalanced(_, _) | :steps_disagree => false

    // An ambiguous name casts doubt, and an unknown one doesn't. A reading stops at the first that
    // it meets, so it takes a search to keep the order of the words from deciding.
    else => has_ambiguous_name()
  }
}

fn is_ambiguous(known: Table, role: Role, half: Half, word: [Glyph]) -> Bool {
  splitting.readings(known, role, word_in(half, word)).size > 1
}

// The second readings of an entry with one arrow.
fn second_readings(known: Table, tokens: [Token]) -> List<Written> {
  words = words_of(tokens)
  marked = [MarkedWord.of(known, :parent, words[0])] + marked_products(known, words[1..])
  copies_to_try(marked).map(copies => Written {
    parent: marked[0].without_dash(),
    products: cut_all(marked[1..], copies),
    part_count: count_parts(layout_of(tokens)),
  })
}

fn marked_products(known: Table, words: [notation.Word]) -> List<MarkedWord> {
  words.map(word => MarkedWord.of(known, :product, word))
}

fn cut_all(products: [MarkedWord], copies: Copies) -> List<List<Glyph>> {
  products.flat_map(word => word.cut_at_pluses(copies))
}

fn any_casts_doubt(known: Table, seconds: [Written], decays: [Decay]) -> Bool {
  seconds.any(second => second.casts_doubt(known, decays))
}

// Whether this second reading leaves the decays of the first in doubt.
fn Written.casts_doubt(self, known: Table, decays: [Decay]) -> Bool {
  claim if @has_meaning(known) { result == not @has_just(known, decays) }

  proof {
    meaning_is_unique(known, :upper, self)
    meaning_is_unique(known, :lower, self)
  }

  others = @settle(known) catch problem {
    return problem_casts_doubt(problem, () => @has_ambiguous_name(known))
  }

  Set.of(others) != Set.of(decays)
}

// Searches just the first half that can't be looked up, and its products only if its parent is one
// name. NOTES.md asks whether this should search as much as a chain's does.
fn Written.has_ambiguous_name(self, known: Table) -> Bool {
  half: Half = if @can_look_up(known, :upper) { :lower } else { :upper }
  match splitting.readings(known, :parent, word_in(half, @parent)) {
    [[_]] => @products.any(word => is_ambiguous(known, :product, half, word))
    else => is_ambiguous(known, :parent, half, @parent)
  }
}

fn Written.can_look_up(self, known: Table, half: Half) -> Bool {
  _ = @look_up(known, half) catch _ { return false }
  true
}

fn is_chain_in_doubt(known: Table, tokens: [Token], chains: [Chain]) -> Bool {
  marked = words_with_roles(tokens).map(((role, word)) => MarkedWord.of(known, role, word))
  copies_to_try(marked).any(
    copies => casts_doubt_on_chains(known, second_chain_reading(tokens, marked, copies), chains)
  )
}

// `marked` has each word of the tokens, in turn.
fn second_chain_reading(tokens: [Token], marked: [MarkedWord], copies: Copies) -> List<Token> {
  var second = List<Token>(), words_read = 0
  for token in tokens {
    if token is not :word(_) {
      second.push(token)
      continue
    }

    word = marked[words_read]
    words_read += 1
    pieces: List<List<Glyph>> = if word.dash is none {
      word.cut_at_pluses(copies)
    } else {
      [word.without_dash()]
    }

    for glyphs in take pieces { second.push(:word(notation.Word { glyphs })) }
  }

  second
}

fn words_with_roles(tokens: [Token]) -> List<(Role, read notation.Word)> {
  var words = List<(Role, read notation.Word)>(), role = Role.parent
  for token in tokens {
    if token == :arrow { role = :product }
    if token == :later { role = :parent }
    if token is :word(word) { words.push((role, word)) }
  }

  words
}

// Whether a chain's second reading leaves the chains of the first in doubt.
fn casts_doubt_on_chains(known: Table, second: [Token], chains: [Chain]) -> Bool {
  gives_other_chains(known, second, chains) catch problem {
    problem_casts_doubt(problem, () => chain_has_ambiguous_name(known, second))
  }
}

fn gives_other_chains(known: Table, second: [Token], chains: [Chain]) -> Bool {
  halves = look_up_steps(known, second)
  others = resolve_steps(halves) catch :later_decay_misfits {
    // A name that has lost its sign may fit more than it did. That mustn't hide another chain.
    return halves.any(
      named => placings.other_chain(named.widened(), named.brackets, chains) is not none
    )
  }

  Set.of(others) != Set.of(chains)
}

// Searches every word, in both halves.
fn chain_has_ambiguous_name(known: Table, tokens: [Token]) -> Bool {
  words_with_roles(tokens)
    .any(((role, word)) => Half.all.any(half => is_ambiguous(known, role, half, word.glyphs)))
}
