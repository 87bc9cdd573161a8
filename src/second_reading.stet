// Reads an entry again, without taking its doubtful marks for signs.
part of entry

// Returns none if the entry has no doubtful mark.
fn second_reading(known: Table, tokens: [Token]) -> Written? {
  words = words_of(tokens)
  parent = without_long_dash(words[0])
  products = cut_all(known, words[1..])
  if parent == words[0].glyphs and products.size == words.size - 1 { return none }

  part_count = count_parts(layout_of(tokens))
  Written { parent, products: ambiguous_first(known, products), part_count }
}

fn cut_all(known: Table, words: [notation.Word]) -> List<List<Glyph>> {
  words.flat_map(word => cut_at_doubtful_pluses(known, word))
}

// Whether this second reading leaves the decays of the first in doubt.
fn Written.casts_doubt(self, known: Table, decays: [Decay]) -> Bool {
  claim if @has_meaning(known) { result == not @has_just(known, decays) }

  proof {
    meaning_is_unique(known, :upper, self)
    meaning_is_unique(known, :lower, self)
  }

  others = @settle(known) catch problem {
    return problem is :ambiguous_name(_, _, _) | :ambiguous_signs(_, _)
  }

  Set.of(others) != Set.of(decays)
}

// A chain's second reading. The first has settled it, so a parent is one name, with no + to cut at.
fn without_doubtful_marks(known: Table, tokens: [Token]) -> List<Token> {
  tokens.flat_map(token => {
    :word(word) = token else return [token]
    pieces: List<List<Glyph>> = if word.marks.any(mark => mark.char == '-') {
      [without_long_dash(word)]
    } else {
      cut_at_doubtful_pluses(known, word)
    }

    if pieces == [word.glyphs] { return [token] }
    pieces.map(glyphs => Token.word(notation.Word { glyphs }))
  })
}

// Whether a chain's second reading leaves the chains of the first in doubt.
fn casts_doubt_on_chains(
  known: Table,
  second: [Token],
  first: [NamedSteps],
  chains: [Chain],
) -> Bool {
  halves = look_up_steps(known, second) catch _ {
    return words_of(second)
      .any(word => Half.all.any(half => is_ambiguous(known, half, word.glyphs)))
  }

  others = resolve_steps(halves) catch problem {
    if problem is not :later_decay_misfits { return problem is :ambiguous_signs(_, _) }

    // A name that has lost its sign may fit more than it did. That mustn't hide another chain.
    possible =
      first.flat_map(linked => halves.flat_map(named => named.possible_chains(linked.links())))
    return possible.any(other => not chains.has(other))
  }

  Set.of(others) != Set.of(chains)
}

// A plain - touches the arrow, so it's always doubtful.
fn without_long_dash(parent: notation.Word) -> List<Glyph> {
  dash = parent.marks.first_where(mark => mark.char == '-') else return parent.glyphs
  parent.glyphs[..dash.at] + dash.rest
}

// A plain + is doubtful if it ends one name, and the next has no sign.
fn cut_at_doubtful_pluses(known: Table, word: notation.Word) -> List<List<Glyph>> {
  inner = word.marks.filter(mark => mark.char == '+' and mark.at + 1 < word.glyphs.size)
  if inner.is_empty() { return [word.glyphs] }

  var starts = unsigned_starts(known, word_in(:upper, word.glyphs))
  if is_double_signed(word.glyphs) {
    starts.add_all(unsigned_starts(known, word_in(:lower, word.glyphs)))
  }

  var pieces = List<List<Glyph>>(), start = 0
  for mark in inner {
    if not starts.has(mark.at + 1) { continue }
    pieces.push(word.glyphs[start..mark.at] + mark.rest)
    start = mark.at + 1
  }

  pieces + [word.glyphs[start..]]
}

// Where each name that's typed with no sign begins.
fn unsigned_starts(known: Table, word: [Glyph]) -> Set<Size> {
  var starts = Set<Size>()
  for names in splitting.readings(known, :product, word) {
    var start = 0
    for name in names {
      if known.is_unsigned(word[start..start + name.size]) { starts.add(start) }
      start += name.size
    }
  }

  starts
}

// A reading stops at its first problem, and an ambiguous name casts doubt where an unknown one
// doesn't. So the order in which the words were typed mustn't decide which is met first.
fn ambiguous_first(known: Table, words: [List<Glyph>]) -> List<List<Glyph>> {
  alphabetized(words).sorted_by(
    word => (not is_ambiguous(known, :upper, word), not is_ambiguous(known, :lower, word))
  )
}

fn alphabetized(words: [List<Glyph>]) -> List<List<Glyph>> {
  words.sorted_by(word => sort_key(word))
}

fn sort_key(word: [Glyph]) -> List<(Char, Int)> {
  word.map(glyph => (glyph.char, Int(glyph.level)))
}

fn is_ambiguous(known: Table, half: Half, word: [Glyph]) -> Bool {
  splitting.readings(known, :product, word_in(half, word)).size > 1
}
