// Reads an entry again, without taking its doubtful marks for signs.
part of entry

// Which copies of a counted name lose a doubtful +. "2π+K" may be "2π + K", and written out as
// "π+ π+K" it may be "π+ π + K".
type Copies = every_copy | last_copy

// Returns nothing if the entry has no doubtful mark, and two readings if one ends a counted name.
fn second_readings(known: Table, tokens: [Token]) -> List<Written> {
  words = words_of(tokens)
  parent = without_long_dash(words[0])
  products = cut_all(known, words[1..], :every_copy)
  if parent == words[0].glyphs and products.size == words.size - 1 { return [] }

  part_count = count_parts(layout_of(tokens))
  second = Written { parent, products: ambiguous_first(known, products), part_count }
  if not words.any(word => may_have_counted_mark(word)) { return [second] }
  others = cut_all(known, words[1..], :last_copy)
  if others.size == products.size { return [second] }
  [second, Written { ..second, products: ambiguous_first(known, others) }]
}

// A quick test, which saves other entries from being cut twice.
fn may_have_counted_mark(word: notation.Word) -> Bool {
  not word.marks.is_empty() and splitting.may_have_count(word.glyphs)
}

fn cut_all(known: Table, words: [notation.Word], copies: Copies) -> List<List<Glyph>> {
  words.flat_map(word => cut_at_doubtful_pluses(known, word, copies))
}

fn any_casts_doubt(known: Table, seconds: [Written], decays: [Decay]) -> Bool {
  seconds.any(second => second.casts_doubt(known, decays))
}

// Whether this second reading leaves the decays of the first in doubt.
fn Written.casts_doubt(self, known: Table, decays: [Decay]) -> Bool {
  claim if @has_meaning(known) { result == not @has_just(known, decays) }

  proof {
    meaning_is_unique(known, :upper, self)
    meaning_is_unique(known, :lower, self)
  }

  others = @settle(known) catch problem {
    return problem is :ambiguous_name(_, _, _) | :ambiguous_signs(_, _)
  }

  Set.of(others) != Set.of(decays)
}

fn is_chain_in_doubt(known: Table, tokens: [Token], chains: [Chain]) -> Bool {
  second = without_doubtful_marks(known, tokens, :every_copy)
  if second == tokens { return false }
  if casts_doubt_on_chains(known, second, chains) { return true }
  if not tokens.any(token => token is :word(word) and may_have_counted_mark(word)) { return false }
  other = without_doubtful_marks(known, tokens, :last_copy)
  other != second and casts_doubt_on_chains(known, other, chains)
}

// The role of any word at each position in a chain.
fn roles_in(tokens: [Token]) -> List<Role> {
  var roles = List<Role>(), role = Role.parent
  for token in tokens {
    if token == :arrow { role = :product }
    if token == :later { role = :parent }
    roles.push(role)
  }

  roles
}

// A chain's second reading.
fn without_doubtful_marks(known: Table, tokens: [Token], copies: Copies) -> List<Token> {
  roles = roles_in(tokens)
  var second = List<Token>()
  for at, token in tokens {
    :word(word) = token else {
      second.push(token)
      continue
    }

    pieces: List<List<Glyph>> = if roles[at] == :parent {
      [without_long_dash(word)]
    } else {
      cut_at_doubtful_pluses(known, word, copies)
    }

    if pieces == [word.glyphs] {
      second.push(token)
    } else {
      second.append(pieces.map(glyphs => Token.word(notation.Word { glyphs })))
    }
  }

  second
}

// Whether a chain's second reading leaves the chains of the first in doubt.
fn casts_doubt_on_chains(known: Table, second: [Token], chains: [Chain]) -> Bool {
  halves = look_up_steps(known, second) catch _ { return has_ambiguous_word(known, second) }

  others = resolve_steps(halves) catch problem {
    if problem is not :later_decay_misfits { return problem is :ambiguous_signs(_, _) }

    // A name that has lost its sign may fit more than it did. That mustn't hide another chain.
    return halves.any(
      named => placings.other_chain(named.widened(), named.brackets, chains) is not none
    )
  }

  Set.of(others) != Set.of(chains)
}

fn has_ambiguous_word(known: Table, tokens: [Token]) -> Bool {
  for at, role in roles_in(tokens) {
    :word(word) = tokens[at] else continue
    if Half.all.any(half => is_ambiguous(known, role, half, word.glyphs)) { return true }
  }

  false
}

// A plain - touches the arrow, so it's always doubtful.
fn without_long_dash(parent: notation.Word) -> List<Glyph> {
  dash = parent.marks.first_where(mark => mark.char == '-') else return parent.glyphs
  parent.glyphs[..dash.at] + dash.rest
}

// A plain + is doubtful if it ends one name, and the next has no sign.
fn cut_at_doubtful_pluses(known: Table, word: notation.Word, copies: Copies) -> List<List<Glyph>> {
  inner = word.marks.filter(mark => mark.char == '+' and mark.at + 1 < word.glyphs.size)
  if inner.is_empty() { return [word.glyphs] }

  var starts = unsigned_starts(known, word_in(:upper, word.glyphs))
  if is_double_signed(word.glyphs) {
    for at, before in unsigned_starts(known, word_in(:lower, word.glyphs)) { starts[at] = before }
  }

  var pieces = List<List<Glyph>>(), start = 0
  for mark in inner {
    ended = starts.get(mark.at + 1) else continue
    if copies == :last_copy and ended.count > 1 {
      if start < ended.start { pieces.push(word.glyphs[start..ended.start]) }
      start = ended.start + 1
      pieces.grow_by(ended.count - 1, copy word.glyphs[start..mark.at + 1])
    }

    pieces.push(word.glyphs[start..mark.at] + mark.rest)
    start = mark.at + 1
  }

  pieces + [word.glyphs[start..]]
}

// Where a name begins in its word, with any count.
data NameStart { start: Size, count: splitting.Count }

// Where each name that's typed with no sign begins, if it follows another, and that other name.
fn unsigned_starts(known: Table, word: [Glyph]) -> Map<Size, NameStart> {
  var starts = Map<Size, NameStart>()
  for names in splitting.readings(known, :product, word) {
    var start = 0
    for at in 1..names.size {
      before = NameStart { start, count: names[at - 1].count }
      start += names[at - 1].size
      bare = splitting.without_count(word[start..start + names[at].size], names[at].count)
      if known.is_unsigned(bare) { starts[start] = before }
    }
  }

  starts
}

// A reading stops at its first problem, and an ambiguous name casts doubt where an unknown one
// doesn't. So the order in which the words were typed mustn't decide which is met first.
fn ambiguous_first(known: Table, words: [List<Glyph>]) -> List<List<Glyph>> {
  alphabetized(words).sorted_by(
    word => (
      not is_ambiguous(known, :product, :upper, word),
      not is_ambiguous(known, :product, :lower, word),
    )
  )
}

fn alphabetized(words: [List<Glyph>]) -> List<List<Glyph>> {
  words.sorted_by(word => sort_key(word))
}

fn sort_key(word: [Glyph]) -> List<(Char, Int)> {
  word.map(glyph => (glyph.char, Int(glyph.level)))
}

fn is_ambiguous(known: Table, role: Role, half: Half, word: [Glyph]) -> Bool {
  splitting.readings(known, role, word_in(half, word)).size > 1
}
