// Finds the doubtful marks of a word, and takes them out for a second reading.
part of entry

// Which copies of a counted name lose a doubtful +. "2π+K" may be "2π + K", and written out as
// "π+ π+K" it may be "π+ π + K".
type Copies = every_copy | last_copy

// An entry has a second reading for each of these, so it has none without a doubtful mark.
fn copies_to_try(words: [MarkedWord]) -> List<Copies> {
  if words.any(word => word.has_counted_mark()) { return [:every_copy, :last_copy] }
  if words.any(word => word.has_mark()) { [:every_copy] } else { [] }
}

// A word and its doubtful marks. Only a parent has a dash, and only a product has pluses.
data MarkedWord { glyphs: List<Glyph>, dash: PlainMark? = none, pluses: List<DoubtfulPlus> = [] }

// A plain + that ends one name, where the next has no sign.
data DoubtfulPlus { mark: PlainMark, ended: NameStart }

fn MarkedWord.of(known: Table, role: Role, word: notation.Word) -> MarkedWord {
  match role {
    // A plain - touches the arrow, so it's always doubtful.
    :parent => MarkedWord {
      glyphs: word.glyphs,
      dash: word.marks.first_where(mark => mark.char == '-'),
    }
    :product => MarkedWord { glyphs: word.glyphs, pluses: doubtful_pluses(known, word) }
  }
}

fn MarkedWord.has_mark(self) -> Bool { @dash is not none or not @pluses.is_empty() }

fn MarkedWord.has_counted_mark(self) -> Bool { @pluses.any(plus => plus.ended.count > 1) }

// Reads the dash as part of the arrow.
fn MarkedWord.without_dash(self) -> List<Glyph> {
  dash = @dash else return @glyphs
  @glyphs[..dash.at] + dash.rest
}

// Reads each plus as a separator.
fn MarkedWord.cut_at_pluses(self, copies: Copies) -> List<List<Glyph>> {
  var pieces = List<List<Glyph>>(), start = 0
  for DoubtfulPlus { mark, ended } in @pluses {
    if copies == :last_copy and ended.count > 1 {
      if start < ended.start { pieces.push(@glyphs[start..ended.start]) }
      start = ended.start + 1
      pieces.grow_by(ended.count - 1, copy @glyphs[start..mark.at + 1])
    }

    pieces.push(@glyphs[start..mark.at] + mark.rest)
    start = mark.at + 1
  }

  pieces + [@glyphs[start..]]
}

fn doubtful_pluses(known: Table, word: notation.Word) -> List<DoubtfulPlus> {
  inner = word.marks.filter(mark => mark.char == '+' and mark.at + 1 < word.glyphs.size)
  if inner.is_empty() { return [] }

  var starts = unsigned_starts(known, word_in(:upper, word.glyphs))
  if is_double_signed(word.glyphs) {
    for at, before in unsigned_starts(known, word_in(:lower, word.glyphs)) { starts[at] = before }
  }

  inner.filter_map(mark => starts.get(mark.at + 1).map(ended => DoubtfulPlus { mark, ended }))
}

// Where a name begins in its word, with any count.
data NameStart { start: Size, count: splitting.Count }

// Where each name that's typed with no sign begins, if it follows another, and that other name.
fn unsigned_starts(known: Table, word: [Glyph]) -> Map<Size, NameStart> {
  var starts = Map<Size, NameStart>()
  for names in splitting.readings(known, :product, word) {
    var start = 0
    for at in 1..names.size {
      before = NameStart { start, count: names[at - 1].count }
      start += names[at - 1].size
      bare = splitting.without_count(word[start..start + names[at].size], names[at].count)
      if known.is_unsigned(bare) { starts[start] = before }
    }
  }

  starts
}
