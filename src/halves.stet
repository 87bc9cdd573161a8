// An entry with a ± or a ∓ has two halves, each with ordinary signs.
part of entry

// By convention, all the upper signs of an entry go together, and so do all the lower.
type Half = upper | lower

table sign_in(half: Half, char: Char) -> Char {
  :upper | '±' => '+'
  :upper | '∓' => '-'
  :lower | '±' => '-'
  :lower | '∓' => '+'
  _      | _   => char
}

fn Written.has_double_sign(self) -> Bool {
  claim result
    or (as_in(:upper, @parent) == as_in(:lower, @parent)
      and @products.map(word => as_in(:upper, word)) == @products.map(word => as_in(:lower, word)))

  is_double_signed(@parent) or @products.any(word => is_double_signed(word))
}

fn is_double_signed(word: [Glyph]) -> Bool {
  claim result or as_in(:upper, word) == as_in(:lower, word)

  word.any(glyph => sign_in(:upper, glyph.char) != glyph.char)
}

fn word_in(half: Half, word: [Glyph]) -> List<Glyph> {
  claim result == as_in(half, word)

  word.map(glyph => Glyph { ..glyph, char: sign_in(half, glyph.char) })
}
