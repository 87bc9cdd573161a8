// Divides the tokens of one step into its parent's word and its products' words.
part of entry

// The words on each side of the arrow. Commas divide the products into `part_count` parts, each of
// which has a word.
data Written { parent: List<Glyph>, products: List<List<Glyph>>, part_count: Int }

fn Written.of(tokens: [Token]) -> Written {
  claim if succeeds {
    [result.parent] + result.products == words_in(tokens).map(word => word.glyphs)
  }

  part_count = count_parts(layout_of(tokens))
  var words = words_of(tokens).map(word => word.glyphs)
  parent = words.remove(0)
  Written { parent, products: words, part_count }
}

fn words_of(tokens: [Token]) -> List<notation.Word> {
  claim result == words_in(tokens)

  tokens.filter_map(token => if token is :word(word) { copy word } else { none })
}

fn layout_of(tokens: [Token]) -> List<TokenKind> { tokens.map(token => token.kind()) }

// Fails unless there's one arrow, with one word before it. It isn't given the words themselves, so
// their order can't matter to it.
fn count_parts(layout: [TokenKind]) -> Int {
  claim if succeeds {
    layout.split_where(kind => kind == :arrow) is [left, _] and left.count_of(:word) == 1
  }

  sides = layout.split_where(kind => kind == :arrow)
  if sides.size > 2 { fail Problem.several_arrows }
  [left, right] = sides else fail Problem.no_arrow
  if left.filter(kind => kind != :comma) is not [:word] { fail Problem.not_one_parent }

  // A + that isn't between two names may be a charge that came adrift.
  if right.has(:plus)
      and right.split_where(kind => kind == :plus).any(part => not part.has(:word)) {
    fail Problem.stray_plus
  }

  right.split_where(kind => kind == :comma).count(part => part.has(:word))
}
