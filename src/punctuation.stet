// Finds the punctuation that divides a line with several arrows into steps.
part of notation

data Bracket { closer: Char, is_step: Bool }

// Returns a token for each such mark, by position, and leaves spaces where the marks were.
fn take_punctuation(edit glyphs: List<Glyph>) -> Map<Size, Token> {
  var found = Map<Size, Token>(), open = List<Bracket>()
  if glyphs.count(glyph => glyph == on_baseline(characters.arrow)) < 2 { return found }

  // The last comma or semicolon that's outside any brackets, among a decay's products.
  var separator: Size? = none, is_among_products = false
  for at in 0..glyphs.size {
    Glyph { char, level: :baseline } = glyphs[at] else continue
    if char is '(' | '[' {
      is_step = take_step_start(edit glyphs, at)
      if is_step { found[at] = :open }
      open.push(Bracket { closer: if char == '(' { ')' } else { ']' }, is_step })
    } else if char == open.last()?.closer {
      some(Bracket { is_step: true, .. }) = open.pop() else continue
      found[at] = :close
      take_command(edit glyphs[..at], `\right`)
      next = skip_spaces(glyphs, at + 1)
      if glyphs.get(next) == on_baseline('+') { found[next] = :plus }
    } else if char is ',' | ';' and open.is_empty() and is_among_products {
      separator = at
    } else if char == characters.arrow and open.is_empty() {
      if separator.take() is some(start) { found[start] = :later }
      is_among_products = true
    }
  }

  for at, _ in found { glyphs[at] = on_baseline(' ') }
  found
}

// Whether an arrow follows the bracket at `at`. If so, this blanks any \left, and the first - of
// "-->".
fn take_step_start(edit glyphs: [Glyph], at: Size) -> Bool {
  next = skip_spaces(glyphs, at + 1)
  arrow_at = if glyphs.get(next) == on_baseline('-') { next + 1 } else { next }
  if glyphs.get(arrow_at) != on_baseline(characters.arrow) { return false }
  glyphs[next..arrow_at].fill(on_baseline(' '))
  take_command(edit glyphs[..at], `\left`)
  true
}

// Blanks a command if the glyphs end with it, but for spaces.
fn take_command(edit glyphs: [Glyph], command: Str) {
  last = glyphs.find_last_where(glyph => not glyph.char.is_space()) else return
  typed = command.chars.map(char => on_baseline(char))
  if glyphs[..last + 1].ends_with(typed) { glyphs[last + 1 - typed.size..].fill(on_baseline(' ')) }
}

fn skip_spaces(glyphs: [Glyph], from: Size) -> Size {
  skipped = glyphs[from..].find_where(glyph => not glyph.char.is_space()) else return glyphs.size
  from + skipped
}
