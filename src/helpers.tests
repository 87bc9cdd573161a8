import ./notation
import ./scripts { Glyph }

pub fn word(text: Str) -> List<Glyph> {
  [:word(glyphs)] = notation.tokens(text) else panic("a test's word is one word")
  glyphs
}
