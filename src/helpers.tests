import ./notation
import ./particles { Table }
import ./scripts { Glyph }
import ./table_file

pub fn word(text: Str) -> List<Glyph> {
  [:word(only)] = notation.tokens(text) else panic("a test's word is one word")
  only.glyphs
}

pub const sample_table: [u8] = embed "../examples/particles.csv"

pub fn sample() -> Table {
  table_file.read(sample_table.utf8() else panic("the sample is UTF-8"))
}
