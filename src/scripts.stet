// Asks Python's unicodedata which characters are superscripts and subscripts. scripts.py answers
// the port.

pub type Level = baseline | raised | lowered

// A stretch of text at one level. The text is in NFKD, so it no longer shows that level itself.
pub data Run { level: Level, text: Text }

pub port Scripts {
  // Takes each character's level from its decomposition tag, and only then normalizes it.
  split(text: Str) readonly -> List<Run>
}

// A normalized character, and the level at which it was written.
pub data Glyph { char: Char, level: Level }

pub spec fn characters(glyphs: [Glyph]) -> [u8] { glyphs.flat_map(glyph => "{glyph.char}".bytes) }

// What ordinary normalization would leave.
pub fn flattened(glyphs: [Glyph]) -> Text {
  claim result == characters(glyphs)

  var text = ""
  for glyph in glyphs { text.push_char(glyph.char) }
  text
}

// Shows the levels as TeX does, as in K_S^{*0}.
pub fn marked_up(glyphs: [Glyph]) -> Text {
  var text = ""
  for run in glyphs.chunks_by(glyph => glyph.level) {
    chars = flattened(run)
    script = if run.size == 1 { chars } else { "\{{chars}}" }
    match run[0].level {
      :baseline => text.add(chars)
      :raised => text.add("^{script}")
      :lowered => text.add("_{script}")
    }
  }

  text
}
