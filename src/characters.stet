// Which characters stand for one another, and which count for nothing.

pub const arrow = '→'

// A combining macron, which marks the letter before it as an antiparticle's.
pub const bar = '\u{304}'

// Unlike "-", this is never a hyphen.
pub const minus = '\u{2212}'

// Characters that people use for one another, and that Unicode's normalization keeps apart.
pub table usual_char(char: Char) -> Char {
  '‐' or '‒' or '–'        => '-'
  '˗'                      => minus
  '˖'                      => '+'
  '∗' or '⋆'               => '*'
  '′' or '’' or 'ʹ' or 'ʼ' => '\''
  '∆'                      => 'Δ'
  '\u{2044}' or '\u{2215}' => '/'
  '⟶' or '⇒' or '➔'        => arrow
  '\u{305}'                => bar
  else                     => char
}

pub fn with_usual_chars(text: Str) -> Text {
  var usual = ""
  for char in text.chars { usual.push_char(usual_char(char)) }
  usual
}

// The soft hyphen, the zero-width space, the word joiner and the byte-order mark.
pub fn is_invisible(char: Char) -> Bool { char is '\u{ad}' | '\u{200b}' | '\u{2060}' | '\u{feff}' }

// Drops what counts for nothing: invisible characters and, as in TeX, the spaces after a font.
pub fn without_ignored(text: Str) -> Text {
  var kept = ""
  for char in text.chars {
    is_space_after_font = char.is_space() and (kept.ends_with(`\rm`) or kept.ends_with(`\mathrm`))
    if not is_invisible(char) and not is_space_after_font { kept.push_char(char) }
  }

  kept
}
