// Finds each + or - that's typed so plainly that it might not be a sign. marked_words.stet decides
// which of them are doubtful.
part of notation

// An ASCII +, or the first - of "-->", that no ^, _ or braces put in a script. It's read as the
// glyph at `at`, or as the end of it. `rest` is that glyph without the mark, such as the - of "-+".
pub data PlainMark { char: Char, at: Size, rest: List<Glyph> }

// A PlainMark that isn't yet in a word.
data Mark { char: Char, rest: List<Char> }

// Normalization would turn a full-width sign into an ASCII one. These stand-ins read the same, but
// don't pass for a Mark.
fn without_wide_signs(text: Str) -> Text {
  var kept = ""
  for char in text.chars {
    kept.push_char(match char {
      '＋' | '﹢' | '﬩' => '˖'
      '－' | '﹣' => '–'
      else => char
    })
  }

  kept
}

// Keeps any plain mark that ends the symbol which is about to be added.
fn Markup.note_plain_mark(edit self, text: [Char], found: symbols.Found, typed_at: Level) {
  last = found.end - 1
  if found.symbol is not :char('+' | '-' | '±' | '∓') { return }
  if text[last..] is not ['+', ..] | ['-', '-', '>', ..] { return }

  mark = Mark { char: text[last], rest: text[found.start..last].map(char => ascii_sign(char)) }
  if @is_plain(mark, typed_at) { @plain_marks[@glyphs.size] = mark }
}

fn ascii_sign(typed: Char) -> Char {
  usual = characters.usual_char(typed)
  if usual == characters.minus { '-' } else { usual }
}

// A ^ covers all of the "-+" in "e^-+", but only the - is directly after it.
fn Markup.is_plain(self, mark: Mark, typed_at: Level) -> Bool {
  typed_at == :baseline
    and (@open_groups.last()?.level else :baseline) == :baseline
    and (@next_level is none or not mark.rest.is_empty())
}
