// Replaces the many ways to type a symbol with one character, so that "pi", "\pi" and "π" agree.
import unicode
import ./characters { bar, minus, with_usual_chars, without_ignored }
import ./spellings { Spelling }

// Asks for a bar on what follows. Normalized text never has this character of its own.
pub const bar_next = '‾'

// Stands for the "bar" of "bar{K}", which may be either name's. Normalized text lacks this too.
pub const stray_bar = '¯'

// Stands for a "-" before a suffix. It joins the two in K-star, but it's a sign in K^-star.
pub const hyphen = '\u{2010}'

// Looks past markup that stands for nothing. Also returns the text after that symbol.
fn first_symbol(text: Str) -> (Char, Str)? {
  var rest = text
  while rest.decode_char(0) is some((char, size)) {
    spelling = spellings.at_start(rest) else return (char, rest[size..])
    rest = rest[spelling.typed.size..]
    if spelling.symbol.decode_char(0) is some((first, _)) { return (first, rest) }
  }

  none
}

fn begins_with_letter(text: Str) -> Bool {
  first_symbol(text) is some((char, _)) and unicode.is_letter(char)
}

// Inside the braces, spaces, more braces and a bar may come before the letter.
fn begins_with_braced_letter(text: Str) -> Bool {
  some(('{', inside)) = first_symbol(text) else return false
  var rest = inside, depth = 1
  while depth > 0 and first_symbol(rest) is some((char, after)) {
    match char {
      '{' => depth += 1
      '}' => depth -= 1
      else => if not char.is_space() and char != bar_next { return unicode.is_letter(char) }
    }

    rest = after
  }

  false
}

// What a spelling stands for, given the text that follows it.
fn symbol_of(spelling: Spelling, after: Str) -> Text {
  if spelling.is_bar_suffix and begins_with_braced_letter(after) { return "{stray_bar}" }

  // The bar of "D bar\Sigma" isn't the D's, so the two stay apart.
  if spelling.is_bar_suffix and spelling.is_detached and begins_with_letter(after) {
    return " {bar}"
  }

  spelling.symbol
}

// Normalization would turn a full-width sign into an ASCII one. These stand-ins read the same, but
// don't pass for a Mark.
pub fn without_wide_signs(text: Str) -> Text {
  var kept = ""
  for char in text.chars {
    kept.push_char(match char {
      '＋' | '﹢' | '﬩' => '˖'
      '－' | '﹣' => '–'
      else => char
    })
  }

  kept
}

// An ASCII +, or the first - of "-->", that ends a symbol. `rest` is what the symbol has before it,
// such as the "-" of "-+".
pub data Mark { char: Char, rest: Text }

// `marks` is keyed by where in the text each one's symbol ends.
pub data Standard { text: Text = "", marks: Map<Size, Mark> = Map() }

// The text has to be normalized, and all at one level.
pub fn Standard.of(text: Str) -> Standard {
  kept = without_ignored(text)
  typed = kept.char_list()
  usual = with_usual_chars(kept)
  var standard = Standard {}, rest = usual[..], chars_read = 0
  while rest.decode_char(0) is some((char, size)) {
    var spelled = rest[..size]
    if spellings.at_start(rest) is some(spelling) {
      spelled = spelling.typed
      standard.text.add(symbol_of(spelling, rest[spelled.size..]))
    } else {
      standard.text.push_char(char)
    }

    rest = rest[spelled.size..]
    chars_read += spelled.char_count()
    if typed[chars_read - 1..] is ['+', ..] | ['-', '-', '>', ..] {
      standard.marks[standard.text.size] = Mark {
        char: typed[chars_read - 1],
        rest: spelled[..spelled.size - 1].replace("{minus}", "-"),
      }
    }
  }

  standard
}
