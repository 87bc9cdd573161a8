// Replaces the many ways to type a symbol with one character, so that "pi", "\pi" and "π" agree.
import unicode
import ./characters { arrow, bar, minus, with_usual_chars, without_ignored }

// Asks for a bar on what follows. Normalized text never has this character of its own.
pub const bar_next = '‾'

// Stands for the "bar" of "bar{K}", which may be either name's. Normalized text lacks this too.
pub const stray_bar = '¯'

// Stands for a "-" before a suffix. It joins the two in K-star, but it's a sign in K^-star.
pub const hyphen = '\u{2010}'

const greek_names = "alpha beta gamma delta epsilon zeta eta theta iota kappa lambda mu nu xi "
  + "omicron pi rho sigma tau upsilon phi chi psi omega"

const greek_lower = "αβγδεζηθικλμνξοπρστυφχψω"
const greek_upper = "ΑΒΓΔΕΖΗΘΙΚΛΜΝΞΟΠΡΣΤΥΦΧΨΩ"

// These may follow a name directly, or after a space or a hyphen.
const suffixes: List<(Text, Text)> = [
  ("plus", "+"),
  ("minus", "-"),
  ("zero", "0"),
  ("star", "*"),
  ("prime", "'"),
  ("bar", "{bar}"),
]

const other_spellings: List<(Text, Text)> = [
  ("+-", "±"),
  ("+/-", "±"),
  (`\pm`, "±"),
  ("-+", "∓"),
  ("-/+", "∓"),
  (`\mp`, "∓"),
  ("->", "{arrow}"),
  ("=>", "{arrow}"),
  (`\to`, "{arrow}"),
  (`\rightarrow`, "{arrow}"),
  // In "K+->" and "K-->", the first character is the charge.
  ("+->", "+{arrow}"),
  (" -->", "{arrow}"),
  ("anti", "{bar_next}"),
  ("anti-", "{bar_next}"),
  (`\bar`, "{bar_next}"),
  (`\overline`, "{bar_next}"),
  ("°", "^0"),
  (`\ast`, "*"),
  (`\prime`, "'"),
  (`\varphi`, "φ"),
  (`\ell`, "l"),
  ("$", ""),
  (`\mathrm`, ""),
  (`\rm`, ""),
  (`\!`, ""),
  (`\,`, " "),
]

data Spelling { typed: Text, symbol: Text, must_end_word: Bool = false }

fn all_spellings() -> List<Spelling> {
  var spellings = other_spellings.map(((typed, symbol)) => Spelling { typed, symbol })
  spellings.push(Spelling { typed: "{minus}", symbol: "-" })
  for (typed, symbol) in other_spellings {
    if typed.has('-') {
      spellings.push(Spelling { typed: typed.replace("-", "{minus}"), symbol })
    }
  }

  for (word, symbol) in suffixes {
    spellings.push(Spelling { typed: word, symbol })
    spellings.push(Spelling { typed: " {word}", symbol, must_end_word: true })
    spellings.push(Spelling { typed: "-{word}", symbol: "{hyphen}{symbol}" })
  }

  greek = greek_spellings()
  spellings + greek + overlaps(greek)
}

fn greek_spellings() -> List<Spelling> {
  var spellings = List<Spelling>()
  lower = greek_lower.char_list()
  upper = greek_upper.char_list()
  for index, name in greek_names.words().list() {
    capitalized = "{name[..1].upper_ascii()}{name[1..]}"
    for prefix in ["", `\`] {
      spellings.push(Spelling { typed: "{prefix}{name}", symbol: "{lower[index]}" })

      // These are B η and Z η. The Greek capitals look just like B and Z, so they name no
      // particles.
      if prefix.is_empty() and name is "beta" | "zeta" { continue }
      spellings.push(Spelling { typed: "{prefix}{capitalized}", symbol: "{upper[index]}" })
    }
  }

  spellings
}

// "etau" begins with one Greek name and ends with another. It's e τ and not η u, unless that u
// begins a name too, as in "etaupsilon".
fn overlaps(greek: [Spelling]) -> List<Spelling> {
  var found = List<Spelling>()
  for first in greek {
    (letter, rest) = (first.typed[..1], first.typed[1..])
    for second in greek {
      if second.typed == rest or not second.typed.starts_with(rest) { continue }
      typed = letter + second.typed
      found.push(Spelling { typed, symbol: letter + second.symbol })
      for next in greek {
        pair = Spelling { typed: first.typed + next.typed, symbol: first.symbol + next.symbol }
        if pair.typed.starts_with(typed) { found.push(pair) }
      }
    }
  }

  found
}

// Keyed by first byte, with the longest spellings first.
const spellings_by_byte: Map<u8, List<Spelling>> = all_spellings()
  .sorted_by(spelling => -spelling.typed.size)
  .group_by(spelling => spelling.typed[0])

fn Spelling.begins(self, text: Str) -> Bool {
  rest = text.strip_prefix(@typed) else return false
  not (@must_end_word and rest.get(0) is some(next) and next.is_letter())
}

fn spelling_at_start(text: Str) -> read Spelling? {
  spellings = try spellings_by_byte.get(text[0])
  spellings.first_where(spelling => spelling.begins(text))
}

// Looks past markup that stands for nothing. Also returns the text after that symbol.
fn first_symbol(text: Str) -> (Char, Str)? {
  var rest = text
  while rest.decode_char(0) is some((char, size)) {
    spelling = spelling_at_start(rest) else return (char, rest[size..])
    rest = rest[spelling.typed.size..]
    if spelling.symbol.decode_char(0) is some((first, _)) { return (first, rest) }
  }

  none
}

fn begins_with_letter(text: Str) -> Bool {
  first_symbol(text) is some((char, _)) and unicode.is_letter(char)
}

// Inside the braces, spaces, more braces and a bar may come before the letter.
fn begins_with_braced_letter(text: Str) -> Bool {
  some(('{', inside)) = first_symbol(text) else return false
  var rest = inside, depth = 1
  while depth > 0 and first_symbol(rest) is some((char, after)) {
    match char {
      '{' => depth += 1
      '}' => depth -= 1
      else => if not char.is_space() and char != bar_next { return unicode.is_letter(char) }
    }

    rest = after
  }

  false
}

// What a spelling stands for, given the text that follows it.
fn Spelling.symbol_before(self, after: Str) -> Text {
  if @typed is "bar" | " bar" | "-bar" and begins_with_braced_letter(after) { return "{stray_bar}" }

  // The bar of "D bar\Sigma" isn't the D's, so the two stay apart.
  if @typed == " bar" and begins_with_letter(after) { return " {bar}" }
  @symbol
}

pub const arrow_spellings: List<Text> =
  ["{arrow}"] + all_spellings().filter(each => each.symbol == "{arrow}").map(each => each.typed)

// Normalization would turn a full-width sign into an ASCII one. These stand-ins read the same, but
// don't pass for a Mark.
pub fn without_wide_signs(text: Str) -> Text {
  var kept = ""
  for char in text.chars {
    kept.push_char(match char {
      '＋' | '﹢' | '﬩' => '˖'
      '－' | '﹣' => '–'
      else => char
    })
  }

  kept
}

// An ASCII +, or the first - of "-->", that ends a symbol. `rest` is what the symbol has before it,
// such as the "-" of "-+".
pub data Mark { char: Char, rest: Text }

// `marks` is keyed by where in the text each one's symbol ends.
pub data Standard { text: Text = "", marks: Map<Size, Mark> = Map() }

// The text has to be normalized, and all at one level.
pub fn Standard.of(text: Str) -> Standard {
  kept = without_ignored(text)
  typed = kept.char_list()
  usual = with_usual_chars(kept)
  var standard = Standard {}, rest = usual[..], chars_read = 0
  while rest.decode_char(0) is some((char, size)) {
    var spelled = rest[..size]
    if spelling_at_start(rest) is some(spelling) {
      spelled = spelling.typed
      standard.text.add(spelling.symbol_before(rest[spelled.size..]))
    } else {
      standard.text.push_char(char)
    }

    rest = rest[spelled.size..]
    chars_read += spelled.char_count()
    if typed[chars_read - 1..] is ['+', ..] | ['-', '-', '>', ..] {
      standard.marks[standard.text.size] = Mark {
        char: typed[chars_read - 1],
        rest: spelled[..spelled.size - 1].replace("{minus}", "-"),
      }
    }
  }

  standard
}
