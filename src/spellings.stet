// Lists the ways to spell out each symbol.
import ./characters { arrow, bar, minus, usual_char }
import ./symbols { Symbol }

pub const greek_names = "alpha beta gamma delta epsilon zeta eta theta iota kappa lambda mu nu xi "
  + "omicron pi rho sigma tau upsilon phi chi psi omega"

const greek_lower = "αβγδεζηθικλμνξοπρστυφχψω"
const greek_upper = "ΑΒΓΔΕΖΗΘΙΚΛΜΝΞΟΠΡΣΤΥΦΧΨΩ"

// These may follow a name directly, or after a space or a hyphen.
const suffixes: List<(Text, Char)> = [
  ("plus", '+'),
  ("minus", '-'),
  ("zero", '0'),
  ("star", '*'),
  ("prime", '\''),
  ("bar", bar),
]

const bar_prefixes: List<Text> = ["anti", "anti-", `\bar`, `\overline`]

const other_spellings: List<(Text, Text)> = [
  ("{minus}", "-"),
  ("+-", "±"),
  ("+/-", "±"),
  (`\pm`, "±"),
  ("-+", "∓"),
  ("-/+", "∓"),
  (`\mp`, "∓"),
  ("->", "{arrow}"),
  ("=>", "{arrow}"),
  (`\to`, "{arrow}"),
  (`\rightarrow`, "{arrow}"),
  // In "K+->" and "K-->", the first character is the charge.
  ("+->", "+{arrow}"),
  (" -->", "{arrow}"),
  ("°", "^0"),
  (`\ast`, "*"),
  (`\prime`, "'"),
  (`\varphi`, "φ"),
  (`\ell`, "l"),
  ("$", ""),
  (`\mathrm`, ""),
  (`\rm`, ""),
  (`\!`, ""),
  (`\,`, " "),
]

pub data Spelling {
  typed: Text,
  symbols: List<Symbol>,
  is_detached: Bool = false,    // a suffix after a space, which has to end its word
  is_bar_suffix: Bool = false,  // "bar" with no backslash, which may be meant for the next name
}

fn Spelling.of(typed: Str, chars: Str) -> Spelling {
  Spelling { typed, symbols: chars.chars.map(char => Symbol.char(char)) }
}

pub fn Spelling.size(self) -> Size { @typed.char_count() }

fn all_spellings() -> List<Spelling> {
  listed = other_spellings.map(((typed, chars)) => Spelling.of(typed, chars))
    + bar_prefixes.map(typed => Spelling { typed, symbols: [:bar_on_next] })

  var spellings = listed + listed
    .filter(each => each.typed.has('-'))
    .map(each => Spelling { ..each, typed: each.typed.replace("-", "{minus}") })

  for (word, char) in suffixes {
    suffix = Spelling { typed: word, symbols: [:char(char)], is_bar_suffix: char == bar }
    spellings.push(suffix)
    spellings.push(Spelling { ..suffix, typed: " {word}", is_detached: true })
    spellings.push(Spelling {
      ..suffix,
      typed: "-{word}",
      symbols: [:dash_before_suffix, :char(char)],
    })
  }

  greek = greek_spellings()
  spellings + greek + overlaps(greek)
}

fn greek_spellings() -> List<Spelling> {
  var spellings = List<Spelling>()
  lower = greek_lower.char_list()
  upper = greek_upper.char_list()
  for index, name in greek_names.words().list() {
    capitalized = "{name[..1].upper_ascii()}{name[1..]}"
    for prefix in ["", `\`] {
      spellings.push(Spelling.of("{prefix}{name}", "{lower[index]}"))

      // These are B η and Z η. The Greek capitals look just like B and Z, so they name no
      // particles.
      if prefix.is_empty() and name is "beta" | "zeta" { continue }
      spellings.push(Spelling.of("{prefix}{capitalized}", "{upper[index]}"))
    }
  }

  spellings
}

// "etau" begins with one Greek name and ends with another. It's e τ and not η u, unless that u
// begins a name too, as in "etaupsilon".
fn overlaps(greek: [Spelling]) -> List<Spelling> {
  var found = List<Spelling>()
  for first in greek {
    (letter, rest) = (first.typed[..1], first.typed[1..])
    for second in greek {
      if second.typed == rest or not second.typed.starts_with(rest) { continue }
      typed = letter + second.typed
      found.push(Spelling { typed, symbols: [Symbol.char(Char(letter[0]))] + second.symbols })
      for next in greek {
        pair = Spelling { typed: first.typed + next.typed, symbols: first.symbols + next.symbols }
        if pair.typed.starts_with(typed) { found.push(pair) }
      }
    }
  }

  found
}

pub const arrows: List<Text> = ["{arrow}"]
  + all_spellings().filter(each => each.symbols == [:char(arrow)]).map(each => each.typed)

// Each list has its longest spellings first.
const by_first_char: Map<Char, List<Spelling>> = all_spellings()
  .sorted_by(spelling => -spelling.size())
  .group_by(spelling => spelling.typed.char_list()[0])

// Returns the longest spelling that the text begins with, taking look-alikes for their usual
// characters.
pub fn at_start(text: [Char]) -> read Spelling? {
  spellings = try by_first_char.get(usual_char(text[0]))
  spellings.first_where(spelling => spelling.begins(text))
}

fn Spelling.begins(self, text: [Char]) -> Bool {
  var at = 0
  for char in @typed.chars {
    if at == text.size or usual_char(text[at]) != char { return false }
    at += 1
  }

  not (@is_detached and text.get(at) is some('a'..='z' | 'A'..='Z'))
}
