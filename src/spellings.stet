// Lists the ways to spell out each symbol.
import ./characters { arrow, bar, minus }
import ./symbols { bar_next, hyphen }

pub const greek_names = "alpha beta gamma delta epsilon zeta eta theta iota kappa lambda mu nu xi "
  + "omicron pi rho sigma tau upsilon phi chi psi omega"

const greek_lower = "αβγδεζηθικλμνξοπρστυφχψω"
const greek_upper = "ΑΒΓΔΕΖΗΘΙΚΛΜΝΞΟΠΡΣΤΥΦΧΨΩ"

// These may follow a name directly, or after a space or a hyphen.
const suffixes: List<(Text, Text)> = [
  ("plus", "+"),
  ("minus", "-"),
  ("zero", "0"),
  ("star", "*"),
  ("prime", "'"),
  ("bar", "{bar}"),
]

const other_spellings: List<(Text, Text)> = [
  ("+-", "±"),
  ("+/-", "±"),
  (`\pm`, "±"),
  ("-+", "∓"),
  ("-/+", "∓"),
  (`\mp`, "∓"),
  ("->", "{arrow}"),
  ("=>", "{arrow}"),
  (`\to`, "{arrow}"),
  (`\rightarrow`, "{arrow}"),
  // In "K+->" and "K-->", the first character is the charge.
  ("+->", "+{arrow}"),
  (" -->", "{arrow}"),
  ("anti", "{bar_next}"),
  ("anti-", "{bar_next}"),
  (`\bar`, "{bar_next}"),
  (`\overline`, "{bar_next}"),
  ("°", "^0"),
  (`\ast`, "*"),
  (`\prime`, "'"),
  (`\varphi`, "φ"),
  (`\ell`, "l"),
  ("$", ""),
  (`\mathrm`, ""),
  (`\rm`, ""),
  (`\!`, ""),
  (`\,`, " "),
]

pub data Spelling {
  typed: Text,
  symbol: Text,
  is_detached: Bool = false,    // a suffix after a space, which has to end its word
  is_bar_suffix: Bool = false,  // "bar" with no backslash, which may be meant for the next name
}

fn all_spellings() -> List<Spelling> {
  var spellings = other_spellings.map(((typed, symbol)) => Spelling { typed, symbol })
  spellings.push(Spelling { typed: "{minus}", symbol: "-" })
  for (typed, symbol) in other_spellings {
    if typed.has('-') {
      spellings.push(Spelling { typed: typed.replace("-", "{minus}"), symbol })
    }
  }

  for (word, symbol) in suffixes {
    suffix = Spelling { typed: word, symbol, is_bar_suffix: symbol == "{bar}" }
    spellings.push(suffix)
    spellings.push(Spelling { ..suffix, typed: " {word}", is_detached: true })
    spellings.push(Spelling { ..suffix, typed: "-{word}", symbol: "{hyphen}{symbol}" })
  }

  greek = greek_spellings()
  spellings + greek + overlaps(greek)
}

fn greek_spellings() -> List<Spelling> {
  var spellings = List<Spelling>()
  lower = greek_lower.char_list()
  upper = greek_upper.char_list()
  for index, name in greek_names.words().list() {
    capitalized = "{name[..1].upper_ascii()}{name[1..]}"
    for prefix in ["", `\`] {
      spellings.push(Spelling { typed: "{prefix}{name}", symbol: "{lower[index]}" })

      // These are B η and Z η. The Greek capitals look just like B and Z, so they name no
      // particles.
      if prefix.is_empty() and name is "beta" | "zeta" { continue }
      spellings.push(Spelling { typed: "{prefix}{capitalized}", symbol: "{upper[index]}" })
    }
  }

  spellings
}

// "etau" begins with one Greek name and ends with another. It's e τ and not η u, unless that u
// begins a name too, as in "etaupsilon".
fn overlaps(greek: [Spelling]) -> List<Spelling> {
  var found = List<Spelling>()
  for first in greek {
    (letter, rest) = (first.typed[..1], first.typed[1..])
    for second in greek {
      if second.typed == rest or not second.typed.starts_with(rest) { continue }
      typed = letter + second.typed
      found.push(Spelling { typed, symbol: letter + second.symbol })
      for next in greek {
        pair = Spelling { typed: first.typed + next.typed, symbol: first.symbol + next.symbol }
        if pair.typed.starts_with(typed) { found.push(pair) }
      }
    }
  }

  found
}

// Keyed by first byte, with the longest spellings first.
const spellings_by_byte: Map<u8, List<Spelling>> = all_spellings()
  .sorted_by(spelling => -spelling.typed.size)
  .group_by(spelling => spelling.typed[0])

fn Spelling.begins(self, text: Str) -> Bool {
  rest = text.strip_prefix(@typed) else return false
  not (@is_detached and rest.get(0) is some(next) and next.is_letter())
}

pub fn at_start(text: Str) -> read Spelling? {
  spellings = try spellings_by_byte.get(text[0])
  spellings.first_where(spelling => spelling.begins(text))
}

pub const arrows: List<Text> =
  ["{arrow}"] + all_spellings().filter(each => each.symbol == "{arrow}").map(each => each.typed)
