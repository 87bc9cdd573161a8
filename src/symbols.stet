// Reads text as symbols, so that "pi", "\pi" and "π" agree. spellings.stet lists the ways to type
// each. Only a bar with no backslash depends on the symbols after it.
import unicode
import ./characters { bar, usual_char }
import ./spellings { Spelling }

pub type Symbol =
  | char(Char)
  | bar_on_next         // as in \bar K or anti-K
  | bar_before_braces   // the "bar" of D0bar{K}, which may be either name's
  | dash_before_suffix  // a hyphen in K-star, but a sign in K^-star

// A symbol, and where its spelling is in the text.
pub data Found { symbol: Symbol, start: Size, end: Size }

// The text has to be normalized and all at one level, with no ignored characters.
pub fn for_each<E>(text: [Char], visit: fn(Found) fails E) {
  var start: Size = 0
  while start < text.size {
    spelling = spellings.at_start(text[start..]) else {
      visit(Found { symbol: :char(usual_char(text[start])), start, end: start + 1 })
      start += 1
      continue
    }

    end = start + spelling.size()
    for symbol in symbols_of(spelling, text[end..]) { visit(Found { symbol, start, end }) }
    start = end
  }
}

// What a spelling stands for, given the text that follows it.
fn symbols_of(spelling: Spelling, after: [Char]) -> [Symbol] {
  if not spelling.is_bar_suffix { return spelling.symbols }
  if begins_with_braced_letter(after) { return [:bar_before_braces] }

  // The bar of "D bar\Sigma" isn't the D's, so the two stay apart.
  if spelling.is_detached and begins_with_letter(after) { return [:char(' '), :char(bar)] }
  spelling.symbols
}

fn begins_with_letter(text: [Char]) -> Bool {
  first_symbol(text) is some((:char(char), _)) and unicode.is_letter(char)
}

// Inside the braces, spaces, more braces and a bar may come before the letter.
fn begins_with_braced_letter(text: [Char]) -> Bool {
  some((:char('{'), inside)) = first_symbol(text) else return false
  var rest = inside, depth = 1
  while depth > 0 and first_symbol(rest) is some((symbol, after)) {
    match symbol {
      :char('{') => depth += 1
      :char('}') => depth -= 1
      :char(char) => if not char.is_space() { return unicode.is_letter(char) }
      :bar_on_next => {}
      :bar_before_braces | :dash_before_suffix => return false
    }

    rest = after
  }

  false
}

// Looks past markup that stands for nothing. Also returns the text after that symbol.
fn first_symbol(text: [Char]) -> (Symbol, [Char])? {
  var rest = text
  while rest.first() is some(char) {
    spelling = spellings.at_start(rest) else return (:char(usual_char(char)), rest[1..])
    rest = rest[spelling.size()..]
    if spelling.symbols.first() is some(symbol) { return (symbol, rest) }
  }

  none
}
