// Searches an entry's label for an arrow, since that may show a decay that would be lost.
import ./characters
import ./scripts { Scripts }
import ./spellings

// The text may be anything, such as a title whose braces don't match.
pub fn has_arrow(text: Str) -> Bool {
  // ASCII is already normalized, which saves a call to Python.
  if text.is_ascii() { return has_arrow_spelling(text) }
  Scripts.split(text).any(run => has_arrow_spelling(run.text))
}

// Unlike in an entry, the "->" of "Avanti->" counts.
fn has_arrow_spelling(normalized: Str) -> Bool {
  usual = characters.with_usual_chars(characters.without_ignored(normalized))
  spellings.arrows.any(typed => usual.contains(typed))
}
