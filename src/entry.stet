// Settles one entry: finds the chains that a line stands for, or the reason that it can't be
// settled. This file takes off the label, and passes the rest to one_decay.stet or
// whole_chain.stet.
part one_decay, whole_chain, steps, layout, halves, look_up, rivals, second_reading, marked_words
part specs/entry, proofs/entry, proofs/order, proofs/counts

import unicode
import ./balance
import ./chain { Chain }
import ./decay { Decay, Particle }
import ./labels
import ./later_decays
import ./notation { PlainMark, Token, TokenKind }
import ./outline { Links, Place }
import ./particles { Choices, Table }
import ./placings
import ./problems { Problem }
import ./scripts { Glyph }
import ./splitting { Named, Role, copies_of, written_out }

// Returns one chain, or two if a ± gives two different ones. The line may begin with a label and a
// colon.
pub fn settle(known: Table, line: [u8]) -> List<Chain> {
  claim if succeeds { 1 <= result.size <= 2 }
  claim if succeeds and result.size == 2 { result[0] != result[1] }

  // All of the line before its last colon is searched for an arrow, and a settled one has none.
  claim if succeeds and line.has(':') { labels.has_arrow returned false }
  claim before labels.has_arrow(label) {
    line.starts_with(label) and line.get(label.size) == ':' and not line[label.size + 1..].has(':')
  }

  // Unless there is one, all of the line after that colon is read.
  claim if line.utf8() is some(whole) and not may_be_several_lines(whole) {
    labels.has_arrow returned true or notation.tokens called
  }

  claim before notation.tokens(typed) {
    line.ends_with(typed)
      and not typed.has(':')
      and (typed == line or line[line.size - typed.size - 1] == ':')
  }

  // Proofs can't call the Python code, so the other claims start from the tokens that it led to.
  claim if succeeds {
    last notation.tokens returned tokens and settle_tokens(known, tokens) == result
  }

  claim if fails {
    every notation.tokens(_) returned tokens { settle_tokens(known, tokens) fails _ }
  }

  text = line.utf8() else fail Problem.not_utf8
  if may_be_several_lines(text) { fail Problem.several_lines }
  (before, after) = text.cut_last(':')
  if after is not none and labels.has_arrow(before) { fail Problem.arrow_in_label }
  tokens = notation.tokens(after else before) catch e { fail Problem.bad_markup(e) }
  settle_tokens(known, tokens)
}

// An editor may show any of these as the end of a line. What follows would be lost in a comment,
// and what comes before it in a label.
pub fn may_be_several_lines(text: Str) -> Bool {
  unicode.trim(text).chars
    .any(char => char is '\r' | '\u{b}' | '\u{c}' | '\u{85}' | '\u{2028}' | '\u{2029}')
}

fn settle_tokens(known: Table, tokens: [Token]) -> List<Chain> {
  claim if succeeds {
    1 <= result.size <= 2 and (result.size == 1 or result[0] != result[1])
  }

  // An entry with one arrow has just the decays or the problem that `settle_decay` finds.
  spec is_chain = layout_of(tokens).count_of(:arrow) > 1
  claim if not is_chain and settle_decay(known, tokens) fails problem { fails problem }
  claim if not is_chain and settle_decay(known, tokens) returns decays {
    succeeds
      and result.size == decays.size
      and every at, decay in decays { result[at].is_just(decay.parent, decay.products) }
  }

  claim if is_chain and succeeds { settle_chain(known, tokens) == result }

  if layout_of(tokens).count(kind => kind == :arrow) > 1 { return settle_chain(known, tokens) }
  settle_decay(known, tokens).map(decay => Chain.of_decay(decay))
}
