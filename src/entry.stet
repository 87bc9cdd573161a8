// Settles one entry: finds the decays that it stands for, or the reason that it can't be settled.
part steps, whole_chain, second_reading, specs/entry, proofs/entry, proofs/counts

import unicode
import ./balance
import ./chain { Chain }
import ./decay { Decay, Particle }
import ./later_decays
import ./notation { BadMarkup, Token, TokenKind }
import ./outline { Links, Place }
import ./particles { Choices, Table }
import ./scripts { Glyph }
import ./splitting { Named, Role, copies_of, written_out }

pub type Problem =
  | not_utf8
  | several_lines
  | arrow_in_label
  | bad_markup(BadMarkup)
  | no_arrow
  | bad_brackets
  | several_arrows
  | not_one_parent
  | too_few_products
  | stray_plus
  | unknown_name(List<Glyph>)
  | ambiguous_name(List<Glyph>, first: List<Choices>, second: List<Choices>)
  | list_of_decays
  | counted_step
  | later_decay_misfits
  | unbalanced(parent: Choices, products: List<Choices>)
  | steps_disagree
  | ambiguous_signs(Chain, Chain)
  | doubtful_mark

// Returns one chain, or two if a ± gives two different ones. The line may begin with a label and a
// colon.
pub fn settle(known: Table, line: [u8]) -> List<Chain> {
  claim if succeeds { 1 <= result.size <= 2 }
  claim if succeeds and result.size == 2 { result[0] != result[1] }

  // All of the line before its last colon is searched for an arrow, and a settled one has none.
  claim if succeeds and line.has(':') { notation.has_arrow returned false }
  claim before notation.has_arrow(label) {
    line.starts_with(label) and line.get(label.size) == ':' and not line[label.size + 1..].has(':')
  }

  // Unless there is one, all of the line after that colon is read.
  claim if line.utf8() is some(whole) and not may_be_several_lines(whole) {
    notation.has_arrow returned true or notation.tokens called
  }

  claim before notation.tokens(typed) {
    line.ends_with(typed)
      and not typed.has(':')
      and (typed == line or line[line.size - typed.size - 1] == ':')
  }

  // Proofs can't call the Python code, so the other claims start from the tokens that it led to.
  claim if succeeds {
    last notation.tokens returned tokens and settle_tokens(known, tokens) == result
  }

  claim if fails {
    every notation.tokens(_) returned tokens { settle_tokens(known, tokens) fails _ }
  }

  text = line.utf8() else fail Problem.not_utf8
  if may_be_several_lines(text) { fail Problem.several_lines }
  (before, after) = text.cut_last(':')
  if after is not none and notation.has_arrow(before) { fail Problem.arrow_in_label }
  tokens = notation.tokens(after else before) catch e { fail Problem.bad_markup(e) }
  settle_tokens(known, tokens)
}

// An editor may show any of these as the end of a line. What follows would be lost in a comment,
// and what comes before it in a label.
pub fn may_be_several_lines(text: Str) -> Bool {
  unicode.trim(text).chars
    .any(char => char is '\r' | '\u{b}' | '\u{c}' | '\u{85}' | '\u{2028}' | '\u{2029}')
}

fn settle_tokens(known: Table, tokens: [Token]) -> List<Chain> {
  claim if succeeds {
    1 <= result.size <= 2 and (result.size == 1 or result[0] != result[1])
  }

  // An entry with one arrow has just the decays or the problem that `settle_decay` finds.
  spec is_chain = layout_of(tokens).count_of(:arrow) > 1
  claim if not is_chain and settle_decay(known, tokens) fails problem { fails problem }
  claim if not is_chain and settle_decay(known, tokens) returns decays {
    succeeds
      and result.size == decays.size
      and every at, decay in decays { result[at].is_just(decay.parent, decay.products) }
  }

  claim if is_chain and succeeds { settle_chain(known, tokens) == result }

  if layout_of(tokens).count(kind => kind == :arrow) > 1 { return settle_chain(known, tokens) }
  settle_decay(known, tokens).map(decay => Chain.of_decay(decay))
}

fn settle_decay(known: Table, tokens: [Token]) -> List<Decay> {
  // A second reading never settles an entry, or changes its decays or its problem.
  claim if succeeds and Written.of(tokens) returns written { written.is_settled_as(known, result) }

  claim if Written.of(tokens) returns written and written.settle(known) fails problem {
    fails problem
  }

  // The harm to rule out: an entry joins its groups though a second reading would join others.
  claim if succeeds and second_readings(known, tokens) returns seconds {
    every second in seconds {
      if second.has_meaning(known) { second.has_just(known, result) }
    }
  }

  // An entry that has a meaning is only refused for a second reading that doesn't have the same.
  claim if fails and Written.of(tokens) returns written and written.settle(known) returns decays {
    second_readings(known, tokens) returns seconds and any second in seconds {
      not (second.has_meaning(known) and second.has_just(known, decays))
    }
  }

  claim if Written.of(tokens) fails _ { fails }

  decays = Written.of(tokens).settle(known)
  if any_casts_doubt(known, second_readings(known, tokens), decays) { fail Problem.doubtful_mark }
  decays
}

// If one order of the products is settled, so is every other, and as the same decays.
pub proof fn order_is_ignored(known: Table, a: [Token], b: [Token]) {
  require is_reordering(a, b)

  claim if settle_decay(known, a) returns _ { not (settle_decay(known, b) fails _) }
  claim if settle_decay(known, a) returns decays and settle_decay(known, b) returns reordered {
    reordered == decays
  }

  if Written.of(a) returns first {
    second = Written.of(b)
    prove first.parent == second.parent and is_permutation(first.products, second.products) by {
      permutation_map(words_in(a), words_in(b), word => word.glyphs)
    }

    first_reading_ignores_order(known, first, second)
    second_reading_ignores_order(known, a, b)
  }
}

// The harm to rule out: a count puts an entry in a group that it wouldn't join written out.
pub proof fn counts_stand_for_copies(known: Table, counted: Written, plain: Written) {
  require counted.is_written_out_as(known, :upper, plain)
  require counted.is_written_out_as(known, :lower, plain)

  claim if counted.settle(known) returns _ { not (plain.settle(known) fails _) }
  claim if plain.settle(known) returns _ { not (counted.settle(known) fails _) }
  claim if counted.settle(known) returns decays and plain.settle(known) returns others {
    decays == others
  }

  meaning_ignores_counts(known, :upper, counted, plain)
  meaning_ignores_counts(known, :lower, counted, plain)
  meaning_is_unique(known, :upper, plain)
  meaning_is_unique(known, :lower, plain)
}

fn Written.settle(self, known: Table) -> List<Decay> {
  claim if succeeds { @is_settled_as(known, result) }
  claim if fails { not @has_meaning(known) }

  upper = @look_up(known, :upper)
  if not @has_double_sign() { return [upper.resolve().unrivaled()] }

  // The upper half's problem is reported first, except that in either half the commas come after
  // the names and before the charges, and a rival comes last.
  lower = @look_up(known, :lower) catch problem {
    if not upper.may_be_list { _ = upper.resolve() }
    fail problem
  }

  if lower.may_be_list { fail Problem.list_of_decays }
  halves = (upper.resolve(), lower.resolve())
  first = halves.0.unrivaled()
  second = halves.1.unrivaled()
  if first == second { [first] } else { [first, second] }
}

// The words on each side of the arrow. Commas divide the products into `part_count` parts, each of
// which has a word.
data Written { parent: List<Glyph>, products: List<List<Glyph>>, part_count: Int }

fn Written.of(tokens: [Token]) -> Written {
  claim if succeeds {
    [result.parent] + result.products == words_in(tokens).map(word => word.glyphs)
  }

  part_count = count_parts(layout_of(tokens))
  var words = words_of(tokens).map(word => word.glyphs)
  parent = words.remove(0)
  Written { parent, products: words, part_count }
}

fn words_of(tokens: [Token]) -> List<notation.Word> {
  claim result == words_in(tokens)

  tokens.filter_map(token => if token is :word(word) { copy word } else { none })
}

fn layout_of(tokens: [Token]) -> List<TokenKind> { tokens.map(token => token.kind()) }

// Fails unless there's one arrow, with one word before it. It isn't given the words themselves, so
// their order can't matter to it.
fn count_parts(layout: [TokenKind]) -> Int {
  claim if succeeds {
    layout.split_where(kind => kind == :arrow) is [left, _] and left.count_of(:word) == 1
  }

  sides = layout.split_where(kind => kind == :arrow)
  if sides.size > 2 { fail Problem.several_arrows }
  [left, right] = sides else fail Problem.no_arrow
  if left.filter(kind => kind != :comma) is not [:word] { fail Problem.not_one_parent }

  // A + that isn't between two names may be a charge that came adrift.
  if right.has(:plus)
      and right.split_where(kind => kind == :plus).any(part => not part.has(:word)) {
    fail Problem.stray_plus
  }

  right.split_where(kind => kind == :comma).count(part => part.has(:word))
}

// By convention, all the upper signs of an entry go together, and so do all the lower.
type Half = upper | lower

table sign_in(half: Half, char: Char) -> Char {
  :upper | '±' => '+'
  :upper | '∓' => '-'
  :lower | '±' => '-'
  :lower | '∓' => '+'
  _      | _   => char
}

fn Written.has_double_sign(self) -> Bool {
  claim result
    or (as_in(:upper, @parent) == as_in(:lower, @parent)
      and @products.map(word => as_in(:upper, word)) == @products.map(word => as_in(:lower, word)))

  is_double_signed(@parent) or @products.any(word => is_double_signed(word))
}

fn is_double_signed(word: [Glyph]) -> Bool {
  claim result or as_in(:upper, word) == as_in(:lower, word)

  word.any(glyph => sign_in(:upper, glyph.char) != glyph.char)
}

fn word_in(half: Half, word: [Glyph]) -> List<Glyph> {
  claim result == as_in(half, word)

  word.map(glyph => Glyph { ..glyph, char: sign_in(half, glyph.char) })
}

// One half of an entry, with its names looked up.
data LookedUp { parent: Named, products: List<Named>, may_be_list: Bool }

fn Written.look_up(self, known: Table, half: Half) -> LookedUp {
  claim every decay: Decay {
    @means(known, half, decay)
      == (succeeds
        and not result.may_be_list
        and is_sole_decay(decay, result.parent, result.products))
  }

  [parent] = names_in(known, :parent, word_in(half, @parent)) else fail Problem.not_one_parent
  @look_up_products(known, half, parent)
}

fn Written.look_up_products(self, known: Table, half: Half, take parent: Named) -> LookedUp {
  words = @products.map(word => word_in(half, word))
  products = names_in_all(known, words)
  if products.size < 2 { fail Problem.too_few_products }

  // With more particles than parts, some part has several, as in "γγ, π⁺π⁻π⁰".
  LookedUp { parent, products, may_be_list: 2 <= @part_count < products.size }
}

// The one decay that balances, and any other that does if an open name is read as its negative row.
data Resolved { decay: Decay, rival: Decay? }

fn Resolved.unrivaled(self) -> Decay {
  if @rival is some(rival) { fail could_give(@decay, rival) }
  @decay
}

fn LookedUp.resolve(self) -> Resolved {
  claim if succeeds and result.rival is none {
    not @may_be_list and is_sole_decay(result.decay, @parent, @products)
  }

  claim if not @may_be_list and (fails or result.rival is not none) {
    every decay: Decay { not is_sole_decay(decay, @parent, @products) }
  }

  proof widening_loses_nothing(@parent, @products)
  if @may_be_list { fail Problem.list_of_decays }

  match balance.fill_signs(@parent.choices, choices_of(@products)) {
    :only(decay) => Resolved { decay, rival: rival_of(decay, @parent, @products) }
    :unbalanced => fail Problem.unbalanced(@parent.choices, choices_of(@products))
    :several(first, second) => fail could_give(first, second)
  }
}

fn could_give(first: Decay, second: Decay) -> Problem {
  :ambiguous_signs(Chain.of_decay(first), Chain.of_decay(second))
}

fn choices_of(names: [Named]) -> List<Choices> { names.map(name => name.choices) }

fn rival_of(decay: Decay, parent: Named, products: [Named]) -> Decay? {
  claim if every other: Decay { is_plain_decay(other, parent, products) == (other == decay) } {
    (result is none) == is_sole_decay(decay, parent, products)
  }

  claim if result is some(rival) {
    rival != decay and is_possible_decay(rival, parent, products)
  }

  proof widening_loses_nothing(parent, products)
  if not parent.is_open() and products.all(name => not name.is_open()) { return none }

  widened = products.map(name => name.widened())
  prove widened == products.map(name => name.choices + name.negatives)
  outcome = balance.fill_signs(parent.widened(), widened)
  :several(first, second) = outcome else return none
  if first == decay { second } else { first }
}

pub proof fn rivals_ignore_order(decay: Decay, parent: Named, a: [Named], b: [Named]) {
  require is_permutation(a, b)

  claim if rival_of(decay, parent, a) returns rival {
    if rival_of(decay, parent, b) returns reordered { reordered == rival }
  }

  balance.order_is_ignored(
    parent.widened(),
    a.map(name => name.widened()),
    b.map(name => name.widened()),
    :any_two,
  )
}

fn names_in_all(known: Table, words: [List<Glyph>]) -> List<Named> {
  claim if succeeds { are_names_of(known, words, result) }
  claim every names: List<Named> {
    if are_names_of(known, words, names) { succeeds and result == names }
  }

  var names = List<Named>()
  spec var readings: List<List<Named>> = []
  for at, word in words {
    invariant are_sole_readings(known, words[..at], readings)
      and names == readings.flat_map(reading => copies_of(reading))

    reading = names_in(known, :product, word)
    spec readings = readings + [reading]
    names.append(written_out(reading))
  }

  proof names_are_unique(known, words, readings)
  names
}

// Charge never picks between two readings of a word, as that could hide a mistake in the entry.
fn names_in(known: Table, role: Role, word: [Glyph]) -> List<Named> {
  claim if succeeds { is_sole_reading(known, role, word, result) }
  claim if fails {
    every names: List<Named> { not is_sole_reading(known, role, word, names) }
  }

  match splitting.readings(known, role, word) {
    [] => fail Problem.unknown_name(word)
    [names] => names
    [first, second, ..] => fail Problem.ambiguous_name(
      word,
      choices_of(written_out(first)),
      choices_of(written_out(second)),
    )
  }
}
