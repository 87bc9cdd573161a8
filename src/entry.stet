// Settles one entry: finds the decays that it stands for, or the reason that it can't be settled.
import ./balance
import ./decay { Decay, Particle }
import ./notation { BadMarkup, Token }
import ./particles { Choices, Table }
import ./scripts { Glyph }
import ./splitting { Named }

pub type Problem =
  | not_utf8
  | bad_markup(BadMarkup)
  | no_arrow
  | several_arrows
  | not_one_parent
  | too_few_products
  | stray_plus
  | unknown_name(List<Glyph>)
  | ambiguous_name(List<Glyph>, first: List<Choices>, second: List<Choices>)
  | list_of_decays
  | unbalanced(parent: Choices, products: List<Choices>)
  | ambiguous_signs(Decay, Decay)

// Returns one decay, or two if a ± gives two different ones. The line may begin with a label and a
// colon.
pub fn settle(known: Table, line: [u8]) -> List<Decay> {
  claim if succeeds { 1 <= result.size <= 2 }
  claim if succeeds and result.size == 2 { result[0] != result[1] }

  text = line.utf8() else fail Problem.not_utf8
  (before, after) = text.cut_last(':')
  tokens = notation.tokens(after else before) catch e { fail Problem.bad_markup(e) }
  written = Written.of(tokens)

  upper = written.with_signs(:upper).look_up(known)
  if not written.has_double_sign() { return [upper.resolve().unrivaled()] }

  // The upper half's problem is reported first, except that in either half the commas come after
  // the names and before the charges, and a rival comes last.
  lower = written.with_signs(:lower).look_up(known) catch problem {
    if not upper.may_be_list { _ = upper.resolve() }
    fail problem
  }

  if lower.may_be_list { fail Problem.list_of_decays }
  halves = (upper.resolve(), lower.resolve())
  first = halves.0.unrivaled()
  second = halves.1.unrivaled()
  if first == second { [first] } else { [first, second] }
}

// The words on each side of the arrow. Commas divide the products into `part_count` parts, each of
// which has a word.
data Written { parent: List<Glyph>, products: List<List<Glyph>>, part_count: Int }

fn Written.of(tokens: [Token]) -> Written {
  sides = tokens.split_where(token => token == :arrow)
  if sides.size > 2 { fail Problem.several_arrows }
  [left, right] = sides else fail Problem.no_arrow
  [:word(parent)] = left.filter(token => token != :comma) else fail Problem.not_one_parent

  // A + that isn't between two names may be a charge that came adrift.
  if right.has(:plus)
      and right.split_where(token => token == :plus).any(part => not has_word(part)) {
    fail Problem.stray_plus
  }

  products = right.filter_map(token => if token is :word(glyphs) { copy glyphs } else { none })
  part_count = right.split_where(token => token == :comma).count(part => has_word(part))
  Written { parent, products, part_count }
}

fn has_word(tokens: [Token]) -> Bool { tokens.any(token => token is :word(_)) }

// By convention, all the upper signs of an entry go together, and so do all the lower.
type Half = upper | lower

table sign_in(half: Half, char: Char) -> Char {
  :upper | '±' => '+'
  :upper | '∓' => '-'
  :lower | '±' => '-'
  :lower | '∓' => '+'
  _      | _   => char
}

fn Written.has_double_sign(self) -> Bool { @with_signs(:upper) != self }

fn Written.with_signs(self, half: Half) -> Written {
  Written {
    parent: word_in(half, @parent),
    products: @products.map(word => word_in(half, word)),
    part_count: @part_count,
  }
}

fn word_in(half: Half, word: [Glyph]) -> List<Glyph> {
  word.map(glyph => Glyph { ..glyph, char: sign_in(half, glyph.char) })
}

// One half of an entry, with its names looked up.
data LookedUp { parent: Named, products: List<Named>, may_be_list: Bool }

fn Written.look_up(self, known: Table) -> LookedUp {
  [parent] = names_in(known, @parent) else fail Problem.not_one_parent
  products = @products.flat_map(word => names_in(known, word))
  if products.size < 2 { fail Problem.too_few_products }

  // With more particles than parts, some part has several, as in "γγ, π⁺π⁻π⁰".
  LookedUp { parent, products, may_be_list: 2 <= @part_count < products.size }
}

// A decay that the names give. It may read an open name only as its neutral row.
pub spec fn is_plain_decay(decay: Decay, parent: Named, products: [Named]) -> Bool {
  balance.can_give(parent.choices, products.map(name => name.choices), decay)
}

// A decay that a paper could mean by the names. It may also read an open name as its negative row.
pub spec fn is_possible_decay(decay: Decay, parent: Named, products: [Named]) -> Bool {
  balance.can_give(
    parent.choices + parent.negatives,
    products.map(name => name.choices + name.negatives),
    decay,
  )
}

pub spec fn is_sole_decay(decay: Decay, parent: Named, products: [Named]) -> Bool {
  is_plain_decay(decay, parent, products) and every other: Decay {
    if is_possible_decay(other, parent, products) { other == decay }
  }
}

proof fn widening_loses_nothing(parent: Named, products: [Named]) {
  claim every decay: Decay {
    if is_plain_decay(decay, parent, products) { is_possible_decay(decay, parent, products) }
  }

  prove every picked: List<Particle> {
    if balance.is_pick(picked, products.map(name => name.choices)) {
      balance.is_pick(picked, products.map(name => name.choices + name.negatives))
    }
  }
}

// The one decay that balances, and any other that does if an open name is read as its negative row.
data Resolved { decay: Decay, rival: Decay? }

fn Resolved.unrivaled(self) -> Decay {
  if @rival is some(rival) { fail Problem.ambiguous_signs(@decay, rival) }
  @decay
}

fn LookedUp.resolve(self) -> Resolved {
  claim if succeeds and result.rival is none {
    not @may_be_list and is_sole_decay(result.decay, @parent, @products)
  }

  claim if not @may_be_list and (fails or result.rival is not none) {
    every decay: Decay { not is_sole_decay(decay, @parent, @products) }
  }

  proof widening_loses_nothing(@parent, @products)
  if @may_be_list { fail Problem.list_of_decays }

  match balance.fill_signs(@parent.choices, choices_of(@products)) {
    :only(decay) => Resolved { decay, rival: rival_of(decay, @parent, @products) }
    :unbalanced => fail Problem.unbalanced(@parent.choices, choices_of(@products))
    :several(first, second) => fail Problem.ambiguous_signs(first, second)
  }
}

fn choices_of(names: [Named]) -> List<Choices> { names.map(name => name.choices) }

fn rival_of(decay: Decay, parent: Named, products: [Named]) -> Decay? {
  claim if every other: Decay { is_plain_decay(other, parent, products) == (other == decay) } {
    (result is none) == is_sole_decay(decay, parent, products)
  }

  claim if result is some(rival) {
    rival != decay and is_possible_decay(rival, parent, products)
  }

  proof widening_loses_nothing(parent, products)
  if not parent.is_open() and products.all(name => not name.is_open()) {
    prove products.map(name => name.choices + name.negatives) == products.map(name => name.choices)
    prove parent.choices + parent.negatives == parent.choices
    return none
  }

  widened = products.map(name => name.widened())
  prove widened == products.map(name => name.choices + name.negatives)
  outcome = balance.fill_signs(parent.widened(), widened)
  :several(first, second) = outcome else return none
  if first == decay { second } else { first }
}

pub proof fn rivals_ignore_order(decay: Decay, parent: Named, a: [Named], b: [Named]) {
  require is_permutation(a, b)

  claim if rival_of(decay, parent, a) returns rival {
    if rival_of(decay, parent, b) returns reordered { reordered == rival }
  }

  balance.order_is_ignored(
    parent.widened(),
    a.map(name => name.widened()),
    b.map(name => name.widened()),
  )
}

// Charge never picks between two readings of a word, as that could hide a mistake in the entry.
fn names_in(known: Table, word: [Glyph]) -> List<Named> {
  match splitting.readings(known, word) {
    [] => fail Problem.unknown_name(word)
    [names] => names
    [first, second, ..] => fail Problem.ambiguous_name(word, choices_of(first), choices_of(second))
  }
}
