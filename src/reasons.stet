// Puts chains, and the reasons for unsettled entries, into words.
import ./chain { Chain }
import ./decay
import ./particles { Choices, Table }
import ./problems { Problem }
import ./scripts { marked_up }

pub fn chain_text(known: Table, chain: Chain) -> Text {
  var text = "{known.name(chain.particle)} "
  add_step(edit text, known, chain)
  text
}

fn add_step(edit text: Text, known: Table, chain: Chain) {
  text.add("→")
  for product in chain.products.value {
    text.add(" {known.name(product.particle)}")
    if product.products.is_empty() { continue }
    text.add("(")
    add_step(edit text, known, product)
    text.add(")")
  }
}

pub fn explain(known: Table, problem: Problem) -> Text {
  match problem {
    :not_utf8 => "the line isn't UTF-8"
    :several_lines => "this may be several lines, so end each with LF or CR LF"
    :arrow_in_label => "the label has an arrow, so it may hold a decay"
    :bad_markup(reason) => reason.message
    :no_arrow => "there's no arrow"
    :bad_brackets => "a step's brackets don't match, or follow no product"
    :several_arrows => "there's more than one arrow"
    :not_one_parent => "a decay has one particle before its arrow"
    :too_few_products => "a decay has at least two products"
    :stray_plus => "a + isn't on a name or between two names"
    :unknown_name(name) => {
      hint = known.lookalike(name)
        .map(particle => " ({known.name(particle)} has different superscripts or subscripts)")
      "{marked_up(name)} isn't in the table{hint else ""}"
    }
    :ambiguous_name(name, first, second) =>
      "{marked_up(name)} could be {names_text(known, first)} or {names_text(known, second)}"
    :list_of_decays => "the commas may separate decays, so write one decay on each line"
    :counted_step => "a counted name can't have a step, so write out each copy"
    :later_decay_misfits =>
      "a later decay doesn't fit just one product, so use brackets or separate lines"
    :unbalanced(parent, products) => explain_imbalance(known, parent, products)
    :steps_disagree => "no choice of signs balances every step"
    :ambiguous_signs(first, second) =>
      "the missing signs could give {chain_text(known, first)} or {chain_text(known, second)}"
    :doubtful_mark => "a + or - might not be a sign, so put a space beside it"
  }
}

fn explain_imbalance(known: Table, parent: Choices, products: [Choices]) -> Text {
  before = choices_text(known, parent)
  after = names_text(known, products)
  if parent.size > 1 or products.any(choices => choices.size > 1) {
    return "no choice of signs balances the charges of {before} → {after}"
  }

  total = decay.total_charge(products.map(choices => choices[0]))
  "the charges don't balance: {before} has {signed(parent[0].charge)}, and {after} have {signed(total)}"
}

fn signed(charge: Int) -> Text {
  if charge > 0 { "+{charge}" } else { "{charge}" }
}

fn names_text(known: Table, names: [Choices]) -> Text {
  names.map(choices => choices_text(known, choices)).join(" ")
}

fn choices_text(known: Table, choices: Choices) -> Text {
  names = choices.map(particle => known.name(particle)).join("|")
  if choices.size == 1 { names } else { "[{names}]" }
}
