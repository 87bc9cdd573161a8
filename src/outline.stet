// A chain whose names are looked up, but whose missing signs aren't yet filled in.
part specs/outline, proofs/outline

import ./balance
import ./chain { Chain }
import ./decay { Decay, Particle }
import ./particles { Choices }

// Steps are listed in the order of their arrows.
pub data Step { parent: Choices, products: List<Choices> }

// Where a product is.
pub data Place { step: Size, product: Size }

// The step in which a product decays, for each that has one. That's always a later step.
pub type Links = Map<Place, Size>

// Returns chains that balance at every step, in order. Of those with one parent, it gives the first
// two, which is enough to tell one answer from several. Keeping them all would take exponential
// time.
pub fn fill_signs(steps: [Step], links: Links) -> List<Chain> {
  claim are_right(result, steps, links, 0)

  var found = List.filled(steps.size, List<Chain>())
  for at in reverse 0..steps.size {
    invariant found.size == steps.size and every i in 0..at { found[i].is_empty() }
    invariant every done in at..steps.size { are_right(found[done], steps, links, done) }

    step = steps[at]
    options = List.filled_by(step.products.size, product => {
      options_for(step.products[product], links.get(Place { step: at, product }), found)
    })

    found[at] = join(step.parent, options)
    proof none_is_missed(steps, links, at, options, found[at])
  }

  chain.in_order(found[0])
}

// What one order of the products can give, so can every other.
pub proof fn order_is_ignored(
  a: [Step],
  a_links: Links,
  b: [Step],
  b_links: Links,
  positions: [Size],
) {
  require is_reordering(a, a_links, b, b_links, positions), positions.first() == 0

  claim every whole: Chain {
    if can_give(a, a_links, 0, whole) { can_give(b, b_links, 0, whole) }
  } by {
    step_ignores_order(a, a_links, b, b_links, positions, 0, whole)
  }
}

// A product with a step stands for the rows that it shares with that step's parent.
fn options_for(choices: Choices, step: Size?, found: [List<Chain>]) -> List<Chain> {
  at = step else return choices.map(particle => Chain.with_no_step(particle))
  found[at].filter(each => choices.has(each.particle))
}

// Picks one option for each product, in up to two ways for each parent. The search for one decay's
// signs does that, if each different option stands in as a row of a table of its own.
fn join(parent: Choices, options: [List<Chain>]) -> List<Chain> {
  claim are_joined(result, parent, options)

  rows = each_once(options.flat_map(each => each))
  products = options.map(each => each.map(option => stand_in(rows, option)))
  var found = List<Chain>()
  parents = Set.of(parent).keys()
  for at, particle in parents {
    invariant are_joined(found, parents[..at], options)

    found.append(chains_from(particle, products, rows, proof_only(options)))
  }

  found
}

fn each_once(chains: [Chain]) -> List<Chain> {
  claim result.sorted((a, b) => chain.precedes(a, b)) and result.all_distinct(row => row)
  claim every each: Chain { result.has(each) == chains.has(each) }

  var rows = chain.in_order(chains)
  proof chain.is_an_order(rows)
  rows.dedup()
  rows
}

fn stand_in(rows: [Chain], option: Chain) -> Particle {
  proved require rows.sorted((a, b) => chain.precedes(a, b)), rows.has(option)
  claim is_stand_in(result, rows, option)

  proof chain.is_an_order(rows)
  index = rows.partition_point(row => chain.compare(row, option) < 0)
  Particle { index, charge: option.particle.charge }
}

fn chains_from(
  parent: Particle,
  products: [Choices],
  rows: [Chain],
  options: ProofOnly<List<List<Chain>>>,
) -> List<Chain> {
  proved require stand_in_for_all(products, rows, options)
  claim every each in result { each.particle == parent and is_picked(each, options) }
  claim has_every_pick(result, parent, options)

  proof {
    decays_are_picks(parent, products, rows, options)
    picks_are_decays(parent, products, rows, options)
    decays_stay_apart(rows)
  }

  match balance.fill_signs([parent], products, :least) {
    :unbalanced => []
    :only(only) => [chain_of(only, rows)]
    :several(first, second) => [chain_of(first, rows), chain_of(second, rows)]
  }
}

fn chain_of(decay: Decay, rows: [Chain]) -> Chain {
  claim result.particle == decay.parent
    and decay.parent.charge == chain.charge_of(result.products.value)
  claim every picked: List<Chain> {
    if is_made_of(decay, rows, picked) { is_permutation(picked, result.products.value) }
  }

  claim if are_rows(decay.products, rows) { is_made_of(decay, rows, result.products.value) }

  Chain.of(decay.parent, decay.products.map(product => rows[product.index]))
    else panic("a stand-in has its option's charge")
}
