// A chain whose names are looked up, but whose missing signs aren't yet filled in.
import ./balance
import ./chain { Chain }
import ./decay { Decay, Particle }
import ./particles { Choices }

// Steps are listed in the order of their arrows.
pub data Step { parent: Choices, products: List<Choices> }

// Where a product is.
pub data Place { step: Size, product: Size }

// The step in which a product decays, for each that has one. That's always a later step.
pub type Links = Map<Place, Size>

// Returns chains that balance at every step, in order. Of those with one parent, it gives the first
// two, which is enough to tell one answer from several. Keeping them all would take exponential
// time.
pub fn fill_signs(steps: [Step], links: Links) -> List<Chain> {
  var found = List.filled(steps.size, List<Chain>())
  for at in reverse 0..steps.size {
    step = steps[at]
    options = List.filled_by(step.products.size, product => {
      options_for(step.products[product], links.get(Place { step: at, product }), found)
    })

    found[at] = join(step.parent, options)
  }

  chain.in_order(found[0])
}

// A product with a step stands for the rows that it shares with that step's parent.
fn options_for(choices: Choices, step: Size?, found: [List<Chain>]) -> List<Chain> {
  at = step else return choices.map(particle => Chain.with_no_step(particle))
  found[at].filter(each => choices.has(each.particle))
}

// Picks one option for each product, in up to two ways for each parent. The search for one decay's
// signs does that, if each different option stands in as a row of a table of its own.
fn join(parent: Choices, options: [List<Chain>]) -> List<Chain> {
  var rows = chain.in_order(options.flat_map(each => each))
  rows.dedup()
  products = options.map(each => each.map(option => stand_in(rows, option)))
  Set.of(parent).keys().flat_map(particle => chains_from(particle, products, rows))
}

fn stand_in(rows: [Chain], option: Chain) -> Particle {
  index = rows.partition_point(row => chain.compare(row, option) < 0)
  Particle { index, charge: option.particle.charge }
}

fn chains_from(parent: Particle, products: [Choices], rows: [Chain]) -> List<Chain> {
  match balance.fill_signs([parent], products, :least) {
    :unbalanced => []
    :only(only) => [chain_of(only, rows)]
    :several(first, second) => [chain_of(first, rows), chain_of(second, rows)]
  }
}

fn chain_of(decay: Decay, rows: [Chain]) -> Chain {
  Chain.of(decay.parent, decay.products.map(product => rows[product.index]))
    else panic("a stand-in has its option's charge")
}
