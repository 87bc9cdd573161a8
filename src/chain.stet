// A particle and all that it's said to decay into, in a form that's the same however it was
// written.
part proofs/chain

import ./decay { Decay, Particle }

// A particle with no step has no products. Each product is itself the parent of its own step, so
// the two can't differ, and these claims hold at every step.
pub type Chain { pub readonly particle: Particle, pub readonly products: Frozen<List<Chain>> }
  claim @products.is_empty() or @particle.charge == charge_of(@products.value)
  claim @products.value.sorted((a, b) => precedes(a, b))

pub Chain is Equal

pub spec fn charge_of(products: [Chain]) -> Int {
  products.sum(product => Int(product.particle.charge))
}

pub fn Chain.with_no_step(particle: Particle) -> Chain {
  claim result.particle == particle and result.products.is_empty()

  Chain { particle, products: Frozen.of(List<Chain>()) }
}

// Returns none unless the charges balance.
pub fn Chain.of(particle: Particle, products: [Chain]) -> Chain? {
  claim (result is not none) == (particle.charge == charge_of(products))
  claim if result is some(chain) {
    chain.particle == particle and is_permutation(chain.products.value, products)
  }

  if particle.charge != products.sum(product => Int(product.particle.charge)) { return none }
  Chain { particle, products: Frozen.of(in_order(products)) }
}

// Whether a chain has this step and no other.
pub spec fn Chain.is_just(self, parent: Particle, products: [Particle]) -> Bool {
  @particle == parent
    and @products.map(product => product.particle) == products
    and every product in @products.value { product.products.is_empty() }
}

pub fn Chain.of_decay(decay: Decay) -> Chain {
  claim result.is_just(decay.parent, decay.products)

  products = decay.products.map(product => Chain.with_no_step(product))
  Chain { particle: decay.parent, products: Frozen.of(products) }
}

pub spec fn Chain.is_first_step_of(self, whole: Chain) -> Bool {
  @is_just(whole.particle, whole.products.map(product => product.particle))
}

pub fn Chain.first_step(self) -> Chain {
  claim result.is_first_step_of(self)

  products = @products.map(product => Chain.with_no_step(product.particle))
  Chain { particle: @particle, products: Frozen.of(products) }
}

// Chains go by the table's order, and then by their products, one by one. One that runs out is
// first.
pub spec fn precedes(a: Chain, b: Chain) -> Bool {
  if a.particle != b.particle { return a.particle < b.particle }
  runs_out = a.products.size < b.products.size
    and every i in 0..a.products.size { a.products[i] == b.products[i] }
  runs_out or any at in 0..min(a.products.size, b.products.size) {
    (every i in 0..at { a.products[i] == b.products[i] })
      and precedes(a.products[at], b.products[at])
  }
}

// The built-in order would take quadratic time on two deep chains.
pub fn compare(a: Chain, b: Chain) -> Int {
  claim (result < 0) == precedes(a, b)
  claim (result == 0) == (a == b)

  if a.particle != b.particle {
    return if a.particle < b.particle { -1 } else { 1 }
  }

  for at in 0..min(a.products.size, b.products.size) {
    invariant every i in 0..at {
      a.products[i] == b.products[i] and not precedes(a.products[i], b.products[i])
    }

    order = compare(a.products[at], b.products[at])
    if order != 0 { return order }
  }

  a.products.size - b.products.size
}

pub fn in_order(chains: [Chain]) -> List<Chain> {
  claim is_permutation(result, chains) and result.sorted((a, b) => precedes(a, b))

  proof is_an_order(chains)
  var sorted = copy chains
  sorted.sort_with((a, b) => compare(a, b) < 0)
  sorted
}

// Two Chains never differ just in the order of a step's products, and nothing else is ignored.
pub proof fn same_products_are_one_chain(a: Chain, b: Chain) {
  claim (a == b)
    == (a.particle == b.particle and is_permutation(a.products.value, b.products.value))

  if is_permutation(a.products.value, b.products.value) { is_an_order(b.products.value) }
}
