// A decay, in a form that's the same however it was written.

// A particle is known by its position in the table, and never by its name.
pub data Particle { index: Size, charge: i32 }

pub Particle is Ordered

// Two Decays are equal when they have the same parent, and as many of each product.
pub type Decay { pub readonly parent: Particle, pub readonly products: List<Particle> }
  claim @parent.charge == @products.sum(product => Int(product.charge))
  claim @products.is_sorted()

pub Decay is Equal

// Returns none unless the charges balance.
pub fn Decay.of(parent: Particle, products: [Particle]) -> Decay? {
  claim (result is not none) == (parent.charge == products.sum(product => Int(product.charge)))
  claim if result is some(decay) {
    decay.parent == parent and is_permutation(decay.products, products)
  }

  if parent.charge != total_charge(products) { return none }
  Decay { parent, products: products.sorted() }
}

pub fn total_charge(particles: [Particle]) -> Int {
  particles.sum(particle => Int(particle.charge))
}

pub proof fn order_is_ignored(parent: Particle, a: [Particle], b: [Particle]) {
  require is_permutation(a, b)

  claim Decay.of(parent, a) == Decay.of(parent, b)
}

// Two Decays never differ just in the order of their products.
pub proof fn same_particles_are_one_decay(a: Decay, b: Decay) {
  claim (a == b) == (a.parent == b.parent and is_permutation(a.products, b.products))

  if is_permutation(a.products, b.products) {
    permutation_sorted(a.products, b.products, (x, y) => x < y)
  }
}

// The harm to rule out: measurements of two different decays being pooled.
pub proof fn different_decays_stay_apart(
  parent_a: Particle,
  a: [Particle],
  parent_b: Particle,
  b: [Particle],
) {
  claim if Decay.of(parent_a, a) is some(first) and Decay.of(parent_b, b) == first {
    parent_a == parent_b and is_permutation(a, b)
  }
}

// Whatever balances is a Decay, so a claim about every Decay leaves none of it out.
pub proof fn what_balances_is_a_decay(parent: Particle, products: [Particle]) {
  require products.size <= Size.max_items(),
    parent.charge == products.sum(product => Int(product.charge))

  claim any decay: Decay {
    decay.parent == parent and is_permutation(products, decay.products)
  }

  decay = Decay { parent, products: products.sorted() }
  prove is_permutation(products, decay.products)
}
