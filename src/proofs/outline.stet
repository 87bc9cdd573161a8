// Why keeping two chains for each parent of a step never misses a second chain.
part of outline

spec fn is_pick(picked: [Chain], options: [List<Chain>]) -> Bool {
  picked.size == options.size and every i in 0..options.size { options[i].has(picked[i]) }
}

// Whether a chain's first step balances, and has one option for each product.
spec fn is_picked(whole: Chain, options: [List<Chain>]) -> Bool {
  whole.particle.charge == chain.charge_of(whole.products.value) and any picked: List<Chain> {
    is_pick(picked, options) and is_permutation(picked, whole.products.value)
  }
}

spec fn has_pick(found: [Chain], parent: Particle, picked: [Chain]) -> Bool {
  has_two(found, parent) or any each in found {
    each.particle == parent and is_permutation(picked, each.products.value)
  }
}

spec fn has_every_pick(found: [Chain], parent: Particle, options: [List<Chain>]) -> Bool {
  every picked: List<Chain> {
    if is_pick(picked, options) and chain.charge_of(picked) == parent.charge {
      has_pick(found, parent, picked)
    }
  }
}

spec fn are_joined(found: [Chain], parent: [Particle], options: [List<Chain>]) -> Bool {
  (every each in found { parent.has(each.particle) and is_picked(each, options) })
    and every particle in parent { has_every_pick(found, particle, options) }
}

spec fn is_stand_in(particle: Particle, rows: [Chain], option: Chain) -> Bool {
  particle.index < rows.size
    and rows[particle.index] == option
    and particle.charge == option.particle.charge
}

spec fn are_stand_ins(particles: [Particle], rows: [Chain], options: [Chain]) -> Bool {
  particles.size == options.size
    and every i in 0..options.size { is_stand_in(particles[i], rows, options[i]) }
}

spec fn stand_in_for_all(products: [Choices], rows: [Chain], options: [List<Chain>]) -> Bool {
  rows.all_distinct(row => row)
    and products.size == options.size
    and every i in 0..options.size { are_stand_ins(products[i], rows, options[i]) }
}

proof fn stand_ins_agree(
  rows: [Chain],
  a: [Particle],
  for_a: [Chain],
  b: [Particle],
  for_b: [Chain],
) {
  require rows.all_distinct(row => row),
    are_stand_ins(a, rows, for_a),
    are_stand_ins(b, rows, for_b)

  claim is_permutation(a, b) == is_permutation(for_a, for_b)

  prove every i in 0..b.size {
    a.count_of(b[i]) == for_a.count_of(for_b[i]) and b.count_of(b[i]) == for_b.count_of(for_b[i])
  }
}

spec fn are_rows(particles: [Particle], rows: [Chain]) -> Bool {
  every each in particles {
    each.index < rows.size and each.charge == rows[each.index].particle.charge
  }
}

// Whether a decay's products stand in for these chains, in any order.
spec fn is_made_of(decay: Decay, rows: [Chain], picked: [Chain]) -> Bool {
  are_rows(decay.products, rows)
    and is_permutation(picked, decay.products.map(product => rows[product.index]))
}

proof fn decays_stay_apart(rows: [Chain]) {
  require rows.all_distinct(row => row)

  claim every a: Decay {
    every b: Decay {
      every whole: Chain {
        if a.parent == b.parent
            and is_made_of(a, rows, whole.products.value)
            and is_made_of(b, rows, whole.products.value) {
          a == b
        }
      }
    }
  } by {
    stand_ins_agree(
      rows,
      a.products,
      a.products.map(product => rows[product.index]),
      b.products,
      b.products.map(product => rows[product.index]),
    )
    decay.same_particles_are_one_decay(a, b)
  }
}

proof fn decays_are_picks(
  parent: Particle,
  products: [Choices],
  rows: [Chain],
  options: [List<Chain>],
) {
  require stand_in_for_all(products, rows, options), products.size <= Size.max_items()

  claim every given: Decay {
    if balance.can_give([parent], products, given) {
      any picked: List<Chain> { is_pick(picked, options) and is_made_of(given, rows, picked) }
    }
  } by {
    prove every particles: List<Particle> {
      if balance.is_pick(particles, products) and is_permutation(particles, given.products) {
        any picked: List<Chain> { is_pick(picked, options) and is_made_of(given, rows, picked) }
      }
    } by {
      prove are_rows(particles, rows)
      meant = particles.map(product => rows[product.index])
      prove is_pick(meant, options)
    }
  }
}

proof fn made_of_stand_ins(given: Decay, rows: [Chain], particles: [Particle], picked: [Chain]) {
  require rows.all_distinct(row => row),
    are_stand_ins(particles, rows, picked),
    is_permutation(particles, given.products)

  claim is_made_of(given, rows, picked)

  stand_ins_agree(
    rows,
    particles,
    picked,
    given.products,
    given.products.map(product => rows[product.index]),
  )
}

proof fn picks_are_decays(
  parent: Particle,
  products: [Choices],
  rows: [Chain],
  options: [List<Chain>],
) {
  require stand_in_for_all(products, rows, options),
    max(products.size, rows.size) <= Size.max_items()

  claim every picked: List<Chain> {
    if is_pick(picked, options) and chain.charge_of(picked) == parent.charge {
      any given: Decay {
        balance.can_give([parent], products, given) and is_made_of(given, rows, picked)
      }
    }
  } by {
    particles = picked.map(option => Particle {
      index: rows.find(option) else 0,
      charge: option.particle.charge,
    })

    prove balance.is_pick(particles, products)
    decay.what_balances_is_a_decay(parent, particles)
    prove every given: Decay {
      if given.parent == parent and is_permutation(particles, given.products) {
        balance.can_give([parent], products, given) and is_made_of(given, rows, picked)
      }
    } by {
      made_of_stand_ins(given, rows, particles, picked)
    }
  }
}

spec fn are_options(options: [Chain], steps: [Step], links: Links, place: Place) -> Bool {
  (every each in options { may_be_at(each, steps, links, place) }) and every option: Chain {
    if may_be_at(option, steps, links, place) {
      options.has(option) or has_two(options, option.particle)
    }
  }
}

spec fn is_covered(picked: [Chain], options: [List<Chain>]) -> Bool {
  picked.size == options.size and every i in 0..options.size {
    options[i].has(picked[i]) or has_two(options[i], picked[i].particle)
  }
}

// Replaces each chain that isn't among its options by one that is, for the same particle.
spec fn nearest_pick(picked: [Chain], options: [List<Chain>]) -> [Chain] {
  require is_covered(picked, options)
  decreases picked.size

  claim is_pick(result, options) and chain.charge_of(result) == chain.charge_of(picked)
  claim every i in 0..picked.size { result[i].particle == picked[i].particle }

  last = picked.last() else return []
  at = picked.size - 1
  kept = options[at].find_where(each => each.particle == last.particle) else never
  nearest_pick(picked[..at], options[..at]) + [options[at][kept]]
}

// A product's chain is only left out behind two others, and those give the step two chains.
proof fn covered_is_enough(
  found: [Chain],
  parent: Particle,
  options: [List<Chain>],
  picked: [Chain],
) {
  require has_every_pick(found, parent, options), is_covered(picked, options)
  require chain.charge_of(picked) == parent.charge, picked.size <= Size.max_items()

  claim has_pick(found, parent, picked)

  near = nearest_pick(picked, options)
  prove every i in 0..options.size {
    every a in options[i] {
      every b in options[i] {
        if a != b and a.particle == picked[i].particle and b.particle == a.particle {
          has_two(found, parent)
        }
      }
    }
  } by {
    with_a = near.with_item_at(i, a)
    with_b = near.with_item_at(i, b)
    prove is_pick(with_a, options) and chain.charge_of(with_a) == parent.charge
    prove is_pick(with_b, options) and chain.charge_of(with_b) == parent.charge
    prove with_a.count_of(a) != with_b.count_of(a)

    // So no one chain in `found` can stand for both picks.
    prove not is_permutation(with_a, with_b)
  }
}

proof fn none_is_missed(
  steps: [Step],
  links: Links,
  at: Size,
  options: [List<Chain>],
  found: [Chain],
) {
  require at < steps.size,
    options.size == steps[at].products.size,
    are_joined(found, steps[at].parent, options)
  require every product in 0..options.size {
    are_options(options[product], steps, links, Place { step: at, product })
  }

  claim are_right(found, steps, links, at)

  prove every each in found {
    every picked: List<Chain> {
      if is_pick(picked, options) and is_permutation(picked, each.products.value) {
        can_give(steps, links, at, each)
      }
    }
  } by {
    any_order_pairs_off(picked, each.products.value, steps, links, at)
  }

  prove every whole: Chain {
    every picked: List<Chain> {
      if steps[at].parent.has(whole.particle)
          and is_covered(picked, options)
          and is_permutation(picked, whole.products.value)
          and whole.particle.charge == chain.charge_of(whole.products.value) {
        found.has(whole) or has_two(found, whole.particle)
      }
    }
  } by {
    covered_is_enough(found, whole.particle, options, picked)
    prove every each in found {
      if each.particle == whole.particle and is_permutation(picked, each.products.value) {
        each == whole
      }
    } by {
      chain.same_products_are_one_chain(each, whole)
    }
  }

  prove every whole: Chain {
    if can_give(steps, links, at, whole) {
      any picked: List<Chain> {
        is_covered(picked, options) and is_permutation(picked, whole.products.value)
      }
    }
  } by {
    prove is_covered(as_written(whole.products.value, steps, links, at), options)
  }
}

spec fn are_in_place(picked: [Chain], steps: [Step], links: Links, at: Size) -> Bool {
  picked.size <= Size.max_items() and every product in 0..picked.size {
    may_be_at(picked[product], steps, links, Place { step: at, product })
  }
}

proof fn any_order_pairs_off(
  picked: [Chain],
  chains: [Chain],
  steps: [Step],
  links: Links,
  at: Size,
) {
  require are_in_place(picked, steps, links, at),
    is_permutation(picked, chains),
    chains.size == picked.size
  decreases picked.size

  claim pair_off(chains, steps, links, at)

  last = picked.last() else return
  i = chains.find(last) else never
  any_order_pairs_off(picked[..picked.size - 1], chains.without(i), steps, links, at)
}

// Puts the chains in the order of the products that they pair off with.
spec fn as_written(chains: [Chain], steps: [Step], links: Links, at: Size) -> [Chain] {
  require chains.size <= Size.max_items(), pair_off(chains, steps, links, at)
  decreases chains.size

  claim result.size == chains.size and is_permutation(result, chains)
  claim are_in_place(result, steps, links, at)

  if chains.is_empty() { return [] }
  for i in 0..chains.size {
    if may_be_at(chains[i], steps, links, Place { step: at, product: chains.size - 1 })
        and pair_off(chains.without(i), steps, links, at) {
      return as_written(chains.without(i), steps, links, at) + [chains[i]]
    }
  }

  never
}

spec fn may_be(option: Chain, product: Product, steps: [Step], links: Links) -> Bool {
  product.choices.has(option.particle) and match product.step {
    some(next) => next < steps.size and can_give(steps, links, next, option)
    none => option.products.is_empty()
  }
}

proof fn step_ignores_order(
  a: [Step],
  a_links: Links,
  b: [Step],
  b_links: Links,
  positions: [Size],
  at: Size,
  whole: Chain,
) {
  require is_reordering(a, a_links, b, b_links, positions),
    at < a.size,
    can_give(a, a_links, at, whole)
  decreases a.size - at

  claim can_give(b, b_links, positions[at], whole)

  picked = as_written(whole.products.value, a, a_links, at)
  products = renumbered(products_of(a[at], a_links, at), positions)
  prove every product in 0..picked.size {
    may_be(picked[product], products[product], b, b_links)
  } by {
    if a_links.get(Place { step: at, product }) is some(next) {
      step_ignores_order(a, a_links, b, b_links, positions, next, picked[product])
    }
  }

  moved_products_pair_off(picked, products, b, b_links, positions[at])
  any_order_pairs_off(
    as_written(picked, b, b_links, positions[at]),
    whole.products.value,
    b,
    b_links,
    positions[at],
  )
}

proof fn moved_products_pair_off(
  picked: [Chain],
  products: [Product],
  steps: [Step],
  links: Links,
  at: Size,
) {
  require at < steps.size, products.size == picked.size, picked.size <= steps[at].products.size
  require is_permutation(products, products_of(steps[at], links, at)[..picked.size])
  require every place, step in links { place.step < step }
  require every i in 0..picked.size { may_be(picked[i], products[i], steps, links) }
  decreases picked.size

  claim pair_off(picked, steps, links, at)

  if picked.is_empty() { return }
  written = products_of(steps[at], links, at)
  last = picked.size - 1
  i = products.find(written[..picked.size][last]) else never
  moved_products_pair_off(picked.without(i), products.without(i), steps, links, at)
}
