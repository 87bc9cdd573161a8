// Which chains an outline stands for, said without the search that finds them.
part of outline

// Whether a chain is one way to fill in the signs of step `at`, and of the steps that follow from
// it.
pub spec fn can_give(steps: [Step], links: Links, at: Size, whole: Chain) -> Bool {
  decreases (max(steps.size - at, 0), 2, 0)

  at < steps.size
    and steps[at].parent.has(whole.particle)
    and whole.particle.charge == chain.charge_of(whole.products.value)
    and whole.products.size == steps[at].products.size
    and pair_off(whole.products.value, steps, links, at)
}

// Whether the chains, in some order, may be the first so many products of step `at`.
spec fn pair_off(chains: [Chain], steps: [Step], links: Links, at: Size) -> Bool {
  require chains.size <= Size.max_items()
  decreases (max(steps.size - at, 0), 1, chains.size)

  chains.is_empty() or any i in 0..chains.size {
    may_be_at(chains[i], steps, links, Place { step: at, product: chains.size - 1 })
      and pair_off(chains.without(i), steps, links, at)
  }
}

spec fn may_be_at(option: Chain, steps: [Step], links: Links, place: Place) -> Bool {
  decreases (max(steps.size - place.step, 0), 0, 0)

  place.step < steps.size
    and place.product < steps[place.step].products.size
    and steps[place.step].products[place.product].has(option.particle)
    and match links.get(place) {
      some(next) => place.step < next < steps.size and can_give(steps, links, next, option)
      none => option.products.is_empty()
    }
}

// Each that's found is such a chain, and one is only left out behind two others with its parent.
pub spec fn are_right(found: [Chain], steps: [Step], links: Links, at: Size) -> Bool {
  (every each in found { can_give(steps, links, at, each) }) and every whole: Chain {
    if can_give(steps, links, at, whole) { found.has(whole) or has_two(found, whole.particle) }
  }
}

pub spec fn has_two(found: [Chain], parent: Particle) -> Bool {
  any a in found {
    any b in found { a != b and a.particle == parent and b.particle == parent }
  }
}

// A product, and the step in which it decays.
spec data Product { choices: Choices, step: Size? }

spec fn products_of(step: Step, links: Links, at: Size) -> [Product] {
  range_list(0, step.products.size).map(product => {
    Product { choices: step.products[product], step: links.get(Place { step: at, product }) }
  })
}

spec fn renumbered(products: [Product], positions: [Size]) -> [Product] {
  products.map(product => Product {
    ..product,
    step: if product.step is some(step) { positions.get(step) } else { none },
  })
}

// Whether `b` is `a` with each step's products in any order. Their brackets move with them, so step
// `at` of `a` is step `positions[at]` of `b`.
pub spec fn is_reordering(
  a: [Step],
  a_links: Links,
  b: [Step],
  b_links: Links,
  positions: [Size],
) -> Bool {
  positions.size == a.size
    and (every place, step in b_links { place.step < step })
    and every at in 0..a.size {
      positions[at] < b.size
        and b[positions[at]].parent == a[at].parent
        and is_permutation(
          renumbered(products_of(a[at], a_links, at), positions),
          products_of(b[positions[at]], b_links, positions[at]),
        )
    }
}
