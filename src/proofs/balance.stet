// Why keeping two tallies for each charge never misses a second decay.
part of balance

spec fn charge_of(picked: [Particle]) -> Int { picked.sum(particle => Int(particle.charge)) }

spec fn are_two_at_most(tallies: [Tally]) -> Bool {
  tallies.size < 2
    or (tallies.size == 2 and not is_permutation(tallies[0].picked, tallies[1].picked))
}

spec fn are_filed(tallies: [Tally], charge: Int, products: [Choices]) -> Bool {
  are_two_at_most(tallies) and every tally in tallies {
    is_pick(tally.picked, products) and charge_of(tally.picked) == charge
  }
}

spec fn is_filed(by_charge: ByCharge, products: [Choices]) -> Bool {
  every charge, tallies in by_charge { are_filed(tallies, charge, products) }
}

// A pick may only be left out once two others have been kept.
spec fn stand_for(tallies: [Tally], picked: [Particle]) -> Bool {
  tallies.size >= 2 or (tallies.size == 1 and is_permutation(tallies[0].picked, picked))
}

spec fn accounts_for(by_charge: ByCharge, picked: [Particle]) -> Bool {
  by_charge.get(charge_of(picked)) is some(tallies) and stand_for(tallies, picked)
}

spec fn carries_over(next: ByCharge, charge: Int, tallies: [Tally], particle: Particle) -> Bool {
  next.get(charge + particle.charge) is some(kept)
    and every tally in tallies { stand_for(kept, tally.picked + [particle]) }
}

spec fn only_grows(before: ByCharge, after: ByCharge) -> Bool {
  every charge, tallies in before {
    after.get(charge) is some(kept) and (kept.size >= 2 or tallies.is_prefix_of(kept))
  }
}

spec fn has_decay(found: [Decay], parent: Particle, picked: [Particle]) -> Bool {
  any decay in found {
    decay.parent == parent and is_permutation(picked, decay.products)
  }
}

spec fn has_all_of(found: [Decay], parent: Particle, by_charge: ByCharge) -> Bool {
  every tally in by_charge.get(parent.charge) else [] { has_decay(found, parent, tally.picked) }
}

proof fn none_is_missed(parent: Choices, products: [Choices], by_charge: ByCharge, found: [Decay]) {
  require is_filed(by_charge, products)
  require every picked: List<Particle> {
    if is_pick(picked, products) { accounts_for(by_charge, picked) }
  }

  require every particle in parent { has_all_of(found, particle, by_charge) }

  claim every wanted: Decay {
    if found.size < 2 and can_give(parent, products, wanted) { found.has(wanted) }
  } by {
    prove every picked: List<Particle> {
      if found.size < 2
          and parent.has(wanted.parent)
          and is_pick(picked, products)
          and is_permutation(picked, wanted.products) {
        found.has(wanted)
      }
    } by {
      tallies = by_charge[wanted.parent.charge]
      prove has_decay(found, wanted.parent, tallies[0].picked)
      if tallies.size >= 2 { prove has_decay(found, wanted.parent, tallies[1].picked) }
      prove is_permutation(tallies[0].picked, picked)
      decay.same_particles_are_one_decay(found[0], wanted)
    }
  }
}

proof fn longer_is_accounted_for(
  by_charge: ByCharge,
  next: ByCharge,
  products: [Choices],
  picked: [Particle],
  particle: Particle,
) {
  require is_filed(by_charge, products), accounts_for(by_charge, picked)
  require carries_over(next, charge_of(picked), by_charge[charge_of(picked)], particle)

  claim accounts_for(next, picked + [particle])

  tallies = by_charge[charge_of(picked)]
  if tallies.size >= 2 {
    prove not is_permutation(tallies[0].picked + [particle], tallies[1].picked + [particle])
  }
}

pub proof fn choices_ignore_order(parent: [Particle], a: [Choices], b: [Choices]) {
  require is_permutation(a, b)

  claim every decay: Decay { can_give(parent, a, decay) == can_give(parent, b, decay) }

  prove every picked: List<Particle> {
    if is_pick(picked, a) {
      any other: List<Particle> { is_pick(other, b) and is_permutation(other, picked) }
    }
  } by {
    prove is_pick(reordered(picked, a, b), b)
  }

  prove every picked: List<Particle> {
    if is_pick(picked, b) {
      any other: List<Particle> { is_pick(other, a) and is_permutation(other, picked) }
    }
  } by {
    prove is_pick(reordered(picked, b, a), a)
  }
}

// Moves each picked particle to where its choices are in `b`.
spec fn reordered(picked: [Particle], a: [Choices], b: [Choices]) -> [Particle] {
  require is_permutation(a, b), is_pick(picked, a)
  decreases b.size

  claim is_pick(result, b) and is_permutation(result, picked)

  proof permutation_size(a, b)

  last = b.last() else return []
  proof permutation_has_same_items(a, b)
  at = a.find(last) else never
  prove is_permutation(a.without(at), b[..b.size - 1])
  prove is_pick(picked.without(at), a.without(at))
  reordered(picked.without(at), a.without(at), b[..b.size - 1]) + [picked[at]]
}
