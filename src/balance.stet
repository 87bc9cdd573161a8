// Fills in the charge signs that an author left out, by finding the choices that balance.
part proofs/balance

import ./decay { Decay, Particle }
import ./particles { Choices }
import ./tally { Tally }

pub type Outcome =
  | unbalanced
  | only(Decay)
  | several(Decay, Decay)  // two of them, as examples

// Which two of several decays to give. `least` takes longer, and gives each parent the two whose
// products come first in the table's order.
pub type Examples = any_two | least

// Whether `picked` has one choice for each product, in order.
pub spec fn is_pick(picked: [Particle], products: [Choices]) -> Bool {
  picked.size == products.size and every i in 0..products.size { products[i].has(picked[i]) }
}

// Whether a decay is made of these choices. Every Decay balances.
pub spec fn can_give(parent: [Particle], products: [Choices], decay: Decay) -> Bool {
  parent.has(decay.parent) and any picked: List<Particle> {
    is_pick(picked, products) and is_permutation(picked, decay.products)
  }
}

pub spec fn is_right(outcome: Outcome, parent: [Particle], products: [Choices]) -> Bool {
  match outcome {
    :unbalanced => every decay: Decay { not can_give(parent, products, decay) }
    :only(only) => every decay: Decay { can_give(parent, products, decay) == (decay == only) }
    :several(first, second) =>
      first != second and can_give(parent, products, first) and can_give(parent, products, second)
  }
}

pub fn fill_signs(parent: Choices, products: [Choices], examples: Examples = :any_two) -> Outcome {
  claim is_right(result, parent, products)

  // Sorting makes even the examples independent of the written order.
  sorted = products.sorted()
  proof choices_ignore_order(parent, sorted, products)
  search(parent, sorted, examples)
}

pub proof fn order_is_ignored(parent: Choices, a: [Choices], b: [Choices], examples: Examples) {
  require is_permutation(a, b)

  claim fill_signs(parent, a, examples) == fill_signs(parent, b, examples)

  prove identical(a.sorted(), b.sorted())
}

fn search(parent: Choices, products: [Choices], examples: Examples) -> Outcome {
  claim is_right(result, parent, products)

  by_charge = tallies_of(products, examples)
  found = decays_among(parent, by_charge)
  proof none_is_missed(parent, products, by_charge, found)
  prove every decay in found { can_give(parent, products, decay) }
  match found {
    [] => :unbalanced
    [decay] => :only(decay)
    [first, second, ..] => :several(first, second)
  }
}

// Tallies, by their total charge. Two for each charge are enough to tell one answer from several,
// since two that differ still differ with a particle added. Keeping them all would take exponential
// time.
type ByCharge = Map<Int, List<Tally>>

fn tallies_of(products: [Choices], examples: Examples) -> ByCharge {
  claim is_filed(result, products)
  claim every picked: List<Particle> {
    if is_pick(picked, products) { accounts_for(result, picked) }
  }

  var by_charge = ByCharge()
  by_charge[0] = [Tally.empty()]
  for at, choices in products {
    // Each tally is a pick of the products so far, and a pick is only left out behind two others.
    invariant is_filed(by_charge, products[..at])
    invariant every picked: List<Particle> {
      if is_pick(picked, products[..at]) { accounts_for(by_charge, picked) }
    }

    next = with_product(by_charge, choices, examples, proof_only(products[..at]))
    prove every picked: List<Particle> {
      if is_pick(picked, products[..at + 1]) { accounts_for(next, picked) }
    } by {
      prove is_pick(picked[..at], products[..at])
      longer_is_accounted_for(by_charge, next, products[..at], picked[..at], picked[at])
    }

    by_charge = next
  }

  by_charge
}

fn with_product(
  by_charge: ByCharge,
  choices: Choices,
  examples: Examples,
  earlier: ProofOnly<List<Choices>>,
) -> ByCharge {
  proved require is_filed(by_charge, earlier)
  claim is_filed(result, earlier + [choices])
  claim every charge, tallies in by_charge {
    every particle in choices { carries_over(result, charge, tallies, particle) }
  }

  var next = ByCharge()
  for charge, tallies in by_charge {
    invariant every done, its in by_charge {
      _rest.has(done) or every particle in choices { carries_over(next, done, its, particle) }
    }

    spec at_start = next
    for at, particle in choices {
      invariant is_filed(next, earlier + [choices])
      invariant only_grows(at_start, next)
      invariant every each in choices[..at] { carries_over(next, charge, tallies, each) }

      spec total = charge + particle.charge
      add_longer(edit next.get_or_insert(charge + particle.charge, []), tallies, particle, examples)
      prove every tally in tallies {
        is_pick(tally.picked + [particle], earlier + [choices])
          and charge_of(tally.picked + [particle]) == total
      }

      prove are_filed(next[total], total, earlier + [choices])
    }
  }

  next
}

fn add_longer(edit kept: List<Tally>, tallies: [Tally], particle: Particle, examples: Examples) {
  proved require are_two_at_most(kept)
  claim are_two_at_most(kept) and (kept.size == 2 or (old kept).is_prefix_of(kept))
  claim every tally in tallies { stand_for(kept, tally.picked + [particle]) }
  claim every each in kept {
    (any earlier in old kept { each.picked == earlier.picked })
      or any tally in tallies { each.picked == tally.picked + [particle] }
  }

  for tally in tallies {
    if kept.size == 2 and examples == :any_two { break }
    longer = tally.plus(particle)
    if not kept.any(each => each.agrees_with(longer)) { kept.push(longer) }
    if kept.size > 2 {
      kept.remove(kept.find_max_by(each => each.sort_key()) else never)
    }
  }
}

fn decays_among(parent: Choices, by_charge: ByCharge) -> List<Decay> {
  claim result.all_distinct(decay => decay)
  claim every decay in result {
    parent.has(decay.parent)
      and by_charge.get(decay.parent.charge) is some(tallies)
      and any tally in tallies { is_permutation(tally.picked, decay.products) }
  }

  claim every particle in parent { has_all_of(result, particle, by_charge) }

  var found = List<Decay>()
  for particle in parent {
    tallies = by_charge.get(particle.charge) else continue
    spec before = found
    for done, tally in tallies {
      invariant before.is_prefix_of(found)
      invariant every each in tallies[..done] { has_decay(found, particle, each.picked) }

      decay = Decay.of(particle, tally.particles()) else panic("a tally is filed under its charge")
      found.push_unique(decay)
    }
  }

  found
}
