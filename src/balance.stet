// Fills in the charge signs that an author left out, by finding the choices that balance.
import ./decay { Decay, Particle }
import ./particles { Choices }

pub type Outcome =
  | unbalanced
  | only(Decay)
  | several(Decay, Decay)  // two of them, as examples

pub fn fill_signs(parent: Choices, products: [Choices]) -> Outcome {
  // Sorting makes even the examples independent of the written order.
  search(parent, products.sorted())
}

pub proof fn order_is_ignored(parent: Choices, a: [Choices], b: [Choices]) {
  require is_permutation(a, b)

  claim fill_signs(parent, a) == fill_signs(parent, b)

  prove identical(a.sorted(), b.sorted())
}

// How many of each particle were chosen. π⁺ π⁻ and π⁻ π⁺ are one Tally.
type Tally = Map<Particle, Int>

fn search(parent: Choices, products: [Choices]) -> Outcome {
  var by_charge = Map<Int, List<Tally>>()
  by_charge[0] = [Tally()]
  for choices in products { by_charge = with_product(by_charge, choices) }

  var found = List<Decay>()
  for particle in parent {
    tallies = by_charge.get(particle.charge) else continue
    for tally in tallies {
      found.push(Decay.of(particle, listed(tally)) else panic("a tally is filed under its charge"))
    }
  }

  match found {
    [] => :unbalanced
    [decay] => :only(decay)
    [first, second, ..] => :several(first, second)
  }
}

// Two tallies for each total charge are enough to tell one answer from several, since two that
// differ still differ with a particle added. Keeping them all would take exponential time.
fn with_product(by_charge: Map<Int, List<Tally>>, choices: Choices) -> Map<Int, List<Tally>> {
  var next = Map<Int, List<Tally>>()
  for charge, tallies in by_charge {
    for particle in choices {
      edit kept = next.get_or_insert(charge + particle.charge, [])
      for tally in tallies {
        if kept.size == 2 { break }
        var longer = tally
        longer.increment(particle)
        kept.push_unique(longer)
      }
    }
  }

  next
}

fn listed(tally: Tally) -> List<Particle> {
  var particles = List<Particle>()
  for particle, count in tally { particles.grow_by(count, particle) }
  particles
}
