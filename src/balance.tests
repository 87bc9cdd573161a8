const pi_plus = Particle { index: 0, charge: 1 }
const pi_zero = Particle { index: 1, charge: 0 }
const pi_minus = Particle { index: 2, charge: -1 }
const mu_plus = Particle { index: 3, charge: 1 }
const mu_minus = Particle { index: 4, charge: -1 }
const delta = Particle { index: 5, charge: 2 }

type Written = pion | muon | plus | zero | minus | double

fn Written.choices(self) -> Choices {
  match self {
    :pion => [pi_plus, pi_zero, pi_minus]
    :muon => [mu_plus, mu_minus]
    :plus => [pi_plus]
    :zero => [pi_zero]
    :minus => [pi_minus]
    :double => [delta]
  }
}

fn fill(parent: Written, products: [Written]) -> Outcome {
  fill_signs(parent.choices(), products.map(product => product.choices()))
}

test "two orders of the same signs are one answer" {
  expect fill(:zero, [:muon, :muon]) is :only(decay) and decay.products == [mu_plus, mu_minus]
}

test "the parent's sign is filled in too" {
  expect fill(:pion, [:plus, :zero]) is :only(decay) and decay.parent == pi_plus
}

test "no answer and several answers are told apart" {
  expect fill(:plus, [:muon, :muon]) == :unbalanced
  expect fill(:zero, [:pion, :pion]) is :several(_, _)
  expect fill(:pion, [:muon, :zero]) is :several(_, _)
}

test "a hundred missing signs don't take exponential time" {
  expect fill(:zero, List.filled(100, Written.muon)) is :only(_)
  expect fill(:zero, List.filled(100, Written.pion)) is :several(_, _)
}

type Few = List<Written> where it.size <= 6

test "it agrees with trying every combination" (parent: Written, products: Few) {
  var combinations: List<List<Particle>> = [[]]
  for product in products {
    combinations = combinations.flat_map(before => product.choices().map(next => before + [next]))
  }

  var balanced = Set<(Particle, List<Particle>)>()
  for particle in parent.choices() {
    for chosen in combinations {
      if chosen.sum(each => Int(each.charge)) == particle.charge {
        balanced.add((particle, chosen.sorted_by(each => each.index)))
      }
    }
  }

  found: List<Decay> = match fill(parent, products) {
    :unbalanced => []
    :only(decay) => [decay]
    :several(first, second) => [first, second]
  }

  expect Set.of(found).size == min(balanced.size, 2)
  expect found.all(decay => balanced.has((decay.parent, decay.products)))

  choices = products.map(product => product.choices())
  for particle in parent.choices() {
    :several(a, b) = fill_signs([particle], choices, :least) else continue
    expect [(particle, a.products), (particle, b.products)].sorted()
      == balanced.keys().filter(each => each.0 == particle).sorted()[..2]
  }
}

test "a choice that's offered twice is still one answer" {
  expect fill_signs([pi_zero, pi_zero], [[mu_plus, mu_plus], [mu_minus]]) is :only(_)
}
