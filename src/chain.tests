const kaon = Particle { index: 0, charge: 0 }
const pion = Particle { index: 1, charge: 0 }
const positron = Particle { index: 2, charge: 1 }
const electron = Particle { index: 3, charge: -1 }
const photon = Particle { index: 4, charge: 0 }

fn step(parent: Particle, products: [Particle]) -> Chain {
  Chain.of_decay(Decay.of(parent, products) else panic("a test's step balances"))
}

test "products go by row, then with no step, then by their own products" {
  products: List<Chain> = [
    step(kaon, [photon, photon]),
    Chain.with_no_step(pion),
    step(pion, [photon, electron, positron]),
    step(pion, [photon, photon]),
    step(pion, [photon, photon, photon]),
  ]

  at = each(0..5)
  turned = products[at..] + products[..at]
  expect Chain.of(kaon, turned)?.products.value == products
  expect Chain.of(kaon, turned.reversed()) == Chain.of(kaon, products)
}

test "it matters which product has which step" {
  expect Chain.of(kaon, [step(kaon, [positron, electron]), step(pion, [photon, photon])])
    != Chain.of(kaon, [step(pion, [positron, electron]), step(kaon, [photon, photon])])
}

test "a step has to balance" {
  expect Chain.of(kaon, [step(positron, [positron, photon]), Chain.with_no_step(photon)]) is none
}
