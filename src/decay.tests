const kaon = Particle { index: 0, charge: 0 }
const pi_plus = Particle { index: 1, charge: 1 }
const pi_minus = Particle { index: 2, charge: -1 }
const pi_zero = Particle { index: 3, charge: 0 }

test "a decay is the same in any order" {
  expect Decay.of(kaon, [pi_minus, pi_plus])?.products == [pi_plus, pi_minus]
  expect Decay.of(kaon, [pi_minus, pi_plus]) == Decay.of(kaon, [pi_plus, pi_minus])
}

test "a repeated product counts each time" {
  expect Decay.of(kaon, [pi_zero, pi_zero]) != Decay.of(kaon, [pi_zero, pi_zero, pi_zero])
  expect Decay.of(kaon, [pi_plus, pi_minus, pi_plus]) is none
}

test "large charges don't wrap around to a balance" {
  lowest = Particle { index: 4, charge: i32.min_value() }
  expect Decay.of(kaon, [lowest, lowest]) is none
}
