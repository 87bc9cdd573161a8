// A rival is another decay that balances if open names are read as their negative rows.
part of entry

fn rival_of(decay: Decay, parent: Named, products: [Named]) -> Decay? {
  claim if every other: Decay { is_plain_decay(other, parent, products) == (other == decay) } {
    (result is none) == is_sole_decay(decay, parent, products)
  }

  claim if result is some(rival) {
    rival != decay and is_possible_decay(rival, parent, products)
  }

  proof widening_loses_nothing(parent, products)
  if not parent.is_open() and products.all(name => not name.is_open()) { return none }

  widened = products.map(name => name.widened())
  prove widened == products.map(name => name.choices + name.negatives)
  outcome = balance.fill_signs(parent.widened(), widened)
  :several(first, second) = outcome else return none
  if first == decay { second } else { first }
}
