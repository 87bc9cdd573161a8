// Lemmas for the claims about settling an entry.
part of entry

proof fn widening_loses_nothing(parent: Named, products: [Named]) {
  claim every decay: Decay {
    if is_plain_decay(decay, parent, products) { is_possible_decay(decay, parent, products) }
  }

  prove every picked: List<Particle> {
    if balance.is_pick(picked, products.map(name => name.choices)) {
      balance.is_pick(picked, products.map(name => name.choices + name.negatives))
    }
  }
}

proof fn names_are_unique(known: Table, words: [List<Glyph>], readings: [List<Named>]) {
  require are_sole_readings(known, words, readings)

  claim every names: List<Named> {
    if are_names_of(known, words, names) { names == readings.flat_map(reading => reading) }
  }

  prove every others: List<List<Named>> {
    if are_sole_readings(known, words, others) { others == readings }
  }
}
