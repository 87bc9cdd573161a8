// Why an entry with counts means what it does written out.
part of entry

// The harm to rule out: a count puts an entry in a group that it wouldn't join written out.
pub proof fn counts_stand_for_copies(known: Table, counted: Written, plain: Written) {
  require counted.is_written_out_as(known, :upper, plain)
  require counted.is_written_out_as(known, :lower, plain)

  claim if counted.settle(known) returns _ { not (plain.settle(known) fails _) }
  claim if plain.settle(known) returns _ { not (counted.settle(known) fails _) }
  claim if counted.settle(known) returns decays and plain.settle(known) returns others {
    decays == others
  }

  meaning_ignores_counts(known, :upper, counted, plain)
  meaning_ignores_counts(known, :lower, counted, plain)
  meaning_is_unique(known, :upper, plain)
  meaning_is_unique(known, :lower, plain)
}

proof fn meaning_ignores_counts(known: Table, half: Half, counted: Written, plain: Written) {
  require counted.is_written_out_as(known, half, plain)

  claim every decay: Decay {
    counted.means(known, half, decay) == plain.means(known, half, decay)
  }

  from = counted.products.map(word => as_in(half, word))
  to = plain.products.map(word => as_in(half, word))
  prove every readings: List<List<Named>> {
    if are_sole_readings(known, from, readings) and to == words_for_all(readings) {
      every names: List<Named> {
        are_names_of(known, from, names) == are_names_of(known, to, names)
      }
    }
  } by {
    copies = readings.flat_map(reading => copies_of(reading))
    words_read_as_copies(known, from, readings)
    singles_are_their_copies(copies)
    names_are_unique(known, from, readings)
    names_are_unique(known, to, singles(copies))
  }
}

// Whether each word can only be read as the name in its position, which has no count.
spec fn are_one_each(known: Table, words: [List<Glyph>], names: [Named]) -> Bool {
  words.size == names.size and every i in 0..words.size {
    names[i].count == 1 and is_sole_reading(known, :product, words[i], [names[i]])
  }
}

spec fn singles(names: [Named]) -> [List<Named>] { names.map(name => alone(name)) }

spec fn alone(name: Named) -> List<Named> { [name] }

proof fn singles_are_their_copies(names: [Named]) {
  require every name in names { name.count == 1 }
  decreases names.size

  claim singles(names).flat_map(reading => copies_of(reading)) == names

  last = names.last() else return
  singles_are_their_copies(names[..names.size - 1])
  prove copies_of([last]) == [last]
}

proof fn words_read_as_copies(known: Table, words: [List<Glyph>], readings: [List<Named>]) {
  require are_sole_readings(known, words, readings)
  decreases words.size

  claim are_one_each(
    known,
    words_for_all(readings),
    readings.flat_map(reading => copies_of(reading)),
  )

  names = readings.last() else return
  last = words.size - 1
  words_read_as_copies(known, words[..last], readings[..last])
  names_read_as_copies(known, words[last], names, names.size)
  prove names[..names.size] == names
}

proof fn names_read_as_copies(known: Table, word: [Glyph], names: [Named], end: Size) {
  require is_sole_reading(known, :product, word, names), end <= names.size
  decreases end

  claim are_one_each(
    known,
    names[..end].flat_map(name => splitting.words_for(name)),
    copies_of(names[..end]),
  )

  if end == 0 { return }
  names_read_as_copies(known, word, names, end - 1)
  name = names[end - 1]
  splitting.copy_reads_alone(known, word, names, end - 1, [])
  one = name.one_copy()
  prove every other: List<Named> {
    splitting.is_reading(known, :product, one.typed, other) == (other == [one])
  } by {
    splitting.copy_reads_alone(known, word, names, end - 1, other)
  }

  prove is_sole_reading(known, :product, one.typed, [one])
}
