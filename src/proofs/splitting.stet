// Why keeping two ways to read each start of a word never misses a second reading.
part of splitting

spec fn names_before(ways: [List<Step>], start: Int, way: Int) -> [Named] {
  if 0 < start < ways.size and 0 <= way < ways[start].size { ways[start][way].names } else { [] }
}

spec fn is_linked(step: Step, ways: [List<Step>]) -> Bool {
  step.start < ways.size
    and (step.start == 0 or step.way < ways[step.start].size)
    and step.names == names_before(ways, step.start, step.way) + [step.name]
}

spec fn are_linked(ways: [List<Step>]) -> Bool {
  every steps in ways {
    every step in steps { is_linked(step, ways) }
  }
}

spec fn last_start(word: [Glyph], names: [Named]) -> Int {
  word.size - (names.last()?.typed.size else 0)
}

spec fn is_step(known: Table, role: Role, word: [Glyph], step: Step, ways: [List<Step>]) -> Bool {
  is_split(known, role, word, step.names)
    and is_linked(step, ways)
    and step.start == last_start(word, step.names)
}

// The steps stand for all the readings whose last name begins before `limit`.
spec fn are_steps_before(
  known: Table,
  role: Role,
  word: [Glyph],
  steps: [Step],
  limit: Int,
  ways: [List<Step>],
) -> Bool {
  steps.all_distinct(step => step.names)
    and (every step in steps {
      step.start < limit and is_step(known, role, word, step, ways)
    })
    and every names: List<Named> {
      if names.size > 0 and is_split(known, role, word, names) and last_start(word, names) < limit {
        stand_for(steps, names)
      }
    }
}

// A reading may only be left out once two others have been kept.
spec fn stand_for(steps: [Step], names: [Named]) -> Bool {
  steps.size >= 2 or (steps.size == 1 and steps[0].names == names)
}

spec fn are_ways(known: Table, role: Role, word: [Glyph], steps: [Step]) -> Bool {
  (steps.size < 2 or (steps.size == 2 and steps[0].names != steps[1].names))
    and (every step in steps { is_split(known, role, word, step.names) })
    and every names: List<Named> {
      if is_split(known, role, word, names) { stand_for(steps, names) }
    }
}

proof fn split_with_last(
  known: Table,
  role: Role,
  word: [Glyph],
  start: Size,
  names: [Named],
  name: Named,
) {
  require start <= word.size,
    is_split(known, role, word[..start], names),
    is_name(known, role, name),
    name.typed == word[start..]

  claim is_split(known, role, word, names + [name])
}

proof fn split_without_last(known: Table, role: Role, word: [Glyph], names: [Named]) {
  require names.size > 0, is_split(known, role, word, names)

  spec start = last_start(word, names)
  spec last = names[names.size - 1]
  claim 0 <= start < word.size and last.typed == word[start..] and is_name(known, role, last)
  claim is_split(known, role, word[..start], names[..names.size - 1])
    and (start == 0) == (names.size == 1)
  claim names == names[..names.size - 1] + [last]
}

spec fn is_sole_split(known: Table, word: [Glyph], names: [Named]) -> Bool {
  word.size <= Size.max_items()
    and is_split(known, :product, word, names)
    and every other: List<Named> {
      if is_split(known, :product, word, other) { other == names }
    }
}

proof fn names_have_glyphs(names: [Named]) {
  require every name in names { name.typed.size > 0 }
  decreases names.size

  claim names.size <= names.flat_map(name => name.typed).size

  if names.size > 0 { names_have_glyphs(names[..names.size - 1]) }
}

// Another way to split one name would be another way to split the word.
proof fn name_splits_alone(known: Table, word: [Glyph], names: [Named], at: Size, other: [Named]) {
  require at < names.size, is_sole_split(known, word, names)
  require is_split(known, :product, names[at].typed, other)

  claim other == [names[at]]

  spliced = names[..at] + other + names[at + 1..]
  names_have_glyphs(spliced)
  prove spliced == names  // It splits the word too, and the word has only one split.
}

// So would another way to split a copy, with the count on its first name.
proof fn copy_splits_alone(known: Table, word: [Glyph], names: [Named], at: Size, other: [Named]) {
  require at < names.size, is_sole_split(known, word, names)
  require is_split(known, :product, names[at].one_copy().typed, other)

  claim other == [names[at].one_copy()]

  name = names[at]
  if name.count == 1 {
    name_splits_alone(known, word, names, at, other)
    return
  }

  prove other == [other[0]] + other[1..]
  size = other[0].size + 1
  first = Named { ..other[0], typed: proof_only(name.typed[..size]), size, count: name.count }
  name_splits_alone(known, word, names, at, [first] + other[1..])
}

proof fn copy_is_sole_split(known: Table, word: [Glyph], names: [Named], at: Size) {
  require at < names.size, is_sole_split(known, word, names)

  spec one = names[at].one_copy()
  claim is_sole_split(known, one.typed, [one])

  prove every each: List<Named> {
    if is_split(known, :product, one.typed, each) { each == [one] }
  } by {
    copy_splits_alone(known, word, names, at, each)
  }
}

proof fn sole_split_is_sole_reading(known: Table, name: Named, other: [Named]) {
  require name.count == 1, is_sole_split(known, name.typed, [name])

  claim is_reading(known, :product, name.typed, other) == (other == [name])

  if count_before(name.typed) is some(count)
      and known.listed_as(name.typed[1..]) is some(particle) {
    counted = Named { ..name, choices: [particle], negatives: [], count }
    prove is_split(known, :product, name.typed, [counted])
  }
}
