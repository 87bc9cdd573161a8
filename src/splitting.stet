// Splits a word such as K⁻π⁺π⁺ or K⁻2π⁺ into the table's names.
part proofs/splitting

import ./decay { Particle }
import ./particles { Choices, Table }
import ./scripts { Glyph }

// Only a product's name may have a count.
pub type Role = parent | product

// A name that's typed with no count has 1.
pub type Count = Int where 1 <= it <= 9

// One name in a word, of `size` glyphs with any count. It has `negatives` if it's open, as K̄ is.
pub data Named {
  typed: ProofOnly<List<Glyph>>,
  size: Size,
  choices: Choices,
  negatives: List<Particle> = [],
  count: Count = 1,
}

pub fn Named.is_open(self) -> Bool { not @negatives.is_empty() }

pub fn Named.widened(self) -> Choices { @choices + @negatives }

// Returns the count that the glyphs may begin with. No digit of a longer number is one.
fn count_before(glyphs: [Glyph]) -> Count? {
  [Glyph { char, level: :baseline }, next, ..] = glyphs else return none
  if char is not '2'..='9' or (next.level == :baseline and next.char.is_digit()) { return none }
  Int(char) - Int('0')
}

pub fn without_count(typed: [Glyph], count: Count) -> [Glyph] {
  if count == 1 { typed } else { typed[1..] }
}

// Puts that many copies in place of each counted name.
pub fn written_out(take names: List<Named>) -> List<Named> {
  claim result == copies_of(names)

  if names.all(name => name.count == 1) { return names }
  names.flat_map(name => List.filled(name.count, name.one_copy()))
}

pub spec fn copies_of(names: [Named]) -> [Named] {
  names.flat_map(name => range_list(0, name.count).map(_ => name.one_copy()))
}

// What a reviewer would type in place of a name: the rest of it, as many times as its digit says.
pub spec fn words_for(name: Named) -> [List<Glyph>] {
  if name.count == 1 or name.typed.is_empty() { return [name.typed] }
  range_list(0, Int(name.typed[0].char) - Int('0')).map(_ => copy name.typed[1..])
}

pub fn Named.one_copy(self) -> Named {
  if @count == 1 { return self }
  size: Size = @size - 1
  Named { ..self, typed: proof_only(@typed.last_items(size)), size, count: 1 }
}

// The `returns _` only rules out a name that's too long for memory.
spec fn is_name(known: Table, role: Role, name: Named) -> Bool {
  0 < name.typed.size <= Size.max_items()
    and name.size == name.typed.size
    and (name.count == 1 or (role == :product and count_before(name.typed) == name.count))
    and known.means(without_count(name.typed, name.count), name.choices)
    and known.negatives(without_count(name.typed, name.count)) returns _
    and name.negatives == known.negatives(without_count(name.typed, name.count))
}

// Whether the names make up the whole word, with nothing left over.
spec fn is_split(known: Table, role: Role, word: [Glyph], names: [Named]) -> Bool {
  names.flat_map(name => name.typed) == word and every name in names { is_name(known, role, name) }
}

// A word that the table lists is one name, and so it is after a count. That digit may still begin a
// name instead, as it would in a parent.
pub spec fn is_reading(known: Table, role: Role, word: [Glyph], names: [Named]) -> Bool {
  opaque
  if known.listed_as(word) is some(particle) { return is_just(names, word, particle, 1) }
  if role == :product
      and count_before(word) is some(count)
      and known.listed_as(word[1..]) is some(particle) {
    return is_just(names, word, particle, count) or is_split(known, :parent, word, names)
  }

  names.size > 0 and is_split(known, role, word, names)
}

spec fn is_just(names: [Named], word: [Glyph], particle: Particle, count: Int) -> Bool {
  names is [name]
    and name.typed == word
    and name.size == word.size
    and name.choices == [particle]
    and name.negatives.is_empty()
    and name.count == count
}

// The last name of one way to read the start of a word. The way to read what's before that name is
// `ways[start][way]`.
data Step { name: Named, start: Size, way: Size, names: ProofOnly<List<Named>> }

// Returns the ways to read a word. It stops at two, which is enough to show that it's ambiguous.
pub fn readings(known: Table, role: Role, word: [Glyph]) -> List<List<Named>> {
  claim every names in result { is_reading(known, role, word, names) }
  claim result.size < 2 or (result.size == 2 and result[0] != result[1])
  claim every names: List<Named> {
    if result.size < 2 and is_reading(known, role, word, names) { result.has(names) }
  }

  if known.listed_as(word) is some(particle) {
    return [[Named { typed: proof_only(word), size: word.size, choices: [particle] }]]
  }

  if role == :product
      and count_before(word) is some(count)
      and known.listed_as(word[1..]) is some(particle) {
    var found = splits(known, :parent, word)
    found.truncate(1)
    found.push([Named { typed: proof_only(word), size: word.size, choices: [particle], count }])
    return found
  }

  splits(known, role, word)
}

// If a word has one reading, so does each of its names when it's typed alone, with no count.
pub proof fn copy_reads_alone(
  known: Table,
  word: [Glyph],
  names: [Named],
  at: Size,
  other: [Named],
) {
  require word.size <= Size.max_items(), at < names.size, is_reading(known, :product, word, names)
  require every each: List<Named> {
    if is_reading(known, :product, word, each) { each == names }
  }

  spec one = names[at].one_copy()
  claim names[at].one_copy() returns _
  claim is_reading(known, :product, one.typed, other) == (other == [one])
  claim words_for(names[at]) == range_list(0, names[at].count).map(_ => one.typed)

  if known.listed_as(word) is not none { return }
  if count_before(word) is some(count) and known.listed_as(word[1..]) is some(particle) {
    whole = Named { typed: proof_only(word), size: word.size, choices: [particle], count }
    prove is_reading(known, :product, word, [whole])
    return
  }

  copy_is_sole_split(known, word, names, at)
  sole_split_is_sole_reading(known, one, other)
}

fn splits(known: Table, role: Role, word: [Glyph]) -> List<List<Named>> {
  claim every names in result { names.size > 0 and is_split(known, role, word, names) }
  claim result.size < 2 or (result.size == 2 and result[0] != result[1])
  claim every names: List<Named> {
    if result.size < 2 and names.size > 0 and is_split(known, role, word, names) {
      result.has(names)
    }
  }

  // ways[end] has the ways to read word[..end].
  var ways = List<List<Step>>()
  ways.reserve(word.size + 1)
  ways.push([])
  for end in 1..word.size + 1 {
    invariant ways.size == end and ways[0].is_empty() and are_linked(ways)

    // No start of the word loses a reading, except behind two others.
    invariant every done in 1..end { are_ways(known, role, word[..done], ways[done]) }

    ways.push(last_steps(known, role, word[..end], ways))
  }

  ways[word.size].map(last => names_up_to(last, ways))
}

fn last_steps(known: Table, role: Role, word: [Glyph], ways: [List<Step>]) -> List<Step> {
  proved require ways.size == word.size and word.size > 0
  proved require every end in 1..word.size { are_ways(known, role, word[..end], ways[end]) }
  claim are_ways(known, role, word, result) and every step in result { is_linked(step, ways) }

  var steps = List<Step>()
  for start in max(word.size - known.longest_form - 1, 0)..word.size {
    // This holds at first since no name is longer than `longest_form` and a count.
    invariant are_steps_before(known, role, word, steps, start, ways)

    add_steps(edit steps, known, role, word, start, ways)
  }

  steps.truncate(2)
  steps
}

// Adds the ways to read a word whose last name begins at `start`.
fn add_steps(
  edit steps: List<Step>,
  known: Table,
  role: Role,
  word: [Glyph],
  start: Size,
  ways: [List<Step>],
) {
  proved require start < word.size and ways.size == word.size
  proved require start == 0 or are_ways(known, role, word[..start], ways[start])
  proved require are_steps_before(known, role, word, steps, start, ways)
  claim are_steps_before(known, role, word, steps, start + 1, ways) by {
    prove every names: List<Named> {
      if names.size > 0
          and is_split(known, role, word, names)
          and last_start(word, names) == start {
        stand_for(steps, names)
      }
    } by {
      if names.size > 0 and is_split(known, role, word, names) {
        split_without_last(known, role, word, names)
      }
    }
  }

  ways_before = if start == 0 { 1 } else { ways[start].size }
  if ways_before == 0 { return }

  last_names = names_typed_as(known, role, word[start..])
  for at, name in last_names {
    invariant (old steps).is_prefix_of(steps) and steps.all_distinct(step => step.names)
    invariant every step in steps {
      is_step(known, role, word, step, ways)
        and (step.start < start or (step.start == start and last_names[..at].has(step.name)))
    }

    invariant steps.size >= at and (at == 0 or steps.size >= ways_before)
    invariant at == 0 or any step in steps {
      step.start == start and step.way == 0 and step.name == last_names[0]
    }

    spec before = steps
    for way in 0..ways_before {
      invariant steps.size == before.size + way and before.is_prefix_of(steps)
      invariant every done in 0..way {
        steps[before.size + done].name == name
          and steps[before.size + done].way == done
          and steps[before.size + done].start == start
      }

      invariant every step in steps { is_step(known, role, word, step, ways) }

      proof split_with_last(known, role, word, start, names_before(ways, start, way), name)
      steps.push(Step {
        name,
        start,
        way,
        names: proof_only(names_before(ways, start, way) + [name]),
      })
    }

    prove steps[before.size].start == start
      and steps[before.size].way == 0
      and steps[before.size].name == name
  }
}

// Returns the ways to read all of the glyphs as one name.
fn names_typed_as(known: Table, role: Role, typed: [Glyph]) -> List<Named> {
  proved require typed.size > 0
  claim result.all_distinct(name => name)
  claim every name in result { name.typed == typed and is_name(known, role, name) }
  claim every name: Named {
    if name.typed == typed and is_name(known, role, name) { result.has(name) }
  }

  var names = names_with_count(known, typed, 1)
  if role == :product and count_before(typed) is some(count) {
    names.append(names_with_count(known, typed, count))
  }

  names
}

fn names_with_count(known: Table, typed: [Glyph], count: Count) -> List<Named> {
  proved require typed.size > 0, count == 1 or count_before(typed) == count
  claim result.all_distinct(name => name)
  claim every name in result {
    name.typed == typed and name.count == count and is_name(known, :product, name)
  }

  claim every name: Named {
    if name.typed == typed and name.count == count and is_name(known, :product, name) {
      result.has(name)
    }
  }

  bare = without_count(typed, count)
  if bare.size > known.longest_form { return [] }

  meanings = known.meanings(bare)
  spec all = meanings
  var names = List<Named>()
  for at, choices in take meanings {
    invariant names.map(name => name.choices) == all[..at]
    invariant every name in names {
      name.typed == typed and name.count == count and is_name(known, :product, name)
    }

    negatives = known.negatives(bare)
    names.push(Named { typed: proof_only(typed), size: typed.size, choices, negatives, count })
  }

  names
}

fn names_up_to(last: Step, ways: [List<Step>]) -> List<Named> {
  proved require are_linked(ways) and is_linked(last, ways)
  claim result == last.names

  var names: List<Named> = [last.name], start = last.start, way = last.way
  while start > 0 {
    invariant names_before(ways, start, way) + names.reversed() == last.names

    step = ways[start][way]
    names.push(step.name)
    start = step.start
    way = step.way
  }

  names.reverse()
  names
}
