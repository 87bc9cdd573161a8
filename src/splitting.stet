// Splits a word such as K⁻π⁺π⁺ into the table's names.
import ./decay { Particle }
import ./particles { Choices, Table }
import ./scripts { Glyph }

// One name in a word. It has `negatives` if it's open, as K̄ is.
pub data Named { choices: Choices, negatives: List<Particle> = [] }

pub fn Named.is_open(self) -> Bool { not @negatives.is_empty() }

pub fn Named.widened(self) -> Choices { @choices + @negatives }

// The last name of one way to read the start of a word. The way to read what's before that name is
// `ways[start][way]`.
data Step { name: Named, start: Size, way: Size }

// Returns the ways to read a word. It stops at two, which is enough to show that it's ambiguous.
pub fn readings(known: Table, word: [Glyph]) -> List<List<Named>> {
  if known.listed_as(word) is some(particle) { return [[Named { choices: [particle] }]] }

  // ways[end] has the ways to read word[..end].
  var ways = List.filled(word.size + 1, List<Step>())
  for start in 0..word.size {
    ways_before = if start == 0 { 1 } else { ways[start].size }
    if ways_before == 0 { continue }
    for end in start + 1..=min(word.size, start + known.longest_form) {
      for choices in known.meanings(word[start..end]) {
        name = Named { choices, negatives: known.negatives(word[start..end]) }
        for way in 0..ways_before {
          if ways[end].size < 2 { ways[end].push(Step { name, start, way }) }
        }
      }
    }
  }

  ways[word.size].map(last => names_up_to(last, ways))
}

fn names_up_to(last: Step, ways: [List<Step>]) -> List<Named> {
  var names: List<Named> = [last.name], start = last.start, way = last.way
  while start > 0 {
    step = ways[start][way]
    names.push(step.name)
    start = step.start
    way = step.way
  }

  names.reversed()
}
