// Splits a word such as K⁻π⁺π⁺ into the table's names.
import ./particles { Choices, Table }
import ./scripts { Glyph }

// The last name of one way to read the start of a word. The way to read what's before that name is
// `ways[start][way]`.
data Step { choices: Choices, start: Size, way: Size }

// Returns the ways to read a word. It stops at two, which is enough to show that it's ambiguous.
pub fn readings(known: Table, word: [Glyph]) -> List<List<Choices>> {
  if known.listed_as(word) is some(particle) { return [[[particle]]] }

  // ways[end] has the ways to read word[..end].
  var ways = List.filled(word.size + 1, List<Step>())
  for start in 0..word.size {
    ways_before = if start == 0 { 1 } else { ways[start].size }
    if ways_before == 0 { continue }
    for end in start + 1..=min(word.size, start + known.longest_form) {
      for choices in known.meanings(word[start..end]) {
        for way in 0..ways_before {
          if ways[end].size < 2 { ways[end].push(Step { choices, start, way }) }
        }
      }
    }
  }

  ways[word.size].map(last => names_up_to(last, ways))
}

fn names_up_to(last: Step, ways: [List<Step>]) -> List<Choices> {
  var names: List<Choices> = [last.choices], start = last.start, way = last.way
  while start > 0 {
    step = ways[start][way]
    names.push(step.choices)
    start = step.start
    way = step.way
  }

  names.reversed()
}
