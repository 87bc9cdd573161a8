import random
import ./entry
import ./helpers { answer, chain_table }
import ./modeling { Name, Reading, ascii_style, charge_of, spelled }
import ./particles { Table }
import ./table_file
import ./chain

test "a later decay has to fit just one of all the line's products, and an earlier one" {
  line = each(
    "B0 -> D+ D-, D -> K- pi+ pi+",
    "B0 -> K+ pi-, K -> K0 pi+",
    "B+ -> psi(2S) K+, J/psi -> mu mu, psi(2S) -> J/psi gamma",
    "B+ -> K+ pi0, pi0 -> gamma gamma, K+ -> pi+ pi0",
    "B+ -> K+ pi0, phi -> phi gamma",
    "B+ -> J/psi(-> mu mu) K+, J/psi -> mu mu",
    "B0 -> D pi, D+ -> K0 mu+, D- -> K0 mu-",
    "B± -> K± pi0, K+ -> mu- nu",
  )

  expect answer(chain_table(), line).starts_with("a later decay doesn't fit")
}

test "a later decay passes over a product in brackets, and finds its own in each half" {
  expect answer(chain_table(), "Bs0 -> phi(-> mu mu) phi, phi -> K+ K-")
    == "Bₛ⁰ → φ(→ K⁺ K⁻) φ(→ μ⁺ μ⁻)"
  expect answer(chain_table(), "Z -> tau+ tau-, tau± -> pi nu")
    == "Z → τ⁺(→ π⁺ ν) τ⁻ and Z → τ⁺ τ⁻(→ π⁻ ν)"
}

test "only the last comma or semicolon outside any brackets begins a later decay" {
  expect answer(chain_table(), "B+, -> J/psi K+,; J/psi -> mu mu,") == "B⁺ → J/ψ(→ μ⁺ μ⁻) K⁺"
  expect answer(chain_table(), "B+ -> J/psi; K+; J/psi -> mu mu") == "J/ψ; isn't in the table"
  expect answer(chain_table(), "B+ -> J/psi K+, {each("", "K+ J/psi", "K+J/psi")} -> mu mu")
    == "a decay has one particle before its arrow"

  expect answer(chain_table(), "B+ -> J/psi K+, J/psi(-> e e) -> mu mu")
    .starts_with("a step's brackets")
}

const rows = "name,charge\nZ,0\nX,0\nY,0\nD⁺,1\nD⁰,0\nD̄⁰,0\nD⁻,-1\nK⁺,1\nK⁰,0\nK̄⁰,0\nK⁻,-1\n"
  + "π⁺,1\nπ⁻,-1\nγ,0\n"

// Each but the first of a line's steps is typed as a later decay.
data TypedStep { parent: Name, products: List<Name> }

fn TypedStep.text(self) -> Text {
  "{@parent.typed(ascii_style)} -> {@products.map(name => name.typed(ascii_style)).join(" ")}"
}

fn sharing_a_row(steps: [TypedStep], parent: Name, reading: Reading) -> List<Place> {
  var places = List<Place>()
  for step, typed in steps {
    for product, name in typed.products {
      if name.read(reading).any(row => parent.read(reading).has(row)) {
        places.push(Place { step, product })
      }
    }
  }

  places
}

// Tries every earlier product for each later decay, and every combination of rows.
fn every_chain(steps: [TypedStep], reading: Reading) -> Set<Text> {
  var ways: List<List<Place>> = [[]]
  for at in 1..steps.size {
    places = sharing_a_row(steps[..at], steps[at].parent, reading)
    ways =
      ways.flat_map(way => places.filter(place => not way.has(place)).map(place => way + [place]))
  }

  Set.of(ways.flat_map(way => chains_from(steps, way, 0, "Z", reading)))
}

// Step n + 1 is the decay of the product at `way[n]`.
fn chains_from(
  steps: [TypedStep],
  way: [Place],
  at: Size,
  row: Str,
  reading: Reading,
) -> List<Text> {
  if not steps[at].parent.read(reading).has(row) { return [] }
  var picks: List<(Int, List<Text>)> = [(0, [])]
  for product, name in steps[at].products {
    later = way.find(Place { step: at, product })
    var options = List<(Int, Text)>()
    for each in name.read(reading) {
      texts: List<Text> = match later {
        some(n) => chains_from(steps, way, n + 1, each, reading)
        none => ["{each}()"]
      }

      options.append(texts.map(text => (charge_of(each), text)))
    }

    picks = picks.flat_map(pick => options.map(option => (pick.0 + option.0, pick.1 + [option.1])))
  }

  picks.filter(pick => pick.0 == charge_of(row)).map(pick => "{row}({pick.1.sorted().join("")})")
}

fn expect_as_papers_mean(known: Table, steps: [TypedStep]) {
  fitting = steps[1..].map(step => sharing_a_row(steps, step.parent, :plain))
  plain = every_chain(steps, :plain)
  line = steps.map(step => step.text()).join("; ")
  if fitting.any(places => places.size != 1)
      or Set.of(fitting).size < fitting.size
      or any at in 0..fitting.size { fitting[at][0].step > at } {
    expect entry.settle(known, line) fails :later_decay_misfits
    return
  }

  if plain.is_empty() {
    expect entry.settle(known, line) fails :unbalanced(_, _) | :steps_disagree
    return
  }

  meant = every_chain(steps, :as_papers_mean)
  found = entry.settle(known, line) catch problem {
    :ambiguous_signs(first, second) = problem else panic("{line} balances")
    shown = Set.of([spelled(known, first), spelled(known, second)])
    expect shown.size == 2 and meant.has_all(shown) and plain.has_any(shown)
    if steps.size > 1 { expect chain.compare(first, second) < 0 }
    return
  }

  expect (line, found.map(each => spelled(known, each))) == (line, meant.keys())
}

// Two or more products that have this charge between them.
fn with_charge(charge: Int) -> List<Name> {
  List.filled(charge.abs(), if charge > 0 { Name.plus } else { Name.minus }) + [:photon, :photon]
}

const later_parents: List<Name> = [
  :x,
  :y,
  :unsigned_d,
  :negative_d,
  :open_d,
  :unsigned_k,
  :negative_k,
  :open_k,
]

// Drawn lines would seldom balance, so this starts from rows that do.
fn draw_steps(edit rng: random.Rng) -> List<TypedStep> {
  var unused: List<Name> = [:x, :y, :unsigned_d, :open_d, :unsigned_k, :open_k]
  unused.append([Name.negative_d, :open_d, :negative_k, :open_k].filter(_ => rng.below(4) == 0))
  rng.shuffle(edit unused)
  var steps = List<TypedStep>(), decaying: List<(Name, Text)> = [(:z, "Z")]
  while not decaying.is_empty() {
    (parent, parent_row) = decaying.remove(rng.below(decaying.size))
    products = unused.split_off(max(unused.size - rng.below(5), 0))
    var charge = charge_of(parent_row)
    for name in products {
      row = rng.choice(name.read(:plain)) else panic("a name has a row")
      charge -= charge_of(row)
      if rng.below(2) == 0 { continue }
      typed = rng.choice(later_parents.filter(each => each.read(:plain).has(row)))
        else panic("a row has a name")
      decaying.push((typed, row))
    }

    steps.push(TypedStep { parent, products: products + with_charge(charge) })
  }

  steps
}

test "a chain is settled just when a paper could mean only one, whichever products decay" (
  seed: u64,
) {
  known = table_file.read(rows)
  var rng = random.new(seed)
  for _ in 0..50 {
    steps = draw_steps(edit rng)
    expect_as_papers_mean(known, steps)
    expect_as_papers_mean(known, steps.map(step => TypedStep {
      ..step,
      products: step.products.reversed(),
    }))
  }
}

// Drawn lines seldom need two later decays to move at once.
test "that holds for any two later decays, whose products are in either of two steps" {
  known = table_file.read(rows)
  d = each(Name.unsigned_d, :negative_d, :open_d)
  other = each(Name.unsigned_k, :negative_k, :open_k, :open_d)
  var splits: List<(List<Name>, List<Name>)> = [([], [])]
  for name in [Name.unsigned_d, :open_d, :unsigned_k, :open_k] {
    splits = splits.flat_map(((x, y)) => [(x + [name], y), (x, y + [name])])
  }

  for (in_x, in_y) in splits {
    for (x_pions, y_pions) in [(0, 0), (0, 1), (1, 0), (1, 1), (2, 0), (0, 2)] {
      for other_charge in [-1, 0] {
        steps = [
          TypedStep { parent: :z, products: [:x, :y] },
          TypedStep { parent: :x, products: in_x + with_charge(x_pions) },
          TypedStep { parent: :y, products: in_y + with_charge(y_pions) },
          TypedStep { parent: d, products: with_charge(-1) },
          TypedStep { parent: other, products: with_charge(other_charge) },
        ]

        expect_as_papers_mean(known, steps)
      }
    }
  }
}
