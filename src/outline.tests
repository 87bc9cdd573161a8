import ./helpers { remove_picked }

const rows: List<Particle> =
  List.filled_by(5, index => Particle { index, charge: [i32(1), 0, -1, -1, 1][index] })

type Name = pion | muon | plus | zero | minus

fn Name.choices(self) -> Choices {
  match self {
    :pion => rows[..3]
    :muon => rows[3..]
    :plus => [rows[0]]
    :zero => [rows[1]]
    :minus => [rows[2]]
  }
}

fn step_of(parent: Name, products: [Name]) -> Step {
  Step { parent: parent.choices(), products: products.map(name => name.choices()) }
}

// Each step's first product decays in the next.
fn in_a_row(count: Size) -> Links {
  Map.of_pairs(List.filled_by(count - 1, step => (Place { step, product: 0 }, Size(step + 1))))
}

test "a sign in the last step decides all the others" {
  steps = List.filled(29, step_of(:muon, [:muon, :zero])) + [step_of(:muon, [:plus, :zero])]
  expect fill_signs(steps, in_a_row(30)) is [only] and only.particle == rows[4]
}

test "steps that only balance for different particles give no chain" {
  steps = [step_of(:zero, [:pion, :plus]), step_of(:pion, [:plus, :zero])]
  expect fill_signs(steps, in_a_row(2)).is_empty()
}

test "thirty steps with no signs don't take exponential time" {
  expect fill_signs(List.filled(30, step_of(:pion, [:pion, :pion, :pion])), in_a_row(30)).size == 6
}

// Writes each particle before its products, and -1 after them. These sort as chains should.
fn spelled(whole: Chain) -> List<Int> {
  [Int(whole.particle.index)] + whole.products.flat_map(product => spelled(product)) + [-1]
}

// Tries every combination of rows.
fn every_chain(steps: [Step], links: Links, at: Size?, parent: Particle) -> List<List<Int>> {
  step = at else return [[parent.index, -1]]
  if not steps[step].parent.has(parent) { return [] }
  var picks: List<List<List<Int>>> = [[]]
  for product, choices in steps[step].products {
    inner = links.get(Place { step, product })
    options = choices.flat_map(particle => every_chain(steps, links, inner, particle))
    picks = picks.flat_map(before => options.map(option => before + [option]))
  }

  balanced = picks.filter(pick => pick.sum(each => Int(rows[each[0]].charge)) == parent.charge)
  Set.of(balanced.map(pick => [Int(parent.index)] + pick.sorted().flatten() + [-1])).keys().sorted()
}

data Drawn { first: Name, second: Name, third: Name?, source: u8 }
type Few = List<Drawn> where 1 <= it.size <= 4

test "it agrees with trying every combination" (drawn: Few) {
  var steps = List<Step>(), links = Links(), free = List<Place>()
  for at, each in drawn {
    if at > 0 { links[remove_picked(edit free, each.source)] = at }
    var products: List<Choices> = [each.first.choices(), each.second.choices()]
    if each.third is some(third) { products.push(third.choices()) }
    for product in 0..products.size { free.push(Place { step: at, product }) }
    steps.push(Step { parent: rows, products })
  }

  expect fill_signs(steps, links).map(each => spelled(each))
    == rows.flat_map(parent => copy every_chain(steps, links, 0, parent).first_items(2))
}
