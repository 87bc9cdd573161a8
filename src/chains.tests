// Entries with several steps, in either form. later_decays.tests has which product a later decay
// is about.
import server/scenarios { CommandResult }
import ./entry { settle }
import ./helpers { answer, chain_rows, chain_table, groups_if_settled, remove_picked, sample }
import ./main { expect_run }
import ./modeling { Name, Reading, Typed, charge_of, spelled, unicode_style }

test "a chain has to balance at every step" with scenarios {
  input = """
    B+ -> J/psi(-> mu+ mu+) K-
    B+ -> J/psi(-> mu+ mu+) K+
    B+ -> J/psi K*(-> K+ pi-)
    B+ -> J/psi(-> gamma) K+
    B+ -> J/psi(-> mu+ X) K-

    """

  stdout = """
    Unsettled  (5 entries)
      stdin:1: B+ -> J/psi(-> mu+ mu+) K-
        the charges don't balance: B⁺ has +1, and J/ψ K⁻ have -1
      stdin:2: B+ -> J/psi(-> mu+ mu+) K+
        the charges don't balance: J/ψ has 0, and μ⁺ μ⁺ have +2
      stdin:3: B+ -> J/psi K*(-> K+ pi-)
        no choice of signs balances every step
      stdin:4: B+ -> J/psi(-> gamma) K+
        a decay has at least two products
      stdin:5: B+ -> J/psi(-> mu+ X) K-
        X isn't in the table

    """

  expect_run(chain_rows, input, CommandResult { exit_code: 1, stdout })
}

test "a chain is one group in either form, and apart from its first step" with scenarios {
  input = """
    B+ -> J/psi(-> mu+ mu-) K+
    Abe: $B^+ \\to K^+ J/\\psi\\left(\\to \\mu^-\\mu^+\\right)$
    B⁺ → K⁺J/ψ [ → μ⁺μ⁻ ]
    B+ -> J/psi K+, J/psi -> mu mu
    B+ -> J/psi, K+; J/psi -> mu+, mu-
    B+ -> J/psi(-> e+ e-)+K+
    B+ -> J/psi K+
    B+ -> mu+ mu- K+

    """

  stdout = """
    B⁺ → J/ψ(→ μ⁺ μ⁻) K⁺  (5 entries)
      stdin:1: B+ -> J/psi(-> mu+ mu-) K+
      stdin:2: Abe: $B^+ \\to K^+ J/\\psi\\left(\\to \\mu^-\\mu^+\\right)$
      stdin:3: B⁺ → K⁺J/ψ [ → μ⁺μ⁻ ]
      stdin:4: B+ -> J/psi K+, J/psi -> mu mu
      stdin:5: B+ -> J/psi, K+; J/psi -> mu+, mu-

    B⁺ → J/ψ(→ e⁺ e⁻) K⁺  (1 entry)
      stdin:6: B+ -> J/psi(-> e+ e-)+K+

    B⁺ → J/ψ K⁺  (1 entry)
      stdin:7: B+ -> J/psi K+

    B⁺ → K⁺ μ⁺ μ⁻  (1 entry)
      stdin:8: B+ -> mu+ mu- K+

    """

  expect_run(chain_rows, input, CommandResult { stdout })
}

test "the forms mix and nest, and it matters which product decays how" with scenarios {
  input = """
    B+ -> psi(2S)(-> J/psi(-> mu+ mu-) pi+ pi-) K+
    B+ -> K+ psi(2S), psi(2S) -> pi- pi+ J/psi, J/psi -> mu+ mu-
    B+ -> psi(2S)(-> pi+ J/psi pi-) K+, J/psi -> mu+ mu-
    K0 -> pi0(-> gamma gamma) pi0(-> gamma e- e+) pi0
    K0 -> pi0 pi0(-> e+ e- gamma) pi0(-> gamma gamma)
    Bs0 -> J/psi(-> mu+ mu-) phi(-> e+ e-)
    Bs0 -> phi(-> mu+ mu-) J/psi(-> e+ e-)

    """

  stdout = """
    B⁺ → ψ(2S)(→ J/ψ(→ μ⁺ μ⁻) π⁺ π⁻) K⁺  (3 entries)
      stdin:1: B+ -> psi(2S)(-> J/psi(-> mu+ mu-) pi+ pi-) K+
      stdin:2: B+ -> K+ psi(2S), psi(2S) -> pi- pi+ J/psi, J/psi -> mu+ mu-
      stdin:3: B+ -> psi(2S)(-> pi+ J/psi pi-) K+, J/psi -> mu+ mu-

    K⁰ → π⁰ π⁰(→ e⁺ e⁻ γ) π⁰(→ γ γ)  (2 entries)
      stdin:4: K0 -> pi0(-> gamma gamma) pi0(-> gamma e- e+) pi0
      stdin:5: K0 -> pi0 pi0(-> e+ e- gamma) pi0(-> gamma gamma)

    Bₛ⁰ → J/ψ(→ μ⁺ μ⁻) φ(→ e⁺ e⁻)  (1 entry)
      stdin:6: Bs0 -> J/psi(-> mu+ mu-) phi(-> e+ e-)

    Bₛ⁰ → J/ψ(→ e⁺ e⁻) φ(→ μ⁺ μ⁻)  (1 entry)
      stdin:7: Bs0 -> phi(-> mu+ mu-) J/psi(-> e+ e-)

    """

  expect_run(chain_rows, input, CommandResult { stdout })
}

test "missing signs are filled in across a whole chain" with scenarios {
  input = """
    B -> J/psi K*(-> K+ pi-)
    B0 -> D pi+, D -> K+ pi- pi
    B0 -> D pi, D- -> K+ pi- pi
    Z -> tau(-> pi nu) tau(-> pi nu)
    Z -> tau(-> pi nu) tau(-> K nu)

    """

  stdout = """
    B⁰ → J/ψ K*⁰(→ K⁺ π⁻)  (1 entry)
      stdin:1: B -> J/psi K*(-> K+ pi-)

    B⁰ → D⁻(→ K⁺ π⁻ π⁻) π⁺  (2 entries)
      stdin:2: B0 -> D pi+, D -> K+ pi- pi
      stdin:3: B0 -> D pi, D- -> K+ pi- pi

    Z → τ⁺(→ π⁺ ν) τ⁻(→ π⁻ ν)  (1 entry)
      stdin:4: Z -> tau(-> pi nu) tau(-> pi nu)

    Unsettled  (1 entry)
      stdin:5: Z -> tau(-> pi nu) tau(-> K nu)
        the missing signs could give Z → τ⁺(→ K⁺ ν) τ⁻(→ π⁻ ν) or Z → τ⁺(→ π⁺ ν) τ⁻(→ K⁻ ν)

    """

  expect_run(chain_rows, input, CommandResult { exit_code: 1, stdout })
}

test "a step that belongs to no one product is reported" with scenarios {
  input = """
    D0 -> K- pi+, D0 -> K+ pi-
    Bs0 -> phi phi, phi -> K+ K-
    B+ -> J/psi K+, J/psi -> mu+ mu-, J/psi -> e+ e-
    B+ -> J/psi K+, J/psi -> mu+ mu-, e+ e-
    B+ -> J/psi(-> mu+ mu- K+
    B+ -> (-> mu+ mu-) J/psi K+
    B+ -> J/psi K+ -> mu+ mu- K+

    """

  stdout = """
    Unsettled  (7 entries)
      stdin:1: D0 -> K- pi+, D0 -> K+ pi-
        a later decay doesn't fit just one product, so use brackets or separate lines
      stdin:2: Bs0 -> phi phi, phi -> K+ K-
        a later decay doesn't fit just one product, so use brackets or separate lines
      stdin:3: B+ -> J/psi K+, J/psi -> mu+ mu-, J/psi -> e+ e-
        a later decay doesn't fit just one product, so use brackets or separate lines
      stdin:4: B+ -> J/psi K+, J/psi -> mu+ mu-, e+ e-
        the commas may separate decays, so write one decay on each line
      stdin:5: B+ -> J/psi(-> mu+ mu- K+
        a step's brackets don't match, or follow no product
      stdin:6: B+ -> (-> mu+ mu-) J/psi K+
        a step's brackets don't match, or follow no product
      stdin:7: B+ -> J/psi K+ -> mu+ mu- K+
        there's more than one arrow

    """

  expect_run(chain_rows, input, CommandResult { exit_code: 1, stdout })
}

test "a ±, an open name and a doubtful mark count in every step" with scenarios {
  input = """
    B± -> D0(-> K∓ pi±) K±
    Upsilon(4S) -> B Bbar(-> D+ pi-)
    Upsilon(4S) -> B Bbar(-> D pi-)
    B+ -> D0(-> K+pi) pi+
    B0 -> K*0(-> K+ pi-) gamma

    """

  stdout = """
    B⁺ → D⁰(→ K⁻ π⁺) K⁺  (1 entry)
      stdin:1: B± -> D0(-> K∓ pi±) K±

    B⁻ → D⁰(→ K⁺ π⁻) K⁻  (1 entry)
      stdin:1: B± -> D0(-> K∓ pi±) K±

    Υ(4S) → B⁰ B̄⁰(→ D⁺ π⁻)  (1 entry)
      stdin:2: Upsilon(4S) -> B Bbar(-> D+ pi-)

    Unsettled  (3 entries)
      stdin:3: Upsilon(4S) -> B Bbar(-> D pi-)
        the missing signs could give Υ(4S) → B⁰ B̄⁰(→ D⁺ π⁻) or Υ(4S) → B⁺ B⁻(→ D⁰ π⁻)
      stdin:4: B+ -> D0(-> K+pi) pi+
        a + or - might not be a sign, so put a space beside it
      stdin:5: B0 -> K*0(-> K+ pi-) gamma
        K^*0 could be K*⁰ or K*₀⁰

    """

  expect_run(chain_rows, input, CommandResult { exit_code: 1, stdout })
}

test "brackets belong to the last name before them, at any depth" {
  expect answer(chain_table(), "B⁺→K⁺ψ(2S)[→π⁺J/ψ(→μμ)π⁻]") == "B⁺ → ψ(2S)(→ J/ψ(→ μ⁺ μ⁻) π⁺ π⁻) K⁺"
  expect answer(chain_table(), "B+ -> J/psi(-> mu, mu), K") == "B⁺ → J/ψ(→ μ⁺ μ⁻) K⁺"
}

test "two halves that are one chain give it once" {
  expect answer(chain_table(), "Z -> tau±(-> pi nu) tau(-> pi∓ nu)") == "Z → τ⁺(→ π⁺ ν) τ⁻(→ π⁻ ν)"
}

test "a step's brackets have to match and follow a product, whatever else is wrong" {
  line = each(
    "B+ -> K+ J/psi(-> mu mu]",
    "B+ -> K+ psi(2S)(-> J/psi[-> mu mu) gamma]",
    "B+ -> K+ J/psi(-> mu mu)(-> e e)",
    "B+ -> K+, J/psi, (-> mu mu)",
    "B+ -> K+ J/psi(-> (-> e nu) mu)",
    "B+(-> K+ pi0) -> K+ gamma",
    "X Y -> a -> b(-> c",
  )

  expect answer(chain_table(), line) == "a step's brackets don't match, or follow no product"
}

test "a chain's problems go by their kind, and then by their step's arrow" {
  expect answer(chain_table(), "X Y -> J/psi(-> a -> b) K") == "there's more than one arrow"
  expect answer(chain_table(), "B+ -> J/psi(-> X mu) Y") == "Y isn't in the table"
  expect answer(chain_table(), "B+ -> J/psi(-> mu(-> X e) mu) K(-> Y e)") == "X isn't in the table"
  expect answer(chain_table(), "B+ -> J/psi(-> X mu)") == "a decay has at least two products"
  expect answer(chain_table(), "B+ -> J/psi(-> X mu) K+, gamma").starts_with("the commas")
  expect answer(chain_table(), "B+ -> gamma K*(-> X pi0)+").starts_with("a + isn't")
  expect answer(chain_table(), "B+ -> K- J/psi(-> mu mu +)").starts_with("a + isn't")
}

test "that order holds whichever half of a ± has the problem" {
  expect answer(sample(), "D0 -> pi± K0(-> p± pi)") == "p^- isn't in the table"
  expect answer(chain_table(), "B+ -> K± D0(-> K± pi+)")
    == "the charges don't balance: B⁺ has +1, and K⁻ D⁰ have -1"
  expect answer(chain_table(), "B+ -> D0(-> pi pi) K*(-> K± pi0)")
    == "no choice of signs balances every step"
}

test "an arrow in neither form is one too many" {
  line = each(
    "B+ -> K+, psi(2S)(-> J/psi gamma, J/psi -> mu mu)",
    "B+ -> J/psi K+, (J/psi -> mu mu)",
    "B+ -> J/psi K+, J/psi -> mu mu -> e e",
    "B+, -> J/psi K+ -> mu mu K+",
  )

  expect answer(chain_table(), line) == "there's more than one arrow"
}

// A name in a drawn chain, and the positions of its products, if it has a step.
data Node { typed: Typed, products: List<Size> = [] }
data DrawnStep { source: u8, first: Typed, second: Typed }
type DrawnSteps = List<DrawnStep> where 2 <= it.size <= 3

fn nodes_of(parent: Typed, steps: [DrawnStep]) -> List<Node> {
  var nodes: List<Node> = [Node { typed: parent }], free: List<Size> = [0]
  for step in steps {
    added: List<Size> = [nodes.size, nodes.size + 1]
    source = remove_picked(edit free, step.source)
    nodes[source].products = added
    nodes.append([Node { typed: step.first }, Node { typed: step.second }])
    free.append(added)
  }

  nodes
}

fn step_text(nodes: [Node], at: Size) -> Text {
  products = nodes[at].products.map(product => {
    name = nodes[product].typed.text()
    if nodes[product].products.is_empty() { name } else { "{name}({step_text(nodes, product)})" }
  })

  "-> {products.join(" ")}"
}

fn line_of(nodes: [Node]) -> Text { "{nodes[0].typed.text()} {step_text(nodes, 0)}" }

// Tries every combination of rows. Each chain that balances is spelled, and has its charge.
fn balanced_chains(nodes: [Node], at: Size, sign: Str, reading: Reading) -> List<(Text, Int)> {
  var picks: List<List<(Text, Int)>> = [[]]
  for product in nodes[at].products {
    options = balanced_chains(nodes, product, sign, reading)
    picks = picks.flat_map(before => options.map(option => before + [option]))
  }

  var found = Set<(Text, Int)>()
  for row in nodes[at].typed.word.read(reading, sign) {
    for pick in picks {
      if not pick.is_empty() and pick.sum(each => each.1) != charge_of(row) { continue }
      found.add(("{row}({pick.map(each => each.0).sorted().join("")})", charge_of(row)))
    }
  }

  found.keys()
}

test "a chain is settled just when a paper could mean only one by it, in either order" (
  drawn: List<(Typed, DrawnSteps)>,
) {
  known = sample()
  for (parent, steps) in drawn {
    nodes = nodes_of(parent, steps)
    plain = ["⁺", "⁻"].map(sign => balanced_chains(nodes, 0, sign, :plain))
    meant = ["⁺", "⁻"].map(sign => balanced_chains(nodes, 0, sign, :as_papers_mean))
    turned = nodes.map(node => Node { ..node, products: node.products.reversed() })
    for line in [line_of(nodes), line_of(turned)] {
      if plain.any(half => half.is_empty()) {
        expect settle(known, line) fails :unbalanced(_, _) | :steps_disagree
      } else if meant.any(half => half.size > 1) {
        expect settle(known, line) fails :ambiguous_signs(_, _)
      } else {
        expect settle(known, line).map(each => spelled(known, each))
          == Set.of(plain.map(half => half[0].0)).keys()
      }
    }
  }
}

fn share_a_row(a: Name, b: Name, sign: Str) -> Bool {
  a.read(:plain, sign).any(row => b.read(:plain, sign).has(row))
}

fn may_be_negative_k(node: Node) -> Bool { node.typed.word is :open_k | :unsigned_k | :negative_k }

// Whether a chain balances if the step of `moved` belongs to another product, which is then a K⁻.
fn balances_elsewhere(nodes: [Node], moved: Size) -> Bool {
  if not may_be_negative_k(nodes[moved]) { return false }
  for at, node in nodes {
    if not may_be_negative_k(node) or not node.products.is_empty() { continue }
    if nodes[moved].products.has(at) { continue }
    var other = copy nodes
    other[at] = Node {
      typed: Typed { word: :negative_k, style: unicode_style },
      products: nodes[moved].products,
    }

    other[moved].products.clear()
    if ["⁺", "⁻"].any(sign => not balanced_chains(other, 0, sign, :as_papers_mean).is_empty()) {
      return true
    }
  }

  false
}

test "a later decay means what its brackets would, unless another product could have them" (
  drawn: List<(Typed, DrawnSteps)>,
) {
  known = sample()
  for (parent, steps) in drawn {
    nodes = nodes_of(parent, steps)
    moved =
      nodes.find_last_where(node => not node.products.is_empty()) else panic("there are steps")
    var rest = copy nodes
    rest[moved].products.clear()
    line = "{line_of(rest)}; {nodes[moved].typed.text()} {step_text(nodes, moved)}"
    candidates = rest.filter(node => node.products.is_empty())
    fits_one = ["⁺", "⁻"].all(sign => {
      candidates.count(node => share_a_row(node.typed.word, nodes[moved].typed.word, sign)) == 1
    })

    bracketed = groups_if_settled(known, line_of(nodes))
    if not fits_one {
      expect settle(known, line) fails :later_decay_misfits
    } else if bracketed is not none and balances_elsewhere(nodes, moved) {
      expect settle(known, line) fails :ambiguous_signs(_, _)
    } else {
      expect groups_if_settled(known, line) == bracketed
    }
  }
}
