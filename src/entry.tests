import ./helpers { answer, groups_if_settled, picked, remove_picked, sample }
import ./modeling { Name, Reading, Typed, charge_of, spelled, unicode_style }
import ./table_file

test "one decay, as different papers type it" {
  typed = each(
    "Bₛ⁰ → J/ψ K⁺ K⁻",
    "Bs0->K- Jpsi K+",
    `$B^0_s \to J/\psi K^+K^-$`,
    "arXiv:1234, table 2: B_s ⟶ kaon minus + kaon plus + J/Psi",
  )

  expect answer(sample(), typed) == "Bₛ⁰ → J/ψ K⁺ K⁻"
}

test "a flattened name isn't settled, even where only one reading would balance" {
  expect answer(sample(), "B⁰ → K*⁰ γ") == "B⁰ → K*⁰ γ"
  expect answer(sample(), "B⁰ → K*₀ γ") == "B⁰ → K*₀⁰ γ"
  expect settle(sample(), each("B⁰ → K*0 γ", "B⁺ → K*0 γ")) fails :ambiguous_name(_, _, _)
}

test "what isn't one particle turning into several is refused" {
  expect settle(sample(), each("p e-", "label:")) fails :no_arrow
  expect settle(sample(), "B⁰ → J/ψ K⁰ → μ μ K⁰") fails :several_arrows
  expect settle(sample(), each("→ γ γ", "e+ e- → γ γ", "e+e- → γ γ")) fails :not_one_parent
  expect settle(sample(), each("K⁰ →", "K⁰ → K⁰_S")) fails :too_few_products
  expect settle(sample(), each("D⁰ → K⁻ π +", "D⁰ → + K⁻ π", "D⁰ → K⁻ + + π")) fails :stray_plus
  expect settle(sample(), each("D₀ → γ γ", "π⁰ → 2X", "π⁰ → γ γ X")) fails :unknown_name(_)
  expect settle(sample(), "π^ → γ γ^") fails :bad_markup(_)
  expect settle(sample(), [0xff]) fails :not_utf8
}

// The proof starts from tokens. This covers the text, where a word could take from the next one.
const typed_names =
  `K+ K- K± K-+ K0 K0S K-short Kstar^0 K*0 Kbar K0bar anti-K0 \bar{K}^0 \overline{K} `
    + `pi \pi^- π⁰ piplus pizero pi+- mu e- nu_e nu_mubar p pbar antiproton n eta etaprime φ photon X `
    + "K+pi mu+nu_mu p+pi K-+gamma K*0+gamma Delta++K"

type Picks = List<u8> where 2 <= it.size <= 4

test "products that are typed in another order give the same decays" (entries: List<Picks>) {
  known = sample()
  separator = each(" ", ",", " + ")
  all = typed_names.words().list()
  for picks in entries {
    words = picks.map(pick => picked(all, pick))
    for parent in ["Z", "D±", "Bbar"] {
      expected = groups_if_settled(known, "{parent} -> {words.join(separator)}")
      for reordered in [words.reversed(), words[1..] + words[..1]] {
        expect groups_if_settled(known, "{parent} -> {reordered.join(separator)}") == expected
      }
    }
  }
}

test "e and tau can be run together in either order, unless the + between them is doubtful" {
  known = table_file.read("name,charge\nZ,0\ne⁺,1\ne⁻,-1\nτ⁺,1\nτ⁻,-1\nη,0\n")
  expect settle(known, each("Z -> tau^+e", "Z -> e-tau+", "Z -> etau+"))
    == settle(known, "Z -> e tau+")
  expect settle(known, "Z -> tau+e") fails :doubtful_mark
}

test "a bar over Σ⁺ and its sign isn't read as Σ̄⁺" {
  known = table_file.read("name,charge\nZ,0\nΣ⁺,1\nΣ⁻,-1\nΣ̄⁺,1\nΣ̄⁻,-1\n")
  expect settle(known, `Z \to \Sigma^- \overline{\Sigma^+}`) fails :bad_markup(_)
  expect settle(known, `Z \to \Sigma^- \overline{\Sigma}^+`) == settle(known, "Z → Σ⁻ Σ̄⁺")
}

test "a minus sign before a spelled-out star isn't dropped" {
  name = each("K^-star", "K−star")
  expect settle(sample(), "B+ -> {name} gamma") fails :unbalanced(_, _)
  expect answer(sample(), "B -> {name} gamma") == "B⁻ → K*⁻ γ"
}

test "a bar that touches the next name isn't put on the one before" {
  expect settle(sample(), `B0 -> D0 bar{K}0`) fails :bad_markup(:lost_backslash)
  expect settle(sample(), `B0 -> D0 bar\rm K0`) fails :unknown_name(_)
}

test "names that are run together may still spell a Greek letter, and are then reported" {
  known = table_file.read("name,charge\nX,0\nΛ_b,0\nη,0\n")
  expect settle(known, "X -> etaLambda_b") == settle(known, "X -> Lambda_b eta")
  expect settle(known, "X -> Lambda_beta") fails :unknown_name(_)
}

test "a raised o is a zero whichever product comes next" {
  known = table_file.read("name,charge\nX,2\n³He,2\nπ⁰,0\n")
  expect settle(known, "X → πº³He") == settle(known, "X → ³Heπº")
}

test "what README.md says gets one reading, with no warning" {
  rows = "Z,0\nB⁺,1\nΣ⁻,-1\nΣ̄⁺,1\nΣ̄⁻,-1\nD̄⁰,0\nD⁰,0\nK̄⁰,0\nK⁰,0\nK*₀⁺,1\nK*₀⁰,0\nγ,0\n"
  known = table_file.read("name,charge\n{rows}")
  expect settle(known, "Z -> anti-Sigma+ Sigma") == settle(known, "Z → Σ̄⁺ Σ⁻")
  expect settle(known, "Z -> D0 bar K0") == settle(known, "Z → D̄⁰ K⁰")
  expect settle(known, "B+ -> K*0 gamma") == settle(known, "B⁺ → K*₀⁺ γ")
}

// A name in a drawn chain, and the positions of its products, if it has a step.
data Node { typed: Typed, products: List<Size> = [] }
data DrawnStep { source: u8, first: Typed, second: Typed }
type DrawnSteps = List<DrawnStep> where 2 <= it.size <= 3

fn nodes_of(parent: Typed, steps: [DrawnStep]) -> List<Node> {
  var nodes: List<Node> = [Node { typed: parent }], free: List<Size> = [0]
  for step in steps {
    added: List<Size> = [nodes.size, nodes.size + 1]
    source = remove_picked(edit free, step.source)
    nodes[source].products = added
    nodes.append([Node { typed: step.first }, Node { typed: step.second }])
    free.append(added)
  }

  nodes
}

fn step_text(nodes: [Node], at: Size) -> Text {
  products = nodes[at].products.map(product => {
    name = nodes[product].typed.text()
    if nodes[product].products.is_empty() { name } else { "{name}({step_text(nodes, product)})" }
  })

  "-> {products.join(" ")}"
}

fn line_of(nodes: [Node]) -> Text { "{nodes[0].typed.text()} {step_text(nodes, 0)}" }

// Tries every combination of rows. Each chain that balances is spelled, and has its charge.
fn balanced_chains(nodes: [Node], at: Size, sign: Str, reading: Reading) -> List<(Text, Int)> {
  var picks: List<List<(Text, Int)>> = [[]]
  for product in nodes[at].products {
    options = balanced_chains(nodes, product, sign, reading)
    picks = picks.flat_map(before => options.map(option => before + [option]))
  }

  var found = Set<(Text, Int)>()
  for row in nodes[at].typed.word.read(reading, sign) {
    for pick in picks {
      if not pick.is_empty() and pick.sum(each => each.1) != charge_of(row) { continue }
      found.add(("{row}({pick.map(each => each.0).sorted().join("")})", charge_of(row)))
    }
  }

  found.keys()
}

test "a chain is settled just when a paper could mean only one by it, in either order" (
  drawn: List<(Typed, DrawnSteps)>,
) {
  known = sample()
  for (parent, steps) in drawn {
    nodes = nodes_of(parent, steps)
    plain = ["⁺", "⁻"].map(sign => balanced_chains(nodes, 0, sign, :plain))
    meant = ["⁺", "⁻"].map(sign => balanced_chains(nodes, 0, sign, :as_papers_mean))
    turned = nodes.map(node => Node { ..node, products: node.products.reversed() })
    for line in [line_of(nodes), line_of(turned)] {
      if plain.any(half => half.is_empty()) {
        expect settle(known, line) fails :unbalanced(_, _) | :steps_disagree
      } else if meant.any(half => half.size > 1) {
        expect settle(known, line) fails :ambiguous_signs(_, _)
      } else {
        expect settle(known, line).map(each => spelled(known, each))
          == Set.of(plain.map(half => half[0].0)).keys()
      }
    }
  }
}

fn share_a_row(a: Name, b: Name, sign: Str) -> Bool {
  a.read(:plain, sign).any(row => b.read(:plain, sign).has(row))
}

fn may_be_negative_k(node: Node) -> Bool { node.typed.word is :open_k | :unsigned_k | :negative_k }

// Whether a chain balances if the step of `moved` belongs to another product, which is then a K⁻.
fn balances_elsewhere(nodes: [Node], moved: Size) -> Bool {
  if not may_be_negative_k(nodes[moved]) { return false }
  for at, node in nodes {
    if not may_be_negative_k(node) or not node.products.is_empty() { continue }
    if nodes[moved].products.has(at) { continue }
    var other = copy nodes
    other[at] = Node {
      typed: Typed { word: :negative_k, style: unicode_style },
      products: nodes[moved].products,
    }

    other[moved].products.clear()
    if ["⁺", "⁻"].any(sign => not balanced_chains(other, 0, sign, :as_papers_mean).is_empty()) {
      return true
    }
  }

  false
}

test "a later decay means what its brackets would, unless another product could have them" (
  drawn: List<(Typed, DrawnSteps)>,
) {
  known = sample()
  for (parent, steps) in drawn {
    nodes = nodes_of(parent, steps)
    moved =
      nodes.find_last_where(node => not node.products.is_empty()) else panic("there are steps")
    var rest = copy nodes
    rest[moved].products.clear()
    line = "{line_of(rest)}; {nodes[moved].typed.text()} {step_text(nodes, moved)}"
    candidates = rest.filter(node => node.products.is_empty())
    fits_one = ["⁺", "⁻"].all(sign => {
      candidates.count(node => share_a_row(node.typed.word, nodes[moved].typed.word, sign)) == 1
    })

    bracketed = groups_if_settled(known, line_of(nodes))
    if not fits_one {
      expect settle(known, line) fails :later_decay_misfits
    } else if bracketed is not none and balances_elsewhere(nodes, moved) {
      expect settle(known, line) fails :ambiguous_signs(_, _)
    } else {
      expect groups_if_settled(known, line) == bracketed
    }
  }
}
