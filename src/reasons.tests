import ./helpers { answer, chain_table, sample }

test "an imbalance shows both charges, or the choices that were tried" {
  expect answer(sample(), "Lambda -> p pi+")
    == "the charges don't balance: Λ has 0, and p π⁺ have +2"
  expect answer(sample(), "B+ -> K± pi0")
    == "the charges don't balance: B⁺ has +1, and K⁻ π⁰ have -1"
  expect answer(sample(), "K+ -> mu mu")
    == "no choice of signs balances the charges of K⁺ → [μ⁺|μ⁻] [μ⁺|μ⁻]"
}

test "an ambiguity shows two of its readings" {
  expect answer(sample(), "B0 -> K*0 gamma") == "K^*0 could be K*⁰ or [K*₀⁺|K*₀⁰|K*₀⁻]"
  expect answer(sample(), "K0S -> pi pi")
    == "the missing signs could give K⁰_S → π⁺ π⁻ or K⁰_S → π⁰ π⁰"
}

test "an unknown name is shown as it was read, with any lookalike" {
  expect answer(sample(), "X(3872) -> gamma gamma") == "X(3872) isn't in the table"
  expect answer(sample(), "D₀ -> K- pi+")
    == "D_0 isn't in the table (D⁰ has different superscripts or subscripts)"
}

test "a problem with the markup or the layout is put into words" {
  expect answer(sample(), "K0 -> γ γ}") == "the braces don't match"
  expect answer(sample(), "K0 -> π0 -> γ γ") == "there's more than one arrow"
  expect answer(sample(), "e+ e- -> γ γ") == "a decay has one particle before its arrow"
  expect answer(sample(), "K0 -> γ") == "a decay has at least two products"
}

test "brackets belong to the last name before them, at any depth" {
  expect answer(chain_table(), "B⁺→K⁺ψ(2S)[→π⁺J/ψ(→μμ)π⁻]") == "B⁺ → ψ(2S)(→ J/ψ(→ μ⁺ μ⁻) π⁺ π⁻) K⁺"
  expect answer(chain_table(), "B+ -> J/psi(-> mu, mu), K") == "B⁺ → J/ψ(→ μ⁺ μ⁻) K⁺"
}

test "two halves that are one chain give it once" {
  expect answer(chain_table(), "Z -> tau±(-> pi nu) tau(-> pi∓ nu)") == "Z → τ⁺(→ π⁺ ν) τ⁻(→ π⁻ ν)"
}

test "a step's brackets have to match and follow a product, whatever else is wrong" {
  line = each(
    "B+ -> K+ J/psi(-> mu mu]",
    "B+ -> K+ psi(2S)(-> J/psi[-> mu mu) gamma]",
    "B+ -> K+ J/psi(-> mu mu)(-> e e)",
    "B+ -> K+, J/psi, (-> mu mu)",
    "B+ -> K+ J/psi(-> (-> e nu) mu)",
    "B+(-> K+ pi0) -> K+ gamma",
    "X Y -> a -> b(-> c",
  )

  expect answer(chain_table(), line) == "a step's brackets don't match, or follow no product"
}

test "a chain's problems go by their kind, and then by their step's arrow" {
  expect answer(chain_table(), "X Y -> J/psi(-> a -> b) K") == "there's more than one arrow"
  expect answer(chain_table(), "B+ -> J/psi(-> X mu) Y") == "Y isn't in the table"
  expect answer(chain_table(), "B+ -> J/psi(-> mu(-> X e) mu) K(-> Y e)") == "X isn't in the table"
  expect answer(chain_table(), "B+ -> J/psi(-> X mu)") == "a decay has at least two products"
  expect answer(chain_table(), "B+ -> J/psi(-> X mu) K+, gamma").starts_with("the commas")
  expect answer(chain_table(), "B+ -> gamma K*(-> X pi0)+").starts_with("a + isn't")
  expect answer(chain_table(), "B+ -> K- J/psi(-> mu mu +)").starts_with("a + isn't")
}

test "that order holds whichever half of a ± has the problem" {
  expect answer(sample(), "D0 -> pi± K0(-> p± pi)") == "p^- isn't in the table"
  expect answer(chain_table(), "B+ -> K± D0(-> K± pi+)")
    == "the charges don't balance: B⁺ has +1, and K⁻ D⁰ have -1"
  expect answer(chain_table(), "B+ -> D0(-> pi pi) K*(-> K± pi0)")
    == "no choice of signs balances every step"
}

test "a later decay has to fit just one of all the line's products, and an earlier one" {
  line = each(
    "B0 -> D+ D-, D -> K- pi+ pi+",
    "B0 -> K+ pi-, K -> K0 pi+",
    "B+ -> psi(2S) K+, J/psi -> mu mu, psi(2S) -> J/psi gamma",
    "B+ -> K+ pi0, pi0 -> gamma gamma, K+ -> pi+ pi0",
    "B+ -> K+ pi0, phi -> phi gamma",
    "B+ -> J/psi(-> mu mu) K+, J/psi -> mu mu",
    "B0 -> D pi, D+ -> K0 mu+, D- -> K0 mu-",
    "B± -> K± pi0, K+ -> mu- nu",
  )

  expect answer(chain_table(), line).starts_with("a later decay doesn't fit")
}

test "a later decay passes over a product in brackets, and finds its own in each half" {
  expect answer(chain_table(), "Bs0 -> phi(-> mu mu) phi, phi -> K+ K-")
    == "Bₛ⁰ → φ(→ K⁺ K⁻) φ(→ μ⁺ μ⁻)"
  expect answer(chain_table(), "Z -> tau+ tau-, tau± -> pi nu")
    == "Z → τ⁺(→ π⁺ ν) τ⁻ and Z → τ⁺ τ⁻(→ π⁻ ν)"
}

test "only the last comma or semicolon outside any brackets begins a later decay" {
  expect answer(chain_table(), "B+, -> J/psi K+,; J/psi -> mu mu,") == "B⁺ → J/ψ(→ μ⁺ μ⁻) K⁺"
  expect answer(chain_table(), "B+ -> J/psi; K+; J/psi -> mu mu") == "J/ψ; isn't in the table"
  expect answer(chain_table(), "B+ -> J/psi K+, {each("", "K+ J/psi", "K+J/psi")} -> mu mu")
    == "a decay has one particle before its arrow"

  expect answer(chain_table(), "B+ -> J/psi K+, J/psi(-> e e) -> mu mu")
    .starts_with("a step's brackets")
}

test "an arrow in neither form is one too many" {
  line = each(
    "B+ -> K+, psi(2S)(-> J/psi gamma, J/psi -> mu mu)",
    "B+ -> J/psi K+, (J/psi -> mu mu)",
    "B+ -> J/psi K+, J/psi -> mu mu -> e e",
    "B+, -> J/psi K+ -> mu mu K+",
  )

  expect answer(chain_table(), line) == "there's more than one arrow"
}
