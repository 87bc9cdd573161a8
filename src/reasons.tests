import ./helpers { answer, sample }

test "an imbalance shows both charges, or the choices that were tried" {
  expect answer(sample(), "Lambda -> p pi+")
    == "the charges don't balance: Λ has 0, and p π⁺ have +2"
  expect answer(sample(), "B+ -> K± pi0")
    == "the charges don't balance: B⁺ has +1, and K⁻ π⁰ have -1"
  expect answer(sample(), "K+ -> mu mu")
    == "no choice of signs balances the charges of K⁺ → [μ⁺|μ⁻] [μ⁺|μ⁻]"
}

test "an ambiguity shows two of its readings" {
  expect answer(sample(), "B0 -> K*0 gamma") == "K^*0 could be K*⁰ or [K*₀⁺|K*₀⁰|K*₀⁻]"
  expect answer(sample(), "K0S -> pi pi")
    == "the missing signs could give K⁰_S → π⁺ π⁻ or K⁰_S → π⁰ π⁰"
}

test "an unknown name is shown as it was read, with any lookalike" {
  expect answer(sample(), "X(3872) -> gamma gamma") == "X(3872) isn't in the table"
  expect answer(sample(), "D₀ -> K- pi+")
    == "D_0 isn't in the table (D⁰ has different superscripts or subscripts)"
}

test "a problem with the markup or the layout is put into words" {
  expect answer(sample(), "K0 -> γ γ}") == "the braces don't match"
  expect answer(sample(), "K0 -> π0 -> γ γ") == "there's more than one arrow"
  expect answer(sample(), "e+ e- -> γ γ") == "a decay has one particle before its arrow"
  expect answer(sample(), "K0 -> γ") == "a decay has at least two products"
}
