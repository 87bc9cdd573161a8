import ./helpers { sample }

fn decays(line: Str) -> List<Text> {
  known = sample()
  settle(known, line).map(decay => {
    products = decay.products.map(product => known.name(product)).join(" ")
    "{known.name(decay.parent)} → {products}"
  })
}

test "one decay, as different papers type it" {
  typed = each(
    "Bₛ⁰ → J/ψ K⁺ K⁻",
    "Bs0->K- Jpsi K+",
    `$B^0_s \to J/\psi K^+K^-$`,
    "arXiv:1234, table 2: B_s ⟶ kaon minus + kaon plus + J/Psi",
  )

  expect decays(typed) == ["Bₛ⁰ → J/ψ K⁺ K⁻"]
}

test "± and ∓ expand together" {
  expect decays(each("D± → K∓ π± π±", "D+- -> K-+pi+-pi+-")) == ["D⁺ → K⁻ π⁺ π⁺", "D⁻ → K⁺ π⁻ π⁻"]
  expect decays("B⁰ → D∓ π±") == ["B⁰ → D⁻ π⁺", "B⁰ → D⁺ π⁻"]
  expect decays("Z → μ± μ∓") == ["Z → μ⁺ μ⁻"]
}

test "both halves of a ± have to balance" {
  expect decays(each("B⁺ → K± π⁰", "B⁺ → K∓ π⁰", "K⁰ → π± π±")) fails :unbalanced(_, _)
}

test "a missing sign is filled in only if there's one way to do it" {
  expect decays("J/psi -> mu mu") == ["J/ψ → μ⁺ μ⁻"]
  expect decays("W± → e ν_e") == ["W⁺ → e⁺ ν_e", "W⁻ → e⁻ ν_e"]
  expect decays("K-short → π π") fails :ambiguous_signs(_, _)
}

test "a sign that was typed is never changed to make a balance" {
  expect decays(each("Λ → p π⁺", "Δ⁺⁺ → p π⁰", "n → p positron ν_e")) fails :unbalanced(_, _)
}

test "a flattened name isn't settled, even where only one reading would balance" {
  expect decays("B⁰ → K*⁰ γ") == ["B⁰ → K*⁰ γ"]
  expect decays("B⁰ → K*₀ γ") == ["B⁰ → K*₀⁰ γ"]
  expect decays(each("B⁰ → K*0 γ", "B⁺ → K*0 γ")) fails :ambiguous_name(_, _, _)
}

test "what isn't one particle turning into several is refused" {
  expect decays(each("p e-", "label:")) fails :no_arrow
  expect decays("B⁰ → J/ψ K⁰ → μ μ K⁰") fails :several_arrows
  expect decays(each("→ γ γ", "e+ e- → γ γ", "e+e- → γ γ")) fails :not_one_parent
  expect decays(each("K⁰ →", "K⁰ → K⁰_S")) fails :too_few_products
  expect decays(each("D⁰ → K⁻ π +", "D⁰ → + K⁻ π", "D⁰ → K⁻ + + π")) fails :stray_plus
  expect decays(each("D₀ → γ γ", "π⁰ → 2γ", "π⁰ → γ γ X")) fails :unknown_name(_)
  expect decays("π^ → γ γ^") fails :bad_markup(_)
  expect settle(sample(), [0xff]) fails :not_utf8
}
