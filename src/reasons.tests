import ./helpers { sample }

fn reason(line: Str) -> Text {
  known = sample()
  _ = entry.settle(known, line) catch problem { return explain(known, problem) }
  "settled"
}

test "an imbalance shows both charges, or the choices that were tried" {
  expect reason("Lambda -> p pi+") == "the charges don't balance: Λ has 0, and p π⁺ have +2"
  expect reason("B+ -> K± pi0") == "the charges don't balance: B⁺ has +1, and K⁻ π⁰ have -1"
  expect reason("K+ -> mu mu") == "no choice of signs balances the charges of K⁺ → [μ⁺|μ⁻] [μ⁺|μ⁻]"
}

test "an ambiguity shows two of its readings" {
  expect reason("B0 -> K*0 gamma") == "K^*0 could be K*⁰ or [K*₀⁺|K*₀⁰|K*₀⁻]"
  expect reason("K0S -> pi pi") == "the missing signs could give K⁰_S → π⁺ π⁻ or K⁰_S → π⁰ π⁰"
}

test "an open name's reason has the neutral reading first" {
  expect reason(each("phi -> K Kbar", "φ → K̄K"))
    == "the missing signs could give φ → K⁰ K̄⁰ or φ → K⁺ K⁻"
}

test "any other problem, in either half of a ±, comes before an open name's" {
  expect reason("D+ -> Kbar pi+ pi")
    == "the missing signs could give D⁺ → K̄⁰ π⁺ π⁰ or D⁺ → K⁻ π⁺ π⁺"
  expect reason("D± -> Kbar pi+ pi")
    == "no choice of signs balances the charges of D⁻ → K̄⁰ π⁺ [π⁺|π⁰|π⁻]"
}

test "an unknown name is shown as it was read, with any lookalike" {
  expect reason("X(3872) -> gamma gamma") == "X(3872) isn't in the table"
  expect reason("D₀ -> K- pi+")
    == "D_0 isn't in the table (D⁰ has different superscripts or subscripts)"
}
