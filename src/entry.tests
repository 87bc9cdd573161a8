import ./helpers { answer, groups_if_settled, picked, sample }
import ./table_file

test "one decay, as different papers type it" {
  typed = each(
    "Bₛ⁰ → J/ψ K⁺ K⁻",
    "Bs0->K- Jpsi K+",
    `$B^0_s \to J/\psi K^+K^-$`,
    "arXiv:1234, table 2: B_s ⟶ kaon minus + kaon plus + J/Psi",
  )

  expect answer(sample(), typed) == "Bₛ⁰ → J/ψ K⁺ K⁻"
}

test "a flattened name isn't settled, even where only one reading would balance" {
  expect answer(sample(), "B⁰ → K*⁰ γ") == "B⁰ → K*⁰ γ"
  expect answer(sample(), "B⁰ → K*₀ γ") == "B⁰ → K*₀⁰ γ"
  expect settle(sample(), each("B⁰ → K*0 γ", "B⁺ → K*0 γ")) fails :ambiguous_name(_, _, _)
}

test "what isn't one particle turning into several is refused" {
  expect settle(sample(), each("p e-", "label:")) fails :no_arrow
  expect settle(sample(), "B⁰ → J/ψ K⁰ → μ μ K⁰") fails :several_arrows
  expect settle(sample(), each("→ γ γ", "e+ e- → γ γ", "e+e- → γ γ")) fails :not_one_parent
  expect settle(sample(), each("K⁰ →", "K⁰ → K⁰_S")) fails :too_few_products
  expect settle(sample(), each("D⁰ → K⁻ π +", "D⁰ → + K⁻ π", "D⁰ → K⁻ + + π")) fails :stray_plus
  expect settle(sample(), each("D₀ → γ γ", "π⁰ → 2X", "π⁰ → γ γ X")) fails :unknown_name(_)
  expect settle(sample(), "π^ → γ γ^") fails :bad_markup(_)
  expect settle(sample(), [0xff]) fails :not_utf8
}

// The proof starts from tokens. This covers the text, where a word could take from the next one.
const typed_names =
  `K+ K- K± K-+ K0 K0S K-short Kstar^0 K*0 Kbar K0bar anti-K0 \bar{K}^0 \overline{K} `
    + `pi \pi^- π⁰ piplus pizero pi+- mu e- nu_e nu_mubar p pbar antiproton n eta etaprime φ photon X `
    + "K+pi mu+nu_mu p+pi K-+gamma K*0+gamma Delta++K"

type Picks = List<u8> where 2 <= it.size <= 4

test "products that are typed in another order give the same decays" (entries: List<Picks>) {
  known = sample()
  separator = each(" ", ",", " + ")
  all = typed_names.words().list()
  for picks in entries {
    words = picks.map(pick => picked(all, pick))
    for parent in ["Z", "D±", "Bbar"] {
      expected = groups_if_settled(known, "{parent} -> {words.join(separator)}")
      for reordered in [words.reversed(), words[1..] + words[..1]] {
        expect groups_if_settled(known, "{parent} -> {reordered.join(separator)}") == expected
      }
    }
  }
}

test "e and tau can be run together in either order, unless the + between them is doubtful" {
  known = table_file.read("name,charge\nZ,0\ne⁺,1\ne⁻,-1\nτ⁺,1\nτ⁻,-1\nη,0\n")
  expect settle(known, each("Z -> tau^+e", "Z -> e-tau+", "Z -> etau+"))
    == settle(known, "Z -> e tau+")
  expect settle(known, "Z -> tau+e") fails :doubtful_mark
}

test "a bar over Σ⁺ and its sign isn't read as Σ̄⁺" {
  known = table_file.read("name,charge\nZ,0\nΣ⁺,1\nΣ⁻,-1\nΣ̄⁺,1\nΣ̄⁻,-1\n")
  expect settle(known, `Z \to \Sigma^- \overline{\Sigma^+}`) fails :bad_markup(_)
  expect settle(known, `Z \to \Sigma^- \overline{\Sigma}^+`) == settle(known, "Z → Σ⁻ Σ̄⁺")
}

test "a minus sign before a spelled-out star isn't dropped" {
  name = each("K^-star", "K−star")
  expect settle(sample(), "B+ -> {name} gamma") fails :unbalanced(_, _)
  expect answer(sample(), "B -> {name} gamma") == "B⁻ → K*⁻ γ"
}

test "a bar that touches the next name isn't put on the one before" {
  expect settle(sample(), `B0 -> D0 bar{K}0`) fails :bad_markup(:lost_backslash)
  expect settle(sample(), `B0 -> D0 bar\rm K0`) fails :unknown_name(_)
}

test "names that are run together may still spell a Greek letter, and are then reported" {
  known = table_file.read("name,charge\nX,0\nΛ_b,0\nη,0\n")
  expect settle(known, "X -> etaLambda_b") == settle(known, "X -> Lambda_b eta")
  expect settle(known, "X -> Lambda_beta") fails :unknown_name(_)
}

test "a raised o is a zero whichever product comes next" {
  known = table_file.read("name,charge\nX,2\n³He,2\nπ⁰,0\n")
  expect settle(known, "X → πº³He") == settle(known, "X → ³Heπº")
}

test "what README.md says gets one reading, with no warning" {
  rows = "Z,0\nB⁺,1\nΣ⁻,-1\nΣ̄⁺,1\nΣ̄⁻,-1\nD̄⁰,0\nD⁰,0\nK̄⁰,0\nK⁰,0\nK*₀⁺,1\nK*₀⁰,0\nγ,0\n"
  known = table_file.read("name,charge\n{rows}")
  expect settle(known, "Z -> anti-Sigma+ Sigma") == settle(known, "Z → Σ̄⁺ Σ⁻")
  expect settle(known, "Z -> D0 bar K0") == settle(known, "Z → D̄⁰ K⁰")
  expect settle(known, "B+ -> K*0 gamma") == settle(known, "B⁺ → K*₀⁺ γ")
}
