import server/scenarios { CommandResult, run_command, write_file }
import ./helpers { answer, mesons, sample }
import ./main { expect_run, with_tool }
import ./table_file

test "one decay, as different papers type it" {
  typed = each(
    "Bₛ⁰ → J/ψ K⁺ K⁻",
    "Bs0->K- Jpsi K+",
    `$B^0_s \to J/\psi K^+K^-$`,
    "arXiv:1234, table 2: B_s ⟶ kaon minus + kaon plus + J/Psi",
  )

  expect answer(sample(), typed) == "Bₛ⁰ → J/ψ K⁺ K⁻"
}

test "a flattened name isn't settled, even where only one reading would balance" {
  expect answer(sample(), "B⁰ → K*⁰ γ") == "B⁰ → K*⁰ γ"
  expect answer(sample(), "B⁰ → K*₀ γ") == "B⁰ → K*₀⁰ γ"
  expect settle(sample(), each("B⁰ → K*0 γ", "B⁺ → K*0 γ")) fails :ambiguous_name(_, _, _)
}

test "what isn't one particle turning into several is refused" {
  expect settle(sample(), each("p e-", "label:")) fails :no_arrow
  expect settle(sample(), "B⁰ → J/ψ K⁰ → μ μ K⁰") fails :several_arrows
  expect settle(sample(), each("→ γ γ", "e+ e- → γ γ", "e+e- → γ γ")) fails :not_one_parent
  expect settle(sample(), each("K⁰ →", "K⁰ → K⁰_S")) fails :too_few_products
  expect settle(sample(), each("D⁰ → K⁻ π +", "D⁰ → + K⁻ π", "D⁰ → K⁻ + + π")) fails :stray_plus
  expect settle(sample(), each("D₀ → γ γ", "π⁰ → 2X", "π⁰ → γ γ X")) fails :unknown_name(_)
  expect settle(sample(), "π^ → γ γ^") fails :bad_markup(_)
  expect settle(sample(), [0xff]) fails :not_utf8
}

test "what README.md says gets one reading, with no warning" {
  rows = "Z,0\nB⁺,1\nΣ⁻,-1\nΣ̄⁺,1\nΣ̄⁻,-1\nD̄⁰,0\nD⁰,0\nK̄⁰,0\nK⁰,0\nK*₀⁺,1\nK*₀⁰,0\nγ,0\n"
  known = table_file.read("name,charge\n{rows}")
  expect settle(known, "Z -> anti-Sigma+ Sigma") == settle(known, "Z → Σ̄⁺ Σ⁻")
  expect settle(known, "Z -> D0 bar K0") == settle(known, "Z → D̄⁰ K⁰")
  expect settle(known, "B+ -> K*0 gamma") == settle(known, "B⁺ → K*₀⁺ γ")
}

test "a label or a comment doesn't swallow the entry beside a stray line break" with scenarios {
  line_break = each("\r", "\u{b}", "\u{c}", "\u{85}", "\u{2028}", "\u{2029}")
  first = each("Abe: D0 -> K- pi+", "# My list")
  with_tool(() => {
    write_file("table.csv", mesons)
    ran = run_command("-t table.csv", input: "{first}{line_break}Lee: D0 -> K+ pi-\n")
    expect ran.exit_code == 1 and ran.stdout.starts_with("Unsettled  (1 entry)\n  stdin:1: {first}")
    expect ran.stdout.ends_with(
      "K+ pi-\n    this may be several lines, so end each with LF or CR LF\n"
    )
  })
}

test "a line may begin or end with a stray line break" with scenarios {
  stdout = "η → γ γ  (1 entry)\n  stdin:2: η → γγ\n"
  expect_run(mesons, "\u{c}# Page 2\r\r\n\u{c}η → γγ\r", CommandResult { stdout })
}

test "a comment is still one after a byte-order mark, where two files were joined" with scenarios {
  stdout = "η → γ γ  (1 entry)\n  stdin:1: η → γγ\n"
  expect_run(mesons, "\u{feff}η → γγ\n\u{feff}# Withdrawn: η → γγ\n", CommandResult { stdout })
}
