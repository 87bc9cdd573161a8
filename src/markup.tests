// Fonts, hyphens and bars in whole entries. notation.tests has the words that they're read as.
import server/scenarios { CommandResult }
import ./entry { settle }
import ./helpers { answer, mixed_rows, sample }
import ./main { expect_run }
import ./table_file

test "the space after \\rm hides no count or doubtful +, and cuts no name in two" with scenarios {
  input = """
    B^0 \\to 3\{\\rm K}^0_S
    B^0 \\to 3\\mathrm \{K}^0_S
    \\Upsilon(4\{\\rm S}) \\to B^+ B^-
    B^0 \\to J/\{\\rm  \\psi} \{\\rm K}^0_\{\\rm S}
    \{\\rm D}^0 \\to \\pi+ \{\\rm K}
    \{\\rm D}^0 \\to \\pi+\{\\rm K}
    \{\\rm D}^0 \\to \{\\rm K}+\{\\rm \\pi}
    D^0 \\to \\pi+\\rm K

    """

  stdout = """
    B⁰ → K⁰_S K⁰_S K⁰_S  (2 entries)
      stdin:1: B^0 \\to 3\{\\rm K}^0_S
      stdin:2: B^0 \\to 3\\mathrm \{K}^0_S

    Υ(4S) → B⁺ B⁻  (1 entry)
      stdin:3: \\Upsilon(4\{\\rm S}) \\to B^+ B^-

    B⁰ → J/ψ K⁰_S  (1 entry)
      stdin:4: B^0 \\to J/\{\\rm  \\psi} \{\\rm K}^0_\{\\rm S}

    D⁰ → K⁻ π⁺  (1 entry)
      stdin:5: \{\\rm D}^0 \\to \\pi+ \{\\rm K}

    Unsettled  (3 entries)
      stdin:6: \{\\rm D}^0 \\to \\pi+\{\\rm K}
        a + or - might not be a sign, so put a space beside it
      stdin:7: \{\\rm D}^0 \\to \{\\rm K}+\{\\rm \\pi}
        a + or - might not be a sign, so put a space beside it
      stdin:8: D^0 \\to \\pi+\\rm K
        a + or - might not be a sign, so put a space beside it

    """

  expect_run(mixed_rows, input, CommandResult { exit_code: 1, stdout })
}

test "an alias with \\rm in it is one alias" with scenarios {
  rows = "name,charge,aliases\nB⁺,1,\nψ(2S),0,\\psi(2\{\\rm S}) psi'\nK⁺,1,\n"
  input = """
    B^+ \\to \\psi(2\{\\rm S}) K^+
    B+ -> K+ psi(2S)
    B+ -> psi' K+

    """

  stdout = """
    B⁺ → ψ(2S) K⁺  (3 entries)
      stdin:1: B^+ \\to \\psi(2\{\\rm S}) K^+
      stdin:2: B+ -> K+ psi(2S)
      stdin:3: B+ -> psi' K+

    """

  expect_run(rows, input, CommandResult { stdout })
}

test "the hyphen of K-star isn't a minus, though a name follows" with scenarios {
  input = """
    B0 -> K-stargamma
    B+ -> K-starplus gamma
    B+ -> eta–primeK+
    J/psi -> p-barp
    D0 -> K-minuspi-plus
    B0 -> K−starpi
    B0 -> K^-starpi
    B0 -> K-starpi

    """

  stdout = """
    B⁰ → K*⁰ γ  (1 entry)
      stdin:1: B0 -> K-stargamma

    B⁺ → K*⁺ γ  (1 entry)
      stdin:2: B+ -> K-starplus gamma

    B⁺ → η′ K⁺  (1 entry)
      stdin:3: B+ -> eta–primeK+

    J/ψ → p p̄  (1 entry)
      stdin:4: J/psi -> p-barp

    D⁰ → K⁻ π⁺  (1 entry)
      stdin:5: D0 -> K-minuspi-plus

    B⁰ → K*⁻ π⁺  (2 entries)
      stdin:6: B0 -> K−starpi
      stdin:7: B0 -> K^-starpi

    Unsettled  (1 entry)
      stdin:8: B0 -> K-starpi
        the missing signs could give B⁰ → K*⁺ π⁻ or B⁰ → K*⁰ π⁰

    """

  expect_run(mixed_rows, input, CommandResult { exit_code: 1, stdout })
}

test "a minus sign before a spelled-out star isn't dropped" {
  name = each("K^-star", "K−star")
  expect settle(sample(), "B+ -> {name} gamma") fails :unbalanced(_, _)
  expect answer(sample(), "B -> {name} gamma") == "B⁻ → K*⁻ γ"
}

test "a bar that has lost its backslash isn't put on the name before it" with scenarios {
  input = """
    B^0 \\to D^\{0}\\bar\{K}^\{0}
    B0 -> D0 Kbar\{}^0
    B0 -> D0bar K0
    B0 -> D0barK0
    B^0 \\to D^\{0}bar\{K}^\{0}
    B0 -> D0 bar\{ K}0
    B0 -> D0 bar\{\\rm K}0
    B0 -> bar\{\\rm K}0 D0
    B0 -> D0-bar\{K}0
    B0 -> D0bar\\mathrm\{K}0

    """

  stdout = """
    B⁰ → D⁰ K̄⁰  (2 entries)
      stdin:1: B^0 \\to D^\{0}\\bar\{K}^\{0}
      stdin:2: B0 -> D0 Kbar\{}^0

    B⁰ → D̄⁰ K⁰  (2 entries)
      stdin:3: B0 -> D0bar K0
      stdin:4: B0 -> D0barK0

    Unsettled  (6 entries)
      stdin:5: B^0 \\to D^\{0}bar\{K}^\{0}
        a bar before braces may have lost its backslash
      stdin:6: B0 -> D0 bar\{ K}0
        a bar before braces may have lost its backslash
      stdin:7: B0 -> D0 bar\{\\rm K}0
        a bar before braces may have lost its backslash
      stdin:8: B0 -> bar\{\\rm K}0 D0
        a bar before braces may have lost its backslash
      stdin:9: B0 -> D0-bar\{K}0
        a bar before braces may have lost its backslash
      stdin:10: B0 -> D0bar\\mathrm\{K}0
        a bar before braces may have lost its backslash

    """

  expect_run(mixed_rows, input, CommandResult { exit_code: 1, stdout })
}

test "a bar over two names is refused, though the second has its own" with scenarios {
  input = """
    \\phi \\to K^0\\overline\{K^0}
    \\phi \\to \\overline\{K^0}\\bar\{K}^0
    \\phi \\to \\overline\{K^0\\bar\{K}^0}
    \\phi \\to \\overline\{K^0 anti-K^0}
    \\phi \\to \\overline\{K^0 Kbar^0}

    """

  stdout = """
    φ → K⁰ K̄⁰  (1 entry)
      stdin:1: \\phi \\to K^0\\overline\{K^0}

    φ → K̄⁰ K̄⁰  (1 entry)
      stdin:2: \\phi \\to \\overline\{K^0}\\bar\{K}^0

    Unsettled  (3 entries)
      stdin:3: \\phi \\to \\overline\{K^0\\bar\{K}^0}
        a bar covers more than one letter
      stdin:4: \\phi \\to \\overline\{K^0 anti-K^0}
        a bar covers more than one letter
      stdin:5: \\phi \\to \\overline\{K^0 Kbar^0}
        a bar covers more than one letter

    """

  expect_run(mixed_rows, input, CommandResult { exit_code: 1, stdout })
}

test "a bar over Σ⁺ and its sign isn't read as Σ̄⁺" {
  known = table_file.read("name,charge\nZ,0\nΣ⁺,1\nΣ⁻,-1\nΣ̄⁺,1\nΣ̄⁻,-1\n")
  expect settle(known, `Z \to \Sigma^- \overline{\Sigma^+}`) fails :bad_markup(_)
  expect settle(known, `Z \to \Sigma^- \overline{\Sigma}^+`) == settle(known, "Z → Σ⁻ Σ̄⁺")
}

test "a bar that touches the next name isn't put on the one before" {
  expect settle(sample(), `B0 -> D0 bar{K}0`) fails :bad_markup(:lost_backslash)
  expect settle(sample(), `B0 -> D0 bar\rm K0`) fails :unknown_name(_)
}

test "rarer notation is read, and broken markup is reported" with scenarios {
  rows = "name,charge\nW⁻,-1\nB⁺,1\nB⁰,0\nB⁻,-1\nD⁰,0\nD̄⁰,0\nK*⁺,1\nK*⁻,-1\nK⁺,1\nK⁰,0\n"
    + "K⁻,-1\nπ⁺,1\nπ⁰,0\nπ⁻,-1\ne⁻,-1\nν̄_e,0\nγ,0\n"
  input = """
    B0 -> D0bar \{K}0
    B0 -> D0 bar K0
    W- -> e nubar\{_e}
    B+- -> K+-star gamma
    D0 -> K＋pi
    D0 → πºπº
    B^- \\to \\overline\{K^\{*+}} \\gamma
    D0 -> K^\{- pi+
    D0 -> K_\{S^0} pi0

    """

  stdout = """
    B⁰ → D̄⁰ K⁰  (2 entries)
      stdin:1: B0 -> D0bar \{K}0
      stdin:2: B0 -> D0 bar K0

    W⁻ → e⁻ ν̄_e  (1 entry)
      stdin:3: W- -> e nubar\{_e}

    B⁺ → K*⁺ γ  (1 entry)
      stdin:4: B+- -> K+-star gamma

    B⁻ → K*⁻ γ  (1 entry)
      stdin:4: B+- -> K+-star gamma

    D⁰ → K⁺ π⁻  (1 entry)
      stdin:5: D0 -> K＋pi

    D⁰ → π⁰ π⁰  (1 entry)
      stdin:6: D0 → πºπº

    Unsettled  (3 entries)
      stdin:7: B^- \\to \\overline\{K^\{*+}} \\gamma
        a bar covers a sign, which may or may not reverse the charge
      stdin:8: D0 -> K^\{- pi+
        the braces don't match
      stdin:9: D0 -> K_\{S^0} pi0
        a superscript or a subscript is inside another

    """

  expect_run(rows, input, CommandResult { exit_code: 1, stdout })
}
