// A name such as K̄ may also be its negative row, so an entry is unsettled if that gives a rival.
// The models in signs.tests, chains.tests and later_decays.tests have open names too.
import server/scenarios { CommandResult }
import ./doubtful_marks { doubt }
import ./helpers { answer, chain_table, mesons, mixed_rows, sample }
import ./main { expect_run }

test "B B̄ isn't pooled with B⁰ B̄⁰" with scenarios {
  input = "Υ(4S) → B B̄\nUpsilon(4S) -> B0 B0bar\nΥ(4S) → B⁺B⁻\n"
  stdout = """
    Υ(4S) → B⁰ B̄⁰  (1 entry)
      stdin:2: Upsilon(4S) -> B0 B0bar

    Υ(4S) → B⁺ B⁻  (1 entry)
      stdin:3: Υ(4S) → B⁺B⁻

    Unsettled  (1 entry)
      stdin:1: Υ(4S) → B B̄
        the missing signs could give Υ(4S) → B⁰ B̄⁰ or Υ(4S) → B⁺ B⁻

    """

  expect_run(mesons, input, CommandResult { exit_code: 1, stdout })
}

test "an open name is settled only if its negative row can't balance" with scenarios {
  input = "D0 -> Kbar pi\nD^0 \\to \\pi\\bar\{K}\nD+ -> anti-K pi\nD0 -> Kbar0 pi\n"
  stdout = """
    D⁺ → K̄⁰ π⁺  (1 entry)
      stdin:3: D+ -> anti-K pi

    D⁰ → K̄⁰ π⁰  (1 entry)
      stdin:4: D0 -> Kbar0 pi

    Unsettled  (2 entries)
      stdin:1: D0 -> Kbar pi
        the missing signs could give D⁰ → K̄⁰ π⁰ or D⁰ → K⁻ π⁺
      stdin:2: D^0 \\to \\pi\\bar\{K}
        the missing signs could give D⁰ → K̄⁰ π⁰ or D⁰ → K⁻ π⁺

    """

  expect_run(mesons, input, CommandResult { exit_code: 1, stdout })
}

test "an open name may be the parent, or in one half of a ±" with scenarios {
  input = "Bbar -> D pi-\nBbar -> D+ pi-\nD± -> Kbar pi\n"
  stdout = """
    B̄⁰ → D⁺ π⁻  (1 entry)
      stdin:2: Bbar -> D+ pi-

    Unsettled  (2 entries)
      stdin:1: Bbar -> D pi-
        the missing signs could give B̄⁰ → D⁺ π⁻ or B⁻ → D⁰ π⁻
      stdin:3: D± -> Kbar pi
        the missing signs could give D⁻ → K̄⁰ π⁻ or D⁻ → K⁻ π⁰

    """

  expect_run(mesons, input, CommandResult { exit_code: 1, stdout })
}

test "the negative row settles nothing, and a name with no bar isn't open" with scenarios {
  input = "B0 -> Dbar pi+\nB+ -> D K+\n"
  stdout = """
    B⁺ → D⁰ K⁺  (1 entry)
      stdin:2: B+ -> D K+

    Unsettled  (1 entry)
      stdin:1: B0 -> Dbar pi+
        the charges don't balance: B⁰ has 0, and D̄⁰ π⁺ have +1

    """

  expect_run(mesons, input, CommandResult { exit_code: 1, stdout })
}

test "a name with several barred rows, or one that's listed, isn't open" with scenarios {
  baryons = "name,charge\nJ/ψ,0\nΣ⁺,1\nΣ⁰,0\nΣ⁻,-1\nΣ̄⁻,-1\nΣ̄⁰,0\nΣ̄⁺,1\nΛ,0\nΛ̄,0\n"
  input = "J/psi -> Sigma+ Sigmabar\nJ/ψ → Λ Λ̄\n"
  stdout = """
    J/ψ → Σ⁺ Σ̄⁻  (1 entry)
      stdin:1: J/psi -> Sigma+ Sigmabar

    J/ψ → Λ Λ̄  (1 entry)
      stdin:2: J/ψ → Λ Λ̄

    """

  expect_run(baryons, input, CommandResult { stdout })
}

test "an open name's reason has the neutral reading first" {
  expect answer(sample(), each("phi -> K Kbar", "φ → K̄K"))
    == "the missing signs could give φ → K⁰ K̄⁰ or φ → K⁺ K⁻"
}

test "any other problem, in either half of a ±, comes before an open name's" {
  expect answer(sample(), "D+ -> Kbar pi+ pi")
    == "the missing signs could give D⁺ → K̄⁰ π⁺ π⁰ or D⁺ → K⁻ π⁺ π⁺"
  expect answer(sample(), "D± -> Kbar pi+ pi")
    == "no choice of signs balances the charges of D⁻ → K̄⁰ π⁺ [π⁺|π⁰|π⁻]"
}

test "an open name counts in any step, but only if a whole chain balances with its negative row" {
  expect answer(chain_table(), "Z -> gamma B0(-> Dbar pi)")
    == "the missing signs could give Z → B⁰(→ D̄⁰ π⁰) γ or Z → B⁰(→ D⁻ π⁺) γ"
  expect answer(chain_table(), "Z -> B Bbar, Bbar -> D pi-")
    == "the missing signs could give Z → B⁰ B̄⁰(→ D⁺ π⁻) or Z → B⁺ B⁻(→ D⁰ π⁻)"
  expect answer(chain_table(), each("Z -> B Bbar, Bbar -> D+ pi-", "Z -> B Bbar, Bbar0 -> D pi-"))
    == "Z → B⁰ B̄⁰(→ D⁺ π⁻)"
}

test "an open name's two chains are in the table's order" {
  expect answer(sample(), "Z -> B Bbar(-> D pi-)")
    == "the missing signs could give Z → B⁺ B⁻(→ D⁰ π⁻) or Z → B⁰ B̄⁰(→ D⁺ π⁻)"
}

test "a negative row never settles a chain" {
  expect answer(chain_table(), "B0 -> Dbar pi+, D- -> K0 e-")
    .starts_with("a later decay doesn't fit")
  expect answer(chain_table(), "B0 -> Dbar(-> K0 e-) pi")
    .starts_with("the charges don't balance: D̄⁰")
}

test "a later decay's open parent may be another product" {
  expect answer(chain_table(), "B- -> Dbar0 D-, Dbar -> K+ pi-") == "B⁻ → D̄⁰(→ K⁺ π⁻) D⁻"
  expect answer(chain_table(), "B- -> Dbar0 D-, Dbar -> K pi-")
    == "the missing signs could give B⁻ → D̄⁰ D⁻(→ K⁰ π⁻) or B⁻ → D̄⁰(→ K⁺ π⁻) D⁻"
}

test "an open product may be the one that decays, unless it has brackets or comes too late" {
  expect answer(sample(), "B- -> D Dbar, D -> K- pi0")
    == "the missing signs could give B⁻ → D⁰ D⁻(→ K⁻ π⁰) or B⁻ → D̄⁰ D⁻(→ K⁻ π⁰)"
  expect answer(sample(), "B- -> D Dbar(-> K+ pi-), D- -> K- pi0") == "B⁻ → D̄⁰(→ K⁺ π⁻) D⁻(→ K⁻ π⁰)"
  expect answer(sample(), "Z -> D K, D- -> mu- pi0, K -> Dbar pi+") == "Z → D⁻(→ π⁰ μ⁻) K⁺(→ D̄⁰ π⁺)"
  expect answer(sample(), "Z -> D K, K -> Dbar pi+, D- -> mu- pi0")
    == "the missing signs could give Z → D⁰ K⁰(→ D⁻(→ π⁰ μ⁻) π⁺) or Z → D⁻(→ π⁰ μ⁻) K⁺(→ D̄⁰ π⁺)"
}

test "another chain may only balance if two later decays move" {
  expect answer(
    sample(),
    "Z -> phi(-> D Kbar e+) eta(-> K Dbar e+), D- -> e- gamma, K- -> mu- gamma",
  )
    == "the missing signs could give Z → φ(→ D⁰ K⁻(→ μ⁻ γ) e⁺) η(→ D⁻(→ e⁻ γ) K⁰ e⁺)"
      + " or Z → φ(→ D⁻(→ e⁻ γ) K̄⁰ e⁺) η(→ D̄⁰ K⁻(→ μ⁻ γ) e⁺)"
  expect answer(
    sample(),
    "Z -> phi(-> pi+gamma K e-) eta(-> K+gamma pi e-), pi0 -> 2gamma, K0 -> 2gamma",
  ) == doubt
}

test "the other chain that's shown is the first, whatever the order of the products" {
  first_step = each("Z -> D Dbar K Kbar 2e+", "Z -> 2e+ Kbar K Dbar D")
  expect answer(sample(), "{first_step}, D- -> e- gamma, K- -> mu- gamma")
    == "the missing signs could give Z → D⁺ D⁻(→ e⁻ γ) K⁻ K⁻(→ μ⁻ γ) e⁺ e⁺"
      + " or Z → D̄⁰ D⁻(→ e⁻ γ) K̄⁰ K⁻(→ μ⁻ γ) e⁺ e⁺"
}

test "a chain that moves no later decay is shown if there is one, in either half of a ±" {
  expect answer(sample(), "B- -> D Dbar pi, D- -> e- gamma")
    == "the missing signs could give B⁻ → D̄⁰ D⁻(→ e⁻ γ) π⁰ or B⁻ → D⁻ D⁻(→ e⁻ γ) π⁺"
  expect answer(sample(), "B± -> D Dbar e+ pi, D- -> e- gamma")
    == "the missing signs could give B⁻ → D̄⁰ D⁻(→ e⁻ γ) π⁻ e⁺ or B⁻ → D⁻ D⁻(→ e⁻ γ) π⁰ e⁺"
}

test "a later decay isn't tied to one product if an open name could be the one that decays"
    with scenarios {
  input = """
    B- -> D- Dbar, D- -> K+ pi- pi-
    B- -> D Dbar0, D- -> K+ pi- pi-
    B- -> D(-> K+ pi- pi-) Dbar
    B- -> D Dbar, D- -> K+ pi- pi-
    B- -> Dbar D, D- -> K+ pi- pi-
    B0 -> D Dbar K+, D- -> K+ pi- pi-
    B- -> D0 Dbar, D- -> K+ pi- pi-

    """

  stdout = """
    B⁻ → D̄⁰ D⁻(→ K⁺ π⁻ π⁻)  (3 entries)
      stdin:1: B- -> D- Dbar, D- -> K+ pi- pi-
      stdin:2: B- -> D Dbar0, D- -> K+ pi- pi-
      stdin:3: B- -> D(-> K+ pi- pi-) Dbar

    Unsettled  (4 entries)
      stdin:4: B- -> D Dbar, D- -> K+ pi- pi-
        the missing signs could give B⁻ → D⁰ D⁻(→ K⁺ π⁻ π⁻) or B⁻ → D̄⁰ D⁻(→ K⁺ π⁻ π⁻)
      stdin:5: B- -> Dbar D, D- -> K+ pi- pi-
        the missing signs could give B⁻ → D⁰ D⁻(→ K⁺ π⁻ π⁻) or B⁻ → D̄⁰ D⁻(→ K⁺ π⁻ π⁻)
      stdin:6: B0 -> D Dbar K+, D- -> K+ pi- pi-
        the missing signs could give B⁰ → D⁰ D⁻(→ K⁺ π⁻ π⁻) K⁺ or B⁰ → D̄⁰ D⁻(→ K⁺ π⁻ π⁻) K⁺
      stdin:7: B- -> D0 Dbar, D- -> K+ pi- pi-
        a later decay doesn't fit just one product, so use brackets or separate lines

    """

  expect_run(mixed_rows, input, CommandResult { exit_code: 1, stdout })
}

test "--first-step doesn't pool such a chain either" with scenarios {
  input = """
    J/psi -> K Kbar0 pi+, K- -> pi- pi0
    J/psi -> K Kbar pi+, K- -> pi- pi0

    """

  stdout = """
    J/ψ → K̄⁰ K⁻ π⁺  (1 entry)
      stdin:1: J/psi -> K Kbar0 pi+, K- -> pi- pi0

    Unsettled  (1 entry)
      stdin:2: J/psi -> K Kbar pi+, K- -> pi- pi0
        the missing signs could give J/ψ → K⁰ K⁻(→ π⁰ π⁻) π⁺ or J/ψ → K̄⁰ K⁻(→ π⁰ π⁻) π⁺

    """

  expect_run(mixed_rows, input, CommandResult { exit_code: 1, stdout }, "--first-step")
}

test "the rival that's shown may move no later decay, one or several" with scenarios {
  rows = "name,charge\nZ,0\nB⁻,-1\nφ,0\nη,0\nD⁺,1\nD⁰,0\nD̄⁰,0\nD⁻,-1\nK⁺,1\nK⁰,0\nK̄⁰,0\n"
    + "K⁻,-1\nπ⁺,1\nπ⁰,0\nπ⁻,-1\nμ⁻,-1\ne⁺,1\ne⁻,-1\nγ,0\n"
  input = """
    B- -> Dbar0 D-, Dbar -> K+ pi-
    B- -> D Dbar pi, D- -> e- gamma
    B- -> Dbar0 D-, Dbar -> K pi-
    Z -> phi(-> D Kbar e+) eta(-> K Dbar e+), D- -> e- gamma, K- -> mu- gamma

    """

  stdout = """
    B⁻ → D̄⁰(→ K⁺ π⁻) D⁻  (1 entry)
      stdin:1: B- -> Dbar0 D-, Dbar -> K+ pi-

    Unsettled  (3 entries)
      stdin:2: B- -> D Dbar pi, D- -> e- gamma
        the missing signs could give B⁻ → D̄⁰ D⁻(→ e⁻ γ) π⁰ or B⁻ → D⁻ D⁻(→ e⁻ γ) π⁺
      stdin:3: B- -> Dbar0 D-, Dbar -> K pi-
        the missing signs could give B⁻ → D̄⁰ D⁻(→ K⁰ π⁻) or B⁻ → D̄⁰(→ K⁺ π⁻) D⁻
      stdin:4: Z -> phi(-> D Kbar e+) eta(-> K Dbar e+), D- -> e- gamma, K- -> mu- gamma
        the missing signs could give Z → φ(→ D⁰ K⁻(→ μ⁻ γ) e⁺) η(→ D⁻(→ e⁻ γ) K⁰ e⁺) or Z → φ(→ D⁻(→ e⁻ γ) K̄⁰ e⁺) η(→ D̄⁰ K⁻(→ μ⁻ γ) e⁺)

    """

  expect_run(rows, input, CommandResult { exit_code: 1, stdout })
}
