// A count before a product's name stands for that many copies. splitting.tests has which digits
// of a word are counts.
import server/scenarios { CommandResult }
import ./commas { Gap }
import ./doubtful_marks { Parent, Piece, doubt }
import ./entry
import ./helpers { answer, chain_table, sample }
import ./main { expect_run }
import ./particles { Table }
import ./splitting
import ./table_file

const count_rows = "name,charge\nψ(2S),0\nJ/ψ,0\nBₛ⁰,0\nD⁺,1\nD⁰,0\nD⁻,-1\nφ,0\nη′,0\nη,0\n"
  + "K⁺,1\nK⁰,0\nK⁻,-1\nπ⁺,1\nπ⁰,0\nπ⁻,-1\nμ⁺,1\nμ⁻,-1\nγ,0\n"

test "a count stands for that many copies" with scenarios {
  input = """
    Abe: eta -> 3pi0
    eta -> pi0 2pi0
    eta -> pi0 pi0 pi0
    pi0 -> 2gamma
    π⁰→γγ
    psi(2S) -> J/psi 2pi0
    J/psi -> 9pi0

    """

  stdout = """
    η → π⁰ π⁰ π⁰  (3 entries)
      stdin:1: Abe: eta -> 3pi0
      stdin:2: eta -> pi0 2pi0
      stdin:3: eta -> pi0 pi0 pi0

    π⁰ → γ γ  (2 entries)
      stdin:4: pi0 -> 2gamma
      stdin:5: π⁰→γγ

    ψ(2S) → J/ψ π⁰ π⁰  (1 entry)
      stdin:6: psi(2S) -> J/psi 2pi0

    J/ψ → π⁰ π⁰ π⁰ π⁰ π⁰ π⁰ π⁰ π⁰ π⁰  (1 entry)
      stdin:7: J/psi -> 9pi0

    """

  expect_run(count_rows, input, CommandResult { stdout })
}

test "counts work in every notation, and among names that are run together" with scenarios {
  input = """
    D+ -> K- 2pi+
    D⁺→K⁻2π⁺
    $D^+ \\to 2\\pi^+ K^-$
    D+ -> K- + 2pi+
    D± → K∓ 2π±
    J/psi -> pi+pi-2pi0
    D0 -> 2pi+2pi-

    """

  stdout = """
    D⁺ → K⁻ π⁺ π⁺  (5 entries)
      stdin:1: D+ -> K- 2pi+
      stdin:2: D⁺→K⁻2π⁺
      stdin:3: $D^+ \\to 2\\pi^+ K^-$
      stdin:4: D+ -> K- + 2pi+
      stdin:5: D± → K∓ 2π±

    D⁻ → K⁺ π⁻ π⁻  (1 entry)
      stdin:5: D± → K∓ 2π±

    J/ψ → π⁺ π⁰ π⁰ π⁻  (1 entry)
      stdin:6: J/psi -> pi+pi-2pi0

    D⁰ → π⁺ π⁺ π⁻ π⁻  (1 entry)
      stdin:7: D0 -> 2pi+2pi-

    """

  expect_run(count_rows, input, CommandResult { stdout })
}

test "each copy has its own missing sign filled in" with scenarios {
  input = """
    K+ -> 2pi
    Bs0 -> 4mu
    eta -> 3pi
    D0 -> K- 2pi+

    """

  stdout = """
    K⁺ → π⁺ π⁰  (1 entry)
      stdin:1: K+ -> 2pi

    Bₛ⁰ → μ⁺ μ⁺ μ⁻ μ⁻  (1 entry)
      stdin:2: Bs0 -> 4mu

    Unsettled  (2 entries)
      stdin:3: eta -> 3pi
        the missing signs could give η → π⁺ π⁰ π⁻ or η → π⁰ π⁰ π⁰
      stdin:4: D0 -> K- 2pi+
        the charges don't balance: D⁰ has 0, and K⁻ π⁺ π⁺ have +1

    """

  expect_run(count_rows, input, CommandResult { exit_code: 1, stdout })
}

test "counts work in every step" with scenarios {
  input = """
    eta' -> 2pi0 eta(-> 2gamma)
    eta' -> eta 2pi0, eta -> 2gamma
    η′→η(→γγ)2π⁰
    eta' -> pi0 pi0 eta; eta -> 3pi0

    """

  stdout = """
    η′ → η(→ γ γ) π⁰ π⁰  (3 entries)
      stdin:1: eta' -> 2pi0 eta(-> 2gamma)
      stdin:2: eta' -> eta 2pi0, eta -> 2gamma
      stdin:3: η′→η(→γγ)2π⁰

    η′ → η(→ π⁰ π⁰ π⁰) π⁰ π⁰  (1 entry)
      stdin:4: eta' -> pi0 pi0 eta; eta -> 3pi0

    """

  expect_run(count_rows, input, CommandResult { stdout })
}

test "--first-step pools counted entries, but not one whose counted name has a step"
    with scenarios {
  input = """
    eta' -> 2pi0 eta(-> 2gamma)
    eta' -> pi0 pi0 eta; eta -> 3pi0
    eta' -> eta 2pi0
    eta' -> eta 2pi0(-> 2gamma)

    """

  stdout = """
    η′ → η π⁰ π⁰  (3 entries)
      stdin:1: eta' -> 2pi0 eta(-> 2gamma)
      stdin:2: eta' -> pi0 pi0 eta; eta -> 3pi0
      stdin:3: eta' -> eta 2pi0

    Unsettled  (1 entry)
      stdin:4: eta' -> eta 2pi0(-> 2gamma)
        a counted name can't have a step, so write out each copy

    """

  expect_run(count_rows, input, CommandResult { exit_code: 1, stdout }, "--first-step")
}

test "each copy is a product for commas and later decays, and none can have brackets"
    with scenarios {
  input = """
    eta -> 2gamma, 3pi0
    eta -> 3pi0, pi0 -> 2gamma
    Bs0 -> 2phi(-> K+ K-)
    Bs0 -> 2phi(-> K+ X)
    Bs0 -> 2phi(-> K+ K-), eta -> 2gamma

    """

  stdout = """
    Unsettled  (5 entries)
      stdin:1: eta -> 2gamma, 3pi0
        the commas may separate decays, so write one decay on each line
      stdin:2: eta -> 3pi0, pi0 -> 2gamma
        a later decay doesn't fit just one product, so use brackets or separate lines
      stdin:3: Bs0 -> 2phi(-> K+ K-)
        a counted name can't have a step, so write out each copy
      stdin:4: Bs0 -> 2phi(-> K+ X)
        X isn't in the table
      stdin:5: Bs0 -> 2phi(-> K+ K-), eta -> 2gamma
        a counted name can't have a step, so write out each copy

    """

  expect_run(count_rows, input, CommandResult { exit_code: 1, stdout })
}

test "what isn't a count is an unknown name" with scenarios {
  input = """
    2gamma -> mu+ mu-
    K+ -> pi+ 1pi0
    J/psi -> 10pi0
    J/psi -> 23pi0
    K0 -> 2 pi0
    D0 -> 2(pi+pi-)
    eta -> 2X

    """

  stdout = """
    Unsettled  (7 entries)
      stdin:1: 2gamma -> mu+ mu-
        2γ isn't in the table
      stdin:2: K+ -> pi+ 1pi0
        1π0 isn't in the table
      stdin:3: J/psi -> 10pi0
        10π0 isn't in the table
      stdin:4: J/psi -> 23pi0
        23π0 isn't in the table
      stdin:5: K0 -> 2 pi0
        2 isn't in the table
      stdin:6: D0 -> 2(pi+pi-)
        2(π^+π^-) isn't in the table
      stdin:7: eta -> 2X
        2X isn't in the table

    """

  expect_run(count_rows, input, CommandResult { exit_code: 1, stdout })
}

test "brackets belong to the last name, however many copies come before it" {
  line = each("Z -> 2pi0 3gamma phi(-> 2mu)", "Z→2π⁰3γφ(→2μ)", "Z -> 2pi0phi(-> 2mu)+3gamma")
  expect answer(chain_table(), line) == "Z → φ(→ μ⁺ μ⁻) π⁰ π⁰ γ γ γ"
  expect answer(chain_table(), "Z -> 2phiphi(-> 2mu)") == "Z → φ φ φ(→ μ⁺ μ⁻)"
}

test "a counted name's step is reported after any step's names and commas, and before charges" {
  line = each("Z -> gamma2phi[-> K+ K+]", "Z -> gamma B0, B0 -> 2pi±(-> mu nu), D -> K pi")
  expect answer(chain_table(), line) == "a counted name can't have a step, so write out each copy"
  expect answer(chain_table(), "Z -> 2phi(-> K+ K-) pi0(-> X X)") == "X isn't in the table"
  expect answer(chain_table(), "Z -> 2phi(-> K+ K-) pi0, pi0 -> 2e, gamma")
    .starts_with("the commas")
}

test "a later decay's parent has no count" {
  expect answer(chain_table(), "Z -> 2pi0, 2pi0 -> 4gamma") == "2π0 isn't in the table"
}

test "a counted name can be ambiguous or open" {
  expect answer(sample(), "Z -> 2K*0")
    == "2K^*0 could be K*⁰ K*⁰ or [K*₀⁺|K*₀⁰|K*₀⁻] [K*₀⁺|K*₀⁰|K*₀⁻]"
  expect answer(sample(), "Z -> 2Kbar pi")
    == "the missing signs could give Z → K̄⁰ K̄⁰ π⁰ or Z → K̄⁰ K⁻ π⁺"
}

test "a + before a count is doubtful if the counted name has no sign" {
  expect answer(chain_table(), each("D0 -> K+2pi", "Z -> gamma D0(-> K+2pi)")) == doubt
  expect answer(chain_table(), each("D0 -> K+ 2pi", "D0 -> K^+2pi")) == "D⁰ → K⁺ π⁰ π⁻"
  expect answer(chain_table(), "D -> K+2pi0") == "D⁺ → K⁺ π⁰ π⁰"
}

// With a⁺ for one a⁺⁺, b⁺ balances. With a⁺ for both, c⁺⁺ does.
test "a + that ends a counted name is tried as a separator for the last copy, and for them all" {
  known = table_file.read("name,charge\nX,4\nγ,0\na⁺⁺,2\na⁺,1\nb⁰,0\nb⁺,1\nc⁰,0\nc⁺⁺,2\n")
  (before, after) = each(("X -> ", ""), ("X -> 2γ", "γ"), ("X -> γ X(-> γ", ")"))
  expect answer(known, "{before}2a++{each("b", "c")}{after}") == doubt
  expect entry.settle(known, "{before}2a++γ{after}")
    == entry.settle(known, "{before}a++ a++ γ{after}")
}

test "a parent has no count in a second reading either" {
  known = table_file.read("name,charge\n³He,2\nHe,2\nc⁺⁺,2\nπ⁰,0\nγ,0\n")
  expect answer(known, "3He -> c++γ pi0(-> γ γ)") == "³He → c⁺⁺ π⁰(→ γ γ) γ"
  expect answer(known, "He -> ³He γ, 3He -> c++γ") == "He → ³He(→ c⁺⁺ γ) γ"
}

type CountedPieces = List<(splitting.Count, Piece)> where 1 <= it.size <= 3

fn expect_as_written_out(
  known: Table,
  parent: Parent,
  pieces: [(splitting.Count, Piece)],
  gap: Gap,
) {
  counted =
    pieces.map(((count, piece)) => if count == 1 { "{piece.text}" } else { "{count}{piece.text}" })
  copies = pieces.map(((count, piece)) => "{piece.text} ".repeat(count - 1) + piece.text)
  for frame in ["%->…", "%->…, K -> pi pi0", "B -> gamma %(->…)"] {
    line = frame.replace("%", parent.text)
    expect answer(known, line.replace("…", counted.join(gap.text)))
      == answer(known, line.replace("…", copies.join(gap.text)))
  }
}

test "an entry with counts has the answer that it has written out" (
  drawn: List<(Parent, CountedPieces, Gap)>,
) {
  set_time_limit(120s)
  known = sample()
  for (parent, pieces, gap) in drawn { expect_as_written_out(known, parent, pieces, gap) }
}

// Drawn entries are seldom settled.
test "that holds for any two names that are run together" {
  known = sample()
  parent = each(Parent.all)
  for a in Piece.all {
    for b in Piece.all {
      expect_as_written_out(known, parent, [(2, a), (1, b)], :nothing)
      expect_as_written_out(known, parent, [(1, a), (2, b)], :nothing)
    }
  }
}
