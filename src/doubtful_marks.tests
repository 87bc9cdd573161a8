// A plain + or - might not be a sign, so an entry that has one is read a second time.
import server/scenarios { CommandResult }
import ./entry { settle }
import ./helpers { answer, chain_table, hadrons_and_leptons, sample }
import ./main { expect_run }
import ./particles { Table }
import ./reasons { explain }
import ./table_file

test "a + that may be a separator isn't taken for a charge" with scenarios {
  input = """
    D0 -> K+pi
    D0 -> pi+K
    K0 → π+π
    pi -> mu+nu
    D0 -> K+ pi
    D0 -> K^+pi
    D0 -> K⁺π

    """

  stdout = """
    D⁰ → K⁺ π⁻  (3 entries)
      stdin:5: D0 -> K+ pi
      stdin:6: D0 -> K^+pi
      stdin:7: D0 -> K⁺π

    Unsettled  (4 entries)
      stdin:1: D0 -> K+pi
        a + or - might not be a sign, so put a space beside it
      stdin:2: D0 -> pi+K
        a + or - might not be a sign, so put a space beside it
      stdin:3: K0 → π+π
        a + or - might not be a sign, so put a space beside it
      stdin:4: pi -> mu+nu
        a + or - might not be a sign, so put a space beside it

    """

  expect_run(hadrons_and_leptons, input, CommandResult { exit_code: 1, stdout })
}

test "a + is still a sign if a separator would give no other decay" with scenarios {
  input = """
    Lambda -> p+pi
    pi+ -> mu+nu
    J/psi -> mu+mu
    B -> K+pi-
    B -> K+pi0
    tau -> pi-pi-pi+nu

    """

  stdout = """
    Λ → p π⁻  (1 entry)
      stdin:1: Lambda -> p+pi

    π⁺ → μ⁺ ν  (1 entry)
      stdin:2: pi+ -> mu+nu

    J/ψ → μ⁺ μ⁻  (1 entry)
      stdin:3: J/psi -> mu+mu

    B⁰ → K⁺ π⁻  (1 entry)
      stdin:4: B -> K+pi-

    B⁺ → K⁺ π⁰  (1 entry)
      stdin:5: B -> K+pi0

    τ⁻ → π⁺ π⁻ π⁻ ν  (1 entry)
      stdin:6: tau -> pi-pi-pi+nu

    """

  expect_run(hadrons_and_leptons, input, CommandResult { stdout })
}

test "a + may be a separator after another sign" with scenarios {
  input = """
    pi -> e^-+nu
    Z -> tau+e
    Z -> etau+
    B+ -> Δ⁺+K

    """

  stdout = """
    Z → τ⁺ e⁻  (1 entry)
      stdin:3: Z -> etau+

    Unsettled  (3 entries)
      stdin:1: pi -> e^-+nu
        a + or - might not be a sign, so put a space beside it
      stdin:2: Z -> tau+e
        a + or - might not be a sign, so put a space beside it
      stdin:4: B+ -> Δ⁺+K
        a + or - might not be a sign, so put a space beside it

    """

  expect_run(hadrons_and_leptons, input, CommandResult { exit_code: 1, stdout })
}

test "a long arrow isn't taken for the parent's charge" with scenarios {
  input = """
    B-->J/psi K
    B+-->J/psi K
    B- ->J/psi K
    B^-->J/psi K
    B-->J/psi K-
    B+-->J/psi K+-

    """

  stdout = """
    B⁻ → J/ψ K⁻  (4 entries)
      stdin:3: B- ->J/psi K
      stdin:4: B^-->J/psi K
      stdin:5: B-->J/psi K-
      stdin:6: B+-->J/psi K+-

    B⁺ → J/ψ K⁺  (1 entry)
      stdin:6: B+-->J/psi K+-

    Unsettled  (2 entries)
      stdin:1: B-->J/psi K
        a + or - might not be a sign, so put a space beside it
      stdin:2: B+-->J/psi K
        a + or - might not be a sign, so put a space beside it

    """

  expect_run(hadrons_and_leptons, input, CommandResult { exit_code: 1, stdout })
}

test "an entry that the first reading can't settle keeps its reason" with scenarios {
  input = """
    pi- -> mu+nu
    B-->J/psi K+
    D0 -> K + pi

    """

  stdout = """
    Unsettled  (3 entries)
      stdin:1: pi- -> mu+nu
        the charges don't balance: π⁻ has -1, and μ⁺ ν have +1
      stdin:2: B-->J/psi K+
        the charges don't balance: B⁻ has -1, and J/ψ K⁺ have +1
      stdin:3: D0 -> K + pi
        the missing signs could give D⁰ → K⁺ π⁻ or D⁰ → K⁰ π⁰

    """

  expect_run(hadrons_and_leptons, input, CommandResult { exit_code: 1, stdout })
}

test "a second reading casts doubt if it has an ambiguous name, but not an unknown one" {
  expect settle(sample(), "B+ -> K*0+gamma") fails :doubtful_mark
  expect answer(sample(), "B+ -> Delta++K") == "B⁺ → Δ⁺⁺ K⁻"
}

test "a second reading with an unknown name and an ambiguous one casts doubt in either order" {
  products = each("Delta++gamma K*0+gamma", "K*0+gamma Delta++gamma")
  expect settle(sample(), "B+ -> {products} pi- pi-") fails :doubtful_mark

  known = table_file.read("name,charge\nX,3\nγ,0\nc⁺⁺,2\nyz⁺,1\ny,0\nz,0\n")
  expect settle(known, each("X -> c++γ yz+γ", "X -> yz+γ c++γ")) fails :doubtful_mark
}

// Without their last +, the c's name is unknown and the y's is ambiguous, but only in the lower
// half.
test "that holds in either half of a ±, whichever name sorts first" {
  rows =
    "X⁴⁺,4\nX²⁺,2\nX⁰,0\nγ,0\nc⁺⁺,2\nc^-^+,0\nc⁺,1\nyz⁺⁺,2\nyz^-^+,0\nyz⁺,1\ny_z⁻,-1\ny,0\nz⁻,-1\n"
  known = table_file.read("name,charge\n{rows}")
  expect settle(known, each("X -> c±+γ yz±+γ", "X -> yz±+γ c±+γ")) fails :doubtful_mark
  expect settle(known, "X -> c±+γ c±+γ").size == 2
}

test "a + can be doubtful anywhere in a longer word or entry" {
  expect settle(
    sample(),
    each("D0 -> K+pipi0", "D0 -> pi0K+pi", "D0 -> gamma K+pi,"),
  ) fails :doubtful_mark
}

test "a + that doesn't end a name isn't doubtful" {
  known = table_file.read("name,charge\nX,0\na⁺,1\na⁰,0\nb⁰,0\nb⁻,-1\nc⁺d,0\n")
  expect settle(known, "X -> a+b") fails :doubtful_mark
  expect settle(known, "X -> c+db") == settle(known, "X -> c⁺d b⁰")
}

test "a flattened 0 is the next name's sign, unless it's read as a subscript" {
  known = table_file.read("name,charge\nX,0\nπ⁺,1\nπ⁰,0\nK*₀⁰,0\nK*₀⁻,-1\nD⁰,0\nD⁻,-1\n")
  expect settle(known, "X -> pi+K*0") fails :doubtful_mark
  expect settle(known, "X -> pi+D0 D") == settle(known, "X -> pi+ D0 D-")
}

pub const doubt = "a + or - might not be a sign, so put a space beside it"

// `bare` is a name without the plain + that ends it, if one does.
pub table Piece | text: Str | is_unsigned: Bool | bare: Str {
  pion          | "pi"      | true              | ""
  kaon          | "K"       | true              | ""
  muon          | `\mu`     | true              | ""
  photon        | "gamma"   | true              | ""
  open          | `\bar{K}` | true              | ""
  zero          | "pi0"     | false             | ""
  minus         | "pi-"     | false             | ""
  raised        | "K⁺"      | false             | ""
  after_caret   | "pi^+"    | false             | ""
  both          | "pi+-"    | false             | ""
  pion_plus     | "pi+"     | false             | "pi"
  kaon_plus     | "K+"      | false             | "K"
  muon_plus     | "mu+"     | false             | "mu"
  proton        | "p+"      | false             | "p"
  opposite      | "K^-+"    | false             | "K^-"
  doubled       | "Delta++" | false             | "Delta+"
}

// `bare` is a parent without the plain - that ends it, if one does.
pub table Parent | text: Str | bare: Str {
  neutral        | "D0"      | "D0"
  charged        | "D+"      | "D+"
  unsigned       | "B"       | "B"
  raised         | "B^-"     | "B^-"
  minus          | "B-"      | "B"
  both           | "B+-"     | "B+"
  caret_both     | "D^+-"    | "D^+"
  opposite       | "B-+"     | "B-+"
}

type Pieces = List<Piece> where 2 <= it.size <= 4

// The rule as README.md gives it. `first` and `second` are typed with spaces, so neither is in
// doubt.
fn after_second_reading(known: Table, first: Str, second: Str) -> Text {
  decays = settle(known, first) catch problem { return explain(known, problem) }
  is_in_doubt = (Set.of(settle(known, second)) != Set.of(decays)) catch problem {
    problem is :ambiguous_name(_, _, _) | :ambiguous_signs(_, _)
  }

  if is_in_doubt { doubt } else { answer(known, first) }
}

fn expect_both_readings_are_tried(known: Table, parent: Parent, pieces: [Piece]) {
  var first = "{parent.text} ->", second = "{parent.bare} -->"
  for at, piece in pieces {
    is_doubtful = not piece.bare.is_empty() and pieces.get(at + 1)?.is_unsigned == true
    first.add(" {piece.text}")
    second.add(if is_doubtful { " {piece.bare} +" } else { " {piece.text}" })
  }

  products = pieces.map(piece => piece.text).join("")
  expect answer(known, "{parent.text}->{products}") == after_second_reading(known, first, second)
}

test "any two products are reported just when the second reading leaves a doubt" {
  known = sample()
  for parent in Parent.all {
    for a in Piece.all {
      for b in Piece.all { expect_both_readings_are_tried(known, parent, [a, b]) }
    }
  }
}

test "more products are reported just when the second reading leaves a doubt" (
  drawn: List<Pieces>,
) {
  known = sample()
  for pieces in drawn {
    for parent in Parent.all { expect_both_readings_are_tried(known, parent, pieces) }
  }
}

test "a doubtful mark is judged on the whole chain" {
  expect answer(chain_table(), "D0 -> K+pi(-> mu- nu)") == "D⁰ → K⁺ π⁻(→ μ⁻ ν)"
  expect answer(chain_table(), "D0 -> K- pi(-> mu+nu)") == "D⁰ → K⁻ π⁺(→ μ⁺ ν)"
  expect answer(chain_table(), "B0 -> D pi+, D-->K0 pi") == "B⁰ → D⁻(→ K⁰ π⁻) π⁺"
  expect answer(chain_table(), "D0 -> K+(-> mu nu)pi") == "D⁰ → K⁺(→ μ⁺ ν) π⁻"
}

test "a doubtful mark in any step can unsettle a chain" {
  line = each(
    "D0 -> K+pi(-> mu nu)",
    "D0 -> K pi, pi -> mu+nu",
    "B0 -> D mu, D-->K0 pi",
    "B-->J/psi(-> mu mu) K",
    "B+-->J/psi(-> mu mu) K",
  )

  expect answer(chain_table(), line) == doubt
}

test "an ambiguous name in a second reading counts, though an earlier step has an unknown one" {
  expect answer(sample(), "Z -> Delta++gamma pi- pi- B0(-> K*+ gamma pi-)")
    == "Z → B⁰(→ K*⁺ π⁻ γ) Δ⁺⁺ π⁻ π⁻ γ"
  expect answer(sample(), "Z -> Delta++gamma pi- pi- B0(-> K*0+gamma pi-)") == doubt
}

test "a later decay that fits two products in a second reading doesn't hide another chain" {
  expect answer(chain_table(), "D0 -> pi+K pi0, pi0 -> gamma gamma") == doubt
  expect answer(chain_table(), "Z -> tau+ tau-, tau-->pi nu") == doubt
  expect answer(chain_table(), "Z -> tau+ tau-, tau-->pi- nu") == "Z → τ⁺ τ⁻(→ π⁻ ν)"
  expect answer(chain_table(), "tau+ -> pi0 pi+nu, pi0 -> gamma gamma") == "τ⁺ → π⁺ π⁰(→ γ γ) ν"
}

test "a second reading may move later decays, or cut a counted name" with scenarios {
  rows = "name,charge\nZ,0\nφ,0\nη,0\nτ⁺,1\nτ⁻,-1\nK⁺,1\nK⁰,0\nK⁻,-1\nπ⁺,1\nπ⁰,0\nπ⁻,-1\n"
    + "e⁻,-1\nν,0\nγ,0\n"
  input = """
    Z -> tau+ tau-, tau-->pi- nu
    Z -> tau+ tau-, tau-->pi nu
    Z -> phi(-> pi+ gamma K e-) eta(-> K+ gamma pi e-), pi0 -> 2gamma, K0 -> 2gamma
    Z -> phi(-> pi+gamma K e-) eta(-> K+gamma pi e-), pi0 -> 2gamma, K0 -> 2gamma
    Z -> 2pi+ K 2e-
    Z -> 2pi+K 2e-
    Z -> gamma eta(-> 2pi+K 2e-)

    """

  stdout = """
    Z → τ⁺ τ⁻(→ π⁻ ν)  (1 entry)
      stdin:1: Z -> tau+ tau-, tau-->pi- nu

    Z → φ(→ K⁰(→ γ γ) π⁺ e⁻ γ) η(→ K⁺ π⁰(→ γ γ) e⁻ γ)  (1 entry)
      stdin:3: Z -> phi(-> pi+ gamma K e-) eta(-> K+ gamma pi e-), pi0 -> 2gamma, K0 -> 2gamma

    Z → K⁰ π⁺ π⁺ e⁻ e⁻  (1 entry)
      stdin:5: Z -> 2pi+ K 2e-

    Unsettled  (4 entries)
      stdin:2: Z -> tau+ tau-, tau-->pi nu
        a + or - might not be a sign, so put a space beside it
      stdin:4: Z -> phi(-> pi+gamma K e-) eta(-> K+gamma pi e-), pi0 -> 2gamma, K0 -> 2gamma
        a + or - might not be a sign, so put a space beside it
      stdin:6: Z -> 2pi+K 2e-
        a + or - might not be a sign, so put a space beside it
      stdin:7: Z -> gamma eta(-> 2pi+K 2e-)
        a + or - might not be a sign, so put a space beside it

    """

  expect_run(rows, input, CommandResult { exit_code: 1, stdout })
}

test "an unknown name hides no ambiguous one, with one arrow or several" with scenarios {
  rows = "name,charge\nZ,0\nB⁺,1\nB⁰,0\nΔ⁺⁺,2\nK*⁺,1\nK*⁰,0\nK*₀⁺,1\nK*₀⁰,0\nπ⁻,-1\nγ,0\n"
  input = """
    B+ -> Delta++gamma pi-
    B+ -> Delta++gamma K*0+gamma pi- pi-
    B+ -> K*0+gamma Delta++gamma pi- pi-
    Z -> Delta++gamma pi- pi- B0(-> K*0+ gamma pi-)
    Z -> Delta++gamma pi- pi- B0(-> K*0+gamma pi-)

    """

  stdout = """
    B⁺ → Δ⁺⁺ π⁻ γ  (1 entry)
      stdin:1: B+ -> Delta++gamma pi-

    Z → B⁰(→ K*₀⁺ π⁻ γ) Δ⁺⁺ π⁻ π⁻ γ  (1 entry)
      stdin:4: Z -> Delta++gamma pi- pi- B0(-> K*0+ gamma pi-)

    Unsettled  (3 entries)
      stdin:2: B+ -> Delta++gamma K*0+gamma pi- pi-
        a + or - might not be a sign, so put a space beside it
      stdin:3: B+ -> K*0+gamma Delta++gamma pi- pi-
        a + or - might not be a sign, so put a space beside it
      stdin:5: Z -> Delta++gamma pi- pi- B0(-> K*0+gamma pi-)
        a + or - might not be a sign, so put a space beside it

    """

  expect_run(rows, input, CommandResult { exit_code: 1, stdout })
}

// The second reading's X⁻ is unknown, and its yz is ambiguous. NOTES.md has a question on this.
test "an unknown parent hides an ambiguous product, but only with one arrow" {
  known = table_file.read("name,charge\nX⁻⁻,-2\nγ,0\nπ⁰,0\ne⁻,-1\nyz⁺,1\ny,0\nz,0\n")
  expect answer(known, "X--->yz+γ 3e-") == "X⁻⁻ → γ e⁻ e⁻ e⁻ yz⁺"
  expect answer(known, each("X-- ->yz+γ 3e-", "X--->yz+γ 3e- pi0(-> 2γ)")) == doubt
}

// The second reading's upper half has an unknown name or doesn't balance, and its yz⁻ is ambiguous.
test "so does a problem in the upper half of a ±, if the product is in the lower" {
  rows = "X⁴⁺,4\nX²⁺,2\nX⁰,0\nγ,0\nc⁺⁺,2\nc^-^+,0\nyz⁺⁺,2\nyz^-^+,0\nyz⁺,1\ny_z⁻,-1\ny,0\nz⁻,-1\n"
  known = table_file.read("name,charge\n{rows}")
  line = each("X -> c±+γ yz±+γ", "X -> yz±+γ")
  expect settle(known, line).size == 2
  expect settle(known, "{line}(-> γ γ)") fails :doubtful_mark
}
