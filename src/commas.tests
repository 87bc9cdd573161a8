// Commas may separate products, but a list of decays isn't settled.
import server/scenarios { CommandResult }
import ./entry { settle }
import ./helpers { answer, mesons, sample }
import ./main { expect_run }
import ./table_file

test "a list of decays isn't read as one decay" with scenarios {
  input = "η → γγ, π⁺π⁻π⁰\nB+ -> K+ pi0, K0 pi+\nD0 -> K-, pi+ + pi0\nη → γγ, π⁰ X\n"
  stdout = """
    Unsettled  (4 entries)
      stdin:1: η → γγ, π⁺π⁻π⁰
        the commas may separate decays, so write one decay on each line
      stdin:2: B+ -> K+ pi0, K0 pi+
        the commas may separate decays, so write one decay on each line
      stdin:3: D0 -> K-, pi+ + pi0
        the commas may separate decays, so write one decay on each line
      stdin:4: η → γγ, π⁰ X
        X isn't in the table

    """

  expect_run(mesons, input, CommandResult { exit_code: 1, stdout })
}

test "commas may still separate single products" with scenarios {
  input = "D0 -> K-, pi+\nD0 -> K- pi+,\nAbe, table 2: D0 -> pi+K-\nD0 -> K-,pi+,pi0\n"
  stdout = """
    D⁰ → K⁻ π⁺  (3 entries)
      stdin:1: D0 -> K-, pi+
      stdin:2: D0 -> K- pi+,
      stdin:3: Abe, table 2: D0 -> pi+K-

    D⁰ → K⁻ π⁺ π⁰  (1 entry)
      stdin:4: D0 -> K-,pi+,pi0

    """

  expect_run(mesons, input, CommandResult { stdout })
}

test "a part with no name in it is empty" {
  expect answer(sample(), each("D⁰ → , K⁻π⁺, ,", "D⁰ → K⁻, +, π⁺", "D⁰, → K⁻,, π⁺")) == "D⁰ → K⁻ π⁺"
}

test "a word that's two names in just one half of a ± makes a list" {
  known = table_file.read("name,charge\nX,0\na,0\nb⁺,1\nb⁻,-1\nab⁺,1\n")
  expect settle(known, each("X → ab±, a", "X → ab∓, a")) fails :list_of_decays
}

test "the commas come after the notation and the names, and before the charges" {
  expect answer(sample(), "D0 -> K- pi+, pi0 +,") == "a + isn't on a name or between two names"
  expect answer(sample(), "D0 -> K- pi+, K*0").starts_with("K^*0 could be")
  expect answer(sample(), "D± -> pi± pi0, p±") == "p^- isn't in the table"
  expect answer(sample(), each("D0 -> pi+ pi+, K+", "D0 -> pi pi, K K")).starts_with("the commas")
  expect answer(sample(), "D0 -> pi±, p±").starts_with("the charges don't balance")
}

// The sample has p⁺ but no p⁻, so p± is an unknown name in just its lower half.
table Product | text: Str | is_known: Bool {
  photon      | "γ"       | true
  plus        | "π⁺"      | true
  minus       | "pi^-"    | true
  unsigned    | "π"       | true
  both        | "K±"      | true
  open        | "Kbar"    | true
  half_known  | "p±"      | false
}

// What's typed between two products.
pub table Gap     | text: Str | divides: Bool {
  nothing         | ""        | false
  space           | " "       | false
  thin_space      | `\,`      | false
  plus            | " + "     | false
  comma           | ","       | true
  comma_and_space | ", "      | true
  empty_part      | " , , "   | true
  comma_and_plus  | ", + "    | true
}

type MoreProducts = List<(Gap, Product)> where 1 <= it.size <= 3

test "commas separate every product or none, or else the entry isn't settled" (
  first: Product,
  rest: MoreProducts,
  has_outer_commas: Bool,
) {
  known = sample()
  parent = each("D⁰", "D±")
  outer = if has_outer_commas { "," } else { "" }
  typed = first.text + rest.map(((gap, product)) => gap.text + product.text).join("")
  found = answer(known, "Abe, 2019: {parent}{outer} → {outer}{typed}{outer}")

  comma_count = rest.count(((gap, _)) => gap.divides)
  if comma_count == 0 or comma_count == rest.size {
    spaced = rest.map(((gap, product)) => (if gap == :nothing { "" } else { " " }) + product.text)
    expect found == answer(known, "{parent} → {first.text}{spaced.join("")}")
  } else if first.is_known and rest.all(((_, product)) => product.is_known) {
    expect found == "the commas may separate decays, so write one decay on each line"
  } else {
    expect found.contains("isn't in the table")
  }
}
