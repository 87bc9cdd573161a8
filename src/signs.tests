// With one arrow, a ± is expanded and missing signs are filled in, if just one decay balances.
import server/scenarios { CommandResult }
import ./chain { Chain }
import ./entry { settle }
import ./helpers { answer, sample }
import ./main { expect_run }
import ./modeling { Reading, Typed, ascii_style, charge_of, drawn_names, unicode_style }
import ./particles { Table }
import ./table_file

test "± and ∓ expand together" {
  expect answer(sample(), each("D± → K∓ π± π±", "D+- -> K-+pi+-pi+-"))
    == "D⁺ → K⁻ π⁺ π⁺ and D⁻ → K⁺ π⁻ π⁻"
  expect answer(sample(), "B⁰ → D∓ π±") == "B⁰ → D⁻ π⁺ and B⁰ → D⁺ π⁻"
  expect answer(sample(), "Z → μ± μ∓") == "Z → μ⁺ μ⁻"
}

test "both halves of a ± have to balance" {
  expect settle(sample(), each("B⁺ → K± π⁰", "B⁺ → K∓ π⁰", "K⁰ → π± π±")) fails :unbalanced(_, _)
}

test "a ± gets the first problem of its two halves" with scenarios {
  rows = "name,charge\nD⁺,1\nD⁰,0\nD⁻,-1\np,1\nK̄⁰,0\nK⁻,-1\nπ⁺,1\nπ⁰,0\nπ⁻,-1\n"
  input = """
    D0 -> pi± pi∓
    D+ -> pi± pi0
    D± -> p± pi0
    D0 -> pi±, p±
    D± -> pi± pi0, p±
    D± -> Kbar pi+ pi

    """

  stdout = """
    D⁰ → π⁺ π⁻  (1 entry)
      stdin:1: D0 -> pi± pi∓

    Unsettled  (5 entries)
      stdin:2: D+ -> pi± pi0
        the charges don't balance: D⁺ has +1, and π⁻ π⁰ have -1
      stdin:3: D± -> p± pi0
        p^- isn't in the table
      stdin:4: D0 -> pi±, p±
        the charges don't balance: D⁰ has 0, and π⁺ p have +2
      stdin:5: D± -> pi± pi0, p±
        p^- isn't in the table
      stdin:6: D± -> Kbar pi+ pi
        no choice of signs balances the charges of D⁻ → K̄⁰ π⁺ [π⁺|π⁰|π⁻]

    """

  expect_run(rows, input, CommandResult { exit_code: 1, stdout })
}

test "a missing sign is filled in only if there's one way to do it" {
  expect answer(sample(), "J/psi -> mu mu") == "J/ψ → μ⁺ μ⁻"
  expect answer(sample(), "W± → e ν_e") == "W⁺ → e⁺ ν_e and W⁻ → e⁻ ν_e"
  expect settle(sample(), "K-short → π π") fails :ambiguous_signs(_, _)
}

test "a sign that was typed is never changed to make a balance" {
  expect settle(sample(), each("Λ → p π⁺", "Δ⁺⁺ → p π⁰", "n → p positron ν_e")) fails :unbalanced(
    _, _,
  )
}

test "an alias doesn't make a row a charge state" {
  known = table_file.read("name,charge,aliases\nZ,0,\nπ⁺,1,\nπ⁻,-1,\nneutral,0,pi0\n")
  expect settle(known, "Z -> pi pi") == settle(known, "Z → π⁺ π⁻")
}

type Products = List<Typed> where 2 <= it.size <= 3
data Line { parent: Typed, products: Products, is_run_together: Bool }

fn Line.text(self) -> Text {
  products = @products.map(each => each.text()).join(if @is_run_together { "" } else { " " })
  "{@parent.text()} -> {products}"
}

// Tries every combination of rows, with `sign` for each ±. Each decay has its parent first.
fn Line.balanced(self, sign: Str, reading: Reading) -> Set<List<Text>> {
  var combinations: List<List<Text>> = [[]]
  for typed in [@parent] + @products {
    rows = typed.word.read(reading, sign)
    combinations = combinations.flat_map(before => rows.map(row => before + [row]))
  }

  Set.of(
    combinations
      .filter(names => charge_of(names[0]) == names[1..].sum(name => charge_of(name)))
      .map(names => names[..1] + names[1..].sorted())
  )
}

// Reads the + of each "pi+" as a separator if it touches a name with no sign.
fn Line.is_in_doubt(self) -> Bool {
  var second = copy self
  for at in 1..@products.size {
    is_unsigned = @products[at].word is :open_b | :open_k | :unsigned_k | :pion
    if @is_run_together and is_unsigned and @products[at - 1].text() == "pi+" {
      second.products[at - 1].word = :pion
    }
  }

  plain = ["⁺", "⁻"].map(sign => second.balanced(sign, :plain))
  if plain.first_where(each => each.size != 1) is some(half) { return half.size > 1 }
  second.balanced("⁺", :as_papers_mean).union(second.balanced("⁻", :as_papers_mean))
      != @balanced("⁺", :plain).union(@balanced("⁻", :plain))
    or ["⁺", "⁻"].any(sign => second.balanced(sign, :as_papers_mean).size > 1)
}

fn names_of(known: Table, decay: Chain) -> List<Text> {
  ["{known.name(decay.particle)}"]
    + decay.products.map(each => "{known.name(each.particle)}").sorted()
}

fn expect_as_papers_mean(lines: [Line]) {
  known = sample()
  for line in lines {
    plain = ["⁺", "⁻"].map(sign => line.balanced(sign, :plain))
    meant = ["⁺", "⁻"].map(sign => line.balanced(sign, :as_papers_mean))

    // A problem that either half has without the negative rows comes first.
    unsettled_half =
      plain.find_where(each => each.size != 1) else meant.find_where(each => each.size != 1)

    if unsettled_half is none and line.is_in_doubt() {
      expect settle(known, line.text()) fails :doubtful_mark
      continue
    }

    found = settle(known, line.text()) catch problem {
      half = unsettled_half else panic("{line.text()} has one meaning")
      if plain[half].is_empty() {
        expect problem is :unbalanced(_, _)
        continue
      }

      :ambiguous_signs(first, second) = problem else panic("{line.text()} has several meanings")
      others = if plain[half].size == 1 { meant[half] } else { plain[half] }
      expect plain[half].has(names_of(known, first))
      expect first != second and others.has(names_of(known, second))
      continue
    }

    expect unsettled_half is none
    expect Set.of(found.map(decay => names_of(known, decay))) == plain[0].union(plain[1])
  }
}

test "an entry is settled just when a paper could mean only one decay by it" (lines: List<Line>) {
  expect_as_papers_mean(lines)
}

// Drawn lines seldom have a doubtful +.
test "that holds for pi+ run together with each other name" {
  names = drawn_names.map(word => Typed { word, style: unicode_style })
  plus = Typed { word: :plus, style: ascii_style }
  expect_as_papers_mean(names.flat_map(parent => names.map(next => {
    Line { parent, products: [plus, next], is_run_together: true }
  })))
}
