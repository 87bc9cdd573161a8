// A label is ignored, unless it has an arrow.
import server/scenarios { CommandResult }
import ./entry
import ./helpers { answer, hadrons_and_leptons, joined_picks, sample }
import ./main { expect_run }

test "a decay isn't lost in a label" with scenarios {
  input = """
    Abe: D0 -> K- pi+; Lee: D0 -> K+ pi-
    Study of D \\to K\\pi: D0 -> K- pi+
    D⁰ → K⁻ π⁺: 3.9%
    # Abe: D0 -> K- pi+; Lee: D0 -> K+ pi-
    arXiv:0704.1234, p_T > 2 \{GeV: D0 -> K- pi+

    """

  stdout = """
    D⁰ → K⁻ π⁺  (1 entry)
      stdin:5: arXiv:0704.1234, p_T > 2 \{GeV: D0 -> K- pi+

    Unsettled  (3 entries)
      stdin:1: Abe: D0 -> K- pi+; Lee: D0 -> K+ pi-
        the label has an arrow, so it may hold a decay
      stdin:2: Study of D \\to K\\pi: D0 -> K- pi+
        the label has an arrow, so it may hold a decay
      stdin:3: D⁰ → K⁻ π⁺: 3.9%
        the label has an arrow, so it may hold a decay

    """

  expect_run(hadrons_and_leptons, input, CommandResult { exit_code: 1, stdout })
}

// Each way to type an arrow, even with a character that's ignored or that's full width.
const arrows = `→ ⟶ ⇒ ➔ -> --> => –> −> \to \rightarrow －＞ ＝> ` + "-\u{200b}> \\t\u{ad}o"

// No run of these makes an arrow, though many aren't notation that an entry could have.
const label_scraps = `Abe|K|pi|anti|+|-|+/|=|<|2 > 1|⁻|₀|^|_|{|}|$|\bar|\tau|,|;|:| |é`

fn label_of(picks: [u8]) -> Text { joined_picks(label_scraps.split('|').list(), picks) }

test "a label changes an entry's answer just when it has an arrow" (
  before: List<u8>,
  after: List<u8>,
) {
  known = sample()
  for rest in ["D0 -> K- pi+", "D0 -> K+ pi+", "D0 -> K^", "3.9%"] {
    expect answer(known, "{label_of(before + after)}: {rest}") == answer(known, rest)
    for arrow in arrows.words() {
      expect answer(known, "{label_of(before)}{arrow}{label_of(after)}: {rest}")
        == "the label has an arrow, so it may hold a decay"
    }
  }
}

test "an arrow in a label is found whatever is just before it" {
  known = sample()
  for scrap in label_scraps.split('|') {
    for arrow in arrows.words() {
      expect answer(known, "{scrap}{arrow}: D0 -> K- pi+").starts_with("the label has an arrow")
    }
  }
}

test "bad UTF-8 and a stray line break come before an arrow in a label" {
  expect answer(sample(), "a -> b\rLee: D0 -> K- pi+").starts_with("this may be several lines")
  expect entry.settle(sample(), concat(["a -> b: ", [0xff]])) fails :not_utf8
}
