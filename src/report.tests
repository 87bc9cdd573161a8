import ./helpers { joined_picks, sample }

fn report_on(lines: [Text], grouping: Grouping = :whole_chain) -> Report {
  known = sample()
  var report = Report.new(grouping)
  for index, line in lines { report.add_line(known, "{index + 1}", line) }
  report
}

test "groups come first, and then what's unsettled" {
  lines: List<Text> = ["B⁰ → D∓ π±", "", " # a comment", "pi0 gamma", "Lee:\tB0 -> pi- D+ "]
  expect report_on(lines).text(sample()) == """
    B⁰ → D⁻ π⁺  (1 entry)
      1: B⁰ → D∓ π±

    B⁰ → D⁺ π⁻  (2 entries)
      1: B⁰ → D∓ π±
      5: Lee: B0 -> pi- D+

    Unsettled  (1 entry)
      4: pi0 gamma
        there's no arrow

    """
}

test "control characters don't reach the terminal" {
  expect not report_on(["\u{1b}[2J -> γ γ"]).text(sample()).contains("\u{1b}")
}

// K*⁰ and K*₀⁰ are both neutral, so only their scripts tell them apart.
table Kind | charge: Int | unicode: Str | ascii: Str | tex: Str {
  pi_plus  | 1           | "π⁺"         | "pi+"      | `\pi^{+}`
  pi_minus | -1          | "π⁻"         | "pi minus" | `\pi^-`
  vector   | 0           | "K*⁰"        | "Kstar^0"  | `K^{*0}`
  scalar   | 0           | "K*₀⁰"       | "K*_0^0"   | `K_{0}^{\ast 0}`
}

type Style = unicode | ascii | tex
data Typed { kind: Kind, style: Style }
type Products = List<Typed> where 2 <= it.size <= 4
data Line { parent: Typed, products: Products }

fn Typed.text(self) -> Str {
  match @style {
    :unicode => @kind.unicode
    :ascii => @kind.ascii
    :tex => @kind.tex
  }
}

fn Line.text(self) -> Text {
  "{@parent.text()} -> {@products.map(each => each.text()).join(" ")}"
}

fn Line.counts(self) -> List<Int> {
  Kind.all.map(kind => @products.count(each => each.kind == kind))
}

test "entries share a group just when they have the same particles" (drawn: List<Line>) {
  lines = drawn + drawn.map(line => Line { ..line, products: line.products.reversed() })
  var groups = Map<(Kind, List<Int>), List<Text>>(), unsettled = List<Text>()
  for index, line in lines {
    if line.parent.kind.charge == line.products.sum(each => each.kind.charge) {
      groups.get_or_insert((line.parent.kind, line.counts()), []).push("{index + 1}")
    } else {
      unsettled.push("{index + 1}")
    }
  }

  report = report_on(lines.map(line => line.text()))
  expect report.groups.values().map(members => members.map(each => each.place)) == groups.values()
  expect report.unsettled.map(each => each.entry.place) == unsettled
}

const scraps = [
  "K",
  "pi",
  "p",
  "0",
  "⁰",
  "₀",
  "*",
  "+",
  "-",
  "±",
  "^",
  "_",
  "\{",
  "}",
  " ",
  "bar",
  "anti",
  "(",
  "\u{304}",
  "->",
  "㎡",
  "\u{0}",
]

test "a garbled entry is never lost" (parent: Typed, picks: List<u8>, noise: Text) {
  set_time_limit(120s)
  garbled = joined_picks(scraps, picks)
  report = report_on(["{parent.text()} -> {garbled}", "x{noise}"])
  for place in ["1", "2"] {
    is_grouped = report.groups.any((_, members) => members.any(each => each.place == place))
    expect is_grouped != report.unsettled.any(each => each.entry.place == place)
  }
}

test "a long entry is printed whole, whether it's settled or not" {
  line = "{"Abe et al., ".repeat(100)}: π⁰ → {each("γ γ", "X")}"
  expect report_on([line]).text(sample()).contains("\n  1: {line}\n")
}

test "a character that can't be seen never decides whether a line is an entry" {
  unseen = each("\u{ad}", "\u{200b}", "\u{2060}", "\u{feff}")
  for (line, is_entry) in [("", false), ("  ", false), (" # a: b", false), (" a # b", true)] {
    for at in 0..=line.size {
      expect (Entry.of("1", "{line[..at]}{unseen}{line[at..]}") is not none) == is_entry
    }
  }

  expect Entry.of("1", "{unseen}# a\rb") is not none
}

test "a ± still joins two groups by its first step, if that has the ±" {
  report = report_on(["B± -> D0(-> K∓ pi±) K±", "B+ -> D0 K+"], :first_step)
  expect report.groups.values().map(members => members.size) == [2, 1]
}

test "a chain that's in doubt isn't grouped by a first step that's certain" {
  lines: List<Text> = ["B+ -> D0(-> pi pi) K+"]
  expect not report_on(lines).is_settled()
  expect report_on(lines, :first_step).text(sample()) == report_on(lines).text(sample())
}

// Unsigned products take quadratic time, so test/large.sh has the long lines.
type Picks = List<u8> where it.size <= 100

test "a garbled chain is never lost, and --first-step doesn't change its problem" (
  drawn: List<Picks>,
) {
  pieces = `K|2|pi|pi+|π±|Kbar| |,|;|+|-|->|(|)|]|(->|[→|\left|\right|(-> γ γ)|, K -> pi+ pi`.split(
    '|'
  ).list()
  lines = drawn.map(picks => "B0 -> pi0(-> γ γ){joined_picks(pieces, picks)}")

  whole = report_on(lines)
  grouped = Set.of(whole.groups.values().flatten())
  expect grouped.size + whole.unsettled.size == lines.size
  expect report_on(lines, :first_step).unsettled == whole.unsettled
}
