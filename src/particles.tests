import ./helpers { word }

fn row(name: Str, charge: i32, aliases: [Str] = []) -> Row {
  Row { name, charge, glyphs: word(name), aliases: aliases.map(alias => word(alias)) }
}

// Shows each meaning, with a slash between its charge states.
fn look_up(rows: [Row], typed: Str) -> List<Text> {
  known = Table.of(rows)
  known.meanings(word(typed)).map(choices => choices.map(each => known.name(each)).join("/"))
}

test "a name is found however its scripts are typed" {
  expect look_up([row("Bₛ⁰", 0), row("B⁰", 0)], each("B⁰ₛ", "B_s^0", "Bs0", "B0_s", "Bs"))
    == ["Bₛ⁰"]
}

test "particles whose flattened names agree stay apart" {
  rows = [row("K*⁰", 0), row("K*₀", 0)]
  expect look_up(rows, "K^*^0") == ["K*⁰"] and look_up(rows, "K*_0") == ["K*₀"]
  expect look_up(rows, "K*0") == ["K*⁰", "K*₀"]
}

test "a script at the wrong level doesn't match, even with no rival" {
  expect look_up([row("D⁰", 0)], "D₀").is_empty()
  expect Table.of([row("D⁰", 0)]).lookalike(word("D₀"))?.index == 0
}

test "an alias decides what a flattened name means" {
  expect look_up([row("K*⁰", 0, ["K*0"]), row("K*₀", 0)], "K*0") == ["K*⁰"]
}

test "a name with no sign stands for every charge state" {
  rows = [row("π⁺", 1, ["pion+"]), row("π⁰", 0, ["pion0"]), row("π⁻", -1), row("π₂⁺", 1)]
  expect look_up(rows, each("pi", "pion")) == ["π⁺/π⁰/π⁻"]
}

test "a sign can be added to a name that has none, if it's the right one" {
  rows = [row("p", 1), row("e⁻", -1, ["electron"]), row("e⁺", 1)]
  expect look_up(rows, "p⁺") == ["p"] and look_up(rows, "p⁻").is_empty()
  expect look_up(rows, each("electron", "electron-")) == ["e⁻"]
}

test "only a neutral name can end in its bar" {
  rows = [row("D⁰", 0), row("D̄⁰", 0), row("ν̄_μ", 0), row("Σ̄⁺", 1)]
  expect look_up(rows, each("D0bar", "Dbar0")) == ["D̄⁰"] and look_up(rows, "D0") == ["D⁰"]
  expect look_up(rows, each("nu_mubar", "numu bar")) == ["ν̄_μ"]
  expect look_up(rows, "Sigma+bar").is_empty()
}

fn negatives(rows: [Row], typed: Str) -> Text {
  known = Table.of(rows)
  expect known.meanings(word(typed)).size == 1
  known.negatives(word(typed)).map(each => known.name(each)).join("/")
}

test "a name is open if it's typed with a bar and no sign" {
  rows = [row("K̄*⁰", 0), row("K*⁺", 1), row("K*⁰", 0), row("K*⁻", -1)]
  expect negatives(rows, each("K̄*", "Kbar*", "K*bar", "anti-Kstar", `\bar{K}^*`)) == "K*⁻"
  expect negatives(rows, each("K̄*⁰", "Kbar*0", "K*0bar", "K*", "K*⁰")) == ""
}

test "a subscript 0 isn't a sign, even when it's flattened" {
  rows = [row("K̄*₀⁰", 0), row("K₀*⁻", -1), row("K*⁻", -1)]
  expect negatives(rows, each("K̄*₀", "K̄₀*", "Kbar*0")) == "K₀*⁻"
  expect negatives(rows, each("K̄*₀⁰", "Kbar*00")) == ""
}

test "a spelling that the table lists isn't open" {
  rows = each([row("K̄*", 0), row("K*⁻", -1)], [row("K̄*⁰", 0, ["K̄*"]), row("K*⁻", -1)])
  expect negatives(rows, each("K̄*", "Kbar*", "anti-K*")) == ""
  expect negatives(rows, "K*bar") == "K*⁻"
}

test "an open name has one barred row, which is neutral, and an unbarred one of charge -1" {
  expect negatives([row("X̄⁰", 0), row("X̄⁺", 1), row("X⁻", -1)], "X̄") == ""
  expect negatives([row("X̄⁺", 1), row("X⁻", -1)], "X̄") == ""
  expect negatives([row("X̄⁰", 0), row("X⁺", 1), row("X⁻⁻", -2), row("Xₛ⁻", -1)], "X̄") == ""
  expect negatives([row("X̄⁰", 0), row("X", -1)], "X̄") == "X"
}

test "an alias can be open, and can name the negative row" {
  expect negatives([row("K̄⁰", 0, ["antikaon⁰"]), row("K⁻", -1)], "antikaon") == "K⁻"
  expect negatives([row("aK⁰", 0, ["K̄⁰"]), row("K⁻", -1)], "K̄") == "K⁻"
  expect negatives([row("K̄⁰", 0), row("mK", -1, ["K⁻"])], "K̄") == "mK"
}

test "an alias with no bar, or with a 0 that's flattened or before its bar, isn't open" {
  rows = [row("K̄⁰", 0, ["aK⁰", "Kbar0", "antikaon0", "K⁰bar"]), row("K⁻", -1)]
  expect negatives(rows, each("aK", "K0bar", "kaon0bar")) == ""
  expect negatives(rows, "Kbar") == "K⁻"
}

test "two particles can't have names that read the same" {
  expect Table.of([row("φ", 0), row("ϕ", 0)]) fails SharedName { first: 0, second: 1, .. }
  expect Table.of([row("η", 0), row("X", 0, ["eta"])]) fails SharedName { first: 0, second: 1, .. }
  expect look_up([row("η", 0, ["eta"])], "eta") == ["η"]
}

// All the names flatten to "Xab". A typed script may be missing, but may never have moved.
test "a name only resolves to the one particle that it fits" (
  listed: List<(scripts.Level, scripts.Level)>,
  typed: (scripts.Level, scripts.Level),
) {
  levels = Set.of(listed).keys()
  known = Table.of(levels.map(pair => Row { ..row("X", 0), glyphs: name_at(pair) }))
  possible =
    levels.filter(pair => [:baseline, pair.0].has(typed.0) and [:baseline, pair.1].has(typed.1))

  expected = if levels.has(typed) { [typed] } else { possible }
  expect known.meanings(name_at(typed)).flat_map(choices => choices.map(each => levels[each.index]))
    == expected
}

fn name_at(levels: (scripts.Level, scripts.Level)) -> List<Glyph> {
  word("X") + [Glyph { char: 'a', level: levels.0 }, Glyph { char: 'b', level: levels.1 }]
}

// The claims only count a name's glyphs, and let any superscript but a star or a prime be a sign.
test "rows whose scripts differ, if only in their order, aren't charge states of one particle" {
  stems = `X X₁₂ X₂₁ X_{cs} X_{sc} Xcs Xsc X*' X'* ¹²X ²¹X X₁Y XY₁ X̄Y XȲ`.words().list()
  rows = stems.flat_map(stem => [row("{stem}⁺", 1), row("{stem}⁰", 0)])
  for stem in stems { expect look_up(rows, stem).has("{stem}⁺/{stem}⁰") }
}

test "a name is unsigned unless it's typed with a sign, or with a 0 that stands for one" {
  known = Table.of([
    row("π⁺", 1),
    row("π⁰", 0, ["pion0"]),
    row("p", 1),
    row("Z", 0),
    row("e⁻", -1, ["electron"]),
    row("K̄⁰", 0),
    row("K⁰_S", 0, ["K-short"]),
    row("K*₀⁺", 1),
    row("ρ⁰(770)", 0),
    row("a0(980)⁺", 1),
    row("X3940", 0),
    row("³He", 2),
  ])

  unsigned = "pi p Z e electron Kbar KS K-short K*0 K*_0 rho(770) a0(980) X3940 ³He"
  signed = "pi+ pi0 π⁰ pion0 p+ Z0 e- Kbar0 K0bar K0S K*0+ rho0(770) a0(980)+ X3940^0 ³He++"
  for typed in "{unsigned} {signed}".words() {
    expect known.meanings(word(typed)).size == 1
    expect known.is_unsigned(word(typed)) == unsigned.words().has(typed)
  }
}
