import ./helpers { word }

fn row(name: Str, charge: i32, aliases: [Str] = []) -> Row {
  Row { name, charge, glyphs: word(name), aliases: aliases.map(alias => word(alias)) }
}

// Shows each meaning, with a slash between its charge states.
fn look_up(rows: [Row], typed: Str) -> List<Text> {
  known = Table.of(rows)
  known.meanings(word(typed)).map(choices => choices.map(each => known.name(each)).join("/"))
}

test "a name is found however its scripts are typed" {
  expect look_up([row("Bₛ⁰", 0), row("B⁰", 0)], each("B⁰ₛ", "B_s^0", "Bs0", "B0_s", "Bs"))
    == ["Bₛ⁰"]
}

test "particles whose flattened names agree stay apart" {
  rows = [row("K*⁰", 0), row("K*₀", 0)]
  expect look_up(rows, "K^*^0") == ["K*⁰"] and look_up(rows, "K*_0") == ["K*₀"]
  expect look_up(rows, "K*0") == ["K*⁰", "K*₀"]
}

test "a script at the wrong level doesn't match, even with no rival" {
  expect look_up([row("D⁰", 0)], "D₀").is_empty()
  expect Table.of([row("D⁰", 0)]).lookalike(word("D₀"))?.index == 0
}

test "an alias decides what a flattened name means" {
  expect look_up([row("K*⁰", 0, ["K*0"]), row("K*₀", 0)], "K*0") == ["K*⁰"]
}

test "a name with no sign stands for every charge state" {
  rows = [row("π⁺", 1, ["pion+"]), row("π⁰", 0, ["pion0"]), row("π⁻", -1), row("π₂⁺", 1)]
  expect look_up(rows, each("pi", "pion")) == ["π⁺/π⁰/π⁻"]
}

test "a sign can be added to a name that has none, if it's the right one" {
  rows = [row("p", 1), row("e⁻", -1, ["electron"]), row("e⁺", 1)]
  expect look_up(rows, "p⁺") == ["p"] and look_up(rows, "p⁻").is_empty()
  expect look_up(rows, each("electron", "electron-")) == ["e⁻"]
}

test "only a neutral name can end in its bar" {
  rows = [row("D⁰", 0), row("D̄⁰", 0), row("ν̄_μ", 0), row("Σ̄⁺", 1)]
  expect look_up(rows, each("D0bar", "Dbar0")) == ["D̄⁰"] and look_up(rows, "D0") == ["D⁰"]
  expect look_up(rows, each("nu_mubar", "numu bar")) == ["ν̄_μ"]
  expect look_up(rows, "Sigma+bar").is_empty()
}

test "two particles can't have names that read the same" {
  expect Table.of([row("φ", 0), row("ϕ", 0)]) fails SharedName { first: 0, second: 1, .. }
  expect Table.of([row("η", 0), row("X", 0, ["eta"])]) fails SharedName { first: 0, second: 1, .. }
  expect look_up([row("η", 0, ["eta"])], "eta") == ["η"]
}

// All the names flatten to "Xab". A typed script may be missing, but may never have moved.
test "a name only resolves to the one particle that it fits" (
  listed: List<(scripts.Level, scripts.Level)>,
  typed: (scripts.Level, scripts.Level),
) {
  levels = Set.of(listed).keys()
  known = Table.of(levels.map(pair => Row { ..row("X", 0), glyphs: name_at(pair) }))
  possible =
    levels.filter(pair => [:baseline, pair.0].has(typed.0) and [:baseline, pair.1].has(typed.1))

  expected = if levels.has(typed) { [typed] } else { possible }
  expect known.meanings(name_at(typed)).flat_map(choices => choices.map(each => levels[each.index]))
    == expected
}

fn name_at(levels: (scripts.Level, scripts.Level)) -> List<Glyph> {
  word("X") + [Glyph { char: 'a', level: levels.0 }, Glyph { char: 'b', level: levels.1 }]
}
