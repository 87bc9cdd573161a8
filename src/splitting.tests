import ./helpers { word }
import ./table_file

fn split(rows: Str, typed: Str) -> List<Text> {
  known = table_file.read("name,charge\n{rows}")
  readings(known, word(typed))
    .map(names => names.map(name => name.choices.map(each => known.name(each)).join("/")).join(" "))
}

test "names that are run together are split" {
  rows = "K⁻,-1\nK⁰_S,0\nπ⁺,1\nπ⁻,-1\np,1\np̄,-1"
  expect split(rows, each("K⁻π⁺π⁺", "K-pi+pi+", `K^-\pi^+\pi^+`)) == ["K⁻ π⁺ π⁺"]
  expect split(rows, "K0Spipi") == ["K⁰_S π⁺/π⁻ π⁺/π⁻"]
  expect split(rows, "ppbar") == ["p p̄"]
}

test "a word with anything left over has no reading" {
  expect split("π⁺,1", each("π⁺x", "xπ⁺", "π⁺⁺")).is_empty()
}

test "a word that could be one name or two has both readings" {
  rows = "ν,0\nν_μ,0\nμ⁻,-1"
  expect split(rows, "νμ") == ["ν_μ", "ν μ⁻"]
  expect split(rows, "ν_μ") == ["ν_μ"]
}

test "a word that the table lists isn't split" {
  expect split("a,0\nb,0\nab,0", "ab") == ["ab"]
  expect split("a,0\nb,0\nab,0", "abab").size == 2
}

test "a long word with very many readings is quick" {
  expect split("a,0\naa,0", "a".repeat(2000)).size == 2
}
