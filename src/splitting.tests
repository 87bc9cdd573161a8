import ./helpers { word }
import ./table_file

fn split(rows: Str, typed: Str, role: Role = :product) -> List<Text> {
  known = table_file.read("name,charge\n{rows}")
  readings(known, role, word(typed))
    .map(names => written_out(names))
    .map(names => names.map(name => name.choices.map(each => known.name(each)).join("/")).join(" "))
}

test "names that are run together are split" {
  rows = "K⁻,-1\nK⁰_S,0\nπ⁺,1\nπ⁻,-1\np,1\np̄,-1"
  expect split(rows, each("K⁻π⁺π⁺", "K-pi+pi+", `K^-\pi^+\pi^+`)) == ["K⁻ π⁺ π⁺"]
  expect split(rows, "K0Spipi") == ["K⁰_S π⁺/π⁻ π⁺/π⁻"]
  expect split(rows, "ppbar") == ["p p̄"]
}

test "a word with anything left over has no reading" {
  expect split("π⁺,1", each("π⁺x", "xπ⁺", "π⁺⁺")).is_empty()
}

test "a word that could be one name or two has both readings" {
  rows = "ν,0\nν_μ,0\nμ⁻,-1"
  expect split(rows, "νμ") == ["ν_μ", "ν μ⁻"]
  expect split(rows, "ν_μ") == ["ν_μ"]
}

test "a word that the table lists isn't split" {
  expect split("a,0\nb,0\nab,0", "ab") == ["ab"]
  expect split("a,0\nb,0\nab,0", "abab").size == 2
}

test "a long word with very many readings is quick" {
  expect split("a,0\naa,0", "a".repeat(2000)).size == 2
}

test "a count is on just the name after it" {
  rows = "π⁺,1\nπ⁰,0\nπ⁻,-1\nf₂,0\n³He,2"
  expect split(rows, each("2pi+pi-", `2\pi^+\pi^-`, "２π⁺π⁻")) == ["π⁺ π⁺ π⁻"]
  expect split(rows, each("pi02pi0", "π°2π°", "3π⁰")) == ["π⁰ π⁰ π⁰"]
  expect split(rows, "f22pi0") == ["f₂ π⁰ π⁰"] and split(rows, "f2pi0") == ["f₂ π⁰"]
  expect split(rows, "2³He") == ["³He ³He"] and split(rows, "3He") == ["³He"]
}

test "a count is one digit from 2 to 9, on the baseline and before a product" {
  count = each(2..=9)
  expect split("γ,0", "{count}γ⁰") == [" γ".repeat(count).trim()]
  expect split("γ,0", "{count}γ", :parent).is_empty()
  for typed in "0γ 1γ 02γ 12γ 20γ 22γ ²γ γ_2γ γ2 2 23He".words() {
    expect split("γ,0\n³He,2", typed).is_empty()
  }
}

test "a digit that could be a count or a flattened script has both readings" {
  rows = "K*⁰,0\nK*₂⁰,0\nπ⁰,0\n³He,2\nHe,2"
  expect split(rows, "K*2pi") == ["K*⁰ π⁰ π⁰", "K*₂⁰ π⁰"]
  expect split(rows, "K*_2pi") == ["K*₂⁰ π⁰"]
  expect Set.of(split(rows, "3He")) == Set.of(["³He", "He He He"])
  expect split(rows, "3He", :parent) == ["³He"]
}

test "a listed spelling isn't split after a count either" {
  rows = "a,0\nb,0\nab,0\na_c,0\nc,0"
  expect split(rows, "2ab") == ["ab ab"] and split(rows, "a2b") == ["a b b"]
  expect split(rows, "2ac") == ["a_c a_c", "a a c"]
}

test "a listed spelling that looks like a count means its own row" {
  expect split("a,0\n2a,0", "2a") == ["2a"]
}
