// These tests call the real Python.
import ./helpers { picked }

fn glyphs_of(runs: [Run]) -> List<Glyph> {
  var glyphs = List<Glyph>()
  for run in runs {
    for char in run.text.chars { glyphs.push(Glyph { char, level: run.level }) }
  }

  glyphs
}

fn read(text: Str) -> Text { marked_up(glyphs_of(Scripts.split(text))) }

test "superscripts and subscripts stay apart, though they flatten to the same text" {
  expect read("K*⁰") == "K*^0" and read("K*₀") == "K*_0" and read("K*0") == "K*0"
  expect flattened(glyphs_of(Scripts.split(each("K*⁰", "K*₀", "K*0")))) == "K*0"
  expect read("Δ⁺⁺ Bₛ⁰ νₑ") == `Δ^{++} B_s^0 ν_e`
}

test "other compatibility characters are normalized" {
  expect read("\u{b5}") == "μ"  // The micro sign.
  expect read("𝜋ϕϒＫ＋") == "πφΥK+"
  expect read("ē") == "e\u{304}"
}

test "a superscript inside another character keeps its level" { expect read("㎡") == "m^2" }

test "ASCII is left as it is" (chars: List<Ascii>) {
  var text = ""
  for char in chars { text.push(char) }
  expect read(text) == text
}

test "every kind of raised or lowered character keeps its level" {
  expect read("⁰¹²³⁴⁵⁶⁷⁸⁹⁺⁽⁾ⁿʰʷˢᴬᴸᵃᵇᵈᵝᵞᵡᶜᶠᶿª") == `^{0123456789+()nhwsALabdβγχcfθa}`
  expect read("₀₁₂₃₄₅₆₇₈₉₊₍₎ₐₑₕₗₛₜᵢᵣᵤᵦᵧᵨᵪⱼ") == `_{0123456789+()aehlstiruβγρχj}`
}

test "a line is read as its pieces are, whatever their order" (picks: List<u8>) {
  pieces = ["K", "⁰", "₀", "0", "⁺", "ₛ", "ᵦ", "㎡", "µ", "ē", " "]
  line = picks.map(pick => picked(pieces, pick))
  expect glyphs_of(Scripts.split(line.join("")))
    == line.flat_map(piece => glyphs_of(Scripts.split(piece)))
}
