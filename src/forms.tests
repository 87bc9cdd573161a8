import ./helpers { word }

fn shown(forms: [List<Glyph>]) -> Text { forms.map(form => scripts.marked_up(form)).join(" ") }

test "a flattened script fits, and one at the wrong level doesn't" {
  expect fits(word(each("K*⁰", "K*0")), word("K*⁰"))
  expect not fits(word(each("K*₀", "K*", "D*⁰")), word("K*⁰"))
  expect not fits(word("K⁰"), word("K0"))
}

test "a name's sign is taken off" {
  expect Name.of(word("π⁻")) == Name { stem: word("π"), sign: -1 }
  expect Name.of(word("K⁰_S")) == Name { stem: word("K_S"), sign: 0 }
  expect Name.of(word(each("K*⁺(892)", "K*(892)⁺"))) == Name { stem: word("K*(892)"), sign: 1 }
  expect Name.of(word(each("⁴He²⁺", "⁴He++"))) == Name { stem: word("⁴He"), sign: 2 }
}

test "other scripts and hyphens aren't signs" {
  name = word(each("p", "f₀", "f0", "K*", "K-short", "⁰X", "X¹⁰", `X(1^{--})`))
  expect Name.of(name) == Name { stem: name, sign: none }
}

test "scripts can come in either order, with the sign among them" {
  name = Name.of(word("D*⁺ₛ"))
  expect shown(name.unsigned_forms()) == "D^*_s D_s^*"
  expect shown(name.signed_forms(1)) == `D^{+*}_s D^{*+}_s D^*_s^+ D^+_s^* D_s^{+*} D_s^{*+}`
  expect name.family() == Name.of(word("Dₛ*⁻")).family()
}

test "the sign that's written for a charge reads back as that charge" (charge: i32) {
  forms = Name.of(word("X")).signed_forms(charge)
  expect not forms.is_empty() and forms.all(form => Name.of(form).sign == Int(charge))
}

test "a star or a prime beside the sign stays in the name" {
  stem = each("X*", "X'", "X''")
  expect Name.of(word(each("{stem}⁺", "X⁺{stem[1..]}"))) == Name { stem: word(stem), sign: 1 }
}

test "either script may come first, whichever the table has first" {
  expect shown(Name.of(word("Dₛ*⁺")).unsigned_forms()) == "D_s^* D^*_s"
}

test "a sign may come before a mass, and a large one may be a number" {
  expect shown(Name.of(word("φ(1020)")).signed_forms(0)) == "φ^0(1020) φ(1020)^0"
  expect shown(Name.of(word("X")).signed_forms(2)) == `X^{++} X^{2+}`
  expect shown(Name.of(word("X")).signed_forms(-3)) == `X^{---} X^{3-}`
}

test "a 0 in a subscript or a longer number isn't a sign" {
  expect Name.of(word(each("Kbar0", "K⁰bar", "K0(700)"))).has_zero_in_stem()
  expect not Name.of(word(each("K̄₀", "X3940", "K̄(700)", "K̄⁰"))).has_zero_in_stem()
}
