test "Greek letters can be spelled out, and their case matters" {
  expect standardized(each("pi", `\pi`, "π")) == "π"
  expect standardized("alpha omega Omega sigma Sigma") == "α ω Ω σ Σ"
  expect standardized("J/psi Upsilon theta eta mumu") == "J/ψ Υ θ η μμ"
}

test "signs can be spelled out" {
  expect standardized(each("piminus", "pi minus", "pi-minus", "π−", "π–")) == "π-"
  expect standardized("K star zero eta prime pbar") == "K*0 η' p\u{304}"
  expect standardized(`pi+- K-/+ mu^\pm`) == "π± K∓ μ^±"
}

test "a name that only begins like a suffix isn't joined to the name before it" {
  expect standardized("K starling").words().count() == 2
}

test "an arrow doesn't take the parent's charge" {
  expect standardized("K+->") == "K+→" and standardized("K-->") == "K-→"
  expect standardized("K+-->") == "K±→" and standardized("K-+->") == "K∓→"
  expect standardized(each("K -->", "K->", "K–>", `K\to`, "K⟶")) == "K→"
}

test "characters that can't be seen are dropped" { expect standardized("p\u{200b}i") == "π" }
