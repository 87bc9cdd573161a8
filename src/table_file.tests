import ./decay { Particle }
import ./helpers { word }

fn refusal(rows: Str) -> Text {
  _ = read("name,charge,aliases\n{rows}") catch e { return "{e.line}: {e.message}" }
  "accepted"
}

test "a table has names, charges and aliases, among any other columns" {
  known = read("\u{feff}Mass, Charge ,Name,Aliases\r\n938,+1, p ,proton H+\r\n140,−1,π⁻,\r\n")
  proton = Particle { index: 0, charge: 1 }
  expect known.listed_as(word(each("p", "proton", "H⁺"))) == proton and known.name(proton) == "p"
  expect known.listed_as(word("pi-")) == Particle { index: 1, charge: -1 }
}

test "a comma in a cell separates names as a space does" {
  known = read("name,charge,aliases\n\"p,\",1,\"proton, H+ P\"\n")
  expect known.listed_as(word(each("p", "proton", "H⁺", "P")))?.index == 0
}

test "the aliases column is optional, and the others aren't" {
  expect read("name,charge\nγ,0\n").listed_as(word("gamma")) is not none
  expect read(each("", "name\nγ\n", "γ,0\n")) fails BadTable { line: 1, .. }
}

test "a charge is a whole number" {
  expect refusal("u,{each("2/3", "0.5", "1.0", "")},") == "2: the charge has to be a whole number"
  expect refusal("X,4294967296,") == "2: the charge is too large"
}

test "a sign has to agree with the charge" {
  expect refusal("π⁺,-1,") == "2: the sign of π^+ isn't its charge, -1"
  expect refusal("π⁺,1,pion-") == "2: the sign of πon^- isn't its charge, 1"
  expect refusal("π±,1,") == "2: give each charge of π^± its own row"
}

test "a name has to say what its last 0 is" {
  expect refusal("pi0,0,") == "2: write the last 0 of pi0 as ^0 for a charge, or _0 for a subscript"
  expect refusal("pi^0,0,pion0\nf_0,0,\nX3940,0,") == "accepted"
}

test "a name belongs to one row" {
  expect refusal("η,0,\n\nγ,0,eta") == "4: η already names the particle on line 2"
}

test "a malformed row is refused with its line" {
  expect refusal(each(",0,", "a b,0,")) == "2: the name has to be one word"
  expect refusal("a,0,b + c") == "2: an arrow or a lone + isn't a name"
  expect refusal(`K_{S,0,`) == "2: the braces don't match"
  expect refusal("γ,0,\nη,0").starts_with("3: ")
}

test "each row has the charge that the file gives it" (charges: List<i32>, is_typeset: Bool) {
  var text = "name,charge\n"
  for index, charge in charges {
    text.add("X({index}),{if is_typeset { "{charge}".replace("-", "−") } else { "{charge}" }}\n")
  }

  known = read(text)
  for index, charge in charges {
    expect known.listed_as(word("X({index})")) == Particle { index, charge }
  }
}

test "a charge is refused just outside 32 bits" {
  expect refusal("X,{each("2147483647", "-2147483648")},") == "accepted"
  expect refusal("X,{each("2147483648", "-2147483649")},") == "2: the charge is too large"
}

test "every alias is checked" {
  expect refusal("π⁺,1,a b c-") == "2: the sign of c^- isn't its charge, 1"
  expect refusal("π⁺,1,a b c∓") == "2: give each charge of c^∓ its own row"
}

test "a charged particle's name may end in a plain 0" { expect refusal("a0,1,") == "accepted" }

test "a flattened charge state is refused when a mass follows its 0" {
  expect refusal("rho+(770),1,\nrho0(770),0,\nrho-(770),-1,")
    == "3: write rho0(770) as ρ(770)^0 if its 0 is a charge, or with _0 for a subscript"
}
