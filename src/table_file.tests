import ./decay { Particle }
import ./helpers { word }

fn refusal(rows: Str) -> Text {
  _ = read("name,charge,aliases\n{rows}") catch e { return "{e.line}: {e.message}" }
  "accepted"
}

test "a table has names, charges and aliases, among any other columns" {
  known = read("\u{feff}Mass, Charge ,Name,Aliases\r\n938,+1, p ,proton H+\r\n140,−1,π⁻,\r\n")
  proton = Particle { index: 0, charge: 1 }
  expect known.listed_as(word(each("p", "proton", "H⁺"))) == proton and known.name(proton) == "p"
  expect known.listed_as(word("pi-")) == Particle { index: 1, charge: -1 }
}

test "a comma in a cell separates names as a space does" {
  known = read("name,charge,aliases\n\"p,\",1,\"proton, H+ P\"\n")
  expect known.listed_as(word(each("p", "proton", "H⁺", "P")))?.index == 0
}

test "the aliases column is optional, and the others aren't" {
  expect read("name,charge\nγ,0\n").listed_as(word("gamma")) is not none
  expect read(each("", "name\nγ\n", "γ,0\n")) fails BadTable { line: 1, .. }
}

test "a charge is a whole number" {
  expect refusal("u,{each("2/3", "0.5", "1.0", "")},") == "2: the charge has to be a whole number"
  expect refusal("X,4294967296,") == "2: the charge is too large"
}

test "a sign has to agree with the charge" {
  expect refusal("π⁺,-1,") == "2: the sign of π^+ isn't its charge, -1"
  expect refusal("π⁺,1,pion-") == "2: the sign of πon^- isn't its charge, 1"
  expect refusal("π±,1,") == "2: give each charge of π^± its own row"
}

test "a name has to say what its last 0 is" {
  expect refusal("pi0,0,") == "2: write the last 0 of pi0 as ^0 for a charge, or _0 for a subscript"
  expect refusal("pi^0,0,pion0\nf_0,0,\nX3940,0,") == "accepted"
}

test "a name belongs to one row" {
  expect refusal("η,0,\n\nγ,0,eta") == "4: η already names the particle on line 2"
}

test "a malformed row is refused with its line" {
  expect refusal(each(",0,", "a b,0,")) == "2: the name has to be one word"
  expect refusal("a,0,b + c") == "2: an arrow or a lone + isn't a name"
  expect refusal(`K_{S,0,`) == "2: the braces don't match"
  expect refusal("γ,0,\nη,0").starts_with("3: ")
}

test "each row has the charge that the file gives it" (charges: List<i32>, is_typeset: Bool) {
  var text = "name,charge\n"
  for index, charge in charges {
    text.add("X({index}),{if is_typeset { "{charge}".replace("-", "−") } else { "{charge}" }}\n")
  }

  known = read(text)
  for index, charge in charges {
    expect known.listed_as(word("X({index})")) == Particle { index, charge }
  }
}

test "a charge is refused just outside 32 bits" {
  expect refusal("X,{each("2147483647", "-2147483648")},") == "accepted"
  expect refusal("X,{each("2147483648", "-2147483649")},") == "2: the charge is too large"
}

test "every alias is checked" {
  expect refusal("π⁺,1,a b c-") == "2: the sign of c^- isn't its charge, 1"
  expect refusal("π⁺,1,a b c∓") == "2: give each charge of c^∓ its own row"
}

test "a charged particle's name may end in a plain 0" { expect refusal("a0,1,") == "accepted" }

test "a flattened charge state is refused when a mass follows its 0" {
  expect refusal("rho+(770),1,\nrho0(770),0,\nrho-(770),-1,")
    == "3: write rho0(770) as ρ(770)^0 if its 0 is a charge, or with _0 for a subscript"
}

test "a table is refused, or else a name with no sign stands for its neutral row too" {
  pattern =
    each(`X# X#(770) X(770)# X#* X*# X#_c X_c# X1# X#' X̄#_c X*#(892) X0#(980)`.words().list())
  (plus, minus) = (pattern.replace("#", "⁺"), pattern.replace("#", "⁻"))
  for (zero, is_raised) in [("⁰", true), ("^0", true), ("°", true), ("0", false), ("zero", false)] {
    neutral = "{pattern.replace("#", zero)},0,\n"
    charged = "{plus},1,\n{minus},-1,\n"
    for rows in [neutral + charged, charged + neutral] {
      known = read("name,charge,aliases\n{rows}") catch _ {
        expect not is_raised
        continue
      }

      expect known.meanings(word(pattern.replace("#", ""))) is [[_, _, _]]
    }
  }
}

test "a neutral charge state can't hide its sign before a bar" {
  expect refusal("Σ̄⁺,1,\n{each("Sigma0bar", "Σ⁰bar")},0,").contains("as Σ̄^0 if its 0 is a charge")
}

test "a plain 0 inside a name is accepted if no particle is missing its neutral row" {
  rows = each(
    "f0(980),0,\nK0S,0,\nK⁺,1,",
    "a0(980),0,\na0(980)⁺,1,",
    "D0*,0,\nD*⁺,1,\nD*⁰,0,",
    "D₀*,0,\nD*⁺,1,",
    "X3940,0,\nX394,1,",
  )

  expect refusal(rows) == "accepted"
}
