import ./spellings { greek_names }

fn standardized(text: Str) -> Text {
  var shown = ""
  for_each(characters.without_ignored(text).char_list(), found => shown.add(text_of(found.symbol)))
  shown
}

fn text_of(symbol: Symbol) -> Text {
  match symbol {
    :char(char) => "{char}"
    :bar_on_next => "[bar on next]"
    :bar_before_braces => "[bar before braces]"
    :dash_before_suffix => "[dash]"
  }
}

test "Greek letters can be spelled out, and their case matters" {
  expect standardized(each("pi", `\pi`, "π")) == "π"
  expect standardized("alpha omega Omega sigma Sigma") == "α ω Ω σ Σ"
  expect standardized("J/psi Upsilon theta eta mumu") == "J/ψ Υ θ η μμ"
}

test "signs can be spelled out" {
  expect standardized(each("piminus", "pi minus", "π−", "π–")) == "π-"
  expect standardized("pi-minus") == "π[dash]-"
  expect standardized("K star zero eta prime pbar") == "K*0 η' p\u{304}"
  expect standardized(`pi+- K-/+ mu^\pm`) == "π± K∓ μ^±"
}

test "a name that only begins like a suffix isn't joined to the name before it" {
  expect standardized("K starling").words().count() == 2
}

test "an arrow doesn't take the parent's charge" {
  expect standardized("K+->") == "K+→" and standardized("K-->") == "K-→"
  expect standardized("K+-->") == "K±→" and standardized("K-+->") == "K∓→"
  expect standardized(each("K -->", "K->", "K–>", `K\to`, "K⟶")) == "K→"
}

test "characters that can't be seen are dropped" { expect standardized("p\u{200b}i") == "π" }

// A slip in these tables could turn one particle into another, so each symbol is tried.
test standardized {
  "−‐‒–˗"                               => "-----"
  "˖"                                   => "+"
  `∗⋆\ast`                              => "***"
  `′’ʹʼ\prime`                          => "'''''"
  "∆"                                   => "Δ"
  "\u{2044}\u{2215}"                    => "//"
  `⟶⇒➔=>\rightarrow`                    => "→→→→→"
  "p\u{305}"                            => "p\u{304}"
  `+- +/- \pm`                          => "± ± ±"
  `-+ -/+ \mp`                          => "∓ ∓ ∓"
  "+− +/− −+ −/+ −> +−> −−> anti−"      => "± ± ∓ ∓ → +→→ [bar on next]"
  `\varphi\ell`                         => "φl"
  `$\mathrm K\!\rm S\,L$`               => "KS L"
  "K\u{ad}\u{200b}\u{2060}\u{feff}plus" => "K+"
}

test "each Greek letter has its own name" {
  pair = each(
    ("alpha beta gamma delta epsilon zeta eta theta", "α β γ δ ε ζ η θ"),
    ("iota kappa lambda mu nu xi omicron pi", "ι κ λ μ ν ξ ο π"),
    ("rho sigma tau upsilon phi chi psi omega", "ρ σ τ υ φ χ ψ ω"),
    ("Alpha Gamma Delta Epsilon Eta Theta", "Α Γ Δ Ε Η Θ"),
    ("Iota Kappa Lambda Mu Nu Xi Omicron Pi", "Ι Κ Λ Μ Ν Ξ Ο Π"),
    ("Rho Sigma Tau Upsilon Phi Chi Psi Omega", "Ρ Σ Τ Υ Φ Χ Ψ Ω"),
  )

  expect standardized(pair.0) == pair.1
  expect standardized(`\` + pair.0.replace(" ", ` \`)) == pair.1
}

test "Beta and Zeta are two names, except in TeX" {
  expect standardized(`Beta Zeta Zetau \Beta \Zeta \etau`) == "Bη Zη Zeτ \u{392} \u{396} ηu"
}

// These are the letters that end particles' names, but for b: "beta" is β (see NOTES.md).
test "a Latin letter or a Greek name never takes letters from the Greek name after it" {
  greek =
    greek_names.words().list().flat_map(name => ["{name}", "{name[..1].upper_ascii()}{name[1..]}"])
  latin = "a c d e f g h l n p s t B D H J K L N S W X Y Z".words().map(letter => "{letter}")
  for first in latin + greek {
    for second in greek {
      expect standardized(first + second) == standardized(first) + standardized(second)
    }
  }
}
