import ./helpers { joined_picks }

fn read(text: Str) -> Text {
  shown = tokens(text).map(token => match token {
    :word(word) => scripts.marked_up(word.glyphs)
    :arrow => "ARROW"
    :plus => "PLUS"
    :comma => "COMMA"
    :open => "OPEN"
    :close => "CLOSE"
    :later => "LATER"
  })

  shown.join(" ")
}

test "a raised sign can be typed in many ways" {
  expect read(each("π⁻", "pi-", "π−", "pi^-", `$\pi^{-}$`, "pi minus", "pi-minus", "π˗")) == "π^-"
  expect read(each("π⁰", "pi^0", "π°", "πº")) == "π^0"
  expect read(each("Δ⁺⁺", "Delta++", "Delta^++", `\Delta^{+ +}`)) == `Δ^{++}`
}

test "a zero stays at the level where it was typed" {
  expect read("K*⁰ K*₀ K*0") == `K^{*0} K^*_0 K^*0`
}

test "a mark applies to one symbol, or to a group" {
  expect read(`nu_mu chi_c1 \chi_{c1} K_{\rm S}^0`) == `ν_μ χ_c1 χ_{c1} K_S^0`
}

test "a bar follows its letter" {
  typed = each("K̄⁰", "Kbar^0", "anti-K⁰", `\bar K^0`, `\bar{K}^0`, `\overline{K^0}`)
  expect read(typed) == "K\u{304}^0"
}

test "only a plus that stands alone on the baseline is a separator" {
  expect read("n→p + e⁻,\u{a0}nu") == "n ARROW p PLUS e^- COMMA ν"
  expect read("K+->pi ⁺") == "K^+ ARROW π ^+"
}

test "a comma in a script, or in TeX's thin space, isn't a separator" {
  expect read(`X_{1,2}^{a,b}\,K`) == `X_{1,2}^{a,b} K`
}

test "broken markup is refused" {
  expect read(each(`K^{0`, `K}`)) fails :unmatched_brace
  expect read(each("K^", `{K_}`, "p anti", "anti-anti-p")) fails :dangling_mark
  expect read(each(`K_{S^0}`, `K_{S⁰}`, "K^_0")) fails :nested_script
  expect read(each(`\overline{pn}`, `\bar{p{n}}`)) fails :wide_bar
}

test "a star, a prime or a sign is the same raised or not, but not lowered" {
  mark = each("+", "-", "±", "∓", "*", "'")
  expect read(each("X{mark}", "X^{mark}")) == "X^{mark}"
  expect read("X_{mark}") == "X_{mark}"
}

test "only a raised o is a zero" { expect read("Xᵒ Xₒ Xo") == "X^0 X_o Xo" }

test "a bar in a script stays in that script" {
  expect read(each(`X_{\bar c}`, `X_{cbar}`, `X_\bar{c}`)) == "X_\{c\u{304}}"
}

test "a bar may cover a name's scripts, unless they show a charge" {
  command = each(`\bar`, `\overline`, "anti-")
  (before, after) = each(("", ""), ("_c", ""), ("", "_c"), ("*", ""), ("(1385)", ""))
  for sign in `^0 ⁰ 0 ^{0}`.words() {
    rest = "{before}{sign}{after}"
    expect read("{command}\{Σ{rest}}") == read("Σ̄{rest}")
  }

  for sign in `+ - ⁺ ⁻ ^+ ^{-} {^+} ^{++} ²⁺ ± ^\mp plus`.words() {
    rest = "{before}{sign}{after}"
    expect read("{command}\{Σ}{rest}") == read("Σ̄{rest}")
    expect read("{command}\{Σ{rest}}") fails _
  }
}

const suffixes = [
  ("star", "*"),
  ("prime", "'"),
  ("bar", "\u{304}"),
  ("zero", "0"),
  ("plus", "+"),
  ("minus", "-"),
]

test "spelling out a suffix never changes the sign before it" {
  for (spelled, symbol) in suffixes {
    for sign in `+ ⁺ ^+ ⁻ − ˗ ^- ^− ^– ^{-} −− ± +- +− -+ 0`.words() {
      expect read("X{sign}{spelled}") == read("X{sign}\{{symbol}}")
    }

    for sign in "+ - − -- 2- *-".words() {
      expect read("X^\{{sign}{spelled}}") == read("X^\{{sign}\{{symbol}}}")
    }
  }
}

test "a hyphen that's outside a superscript only joins a suffix to its name" {
  for (spelled, _) in suffixes {
    for hyphen in "- ‐ ‑ ‒ –".words() {
      for name in `X X⁰ X^0 X^{+} X_c X(12)`.words() {
        expect read("{name}{hyphen}{spelled}") == read("{name}{spelled}")
      }

      expect read("X_\{c{hyphen}{spelled}}") == read("X_\{c{spelled}}")
    }
  }
}

test "a detached bar joins the name before it, unless it touches another name" {
  for name in `K|Sigma|Σ|𝛴|\Sigma|\ell|$K$|\rm K`.split('|') {
    expect read("X bar{name}").starts_with("X ")
  }

  expect read(each(`X bar{K}`, `X bar\mathrm{K}`)) fails :lost_backslash

  for rest in `| K|,K|\,K|0|⁰|₀|ₛ|^0|{}^0|_s|+|*|(12)|$|->K|\to K`.split('|') {
    expect read("X bar{rest}") == read("X̄{rest}")
  }
}

test "a raised o is a zero however it was raised, unless it's in a raised word" {
  for (o, zero) in [("º", "⁰"), ("ᵒ", "⁰"), ("^o", "^0"), (`^{o}`, `^{0}`)] {
    for pattern in `π# π#³He π#^3He π#γ K*# K#* K#_S Kₛ# K̄# B#⁽⁺⁾`.words() {
      expect read(pattern.replace("#", o)) == read(pattern.replace("#", zero))
    }
  }

  expect read(`K^{*o} X^{odd} Xⁱˢᵒ`) == `K^{*0} X^{odd} X^{iso}`
}

// Shows each plain mark in brackets, after the glyphs that its word has before it.
fn plain_marks(text: Str) -> Text {
  words = tokens(text).filter_map(token => if token is :word(word) { copy word } else { none })
  shown = words.flat_map(word => word.marks.map(mark => {
    "{scripts.marked_up(word.glyphs[..mark.at] + mark.rest)}[{mark.char}]"
  }))

  shown.join(" ")
}

test plain_marks {
  "D0 -> gamma K+pi+"  => "K[+] K^+π[+]"
  `K{+}\bar{K} {K+}pi` => "K[+] K[+]"
  "K\u{200b}+\u{ad}pi" => "K[+]"
  `Δ⁺+K Δ^++K Δ^{+}+K` => "Δ^+[+] Δ^+[+] Δ^+[+]"
  "e-+nu e^-+nu e−+nu" => "e^-[+] e^-[+] e^-[+]"
  "e-/+nu D_-+K"       => `e^{-/}[+] D_-[+]`
  "B-->K"              => "B[-]"
  "B+-->K B^+-->K"     => "B^+[-] B^+[-]"
  "B--->K"             => "B^-[-]"
}

test "a sign that's in a script, or that isn't ASCII, is no plain mark" {
  for plus in `⁺ ₊ ^+ _+ ^{+} ^{*+} ^{{+}} ^{-+} ˖ ＋ ﹢ ﬩ plus \pm +-`.words() {
    expect plain_marks("K{plus}pi") == ""
  }

  for minus in `⁻ ^- ^{-} − ˗ – ‐ ‑ － ﹣ minus`.words() { expect plain_marks("B{minus}->K") == "" }
}

test "a - is only a plain mark where it touches ->" {
  expect plain_marks(each("K-pi", "B- ->K", "B -->K", "B->K", "B-→K", `B-\to K`, "B-=>K")) == ""
}

test "a full-width sign reads as an ASCII one does" {
  for pattern in "K+pi K+- K-+ K-star K^-star anti-K B-->K B+->K".words() {
    for (plus, minus) in [("＋", "－"), ("﹢", "﹣"), ("﬩", "－")] {
      expect read(pattern.replace("+", plus).replace("-", minus)) == read(pattern)
    }
  }
}

test "a step's brackets can be typed in many ways" {
  (left, right) =
    each(("(", ")"), (" [ ", " ] "), (`\left(`, `\right)`), (` \left [\,`, ` \right ]`))
  for arrow in `→ -> --> => \to \rightarrow`.words() {
    expect read("B→X(2S){left}{arrow} a b-{right}c") == "B ARROW X(2S) OPEN ARROW a b^- CLOSE c"
  }
}

test "a + after a step's brackets is a separator, unless it's raised" {
  expect read("B→X(→a){each("+", " +", "+ ", " + ")}c") == "B ARROW X OPEN ARROW a CLOSE PLUS c"
  expect read("B→X(→a(1)+)⁺") == "B ARROW X OPEN ARROW a(1)^+ CLOSE ^+"
}

test "brackets are part of a name in a script, or if there's one arrow" {
  expect read(`B→X(→a_{(}b^))`) == "B ARROW X OPEN ARROW a_(b^) CLOSE"
  expect read(`X\left(→a\right)+c`) == `X\left( ARROW a\right)^+c`
}

// Something of each kind that a space could cut off from its neighbor.
const scraps =
  `K|pi|\psi|3|0|⁰|ₛ|+|-|±|*|^|_|{|}|$|(|)|,| |\,|->|-->|bar|star|anti-|\bar|\rm`.split('|').list()

type Scraps = List<u8> where it.size <= 4
type FewScraps = List<Scraps> where 1 <= it.size <= 8
type FewPairs = List<(Scraps, Scraps)> where 1 <= it.size <= 3
type FewTriples = List<(Scraps, Scraps, Scraps)> where 1 <= it.size <= 8

fn text_of(picks: [u8]) -> Text { joined_picks(scraps, picks) }

fn outcome(text: Str) -> (List<Token>, BadMarkup?) {
  (tokens(text), none) catch problem { return ([], problem) }
}

test "a font changes nothing, wherever it is and however it's asked for" (drawn: FewTriples) {
  for (before, inside, after) in drawn {
    name = text_of(inside).trim_start()
    expected = outcome("{text_of(before)}\{{name}}{text_of(after)}")
    for gap in ["", " ", "  ", "\t", "\u{a0}", "\u{200b} "] {
      for font in ["\{\\rm{gap}", "\{\\mathrm{gap}", "\\rm{gap}\{", "\\mathrm{gap}\{"] {
        expect outcome("{text_of(before)}{font}{name}}{text_of(after)}") == expected
      }
    }
  }
}

test "what follows a suffix never decides if the dash before it is a sign" (drawn: FewScraps) {
  for after in drawn {
    for (spelled, _) in suffixes {
      rest = spelled + text_of(after)
      for hyphen in "- –".words() { expect outcome("X{hyphen}{rest}") == outcome("X{rest}") }
      for sign in "− ⁻ ^- ^–".words() { expect outcome("X{sign}{rest}") == outcome("X⁻{rest}") }
    }
  }
}

test "a bar that loses its backslash before braces is refused, wherever it is" (drawn: FewPairs) {
  opening = each(`{`, `{ `, `{\,`, `{{} `, `{$`, `{\rm `, `\mathrm{`, `\mathrm { `, `\!{`)
  for (before, after) in drawn {
    for letter in `K π pi \Sigma \ell 𝐾 {K} \bar{K}`.words() {
      rest = "bar{opening}{letter}}{text_of(after)}"
      problem = outcome(text_of(before) + rest).1
      expect problem is not none
      if outcome(text_of(before)).1 is none { expect problem == BadMarkup.lost_backslash }
    }
  }
}

test "a bar is still a suffix if a space comes first, or if its braces begin with no letter" {
  name = each("Xbar", "X bar", "X-bar")
  for rest in ` {K}|\,{K}| \mathrm{K}|{}K|{ }K|{}{K}|{0}|{^0}|{_e}|{ₑ}|{star}|{\prime}`.split('|') {
    expect read(name + rest) == read("X̄{rest}")
  }
}

// In each, # is a letter.
const second_names = "#|#\u{304}|" + `#bar|#-bar|\bar{#}|\bar #|\overline{#^0}|anti-#|{\bar{\rm #}}`

test "a bar never covers a second name, however either is typed" {
  (command, letter) = (each(`\bar`, `\overline`, "anti-"), each("K", `\pi`))
  for first in `K K^0 {K}_S K_{\bar{c}} K*(892)`.words() {
    expect read("{command}\{{first}}") succeeds
    for gap in ["", " ", ",", " 2", "->"] {
      for second in second_names.split('|') {
        expect read("{command}\{{first}{gap}{second.replace("#", letter)}}") fails :wide_bar
      }
    }
  }
}
