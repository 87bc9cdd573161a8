// What the slow models know about names. None of it comes from the code that they check.
import ./chain { Chain }
import ./helpers { picked }
import ./particles { Table }

// The rows that each name stands for, and the one that a paper may also mean by it.
pub table Name | spellings: Str               | rows: Str  | also: Str {
  open_b       | `B̄ Bbar anti-B \overline{B}` | "B̄⁰"       | "B⁻"
  open_k       | `K̄ Kbar anti-K \bar{K}`      | "K̄⁰"       | "K⁻"
  signed_k     | `K̄⁰ Kbar0 K0bar \bar{K}^0`   | "K̄⁰"       | ""
  unsigned_k   | "K K kaon"                   | "K⁺ K⁰ K⁻" | ""
  negative_k   | "K⁻ K-"                      | "K⁻"       | ""
  pion         | "π pi"                       | "π⁺ π⁰ π⁻" | ""
  plus         | "π⁺ pi+"                     | "π⁺"       | ""
  zero         | "π⁰ pi0"                     | "π⁰"       | ""
  minus        | "π⁻ pi-"                     | "π⁻"       | ""
  both         | `π± \pi^\pm`                 | "π±"       | ""
  unsigned_d   | "D"                          | "D⁺ D⁰ D⁻" | ""
  negative_d   | "D⁻ D-"                      | "D⁻"       | ""
  open_d       | "D̄ Dbar"                     | "D̄⁰"       | "D⁻"
  photon       | "γ gamma"                    | "γ"        | ""
  x            | "X"                          | "X"        | ""
  y            | "Y"                          | "Y"        | ""
  z            | "Z"                          | "Z"        | ""
}

pub type Reading = plain | as_papers_mean

// The rows that a name may be, with `sign` for a ±.
pub fn Name.read(self, reading: Reading, sign: Str = "⁺") -> List<Text> {
  "{@rows} {if reading == :plain { "" } else { @also }}".words().map(row => row.replace("±", sign))
}

// A style picks one of a name's spellings. These two are never aliases.
pub const unicode_style: u8 = 0
pub const ascii_style: u8 = 1

pub fn Name.typed(self, style: u8) -> Text { picked(@spellings.words().list(), style) }

// Generated entries keep to a few names, so that those often share a row.
pub const drawn_names: List<Name> = [
  :open_b,
  :open_k,
  :signed_k,
  :unsigned_k,
  :negative_k,
  :pion,
  :plus,
  :zero,
  :minus,
  :both,
]

pub type DrawnName = Name where drawn_names.has(it)
pub data Typed { word: DrawnName, style: u8 }

pub fn Typed.text(self) -> Text { @word.typed(@style) }

pub fn charge_of(row: Str) -> Int { row.count("⁺") - row.count("⁻") }

// Writes one of the program's chains as the models do.
pub fn spelled(known: Table, whole: Chain) -> Text {
  "{known.name(whole.particle)}({whole.products.map(each => spelled(known, each)).sorted().join("")})"
}
