import ./chain { Chain }
import ./entry
import ./notation
import ./particles { Table }
import ./reasons
import ./scripts { Glyph }
import ./table_file

pub fn word(text: Str) -> List<Glyph> {
  [:word(only)] = notation.tokens(text) else panic("a test's word is one word")
  only.glyphs
}

pub const sample_table: [u8] = embed "../examples/particles.csv"

pub fn sample() -> Table {
  table_file.read(sample_table.utf8() else panic("the sample is UTF-8"))
}

pub const mesons = "name,charge\nΥ(4S),0\nB⁺,1\nB⁰,0\nB̄⁰,0\nB⁻,-1\nD⁺,1\nD⁰,0\nD̄⁰,0\nD⁻,-1\nη,0\n"
  + "K⁺,1\nK⁰,0\nK̄⁰,0\nK⁻,-1\nπ⁺,1\nπ⁰,0\nπ⁻,-1\nγ,0\n"

pub const hadrons_and_leptons =
  "name,charge\nZ,0\nJ/ψ,0\nB⁺,1\nB⁰,0\nB⁻,-1\nD⁺,1\nD⁰,0\nD⁻,-1\nΛ,0\n"
    + "Δ⁺⁺,2\nΔ⁺,1\np,1\nK⁺,1\nK⁰,0\nK⁻,-1\nπ⁺,1\nπ⁰,0\nπ⁻,-1\n"
    + "τ⁺,1\nτ⁻,-1\nμ⁺,1\nμ⁻,-1\ne⁺,1\ne⁻,-1\nν,0\nγ,0\n"

pub const mixed_rows =
  "name,charge,aliases\nΥ(4S),0,\nψ(2S),0,\nJ/ψ,0,\nB⁺,1,\nB⁰,0,\nB̄⁰,0,\nB⁻,-1,\n"
    + "D⁺,1,\nD⁰,0,\nD̄⁰,0,\nD⁻,-1,\np,1,\np̄,-1,\nφ,0,\nη′,0,\nK*⁺,1,\nK*⁰,0,\nK*⁻,-1,\n"
    + "K⁺,1,\nK⁰,0,\nK̄⁰,0,\nK⁻,-1,\nK⁰_S,0,\nπ⁺,1,\nπ⁰,0,\nπ⁻,-1,\nγ,0,\n"

pub const chain_rows = "name,charge\nZ,0\nΥ(4S),0\nB⁰,0\nB̄⁰,0\nB⁺,1\nB⁻,-1\nBₛ⁰,0\nψ(2S),0\nJ/ψ,0\n"
  + "D⁺,1\nD⁰,0\nD̄⁰,0\nD⁻,-1\nφ,0\nK*⁺,1\nK*⁰,0\nK*⁻,-1\nK*₀⁰,0\nK⁺,1\nK⁰,0\nK⁻,-1\n"
  + "π⁺,1\nπ⁰,0\nπ⁻,-1\nτ⁺,1\nτ⁻,-1\nμ⁺,1\nμ⁻,-1\ne⁺,1\ne⁻,-1\nν,0\nγ,0\n"

pub fn chain_table() -> Table { table_file.read(chain_rows) }

// The headings that an entry is grouped under, or the reason that it isn't.
pub fn answer(known: Table, line: Str) -> Text {
  chains = entry.settle(known, line) catch problem { return reasons.explain(known, problem) }
  chains.map(chain => reasons.chain_text(known, chain)).join(" and ")
}

// For comparing two entries that may be unsettled for different reasons.
pub fn groups_if_settled(known: Table, line: Str) -> List<Chain>? {
  entry.settle(known, line) catch _ { return none }
}

// Turns a generated number into one of the items.
pub fn picked<T: Copy>(items: [T], pick: u8) -> T { items[position(pick, items.size)] }

pub fn remove_picked<T>(edit items: List<T>, pick: u8) -> T {
  items.remove(position(pick, items.size))
}

fn position(pick: u8, size: Size) -> Size { Int(pick) % size }

pub fn joined_picks(scraps: [Str], picks: [u8]) -> Text {
  picks.map(pick => picked(scraps, pick)).join("")
}
