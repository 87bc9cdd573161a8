// The order of the products never matters, unless their names are run together. The models in
// chains.tests and later_decays.tests try other orders too.
import ./entry { settle }
import ./helpers { groups_if_settled, picked, sample }
import ./table_file

// The proof starts from tokens. This covers the text, where a word could take from the next one.
const typed_names =
  `K+ K- K± K-+ K0 K0S K-short Kstar^0 K*0 Kbar K0bar anti-K0 \bar{K}^0 \overline{K} `
    + `pi \pi^- π⁰ piplus pizero pi+- mu e- nu_e nu_mubar p pbar antiproton n eta etaprime φ photon X `
    + "K+pi mu+nu_mu p+pi K-+gamma K*0+gamma Delta++K"

type Picks = List<u8> where 2 <= it.size <= 4

test "products that are typed in another order give the same decays" (entries: List<Picks>) {
  known = sample()
  separator = each(" ", ",", " + ")
  all = typed_names.words().list()
  for picks in entries {
    words = picks.map(pick => picked(all, pick))
    for parent in ["Z", "D±", "Bbar"] {
      expected = groups_if_settled(known, "{parent} -> {words.join(separator)}")
      for reordered in [words.reversed(), words[1..] + words[..1]] {
        expect groups_if_settled(known, "{parent} -> {reordered.join(separator)}") == expected
      }
    }
  }
}

test "e and tau can be run together in either order, unless the + between them is doubtful" {
  known = table_file.read("name,charge\nZ,0\ne⁺,1\ne⁻,-1\nτ⁺,1\nτ⁻,-1\nη,0\n")
  expect settle(known, each("Z -> tau^+e", "Z -> e-tau+", "Z -> etau+"))
    == settle(known, "Z -> e tau+")
  expect settle(known, "Z -> tau+e") fails :doubtful_mark
}

test "names that are run together may still spell a Greek letter, and are then reported" {
  known = table_file.read("name,charge\nX,0\nΛ_b,0\nη,0\n")
  expect settle(known, "X -> etaLambda_b") == settle(known, "X -> Lambda_b eta")
  expect settle(known, "X -> Lambda_beta") fails :unknown_name(_)
}

test "a raised o is a zero whichever product comes next" {
  known = table_file.read("name,charge\nX,2\n³He,2\nπ⁰,0\n")
  expect settle(known, "X → πº³He") == settle(known, "X → ³Heπº")
}
