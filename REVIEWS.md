# Reviews

## 2027-01-08, at 67ed831
Tried on the built program:
- About 120 entries by hand, on counts in each notation and beside commas, steps, `±` and doubtful marks.
- 40,000 decays and chains built from known answers, each typed four ways: counted or written out, and
  spaced or run together. None joined a wrong group, and neither order nor `--first-step` changed what
  was settled. Of 160,000 garbled copies, none was lost or caused a panic.
- Tables that are malformed or cut short, bad UTF-8, a file named twice, a full disk, and the program's
  own output as its input.
- 100,000 entries with counts (6 s), and 30 steps of counted names with no signs (under 0.1 s).

### Bugs, worst first
Each input is one line, read with `--table examples/particles.csv`.

1. **A `+` before `{\rm …}` is taken for a charge, with no warning.**
   - Input: `{\rm D}^0 \to \pi+{\rm K}`
   - Right answer: unsettled, with `a + or - might not be a sign, so put a space beside it`. NOTES.md
     says that a `+` touches the next name across braces, and the space that ends `\rm` isn't a space in
     TeX. `{\rm D}^0 \to {\rm K}+\pi` and `\mathrm{D}^0 \to \pi+\mathrm{K}` both get that reason.
   - What it did: it joined D⁰ → K⁻ π⁺, and exited with 0. `{\rm D}^0 \to {\rm K}+{\rm \pi}`, which has
     the same products, joined D⁰ → K⁺ π⁻.
2. **The hyphen of `K-star` becomes a minus sign if an ASCII letter comes next.**
   - Input: `B0 -> K-starpi`
   - Right answer: unsettled for its missing signs, as `Kstarpi`, `K-starπ`, `K-star\pi` and `piK-star`
     are. NOTES.md says that a hyphen before `star` only joins it to its name. Its exception for an
     ASCII letter is about a space, and not a hyphen.
   - What it did: it joined B⁰ → K\*⁻ π⁺, and exited with 0.
   - Good entries are refused too. `B0 -> K-stargamma` gets `K*⁻ γ have -1`, and the products of
     `B+ -> K-starplus gamma` and `B+ -> eta-primeK+` aren't found in the table.
3. **A count isn't read before `{\rm …}`.**
   - Input: `B^0 \to 3{\rm K}^0_S`
   - Right answer: B⁰ → K⁰_S K⁰_S K⁰_S, since README.md says that counts work in every notation. The
     entry gets that answer written out, and with `3\mathrm{K}^0_S`.
   - What it did: unsettled, with `3 isn't in the table`.

### For the owner to decide
These follow the written rules, but each joins a group with exit code 0, where a reviewer won't check it.
- **Should the flattened script of a particle that the table lacks be read as a count?** The sample
  table has no K\*₂, so `B0 -> K*2gamma`, a paper's B⁰ → K\*₂ γ, joins B⁰ → K\*⁰ γ γ.
- **Should a `+` before a name with a sign be doubtful too?** `D -> K+2pi0` joins D⁺ → K⁺ π⁰ π⁰, though
  `D -> K + 2pi0` is reported. `B -> K-+pi0`, meant as K⁻ + π⁰, is read as K∓ and also joins B⁺ → K⁺ π⁰.
- **Should a long arrow of other dashes be doubtful?** `B––>J/psi K`, with en dashes, joins B⁻ → J/ψ K⁻.
- **Should a label be searched for arrows that an entry can't use?** The first decay of
  `Abe: D0 \longrightarrow K- pi+; Lee: D0 -> K+ pi-` is lost in the label.
- **Should an alias with its sign left out stand for the opposite charge?** With the alias `antimuon+`
  on μ⁺, and a row ν, `pi- -> antimuon nu` joins π⁻ → μ⁻ ν.

Two gaps that the owner has accepted are as README.md says: the D of `B+ -> D K+` is D⁰, and a neutral
pion named `pi^\circ` isn't a charge state of π, so a neutral parent's `2pi` is then π⁺ π⁻.
