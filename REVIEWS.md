# Reviews

## 2027-01-08, at 67ed831
Tried on the built program:
- About 120 entries by hand, on counts in each notation and beside commas, steps, `±` and doubtful marks.
- 40,000 decays and chains built from known answers, each typed four ways: counted or written out, and
  spaced or run together. None joined a wrong group, and neither order nor `--first-step` changed what
  was settled. Of 160,000 garbled copies, none was lost or caused a panic.
- Tables that are malformed or cut short, bad UTF-8, a file named twice, a full disk, and the program's
  own output as its input.
- 100,000 entries with counts (6 s), and 30 steps of counted names with no signs (under 0.1 s).

### Bugs, worst first
Each input is one line, read with `--table examples/particles.csv`.

1. **A `+` before `{\rm …}` is taken for a charge, with no warning.**
   - Input: `{\rm D}^0 \to \pi+{\rm K}`
   - Right answer: unsettled, with `a + or - might not be a sign, so put a space beside it`. NOTES.md
     says that a `+` touches the next name across braces, and the space that ends `\rm` isn't a space in
     TeX. `{\rm D}^0 \to {\rm K}+\pi` and `\mathrm{D}^0 \to \pi+\mathrm{K}` both get that reason.
   - What it did: it joined D⁰ → K⁻ π⁺, and exited with 0. `{\rm D}^0 \to {\rm K}+{\rm \pi}`, which has
     the same products, joined D⁰ → K⁺ π⁻.
2. **The hyphen of `K-star` becomes a minus sign if an ASCII letter comes next.**
   - Input: `B0 -> K-starpi`
   - Right answer: unsettled for its missing signs, as `Kstarpi`, `K-starπ`, `K-star\pi` and `piK-star`
     are. NOTES.md says that a hyphen before `star` only joins it to its name. Its exception for an
     ASCII letter is about a space, and not a hyphen.
   - What it did: it joined B⁰ → K\*⁻ π⁺, and exited with 0.
   - Good entries are refused too. `B0 -> K-stargamma` gets `K*⁻ γ have -1`, and the products of
     `B+ -> K-starplus gamma` and `B+ -> eta-primeK+` aren't found in the table.
3. **A count isn't read before `{\rm …}`.**
   - Input: `B^0 \to 3{\rm K}^0_S`
   - Right answer: B⁰ → K⁰_S K⁰_S K⁰_S, since README.md says that counts work in every notation. The
     entry gets that answer written out, and with `3\mathrm{K}^0_S`.
   - What it did: unsettled, with `3 isn't in the table`.

### For the owner to decide
These follow the written rules, but each joins a group with exit code 0, where a reviewer won't check it.
- **Should the flattened script of a particle that the table lacks be read as a count?** The sample
  table has no K\*₂, so `B0 -> K*2gamma`, a paper's B⁰ → K\*₂ γ, joins B⁰ → K\*⁰ γ γ.
- **Should a `+` before a name with a sign be doubtful too?** `D -> K+2pi0` joins D⁺ → K⁺ π⁰ π⁰, though
  `D -> K + 2pi0` is reported. `B -> K-+pi0`, meant as K⁻ + π⁰, is read as K∓ and also joins B⁺ → K⁺ π⁰.
- **Should a long arrow of other dashes be doubtful?** `B––>J/psi K`, with en dashes, joins B⁻ → J/ψ K⁻.
- **Should a label be searched for arrows that an entry can't use?** The first decay of
  `Abe: D0 \longrightarrow K- pi+; Lee: D0 -> K+ pi-` is lost in the label.
- **Should an alias with its sign left out stand for the opposite charge?** With the alias `antimuon+`
  on μ⁺, and a row ν, `pi- -> antimuon nu` joins π⁻ → μ⁻ ν.

Two gaps that the owner has accepted are as README.md says: the D of `B+ -> D K+` is D⁰, and a neutral
pion named `pi^\circ` isn't a charge state of π, so a neutral parent's `2pi` is then π⁺ π⁻.

## 2027-01-08, second review, at 25fa187
The code is the same as above, so those bugs stand. Tried on the built program:
- About 130 entries by hand, on bars, hyphens, text pasted from papers, and several doubtful marks at once.
- A table of 204 real particles, written in three notations, with each name typed in ten. Then every
  pair of those names run together, which is 416,160 entries. None joined a wrong group.
- Each of Unicode's 144,761 characters other than LF, at six places in an entry. No line was lost, and
  none caused a panic.
- Links to the program and its files, pipes, a file replaced while it's read, closed streams, UTF-16, a
  table with a byte-order mark or a repeated column, and stray Python settings and modules. All were
  read rightly or reported.
- Deeper chains. 20,000 steps take 1.5 s, and 200,000 were stopped after 200 s, but no paper has those.

### Bugs, worst first
Each input is one line, read with `--table examples/particles.csv`.

1. **The bar of `bar{K}` can still go on the name before it, with no warning.**
   - Input: `B^0 \to D^{0}bar{K}^{0}`, which is TeX that has lost a backslash.
   - Right answer: unsettled, as it is with a space before `bar`. The braces show that the bar is the K's,
     and NOTES.md says that a `bar` that runs on into a letter in this way is unsettled. Even if that
     sentence is only about a bar after a space, rule 4 forbids the guess.
   - What it did: it joined B⁰ → D̄⁰ K⁰, and exited with 0. The paper's decay is B⁰ → D⁰ K̄⁰.
   - `B0 -> D0 bar{\rm K}0` and `B0 -> D0 bar{ K}0` join that wrong group even with the space.
     `B0 -> bar{\rm K}0 D0` is unsettled, so the order of spaced products matters too, against rule 1.
2. **A bar over two names goes on just the first, if the second has a bar of its own.** This is rare.
   - Input: `\phi \to \overline{K^0\bar{K}^0}`
   - Right answer: unsettled, with `a bar covers more than one letter`, as `\phi \to \overline{K^0K^0}` is.
   - What it did: it joined φ → K̄⁰ K̄⁰, and exited with 0. The conjugate of K⁰ K̄⁰ is K̄⁰ K⁰.

The first review's trouble with `{\rm …}` also shows inside a name. `\Upsilon(4{\rm S}) \to B^+ B^-` gets
`a decay has one particle before its arrow`, though it's settled with `\mathrm{S}`.

### For the owner to decide
These follow the written rules, but each gives exit code 0, where a reviewer won't check it.
- **Should each doubtful mark be tried alone?** `B0 -> Delta++ pbar K+pi pi-` is reported for its `K+pi`,
  but `B0 -> Delta++pbar K+pi pi-` joins B⁰ → Δ⁺⁺ p̄ K⁺ π⁻ π⁻. Its second reading drops both marks, and
  the sample table has no Δ⁺, so one mark hides the doubt about the other.
- **Should an alias that falls apart be refused?** Add the row `ψ(2S),0,\psi(2{\rm S})`, and the space in
  the braces makes two aliases. `B^+ \to \psi(2{\rm S}) K^+` then joins B⁺ → K⁺ ψ(2S) ψ(2S).
- **Should a `±` beside a neutral particle that has an antiparticle be reported?** `B± -> Dbar0 pi±` joins
  B⁻ → D̄⁰ π⁻, though the conjugate of its upper half is B⁻ → D⁰ π⁻.
- **Should `−→` be an arrow?** That's how a long arrow is often pasted from a PDF. `B+−→J/ψK` is read as
  B±, and also joins B⁻ → J/ψ K⁻. The well-spaced `B+ −→ J/ψ K+` is unsettled.
- **Should a lone `plus` between names be doubtful?** `D0 -> K plus pi` joins D⁰ → K⁺ π⁻, and
  `D0 -> pi plus K` joins D⁰ → K⁻ π⁺.
- **Should a comment need a space after its `#`?** ROOT writes Greek letters with one, so the line
  `#Lambda -> p #pi^{-}` is skipped without a word.
