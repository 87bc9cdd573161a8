# Notes

## Open question about the spec
**Should any ambiguous name in a second reading unsettle an entry with one arrow, as it does a chain?**
Today a problem with the parent or with the other half of a `±` can hide it (see Doubtful marks). If the
table has X⁻⁻, yz⁺, y and z but no X⁻, `X--->yz+γ 3e-` is settled, and `X--->yz+γ 3e- pi0(-> 2γ)` isn't.

## Rules that must always hold
1. The order in which products are written never affects grouping, if they have spaces between them.
   That goes for any step's products, each with its brackets.
2. Particles that differ in the table are never merged because their flattened names agree.
3. An entry is accepted only if its whole-number charges balance exactly at every step, with every copy
   of a counted name, and each further step's parent is the very particle that an earlier step produced.
4. An entry that could mean two things is reported, and never guessed.
5. No entry is lost or listed twice in a group. Each is in a group, or is unsettled with a reason.
6. No line with an arrow in its label joins a group.
7. The rules on labels, open names and doubtful marks only move entries to the unsettled list. They never
   settle one, or put one in another group.
8. Different chains only share a group under `--first-step`, which never changes which entries are
   unsettled, or why.
9. A settled entry with counts joins just the groups that it would join written out.
10. A name gets the same answer in `{\rm …}` as in `\mathrm{…}`.

## Other rules
README.md explains the terms, and its rules aren't repeated here.

### The table
- The whole table is refused if two rows list spellings that read the same (such as `φ` and `ϕ`), a sign
  disagrees with its charge, a name has a `±` or bad markup (such as `bar{K}`), or a charge isn't a 32-bit
  whole number.
- It's also refused if a neutral particle's name ends in a plain 0, as `pi0` does, since that could be a
  charge or a subscript. Nor may the name have a 0 that only looks like its sign, as in `rho0(770)`, `a10`
  or `Σ⁰bar`, if the table has charged states of that particle and no other neutral one. An alias may do
  either.

### Lines and labels
- A line with a stray line break in the middle (a lone CR, VT, FF, NEL, U+2028 or U+2029) is unsettled,
  even if it begins with `#`, since it may hold several entries.
- A soft hyphen, a zero-width space, a word joiner or a byte-order mark is ignored wherever it is, even
  before the `#` of a comment.
- An arrow counts anywhere in a label, even in a script or as the start of `\top`.

### Notation
- Spelled-out letters are read before the table is consulted. A Latin letter before a Greek name stays
  Latin, as in `etau`, `psigma`, `Beta` and `Zeta`, but for `beta` and `zeta`. `\etau` is η u.
- A raised o, as in `πº` or `pi^o`, is a zero unless another raised letter is beside it.
- `ℓ` is a plain l, so `Kℓ` can match a table's Kₗ.
- Spaces directly after `\rm` or `\mathrm` count for nothing, in entries and in the table. A `\,` there is
  still a space.
- Without braces, `^` and `_` cover one symbol, which may be spelled out, as `mu`, `star` and `+-` are.
- A hyphen or an en dash before `star`, `prime`, `bar`, `plus`, `minus` or `zero` only joins it to its
  name, whatever follows, as in `K-starpi` and `p-barp`. A true minus (U+2212), any dash in a superscript,
  and the dash of `+-` are signs. Those words also join the name before them across one space, unless they
  run on into an ASCII letter.
- A sign in parentheses, as in `B⁰⁽⁺⁾`, isn't expanded.

### Bars
- A bar may end a neutral name, as in `D0bar`, but not a charged one, where its meaning is unclear.
- A bar's braces may cover a 0, but no other sign, so `\overline{\Sigma^+}` is unsettled. Nor may they cover
  a second letter on the baseline, even one with a bar of its own.
- A `bar` with no backslash is bad markup if braces that begin with a letter come directly after it. Fonts,
  `$` and `\!` count for nothing there, and inside the braces nor do spaces, braces or a bar. It's a suffix
  in `D0bar {K}0`, `Kbar{}^0` and `nubar{_e}`. After a space, a `bar` that runs on into any letter, as in
  `D0 bar\Sigma`, is unsettled.

### Names
- A spelling that the table lists, as a name or an alias, always means that row. It isn't split into shorter
  names, even after a count, as in `2numu`. So an alias such as `K*0` is how a group decides a flattened name.
- Any other word is ambiguous if it's one name and also several, and charge never chooses between them. So
  `numu` is ambiguous if the table has ν and ν_μ, and `3He` is as a product if it has ³He and He.
- A character typed on the baseline can match a script in the table. One typed as a script matches only that
  script. `+`, `-`, `*` and a prime mean the same raised or on the baseline.
- A name that has no sign in the table may be typed with the right one, as in `p⁺` or `Z⁰`.
- A count is on the baseline, with no other baseline digit after it. So `2³He` has one, and `23He` doesn't.
  It may follow a name's own digit, as in `pi02pi0`.

### Steps
- Each step has one parent and at least two products. Collisions and `+ c.c.` are unsettled.
- A `±` entry is unsettled as a whole if only one half balances.
- A part between commas that has no name, such as a lone `+`, counts as empty. A comma in a label, in a
  script or before the arrow divides nothing, and in the table it's the same as a space.
- Brackets and semicolons only make steps in a line with several arrows, and only on the baseline. Any other
  semicolon, `\left`, `\right` or bracket, even a spare `)`, is part of a name.
- A step's brackets follow no product if a comma or a lone `+` is just before them. `(-->` opens a step.
- An arrow inside any brackets, even a name's, never begins a later decay.
- A later decay's own products count among those that its parent may fit, so `…, K -> K gamma` is unsettled.
  Each half of a `±` finds its own product.

### Open names
- An alias can be open, as `antikaon` is if K̄⁰ has the alias `antikaon⁰`. So can a name whose 0 is read as a
  subscript, as in `Kbar*0` if only K̄\*₀⁰ fits it. The negative row is found by the typed name or the barred
  row's own, among names and aliases.
- A negative row doesn't count in choosing a later decay's product. But in looking for another chain, any
  number of later decays may *move*, each to any earlier product that it then fits and that has no other step.

### Doubtful marks
- Which marks are doubtful goes by the names of the first reading, in either half of a `±`. So only the last
  `+` of `K+pi+pi` is, as the first is followed by π⁺.
- A `+` touches the next name across braces and `$`, as in `K{+}\pi`. One that a `^` or a `_` makes a script
  by itself, as in `K^ +pi` or `D_+K`, isn't plain.
- `2pi+K` is reported if either `pi+ pi+K` or `2pi + K` leaves a doubt, so a few entries are unsettled though
  they'd be settled written out.
- A second reading with both an unknown name and an ambiguous one is reported. In a chain, they may be in any
  step and either half of a `±`. With one arrow, an ambiguous product only counts if the parent can be read,
  and not if the other half of a `±` has a problem that comes first.
- If a later decay fits one product, but several in a second reading, the entry is reported when a different
  chain then balances. Several later decays may move, as they may for open names. So
  `Z -> tau+ tau-, tau-->pi nu` is reported, and `Z -> tau+ tau-, tau-->pi- nu` is settled.

### The report
- Groups and entries are printed in the order they were met. A decay and its charge conjugate are two groups.
- An unsettled entry shows its first problem. Bad UTF-8 is first, then a stray line break, then an arrow in
  the label. With one arrow, the rest go by notation, names, commas, charges or missing signs, open names and
  doubtful marks, and a chain's go as README.md lists them.
- That order holds whichever half of a `±` has each problem, with one exception. With one arrow, a problem
  with the upper half's charges or missing signs comes before one with the lower half's names.
- An unknown or ambiguous word is shown with its counts, and an ambiguous one with two of its readings, which
  have every copy.
- If several decays balance, two are shown. Of several chains, those are the first two.
- An open name's two chains are in that order too. One is the chain that would be settled. The other moves no
  later decay if it can, or else just one whose parent is open. Failing that, the later decays are placed in
  turn, each where it gives the first chain.
